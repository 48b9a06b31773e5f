// What the keys do while a card is held.
import ../nights { Night }
import ../plan { Job, Plan }
import ../samples { job }
import ./player { Player, down, escape, left, right, up }

test "z only lets go of a card that's held, and the next z undoes the last change" {
  var player = Player()
  for keys in ["a\rbz", "a{right}{right}z"] {
    _ = player.press(keys)
    expect player.app.mode is :choosing
      and player.app.plan().jobs == [job(:unstrap_helmet, :ada, 0)]
  }

  _ = player.press("z")
  expect player.app.plan() == Plan(:tech)
  _ = player.press("a3z")
  expect player.app.mode is :choosing and player.app.plan().station(:cleo) == :right
  _ = player.press("z")
  expect player.app.plan() == Plan(:tech)
}

test "Tab puts down a card that's held, from the help page too, as one change" {
  var player = Player()
  _ = player.press("a{right}{right}{right}\t")
  expect player.app.plan() == Plan(:dress) and player.app.mode is :choosing
  expect player.press("\t\t").contains("✓a")
  expect player.app.plan().jobs == [job(:unstrap_helmet, :ada, 3)]

  _ = player.press("a{left}?\t\t\t")
  expect player.app.plan().jobs == [job(:unstrap_helmet, :ada, 2)]
  _ = player.press("z")
  expect player.app.plan().jobs == [job(:unstrap_helmet, :ada, 3)]
  _ = player.press("z")
  expect player.app.plan() == Plan(:tech)
}

test "a held card takes part in the rehearsal, and a conflict's card is then selected" {
  var player = Player()
  expect player.press("b\rc{up} \r").contains("THE ENTRANCE (dressers stuck)")
  expect player.app.plan().jobs.size == 2
  _ = player.press(escape)
  expect player.app.selected == :helmet_off
}

test "a card stays held while a dresser moves, and each is then undone in turn" {
  var player = Player()
  _ = player.press("a{right}{right}3")
  expect player.app.plan().station(:cleo) == :right
  expect player.app.mode == :holding(job(:unstrap_helmet, :ada, 2))
  _ = player.press("\rz")
  expect player.app.plan().jobs.is_empty() and player.app.plan().station(:cleo) == :right
  _ = player.press("z")
  expect player.app.plan().station(:cleo) == :back
}

test "a card stays held through another night's card, the help page and the quit dialog" {
  var player = Player()
  for keys in ["a\rb{right}", "e", "?{escape}", "qn"] {
    expect player.press(keys).contains("Enter put it down")
    expect player.app.mode == :holding(job(:helmet_off, :ada, 2))
  }
}

test "w lets go of a held card even if it's refused, and x takes the card off the board" {
  var player = Player()
  dealt = [job(:unstrap_helmet, :ada, 0)]
  expect player.press("a\ra{right}{right}w").contains("That can't be hidden under the uniform.")
  expect player.app.mode is :choosing and player.app.plan().jobs == dealt
  _ = player.press("a{right}{right}x")
  expect player.app.mode is :choosing and player.app.plan().jobs.is_empty()
  _ = player.press("z")
  expect player.app.plan().jobs == dealt
}

// Plays at random, and calls `check` whenever that leaves a card held. The tests below draw several
// more screens at each such moment, so a long game can outlast the usual limit on a slow machine.
fn at_each_held_card(night: Night, choices: [u8], check: fn(Player, Job)) {
  var player = Player(night)
  keys = ["a", "b", "l", "o", down, right, right, "\r", "\r", "3", "x", "w", ".", "z", "\t", "?"]
  for choice in choices {
    _ = player.press(keys[choice % keys.size])
    if player.app.mode is :holding(held) { check(player, held) }
  }
}

test "whenever a card is held, z does just what Esc does" (night: Night, choices: List<u8>) {
  set_time_limit(120s)  // See `at_each_held_card`.
  at_each_held_card(night, choices, (player, _) => {
    undone = player.app_after("z")
    expect undone.plan() == player.app.plan()
    expect undone == if player.app.is_reading_help { player.app } else { player.app_after(escape) }
  })
}

test "whenever a card is held, Tab puts it down as Space does" (night: Night, choices: List<u8>) {
  set_time_limit(120s)  // See `at_each_held_card`.
  at_each_held_card(night, choices, (player, held) => {
    expect player.app_after("\t\t\t").plan().jobs.has(held)
    rehearse = if player.app.is_reading_help { "? " } else { " " }
    expect player.app_after("\t") == player.app_after("{rehearse}\t")
  })
}
