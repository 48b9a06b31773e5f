import ./nights { Night }
import ./play/player { Player, down, escape, left, right, up }

test "a screen of any size can be drawn" (columns: u8, rows: u8) {
  var player = Player()
  player.session.resize((Int(columns), Int(rows)))
  expect player.press().contains("Ada") == (columns >= 80 and rows >= 24)
}

test "z takes no card off a board that's too big for the terminal" {
  var player = Player()
  _ = player.press("a\r")
  player.session.resize((79, 24))
  expect player.press("z").contains("Please make the terminal")
  player.session.resize((80, 24))
  expect player.press().contains("✓a")
}

test "the game is as it was left, whatever happens while the terminal is too small" (
  seen: [u8; 6],
  unseen: [u8; 3],
  is_narrow: Bool,
) {
  var player = Player(:dress)
  _ = player.press("a\rb\r")
  for choice in seen {
    events = player.events_but_quit()
    player.session.send_event(events[choice % events.size])
    _ = player.press()
  }

  (screen, plan, events) = (player.press(), copy player.app.plan, player.events_but_quit())
  player.session.resize(if is_narrow { (79, 24) } else { (80, 23) })
  for choice in unseen { player.session.send_event(events[choice % events.size]) }
  expect player.press().contains("Please make the terminal")
  _ = player.wait(2)
  player.session.resize((80, 24))
  expect player.press() == screen and player.app.plan == plan
}

test "a rehearsal pauses while the terminal is too small, and then plays on" {
  var player = Player()
  _ = player.press(" ")
  player.session.resize((79, 24))
  _ = player.press()
  _ = player.wait(10)
  player.session.resize((80, 24))
  expect player.press().contains("Leaving the stage")
  expect player.wait(1).contains("After 1s")
}

test "q works in a terminal that's too small, and still asks first" {
  var player = Player()
  _ = player.press("a\r")
  player.session.resize((40, 10))
  expect player.press("q").contains("aren't saved") and not player.session.has_quit()
  _ = player.press("y")
  expect player.session.has_quit()
}

test "the game opens on its help, which ? brings back" {
  var player = Player.of(App(:tech))
  page = player.press()
  expect page.contains("Show this page") and not page.contains("…")
  expect player.press("a\r").contains("Soldier off") and player.app.plan.jobs.is_empty()
  expect player.press("?") == page
}

test "q asks first if a plan would be lost, even another night's" {
  var player = Player()
  expect player.press("a\rq").contains("aren't saved") and not player.session.has_quit()
  expect not player.press(escape).contains("aren't saved")
  expect player.press("\tq").contains("aren't saved") and not player.session.has_quit()
  expect not player.press("n").contains("aren't saved") and player.app.mode is :choosing
  _ = player.press("qy")
  expect player.session.has_quit()
}

test "whatever keys are pressed, everything fits on the screen" (night: Night, choices: List<u8>) {
  var player = Player(night)
  player.solve()
  for choice in choices {
    events = player.session.active_events()
    player.session.send_event(events[choice % events.size])
    expect not player.wait(1).contains("…")
    if player.session.has_quit() { return }
  }
}

test "the help page explains v and the hollow star" {
  var player = Player()
  page = player.press("?")
  expect page.contains("v         Ask the wardrobe mistress") and page.contains("hollow star (☆)")
  expect page.lines()[23] == help.key_hints
}

test "the help page explains . and #, and still ends with its last key" {
  var player = Player()
  page = player.press("?")
  expect page.contains(".         Pin the selected card where it is (# in the deck), or unpin it.")
  expect page.lines()[22].ends_with("Show this page.")
}
