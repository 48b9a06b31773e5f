import ./nights { Night }
import ./plan { Dresser, Job, Plan, Second, cue }
import ./play/player { Player, down, escape, left, right, up }
import ./play/screens { advice_shown, garments_listed, jobs_moved_sooner, verdict_shown }
import ./samples { around_the_gown, job }

test "a screen of any size can be drawn" (columns: u8, rows: u8) {
  var player = Player()
  player.session.resize((Int(columns), Int(rows)))
  expect player.press().contains("Ada") == (columns >= 80 and rows >= 24)
}

test "z takes no card off a board that's too big for the terminal" {
  var player = Player()
  _ = player.press("a\r")
  player.session.resize((79, 24))
  expect player.press("z").contains("Please make the terminal")
  player.session.resize((80, 24))
  expect player.press().contains("✓a")
}

test "the game is as it was left, whatever happens while the terminal is too small" (
  seen: [u8; 6],
  unseen: [u8; 3],
  is_narrow: Bool,
) {
  var player = Player(:dress)
  _ = player.press("a\rb\r")
  for choice in seen {
    events = player.events_but_quit()
    player.session.send_event(events[choice % events.size])
    _ = player.press()
  }

  (screen, plan, events) = (player.press(), copy player.app.plan, player.events_but_quit())
  player.session.resize(if is_narrow { (79, 24) } else { (80, 23) })
  for choice in unseen { player.session.send_event(events[choice % events.size]) }
  expect player.press().contains("Please make the terminal")
  _ = player.wait(2)
  player.session.resize((80, 24))
  expect player.press() == screen and player.app.plan == plan
}

test "a rehearsal pauses while the terminal is too small, and then plays on" {
  var player = Player()
  _ = player.press(" ")
  player.session.resize((79, 24))
  _ = player.press()
  _ = player.wait(10)
  player.session.resize((80, 24))
  expect player.press().contains("Leaving the stage")
  expect player.wait(1).contains("After 1s")
}

test "q works in a terminal that's too small, and still asks first" {
  var player = Player()
  _ = player.press("a\r")
  player.session.resize((40, 10))
  expect player.press("q").contains("aren't saved") and not player.session.has_quit()
  _ = player.press("y")
  expect player.session.has_quit()
}

test "the game opens on its help, which ? brings back" {
  var player = Player.of(App(:tech))
  page = player.press()
  expect page.contains("Show this page") and not page.contains("…")
  expect player.press("a\r").contains("Soldier off") and player.app.plan.jobs.is_empty()
  expect player.press("?") == page
}

test "q asks first if a plan would be lost, even another night's" {
  var player = Player()
  expect player.press("a\rq").contains("aren't saved") and not player.session.has_quit()
  expect not player.press(escape).contains("aren't saved")
  expect player.press("\tq").contains("aren't saved") and not player.session.has_quit()
  expect not player.press("n").contains("aren't saved") and player.app.mode is :choosing
  _ = player.press("qy")
  expect player.session.has_quit()
}

test "whatever keys are pressed, everything fits on the screen" (night: Night, choices: List<u8>) {
  var player = Player(night)
  player.solve()
  for choice in choices {
    events = player.session.active_events()
    player.session.send_event(events[choice % events.size])
    expect not player.wait(1).contains("…")
    if player.session.has_quit() { return }
  }
}

test "the help page explains v and the hollow star" {
  var player = Player()
  page = player.press("?")
  expect page.contains("v         Ask the wardrobe mistress") and page.contains("hollow star (☆)")
  expect page.lines()[23] == help.key_hints
}

const how_to_unpin = "is pinned. To unpin it, press . while it's selected."

test "a card that isn't on the board can't be pinned, and that leaves nothing to undo" {
  var player = Player()
  expect player.press(".").contains("isn't on the board") and player.app.plan == Plan(:tech)
  expect player.press("a\r{down}.").contains("isn't on the board")
  _ = player.press("z")
  expect player.app.plan == Plan(:tech)
}

test "a held card is put down and pinned, and can't then be picked up or taken off" {
  var player = Player()
  expect player.press("a.").contains("#a unstrap helmet")
  for key in ["a", "\r", "x", "\x7f"] {
    expect not player.press(escape).contains(how_to_unpin)
    expect player.press(key).contains(how_to_unpin) and player.app.mode is :choosing
    expect player.app.plan.jobs == [job(:unstrap_helmet, :ada, 0)]
  }

  expect player.press("z").contains("✓a unstrap helmet")
  _ = player.press("z")
  expect player.app.plan == Plan(:tech)
}

test "a card that's being moved is pinned in its new place" {
  var player = Player()
  expect player.press("a\ra{right}.").contains("#a")
  expect player.app.plan.jobs == [job(:unstrap_helmet, :ada, 1)]
}

test "a pinned card's key selects it, and lets go of a card that's held" {
  var player = Player()
  expect player.press("a.ba").contains(how_to_unpin) and player.app.mode is :choosing
  expect player.app.selected == :unstrap_helmet and player.app.plan.jobs.size == 1
}

test "a pinned card goes with its dresser, and only goes underneath once it's unpinned" {
  var player = Player(:dress)
  pearls = job(:pearls_on, :cleo, 6)
  player.deal(pearls)
  expect player.press(".w").contains(how_to_unpin) and player.app.plan.underneath.is_empty()
  expect player.press("3").contains("#l") and player.app.plan.jobs == [pearls]
  expect player.app.plan.station(:cleo) == :right
  expect player.press(".w").contains("≈l") and player.app.plan.jobs.is_empty()
  expect player.press("zz").contains("#l") and player.app.plan.jobs == [pearls]
}

test "each night keeps its own pins, and . does nothing in a rehearsal or on the help page" {
  var player = Player()
  pinned = player.press("a\r.")
  expect player.press("\ta\r").contains("✓a")
  _ = player.press("x")
  expect player.app.plan == Plan(:dress)
  expect player.press("\t\t") == pinned and pinned.contains("#a")
  expect player.press(each(" . ", "?.?")) == pinned
}

test "her advice works round a pin, and pins nothing" {
  var player = Player()
  gown = job(:gown_on, :ada, 4)
  player.deal(job(:unstrap_helmet, :ada, 3))
  player.deal(gown)
  expect player.press("v").contains(`Take "gown on" off the board.`)
  expect advice_shown(player.press(".v")) == """
    Wardrobe mistress: Take "unstrap helmet" off the board. It's marked ✗.
    While it, any cards before it and the pinned cards stay where they are, no way
    of dealing the rest makes a bride in 8 seconds without a conflict.
    """

  screen = player.press("\r{"v\r".repeat(8)}")
  expect Set.of(player.app.plan.jobs) == Set.of(around_the_gown() + [gown])
  expect screen.contains("#o gown on") and screen.count("#") == 1
  won = player.press(" ")
  expect won.contains("ON CUE! The bride is ready in 7s") and won.contains("☆Tech run")
}

test "she moves the dresser whose move keeps my pin" {
  var player = Player()
  _ = player.press("2231")
  expect Dresser.all.map(dresser => player.app.plan.station(dresser)) == [:left, :right, :back]
  expect player.press("b{right}.v").contains("Move Ben to the front.")

  _ = player.press("\r")
  for dealt in [
    job(:unstrap_helmet, :ada, 0),
    job(:unbuckle_belt, :ben, 1),
    job(:belt_off, :ada, 2),
    job(:unbutton_coat, :ben, 2),
    job(:coat_off, :cleo, 3),
    job(:gown_on, :ada, 4),
    job(:zip_gown, :ada, 6),
    job(:veil_on, :ben, 6),
  ] {
    _ = player.press("v")
    expect player.app.mode == :advised(:deal(dealt))
    expect player.press("\r").contains("#b helmet off")
  }

  expect player.press(" ").contains("ON CUE! The bride is ready in 7s")
}

test "with no pin to keep, or no move that keeps them all, she moves the first dresser who'll do" {
  var player = Player()
  expect player.press("2231b{right}v").contains("Move Ada to the front.")
  _ = player.press(".")
  player.deal(job(:zip_gown, :ben, 7))
  expect player.press(".v").contains("Move Ada to the front.")
  expect player.press("\rv").contains(`Unpin "helmet off".`)
}

test "advice to unpin leaves the card on the board, and one z pins it again" {
  var player = Player()
  pinned = player.press("b.")
  expect advice_shown(player.press("v")) == """
    Wardrobe mistress: Unpin "helmet off".
    While it and any pinned cards before it stay where they are, no way of dealing
    the rest makes a bride in 8 seconds without a conflict.
    """

  expect player.press("\r").contains("✓b helmet off")
  expect player.press("z") == pinned and player.app.helped.has(:tech)
}

test "a card whose garment has to go underneath is unpinned for that reason" {
  var player = Player()
  expect advice_shown(player.press("\tk.v")) == """
    Wardrobe mistress: Unpin "corset on".
    No plan wins without the corset underneath, so this card has to leave the board.
    """

  expect player.press("\r").contains("✓k corset on") and player.app.plan.underneath.is_empty()

  expect player.press("\tm.v").contains("Wear the corset underneath.")
  expect advice_shown(player.press("\rv")) == """
    Wardrobe mistress: Unpin "gloves on".
    No plan wins without the gloves underneath, so this card has to leave the board.
    """
}

test "a garment that only could go underneath is unpinned for its place" {
  var player = Player()
  expect advice_shown(player.press("\tkwl.v")) == """
    Wardrobe mistress: Unpin "pearls on".
    While it and any pinned cards before it stay where they are, no way of dealing
    the rest makes a bride in 8 seconds without a conflict.
    """
}

test "pins change nothing in a rehearsal, and cost no star" {
  var plain = Player(), pinned = Player()
  for dealt in around_the_gown() + [job(:gown_on, :ada, 4)] {
    plain.deal(dealt)
    pinned.deal(dealt)
    _ = pinned.press(".")
  }

  expect pinned.press().count("#") == 9
  won = pinned.press(" ")
  expect won == plain.press(" ")
  expect won.contains("ON CUE! The bride is ready in 7s") and won.contains("★Tech run")
  for _ in 0..cue { expect pinned.press(right) == plain.press(right) }
}

test "whatever keys are pressed, a pinned card stays where it is" (
  night: Night,
  choices: List<u8>,
) {
  var player = Player(night)
  _ = player.press("k.l.a.o.")
  keys = ["a", "k", "l", "o", ".", "x", "w", "z", "v", "1", " ", "\r", "\t", down, right, escape]
  for choice in choices {
    before = copy player.app.plan
    held = if player.app.mode is :holding(dealt) { some(dealt) } else { none }
    _ = player.press(keys[choice % keys.size])
    after = player.app.plan
    if after.night != before.night { continue }
    for card in after.night.cards() {
      if before.is_pinned(card) or (after.is_pinned(card) and card != held?.card) {
        expect after.job_for(card) == before.job_for(card)
      }
    }
  }
}

test "the help page explains . and #, and still ends with its last key" {
  var player = Player()
  page = player.press("?")
  expect page.contains(".         Pin the selected card where it is (# in the deck), or unpin it.")
  expect page.lines()[22].ends_with("Show this page.")
}
