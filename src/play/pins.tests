// Pinning a card, and what a pin does and doesn't stop.
import ../nights { Night }
import ../plan { Plan, cue }
import ../samples { around_the_gown, job }
import ./player { Player, down, escape, right }

const how_to_unpin = "is pinned. To unpin it, press . while it's selected."

test "a card that isn't on the board can't be pinned, and that leaves nothing to undo" {
  var player = Player()
  expect player.press(".").contains("isn't on the board") and player.app.plan() == Plan(:tech)
  expect player.press("a\r{down}.").contains("isn't on the board")
  _ = player.press("z")
  expect player.app.plan() == Plan(:tech)
}

test "a held card is put down and pinned, and can't then be picked up or taken off" {
  var player = Player()
  expect player.press("a.").contains("#a unstrap helmet")
  for key in ["a", "\r", "x", "\x7f"] {
    expect not player.press(escape).contains(how_to_unpin)
    expect player.press(key).contains(how_to_unpin) and player.app.mode is :choosing
    expect player.app.plan().jobs == [job(:unstrap_helmet, :ada, 0)]
  }

  expect player.press("z").contains("✓a unstrap helmet")
  _ = player.press("z")
  expect player.app.plan() == Plan(:tech)
}

test "a card that's being moved is pinned in its new place" {
  var player = Player()
  expect player.press("a\ra{right}.").contains("#a")
  expect player.app.plan().jobs == [job(:unstrap_helmet, :ada, 1)]
}

test "a pinned card's key selects it, and lets go of a card that's held" {
  var player = Player()
  expect player.press("a.ba").contains(how_to_unpin) and player.app.mode is :choosing
  expect player.app.selected == :unstrap_helmet and player.app.plan().jobs.size == 1
}

test "a pinned card goes with its dresser, and only goes underneath once it's unpinned" {
  var player = Player(:dress)
  pearls = job(:pearls_on, :cleo, 6)
  player.deal(pearls)
  expect player.press(".w").contains(how_to_unpin) and player.app.plan().underneath.is_empty()
  expect player.press("3").contains("#l") and player.app.plan().jobs == [pearls]
  expect player.app.plan().station(:cleo) == :right
  expect player.press(".w").contains("≈l") and player.app.plan().jobs.is_empty()
  expect player.press("zz").contains("#l") and player.app.plan().jobs == [pearls]
}

test "each night keeps its own pins, and . does nothing in a rehearsal or on the help page" {
  var player = Player()
  pinned = player.press("a\r.")
  expect player.press("\ta\r").contains("✓a")
  _ = player.press("x")
  expect player.app.plan() == Plan(:dress)
  expect player.press("\t\t") == pinned and pinned.contains("#a")
  expect player.press(each(" . ", "?.?")) == pinned
}

test "pins change nothing in a rehearsal, and cost no star" {
  var plain = Player(), pinned = Player()
  for dealt in around_the_gown() + [job(:gown_on, :ada, 4)] {
    plain.deal(dealt)
    pinned.deal(dealt)
    _ = pinned.press(".")
  }

  expect pinned.press().count("#") == 9
  won = pinned.press(" ")
  expect won == plain.press(" ")
  expect won.contains("ON CUE! The bride is ready in 7s") and won.contains("★Tech run")
  for _ in 0..cue { expect pinned.press(right) == plain.press(right) }
}

test "whatever keys are pressed, a pinned card stays where it is" (
  night: Night,
  choices: List<u8>,
) {
  var player = Player(night)
  _ = player.press("k.l.a.o.")
  keys = ["a", "k", "l", "o", ".", "x", "w", "z", "v", "1", " ", "\r", "\t", down, right, escape]
  for choice in choices {
    before = copy player.app.plan()
    held = if player.app.mode is :holding(dealt) { some(dealt) } else { none }
    _ = player.press(keys[choice % keys.size])
    after = player.app.plan()
    if after.night != before.night { continue }
    for card in after.night.cards() {
      if before.is_pinned(card) or (after.is_pinned(card) and card != held?.card) {
        expect after.job_for(card) == before.job_for(card)
      }
    }
  }
}
