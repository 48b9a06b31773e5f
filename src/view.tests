import ./nights { Night }
import ./plan { Dresser, Job, Plan, Second, cue }
import ./play/player { Player, down, escape, left, right, up }
import ./play/screens { advice_shown, garments_listed, jobs_moved_sooner, verdict_shown }
import ./report
import ./samples { around_the_gown, job }

test "a star stays when the plan stops winning" {
  var player = Player()
  player.solve()
  screen = player.press("  tx ")
  expect screen.contains("NOT A BRIDE YET") and screen.contains("★Tech run")
}

test "a screen of any size can be drawn" (columns: u8, rows: u8) {
  var player = Player()
  player.session.resize((Int(columns), Int(rows)))
  expect player.press().contains("Ada") == (columns >= 80 and rows >= 24)
}

test "z takes no card off a board that's too big for the terminal" {
  var player = Player()
  _ = player.press("a\r")
  player.session.resize((79, 24))
  expect player.press("z").contains("Please make the terminal")
  player.session.resize((80, 24))
  expect player.press().contains("✓a")
}

test "the game is as it was left, whatever happens while the terminal is too small" (
  seen: [u8; 6],
  unseen: [u8; 3],
  is_narrow: Bool,
) {
  var player = Player(:dress)
  _ = player.press("a\rb\r")
  for choice in seen {
    events = player.events_but_quit()
    player.session.send_event(events[choice % events.size])
    _ = player.press()
  }

  (screen, plan, events) = (player.press(), copy player.app.plan, player.events_but_quit())
  player.session.resize(if is_narrow { (79, 24) } else { (80, 23) })
  for choice in unseen { player.session.send_event(events[choice % events.size]) }
  expect player.press().contains("Please make the terminal")
  _ = player.wait(2)
  player.session.resize((80, 24))
  expect player.press() == screen and player.app.plan == plan
}

test "a rehearsal pauses while the terminal is too small, and then plays on" {
  var player = Player()
  _ = player.press(" ")
  player.session.resize((79, 24))
  _ = player.press()
  _ = player.wait(10)
  player.session.resize((80, 24))
  expect player.press().contains("Leaving the stage")
  expect player.wait(1).contains("After 1s")
}

test "q works in a terminal that's too small, and still asks first" {
  var player = Player()
  _ = player.press("a\r")
  player.session.resize((40, 10))
  expect player.press("q").contains("aren't saved") and not player.session.has_quit()
  _ = player.press("y")
  expect player.session.has_quit()
}

test "the game opens on its help, which ? brings back" {
  var player = Player.of(App(:tech))
  page = player.press()
  expect page.contains("Show this page") and not page.contains("…")
  expect player.press("a\r").contains("Soldier off") and player.app.plan.jobs.is_empty()
  expect player.press("?") == page
}

test "q asks first if a plan would be lost, even another night's" {
  var player = Player()
  expect player.press("a\rq").contains("aren't saved") and not player.session.has_quit()
  expect not player.press(escape).contains("aren't saved")
  expect player.press("\tq").contains("aren't saved") and not player.session.has_quit()
  expect not player.press("n").contains("aren't saved") and player.app.mode is :choosing
  _ = player.press("qy")
  expect player.session.has_quit()
}

test "whatever keys are pressed, everything fits on the screen" (night: Night, choices: List<u8>) {
  var player = Player(night)
  player.solve()
  for choice in choices {
    events = player.session.active_events()
    player.session.send_event(events[choice % events.size])
    expect not player.wait(1).contains("…")
    if player.session.has_quit() { return }
  }
}

const mistress = "Wardrobe mistress"

test "v gives advice, and Esc puts it away" {
  var player = Player()
  before = player.press()
  expect player.press("v").contains(`Deal "unstrap helmet" to Ada's left hand in second 1.`)
  expect player.wait(5).contains(mistress) and player.app.playback is none
  expect player.press(escape) == before and player.app.plan == Plan(:tech)
}

test "Enter takes advice and selects its card, and the next card appears after it" {
  var player = Player()
  expect not player.press("v\rv\r").contains(mistress)
  expect player.app.plan.jobs == [job(:unstrap_helmet, :ada, 0), job(:helmet_off, :ben, 1)]
  expect player.app.selected == :helmet_off and player.app.mode is :choosing
  _ = player.press("d")
  expect player.app.mode == :holding(job(:belt_off, :ben, 2))
}

test "once the plan is ready, Enter only puts the advice away" {
  var player = Player()
  dealt = player.press("v\r".repeat(9))
  expect player.press("v").contains("You're ready. Rehearse it!")
  expect player.press("\r") == dealt
  _ = player.press("z")
  expect player.app.plan.jobs.size == 8
}

test "advice mends opening night's setup, and one z undoes the move" {
  var player = Player(:opening)
  expect player.press("lwnwv").contains("Stop wearing the pearls underneath.")
  expect player.press("\rv").contains("Stop wearing the wig underneath.")
  expect player.press("\rv").contains("Wear the corset underneath.")
  expect player.press("\rv").contains("Wear the gloves underneath.")
  expect player.press("\rv").contains("Move Ben to the right.")
  before = copy player.app.plan
  _ = player.press("\r")
  expect Dresser.all.map(dresser => player.app.plan.station(dresser)) == [:front, :right, :back]
  expect player.app.selected == :gloves_on
  _ = player.press("z")
  expect player.app.plan == before
  expect before.station(:ben) == :left and before.underneath == [:corset, :gloves]
}

test "one z brings back the card of a garment that she had me wear" {
  var player = Player(:dress)
  dealt = player.press("k\r")
  expect player.press("v\r").contains("≈k") and player.app.plan.jobs.is_empty()
  expect player.press("z") == dealt
}

test "asking puts down a card that's held, and Tab leaves the advice behind" {
  var player = Player()
  expect player.press("bv").contains(`Take "helmet off" off the board.`)
  expect not player.press("\t").contains(mistress) and player.app.plan == Plan(:dress)
  expect not player.press("\t\t").contains(mistress)
  expect player.app.plan.jobs == [job(:helmet_off, :ada, 0)]
}

test "every other key puts advice away, and then does what it would have done" {
  var asked = Player(:dress), plain = Player(:dress)
  _ = plain.press("kwl\rv{escape}")
  expect asked.press("kwl\rv").contains(mistress)
  event = each(plain.session.active_events().filter(event => event is not :key(:enter, _)))
  asked.session.send_event(event)
  plain.session.send_event(event)
  expect asked.press() == plain.press() and asked.app.plan == plain.app.plan
  expect (asked.app.mode is :advised(_)) == (event is :key(:char('v'), _))
}

test "v does nothing on the help page or in a rehearsal" {
  var player = Player()
  before = player.press(each("?", " "))
  expect player.press("v") == before and player.app.mode is :choosing
}

test "her advice wins every night from the keyboard, and always fits on the screen" {
  var player = Player(each(Night.all))
  var screen = player.press("s\ra\rjv")
  while not screen.contains("You're ready") {
    :advised(advice) = player.app.mode else panic("she has been asked")
    expect advice_shown(screen).words().list()
      == report.advice(player.app.plan, advice).words().list()
    screen = player.press("\rv")
  }

  expect player.press(" ").contains("ON CUE!")
}

test "advice to deal shades the card's whole place on the board" {
  var player = Player()
  expect player.press("{"v\r".repeat(6)}v") == """
    EIGHT SECONDS IN THE WINGS     Tab:  Tech run   Dress rehearsal   Opening night
    second  1     2     3     4     5     6     7     8     ┃9    10    11    12
    Ada   L astrapcbuckld-beltfbuttn·     o▒▒▒▒▒▒▒▒▒▒▒·     ┃     ·     ·     ·
    front R ·     c     ·     f     ·     o▒▒▒▒▒▒▒▒▒▒▒·     ┃     ·     ·     ·
    Ben   L ·     b-helm·     ·     ·     ·     ·     ·     ┃     ·     ·     ·
    left  R ·     ·     ·     ·     ·     ·     ·     ·     ┃     ·     ·     ·
    Cleo  L ·     ·     ·     ·     g-coat·     ·     ·     ┃     ·     ·     ·
    back  R ·     ·     ·     ·     g     ·     ·     ·     ┃     ·     ·     ·
    Underneath: nothing fits tonight
    ── Soldier off ───────────────── ── Bride on ────────────────────      ▄█▄
    ✓a unstrap helmet   1s •  front   o gown on          2s •• any  ↑    ▄█████▄
    ✓b helmet off       1s •  back    p zip gown         1s •  back      ▐│o o│▌
    ✓c unbuckle belt    1s •• front↑  t veil on          1s •• any        ╚═╦═╝
    ✓d sword belt off   1s •  left ↑                                     ▄▓▓▓▓▓▄
    ✓f unbutton coat    1s •• front                                      /▓▓:▓▓\\
    ✓g coat off         1s •• back ↓                                    / ▓▓:▓▓ \\
     j breeches off     2s •• any                                      o  ══■══╕ o
                                                                          ▒▒│▒▒┼
                                                                          ▒▒│▒▒│
                                                                          ╯   ╰
    Wardrobe mistress: Deal "gown on" to both of Ada's hands from second 6.
    Your plan doesn't win yet, but with that card on ▒ it can still be finished.

    Enter take the advice  Esc put it away
    """
}

test "a card to take off is crossed out until the advice is put away" {
  var player = Player()
  player.deal(job(:gown_on, :cleo, 10))
  screen = player.press("v")
  expect screen.lines()[6..8].all(row => row.ends_with("o✗✗✗✗✗✗✗✗✗✗✗"))
  expect not player.press(escape).contains("✗")
}

test "a card to take off is marked in a pile too, however deep" {
  var player = Player()
  screen = player.press("c\ra{left}v")
  expect screen.contains("Ada   L !ac✗  ·") and screen.contains("front R c✗✗✗✗✗·")
  expect player.press("d{left}\rf{left}\rg{left}v").contains("Ada   L !ac✗d+·")
}

test "a win that she dealt earns a hollow star, but only by a rehearsal" {
  var player = Player()
  expect player.press("{"v\r".repeat(9)}v").contains("Tab:  Tech run")
  screen = player.press(" ")
  expect screen.contains("ON CUE!") and screen.contains("☆Tech run")
}

test "hearing \"ready\" costs nothing, a full star stays, and advice counts though it's not taken" {
  var player = Player(), helped = Player()
  _ = helped.press("v\r".repeat(9))
  for dealt in helped.app.plan.jobs { player.deal(dealt) }
  expect player.press("v").contains("You're ready")
  expect player.press(" ").contains("★Tech run")
  again = player.press(" txv\r ")
  expect again.contains("ON CUE!") and again.contains("★Tech run")

  expect player.press("\tv").contains("Wear the corset underneath.")
  _ = player.press(escape)
  player.solve()
  expect player.press(" ").contains("★Tech run  ☆Dress rehearsal   Opening night")
}

test "undo and Tab don't erase her help, and other nights aren't affected" {
  var player = Player()
  _ = player.press("v\rz")
  for _ in Night.all {
    _ = player.press("\t")
    player.solve()
    _ = player.press("v ")
  }

  expect player.press().contains("☆Tech run  ★Dress rehearsal  ★Opening night")
}

test "the help page explains v and the hollow star" {
  var player = Player()
  page = player.press("?")
  expect page.contains("v         Ask the wardrobe mistress") and page.contains("hollow star (☆)")
  expect page.lines()[23] == help.key_hints
}

const how_to_unpin = "is pinned. To unpin it, press . while it's selected."

test "a card that isn't on the board can't be pinned, and that leaves nothing to undo" {
  var player = Player()
  expect player.press(".").contains("isn't on the board") and player.app.plan == Plan(:tech)
  expect player.press("a\r{down}.").contains("isn't on the board")
  _ = player.press("z")
  expect player.app.plan == Plan(:tech)
}

test "a held card is put down and pinned, and can't then be picked up or taken off" {
  var player = Player()
  expect player.press("a.").contains("#a unstrap helmet")
  for key in ["a", "\r", "x", "\x7f"] {
    expect not player.press(escape).contains(how_to_unpin)
    expect player.press(key).contains(how_to_unpin) and player.app.mode is :choosing
    expect player.app.plan.jobs == [job(:unstrap_helmet, :ada, 0)]
  }

  expect player.press("z").contains("✓a unstrap helmet")
  _ = player.press("z")
  expect player.app.plan == Plan(:tech)
}

test "a card that's being moved is pinned in its new place" {
  var player = Player()
  expect player.press("a\ra{right}.").contains("#a")
  expect player.app.plan.jobs == [job(:unstrap_helmet, :ada, 1)]
}

test "a pinned card's key selects it, and lets go of a card that's held" {
  var player = Player()
  expect player.press("a.ba").contains(how_to_unpin) and player.app.mode is :choosing
  expect player.app.selected == :unstrap_helmet and player.app.plan.jobs.size == 1
}

test "a pinned card goes with its dresser, and only goes underneath once it's unpinned" {
  var player = Player(:dress)
  pearls = job(:pearls_on, :cleo, 6)
  player.deal(pearls)
  expect player.press(".w").contains(how_to_unpin) and player.app.plan.underneath.is_empty()
  expect player.press("3").contains("#l") and player.app.plan.jobs == [pearls]
  expect player.app.plan.station(:cleo) == :right
  expect player.press(".w").contains("≈l") and player.app.plan.jobs.is_empty()
  expect player.press("zz").contains("#l") and player.app.plan.jobs == [pearls]
}

test "each night keeps its own pins, and . does nothing in a rehearsal or on the help page" {
  var player = Player()
  pinned = player.press("a\r.")
  expect player.press("\ta\r").contains("✓a")
  _ = player.press("x")
  expect player.app.plan == Plan(:dress)
  expect player.press("\t\t") == pinned and pinned.contains("#a")
  expect player.press(each(" . ", "?.?")) == pinned
}

test "her advice works round a pin, and pins nothing" {
  var player = Player()
  gown = job(:gown_on, :ada, 4)
  player.deal(job(:unstrap_helmet, :ada, 3))
  player.deal(gown)
  expect player.press("v").contains(`Take "gown on" off the board.`)
  expect advice_shown(player.press(".v")) == """
    Wardrobe mistress: Take "unstrap helmet" off the board. It's marked ✗.
    While it, any cards before it and the pinned cards stay where they are, no way
    of dealing the rest makes a bride in 8 seconds without a conflict.
    """

  screen = player.press("\r{"v\r".repeat(8)}")
  expect Set.of(player.app.plan.jobs) == Set.of(around_the_gown() + [gown])
  expect screen.contains("#o gown on") and screen.count("#") == 1
  won = player.press(" ")
  expect won.contains("ON CUE! The bride is ready in 7s") and won.contains("☆Tech run")
}

test "she moves the dresser whose move keeps my pin" {
  var player = Player()
  _ = player.press("2231")
  expect Dresser.all.map(dresser => player.app.plan.station(dresser)) == [:left, :right, :back]
  expect player.press("b{right}.v").contains("Move Ben to the front.")

  _ = player.press("\r")
  for dealt in [
    job(:unstrap_helmet, :ada, 0),
    job(:unbuckle_belt, :ben, 1),
    job(:belt_off, :ada, 2),
    job(:unbutton_coat, :ben, 2),
    job(:coat_off, :cleo, 3),
    job(:gown_on, :ada, 4),
    job(:zip_gown, :ada, 6),
    job(:veil_on, :ben, 6),
  ] {
    _ = player.press("v")
    expect player.app.mode == :advised(:deal(dealt))
    expect player.press("\r").contains("#b helmet off")
  }

  expect player.press(" ").contains("ON CUE! The bride is ready in 7s")
}

test "with no pin to keep, or no move that keeps them all, she moves the first dresser who'll do" {
  var player = Player()
  expect player.press("2231b{right}v").contains("Move Ada to the front.")
  _ = player.press(".")
  player.deal(job(:zip_gown, :ben, 7))
  expect player.press(".v").contains("Move Ada to the front.")
  expect player.press("\rv").contains(`Unpin "helmet off".`)
}

test "advice to unpin leaves the card on the board, and one z pins it again" {
  var player = Player()
  pinned = player.press("b.")
  expect advice_shown(player.press("v")) == """
    Wardrobe mistress: Unpin "helmet off".
    While it and any pinned cards before it stay where they are, no way of dealing
    the rest makes a bride in 8 seconds without a conflict.
    """

  expect player.press("\r").contains("✓b helmet off")
  expect player.press("z") == pinned and player.app.helped.has(:tech)
}

test "a card whose garment has to go underneath is unpinned for that reason" {
  var player = Player()
  expect advice_shown(player.press("\tk.v")) == """
    Wardrobe mistress: Unpin "corset on".
    No plan wins without the corset underneath, so this card has to leave the board.
    """

  expect player.press("\r").contains("✓k corset on") and player.app.plan.underneath.is_empty()

  expect player.press("\tm.v").contains("Wear the corset underneath.")
  expect advice_shown(player.press("\rv")) == """
    Wardrobe mistress: Unpin "gloves on".
    No plan wins without the gloves underneath, so this card has to leave the board.
    """
}

test "a garment that only could go underneath is unpinned for its place" {
  var player = Player()
  expect advice_shown(player.press("\tkwl.v")) == """
    Wardrobe mistress: Unpin "pearls on".
    While it and any pinned cards before it stay where they are, no way of dealing
    the rest makes a bride in 8 seconds without a conflict.
    """
}

test "pins change nothing in a rehearsal, and cost no star" {
  var plain = Player(), pinned = Player()
  for dealt in around_the_gown() + [job(:gown_on, :ada, 4)] {
    plain.deal(dealt)
    pinned.deal(dealt)
    _ = pinned.press(".")
  }

  expect pinned.press().count("#") == 9
  won = pinned.press(" ")
  expect won == plain.press(" ")
  expect won.contains("ON CUE! The bride is ready in 7s") and won.contains("★Tech run")
  for _ in 0..cue { expect pinned.press(right) == plain.press(right) }
}

test "whatever keys are pressed, a pinned card stays where it is" (
  night: Night,
  choices: List<u8>,
) {
  var player = Player(night)
  _ = player.press("k.l.a.o.")
  keys = ["a", "k", "l", "o", ".", "x", "w", "z", "v", "1", " ", "\r", "\t", down, right, escape]
  for choice in choices {
    before = copy player.app.plan
    held = if player.app.mode is :holding(dealt) { some(dealt) } else { none }
    _ = player.press(keys[choice % keys.size])
    after = player.app.plan
    if after.night != before.night { continue }
    for card in after.night.cards() {
      if before.is_pinned(card) or (after.is_pinned(card) and card != held?.card) {
        expect after.job_for(card) == before.job_for(card)
      }
    }
  }
}

test "the help page explains . and #, and still ends with its last key" {
  var player = Player()
  page = player.press("?")
  expect page.contains(".         Pin the selected card where it is (# in the deck), or unpin it.")
  expect page.lines()[22].ends_with("Show this page.")
}
