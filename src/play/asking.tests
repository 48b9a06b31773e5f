// Asking the wardrobe mistress: how her advice is shown, taken and put away.
import ../nights { Night }
import ../plan { Dresser, Plan }
import ../report
import ../samples { job }
import ./player { Player, escape, left }
import ./screens { advice_shown }

const mistress = "Wardrobe mistress"

test "v gives advice, and Esc puts it away" {
  var player = Player()
  before = player.press()
  expect player.press("v").contains(`Deal "unstrap helmet" to Ada's left hand in second 1.`)
  expect player.wait(5).contains(mistress) and player.app.playback is none
  expect player.press(escape) == before and player.app.plan() == Plan(:tech)
}

test "v does nothing on the help page or in a rehearsal" {
  var player = Player()
  before = player.press(each("?", " "))
  expect player.press("v") == before and player.app.mode is :choosing
}

test "asking puts down a card that's held, and Tab leaves the advice behind" {
  var player = Player()
  expect player.press("bv").contains(`Take "helmet off" off the board.`)
  expect not player.press("\t").contains(mistress) and player.app.plan() == Plan(:dress)
  expect not player.press("\t\t").contains(mistress)
  expect player.app.plan().jobs == [job(:helmet_off, :ada, 0)]
}

test "every other key puts advice away, and then does what it would have done" {
  var asked = Player(:dress), plain = Player(:dress)
  _ = plain.press("kwl\rv{escape}")
  expect asked.press("kwl\rv").contains(mistress)
  event = each(plain.session.active_events().filter(event => event is not :key(:enter, _)))
  asked.session.send_event(event)
  plain.session.send_event(event)
  expect asked.press() == plain.press() and asked.app.plan() == plain.app.plan()
  expect (asked.app.mode is :advised(_)) == (event is :key(:char('v'), _))
}

test "Enter takes advice and selects its card, and the next card appears after it" {
  var player = Player()
  expect not player.press("v\rv\r").contains(mistress)
  expect player.app.plan().jobs == [job(:unstrap_helmet, :ada, 0), job(:helmet_off, :ben, 1)]
  expect player.app.selected == :helmet_off and player.app.mode is :choosing
  _ = player.press("d")
  expect player.app.mode == :holding(job(:belt_off, :ben, 2))
}

test "once the plan is ready, Enter only puts the advice away" {
  var player = Player()
  dealt = player.press("v\r".repeat(9))
  expect player.press("v").contains("You're ready. Rehearse it!")
  expect player.press("\r") == dealt
  _ = player.press("z")
  expect player.app.plan().jobs.size == 8
}

test "advice mends opening night's setup, and one z undoes the move" {
  var player = Player(:opening)
  expect player.press("lwnwv").contains("Stop wearing the pearls underneath.")
  expect player.press("\rv").contains("Stop wearing the wig underneath.")
  expect player.press("\rv").contains("Wear the corset underneath.")
  expect player.press("\rv").contains("Wear the gloves underneath.")
  expect player.press("\rv").contains("Move Ben to the right.")
  before = copy player.app.plan()
  _ = player.press("\r")
  expect Dresser.all.map(dresser => player.app.plan().station(dresser)) == [:front, :right, :back]
  expect player.app.selected == :gloves_on
  _ = player.press("z")
  expect player.app.plan() == before
  expect before.station(:ben) == :left and before.underneath == [:corset, :gloves]
}

test "one z brings back the card of a garment that she had me wear" {
  var player = Player(:dress)
  dealt = player.press("k\r")
  expect player.press("v\r").contains("≈k") and player.app.plan().jobs.is_empty()
  expect player.press("z") == dealt
}

test "her advice wins every night from the keyboard, and always fits on the screen" {
  var player = Player(each(Night.all))
  var screen = player.press("s\ra\rjv")
  while not screen.contains("You're ready") {
    :advised(advice) = player.app.mode else panic("she has been asked")
    expect advice_shown(screen).words().list()
      == report.advice(player.app.plan(), advice).words().list()
    screen = player.press("\rv")
  }

  expect player.press(" ").contains("ON CUE!")
}

test "advice to deal shades the card's whole place on the board" {
  var player = Player()
  expect player.press("{"v\r".repeat(6)}v") == """
    EIGHT SECONDS IN THE WINGS     Tab:  Tech run   Dress rehearsal   Opening night
    second  1     2     3     4     5     6     7     8     ┃9    10    11    12
    Ada   L astrapcbuckld-beltfbuttn·     o▒▒▒▒▒▒▒▒▒▒▒·     ┃     ·     ·     ·
    front R ·     c     ·     f     ·     o▒▒▒▒▒▒▒▒▒▒▒·     ┃     ·     ·     ·
    Ben   L ·     b-helm·     ·     ·     ·     ·     ·     ┃     ·     ·     ·
    left  R ·     ·     ·     ·     ·     ·     ·     ·     ┃     ·     ·     ·
    Cleo  L ·     ·     ·     ·     g-coat·     ·     ·     ┃     ·     ·     ·
    back  R ·     ·     ·     ·     g     ·     ·     ·     ┃     ·     ·     ·
    Underneath: nothing fits tonight
    ── Soldier off ───────────────── ── Bride on ────────────────────      ▄█▄
    ✓a unstrap helmet   1s •  front   o gown on          2s •• any  ↑    ▄█████▄
    ✓b helmet off       1s •  back    p zip gown         1s •  back      ▐│o o│▌
    ✓c unbuckle belt    1s •• front↑  t veil on          1s •• any        ╚═╦═╝
    ✓d sword belt off   1s •  left ↑                                     ▄▓▓▓▓▓▄
    ✓f unbutton coat    1s •• front                                      /▓▓:▓▓\\
    ✓g coat off         1s •• back ↓                                    / ▓▓:▓▓ \\
     j breeches off     2s •• any                                      o  ══■══╕ o
                                                                          ▒▒│▒▒┼
                                                                          ▒▒│▒▒│
                                                                          ╯   ╰
    Wardrobe mistress: Deal "gown on" to both of Ada's hands from second 6.
    Your plan doesn't win yet, but with that card on ▒ it can still be finished.

    Enter take the advice  Esc put it away
    """
}

test "a card to take off is crossed out until the advice is put away" {
  var player = Player()
  player.deal(job(:gown_on, :cleo, 10))
  screen = player.press("v")
  expect screen.lines()[6..8].all(row => row.ends_with("o✗✗✗✗✗✗✗✗✗✗✗"))
  expect not player.press(escape).contains("✗")
}

test "a card to take off is marked in a pile too, however deep" {
  var player = Player()
  screen = player.press("c\ra{left}v")
  expect screen.contains("Ada   L !ac✗  ·") and screen.contains("front R c✗✗✗✗✗·")
  expect player.press("d{left}\rf{left}\rg{left}v").contains("Ada   L !ac✗d+·")
}
