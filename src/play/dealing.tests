// Making a plan: dealing cards, moving dressers and wearing garments underneath.
import ../nights { Night }
import ../samples { job }
import ../words
import ./player { Player, down, escape, left, right, up }

test "a card is picked up by its key, moved with the arrows and put down" {
  var player = Player()
  _ = player.press("b{down}{down}{down}{right}")
  expect player.app.plan().jobs.is_empty()
  expect player.press("\r").contains("left  R ·     b-helm")
  expect player.app.plan().jobs == [job(:helmet_off, :ben, 1, :right)]
}

test "a card can be chosen with the arrows, and the next one appears after it" {
  var player = Player()
  _ = player.press("{right}\r\r{up}\r\r")
  expect player.app.plan().jobs == [job(:gown_on, :ada, 0), job(:veil_on, :ada, 2)]
}

test "a held card stops at the board's edges, and a two-handed one moves a dresser at a time" {
  var player = Player()
  _ = player.press("o{up}{left}{down}\r")
  expect player.app.plan().jobs == [job(:gown_on, :ben, 0)]
  _ = player.press("o{down.repeat(9)}{right.repeat(20)}\r")
  expect player.app.plan().jobs == [job(:gown_on, :cleo, 10)]
}

test "Esc leaves a card where it was, and x takes it back" {
  var player = Player()
  _ = player.press("a\ra{right}{escape}")
  expect player.app.plan().jobs == [job(:unstrap_helmet, :ada, 0)]
  _ = player.press("x")
  expect player.app.plan().jobs.is_empty()
}

test "cards that lie on each other are listed, as many as fit" {
  var player = Player()
  expect player.press("a\rb{left}\r").contains("Ada   L !ab")
  expect player.press("c{left}\rd{left}\rf{left}\r").contains("Ada   L !abcdf")
  expect player.press("g{left}\r").contains("Ada   L !abcd+")
}

test "a digit moves a dresser" {
  var player = Player()
  expect player.press("3").contains("right R")
  expect player.app.plan().station(:cleo) == :right
}

test "w wears the selected garment underneath, or says why not" {
  var player = Player(:dress)
  expect player.press("kw").contains("Underneath (bulk 2 of 2):  [w] corset 2  [ ] pearls 1")
  expect player.press("lw").contains("no room")
  expect player.press("ow").contains("can't be hidden")
  expect player.press("k").contains("already worn") and player.app.mode is :choosing
  expect player.press("w").contains("(bulk 0 of 2)")
}

test "a refusal outlasts another night's card, the help page and a rehearsal, but not an arrow" {
  var player = Player()
  refusal = "That card isn't on the board, so it can't be pinned."
  for keys in [".", "e", "??", "  "] { expect player.press(keys).contains(refusal) }
  screen = player.press(down)
  expect screen.contains("helmet off: 1s, one hand") and not screen.contains(refusal)
}

test "the planning screen has the board, what's underneath, and each card's needs" {
  var player = Player(:opening)
  player.solve()
  expect player.press() == """
    EIGHT SECONDS IN THE WINGS     Tab:  Tech run   Dress rehearsal   Opening night
    second  1     2     3     4     5     6     7     8     ┃9    10    11    12
    Ada   L astrapcbucklfbuttn·     o+gown      s+slipt+veil┃     ·     ·     ·
    front R e-gaunc     f     ·     o           u+bouqt     ┃     ·     ·     ·
    Ben   L ·     ·     n+wig       ·     ·     ·     ·     ┃     ·     ·     ·
    right R ·     ·     n           ·     ·     ·     ·     ┃     ·     ·     ·
    Cleo  L h-bootb-helmd-beltg-coat·     ·     pzip  ·     ┃     ·     ·     ·
    back  R ·     i-bootr+slipg     ·     ·     l+pearls    ┃     ·     ·     ·
    Underneath (bulk 3 of 3):  [w] corset 2  [ ] pearls 1  [w] gloves 1  [ ] wig 2
    ── Soldier off ───────────────── ── Bride on ────────────────────      ▄█▄
    ✓a unstrap helmet   1s •  front  ≈k corset on        2s •• back ↑    ▄█████▄
    ✓b helmet off       1s •  back   ✓l pearls on        2s •  back      ▐│o o│▌
    ✓c unbuckle belt    1s •• front↑ ≈m gloves on        2s •• front↓     ╚═╦═╝
    ✓d sword belt off   1s •  left ↑ ✓n wig on           2s •• any       ▄▓▓▓▓▓▄
    ✓e gauntlets off    1s •  front↓ ✓o gown on          2s •• any  ↑    /▓▓:▓▓\\
    ✓f unbutton coat    1s •• front  ✓p zip gown         1s •  back     / ▓▓:▓▓ \\
    ✓g coat off         1s •• back ↓ ✓r left slipper on  1s •  left    █  ══■══╕ █
    ✓h left boot off    1s •  left   ✓s right slipper on 1s •  right      ▒▒│▒▒┼
    ✓i right boot off   1s •  right  ✓t veil on          1s •• any        ▒▒│▒▒│
     j breeches off     2s •• any    ✓u bouquet in hand  1s •  front↓    ▄██ ██▄
    veil on: 1s, both hands, from any side.
    Takes the head. Not while wearing: helmet.

    a-u cards  w under  1-3 sides  v advice  Space rehearse  z undo  ? help  q quit
    """
}

test "every card's details fit on the screen" {
  var player = Player(:opening)
  card = each(player.app.night.cards())
  screen = player.press("{words.face(card).key}")
  expect not screen.contains("…") and screen.contains("Enter put it down")
}

test "every night can be won from the keyboard" {
  var player = Player(each(Night.all))
  player.solve()
  expect player.press(" ").contains("ON CUE!")
}
