// A Session runs the view with no terminal.
import ./nights { Night }
import ./plan { Plan }
import ./samples { job }
import ./words

const up = "\x1b[A"
const down = "\x1b[B"
const right = "\x1b[C"
const left = "\x1b[D"
const escape = "\x1b"

type Player { app: App, session: ui.Session }

fn Player.new(night: Night = :tech) -> Player {
  Player { app: App(night), session: ui.Session.new((80, 24)) }
}

// Types the keys, and returns what's then on the screen.
fn Player.press(edit self, keys: Str = "") -> Text {
  @session.send_keys(keys)
  edit app = @app
  @session.render((edit provider) => with ui.View = edit provider { show(edit app) }).text()
}

test "a card is picked up by its key, moved with the arrows and put down" {
  var player = Player()
  _ = player.press("b{down}{down}{down}{right}")
  expect player.app.plan.jobs.is_empty()
  expect player.press("\r").contains("left  R ·     b-helm")
  expect player.app.plan.jobs == [job(:helmet_off, :ben, 1, :right)]
}

test "a card can be chosen with the arrows, and the next one appears after it" {
  var player = Player()
  _ = player.press("{right}\r\r{up}\r\r")
  expect player.app.plan.jobs == [job(:gown_on, :ada, 0), job(:veil_on, :ada, 2)]
}

test "a held card stops at the board's edges, and a two-handed one moves a dresser at a time" {
  var player = Player()
  _ = player.press("o{up}{left}{down}\r")
  expect player.app.plan.jobs == [job(:gown_on, :ben, 0)]
  _ = player.press("o{down.repeat(9)}{right.repeat(20)}\r")
  expect player.app.plan.jobs == [job(:gown_on, :cleo, 10)]
}

test "Esc leaves a card where it was, and x takes it back" {
  var player = Player()
  _ = player.press("a\ra{right}{escape}")
  expect player.app.plan.jobs == [job(:unstrap_helmet, :ada, 0)]
  _ = player.press("x")
  expect player.app.plan.jobs.is_empty()
}

test "cards that lie on each other are all shown" {
  var player = Player()
  expect player.press("a\rb{left}\r").contains("Ada   L !ab")
}

test "a digit moves a dresser" {
  var player = Player()
  expect player.press("3").contains("right R")
  expect player.app.plan.station(:cleo) == :right
}

test "w wears the selected garment underneath, or says why not" {
  var player = Player(:dress)
  expect player.press("kw").contains("Underneath (bulk 2 of 2):  [w] corset 2  [ ] pearls 1")
  expect player.press("lw").contains("no room")
  expect player.press("ow").contains("can't be hidden")
  expect player.press("k").contains("already worn") and player.app.mode is :choosing
  expect player.press("w").contains("(bulk 0 of 2)")
}

test "z undoes each change, and skips those that changed nothing" {
  var player = Player(:dress)
  _ = player.press("k\r")
  dealt = copy player.app.plan
  _ = player.press("k\r1kwowaxzz")
  expect player.app.plan == dealt
  _ = player.press("zz")
  expect player.app.plan == Plan(:dress)
}

test "every card's details fit on the screen" {
  var player = Player(:opening)
  card = each(player.app.plan.night.cards())
  screen = player.press("{words.face(card).key}")
  expect not screen.contains("…") and screen.contains("Enter put it down")
}

test "a screen of any size can be drawn" (columns: u8, rows: u8) {
  var player = Player()
  player.session.resize((Int(columns), Int(rows)))
  expect player.press().contains("Ada") == (columns >= 80 and rows >= 24)
}
