// Plays the game from the keyboard, for the tests in this folder. A Session runs the view with no
// terminal.
import extra/term_ui as ui
import extra/tui
import ../app { App }
import ../nights { Night }
import ../plan { Job }
import ../samples { solution_steps }
import ../view
import ../words

pub const up = "\x1b[A"
pub const down = "\x1b[B"
pub const right = "\x1b[C"
pub const left = "\x1b[D"
pub const escape = "\x1b"

pub data Player { app: App, session: ui.Session }

pub fn Player.of(take app: App) -> Player { Player { app, session: ui.Session.new((80, 24)) } }

// A new game, after the help page.
pub fn Player.new(night: Night = :tech) -> Player {
  var player = Player.of(App(night))
  player.app.perform(:toggle_help)
  player
}

// Types the keys, and returns what's then on the screen.
pub fn Player.press(edit self, keys: Str = "") -> Text { @frame_after(keys).text() }

pub fn Player.frame_after(edit self, keys: Str) -> tui.Frame {
  @session.send_keys(keys)
  edit app = @app
  @session.render((edit provider) => with ui.View = edit provider { view.show(edit app) })
}

pub fn Player.wait(edit self, half_seconds: Int) -> Text {
  for _ in 0..half_seconds {
    @session.advance(500ms)
    _ = @press()
  }

  @press()
}

// Picks a card up, takes it to the board's corner, and from there to its place.
pub fn Player.deal(edit self, dealt: Job) {
  rows = if dealt.card.hands == 2 {
    Int(dealt.dresser)
  } else {
    Int(dealt.dresser) * 2 + Int(dealt.hand)
  }

  _ = @press("{words.face(dealt.card).key}{up.repeat(5)}{left.repeat(11)}")
  _ = @press("{down.repeat(rows)}{right.repeat(dealt.start)}\r")
}

pub fn Player.solve(edit self) {
  for change in solution_steps(@app.night) {
    match change {
      :deal(dealt) => @deal(dealt)
      :take_back(card) => _ = @press("{words.face(card).key}x")
      :move(dresser) => _ = @press("{Int(dresser) + 1}")
      :toggle(garment) => {
        card = @app.night.cards().first_where(card => card.garment == garment)
          else panic("it has a card")
        _ = @press("{words.face(card).key}w")
      }
    }
  }
}

// Types the keys into a copy of the game, and returns that.
pub fn Player.app_after(self, keys: Str) -> App {
  var twin = Player.of(@app)
  _ = twin.press(keys)
  twin.app
}

// The names of the cards on the board that are drawn in this color, in reading order.
pub fn Player.cards_in(edit self, color: tui.Color) -> List<Text> {
  rows = @frame_after("").runs()
  rows[2..8].flat_map(row => row.filter_map(run => {
    is_card = run.style.reverse and run.style.color == color and not run.text.is_blank()
    if is_card { some("{run.text.trim()}") } else { none }
  }))
}

pub fn Player.events_but_quit(self) -> List<tui.Event> {
  @session.active_events().filter(event => event is not :key(:char('q'), _))
}
