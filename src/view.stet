// The frame around each screen, and the keys that work on all of them.
import extra/term_ui as ui
import extra/tui { Style }
import ./app { App }
import ./nights { Night }
import ./planning
import ./watching

const min_columns = 80
const min_rows = 24

// This runs again after every key or timer, so the state only changes inside a handler.
pub fn show(edit app: App) {
  ui.with_size((columns, rows) => {
    if columns < min_columns or rows < min_rows {
      ui.text("Please make the terminal at least {min_columns} by {min_rows}, or press q to quit.")
    } else {
      ui.column(width: :fixed(min_columns), height: :fixed(min_rows), () => screen(app))
    }
  })

  if edit app.playback is some(playback) {
    watching.handle_keys(edit playback)
    if ui.is_pressed(:char(' ')) or ui.is_pressed(:escape) { app.leave_rehearsal() }
  } else {
    planning.handle_keys(edit app)
  }

  if ui.is_pressed(:tab) { app.next_night() }
  if ui.is_pressed(:char('q')) { ui.quit() }
}

fn screen(app: App) {
  title_bar(app)
  if app.playback is some(playback) { watching.show(playback) } else { planning.show(app) }
  ui.spacer()
  hints = if app.playback is none { planning.key_hints(app) } else { watching.key_hints }
  ui.label(hints, style: Style { color: :cyan })
}

fn title_bar(app: App) {
  ui.row(() => {
    ui.label("EIGHT SECONDS IN THE WINGS", style: Style { bold: true })
    ui.spacer()
    ui.label("Tab:", style: Style { color: :cyan })
    for night in Night.all {
      is_tonight = night == app.plan.night
      star = if app.won.has(night) { "★" } else { " " }
      ui.label(" ")
      ui.label("{star}{night.title} ", style: Style { reverse: is_tonight, dim: not is_tonight })
    }
  })
}
