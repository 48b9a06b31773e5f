// The frame around each screen, and the keys that work on all of them.
import extra/term_ui as ui
import extra/tui { Style }
import ./app { App }
import ./help
import ./nights { Night }
import ./planning
import ./watching

const min_columns = 80
const min_rows = 24

// This runs again after every key or timer, so the state only changes inside a handler.
pub fn show(edit app: App) {
  // Nothing runs until Space is pressed.
  claim before App.rehearse(_) {
    last ui.is_pressed(key, _, _) returned true and key is :char(' ')
  }

  claim if (old app).playback is none and app.playback is not none { App.rehearse called }

  // No key changes the plan during a rehearsal, though Tab goes to another night's.
  claim if (old app).playback is not none and app.night == (old app).night {
    app.plan() == (old app).plan()
  }

  claim if (old app).is_up_to_date() { app.is_up_to_date() }

  // Only a rehearsal gives a star.
  claim if app.stars != (old app).stars { App.rehearse called }

  // Only asking costs a night its full star, and no key wins it back.
  claim if app.helped != (old app).helped { App.ask called }
  claim every night: Night {
    if (old app).helped.has(night) { app.helped.has(night) }
  }

  var is_too_small = false
  ui.with_size((columns, rows) => {
    is_too_small = columns < min_columns or rows < min_rows
    if is_too_small {
      ui.text("Please make the terminal at least {min_columns} by {min_rows}, or press q to quit.")
    } else {
      ui.column(width: :fixed(min_columns), height: :fixed(min_rows), () => screen(app))
    }
  })

  if app.is_confirming_quit { return quit_dialog(edit app) }
  if ui.is_pressed(:char('q')) {
    app.perform(:ask_to_quit)
    if not app.is_confirming_quit { ui.quit() }
  }

  // The game waits while the player can't see it.
  if not is_too_small { handle_keys(edit app) }
}

fn handle_keys(edit app: App) {
  if ui.is_pressed(:char('?')) { app.perform(:toggle_help) }
  if ui.is_pressed(:tab) { return app.perform(:next_night) }

  if app.is_reading_help {
    if ui.is_pressed(:enter) or is_dismissed() { app.perform(:toggle_help) }
  } else if edit app.playback is some(playback) {
    watching.handle_keys(edit playback)
    if is_dismissed() { app.perform(:leave_rehearsal) }
  } else if planning.pressed_command(app) is some(command) {
    app.perform(command)
  }
}

fn is_dismissed() -> Bool { ui.is_pressed(:char(' ')) or ui.is_pressed(:escape) }

fn quit_dialog(edit app: App) {
  ui.dialog("quit", "Quit? Your plans aren't saved.", () => {
    if ui.is_pressed(:char('y'), help: "quit") { ui.quit() }
    if ui.is_pressed(:char('n'), help: "keep playing") or ui.is_pressed(:escape) {
      app.perform(:keep_playing)
    }

    ui.key_help()
  })
}

fn screen(app: App) {
  title_bar(app)
  hints = if app.is_reading_help {
    help.show()
    help.key_hints
  } else if app.playback is some(playback) {
    watching.show(playback)
    watching.key_hints
  } else {
    planning.show(app)
    planning.key_hints(app)
  }

  ui.spacer()
  ui.label(hints, style: Style { color: :cyan })
}

fn title_bar(app: App) {
  ui.row(() => {
    ui.label("EIGHT SECONDS IN THE WINGS", style: Style { bold: true })
    ui.spacer()
    ui.label("Tab:", style: Style { color: :cyan })
    for night in Night.all {
      is_tonight = night == app.night
      star = match app.stars.get(night) {
        some(:full) => "★"
        some(:hollow) => "☆"
        none => " "
      }

      ui.label(" ")
      ui.label("{star}{night.title} ", style: Style { reverse: is_tonight, dim: not is_tonight })
    }
  })
}
