// wings
//
// Runs the game on the terminal until the player quits.
import cli
import io
import screen_io { ScreenIo }
import terminal
import extra/term_ui as ui
import ./app { App }
import ./conflicts
import ./view

// Eight Seconds in the Wings: plan a costume change for three dressers.
data Options is cli.Cli {}

// There's no other way to run a plan than the one that Space leads to.
claim never uses conflicts.earliest_conflict except [App.rehearse]
claim never uses App.rehearse except [view.show]

// How long the program has to finish after a signal such as SIGTERM.
const time_to_stop = 5s

// Takes over the terminal, runs the view until it ends, and then puts the terminal back.
fn run_on_screen(edit app: App) -> ui.Ending {
  // No key needs Alt, so a quick key after Esc counts as itself.
  options = ui.Options { uses_mouse: false, uses_alt: false }
  (ending, received) = terminal.full_screen(time_to_stop, screen => with ScreenIo = screen.io() {
    ui.run(edit app, options, (edit draft, edit provider) => with ui.View = edit provider {
      view.show(edit draft)
    })
  })

  // If a signal stopped the program, it exits by that signal once main has returned.
  if received is some(signal) { Signals.exit_with_signal(signal) }
  ending
}

fn main() -> u8 {
  _ = cli.read<Options>("wings") catch e { return cli.report(e) }
  var app = App(:tech)
  ending = run_on_screen(edit app) catch e {
    return io.report(1, "wings: can't use the terminal: {e}")
  }

  match ending {
    :quit => 0
    :interrupted => 130  // as a shell reports Ctrl-C
  }
}
