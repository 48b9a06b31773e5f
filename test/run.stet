// Types into the built program, PROGRAM, on a terminal of its own, and checks what it draws.
//
// It loses the first night, and then wins it. Then it wins opening night on advice alone, from an
// empty board and again with every card pinned, and times each answer. Whole screens are tested in
// src/play/.
import exec
import net
import settings
import tasks
import extra/tui

const down = "\x1b[B"
const right = "\x1b[C"
const left = "\x1b[D"

// Plays the program's output on `screen`, which is a terminal emulator, until that shows `text`.
fn wait_for(terminal: net.Conn, edit screen: tui.Pane, text: Str) {
  while not screen.frame(0).text().contains(text) {
    output = tasks.limit_waits(10s, () => terminal.next()) catch _ { none }
    _ = screen.push(output else panic("it didn't show {text}, but {screen.frame(0).text()}"))
  }
}

fn take_advice_until_ready(terminal: net.Conn, edit screen: tui.Pane) {
  loop {
    wait_for(terminal, edit screen, "v advice")
    asked = Clock.monotonic()
    terminal.add("v".bytes)
    wait_for(terminal, edit screen, "Esc put")
    delay = Clock.monotonic() - asked
    if delay > 500ms { panic("she took {delay} to answer") }
    if screen.frame(0).text().contains("You're ready") { return }
    terminal.add("\r".bytes)
  }
}

fn main() {
  program = settings.program("PROGRAM") else panic("PROGRAM isn't set")
  options = exec.Start {
    input: :terminal,
    output: :terminal,
    rows: 24,
    columns: 80,
    input_permit: exec.any_input(),
  }

  :started(child) = exec.start(program, options) else panic("it didn't start")
  terminal = Exec.stream(child, :input) else panic("it has no terminal")
  var screen = tui.Pane.new(80, 24, 0)
  wait_for(terminal, edit screen, "EIGHT SECONDS")
  terminal.add("\ra\r".bytes)
  wait_for(terminal, edit screen, "✓a")
  terminal.add(" ".bytes)
  wait_for(terminal, edit screen, "NOT A BRIDE YET")
  terminal.add(" c\rf\ro{right}\rt\rp{down}{down}{left}\rb{left.repeat(6)}\rd\rg{down}\r ".bytes)
  wait_for(terminal, edit screen, "ON CUE!")
  wait_for(terminal, edit screen, "THE ENTRANCE")

  terminal.add("\t\t".bytes)
  take_advice_until_ready(terminal, edit screen)
  terminal.add(" ".bytes)
  wait_for(terminal, edit screen, "☆Opening night")

  // The corset and the gloves come out from underneath, so that all twenty cards can be pinned.
  terminal.add(" kwmw".bytes)
  for key in "abcdefghijklmnoprstu".chars { terminal.add("{key}.".bytes) }
  wait_for(terminal, edit screen, "#u")
  if screen.frame(0).text().count("#") != 20 { panic("some cards weren't pinned") }
  take_advice_until_ready(terminal, edit screen)
  terminal.add(" ".bytes)
  wait_for(terminal, edit screen, "ON CUE!")
  terminal.add("qy".bytes)

  // Read to the end, since it can't end while the terminal's buffer is full.
  while tasks.limit_waits(10s, () => terminal.next()) is not none {}
  if not exec.wait_for_end(child) is :exited(0) { panic("it didn't end cleanly") }
}
