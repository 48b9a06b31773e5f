// The screen on which a rehearsal is played back, and its keys.
import extra/term_ui as ui
import extra/tui { Color, Style }
import ./board
import ./cards { Card }
import ./figure
import ./plan { cue }
import ./playback { Playback }
import ./rehearsal { Outfit }
import ./report

// Faster than life, since a player rehearses often.
const time_per_second = 500ms

const outfit_width = 35

pub const key_hints = "←→ step through the seconds  Enter entrance  Space back to the plan  q quit"

pub fn show(playback: Playback) {
  rehearsal = playback.rehearsal
  playhead = if playback.seconds > 0 { some(playback.seconds - 1) } else { none }
  board.show(rehearsal.plan, card => card_color(playback, card), playhead: playhead)

  color: Color = if rehearsal.verdict() is :on_cue { :green } else { :magenta }
  ui.column(height: :fixed(2), () => ui.text(report.verdict(rehearsal), style: Style {
    color,
    bold: true,
  }))

  ui.row(() => {
    ui.column(width: :fixed(outfit_width), () => outfit(playback))
    ui.column(width: :fill, () => chain(playback))
  })
}

fn card_color(playback: Playback, card: Card) -> Color {
  if playback.culprits().has(card) { return :magenta }
  if playback.chain.any(link => link.job.card == card) { :yellow } else { board.role_color(card) }
}

fn outfit(playback: Playback) {
  moment = match playback.seconds {
    0 => "Leaving the stage"
    _ if playback.seconds == cue => "THE ENTRANCE"
    else => "After {playback.seconds}s"
  }

  ui.label(
    "── {moment}{if playback.is_frozen() { " (dressers stuck)" } else { "" }}",
    style: Style { bold: true },
  )

  now = playback.outfit()
  ui.row(() => {
    figure.show(now, playback.pose())
    ui.column(width: :fill, () => garment_list(now))
  })
}

fn garment_list(now: Outfit) {
  for garment in now.worn.reversed() {
    is_covered = not garment.shows_in(now.worn)
    note = if now.loose.has(garment) { " (undone)" } else if is_covered { " (covered)" } else { "" }
    ui.label("{garment.title}{note}", style: Style { dim: is_covered })
  }
}

fn chain(playback: Playback) {
  total = playback.rehearsal.plan.total_time()
  ui.label("── The chain that makes it {total}s", style: Style { color: :yellow, bold: true })
  if playback.chain.is_empty() { ui.label("   No cards are on the board.") }
  for link in playback.chain { ui.label(report.link(playback.rehearsal, link)) }
}

pub fn handle_keys(edit playback: Playback) {
  if playback.is_playing and ui.every("playback", time_per_second) { playback.tick() }
  if ui.is_pressed(:left) { playback.step_back() }
  if ui.is_pressed(:right) { playback.step_forward() }
  if ui.is_pressed(:enter) { playback.skip_to_entrance() }
}
