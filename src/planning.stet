// The screen on which a plan is made, and its keys.
import extra/term_ui as ui
import extra/tui { Style }
import ./app { App }
import ./board
import ./cards { Card }
import ./commands { Command, Direction }
import ./figure
import ./plan { Dresser, Plan }
import ./rehearsal { exit_outfit }
import ./report
import ./wardrobe { Role }
import ./words

const pile_width = 33

// A heading, and the longest pile.
const deck_height = 11

pub fn show(app: App) {
  held = if app.mode is :holding(job) { some(job) } else { none }
  advice = if app.mode is :advised(given) { some(given) } else { none }
  board.show(
    app.plan(),
    card => if card == app.selected { :yellow } else { board.role_color(card) },
    held,
    advice: advice,
  )
  ui.label(underneath_line(app.plan()), style: Style { color: :green })
  ui.row(height: :fixed(deck_height), () => {
    pile(app, :soldier, "Soldier off")
    pile(app, :bride, "Bride on")
    figure.show(exit_outfit(app.plan()), app.selected.pose else :down)
  })

  if advice is some(given) {
    ui.text(report.advice(app.plan(), given), style: Style { color: :green, bold: true })
  } else if app.refusal is some(reason) {
    ui.text(words.refusal(reason), style: Style { color: :magenta, bold: true })
  } else {
    ui.text(words.card_details(app.selected, app.night))
  }
}

fn underneath_line(plan: Plan) -> Text {
  if plan.night.room == 0 { return "Underneath: nothing fits tonight" }

  var line = "Underneath (bulk {plan.bulk()} of {plan.night.room}):"
  for garment in plan.night.garments() {
    bulk = garment.bulk else continue
    line.add("  [{if plan.underneath.has(garment) { "w" } else { " " }}] {garment.title} {bulk}")
  }

  line
}

fn pile(app: App, role: Role, heading: Str) {
  ui.column(width: :fixed(pile_width), () => {
    ui.label("── {heading} {"─".repeat(pile_width - heading.size - 5)}", style: Style { dim: true })
    for card in app.pile(role) {
      mark = card_mark(app.plan(), card)
      style = if card == app.selected {
        Style { color: :yellow, reverse: true }
      } else {
        Style { dim: mark is not none }
      }

      ui.label("{mark else " "}{card_line(card)}", style: style, width: :fixed(pile_width - 1))
    }
  })
}

// A card that's been dealt with has a mark.
fn card_mark(plan: Plan, card: Card) -> Str? {
  if plan.underneath.has(card.garment) { return "≈" }
  if plan.is_pinned(card) { return "#" }
  if plan.job_for(card) is not none { "✓" } else { none }
}

fn card_line(card: Card) -> Text {
  face = words.face(card)
  side = if card.side is some(side) { side.name } else { "any" }
  pose = match card.pose {
    some(:up) => "↑"
    some(:down) => "↓"
    none => " "
  }

  hands = if card.hands == 2 { "••" } else { "• " }
  "{face.key} {face.title.pad_end(16)} {card.seconds}s {hands} {side.pad_end(5)}{pose}"
}

pub fn key_hints(app: App) -> Str {
  match app.mode {
    :holding(_) => "arrows move  Enter put it down  Esc cancel  x take back  w underneath  v advice"
    :advised(:ready) => "Space rehearse  Enter or Esc put the advice away"
    :advised(_) => "Enter take the advice  Esc put it away"
    :choosing => "a-u cards  w under  1-3 sides  v advice  Space rehearse  z undo  ? help  q quit"
  }
}

table arrow(direction: Direction) -> tui.Key {
  :up    => :up
  :down  => :down
  :left  => :left
  :right => :right
}

// Returns what the key that has just been pressed asks for, if it's one of this screen's.
pub fn pressed_command(app: App) -> Command? {
  for direction in Direction.all {
    if ui.is_pressed(arrow(direction)) { return :move(direction) }
  }

  for card in Card.all {
    if not ui.is_pressed(:char(words.face(card).key)) { continue }
    return if app.night.includes(card.garment) { :pick_up(card) } else { :absent_card }
  }

  if ui.is_pressed(:enter) {
    return match app.mode {
      :choosing => :pick_up(app.selected)
      :holding(_) => :put_down
      :advised(_) => :take_advice
    }
  }

  for dresser in Dresser.all {
    if ui.is_pressed(:char(['1', '2', '3'][Int(dresser)])) { return :move_dresser(dresser) }
  }

  if ui.is_pressed(:char('v')) { return :ask }
  if ui.is_pressed(:char('w')) { return :toggle_underneath }
  if ui.is_pressed(:char('.')) { return :toggle_pin }
  if ui.is_pressed(:char('z')) { return :undo }
  if ui.is_pressed(:escape) { return :cancel }
  if ui.is_pressed(:char('x')) or ui.is_pressed(:backspace) { return :take_back }
  if ui.is_pressed(:char(' ')) { return :rehearse }
  none
}
