// The screen on which a plan is made, and its keys.
import extra/term_ui as ui
import extra/tui { Style }
import ./app { App, Direction }
import ./board
import ./cards { Card }
import ./wardrobe { Role }
import ./words

const pile_width = 33

// A heading, and the longest pile.
const deck_height = 11

pub fn show(app: App) {
  held = if app.mode is :holding(job) { some(job) } else { none }
  board.show(app.plan, held, card => if card == app.selected {
    :yellow
  } else {
    board.role_color(card)
  })

  ui.row(height: :fixed(deck_height), () => {
    pile(app, :soldier, "Soldier off")
    pile(app, :bride, "Bride on")
  })

  if app.refusal is some(reason) {
    ui.text(words.refusal(reason), style: Style { color: :magenta, bold: true })
  } else {
    ui.text(words.card_details(app.selected, app.plan.night))
  }
}

fn pile(app: App, role: Role, heading: Str) {
  ui.column(width: :fixed(pile_width), () => {
    ui.label("── {heading} {"─".repeat(pile_width - heading.size - 5)}", style: Style { dim: true })
    for card in app.pile(role) {
      is_dealt = app.plan.job_for(card) is not none
      is_selected = card == app.selected
      style = if is_selected {
        Style { color: :yellow, reverse: true }
      } else {
        Style { dim: is_dealt }
      }

      ui.label(
        "{if is_dealt { "✓" } else { " " }}{card_line(card)}",
        style: style,
        width: :fixed(pile_width - 1),
      )
    }
  })
}

fn card_line(card: Card) -> Text {
  face = words.face(card)
  side = if card.side is some(side) { side.name } else { "any" }
  pose = match card.pose {
    some(:up) => "↑"
    some(:down) => "↓"
    none => " "
  }

  hands = if card.hands == 2 { "••" } else { "• " }
  "{face.key} {face.title.pad_end(16)} {card.seconds}s {hands} {side.pad_end(5)}{pose}"
}

pub fn key_hints(app: App) -> Str {
  if app.mode is :holding(_) {
    "arrows move the card  Enter put it down  Esc cancel  x take it back"
  } else {
    "a-u pick up  x take back  q quit"
  }
}

table arrow(direction: Direction) -> tui.Key {
  :up    => :up
  :down  => :down
  :left  => :left
  :right => :right
}

pub fn handle_keys(edit app: App) {
  for direction in Direction.all {
    if ui.is_pressed(arrow(direction)) { app.move(direction) }
  }

  for card in app.plan.night.cards() {
    if ui.is_pressed(:char(words.face(card).key)) { app.pick_up(card) }
  }

  if ui.is_pressed(:enter) {
    if app.mode is :holding(_) { app.put_down() } else { app.pick_up(app.selected) }
  }

  if ui.is_pressed(:escape) { app.back_to_deck() }
  if ui.is_pressed(:char('x')) or ui.is_pressed(:backspace) { app.take_back() }
}
