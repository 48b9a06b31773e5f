// The page that explains the game.
import extra/term_ui as ui
import extra/tui { Style }

const story = """
  The actor leaves the stage as a soldier, and must be back in eight seconds as a bride. Deal the jobs to three dressers, and then rehearse.
  """

const rules: [(Str, Str)] = [
  ("Layers", "Nothing comes off, or goes on, under a garment that's in the way."),
  ("Fasteners", "Undo a garment before it comes off, and do it up once it's on."),
  ("Hands", "A job takes one hand (•) or both (••). A hand does one job at a time."),
  ("The actor", "Each body part serves one job at a time. Arms are up (↑) or down (↓)."),
  ("Sides", "A dresser has both hands for their own side, one for the two sides"),
  ("", "next to it, and none for the far side. Two on one side tangle arms."),
  ("Cheats", "Small things can be worn under the uniform, up to a limit of bulk."),
  ("", "And whatever the bride's costume hides doesn't have to come off."),
]

const keys: [(Str, Str)] = [
  ("a-u", "Pick up a card. Or choose it with the arrows, and press Enter."),
  ("arrows", "Move it on the board. Enter puts it down, and Esc cancels."),
  ("x, z", "Take the selected card off the board. Undo."),
  (".", "Pin the selected card where it is (# in the deck), or unpin it."),
  ("w", "Wear the selected card's garment underneath, or stop wearing it."),
  ("1, 2, 3", "Move Ada, Ben or Cleo to the actor's next side."),
  ("v", "Ask the wardrobe mistress for advice. Enter takes it. After any advice"),
  ("", "but \"ready\", a win that night earns a hollow star (☆) in place of ★."),
  ("Space", "Rehearse. Nothing runs until you ask."),
  ("Tab, ?", "Go to the next night. Show this page."),
]

pub const key_hints = "Enter plan the change  q quit"

pub fn show() {
  ui.column(gap: 1, () => {
    ui.text(story)
    entries(rules, Style { color: :yellow })
    entries(keys, Style { color: :cyan })
  })
}

fn entries(rows: [(Str, Str)], style: Style) {
  ui.column(() => {
    for (heading, text) in rows {
      ui.row(() => {
        ui.label(heading, style: style, width: :fixed(10))
        ui.label(text)
      })
    }
  })
}
