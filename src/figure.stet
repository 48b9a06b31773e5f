// Draws the actor, seen from the front. Garments are painted from the skin outward.
import extra/term_ui as ui
import extra/tui { Color, Frame, Style }
import ./cards { Pose }
import ./rehearsal { Outfit }
import ./wardrobe { Garment }

const width = 14
const height = 11

// Raised arms are lowered ones, mirrored in this row.
const shoulder_row = 4

// Spaces in a sprite are transparent.
data Sprite { top: Int, rows: [Str] }

const skin: Color = :numbered(216)

const body = Sprite {
  top: 1,
  rows: [
    "    ╭───╮",
    "    │o o│",
    "    ╰─┬─╯",
    "    ╭─┴─╮",
    "    │   │",
    "    │   │",
    "    ├───┤",
    "    │ │ │",
    "    │ │ │",
    "    ╯   ╰",
  ],
}

table sprite(garment: Garment) -> Sprite {
  :corset        => Sprite { top: 5, rows: ["    )XXX(", "    )XXX("] }
  :pearls        => Sprite { top: 4, rows: ["     °°°"] }
  :gloves        => Sprite { top: 7, rows: [" ●         ●"] }
  :wig           => Sprite { top: 0, rows: ["     @@@", "   @@@@@@@", "   @     @"] }
  :breeches      => Sprite { top: 7, rows: ["    ▒▒▒▒▒", "    ▒▒ ▒▒", "    ▒▒ ▒▒"] }
  :gown          => Sprite { top: 6, rows: ["    ▝███▘", "   ▟█████▙", "  ▟███████▙", " ▟█████████▙"] }
  :left_slipper  => Sprite { top: 10, rows: ["       ▀▀▘"] }
  :right_slipper => Sprite { top: 10, rows: ["   ▝▀▀"] }
  :left_boot     => Sprite { top: 10, rows: ["       ██▄"] }
  :right_boot    => Sprite { top: 10, rows: ["   ▄██"] }
  :coat          => Sprite { top: 4, rows: ["   ▄▓▓▓▓▓▄", "    ▓▓▓▓▓", "    ▓▓▓▓▓", "    ▓▓▓▓▓"] }
  :belt          => Sprite { top: 7, rows: ["    ══ ══╕", "         ┼", "         │"] }
  :bouquet       => Sprite { top: 6, rows: ["**", "*Y"] }
  :gauntlets     => Sprite { top: 7, rows: [" █         █"] }
  :veil          => Sprite { top: 0, rows: ["   ░░^^^░░", "  ░       ░", "  ░       ░", "  ░░     ░░"] }
  :helmet        => Sprite { top: 0, rows: ["     ▄█▄", "   ▄█████▄", "   ▐     ▌"] }
}

// What's added to a garment while it's done up.
table fastener(garment: Garment) -> Sprite? {
  :helmet => Sprite { top: 3, rows: ["    ╚═╦═╝"] }
  :belt   => Sprite { top: 7, rows: ["      ■"] }
  :coat   => Sprite { top: 5, rows: ["      :", "      :"] }
  :gown   => Sprite { top: 5, rows: ["    ▜█▄█▛"] }
  else    => none
}

table color(garment: Garment) -> Color {
  :coat                     => :red
  :breeches                 => :blue
  :belt or :wig             => :yellow
  :helmet or :gauntlets     => :numbered(245)
  :left_boot or :right_boot => :numbered(94)
  :corset or :bouquet       => :magenta
  :gown or :veil or :gloves or :pearls or :left_slipper or :right_slipper => :usual
}

pub fn show(outfit: Outfit, pose: Pose) {
  ui.canvas(
    width: :fixed(width),
    height: :fixed(height),
    (edit frame) => draw(edit frame, outfit, pose),
  )
}

fn draw(edit frame: Frame, outfit: Outfit, pose: Pose) {
  is_raised = pose == :up
  paint(edit frame, body, skin)
  paint(edit frame, Sprite { top: 7, rows: [" o         o"] }, skin, is_raised)
  for garment in outfit.worn {
    paint(edit frame, sprite(garment), color(garment), is_raised and garment.parts.has(:hands))
    if fastener(garment) is some(done_up) and not outfit.loose.has(garment) {
      paint(edit frame, done_up, color(garment))
    }
  }

  arms = if is_raised {
    Sprite { top: 2, rows: [`  \       /`, `   \     /`] }
  } else {
    Sprite { top: 5, rows: [`   /     \`, `  /       \`] }
  }

  paint(edit frame, arms, if outfit.worn.has(:coat) { color(:coat) } else { skin })
}

fn paint(edit frame: Frame, picture: Sprite, ink: Color, is_raised: Bool = false) {
  for offset, line in picture.rows {
    row = picture.top + offset
    for column, char in line.char_list() {
      if char == ' ' { continue }
      frame.put(column, if is_raised { 2 * shoulder_row - row } else { row }, "{char}", Style {
        color: ink,
      })
    }
  }
}
