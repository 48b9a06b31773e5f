// Draws the board: a column for each second, and a lane for each dresser's hand.
import extra/term_ui as ui
import extra/tui { Color, Frame, Style }
import ./advice { Advice }
import ./app { lane }
import ./cards { Card }
import ./plan { Dresser, Hand, Job, Plan, board_seconds, cue }
import ./words

const label_width = 8
const cell_width = 6
const height = 7

pub fn role_color(card: Card) -> Color {
  if card.garment.role == :soldier { :red } else { :white }
}

// `held` is drawn over the rest, in place of its card's job in the plan. `playhead` is a second to
// mark.
pub fn show(
  plan: Plan,
  color_of: fn(Card) -> Color,
  held: Job? = none,
  playhead: Int? = none,
  advice: Advice? = none,
) {
  jobs = plan.jobs.filter(job => job.card != held?.card)
  ui.canvas(height: :fixed(height), (edit frame) => {
    draw_grid(edit frame, plan, playhead)
    for job in jobs {
      draw_job(edit frame, job, Style { color: color_of(job.card) })
    }

    if advice is some(:deal(job)) { draw_mark(edit frame, job, words.deal_mark) }
    if advice is some(:take_off(card)) and plan.job_for(card) is some(job) {
      draw_mark(edit frame, job, words.take_off_mark)
    }

    draw_pileups(edit frame, jobs, advice)
    if held is some(job) {
      draw_job(edit frame, job, Style { color: :cyan, bold: true, underline: true })
    }
  })
}

fn column_of(second: Int) -> Int { label_width + second * cell_width }

fn row_of(dresser: Dresser, hand: Hand) -> Int { 1 + lane(dresser, hand) }

fn draw_grid(edit frame: Frame, plan: Plan, playhead: Int?) {
  frame.put(0, 0, "second", Style { dim: true })
  for second in 0..board_seconds {
    heading = if second == cue { "┃{second + 1}" } else { "{second + 1}" }
    color: Color = if second < cue { :usual } else { :red }
    style = Style { color, bold: true, reverse: playhead == second }
    frame.put(column_of(second), 0, heading.pad_end(cell_width), style)
    for row in 1..height {
      frame.put(column_of(second), row, if second == cue { "┃" } else { "·" }, Style {
        color,
        dim: true,
      })
    }
  }

  for dresser in Dresser.all {
    top = row_of(dresser, :left)
    frame.put(0, top, dresser.title, Style { bold: true })
    frame.put(0, top + 1, plan.station(dresser).name, Style { color: :green })
    frame.put(label_width - 2, top, "L", Style { dim: true })
    frame.put(label_width - 2, top + 1, "R", Style { dim: true })
  }
}

fn draw_job(edit frame: Frame, job: Job, style: Style) {
  face = words.face(job.card)
  for at, hand in Hand.all.filter(hand => job.uses(job.dresser, hand)) {
    (column, row) = (column_of(job.start), row_of(job.dresser, hand))
    body = (if at == 0 { face.tag } else { "" }).pad_end(job.card.seconds * cell_width - 1)
    frame.put(column, row, "{face.key}", Style { ..style, bold: true })
    frame.put(column + 1, row, body, Style { ..style, reverse: true })
  }
}

// Fills a job's whole place with `mark`, after its key, so that it shows without color.
fn draw_mark(edit frame: Frame, job: Job, mark: Str) {
  text = "{words.face(job.card).key}{mark.repeat(job.card.seconds * cell_width - 1)}"
  style = Style { color: :green, bold: true }
  for hand in Hand.all.filter(hand => job.uses(job.dresser, hand)) {
    frame.put(column_of(job.start), row_of(job.dresser, hand), text, style)
  }
}

// Where cards lie on top of each other, their keys are listed, so that none gets lost.
fn draw_pileups(edit frame: Frame, jobs: [Job], advice: Advice?) {
  for dresser in Dresser.all {
    for hand in Hand.all {
      for second in 0..board_seconds {
        here = jobs.filter(job => job.uses(dresser, hand) and job.runs_in(second))
        if here.size < 2 { continue }
        text = pileup_text(here, advice)
        style = Style { color: :magenta, reverse: true }
        frame.put(column_of(second), row_of(dresser, hand), text.pad_end(cell_width), style)
      }
    }
  }
}

// A card to take off has its mark just after its key.
fn pileup_text(pile: [Job], advice: Advice?) -> Text {
  var signs: List<Text> = ["!"]
  for job in pile {
    signs.push("{words.face(job.card).key}")
    if advice == :take_off(job.card) { signs.push(words.take_off_mark) }
  }

  if signs.size <= cell_width { signs.join("") } else { "{signs[..cell_width - 1].join("")}+" }
}
