// Reads the parts of a screen that the tests in this folder look at.
import ../plan { Job, Plan }
import ../words

// Reads the three lines under the deck, without any that are blank at the end.
pub fn advice_shown(screen: Str) -> Text { screen.lines()[20..23].join("\n").trim_end() }

// Reads the two lines under the board as one.
pub fn verdict_shown(screen: Str) -> Text { screen.lines()[8..10].join(" ").trim() }

// Reads the list beside the figure, without notes such as "(covered)".
pub fn garments_listed(screen: Str) -> List<Text> {
  screen.lines()[11..23].filter_map(line => {
    entry = line.pad_end(35).char_list()[14..35].map(char => "{char}").join("")
    if entry.is_blank() { none } else { some("{entry.cut('(').0.trim()}") }
  })
}

// Reads each "could be 2s sooner" in the chain, as the job that following it would deal.
pub fn jobs_moved_sooner(screen: Str, plan: Plan) -> List<Job> {
  plan.jobs.filter_map(dealt => {
    face = words.face(dealt.card)
    after = try screen.cut_text("{face.key} {face.title.pad_end(16)} could be ").1
    seconds = after.cut('s').0.to_int() else panic("it says how much sooner")
    Job { ..dealt, start: dealt.start - seconds }
  })
}
