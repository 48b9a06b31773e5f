// One night's work: its plan, and the earlier plans that undo goes back to.
import ./nights { Night }
import ./plan { Plan }

pub type Work {
  pub readonly plan: Plan,
  // Oldest first.
  pub readonly past: List<Plan> = [],
}
  // Going back through these plans, one at a time, never disturbs a pinned card.
  claim every at, earlier in @past { earlier.keeps_pinned_cards_of(@past.get(at + 1) else @plan) }
  claim every earlier in @past { earlier.night == @plan.night }

pub fn Work.new(night: Night) -> Work { Work { plan: Plan(night) } }

// A revision that changes nothing leaves nothing to undo.
pub fn Work.revise(edit self, take revised: Plan) {
  proved require revised.night == @plan.night, @plan.keeps_pinned_cards_of(revised)

  if revised != @plan { @past.push(replace(edit @plan, revised)) }
}

pub fn Work.undo(edit self) {
  if @past.pop() is some(earlier) { @plan = earlier }
}
