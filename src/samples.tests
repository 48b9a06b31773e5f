// Plans for the tests of other modules.
import ./cards { Card }
import ./nights { Night }
import ./plan { Dresser, Hand, Job, Plan, Second }
import ./wardrobe { Garment }

pub fn job(card: Card, dresser: Dresser, start: Second, hand: Hand = :left) -> Job {
  Job { card, dresser, hand, start }
}

// Ada stands at the front, Ben on the left and Cleo at the back.
pub fn plan_of(jobs: [Job], night: Night = :opening) -> Plan {
  var plan = Plan(night)
  for dealt in jobs { plan.deal(dealt) }
  plan
}

pub type Change = deal(Job) | take_back(Card) | move(Dresser) | toggle(Garment)

// Makes a change to a plan, unless the plan refuses it.
pub fn attempt(edit plan: Plan, change: Change) {
  match change {
    :deal(dealt) => plan.deal(dealt) catch _ {}
    :take_back(card) => plan.take_back(card)
    :move(dresser) => plan.move_dresser(dresser)
    :toggle(garment) => plan.toggle_underneath(garment) catch _ {}
  }
}
