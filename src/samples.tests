// Plans for the tests of other modules.
import ./cards { Card }
import ./nights { Night }
import ./plan { Dresser, Hand, Job, Plan, Second }
import ./rehearsal { Rehearsal }
import ./wardrobe { Garment }

pub fn job(card: Card, dresser: Dresser, start: Second, hand: Hand = :left) -> Job {
  Job { card, dresser, hand, start }
}

// Ada stands at the front, Ben on the left and Cleo at the back.
pub fn plan_of(jobs: [Job], night: Night = :opening) -> Plan {
  var plan = Plan(night)
  for dealt in jobs { plan.deal(dealt) }
  plan
}

// Pins those of the cards that are on the board.
pub fn with_pins(plan: Plan, cards: [Card]) -> Plan {
  var pinned = copy plan
  for dealt in plan.jobs {
    if cards.has(dealt.card) and not plan.is_pinned(dealt.card) { pinned.toggle_pin(dealt.card) }
  }

  pinned
}

pub type Change = deal(Job) | take_back(Card) | move(Dresser) | toggle(Garment)

// Makes a change to a plan, unless the plan refuses it.
pub fn attempt(edit plan: Plan, change: Change) {
  match change {
    :deal(dealt) => plan.deal(dealt) catch _ {}
    :take_back(card) => plan.take_back(card) catch _ {}
    :move(dresser) => plan.move_dresser(dresser)
    :toggle(garment) => plan.toggle_underneath(garment) catch _ {}
  }
}

// The plan after attempting each of these changes in turn.
pub fn with_changes(take plan: Plan, changes: [Change]) -> Plan {
  for change in changes { attempt(edit plan, change) }
  plan
}

pub fn wins(plan: Plan) -> Bool { Rehearsal(plan).verdict() is :on_cue }

// What she deals in the tech run, in turn, when Ada has the gown from the fifth second.
pub fn around_the_gown() -> List<Job> {
  [
    job(:unstrap_helmet, :ada, 0),
    job(:helmet_off, :ben, 1),
    job(:unbuckle_belt, :ada, 1),
    job(:belt_off, :ben, 2),
    job(:unbutton_coat, :ada, 2),
    job(:coat_off, :cleo, 3),
    job(:zip_gown, :ben, 6),
    job(:veil_on, :ada, 6),
  ]
}

// A winning plan for each night.
pub fn solution(night: Night) -> Plan { with_changes(Plan(night), solution_steps(night)) }

pub fn solution_steps(night: Night) -> List<Change> {
  setup: List<Change> = match night {
    :tech => []
    :dress => [:toggle(:corset)]
    // This leaves Ben on the right and Cleo at the back.
    :opening => [:toggle(:corset), :toggle(:gloves), :move(:cleo), :move(:ben), :move(:ben)]
  }

  setup + solution_jobs(night).map(dealt => Change.deal(dealt))
}

fn solution_jobs(night: Night) -> List<Job> {
  every_night: List<Job> = [
    job(:unstrap_helmet, :ada, 0),
    job(:helmet_off, :cleo, 1),
    job(:unbuckle_belt, :ada, 1),
    job(:belt_off, if night == :opening { :cleo } else { :ben }, 2),
    job(:unbutton_coat, :ada, 2),
    job(:coat_off, :cleo, 3),
    job(:gown_on, :ada, 4),
    job(:zip_gown, :cleo, 6),
  ]
  tonight: List<Job> = match night {
    :tech => [job(:veil_on, :ada, 6)]
    :dress => [
      job(:left_boot_off, :ben, 0),
      job(:right_boot_off, :cleo, 1, :right),
      job(:left_slipper_on, :ben, 2, :right),
      job(:right_slipper_on, :ada, 3),
      job(:pearls_on, :cleo, 6, :right),
      job(:veil_on, :ada, 6),
    ]
    :opening => [
      job(:gauntlets_off, :ada, 0, :right),
      job(:left_boot_off, :cleo, 0),
      job(:right_boot_off, :cleo, 1, :right),
      job(:wig_on, :ben, 2),
      job(:left_slipper_on, :cleo, 2, :right),
      job(:pearls_on, :cleo, 6, :right),
      job(:right_slipper_on, :ada, 6),
      job(:hand_bouquet, :ada, 6, :right),
      job(:veil_on, :ada, 7),
    ]
  }

  every_night + tonight
}
