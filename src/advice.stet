// What the wardrobe mistress advises: one step from a plan toward a win.
import ./cards { Card }
import ./nights { Night }
import ./plan { Dresser, Job, Plan }
import ./rehearsal { is_win }
import ./search {
  a_full_board_is_finished, can_be_finished, finishes, is_missing, missing_cards, places,
}

// A garment is named by the card that puts it on. A dresser moves to the empty side.
pub type Advice =
  | stop_wearing(Card)
  | wear(Card)
  | move(Dresser)
  | take_off(Card)
  | deal(Job)
  | ready

pub fn Advice.card(self) -> Card? {
  match self {
    :stop_wearing(card) | :wear(card) | :take_off(card) => card
    :deal(job) => job.card
    :move(_) | :ready => none
  }
}

// The plan after taking this advice, which has to be for that plan.
pub fn Advice.applied_to(self, plan: Plan) -> Plan {
  var changed = copy plan
  {
    match self {
      :stop_wearing(card) | :wear(card) => changed.toggle_underneath(card.garment)
      :move(dresser) => changed.send_to_empty_side(dresser)
      :take_off(card) => changed.take_back(card)
      :deal(job) => changed.deal(job)
      :ready => {}
    }
  } catch _ {
    panic("a plan never refuses its own advice")
  }

  changed
}

// A fault underneath comes before one in the sides, and that before one on the board. This works
// from the other end, since a board that can win clears both of those.
pub fn advise(plan: Plan) -> Advice {
  // The harm: work that could have led to a win is never thrown away.
  claim (result is :deal(_) | :ready) == any winner: Plan { finishes(winner, plan) }
  claim (result is :take_off(_) | :deal(_) | :ready)
    == any winner: Plan { winner.has_setup_of(plan) and is_win(winner) }
  claim (result is :ready) == is_win(plan)

  // Each step gets somewhere.
  claim if result is :deal(job) {
    is_missing(plan, job.card)
      and any winner: Plan { finishes(winner, plan) and winner.jobs.has(job) }
  }

  claim if result is :take_off(card) {
    any job in plan.jobs { job.card == card }
  }

  claim if result is :move(_) { can_be_finished(result.applied_to(plan.cleared())) }

  proof a_full_board_is_finished(plan)
  if can_be_finished(plan) {
    return if missing_cards(plan).is_empty() { :ready } else { :deal(next_job(plan)) }
  }

  setup = plan.cleared()
  if can_be_finished(setup) { return :take_off(first_misplaced(plan)) }
  if dresser_to_move(setup) is some(dresser) { :move(dresser) } else { change_underneath(plan) }
}

fn next_job(plan: Plan) -> Job {
  claim is_missing(plan, result.card)
  claim any winner: Plan { finishes(winner, plan) and winner.jobs.has(result) }

  possible_deals(plan).first_where(job => can_be_finished_with(plan, job))
    else panic("the plan can be finished")
}

// The sort is stable, so each second's places stay in the deck's order, and then the rows'.
fn possible_deals(plan: Plan) -> List<Job> {
  claim every job in result { is_missing(plan, job.card) }

  var jobs = List<Job>()
  for card in missing_cards(plan) { jobs.append(places(plan, card)) }
  jobs.sorted_by(job => job.start)
}

fn can_be_finished_with(plan: Plan, job: Job) -> Bool {
  claim if is_missing(plan, job.card) {
    result == any winner: Plan { finishes(winner, plan) and winner.jobs.has(job) }
  }

  more = Advice.deal(job).applied_to(plan)
  prove every winner: Plan {
    if is_missing(plan, job.card) {
      finishes(winner, more) == (finishes(winner, plan) and winner.jobs.has(job))
    }
  }

  can_be_finished(more)
}

fn first_misplaced(plan: Plan) -> Card {
  claim any job in plan.jobs { job.card == result }

  var so_far = plan.cleared()
  for job in plan.jobs.sorted_by(job => (job.start, Int(job.card))) {
    so_far = Advice.deal(job).applied_to(so_far)
    if not can_be_finished(so_far) { return job.card }
  }

  panic("the whole plan can't be finished")
}

fn dresser_to_move(setup: Plan) -> Dresser? {
  Dresser.all.first_where(dresser => can_be_finished(Advice.move(dresser).applied_to(setup)))
}

fn change_underneath(plan: Plan) -> Advice {
  claim result is :stop_wearing(_) | :wear(_)

  // The dressers are alike, so one move reaches every other choice of sides.
  winners = choices_underneath(plan.night)
    .filter(setup => can_be_finished(setup) or dresser_to_move(setup) is not none)

  deck = plan.night.cards()
  for card in deck.filter(card => plan.underneath.has(card.garment)) {
    if not winners.any(winner => winner.underneath.has(card.garment)) { return :stop_wearing(card) }
  }

  for card in deck.filter(card => not plan.underneath.has(card.garment)) {
    if winners.all(winner => winner.underneath.has(card.garment)) { return :wear(card) }
  }

  panic("each night is won with just one choice of what's underneath")
}

// An empty plan for each set of garments that fits under the uniform.
fn choices_underneath(night: Night) -> List<Plan> {
  var choices: List<Plan> = [Plan(night)]
  for garment in night.garments() {
    choices.append(choices.filter_map(choice => {
      var more = copy choice
      more.toggle_underneath(garment) catch _ { return none }
      some(more)
    }))
  }

  choices
}
