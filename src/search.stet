// Looks for a way to finish a plan, without rehearsing anything.
//
// A win has every card that's needed, so whether a job meets a conflict comes down to the job
// itself and to each other job in turn. The search chooses a place for each card so that every two
// of them agree.
import ./cards { Card }
import ./conflicts { clash, reach_obstacle }
import ./plan { Dresser, Hand, Job, Plan, cue }

// The places that are still open to one card.
type Options = List<Job>

// Returns a win that adds cards to this plan, or none, and changes nothing else.
pub fn finished(plan: Plan) -> Plan? {
  if not plan.jobs.all(job => is_possible(plan, job)) { return none }

  dealt: List<Options> = plan.jobs.map(job => [job])
  undealt = missing_cards(plan).map(card => places(plan, card))
  jobs = try choose(plan, dealt + undealt)

  var whole = copy plan
  for job in jobs {
    whole.deal(job) catch _ { panic("the plan accepts each of its cards' places") }
  }

  whole
}

pub fn can_be_finished(plan: Plan) -> Bool { finished(plan) is not none }

// The cards that a win needs and that aren't on the board. The gown hides the breeches.
pub fn missing_cards(plan: Plan) -> List<Card> {
  plan.night.cards().filter(card => {
    card != :breeches_off and not plan.underneath.has(card.garment) and plan.job_for(card) is none
  })
}

// Everywhere that a card could go in a win, by second and then from the board's top row down.
pub fn places(plan: Plan, card: Card) -> List<Job> {
  var found = List<Job>()
  for start in 0..cue {
    for dresser in Dresser.all {
      found.push(Job { card, dresser, hand: :left, start })
      if card.hands == 1 { found.push(Job { card, dresser, hand: :right, start }) }
    }
  }

  found.filter(job => is_possible(plan, job))
}

fn is_possible(plan: Plan, job: Job) -> Bool {
  job.end() <= cue and reach_obstacle(job.card, plan.station(job.dresser)) is none
}

// Returns whether the fasteners and the layers let `job` run when it does, given when `other` does.
fn is_in_turn(job: Job, other: Job) -> Bool {
  is_outer = job.card.is_blocked_by(other.card.garment)
  if job.card.needs(other.card) or (is_outer and other.card.action == :take_off) {
    return other.end() <= job.start
  }

  not (is_outer and other.card.action == :put_on) or job.end() <= other.end()
}

// Returns whether one win could have both of these jobs, as far as the two of them can tell.
fn agree(plan: Plan, a: Job, b: Job) -> Bool {
  if a.card == b.card { return a == b }

  are_apart = a.end() <= b.start or b.end() <= a.start
  is_in_turn(a, b) and is_in_turn(b, a) and (are_apart or clash(plan, a, b) is none)
}

// Takes one of each card's options, such that they all agree. The card with the fewest goes first.
fn choose(plan: Plan, cards: [Options]) -> List<Job>? {
  // Looking ahead is only worth its time just before a guess.
  var open = if cards.all(options => options.size > 1) { narrowed(plan, cards) } else { copy cards }
  tightest = open.find_min_by(options => options.size) else return []
  for job in open.remove(tightest) {
    rest = open.map(options => options.filter(other => agree(plan, job, other)))
    if choose(plan, rest) is some(chosen) { return chosen + [job] }
  }

  none
}

// Drops each place that would leave some other card with nowhere to go.
fn narrowed(plan: Plan, cards: [Options]) -> List<Options> {
  cards.map(options => options.filter(job => {
    cards.all(others => others.any(other => agree(plan, job, other)))
  }))
}
