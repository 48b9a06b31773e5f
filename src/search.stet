// Looks for a way to finish a plan, without rehearsing anything.
//
// A win has every card that's needed, so whether a job meets a conflict comes down to the job
// itself and to each other job in turn. The search chooses a place for each card so that every two
// of them agree.
import ./cards { Card, card_that_moves }
import ./conflicts { can_run, clash, get_along, is_calm, is_done, is_worn, reach_obstacle }
import ./plan { Dresser, Hand, Job, Plan, cue }
import ./rehearsal { is_win }
import ./wardrobe { Garment }

part proofs/search

// The places that are still open to one card.
type Options = List<Job>

pub spec fn finishes(winner: Plan, plan: Plan) -> Bool { winner.builds_on(plan) and is_win(winner) }

// Returns a win that adds cards to this plan, or none, and changes nothing else.
pub fn finished(plan: Plan) -> Plan? {
  claim terminates
  claim never panics except ["deep recursion"]
  claim if result is some(whole) { finishes(whole, plan) }
  claim every winner: Plan {
    if finishes(winner, plan) { result is not none }
  }

  prove every winner: Plan {
    if finishes(winner, plan) {
      every job in plan.jobs { is_possible(plan, job) }
    }
  } by {
    prove every job in plan.jobs { is_possible(plan, job) } by {
      a_winning_job_is_possible(winner, plan, job)
    }
  }

  if not plan.jobs.all(job => is_possible(plan, job)) { return none }
  jobs = try choose(plan, all_options(plan))
  prove every job in plan.jobs { jobs.has(job) }
  prove every card: Card {
    if plan.needs(card) {
      any job in jobs { job.card == card }
    }
  }

  whole = with_jobs(plan, jobs)
  proof the_same_jobs_agree(plan, jobs, whole)
  proof agreeing_jobs_win(plan, whole)
  whole
}

pub fn can_be_finished(plan: Plan) -> Bool {
  claim result == any winner: Plan { finishes(winner, plan) }

  finished(plan) is not none
}

spec fn is_option(plan: Plan, job: Job) -> Bool { plan.accepts(job) and is_possible(plan, job) }

// A card that's on the board has only the place where it is.
fn all_options(plan: Plan) -> List<Options> {
  proved require every job in plan.jobs { is_possible(plan, job) }

  claim every options in result {
    every job in options { is_option(plan, job) }
  }

  claim every job in plan.jobs {
    any options in result { options == [job] }
  }

  claim every card: Card {
    if plan.is_left_to_deal(card) {
      any options in result {
        every job in options { job.card == card }
      }
    }
  }

  claim every winner: Plan {
    if finishes(winner, plan) { leave_room_for(winner, plan, result) }
  }

  dealt: List<Options> = plan.jobs.map(job => [job])
  undealt = cards_left_to_deal(plan).map(card => places(plan, card))
  prove every winner: Plan {
    if finishes(winner, plan) { leave_room_for(winner, plan, dealt) }
  }

  prove every winner: Plan {
    if finishes(winner, plan) { leave_room_for(winner, plan, undealt) }
  }

  dealt + undealt
}

fn with_jobs(plan: Plan, jobs: [Job]) -> Plan {
  proved require every job in jobs { plan.accepts(job) }
  proved require every a in jobs {
    every b in jobs {
      if a.card == b.card { a == b }
    }
  }

  claim never panics
  claim result.has_setup_of(plan)
  claim every job: Job { result.jobs.has(job) == jobs.has(job) }

  var whole = plan.cleared()
  for job in jobs {
    whole.deal(job) catch _ { panic("the plan accepts each of its cards' places") }
  }

  whole
}

// The cards that a win needs and that aren't on the board. The gown hides the breeches.
pub fn cards_left_to_deal(plan: Plan) -> List<Card> {
  claim every card: Card { result.has(card) == plan.is_left_to_deal(card) }

  prove every card: Card {
    plan.night.cards().has(card) == plan.night.includes(card.garment)
  }

  plan.night.cards().filter(card => {
    card.garment != :breeches
      and not plan.underneath.has(card.garment)
      and plan.job_for(card) is none
  })
}

// Everywhere that a card could go in a win, by second and then from the board's top row down.
pub fn places(plan: Plan, card: Card) -> List<Job> {
  claim every job in result { job.card == card and is_possible(plan, job) }
  claim every winner: Plan {
    if finishes(winner, plan) and plan.is_left_to_deal(card) {
      any job in result { plays(winner, plan, job) }
    }
  } by {
    a_winner_has_a_place(winner, plan, card, result)
  }

  var found = List<Job>()
  for start in 0..cue {
    invariant every job: Job {
      if is_place_for(card, job) and job.start < start { found.has(job) }
    }

    for at, dresser in Dresser.all {
      invariant every job: Job {
        if is_place_for(card, job) and (job.start, Int(job.dresser)) < (start, at) {
          found.has(job)
        }
      }

      found.push(Job { card, dresser, hand: :left, start })
      if card.hands == 1 { found.push(Job { card, dresser, hand: :right, start }) }
    }
  }

  found.filter(job => is_possible(plan, job))
}

fn is_possible(plan: Plan, job: Job) -> Bool {
  job.end() <= cue and reach_obstacle(job.card, plan.station(job.dresser)) is none
}

// Returns whether the fasteners and the layers let `job` run when it does, given when `other` does.
fn is_in_turn(job: Job, other: Job) -> Bool {
  is_outer = job.card.is_blocked_by(other.card.garment)
  if job.card.needs(other.card) or (is_outer and other.card.action == :take_off) {
    return other.end() <= job.start
  }

  not (is_outer and other.card.action == :put_on) or job.end() <= other.end()
}

spec fn go_together(plan: Plan, a: Job, b: Job) -> Bool {
  opaque

  claim if a.card == b.card { result == (a == b) }

  if a.card == b.card { return a == b }
  is_in_turn(a, b)
    and is_in_turn(b, a)
    and (a.end() <= b.start or b.end() <= a.start or get_along(plan, a, b))
}

// Returns whether one win could have both of these jobs, as far as the two of them can tell.
fn agree(plan: Plan, a: Job, b: Job) -> Bool {
  claim result == go_together(plan, a, b)

  if a.card == b.card { return a == b }

  are_apart = a.end() <= b.start or b.end() <= a.start
  is_in_turn(a, b) and is_in_turn(b, a) and (are_apart or clash(plan, a, b) is none)
}

// Takes one of each card's options, such that they all agree. The card with the fewest goes first.
fn choose(plan: Plan, cards: [Options]) -> List<Job>? {
  decreases cards.size
  claim if result is some(jobs) {
    every options in cards {
      any job in jobs { options.has(job) }
    }
  }

  claim if result is some(jobs) {
    every job in jobs {
      any options in cards { options.has(job) }
    }
  }

  claim if result is some(jobs) {
    every a in jobs {
      every b in jobs { go_together(plan, a, b) }
    }
  }

  claim every winner: Plan {
    if finishes(winner, plan) and leave_room_for(winner, plan, cards) { result is not none }
  }

  // Looking ahead is only worth its time just before a guess.
  var open = if cards.all(options => options.size > 1) { narrowed(plan, cards) } else { copy cards }
  tightest = open.find_min_by(options => options.size) else return []
  prove every winner: Plan {
    if finishes(winner, plan) and leave_room_for(winner, plan, cards) {
      leave_room_for(winner, plan, open)
    }
  }

  guesses = open.remove(tightest)
  prove every winner: Plan {
    if finishes(winner, plan) and leave_room_for(winner, plan, cards) {
      leave_room_for(winner, plan, open) and any job in guesses { plays(winner, plan, job) }
    }
  }

  for at, job in guesses {
    invariant every winner: Plan {
      if finishes(winner, plan) and leave_room_for(winner, plan, open) {
        every failed in guesses[..at] { not plays(winner, plan, failed) }
      }
    }

    rest = agreeing_with(plan, job, open)
    if choose(plan, rest) is some(chosen) {
      prove every other in chosen {
        go_together(plan, job, other) and go_together(plan, other, job)
      } by {
        order_does_not_matter(plan, job, other)
      }

      return chosen + [job]
    }
  }

  none
}

fn agreeing_with(plan: Plan, job: Job, cards: [Options]) -> List<Options> {
  claim are_narrower(result, cards)
  claim every options in result {
    every other in options { go_together(plan, job, other) }
  }

  claim every winner: Plan {
    if finishes(winner, plan) and leave_room_for(winner, plan, cards) and plays(winner, plan, job) {
      leave_room_for(winner, plan, result)
    }
  } by {
    winning_jobs_agree(winner, plan)
  }

  cards.map(options => options.filter(other => agree(plan, job, other)))
}

// Drops each place that would leave some other card with nowhere to go.
fn narrowed(plan: Plan, cards: [Options]) -> List<Options> {
  claim are_narrower(result, cards)
  claim every winner: Plan {
    if finishes(winner, plan) and leave_room_for(winner, plan, cards) {
      leave_room_for(winner, plan, result)
    }
  } by {
    winning_jobs_agree(winner, plan)
  }

  cards.map(options => options.filter(job => {
    cards.all(others => others.any(other => agree(plan, job, other)))
  }))
}
