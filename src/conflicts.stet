// What can go wrong in one second of the change, and the search for the earliest such second.
import ./cards { Card, Side }
import ./plan { Hand, Job, Plan }
import ./wardrobe { Garment, Part }

// Why one job can't be done.
pub type Obstacle = far_side | needs_both_hands | waits_for(Card) | covered_by(Garment)

// Why two jobs can't share a second.
pub type Clash = same_hand(Hand) | same_part(Part) | opposite_poses | tangled_arms(Side)

pub type Cause = obstacle(Job, Obstacle) | clash(Job, Job, Clash)
pub data Conflict { second: Size, cause: Cause }

// Returns whether a card's job is over before this second begins.
pub fn is_done(plan: Plan, card: Card, second: Int) -> Bool {
  plan.jobs.any(job => job.card == card and job.end() <= second)
}

// Returns whether a garment is on as this second begins, if every job until then has worked.
pub fn is_worn(plan: Plan, garment: Garment, second: Int) -> Bool {
  has_moved = plan.jobs.any(job => {
    job.card.garment == garment and job.card.moves_garment() and job.end() <= second
  })

  plan.night.includes(garment) and match garment.role {
    :soldier => not has_moved
    :bride => has_moved or plan.underneath.has(garment)
  }
}

// A dresser has both hands for their own side, and can reach around to the next with one.
pub fn reach_obstacle(card: Card, station: Side) -> Obstacle? {
  side = try card.side
  if side == station { return none }
  if side == station.opposite() { return :far_side }
  if card.hands == 2 { :needs_both_hands } else { none }
}

pub spec fn can_run(plan: Plan, job: Job, second: Int) -> Bool {
  spec station = plan.station(job.dresser)
  spec side = job.card.side else station
  (side == station or (job.card.hands == 1 and side != station.opposite()))
    and (every card in Card.all {
      if job.card.needs(card) { is_done(plan, card, second) }
    })
    and (every outer in Garment.all {
      if job.card.is_blocked_by(outer) { not is_worn(plan, outer, second) }
    })
}

// What the player is told about each obstacle.
spec fn is_true_obstacle(plan: Plan, job: Job, second: Int, reason: Obstacle) -> Bool {
  spec quarter_turns = (Int(plan.working_side(job)) - Int(plan.station(job.dresser))).abs()
  match reason {
    :far_side => quarter_turns == 2
    :needs_both_hands => job.card.hands == 2 and quarter_turns is 1 | 3
    :waits_for(card) => job.card.needs(card) and not is_done(plan, card, second)
    :covered_by(outer) => job.card.is_blocked_by(outer) and is_worn(plan, outer, second)
  }
}

fn obstacle(plan: Plan, job: Job, second: Int) -> Obstacle? {
  claim (result is none) == can_run(plan, job, second)
  claim if result is some(reason) { is_true_obstacle(plan, job, second, reason) }

  if reach_obstacle(job.card, plan.station(job.dresser)) is some(found) { return found }

  // The outermost is named, since that's the one to deal with first.
  cover =
    Garment.all.last_where(outer => job.card.is_blocked_by(outer) and is_worn(plan, outer, second))
  if cover is some(outer) { return :covered_by(outer) }

  :waits_for(
    try Card.all.first_where(card => job.card.needs(card) and not is_done(plan, card, second))
  )
}

pub spec fn get_along(plan: Plan, a: Job, b: Job) -> Bool {
  (every part in a.card.parts() { not b.card.parts().has(part) })
    and (a.card.pose is none or b.card.pose is none or a.card.pose == b.card.pose)
    and if a.dresser == b.dresser {
      a.card.hands == 1 and b.card.hands == 1 and a.hand != b.hand
    } else {
      plan.working_side(a) != plan.working_side(b)
    }
}

// What the player is told about each clash.
pub spec fn is_true_clash(plan: Plan, a: Job, b: Job, reason: Clash) -> Bool {
  match reason {
    :same_hand(hand) => a.dresser == b.dresser
      and (a.card.hands == 2 or a.hand == hand)
      and (b.card.hands == 2 or b.hand == hand)
    :same_part(part) => a.card.parts().has(part) and b.card.parts().has(part)
    :opposite_poses =>
      (a.card.pose, b.card.pose) is (some(:up), some(:down)) | (some(:down), some(:up))
    :tangled_arms(side) => a.dresser != b.dresser
      and (a.card.side else plan.station(a.dresser)) == side
      and (b.card.side else plan.station(b.dresser)) == side
  }
}

// Returns why these two jobs couldn't run in the same second, wherever they are on the board.
pub fn clash(plan: Plan, a: Job, b: Job) -> Clash? {
  claim (result is none) == get_along(plan, a, b)
  claim if result is some(reason) { is_true_clash(plan, a, b, reason) }

  hand = Hand.all.first_where(hand => a.uses(a.dresser, hand) and b.uses(a.dresser, hand))
  if hand is some(shared) { return :same_hand(shared) }

  part = a.card.parts().first_where(part => b.card.parts().has(part))
  if part is some(shared) { return :same_part(shared) }

  if a.card.pose is some(first) and b.card.pose is some(second) and first != second {
    return :opposite_poses
  }

  side = plan.working_side(a)
  if a.dresser != b.dresser and side == plan.working_side(b) { :tangled_arms(side) } else { none }
}

// Every job in this second can be done, and no two of them get in each other's way.
pub spec fn is_calm(plan: Plan, second: Int) -> Bool {
  every a in plan.jobs {
    if a.runs_in(second) {
      can_run(plan, a, second) and every b in plan.jobs {
        if b.runs_in(second) and a.card != b.card { get_along(plan, a, b) }
      }
    }
  }
}

// The jobs that get the blame are on the board in this second, and are at fault for the reason
// that's given.
pub spec fn is_to_blame(plan: Plan, cause: Cause, second: Int) -> Bool {
  match cause {
    :obstacle(job, reason) => plan.jobs.has(job)
      and job.runs_in(second)
      and not can_run(plan, job, second)
      and is_true_obstacle(plan, job, second, reason)
    :clash(a, b, reason) => plan.jobs.has(a)
      and plan.jobs.has(b)
      and a.card != b.card
      and a.runs_in(second)
      and b.runs_in(second)
      and not get_along(plan, a, b)
      and is_true_clash(plan, a, b, reason)
  }
}

fn cause_in(plan: Plan, second: Size) -> Cause? {
  claim (result is none) == is_calm(plan, second)
  claim if result is some(cause) { is_to_blame(plan, cause, second) }

  for at, job in plan.jobs {
    invariant every done in plan.jobs[..at] {
      if done.runs_in(second) { can_run(plan, done, second) }
    }

    if job.runs_in(second) and obstacle(plan, job, second) is some(found) {
      return :obstacle(job, found)
    }
  }

  for a in plan.jobs {
    for b in plan.jobs {
      is_pair = a.card != b.card and a.runs_in(second) and b.runs_in(second)
      if is_pair and clash(plan, a, b) is some(found) { return :clash(a, b, found) }
    }
  }

  none
}

pub fn earliest_conflict(plan: Plan) -> Conflict? {
  claim if result is some(conflict) {
    not is_calm(plan, conflict.second)
      and every second in 0..conflict.second { is_calm(plan, second) }
  }

  claim if result is some(conflict) { is_to_blame(plan, conflict.cause, conflict.second) }
  claim if result is none {
    every second: Int { is_calm(plan, second) }
  }

  for second in 0..plan.total_time() {
    if cause_in(plan, second) is some(cause) { return Conflict { second, cause } }
  }

  none
}

// The harm, in a dresser's words: in a plan that passes, two jobs that overlap never want the same
// hand or the same part of the actor, and never want the actor's arms both up and down.
pub proof fn nothing_serves_two_jobs(plan: Plan, a: Job, b: Job, hand: Hand, part: Part) {
  require earliest_conflict(plan) is none, plan.jobs.has(a), plan.jobs.has(b), a != b
  require a.start < b.end() and b.start < a.end()

  claim not (a.uses(a.dresser, hand) and b.uses(a.dresser, hand))
  claim not (a.card.parts().has(part) and b.card.parts().has(part))
  claim not (a.card.pose == :up and b.card.pose == :down)

  prove is_calm(plan, max(a.start, b.start))
}
