// Why it's enough for the search to look at two jobs at a time.
part of search

proof fn order_does_not_matter(plan: Plan, a: Job, b: Job) {
  claim go_together(plan, a, b) == go_together(plan, b, a)
}

// `whole` has every card that's needed, in places that the search would allow.
spec fn is_agreed(plan: Plan, whole: Plan) -> Bool {
  whole.has_setup_of(plan)
    and (every job in whole.jobs { is_possible(plan, job) })
    and (every a in whole.jobs {
      every b in whole.jobs { go_together(plan, a, b) }
    })
    and (every card: Card {
      if plan.needs(card) {
        any job in whole.jobs { job.card == card }
      }
    })
}

proof fn the_same_jobs_agree(plan: Plan, jobs: [Job], whole: Plan) {
  require whole.has_setup_of(plan), every job: Job { whole.jobs.has(job) == jobs.has(job) }
  require every job in jobs { is_possible(plan, job) }
  require every a in jobs {
    every b in jobs { go_together(plan, a, b) }
  }

  require every card: Card {
    if plan.needs(card) {
      any job in jobs { job.card == card }
    }
  }

  claim is_agreed(plan, whole)

  prove every job in whole.jobs { jobs.has(job) }
  prove every job in jobs { whole.jobs.has(job) }
}

proof fn agreeing_jobs_win(plan: Plan, whole: Plan) {
  require is_agreed(plan, whole)

  claim is_win(whole)

  prove every second: Int { is_calm(whole, second) } by {
    prove every a in whole.jobs {
      if a.runs_in(second) { can_run(whole, a, second) }
    } by {
      an_agreed_job_can_run(plan, whole, a, second)
    }

    prove every a in whole.jobs {
      every b in whole.jobs {
        if a.runs_in(second) and b.runs_in(second) and a.card != b.card { get_along(whole, a, b) }
      }
    } by {
      prove go_together(plan, a, b)
    }
  }
}

proof fn an_agreed_job_can_run(plan: Plan, whole: Plan, job: Job, second: Int) {
  require is_agreed(plan, whole), whole.jobs.has(job), job.runs_in(second)

  claim can_run(whole, job, second)

  prove every card in Card.all {
    if job.card.needs(card) { is_done(whole, card, second) }
  }

  prove every outer in Garment.all {
    if job.card.is_blocked_by(outer) { not is_worn(whole, outer, second) }
  } by {
    nothing_covers_an_agreed_job(plan, whole, job, second, outer)
  }
}

proof fn nothing_covers_an_agreed_job(
  plan: Plan,
  whole: Plan,
  job: Job,
  second: Int,
  outer: Garment,
) {
  require is_agreed(plan, whole), whole.jobs.has(job), job.runs_in(second)
  require job.card.is_blocked_by(outer)

  claim not is_worn(whole, outer, second)

  prove outer.bulk is none  // What can be worn underneath is in no job's way.
  prove every other in whole.jobs {
    if other.card.garment == outer { is_in_turn(job, other) }
  }

  if whole.night.includes(outer) { prove plan.needs(card_that_moves(outer)) }
}

// The search only gives a two-handed card to the left hand, as the keys do.
spec fn is_place_for(card: Card, job: Job) -> Bool {
  job.card == card and (card.hands == 1 or job.hand == :left)
}

spec fn as_searched(plan: Plan, job: Job) -> Job {
  if job.card.hands == 1 or plan.jobs.has(job) { job } else { Job { ..job, hand: :left } }
}

// This option is where `winner` has that card.
pub spec fn plays(winner: Plan, plan: Plan, job: Job) -> Bool {
  opaque
  any won in winner.jobs { job == as_searched(plan, won) }
}

spec fn leave_room_for(winner: Plan, plan: Plan, cards: [Options]) -> Bool {
  every options in cards {
    any job in options { plays(winner, plan, job) }
  }
}

spec fn are_narrower(after: [Options], before: [Options]) -> Bool {
  after.size == before.size and every at, options in after {
    every job in options { before[at].has(job) }
  }
}

proof fn a_winning_job_is_possible(winner: Plan, plan: Plan, job: Job) {
  require finishes(winner, plan), winner.jobs.has(job)

  claim is_possible(plan, job)

  prove is_calm(winner, job.start)
}

proof fn a_winner_has_a_place(winner: Plan, plan: Plan, card: Card, options: [Job]) {
  require finishes(winner, plan), plan.is_left_to_deal(card)
  require every job: Job {
    if is_place_for(card, job) and is_possible(plan, job) { options.has(job) }
  }

  claim any job in options { plays(winner, plan, job) }

  if winner.job_for(card) is some(won) {
    a_winning_job_is_possible(winner, plan, won)
    prove options.has(as_searched(plan, won))
  }
}

proof fn winning_jobs_agree(winner: Plan, plan: Plan) {
  require finishes(winner, plan)

  claim every a: Job {
    every b: Job {
      if plays(winner, plan, a) and plays(winner, plan, b) { go_together(plan, a, b) }
    }
  }

  prove every a in winner.jobs {
    every b in winner.jobs {
      go_together(plan, as_searched(plan, a), as_searched(plan, b))
    }
  } by {
    two_winning_jobs_agree(winner, plan, a, b)
  }
}

proof fn two_winning_jobs_agree(winner: Plan, plan: Plan, a: Job, b: Job) {
  require finishes(winner, plan), winner.jobs.has(a), winner.jobs.has(b)

  claim go_together(plan, as_searched(plan, a), as_searched(plan, b))

  if a.card != b.card {
    a_winning_job_is_in_turn(winner, a, b)
    a_winning_job_is_in_turn(winner, b, a)  // Either job may be the one that has to wait.
    prove is_calm(winner, max(a.start, b.start))
    prove a.end() <= b.start or b.end() <= a.start or get_along(winner, a, b)
  }
}

proof fn a_winning_job_is_in_turn(winner: Plan, job: Job, other: Job) {
  require is_win(winner), winner.jobs.has(job), winner.jobs.has(other)

  claim is_in_turn(job, other)

  prove is_calm(winner, job.start) and is_calm(winner, job.end() - 1)
  prove every same in winner.jobs {
    if same.card == other.card { same == other }
  }

  if job.card.needs(other.card) {
    prove is_done(winner, other.card, job.start)
  } else if job.card.is_blocked_by(other.card.garment) {
    prove not is_worn(winner, other.card.garment, job.start)
    prove not is_worn(winner, other.card.garment, job.end() - 1)
  }
}

pub proof fn a_full_board_is_finished(plan: Plan) {
  spec is_full = every card: Card { not plan.is_left_to_deal(card) }
  claim is_win(plan) == (is_full and any winner: Plan { finishes(winner, plan) })

  prove every winner: Plan {
    if is_full and finishes(winner, plan) { is_win(plan) }
  } by {
    prove every job in plan.jobs { is_possible(plan, job) } by {
      a_winning_job_is_possible(winner, plan, job)
    }

    prove every a in plan.jobs {
      every b in plan.jobs { go_together(plan, a, b) }
    } by {
      two_winning_jobs_agree(winner, plan, a, b)
    }

    agreeing_jobs_win(plan, plan)
  }
}

// A win stays one if a two-handed card is said to be in the left hand.
pub proof fn either_hand_will_do(winner: Plan, plan: Plan, job: Job) {
  require finishes(winner, plan), plays(winner, plan, job)

  claim any other: Plan { finishes(other, plan) and other.jobs.has(job) }

  spec jobs = winner.jobs.map(won => as_searched(plan, won))
  winning_jobs_agree(winner, plan)
  prove every won in winner.jobs { is_option(plan, as_searched(plan, won)) } by {
    a_winning_job_is_possible(winner, plan, won)
  }

  spec other = plan.with_board(jobs)
  the_same_jobs_agree(plan, jobs, other)
  agreeing_jobs_win(plan, other)
  prove finishes(other, plan) and other.jobs.has(job)
}
