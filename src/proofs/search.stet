// Why it's enough for the search to look at two jobs at a time.
part of search

proof fn order_does_not_matter(plan: Plan, a: Job, b: Job) {
  claim go_together(plan, a, b) == go_together(plan, b, a)
}

// `whole` has every card that's needed, in places that the search would allow.
spec fn is_agreed(plan: Plan, whole: Plan) -> Bool {
  whole.has_setup_of(plan)
    and (every job in whole.jobs { is_possible(plan, job) })
    and (every a in whole.jobs {
      every b in whole.jobs { go_together(plan, a, b) }
    })
    and (every card: Card {
      if is_needed(plan, card) {
        any job in whole.jobs { job.card == card }
      }
    })
}

proof fn the_same_jobs_agree(plan: Plan, jobs: [Job], whole: Plan) {
  require whole.has_setup_of(plan), every job: Job { whole.jobs.has(job) == jobs.has(job) }
  require every job in jobs { is_possible(plan, job) }
  require every a in jobs {
    every b in jobs { go_together(plan, a, b) }
  }

  require every card: Card {
    if is_needed(plan, card) {
      any job in jobs { job.card == card }
    }
  }

  claim is_agreed(plan, whole)

  prove every job in whole.jobs { jobs.has(job) }
  prove every job in jobs { whole.jobs.has(job) }
}

proof fn agreeing_jobs_win(plan: Plan, whole: Plan) {
  require is_agreed(plan, whole)

  claim is_win(whole)

  prove every second: Int { is_calm(whole, second) } by {
    prove every a in whole.jobs {
      if a.runs_in(second) { can_run(whole, a, second) }
    } by {
      an_agreed_job_can_run(plan, whole, a, second)
    }

    prove every a in whole.jobs {
      every b in whole.jobs {
        if a.runs_in(second) and b.runs_in(second) and a.card != b.card { get_along(whole, a, b) }
      }
    } by {
      prove go_together(plan, a, b)
      prove get_along(plan, a, b)
    }
  }
}

proof fn an_agreed_job_can_run(plan: Plan, whole: Plan, job: Job, second: Int) {
  require is_agreed(plan, whole), whole.jobs.has(job), job.runs_in(second)

  claim can_run(whole, job, second)

  prove is_possible(plan, job)
  prove every card in Card.all {
    if job.card.needs(card) { is_done(whole, card, second) }
  } by {
    prove is_needed(plan, card)
    prove every other in whole.jobs {
      if other.card == card { other.end() <= job.start }
    } by {
      prove go_together(plan, job, other)
    }
  }

  prove every outer in Garment.all {
    if job.card.is_blocked_by(outer) { not is_worn(whole, outer, second) }
  } by {
    nothing_covers_an_agreed_job(plan, whole, job, second, outer)
  }
}

proof fn nothing_covers_an_agreed_job(
  plan: Plan,
  whole: Plan,
  job: Job,
  second: Int,
  outer: Garment,
) {
  require is_agreed(plan, whole), whole.jobs.has(job), job.runs_in(second)
  require job.card.is_blocked_by(outer)

  claim not is_worn(whole, outer, second)

  prove outer.bulk is none  // What can be worn underneath is in no job's way.
  prove every other in whole.jobs {
    if other.card.garment == outer { is_in_turn(job, other) }
  } by {
    prove go_together(plan, job, other)
  }

  if whole.night.includes(outer) { prove is_needed(plan, card_that_moves(outer)) }
}
