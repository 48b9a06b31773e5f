// What the chain means to a player who acts on it. The public lemmas are stated in terms of moving
// cards and rehearsing again, so they don't share a mistake about which jobs hold up which.
part of chain

// The chain sets the total time: while its cards stay in the same hands and the same order, no
// way of timing them or dealing the others saves more than its idle time. `jobs` are where its
// cards are in `retimed`.
pub proof fn no_timing_beats_the_chain(plan: Plan, retimed: Plan, jobs: [Job]) {
  spec chain = critical_chain(plan)

  require retimed.has_setup_of(plan), earliest_conflict(retimed) is none, jobs.size == chain.size
  require every at, job in jobs {
    retimed.jobs.has(job)
      and job == Job { ..chain[at].job, start: job.start }
      and (at == 0 or jobs[at - 1].start <= job.start)
  }

  claim retimed.total_time() >= plan.total_time() - chain.sum(link => link.idle)

  prove every at in 1..jobs.size { jobs[at - 1].end() <= jobs[at].start } by {
    prove holds_up(plan, chain[at - 1].job, chain[at].job)
    prove jobs[at - 1].card != jobs[at].card
    prove not get_along(retimed, jobs[at - 1], jobs[at])
    prove is_calm(retimed, jobs[at].start)
  }

  prove every at in 0..jobs.size {
    chain[..at + 1].sum(link => link.job.card.seconds) <= jobs[at].end()
  }

  prove chain.sum(link => link.job.card.seconds) <= retimed.total_time()
}

// `moved` is `plan`, with this job's card dealt that many seconds sooner to the same hand.
spec fn is_moved_up(plan: Plan, job: Job, seconds: Int, moved: Plan) -> Bool {
  0 <= seconds <= job.start
    and moved.is_after_dealing(plan, Job { ..job, start: job.start - seconds })
}

// "Could be 2s sooner" is safe advice.
pub proof fn idle_time_can_be_saved(plan: Plan, link: Link, seconds: Size, moved: Plan) {
  require earliest_conflict(plan) is none, critical_chain(plan).has(link)
  require seconds <= link.idle, is_moved_up(plan, link.job, seconds, moved)

  claim earliest_conflict(moved) is none

  spec sooner = Job { ..link.job, start: link.job.start - seconds }
  link_follows_the_last_holdup(plan, link)  // So the job doesn't move past any that hold it up.
  if earliest_conflict(moved) is some(conflict) {
    stays_calm(plan, link.job, sooner, moved, conflict.second)
  }
}

// No job in the chain can start even a second sooner than it says.
pub proof fn no_more_time_can_be_saved(plan: Plan, link: Link, moved: Plan) {
  require critical_chain(plan).has(link), is_moved_up(plan, link.job, link.idle + 1, moved)

  claim earliest_conflict(moved) is not none

  spec sooner = Job { ..link.job, start: link.job.start - link.idle - 1 }
  link_follows_the_last_holdup(plan, link)
  prove every other in plan.jobs {
    if holds_up(plan, other, link.job) and other.end() == sooner.start + 1 {
      not is_calm(moved, sooner.start)
    }
  } by {
    prove other.card != sooner.card
    prove not get_along(moved, other, sooner)
  }
}

proof fn link_follows_the_last_holdup(plan: Plan, link: Link) {
  require critical_chain(plan).has(link)

  spec soonest = link.job.start - link.idle
  claim plan.jobs.has(link.job)
  claim every other in plan.jobs {
    if holds_up(plan, other, link.job) { other.end() <= soonest }
  }

  claim soonest == 0
    or any other in plan.jobs { holds_up(plan, other, link.job) and other.end() == soonest }
}

proof fn stays_calm(plan: Plan, job: Job, sooner: Job, moved: Plan, second: Size) {
  require earliest_conflict(plan) is none, plan.jobs.has(job)
  require sooner == Job { ..job, start: sooner.start }, sooner.start <= job.start
  require moved.is_after_dealing(plan, sooner)
  require every other in plan.jobs {
    if holds_up(plan, other, job) { other.end() <= sooner.start }
  }

  claim is_calm(moved, second)

  prove every other in plan.jobs {
    if other.card != job.card and not get_along(plan, other, job) {
      other.end() <= sooner.start or job.end() <= other.start
    }
  } by {
    prove is_calm(plan, max(other.start, job.start))
  }

  prove is_calm(plan, second)
  prove every a in moved.jobs { a == sooner or (plan.jobs.has(a) and a.card != job.card) }
  prove every a in moved.jobs {
    if a.runs_in(second) { can_run(moved, a, second) }
  } by {
    if a == sooner {
      moved_job_can_run(plan, job, sooner, moved, second)
    } else {
      other_job_can_run(plan, job, sooner, moved, a, second)
    }
  }

  prove every a in moved.jobs {
    every b in moved.jobs {
      if a.runs_in(second) and b.runs_in(second) and a.card != b.card { get_along(moved, a, b) }
    }
  } by {
    if a == sooner {
      prove get_along(plan, b, job)
    } else if b == sooner {
      prove get_along(plan, a, job)
    } else {
      prove get_along(plan, a, b)
    }
  }
}

// `job` has become `sooner`, without reaching or passing any job that it would clash with.
spec fn is_clear_move(plan: Plan, job: Job, sooner: Job, moved: Plan) -> Bool {
  plan.jobs.has(job)
    and sooner == Job { ..job, start: sooner.start }
    and sooner.start <= job.start
    and moved.is_after_dealing(plan, sooner)
    and every other in plan.jobs {
      if other.card != job.card and not get_along(plan, other, job) {
        other.end() <= sooner.start or job.end() <= other.start
      }
    }
}

proof fn moved_job_can_run(plan: Plan, job: Job, sooner: Job, moved: Plan, second: Size) {
  require is_clear_move(plan, job, sooner, moved),
    sooner.runs_in(second),
    can_run(plan, job, job.start)

  claim can_run(moved, sooner, second)

  prove every other in plan.jobs {
    if other.end() <= job.start
        and (job.card.needs(other.card)
          or (other.card.moves_garment() and job.card.is_blocked_by(other.card.garment))) {
      moved.jobs.has(other) and other.end() <= second
    }
  } by {
    tied_jobs_clash(plan, job, other)
  }

  // So its fasteners are done, and nothing is in its way.
  prove every card in Card.all {
    if job.card.needs(card) { is_done(moved, card, second) }
  }

  prove every outer in Garment.all {
    if job.card.is_blocked_by(outer) { not is_worn(moved, outer, second) }
  } by {
    prove not is_worn(plan, outer, job.start)
  }
}

proof fn other_job_can_run(
  plan: Plan,
  job: Job,
  sooner: Job,
  moved: Plan,
  other: Job,
  second: Size,
) {
  require is_clear_move(plan, job, sooner, moved), plan.jobs.has(other), other.card != job.card
  require other.runs_in(second), can_run(plan, other, second)

  claim can_run(moved, other, second)

  prove every dealt in plan.jobs { dealt == job or moved.jobs.has(dealt) }

  // Its fasteners are still done, and nothing has come into its way.
  prove every card in Card.all {
    if other.card.needs(card) { is_done(moved, card, second) }
  }

  prove every outer in Garment.all {
    if other.card.is_blocked_by(outer) { not is_worn(moved, outer, second) }
  } by {
    prove not is_worn(plan, outer, second)
    if outer == job.card.garment and job.card.moves_garment() { tied_jobs_clash(plan, other, job) }
  }
}

proof fn tied_jobs_clash(plan: Plan, a: Job, b: Job) {
  require a.card.needs(b.card) or (b.card.moves_garment() and a.card.is_blocked_by(b.card.garment))

  claim not get_along(plan, a, b) and not get_along(plan, b, a)
}

proof fn longest_lead_up_is_best(plan: Plan, lead_up: [Job], job: Job) {
  spec seconds = lead_up.sum(each => each.card.seconds)

  require if lead_up.last() is some(last) { plan.jobs.has(last) and holds_up(plan, last, job) }
  require every other in plan.jobs {
    if holds_up(plan, other, job) {
      lead_up.last() is some(last)
        and other.end() <= last.end()
        and (other.end() < last.end() or bounds_work(plan, other, seconds))
    }
  }

  claim bounds_work(plan, job, seconds + job.card.seconds)

  prove every rival: List<Job> {
    if is_chain(plan, rival) and rival.last() == job {
      rival.sum(each => each.card.seconds) <= seconds + job.card.seconds
    }
  } by {
    if rival.size > 1 {
      spec rest = rival[..rival.size - 1]
      prove is_chain(plan, rest)
    }
  }
}
