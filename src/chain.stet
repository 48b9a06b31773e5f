// The chain of jobs that sets a plan's total time.
import ./cards { Card }
import ./conflicts {
  Clash, can_run, clash, earliest_conflict, get_along, is_calm, is_done, is_true_clash, is_worn,
}
import ./plan { Job, Plan }
import ./wardrobe { Garment }

part proofs/chain

// Why a job has to wait for an earlier one.
pub type Reason = fastener | layers | clash(Clash)

// `idle` is how long the job waits for nothing, after the one before it or the actor's exit.
pub data Link { job: Job, reason: Reason?, idle: Size }

// What the player is told about each wait.
spec fn is_true_reason(plan: Plan, earlier: Job, later: Job, reason: Reason) -> Bool {
  match reason {
    :fastener => later.card.needs(earlier.card)
    :layers => (earlier.card.action == :take_off and later.card.is_blocked_by(earlier.card.garment))
      or (later.card.action == :put_on and earlier.card.is_blocked_by(later.card.garment))
    :clash(found) => is_true_clash(plan, earlier, later, found)
  }
}

// Returns why `later` couldn't start before `earlier` ends, if it starts after that.
fn reason_to_wait(plan: Plan, earlier: Job, later: Job) -> Reason? {
  // Jobs that are tied by a fastener or by layers share a part too, so they never get along.
  claim (result is not none)
    == (earlier.end() <= later.start and not get_along(plan, earlier, later))
  claim if result is some(reason) { is_true_reason(plan, earlier, later, reason) }

  if earlier.end() > later.start { return none }
  if later.card.needs(earlier.card) { return :fastener }

  uncovers = earlier.card.action == :take_off and later.card.is_blocked_by(earlier.card.garment)
  goes_under = later.card.action == :put_on and earlier.card.is_blocked_by(later.card.garment)
  if uncovers or goes_under { return :layers }

  :clash(try clash(plan, earlier, later))
}

fn holds_up(plan: Plan, earlier: Job, later: Job) -> Bool {
  reason_to_wait(plan, earlier, later) is not none
}

// The chain starts with a job that nothing holds up, and each of the others is held up by the job
// before it, and by none that ends later than that.
spec fn is_chain(plan: Plan, chain: [Job]) -> Bool {
  every at, job in chain {
    plan.jobs.has(job)
      and (at == 0 or holds_up(plan, chain[at - 1], job))
      and every other in plan.jobs {
        if holds_up(plan, other, job) { at > 0 and other.end() <= chain[at - 1].end() }
      }
  }
}

fn work(chain: [Job]) -> Int { chain.sum(job => job.card.seconds) }

// No chain that ends with `last` has more work in it than this.
spec fn bounds_work(plan: Plan, last: Job, seconds: Int) -> Bool {
  every rival: List<Job> {
    if is_chain(plan, rival) and rival.last() == last {
      rival.sum(job => job.card.seconds) <= seconds
    }
  }
}

// Returns a chain that ends with whichever of `candidates` ends last. Of several, it's the one with
// the most work in it, so that it only has idle time if the plan really has some to spare.
fn chain_to_latest(plan: Plan, candidates: [Job]) -> List<Job> {
  proved require every job in candidates { plan.jobs.has(job) }
  claim is_chain(plan, result)
  claim result.is_empty() == candidates.is_empty()
  claim if result.last() is some(last) {
    candidates.has(last) and every job in candidates { job.end() <= last.end() }
  }

  claim if result.last() is some(last) {
    every job in candidates {
      if job.end() == last.end() { bounds_work(plan, job, work(result)) }
    }
  }

  decreases candidates.map(job => job.end()).max() else 0

  end = candidates.map(job => job.end()).max() else return []
  var best = List<Job>()
  for at, job in candidates {
    invariant best.is_empty() == candidates[..at].all(done => done.end() < end)
    invariant every done in candidates[..at] {
      if done.end() == end { bounds_work(plan, done, work(best)) }
    }

    if job.end() < end { continue }
    lead_up = chain_to_latest(plan, plan.jobs.filter(other => holds_up(plan, other, job)))
    proof longest_lead_up_is_best(plan, lead_up, job)
    chain = lead_up + [job]
    if best.is_empty() or work(chain) > work(best) { best = chain }
  }

  best
}

fn critical_jobs(plan: Plan) -> List<Job> {
  claim is_chain(plan, result)
  claim if result.last() is some(last) {
    last.end() == plan.total_time()
  } else {
    plan.jobs.is_empty()
  }

  claim every job in plan.jobs {
    if job.end() == plan.total_time() {
      bounds_work(plan, job, result.sum(each => each.card.seconds))
    }
  }

  chain_to_latest(plan, plan.jobs)
}

// Each link has the gap since the job before it, and a true reason for waiting for that job.
spec fn explains_waits(plan: Plan, links: [Link]) -> Bool {
  every at, link in links {
    if at == 0 {
      link.idle == link.job.start and link.reason is none
    } else {
      link.idle == link.job.start - links[at - 1].job.end()
        and link.reason is some(reason)
        and is_true_reason(plan, links[at - 1].job, link.job, reason)
    }
  }
}

pub fn critical_chain(plan: Plan) -> List<Link> {
  claim is_chain(plan, result.map(link => link.job))
  claim explains_waits(plan, result)
  claim if result.last() is some(last) {
    last.job.end() == plan.total_time()
  } else {
    plan.jobs.is_empty()
  }

  claim result.sum(link => link.idle + link.job.card.seconds) == plan.total_time()

  // Of the chains that end at the total time, this one has the least idle time.
  claim every job in plan.jobs {
    if job.end() == plan.total_time() {
      bounds_work(plan, job, result.sum(link => link.job.card.seconds))
    }
  }

  jobs = critical_jobs(plan)
  var links = List<Link>()
  for at, job in jobs {
    invariant links.map(link => link.job) == jobs[..at]
    invariant explains_waits(plan, links)
    invariant links.sum(link => link.idle + link.job.card.seconds)
      == if at == 0 { 0 } else { jobs[at - 1].end() }

    links.push(match links.last()?.job {
      none => Link { job, reason: none, idle: job.start }
      some(before) => Link {
        job,
        reason: reason_to_wait(plan, before, job),
        idle: job.start - before.end(),
      }
    })
  }

  links
}
