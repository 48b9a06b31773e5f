// What a player can rely on in any rehearsal: how the outfit changes, and that pins don't matter.
part of rehearsal

// The harm: whatever is worn underneath, the audience sees nothing of the bride on the soldier.
pub proof fn the_actor_leaves_as_a_soldier(plan: Plan, garment: Garment) {
  require garment.role == :bride

  spec worn = exit_outfit(plan).worn
  claim not garment.shows_in(worn)

  // The same from the tables alone, in case `shows_in` is wrong.
  claim if worn.has(garment) {
    every part in garment.parts {
      any outer in worn {
        outer.role == :soldier and Int(outer) > Int(garment) and outer.parts.has(part)
      }
    }
  }
}

// A garment goes on or comes off just as its job ends, unless the dressers are stuck by then.
pub proof fn only_finished_jobs_change_the_outfit(
  rehearsal: Rehearsal,
  seconds: Second,
  garment: Garment,
) {
  spec is_stuck = rehearsal.conflict is some(conflict) and conflict.second <= seconds
  spec changes = rehearsal.outfit_after(seconds).worn.has(garment)
    != rehearsal.outfit_after(seconds + 1).worn.has(garment)
  claim changes
    == (not is_stuck and any job in rehearsal.plan.jobs {
      job.card.garment == garment
        and job.card.action is :take_off | :put_on
        and job.start + job.card.seconds == seconds + 1
    })
}

// The harm: whatever the plan, no garment ever vanishes from under another.
pub proof fn nothing_comes_off_from_under(
  rehearsal: Rehearsal,
  seconds: Second,
  inner: Garment,
  outer: Garment,
  part: Part,
) {
  require rehearsal.outfit_after(seconds).worn.has(inner)
  require rehearsal.outfit_after(seconds).worn.has(outer)
  require Int(inner) < Int(outer), inner.parts.has(part), outer.parts.has(part)

  claim rehearsal.outfit_after(seconds + 1).worn.has(inner)

  if rehearsal.progress(seconds + 1) > seconds {
    stays_put_while_covered(rehearsal.plan, seconds, inner, outer, part)
  }
}

// Nor does one ever appear under another.
pub proof fn nothing_goes_on_under(
  rehearsal: Rehearsal,
  seconds: Second,
  inner: Garment,
  outer: Garment,
  part: Part,
) {
  require rehearsal.outfit_after(seconds + 1).worn.has(inner)
  require rehearsal.outfit_after(seconds).worn.has(outer)
  require Int(inner) < Int(outer), inner.parts.has(part), outer.parts.has(part)

  claim rehearsal.outfit_after(seconds).worn.has(inner)

  if rehearsal.progress(seconds + 1) > seconds {
    stays_put_while_covered(rehearsal.plan, seconds, inner, outer, part)
  }
}

proof fn stays_put_while_covered(
  plan: Plan,
  second: Second,
  inner: Garment,
  outer: Garment,
  part: Part,
) {
  require is_calm(plan, second), is_worn(plan, outer, second)
  require Int(inner) < Int(outer), inner.parts.has(part), outer.parts.has(part)

  claim is_worn(plan, inner, second + 1) == is_worn(plan, inner, second)

  prove every card: Card {
    if card.garment == inner and card.moves_garment() { card.is_blocked_by(outer) }
  }
}

// Nor is one pulled through another, as the breeches would be through a boot.
pub proof fn nothing_passes_under(
  rehearsal: Rehearsal,
  seconds: Second,
  job: Job,
  outer: Garment,
  part: Part,
) {
  require rehearsal.plan.jobs.has(job), job.start <= seconds < job.start + job.card.seconds
  require rehearsal.outfit_after(seconds).worn.has(outer)
  require Int(job.card.garment) < Int(outer), job.card.parts().has(part), outer.parts.has(part)

  claim rehearsal.conflict is some(conflict) and conflict.second <= seconds

  if rehearsal.progress(seconds + 1) > seconds {
    prove job.card.is_blocked_by(outer)
    prove is_calm(rehearsal.plan, seconds)
  }
}

// The harm: nothing comes off while it's done up, and nothing is done up before it's on.
pub proof fn fasteners_take_their_turn(rehearsal: Rehearsal, job: Job, earlier: Card) {
  require rehearsal.plan.jobs.has(job), earlier.garment == job.card.garment
  require (earlier.action, job.card.action) is (:unfasten, :take_off) | (:put_on, :fasten)

  spec is_stuck = rehearsal.conflict is some(conflict) and conflict.second <= job.start
  claim is_stuck or any done in rehearsal.plan.jobs {
    done.card == earlier and done.start + earlier.seconds <= job.start
  }

  if not is_stuck { prove is_calm(rehearsal.plan, job.start) }
}

pub proof fn pins_make_no_difference(a: Rehearsal, b: Rehearsal, seconds: Size) {
  require a.plan.has_setup_of(b.plan), a.plan.jobs == b.plan.jobs

  claim a.verdict() == b.verdict()
  claim a.outfit_after(seconds) == b.outfit_after(seconds)
}
