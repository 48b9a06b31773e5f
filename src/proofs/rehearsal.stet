// What a player can rely on in any rehearsal: how the outfit changes, and when it's a win.
part of rehearsal

// The harm: whatever is worn underneath, the audience sees nothing of the bride on the soldier.
pub proof fn the_actor_leaves_as_a_soldier(plan: Plan, garment: Garment) {
  require garment.role == :bride

  spec worn = exit_outfit(plan).worn
  claim not garment.shows_in(worn)

  // The same from the tables alone, in case `shows_in` is wrong.
  claim if worn.has(garment) {
    every part in garment.parts {
      any outer in worn {
        outer.role == :soldier and Int(outer) > Int(garment) and outer.parts.has(part)
      }
    }
  }
}

// A garment goes on or comes off just as its job ends, unless the dressers are stuck by then.
pub proof fn only_finished_jobs_change_the_outfit(
  rehearsal: Rehearsal,
  seconds: Second,
  garment: Garment,
) {
  spec is_stuck = rehearsal.conflict is some(conflict) and conflict.second <= seconds
  spec changes = rehearsal.outfit_after(seconds).worn.has(garment)
    != rehearsal.outfit_after(seconds + 1).worn.has(garment)
  claim changes
    == (not is_stuck and any job in rehearsal.plan.jobs {
      job.card.garment == garment
        and job.card.action is :take_off | :put_on
        and job.start + job.card.seconds == seconds + 1
    })
}

// The harm: whatever the plan, no garment ever vanishes from under another.
pub proof fn nothing_comes_off_from_under(
  rehearsal: Rehearsal,
  seconds: Second,
  inner: Garment,
  outer: Garment,
  part: Part,
) {
  require rehearsal.outfit_after(seconds).worn.has(inner)
  require rehearsal.outfit_after(seconds).worn.has(outer)
  require Int(inner) < Int(outer), inner.parts.has(part), outer.parts.has(part)

  claim rehearsal.outfit_after(seconds + 1).worn.has(inner)

  if rehearsal.progress(seconds + 1) > seconds {
    stays_put_while_covered(rehearsal.plan, seconds, inner, outer, part)
  }
}

// Nor does one ever appear under another.
pub proof fn nothing_goes_on_under(
  rehearsal: Rehearsal,
  seconds: Second,
  inner: Garment,
  outer: Garment,
  part: Part,
) {
  require rehearsal.outfit_after(seconds + 1).worn.has(inner)
  require rehearsal.outfit_after(seconds).worn.has(outer)
  require Int(inner) < Int(outer), inner.parts.has(part), outer.parts.has(part)

  claim rehearsal.outfit_after(seconds).worn.has(inner)

  if rehearsal.progress(seconds + 1) > seconds {
    stays_put_while_covered(rehearsal.plan, seconds, inner, outer, part)
  }
}

proof fn stays_put_while_covered(
  plan: Plan,
  second: Second,
  inner: Garment,
  outer: Garment,
  part: Part,
) {
  require is_calm(plan, second), is_worn(plan, outer, second)
  require Int(inner) < Int(outer), inner.parts.has(part), outer.parts.has(part)

  claim is_worn(plan, inner, second + 1) == is_worn(plan, inner, second)

  prove every card: Card {
    if card.garment == inner and card.moves_garment() { card.is_blocked_by(outer) }
  }
}

// Nor is one pulled through another, as the breeches would be through a boot.
pub proof fn nothing_passes_under(
  rehearsal: Rehearsal,
  seconds: Second,
  job: Job,
  outer: Garment,
  part: Part,
) {
  require rehearsal.plan.jobs.has(job), job.start <= seconds < job.start + job.card.seconds
  require rehearsal.outfit_after(seconds).worn.has(outer)
  require Int(job.card.garment) < Int(outer), job.card.parts().has(part), outer.parts.has(part)

  claim rehearsal.conflict is some(conflict) and conflict.second <= seconds

  if rehearsal.progress(seconds + 1) > seconds {
    prove job.card.is_blocked_by(outer)
    prove is_calm(rehearsal.plan, seconds)
  }
}

// The harm: nothing comes off while it's done up, and nothing is done up before it's on.
pub proof fn fasteners_take_their_turn(rehearsal: Rehearsal, job: Job, earlier: Card) {
  require rehearsal.plan.jobs.has(job), earlier.garment == job.card.garment
  require (earlier.action, job.card.action) is (:unfasten, :take_off) | (:put_on, :fasten)

  spec is_stuck = rehearsal.conflict is some(conflict) and conflict.second <= job.start
  claim is_stuck or any done in rehearsal.plan.jobs {
    done.card == earlier and done.start + earlier.seconds <= job.start
  }

  if not is_stuck { prove is_calm(rehearsal.plan, job.start) }
}

// The harm: a win never sends the actor on with a piece of the bride missing, or with anything of
// the soldier's but the breeches, which the gown hides.
pub proof fn a_win_is_a_whole_bride(rehearsal: Rehearsal, garment: Garment) {
  require rehearsal.verdict() is :on_cue,
    rehearsal.plan.night.includes(garment),
    garment != :breeches

  claim rehearsal.outfit_after(8).worn.has(garment) == (garment.role == :bride)

  prove rehearsal.outfit_after(cue).suits_bride(garment)

  if garment.role == :soldier {
    nothing_hides_the_uniform(garment, rehearsal.outfit_after(cue).worn)
  }
}

// Nor with the gown undone.
pub proof fn a_win_is_zipped_up(rehearsal: Rehearsal) {
  require rehearsal.verdict() is :on_cue

  claim any job in rehearsal.plan.jobs { job.card == :zip_gown and job.end() <= 8 }

  prove rehearsal.outfit_after(cue).suits_bride(:gown)
  prove not is_loose(rehearsal.plan, :gown, cue)  // The zip is the gown's only fastener.
}

// The opposite harm: a player who gets a whole bride ready in time is never told that they lost.
pub proof fn a_whole_bride_wins(rehearsal: Rehearsal) {
  spec plan = rehearsal.plan
  spec entrance = rehearsal.outfit_after(8)

  require rehearsal.conflict is none
  require any job in plan.jobs { job.card == :zip_gown and job.end() <= 8 }
  require every garment: Garment {
    if plan.night.includes(garment) and garment != :breeches {
      entrance.worn.has(garment) == (garment.role == :bride)
    }
  }

  claim rehearsal.verdict() is :on_cue

  prove every job in plan.jobs { job.end() <= cue } by { no_job_is_left_for_a_bride(plan, job) }
  prove every garment in plan.night.garments() { entrance.suits_bride(garment) } by {
    prove entrance.worn.has(:gown)
    if garment.role == :bride { prove not is_loose(plan, garment, cue) }
  }
}

// Every card but the breeches' has been played by then, and the gown is in the way of that one.
proof fn no_job_is_left_for_a_bride(plan: Plan, job: Job) {
  require earliest_conflict(plan) is none, plan.jobs.has(job), is_done(plan, :zip_gown, cue)
  require every garment: Garment {
    if plan.night.includes(garment) and garment != :breeches {
      is_worn(plan, garment, cue) == (garment.role == :bride)
    }
  }

  claim job.end() <= cue

  spec garment = job.card.garment
  if garment == :breeches {
    prove is_worn(plan, :gown, cue) and job.card.is_blocked_by(:gown)
    prove is_calm(plan, job.end() - 1)
  } else {
    a_bride_has_played(plan, job.card)
  }
}

// A garment only gets to where the bride needs it by way of all its cards.
proof fn a_bride_has_played(plan: Plan, card: Card) {
  require earliest_conflict(plan) is none, is_done(plan, :zip_gown, cue)
  require plan.night.includes(card.garment), not plan.underneath.has(card.garment)
  require is_worn(plan, card.garment, cue) == (card.garment.role == :bride)

  claim is_done(plan, card, cue)

  prove every mover in plan.jobs {
    if mover.card.garment == card.garment and mover.card.moves_garment() and mover.end() <= cue {
      is_done(plan, card, cue)
    }
  } by {
    prove is_calm(plan, mover.start)
  }
}

// Each of these garments is the outermost layer on the first part that it covers.
proof fn nothing_hides_the_uniform(garment: Garment, worn: [Garment]) {
  require garment.role == :soldier, garment != :breeches

  claim garment.shows_in(worn) == worn.has(garment)
}

pub proof fn pins_make_no_difference(a: Rehearsal, b: Rehearsal, seconds: Size) {
  require a.plan.has_setup_of(b.plan), a.plan.jobs == b.plan.jobs

  claim a.verdict() == b.verdict()
  claim a.outfit_after(seconds) == b.outfit_after(seconds)
}
