// What a win is: a whole bride at the entrance, which is the same as a board that plays every card.
part of rehearsal

// The harm: a win never sends the actor on with a piece of the bride missing, or with anything of
// the soldier's but the breeches, which the gown hides.
pub proof fn a_win_is_a_whole_bride(rehearsal: Rehearsal, garment: Garment) {
  require rehearsal.verdict() is :on_cue,
    rehearsal.plan.night.includes(garment),
    garment != :breeches

  claim rehearsal.outfit_after(8).worn.has(garment) == (garment.role == :bride)

  prove rehearsal.outfit_after(cue).suits_bride(garment)

  if garment.role == :soldier {
    nothing_hides_the_uniform(garment, rehearsal.outfit_after(cue).worn)
  }
}

// Nor with the gown undone.
pub proof fn a_win_is_zipped_up(rehearsal: Rehearsal) {
  require rehearsal.verdict() is :on_cue

  claim any job in rehearsal.plan.jobs { job.card == :zip_gown and job.end() <= 8 }

  prove rehearsal.outfit_after(cue).suits_bride(:gown)
  prove not is_loose(rehearsal.plan, :gown, cue)  // The zip is the gown's only fastener.
}

// The opposite harm: a player who gets a whole bride ready in time is never told that they lost.
pub proof fn a_whole_bride_wins(rehearsal: Rehearsal) {
  spec plan = rehearsal.plan
  spec entrance = rehearsal.outfit_after(8)

  require rehearsal.conflict is none
  require any job in plan.jobs { job.card == :zip_gown and job.end() <= 8 }
  require every garment: Garment {
    if plan.night.includes(garment) and garment != :breeches {
      entrance.worn.has(garment) == (garment.role == :bride)
    }
  }

  claim rehearsal.verdict() is :on_cue

  prove every job in plan.jobs { job.end() <= cue } by { no_job_is_left_for_a_bride(plan, job) }
  prove every garment in plan.night.garments() { entrance.suits_bride(garment) } by {
    prove entrance.worn.has(:gown)
    if garment.role == :bride { prove not is_loose(plan, garment, cue) }
  }
}

// A win can be told from the board alone, which is how the search for advice tells one.
pub proof fn a_win_is_on_cue(rehearsal: Rehearsal) {
  claim (rehearsal.verdict() is :on_cue) == is_win(rehearsal.plan)

  if rehearsal.verdict() is :on_cue { a_win_plays_every_card(rehearsal) }
  if is_win(rehearsal.plan) { every_card_makes_a_bride(rehearsal) }
}

spec fn plays_every_card(plan: Plan) -> Bool {
  earliest_conflict(plan) is none and every card: Card {
    if plan.needs(card) { is_done(plan, card, cue) }
  }
}

proof fn a_win_plays_every_card(rehearsal: Rehearsal) {
  require rehearsal.verdict() is :on_cue

  claim plays_every_card(rehearsal.plan)

  spec plan = rehearsal.plan
  a_win_is_zipped_up(rehearsal)
  prove every card: Card {
    if plan.needs(card) { is_done(plan, card, cue) }
  } by {
    a_win_is_a_whole_bride(rehearsal, card.garment)
    a_bride_has_played(plan, card)
  }
}

proof fn every_card_makes_a_bride(rehearsal: Rehearsal) {
  require is_win(rehearsal.plan)

  claim rehearsal.verdict() is :on_cue

  spec plan = rehearsal.plan
  prove rehearsal.conflict is none
  prove plan.needs(:zip_gown)
  prove every garment: Garment {
    if plan.night.includes(garment) and garment != :breeches {
      rehearsal.outfit_after(8).worn.has(garment) == (garment.role == :bride)
    }
  } by {
    a_win_moves(plan, garment)
  }

  a_whole_bride_wins(rehearsal)
}

proof fn a_win_moves(plan: Plan, garment: Garment) {
  require is_win(plan), plan.night.includes(garment), garment != :breeches

  claim is_worn(plan, garment, cue) == (garment.role == :bride)
}

// Every card but the breeches' has been played by then, and the gown is in the way of that one.
proof fn no_job_is_left_for_a_bride(plan: Plan, job: Job) {
  require earliest_conflict(plan) is none, plan.jobs.has(job), is_done(plan, :zip_gown, cue)
  require every garment: Garment {
    if plan.night.includes(garment) and garment != :breeches {
      is_worn(plan, garment, cue) == (garment.role == :bride)
    }
  }

  claim job.end() <= cue

  spec garment = job.card.garment
  if garment == :breeches {
    prove is_worn(plan, :gown, cue) and job.card.is_blocked_by(:gown)
    prove is_calm(plan, job.end() - 1)
  } else {
    a_bride_has_played(plan, job.card)
  }
}

// A garment only gets to where the bride needs it by way of all its cards.
proof fn a_bride_has_played(plan: Plan, card: Card) {
  require earliest_conflict(plan) is none, is_done(plan, :zip_gown, cue)
  require plan.night.includes(card.garment), not plan.underneath.has(card.garment)
  require is_worn(plan, card.garment, cue) == (card.garment.role == :bride)

  claim is_done(plan, card, cue)

  prove every mover in plan.jobs {
    if mover.card.garment == card.garment and mover.card.moves_garment() and mover.end() <= cue {
      is_done(plan, card, cue)
    }
  } by {
    prove is_calm(plan, mover.start)
  }
}

// Each of these garments is the outermost layer on the first part that it covers.
proof fn nothing_hides_the_uniform(garment: Garment, worn: [Garment]) {
  require garment.role == :soldier, garment != :breeches

  claim garment.shows_in(worn) == worn.has(garment)
}
