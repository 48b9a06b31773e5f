// A win can be told from the board alone, which is how the search for advice tells one.
part of rehearsal

pub proof fn a_win_is_on_cue(rehearsal: Rehearsal) {
  claim (rehearsal.verdict() is :on_cue) == is_win(rehearsal.plan)

  if rehearsal.verdict() is :on_cue { a_win_plays_every_card(rehearsal) }
  if is_win(rehearsal.plan) { every_card_makes_a_bride(rehearsal) }
}

proof fn every_card_makes_a_bride(rehearsal: Rehearsal) {
  require is_win(rehearsal.plan)

  claim rehearsal.verdict() is :on_cue

  spec plan = rehearsal.plan
  prove rehearsal.conflict is none
  prove plan.needs(:zip_gown)
  prove every garment: Garment {
    if plan.night.includes(garment) and garment != :breeches {
      rehearsal.outfit_after(8).worn.has(garment) == (garment.role == :bride)
    }
  } by {
    a_win_moves(plan, garment)
  }

  a_whole_bride_wins(rehearsal)
}

proof fn a_win_moves(plan: Plan, garment: Garment) {
  require is_win(plan), plan.night.includes(garment), garment != :breeches

  claim is_worn(plan, garment, cue) == (garment.role == :bride)
}
