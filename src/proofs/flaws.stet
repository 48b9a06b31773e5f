// Once every job has ended without a conflict, the flaws are those of the cards that weren't dealt.
part of rehearsal

spec fn Rehearsal.is_over_after(self, seconds: Size) -> Bool {
  @conflict is none and every job in @plan.jobs { job.end() <= seconds }
}

proof fn a_flaw_lacks_a_card(rehearsal: Rehearsal, seconds: Size, flaw: Flaw) {
  require rehearsal.is_over_after(seconds),
    rehearsal.outfit_after(seconds).has_flaw(rehearsal.plan.night, flaw)
  require flaw != :showing(:breeches)

  claim any card: Card {
    rehearsal.plan.is_left_to_deal(card) and would_mend(card, flaw)
  }

  spec plan = rehearsal.plan
  if flaw is :undone(garment) {
    only_the_gown_is_done_up(plan, garment, seconds)
    prove plan.is_left_to_deal(:zip_gown) and would_mend(:zip_gown, flaw)
  } else {
    spec card = card_that_moves(flaw.garment())
    prove is_worn(plan, card.garment, seconds) == (card.garment.role == :soldier)
    prove plan.is_left_to_deal(card) and would_mend(card, flaw)
  }
}

proof fn only_the_gown_is_done_up(plan: Plan, garment: Garment, seconds: Size) {
  require garment.role == :bride, is_loose(plan, garment, seconds)

  claim garment == :gown and not is_done(plan, :zip_gown, seconds)
}

proof fn an_undealt_card_leaves_a_flaw(rehearsal: Rehearsal, seconds: Size, card: Card) {
  require rehearsal.is_over_after(seconds), rehearsal.plan.is_left_to_deal(card)

  claim any flaw: Flaw {
    rehearsal.outfit_after(seconds).has_flaw(rehearsal.plan.night, flaw)
      and flaw.garment() == card.garment
  }

  spec plan = rehearsal.plan
  spec now = rehearsal.outfit_after(seconds)
  if card.action == :fasten {
    prove is_loose(plan, card.garment, seconds)
  } else {
    // A garment can't have come off without being undone.
    prove every mover in plan.jobs {
      not (mover.card.garment == card.garment and mover.card.moves_garment())
    } by {
      prove is_calm(plan, mover.start)
    }

    if card.garment.role == :soldier { nothing_hides_the_uniform(card.garment, now.worn) }
  }

  prove not now.suits_bride(card.garment)
  if now.flaw(card.garment) is some(flaw) { prove now.has_flaw(plan.night, flaw) }
}

// The breeches only show if there's no gown, so they're never the only flaw.
proof fn the_breeches_are_not_the_only_flaw(now: Outfit, night: Night) {
  require now.has_flaw(night, :showing(:breeches))

  claim now.has_flaw(night, :missing(:gown))
}
