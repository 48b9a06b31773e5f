// The choice of what to wear underneath matters: no plan wins the later nights without it.
//
// These arguments read the tables of cards, garments and nights. If a change there breaks one, the
// night may have become easier. Either find another argument, or change the card back.
part of rehearsal

pub proof fn later_nights_need_the_corset(rehearsal: Rehearsal) {
  require rehearsal.verdict() is :on_cue, rehearsal.plan.night is :dress | :opening

  claim rehearsal.plan.underneath.has(:corset)

  spec plan = rehearsal.plan
  a_win_plays_every_card(rehearsal)
  if not plan.underneath.has(:corset) {
    // These six jobs fill all eight seconds.
    in_turn(plan, :unbuckle_belt, :belt_off)
    in_turn(plan, :belt_off, :coat_off)
    in_turn(plan, :coat_off, :corset_on)
    in_turn(plan, :corset_on, :gown_on)
    in_turn(plan, :gown_on, :zip_gown)

    // The back is busy from the coat to the gown, so the helmet has to go in the first two seconds.
    in_turn(plan, :helmet_off, :gown_on)
    apart(plan, :helmet_off, :coat_off)
    apart(plan, :helmet_off, :corset_on)

    // That leaves its strap and the buckle both at the front in the first second.
    in_turn(plan, :unstrap_helmet, :helmet_off)
    apart(plan, :unstrap_helmet, :unbuckle_belt)
  }
}

pub proof fn opening_night_needs_the_gloves(rehearsal: Rehearsal) {
  require rehearsal.verdict() is :on_cue, rehearsal.plan.night == :opening

  claim rehearsal.plan.underneath.has(:gloves)

  spec plan = rehearsal.plan
  a_win_plays_every_card(rehearsal)
  if not plan.underneath.has(:gloves) {
    // These six jobs take seven seconds, since the gauntlets need the arms down and the belt up.
    in_turn(plan, :unbuckle_belt, :belt_off)
    in_turn(plan, :belt_off, :coat_off)
    in_turn(plan, :gauntlets_off, :coat_off)
    in_turn(plan, :coat_off, :gown_on)
    in_turn(plan, :gown_on, :hand_bouquet)
    apart(plan, :gauntlets_off, :unbuckle_belt)
    apart(plan, :gauntlets_off, :belt_off)

    // The gloves take two more, and can't overlap any of them.
    apart(plan, :gloves_on, :unbuckle_belt)
    apart(plan, :gloves_on, :belt_off)
    apart(plan, :gloves_on, :gauntlets_off)
    apart(plan, :gloves_on, :coat_off)
    apart(plan, :gloves_on, :gown_on)
    apart(plan, :gloves_on, :hand_bouquet)
  }
}

spec fn start_of(plan: Plan, card: Card) -> Int {
  opaque
  plan.job_for(card)?.start else 0
}

spec fn comes_before(plan: Plan, a: Card, b: Card) -> Bool {
  0 <= start_of(plan, a) and start_of(plan, a) + a.seconds <= start_of(plan, b) <= cue - b.seconds
}

// A fastener or the layers put these cards in order.
proof fn in_turn(plan: Plan, a: Card, b: Card) {
  require plays_every_card(plan), plan.needs(a), plan.needs(b)
  require b.needs(a)
    or (a.action == :take_off and b.is_blocked_by(a.garment))
    or (b.action == :put_on and a.is_blocked_by(b.garment))

  claim comes_before(plan, a, b)

  is_on_the_board(plan, a)  // A win needs both cards.
  is_on_the_board(plan, b)  // So both jobs are always found.
  if plan.job_for(a) is some(first) and plan.job_for(b) is some(second) {
    prove is_calm(plan, first.end() - 1)
    if b.needs(a) {
      prove is_done(plan, a, second.start)
    } else if a.action == :take_off and b.is_blocked_by(a.garment) {
      prove not is_worn(plan, a.garment, second.start)
    } else {
      prove first.end() <= second.end()  // The outer garment can't be on before `first` ends.
      apart(plan, a, b)
    }
  }
}

// These cards can't overlap, whichever dressers have them.
proof fn apart(plan: Plan, a: Card, b: Card) {
  require plays_every_card(plan), plan.needs(a), plan.needs(b), a != b
  require a.parts().any(part => b.parts().has(part))
    or (a.pose is not none and b.pose is not none and a.pose != b.pose)
    or (a.side is not none and a.side == b.side and a.hands + b.hands > 2)

  claim comes_before(plan, a, b) or comes_before(plan, b, a)

  is_on_the_board(plan, a)
  is_on_the_board(plan, b)  // So both jobs are always found.
  if plan.job_for(a) is some(first) and plan.job_for(b) is some(second) {
    prove not get_along(plan, first, second)
    prove is_calm(plan, max(first.start, second.start))
  }
}

proof fn is_on_the_board(plan: Plan, card: Card) {
  require plays_every_card(plan), plan.needs(card)

  claim plan.job_for(card) is some(job)
    and plan.jobs.has(job)
    and job.card == card
    and job.start == start_of(plan, card)
    and job.end() <= cue
}
