// Runs a plan: what the actor wears at each second, and how the entrance goes.
import ./cards { Card, card_that_moves }
import ./conflicts { Conflict, earliest_conflict, get_along, is_calm, is_done, is_worn }
import ./nights { Night }
import ./plan { Job, Plan, Second, cue }
import ./wardrobe { Garment, Part }

part proofs/flaws, proofs/rehearsal, proofs/underneath, proofs/win

// `worn` runs from the skin outward. `loose` has those that are worn with a fastener undone.
pub data Outfit { worn: List<Garment>, loose: List<Garment> }

// A way in which an outfit isn't the bride's.
pub type Flaw = missing(Garment) | undone(Garment) | showing(Garment)

spec fn Flaw.garment(self) -> Garment {
  match self {
    :missing(garment) | :undone(garment) | :showing(garment) => garment
  }
}

spec fn would_mend(card: Card, flaw: Flaw) -> Bool {
  card.garment == flaw.garment()
    and (flaw, card.action) is (:missing(_), :put_on)
      | (:undone(_), :fasten)
      | (:showing(_), :take_off)
}

pub type Verdict = on_cue | late | unfinished | stopped(Conflict)

pub type Rehearsal { pub readonly plan: Plan, pub readonly conflict: Conflict? }
  claim @conflict == earliest_conflict(@plan)

pub fn Rehearsal.new(plan: Plan) -> Rehearsal {
  Rehearsal { plan, conflict: earliest_conflict(plan) }
}

// A rehearsal is over once the actor has entered and every job on the board has had its time.
pub fn Rehearsal.duration(self) -> Size { max(@plan.total_time(), cue) }

// The dressers freeze at a conflict, so nothing changes after it.
fn Rehearsal.progress(self, second: Size) -> Size {
  if @conflict is some(conflict) { min(second, conflict.second) } else { second }
}

fn is_loose(plan: Plan, garment: Garment, second: Size) -> Bool {
  not plan.underneath.has(garment) and Card.all.any(card => {
    card.garment == garment and match card.action {
      :unfasten => is_done(plan, card, second)
      :fasten => not is_done(plan, card, second)
      :take_off | :put_on => false
    }
  })
}

fn outfit(plan: Plan, seconds: Size) -> Outfit {
  worn = Garment.all.filter(garment => is_worn(plan, garment, seconds))
  Outfit { worn, loose: worn.filter(garment => is_loose(plan, garment, seconds)) }
}

// What the actor leaves the stage in, which takes no rehearsal to know.
pub fn exit_outfit(plan: Plan) -> Outfit {
  claim every garment: Garment {
    result.worn.has(garment)
      == (plan.underneath.has(garment)
        or (plan.night.includes(garment) and garment.role == :soldier))
  }

  outfit(plan, 0)
}

// What the actor wears after this many seconds.
pub fn Rehearsal.outfit_after(self, seconds: Size) -> Outfit {
  claim every garment: Garment {
    result.worn.has(garment) == is_worn(@plan, garment, @progress(seconds))
  }

  outfit(@plan, @progress(seconds))
}

spec fn Outfit.suits_bride(self, garment: Garment) -> Bool {
  match garment.role {
    :bride => @worn.has(garment) and not @loose.has(garment)
    :soldier => not garment.shows_in(@worn)
  }
}

fn Outfit.flaw(self, garment: Garment) -> Flaw? {
  claim (result is none) == @suits_bride(garment)
  claim if result is some(flaw) { flaw.garment() == garment }

  match garment.role {
    :soldier => if garment.shows_in(@worn) { :showing(garment) } else { none }
    :bride if not @worn.has(garment) => :missing(garment)
    :bride => if @loose.has(garment) { :undone(garment) } else { none }
  }
}

spec fn Outfit.has_flaw(self, night: Night, flaw: Flaw) -> Bool {
  night.includes(flaw.garment()) and @flaw(flaw.garment()) == flaw
}

fn Outfit.flaws(self, night: Night) -> List<Flaw> {
  claim result.is_empty() == every garment in night.garments() { @suits_bride(garment) }
  claim every flaw: Flaw { result.has(flaw) == @has_flaw(night, flaw) }

  prove every garment: Garment { night.garments().has(garment) == night.includes(garment) }

  night.garments().filter_map(garment => @flaw(garment))
}

spec fn Rehearsal.is_bride_after(self, seconds: Size) -> Bool {
  every garment in @plan.night.garments() { @outfit_after(seconds).suits_bride(garment) }
}

pub fn Rehearsal.flaws_after(self, seconds: Size) -> List<Flaw> {
  claim result.is_empty() == @is_bride_after(seconds)
  claim every flaw: Flaw {
    result.has(flaw) == @outfit_after(seconds).has_flaw(@plan.night, flaw)
  }

  @outfit_after(seconds).flaws(@plan.night)
}

// What's still wrong once every job has ended, but for the breeches, which the gown will hide.
pub fn Rehearsal.flaws_to_mend(self) -> List<Flaw> {
  proved require @verdict() is :unfinished

  spec end = @duration()
  claim not result.is_empty() by {
    if @outfit_after(end).has_flaw(@plan.night, :showing(:breeches)) {
      the_breeches_are_not_the_only_flaw(@outfit_after(end), @plan.night)
    }
  }

  // The harm: being sent after a card that's already dealt, or that no win needs.
  claim every flaw in result {
    any card: Card { @plan.is_left_to_deal(card) and would_mend(card, flaw) }
  } by {
    a_flaw_lacks_a_card(self, end, flaw)
  }

  // Nor is a card that was forgotten ever left out.
  claim every card: Card {
    if @plan.is_left_to_deal(card) {
      any flaw in result { flaw.garment() == card.garment }
    }
  } by {
    an_undealt_card_leaves_a_flaw(self, end, card)
  }

  @flaws_after(@duration()).filter(flaw => flaw != :showing(:breeches))
}

pub fn Rehearsal.verdict(self) -> Verdict {
  claim (result is :on_cue)
    == (@conflict is none and @plan.total_time() <= cue and @is_bride_after(cue))
  claim (result is :late)
    == (@conflict is none and @plan.total_time() > cue and @is_bride_after(@plan.total_time()))
  claim if result is :stopped(shown) {
    earliest_conflict(@plan) == shown
  } else {
    earliest_conflict(@plan) is none
  }

  if @conflict is some(conflict) { return :stopped(conflict) }
  if not @flaws_after(@duration()).is_empty() { return :unfinished }
  if @plan.total_time() > cue { :late } else { :on_cue }
}

// What a win looks like on the board. `a_win_is_on_cue` proves that a rehearsal agrees.
pub spec fn is_win(plan: Plan) -> Bool {
  (every second: Int { is_calm(plan, second) })
    and (every job in plan.jobs { job.end() <= cue })
    and (every card: Card {
      if plan.needs(card) { is_done(plan, card, cue) }
    })
}
