// What the wardrobe mistress advises: one step from a plan toward a win.
import ./cards { Card }
import ./nights { Night }
import ./plan { Dresser, Job, Plan }
import ./rehearsal { is_win }
import ./search {
  a_full_board_is_finished, can_be_finished, either_hand_will_do, finishes, cards_left_to_deal,
  places, plays,
}

// A garment is named by the card that puts it on. A dresser moves to the empty side. `unpin` is for
// a card that's misplaced, and `unpin_to_wear` for one whose garment has to go underneath.
pub type Advice =
  | stop_wearing(Card)
  | unpin_to_wear(Card)
  | wear(Card)
  | move(Dresser)
  | unpin(Card)
  | take_off(Card)
  | deal(Job)
  | ready

pub fn Advice.card(self) -> Card? {
  match self {
    :stop_wearing(card) | :unpin_to_wear(card) | :wear(card) => card
    :unpin(card) | :take_off(card) => card
    :deal(job) => job.card
    :move(_) | :ready => none
  }
}

// The plan after taking this advice, which has to be for that plan.
pub fn Advice.applied_to(self, plan: Plan) -> Plan {
  claim if self is :deal(job) { result.is_after_dealing(plan, job) }

  var changed = copy plan
  {
    match self {
      :stop_wearing(card) | :wear(card) => changed.toggle_underneath(card.garment)
      :move(dresser) => changed.send_to_empty_side(dresser)
      :unpin(card) | :unpin_to_wear(card) => changed.toggle_pin(card)
      :take_off(card) => changed.take_back(card)
      :deal(job) => changed.deal(job)
      :ready => {}
    }
  } catch _ {
    panic("a plan never refuses its own advice")
  }

  changed
}

// Some board wins with these sides and garments underneath.
spec fn some_board_wins(plan: Plan) -> Bool {
  any winner: Plan { winner.has_setup_of(plan) and is_win(winner) }
}

// Some such board also has each pinned card where it is.
spec fn can_keep_pins(plan: Plan) -> Bool {
  any winner: Plan {
    winner.has_setup_of(plan) and winner.keeps_pinned_cards_of(plan) and is_win(winner)
  }
}

// A fault underneath comes first, then one in the sides, in the pins, and in the rest of the board.
// This works from the other end, since a board that can win clears all that come before it.
pub fn advise(plan: Plan) -> Advice {
  claim terminates
  claim never panics except [change_underneath, "deep recursion"]

  // When she gives each kind of advice, in the order of the code below. The harm that these rule
  // out is throwing away work that could have led to a win.
  claim (result is :ready) == is_win(plan)
  claim (result is :ready | :deal(_)) == any winner: Plan { finishes(winner, plan) }
  claim (result is :ready | :deal(_) | :take_off(_)) == can_keep_pins(plan)
  claim (result is :ready | :deal(_) | :take_off(_) | :unpin(_)) == some_board_wins(plan)

  // What she names, in the same order. Each step gets somewhere.
  claim if result is :deal(job) {
    plan.is_left_to_deal(job.card)
      and any winner: Plan { finishes(winner, plan) and winner.jobs.has(job) }
  }

  claim if result is :take_off(card) {
    not plan.is_pinned(card) and any job in plan.jobs { job.card == card }
  }

  claim if result is :unpin(card) | :unpin_to_wear(card) { plan.is_pinned(card) }
  claim if result is :move(_) { some_board_wins(result.applied_to(plan)) }

  // Her move never spoils pins that another move would keep.
  claim every dresser: Dresser {
    if result is :move(_) and can_keep_pins(plan.with_dresser_sent(dresser)) {
      can_keep_pins(result.applied_to(plan))
    }
  }

  proof a_full_board_is_finished(plan)
  if can_be_finished(plan) {
    if cards_left_to_deal(plan).is_empty() { return :ready }
    prove plan.is_left_to_deal(cards_left_to_deal(plan)[0])
    return :deal(next_job(plan))
  }

  pinned = plan.pinned_part()
  if can_be_finished(pinned) { return :take_off(first_misplaced(plan, pinned)) }

  // With no pins, `pinned` was the empty board, so there's no need to search that again.
  has_pins = not pinned.jobs.is_empty()
  setup = plan.cleared()
  if has_pins and can_be_finished(setup) { return :unpin(first_misplaced(pinned, setup)) }

  if dresser_to_move(plan) is some(dresser) { return :move(dresser) }

  change_underneath(plan)
}

fn next_job(plan: Plan) -> Job {
  proved require any winner: Plan { finishes(winner, plan) }
  proved require any card: Card { plan.is_left_to_deal(card) }

  claim never panics except ["deep recursion"]
  claim plan.is_left_to_deal(result.card)
  claim any winner: Plan { finishes(winner, plan) and winner.jobs.has(result) }

  prove every winner: Plan {
    every job: Job {
      if finishes(winner, plan) and plays(winner, plan, job) {
        any other: Plan { finishes(other, plan) and other.jobs.has(job) }
      }
    }
  } by {
    either_hand_will_do(winner, plan, job)
  }

  jobs = possible_deals(plan)

  // Some win puts a card that's left to deal in one of these places, so one is always found.
  prove any job in jobs {
    any winner: Plan { finishes(winner, plan) and winner.jobs.has(job) }
  }

  jobs.first_where(job => can_be_finished_with(plan, job)) else panic("the plan can be finished")
}

// The sort is stable, so each second's places stay in the deck's order, and then the rows'.
fn possible_deals(plan: Plan) -> List<Job> {
  claim every job in result { plan.is_left_to_deal(job.card) and plan.accepts(job) }
  claim every winner: Plan {
    every card: Card {
      if finishes(winner, plan) and plan.is_left_to_deal(card) {
        any job in result { plays(winner, plan, job) }
      }
    }
  }

  var jobs = List<Job>()
  for at, card in cards_left_to_deal(plan) {
    invariant every winner: Plan {
      if at > 0 and finishes(winner, plan) {
        any job in jobs { plays(winner, plan, job) }
      }
    }

    jobs.append(places(plan, card))
  }

  jobs.sorted_by(job => job.start)
}

fn can_be_finished_with(plan: Plan, job: Job) -> Bool {
  proved require plan.is_left_to_deal(job.card), plan.accepts(job)

  claim never panics except ["deep recursion"]
  claim result == any winner: Plan { finishes(winner, plan) and winner.jobs.has(job) }

  more = plan.with_job(job)
  prove every winner: Plan {
    finishes(winner, more) == (finishes(winner, plan) and winner.jobs.has(job))
  }

  can_be_finished(more)
}

// Adds the plan's other cards to `kept`, which is a part of it, until that can't be finished.
fn first_misplaced(plan: Plan, kept: Plan) -> Card {
  proved require plan.builds_on(kept), any winner: Plan { finishes(winner, kept) }
  proved require every winner: Plan { not finishes(winner, plan) }

  claim never panics except ["deep recursion"]
  claim any job in plan.jobs { job.card == result and not kept.jobs.has(job) }

  var so_far = copy kept
  others = plan.jobs.filter(job => kept.job_for(job.card) is none)
  in_order = others.sorted_by(job => (job.start, Int(job.card)))
  prove every job in plan.jobs { kept.jobs.has(job) or in_order.has(job) }
  for at, job in in_order {
    invariant so_far.builds_on(kept)
      and every earlier in in_order[..at] { so_far.jobs.has(earlier) }
    invariant so_far.has_pins_of(kept)
    invariant any winner: Plan { finishes(winner, so_far) }

    prove every other in kept.jobs { other.card != job.card }
    so_far = so_far.with_job(job)
    if not can_be_finished(so_far) { return job.card }
  }

  prove so_far.builds_on(plan)

  panic("the whole plan can't be finished")
}

// The dresser to send to the empty side: the first whose move keeps the pins, or else the first
// whose move lets any board win. Returns none if no move does.
fn dresser_to_move(plan: Plan) -> Dresser? {
  claim if result is some(chosen) { some_board_wins(plan.with_dresser_sent(chosen)) }
  claim every dresser: Dresser {
    if result is some(chosen) and can_keep_pins(plan.with_dresser_sent(dresser)) {
      can_keep_pins(plan.with_dresser_sent(chosen))
    }
  } by {
    only_pins_count(plan, dresser)
  }

  // If no move lets an empty board be finished, none keeps the pins either, so they aren't
  // searched.
  fallback = try first_winning_move(plan.cleared())
  chosen = first_winning_move(plan.pinned_part()) else fallback
  proof only_pins_count(plan, chosen)
  chosen
}

// The first dresser whose move to the empty side lets this plan be finished.
fn first_winning_move(plan: Plan) -> Dresser? {
  Dresser.all.first_where(dresser => can_be_finished(plan.with_dresser_sent(dresser)))
}

// What a move does for the pins can be told from a plan of just the pinned cards.
proof fn only_pins_count(plan: Plan, dresser: Dresser) {
  spec whole = plan.with_dresser_sent(dresser)
  spec pinned = plan.pinned_part().with_dresser_sent(dresser)
  claim can_keep_pins(whole) == any winner: Plan { finishes(winner, pinned) }

  prove every winner: Plan {
    winner.builds_on(pinned) == (winner.has_setup_of(whole) and winner.keeps_pinned_cards_of(whole))
  }
}

fn change_underneath(plan: Plan) -> Advice {
  claim result is :stop_wearing(_) | :unpin_to_wear(_) | :wear(_)
  claim if result is :unpin_to_wear(card) { plan.is_pinned(card) }

  // The dressers are alike, so one move reaches every other choice of sides.
  winners = choices_underneath(plan.night)
    .filter(setup => can_be_finished(setup) or first_winning_move(setup) is not none)

  deck = plan.night.cards()
  for card in deck.filter(card => plan.underneath.has(card.garment)) {
    if not winners.any(winner => winner.underneath.has(card.garment)) { return :stop_wearing(card) }
  }

  for card in deck.filter(card => not plan.underneath.has(card.garment)) {
    if winners.all(winner => winner.underneath.has(card.garment)) {
      return if plan.is_pinned(card) { :unpin_to_wear(card) } else { :wear(card) }
    }
  }

  panic("each night is won with just one choice of what's underneath")
}

// An empty plan for each set of garments that fits under the uniform.
fn choices_underneath(night: Night) -> List<Plan> {
  var choices: List<Plan> = [Plan(night)]
  for garment in night.garments() {
    choices.append(choices.filter_map(choice => {
      var more = copy choice
      more.toggle_underneath(garment) catch _ { return none }
      some(more)
    }))
  }

  choices
}
