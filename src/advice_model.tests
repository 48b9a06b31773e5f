// A plain model of her advice, which advice.tests compares her with. It's told which setups win,
// and tries every place on the board. It shares `can_be_finished` with her, which search.tests
// checks.
import ./advice { Advice }
import ./cards { Card, Side }
import ./nights { Night }
import ./plan { Dresser, Hand, Plan, board_seconds }
import ./samples { job }
import ./search { can_be_finished }
import ./wardrobe { Garment }

pub fn model(plan: Plan) -> Advice { model_for_setup(plan) else model_for_board(plan) }

pub table winning_underneath(night: Night) -> [Garment] {
  :tech    => []
  :dress   => [:corset]
  :opening => [:corset, :gloves]
}

fn are_winning_sides(night: Night, sides: [Side]) -> Bool {
  sides.has(:front) and sides.has(:back) and (night != :opening or sides.has(:right))
}

fn sides_of(plan: Plan) -> List<Side> { Dresser.all.map(dresser => plan.station(dresser)) }

// The sides once this dresser has gone to the empty one.
fn sides_after(plan: Plan, dresser: Dresser) -> List<Side> {
  var sides = sides_of(plan)
  sides[Int(dresser)] = Side.all.filter(side => not sides.has(side))[0]
  sides
}

// The same plan, with the dressers standing in each way that they can.
pub fn arrangements(plan: Plan) -> List<Plan> {
  var found: List<Plan> = [plan]
  for at in 0..24 {
    for dresser in Dresser.all {
      var moved = copy found[at]
      moved.move_dresser(dresser)
      _ = found.push_unique(moved)
    }
  }

  found
}

// The same plan, with the dressers standing in each way that no board wins with.
pub fn losing_arrangements(plan: Plan) -> List<Plan> {
  arrangements(plan).filter(moved => not are_winning_sides(plan.night, sides_of(moved)))
}

// The same plan, with the dressers on these sides. It's found among the arrangements, since a test
// can't set a plan's sides, and `send_to_empty_side` is part of what the model checks.
fn with_sides(plan: Plan, sides: [Side]) -> Plan {
  arrangements(plan).first_where(moved => sides_of(moved) == sides)
    else panic("the dressers can stand on any three sides")
}

// Returns none if some board wins with these sides and garments underneath.
pub fn model_for_setup(plan: Plan) -> Advice? {
  wanted = winning_underneath(plan.night)
  for card in Card.all {
    if plan.underneath.has(card.garment) and not wanted.has(card.garment) {
      return :stop_wearing(card)
    }
  }

  for card in Card.all {
    if wanted.has(card.garment) and not plan.underneath.has(card.garment) {
      return if plan.is_pinned(card) { :unpin_to_wear(card) } else { :wear(card) }
    }
  }

  if are_winning_sides(plan.night, sides_of(plan)) { return none }
  for dresser in Dresser.all {
    var pinned = with_sides(plan, sides_after(plan, dresser))
    for card in Card.all.filter(card => not plan.is_pinned(card)) { pinned.take_back(card) }
    if can_be_finished(pinned) { return :move(dresser) }
  }

  for dresser in Dresser.all {
    if are_winning_sides(plan.night, sides_after(plan, dresser)) { return :move(dresser) }
  }

  panic("one move is enough")
}

fn model_for_board(plan: Plan) -> Advice {
  var so_far = copy plan
  for card in Card.all {
    if so_far.is_pinned(card) { so_far.toggle_pin(card) }
    so_far.take_back(card)
  }

  for is_pinned in [true, false] {
    for start in 0..board_seconds {
      for card in Card.all.filter(card => plan.is_pinned(card) == is_pinned) {
        if plan.job_for(card) is some(dealt) and dealt.start == start {
          so_far.deal(dealt)
          if can_be_finished(so_far) { continue }
          return if is_pinned { :unpin(card) } else { :take_off(card) }
        }
      }
    }
  }

  for start in 0..board_seconds {
    for card in Card.all.filter(card => card != :breeches_off and plan.job_for(card) is none) {
      for row in 0..6 {
        next = job(card, Dresser.all[row / 2], start, Hand.all[row % 2])
        var more = copy plan
        more.deal(next) catch _ { continue }
        if can_be_finished(more) { return :deal(next) }
      }
    }
  }

  :ready
}
