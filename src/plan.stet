// What the player decides: the cards on the board and their pins, where the dressers stand, and
// what's worn underneath. A plan may be full of conflicts, since only a rehearsal looks for those.
import ./cards { Card, Side }
import ./nights { Night }
import ./wardrobe { Garment }

// The actor has to enter after this many seconds.
pub const cue = 8

// The board goes on past the cue, so that a slow plan can be laid out and then tightened.
pub const board_seconds = 12

// Seconds are counted from 0 here, and from 1 on the screen.
pub type Second = Size where it < board_seconds

pub table Dresser | title: Str {
  ada             | "Ada"
  ben             | "Ben"
  cleo            | "Cleo"
}

pub type Hand = left | right

// A card at a place on the board. One that takes both hands ignores `hand`.
pub data Job { card: Card, dresser: Dresser, hand: Hand, start: Second }

pub fn Job.end(self) -> Size { @start + @card.seconds }

pub fn Job.runs_in(self, second: Int) -> Bool { @start <= second < @end() }

pub fn Job.uses(self, dresser: Dresser, hand: Hand) -> Bool {
  @dresser == dresser and (@card.hands == 2 or @hand == hand)
}

pub type Plan {
  pub readonly night: Night,
  // In the deck's order, so that nothing depends on which card was dealt first.
  pub readonly jobs: List<Job> = [],
  pub readonly underneath: List<Garment> = [],
  stations: [Side; 3] = [:front, :left, :back],
  pins: List<Card> = [],
}
  // No card is on the board twice.
  claim every job in @jobs { @jobs.count(other => other.card == job.card) == 1 }
  // Each card is one of tonight's, is still needed, and fits on the board.
  claim every job in @jobs {
    @night.includes(job.card.garment)
      and not @underneath.has(job.card.garment)
      and job.end() <= board_seconds
  }
  // What's worn underneath is tonight's, can be worn there, and fits under the uniform.
  claim every garment in @underneath { @night.includes(garment) and garment.bulk is not none }
  claim @underneath.sum(garment => garment.bulk else 0) <= @night.room
  // No two dressers stand in one place.
  claim @stations[0] != @stations[1]
    and @stations[0] != @stations[2]
    and @stations[1] != @stations[2]
  // Only a card that's on the board is pinned.
  claim every card in @pins {
    any job in @jobs { job.card == card }
  }
  claim every method { @keeps_pinned_cards_of(old self) }

pub type Refusal =
  | not_tonight
  | already_worn
  | off_the_board
  | would_show
  | too_bulky
  | pinned(Card)
  | nothing_to_pin

pub fn Plan.new(night: Night) -> Plan { Plan { night } }

pub fn Plan.station(self, dresser: Dresser) -> Side { @stations[Int(dresser)] }

// The side of the actor that the dresser's arms are on during this job.
pub fn Plan.working_side(self, job: Job) -> Side { job.card.side else @station(job.dresser) }

pub fn Plan.job_for(self, card: Card) -> Job? { @jobs.first_where(job => job.card == card) }

pub fn Plan.is_pinned(self, card: Card) -> Bool { @pins.has(card) }

pub fn Plan.bulk(self) -> Int { @underneath.sum(garment => garment.bulk else 0) }

// When the last job ends.
pub fn Plan.total_time(self) -> Size {
  claim every job in @jobs { job.end() <= result }
  claim if @jobs.is_empty() { result == 0 } else { @jobs.any(job => job.end() == result) }

  @jobs.map(job => job.end()).max() else 0
}

// The two plans differ only in their boards and pins.
pub spec fn Plan.has_setup_of(self, other: Plan) -> Bool {
  @night == other.night and @underneath == other.underneath and @stations == other.stations
}

pub spec fn Plan.has_pins_of(self, other: Plan) -> Bool { @pins == other.pins }

// Each card that's pinned in `other` is in the same place in this plan.
pub spec fn Plan.keeps_pinned_cards_of(self, other: Plan) -> Bool {
  every job in other.jobs {
    if other.pins.has(job.card) { @jobs.has(job) }
  }
}

// This plan is `earlier` with more cards dealt, or none.
pub spec fn Plan.builds_on(self, earlier: Plan) -> Bool {
  @has_setup_of(earlier) and every job in earlier.jobs { @jobs.has(job) }
}

// This plan is `earlier`, with `job` in place of any other job for its card.
pub spec fn Plan.is_after_dealing(self, earlier: Plan, job: Job) -> Bool {
  @has_setup_of(earlier)
    and @has_pins_of(earlier)
    and @jobs.has(job)
    and (every other in @jobs { other == job or earlier.jobs.has(other) })
    and (every other in earlier.jobs { other.card == job.card or @jobs.has(other) })
}

// The same sides and garments underneath, with another board and no pins.
pub spec fn Plan.with_board(self, jobs: [Job]) -> Plan {
  require every job in jobs {
    @accepts(job) and jobs.count(other => other.card == job.card) == 1
  }

  Plan { ..self, jobs, pins: [] }
}

pub spec fn Plan.accepts(self, job: Job) -> Bool {
  @night.includes(job.card.garment)
    and not @underneath.has(job.card.garment)
    and job.end() <= board_seconds
}

// A win with this night and these garments underneath has this card on its board. The breeches can
// stay on, since the gown hides them.
pub spec fn Plan.needs(self, card: Card) -> Bool {
  @night.includes(card.garment) and not @underneath.has(card.garment) and card.garment != :breeches
}

// A win needs this card, and it isn't on the board yet.
pub spec fn Plan.is_left_to_deal(self, card: Card) -> Bool {
  @needs(card) and every job in @jobs { job.card != card }
}

// Puts a card on the board, or moves it if it's there already.
pub fn Plan.deal(edit self, job: Job) {
  claim succeeds == (@accepts(job) and not @is_pinned(job.card))
  claim if succeeds { @is_after_dealing(old self, job) } else { self == old self }

  if not @night.includes(job.card.garment) { fail Refusal.not_tonight }
  if @underneath.has(job.card.garment) { fail Refusal.already_worn }
  if job.end() > board_seconds { fail Refusal.off_the_board }

  @take_back(job.card)
  @jobs.push(job)
  @jobs.sort_by(dealt => Int(dealt.card))
}

// The same plan, with this job dealt too.
pub fn Plan.with_job(self, job: Job) -> Plan {
  proved require @accepts(job), not @is_pinned(job.card)

  claim result.is_after_dealing(self, job)

  var more = copy self
  more.deal(job) catch _ { panic("the plan accepts the job, and its card isn't pinned") }
  more
}

pub fn Plan.take_back(edit self, card: Card) {
  if @is_pinned(card) { fail Refusal.pinned(card) }
  @jobs.retain(job => job.card != card)
}

pub fn Plan.toggle_pin(edit self, card: Card) {
  claim succeeds == any job in @jobs { job.card == card }
  claim @has_setup_of(old self) and @jobs == old @jobs
  claim every other: Card {
    @pins.has(other) == ((old @pins).has(other) != (succeeds and other == card))
  }

  if @job_for(card) is none { fail Refusal.nothing_to_pin }
  if @is_pinned(card) { @pins.retain(pinned => pinned != card) } else { @pins.push(card) }
}

// The same sides and garments underneath, with nothing on the board.
pub fn Plan.cleared(self) -> Plan { Plan { ..self, jobs: [], pins: [] } }

// The same plan, with only its pinned cards on the board.
pub fn Plan.pinned_part(self) -> Plan {
  Plan { ..self, jobs: @jobs.filter(job => @is_pinned(job.card)) }
}

pub fn Plan.empty_side(self) -> Side {
  Side.all.first_where(side => not @stations.has(side)) else panic("there's a side to spare")
}

pub fn Plan.send_to_empty_side(edit self, dresser: Dresser) {
  @stations[Int(dresser)] = @empty_side()
}

// The same plan, with this dresser sent to the empty side.
pub fn Plan.with_dresser_sent(self, dresser: Dresser) -> Plan {
  var moved = copy self
  moved.send_to_empty_side(dresser)
  moved
}

// Moves a dresser to the next side of the actor. Anyone who's there swaps places with them.
pub fn Plan.move_dresser(edit self, dresser: Dresser) {
  from = @station(dresser)
  to = Side.all[(Int(from) + 1) % Side.all.size]
  if @stations.find(to) is some(other) { @stations[other] = from }
  @stations[Int(dresser)] = to
}

// Starts or stops wearing a garment underneath. While it's worn, its cards are off the board.
pub fn Plan.toggle_underneath(edit self, garment: Garment) {
  spec was = old self
  claim succeeds
    == (was.underneath.has(garment)
      or (@night.includes(garment)
        and (every card in was.pins { card.garment != garment })
        and garment.bulk is some(more)
        and was.bulk() + more <= @night.room))
  claim if fails { self == was }
  claim if succeeds {
    every other: Garment {
      @underneath.has(other) == (was.underneath.has(other) != (other == garment))
    }
  }

  claim if succeeds {
    every job: Job {
      @jobs.has(job) == (was.jobs.has(job) and job.card.garment != garment)
    }
  }

  if @underneath.has(garment) { return @underneath.retain(worn => worn != garment) }
  if not @night.includes(garment) { fail Refusal.not_tonight }
  if @pins.first_where(card => card.garment == garment) is some(card) { fail Refusal.pinned(card) }
  bulk = garment.bulk else fail Refusal.would_show
  if @bulk() + bulk > @night.room { fail Refusal.too_bulky }

  @underneath.push(garment)
  @jobs.retain(job => job.card.garment != garment)
}
