// The state of the game, and what the player can do to it. This module knows nothing about the
// screen or the keys.
import ./advice { Advice, advise }
import ./cards { Card }
import ./nights { Night }
import ./plan { Dresser, Hand, Job, Plan, Refusal, board_seconds }
import ./playback { Playback }
import ./wardrobe { Role }

pub type Direction = up | down | left | right

// A card that's held stays where it was in the plan until it's put down.
pub type Mode = choosing | holding(Job) | advised(Advice)

// A win earns a hollow star if the wardrobe mistress has helped with that night.
pub type Star = full | hollow

// A night's work, while another night is on the screen.
type Shelved { plan: Plan, past: List<Plan> }
  claim is_safe_to_undo(@plan, @past)

// Going back through these plans, one at a time, never disturbs a pinned card.
spec fn is_safe_to_undo(plan: Plan, past: [Plan]) -> Bool {
  every at, earlier in past { earlier.keeps_pinned_cards_of(past.get(at + 1) else plan) }
}

// A night's plan, whether that's the one on the screen or not.
spec fn plan_for(night: Night, shown: Plan, shelf: Map<Night, Shelved>) -> Plan {
  if night == shown.night { shown } else { shelf.get(night)?.plan else Plan(night) }
}

pub type App {
  pub readonly plan: Plan,
  pub readonly selected: Card = :unstrap_helmet,
  pub readonly mode: Mode = :choosing,
  // Why the last thing that the player tried wasn't done.
  pub readonly refusal: Refusal? = none,
  // The rehearsal that's on the screen, if the player has asked for one.
  pub playback: Playback? = none,
  // The nights that a rehearsal has been on cue for.
  pub readonly stars: Map<Night, Star> = Map(),
  // The nights for which any advice but "ready" has been given.
  pub readonly helped: Set<Night> = Set(),
  pub is_reading_help: Bool = false,
  pub is_confirming_quit: Bool = false,
  last_dealt: Job? = none,
  // Earlier plans, oldest first, for undo.
  past: List<Plan> = [],
  shelf: Map<Night, Shelved> = Map(),
}
  claim every night, shelved in @shelf { shelved.plan.night == night }
  // A card that's held can always be put down.
  claim if @mode is :holding(job) { @plan.accepts(job) and not @plan.is_pinned(job.card) }
  // Advice is never left over from another plan.
  claim if @mode is :advised(advice) { advice == advise(@plan) }
  claim is_safe_to_undo(@plan, @past)
  // A card never moves on the board, or leaves it, while it's pinned.
  claim every pub method except [next_night] { @plan.keeps_pinned_cards_of(old @plan) }
  // Nothing is undone while a card is held.
  claim every pub method except [next_night] {
    if (old @mode) is :holding(_) { @past.size >= (old @past).size }
  }
  // A card that's held stays in hand or lands where it was seen, unless the player lets go of it.
  claim every pub method except [back_to_deck, undo, pick_up, take_back, toggle_underneath] {
    if (old @mode) is :holding(job) {
      (@mode is :holding(held) and held.card == job.card)
        or plan_for((old @plan).night, @plan, @shelf).jobs.has(job)
    }
  }

pub fn App.new(night: Night) -> App { App { plan: Plan(night), is_reading_help: true } }

// One of the deck's two columns.
pub fn App.pile(self, role: Role) -> List<Card> {
  @plan.night.cards().filter(card => card.garment.role == role)
}

fn App.select(edit self, card: Card) {
  @selected = card
  @refusal = none
}

fn App.move_selection(edit self, direction: Direction) {
  pile = @pile(@selected.garment.role)
  row = pile.find(@selected) else panic("the selected card is in tonight's deck")
  @select(match direction {
    :up => pile[(row - 1).floor_mod(pile.size)]
    :down => pile[(row + 1) % pile.size]
    :left | :right => {
      other = @pile(if @selected.garment.role == :soldier { :bride } else { :soldier })
      other[min(row, other.size - 1)]
    }
  })
}

// The board's row for one hand of one dresser.
pub fn lane(dresser: Dresser, hand: Hand) -> Int { Int(dresser) * 2 + Int(hand) }

// The place for a card on the board that's nearest to this lane and second.
fn nearest_place(card: Card, wanted_lane: Int, wanted_start: Int) -> Job {
  row = wanted_lane.clamp(0, Dresser.all.size * 2 - 1)
  Job {
    card,
    dresser: Dresser.all[row / 2],
    hand: if card.hands == 2 { :left } else { Hand.all[row % 2] },
    start: wanted_start.clamp(0, board_seconds - card.seconds),
  }
}

fn nudged(job: Job, direction: Direction) -> Job {
  row = lane(job.dresser, job.hand)
  match direction {
    :up => nearest_place(job.card, row - job.card.hands, job.start)
    :down => nearest_place(job.card, row + job.card.hands, job.start)
    :left => nearest_place(job.card, row, job.start - 1)
    :right => nearest_place(job.card, row, job.start + 1)
  }
}

pub fn App.move(edit self, direction: Direction) {
  @put_advice_away()
  if @mode is :holding(job) {
    @mode = :holding(nudged(job, direction))
  } else {
    @move_selection(direction)
  }
}

// A card from the deck appears just after the last one that was dealt.
pub fn App.pick_up(edit self, card: Card) {
  require @plan.night.includes(card.garment)

  @select(card)
  @mode = :choosing
  if @plan.underneath.has(card.garment) { @refusal = :already_worn }
  if @plan.is_pinned(card) { @refusal = :pinned(card) }
  if @refusal is not none { return }

  @mode = :holding(@plan.job_for(card) else match @last_dealt {
    some(last) => nearest_place(card, lane(last.dresser, last.hand), last.end())
    none => nearest_place(card, 0, 0)
  })
}

// Every change to the plan goes through here, so that it can be undone.
fn App.revise(edit self, change: fn(edit Plan) fails Refusal) {
  proved require @mode is not :advised(_)

  var revised = copy @plan
  change(edit revised) catch refusal {
    @refusal = refusal
    return
  }

  @refusal = none
  if revised != @plan { @past.push(replace(edit @plan, revised)) }
}

pub fn App.put_down(edit self) {
  :holding(job) = @mode else return
  @mode = :choosing
  @revise((edit plan) => plan.deal(job))
  @last_dealt = job
}

pub fn App.back_to_deck(edit self) {
  @mode = :choosing
  @refusal = none
}

pub fn App.take_back(edit self) {
  card = @selected
  @mode = :choosing
  @revise((edit plan) => plan.take_back(card))
}

pub fn App.toggle_underneath(edit self) {
  garment = @selected.garment
  @mode = :choosing
  @revise((edit plan) => plan.toggle_underneath(garment))
}

pub fn App.toggle_pin(edit self) {
  card = @selected
  @put_advice_away()
  @put_down()
  prove @mode is :choosing
  @revise((edit plan) => plan.toggle_pin(card))
}

pub fn App.move_dresser(edit self, dresser: Dresser) {
  @put_advice_away()
  @revise((edit plan) => plan.move_dresser(dresser))
}

// While a card is held, this only lets go of it.
pub fn App.undo(edit self) {
  claim @mode is :choosing and @shelf == old @shelf
  claim if (old @mode) is :holding(_) or (old @past).is_empty() {
    @plan == old @plan and @past == old @past
  } else {
    @past + [@plan] == old @past
  }

  was_holding = @mode is :holding(_)
  @back_to_deck()
  if not was_holding and @past.pop() is some(earlier) { @plan = earlier }
}

// Like a rehearsal, advice takes in a card that's held.
pub fn App.ask(edit self) {
  claim match old @mode {
    :choosing | :advised(_) => @plan == old @plan
    :holding(job) => @plan.is_after_dealing(old @plan, job)
  }

  claim (@playback is none) == ((old @playback) is none) and @stars == old @stars
  claim @mode is :advised(given) and every night: Night {
    @helped.has(night)
      == ((old @helped).has(night) or (night == @plan.night and given is not :ready))
  }

  @put_down()
  advice = advise(@plan)
  if advice is not :ready { @helped.add(@plan.night) }
  @refusal = none
  @mode = :advised(advice)
}

pub fn App.take_advice(edit self) {
  claim if (old @mode) is :advised(given) { @plan == given.applied_to(old @plan) }

  :advised(advice) = @mode else return
  @mode = :choosing
  @revise((edit plan) => plan = advice.applied_to(plan))
  if advice.card() is some(card) { @select(card) }
  if advice is :deal(job) { @last_dealt = job }
}

pub fn App.put_advice_away(edit self) {
  if @mode is :advised(_) { @mode = :choosing }
}

// Any rehearsal that's on the screen is of the plan as it is now.
pub spec fn App.is_up_to_date(self) -> Bool {
  if @playback is some(shown) { shown.rehearsal.plan == @plan }
}

// A card that's held is put down first, since the player sees it on the board.
pub fn App.rehearse(edit self) {
  claim match old @mode {
    :choosing | :advised(_) => @plan == old @plan
    :holding(job) => @plan.is_after_dealing(old @plan, job)
  }

  claim @playback is some(shown) and shown.rehearsal.plan == @plan and every night: Night {
    @stars.get(night) == match (old @stars).get(night) {
      none if night == @plan.night and shown.rehearsal.verdict() is :on_cue =>
        some(if (old @helped).has(night) { Star.hollow } else { Star.full })
      else => (old @stars).get(night)
    }
  }

  @put_advice_away()
  @put_down()
  playback = Playback(@plan)
  if playback.rehearsal.verdict() is :on_cue and not @stars.has(@plan.night) {
    @stars[@plan.night] = if @helped.has(@plan.night) { :hollow } else { :full }
  }

  @playback = playback
}

// After a conflict, its card is selected, ready to be moved.
pub fn App.leave_rehearsal(edit self) {
  playback = @playback.take() else return
  if playback.culprits().last() is some(card) { @select(card) }
}

// Like a rehearsal, this first puts down a card that's held.
pub fn App.next_night(edit self) {
  claim @plan.night != (old @plan).night and @playback is none
  claim @stars == old @stars and @helped == old @helped
  claim plan_for((old @plan).night, @plan, @shelf).keeps_pinned_cards_of(old @plan)
  claim every night: Night {
    match old @mode {
      :holding(job) if night == (old @plan).night =>
        plan_for(night, @plan, @shelf).is_after_dealing(old @plan, job)
      else => plan_for(night, @plan, @shelf) == plan_for(night, old @plan, old @shelf)
    }
  }

  @put_down()
  night = Night.all[(Int(@plan.night) + 1) % Night.all.size]
  next = @shelf.swap_remove(night) else Shelved { plan: Plan(night), past: [] }
  @shelf[@plan.night] = Shelved { plan: @plan, past: @past }
  self = App { plan: next.plan, past: next.past, stars: @stars, helped: @helped, shelf: @shelf }
}

// Plans aren't saved, so this is whether quitting would lose any cards that were dealt.
pub fn App.has_work(self) -> Bool {
  not @plan.jobs.is_empty() or @shelf.any((_, shelved) => not shelved.plan.jobs.is_empty())
}
