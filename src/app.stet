// The state of the game, and what the player can do to it. This module knows nothing about the
// screen or the keys.
import ./advice { Advice, advise }
import ./cards { Card }
import ./commands { Command, Direction, HeldCard }
import ./nights { Night }
import ./plan { Dresser, Hand, Job, Plan, Refusal, board_seconds }
import ./playback { Playback }
import ./wardrobe { Role }
import ./work { Work }

// A card that's held stays where it was in the plan until it's put down.
pub type Mode = choosing | holding(Job) | advised(Advice)

// A win earns a hollow star if the wardrobe mistress has helped with that night.
pub type Star = full | hollow

// The card that's selected when a night comes on the screen. It's in every night's deck.
const first_card = Card.unstrap_helmet

pub type App {
  // The night that's on the screen.
  pub readonly night: Night,
  pub readonly selected: Card = first_card,
  pub readonly mode: Mode = :choosing,
  // Why the last thing that the player tried wasn't done.
  pub readonly refusal: Refusal? = none,
  // The rehearsal that's on the screen, if the player has asked for one.
  pub playback: Playback? = none,
  // The nights that a rehearsal has been on cue for.
  pub readonly stars: Map<Night, Star> = Map(),
  // The nights for which any advice but "ready" has been given.
  pub readonly helped: Set<Night> = Set(),
  pub readonly is_reading_help: Bool = false,
  pub readonly is_confirming_quit: Bool = false,
  last_dealt: Job? = none,
  // One for each night, in order.
  work: [Work; 3] = [Work(:tech), Work(:dress), Work(:opening)],
}
  claim every night: Night { @work[Int(night)].plan.night == night }
  // A card that's held can always be put down.
  claim if @mode is :holding(job) {
    spec plan = @work[Int(@night)].plan
    plan.accepts(job) and not plan.is_pinned(job.card)
  }
  // Advice is never left over from another plan.
  claim if @mode is :advised(advice) { advice == advise(@work[Int(@night)].plan) }
  // A card never moves on the board, or leaves it, while it's pinned.
  claim every pub method {
    every at, after in @work { after.plan.keeps_pinned_cards_of((old @work)[at].plan) }
  }
  // Nothing is undone while a card is held.
  claim every pub method {
    if (old @mode) is :holding(_) {
      every at, after in @work { after.past.size >= (old @work)[at].past.size }
    }
  }

pub fn App.new(night: Night) -> App { App { night, is_reading_help: true } }

fn App.work_for(self, night: Night) -> read Work { @work[Int(night)] }

// The plan that's on the screen.
pub fn App.plan(self) -> read Plan { @work_for(@night).plan }

// One of the deck's two columns.
pub fn App.pile(self, role: Role) -> List<Card> {
  @night.cards().filter(card => card.garment.role == role)
}

// Any rehearsal that's on the screen is of the plan as it is now.
pub spec fn App.is_up_to_date(self) -> Bool {
  if @playback is some(shown) { shown.rehearsal.plan == @plan() }
}

// Every key comes through here, but for those that step through a rehearsal.
pub fn App.perform(edit self, command: Command) {
  claim (@night != old @night) == (command is :next_night)
  claim (@mode is :advised(_)) == (command is :ask)

  // A card that's held stays in hand or lands where it was seen, unless the player lets go of it.
  claim if (old @mode) is :holding(job) {
    command is :cancel | :undo | :pick_up(_) | :take_back | :toggle_underneath
      or (@mode is :holding(held) and held.card == job.card)
      or @work_for(old @night).plan.jobs.has(job)
  }

  // These put down a card that's held, and make no other change to any night's plan.
  claim if command is :ask | :rehearse | :next_night {
    every night: Night {
      spec (before, after) = ((old self).work_for(night).plan, @work_for(night).plan)
      match old @mode {
        :holding(job) if night == old @night => after.is_after_dealing(before, job)
        else => after == before
      }
    }
  }

  // Undo goes back one plan on tonight's board, unless it has a card to let go of.
  claim if command is :undo {
    @mode is :choosing and every night: Night {
      spec (before, after) = ((old self).work_for(night), @work_for(night))
      if night != @night or (old @mode) is :holding(_) or before.past.is_empty() {
        after == before
      } else {
        after.past + [after.plan] == before.past
      }
    }
  }

  claim if command is :take_advice and (old @mode) is :advised(given) {
    @plan() == given.applied_to((old self).plan())
  }

  (earlier_mode, card) = (@mode, @selected)
  @settle_mode(command.held_card())
  match command {
    :move(direction) => @move(direction)
    :pick_up(chosen) => @pick_up(chosen)
    :absent_card | :put_down => {}  // Settling the mode is all that these do.
    :cancel => @refusal = none
    :take_back => @revise((edit plan) => plan.take_back(card))
    :toggle_underneath => @revise((edit plan) => plan.toggle_underneath(card.garment))
    :toggle_pin => @revise((edit plan) => plan.toggle_pin(card))
    :move_dresser(dresser) => @revise((edit plan) => plan.move_dresser(dresser))
    :undo => if earlier_mode is not :holding(_) { @undo() }
    :ask => @ask()
    :take_advice => if earlier_mode is :advised(advice) { @take_advice(advice) }
    :rehearse => @rehearse()
    :leave_rehearsal => @leave_rehearsal()
    :next_night => @next_night()
    :toggle_help => @is_reading_help = not @is_reading_help
    :ask_to_quit => @is_confirming_quit = @has_work()
    :keep_playing => @is_confirming_quit = false
  }
}

// Puts advice away, and keeps, puts down or lets go of a card that's held.
fn App.settle_mode(edit self, held_card: HeldCard) {
  claim identical((@stars, @helped, @playback), old (@stars, @helped, @playback))

  match (@mode, held_card) {
    (:choosing, _) | (:holding(_), :kept) => {}
    (:advised(_), _) | (:holding(_), :let_go) => @mode = :choosing
    (:holding(job), :put_down) => {
      @mode = :choosing
      @revise((edit plan) => plan.deal(job))
      @last_dealt = job
    }
  }
}

// Every change to the plan goes through here, so that it can be undone.
fn App.revise(edit self, change: fn(edit Plan) fails Refusal) {
  proved require @mode is not :advised(_)

  var revised = copy @plan()
  change(edit revised) catch refusal {
    @refusal = refusal
    return
  }

  @refusal = none
  @work[Int(@night)].revise(revised)
}

fn App.select(edit self, card: Card) {
  @selected = card
  @refusal = none
}

fn App.move_selection(edit self, direction: Direction) {
  pile = @pile(@selected.garment.role)
  row = pile.find(@selected) else panic("the selected card is in tonight's deck")
  @select(match direction {
    :up => pile[(row - 1).floor_mod(pile.size)]
    :down => pile[(row + 1) % pile.size]
    :left | :right => {
      other = @pile(if @selected.garment.role == :soldier { :bride } else { :soldier })
      other[min(row, other.size - 1)]
    }
  })
}

// The board's row for one hand of one dresser.
pub fn lane(dresser: Dresser, hand: Hand) -> Int { Int(dresser) * 2 + Int(hand) }

// The place for a card on the board that's nearest to this lane and second.
fn nearest_place(card: Card, wanted_lane: Int, wanted_start: Int) -> Job {
  row = wanted_lane.clamp(0, Dresser.all.size * 2 - 1)
  Job {
    card,
    dresser: Dresser.all[row / 2],
    hand: if card.hands == 2 { :left } else { Hand.all[row % 2] },
    start: wanted_start.clamp(0, board_seconds - card.seconds),
  }
}

fn nudged(job: Job, direction: Direction) -> Job {
  row = lane(job.dresser, job.hand)
  match direction {
    :up => nearest_place(job.card, row - job.card.hands, job.start)
    :down => nearest_place(job.card, row + job.card.hands, job.start)
    :left => nearest_place(job.card, row, job.start - 1)
    :right => nearest_place(job.card, row, job.start + 1)
  }
}

fn App.move(edit self, direction: Direction) {
  if @mode is :holding(job) {
    @mode = :holding(nudged(job, direction))
  } else {
    @move_selection(direction)
  }
}

// A card from the deck appears just after the last one that was dealt.
fn App.pick_up(edit self, card: Card) {
  require @night.includes(card.garment)

  @select(card)
  if @plan().underneath.has(card.garment) { @refusal = :already_worn }
  if @plan().is_pinned(card) { @refusal = :pinned(card) }
  if @refusal is not none { return }

  @mode = :holding(@plan().job_for(card) else match @last_dealt {
    some(last) => nearest_place(card, lane(last.dresser, last.hand), last.end())
    none => nearest_place(card, 0, 0)
  })
}

fn App.undo(edit self) {
  proved require @mode is :choosing

  @refusal = none
  @work[Int(@night)].undo()
}

fn App.ask(edit self) {
  claim (@playback is none) == ((old @playback) is none) and @stars == old @stars
  claim @mode is :advised(given) and every night: Night {
    @helped.has(night) == ((old @helped).has(night) or (night == @night and given is not :ready))
  }

  advice = advise(@plan())
  if advice is not :ready { @helped.add(@night) }
  @refusal = none
  @mode = :advised(advice)
}

fn App.take_advice(edit self, advice: Advice) {
  proved require @mode is :choosing, advice == advise(@plan())

  @revise((edit plan) => plan = advice.applied_to(plan))
  if advice.card() is some(card) { @select(card) }
  if advice is :deal(job) { @last_dealt = job }
}

fn App.rehearse(edit self) {
  claim @playback is some(shown) and shown.rehearsal.plan == @plan() and every night: Night {
    @stars.get(night) == match (old @stars).get(night) {
      none if night == @night and shown.rehearsal.verdict() is :on_cue =>
        some(if (old @helped).has(night) { Star.hollow } else { Star.full })
      else => (old @stars).get(night)
    }
  }

  playback = Playback(@plan())
  if playback.rehearsal.verdict() is :on_cue and not @stars.has(@night) {
    @stars[@night] = if @helped.has(@night) { :hollow } else { :full }
  }

  @playback = playback
}

// After a conflict, its card is selected, ready to be moved.
fn App.leave_rehearsal(edit self) {
  playback = @playback.take() else return
  if playback.culprits().last() is some(card) { @select(card) }
}

fn App.next_night(edit self) {
  proved require @mode is :choosing

  claim @playback is none and @stars == old @stars and @helped == old @helped

  @night = Night.all[(Int(@night) + 1) % Night.all.size]

  // A night always opens on its planning screen, at the top of the deck and the board's corner.
  @is_reading_help = false
  @playback = none
  @select(first_card)
  @last_dealt = none
}

// Plans aren't saved, so this is whether quitting would lose any cards that were dealt.
fn App.has_work(self) -> Bool { @work.any(work => not work.plan.jobs.is_empty()) }
