// Compares rehearsals with a plain model, which acts the change out a second at a time. It reads
// the tables of cards and garments, but calls none of the rules.
import ./cards { Card }
import ./chain { critical_chain }
import ./nights { Night }
import ./plan { Dresser, Hand, Job, Plan, board_seconds }
import ./rehearsal { Rehearsal }
import ./samples { Change, attempt, solution }
import ./wardrobe { Garment }

// A booking of something that only one user can have in a second. Returns false if another has it.
fn book(edit booked: Map<Text, Text>, thing: Str, user: Str) -> Bool {
  booked.get_or_insert(thing, user) == user
}

fn book_job(edit booked: Map<Text, Text>, plan: Plan, job: Job) -> Bool {
  card = job.card
  for hand in Hand.all {
    is_used = card.hands == 2 or hand == job.hand
    if is_used and not book(edit booked, "{job.dresser} {hand}", card.name) { return false }
  }

  for part in card.parts() {
    if not book(edit booked, part.name, card.name) { return false }
  }

  if card.pose is some(pose) and not book(edit booked, "pose", pose.name) { return false }

  station = plan.station(job.dresser)
  side = card.side else station
  steps = (Int(side) - Int(station)).abs()
  can_reach = steps == 0 or (steps != 2 and card.hands == 1)
  can_reach and book(edit booked, side.name, job.dresser.name)
}

type Actor { worn: Set<Garment>, finished: Set<Card> = Set() }

fn Actor.is_ready_for(self, card: Card) -> Bool {
  for outer in Garment.all[Int(card.garment) + 1..] {
    if @worn.has(outer) and outer.parts.any(part => card.parts().has(part)) { return false }
  }

  match card {
    :helmet_off => @finished.has(:unstrap_helmet)
    :belt_off => @finished.has(:unbuckle_belt)
    :coat_off => @finished.has(:unbutton_coat)
    :zip_gown => @worn.has(:gown)
    else => true
  }
}

fn Actor.is_undone(self, garment: Garment) -> Bool {
  @worn.has(garment) and match garment {
    :helmet => @finished.has(:unstrap_helmet)
    :belt => @finished.has(:unbuckle_belt)
    :coat => @finished.has(:unbutton_coat)
    :gown => not @finished.has(:zip_gown)
    else => false
  }
}

// Returns false, and changes nothing, if there's a conflict in this second.
fn Actor.act(edit self, plan: Plan, second: Int) -> Bool {
  running = plan.jobs.filter(job => 0 <= second - job.start < job.card.seconds)
  var booked = Map<Text, Text>()
  for job in running {
    if not @is_ready_for(job.card) or not book_job(edit booked, plan, job) { return false }
  }

  for job in running.filter(job => job.start + job.card.seconds == second + 1) {
    @finished.add(job.card)
    if job.card.action == :take_off { _ = @worn.swap_remove(job.card.garment) }
    if job.card.action == :put_on { @worn.add(job.card.garment) }
  }

  true
}

fn expect_to_match_model(plan: Plan) {
  rehearsal = Rehearsal(plan)
  (soldier, bride) = (
    plan.night.garments().filter(garment => garment.role == :soldier),
    plan.night.garments().filter(garment => garment.role == :bride),
  )
  var actor = Actor { worn: Set.of(soldier + plan.underneath) }
  var stopped_at: Int? = none, is_bride_on_cue = false
  for second in 0..board_seconds {
    if stopped_at is none and not actor.act(plan, second) { stopped_at = second }
    outfit = rehearsal.outfit_after(second + 1)
    expect Set.of(outfit.worn) == actor.worn
    expect outfit.loose == Garment.all.filter(garment => actor.is_undone(garment))
    if second + 1 == 8 {
      is_bride_on_cue = actor.finished.has(:zip_gown)
        and actor.worn.difference(Set.of([Garment.breeches])) == Set.of(bride)
    }
  }

  expect rehearsal.conflict?.second == stopped_at
  expect (rehearsal.verdict() == :on_cue) == (stopped_at is none and is_bride_on_cue)
}

// A job that the chain calls idle can really start that much sooner, and no job in it any sooner.
fn expect_idle_time_is_exact(plan: Plan) {
  if Rehearsal(plan).conflict is not none { return }
  for link in critical_chain(plan) {
    soonest = link.job.start - link.idle
    var tightened = copy plan
    tightened.deal(Job { ..link.job, start: soonest })
    expect Rehearsal(tightened).conflict is none
    if soonest > 0 {
      tightened.deal(Job { ..link.job, start: soonest - 1 })
      expect Rehearsal(tightened).conflict is not none
    }
  }
}

test "a solution with any one card moved anywhere" {
  solved = solution(each(Night.all))
  card = each(solved.jobs).card
  for dresser in Dresser.all {
    for hand in Hand.all {
      for start in 0..=board_seconds - card.seconds {
        var plan = copy solved
        plan.deal(Job { card, dresser, hand, start })
        expect_to_match_model(plan)
        expect_idle_time_is_exact(plan)
      }
    }
  }
}

// A random board nearly always fails at once, so this only keeps the changes that cause no
// conflict.
test "each change on the way to a random plan" (
  night: Night,
  is_solved: Bool,
  changes: List<Change>,
) {
  var plan = if is_solved { solution(night) } else { Plan(night) }
  for change in changes {
    var changed = copy plan
    attempt(edit changed, change)
    expect_to_match_model(changed)
    if Rehearsal(changed).conflict is none { plan = changed }
  }

  expect_idle_time_is_exact(plan)
}
