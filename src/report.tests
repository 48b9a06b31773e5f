import ./chain { critical_chain }
import ./nights { Night }
import ./plan { Second, board_seconds }
import ./samples { attempt, job, plan_of, solution }

fn verdict_on(jobs: [Job]) -> Text { verdict(Rehearsal(plan_of(jobs))) }

test "each obstacle is explained" {
  expect verdict_on([job(:unstrap_helmet, :cleo, 0)])
    == `CONFLICT in second 1: "unstrap helmet" is at the actor's front, which Cleo can't reach from the back.`
  expect verdict_on([job(:unbutton_coat, :ben, 1)])
    .contains("at the actor's front, and from the left Ben can only get one there")
  expect verdict_on([job(:helmet_off, :cleo, 0)]).contains(`until "unstrap helmet" is done`)
  expect verdict_on([job(:veil_on, :ada, 0)]).contains("with the helmet in the way")
}

test "each clash is explained" {
  strap = job(:unstrap_helmet, :ada, 0)
  expect verdict_on([strap, job(:gauntlets_off, :ada, 0)])
    == `CONFLICT in second 1: "unstrap helmet" and "gauntlets off" both need Ada's left hand.`
  expect verdict_on([job(:unstrap_helmet, :ben, 0, :right), job(:left_boot_off, :ben, 0, :right)])
    .ends_with("both need Ben's right hand.")
  expect verdict_on([job(:left_boot_off, :ben, 0), job(:right_boot_off, :ada, 0)])
    .contains("both need the actor's legs")
  expect verdict_on([strap, job(:gauntlets_off, :ben, 0)])
    .contains("Ada and Ben tangle arms at the actor's front")
  expect verdict_on([job(:unbuckle_belt, :ada, 0), job(:gauntlets_off, :ben, 0)])
    .contains(`"unbuckle belt" needs the actor's arms up, and "gauntlets off" needs them down`)

  // Here the card that needs them down is first in the deck.
  expect clash(job(:coat_off, :cleo, 0), job(:gown_on, :ada, 0), :opposite_poses)
    == `"gown on" needs the actor's arms up, and "coat off" needs them down`
}

test "a plan with no conflict is judged at the entrance" {
  var plan = solution(:tech)
  expect verdict(Rehearsal(plan)).starts_with("ON CUE! The bride is ready in 7s")
  plan.deal(job(:veil_on, :ada, 9))
  expect verdict(Rehearsal(plan)) == "LATE by 2s. The change takes 10s. At the entrance: no veil."
  expect verdict(Rehearsal(Plan(:tech)))
    .ends_with("no gown, coat showing, sword belt showing, and 2 more.")
}

test "what's done in the eighth second isn't a flaw at the entrance" {
  var plan = solution(:tech)
  plan.deal(job(:zip_gown, :cleo, 7))
  plan.take_back(:veil_on)
  expect verdict(Rehearsal(plan)) == "NOT A BRIDE YET. No conflicts, but at the entrance: no veil."
}

// A night's solution, with a pause before the jobs that start at `from` or later. The breeches come
// off in that pause, if they can.
fn slowed(night: Night, from: Second, pause: Size) -> Plan {
  var plan = solution(night)
  for dealt in solution(night).jobs.filter(dealt => dealt.start >= from) {
    plan.deal(Job { ..dealt, start: dealt.start + pause })
  }

  attempt(edit plan, :deal(job(:breeches_off, :ben, from)))
  without_conflicts(plan)
}

fn without_conflicts(take plan: Plan) -> Plan {
  while Rehearsal(plan).conflict is some(found) {
    match found.cause {
      :obstacle(culprit, _) | :clash(_, culprit, _) => plan.take_back(culprit.card)
    }
  }

  plan
}

// Takes a card off the board or its garment from underneath, along with the cards that need it.
fn forgetting(take plan: Plan, card: Card) -> Plan {
  if plan.underneath.has(card.garment) { plan.toggle_underneath(card.garment) }
  plan.take_back(card)
  without_conflicts(plan)
}

// Works the verdict out from the cards that are left in the deck, without looking at any outfit.
fn expect_verdict_names_undealt_cards(plan: Plan) {
  undealt = plan.night.cards().filter(card => {
    card != :breeches_off and plan.job_for(card) is none and not plan.underneath.has(card.garment)
  })

  lacking = plan.night.garments().filter_map(garment => {
    card = try undealt.first_where(card => card.garment == garment)
    match card.action {
      :unfasten | :take_off => "{garment.title} showing"
      :put_on => "no {garment.title}"
      :fasten => "{garment.title} undone"
    }
  })

  said = verdict(Rehearsal(plan))
  expect said.starts_with("NOT A BRIDE YET") == not lacking.is_empty()
  if lacking.is_empty() { return }

  when = if plan.total_time() > 8 { "even after {plan.total_time()}s" } else { "at the entrance" }
  rest = if lacking.size > 3 { ", and {lacking.size - 3} more" } else { "" }
  expect said
    == "NOT A BRIDE YET. No conflicts, but {when}: {lacking.first_items(3).join(", ")}{rest}."
}

test "whichever card is forgotten, and however slow the plan, the verdict names what it lacks" {
  night = each(Night.all)
  plan = slowed(night, 4, each(0..=board_seconds - cue))
  for card in night.cards() { expect_verdict_names_undealt_cards(forgetting(plan, card)) }
}

test "the verdict names what a random plan lacks" (
  night: Night,
  from: Second,
  pause: u8,
  forgotten: List<Card>,
) {
  var plan = slowed(night, from, pause % (board_seconds - cue + 1))
  for card in forgotten {
    plan = forgetting(plan, card)
    expect_verdict_names_undealt_cards(plan)
  }
}

test "three flaws are all named" {
  expect flaws([:undone(:gown), :showing(:belt), :missing(:veil)])
    == "gown undone, sword belt showing, no veil"
}

test "a line of the chain has the seconds, the card and the reason" {
  plan = plan_of([job(:unstrap_helmet, :ada, 2), job(:helmet_off, :cleo, 3), job(:wig_on, :ben, 4)])
  expect critical_chain(plan).map(each_link => link(Rehearsal(plan), each_link)) == [
    "    3 a unstrap helmet   could be 2s sooner",
    "    4 b helmet off       waits: fastener",
    "  5-6 n wig on           waits: layers",
  ]
}

test "each reason for a wait has its words" {
  zip = job(:zip_gown, :cleo, 6)
  expect wait(zip, :fastener) == "garment"
  expect wait(zip, :clash(:same_hand(:left))) == "Cleo's hand"
  expect wait(zip, :clash(:same_part(:left_foot))) == "left foot"
  expect wait(zip, :clash(:opposite_poses)) == "arms up/down"
  expect wait(zip, :clash(:tangled_arms(:back))) == "room at back"
}

test "a single idle second is pointed out" {
  zip = job(:zip_gown, :cleo, 7)
  var plan = solution(:tech)
  plan.deal(zip)
  expect link(Rehearsal(plan), Link { job: zip, reason: :fastener, idle: 1 })
    .ends_with("could be 1s sooner")
}
