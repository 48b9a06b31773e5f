import ./nights { Night }
import ./plan { board_seconds }
import ./rehearsal { Rehearsal }
import ./samples { job, plan_of, solution, wins }

test "a solution is finished again, whichever of its cards are taken off" (
  night: Night,
  removed: List<Card>,
) {
  var plan = solution(night)
  for card in removed { plan.take_back(card) }

  whole = finished(plan) else panic("it can be finished")
  expect wins(whole) and plan.jobs.all(dealt => whole.jobs.has(dealt))
}

test "a full board can be finished exactly when it wins, with any one card put anywhere" {
  solved = solution(each(Night.all))
  card = each(solved.jobs.map(dealt => dealt.card) + [Card.breeches_off])
  for dresser in Dresser.all {
    for hand in Hand.all {
      for start in 0..=board_seconds - card.seconds {
        var plan = copy solved
        plan.deal(Job { card, dresser, hand, start })
        expect can_be_finished(plan) == wins(plan)
      }
    }
  }
}

test "a conflict that an undealt card would cure can be finished" {
  plan = plan_of([job(:gown_on, :ada, 4)], :tech)
  expect Rehearsal(plan).conflict is not none and can_be_finished(plan)
}

test "a plan with no conflict may leave too little time" {
  plan = plan_of([job(:unstrap_helmet, :ada, 4)], :tech)
  expect Rehearsal(plan).conflict is none and not can_be_finished(plan)
}
