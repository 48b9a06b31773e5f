import ./cards { Card }
import ./nights { Night }
import ./samples { Change, job, plan_of, solution, with_changes, with_pins }

fn summary(plan: Plan) -> List<(Card, Reason?, Size)> {
  critical_chain(plan).map(link => (link.job.card, link.reason, link.idle))
}

expect summary(Plan(:tech)) == []

test "the chain says why each job waits" {
  expect summary(solution(:tech)) == [
    (:unstrap_helmet, none, 0),
    (:unbuckle_belt, :clash(:same_hand(:left)), 0),
    (:belt_off, :fastener, 0),
    (:coat_off, :layers, 0),
    (:gown_on, :layers, 0),
    (:zip_gown, :fastener, 0),
  ]
}

test "a job that could start sooner has idle time" {
  plan = plan_of([
    job(:unstrap_helmet, :ada, 1),
    job(:left_boot_off, :ben, 3),
    job(:helmet_off, :cleo, 5),
  ])
  expect summary(plan) == [(:unstrap_helmet, none, 1), (:helmet_off, :fastener, 3)]
}

test "of two jobs that end last, the one that can't start sooner is in the chain" {
  plan = plan_of([
    job(:gauntlets_off, :ada, 1),
    job(:left_boot_off, :ben, 0),
    job(:left_slipper_on, :ben, 1),
  ])
  expect summary(plan) == [(:left_boot_off, none, 0), (:left_slipper_on, :layers, 0)]
}

test "the chain's work and idle time add up to the total" (night: Night, changes: List<Change>) {
  plan = with_changes(solution(night), changes)
  expect critical_chain(plan).sum(link => link.idle + link.job.card.seconds) == plan.total_time()
}

// Ties make the search branch, and three cards to a second on one hand makes about the most.
test "the whole deck piled on one hand" {
  var plan = Plan(:opening), end = 0
  for pile in Card.all.sorted_by(card => card.seconds).chunks(3) {
    seconds = pile[pile.size - 1].seconds
    for card in pile { plan.deal(job(card, :ada, end + seconds - card.seconds)) }
    end += seconds
  }

  expect plan.jobs.size == 20 and critical_chain(plan).map(link => link.idle) == List.filled(7, 0)
}

test "pins make no difference to the chain" (
  night: Night,
  changes: List<Change>,
  pins: List<Card>,
) {
  plan = with_changes(solution(night), changes)
  expect critical_chain(with_pins(plan, pins)) == critical_chain(plan)
}
