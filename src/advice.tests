import ./samples { Change, attempt, job, plan_of, solution, wins }

// Takes her advice until she says that the plan is ready, and returns all that she said before.
fn advice_in_turn(start: Plan) -> List<Advice> {
  var plan = copy start, taken = List<Advice>()
  loop {
    advice = advise(plan)
    if advice is :ready { break }
    plan = advice.applied_to(plan)
    expect not taken.has(advice)
    taken.push(advice)
  }

  expect wins(plan)
  taken
}

fn deals(jobs: [Job]) -> List<Advice> { jobs.map(dealt => Advice.deal(dealt)) }

test "she deals the tech run from an empty board" {
  expect advice_in_turn(Plan(:tech)) == deals([
    job(:unstrap_helmet, :ada, 0),
    job(:helmet_off, :ben, 1),
    job(:unbuckle_belt, :ada, 1),
    job(:belt_off, :ada, 2),
    job(:unbutton_coat, :ada, 3),
    job(:coat_off, :cleo, 4),
    job(:gown_on, :ada, 5),
    job(:zip_gown, :ben, 7),
    job(:veil_on, :ada, 7),
  ])
}

test "she mends what's underneath, and then the sides" {
  var plan = Plan(:opening)
  plan.toggle_underneath(:wig)
  plan.toggle_underneath(:pearls)
  expect advice_in_turn(plan)[..5] == [
    :stop_wearing(:pearls_on),
    :stop_wearing(:wig_on),
    :wear(:corset_on),
    :wear(:gloves_on),
    :move(:ben),
  ]
}

test "she builds around a gown whose conflict the missing cards cure" {
  expect advice_in_turn(plan_of([job(:gown_on, :ada, 4)], :tech)) == deals([
    job(:unstrap_helmet, :ada, 0),
    job(:helmet_off, :ben, 1),
    job(:unbuckle_belt, :ada, 1),
    job(:belt_off, :ben, 2),
    job(:unbutton_coat, :ada, 2),
    job(:coat_off, :cleo, 3),
    job(:zip_gown, :ben, 6),
    job(:veil_on, :ada, 6),
  ])
}

test "a gown that's too early or too late comes off" {
  expect advise(plan_of([job(:gown_on, :ada, each(3, 6))], :tech)) == :take_off(:gown_on)
}

test "the strap may stay in second 4, but not in second 5" {
  expect advise(plan_of([job(:unstrap_helmet, :ada, 3)], :tech)) is :deal(_)
  expect advise(plan_of([job(:unstrap_helmet, :ada, 4)], :tech)) == :take_off(:unstrap_helmet)
}

test "cards come off by second and then by the deck, however they were dealt" {
  var jobs: List<Job> = [job(:unstrap_helmet, :ada, 0)]
  jobs.insert(each(0..2), job(:unbuckle_belt, :ada, 0))
  jobs.insert(each(0..3), job(:veil_on, :ada, 8))
  expect advice_in_turn(plan_of(jobs, :tech))[..3]
    == [:take_off(:unbuckle_belt), :take_off(:veil_on), :deal(job(:helmet_off, :ben, 1))]
}

test "a plan that wins is ready" { expect advise(solution(each(Night.all))) == :ready }

expect Night.all.map(night => choices_underneath(night).size) == [1, 3, 10]

test "her advice leads to a win from a random plan" (
  night: Night,
  is_solved: Bool,
  changes: List<Change>,
) {
  var plan = if is_solved { solution(night) } else { Plan(night) }
  for change in changes { attempt(edit plan, change) }
  expect not advice_in_turn(plan)
    .any(advice => advice is :deal(dealt) and dealt.card == :breeches_off)
}
