import ./advice_model {
  arrangements, losing_arrangements, model, model_for_setup, winning_underneath,
}
import ./report
import ./samples {
  Change, around_the_gown, attempt, job, plan_of, solution, wins, with_changes, with_pins,
}

// Takes her advice until she says that the plan is ready, and returns all that she said before.
fn advice_in_turn(start: Plan) -> List<Advice> {
  var plan = copy start, taken = List<Advice>()
  loop {
    advice = advise(plan)
    if advice is :ready { break }
    pinned = plan.jobs.filter(dealt => plan.is_pinned(dealt.card))
    plan = advice.applied_to(plan)
    expect pinned.all(dealt => plan.jobs.has(dealt))
    expect not taken.has(advice)
    taken.push(advice)
  }

  expect wins(plan)
  taken
}

fn deals(jobs: [Job]) -> List<Advice> { jobs.map(dealt => Advice.deal(dealt)) }

test "she deals the tech run from an empty board" {
  expect advice_in_turn(Plan(:tech)) == deals([
    job(:unstrap_helmet, :ada, 0),
    job(:helmet_off, :ben, 1),
    job(:unbuckle_belt, :ada, 1),
    job(:belt_off, :ada, 2),
    job(:unbutton_coat, :ada, 3),
    job(:coat_off, :cleo, 4),
    job(:gown_on, :ada, 5),
    job(:zip_gown, :ben, 7),
    job(:veil_on, :ada, 7),
  ])
}

test "she mends what's underneath, and then the sides" {
  var plan = Plan(:opening)
  plan.toggle_underneath(:wig)
  plan.toggle_underneath(:pearls)
  expect advice_in_turn(plan)[..5] == [
    :stop_wearing(:pearls_on),
    :stop_wearing(:wig_on),
    :wear(:corset_on),
    :wear(:gloves_on),
    :move(:ben),
  ]
}

test "she builds around a gown whose conflict the undealt cards cure" {
  expect advice_in_turn(plan_of([job(:gown_on, :ada, 4)], :tech)) == deals(around_the_gown())
}

test "a gown that's too early or too late comes off" {
  expect advise(plan_of([job(:gown_on, :ada, each(3, 6))], :tech)) == :take_off(:gown_on)
}

test "the strap may stay in second 4, but not in second 5" {
  expect advise(plan_of([job(:unstrap_helmet, :ada, 3)], :tech)) is :deal(_)
  expect advise(plan_of([job(:unstrap_helmet, :ada, 4)], :tech)) == :take_off(:unstrap_helmet)
}

test "cards come off by second and then by the deck, however they were dealt" {
  var jobs: List<Job> = [job(:unstrap_helmet, :ada, 0)]
  jobs.insert(each(0..2), job(:unbuckle_belt, :ada, 0))
  jobs.insert(each(0..3), job(:veil_on, :ada, 8))
  expect advice_in_turn(plan_of(jobs, :tech))[..3]
    == [:take_off(:unbuckle_belt), :take_off(:veil_on), :deal(job(:helmet_off, :ben, 1))]
}

test "she takes off the strap, and not the gown, once the gown is pinned" {
  plan = plan_of([job(:unstrap_helmet, :ada, 3), job(:gown_on, :ada, 4)], :tech)
  expect advise(plan) == :take_off(:gown_on)
  taken = advice_in_turn(with_pins(plan, [:gown_on]))
  expect taken[0] == :take_off(:unstrap_helmet) and taken[1..] == deals(around_the_gown())
}

test "each unpinned card is judged with those before it and all that are pinned" {
  plan = plan_of(
    [
      job(:unstrap_helmet, :ada, 0),
      job(:unbuckle_belt, :ada, 0),
      job(:unbutton_coat, :ada, 3),
      job(:gown_on, :ada, 4),
    ],
    :tech,
  )
  expect advice_in_turn(plan)[..2] == [:take_off(:unbuckle_belt), :take_off(:gown_on)]
  expect advice_in_turn(with_pins(plan, [:gown_on]))[..2]
    == [:take_off(:unbuckle_belt), :take_off(:unbutton_coat)]
  expect advice_in_turn(with_pins(plan, [:gown_on, :unbuckle_belt]))[..3]
    == [:take_off(:unstrap_helmet), :take_off(:unbutton_coat), :deal(job(:unstrap_helmet, :ada, 1))]
}

test "of two pins that can't both stay, she has the later unpinned, and spares a good card" {
  jobs = [job(:unbuckle_belt, :ada, 0), job(:unstrap_helmet, :ada, 3), job(:gown_on, :ada, 4)]
  taken = advice_in_turn(with_pins(plan_of(jobs, :tech), [:unstrap_helmet, :gown_on]))
  expect taken.filter(advice => advice is not :deal(_)) == [:unpin(:gown_on), :take_off(:gown_on)]
}

test "she has a card unpinned before its garment goes underneath" {
  plan = with_pins(plan_of([job(:corset_on, :cleo, 0), job(:gloves_on, :ada, 2)]), Card.all)
  expect advice_in_turn(plan)[..5] == [
    :unpin_to_wear(:corset_on),
    :wear(:corset_on),
    :unpin_to_wear(:gloves_on),
    :wear(:gloves_on),
    :move(:ben),
  ]
}

test "she mends what's underneath and the sides before a pin that's misplaced" {
  plan = with_pins(plan_of([job(:gown_on, :ada, 0)]), [:gown_on])
  expect advice_in_turn(plan)[..5]
    == [:wear(:corset_on), :wear(:gloves_on), :move(:ben), :unpin(:gown_on), :take_off(:gown_on)]
}

test "a plan that wins is ready" { expect advise(solution(each(Night.all))) == :ready }

expect Night.all.map(night => choices_underneath(night).size) == [1, 3, 10]

test "her advice leads to a win from a random plan" (
  night: Night,
  is_solved: Bool,
  changes: List<Change>,
  pins: List<Card>,
) {
  plan = with_changes(if is_solved { solution(night) } else { Plan(night) }, changes)
  for start in [plan, with_pins(plan, pins), with_pins(plan, Card.all)] {
    expect not advice_in_turn(start)
      .any(advice => advice is :deal(dealt) and dealt.card == :breeches_off)
  }
}

test "she agrees with the model on every choice of sides and garments underneath" {
  plan = each(arrangements(each(choices_underneath(each(Night.all)))))
  advice = advise(plan)
  expect advice == model(plan) and advice.applied_to(plan) != plan
}

test "she agrees with the model on whom to move, whichever card of a solution is pinned" {
  solved = solution(:tech)
  plan = each(losing_arrangements(with_pins(solved, [each(solved.jobs).card])))
  expect advise(plan) is :move(_) and advise(plan) == model(plan)
}

test "she agrees with the model on whom to move, with random pins" (
  night: Night,
  sides: u8,
  pins: [(u8, Dresser); 3],
) {
  choices = losing_arrangements(solution(night))
  var plan = copy choices[sides % choices.size]
  for (choice, dresser) in pins {
    dealt = Job { ..plan.jobs[choice % plan.jobs.size], dresser }
    attempt(edit plan, :deal(dealt))
    plan = with_pins(plan, [dealt.card])
    expect advise(plan) is :move(_) and advise(plan) == model(plan)
  }
}

// A random setup nearly always loses, so this starts from one that wins.
test "she agrees with the model on a random board" (
  night: Night,
  sides: u8,
  kept: List<Card>,
  changes: [Job; 2],
  pins: List<Card>,
) {
  solved = solution(night)
  choices = arrangements(solved.cleared()).filter(setup => model_for_setup(setup) is none)
  var plan = copy choices[sides % choices.size]
  for dealt in solved.jobs.filter(dealt => kept.has(dealt.card)) { plan.deal(dealt) }
  expect advise(plan) == model(plan)
  for dealt in changes {
    attempt(edit plan, :deal(dealt))
    expect advise(plan) == model(plan)
    for pinned in [with_pins(plan, pins), with_pins(plan, pins + [dealt.card])] {
      expect advise(pinned) == model(pinned)
    }
  }
}

// Follows her advice as far as the first deal, and checks each reason that she gives to unpin.
fn expect_true_reasons_to_unpin(take plan: Plan) {
  loop {
    advice = advise(plan)
    if advice is :deal(_) | :ready { return }
    said = report.advice(plan, advice)
    if said.contains("Unpin") and advice.card() is some(card) {
      expect said.lines()[1]
        == if winning_underneath(plan.night).has(card.garment) {
          "No plan wins without the {card.garment.title} underneath, so this card has to leave the board."
        } else {
          "While it and any pinned cards before it stay where they are, no way of dealing the rest makes a bride in 8 seconds without a conflict."
        }
    }

    plan = advice.applied_to(plan)
  }
}

test "whichever card is pinned, her reason to unpin it is the true one" {
  night = each(Night.all)
  card = each(night.cards())
  expect_true_reasons_to_unpin(with_pins(plan_of([job(card, :ada, 8)], night), [card]))
}

test "her reasons to unpin are the true ones on a random plan" (
  night: Night,
  changes: List<Change>,
) {
  plan = with_changes(Plan(night), changes)
  expect_true_reasons_to_unpin(with_pins(plan, Card.all))
}
