import ./samples { Change, job, plan_of, with_changes, with_pins }

test "dealing a card again moves it, and leaves the others alone" {
  var plan = plan_of([job(:gown_on, :ada, 0), job(:coat_off, :cleo, 3), job(:gown_on, :ben, 4)])
  expect plan.jobs == [job(:coat_off, :cleo, 3), job(:gown_on, :ben, 4)]
  expect plan.total_time() == 6

  plan.take_back(:gown_on)
  expect plan.job_for(:gown_on) is none and plan.total_time() == 4
}

test "a card has to be in tonight's deck, and fit on the board" {
  var plan = Plan(:tech)
  expect plan.deal(job(:wig_on, :ada, 0)) fails :not_tonight
  expect plan.deal(job(:gown_on, :ada, 11)) fails :off_the_board
  plan.deal(job(:gown_on, :ada, 10))
  expect plan.total_time() == board_seconds
}

test "a dresser swaps with whoever is at the next side" {
  var plan = Plan(:tech)
  plan.move_dresser(:ben)
  expect Dresser.all.map(dresser => plan.station(dresser)) == [:front, :back, :left]
  plan.move_dresser(:ben)
  expect Dresser.all.map(dresser => plan.station(dresser)) == [:front, :right, :left]
}

test "only so much fits underneath" {
  var plan = Plan(:opening)
  expect plan.toggle_underneath(:gown) fails :would_show
  plan.toggle_underneath(:corset)
  expect plan.toggle_underneath(:wig) fails :too_bulky
  plan.toggle_underneath(:pearls)
  plan.toggle_underneath(:corset)
  plan.toggle_underneath(:wig)
  expect plan.underneath == [:pearls, :wig] and plan.bulk() == 3
}

test "a garment that's worn underneath has no card on the board" {
  var plan = plan_of([job(:corset_on, :cleo, 0)])
  plan.toggle_underneath(:corset)
  expect plan.jobs.is_empty()
  expect plan.deal(job(:corset_on, :cleo, 0)) fails :already_worn
}

test "no changes put a stray card on the board" (night: Night, changes: List<Change>) {
  plan = with_changes(Plan(night), changes)
  expect plan.underneath.all(garment => night.includes(garment) and garment.bulk is not none)
  for dealt in plan.jobs {
    expect night.cards().has(dealt.card) and not plan.underneath.has(dealt.card.garment)
    expect dealt.end() <= board_seconds
  }
}

test "only a card that's on the board can be pinned, and pinning it again unpins it" {
  dealt = plan_of([job(:gown_on, :ada, 4), job(:veil_on, :ada, 6)])
  var plan = copy dealt
  expect plan.toggle_pin(:zip_gown) fails :nothing_to_pin
  plan.toggle_pin(:gown_on)
  expect Card.all.filter(card => plan.is_pinned(card)) == [:gown_on] and plan.jobs == dealt.jobs
  plan.toggle_pin(:gown_on)
  expect plan == dealt
}

test "a pinned card can't be moved, taken back or worn underneath, but its dresser can move" {
  pinned = with_pins(plan_of([job(:pearls_on, :cleo, 6)]), [:pearls_on])
  var plan = copy pinned
  expect plan.deal(job(:pearls_on, :ada, 0)) fails :pinned(:pearls_on)
  expect plan.take_back(:pearls_on) fails :pinned(:pearls_on)
  expect plan.toggle_underneath(:pearls) fails :pinned(:pearls_on)
  expect plan == pinned

  plan.toggle_underneath(:corset)
  plan.move_dresser(:cleo)
  expect plan.jobs == pinned.jobs and plan.is_pinned(:pearls_on)
}
