import ./nights { Night }
import ./samples { job, solution }

test "every night can be solved" {
  expect Rehearsal(solution(each(Night.all))).verdict() == :on_cue
}

test "the outfit changes as each job ends" {
  rehearsal = Rehearsal(solution(:tech))
  expect rehearsal.outfit_after(0) == Outfit { worn: [:breeches, :coat, :belt, :helmet], loose: [] }
  expect rehearsal.outfit_after(1).loose == [:helmet]
  expect rehearsal.outfit_after(3) == Outfit { worn: [:breeches, :coat], loose: [:coat] }
  expect rehearsal.outfit_after(5).worn == [:breeches]
  expect rehearsal.outfit_after(6) == Outfit { worn: [:breeches, :gown], loose: [:gown] }
  expect rehearsal.outfit_after(cue) == Outfit { worn: [:breeches, :gown, :veil], loose: [] }
}

test "what's worn underneath is on from the start" {
  expect Rehearsal(solution(:dress)).outfit_after(0).worn.has(:corset)
}

test "with an empty board, a soldier enters" {
  rehearsal = Rehearsal(Plan(:tech))
  expect rehearsal.verdict() == :unfinished
  expect rehearsal.flaws_after(cue) == [
    :showing(:breeches),
    :missing(:gown),
    :showing(:coat),
    :showing(:belt),
    :missing(:veil),
    :showing(:helmet),
  ]
}

test "no card of a solution can be left out" {
  var plan = solution(each(Night.all))
  plan.take_back(each(plan.jobs).card)
  expect Rehearsal(plan).verdict() is :unfinished | :stopped(_)
}

test "the eighth second is in time, and the ninth is late" {
  var plan = solution(:tech)
  plan.deal(job(:zip_gown, :cleo, 7))
  expect Rehearsal(plan).verdict() == :on_cue

  plan.deal(job(:zip_gown, :cleo, 8))
  expect Rehearsal(plan).verdict() == :late and Rehearsal(plan).flaws_after(cue) == [:undone(:gown)]
}

test "the dressers freeze at a conflict, and the actor enters as they were" {
  var plan = solution(:tech)
  plan.deal(job(:belt_off, :ben, 7))
  rehearsal = Rehearsal(plan)
  expect rehearsal.verdict() is :stopped(conflict) and conflict.second == 3
  expect rehearsal.outfit_after(cue).worn == [:breeches, :coat, :belt]
}

test "a conflict after the cue still spoils the plan" {
  var plan = solution(:tech)
  plan.deal(job(:breeches_off, :ben, 9))
  expect Rehearsal(plan).verdict() is :stopped(conflict) and conflict.second == 9
}
