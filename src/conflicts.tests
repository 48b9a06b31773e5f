// Ada stands at the front, Ben on the left and Cleo at the back.
import ./samples { job, plan_of }

// Returns the second and the reason, if the earliest conflict is about one job.
fn obstacle_in(jobs: [Job]) -> (Int, Obstacle)? {
  Conflict { second, cause: :obstacle(_, found) } =
    try earliest_conflict(plan_of(jobs)) else return none
  (second, found)
}

// The same, if it's between two jobs.
fn clash_in(jobs: [Job]) -> (Int, Clash)? {
  Conflict { second, cause: :clash(_, _, found) } =
    try earliest_conflict(plan_of(jobs)) else return none
  (second, found)
}

fn passes(jobs: [Job]) -> Bool { earliest_conflict(plan_of(jobs)) is none }

expect passes([])

test "a garment can't come off while another covers it" {
  expect obstacle_in([
    job(:gauntlets_off, :ada, 0),
    job(:unbutton_coat, :ada, 1),
    job(:coat_off, :cleo, 2),
  ]) == (2, :covered_by(:belt))
}

test "a garment can't go on under another, even one that's coming off in that second" {
  expect obstacle_in([job(:left_boot_off, :ben, 3), job(:left_slipper_on, :ada, 3)])
    == (3, :covered_by(:left_boot))
  expect passes([job(:left_boot_off, :ben, 3), job(:left_slipper_on, :ada, 4)])
}

test "the breeches come off only over bare feet" {
  down_to_one_boot: List<Job> = [
    job(:gauntlets_off, :ada, 0),
    job(:left_boot_off, :ben, 0),
    job(:unbuckle_belt, :ada, 1),
    job(:belt_off, :ben, 2),
    job(:unbutton_coat, :ada, 2),
    job(:coat_off, :cleo, 3),
  ]
  (boot, breeches) = (job(:right_boot_off, :ada, 4), job(:breeches_off, :ada, 6))
  expect obstacle_in(down_to_one_boot + [breeches]) == (6, :covered_by(:right_boot))
  expect passes(down_to_one_boot + [boot, breeches])
  expect obstacle_in(down_to_one_boot + [boot, job(:left_slipper_on, :ben, 5), breeches])
    == (6, :covered_by(:left_slipper))
}

test "a fastener has to be dealt with in its turn" {
  expect obstacle_in([job(:helmet_off, :cleo, 0)]) == (0, :waits_for(:unstrap_helmet))
  expect passes([job(:unstrap_helmet, :ada, 0), job(:helmet_off, :cleo, 1)])
}

test "a dresser reaches the next side with one hand, and the far side not at all" {
  expect passes([job(:unstrap_helmet, :ben, 0)])
  expect obstacle_in([job(:unbutton_coat, :ben, 0)]) == (0, :needs_both_hands)
  expect obstacle_in([job(:unstrap_helmet, :cleo, 0)]) == (0, :far_side)
}

test "each hand does one job" {
  expect passes([job(:unstrap_helmet, :ada, 0, :left), job(:gauntlets_off, :ada, 0, :right)])
  expect clash_in([job(:unstrap_helmet, :ada, 0), job(:gauntlets_off, :ada, 0)])
    == (0, :same_hand(:left))
  expect clash_in([job(:unbutton_coat, :ada, 0, :left), job(:gauntlets_off, :ada, 0, :right)])
    == (0, :same_hand(:right))
}

test "the actor can't lift both feet" {
  expect clash_in([job(:left_boot_off, :ben, 5), job(:right_boot_off, :cleo, 5)])
    == (5, :same_part(:legs))
}

test "the actor's arms can't be up and down" {
  expect clash_in([
    job(:unbuckle_belt, :ada, 0),
    job(:belt_off, :ben, 1),
    job(:gauntlets_off, :ada, 1),
  ]) == (1, :opposite_poses)
}

test "two dressers can't work on one side" {
  expect clash_in([job(:unbutton_coat, :ada, 0), job(:unstrap_helmet, :ben, 0)])
    == (0, :tangled_arms(:front))
}

test "a job can meet a conflict halfway through" {
  helmet = [job(:unstrap_helmet, :ada, 0), job(:helmet_off, :cleo, 1), job(:wig_on, :ben, 2)]
  expect clash_in(helmet[..] + [job(:left_boot_off, :ada, 3)]) == (3, :tangled_arms(:left))
}

test "the earliest conflict is the one reported, whichever was dealt first" {
  late = job(:helmet_off, :cleo, 11)
  early = job(:belt_off, :ben, 4)
  expect obstacle_in(each([late, early], [early, late])) == (4, :waits_for(:unbuckle_belt))
}

test "of several garments in the way, the outermost is named" {
  expect obstacle_in([job(:gown_on, :ada, 0)]) == (0, :covered_by(:helmet))
}

test "in one second, an obstacle comes before a clash, and then the deck's order decides" {
  (strap, gauntlets) = (job(:unstrap_helmet, :ada, 0), job(:gauntlets_off, :ada, 0))
  boots = [job(:right_boot_off, :cleo, 0), job(:left_boot_off, :ben, 0)]
  expect earliest_conflict(plan_of(boots[..] + [gauntlets, strap]))?.cause
    == :clash(strap, gauntlets, :same_hand(:left))
  expect obstacle_in([strap, gauntlets, job(:veil_on, :ben, 0), job(:pearls_on, :cleo, 0)])
    == (0, :covered_by(:coat))
}
