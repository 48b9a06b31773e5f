// Watching a rehearsal: starting it, stepping through its seconds and leaving it.
import ../nights { Night }
import ../plan { Plan, cue }
import ../rehearsal { Rehearsal }
import ../samples { job }
import ./player { Player, left, right }
import ./screens { garments_listed, verdict_shown }

test "nothing runs until it's asked for, and a rehearsal leaves the plan alone" {
  var player = Player()
  _ = player.press("b\r")
  planned = copy player.app.plan()
  expect not player.wait(100).contains("CONFLICT") and player.app.playback is none

  expect player.press(" ").contains("CONFLICT in second 1")
  _ = player.press("axw1z\r{left}")
  expect player.press(" ").contains("Soldier off") and player.app.plan() == planned
}

test "a rehearsal plays up to the entrance, and can be stepped through" {
  var player = Player()
  player.solve()
  expect player.press(" ").contains("Leaving the stage")
  after_one = player.wait(1)
  expect after_one.contains("After 1s") and after_one.contains("helmet (undone)")
  entrance = player.wait(20)
  expect entrance.contains("THE ENTRANCE") and entrance.contains("breeches (covered)")
  expect player.press(right) == entrance
  under_gown = player.press(left.repeat(2))
  expect under_gown.contains("gown (undone)") and under_gown.contains(`\ │o o│ /`)
  expect player.wait(5).contains("After 6s")
  expect player.press("\r") == entrance
}

test "the entrance has the board, the verdict, the outfit and the whole chain" {
  var player = Player()
  player.solve()
  player.deal(job(:zip_gown, :cleo, 8))
  expect player.press(" \r") == """
    EIGHT SECONDS IN THE WINGS     Tab:  Tech run   Dress rehearsal   Opening night
    second  1     2     3     4     5     6     7     8     ┃9    10    11    12
    Ada   L astrapcbucklfbuttn·     o+gown      t+veil·     ┃     ·     ·     ·
    front R ·     c     f     ·     o           t     ·     ┃     ·     ·     ·
    Ben   L ·     ·     d-belt·     ·     ·     ·     ·     ┃     ·     ·     ·
    left  R ·     ·     ·     ·     ·     ·     ·     ·     ┃     ·     ·     ·
    Cleo  L ·     b-helm·     g-coat·     ·     ·     ·     pzip  ·     ·     ·
    back  R ·     ·     ·     g     ·     ·     ·     ·     ┃     ·     ·     ·
    LATE by 1s. The change takes 9s. At the entrance: gown undone.

    ── THE ENTRANCE                    ── The chain that makes it 9s
       ░░^^^░░    veil                     1 a unstrap helmet
      ░ ╭───╮ ░   gown (undone)            2 c unbuckle belt    waits: Ada's hand
      ░ │o o│ ░   breeches (covered)       3 d sword belt off   waits: fastener
      ░░╰─┬─╯░░                            4 g coat off         waits: layers
        ╭─┴─╮                            5-6 o gown on          waits: layers
       /│   │\\                             9 p zip gown         could be 2s sooner
      / ▝███▘ \\
     o ▟█████▙ o
      ▟███████▙
     ▟█████████▙
        ╯   ╰

    ←→ step through the seconds  Enter entrance  Space back to the plan  q quit
    """
}

test "each second lists all that's worn, and nothing else" {
  var player = Player(each(Night.all))
  player.solve()
  rehearsal = Rehearsal(player.app.plan())
  for seconds in 0..=cue {
    screen = player.press(if seconds == 0 { " " } else { right })
    expect garments_listed(screen)
      == rehearsal.outfit_after(seconds).worn.reversed().map(garment => "{garment.title}")
  }
}

test "a late change can be followed past the entrance" {
  var player = Player()
  player.solve()
  player.deal(job(:veil_on, :ada, 9))
  screen = player.press(" \r{right.repeat(5)}")
  expect screen.contains("After 10s") and garments_listed(screen) == ["veil", "gown", "breeches"]
}

test "a rehearsal runs to its last job and outlasts the help page, and Tab closes both" {
  var player = Player()
  expect verdict_shown(player.press("a{right.repeat(11)}\r \r"))
    == "NOT A BRIDE YET. No conflicts, but even after 12s: no gown, coat showing, sword belt showing, and 2 more."
  end = player.press(right.repeat(6))
  expect end.contains("After 12s") and end.contains("helmet (undone)")
  expect player.press("? ") == end
  expect player.press("?\t").contains("Soldier off") and player.app.plan() == Plan(:dress)
  expect player.press("\t\t").contains("Soldier off") and player.app.night == :tech
  expect player.app.plan().jobs == [job(:unstrap_helmet, :ada, 11)]
}

test "the board marks the second that has just been played" {
  var player = Player()
  headings = player.frame_after(" {right.repeat(3)}").runs()[1]
  expect headings.filter(run => run.style.reverse).map(run => run.text) == ["3     "]
}

test "the dressers are stuck from the second of the conflict, and not before" {
  var player = Player()
  player.deal(job(:unstrap_helmet, :ada, 0))
  player.deal(job(:helmet_off, :cleo, 1))
  player.deal(job(:belt_off, :ben, 1))
  before = player.press(" {left}{right}")
  expect before.contains("After 1s") and not before.contains("stuck")
  stuck = player.press(right)
  expect stuck.contains("After 2s (dressers stuck)") and stuck.contains("helmet (undone)")
  expect stuck.contains(`/ ▓▓:▓▓ \`)  // The arms never went up for the belt.
}

test "after a clash, the card that's later in the deck is selected" {
  var player = Player()
  _ = player.press("c\ra{left}  ")
  expect player.app.selected == :unbuckle_belt
}
