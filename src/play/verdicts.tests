// The verdict on a plan that has no conflict and still loses. report.tests has more of the wording.
import ../samples { job }
import ./player { Player }
import ./screens { verdict_shown }

// This tech run takes 12 seconds, and lacks only the veil.
fn Player.deal_slowly(edit self) {
  for dealt in [
    job(:unstrap_helmet, :ada, 0),
    job(:helmet_off, :ben, 1),
    job(:unbuckle_belt, :ada, 5),
    job(:belt_off, :ada, 6),
    job(:unbutton_coat, :ada, 7),
    job(:coat_off, :cleo, 8),
    job(:gown_on, :cleo, 9),
    job(:zip_gown, :cleo, 11),
  ] {
    @deal(dealt)
  }
}

test "a slow plan that lacks a card is told what's wrong once every job has ended" {
  var player = Player()
  player.deal_slowly()
  entrance = player.press(" \r")
  expect verdict_shown(entrance) == "NOT A BRIDE YET. No conflicts, but even after 12s: no veil."
  expect entrance.contains("THE ENTRANCE") and entrance.contains("coat (undone)")
  expect verdict_shown(player.press(" oxpx "))
    == "NOT A BRIDE YET. No conflicts, but even after 9s: no gown, no veil."
}

test "the breeches are left out of NOT A BRIDE YET, but not out of LATE" {
  var player = Player()
  expect verdict_shown(player.press(" "))
    == "NOT A BRIDE YET. No conflicts, but at the entrance: no gown, coat showing, sword belt showing, and 2 more."

  _ = player.press(" ")
  player.deal_slowly()
  player.deal(job(:veil_on, :ada, 11))
  expect verdict_shown(player.press(" "))
    == "LATE by 4s. The change takes 12s. At the entrance: breeches showing, no gown, coat showing, and 1 more."
}
