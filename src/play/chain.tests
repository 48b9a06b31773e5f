// How a rehearsal shows the chain, and what it says could be sooner.
import ../nights { Night }
import ../plan { Job, Second }
import ../rehearsal { Rehearsal }
import ../samples { job }
import ./player { Player }
import ./screens { jobs_moved_sooner }

test "the board marks the chain's cards, and a conflict's" {
  var player = Player()
  player.solve()
  _ = player.press(" ")
  expect player.cards_in(:yellow) == ["strap", "buckl", "+gown", "-belt", "-coat", "zip"]
  expect player.cards_in(:magenta).is_empty()

  _ = player.press(" ")
  player.deal(job(:unstrap_helmet, :ben, 1))
  player.deal(job(:helmet_off, :cleo, 2))
  _ = player.press(" ")
  expect player.cards_in(:magenta) == ["buckl", "strap"]
}

test "the longest chain fits on the screen" {
  var player = Player(:opening)
  for second, card in Night.opening.cards().filter(card => card.seconds == 1).first_items(12) {
    player.deal(job(card, :ada, second))
  }

  screen = player.press(" ")
  expect screen.contains("1 a unstrap helmet") and screen.contains("12 s right slipper on")
  expect not screen.contains("…")
}

test "a late plan is told which card to move, and how far" {
  var player = Player()
  player.solve()
  player.deal(job(:zip_gown, :cleo, 11))
  screen = player.press(" ")
  expect jobs_moved_sooner(screen, player.app.plan()) == [job(:zip_gown, :cleo, 6)]
}

test "a zip that has no gown isn't told to go sooner" {
  var player = Player()
  player.solve()
  screen = player.press("txox ")
  expect screen.contains(`"zip gown" can't start until "gown on" is done`)
  expect screen.contains("7 p zip gown") and not screen.contains("sooner")
}

test "a wig that's too early for the helmet isn't told to go sooner" {
  var player = Player(:opening)
  player.deal(job(:unstrap_helmet, :ada, 0))
  player.deal(job(:helmet_off, :cleo, 2))
  player.deal(job(:wig_on, :ben, 2))
  screen = player.press(" ")
  expect screen.contains(`"wig on" can't be done with the helmet in the way`)
  expect screen.contains("3-4 n wig on           after a gap of 1s")
    and not screen.contains("sooner")
}

test "a card that's moved as the chain suggests meets no conflict" (
  night: Night,
  moves: [(u8, Second); 2],
) {
  var player = Player(night)
  player.solve()
  for (choice, start) in moves {
    jobs = player.app.plan().jobs
    player.deal(Job { ..jobs[choice % jobs.size], start })
    screen = player.press(" ")
    for sooner in jobs_moved_sooner(screen, player.app.plan()) {
      var followed = copy player.app.plan()
      followed.deal(sooner)
      expect Rehearsal(followed).conflict is none
    }

    _ = player.press(" ")
  }
}
