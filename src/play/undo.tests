// Undo, and the work that each night keeps while Tab goes to another.
import ../plan { Plan }
import ../samples { job }
import ./player { Player, right }

test "z undoes each change, and skips those that changed nothing" {
  var player = Player(:dress)
  _ = player.press("k\r")
  dealt = copy player.app.plan()
  _ = player.press("k\r1kwowaxzz")
  expect player.app.plan() == dealt
  _ = player.press("zz")
  expect player.app.plan() == Plan(:dress)
}

test "Tab goes around the nights, and each keeps its plan, its undo and its star" {
  var player = Player()
  player.solve()
  solved = copy player.app.plan()
  expect not player.press().contains("★")
  expect player.press(" \t").contains("★Tech run") and player.app.plan() == Plan(:dress)

  expect not player.press("k\r \tz").contains("★Dress") and player.app.plan() == Plan(:opening)
  _ = player.press("u\t")
  expect player.app.plan() == solved
  _ = player.press("\t")
  expect player.app.plan().jobs.size == 1
  _ = player.press("z")
  expect player.app.plan() == Plan(:dress)
}

test "the next card appears after one that was undone, but Tab goes back to the start" {
  var player = Player()
  _ = player.press("a{right.repeat(3)}\rzb")
  expect player.app.mode == :holding(job(:helmet_off, :ada, 4))
  _ = player.press("\r\t\t\t")
  expect player.app.selected == :unstrap_helmet
  _ = player.press("d")
  expect player.app.mode == :holding(job(:belt_off, :ada, 0))
}
