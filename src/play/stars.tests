// Which star a win earns, and that it stays.
import ../nights { Night }
import ./player { Player, escape }

test "a star stays when the plan stops winning" {
  var player = Player()
  player.solve()
  screen = player.press("  tx ")
  expect screen.contains("NOT A BRIDE YET") and screen.contains("★Tech run")
}

test "a win that she dealt earns a hollow star, but only by a rehearsal" {
  var player = Player()
  expect player.press("{"v\r".repeat(9)}v").contains("Tab:  Tech run")
  screen = player.press(" ")
  expect screen.contains("ON CUE!") and screen.contains("☆Tech run")
}

test "hearing \"ready\" costs nothing, a full star stays, and advice counts though it's not taken" {
  var player = Player(), helped = Player()
  _ = helped.press("v\r".repeat(9))
  for dealt in helped.app.plan().jobs { player.deal(dealt) }
  expect player.press("v").contains("You're ready")
  expect player.press(" ").contains("★Tech run")
  again = player.press(" txv\r ")
  expect again.contains("ON CUE!") and again.contains("★Tech run")

  expect player.press("\tv").contains("Wear the corset underneath.")
  _ = player.press(escape)
  player.solve()
  expect player.press(" ").contains("★Tech run  ☆Dress rehearsal   Opening night")
}

test "undo and Tab don't erase her help, and other nights aren't affected" {
  var player = Player()
  _ = player.press("v\rz")
  for _ in Night.all {
    _ = player.press("\t")
    player.solve()
    _ = player.press("v ")
  }

  expect player.press().contains("☆Tech run  ★Dress rehearsal  ★Opening night")
}
