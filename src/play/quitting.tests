// Quitting. main.tests checks that the terminal is put back.
import ./player { Player, escape }

test "q asks first if a plan would be lost, even another night's" {
  var player = Player()
  expect player.press("a\rq").contains("aren't saved") and not player.session.has_quit()
  expect not player.press(escape).contains("aren't saved")
  expect player.press("\tq").contains("aren't saved") and not player.session.has_quit()
  expect not player.press("n").contains("aren't saved") and player.app.mode is :choosing
  _ = player.press("qy")
  expect player.session.has_quit()
}

test "q works in a terminal that's too small, and still asks first" {
  var player = Player()
  _ = player.press("a\r")
  player.session.resize((40, 10))
  expect player.press("q").contains("aren't saved") and not player.session.has_quit()
  _ = player.press("y")
  expect player.session.has_quit()
}
