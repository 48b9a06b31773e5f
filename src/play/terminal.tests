// Terminals of any size, and what the game does while one is too small.
import ../nights { Night }
import ./player { Player }

test "a screen of any size can be drawn" (columns: u8, rows: u8) {
  var player = Player()
  player.session.resize((Int(columns), Int(rows)))
  expect player.press().contains("Ada") == (columns >= 80 and rows >= 24)
}

test "whatever keys are pressed, everything fits on the screen" (night: Night, choices: List<u8>) {
  var player = Player(night)
  player.solve()
  for choice in choices {
    events = player.session.active_events()
    player.session.send_event(events[choice % events.size])
    expect not player.wait(1).contains("…")
    if player.session.has_quit() { return }
  }
}

test "z takes no card off a board that's too big for the terminal" {
  var player = Player()
  _ = player.press("a\r")
  player.session.resize((79, 24))
  expect player.press("z").contains("Please make the terminal")
  player.session.resize((80, 24))
  expect player.press().contains("✓a")
}

test "the game is as it was left, whatever happens while the terminal is too small" (
  seen: [u8; 6],
  unseen: [u8; 3],
  is_narrow: Bool,
) {
  var player = Player(:dress)
  _ = player.press("a\rb\r")
  for choice in seen {
    events = player.events_but_quit()
    player.session.send_event(events[choice % events.size])
    _ = player.press()
  }

  (screen, plan, events) = (player.press(), copy player.app.plan(), player.events_but_quit())
  player.session.resize(if is_narrow { (79, 24) } else { (80, 23) })
  for choice in unseen { player.session.send_event(events[choice % events.size]) }
  expect player.press().contains("Please make the terminal")
  _ = player.wait(2)
  player.session.resize((80, 24))
  expect player.press() == screen and player.app.plan() == plan
}

test "a rehearsal pauses while the terminal is too small, and then plays on" {
  var player = Player()
  _ = player.press(" ")
  player.session.resize((79, 24))
  _ = player.press()
  _ = player.wait(10)
  player.session.resize((80, 24))
  expect player.press().contains("Leaving the stage")
  expect player.wait(1).contains("After 1s")
}
