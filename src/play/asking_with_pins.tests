// Her advice on a plan that has pins.
import ../plan { Dresser }
import ../samples { around_the_gown, job }
import ./player { Player, down, right }
import ./screens { advice_shown }

test "her advice works round a pin, and pins nothing" {
  var player = Player()
  gown = job(:gown_on, :ada, 4)
  player.deal(job(:unstrap_helmet, :ada, 3))
  player.deal(gown)
  expect player.press("v").contains(`Take "gown on" off the board.`)
  expect advice_shown(player.press(".v")) == """
    Wardrobe mistress: Take "unstrap helmet" off the board. It's marked ✗.
    While it, any cards before it and the pinned cards stay where they are, no way
    of dealing the rest makes a bride in 8 seconds without a conflict.
    """

  screen = player.press("\r{"v\r".repeat(8)}")
  expect Set.of(player.app.plan().jobs) == Set.of(around_the_gown() + [gown])
  expect screen.contains("#o gown on") and screen.count("#") == 1
  won = player.press(" ")
  expect won.contains("ON CUE! The bride is ready in 7s") and won.contains("☆Tech run")
}

test "she moves the dresser whose move keeps my pin" {
  var player = Player()
  _ = player.press("2231")
  expect Dresser.all.map(dresser => player.app.plan().station(dresser)) == [:left, :right, :back]
  expect player.press("b{right}.v").contains("Move Ben to the front.")

  _ = player.press("\r")
  for dealt in [
    job(:unstrap_helmet, :ada, 0),
    job(:unbuckle_belt, :ben, 1),
    job(:belt_off, :ada, 2),
    job(:unbutton_coat, :ben, 2),
    job(:coat_off, :cleo, 3),
    job(:gown_on, :ada, 4),
    job(:zip_gown, :ada, 6),
    job(:veil_on, :ben, 6),
  ] {
    _ = player.press("v")
    expect player.app.mode == :advised(:deal(dealt))
    expect player.press("\r").contains("#b helmet off")
  }

  expect player.press(" ").contains("ON CUE! The bride is ready in 7s")
}

test "with no pin to keep, or no move that keeps them all, she moves the first dresser who'll do" {
  var player = Player()
  expect player.press("2231b{right}v").contains("Move Ada to the front.")
  _ = player.press(".")
  player.deal(job(:zip_gown, :ben, 7))
  expect player.press(".v").contains("Move Ada to the front.")
  expect player.press("\rv").contains(`Unpin "helmet off".`)
}

test "she sees to the corset first, and whom she then moves depends on my pin" {
  var player = Player()
  _ = player.press("\t1312")
  expect Dresser.all.map(dresser => player.app.plan().station(dresser)) == [:back, :left, :right]
  expect player.press("b{down}{down}{right}.").contains("#b helmet off")
  expect player.app.plan().jobs == [job(:helmet_off, :ben, 1)]
  expect player.press("v").contains("Wear the corset underneath.")
  expect player.press("\rv").contains("Move Cleo to the front.")
  expect player.press("b.v").contains("Move Ben to the front.")
}

test "advice to unpin leaves the card on the board, and one z pins it again" {
  var player = Player()
  pinned = player.press("b.")
  expect advice_shown(player.press("v")) == """
    Wardrobe mistress: Unpin "helmet off".
    While it and any pinned cards before it stay where they are, no way of dealing
    the rest makes a bride in 8 seconds without a conflict.
    """

  expect player.press("\r").contains("✓b helmet off")
  expect player.press("z") == pinned and player.app.helped.has(:tech)
}

test "a card whose garment has to go underneath is unpinned for that reason" {
  var player = Player()
  expect advice_shown(player.press("\tk.v")) == """
    Wardrobe mistress: Unpin "corset on".
    No plan wins without the corset underneath, so this card has to leave the board.
    """

  expect player.press("\r").contains("✓k corset on") and player.app.plan().underneath.is_empty()

  expect player.press("\tm.v").contains("Wear the corset underneath.")
  expect advice_shown(player.press("\rv")) == """
    Wardrobe mistress: Unpin "gloves on".
    No plan wins without the gloves underneath, so this card has to leave the board.
    """
}

test "a garment that only could go underneath is unpinned for its place" {
  var player = Player()
  expect advice_shown(player.press("\tkwl.v")) == """
    Wardrobe mistress: Unpin "pearls on".
    While it and any pinned cards before it stay where they are, no way of dealing
    the rest makes a bride in 8 seconds without a conflict.
    """
}
