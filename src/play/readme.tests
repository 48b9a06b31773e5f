// The example in README.md. If this has to change, so does that.
import ../app { App }
import ../samples { job }
import ./player { Player, down, left, right, up }
import ./screens { verdict_shown }

test "the keys in \"A first win\" meet a conflict, mend it, and win the tech run" {
  var player = Player.of(App(:tech))
  expect verdict_shown(player.press("\rb\r "))
    == `CONFLICT in second 1: "helmet off" is at the actor's back, which Ada can't reach from the front.`
  expect verdict_shown(player.press(" b{down}{down}{right}\ra{up}{up}{left}{left}\r "))
    == "NOT A BRIDE YET. No conflicts, but at the entrance: no gown, coat showing, sword belt showing, and 1 more."

  won = player.press(" c\rd\rf\rg{down}{down}\ro\rp\rt{up}{left}\r ")
  expect player.app.plan().jobs == [
    job(:unstrap_helmet, :ada, 0),
    job(:helmet_off, :ben, 1),
    job(:unbuckle_belt, :ada, 1),
    job(:belt_off, :ada, 2),
    job(:unbutton_coat, :ada, 3),
    job(:coat_off, :cleo, 4),
    job(:gown_on, :cleo, 5),
    job(:zip_gown, :cleo, 7),
    job(:veil_on, :ben, 7),
  ]
  expect verdict_shown(won)
    == "ON CUE! The bride is ready in 8s, and walks on to a gasp from the house."
  expect won.contains("★Tech run")
}
