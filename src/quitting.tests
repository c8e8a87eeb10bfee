// Being asked whether to quit, as the player meets it.
import random
import ./keyboard { escape, home, right }
import ./player { Player }
import ./scenes { Scene }

const question = "Quit? Press Y or N."

test "an arrow whose bytes come apart only asks whether to quit" {
  var player = Player.in_game()
  player.wait(2)
  player.press(escape)
  player.spend(80ms)
  player.press("[A")
  expect not player.session.has_quit() and player.sees(question)

  player.spend(2s)
  expect player.sees("Tick 2 ") and player.sees("Stamps 2") and player.sees("In the post 0/6")
  player.press("n")
  expect player.sees("Tick 2 ") and not player.sees(question)
  player.wait(1)
  expect player.sees("Tick 3 ")

  player.press(escape)
  player.press("y")
  expect player.session.has_quit()
}

test "Enter and a second Esc leave the question, and N returns to the same replay" {
  var player = Player.in_game()
  player.wait_for("Replay")
  player.press("{home}{right.repeat(3)}")
  before = player.screen
  for key in [escape, "\r", escape] {
    player.press(key)
    expect not player.session.has_quit() and player.sees(question)
  }

  player.press("N")
  expect player.screen == before and player.sees("Replay, paused") and player.sees("Tick 3 ")
}

const scenes_that_ask = Scene.all.filter(scene => scene is not :title)
const other_keys = ["w", "A", " ", "p", "l", "t", "b", "\r", home, right, escape]

test "wherever I'm asked, and whatever I press meanwhile, N leaves it as if I never was" (
  seed: Int,
) {
  set_time_limit(120s)
  var rng = random.stream(seed, 1)
  for scene in scenes_that_ask {
    var asked = scene.player(), unasked = scene.player()
    for _ in 0..8 {
      asked.press(escape)
      before = asked.screen
      for _ in 0..rng.below(4) {
        asked.press(other_keys[rng.below(other_keys.size)])
        asked.spend(rng.below(4000) * 1ms)
      }

      expect asked.screen == before and asked.sees(question) and not asked.sees("…")
      asked.press(["n", "N"][rng.below(2)])
      expect asked.screen == unasked.screen and not asked.session.has_quit()

      // If any part of a tick were lost or gained, they would soon be out of step.
      for _ in 0..4 {
        time = rng.below(250) * 1ms
        asked.spend(time)
        unasked.spend(time)
        expect asked.screen == unasked.screen
      }
    }
  }
}

test "wherever I'm asked, and at any size, just Y quits" {
  var player = each(scenes_that_ask).player()
  player.resize(each((80, 22), (40, 10)))
  player.press("yY")
  player.press(escape)
  for key in other_keys { player.press(key) }
  expect player.sees(question) and not player.session.has_quit()
  player.press(each("y", "Y"))
  expect player.session.has_quit()
}

test "the question outlasts a small terminal, where P does nothing while it's up" {
  var player = Player.in_game()
  player.spend(300ms)
  player.press(escape)
  player.resize((40, 10))
  player.press("p")
  player.resize((80, 24))
  player.spend(2s)
  expect player.sees(question)
  player.press("n")
  for (time, tick) in [(199ms, 0), (1ms, 1)] {
    player.spend(time)
    expect player.sees("Tick {tick} ")
  }
}

test "on the title screen, Esc quits at once" {
  var player = Player.at_title(each((80, 22), (40, 10)))
  player.press(escape)
  expect player.session.has_quit()
}
