// Being asked whether to quit, as the player meets it.
import ./player { Player }

const question = "Quit? Press Y or N."
const escape = "\x1b"
const home = "\x1b[H"
const right = "\x1b[C"

test "an arrow whose bytes come apart only asks whether to quit" {
  var player = Player.in_game()
  player.wait(2)
  player.press(escape)
  player.spend(80ms)
  player.press("[A")
  expect not player.session.has_quit() and player.sees(question)

  player.spend(2s)
  expect player.sees("Tick 2 ") and player.sees("Stamps 2") and player.sees("In the post 0/6")
  player.press("n")
  expect player.sees("Tick 2 ") and not player.sees(question)
  player.wait(1)
  expect player.sees("Tick 3 ")

  player.press(escape)
  player.press("y")
  expect player.session.has_quit()
}

test "Enter and a second Esc leave the question, and N returns to the same replay" {
  var player = Player.in_game()
  player.wait_for("Replay")
  player.press("{home}{right.repeat(3)}")
  before = player.screen
  for key in [escape, "\r", escape] {
    player.press(key)
    expect not player.session.has_quit() and player.sees(question)
  }

  player.press("N")
  expect player.screen == before and player.sees("Replay, paused") and player.sees("Tick 3 ")
}
