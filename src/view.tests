import ./keyboard { down, end, escape, left, right, up }
import ./player { Player }

test "the title screen fits the smallest terminal, and waits for Enter" {
  var player = Player.at_title((80, 22))
  player.wait(30)
  expect player.sees("A letter takes 4 ticks") and player.sees("stamp to collect. Enter begin")
  expect player.sees("the postbag holds 6 ordinary letters")
  player.press("\r")
  expect player.sees("Tick 0")
}

test "a stamp shows under an enemy, in play and in the replay, and comes with his capture" {
  (size, both) = each(((80, 22), "♝ ▣"), ((96, 30), "▟▚▖ ▣"))
  var player = Player.at_title(size, seed: 122)
  player.press("\r")
  player.wait(3)
  expect not player.sees(both)
  player.wait(1)
  expect player.sees(both)
  player.press("xxx")
  player.wait(4)
  expect player.sees("The king captures a bishop!") and player.sees("Stamps 3")

  player.wait_for("Replay")
  player.press(down)
  expect player.sees("Tick 4 ") and player.sees(both)
}

type Input = key(u8) | wait(u8) | resize(u8, u8)

const some_keys = [
  "w",
  "A",
  "c",
  "X",
  " ",
  "p",
  "\r",
  up,
  down,
  right,
  left,
  end,
  "l",
  "t",
  "b",
  "n",
]

test "whatever is pressed, at whatever size, Esc and Y quit" (inputs: [Input; 12], is_over: Bool) {
  var player = Player.in_game()
  if is_over { player.wait_for("Replay") }
  for input in inputs {
    match input {
      :key(choice) => player.press(some_keys[choice % some_keys.size])
      :wait(ticks) => player.wait(ticks % 6)
      :resize(columns, rows) => player.session.resize((Int(columns / 2), Int(rows / 4)))
    }
  }

  player.press(escape)
  expect not player.session.has_quit()
  player.press("y")
  expect player.session.has_quit()
}
