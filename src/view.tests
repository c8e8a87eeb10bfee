import ./player { Player }

test "the title screen fits the smallest terminal, and waits for Enter" {
  var player = Player.at_title((80, 22))
  player.wait(30)
  expect player.sees("A letter takes 4 ticks") and player.sees("stamp to collect. Enter begin")
  player.press("\r")
  expect player.sees("Tick 0")
}

test "a pause stops the clock and the post" {
  var player = Player.in_game()
  player.press("pw")
  player.wait(5)
  expect player.sees("Paused") and player.sees("Tick 0") and not player.sees("#1")
  player.press("p")
  player.wait(1)
  expect player.sees("Tick 1")
}

test "the best time stays for the next game" {
  var player = Player.in_game()
  player.wait_for("Replay")
  player.press("\r")
  expect player.sees("Your best time is 0:09.")
}

type Input = key(u8) | wait(u8) | resize(u8, u8)

const some_keys = [
  "w", "A", "c", "X", " ", "p", "\r", "\x1b[A", "\x1b[B", "\x1b[C", "\x1b[D", "\x1b[F",
]

test "whatever is pressed, at whatever size, Esc still quits" (inputs: [Input; 12], is_over: Bool) {
  var player = Player.in_game()
  if is_over { player.wait_for("Replay") }
  for input in inputs {
    match input {
      :key(choice) => player.press(some_keys[choice % some_keys.size])
      :wait(ticks) => player.wait(ticks % 6)
      :resize(columns, rows) => player.session.resize((Int(columns / 2), Int(rows / 4)))
    }
  }

  expect not player.session.has_quit()
  player.press("\x1b")
  expect player.session.has_quit()
}
