// When time passes, and what stops it, as the player meets it.
import ./player { Player }
import ./scenes { Scene }

test "the clock ticks twice a second" {
  var player = Player.in_game()
  player.press("w")
  player.wait(3)
  expect player.sees("Tick 3 Time 0:01") and player.sees("#1 ↑ to e5 in 1")
}

test "the game waits while the terminal is too small" {
  var player = Player.in_game()
  player.session.resize(each((79, 24), (80, 21)))
  player.render()
  player.wait(5)
  expect player.sees("enlarge the terminal to 80 by 22")
  player.session.resize((80, 22))
  player.render()
  expect player.sees("Tick 0")
}

test "a pause stops the clock and the post" {
  var player = Player.in_game()
  player.press("pw")
  player.wait(5)
  expect player.sees("Paused") and player.sees("Tick 0") and not player.sees("#1")
  player.press("p")
  player.wait(1)
  expect player.sees("Tick 1")
}

test "tapping P twice, over and over, doesn't stop the clock" {
  var player = Player.in_game()
  for _ in 0..11 {
    player.spend(350ms)
    player.press("p")
    player.spend(10ms)
    player.press("p")
  }

  expect player.sees("Tick 7 ")
}

test "play resumes with what was left of the tick, after P or a small terminal" {
  is_shrunk = each(false, true)
  var player = Player.in_game()
  player.spend(300ms)
  if is_shrunk { player.resize((40, 10)) } else { player.press("p") }
  player.spend(2s)
  expect player.sees("Paused")
  if is_shrunk { player.resize((80, 24)) } else { player.press("p") }
  for (time, tick) in [(199ms, 0), (1ms, 1), (499ms, 1), (1ms, 2)] {
    player.spend(time)
    expect player.sees("Tick {tick} ")
  }
}

test "P pauses a game while the terminal is too small, and a second P doesn't resume it" {
  var player = Player.in_game()
  player.wait(17)
  player.resize((40, 10))
  player.press(each("pp", "p", "P"))
  player.resize((80, 24))
  player.wait(4)
  expect player.sees("Tick 17 ") and player.sees("Paused. Press P to go on.")
  player.play("p.")
  expect player.sees("Tick 18 ")
}

test "a tick that falls due just as the game is paused isn't lost" {
  var player = Player.in_game()
  player.session.advance(each(500ms, 510ms))

  // A session would run the timer before it read a P.
  if edit player.app.screen is :playing(desk) { desk.toggle_pause() }
  player.spend(2s)
  expect player.sees("Paused") and player.sees("Tick 0 ")
  player.press("p")
  expect player.sees("Tick 1 ")
}

test "a late tick doesn't delay the next, and a stall isn't made up for" {
  (stall, until_next) = each((520ms, 480ms), (3200ms, 500ms))
  var player = Player.in_game()
  player.session.advance(stall)
  player.render()
  player.spend(until_next - 1ms)
  expect player.sees("Tick 1 ")
  player.spend(1ms)
  expect player.sees("Tick 2 ")
}

type Interruption = pause | shrink | restore | enlarge | letter | space
type Milliseconds = Int where 0 <= it <= 700

test "whatever interrupts it, the game ticks once for each half second of play" (
  steps: [(Milliseconds, Interruption); 12],
) {
  var player = Player.in_game(), played = 0s, is_paused = false, fits = true
  for (milliseconds, interruption) in steps {
    player.spend(milliseconds * 1ms)
    if fits and not is_paused { played += milliseconds * 1ms }
    game = player.game()
    expect game.now() == played / 500ms or (game.is_over() and game.now() < played / 500ms)
    if game.is_over() { break }

    match interruption {
      :pause => player.press("p")
      :shrink => player.resize((40, 10))
      :restore => player.resize((80, 24))
      :enlarge => player.resize((96, 30))
      :letter => player.press("a")
      :space => player.press(" ")
    }

    // P never sets a game going that can't be seen.
    if interruption is :pause { is_paused = not (is_paused and fits) }
    if interruption is :shrink | :restore | :enlarge { fits = interruption is not :shrink }
  }
}

test "whatever is pressed while the terminal is too small, only P's pause has any effect" (
  choices: [u8; 6],
) {
  set_time_limit(120s)
  scene = each(Scene.all)
  keys = choices.map(choice => ["p", "P", "w", "A", " ", "n", "t", "\r"][choice % 8]).join("")
  var player = scene.player(), untouched = scene.player()
  if scene.activity is :running and keys.lower_ascii().contains("p") { untouched.press("p") }
  for (size, pressed) in [((40, 10), keys), ((80, 22), "")] {
    player.resize(size)
    untouched.resize(size)
    player.press(pressed)
  }

  player.expect_in_step_with(edit untouched)
}

test "the replay starts three seconds after the fall" {
  var player = Player.in_game()
  player.wait_for("takes the king")
  player.wait(5)
  expect not player.sees("Replay")
  player.wait(1)
  expect player.sees("Replay")
}
