// Whole games, played from the keyboard, with what the screen says along the way.
import ./keyboard { down, end, escape, home, left, up }
import ./player { Player }

const wave_news = "Wave 2: the enemy presses harder."
const corner_warning = "The rook will catch him on h1. Write to him!"

fn Player.expect_at(edit self, tick: Int, text: Str) {
  @wait(tick - @game().now())
  expect @sees("Tick {tick} ") and @sees(text)
}

fn Player.type_at(edit self, tick: Int, keys: Str) {
  @wait(tick - @game().now())
  @press(keys)
}

// The reader may press X on any tick on which the screen says "Write to him!"
test "the first game in README.md runs as shown" {
  reply_tick = each(10..=15)
  var player = Player.in_game()
  player.expect_at(9, "His route is clear, for now.")
  player.expect_at(reply_tick, "The rook will catch him on e4. Write to him!")
  player.press("x")
  expect player.sees("#1 ↓ to e3 in 4")
  player.wait_for(
    if reply_tick <= 12 {
      "The bishop takes the king on e3. He survived for 0:10."
    } else {
      "The rook takes the king on e3."
    }
  )

  player.wait_for("Replay")
  player.press("{home}{down}")
  expect player.sees("Against the rook's e7-e4, due at tick 19: dodged.")
  player.press("l")
  expect player.sees("Ways out: by express ↑ ↗ → ↘ ↓ ↙ ← ↖.")
}

fn hiding_on_h1() -> Player {
  var player = Player.at_title((80, 22), seed: 33)
  player.press("\rccc")
  player.type_at(4, "wx")
  player
}

test "news lasts six ticks, and the hunt then finds him in his corner" {
  var player = hiding_on_h1()
  for tick in [8, 13] { player.expect_at(tick, "The king captures a rook!") }
  for tick in [14, 47] { player.expect_at(tick, "His route is clear, for now.") }
  for tick in [48, 53] { player.expect_at(tick, wave_news) }
  player.expect_at(54, corner_warning)
  player.expect_at(62, "takes the king on h1.")
}

test "practice from the middle of a hunt has the same news, warning and fall" {
  var player = hiding_on_h1()
  player.wait_for("Replay")
  player.press("l")
  expect player.sees("His last chance was at tick 61. Ways out: by express ↑ ← ↖.")
  player.press("{end}{left.repeat(12)}t")
  expect player.sees("PRACTICE") and player.sees("Tick 50 ") and player.sees(wave_news)
  player.press("pn")
  expect player.sees("Tick 54 ") and player.sees(corner_warning)
  player.expect_at(62, "takes the king on h1.")
}

test "a time of over a minute is shown in the header, at the fall and as the best" {
  var player = Player.at_title((80, 22), seed: 47)
  player.press("\r")
  for (tick, keys) in [(0, "eeew"), (46, "z"), (57, "z"), (58, "ee")] { player.type_at(tick, keys) }
  player.expect_at(119, "Time 0:59")
  player.expect_at(120, "Time 1:00")
  player.expect_at(125, "The rook takes the king on h8. He survived for 1:02.")
  player.wait_for("Replay")
  player.press("\r")
  expect player.sees("Your best time is 1:02.")
}

test "a paused game stays as it is at each size, and the large board needs 96 by 30" {
  large_king = "▜███▛"
  var player = Player.in_game()
  player.type_at(2, "xp")
  for size in [(95, 30), (96, 29), (96, 30), (80, 22)] {
    player.resize(size)
    player.wait(1)
    expect player.sees(large_king) == (size == (96, 30))
    expect player.sees("Paused.") and player.sees("Tick 2 ") and player.sees("#1 ↓ to e3 in 4 ")
  }
}

test "the arrows go from order to order and on to either end, and Space then starts again" {
  var player = Player.in_game()
  player.type_at(2, "www")
  player.wait_for("Replay")
  for (keys, tick, text) in [
    ("{end}{up}", 2, "> #3 "),
    (up.repeat(2), 2, "> #1 "),
    (up, 0, "The king waits for his first letter."),
    (down.repeat(4), 10, "takes the king"),
    (" ", 0, "Space pause"),
  ] {
    player.press(keys)
    expect player.sees("Tick {tick} ") and player.sees(text)
  }
}

test "a paused practice game mails nothing, and is still paused after Esc and N" {
  var player = Player.in_game()
  player.wait_for("Replay")
  player.press("{home}tpp")
  expect player.sees("PRACTICE") and player.sees("Tick 0 ")
  expect player.sees("Paused. Press P to go on. Your best time is 0:09.")
  paused = player.screen
  player.play("w{escape}n..")
  expect player.screen == paused and player.game().post.mailed_count == 0
  player.play("p.")
  expect player.sees("Tick 1 ")
}
