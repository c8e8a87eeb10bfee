// Skipping the wait, as the player meets it.
import random
import ./keyboard { home, right }
import ./notation { at }
import ./player { Player }
import ./scenes { Scene }

fn Player.expect_next_tick_in(edit self, time: Duration) {
  now = @game().now()
  @spend(time - 1ms)
  expect @sees("Tick {now} ")
  @spend(1ms)
  expect @sees("Tick {now + 1} ")
}

test "with nothing in the post, N passes eight ticks at once" {
  var player = Player.in_game()
  player.press(each("n", "N"))
  expect player.sees("Tick 8 Time 0:04") and player.game().king == at("e4")
  expect player.game().army.enemies.map(enemy => "{enemy.piece} {enemy.square}").sorted()
    == ["bishop f8", "knight c1", "rook h7"]
  expect player.sees("♜ h7-e7 in 2 ") and player.sees("♝ f8-h6 in 5 ")
}

test "skipped ticks are replayed one by one, and count toward the best time" {
  var player = Player.in_game()
  player.press("n")
  player.wait_for("takes the king on e4.")
  expect player.sees("Tick 19 ")
  player.wait_for("Replay")
  player.press("{home}{right.repeat(3)}")
  expect player.sees("Tick 3 ")
  player.press("n")
  expect player.sees("Tick 3 ")
  player.press("\r")
  expect player.sees("Your best time is 0:09.")
}

test "letters typed just before N are mailed first, and their news is shown" {
  var player = Player.in_game()
  player.press("qan")
  expect player.sees("Tick 4 ") and player.game().king == at("c5") and player.sees("Stamps 3")
  expect player.sees("The king sends you a stamp.")
}

test "a skip goes to the last letter's arrival, and the next tick is half a second later" {
  var player = Player.in_game()
  player.play("x..x")
  player.spend(300ms)
  player.press("N")
  expect player.sees("Tick 6 ") and player.game().king == at("e2")
  expect player.sees("In the post 0/6")
  player.expect_next_tick_in(500ms)
  player.expect_next_tick_in(500ms)
}

test "the last letter is the last to arrive, and not the last mailed" {
  var player = Player.in_game()
  player.press("xWn")
  expect player.sees("Tick 4 ") and player.game().king == at("e4") and player.sees("Stamps 1")
  expect player.app.screen is :playing(desk)
    and desk.journal.orders.map(order => (order.letter.arrival, order.reached))
      == [(4, some(at("e4"))), (1, some(at("e5")))]
}

test "an express letter by itself ends a skip after one tick" {
  var player = Player.in_game()
  player.press("Wn")
  expect player.sees("Tick 1 ") and player.game().king == at("e5")
}

test "a skip stops on the tick that a move is marked HITS HIM" {
  var player = Player.at_title((80, 22), seed: 21)
  player.press("\r")
  player.wait(15)
  expect player.sees("His route is clear, for now.")
  player.press("n")
  expect player.sees("Tick 16 ") and player.sees("♞ d6-e4 HITS HIM in 7 ")
  expect player.sees("The knight will catch him on e4. Write to him!")
  player.expect_next_tick_in(500ms)
}

test "a mark stops a skip even with letters still in the post" {
  var player = Player.in_game()
  player.press("nadn")
  expect player.sees("Tick 10 ") and player.sees("♜ e7-e4 HITS HIM")
  expect player.sees("#1 ← to d4 in 2 ") and player.sees("#2 → to e4 in 2 ")
}

test "while a move is marked, N does nothing, and holding it doesn't change the pace" {
  var player = Player.in_game()
  player.press("nnnn")
  expect player.sees("Tick 10 ") and player.sees("♜ e7-e4 HITS HIM in 9 ")
  for tick in 10..19 {
    for _ in 0..10 {
      player.press("n")
      expect player.sees("Tick {tick} ")
      player.spend(50ms)
    }
  }

  expect player.sees("Tick 19 ") and player.sees("The rook takes the king on e4.")
}

test "N works again once a letter has cleared every mark, but an earlier one isn't held" {
  var player = Player.in_game()
  player.press(each("nna", "nnnna"))
  expect player.sees("Tick 10 ") and not player.sees("HITS HIM")
  player.press("n")
  expect player.sees("Tick 14 ") and player.game().king == at("d4")
  player.press("n")
  expect player.sees("Tick 19 ") and player.sees("♜ e4-d4 HITS HIM in 9 ")
}

test "a readied stamp outlasts a skip, and a letter typed just after N is mailed on the new tick" {
  var player = Player.in_game()
  player.press(" nx")
  expect player.sees("Tick 8 ") and player.sees("Stamps 1") and player.sees("#1 ↓ ▣ to e3 in 1")
  player.wait(1)
  expect player.sees("Tick 9 ") and player.game().king == at("e3")
}

test "N does nothing during either kind of pause, which keeps its part of the tick" {
  (is_shrunk, gone) = (each(false, true), each(0ms, 300ms))
  var player = Player.in_game()
  player.spend(gone)
  if is_shrunk { player.resize((40, 10)) } else { player.press("p") }
  player.press("n")
  expect player.game().now() == 0 and player.sees("Paused")
  if is_shrunk { player.resize((80, 24)) } else { player.press("p") }
  expect player.game().now() == 0
  player.expect_next_tick_in(500ms - gone)
}

test "N and P count in the order that they're pressed" {
  (keys, tick) = each(("pnp", 0), ("npp", 8), ("ppn", 8), ("npnpn", 10))
  var player = Player.in_game()
  player.press(keys)
  expect player.game().now() == tick
  player.expect_next_tick_in(500ms)
}

test "N works in practice, once the clock has started" {
  var player = Player.in_game()
  player.wait_for("Replay")
  player.press("{home}tn")
  player.spend(2s)
  expect player.sees("Tick 0 ") and player.sees("The clock waits")
  player.press("pn")
  expect player.sees("Tick 8 ") and player.sees("PRACTICE")
}

test "N does nothing unless a game is running" {
  each(Scene.all.filter(scene => scene.activity is not :running)).expect_ignores("nN")
}

test "a capture or a stamp doesn't cut a skip short" {
  (steps, news) = each(("eee", "The king captures a rook!"), ("qa", "The king sends you a stamp."))
  var player = Player.in_game()
  player.play("{steps}..xn")
  expect player.sees("Tick 6 ") and player.sees(news)
}

test "a recruit or a new wave doesn't cut a skip short" {
  var player = Player.in_game()
  player.follow_advice(until: 47)
  expect player.game().army.enemies.size == 3
  player.press("adn")
  expect player.sees("Wave 2 Tick 51 ")

  // A fourth enemy joined at tick 48, and he has just captured one.
  expect player.game().army.enemies.size == 3 and player.game().news.captured.size == 1
}

test "a skip hides no warning, and the game and its replay look as if I had waited" (seed: Int) {
  set_time_limit(120s)
  var skipper = Player.at_title((80, 22), seed), waiter = Player.at_title((80, 22), seed)
  var rng = random.stream(seed, 1), keys = "\r"
  loop {
    gone = rng.below(500) * 1ms
    skipper.spend(gone)
    skipper.press("{keys}n")
    waiter.press(keys)
    if waiter.sees("HITS HIM") {
      expect skipper.screen == waiter.screen
      skipper.spend(500ms - gone)
    }

    expect skipper.game().now() > waiter.game().now()
    while waiter.game().now() < skipper.game().now() {
      waiter.wait(1)
      expect waiter.game().now() == skipper.game().now() or not waiter.sees("HITS HIM")
    }

    expect skipper.screen == waiter.screen
    if skipper.game().is_over() { break }

    keys = ["", "w", "qa", "ce", "X", "zD", " ", "adadadad", "WXW"][rng.below(9)]
  }

  skipper.wait(6)
  waiter.wait(6)
  for _ in 0..=waiter.replay().length() {
    expect skipper.screen == waiter.screen
    skipper.press(right)
    waiter.press(right)
  }
}

test "the title and the key help give N, and fit the smallest screen" {
  help = "Arrows/QWE A D ZXC mail · Shift or Space express · N skip · P pause · Esc quit"
  var player = Player.at_title((80, 22))
  expect player.sees("N skips the wait.") and not player.sees("…")
  player.press("\r")
  expect player.sees(help) and not player.sees("B back") and not player.sees("…")
  player.wait_for("Replay")
  player.press("t")
  expect player.sees(help) and player.sees("B back to the real game's replay")
  expect not player.sees("…")
}
