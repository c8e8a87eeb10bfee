// Practice, as the player meets it.
import random
import ./keyboard { down, end, home }
import ./notation { at }
import ./player { Player }
import ./scenes { Scene }

const waiting = "The clock waits for your first letter, or for P."

// Plays a real game on the smallest screen, until its replay starts.
fn after_real_game(script: Str) -> Player {
  var player = Player.at_title((80, 22))
  player.play("\r{script}")
  player.wait_for("Replay")
  player
}

fn Player.expect_fall(edit self, square: Str, tick: Int) {
  @wait_for("takes the king on {square}.")
  expect @sees("Tick {tick} ")
}

test "T does nothing where he has fallen" {
  var player = after_real_game("")
  player.press(end)
  before = player.screen
  player.press("tT")
  expect player.screen == before and player.sees("Seed 1 ")
  expect player.sees("L last chance · T take over")
}

test "practice from his last chance has a replay of its own, but sets no best time" {
  var player = after_real_game("")
  player.press(each("lt", "LT"))
  player.spend(2s)
  expect player.sees("PRACTICE") and player.sees("Tick 18 ")
  expect player.sees("The rook will catch him on e4. Only express is fast enough! {waiting}")

  player.play("D.")
  expect player.sees("Tick 19 ") and player.sees("Stamps 1") and player.game().king == at("f4")
  expect player.sees("Your best time is 0:09.") and not player.sees(waiting)
  player.expect_fall("f4", 21)
  expect player.sees("PRACTICE")

  player.wait_for("Replay")
  expect player.sees("PRACTICE") and player.sees("Tick 0 ") and player.sees("Seed 1 ")
  expect player.sees("#1 → ▣ ♜ e7-e4 dodged") and not player.sees("#2")

  player.press("\r")
  expect player.sees("Your best time is 0:09.") and not player.sees("PRACTICE")
  player.wait_for("Replay")
  expect player.sees("Seed 2 ") and not player.sees("PRACTICE")
}

test "T takes over a replay that's playing, at the moment shown" {
  var player = after_real_game("")
  player.press("{home} ")
  player.spend(700ms)
  expect player.sees("Tick 3 ") and not player.sees("paused")
  player.play("t....")
  expect player.sees("Tick 3 ") and player.sees(waiting)
}

test "a refused letter doesn't start the clock" {
  (script, keys) = each(("WX", "ltW"), ("WX", "lt "), ("adadad", "{down.repeat(6)}tw"))
  var player = after_real_game(script)
  player.press(keys)
  now = player.game().now()
  player.spend(2s)
  expect player.sees(waiting) and player.game().now() == now
  expect player.game().post.mailed_count == script.size
}

test "the first tick comes half a second after the first letter or P, and P then pauses" {
  var player = after_real_game("")
  player.press("{home}t")
  player.spend(1300ms)
  player.resize((40, 10))
  player.spend(300ms)
  player.resize((80, 22))
  player.press(" ")
  player.spend(700ms)
  expect player.sees("The next letter goes by express. {waiting}")

  player.press(each("w", "p", "P"))
  player.spend(499ms)
  expect player.sees("Tick 0 ") and not player.sees(waiting) and not player.sees("Paused")
  player.spend(1ms)
  expect player.sees("Tick 1 ")
  player.play("p....")
  expect player.sees("Tick 1 ") and player.sees("Paused.")
}

test "the letters under way keep their places in the postbag, and later ones are dropped" {
  var player = after_real_game("WX......adawwe")
  player.press("lt")
  expect player.sees("In the post 5/6")
  player.press("aa")
  expect player.sees("#8 ← to c6") and player.sees("In the post 6/6")
  expect player.game().post.mailed_count == 8
  player.wait(4)
  expect player.sees("Tick 10 ") and player.game().king == at("c6") and not player.game().is_over()
}

// The real game ends on e7 at tick 10. In practice, a fourth letter keeps him from there.
fn after_fourth_letter() -> Player {
  var player = after_real_game("..www")
  expect player.replay().journal.game.now() == 10
  player.press("{down.repeat(3)}tx")
  expect player.sees("#4 ↓ to e6")
  player.wait(4)
  expect player.sees("Tick 6 ") and player.game().king == at("e6")
  player.expect_fall("e6", 19)
  player.wait_for("Replay")
  player
}

test "a kept order keeps its danger, with this game's outcome" {
  var player = after_fourth_letter()
  player.press(down.repeat(3))
  expect player.sees("It led him into the rook's h7-e7, due at tick 10: dodged.")
}

test "a kept order says where it left him this time" {
  var player = after_real_game("w")
  player.press("{down}tA")
  player.wait_for("Replay")
  player.press(down)
  expect player.sees("#1, north, mailed ordinary at tick 0, left him on d5 at tick 4.")
}

test "L and T work in a practice game's replay, and go by its own fall" {
  var player = after_fourth_letter()
  player.press("l")
  expect player.sees("His last chance was at tick 18.")
  player.press("t")
  expect player.sees("PRACTICE") and player.sees(waiting) and player.game().king == at("e6")
}

test "the header of a long practice game fits the smallest screen" {
  var player = Player.at_title((80, 22))
  player.press("\r")
  player.follow_advice()
  player.wait_for("Replay")
  player.press("lt")
  expect player.sees("THE KING BY POST PRACTICE Wave") and not player.sees("…")
}

test "B returns to the real game's replay, however many times it was taken over" {
  var player = after_fourth_letter()
  player.press("{home}tp{each("b", "B")}")
  player.wait(4)
  expect not player.sees("PRACTICE") and player.sees("Replay, paused") and player.sees("Tick 2 ")
  expect player.sees("> #3 ") and not player.sees("#4") and player.sees("at tick 10: struck him.")

  // The same letters on the same ticks give the same game.
  player.press("{home}tp")
  player.play("..www")
  player.expect_fall("e7", 10)
}

test "B works while waiting, playing or paused, just after the fall, and in the replay" {
  (script, sign) = each(
    ("", waiting),
    ("D.", "Tick 19 "),
    ("pp", "Paused."),
    ("p...", "takes the king"),
    ("p.........", "Replay"),
  )
  var player = after_real_game("")
  player.press("l")
  real = player.screen
  player.play("t{script}")
  expect player.sees(sign) and player.sees("B back") and player.sees("Esc quit")
  player.press("b")
  expect player.screen == real
  player.wait(8)
  expect player.screen == real
}

test "B works while the terminal is too small" {
  var player = after_real_game("")
  player.press("lt")
  player.resize((40, 10))
  player.press("b")
  player.resize((80, 22))
  expect player.sees("His last chance was at tick 18.")
}

test "a replay that was playing is paused when B returns to it, where it was last left" {
  var player = after_real_game("")
  player.press("ltb{home} ")
  player.spend(700ms)
  player.play("tp..b....")
  expect player.sees("Replay, paused") and player.sees("Tick 3 ")
}

test "L and T do nothing outside a replay, and B does nothing outside practice" {
  scene = each(Scene.all)
  replay_keys = if scene.activity is :replaying { "" } else { "lLtT" }
  practice_keys = if scene.is_practice { "" } else { "bB" }
  scene.expect_ignores(replay_keys + practice_keys)
}

test "no practice changes the real game's replay, the best time or the next seed" (seed: Int) {
  set_time_limit(120s)
  var player = after_real_game("..www"), rng = random.stream(seed, 1)
  player.press(["l", home, down, down.repeat(3)][rng.below(4)])
  (real, orders) = (player.screen, player.replay().journal.orders)
  player.press("t")
  for _ in 0..24 {
    player.press(["t", "t", "l", "p", "x", "A", " ", "adadadad", home, down][rng.below(10)])
    player.wait(rng.below(6))
    expect player.sees("PRACTICE")
  }

  player.press("b")
  expect player.screen == real and player.replay().journal.orders == orders
  player.press("\r")
  expect player.sees("Your best time is 0:05.")
  expect player.app.screen is :playing(desk) and desk.journal.seed == 2
}
