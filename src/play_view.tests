import random
import ./keyboard { down, end, home, left, page_down, page_up, right, shift_left, shift_up, up }
import ./notation { at }
import ./player { Player }

test "each direction key mails its step" {
  (same_keys, step) = each(
    (["w", "8", up], "↑ to e5"),
    (["e", "9", page_up], "↗ to f5"),
    (["d", "6", right], "→ to f4"),
    (["c", "3", page_down], "↘ to f3"),
    (["x", "s", down], "↓ to e3"),
    (["z", "1", end], "↙ to d3"),
    (["a", "4", left], "← to d4"),
    (["q", "7", home], "↖ to d5"),
  )
  var player = Player.in_game()
  player.press(same_keys[each(0..3)])
  expect player.sees("#1 {step} in 4")
}

test "a capital, Shift or Space sends one letter by express, ahead of the others" {
  var player = Player.in_game()
  player.press("w{each("A", shift_left, " a")}w")
  expect player.sees("#2 ← ▣ to d4 in 1") and player.sees("Stamps 1")
  expect player.sees("#1 ↑ to d5 in 4") and player.sees("#3 ↑ to d6 in 4")
}

test "without a stamp, an express letter isn't mailed, and the screen says so" {
  var player = Player.in_game()
  player.press("WWW")
  expect player.sees("You have no stamps") and not player.sees("#3")
}

test "Space holds its stamp through ticks and a pause, until a letter or a second Space" {
  (keys, letter) = each(("w", "#1 ↑ ▣ to e5 in 1"), (" w", "#1 ↑ to e5 in 4"))
  var player = Player.in_game()
  player.press(" ")
  player.wait(2)
  player.press("p p")
  expect player.sees("The next letter goes by express.") and player.sees("Stamps 2")
  player.press(keys)
  expect player.sees(letter) and not player.sees("#2")
}

test "without a stamp, Space doesn't hold up the next letter" {
  var player = Player.in_game()
  player.press("WW a")
  expect player.sees("#3 ← to d6 in 4")
}

test "letters that don't fit in the panel are counted" {
  var player = Player.in_game()
  player.press("DDdddddd")
  expect player.sees("#4 → stays h4") and player.sees("#5") and player.sees("and 3 more")
}

test "a seventh ordinary letter isn't mailed, held for later, numbered or replayed" {
  var player = Player.in_game()
  player.press("adadadw")
  expect player.game().route().map(stop => stop.letter.number) == [1, 2, 3, 4, 5, 6]
  expect player.sees("#6 → to e4 in 4")
  expect player.sees("In the post 6/6") and player.sees("The postbag is full.")
  player.wait(3)
  player.press("w")
  expect player.sees("#6 → to e4 in 1") and not player.sees("#7")
  player.wait(1)
  expect player.sees("In the post 0/6") and not player.sees("The postbag is full.")
  player.press("w")
  expect player.sees("#7 ↑ to e5 in 4") and player.sees("In the post 1/6")
  player.wait(4)
  expect player.sees("Tick 8 ") and player.game().king == at("e5")
  player.wait_for("Replay")
  expect player.sees("#7 ↑") and not player.sees("#8")
}

test "a full postbag doesn't refuse an express letter" {
  var player = Player.in_game()
  player.press("adadad{each(" w", "W", shift_up)}")
  expect player.sees("#7 ↑ ▣ to e5 in 1") and player.sees("Stamps 1")
  expect player.sees("In the post 6/6")
  player.wait(1)
  expect player.game().king == at("e5")
  player.wait(3)
  expect player.game().king == at("e5") and player.game().route().is_empty()
}

test "an express letter leaves room for six ordinary ones" {
  var player = Player.in_game()
  player.press("Wadadad")
  expect player.game().route().size == 7 and player.sees("In the post 6/6")
}

test "a pause or a word about stamps goes ahead of the full postbag" {
  (keys, line) = each(
    ("p", "Paused. Press P to go on."),
    (" ", "The next letter goes by express."),
    ("WXWw", "You have no stamps, so nothing goes by express."),
  )
  var player = Player.in_game()
  player.press("adadad{keys}")
  expect player.sees(line) and not player.sees("The postbag is full.")
}

test "the full postbag goes ahead of the other news" {
  (steps, news) = each(("awa", "The king sends you a stamp."), ("eee", "The king captures a rook!"))
  var player = Player.in_game()
  player.press(steps)
  player.wait(4)
  player.press("wxwxw")
  expect player.sees(news)
  player.press("x")
  expect player.sees("The postbag is full.") and not player.sees(news)
}

test "a player who does nothing is warned twice, and then loses" {
  var player = Player.in_game()
  player.wait_for("Write to him!")
  player.wait_for("Only express is fast enough!")
  player.wait_for("The rook takes the king on e4. He survived for 0:09.")
}

// The rook announces e7-e4 at tick 10, for tick 19.
test "a blow is marked on every tick until it lands, with advice that's just enough to dodge it" {
  now = each(10..19)
  var player = Player.in_game()
  player.wait(now)
  (advice, key) = if now <= 15 {
    ("Write to him!", "s")
  } else {
    ("Only express is fast enough!", "S")
  }

  expect player.sees("♜ e7-e4 HITS HIM in {19 - now} ")
  expect player.sees("The rook will catch him on e4. {advice}")

  player.press(key)
  expect player.sees("♜ e7-e4 in {19 - now} ") and not player.sees("will catch him on e4")
  player.wait(19 - now)
  expect player.sees("Tick 19") and not player.sees("takes the king")
}

test "with a full postbag, the advice says so until only express is fast enough" {
  var player = Player.in_game()
  player.wait(13)
  player.press("adadad")
  expect player.sees("The rook will catch him on e4. The postbag is full.")
  player.wait(3)
  expect player.sees("The rook will catch him on e4. Only express is fast enough!")
}

test "with no stamp, the advice doesn't urge express" {
  keys = each("", "adadad")
  var player = Player.in_game()
  player.press("WX")
  player.wait(15)
  expect player.sees("The rook will catch him on e4. Write to him!")
  player.wait(1)
  player.press(keys)
  expect player.sees("The rook will catch him on e4. The post is too slow, and you have no stamp.")
  player.wait(3)
  expect player.sees("Tick 19 ") and player.sees("The rook takes the king on e4.")
}

// Whether this key, pressed now, would mail a letter that arrives by the given tick.
fn would_be_in_time(player: Player, key: Str, due: Tick) -> Bool {
  var trial = Player { app: player.app, session: ui.Session.new((80, 22)) }
  trial.render()
  trial.press(key)
  number = player.game().post.mailed_count + 1
  trial.game().post.in_transit.any(letter => letter.number == number and letter.arrival <= due)
}

test "whatever has been pressed, a letter that the screen urges can be sent in time" (seed: Int) {
  set_time_limit(120s)
  var player = Player.at_title((80, 22), seed), rng = random.stream(seed, 1)
  player.press("\r")
  while not player.game().is_over() and player.game().now() < 48 {
    player.press(["", "", "", "", "ad", "wxwx", "WX", " "][rng.below(8)])
    if player.game().next_blow() is some(blow) {
      if player.sees("Write to him!") { expect would_be_in_time(player, "w", blow.due) }
      if player.sees("Only express") or player.sees("The next letter goes by express.") {
        expect would_be_in_time(player, "W", blow.due)
      }
    }

    player.wait(1)
  }
}

test "on the smallest screen, the move that ends a long game was marked HITS HIM" {
  var player = Player.at_title((80, 22), seed: each(0..3)), previous = ""
  player.press("\r")
  player.follow_advice(after_advice: (edit advised) => { previous = advised.screen })
  expect player.game().wave() > 4
  expect player.game().fatal_move is some(move)
    and previous.contains("{move.from}-{move.to}  HITS HIM in 1")
}

test "a blow is listed when more moves are announced than the panel can hold" {
  var player = Player.in_game()
  player.follow_advice(until: 242)
  expect player.sees("will catch him") and player.sees(" more ")
  expect player.sees("HITS HIM in 3")
}

test "a word about stamps doesn't hide the warning of a blow" {
  (keys, word) = each(
    (" ", "The next letter goes by express."),
    ("WXW", "You have no stamps, so nothing goes by express."),
    ("adadad ", "The next letter goes by express."),
    ("adadadWXW", "You have no stamps, so nothing goes by express."),
  )
  var player = Player.in_game()
  player.wait(12)
  player.press(keys)
  expect player.sees(word) and player.sees("The rook will catch him on e4.")
}

test "the longest warning fits the smallest screen" {
  var player = Player.in_game()
  player.wait(15)
  player.press("dWXW")
  expect player.sees(
    "The bishop will catch him on f4. You have no stamps, so nothing goes by express."
  )
}

test "a blow is listed first, and then the other moves, soonest first" {
  var player = Player.in_game()
  player.wait(13)
  rows = player.screen.lines().filter(line => line.contains(" in ") and line.contains("■"))
  expect rows is [first, second, third]
    and first.contains("e7-e4  HITS HIM in 6")
    and second.contains("c1-d3")
    and third.contains("h6-f4")
}

// Every blow has its row, and the status line names the soonest.
fn expect_full_warning(player: Player) {
  game = player.game()
  blows = game.army.coming_moves().filter(move => game.is_blow(move))
  expect player.screen.count("HITS HIM") == blows.size
  for blow in blows {
    expect player.sees("{blow.from}-{blow.to} HITS HIM in {blow.due - game.now()} ")
  }

  if blows.first() is some(blow) {
    expect player.sees("The {blow.piece} will catch him on {blow.to}.")
  }
}

// Space readies a stamp and then puts it back, or else is told that there's none.
fn expect_warning_despite_space(edit player: Player) {
  if player.game().next_blow() is none { return }

  for keys in ["", " ", " "] {
    player.press(keys)
    expect_full_warning(player)
  }
}

test "every blow is warned of on every tick, whatever else there is to show" (
  seed: Int,
  is_large: Bool,
) {
  set_time_limit(120s)
  var player = Player.at_title(if is_large { (96, 30) } else { (80, 22) }, seed)
  player.press("\r")
  player.follow_advice(
    before_advice: expect_warning_despite_space,
    after_advice: (edit advised) => expect_full_warning(advised),
  )
}
