import ./keyboard { down, end, home, left, right, shift_l, up }
import ./player { Player }

// The rook announces e7-e4 at tick 10, for tick 19.
fn watching_replay(keys: Str, at_tick: Int) -> Player {
  var player = Player.in_game()
  player.wait(at_tick)
  player.press(keys)
  player.wait_for("Replay")
  player
}

// Goes through the orders from the start, and expects each one's caption.
fn expect_captions(edit player: Player, captions: [Str]) {
  player.press(home)
  for index, expected in captions {
    player.press(down)
    expect player.sees("> #{index + 1} ") and player.sees(expected)
  }
}

const no_threat = "Nothing was aimed at him or his route."

test "the replay starts by itself, and shows an order beside its danger" {
  var player = watching_replay("s", at_tick: 13)
  expect player.sees("Tick 0") and player.sees("#1 ↓ ♜ e7-e4 dodged")
  player.wait_for("#1, south, mailed ordinary at tick 13, left him on e3 at tick 17.")
  expect player.sees("Tick 13") and player.sees("Against the rook's e7-e4, due at tick 19: dodged.")
  player.wait_for("takes the king")
  expect player.sees("Replay, paused")
}

test "a letter that the king didn't live to read is shown too" {
  var player = watching_replay("s", at_tick: 17)
  player.press(down)
  expect player.sees("> #1 ↓ ♜ e7-e4 too late") and player.sees("never arrived")
}

test "an order that walks him under a blow is shown beside it" {
  var player = watching_replay("www", at_tick: 2)
  expect player.sees("#1 ↑ no threat") and player.sees("#2 ↑ no threat")
  expect player.sees("#3 ↑ ♜ h7-e7 struck him")
  expect_captions(edit player, [
    no_threat,
    no_threat,
    "It led him into the rook's h7-e7, due at tick 10: struck him.",
  ])

  player.press(end)
  expect player.sees("Tick 10 ")
}

test "a blow that an order brings on comes before one that he had already escaped" {
  var player = watching_replay("xe", at_tick: 15)
  expect player.sees("#1 ↓ ♜ e7-e4 dodged") and player.sees("#2 ↗ ♝ h6-f4 struck him")
  expect_captions(edit player, [
    "Against the rook's e7-e4, due at tick 19: dodged.",
    "It led him into the bishop's h6-f4, due at tick 21: struck him.",
  ])

  player.press(end)
  expect player.sees("Tick 21 ")
}

test "an order that walks him under a blow keeps it, though the next one saves him" {
  var player = Player.in_game()
  player.wait(2)
  player.press("www")
  player.wait(1)
  player.press("x")
  player.wait_for("Replay")
  expect player.sees("#3 ↑ ♜ h7-e7 dodged") and player.sees("#4 ↓ ♜ h7-e7 dodged")
  expect_captions(edit player, [
    no_threat,
    no_threat,
    "It led him into the rook's h7-e7, due at tick 10: dodged.",
    "Against the rook's h7-e7, due at tick 10: dodged.",
  ])
}

test "an express letter answers for the route that it shifts" {
  var player = watching_replay("wwW", at_tick: 2)
  expect player.sees("#1 ↑ no threat") and player.sees("#2 ↑ no threat")
  expect player.sees("#3 ↑ ▣ ♜ h7-e7 struck him")
  expect_captions(edit player, [
    no_threat,
    no_threat,
    "It led him into the rook's h7-e7, due at tick 10: struck him.",
  ])
}

test "an order that takes him to a square just after a blow has dodged it, and isn't too late" {
  var player = watching_replay("www", at_tick: 7)
  expect player.sees("#1 ↑ no threat") and player.sees("#2 ↑ no threat")
  expect player.sees("#3 ↑ ♜ h7-e7 dodged")
  expect_captions(edit player, [
    no_threat,
    no_threat,
    "Against the rook's h7-e7, due at tick 10: dodged.",
  ])
}

test "an order that trades one blow for another is shown beside the one that it saves him from" {
  var player = watching_replay("da", at_tick: 15)
  expect player.sees("#1 → ♜ e7-e4 struck him") and player.sees("#2 ← ♝ h6-f4 game ended")
  expect_captions(edit player, [
    "Against the rook's e7-e4, due at tick 19: struck him.",
    "Against the bishop's h6-f4, due at tick 21: game ended.",
  ])
}

test "a move that's blocked, or whose piece is taken, isn't called dodged" {
  (keys, outcome) = each(("w", "blocked"), ("www", "attacker taken"))
  var player = watching_replay(keys, at_tick: 15)
  expect player.sees("#1 ↑ ♜ e7-e4 {outcome}")
  expect_captions(edit player, ["Against the rook's e7-e4, due at tick 19: {outcome}."])
}

test "the replay lingers on an order, and hurries through the ticks" {
  var player = watching_replay("s", at_tick: 13)
  player.press("{down} ")
  for (delay, tick) in [(700ms, 13), (100ms, 14), (200ms, 15)] {
    player.session.advance(delay)
    player.render()
    expect player.sees("Tick {tick} ")
  }
}

test "the list scrolls to every order" {
  var player = Player.in_game()
  player.follow_advice()
  player.wait_for("Replay")
  :replaying(replay) = player.app.screen else panic("the replay is on the screen")
  orders = copy replay.journal.orders
  expect orders.size >= 40
  for index, order in orders.first_items(40) {
    player.press(down)
    stamp = if order.letter.service is :express { " ▣" } else { "" }
    danger = order.danger.map(look.move_text) else "no threat"
    expect player.sees("> #{index + 1} {look.arrow(order.letter.direction)}{stamp} {danger}")
  }
}

test "the replay can be paused, stepped and wound to either end" {
  var player = watching_replay("", at_tick: 0)
  expect player.sees("You never wrote.")
  for (keys, tick) in [(" ", 0), (right, 1), ("{end}{right}", 19), (left, 18), (home, 0)] {
    player.press(keys)
    player.wait(2)
    expect player.sees("Tick {tick} ")
  }
}

test "keys that come just after the fall do nothing" {
  var player = Player.in_game()
  player.wait_for("takes the king")
  player.press("wW \r")
  player.wait_for("You never wrote.")
}

test "Enter starts a new game" {
  var player = watching_replay("", at_tick: 0)
  player.press("\rw")
  expect player.sees("Tick 0") and player.sees("#1 ↑ to e5 in 4")
}

test "every replay shows its whole seed, on the smallest screen" {
  seed = each(1, -7, Int.min_value(), Int.max_value())
  var player = Player.at_title((80, 22), seed)
  for shown in [seed, seed +% 1] {
    player.press("\r")
    expect not player.sees("Seed")
    player.wait_for("Replay")
    expect player.sees("Seed {shown} ")
  }
}

test "L goes to his last chance, pauses, and lists the ways out" {
  (script, fall, tick, orders, ways) = each(
    ("", "e4", 18, 0, "by express ↑ ↗ → ↘ ↓ ↙ ← ↖"),
    ("xxx", "e1", 18, 3, "by express ↑ ↗ → ← ↖"),
    ("WX", "e4", 15, 2, "by post ↑ ↗ → ↘ ↓ ↙ ← ↖"),
    ("WX......adawwe", "e7", 6, 7, "mail nothing; by post ↑ → ↘ ↓ ↙ ← ↖"),
  )
  var player = Player.in_game()
  player.play(script)
  player.wait_for("takes the king on {fall}.")
  player.wait_for("Replay")
  player.press(each("l", "L", "{end}l", "ll", shift_l))
  player.wait(4)
  expect player.sees("His last chance was at tick {tick}. Ways out: {ways}. Space play")
  expect player.sees("Tick {tick} ") and player.replay().game.post.mailed_count == orders
}

test "the usual caption is back once the replay moves, even if it then returns" {
  var player = watching_replay("", at_tick: 0)
  player.press("l{each(left, "{right}{left}", "{left}{right}", up, home)}")
  expect player.sees("The king waits for his first letter.") and not player.sees("Ways out")
}

test "after Space, the ways out stay until the replay takes its next step" {
  var player = watching_replay("", at_tick: 0)
  player.press("l ")
  expect player.sees("Ways out")
  player.spend(200ms)
  expect player.sees("The rook takes the king") and not player.sees("Ways out")
}

test "the longest list of ways out fits the smallest screen" {
  var ways: List<Choice> = [:mail_nothing]
  for direction in reverse Direction.all {
    for service in reverse Service.all { ways.push(:mail(direction, service)) }
  }

  text = ways_out_text(ways)
  expect text == "Ways out: mail nothing; by post ↑ ↗ → ↘ ↓ ↙ ← ↖; by express ↑ ↗ → ↘ ↓ ↙ ← ↖."
  expect text.char_count() <= 80
}

// Follows the adviser until this tick, and then plays a script that ends with the king's fall. It
// takes a late wave and a lot of luck to be doomed for 20 ticks, so the scripts were searched for.
fn after_long_game(seed: Int, advised_ticks: Int, script: Str) -> Player {
  var player = Player.at_title((80, 22), seed)
  player.press("\r")
  player.follow_advice(until: advised_ticks)
  player.play(script)
  expect player.game().is_over()
  player.wait_for("Replay")
  player
}

const no_chance = "No one letter could have saved him in his last 20 ticks."

test "a way out 20 ticks before the fall is his last chance" {
  var player = after_long_game(3005, 365, "ceeeAe.e...ee...eeee.")
  player.press("l")
  expect player.replay().journal.game.now() == 373
  expect player.sees("His last chance was at tick 353.")
}

test "a way out 21 ticks before the fall isn't, so L pauses where it is and says so" {
  var player = after_long_game(1738, 353, "Ww.q..C..www.zzz..")
  player.spend(400ms)
  position = player.replay().position()
  player.press("l")
  player.wait(4)
  expect player.sees(no_chance) and player.sees("Replay, paused")
  expect position > 0 and player.replay().position() == position

  // A key that moves nothing leaves the words.
  player.press("{end}l{right}{end}{down}")
  expect player.sees(no_chance)
  player.press(left)
  expect not player.sees(no_chance)

  // The way out is at tick 340, before that tick's order.
  var replay = Replay.new(player.replay().journal)
  while replay.game.now() < 340 { replay.advance() }
  expect replay.journal.game.now() == 361 and not rescue.ways_out(replay.game, 361).is_empty()
}
