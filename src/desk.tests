import random { Rng }
import ./journal { Order }
import ./random_letters { random_burst }
import ./referee { refereed_tick }

// Mails a few random letters, some of which may be refused, and lets a tick pass.
fn play_a_tick(edit desk: Desk, edit rng: Rng) {
  for (direction, service) in random_burst(edit rng) { desk.mail(direction, service) }
  if desk.clock is :waiting { desk.toggle_pause() }
  var refereed = copy desk.game()
  refereed_tick(edit refereed)
  desk.tick()
  expect desk.game().king == refereed.king and desk.game().army == refereed.army
}

// The replay of a random game, paused at a random step before the fall.
fn random_replay(seed: Int, edit rng: Rng) -> Replay {
  var desk = Desk.new(seed)
  while not desk.game().is_over() { play_a_tick(edit desk, edit rng) }

  var replay = Replay.new(desk.journal)
  replay.seek(rng.below(replay.length()))
  replay
}

// Mails each of these orders on its tick, and goes on until the king falls.
fn repeat_orders(edit desk: Desk, orders: [Order]) {
  if desk.clock is :waiting { desk.toggle_pause() }
  for order in orders {
    while desk.game().now() < order.mailed_at { desk.tick() }
    desk.mail(order.letter.direction, order.letter.service)
  }

  while not desk.game().is_over() { desk.tick() }
}

test "from wherever it's taken over, the same letters give the same game" (seed: Int) {
  var rng = random.stream(seed, 1)
  replay = random_replay(seed, edit rng)
  var desk = Desk.taking_over(replay)
  expect desk.game().route() == replay.game.route() and desk.game().army == replay.game.army

  repeat_orders(edit desk, replay.journal.orders[replay.game.post.mailed_count..])
  expect desk.journal.orders == replay.journal.orders
  expect desk.game().army == replay.journal.game.army
  expect desk.game().fatal_move == replay.journal.game.fatal_move
}

test "with other letters, the record is that of a real game with those letters" (seed: Int) {
  var rng = random.stream(seed, 1)
  replay = random_replay(seed, edit rng)
  var desk = Desk.taking_over(replay), real = Desk.new(seed)
  while not desk.game().is_over() { play_a_tick(edit desk, edit rng) }

  repeat_orders(edit real, desk.journal.orders)
  expect desk.journal.orders == real.journal.orders
  for index, order in replay.journal.orders[..replay.game.post.mailed_count] {
    kept = desk.journal.orders[index]
    expect kept == Order { ..order, outcome: kept.outcome, reached: kept.reached }
  }
}

test "the news of the time comes back, but no readied stamp and no refusal" {
  var desk = Desk.new(1)
  for _ in 0..3 { desk.mail(:north_east, :ordinary) }
  for _ in 0..4 { desk.tick() }
  desk.toggle_stamp()
  for direction in [Direction.west, :west, :west] { desk.mail(direction, :express) }
  expect desk.remark() == :no_stamps

  var replay = Replay.new(desk.journal)
  replay.seek(each(7, 9))
  taken = Desk.taking_over(replay)
  expect taken.remark() == :captured(:rook) and not taken.is_stamp_ready
}

fn has_mark(game: Game) -> Bool { game.army.coming_moves().any(move => game.is_blow(move)) }

// A plain version of a skip: eight ticks, unless a move is marked or the last letter arrives first.
fn wait_as_long_as_a_skip(edit desk: Desk) {
  had_letters = not desk.game().route().is_empty()
  for _ in 0..8 {
    if has_mark(desk.game()) { break }
    desk.tick()
    if had_letters and desk.game().route().is_empty() { break }
  }
}

test "a skip leaves the game, its record and the news as waiting would" (seed: Int) {
  var rng = random.stream(seed, 1), desk = Desk.new(seed)
  while not desk.game().is_over() {
    if rng.chance(0.2) { desk.toggle_stamp() }
    if rng.chance(0.6) {
      play_a_tick(edit desk, edit rng)
      continue
    }

    var waited = copy desk
    wait_as_long_as_a_skip(edit waited)
    desk.skip()
    expect desk.game().now() == waited.game().now() and desk.game().army == waited.game().army
    expect desk.game().king == waited.game().king and desk.game().stamps == waited.game().stamps
    expect desk.journal.orders == waited.journal.orders
    expect desk.remark() == waited.remark() and desk.is_stamp_ready == waited.is_stamp_ready
  }
}

test "a skip doesn't run into a blow, even with a letter on its way that's too late" {
  var desk = Desk.new(1)
  for _ in 0..18 { desk.tick() }
  if each(false, true) { desk.mail(:south, :ordinary) }
  desk.skip()
  expect not desk.game().is_over() and desk.game().now() == 18
}
