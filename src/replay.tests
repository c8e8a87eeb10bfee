import random
import ./adviser { advise }
import ./board { Direction }
import ./post { PostbagFull, Service }
import ./random_letters { random_burst, random_letter }

// Plays a careful game with some stray letters. Returns its journal, and the game at each step.
// A letter that's refused isn't a step.
fn played(seed: Int) -> (Journal, List<Game>) {
  var journal = Journal.new(seed), rng = random.stream(seed, 1)
  var states: List<Game> = [journal.game]
  while not journal.game.is_over() {
    if rng.chance(0.2) {
      (direction, service) = random_letter(edit rng, may_be_express: false)
      journal.mail(direction, service) catch PostbagFull(_) { continue }
    } else if advise(journal.game) is some((direction, service)) {
      journal.mail(direction, service)
    } else {
      journal.tick()
    }

    states.push(journal.game)
  }

  (journal, states)
}

// Compares everything but the random generator, which has no `==`.
fn is_same(a: Game, b: Game) -> Bool {
  (a.king, a.now(), a.route(), a.army, a.stamps, a.loose_stamps, a.news, a.fatal_move)
    == (b.king, b.now(), b.route(), b.army, b.stamps, b.loose_stamps, b.news, b.fatal_move)
}

test "a replay passes through every state of the game, and stops at every order" {
  (journal, states) = played(each(0..6))
  var replay = Replay.new(journal), shown = List<Order>()
  for state in states {
    expect is_same(replay.game, state)
    if replay.is_at_order() and replay.current_order() is some(order) { shown.push(order) }
    replay.advance()
  }

  expect shown == journal.orders
  expect is_same(replay.game, journal.game) and not replay.is_playing
}

test "stepping back retraces the game, and stops at its start" {
  (journal, states) = played(1)
  var replay = Replay.new(journal)
  replay.seek(30)
  for state in reverse states[..31] {
    expect is_same(replay.game, state)
    replay.step_back()
  }

  expect replay.position() == 0
}

test "skipping by orders finds each one, with its danger on the board" {
  (journal, _) = played(2)
  var replay = Replay.new(journal)
  for order in journal.orders {
    replay.to_next_order()
    expect replay.is_at_order() and replay.current_order() == order
    if order.danger is some(move) { expect replay.game.army.coming_moves().has(move) }
  }

  replay.to_next_order()
  expect replay.game.is_over()
  for order in reverse journal.orders.last_items(3) {
    replay.to_previous_order()
    expect replay.is_at_order() and replay.current_order() == order
  }
}

test "a replay that has ended plays again from the start" {
  var replay = Replay.new(played(1).0)
  replay.seek(replay.length())
  replay.toggle_playing()
  expect replay.is_playing and replay.position() == 0
}

// Plays the whole game again from its seed, with the first `kept` orders and then this choice,
// which is made on the tick `now`.
fn would_have_lived(journal: Journal, kept: Size, now: Int, choice: Choice) -> Bool {
  var letters = journal.orders[..kept].map(order => {
    (order.mailed_at, order.letter.direction, order.letter.service)
  })

  if choice is :mail(direction, service) { letters.push((now, direction, service)) }
  var game = Game.new(journal.seed)
  for tick in 0..journal.game.now() {
    for (mailed_at, direction, service) in letters {
      if mailed_at == tick {
        _ = game.mail(direction, service) catch _ { return false }
      }
    }

    game.tick()
    if game.is_over() { return false }
  }

  true
}

// A slow, plain version. It returns the tick, the number of orders by then, and the ways out.
fn plain_last_chance(journal: Journal, ticks: Int = 20) -> (Int, Size, List<Choice>)? {
  var choices: List<Choice> = [:mail_nothing]
  for service in Service.all {
    for direction in Direction.all { choices.push(:mail(direction, service)) }
  }

  fall = journal.game.now()
  for now in reverse max(fall - ticks, 0)..fall {
    earlier = journal.orders.count(order => order.mailed_at < now)
    for kept in reverse earlier..=journal.orders.count(order => order.mailed_at <= now) {
      ways = choices.filter(choice => would_have_lived(journal, kept, now, choice))
      if not ways.is_empty() { return (now, kept, ways) }
    }
  }

  none
}

fn expect_right_verdict(journal: Journal) {
  var replay = Replay.new(journal)
  replay.advance()
  replay.to_last_chance()
  expect not replay.is_playing
  if plain_last_chance(journal) is some((now, kept, ways)) {
    expect replay.game.now() == now and replay.game.post.mailed_count == kept
    expect replay.verdict == some(:last_chance(ways))
  } else {
    expect replay.verdict == some(:no_chance) and replay.position() == 1
  }
}

test "the last chance of a game of random letters is the plain version's" (seed: Int) {
  var journal = Journal.new(seed), rng = random.stream(seed, 1)
  while not journal.game.is_over() {
    for (direction, service) in random_burst(edit rng) {
      journal.mail(direction, service) catch _ { continue }
    }

    journal.tick()
  }

  expect_right_verdict(journal)
}

test "so is that of a long, careful game" { expect_right_verdict(played(each(0..3)).0) }
