import random
import ./adviser { advise }
import ./board { Direction }
import ./post { PostbagFull }

// Plays a careful game with some stray letters. Returns its journal, and the game at each step.
// A letter that's refused isn't a step.
fn played(seed: Int) -> (Journal, List<Game>) {
  var journal = Journal.new(seed), rng = random.stream(seed, 1)
  var states: List<Game> = [journal.game]
  while not journal.game.is_over() {
    if rng.chance(0.2) {
      journal.mail(Direction.all[rng.below(8)], :ordinary) catch PostbagFull(_) { continue }
    } else if advise(journal.game) is some((direction, service)) {
      journal.mail(direction, service)
    } else {
      journal.tick()
    }

    states.push(journal.game)
  }

  (journal, states)
}

// Compares everything but the random generator, which has no `==`.
fn is_same(a: Game, b: Game) -> Bool {
  (a.king, a.now(), a.route(), a.army, a.stamps, a.loose_stamps, a.news, a.fatal_move)
    == (b.king, b.now(), b.route(), b.army, b.stamps, b.loose_stamps, b.news, b.fatal_move)
}

test "a replay passes through every state of the game, and stops at every order" {
  (journal, states) = played(each(0..6))
  var replay = Replay.new(journal), shown = List<Order>()
  for state in states {
    expect is_same(replay.game, state)
    if replay.is_at_order() and replay.current_order() is some(order) { shown.push(order) }
    replay.advance()
  }

  expect shown == journal.orders
  expect is_same(replay.game, journal.game) and not replay.is_playing
}

test "stepping back retraces the game, and stops at its start" {
  (journal, states) = played(1)
  var replay = Replay.new(journal)
  replay.seek(30)
  for state in reverse states[..31] {
    expect is_same(replay.game, state)
    replay.step_back()
  }

  expect replay.position() == 0
}

test "skipping by orders finds each one, with its danger on the board" {
  (journal, _) = played(2)
  var replay = Replay.new(journal)
  for order in journal.orders {
    replay.to_next_order()
    expect replay.is_at_order() and replay.current_order() == order
    if order.danger is some(move) { expect replay.game.army.coming_moves().has(move) }
  }

  replay.to_next_order()
  expect replay.game.is_over()
  for order in reverse journal.orders.last_items(3) {
    replay.to_previous_order()
    expect replay.is_at_order() and replay.current_order() == order
  }
}

test "a replay that has ended plays again from the start" {
  var replay = Replay.new(played(1).0)
  replay.seek(replay.length())
  replay.toggle_playing()
  expect replay.is_playing and replay.position() == 0
}
