// In this game, the rook announces e7-e4 at tick 10, and takes an idle king at tick 19.
fn idle_until(tick: Tick, first_letters: [(Direction, Service)] = []) -> Game {
  var game = Game.new(1)
  for (direction, service) in first_letters { _ = game.mail(direction, service) }
  while game.now() < tick { game.tick() }
  game
}

fn every_letter_by(service: Service) -> List<Choice> {
  Direction.all.map(direction => Choice.mail(direction, service))
}

test "on the tick before a blow, only express is a way out" {
  expect ways_out(idle_until(18), 19) == every_letter_by(:express)
}

test "he has to outlive the tick of his fall, and no more" {
  expect ways_out(idle_until(18), 18).has(:mail_nothing)
  expect ways_out(idle_until(18), 20).has(:mail(:east, :express))
  expect not ways_out(idle_until(18), 21).has(:mail(:east, :express))
}

test "a fallen king has no way out" { expect ways_out(idle_until(19), 19).is_empty() }

test "with no stamp, an express letter isn't a way out" {
  both_stamps = [(Direction.north, Service.express), (:south, :express)]
  expect ways_out(idle_until(15, both_stamps), 19) == every_letter_by(:ordinary)
  expect ways_out(idle_until(16, both_stamps), 19).is_empty()
}

test "with a full postbag, an ordinary letter isn't a way out" {
  var game = idle_until(15)
  for _ in 0..3 {
    for direction in [Direction.west, :east] { _ = game.mail(direction, :ordinary) }
  }

  // The knight lands on d3 at tick 16.
  safe_letters = every_letter_by(:express).filter(choice => choice is not :mail(:south_west, _))
  expect ways_out(game, 16) == [Choice.mail_nothing] + safe_letters
}

test "a move that isn't announced yet counts too" {
  game = idle_until(9)
  expect game.next_blow() is none and not ways_out(game, 19).has(:mail_nothing)
}
