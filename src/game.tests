import ./notation { army_announcing, at, move_of }

// The king is on e4, where a rook is to land on the given tick.
fn under_attack(due: Tick) -> Game {
  Game { army: army_announcing([move_of(:rook, "a4-e4", due)], starting_square) }
}

fn Game.wait(edit self, ticks: Int) {
  for _ in 0..ticks { @tick() }
}

fn Game.route_text(self) -> Text { @route().map(waypoint => "{waypoint.square}").join(" ") }

test "the king doesn't move until the letter arrives" {
  var game = Game {}
  _ = game.mail(:north, :ordinary)
  game.wait(3)
  expect game.king == at("e4") and game.route_text() == "e5"
  game.tick()
  expect game.king == at("e5") and game.route_text() == ""
}

test "an express letter moves the whole route that follows it" {
  var game = Game {}
  for _ in 0..2 { _ = game.mail(:north, :ordinary) }
  expect game.route_text() == "e5 e6"
  _ = game.mail(:west, :express)
  expect game.route_text() == "d4 d5 d6"
}

test "an order that points off the board is used up, unless an express letter makes room" {
  var game = Game { king: at("h4") }
  _ = game.mail(:north_east, :ordinary)
  expect game.route_text() == "h4"
  _ = game.mail(:west, :express)
  expect game.route_text() == "g4 h5"
}

test "a letter that arrives with the blow is in time" {
  var game = under_attack(4)
  _ = game.mail(:north, :ordinary)
  game.wait(4)
  expect not game.is_over() and game.army.occupies(at("e4"))
}

test "a letter that's a tick late doesn't save him" {
  var game = under_attack(3)
  _ = game.mail(:north, :ordinary)
  game.wait(3)
  expect game.fatal_move == move_of(:rook, "a4-e4", 3)
}

test "the king captures an enemy that he walks over, even as it's about to move" {
  var game = Game { army: army_announcing([move_of(:rook, "e5-f5", 4)], starting_square) }
  _ = game.mail(:north, :ordinary)
  _ = game.mail(:east, :ordinary)
  game.wait(4)
  expect game.king == at("f5") and not game.is_over()
  expect game.news.captured.map(enemy => enemy.square) == [at("e5")]
}
