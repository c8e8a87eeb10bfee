import ./adviser { mail_advice }
import ./notation { army_announcing, at, move_of }
import ./referee { refereed_tick }

fn quiet_game() -> Game { Game { rng: random.new(0) } }

// The king is on e4, where a rook is to land on the given tick.
fn under_attack(due: Tick) -> Game {
  Game { ..quiet_game(), army: army_announcing([move_of(:rook, "a4-e4", due)], starting_square) }
}

// A game that has come to this, on the tick `now`, with nothing in the post.
pub fn staged_game(now: Tick, last_attack: Tick, king: Square, army: Army, seed: Int) -> Game {
  var post = Post.new()
  for _ in 0..now { _ = post.advance() }
  Game { king, post, army, last_attack, rng: random.new(seed) }
}

fn Game.wait(edit self, ticks: Int) {
  for _ in 0..ticks { @tick() }
}

fn Game.route_text(self) -> Text { @route().map(waypoint => "{waypoint.square}").join(" ") }

test "the king doesn't move until the letter arrives" {
  var game = quiet_game()
  _ = game.mail(:north, :ordinary)
  game.wait(3)
  expect game.king == at("e4") and game.route_text() == "e5"
  game.tick()
  expect game.king == at("e5") and game.route_text() == ""
}

test "an express letter moves the whole route that follows it" {
  var game = quiet_game()
  for _ in 0..2 { _ = game.mail(:north, :ordinary) }
  expect game.route_text() == "e5 e6"
  _ = game.mail(:west, :express)
  expect game.route_text() == "d4 d5 d6"
}

test "an order that points off the board is used up, unless an express letter makes room" {
  var game = Game { ..quiet_game(), king: at("h4") }
  _ = game.mail(:north_east, :ordinary)
  expect game.route_text() == "h4"
  _ = game.mail(:west, :express)
  expect game.route_text() == "g4 h5"
}

test "a letter that arrives with the blow is in time" {
  var game = under_attack(4)
  _ = game.mail(:north, :ordinary)
  game.wait(4)
  expect not game.is_over() and game.army.occupies(at("e4"))
}

test "a letter that's a tick late doesn't save him" {
  var game = under_attack(3)
  _ = game.mail(:north, :ordinary)
  game.wait(3)
  expect game.fatal_move == move_of(:rook, "a4-e4", 3)
}

test "the king captures an enemy that he walks over, even as it's about to move" {
  var game = Game {
    ..quiet_game(),
    army: army_announcing([move_of(:rook, "e5-f5", 4)], starting_square),
  }

  _ = game.mail(:north, :ordinary)
  _ = game.mail(:east, :ordinary)
  game.wait(4)
  expect game.king == at("f5") and not game.is_over()
  expect game.news.captured.map(enemy => enemy.square) == [at("e5")]
}

test "express letters use up the stamps, and are then refused" {
  var game = quiet_game()
  for _ in 0..2 { _ = game.mail(:north, :express) }
  expect game.mail(:north, :express) fails NoStamps {}
  _ = game.mail(:west, :ordinary)
  expect game.stamps == 0 and game.route_text() == "e5 e6 d6"
}

test "a stamp is collected once, even if he crosses it twice in a tick" {
  var game = Game { ..quiet_game(), loose_stamps: [at("a1"), at("e5")] }
  for direction in [Direction.north, :north, :south, :south] { _ = game.mail(direction, :ordinary) }
  game.wait(4)
  expect game.stamps == 3 and game.news.stamps_collected == 1 and game.loose_stamps == [at("a1")]
}

test "a game starts with one stamp on the board, out of the king's reach" (seed: Int) {
  game = Game.new(seed)
  expect game.loose_stamps is [stamp] and stamp.steps_to(game.king) >= 2
}

test "a move stops being a blow once a letter will get him away in time" {
  var game = under_attack(3)
  _ = game.mail(:north, :ordinary)
  expect game.next_blow() == move_of(:rook, "a4-e4", 3)
  _ = game.mail(:north, :express)
  expect game.next_blow() is none
}

test "a move isn't a blow if the route captures the attacker first" {
  var game = Game { ..quiet_game(), army: army_announcing([move_of(:rook, "e5-e4", 4)], at("e4")) }
  _ = game.mail(:north, :ordinary)
  _ = game.mail(:south, :ordinary)
  expect game.next_blow() is none
}

test "an enemy aims at where the letters in the post will have put the king" {
  var game = quiet_game()
  game.army.enlist(:rook, at("e8"))
  _ = game.mail(:north, :ordinary)
  game.tick()
  expect game.next_blow() == move_of(:rook, "e8-e5", 10)
}

// The stamps make sure that he lives to meet a full army on the shortest notice.
test "a king with endless stamps meets twelve enemies, and no rule is broken" {
  var game = Game { ..Game.new(each(0..3)), stamps: 10_000 }, most_enemies = 0
  while not game.is_over() and game.wave() <= 13 {
    mail_advice(edit game)
    refereed_tick(edit game)
    most_enemies = max(most_enemies, game.army.enemies.size)
  }

  expect most_enemies == 12 and game.wave() == 14
}
