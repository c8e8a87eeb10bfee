import ./adviser { advise }
import ./board { Piece }
import ./notation { army_announcing, at, move_of }
import ./referee { expect_hunted_down, refereed_tick }

fn quiet_game() -> Game { Game { rng: random.new(0) } }

// The king is on e4, where a rook is to land on the given tick.
fn under_attack(due: Tick) -> Game {
  Game { ..quiet_game(), army: army_announcing([move_of(:rook, "a4-e4", due)], starting_square) }
}

fn Game.wait(edit self, ticks: Int) {
  for _ in 0..ticks { @tick() }
}

fn Game.route_text(self) -> Text { @route().map(waypoint => "{waypoint.square}").join(" ") }

test "the king doesn't move until the letter arrives" {
  var game = quiet_game()
  _ = game.mail(:north, :ordinary)
  game.wait(3)
  expect game.king == at("e4") and game.route_text() == "e5"
  game.tick()
  expect game.king == at("e5") and game.route_text() == ""
}

test "an express letter moves the whole route that follows it" {
  var game = quiet_game()
  for _ in 0..2 { _ = game.mail(:north, :ordinary) }
  expect game.route_text() == "e5 e6"
  _ = game.mail(:west, :express)
  expect game.route_text() == "d4 d5 d6"
}

test "an order that points off the board is used up, unless an express letter makes room" {
  var game = Game { ..quiet_game(), king: at("h4") }
  _ = game.mail(:north_east, :ordinary)
  expect game.route_text() == "h4"
  _ = game.mail(:west, :express)
  expect game.route_text() == "g4 h5"
}

test "a letter that arrives with the blow is in time" {
  var game = under_attack(4)
  _ = game.mail(:north, :ordinary)
  game.wait(4)
  expect not game.is_over() and game.army.occupies(at("e4"))
}

test "a letter that's a tick late doesn't save him" {
  var game = under_attack(3)
  _ = game.mail(:north, :ordinary)
  game.wait(3)
  expect game.fatal_move == move_of(:rook, "a4-e4", 3)
}

test "the king captures an enemy that he walks over, even as it's about to move" {
  var game = Game {
    ..quiet_game(),
    army: army_announcing([move_of(:rook, "e5-f5", 4)], starting_square),
  }

  _ = game.mail(:north, :ordinary)
  _ = game.mail(:east, :ordinary)
  game.wait(4)
  expect game.king == at("f5") and not game.is_over()
  expect game.news.captured.map(enemy => enemy.square) == [at("e5")]
}

test "express letters use up the stamps, and are then refused" {
  var game = quiet_game()
  for _ in 0..2 { _ = game.mail(:north, :express) }
  expect game.mail(:north, :express) fails NoStamps {}
  _ = game.mail(:west, :ordinary)
  expect game.stamps == 0 and game.route_text() == "e5 e6 d6"
}

test "a stamp is collected once, even if he crosses it twice in a tick" {
  var game = Game { ..quiet_game(), loose_stamps: [at("a1"), at("e5")] }
  for direction in [Direction.north, :north, :south, :south] { _ = game.mail(direction, :ordinary) }
  game.wait(4)
  expect game.stamps == 3 and game.news.stamps_collected == 1 and game.loose_stamps == [at("a1")]
}

test "a game starts with one stamp on the board, out of the king's reach" (seed: Int) {
  game = Game.new(seed)
  expect game.loose_stamps is [stamp] and stamp.steps_to(game.king) >= 2
}

test "a move stops being a blow once a letter will get him away in time" {
  var game = under_attack(3)
  _ = game.mail(:north, :ordinary)
  expect game.next_blow() == move_of(:rook, "a4-e4", 3)
  _ = game.mail(:north, :express)
  expect game.next_blow() is none
}

test "a move isn't a blow if the route captures the attacker first" {
  var game = Game { ..quiet_game(), army: army_announcing([move_of(:rook, "e5-e4", 4)], at("e4")) }
  _ = game.mail(:north, :ordinary)
  _ = game.mail(:south, :ordinary)
  expect game.next_blow() is none
}

test "an enemy aims at where the letters in the post will have put the king" {
  var game = quiet_game()
  game.army.enlist(:rook, at("e8"))
  _ = game.mail(:north, :ordinary)
  game.tick()
  expect game.next_blow() == move_of(:rook, "e8-e5", 10)
}

// The stamps make sure that he lives to meet a full army on the shortest notice.
test "a king with endless stamps meets twelve enemies, and no rule is broken" {
  var game = Game { ..Game.new(each(0..3)), stamps: 10_000 }, most_enemies = 0
  while not game.is_over() and game.wave() <= 13 {
    if advise(game) is some((direction, service)) { _ = game.mail(direction, service) }
    refereed_tick(edit game)
    most_enemies = max(most_enemies, game.army.enemies.size)
  }

  expect most_enemies == 12 and game.wave() == 14
}

// Leaves him alone from this tick. The worst that can be is that he was attacked just as his last
// letter arrived, so the 120 ticks count from that attack.
fn expect_siege_ends(now: Tick, last_attack: Tick, king: Square, army: Army, seed: Int) {
  var post = Post.new()
  for _ in 0..now { _ = post.advance() }
  var game = Game { king, post, army, last_attack, rng: random.new(seed) }
  expect_hunted_down(edit game, since: last_attack)
}

// They crowd around the king, and none of them can strike from where it stands.
fn crowd_around(king: Square, size: Int, edit rng: random.Rng) -> Army {
  var army = Army.new()
  for index in 0..size {
    piece = Piece.all[index % 3]
    nearest = all_squares
      .filter(square => square != king and not army.occupies(square))
      .filter(square => not piece.reaches(square, king))
      .sorted_by(square => square.steps_to(king))
    army.enlist(piece, nearest[rng.below(4)])
  }

  army
}

test "on every square and in every wave, a crowd that's in its own way still gets him" (seed: Int) {
  set_time_limit(120s)
  var rng = random.stream(seed, 1)
  for king in all_squares {
    now = rng.below(12 * 48)
    army = crowd_around(king, min(3 + now / 48, 12) - rng.below(3), edit rng)
    for last_attack in [now, max(now - 48, 0)] {
      expect_siege_ends(now, last_attack, king, army, seed)
    }
  }
}

// No knight can get at h1 until a rook has made way for a bishop, and that bishop has moved too.
test "so does one that has boxed itself in" (seed: Int) {
  var army = Army.new()
  for name in ["e1", "e3", "f4", "h4"] { army.enlist(:rook, at(name)) }
  for name in ["f2", "g1", "g3", "h2"] { army.enlist(:bishop, at(name)) }
  for name in ["f1", "f3", "g2", "h3"] { army.enlist(:knight, at(name)) }
  expect_siege_ends(10 * 48, last_attack: each(10, 9) * 48, at("h1"), army, seed)
}
