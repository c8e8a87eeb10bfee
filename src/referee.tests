// Plays whole games, and judges each tick by rules that are written without the game's own code.
import random
import ./adviser { mail_advice }
import ./army { Move }
import ./board { Direction, Square }
import ./game { Game, NoStamps }
import ./post { PostbagFull, Service }
import ./random_letters { random_letter }

fn is_chess_move(move: Move, friends: [Square], king: Square) -> Bool {
  (across, up) = (move.to.file - move.from.file, move.to.rank - move.from.rank)
  if friends.has(move.to) { return false }
  if move.piece is :knight { return (across * up).abs() == 2 }

  for distance in 1..max(across.abs(), up.abs()) {
    passed = Square {
      file: move.from.file + distance * across.sign(),
      rank: move.from.rank + distance * up.sign(),
    }

    if passed == king or friends.has(passed) { return false }
  }

  if move.piece is :rook { across * up == 0 } else { across.abs() == up.abs() }
}

fn refereed_mail(edit game: Game, direction: Direction, service: Service) {
  before = copy game
  in_postbag = before.route().count(stop => stop.letter.service is :ordinary)
  if service is :express and before.stamps == 0 {
    expect game.mail(direction, service) fails NoStamps {}
  } else if service is :ordinary and in_postbag >= 6 {
    expect game.mail(direction, service) fails PostbagFull {}
  } else {
    expect game.mail(direction, service).number == before.post.mailed_count + 1
    return
  }

  expect (game.route(), game.stamps) == (before.route(), before.stamps)
  expect game.post.mailed_count == before.post.mailed_count
}

pub fn refereed_tick(edit game: Game) {
  before = copy game
  game.tick()

  path = before.route().filter(stop => stop.letter.arrival == game.now()).map(stop => stop.square)
  expect game.king == (path.last() else before.king)
  expect game.route() == before.route()[path.size..]
  expect game.stamps == before.stamps + before.loose_stamps.count(stamp => path.has(stamp))

  survivors = before.army.enemies.filter(enemy => not path.has(enemy.square))
  var squares = survivors.map(enemy => enemy.square)
  for index, enemy in survivors {
    move = enemy.announced else continue
    expect move.due >= game.now()
    if move.due == game.now() and is_chess_move(move, squares, game.king) {
      squares[index] = move.to
    }
  }

  if game.news.recruit is some(recruit) { squares.push(recruit.square) }
  expect game.army.enemies.map(enemy => enemy.square) == squares
  expect game.is_over() == squares.has(game.king)

  // The warning of a blow is neither missed nor a false alarm.
  for move in before.army.coming_moves().filter(move => move.due == game.now()) {
    expect before.is_blow(move) == (game.fatal_move == some(move))
  }

  for move in game.army.coming_moves() {
    expect before.army.coming_moves().has(move) or move.due >= game.now() + 3
  }

  if not game.is_over() {
    expect_wave_kept_up(before, game, survivors.size)
    expect_stamp_dropped(game, before.loose_stamps.count(stamp => not path.has(stamp)))
  }
}

fn expect_wave_kept_up(before: Game, game: Game, survivors: Size) {
  waves_past = game.now() / 48
  is_one_missing = survivors < min(3 + waves_past, 12)
  expect (game.news.recruit is not none) == (is_one_missing and game.now() % 4 == 0)

  for move in game.army.coming_moves().filter(move => not before.army.coming_moves().has(move)) {
    first_notice = match move.piece {
      :rook => 9
      :bishop => 8
      :knight => 7
    }

    expect move.due == game.now() + max(first_notice - waves_past, 3)
  }
}

fn expect_stamp_dropped(game: Game, left: Size) {
  expect game.loose_stamps.size == left + if game.now() % 16 == 0 and left < 2 { 1 } else { 0 }
  expect game.loose_stamps[left..].all(stamp => stamp.steps_to(game.king) >= 2)
}

test "careful play outlasts four waves, but not twenty" {
  var game = Game.new(each(0..8))
  while not game.is_over() and game.wave() <= 20 {
    mail_advice(edit game)
    refereed_tick(edit game)
  }

  expect game.is_over() and game.wave() > 4
}

test "a flood of random letters breaks no rule" (seed: Int) {
  var game = Game.new(seed), rng = random.stream(seed, 1)
  while not game.is_over() {
    for _ in 0..rng.below(4) {
      (direction, service) = random_letter(edit rng)
      refereed_mail(edit game, direction, service)
    }

    refereed_tick(edit game)
  }
}
