// No square is safe: a king who's left alone falls within 120 ticks.
import codec
import random
import sha256
import ./adviser { advise }
import ./army { Army }
import ./board { Direction, Piece, Square, all_squares }
import ./game { Game, staged_game }
import ./notation { at }
import ./player { Player }
import ./post { Service, Tick }
import ./referee { refereed_tick }

// Mails nothing more, and expects him to fall within 120 ticks of the last letter's arrival, or of
// `since` if the post is empty.
fn expect_hunted_down(edit game: Game, since: Int) {
  deadline = (game.route().last()?.letter.arrival else since) + 120
  while not game.is_over() and game.now() < deadline { refereed_tick(edit game) }
  expect game.is_over()
}

test "a king who gets no letters is hunted down" {
  var game = Game.new(each(0..20))
  while not game.is_over() and game.now() < 120 { refereed_tick(edit game) }
  expect game.is_over()
}

test "a king who hides in a corner is still attacked" {
  (seed, script, deadline) = each((33, "ccc....wx", 128), (1, "ccc.w......x............wx", 143))
  var player = Player.at_title((80, 22), seed)
  player.play("\r{script}")
  while not player.game().is_over() and player.game().now() < deadline { player.wait(1) }
  expect player.sees("takes the king on h1.")
}

// He writes only to answer a warning, or to step toward his hiding place when that's safe.
fn hider_letter(game: Game, place: Square) -> (Direction, Service)? {
  if game.next_blow() is not none { return advise(game) }

  end = game.squares_ahead().last() else game.king
  way = try Direction.all.min_by(way => end.step(way).steps_to(place))
  if end == place or game.post.is_full() or game.army.is_aiming_at(end.step(way)) { return none }
  (way, :ordinary)
}

// Hides until this tick, or until he falls. Returns the tick on which the last letter arrives.
fn hide(edit game: Game, place: Square, until: Int) -> Int {
  var last_arrival = 0
  while not game.is_over() and game.now() < until {
    if hider_letter(game, place) is some((way, service)) {
      last_arrival = max(last_arrival, game.mail(way, service).arrival)
    }

    game.tick()
  }

  last_arrival
}

type Stay = Int where 0 <= it < 500

test "wherever he hides, and for however long, he falls once the letters stop" (
  seed: Int,
  until: Stay,
) {
  set_time_limit(120s)
  for place in all_squares {
    var game = Game.new(seed)
    last_arrival = hide(edit game, place, until)
    expect_hunted_down(edit game, last_arrival)
  }
}

test "hiding in a corner and answering the warnings doesn't outlast twenty waves" {
  var game = Game.new(each(0..6))
  _ = hide(edit game, at(each("a1", "h1", "a8", "h8")), until: 20 * 48)
  expect game.is_over()
}

// Leaves him alone from this tick. The worst that can be is that he was attacked just as his last
// letter arrived, so the 120 ticks count from that attack.
fn expect_siege_ends(now: Tick, last_attack: Tick, king: Square, army: Army, seed: Int) {
  var game = staged_game(now, last_attack, king, army, seed)
  expect_hunted_down(edit game, since: last_attack)
}

// They crowd around the king, and none of them can strike from where it stands.
fn crowd_around(king: Square, size: Int, edit rng: random.Rng) -> Army {
  var army = Army.new()
  for index in 0..size {
    piece = Piece.all[index % 3]
    nearest = all_squares
      .filter(square => square != king and not army.occupies(square))
      .filter(square => not piece.reaches(square, king))
      .sorted_by(square => square.steps_to(king))
    army.enlist(piece, nearest[rng.below(4)])
  }

  army
}

test "on every square and in every wave, a crowd that's in its own way still gets him" (seed: Int) {
  set_time_limit(120s)
  var rng = random.stream(seed, 1)
  for king in all_squares {
    now = rng.below(12 * 48)
    army = crowd_around(king, min(3 + now / 48, 12) - rng.below(3), edit rng)
    for last_attack in [now, max(now - 48, 0)] {
      expect_siege_ends(now, last_attack, king, army, seed)
    }
  }
}

// No knight can get at h1 until a rook has made way for a bishop, and that bishop has moved too.
test "so does one that has boxed itself in" (seed: Int) {
  var army = Army.new()
  for name in ["e1", "e3", "f4", "h4"] { army.enlist(:rook, at(name)) }
  for name in ["f2", "g1", "g3", "h2"] { army.enlist(:bishop, at(name)) }
  for name in ["f1", "f3", "g2", "h3"] { army.enlist(:knight, at(name)) }
  expect_siege_ends(10 * 48, last_attack: each(10, 9) * 48, at("h1"), army, seed)
}

// Players know a seed by its opening, so no change of tactics may alter it.
test "up to tick 48, each seed plays as it always has" {
  var record = ""
  for seed in 0..256 {
    var game = Game.new(seed)
    while not game.is_over() and game.now() < 48 {
      _ = hide(edit game, all_squares[seed % 64], until: game.now() + 1)
      record.add("{game.king} {game.army.enemies} {game.loose_stamps}\n")
    }
  }

  expect codec.hex(sha256.sha256(record))
    == "d8f0a4dcb579cdcf1b4a094af7ea56d34d3b9690f377f2084ec19758262565f1"
}
