// No square is safe: a king who's left alone falls within 120 ticks.
import codec
import sha256
import ./adviser { advise }
import ./board { Direction, Square, all_squares }
import ./game { Game }
import ./notation { at }
import ./player { Player }
import ./post { Service }
import ./referee { expect_hunted_down }

test "a king who hides in a corner is still attacked" {
  (seed, script, deadline) = each((33, "ccc....wx", 128), (1, "ccc.w......x............wx", 143))
  var player = Player.at_title((80, 22), seed)
  player.play("\r{script}")
  while not player.game().is_over() and player.game().now() < deadline { player.wait(1) }
  expect player.sees("takes the king on h1.")
}

// He writes only to answer a warning, or to step toward his hiding place when that's safe.
fn hider_letter(game: Game, place: Square) -> (Direction, Service)? {
  if game.next_blow() is not none { return advise(game) }

  end = game.squares_ahead().last() else game.king
  way = try Direction.all.min_by(way => end.step(way).steps_to(place))
  if end == place or game.post.is_full() or game.army.is_aiming_at(end.step(way)) { return none }
  (way, :ordinary)
}

// Hides until this tick, or until he falls. Returns the tick on which the last letter arrives.
fn hide(edit game: Game, place: Square, until: Int) -> Int {
  var last_arrival = 0
  while not game.is_over() and game.now() < until {
    if hider_letter(game, place) is some((way, service)) {
      last_arrival = max(last_arrival, game.mail(way, service).arrival)
    }

    game.tick()
  }

  last_arrival
}

type Stay = Int where 0 <= it < 500

test "wherever he hides, and for however long, he falls once the letters stop" (
  seed: Int,
  until: Stay,
) {
  set_time_limit(120s)
  for place in all_squares {
    var game = Game.new(seed)
    last_arrival = hide(edit game, place, until)
    expect_hunted_down(edit game, last_arrival)
  }
}

test "hiding in a corner and answering the warnings doesn't outlast twenty waves" {
  var game = Game.new(each(0..6))
  _ = hide(edit game, at(each("a1", "h1", "a8", "h8")), until: 20 * 48)
  expect game.is_over()
}

// Players know a seed by its opening, so no change of tactics may alter it.
test "up to tick 48, each seed plays as it always has" {
  var record = ""
  for seed in 0..256 {
    var game = Game.new(seed)
    while not game.is_over() and game.now() < 48 {
      _ = hide(edit game, all_squares[seed % 64], until: game.now() + 1)
      record.add("{game.king} {game.army.enemies} {game.loose_stamps}\n")
    }
  }

  expect codec.hex(sha256.sha256(record))
    == "d8f0a4dcb579cdcf1b4a094af7ea56d34d3b9690f377f2084ec19758262565f1"
}
