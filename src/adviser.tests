// A careful player, for tests that need a long game.
import ./board { Direction }
import ./game { Game }
import ./post { Service }

// Returns the letter that helps most, or none if it's best to wait.
pub fn advise(game: Game) -> (Direction, Service)? {
  var best: (Direction, Service)? = none, best_prospects = prospects(game)
  for service in Service.all {
    for direction in Direction.all {
      var trial = copy game
      _ = trial.mail(direction, service) catch _ { continue }
      if prospects(trial) > best_prospects {
        best = (direction, service)
        best_prospects = prospects(trial)
      }
    }
  }

  best
}

pub fn mail_advice(edit game: Game) {
  if advise(game) is some((direction, service)) { _ = game.mail(direction, service) }
}

// Safety comes first, then saving stamps, and then getting near a loose one.
fn prospects(game: Game) -> (Int, Int, Int) {
  horizon = game.now() + 100
  blow = game.army.coming_moves().first_where(move => game.king_at(move.due) == move.to)
  to_stamp = game.loose_stamps.map(stamp => stamp.steps_to(game.king_at(horizon))).min() else 0
  (blow?.due else horizon, game.stamps, -to_stamp)
}
