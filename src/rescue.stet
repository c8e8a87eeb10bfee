// What would have saved the king. Each choice is tried on a copy of the game, so the enemies answer
// it just as they really would have.
import ./board { Direction }
import ./game { Game, after_mailing, after_tick }
import ./post { Service, Tick }

pub type Choice = mail_nothing | mail(Direction, Service)

const all_choices: List<Choice> = [Choice.mail_nothing]
  + Service.all.flat_map(service => Direction.all.map(way => Choice.mail(way, service)))

// The choices with which he outlives the tick `fall`, if nothing is mailed after them.
pub fn ways_out(game: Game, fall: Tick) -> List<Choice> {
  claim every choice: Choice { result.has(choice) == is_way_out(choice, game, fall) }

  all_choices.filter(choice => saves_him(choice, game, fall))
}

fn saves_him(choice: Choice, game: Game, fall: Tick) -> Bool {
  claim result == is_way_out(choice, game, fall)

  var trial = copy game
  if trial.is_over() { return false }
  if choice is :mail(direction, service) {
    _ = trial.mail(direction, service) catch _ { return false }
  }

  spec chosen = trial
  while not trial.is_over() and trial.now() < fall {
    invariant is_alive_after(trial, fall) == is_alive_after(chosen, fall)

    trial.tick()
  }

  not trial.is_over()
}

pub spec fn is_way_out(choice: Choice, game: Game, fall: Tick) -> Bool {
  match choice {
    :mail_nothing => is_alive_after(game, fall)
    :mail(direction, service) =>
      after_mailing(game, direction, service) is some(mailed) and is_alive_after(mailed, fall)
  }
}

// Whether he's alive once this tick is over, if nothing more is mailed.
spec fn is_alive_after(game: Game, tick: Tick) -> Bool {
  decreases tick - game.now()

  if game.now() >= tick { return not game.is_over() }
  after_tick(game) is some(next) and is_alive_after(next, tick)
}
