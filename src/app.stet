// The program's whole state. It knows nothing about the terminal.
import ./desk { Desk }
import ./post { Tick }
import ./replay { Replay }

pub type Screen = title | playing(Desk) | replaying(Replay)

pub type App {
  pub screen: Screen = :title,
  pub is_asking_to_quit: Bool = false,  // the screen stands still meanwhile
  pub readonly best_time: Tick? = none,
  next_seed: Int,
  real_replay: Replay? = none,  // set aside for as long as the screen shows practice
}
  // Only a new real game uses up a seed, and only the end of a real one sets the best time.
  claim every method except [start_game] { @next_seed == old @next_seed }
  claim every method except [start_replay] { @best_time == old @best_time }
  claim every method {
    if old @real_replay is not none { @best_time == old @best_time }
  }
  // Nothing touches the real game's replay while it's set aside.
  claim every method except [start_game, end_practice] {
    if old @real_replay is not none { identical(@real_replay, old @real_replay) }
  }

pub fn App.new(seed: Int) -> App { App { next_seed: seed } }

pub fn App.is_practice(self) -> Bool { @real_replay is not none }

// Nothing has changed, except perhaps that a game's clock has stopped.
pub spec fn App.has_stood_still_since(self, earlier: App) -> Bool {
  identical(self, App { ..earlier, screen: @screen })
    and if @screen is :playing(desk) and earlier.screen is :playing(before) {
      desk.has_stood_still_since(before)
    } else {
      identical(@screen, earlier.screen)
    }
}

pub fn App.start_game(edit self) {
  claim @screen is :playing(desk) and desk.journal.seed == old @next_seed and not @is_practice()
  claim @next_seed == old @next_seed +% 1

  @real_replay = none
  @screen = :playing(Desk.new(@next_seed))
  @next_seed = @next_seed +% 1
}

pub fn App.has_king_just_fallen(self) -> Bool {
  @screen is :playing(desk) and desk.game().is_over()
}

pub fn App.start_replay(edit self) {
  // It's the replay of the game that was just played.
  claim old @screen is :playing(played)
    and @screen is :replaying(replay)
    and identical(replay.journal, played.journal)
  claim @is_practice() == old @is_practice()

  :playing(desk) = @screen else panic("a replay only follows a game")
  if not @is_practice() { @best_time = max(@best_time else 0, desk.game().now()) }
  @screen = :replaying(Replay.new(desk.journal))
}

// Starts a practice game from the replay's step, unless the king has fallen there.
pub fn App.take_over(edit self) {
  claim old @screen is :replaying(shown)
    and if shown.game.is_over() {
      identical(self, old self)
    } else {
      @screen is :playing(desk)
        and identical(desk.journal.game, shown.game)
        and desk.clock is :waiting
        and @real_replay is some(real)
        and (old @is_practice() or real.is_paused_copy_of(shown))
    }

  :replaying(replay) = edit @screen else panic("only a replay can be taken over")
  if replay.game.is_over() { return }

  replay.pause()
  if @real_replay is none { @real_replay = replay }
  @screen = :playing(Desk.taking_over(replay))
}

// Forgets the practice game, and returns to the real game's replay.
pub fn App.end_practice(edit self) {
  claim @screen is :replaying(replay) and identical(old @real_replay, some(replay))
  claim not @is_practice()

  @screen = :replaying(@real_replay.take() else panic("only practice sets a replay aside"))
}
