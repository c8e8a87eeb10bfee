// The program's whole state. It knows nothing about the terminal.
import ./desk { Desk }
import ./post { Tick }
import ./replay { Replay }

pub type Screen = title | playing(Desk) | replaying(Replay)

pub type App { pub screen: Screen = :title, pub readonly best_time: Tick? = none, next_seed: Int }

pub fn App.new(seed: Int) -> App { App { next_seed: seed } }

pub fn App.start_game(edit self) {
  @screen = :playing(Desk.new(@next_seed))
  @next_seed = @next_seed +% 1
}

pub fn App.has_king_just_fallen(self) -> Bool {
  @screen is :playing(desk) and desk.game().is_over()
}

pub fn App.start_replay(edit self) {
  // It's the replay of the game that was just played.
  claim old @screen is :playing(played)
    and @screen is :replaying(replay)
    and identical(replay.journal, played.journal)

  :playing(desk) = @screen else panic("a replay only follows a game")
  @best_time = max(@best_time else 0, desk.game().now())
  @screen = :replaying(Replay.new(desk.journal))
}
