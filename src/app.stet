// The program's whole state. It knows nothing about the terminal.
import ./desk { Desk }
import ./replay { Replay }

pub type Screen = playing(Desk) | replaying(Replay)

pub type App { pub screen: Screen, seed: Int }

pub fn App.new(seed: Int) -> App { App { screen: :playing(Desk.new(seed)), seed } }

pub fn App.start_game(edit self) {
  @seed = @seed +% 1
  @screen = :playing(Desk.new(@seed))
}

pub fn App.has_king_just_fallen(self) -> Bool {
  @screen is :playing(desk) and desk.game().is_over()
}

pub fn App.start_replay(edit self) {
  :playing(desk) = @screen else panic("a replay only follows a game")
  @screen = :replaying(Replay.new(desk.journal))
}
