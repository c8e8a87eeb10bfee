// Runs the whole interface with no terminal.
import extra/term_ui as ui
import ./adviser { advise }
import ./app { App }
import ./game { Game }
import ./replay { Replay }
import ./view

pub data Player { app: App, session: ui.Session, screen: Text = "" }

pub fn Player.at_title(size: (Int, Int), seed: Int = 1) -> Player {
  var player = Player { app: App.new(seed), session: ui.Session.new(size) }
  player.render()
  player
}

pub fn Player.in_game() -> Player {
  var player = Player.at_title((80, 24))
  player.press("\r")
  player
}

pub fn Player.game(self) -> Game {
  :playing(desk) = @app.screen else panic("no game is being played")
  desk.game()
}

pub fn Player.replay(self) -> Replay {
  :replaying(replay) = @app.screen else panic("no replay is on the screen")
  replay
}

pub fn Player.render(edit self) {
  frame = @session.render((edit provider) => with ui.View = edit provider { view.show(edit @app) })
  @screen = frame.text()
}

pub fn Player.press(edit self, keys: Str) {
  @session.send_keys(keys)
  @render()
}

// Presses these keys, and waits a tick for each full stop.
pub fn Player.play(edit self, script: Str) {
  for key in script.chars {
    if key == '.' { @wait(1) } else { @press("{key}") }
  }
}

pub fn Player.wait(edit self, ticks: Int) {
  for _ in 0..ticks {
    @session.advance(500ms)
    @render()
  }
}

// Lets time go by as the real program does, waking for each timer.
pub fn Player.spend(edit self, time: Duration) {
  var left = time
  while left > 0s {
    nap = min(@session.next_timeout() else left, left)
    @session.advance(nap)
    @render()
    left -= nap
  }
}

pub fn Player.resize(edit self, size: (Int, Int)) {
  @session.resize(size)
  @render()
}

// Plays as the adviser says, until this tick or else until the king falls. On each tick, the hooks
// run just before and just after the adviser's turn.
pub fn Player.follow_advice(
  edit self,
  until: Int = Int.max_value(),
  before_advice: fn(edit Player) = do_nothing,
  after_advice: fn(edit Player) = do_nothing,
) {
  while not @game().is_over() and @game().now() < until {
    before_advice(edit self)
    @take_advice()
    after_advice(edit self)
    @wait(1)
  }
}

pub fn do_nothing(edit _player: Player) {}

// Presses the key for the adviser's letter, if he has one.
fn Player.take_advice(edit self) {
  (direction, service) = advise(@game()) else return
  pad = if service is :express { "WEDCXZAQ" } else { "wedcxzaq" }
  @press("{Char(pad[Int(direction)])}")
}

// A run of blanks on the screen counts as one.
pub fn Player.sees(self, text: Str) -> Bool { @screen.words().list().join(" ").contains(text) }

pub fn Player.wait_for(edit self, text: Str) {
  for _ in 0..300 {
    if @sees(text) { break }
    @wait(1)
  }

  expect @sees(text)
}

// Expects both to see the same, now and for the next few ticks.
pub fn Player.expect_in_step_with(edit self, edit other: Player) {
  for _ in 0..8 {
    expect @screen == other.screen
    @wait(1)
    other.wait(1)
  }
}
