// Every kind of screen that the player can be on, for the tests that try something on each.
import ./player { Player }

pub type Activity = at_title | running | standing_still | replaying

// The sign is some text that the screen shows there.
pub table Scene      | activity: Activity | is_practice: Bool | sign: Str {
  title              | :at_title          | false             | "Enter begin"
  opening            | :running           | false             | "Tick 0 "
  game               | :running           | false             | "Tick 2 "
  paused             | :standing_still    | false             | "Paused."
  paused_with_stamp  | :standing_still    | false             | "Paused."
  before_fall        | :running           | false             | "HITS HIM in 2 "
  fallen             | :standing_still    | false             | "takes the king"
  replay             | :replaying         | false             | "Space pause"
  replay_with_orders | :replaying         | false             | "struck him"
  last_chance        | :replaying         | false             | "His last chance"
  practice_waiting   | :standing_still    | true              | "The clock waits"
  practice_running   | :running           | true              | "#1 → ▣ to f4"
  practice_fallen    | :standing_still    | true              | "takes the king"
  practice_replay    | :replaying         | true              | "Space pause"
  next_game          | :running           | false             | "Your best time"
}

// With seed 1, the rook takes an idle king at tick 19. A replay starts six ticks after a fall, and
// the scripts wait one more, so that it's under way.
const fall_tick = 19
const ticks_until_replay = 6 + 1

fn idle(ticks: Size) -> Text { ".".repeat(ticks) }

// What gets there from the title screen, for `Player.play`.
fn Scene.script(self) -> Text {
  match self {
    :title => ""
    :opening => "\r"
    :game => "\r.."
    :paused => "\r..p"
    :paused_with_stamp => "\r .p"
    :before_fall => "\r{idle(fall_tick - 2)}"
    :fallen => "\r{idle(fall_tick + 1)}"
    :replay => "\r{idle(fall_tick + ticks_until_replay)}"
    // He falls at tick 10, and the replay has just begun.
    :replay_with_orders => "\r..www{idle(14)}"  // its first step, after a fall at tick 10
    :last_chance => "{Scene.replay.script()}l"
    :practice_waiting => "{Scene.last_chance.script()}t"
    :practice_running => "{Scene.practice_waiting.script()}D"
    :practice_fallen => "{Scene.practice_waiting.script()}p."
    :practice_replay => "{Scene.practice_fallen.script()}{idle(ticks_until_replay)}"
    :next_game => "{Scene.practice_replay.script()}\r"
  }
}

// A player who has just got there, on the smallest screen.
pub fn Scene.player(self) -> Player {
  var player = Player.at_title((80, 22))
  player.play(@script())
  player
}

// Expects that these keys change nothing there, either at once or later.
pub fn Scene.expect_ignores(self, keys: Str) {
  var player = @player(), untouched = @player()
  player.play(keys)
  player.expect_in_step_with(edit untouched)
}

test "each script gets to its scene" {
  scene = each(Scene.all)
  var player = scene.player()
  expect player.sees(scene.sign) and player.sees("PRACTICE") == scene.is_practice
  expect player.sees("Replay") == (scene.activity is :replaying)
  if scene.activity is :running | :standing_still {
    now = player.game().now()
    player.wait(1)
    expect (player.game().now() > now) == (scene.activity is :running)
  }
}
