import ./adviser { advise }
import ./player { Player }

test "the best time stays for the next game" {
  var player = Player.in_game()
  player.wait_for("Replay")
  player.press("\r")
  expect player.sees("Your best time is 0:09.")
}

test "a shorter game leaves the best time, and a longer one beats it" {
  var app = App.new(0), times = List<Int>()
  for advised_ticks in [0, 60, 0] {
    app.start_game()
    if edit app.screen is :playing(desk) {
      while not desk.game().is_over() {
        if desk.game().now() < advised_ticks and advise(desk.game()) is some((way, service)) {
          desk.mail(way, service)
        }

        desk.tick()
      }

      times.push(desk.game().now())
    }

    app.start_replay()
    expect app.best_time is some(best) and best == times.max()
  }

  expect times[0] < times[1] and times[1] > times[2]
}

test "each new game uses the next seed" {
  var player = Player.in_game(), fresh = Player.at_title((80, 24), seed: 2)
  player.wait_for("Replay")
  player.press("\r")
  fresh.press("\r")
  player.wait(9)
  fresh.wait(9)
  expect player.game().army == fresh.game().army
}
