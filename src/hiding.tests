// No square is safe: a king who's left alone falls within 120 ticks.
import ./player { Player }

test "a king who hides in a corner is still attacked" {
  (seed, script, deadline) = each((33, "ccc....wx", 128), (1, "ccc.w......x............wx", 143))
  var player = Player.at_title((80, 22), seed)
  player.play("\r{script}")
  while not player.game().is_over() and player.game().now() < deadline { player.wait(1) }
  expect player.sees("takes the king on h1.")
}
