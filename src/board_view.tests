import random
import ./adviser { mail_advice }
import ./board { Direction }
import ./notation { at }
import ./post { PostbagFull }
import ./random_letters { random_letter }

fn drawing(game: Game, scale: Scale) -> List<List<Char>> {
  var frame = Frame.new((scale.board_columns(), scale.board_rows()))
  draw(edit frame, game, scale, none)
  frame.text().lines().map(line => line.pad_end(scale.board_columns()).char_list())
}

fn rows_of(lines: [List<Char>], square: Square, scale: Scale) -> List<Text> {
  lines[(7 - square.rank) * scale.rows..][..scale.rows].map(line => {
    line[2 + square.file * scale.columns..][..scale.columns].map(char => "{char}").join("")
  })
}

// What's written on a square, without the blanks.
fn marks(lines: [List<Char>], square: Square, scale: Scale = :small) -> Text {
  rows_of(lines, square, scale).join("").replace(" ", "").replace("·", "")
}

test "the route shows each step, how soon it comes, and where it ends" {
  var game = Game.new(1)
  _ = game.mail(:north, :ordinary)
  _ = game.mail(:west, :express)
  lines = drawing(game, :small)
  expect ["e4", "d4", "d5", "e5"].map(name => marks(lines, at(name))) == ["♚", "←1", "♔↑4", ""]
}

// In this game, a stamp lies on c5 and a rook stands on h7.
test "the route's end is shown on a stamp, on an enemy, and where he stands" {
  (steps, end, expected) = each(
    ([Direction.west, :north, :west], "c5", "♔▣←4"),
    ([Direction.north_east, :north_east, :north_east], "h7", "♔♜↗4"),
    ([Direction.north, :east, :south_west], "e4", "♔♚↙4"),
  )
  var game = Game.new(1)
  for direction in steps { _ = game.mail(direction, :ordinary) }
  expect marks(drawing(game, :small), at(end)) == expected
}

// In this game, a bishop joins on the stamp on e1 at tick 4.
test "a stamp under an enemy is in the top right corner, and hides nothing" {
  (scale, expected) = each((Scale.small, "♔ ♝ ▣|↓4   "), (Scale.large, "♔ ▟▚▖ ▣| ▄▟█▙▄ |↓4     "))
  var game = Game.new(122)
  for _ in 0..4 { game.tick() }
  for _ in 0..3 { _ = game.mail(:south, :ordinary) }
  expect rows_of(drawing(game, scale), at("e1"), scale).join("|") == expected
}

test "a square that's visited twice says so" {
  var game = Game.new(1)
  _ = game.mail(:north, :ordinary)
  _ = game.mail(:south, :ordinary)
  _ = game.mail(:north, :ordinary)
  expect marks(drawing(game, :small), at("e5")) == "♔↑4+"
}

test "a square that's visited twice shows the sooner visit" {
  var game = Game.new(1)
  _ = game.mail(:east, :ordinary)
  _ = game.mail(:west, :ordinary)
  _ = game.mail(:north, :express)
  expect marks(drawing(game, :small), at("e5")) == "♔↑1+"
}

test "through a whole game, each piece and stamp is drawn on its square, and on no other" {
  var game = Game.new(1)
  while not game.is_over() {
    mail_advice(edit game)
    lines = drawing(game, :small)
    for square in all_squares {
      text = marks(lines, square)
      standing = game.army.enemies.first_where(enemy => enemy.square == square)?.piece
      for (piece, symbol) in [(Piece.rook, "♜"), (:bishop, "♝"), (:knight, "♞")] {
        expect text.contains(symbol) == (standing == some(piece))
      }

      expect text.contains("♚") == (square == game.king)
      expect text.contains("▣") == game.loose_stamps.has(square)
    }

    game.tick()
  }
}

test "through a whole game, nothing hides a blow's countdown or a step of the route" {
  scale = each(Scale.all)
  var game = Game.new(1)
  while not game.is_over() {
    mail_advice(edit game)
    lines = drawing(game, scale)
    for move in game.army.coming_moves() {
      expect marks(lines, move.to, scale).ends_with("×{move.due - game.now()}")
    }

    for stop in game.route() {
      text = marks(lines, stop.square, scale)
      step = "{look.arrow(stop.letter.direction)}{stop.letter.arrival - game.now()}"
      expect text.contains(step) or text.contains("+")
    }

    game.tick()
  }
}

test "whatever the route, its end is marked on its last square, and on no other" (
  seed: Int,
  scale: Scale,
) {
  var game = Game.new(seed), rng = random.stream(seed, 1)
  while not game.is_over() and game.now() < 48 {
    for _ in 0..rng.below(3) {
      (direction, service) = random_letter(edit rng, may_be_express: game.stamps > 0)
      _ = game.mail(direction, service) catch PostbagFull(_) { continue }
    }

    lines = drawing(game, scale)
    marked = all_squares.filter(square => {
      text = marks(lines, square, scale)
      text.contains("♔") or text.contains("╰───╯")
    })

    expect marked == game.route().last_items(1).map(stop => stop.square)
    game.tick()
  }
}
