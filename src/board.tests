import ./notation { at }

fn names_where(is_wanted: fn(Square) -> Bool) -> Text {
  all_squares.filter(is_wanted).map(square => "{square}").join(" ")
}

test "each direction is one step that way" {
  expect Direction.all.map(way => "{at("d4").step(way)}").join(" ") == "d5 e5 e4 e3 d3 c3 c4 c5"
}

test "a step off the board doesn't slide along its edge" {
  expect at("a4").step(each(:west, :north_west, :south_west)) == at("a4")
  expect at("h8").step(each(:north, :east, :south_east)) == at("h8")
}

test "the edge has 28 squares" {
  expect all_squares.count(square => square.is_on_edge()) == 28
}

test "the pieces move as in chess" {
  from = at("b2")
  expect names_where(to => Piece.rook.reaches(from, to))
    == "b1 a2 c2 d2 e2 f2 g2 h2 b3 b4 b5 b6 b7 b8"
  expect names_where(to => Piece.bishop.reaches(from, to)) == "a1 c1 a3 c3 d4 e5 f6 g7 h8"
  expect names_where(to => Piece.knight.reaches(from, to)) == "d1 d3 a4 c4"
}

test "an empty board has the number of moves that chess books give" {
  (piece, moves) = each((Piece.rook, 896), (Piece.bishop, 560), (Piece.knight, 336))
  expect all_squares.sum(from => all_squares.count(to => piece.reaches(from, to))) == moves
}

test "a slide passes over just the squares that a walk along its line does" {
  for from in all_squares {
    for direction in Direction.all {
      var passed = List<Square>(), to = from
      while to.step(direction) != to {
        to = to.step(direction)
        expect all_squares.all(square => square.is_between(from, to) == passed.has(square))
        passed.push(to)
      }
    }
  }
}

test "a knight passes over nothing" {
  for from in all_squares {
    for to in all_squares.filter(square => Piece.knight.reaches(from, square)) {
      expect names_where(square => square.is_between(from, to)) == ""
    }
  }
}
