// The chessboard, the king's steps, and how the enemy pieces move.

pub const board_size = 8

pub type Coordinate = Int where 0 <= it < board_size

// File 0 and rank 0 are a1, at the bottom left.
pub data Square { file: Coordinate, rank: Coordinate }

pub Square is Shown {
  fn text(self) -> Text { "{file_name(@file)}{@rank + 1}" }
}

pub fn file_name(file: Coordinate) -> Char { Char("abcdefgh"[file]) }

pub const all_squares: List<Square> = List.filled_by(board_size * board_size, index => Square {
  file: index % board_size,
  rank: index / board_size,
})

pub fn Square.is_on_edge(self) -> Bool {
  min(@file, @rank) == 0 or max(@file, @rank) == board_size - 1
}

// How many steps a king needs to get there.
pub fn Square.steps_to(self, other: Square) -> Int {
  max((@file - other.file).abs(), (@rank - other.rank).abs())
}

pub table Direction | files: Int | ranks: Int {
  north             | 0          | 1
  north_east        | 1          | 1
  east              | 1          | 0
  south_east        | 1          | -1
  south             | 0          | -1
  south_west        | -1         | -1
  west              | -1         | 0
  north_west        | -1         | 1
}

// Whether `to` is this many squares from `from` in a straight line. The claims below judge the
// code's geometry by this, so it mustn't read Direction's columns or call that code.
spec fn lies_along(from: Square, direction: Direction, distance: Int, to: Square) -> Bool {
  (right, up) = (to.file - from.file, to.rank - from.rank)
  match direction {
    :north => right == 0 and up == distance
    :north_east => right == distance and up == distance
    :east => right == distance and up == 0
    :south_east => right == distance and up == -distance
    :south => right == 0 and up == -distance
    :south_west => right == -distance and up == -distance
    :west => right == -distance and up == 0
    :north_west => right == -distance and up == distance
  }
}

// A step that would leave the board goes nowhere.
pub fn Square.step(self, direction: Direction) -> Square {
  claim @steps_to(result) <= 1
  claim result == self or lies_along(self, direction, 1, result)
  claim every next: Square {
    if lies_along(self, direction, 1, next) { result == next }
  }

  file = Coordinate.of(@file + direction.files) else return self
  rank = Coordinate.of(@rank + direction.ranks) else return self
  Square { file, rank }
}

// The edge is where some step goes nowhere. `steps_to` counts the shortest walk, since no step
// gains more than one, and some step does gain one until he's there.
pub proof fn steps_measure_the_board(from: Square, to: Square) {
  claim from.is_on_edge() == any way in Direction.all { from.step(way) == from }
  claim from.steps_to(to) >= 0 and (from.steps_to(to) == 0) == (from == to)
  claim every way: Direction { from.step(way).steps_to(to) >= from.steps_to(to) - 1 }
  claim from == to
    or any way in Direction.all { from.step(way).steps_to(to) == from.steps_to(to) - 1 }
}

pub type Piece = rook | bishop | knight

// Whether the piece could make this move on an empty board.
pub fn Piece.reaches(self, from: Square, to: Square) -> Bool {
  claim if result { from != to }

  files = (to.file - from.file).abs()
  ranks = (to.rank - from.rank).abs()
  match self {
    :rook => (files == 0) != (ranks == 0)
    :bishop => files == ranks and files > 0
    :knight => (files == 1 and ranks == 2) or (files == 2 and ranks == 1)
  }
}

// A rook slides along a file or a rank, and a bishop along a diagonal. A knight jumps to the
// squares within two steps that neither of them could reach, as the Laws of Chess put it.
pub proof fn pieces_move_as_in_chess(from: Square, to: Square) {
  claim Piece.rook.reaches(from, to) == is_straight(from, to)
  claim Piece.bishop.reaches(from, to) == is_diagonal(from, to)
  claim Piece.knight.reaches(from, to)
    == (from.steps_to(to) == 2 and not is_straight(from, to) and not is_diagonal(from, to))
}

spec fn is_straight(from: Square, to: Square) -> Bool {
  any way in [Direction.north, :east, :south, :west] { is_slide(from, way, to) }
}

spec fn is_diagonal(from: Square, to: Square) -> Bool {
  any way in [Direction.north_east, :south_east, :south_west, :north_west] {
    is_slide(from, way, to)
  }
}

spec fn is_slide(from: Square, way: Direction, to: Square) -> Bool {
  from != to and lies_along(from, way, from.steps_to(to), to)
}

// Whether a piece slides over this square on its way. A knight's jump passes over none.
pub fn Square.is_between(self, from: Square, to: Square) -> Bool {
  is_in_box = min(from.file, to.file) <= @file <= max(from.file, to.file)
    and min(from.rank, to.rank) <= @rank <= max(from.rank, to.rank)
  is_in_box and (are_in_line(:rook, from, self, to) or are_in_line(:bishop, from, self, to))
}

fn are_in_line(piece: Piece, a: Square, b: Square, c: Square) -> Bool {
  piece.reaches(a, b) and piece.reaches(b, c) and piece.reaches(a, c)
}

// A square is passed over just if a slide gets to it, and then goes on the same way to its end.
pub proof fn only_a_slide_passes_over(square: Square, from: Square, to: Square) {
  claim square.is_between(from, to)
    == any way in Direction.all { is_slide(from, way, square) and is_slide(square, way, to) }
}
