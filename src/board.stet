// The chessboard, the king's steps, and how the enemy pieces move.

pub const board_size = 8

pub type Coordinate = Int where 0 <= it < board_size

// File 0 and rank 0 are a1, at the bottom left.
pub data Square { file: Coordinate, rank: Coordinate }

pub Square is Shown {
  fn text(self) -> Text { "{file_name(@file)}{@rank + 1}" }
}

pub fn file_name(file: Coordinate) -> Char { Char("abcdefgh"[file]) }

pub const all_squares: List<Square> = List.filled_by(board_size * board_size, index => Square {
  file: index % board_size,
  rank: index / board_size,
})

pub fn Square.is_on_edge(self) -> Bool {
  min(@file, @rank) == 0 or max(@file, @rank) == board_size - 1
}

// How many steps a king needs to get there.
pub fn Square.steps_to(self, other: Square) -> Int {
  max((@file - other.file).abs(), (@rank - other.rank).abs())
}

pub table Direction | files: Int | ranks: Int {
  north             | 0          | 1
  north_east        | 1          | 1
  east              | 1          | 0
  south_east        | 1          | -1
  south             | 0          | -1
  south_west        | -1         | -1
  west              | -1         | 0
  north_west        | -1         | 1
}

// A step that would leave the board goes nowhere.
pub fn Square.step(self, direction: Direction) -> Square {
  claim @steps_to(result) <= 1

  file = Coordinate.of(@file + direction.files) else return self
  rank = Coordinate.of(@rank + direction.ranks) else return self
  Square { file, rank }
}

pub type Piece = rook | bishop | knight

// Whether the piece could make this move on an empty board.
pub fn Piece.reaches(self, from: Square, to: Square) -> Bool {
  claim if result { from != to }

  files = (to.file - from.file).abs()
  ranks = (to.rank - from.rank).abs()
  match self {
    :rook => (files == 0) != (ranks == 0)
    :bishop => files == ranks and files > 0
    :knight => (files == 1 and ranks == 2) or (files == 2 and ranks == 1)
  }
}

// Whether a piece slides over this square on its way. A knight's jump passes over none.
pub fn Square.is_between(self, from: Square, to: Square) -> Bool {
  is_in_box = min(from.file, to.file) <= @file <= max(from.file, to.file)
    and min(from.rank, to.rank) <= @rank <= max(from.rank, to.rank)
  is_in_box and (are_in_line(:rook, from, self, to) or are_in_line(:bishop, from, self, to))
}

fn are_in_line(piece: Piece, a: Square, b: Square, c: Square) -> Bool {
  piece.reaches(a, b) and piece.reaches(b, c) and piece.reaches(a, c)
}
