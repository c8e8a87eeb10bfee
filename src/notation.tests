// Lets tests name squares and moves as a chess player would.
import ./army { Army, Move }
import ./board { Piece, Square }
import ./post { Tick }

pub fn at(name: Str) -> Square {
  Square { file: Int(name[0] - 'a'), rank: Int(name[1] - '1') }
}

// Takes squares such as "a1-a4".
pub fn move_of(piece: Piece, squares: Str, due: Tick) -> Move {
  Move { piece, from: at(squares[..2]), to: at(squares[3..]), due }
}

pub fn army_announcing(moves: [Move], king: Square) -> Army {
  var army = Army.new()
  for index, move in moves {
    army.enlist(move.piece, move.from)
    army.announce(index, move, king)
  }

  army
}
