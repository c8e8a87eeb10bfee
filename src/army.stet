// The enemy pieces, and the rules that bind them: announce a legal move, and then make only that.
// Which move to announce is up to the caller.
import ./board { Piece, Square }
import ./post { Tick }

// A move that has been announced for the tick `due`.
pub data Move { piece: Piece, from: Square, to: Square, due: Tick }

pub data Enemy { piece: Piece, square: Square, announced: Move? = none }

pub fn Enemy.move_to(self, to: Square, due: Tick) -> Move {
  Move { piece: @piece, from: @square, to, due }
}

// The enemies are listed by when they joined, which is also the order that they move in.
pub type Army { pub readonly enemies: List<Enemy> = [] }
  claim stand_apart(@enemies)
  claim every enemy in @enemies { has_fair_announcement(enemy) }

spec fn stand_apart(enemies: [Enemy]) -> Bool {
  every j in 0..enemies.size {
    every i in 0..j { enemies[i].square != enemies[j].square }
  }
}

spec fn has_fair_announcement(enemy: Enemy) -> Bool {
  move = enemy.announced else return true
  move.piece == enemy.piece and move.from == enemy.square and move.piece.reaches(move.from, move.to)
}

// The rules of chess: a piece moves in its own way, over nobody, and never onto its own side.
pub spec fn is_legal(move: Move, enemies: [Enemy], king: Square) -> Bool {
  move.piece.reaches(move.from, move.to)
    and not king.is_between(move.from, move.to)
    and every other in enemies {
      other.square != move.to and not other.square.is_between(move.from, move.to)
    }
}

pub spec fn is_in_the_way(square: Square, move: Move) -> Bool {
  square == move.to or square.is_between(move.from, move.to)
}

// Nobody stands in the way of an announced move, or is going to land there.
pub spec fn keep_clear(enemies: [Enemy]) -> Bool {
  every mover in enemies {
    every other in enemies { lets_pass(other, mover) }
  }
}

pub spec fn lets_pass(other: Enemy, mover: Enemy) -> Bool {
  move = mover.announced else return true
  if is_in_the_way(other.square, move) { return false }
  landing = other.announced?.to else return true
  other == mover or not is_in_the_way(landing, move)
}

pub fn Army.new() -> Army { Army {} }

pub fn Army.occupies(self, square: Square) -> Bool { @enemies.any(enemy => enemy.square == square) }

pub fn Army.is_aiming_at(self, square: Square) -> Bool {
  @enemies.any(enemy => enemy.announced?.to == some(square))
}

// The announced moves, soonest first.
pub fn Army.coming_moves(self) -> List<Move> {
  claim every move in result { is_announced(move, @enemies) }
  claim every enemy in @enemies {
    if enemy.announced is some(move) { result.has(move) }
  }

  @enemies.filter_map(enemy => enemy.announced).sorted_by(move => move.due)
}

pub fn Army.allows(self, move: Move, king: Square) -> Bool {
  claim result == is_legal(move, @enemies, king)

  move.piece.reaches(move.from, move.to)
    and not @occupies(move.to)
    and not king.is_between(move.from, move.to)
    and not @enemies.any(other => other.square.is_between(move.from, move.to))
}

pub fn Army.enlist(edit self, piece: Piece, square: Square) {
  proved require not @occupies(square)

  claim @enemies == old @enemies + [Enemy { piece, square }]

  @enemies.push(Enemy { piece, square })
}

// An announcement can't be taken back or changed.
pub fn Army.announce(edit self, index: Size, move: Move, king: Square) {
  require index < @enemies.size
  proved require @enemies[index] == Enemy { piece: move.piece, square: move.from, announced: none }
  proved require is_legal(move, @enemies, king)

  claim @enemies == (old @enemies).with_item_at(index, announcer(move))
  claim if keep_clear(old @enemies) and fits_in(move, old @enemies) { keep_clear(@enemies) }

  @enemies[index].announced = move
}

spec fn announcer(move: Move) -> Enemy {
  Enemy { piece: move.piece, square: move.from, announced: move }
}

// This move doesn't land in the way of any that's announced, and none lands in its way.
pub spec fn fits_in(move: Move, enemies: [Enemy]) -> Bool {
  every enemy in enemies {
    if enemy.announced is some(other) {
      not is_in_the_way(move.to, other) and not is_in_the_way(other.to, move)
    }
  }
}

// Removes the enemy on this square, and with it the move that it announced.
pub fn Army.capture(edit self, square: Square) -> Enemy? {
  claim not @occupies(square)
  claim @enemies == (old @enemies).filter(enemy => enemy.square != square)
  claim every enemy: Enemy {
    (result == some(enemy)) == ((old @enemies).has(enemy) and enemy.square == square)
  }

  index = try @enemies.find_where(enemy => enemy.square == square)
  @enemies.remove(index)
}

// Plays the moves that are due, and returns those that were made.
pub fn Army.march(edit self, now: Tick, king: Square) -> List<Move> {
  claim @enemies.size == old @enemies.size
  claim has_marched(old @enemies, @enemies, now, king)
  claim lists_moves_made(result, old @enemies, @enemies)
  claim every move in result { move.due == now and is_announced(move, old @enemies) }
  claim every index, enemy in @enemies { has_kept_its_word((old @enemies)[index], enemy, now) }

  // If they keep clear of each other, only the king can spoil a move.
  claim if keep_clear(old @enemies) { keep_clear(@enemies) }
  claim if keep_clear(old @enemies) {
    every enemy in old @enemies {
      if enemy.announced is some(move) and move.due == now {
        result.has(move) or king.is_between(move.from, move.to)
      }
    }
  }

  var made = List<Move>()
  for index in 0..@enemies.size {
    if @take_turn(index, now, king) is some(move) { made.push(move) }
  }

  made
}

pub spec fn is_announced(move: Move, enemies: [Enemy]) -> Bool {
  any enemy in enemies { enemy.announced == some(move) }
}

// Each enemy makes its move just if that's due, and is legal when its turn comes. By then, those
// ahead of it in the list have moved. `after` may end with a recruit, of which this says nothing.
pub spec fn has_marched(before: [Enemy], after: [Enemy], now: Tick, king: Square) -> Bool {
  after.size >= before.size and every index, enemy in before {
    after[index].piece == enemy.piece
      and after[index].square
        == square_after_turn(enemy, after[..index] + before[index..], now, king)
  }
}

spec fn square_after_turn(enemy: Enemy, enemies: [Enemy], now: Tick, king: Square) -> Square {
  move = enemy.announced else return enemy.square
  if move.due == now and is_legal(move, enemies, king) { move.to } else { enemy.square }
}

pub spec fn lists_moves_made(moves: [Move], before: [Enemy], after: [Enemy]) -> Bool {
  after.size >= before.size
    and (every move in moves { is_announced(move, before) })
    and every index, enemy in before {
      if enemy.announced is some(move) { moves.has(move) == (after[index].square == move.to) }
    }
}

// Until its move is due, an enemy doesn't change. Then it's where it said, or else where it was.
pub spec fn has_kept_its_word(before: Enemy, after: Enemy, now: Tick) -> Bool {
  if before.announced is some(move) and move.due == now {
    after.piece == before.piece
      and after.announced is none
      and (after.square == move.to or after.square == before.square)
  } else {
    after == before
  }
}

// Someone may have got in the way since the move was announced, and then it's called off.
fn Army.take_turn(edit self, index: Size, now: Tick, king: Square) -> Move? {
  require index < @enemies.size

  claim if (old @enemies)[index].announced is some(move)
      and move.due == now
      and is_legal(move, old @enemies, king) {
    result == some(move) and @enemies[index].square == move.to
  } else {
    result is none and @enemies[index].square == (old @enemies)[index].square
  }

  claim if keep_clear(old @enemies) { keep_clear(@enemies) }

  move = try @enemies[index].announced
  if move.due != now { return none }

  is_clear = @allows(move, king)
  @enemies[index] = Enemy { piece: move.piece, square: if is_clear { move.to } else { move.from } }
  if is_clear { move } else { none }
}
