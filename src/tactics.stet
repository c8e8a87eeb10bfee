// The enemy's general, who decides when pieces join and where they go. The army enforces the rules.
import random { Rng }
import ./army { Army, Enemy, Move, fits_in, is_in_the_way, is_legal }
import ./board { Piece, Square, all_squares }
import ./post { Tick }

const ticks_per_wave = 48
const ticks_between_recruits = 4
const max_strength = 12
const shortest_notice = 3

pub type Wave = Int where it >= 1

pub fn wave_at(now: Tick) -> Wave { now / ticks_per_wave + 1 }

// How many enemies the general keeps on the board.
fn strength(wave: Wave) -> Int { min(wave + 2, max_strength) }

table first_notice(piece: Piece) -> Int {
  :rook   => 9
  :bishop => 8
  :knight => 7
}

// How many ticks ahead a move is announced. In the end, that's too soon for the ordinary post.
pub fn notice(piece: Piece, wave: Wave) -> Int {
  max(first_notice(piece) - (wave - 1), shortest_notice)
}

// Returns the enemy that joins on this tick, if any. It enters on the edge, away from the king.
pub fn choose_recruit(army: Army, now: Tick, king: Square, edit rng: Rng) -> Enemy? {
  if now % ticks_between_recruits != 0 or army.enemies.size >= strength(wave_at(now)) {
    return none
  }

  entrances = all_squares.filter(square => {
    square.is_on_edge()
      and square.steps_to(king) >= 3
      and not army.occupies(square)
      and not is_spoken_for(army, square)
  })

  scarcest = Piece.all.min_by(piece => army.enemies.count(enemy => enemy.piece == piece))
  Enemy { piece: try scarcest, square: try rng.choice(entrances) }
}

// Returns the legal move that ends nearest to `target`, where the king is expected when it's due.
// No two enemies aim at one square, so once the target is taken, the rest cover his ways out.
pub fn choose_move(
  army: Army,
  enemy: Enemy,
  due: Tick,
  king: Square,
  target: Square,
  edit rng: Rng,
) -> Move? {
  claim if result is some(move) {
    move == enemy.move_to(move.to, due)
      and is_legal(move, army.enemies, king)
      and fits_in(move, army.enemies)
  }

  var squares = all_squares.filter(to => {
    army.allows(enemy.move_to(to, due), king)
      and not target.is_between(enemy.square, to)
      and not is_spoken_for(army, to)
      and not crosses_a_landing(army, enemy.square, to)
  })

  rng.shuffle(edit squares)  // This settles ties at random.
  enemy.move_to(try squares.min_by(to => squared_distance(to, target)), due)
}

// These two keep friends out of each other's way, so that only the king can spoil a move.
fn is_spoken_for(army: Army, square: Square) -> Bool {
  claim result == any enemy in army.enemies {
    enemy.announced is some(move) and is_in_the_way(square, move)
  }

  army.coming_moves().any(move => square == move.to or square.is_between(move.from, move.to))
}

fn crosses_a_landing(army: Army, from: Square, to: Square) -> Bool {
  army.coming_moves().any(move => move.to.is_between(from, to))
}

fn squared_distance(a: Square, b: Square) -> Int {
  (a.file - b.file).pow(2) + (a.rank - b.rank).pow(2)
}
