// The enemy's general, who decides when pieces join and where they go. The army enforces the rules.
import random { Rng }
import ./army { Army, Enemy, Move, fits_in, is_in_the_way, is_legal }
import ./board { Piece, Square, all_squares }
import ./post { Tick }

const ticks_per_wave = 48
const ticks_between_recruits = 4
const max_strength = 12
const shortest_notice = 3

// How long the general lets the king go unattacked before he plans a hunt. A king who's left alone
// has to fall within 120 ticks, and the hunt needs the rest of those.
const patience = 48

pub type Wave = Int where it >= 1

pub fn wave_at(now: Tick) -> Wave { now / ticks_per_wave + 1 }

// How many enemies the general keeps on the board.
fn strength(wave: Wave) -> Int { min(wave + 2, max_strength) }

table first_notice(piece: Piece) -> Int {
  :rook   => 9
  :bishop => 8
  :knight => 7
}

// How many ticks ahead a move is announced. In the end, that's too soon for the ordinary post.
pub fn notice(piece: Piece, wave: Wave) -> Int {
  max(first_notice(piece) - (wave - 1), shortest_notice)
}

// Returns the enemy that joins on this tick, if any. It enters on the edge, away from the king.
pub fn choose_recruit(army: Army, now: Tick, king: Square, edit rng: Rng) -> Enemy? {
  if now % ticks_between_recruits != 0 or army.enemies.size >= strength(wave_at(now)) {
    return none
  }

  entrances = all_squares.filter(square => {
    square.is_on_edge()
      and square.steps_to(king) >= 3
      and not army.occupies(square)
      and not is_spoken_for(army, square)
  })

  scarcest = Piece.all.min_by(piece => army.enemies.count(enemy => enemy.piece == piece))
  Enemy { piece: try scarcest, square: try rng.choice(entrances) }
}

pub type Plan =
  | close_in          // everyone gets as near to the king as it can
  | hunt(List<Move>)  // one enemy makes these moves, and the others keep out of its way
  | make_room         // nobody can get through to him, so everyone falls back

// Closing in isn't enough, since enemies that can't strike may end up walling the king in.
// `last_attack` is when a move was last aimed at him, and `target` is where he's expected.
pub fn choose_plan(army: Army, now: Tick, last_attack: Tick, king: Square, target: Square) -> Plan {
  if now - last_attack <= patience { return :close_in }

  // Nobody spoils the quickest way, so planning afresh for each move never puts the blow off.
  ways = army.enemies.filter_map(enemy => shortest_way(army, enemy, now, king, target))
  quickest = ways.min_by(way => way.arrival) else return :make_room
  :hunt(quickest.moves)
}

// Moves that an enemy has yet to announce, and where and when they leave it.
type Way { moves: List<Move>, end: Square, arrival: Tick }

// The fewest moves that take this enemy to `target`, around its friends and their announced moves.
fn shortest_way(army: Army, enemy: Enemy, now: Tick, king: Square, target: Square) -> Way? {
  end = enemy.announced?.to else enemy.square
  start = Way { moves: [], end, arrival: enemy.announced?.due else now }
  if end == target { return start }

  var ways = Deque<Way>(), reached = Set.of([end])
  ways.push_back(start)
  while ways.pop_front() is some(way) {
    due = way.arrival + notice(enemy.piece, wave_at(way.arrival))
    for to in all_squares.filter(square => enemy.piece.reaches(way.end, square)) {
      move = Move { piece: enemy.piece, from: way.end, to, due }
      if reached.has(to) or not is_open(army, move, king, target) { continue }

      longer = Way { moves: way.moves + [move], end: to, arrival: due }
      if to == target { return longer }
      reached.add(to)
      ways.push_back(longer)
    }
  }

  none
}

// Returns the legal move that best serves the plan. `target` is where the king is expected when
// it's due. No two enemies aim at one square, so once that's taken, the rest cover his ways out.
pub fn choose_move(
  army: Army,
  enemy: Enemy,
  due: Tick,
  king: Square,
  target: Square,
  plan: Plan,
  edit rng: Rng,
) -> Move? {
  claim if result is some(move) {
    move == enemy.move_to(move.to, due)
      and is_legal(move, army.enemies, king)
      and fits_in(move, army.enemies)
  }

  var squares = all_squares.filter(to => {
    is_open(army, enemy.move_to(to, due), king, target) and plan.allows(enemy.move_to(to, due))
  })

  rng.shuffle(edit squares)  // This settles ties at random.
  sign = if plan is :make_room { -1 } else { 1 }
  enemy.move_to(try squares.min_by(to => sign * squared_distance(to, target)), due)
}

fn Plan.allows(self, move: Move) -> Bool {
  :hunt(moves) = self else return true
  if moves.first() is some(next) and next.from == move.from { return move.to == next.to }

  moves.all(planned => not is_on_path(move.to, planned) and not is_on_path(planned.to, move))
}

// Whether the move is legal, and won't be spoiled by a friend or by a king on `target`.
fn is_open(army: Army, move: Move, king: Square, target: Square) -> Bool {
  army.allows(move, king)
    and not target.is_between(move.from, move.to)
    and not is_spoken_for(army, move.to)
    and not crosses_a_landing(army, move.from, move.to)
}

fn is_on_path(square: Square, move: Move) -> Bool {
  square == move.to or square.is_between(move.from, move.to)
}

// These two keep friends out of each other's way, so that only the king can spoil a move.
fn is_spoken_for(army: Army, square: Square) -> Bool {
  claim result == any enemy in army.enemies {
    enemy.announced is some(move) and is_in_the_way(square, move)
  }

  army.coming_moves().any(move => is_on_path(square, move))
}

fn crosses_a_landing(army: Army, from: Square, to: Square) -> Bool {
  army.coming_moves().any(move => move.to.is_between(from, to))
}

fn squared_distance(a: Square, b: Square) -> Int {
  (a.file - b.file).pow(2) + (a.rank - b.rank).pow(2)
}
