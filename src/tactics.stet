// The enemy's general, who decides when pieces join and where they go. The army enforces the rules.
import random { Rng }
import ./army { Army, Enemy, Move, fits_in, is_in_the_way, is_legal }
import ./board { Piece, Square, all_squares }
import ./post { Tick }

const ticks_per_wave = 48
const ticks_between_recruits = 4
const max_strength = 12
const shortest_notice = 3

// How long the general lets the king go unattacked before he plans a hunt. A king who's left alone
// has to fall within 120 ticks, and the hunt needs the rest of those.
const patience = 48

pub type Wave = Int where it >= 1

pub fn wave_at(now: Tick) -> Wave { now / ticks_per_wave + 1 }

// How many enemies the general keeps on the board.
fn strength(wave: Wave) -> Int { min(wave + 2, max_strength) }

table first_notice(piece: Piece) -> Int {
  :rook   => 9
  :bishop => 8
  :knight => 7
}

// How many ticks ahead a move is announced. In the end, that's too soon for the ordinary post.
pub fn notice(piece: Piece, wave: Wave) -> Int {
  max(first_notice(piece) - (wave - 1), shortest_notice)
}

// Returns the enemy that joins on this tick, if any. It enters on the edge, away from the king.
pub fn choose_recruit(army: Army, now: Tick, king: Square, edit rng: Rng) -> Enemy? {
  if now % ticks_between_recruits != 0 or army.enemies.size >= strength(wave_at(now)) {
    return none
  }

  coming_moves = army.coming_moves()
  entrances = all_squares.filter(square => {
    square.is_on_edge()
      and square.steps_to(king) >= 3
      and not army.occupies(square)
      and not coming_moves.any(move => is_on_path(square, move))
  })

  scarcest = Piece.all.min_by(piece => army.enemies.count(enemy => enemy.piece == piece))
  Enemy { piece: try scarcest, square: try rng.choice(entrances) }
}

// What the general goes by when he chooses one enemy's move.
pub data Situation {
  army: read Army,
  now: Tick,
  king: Square,    // where he stands
  target: Square,  // where he's expected to be when the move is due
}

pub type Plan =
  | close_in          // everyone gets as near to the king as it can
  | hunt(List<Move>)  // one enemy makes these moves, and the others keep out of its way
  | make_room         // nobody can get through to him, so everyone falls back

// Closing in isn't enough, since enemies that can't strike may end up walling the king in.
// `last_attack` is when a move was last aimed at him.
pub fn Situation.choose_plan(self, last_attack: Tick) -> Plan {
  if @now - last_attack <= patience { return :close_in }

  // Nobody spoils the quickest way, so planning afresh for each move never puts the blow off.
  ways = @army.enemies.filter_map(enemy => @shortest_way(enemy))
  quickest = ways.min_by(way => way.arrival) else return :make_room
  :hunt(quickest.moves)
}

// Returns the legal move that best serves the plan. No two enemies aim at one square, so once the
// target is taken, the rest cover his ways out.
pub fn Situation.choose_move(self, enemy: Enemy, due: Tick, plan: Plan, edit rng: Rng) -> Move? {
  claim if result is some(move) {
    move == enemy.move_to(move.to, due)
      and is_legal(move, @army.enemies, @king)
      and fits_in(move, @army.enemies)
  }

  var squares = all_squares.filter(to => {
    @is_open(enemy.move_to(to, due)) and plan.allows(enemy.move_to(to, due))
  })

  rng.shuffle(edit squares)  // This settles ties at random.
  best = match plan {
    :close_in | :hunt(_) => squares.min_by(to => squared_distance(to, @target))
    :make_room => squares.max_by(to => squared_distance(to, @target))
  }

  enemy.move_to(try best, due)
}

// Whether the move is legal, and won't be spoiled by a friend or by a king on the target.
fn Situation.is_open(self, move: Move) -> Bool {
  @army.allows(move, @king)
    and not @target.is_between(move.from, move.to)
    and keeps_out_of_the_way(move, @army.coming_moves())
}

// In a hunt, the hunter has to make its next move, and the others have to leave its way clear.
fn Plan.allows(self, move: Move) -> Bool {
  :hunt(moves) = self else return true
  if moves.first() is some(next) and next.from == move.from { return move.to == next.to }

  keeps_out_of_the_way(move, moves)
}

// Moves that an enemy has yet to announce, and where and when they leave it.
type Way { moves: List<Move>, end: Square, arrival: Tick }

// The fewest moves that take this enemy to the target, around its friends and their coming moves.
fn Situation.shortest_way(self, enemy: Enemy) -> Way? {
  end = enemy.announced?.to else enemy.square
  start = Way { moves: [], end, arrival: enemy.announced?.due else @now }
  if end == @target { return start }

  var ways = Deque<Way>(), reached = Set.of([end])
  ways.push_back(start)
  while ways.pop_front() is some(way) {
    due = way.arrival + notice(enemy.piece, wave_at(way.arrival))
    for to in all_squares.filter(square => enemy.piece.reaches(way.end, square)) {
      move = Move { piece: enemy.piece, from: way.end, to, due }
      if reached.has(to) or not @is_open(move) { continue }

      longer = Way { moves: way.moves + [move], end: to, arrival: due }
      if to == @target { return longer }
      reached.add(to)
      ways.push_back(longer)
    }
  }

  none
}

// Whether this move lands on the path of none of the others, and none of them lands on its path.
// Friends keep to this, so that only the king can spoil a move.
fn keeps_out_of_the_way(move: Move, others: [Move]) -> Bool {
  others.all(other => not is_on_path(move.to, other) and not is_on_path(other.to, move))
}

// The claims judge this by army.stet's `is_in_the_way`, so the two have to stay apart.
fn is_on_path(square: Square, move: Move) -> Bool {
  claim result == is_in_the_way(square, move)

  square == move.to or square.is_between(move.from, move.to)
}

fn squared_distance(a: Square, b: Square) -> Int {
  (a.file - b.file).pow(2) + (a.rank - b.rank).pow(2)
}
