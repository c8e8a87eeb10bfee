// One game. Only two things change it: the adviser mails a letter, or the clock ticks.
part proofs/game

import random
import ./army {
  Army, Enemy, Move, has_kept_its_word, has_marched, is_announced, is_legal, keep_clear,
  lists_moves_made,
}
import ./board { Direction, Square, all_squares }
import ./post { Letter, Post, Service, Tick, ordinary_letters }
import ./route {
  Waypoint, destination, forecast, forecast_is_visited, forecast_survives_delivery, is_route, plot,
  steps_on_by, steps_survive_delivery, visits, walk,
}
import ./tactics { Situation, Wave }

const starting_square = Square { file: 4, rank: 3 }
const starting_stamps = 2
const ticks_between_stamps = 16
const max_loose_stamps = 2

pub data NoStamps {}

// What happened on one tick.
pub data News {
  delivered: List<Letter> = [],
  captured: List<Enemy> = [],
  stamps_collected: Size = 0,
  moves_made: List<Move> = [],
  recruit: Enemy? = none,
}

pub type Game {
  pub readonly king: Square = starting_square,
  pub readonly post: Post = Post.new(),
  pub readonly army: Army = Army.new(),
  pub readonly stamps: Size = starting_stamps,
  pub readonly loose_stamps: List<Square> = [],  // the ones that lie on the board
  pub readonly news: News = News {},
  pub readonly fatal_move: Move? = none,
  last_attack: Tick = 0,  // when an enemy last aimed at the square where it expected the king
  rng: random.Rng,
}
  // The game is over just if an enemy stands on the king.
  claim (@fatal_move is not none) == @army.occupies(@king)
  // No announcement is overdue.
  claim every enemy in @army.enemies {
    if enemy.announced is some(move) { move.due > @post.now }
  }
  // Only the king can spoil an announced move, which the warning of a blow relies on.
  claim keep_clear(@army.enemies)
  // Stamps lie apart, and never under the king.
  claim every stamp in @loose_stamps { stamp != @king and @loose_stamps.count_of(stamp) == 1 }

// The same seed and the same letters give the same game.
pub fn Game.new(seed: Int) -> Game {
  claim result.now() == 0 and result.post.mailed_count == 0 and not result.is_over()
  claim every enemy in result.army.enemies { enemy.announced is none }

  var game = Game { rng: random.new(seed) }
  game.set_the_stage()
  game
}

pub fn Game.now(self) -> Tick { @post.now }

pub fn Game.wave(self) -> Wave { tactics.wave_at(@now()) }

pub fn Game.is_over(self) -> Bool { @fatal_move is not none }

// The preview. It's worked out afresh each time, so it can't be stale.
pub fn Game.route(self) -> List<Waypoint> {
  claim is_route(result, @king, @post.in_transit)

  plot(@king, @post.in_transit)
}

// Where the route has the king when the enemies move on this tick.
pub fn Game.king_at(self, tick: Tick) -> Square {
  claim result == forecast(@king, @post.in_transit, tick)

  destination(@king, @post.in_transit.filter(letter => letter.arrival <= tick))
}

// The square that he's on, and then each one on his route.
pub fn Game.squares_ahead(self) -> List<Square> {
  claim every square: Square {
    result.has(square) == visits(@king, @post.in_transit, square)
  }

  [@king] + @route().map(waypoint => waypoint.square)
}

// Whether this move would land on the king, if nothing more were mailed.
pub fn Game.is_blow(self, move: Move) -> Bool {
  claim result == would_catch(move, @king, @post.in_transit)
  claim if result { visits(@king, @post.in_transit, move.to) } by {
    forecast_is_visited(@king, @post.in_transit, move.due)
  }

  is_attacker_taken = @route().any(waypoint => {
    waypoint.square == move.from and waypoint.letter.arrival <= move.due
  })

  @king_at(move.due) == move.to and not is_attacker_taken
}

spec fn would_catch(move: Move, king: Square, letters: [Letter]) -> Bool {
  opaque
  forecast(king, letters, move.due) == move.to
    and not steps_on_by(king, letters, move.from, move.due)
}

// Whether this move has been announced, and is one that the screen marks HITS HIM.
pub spec fn Game.warns_of(self, move: Move) -> Bool {
  is_announced(move, @army.enemies) and would_catch(move, @king, @post.in_transit)
}

pub spec fn Game.has_warning(self) -> Bool {
  any enemy in @army.enemies { enemy.announced is some(move) and @warns_of(move) }
}

pub fn Game.next_blow(self) -> Move? {
  // It's the soonest, and an express letter would still be in time for it.
  claim if result is some(blow) {
    @warns_of(blow) and @now() + Service.express.delay <= blow.due
  }

  claim every move: Move {
    if @warns_of(move) { result is some(blow) and blow.due <= move.due }
  }

  @army.coming_moves().first_where(move => @is_blow(move))
}

pub fn Game.can_arrive_by(self, service: Service, tick: Tick) -> Bool {
  @now() + service.delay <= tick
}

// An express letter only needs a stamp, and an ordinary one only needs a place in the postbag.
pub spec fn Game.refuses(self, service: Service) -> Bool {
  match service {
    :express => @stamps == 0
    :ordinary => ordinary_letters(@post.in_transit) == 6
  }
}

pub fn Game.mail(edit self, direction: Direction, service: Service) -> Letter {
  require not @is_over()

  claim fails == (old self).refuses(service)
  claim if fails { identical(self, old self) }
  claim if succeeds {
    @post.in_transit.has(result)
      and @post.in_transit.size == old @post.in_transit.size + 1
      and result.number == old @post.mailed_count + 1
      and result.direction == direction
      and result.service == service
      and result.arrival == @now() + service.delay
      and @stamps == old @stamps - if service is :express { 1 } else { 0 }
  }

  claim every letter in old @post.in_transit { @post.in_transit.has(letter) }
  claim @now() == old @now() and @king == old @king and @army == old @army and not @is_over()
  claim @loose_stamps == old @loose_stamps

  if service is :express { @stamps = Size.of(@stamps - 1) else fail NoStamps {} }
  @post.mail(direction, service)
}

// The letters come first, so one that arrives on the same tick as a blow is in time.
pub fn Game.tick(edit self) {
  require not @is_over()

  // The king takes one step for each letter that's due, in order, and no other.
  spec arriving = (old @post.in_transit).filter(letter => letter.arrival <= old @post.now + 1)
  claim @now() == old @now() + 1 and @post.mailed_count == old @post.mailed_count
  claim @news.delivered == arriving
  claim @news.delivered + @post.in_transit == old @post.in_transit
  claim every letter in @news.delivered { letter.arrival == @now() }
  claim @king == walk(old @king, @news.delivered)

  // He gains just the stamps that he steps on. The others stay, and now and then one is added.
  spec stamps_left = uncollected(old @loose_stamps, old @king, arriving)
  claim @stamps == old @stamps + @news.stamps_collected
  claim @news.stamps_collected == old @loose_stamps.size - stamps_left.size
  claim has_only_dropped(stamps_left, @loose_stamps, @now())

  // He captures just the enemies that he steps on. The others stay, and only a recruit is added.
  spec survivors = uncaptured(old @army.enemies, old @king, arriving)
  claim every enemy: Enemy {
    @news.captured.has(enemy) == ((old @army.enemies).has(enemy) and not survivors.has(enemy))
  }

  claim @army.enemies.size == survivors.size + if @news.recruit is none { 0 } else { 1 }
  claim if @news.recruit is some(recruit) {
    @army.enemies.last() == recruit and is_fair_recruit(recruit, @king)
  }

  // A move is made just if it's due and still legal. Until it's due, its announcement stands.
  claim has_marched(survivors, @army.enemies, @now(), @king)
  claim lists_moves_made(@news.moves_made, survivors, @army.enemies)
  claim every index, enemy in survivors {
    if enemy.announced is some(move) and move.due != @now() { @army.enemies[index] == enemy }
  }

  // Only the king can spoil a move, by standing in its path.
  claim every enemy in survivors {
    if enemy.announced is some(move) and move.due == @now() {
      @news.moves_made.has(move) == not @king.is_between(move.from, move.to)
    }
  }

  // He's where the route said, and the rest of it stands, whatever the enemies did.
  claim @king == forecast(old @king, old @post.in_transit, @now())

  claim every later: Tick {
    if later >= @now() {
      forecast(@king, @post.in_transit, later) == forecast(old @king, old @post.in_transit, later)
    }
  } by {
    forecast_survives_delivery(old @king, @news.delivered, @post.in_transit, later)
  }

  // He only falls to a move that was announced, for this square and this tick.
  claim if @fatal_move is some(move) {
    is_announced(move, old @army.enemies) and move.to == @king and move.due == @now()
  }

  // He falls just to a move that was marked HITS HIM. No tick adds that mark to a move that's
  // still to come, or takes it away.
  claim every move: Move {
    if is_announced(move, old @army.enemies) { (old self).warns_of(move) == @bears_out(move) }
  } by {
    warning_is_borne_out(old self, self, move)
  }

  // A new announcement leaves at least three ticks, where an express letter takes one.
  claim every enemy in @army.enemies {
    (old @army.enemies).has(enemy) or gives_notice(enemy, @now())
  }

  // It's also legal when it's announced.
  claim every enemy in @army.enemies {
    (old @army.enemies).has(enemy) or has_legal_plan(enemy, @army.enemies, @king)
  }

  // Apart from a recruit, nobody turns up on a square without having announced it for this tick.
  claim every enemy in @army.enemies {
    @news.recruit == some(enemy) or is_accounted_for(enemy, old @army.enemies, @now())
  }

  @news = carry_out(@post.advance(), edit @king, edit @army, edit @loose_stamps)
  @stamps += @news.stamps_collected
  spec unmoved = @army
  @news.moves_made = @army.march(@post.now, @king)
  @fatal_move = @news.moves_made.first_where(move => move.to == @king)
  spec marched = @army.enemies
  if not @is_over() { @set_the_stage() }
  proof staging_keeps_the_march(unmoved, marched, self)
}

// These two are for claims, which can't call a method that edits.
pub fn after_mailing(take game: Game, direction: Direction, service: Service) -> Game? {
  if game.is_over() { return none }
  _ = game.mail(direction, service) catch _ { return none }
  game
}

pub fn after_tick(take game: Game) -> Game? {
  if game.is_over() { return none }
  game.tick()
  game
}

spec fn Game.bears_out(self, blow: Move) -> Bool {
  if blow.due == @now() { @fatal_move == some(blow) } else { @warns_of(blow) }
}

spec fn uncaptured(enemies: [Enemy], start: Square, letters: [Letter]) -> [Enemy] {
  opaque

  claim every enemy in result {
    enemies.has(enemy) and not visits(start, letters, enemy.square)
  }

  enemies.filter(enemy => not visits(start, letters, enemy.square))
}

spec fn uncollected(stamps: [Square], start: Square, letters: [Letter]) -> [Square] {
  stamps.filter(stamp => not visits(start, letters, stamp))
}

spec fn has_only_dropped(before: [Square], after: [Square], now: Tick) -> Bool {
  before.is_prefix_of(after) and after.size <= before.size + if now % 16 == 0 { 1 } else { 0 }
}

spec fn gives_notice(enemy: Enemy, now: Tick) -> Bool {
  move = enemy.announced else return true
  move.due >= now + 3
}

spec fn has_legal_plan(enemy: Enemy, enemies: [Enemy], king: Square) -> Bool {
  move = enemy.announced else return true
  is_legal(move, enemies, king)
}

spec fn is_fair_recruit(recruit: Enemy, king: Square) -> Bool {
  recruit.announced is none and recruit.square.is_on_edge() and recruit.square.steps_to(king) >= 3
}

spec fn is_accounted_for(enemy: Enemy, earlier: [Enemy], now: Tick) -> Bool {
  any before in earlier {
    before.piece == enemy.piece
      and (before.square == enemy.square
        or before.announced == some(before.move_to(enemy.square, now)))
  }
}

// This isn't a method, since Game's claims don't hold again until the enemies have moved too.
fn carry_out(
  letters: [Letter],
  edit king: Square,
  edit army: Army,
  edit loose_stamps: List<Square>,
) -> News {
  proved require not army.occupies(king) and not loose_stamps.has(king)

  claim king == walk(old king, letters) and result.delivered == letters
  claim result.recruit is none
  claim not army.occupies(king) and not loose_stamps.has(king)
  claim army.enemies == uncaptured(old army.enemies, old king, letters)
  claim every enemy: Enemy {
    result.captured.has(enemy) == ((old army.enemies).has(enemy) and not army.enemies.has(enemy))
  }

  claim loose_stamps == uncollected(old loose_stamps, old king, letters)
  claim result.stamps_collected == old loose_stamps.size - loose_stamps.size

  stamps_before = loose_stamps.size
  var news = News { delivered: letters }
  for index, letter in letters {
    spec done = letters[..index]

    // He has taken just what lay on his way so far.
    invariant king == walk(old king, done)
    invariant army.enemies == uncaptured(old army.enemies, old king, done)  // These are left.
    invariant loose_stamps == uncollected(old loose_stamps, old king, done)

    proof one_more_capture(old army.enemies, old king, letters, index)
    proof one_more_collection(old loose_stamps, old king, letters, index)
    king = king.step(letter.direction)
    if army.capture(king) is some(enemy) { news.captured.push(enemy) }
    loose_stamps.retain(stamp => stamp != king)
  }

  news.stamps_collected = stamps_before - loose_stamps.size
  news
}

// A recruit joins last, so it has announced nothing until the next tick.
fn Game.set_the_stage(edit self) {
  proved require not @is_over()

  claim is_staged(old @army.enemies, @army.enemies, @news.recruit, @now())
  claim if @news.recruit is some(recruit) { is_fair_recruit(recruit, @king) }
  claim has_only_dropped(old @loose_stamps, @loose_stamps, @now())
  claim every enemy in @army.enemies {
    (old @army.enemies).has(enemy) or has_legal_plan(enemy, @army.enemies, @king)
  }

  @announce_moves()
  @enlist_recruit()
  @drop_stamp()
}

spec fn is_staged(before: [Enemy], after: [Enemy], recruit: Enemy?, now: Tick) -> Bool {
  after.size == before.size + (if recruit is none { 0 } else { 1 })
    and has_only_announced(before, after[..before.size], now)
    and if recruit is some(enemy) { after[before.size] == enemy and enemy.announced is none }
}

// The enemy reads the post, and aims at where the letters mailed so far will have put the king.
fn Game.announce_moves(edit self) {
  claim has_only_announced(old @army.enemies, @army.enemies, @now())

  for index in 0..@army.enemies.size {
    enemy = @army.enemies[index]
    if enemy.announced is not none { continue }

    due = @now() + tactics.notice(enemy.piece, @wave())
    target = @king_at(due)
    situation = Situation { army: @army, now: @now(), king: @king, target }
    plan = situation.choose_plan(@last_attack)
    if situation.choose_move(enemy, due, plan, edit @rng) is some(move) {
      @army.announce(index, move, @king)
      if move.to == target { @last_attack = @now() }
    }
  }
}

// Nobody has moved, and no standing announcement has been changed.
spec fn has_only_announced(before: [Enemy], after: [Enemy], now: Tick) -> Bool {
  after.size == before.size and every index, enemy in after {
    before[index] == enemy
      or (before[index] == Enemy { ..enemy, announced: none } and gives_notice(enemy, now))
  }
}

fn Game.enlist_recruit(edit self) {
  @news.recruit = tactics.choose_recruit(@army, @now(), @king, edit @rng)
  if @news.recruit is some(recruit) { @army.enlist(recruit.piece, recruit.square) }
}

// A stamp falls far enough away that fetching it takes some planning.
fn Game.drop_stamp(edit self) {
  if @now() % ticks_between_stamps != 0 or @loose_stamps.size >= max_loose_stamps { return }

  free = all_squares.filter(square => {
    square.steps_to(@king) >= 2 and not @army.occupies(square) and not @loose_stamps.has(square)
  })

  if @rng.choice(free) is some(square) { @loose_stamps.push(square) }
}
