// One game. Only two things change it: the adviser mails a letter, or the clock ticks.
part game_promises, proofs/game

import random
import ./army {
  Army, Enemy, Move, has_kept_its_word, has_marched, is_announced, is_legal, keep_clear,
  lists_moves_made,
}
import ./board { Direction, Square, all_squares }
import ./post { Letter, Post, Service, Tick, ordinary_letters }
import ./route {
  Waypoint, destination, forecast, forecast_is_visited, forecast_survives_delivery, is_route, plot,
  steps_on_by, steps_survive_delivery, visits, walk,
}
import ./tactics { Situation, Wave }

const starting_square = Square { file: 4, rank: 3 }
const starting_stamps = 2
const ticks_between_stamps = 16
const max_loose_stamps = 2

pub data NoStamps {}

// What happened on one tick.
pub data News {
  delivered: List<Letter> = [],
  captured: List<Enemy> = [],
  stamps_collected: Size = 0,
  moves_made: List<Move> = [],
  recruit: Enemy? = none,
}

pub type Game {
  pub readonly king: Square = starting_square,
  pub readonly post: Post = Post.new(),
  pub readonly army: Army = Army.new(),
  pub readonly stamps: Size = starting_stamps,
  pub readonly loose_stamps: List<Square> = [],  // the ones that lie on the board
  pub readonly news: News = News {},
  pub readonly fatal_move: Move? = none,
  last_attack: Tick = 0,  // when an enemy last aimed at the square where it expected the king
  rng: random.Rng,
}
  // The game is over just if an enemy stands on the king.
  claim (@fatal_move is not none) == @army.occupies(@king)
  // No announcement is overdue.
  claim every enemy in @army.enemies {
    if enemy.announced is some(move) { move.due > @post.now }
  }
  // Only the king can spoil an announced move, which the warning of a blow relies on.
  claim keep_clear(@army.enemies)
  // Stamps lie apart, and never under the king.
  claim every stamp in @loose_stamps { stamp != @king and @loose_stamps.count_of(stamp) == 1 }

// The same seed and the same letters give the same game.
pub fn Game.new(seed: Int) -> Game {
  claim result.now() == 0 and result.post.mailed_count == 0 and not result.is_over()
  claim every enemy in result.army.enemies { enemy.announced is none }

  var game = Game { rng: random.new(seed) }
  game.set_the_stage()
  game
}

pub fn Game.now(self) -> Tick { @post.now }

pub fn Game.wave(self) -> Wave { tactics.wave_at(@now()) }

pub fn Game.is_over(self) -> Bool { @fatal_move is not none }

pub fn Game.mail(edit self, direction: Direction, service: Service) -> Letter {
  require not @is_over()

  claim fails == (old self).refuses(service)
  claim if fails { identical(self, old self) }
  claim if succeeds {
    @post.in_transit.has(result)
      and @post.in_transit.size == old @post.in_transit.size + 1
      and result.number == old @post.mailed_count + 1
      and result.direction == direction
      and result.service == service
      and result.arrival == @now() + service.delay
      and @stamps == old @stamps - if service is :express { 1 } else { 0 }
  }

  claim every letter in old @post.in_transit { @post.in_transit.has(letter) }
  claim @now() == old @now() and @king == old @king and @army == old @army and not @is_over()
  claim @loose_stamps == old @loose_stamps

  if service is :express { @stamps = Size.of(@stamps - 1) else fail NoStamps {} }
  @post.mail(direction, service)
}

// The king carries out the letters that arrive, and then the enemies make the moves that are due,
// so a letter that arrives on the same tick as a blow is in time. If he's still alive, the stage is
// set for the next tick.
pub fn Game.tick(edit self) {
  require not @is_over()

  // game_promises.stet spells out each of these.
  claim delivers_letters(old self, self)
  claim keeps_to_the_route(old self, self) by { route_survives_a_tick(old self, self) }
  claim collects_stamps(old self, self)
  claim captures_and_recruits(old self, self)
  claim makes_announced_moves(old self, self)
  claim announces_fairly(old self, self)
  claim bears_out_warnings(old self, self) by { warnings_are_borne_out(old self, self) }

  @news = carry_out(@post.advance(), edit @king, edit @army, edit @loose_stamps)
  @stamps += @news.stamps_collected
  spec unmoved = @army
  @news.moves_made = @army.march(@post.now, @king)
  @fatal_move = @news.moves_made.first_where(move => move.to == @king)
  spec marched = @army.enemies
  if not @is_over() { @set_the_stage() }
  proof staging_keeps_the_march(unmoved, marched, self)
}

// The king takes a step for each letter, capturing and collecting on his way. This isn't a method,
// since Game's claims don't hold again until the enemies have moved too.
fn carry_out(
  letters: [Letter],
  edit king: Square,
  edit army: Army,
  edit loose_stamps: List<Square>,
) -> News {
  proved require not army.occupies(king) and not loose_stamps.has(king)

  claim king == walk(old king, letters) and result.delivered == letters
  claim result.recruit is none
  claim not army.occupies(king) and not loose_stamps.has(king)
  claim army.enemies == uncaptured(old army.enemies, old king, letters)
  claim every enemy: Enemy {
    result.captured.has(enemy) == ((old army.enemies).has(enemy) and not army.enemies.has(enemy))
  }

  claim loose_stamps == uncollected(old loose_stamps, old king, letters)
  claim result.stamps_collected == old loose_stamps.size - loose_stamps.size

  stamps_before = loose_stamps.size
  var news = News { delivered: letters }
  for index, letter in letters {
    spec done = letters[..index]

    // He has taken just what lay on his way so far.
    invariant king == walk(old king, done)
    invariant army.enemies == uncaptured(old army.enemies, old king, done)  // These are left.
    invariant loose_stamps == uncollected(old loose_stamps, old king, done)

    proof one_more_capture(old army.enemies, old king, letters, index)
    proof one_more_collection(old loose_stamps, old king, letters, index)
    king = king.step(letter.direction)
    if army.capture(king) is some(enemy) { news.captured.push(enemy) }
    loose_stamps.retain(stamp => stamp != king)
  }

  news.stamps_collected = stamps_before - loose_stamps.size
  news
}

// Adds the new announcements, and perhaps a recruit and a stamp. The recruit joins after the others
// have announced, so it has announced nothing until the next tick.
fn Game.set_the_stage(edit self) {
  proved require not @is_over()

  claim is_staged(old @army.enemies, @army.enemies, @news.recruit, @now())
  claim if @news.recruit is some(recruit) { is_fair_recruit(recruit, @king) }
  claim has_only_dropped(old @loose_stamps, @loose_stamps, @now())
  claim every enemy in @army.enemies {
    (old @army.enemies).has(enemy) or has_legal_plan(enemy, @army.enemies, @king)
  }

  @announce_moves()
  @enlist_recruit()
  @drop_stamp()
}

// The enemy reads the post, and aims at where the letters mailed so far will have put the king.
fn Game.announce_moves(edit self) {
  claim has_only_announced(old @army.enemies, @army.enemies, @now())
  claim every enemy in @army.enemies {
    (old @army.enemies).has(enemy) or has_legal_plan(enemy, @army.enemies, @king)
  }

  for index in 0..@army.enemies.size {
    enemy = @army.enemies[index]
    if enemy.announced is not none { continue }

    due = @now() + tactics.notice(enemy.piece, @wave())
    target = @king_at(due)
    situation = Situation { army: @army, now: @now(), king: @king, target }
    plan = situation.choose_plan(@last_attack)
    if situation.choose_move(enemy, due, plan, edit @rng) is some(move) {
      @army.announce(index, move, @king)
      if move.to == target { @last_attack = @now() }
    }
  }
}

fn Game.enlist_recruit(edit self) {
  @news.recruit = tactics.choose_recruit(@army, @now(), @king, edit @rng)
  if @news.recruit is some(recruit) { @army.enlist(recruit.piece, recruit.square) }
}

// A stamp falls far enough away that fetching it takes some planning.
fn Game.drop_stamp(edit self) {
  if @now() % ticks_between_stamps != 0 or @loose_stamps.size >= max_loose_stamps { return }

  free = all_squares.filter(square => {
    square.steps_to(@king) >= 2 and not @army.occupies(square) and not @loose_stamps.has(square)
  })

  if @rng.choice(free) is some(square) { @loose_stamps.push(square) }
}

// The preview. It's worked out afresh each time, so it can't be stale.
pub fn Game.route(self) -> List<Waypoint> {
  claim is_route(result, @king, @post.in_transit)

  plot(@king, @post.in_transit)
}

// Where the route has the king when the enemies move on this tick.
pub fn Game.king_at(self, tick: Tick) -> Square {
  claim result == forecast(@king, @post.in_transit, tick)

  destination(@king, @post.in_transit.filter(letter => letter.arrival <= tick))
}

// The square that he's on, and then each one on his route.
pub fn Game.squares_ahead(self) -> List<Square> {
  claim every square: Square {
    result.has(square) == visits(@king, @post.in_transit, square)
  }

  [@king] + @route().map(waypoint => waypoint.square)
}

// Whether this move would land on the king, if nothing more were mailed.
pub fn Game.is_blow(self, move: Move) -> Bool {
  claim result == would_catch(move, @king, @post.in_transit)
  claim if result { visits(@king, @post.in_transit, move.to) } by {
    forecast_is_visited(@king, @post.in_transit, move.due)
  }

  is_attacker_taken = @route().any(waypoint => {
    waypoint.square == move.from and waypoint.letter.arrival <= move.due
  })

  @king_at(move.due) == move.to and not is_attacker_taken
}

pub fn Game.next_blow(self) -> Move? {
  // It's the soonest, and an express letter would still be in time for it.
  claim if result is some(blow) {
    @warns_of(blow) and @now() + Service.express.delay <= blow.due
  }

  claim every move: Move {
    if @warns_of(move) { result is some(blow) and blow.due <= move.due }
  }

  @army.coming_moves().first_where(move => @is_blow(move))
}

pub fn Game.can_arrive_by(self, service: Service, tick: Tick) -> Bool {
  @now() + service.delay <= tick
}

// These two are for claims, which can't call a method that edits.
pub fn after_mailing(take game: Game, direction: Direction, service: Service) -> Game? {
  if game.is_over() { return none }
  _ = game.mail(direction, service) catch _ { return none }
  game
}

pub fn after_tick(take game: Game) -> Game? {
  if game.is_over() { return none }
  game.tick()
  game
}
