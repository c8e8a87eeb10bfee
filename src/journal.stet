// A game and its record: every order, the danger that it answered, and what came of it.
import ./army { Move }
import ./board { Direction, Square }
import ./game { Game }
import ./post { Letter, Service, Tick }
import ./route { plot }

// What became of an order's danger. It's `open` until the move is made or called off.
pub type Outcome = open | dodged | blocked | attacker_taken | too_late | struck

pub data Order {
  letter: Letter,
  mailed_at: Tick,
  danger: Move?,
  outcome: Outcome,
  reached: Square? = none,  // where it took the king, once it has arrived
}

pub type Journal {
  pub readonly opening: Game,
  pub readonly game: Game,
  pub readonly orders: List<Order> = [],
}
  // Every letter that was mailed has its entry, in mailing order.
  claim @orders.size == @game.post.mailed_count
  claim every index, order in @orders { order.letter.number == index + 1 }

pub fn Journal.new(seed: Int) -> Journal {
  game = Game.new(seed)
  Journal { opening: game, game }
}

pub fn Journal.mail(edit self, direction: Direction, service: Service) {
  require not @game.is_over()

  blows = @game.army.coming_moves().filter(move => @game.is_blow(move))
  near_miss = first_near_miss(@game)
  letter = @game.mail(direction, service)

  blow = blows.first_where(move => not @game.is_blow(move)) else blows.first()
  is_too_late = blow is some(move) and letter.arrival > move.due
  @orders.push(Order {
    letter,
    mailed_at: @game.now(),
    danger: blow else near_miss,
    outcome: if is_too_late { :too_late } else { :open },
  })
}

// The soonest move that's aimed at the king's square, or at any on his route.
fn first_near_miss(game: Game) -> Move? {
  route = game.route()
  game.army.coming_moves().first_where(move => {
    move.to == game.king or route.any(waypoint => waypoint.square == move.to)
  })
}

pub fn Journal.tick(edit self) {
  require not @game.is_over()

  start = @game.king
  @game.tick()
  for waypoint in plot(start, @game.news.delivered) {
    @orders[waypoint.letter.number - 1].reached = waypoint.square
  }

  for edit order in @orders {
    if order.outcome is :open and order.danger is some(move) { order.outcome = fate(move, @game) }
  }
}

// What the latest tick did with a move that was still announced before it.
fn fate(move: Move, game: Game) -> Outcome {
  if game.fatal_move == some(move) { return :struck }
  if game.news.moves_made.has(move) { return :dodged }
  if game.news.captured.any(enemy => enemy.announced == some(move)) { return :attacker_taken }
  if move.due == game.now() { :blocked } else { :open }
}
