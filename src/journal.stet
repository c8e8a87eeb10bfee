// A game and its record: every order, the danger that it answered, and what came of it.
import ./army { Move }
import ./board { Direction, Square }
import ./game { Game, NoStamps }
import ./post { Letter, Service, Tick }
import ./route { plot, visits }

// What became of an order's danger. It's `open` until the move is made or called off.
pub type Outcome = open | dodged | blocked | attacker_taken | too_late | struck

pub data Order {
  letter: Letter,
  mailed_at: Tick,
  danger: Move?,
  led_into_danger: Bool,  // the danger would catch him with this order, and wouldn't have without
  outcome: Outcome,
  reached: Square? = none,  // where it took the king, once it has arrived
}

pub type Journal {
  pub readonly opening: Game,
  pub readonly game: Game,
  pub readonly orders: List<Order> = [],
  // the opening, and the game after each order or tick
  pub readonly history: ProofOnly<List<Game>>,
}
  // Every letter that was mailed has its entry, in mailing order.
  claim @orders.size == @game.post.mailed_count
  claim every index, order in @orders { order.letter.number == index + 1 }
  // An entry holds the letter that's in the post, and the tick that it was mailed on.
  claim every letter in @game.post.in_transit {
    @orders.get(letter.number - 1)?.letter == some(letter)
  }
  claim every order in @orders {
    order.mailed_at <= @game.now()
      and order.letter.arrival == order.mailed_at + order.letter.service.delay
  }
  // The history runs from the opening to the present, and the entries are enough to retrace it.
  claim @history.size == @game.now() + @orders.size + 1
  claim identical(@history.first(), some(@opening)) and identical(@history.last(), some(@game))
  claim every steps, past in @history {
    past.now() + past.post.mailed_count == steps and past.post.mailed_count <= @orders.size
  }
  claim every steps in 1..@history.size { leads_to(@history[steps - 1], @history[steps], @orders) }
  // Each order has a step of its own.
  claim every order in @orders {
    @history.get(order.mailed_at + order.letter.number) is some(past)
      and past.now() == order.mailed_at
  }

// The next step is the next order, if that was mailed on this tick, and otherwise it's a tick.
pub spec fn leads_to(before: Game, after: Game, orders: [Order]) -> Bool {
  if orders.get(before.post.mailed_count) is some(order) and order.mailed_at == before.now() {
    identical(after_mailing(before, order.letter.direction, order.letter.service), some(after))
  } else {
    identical(after_tick(before), some(after))
  }
}

// These two are for claims, which can't call a method that edits.
fn after_mailing(take game: Game, direction: Direction, service: Service) -> Game? {
  if game.is_over() { return none }
  _ = game.mail(direction, service) catch NoStamps(_) { return none }
  game
}

fn after_tick(take game: Game) -> Game? {
  if game.is_over() { return none }
  game.tick()
  game
}

pub fn Journal.new(seed: Int) -> Journal {
  game = Game.new(seed)
  Journal { opening: game, game, history: proof_only([game]) }
}

pub fn Journal.mail(edit self, direction: Direction, service: Service) {
  require not @game.is_over()

  claim fails == (service is :express and old @game.stamps == 0)
  claim if fails {
    identical(self, old self)
  } else {
    has_mailed(old self, self, direction, service)
  }

  claim if succeeds { identical(@history, old @history + [@game]) }
  claim if succeeds { @orders.size == old @orders.size + 1 }
  claim every index, order in old @orders { @orders[index] == order }
  claim if succeeds {
    @orders.last() is some(order) and is_right_danger(order.danger, old @game, @game)
  }

  before = copy @game
  letter = @game.mail(direction, service)
  @history = proof_only(@history + [@game])

  danger = find_danger(before, @game)
  is_too_late = danger is some(move) and letter.arrival > move.due and @game.is_blow(move)
  @orders.push(Order {
    letter,
    mailed_at: @game.now(),
    danger,
    led_into_danger: danger is some(move) and @game.is_blow(move) and not before.is_blow(move),
    outcome: if is_too_late { :too_late } else { :open },
  })
}

// Just one letter has been mailed, paid for and entered, and it's this one.
pub spec fn has_mailed(
  before: Journal,
  after: Journal,
  direction: Direction,
  service: Service,
) -> Bool {
  order = after.orders.last() else return false
  after.orders == before.orders + [order]
    and order.letter.direction == direction
    and order.letter.service == service
    and order.mailed_at == before.game.now()
    and after.game.post.in_transit.has(order.letter)
    and after.game.post.in_transit.size == before.game.post.in_transit.size + 1
    and after.game.stamps == before.game.stamps - if service is :express { 1 } else { 0 }
}

// Takes the game just before an order was mailed, and just after.
fn find_danger(before: Game, after: Game) -> Move? {
  claim is_right_danger(result, before, after)

  squares = before.squares_ahead() + after.squares_ahead()
  threats = after.army.coming_moves().filter(move => squares.has(move.to))

  // They're still soonest first, so each search finds the soonest of its kind.
  prove every j in 0..threats.size {
    every i in 0..j { threats[i].due <= threats[j].due }
  }

  threats.first_where(move => before.is_blow(move) and not after.is_blow(move))
    else threats.first_where(move => after.is_blow(move))
    else threats.first()
}

spec fn is_right_danger(danger: Move?, before: Game, after: Game) -> Bool {
  moves = after.army.coming_moves()

  // There's no threat only if nothing is aimed at him or his route.
  shown = danger else return every move in moves { not concerns(move, before, after) }

  moves.has(shown)
    and concerns(shown, before, after)
    // An order that saves him is shown beside the soonest blow that it saves him from.
    and (every move in moves {
      if is_averted(move, before, after) {
        is_averted(shown, before, after) and shown.due <= move.due
      }
    })
    // Only such a blow can hide the soonest one that it leaves him under.
    and (every move in moves {
      if after.is_blow(move) {
        is_averted(shown, before, after) or (after.is_blow(shown) and shown.due <= move.due)
      }
    })
    // Only a blow can hide a sooner move that's aimed at him or his route.
    and (every move in moves {
      if concerns(move, before, after) {
        shown.due <= move.due or before.is_blow(shown) or after.is_blow(shown)
      }
    })
}

spec fn concerns(move: Move, before: Game, after: Game) -> Bool {
  visits(before.king, before.post.in_transit, move.to)
    or visits(after.king, after.post.in_transit, move.to)
}

spec fn is_averted(move: Move, before: Game, after: Game) -> Bool {
  before.is_blow(move) and not after.is_blow(move)
}

pub fn Journal.tick(edit self) {
  require not @game.is_over()

  claim identical(@history, old @history + [@game])

  // An order's letter and danger are settled when it's mailed.
  claim @orders.size == old @orders.size
  claim every index, order in @orders {
    order == Order { ..(old @orders)[index], outcome: order.outcome, reached: order.reached }
  }

  start = @game.king
  @game.tick()
  @history = proof_only(@history + [@game])
  for waypoint in plot(start, @game.news.delivered) {
    @orders[waypoint.letter.number - 1].reached = waypoint.square
  }

  for edit order in @orders {
    if order.outcome is :open and order.danger is some(move) { order.outcome = fate(move, @game) }
  }
}

// What the latest tick did with a move that was still announced before it.
fn fate(move: Move, game: Game) -> Outcome {
  if game.fatal_move == some(move) { return :struck }
  if game.news.moves_made.has(move) { return :dodged }
  if game.news.captured.any(enemy => enemy.announced == some(move)) { return :attacker_taken }
  if move.due == game.now() { :blocked } else { :open }
}
