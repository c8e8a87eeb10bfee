// A game and its record: every order, the danger that it answered, and what came of it.
import ./army { Enemy, Move, is_announced }
import ./board { Direction, Square }
import ./game { Game, after_mailing, after_tick, attacker_is_taken_on_its_square }
import ./post { Letter, Service, Tick }
import ./route { plot, visits, walk }

// What became of an order's danger. It's `open` until the move is made or called off.
pub type Outcome = open | dodged | blocked | attacker_taken | too_late | struck

pub data Order {
  letter: Letter,
  mailed_at: Tick,
  danger: Move?,
  led_into_danger: Bool,  // the danger would catch him with this order, and wouldn't have without
  outcome: Outcome,
  reached: Square? = none,  // where it took the king, once it has arrived
}

// The record is retraced a step at a time.
pub type Step = mail(Letter) | tick

pub type Journal {
  pub readonly seed: Int,
  pub readonly opening: Game,
  pub readonly game: Game,
  pub readonly orders: List<Order> = [],
  // the opening, and the game after each order or tick
  pub readonly history: ProofOnly<List<Game>>,
}
  // The seed is enough to play the game again.
  claim identical(@opening, Game.new(@seed))
  claim every method { @seed == old @seed }
  // Every letter that was mailed has its entry, in mailing order.
  claim @orders.size == @game.post.mailed_count
  claim every index, order in @orders { order.letter.number == index + 1 }
  // An entry holds the letter that's in the post, and the tick that it was mailed on.
  claim every letter in @game.post.in_transit {
    @orders.get(letter.number - 1)?.letter == some(letter)
  }
  claim every order in @orders {
    order.mailed_at <= @game.now()
      and order.letter.arrival == order.mailed_at + order.letter.service.delay
  }
  // It says where the letter took the king, just if that's no longer in the post.
  claim every order in @orders {
    if order.reached is none {
      @game.post.in_transit.has(order.letter)
    } else {
      order.letter.arrival <= @game.now()
    }
  }
  // An outcome is only left open while its move is still to come.
  claim every order in @orders {
    if order.outcome is :open and order.danger is some(move) {
      is_announced(move, @game.army.enemies)
    }
  }
  // The history runs from the opening to the present, and the entries are enough to retrace it.
  claim @history.size == @game.now() + @orders.size + 1
  claim identical(@history.first(), some(@opening)) and identical(@history.last(), some(@game))
  claim every steps, past in @history {
    past.now() + past.post.mailed_count == steps and past.post.mailed_count <= @orders.size
  }
  claim every steps in 1..@history.size { leads_to(@history[steps - 1], @history[steps], @orders) }
  // Each order has a step of its own.
  claim every order in @orders {
    @history.get(order.mailed_at + order.letter.number) is some(past)
      and past.now() == order.mailed_at
  }

// The next step is the next order, if that was mailed on this tick, and otherwise it's a tick.
pub spec fn leads_to(before: Game, after: Game, orders: [Order]) -> Bool {
  if orders.get(before.post.mailed_count) is some(order) and order.mailed_at == before.now() {
    identical(after_mailing(before, order.letter.direction, order.letter.service), some(after))
  } else {
    identical(after_tick(before), some(after))
  }
}

pub fn Journal.new(seed: Int) -> Journal {
  claim result.seed == seed and identical(result.history, [Game.new(seed)])

  game = Game.new(seed)
  Journal { seed, opening: game, game, history: proof_only([game]) }
}

// What happened next, after the game stood as it does in `past`, which is before the record's end.
pub fn Journal.step_after(self, past: Game) -> Step {
  if @orders.get(past.post.mailed_count) is some(next) and next.mailed_at == past.now() {
    :mail(next.letter)
  } else {
    :tick
  }
}

pub fn Journal.mail(edit self, direction: Direction, service: Service) {
  require not @game.is_over()

  claim fails == (old @game).refuses(service)
  claim if fails {
    identical(self, old self)
  } else {
    has_mailed(old self, self, direction, service)
  }

  claim identical(
    after_mailing(old @game, direction, service),
    if fails { none } else { some(@game) },
  )
  claim if succeeds { identical(@history, old @history + [@game]) }
  claim if succeeds { @orders.size == old @orders.size + 1 }
  claim every index, order in old @orders { @orders[index] == order }
  claim if succeeds {
    @orders.last() is some(order) and is_right_danger(order.danger, old @game, @game)
  }

  claim if succeeds {
    @orders.last() is some(order) and is_fairly_judged(order, old @game, @game)
  }

  before = copy @game
  letter = @game.mail(direction, service)
  @history = proof_only(@history + [@game])

  danger = find_danger(before, @game)
  is_too_late = danger is some(move) and letter.arrival > move.due and @game.is_blow(move)
  @orders.push(Order {
    letter,
    mailed_at: @game.now(),
    danger,
    led_into_danger: danger is some(move) and @game.is_blow(move) and not before.is_blow(move),
    outcome: if is_too_late { :too_late } else { :open },
  })
}

// Just one letter has been mailed, paid for and entered, and it's this one.
pub spec fn has_mailed(
  before: Journal,
  after: Journal,
  direction: Direction,
  service: Service,
) -> Bool {
  order = after.orders.last() else return false
  after.orders == before.orders + [order]
    and order.letter.direction == direction
    and order.letter.service == service
    and order.mailed_at == before.game.now()
    and after.game.post.in_transit.has(order.letter)
    and after.game.post.in_transit.size == before.game.post.in_transit.size + 1
    and after.game.stamps == before.game.stamps - if service is :express { 1 } else { 0 }
}

// Takes the game just before an order was mailed, and just after.
fn find_danger(before: Game, after: Game) -> Move? {
  claim is_right_danger(result, before, after)

  squares = before.squares_ahead() + after.squares_ahead()
  threats = after.army.coming_moves().filter(move => squares.has(move.to))

  // They're still soonest first, so each search finds the soonest of its kind.
  prove every j in 0..threats.size {
    every i in 0..j { threats[i].due <= threats[j].due }
  }

  threats.first_where(move => before.is_blow(move) and not after.is_blow(move))
    else threats.first_where(move => after.is_blow(move))
    else threats.first()
}

spec fn is_right_danger(danger: Move?, before: Game, after: Game) -> Bool {
  moves = after.army.coming_moves()

  // There's no threat only if nothing is aimed at him or his route.
  shown = danger else return every move in moves { not concerns(move, before, after) }

  moves.has(shown)
    and concerns(shown, before, after)
    // An order that saves him is shown beside the soonest blow that it saves him from.
    and (every move in moves {
      if is_averted(move, before, after) {
        is_averted(shown, before, after) and shown.due <= move.due
      }
    })
    // Only such a blow can hide the soonest one that it leaves him under.
    and (every move in moves {
      if after.is_blow(move) {
        is_averted(shown, before, after) or (after.is_blow(shown) and shown.due <= move.due)
      }
    })
    // Only a blow can hide a sooner move that's aimed at him or his route.
    and (every move in moves {
      if concerns(move, before, after) {
        shown.due <= move.due or before.is_blow(shown) or after.is_blow(shown)
      }
    })
}

// An order is blamed just for a blow that it brought on, and is too late just for one that it
// can't beat.
spec fn is_fairly_judged(order: Order, before: Game, after: Game) -> Bool {
  move = order.danger else return not order.led_into_danger
  order.led_into_danger == (after.warns_of(move) and not before.warns_of(move))
    and order.outcome
      == if after.warns_of(move) and order.letter.arrival > move.due { :too_late } else { :open }
}

spec fn concerns(move: Move, before: Game, after: Game) -> Bool {
  visits(before.king, before.post.in_transit, move.to)
    or visits(after.king, after.post.in_transit, move.to)
}

spec fn is_averted(move: Move, before: Game, after: Game) -> Bool {
  before.is_blow(move) and not after.is_blow(move)
}

pub fn Journal.tick(edit self) {
  require not @game.is_over()

  claim identical(after_tick(old @game), some(@game))
  claim identical(@history, old @history + [@game])

  // An order's letter and danger are settled when it's mailed.
  claim @orders.size == old @orders.size
  claim every index, order in @orders {
    order == Order { ..(old @orders)[index], outcome: order.outcome, reached: order.reached }
  }

  // An outcome says what happened on the board, and once it's settled, it stays.
  claim every index, order in old @orders {
    @orders[index].outcome
      == if order.outcome is :open and order.danger is some(move) {
        fate_on_the_board(move, old @game.king, @game)
      } else {
        order.outcome
      }
  }

  // Each letter that arrives is entered with the square that it took him to.
  claim every index, letter in @game.news.delivered {
    @orders.get(letter.number - 1)?.reached
      == some(walk(old @game.king, @game.news.delivered[..index + 1]))
  }

  claim every index, order in old @orders {
    order.letter.arrival == @game.now() or @orders[index].reached == order.reached
  }

  start = @game.king
  @game.tick()
  @history = proof_only(@history + [@game])
  note_arrivals(edit @orders, start, @game.news.delivered)
  settle_outcomes(edit @orders, @game)
  prove every move: Move {
    if is_announced(move, old @game.army.enemies) {
      fate(move, @game) == fate_on_the_board(move, start, @game)
    }
  } by {
    attacker_is_taken_on_its_square(old @game.army, start, @game.news, move)
    prove @game.news.moves_made.has(move)
      == (move.due == @game.now()
        and not visits(start, @game.news.delivered, move.from)
        and not @game.king.is_between(move.from, move.to))
    prove (@game.fatal_move == some(move))
      == (@game.news.moves_made.has(move) and move.to == @game.king)
  }

  prove every move: Move {
    if is_announced(move, old @game.army.enemies) and fate(move, @game) is :open {
      is_announced(move, @game.army.enemies)
    }
  } by {
    attacker = Enemy { piece: move.piece, square: move.from, announced: move }
    prove (old @game.army.enemies).has(attacker)
    prove not @game.news.captured.has(attacker)
    prove @game.army.enemies.has(attacker)
  }
}

fn note_arrivals(edit orders: [Order], start: Square, letters: [Letter]) {
  proved require every j in 0..letters.size {
    every i in 0..j { letters[i].number != letters[j].number }
  }

  claim every index, order in old orders {
    orders[index] == Order { ..order, reached: orders[index].reached }
      and (orders[index] == order or any letter in letters { letter.number == index + 1 })
  }

  claim every index, letter in letters {
    orders.get(letter.number - 1)?.reached == some(walk(start, letters[..index + 1]))
  }

  for waypoint in plot(start, letters) {
    orders[waypoint.letter.number - 1].reached = waypoint.square
  }
}

fn settle_outcomes(edit orders: [Order], game: Game) {
  claim every index, order in old orders {
    orders[index]
      == if order.outcome is :open and order.danger is some(move) {
        Order { ..order, outcome: fate(move, game) }
      } else {
        order
      }
  }

  for edit order in orders {
    if order.outcome is :open and order.danger is some(move) { order.outcome = fate(move, game) }
  }
}

// What the latest tick did with a move that was still announced before it.
fn fate(move: Move, game: Game) -> Outcome {
  if game.fatal_move == some(move) { return :struck }
  if game.news.moves_made.has(move) { return :dodged }
  if game.news.captured.any(enemy => enemy.announced == some(move)) { return :attacker_taken }
  if move.due == game.now() { :blocked } else { :open }
}

// The same, judged by where the king went from `start`, and not by the news of the enemies.
spec fn fate_on_the_board(move: Move, start: Square, game: Game) -> Outcome {
  if visits(start, game.news.delivered, move.from) { return :attacker_taken }
  if game.now() < move.due { return :open }
  if game.king == move.to { return :struck }
  if game.king.is_between(move.from, move.to) { :blocked } else { :dodged }
}
