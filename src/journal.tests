import random
import ./notation { at, move_of }
import ./post { PostbagFull }
import ./random_letters { random_letter }

const rook_blow = move_of(:rook, "e7-e4", 19)

// In this game, the king on e4 is first threatened on tick 10, by `rook_blow`.
fn idle_until(tick: Tick) -> Journal {
  var journal = Journal.new(1)
  journal.wait_until(tick)
  journal
}

fn Journal.wait_until(edit self, tick: Tick) {
  while @game.now() < tick { @tick() }
}

fn Journal.outcomes(self) -> List<Outcome> { @orders.map(order => order.outcome) }

test "an order that's mailed in peace has no danger" {
  var journal = idle_until(0)
  journal.mail(:north, :ordinary)
  journal.wait_until(4)
  expect journal.orders is [order] and order.danger is none and order.reached == at("e5")
}

test "each step of an escape is filed under the blow that he ran from" {
  var journal = idle_until(12)
  for _ in 0..2 { journal.mail(:south, :ordinary) }
  journal.wait_until(18)
  expect journal.orders.all(order => order.danger == rook_blow and order.outcome is :open)
  journal.tick()
  expect journal.outcomes() == [:dodged, :dodged]
}

test "a letter is too late even if an express one then saves him" {
  var journal = idle_until(16)
  journal.mail(:east, :ordinary)
  journal.mail(:south, :express)
  journal.wait_until(20)
  expect journal.outcomes() == [:too_late, :dodged]
  expect journal.orders[0].reached == at("f3")
}

test "a step into the rook's path blocks it" {
  var journal = idle_until(15)
  journal.mail(:north, :ordinary)
  journal.wait_until(19)
  expect journal.outcomes() == [:blocked]
}

test "a charge takes the attacker" {
  var journal = idle_until(15)
  for _ in 0..3 { journal.mail(:north, :ordinary) }
  journal.wait_until(19)
  expect journal.outcomes() == [:attacker_taken, :attacker_taken, :attacker_taken]
}

test "fleeing a second blow can bring him back under the first" {
  var journal = idle_until(15)
  journal.mail(:east, :ordinary)
  journal.mail(:west, :ordinary)
  journal.wait_until(19)
  expect journal.orders[1].danger == move_of(:bishop, "h6-f4", 21)
  expect journal.outcomes() == [:struck, :open]
}

test "a move that's aimed at the old route is the danger of a letter that shifts it" {
  var journal = idle_until(7)
  for _ in 0..3 { journal.mail(:north, :ordinary) }
  journal.mail(:west, :express)
  expect not journal.game.squares_ahead().has(at("e7"))
  expect journal.orders[3].danger == move_of(:rook, "h7-e7", 10)
}

// Lets a game run with nothing more mailed, and says whether the king falls to this move.
fn falls_to(move: Move, take game: Game) -> Bool {
  while not game.is_over() and game.now() < move.due { game.tick() }
  game.fatal_move == some(move)
}

// Plays a game of random orders. `check` gets each one, and the game just before and after it.
fn for_each_random_order(seed: Int, check: fn(Order, Game, Game)) {
  var journal = Journal.new(seed), rng = random.stream(seed, 1)
  while not journal.game.is_over() {
    for _ in 0..rng.below(3) {
      before = copy journal.game
      (direction, service) = random_letter(edit rng, may_be_express: before.stamps > 0)
      journal.mail(direction, service) catch PostbagFull(_) { continue }
      check(journal.orders[journal.orders.size - 1], before, journal.game)
    }

    journal.tick()
  }
}

test "a king's last order shows the move that kills him, or a blow that it averted" (seed: Int) {
  for_each_random_order(seed, (order, before, after) => {
    fatal = before.army.coming_moves().first_where(move => falls_to(move, after)) else return
    expect order.danger is some(danger)
      and (danger == fatal or (before.is_blow(danger) and not after.is_blow(danger)))
  })
}

test "an order is blamed for a fall that it brings on, but not for one that was coming" (
  seed: Int,
) {
  for_each_random_order(seed, (order, before, after) => {
    danger = order.danger else return
    if falls_to(danger, after) and before.next_blow() is none { expect order.led_into_danger }
    if falls_to(danger, before) or not after.is_blow(danger) { expect not order.led_into_danger }
  })
}
