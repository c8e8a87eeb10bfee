// Where letters take the king.
import ./board { Square }
import ./post { Letter, is_in_delivery_order }

// A letter, and where the king stands once he has carried it out.
pub data Waypoint { letter: Letter, square: Square }

// Where the king ends up if he takes one step for each letter, in order.
pub spec fn walk(start: Square, letters: [Letter]) -> Square {
  last = letters.last() else return start
  walk(start, letters[..letters.size - 1]).step(last.direction)
}

pub spec fn is_route(waypoints: [Waypoint], start: Square, letters: [Letter]) -> Bool {
  waypoints.size == letters.size and every index, waypoint in waypoints {
    waypoint.letter == letters[index] and waypoint.square == walk(start, letters[..index + 1])
  }
}

// Whether the king is on this square at the start, or after any of the letters.
pub spec fn visits(start: Square, letters: [Letter], square: Square) -> Bool {
  square == start or any index in 0..letters.size { square == walk(start, letters[..index + 1]) }
}

pub fn plot(start: Square, letters: [Letter]) -> List<Waypoint> {
  claim is_route(result, start, letters)

  var waypoints = List<Waypoint>(), square = start
  for index, letter in letters {
    invariant square == walk(start, letters[..index])

    square = square.step(letter.direction)
    waypoints.push(Waypoint { letter, square })
  }

  waypoints
}

pub fn destination(start: Square, letters: [Letter]) -> Square {
  claim result == walk(start, letters)

  var square = start
  for letter in letters { square = square.step(letter.direction) }
  square
}

// Where the letters will have taken the king by this tick.
pub spec fn forecast(start: Square, letters: [Letter], tick: Int) -> Square {
  walk(start, letters.filter(letter => letter.arrival <= tick))
}

// Whether one of the letters will have taken the king onto this square by this tick.
pub spec fn steps_on_by(start: Square, letters: [Letter], square: Square, tick: Int) -> Bool {
  any index, letter in letters {
    letter.arrival <= tick and square == walk(start, letters[..index + 1])
  }
}

pub proof fn forecast_is_visited(start: Square, letters: [Letter], tick: Int) {
  require is_in_delivery_order(letters)

  claim visits(start, letters, forecast(start, letters, tick))
}

pub proof fn forecast_survives_delivery(
  start: Square,
  delivered: [Letter],
  rest: [Letter],
  tick: Int,
) {
  require every letter in delivered { letter.arrival <= tick }

  claim forecast(walk(start, delivered), rest, tick) == forecast(start, delivered + rest, tick)

  walk_in_two_legs(start, delivered, rest.filter(letter => letter.arrival <= tick))
}

pub proof fn steps_survive_delivery(
  start: Square,
  delivered: [Letter],
  rest: [Letter],
  square: Square,
  tick: Int,
) {
  require square != start and every letter in delivered { letter.arrival <= tick }

  claim steps_on_by(start, delivered + rest, square, tick)
    == (visits(start, delivered, square) or steps_on_by(walk(start, delivered), rest, square, tick))

  letters = delivered + rest
  prove every index, letter in rest {
    letters[delivered.size + index] == letter
      and walk(start, letters[..delivered.size + index + 1])
        == walk(walk(start, delivered), rest[..index + 1])
  }
}

proof fn walk_in_two_legs(start: Square, first: [Letter], second: [Letter]) {
  claim walk(start, first + second) == walk(walk(start, first), second)

  if second.size > 0 { walk_in_two_legs(start, first, second[..second.size - 1]) }
}
