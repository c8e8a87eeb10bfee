// The post: it keeps the time, and carries the adviser's letters to the king.
import ./board { Direction }

// Ticks are counted from the start of the game.
pub type Tick = Int where it >= 0

pub table Service | delay: Int {
  ordinary        | 4
  express         | 1
}

// How many ordinary letters can be in transit at once. Express letters take no place.
pub const postbag_size = 6

pub data PostbagFull {}

// Letters are numbered from 1, in mailing order.
pub data Letter { number: Int, direction: Direction, service: Service, arrival: Tick }

pub type Post {
  pub readonly now: Tick = 0,
  pub readonly mailed_count: Size = 0,
  pub readonly in_transit: List<Letter> = [],
  delivered: ProofOnly<List<Letter>> = proof_only([]),
}
  // Each letter is either still in transit, or has been delivered once.
  claim every number: Int {
    copies(@delivered, number) + copies(@in_transit, number)
      == if 1 <= number <= @mailed_count { 1 } else { 0 }
  }
  // No letter is overdue.
  claim every letter in @in_transit { letter.arrival > @now and letter.number <= @mailed_count }
  claim is_in_delivery_order(@in_transit)
  // The postbag is never overfull.
  claim ordinary_letters(@in_transit) <= 6

pub spec fn ordinary_letters(letters: [Letter]) -> Int {
  letters.count(letter => letter.service is not :express)
}

spec fn copies(letters: [Letter], number: Int) -> Int {
  letters.count(letter => letter.number == number)
}

// The earliest arrival goes first, and a tie goes to the letter that was mailed first.
pub spec fn is_in_delivery_order(letters: [Letter]) -> Bool {
  every j in 0..letters.size {
    every i in 0..j {
      letters[i].arrival < letters[j].arrival
        or (letters[i].arrival == letters[j].arrival and letters[i].number < letters[j].number)
    }
  }
}

pub fn Post.new() -> Post { Post {} }

pub fn Post.places_taken(self) -> Size {
  claim result == ordinary_letters(@in_transit)

  @in_transit.count(letter => letter.service is :ordinary)
}

pub fn Post.is_full(self) -> Bool { @places_taken() == postbag_size }

pub fn Post.mail(edit self, direction: Direction, service: Service) -> Letter {
  claim fails == (service is :ordinary and ordinary_letters(old @in_transit) == 6)
  claim if fails { identical(self, old self) }
  claim if succeeds {
    result.direction == direction
      and result.service == service
      and result.arrival == @now + service.delay
      and result.number == @mailed_count
      and @mailed_count == old @mailed_count + 1
  }

  claim @now == old @now

  // The letter joins the others, and none of them is changed.
  claim if succeeds {
    @in_transit.has(result) and @in_transit.size == old @in_transit.size + 1
  }

  claim every letter in old @in_transit { @in_transit.has(letter) }
  claim if succeeds {
    every letter in @in_transit { letter == result or (old @in_transit).has(letter) }
  }

  if service is :ordinary and @is_full() { fail PostbagFull {} }

  letter = Letter { number: @mailed_count + 1, direction, service, arrival: @now + service.delay }
  @in_transit.insert(count_arriving_by(@in_transit, letter.arrival), letter)
  @mailed_count += 1
  letter
}

// Moves on to the next tick, and returns the letters that arrive on it.
pub fn Post.advance(edit self) -> List<Letter> {
  claim @now == old @now + 1 and @mailed_count == old @mailed_count
  claim result == (old @in_transit).filter(letter => letter.arrival <= @now)
  claim result + @in_transit == old @in_transit
  claim @delivered == old @delivered + result
  claim every letter in result { letter.arrival == @now }
  claim is_in_delivery_order(result)

  @now += 1
  later = @in_transit.split_off(count_arriving_by(@in_transit, @now))
  arrived = replace(edit @in_transit, later)
  @delivered = proof_only(@delivered + arrived)
  arrived
}

// How many of these letters will have arrived by this tick. They're the ones at the front.
fn count_arriving_by(letters: [Letter], tick: Tick) -> Size {
  proved require is_in_delivery_order(letters)

  claim result <= letters.size
  claim every index, letter in letters { (index < result) == (letter.arrival <= tick) }

  letters.find_where(letter => letter.arrival > tick) else letters.size
}
