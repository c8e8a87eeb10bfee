// Plays a journal back, by mailing its orders again on the same ticks. Each order and each tick is
// one step, so that orders mailed together are still seen one at a time.
import ./game { Game }
import ./journal { Journal, Order }
import ./post { Tick }
import ./rescue { Choice, is_way_out, ways_out }

// His last chance is at most this many ticks before the fall.
pub const hindsight_ticks = 20

// The ways out are those of the step that the replay is at.
pub type Verdict = last_chance(List<Choice>) | no_chance

pub type Replay {
  pub readonly journal: Journal,
  pub readonly game: Game,  // as it stood at this step
  pub readonly is_playing: Bool = true,
  pub readonly verdict: Verdict? = none,  // from when it's asked for until the replay next moves
}
  // It always shows the game that was played, just as that stood after as many steps.
  claim identical(@journal.history.get(@game.now() + @game.post.mailed_count), some(@game))
  claim every method { identical(@journal, old @journal) }
  // The ways out are just those that save him from here, and no later step has one.
  claim if @verdict is some(:last_chance(ways)) {
    is_chance(ways, @game, @journal.game.now())
      and is_doomed(@journal, @game.now() + @game.post.mailed_count + 1, @journal.history.size)
  }
  claim if @verdict is some(:no_chance) { is_doomed(@journal, 0, @journal.history.size) }

spec fn is_chance(ways: [Choice], game: Game, fall: Tick) -> Bool {
  not ways.is_empty()
    and game.now() >= fall - 20
    and every choice: Choice { ways.has(choice) == is_way_out(choice, game, fall) }
}

// Whether, in his last 20 ticks, no step in `first..end` has a way out.
spec fn is_doomed(journal: Journal, first: Int, end: Int) -> Bool {
  every steps, past in journal.history {
    if first <= steps < end and past.now() >= journal.game.now() - 20 {
      every choice: Choice { not is_way_out(choice, past, journal.game.now()) }
    }
  }
}

pub fn Replay.new(take journal: Journal) -> Replay {
  claim identical(result.journal, journal) and result.position() == 0

  Replay { game: journal.opening, journal }
}

fn steps_taken(game: Game) -> Size { game.now() + game.post.mailed_count }

pub fn Replay.position(self) -> Size { steps_taken(@game) }

pub fn Replay.length(self) -> Size { steps_taken(@journal.game) }

// The latest order to have been mailed by this step.
pub fn Replay.current_order(self) -> Order? { @journal.orders.get(@game.post.mailed_count - 1) }

fn Replay.next_order(self) -> Order? { @journal.orders.get(@game.post.mailed_count) }

// The position just after an order was mailed.
fn position_of(order: Order) -> Size { order.mailed_at + order.letter.number }

pub fn Replay.is_at_order(self) -> Bool {
  @current_order() is some(order) and position_of(order) == @position()
}

// Takes the next step, and stops playing at the end.
pub fn Replay.advance(edit self) {
  claim @position() == min(old @position() + 1, @length())

  if @position() < @length() {
    @verdict = none
    match @journal.step_after(@game) {
      :mail(letter) => _ = @game.mail(letter.direction, letter.service) catch _ {
        panic("the same letter was accepted in the game")
      }
      :tick => @game.tick()
    }
  }

  if @position() == @length() { @is_playing = false }
}

// At the end, this plays it again from the start.
pub fn Replay.toggle_playing(edit self) {
  if @position() == @length() { @seek(0) }
  @is_playing = not @is_playing
}

// Goes to a position, and pauses there. Games are short, so going back just starts over.
pub fn Replay.seek(edit self, position: Size) {
  require position <= @length()

  claim @position() == position

  if position < @position() { (@game, @verdict) = (@journal.opening, none) }
  while @position() < position { @advance() }
  @is_playing = false
}

pub fn Replay.pause(edit self) { @is_playing = false }

pub spec fn Replay.is_paused_copy_of(self, other: Replay) -> Bool {
  identical((@journal, @game, @verdict), (other.journal, other.game, other.verdict))
    and not @is_playing
}

pub fn Replay.step_back(edit self) { @seek(max(@position() - 1, 0)) }

pub fn Replay.step_forward(edit self) { @seek(min(@position() + 1, @length())) }

pub fn Replay.to_previous_order(edit self) {
  previous = @journal.orders.last_where(order => position_of(order) < @position())
  @seek(previous.map(position_of) else 0)
}

pub fn Replay.to_next_order(edit self) {
  // No order is skipped, and each is shown on the tick that it was mailed.
  claim if @journal.orders.get(old @game.post.mailed_count) is some(next) {
    @current_order() == some(next) and @game.now() == next.mailed_at and @is_at_order()
  }

  @seek(@next_order().map(position_of) else @length())
}

// Goes to the latest step with a way out, if there is one, and pauses.
pub fn Replay.to_last_chance(edit self) {
  require @journal.game.is_over()

  claim @verdict is not none and not @is_playing
  claim if @verdict is some(:no_chance) { @position() == old @position() }

  @pause()
  (position, ways) = find_last_chance(@journal) else {
    @verdict = :no_chance
    return
  }

  @seek(position)
  @verdict = :last_chance(ways)
}

// Returns its position, and its ways out. This goes forward, since each step back would start over.
fn find_last_chance(journal: Journal) -> (Size, List<Choice>)? {
  proved require journal.game.is_over()

  claim is_last_chance(result, journal, journal.history.size)

  fall = journal.game.now()
  var scout = Replay.new(journal), latest: (Size, List<Choice>)? = none
  while scout.position() < scout.length() {
    invariant identical(scout.journal, journal)
    invariant is_last_chance(latest, journal, scout.position())

    if fall - scout.game.now() <= hindsight_ticks {
      ways = ways_out(scout.game, fall)
      if not ways.is_empty() { latest = (scout.position(), ways) }
    }

    scout.advance()
  }

  latest
}

// Whether this is the last chance among the steps before `end`.
spec fn is_last_chance(found: (Size, List<Choice>)?, journal: Journal, end: Int) -> Bool {
  (position, ways) = found else return is_doomed(journal, 0, end)
  journal.history.get(position) is some(past)
    and is_chance(ways, past, journal.game.now())
    and is_doomed(journal, position + 1, end)
}
