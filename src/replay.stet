// Plays a journal back, by mailing its orders again on the same ticks. Each order and each tick is
// one step, so that orders mailed together are still seen one at a time.
import ./game { Game }
import ./journal { Journal, Order }

pub type Replay {
  pub readonly journal: Journal,
  pub readonly game: Game,  // as it stood at this step
  pub readonly is_playing: Bool = true,
}
  // It always shows the game that was played, just as that stood after as many steps.
  claim identical(@journal.history.get(@game.now() + @game.post.mailed_count), some(@game))
  claim every method { identical(@journal, old @journal) }

pub fn Replay.new(take journal: Journal) -> Replay {
  claim identical(result.journal, journal) and result.position() == 0

  Replay { game: journal.opening, journal }
}

fn steps_taken(game: Game) -> Size { game.now() + game.post.mailed_count }

pub fn Replay.position(self) -> Size { steps_taken(@game) }

pub fn Replay.length(self) -> Size { steps_taken(@journal.game) }

// The latest order to have been mailed by this step.
pub fn Replay.current_order(self) -> Order? { @journal.orders.get(@game.post.mailed_count - 1) }

fn Replay.next_order(self) -> Order? { @journal.orders.get(@game.post.mailed_count) }

// The position just after an order was mailed.
fn position_of(order: Order) -> Size { order.mailed_at + order.letter.number }

pub fn Replay.is_at_order(self) -> Bool {
  @current_order() is some(order) and position_of(order) == @position()
}

// Takes the next step, and stops playing at the end.
pub fn Replay.advance(edit self) {
  claim @position() == min(old @position() + 1, @length())

  if @next_order() is some(next) and next.mailed_at == @game.now() {
    _ = @game.mail(next.letter.direction, next.letter.service) catch _ {
      panic("the same letter was accepted in the game")
    }
  } else if @position() < @length() {
    @game.tick()
  }

  if @position() == @length() { @is_playing = false }
}

// At the end, this plays it again from the start.
pub fn Replay.toggle_playing(edit self) {
  if @position() == @length() { @seek(0) }
  @is_playing = not @is_playing
}

// Goes to a position, and pauses there. Games are short, so going back just starts over.
pub fn Replay.seek(edit self, position: Size) {
  require position <= @length()

  claim @position() == position

  if position < @position() { @game = @journal.opening }
  while @position() < position { @advance() }
  @is_playing = false
}

pub fn Replay.step_back(edit self) { @seek(max(@position() - 1, 0)) }

pub fn Replay.step_forward(edit self) { @seek(min(@position() + 1, @length())) }

pub fn Replay.to_previous_order(edit self) {
  previous = @journal.orders.last_where(order => position_of(order) < @position())
  @seek(previous.map(position_of) else 0)
}

pub fn Replay.to_next_order(edit self) {
  // No order is skipped, and each is shown on the tick that it was mailed.
  claim if @journal.orders.get(old @game.post.mailed_count) is some(next) {
    @current_order() == some(next) and @game.now() == next.mailed_at and @is_at_order()
  }

  @seek(@next_order().map(position_of) else @length())
}
