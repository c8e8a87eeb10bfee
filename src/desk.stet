// The adviser's desk: a game in progress, and what the player has been told about it.
import ./board { Direction, Piece }
import ./game { Game, NoStamps }
import ./journal { Journal, has_mailed, leads_to }
import ./metronome { Metronome }
import ./post { PostbagFull, Service, Tick }
import ./replay { Replay }

const remark_ticks = 6
const max_skip_ticks = 8

pub type Remark = no_stamps | stamp_collected | captured(Piece) | new_wave

pub type ClockState =
  | running
  | paused   // until P, and nothing can be mailed meanwhile
  | waiting  // in a game that was just taken over, until a letter or P

pub type Desk {
  pub readonly journal: Journal,
  // The next letter goes by express. This is for terminals that don't report Shift with an arrow.
  pub readonly is_stamp_ready: Bool = false,
  pub readonly clock: ClockState = :running,
  pub metronome: Metronome = Metronome.new(),
  last_remark: (Remark, Tick)? = none,
}
  // Space never promises a stamp that isn't there.
  claim if @is_stamp_ready { @journal.game.stamps > 0 }
  claim every method except [mail, tick, skip] { identical(@journal, old @journal) }
  claim every method except [mail, toggle_stamp] { @is_stamp_ready == old @is_stamp_ready }
  claim every method except [mail, toggle_pause] { @clock == old @clock }

pub fn Desk.new(seed: Int) -> Desk { Desk { journal: Journal.new(seed) } }

// Plays the game again as far as the replay's step. So the record and the news are as they were
// then, and know nothing of what came later.
pub fn Desk.taking_over(replay: Replay) -> Desk {
  claim identical(result.journal.game, replay.game) and result.journal.seed == replay.journal.seed
  claim identical(result.journal.history, replay.journal.history[..replay.position() + 1])
  claim result.clock is :waiting and not result.is_stamp_ready

  var desk = Desk.new(replay.journal.seed)
  for steps in 0..replay.position() {
    invariant identical(desk.journal.history, replay.journal.history[..steps + 1])

    // The desk is at this step of the history, and the record says what leads to the next.
    spec history = replay.journal.history
    prove identical(desk.journal.game, history[steps])
    prove leads_to(history[steps], history[steps + 1], replay.journal.orders)

    match replay.journal.step_after(desk.game()) {
      :mail(letter) => desk.mail(letter.direction, letter.service)
      :tick => desk.tick()
    }
  }

  desk.clock = :waiting
  desk
}

pub fn Desk.game(self) -> read Game { @journal.game }

// Whether the game is ready for its next tick.
pub fn Desk.is_running(self) -> Bool { @clock is :running and not @game().is_over() }

pub spec fn Desk.has_stood_still_since(self, earlier: Desk) -> Bool {
  identical(self, Desk { ..earlier, metronome: @metronome })
}

pub fn Desk.remark(self) -> Remark? {
  (remark, made_at) = try @last_remark
  if @game().now() - made_at < remark_ticks { remark } else { none }
}

// Pauses a clock that's running, and starts one that's paused or waiting.
pub fn Desk.toggle_pause(edit self) {
  claim (@clock is :paused) == (old @clock is :running) and @clock is not :waiting

  @clock = match @clock {
    :running => :paused
    :paused | :waiting => :running
  }
}

pub fn Desk.toggle_stamp(edit self) {
  claim @is_stamp_ready == (@game().stamps > 0 and not old @is_stamp_ready)

  if @game().stamps == 0 { return @say(:no_stamps) }
  @is_stamp_ready = not @is_stamp_ready
}

pub fn Desk.mail(edit self, direction: Direction, service: Service) {
  proved require @clock is not :paused

  // The letter is mailed unless the game refuses it, which leaves the game and its record alone.
  spec asked = if old @is_stamp_ready { Service.express } else { service }
  claim if (old @journal.game).refuses(asked) {
    identical(@journal, old @journal)
      and @remark() == if asked is :express { some(:no_stamps) } else { old @remark() }
  } else {
    has_mailed(old @journal, @journal, direction, asked)
  }

  // However full the postbag is, a stamp gets a letter to him on the next tick.
  claim if asked is :express and old @game().stamps > 0 {
    any letter in @game().post.in_transit {
      letter.number == old @game().post.mailed_count + 1 and letter.arrival == @game().now() + 1
    }
  }

  claim not @is_stamp_ready
  claim @clock == if (old @journal.game).refuses(asked) { old @clock } else { :running }

  @journal.mail(direction, if @is_stamp_ready { :express } else { service }) catch refusal {
    match refusal {
      NoStamps(_) => return @say(:no_stamps)
      PostbagFull(_) => return  // The screen says so for as long as it's full.
    }
  }

  @is_stamp_ready = false
  @clock = :running
}

pub fn Desk.tick(edit self) {
  proved require @clock is :running

  claim @game().now() == old @game().now() + 1 and @journal.orders.size == old @journal.orders.size

  wave = @game().wave()
  @journal.tick()
  if @game().news.stamps_collected > 0 { @say(:stamp_collected) }
  if @game().news.captured.last() is some(enemy) { @say(:captured(enemy.piece)) }
  if @game().wave() > wave { @say(:new_wave) }
}

// Lets ticks pass at once, until the last letter arrives, a move is marked HITS HIM or the limit
// is reached. If one is marked already, this does nothing.
pub fn Desk.skip(edit self) {
  require not @game().is_over()
  proved require @clock is :running

  spec start = old @journal.game.now()
  spec letters = old @journal.game.post.in_transit

  // A skip never costs the game.
  claim not @game().is_over()

  // It never goes too far.
  claim start <= @game().now() <= start + 8
  claim letters.is_empty() or any letter in letters { letter.arrival >= @game().now() }

  // Skipped ticks aren't drawn, so none of them has a warning that the player would miss.
  claim every ticks in 0..@game().now() - start {
    not after_waiting(old self, ticks).game().has_warning()
  }

  // Only a warning or the last letter cuts it short.
  claim @game().now() == start + 8
    or @game().has_warning()
    or (not letters.is_empty() and every letter in letters { letter.arrival <= @game().now() })

  // Under a warning, even the clock is left alone. Otherwise the game, its record and the news are
  // just as if the player had waited.
  claim if (old @journal.game).has_warning() {
    identical(self, old self)
  } else {
    @game().now() > start and identical(self, Desk {
      ..after_waiting(old self, @game().now() - start),
      metronome: Metronome.new(),
    })
  }

  if @game().next_blow() is not none { return }

  var end = @game().now() + max_skip_ticks
  if @game().post.in_transit.last() is some(last) { end = min(end, last.arrival) }
  while @game().now() < end and @game().next_blow() is none {
    invariant identical(self, after_waiting(old self, @game().now() - start))
    invariant not @game().is_over()

    @tick()
  }

  @metronome = Metronome.new()  // The next tick is a whole one away.
}

spec fn after_waiting(desk: Desk, ticks: Int) -> Desk {
  if ticks <= 0 { desk } else { after_one_tick(after_waiting(desk, ticks - 1)) }
}

// This is for claims, which can't call a method that edits.
fn after_one_tick(take desk: Desk) -> Desk {
  if desk.is_running() { desk.tick() }
  desk
}

fn Desk.say(edit self, remark: Remark) { @last_remark = (remark, @game().now()) }
