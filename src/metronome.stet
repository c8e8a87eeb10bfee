// Says when the next tick is due, counting only the time that's spent in play. `now` is how long
// the program has been running.
import bytes { Bytes }

pub const tick_time = 500ms

pub type Metronome {
  pub readonly since: Duration? = none,  // its latest start or beat, or none while it's stopped
  pub readonly wait: Duration,           // from then, or from its next start, to the next beat
}

pub Metronome is Bytes  // for a timer that a view keeps between its passes

pub fn Metronome.new(first_wait: Duration = tick_time) -> Metronome {
  Metronome { wait: first_wait }
}

// Starting and stopping can be repeated, as a view repeats them on every pass.
pub fn Metronome.start(edit self, now: Duration) { @since = @since else now }

pub fn Metronome.stop(edit self, now: Duration) {
  @wait = @time_left(now)
  @since = none
}

// A late beat doesn't delay the next. But beats that were missed altogether are skipped, so that a
// stalled machine doesn't rush the player afterwards.
pub fn Metronome.beat(edit self, now: Duration) {
  until_next = @time_left(now) + tick_time
  @wait = if until_next > 0s { until_next } else { tick_time }
  @since = now
}

// This is negative if the beat is overdue.
fn Metronome.time_left(self, now: Duration) -> Duration {
  since = @since else return @wait
  since + @wait - now
}
