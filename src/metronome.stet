// Counts down to a beat, leaving out the time for which it's stopped. A game's metronome beats once
// for each tick. timers.stet uses just the first beat of others, for a replay's step and for the
// wait after the fall. `now` is how long the program has been running.
import bytes

pub const tick_time = 500ms

pub type Metronome {
  pub readonly since: Duration? = none,  // its latest start or beat, or none while it's stopped
  pub readonly wait: Duration,           // from then, or from its next start, to the next beat
}

pub fn Metronome.new(first_wait: Duration = tick_time) -> Metronome {
  Metronome { wait: first_wait }
}

// Starting and stopping can be repeated, as a view repeats them on every pass.
pub fn Metronome.start(edit self, now: Duration) { @since = @since else now }

pub fn Metronome.stop(edit self, now: Duration) {
  @wait = @time_left(now)
  @since = none
}

// A late beat doesn't delay the next. But beats that were missed altogether are skipped, so that a
// stalled machine doesn't rush the player afterwards.
pub fn Metronome.beat(edit self, now: Duration) {
  until_next = @time_left(now) + tick_time
  @wait = if until_next > 0s { until_next } else { tick_time }
  @since = now
}

// This is negative if the beat is overdue.
fn Metronome.time_left(self, now: Duration) -> Duration {
  since = @since else return @wait
  since + @wait - now
}

// term_ui keeps a timer as bytes between the passes of a view. These two write it as a pair, since
// `Metronome is Bytes` would make it a saved type, to be recorded in saved/, and nothing is saved.
pub fn encode_to(metronome: Metronome, edit to: List<u8>) {
  bytes.encode_to((metronome.since, metronome.wait), edit to)
}

pub fn try_decode(encoded: [u8]) -> Metronome? {
  (since, wait) = try bytes.try_decode<(Duration?, Duration)>(encoded)
  Metronome { since, wait }
}
