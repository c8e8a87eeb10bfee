// Timers that can stand still, and then go on with what was left. Those of term_ui would start
// afresh.
import extra/term_ui as ui
import ./metronome { Metronome, encode_to, try_decode }

// Each wait has a timer of its own, so that it can be shorter than a whole tick.
pub fn is_beat_due(edit metronome: Metronome) -> Bool {
  now = ui.elapsed()
  metronome.start(now)
  is_due = ui.after("tick after {(metronome.since else now).micros()}", metronome.wait)
  if is_due { metronome.beat(now) }
  is_due
}

// Like `ui.after`, but the time for which it's held doesn't count. Stop calling it once it's due.
pub fn after(name: Str, delay: Duration, is_held: Bool) -> Bool {
  var is_due = false
  ui.with_state("timer", name, Metronome.new(delay), try_decode, encode_to, (edit metronome) => {
    if is_held { metronome.stop(ui.elapsed()) } else { is_due = is_beat_due(edit metronome) }
  })

  is_due
}
