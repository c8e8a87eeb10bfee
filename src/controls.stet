// What the keys do, and when time passes, on every screen. The views only draw.
import extra/term_ui as ui
import extra/tui { Event }
import ./app { App }
import ./desk { Desk }
import ./keys
import ./replay { Replay }
import ./timers

// This also swallows the last frantic keys, which would otherwise steer the replay.
const mourning_time = 3s

// The replay hurries through the ticks, and lingers on each order.
const replay_time_per_tick = 200ms
const replay_time_per_order = 800ms

// Call this on every pass of the view. `is_visible` is false while the terminal is too small.
pub fn update(edit app: App, is_visible: Bool) {
  // Being asked whether to quit changes nothing, whatever is pressed and however long it takes.
  claim if old app.is_asking_to_quit and app.is_asking_to_quit {
    app.has_stood_still_since(old app)
  }

  // Nothing sets a game going that the player can't see.
  claim if not is_visible and old app.screen is :playing(before) and app.screen is :playing(desk) {
    identical(desk.journal, before.journal)
      and (desk.clock == before.clock or (before.clock is :running and desk.clock is :paused))
  }

  handle_keys(edit app, is_visible)
  keep_time(edit app, is_visible)
}

// Time only passes on a screen that the player can see, and while there's no question to answer.
fn keep_time(edit app: App, is_visible: Bool) {
  claim if old app.is_asking_to_quit { app.has_stood_still_since(old app) }

  is_held = app.is_asking_to_quit or not is_visible
  if edit app.screen is :playing(desk) {
    if is_held or not desk.is_running() {
      desk.metronome.stop(ui.elapsed())
    } else if timers.is_beat_due(edit desk.metronome) {
      desk.tick()
    }
  }

  // A timer that isn't called is forgotten, so these two start afresh when the screen fits again.
  if not is_visible { return }

  if app.has_king_just_fallen() and timers.after("mourning", mourning_time, is_held) {
    app.start_replay()
  }

  if edit app.screen is :replaying(replay) and replay.is_playing {
    delay = if replay.is_at_order() { replay_time_per_order } else { replay_time_per_tick }
    if timers.after("step {replay.position()}", delay, is_held) { replay.advance() }
  }
}

fn handle_keys(edit app: App, is_visible: Bool) {
  if app.is_asking_to_quit {
    if keys.is_letter_pressed('Y') { ui.quit() }
    if keys.is_letter_pressed('N') { app.is_asking_to_quit = false }
  } else if ui.is_pressed(:escape) {
    // It asks first, since on a slow connection an arrow key's first byte is read as Esc.
    if app.screen is :title { ui.quit() } else { app.is_asking_to_quit = true }
  } else if app.is_practice() and keys.is_letter_pressed('B') {
    app.end_practice()
  } else if is_visible {
    handle_screen_keys(edit app)
  } else if edit app.screen is :playing(desk) and desk.is_running() {
    // P can pause a game that's out of sight, but never start one.
    if keys.is_letter_pressed('P') { desk.toggle_pause() }
  }
}

fn handle_screen_keys(edit app: App) {
  if app.screen is not :playing(_) and ui.is_pressed(:enter) { app.start_game() }
  if app.screen is :replaying(_) and keys.is_letter_pressed('T') { app.take_over() }

  match edit app.screen {
    :title => {}
    :playing(desk) => handle_game_keys(edit desk)
    :replaying(replay) => handle_replay_keys(edit replay)
  }
}

fn handle_game_keys(edit desk: Desk) {
  if desk.game().is_over() { return }

  if keys.is_letter_pressed('P') { desk.toggle_pause() }
  if desk.clock is :paused { return }

  ui.intercept_keys(event => mail_for_key(edit desk, event))
  if ui.is_pressed(:char(' ')) { desk.toggle_stamp() }
  if desk.is_running() and keys.is_letter_pressed('N') { desk.skip() }
}

// Returns false if this isn't a direction key.
fn mail_for_key(edit desk: Desk, event: Event) -> Bool {
  proved require desk.clock is not :paused

  claim result == (keys.order_for(event) is not none)
  claim Desk.mail.calls.size == if result { 1 } else { 0 }
  claim before Desk.mail(_, way, post) { keys.order_for(event) == some((way, post)) }

  (direction, service) = keys.order_for(event) else return false
  desk.mail(direction, service)
  true
}

fn handle_replay_keys(edit replay: Replay) {
  if ui.is_pressed(:char(' ')) { replay.toggle_playing() }
  if ui.is_pressed(:left) { replay.step_back() }
  if ui.is_pressed(:right) { replay.step_forward() }
  if ui.is_pressed(:up) { replay.to_previous_order() }
  if ui.is_pressed(:down) { replay.to_next_order() }
  if ui.is_pressed(:home) { replay.seek(0) }
  if ui.is_pressed(:end) { replay.seek(replay.length()) }
  if keys.is_letter_pressed('L') { replay.to_last_chance() }
}
