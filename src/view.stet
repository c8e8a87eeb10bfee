// Chooses what the terminal shows, and moves from one screen to the next.
import extra/term_ui as ui
import ./app { App }
import ./board_view { Scale }
import ./keys
import ./layout
import ./play_view
import ./replay_view
import ./timers
import ./title_view

// This also swallows the last frantic keys, which would otherwise steer the replay.
const mourning_time = 3s

pub fn show(edit app: App) {
  // Being asked whether to quit changes nothing, whatever is pressed and however long it takes.
  claim if old app.is_asking_to_quit and app.is_asking_to_quit {
    app.has_stood_still_since(old app)
  }

  handle_keys_at_any_size(edit app)
  is_asking = app.is_asking_to_quit
  fits = layout.page(is_asking, scale => show_screen(edit app, scale))
  if not fits and edit app.screen is :playing(desk) { play_view.wait_unseen(edit desk, is_asking) }
}

fn handle_keys_at_any_size(edit app: App) {
  if app.is_asking_to_quit {
    if keys.is_letter_pressed('Y') { ui.quit() }
    if keys.is_letter_pressed('N') { app.is_asking_to_quit = false }
    return
  }

  if app.is_practice() and keys.is_letter_pressed('B') { app.end_practice() }

  // It asks first, since on a slow connection an arrow key's first byte is read as Esc.
  if ui.is_pressed(:escape) {
    if app.screen is :title { ui.quit() } else { app.is_asking_to_quit = true }
  }
}

fn show_screen(edit app: App, scale: Scale) {
  claim if old app.is_asking_to_quit { app.has_stood_still_since(old app) }

  is_asking = app.is_asking_to_quit
  if app.has_king_just_fallen() and timers.after("mourning", mourning_time, is_held: is_asking) {
    app.start_replay()
  }

  if not is_asking {
    if app.screen is not :playing(_) and ui.is_pressed(:enter) { app.start_game() }
    if app.screen is :replaying(_) and keys.is_letter_pressed('T') { app.take_over() }
  }

  is_practice = app.is_practice()
  match edit app.screen {
    :title => title_view.show()
    :playing(desk) => play_view.show(edit desk, scale, is_practice, is_asking, app.best_time)
    :replaying(replay) => replay_view.show(edit replay, scale, is_practice, is_asking)
  }
}
