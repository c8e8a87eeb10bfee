// Chooses what the terminal shows, and moves from one screen to the next.
import extra/term_ui as ui
import ./app { App }
import ./board_view { Scale }
import ./keys
import ./layout
import ./play_view
import ./replay_view
import ./title_view

// This also swallows the last frantic keys, which would otherwise steer the replay.
const mourning_time = 3s

pub fn show(edit app: App) {
  if app.is_practice() and keys.is_letter_pressed('B') { app.end_practice() }
  fits = layout.page(scale => show_screen(edit app, scale))
  if not fits and edit app.screen is :playing(desk) { desk.metronome.stop(ui.elapsed()) }
  if ui.is_pressed(:escape) { ui.quit() }
}

fn show_screen(edit app: App, scale: Scale) {
  if app.has_king_just_fallen() and ui.after("mourning", mourning_time) { app.start_replay() }
  if app.screen is not :playing(_) and ui.is_pressed(:enter) { app.start_game() }
  if app.screen is :replaying(_) and keys.is_letter_pressed('T') { app.take_over() }

  is_practice = app.is_practice()
  match edit app.screen {
    :title => title_view.show()
    :playing(desk) => play_view.show(edit desk, scale, is_practice, app.best_time)
    :replaying(replay) => replay_view.show(edit replay, scale, is_practice)
  }
}
