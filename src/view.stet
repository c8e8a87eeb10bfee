// Chooses what the terminal shows.
import extra/term_ui as ui
import ./app { App }
import ./layout
import ./play_view

pub fn show(edit app: App) {
  layout.page(scale => play_view.show(edit app.desk, scale))
  if ui.is_pressed(:escape) { ui.quit() }
}
