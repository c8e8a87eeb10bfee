// Lets the controls act, and then draws whichever screen the app is on.
import extra/term_ui as ui
import ./app { App }
import ./board_view { Scale }
import ./controls
import ./layout
import ./look
import ./play_view
import ./replay_view
import ./title_view

pub fn show(edit app: App) {
  // Being asked whether to quit changes nothing, whatever is pressed and however long it takes.
  claim if old app.is_asking_to_quit and app.is_asking_to_quit {
    app.has_stood_still_since(old app)
  }

  layout.page(fitting_scale => {
    controls.update(edit app, is_visible: fitting_scale is not none)
    match fitting_scale {
      some(scale) => draw(app, scale)
      none => question_or(app, layout.request_for_room)
    }
  })
}

fn draw(app: App, scale: Scale) {
  match app.screen {
    :title => title_view.show()
    :playing(desk) => {
      play_view.board_and_panels(desk.game(), scale, app.is_practice())
      question_or(app, () => play_view.status_line(desk))
      play_view.footer(desk, app.best_time)
    }
    :replaying(replay) => {
      replay_view.board_and_panels(replay, scale, app.is_practice())
      question_or(app, () => replay_view.caption(replay))
      replay_view.footer(replay)
    }
  }
}

// The question whether to quit takes the place of a screen's usual message.
fn question_or(app: App, message: fn()) {
  if app.is_asking_to_quit { ui.text("Quit? Press Y or N.", style: look.royal) } else { message() }
}
