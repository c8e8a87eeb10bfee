// The arrangement of a screen that shows a game: a header, the board, and a sidebar.
import extra/term_ui as ui
import ./army { Move }
import ./board_view { Scale }
import ./game { Game }
import ./look
import ./metronome { tick_time }
import ./post { Tick }

const sidebar_columns = 37
const text_rows = 5  // two above the board, and three below

pub fn clock_text(ticks: Tick) -> Text {
  seconds = (tick_time * ticks).seconds()
  "{seconds / 60}:{(seconds % 60).zero_pad(2)}"
}

fn page_size(scale: Scale) -> (Size, Size) {
  (scale.board_columns() + 1 + sidebar_columns, scale.board_rows() + text_rows)
}

// Centers a page at the largest scale that fits. `content` gets that scale, or none if none does.
pub fn page(content: fn(Scale?)) {
  ui.with_size((columns, rows) => {
    for scale in reverse Scale.all {
      (width, height) = page_size(scale)
      if width <= columns and height <= rows {
        return ui.column(
          height: :fill,
          padding: ((columns - width) / 2, (rows - height) / 2),
          () => content(scale),
        )
      }
    }

    content(none)
  })
}

pub fn request_for_room() {
  (width, height) = page_size(:small)
  ui.text("Paused. Please enlarge the terminal to {width} by {height}.")
}

pub fn around_board(game: Game, scale: Scale, spotlight: Move?, sidebar: fn()) {
  ui.row(height: :fixed(scale.board_rows()), gap: 1, () => {
    ui.canvas(width: :fixed(scale.board_columns()), (edit frame) => {
      board_view.draw(edit frame, game, scale, spotlight)
    })

    ui.column(width: :fixed(sidebar_columns), () => sidebar())
  })
}

pub fn header(game: Game, is_practice: Bool, subtitle: Str) {
  title = if is_practice { "  THE KING BY POST  PRACTICE" } else { "  THE KING BY POST" }
  ui.row(gap: 3, () => {
    ui.label(title, style: look.royal, width: :fill)
    ui.label("Wave {game.wave()}")
    ui.label("Tick {game.now()}")
    ui.label("Time {clock_text(game.now())}")
    ui.label("{look.stamp_symbol} Stamps {game.stamps} ", style: look.service_style(:express))
  })

  ui.label("  {subtitle}", style: look.muted)
}

pub fn epitaph(fatal: Move) {
  ui.label(
    "The {fatal.piece} takes the king on {fatal.to}. He survived for {clock_text(fatal.due)}.",
    style: look.danger,
  )
}

pub fn footer(key_help: Str) {
  ui.spacer()
  ui.label(key_help, style: look.muted)
}
