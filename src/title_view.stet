// The first screen, which teaches the game.
import extra/term_ui as ui
import ./layout
import ./look
import ./post { Service, postbag_size }

const envelope = """
  ┌──────────────┐
  │`-.        .-'│
  │   `-.♚ .-'   │
  └──────────────┘
  THE KING BY POST
  """

const controls = """
  Q W E    ↖ ↑ ↗    Each key mails one step. Arrows and the keypad work too.
  A   D    ← ♚ →    For express, hold Shift with a letter or an arrow,
  Z X C    ↙ ↓ ↘    or press Space first. N skips the wait.
  """

pub fn show() {
  ui.column(gap: 1, padding: (2, 0), () => {
    ui.text(envelope, style: look.royal, align: :center)
    ui.text(
      "The king is under attack, and you can only reach him by post. A letter takes "
        + "{Service.ordinary.delay} ticks, and the postbag holds {postbag_size} ordinary letters "
        + "at once. An express letter takes {Service.express.delay}, so it can overtake the "
        + "others. It needs no place in the postbag, but it costs a stamp. Keep him alive for as "
        + "long as you can."
    )
    ui.text(controls, style: look.service_style(:ordinary))
    ui.column(legend)
  })

  layout.footer("  Enter begin · Esc quit")
}

fn legend() {
  ui.label("♜ ♝ ♞  Enemies. The king captures any that he steps on.")
  ui.label("  ×5   An enemy lands here in 5 ticks. Don't be here then.", style: look.danger)
  ui.label("  ↗3   A letter brings him here in 3 ticks.", style: look.service_style(:ordinary))
  ui.label("  {look.route_end_symbol}    His route ends here.", style: look.royal)
  ui.label(
    "  {look.stamp_symbol}    An express stamp to collect.",
    style: look.service_style(:express),
  )
}
