// Draws a game that's being played.
import extra/term_ui as ui
import ./army { Move }
import ./board_view { Scale }
import ./desk { Desk }
import ./game { Game }
import ./layout
import ./look
import ./post { Tick, postbag_size }

const stamp_ready_text = "The next letter goes by express."
const no_stamps_text = "You have no stamps, so nothing goes by express."
const postbag_full_text = "The postbag is full."

pub fn board_and_panels(game: Game, scale: Scale, is_practice: Bool) {
  // The footer has no room for this key.
  back = if is_practice { "B back to the real game's replay" } else { "" }
  layout.header(game, is_practice, subtitle: back)
  layout.around_board(game, scale, spotlight: game.fatal_move, () => {
    letters_panel(game)
    moves_panel(game)
  })
}

pub fn footer(desk: Desk, best_time: Tick?) {
  if desk.clock is :waiting {
    ui.label("The clock waits for your first letter, or for P.", style: look.royal)
  } else if best_time is some(ticks) {
    ui.label("Your best time is {layout.clock_text(ticks)}.", style: look.muted)
  }

  layout.footer("Arrows/QWE A D ZXC mail · Shift or Space express · N skip · P pause · Esc quit")
}

fn letters_panel(game: Game) {
  route = game.route()
  listing("In the post {game.post.places_taken()}/{postbag_size}", route.size, index => {
    letter = route[index].letter
    before = if index == 0 { game.king } else { route[index - 1].square }
    step = if route[index].square == before { "stays {before}" } else { "to {route[index].square}" }
    ui.label(
      "{look.letter_text(letter)} {step.pad_end(9)} {countdown(letter.arrival - game.now())}",
      style: look.service_style(letter.service),
    )
  })
}

fn moves_panel(game: Game) {
  // The blows go first, so that a crowded panel only leaves out harmless moves.
  moves = game.army.coming_moves().sorted_by(move => not game.is_blow(move))
  listing("Announced", moves.size, index => {
    move = moves[index]
    is_blow = game.is_blow(move)
    warning = if is_blow { "HITS HIM" } else { "" }
    ui.label(
      " {look.move_text(move)}  {warning.pad_end(8)} {countdown(move.due - game.now())}",
      style: if is_blow { look.danger } else { look.plain },
    )
  })
}

// Both panels draw these bars from the same column, so that a race can be judged at a glance.
fn countdown(ticks: Size) -> Text { "in {ticks} {"■".repeat(ticks)}" }

// A panel with a row for each item, which counts the ones that it has no room for.
fn listing(title: Str, count: Size, item: fn(Size)) {
  ui.component(title, () => ui.panel(title, height: :fill, () => ui.with_size((_, rows) => {
    shown = if count <= rows { count } else { max(rows - 1, 0) }
    for index in 0..shown { item(index) }
    if shown < count { ui.label(" and {count - shown} more", style: look.muted) }
  })))
}

pub fn status_line(desk: Desk) {
  if desk.game().fatal_move is some(move) { return layout.epitaph(move) }

  if desk.clock is :paused {
    return ui.label("Paused. Press P to go on.", style: look.royal)
  }

  if desk.game().next_blow() is some(blow) {
    return ui.label(
      "The {blow.piece} will catch him on {blow.to}. {advice(desk, blow)}",
      style: look.danger,
    )
  }

  if desk.is_stamp_ready {
    return ui.label(stamp_ready_text, style: look.service_style(:express))
  }

  match desk.remark() {
    some(:no_stamps) => ui.label(no_stamps_text, style: look.danger)
    _ if desk.game().post.is_full() => ui.label(postbag_full_text, style: look.royal)
    some(:stamp_collected) => ui.label("The king sends you a stamp.", style: look.good)
    some(:captured(piece)) => ui.label("The king captures a {piece}!", style: look.good)
    some(:new_wave) =>
      ui.label("Wave {desk.game().wave()}: the enemy presses harder.", style: look.royal)
    none => ui.label("His route is clear, for now.")
  }
}

// What follows the warning of a blow. It never urges a letter that would be refused.
fn advice(desk: Desk, blow: Move) -> Str {
  if desk.is_stamp_ready { return stamp_ready_text }
  if desk.remark() is some(:no_stamps) { return no_stamps_text }

  game = desk.game()
  if not game.can_arrive_by(:ordinary, blow.due) {
    if game.stamps == 0 { return "The post is too slow, and you have no stamp." }
    return "Only express is fast enough!"
  }

  if game.post.is_full() { postbag_full_text } else { "Write to him!" }
}
