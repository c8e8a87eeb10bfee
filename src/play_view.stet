// The screen and the keys while a game is being played.
import extra/term_ui as ui
import extra/tui { Event }
import ./army { Move }
import ./board_view { Scale }
import ./desk { Desk }
import ./game { Game }
import ./keys
import ./layout
import ./look
import ./post { Tick, postbag_size }
import ./timers

const stamp_ready_text = "The next letter goes by express."
const no_stamps_text = "You have no stamps, so nothing goes by express."
const postbag_full_text = "The postbag is full."

pub fn show(edit desk: Desk, scale: Scale, is_practice: Bool, is_asking: Bool, best_time: Tick?) {
  if is_asking {
    desk.metronome.stop(ui.elapsed())
  } else if not desk.game().is_over() {
    handle_events(edit desk)
  }

  // The footer has no room for this key.
  back = if is_practice { "B back to the real game's replay" } else { "" }
  layout.header(desk.game(), is_practice, subtitle: back)
  layout.around_board(desk.game(), scale, spotlight: desk.game().fatal_move, () => {
    letters_panel(desk.game())
    moves_panel(desk.game())
  })

  if is_asking { layout.quit_question() } else { status_line(desk) }
  if desk.clock is :waiting {
    ui.label("The clock waits for your first letter, or for P.", style: look.royal)
  } else if best_time is some(ticks) {
    ui.label("Your best time is {layout.clock_text(ticks)}.", style: look.muted)
  }

  layout.footer("Arrows/QWE A D ZXC mail · Shift or Space express · N skip · P pause · Esc quit")
}

// Takes the place of `show` while the terminal is too small.
pub fn wait_unseen(edit desk: Desk, is_asking: Bool) {
  // No key sets a game going that the player can't see.
  claim if old desk.clock is :paused { desk.clock is :paused }
  claim (desk.clock is :waiting) == (old desk.clock is :waiting)
    and identical(desk.journal, old desk.journal)

  desk.metronome.stop(ui.elapsed())
  if desk.is_running() and not is_asking and keys.is_letter_pressed('P') { desk.toggle_pause() }
}

fn handle_events(edit desk: Desk) {
  if keys.is_letter_pressed('P') { desk.toggle_pause() }
  if desk.clock is :paused { return desk.metronome.stop(ui.elapsed()) }

  ui.intercept_keys(event => mail_for_key(edit desk, event))
  if ui.is_pressed(:char(' ')) { desk.toggle_stamp() }
  if not desk.is_running() { return }

  if keys.is_letter_pressed('N') { desk.skip() }
  if timers.is_beat_due(edit desk.metronome) { desk.tick() }
}

// Returns false if this isn't a direction key.
fn mail_for_key(edit desk: Desk, event: Event) -> Bool {
  proved require desk.clock is not :paused

  claim result == (keys.order_for(event) is not none)
  claim Desk.mail.calls.size == if result { 1 } else { 0 }
  claim before Desk.mail(_, way, post) { keys.order_for(event) == some((way, post)) }

  (direction, service) = keys.order_for(event) else return false
  desk.mail(direction, service)
  true
}

fn letters_panel(game: Game) {
  route = game.route()
  listing("In the post {game.post.places_taken()}/{postbag_size}", route.size, index => {
    letter = route[index].letter
    before = if index == 0 { game.king } else { route[index - 1].square }
    step = if route[index].square == before { "stays {before}" } else { "to {route[index].square}" }
    ui.label(
      "{look.letter_text(letter)} {step.pad_end(9)} {countdown(letter.arrival - game.now())}",
      style: look.service_style(letter.service),
    )
  })
}

fn moves_panel(game: Game) {
  // The blows go first, so that a crowded panel only leaves out harmless moves.
  moves = game.army.coming_moves().sorted_by(move => not game.is_blow(move))
  listing("Announced", moves.size, index => {
    move = moves[index]
    is_blow = game.is_blow(move)
    warning = if is_blow { "HITS HIM" } else { "" }
    ui.label(
      " {look.move_text(move)}  {warning.pad_end(8)} {countdown(move.due - game.now())}",
      style: if is_blow { look.danger } else { look.plain },
    )
  })
}

// Both panels draw these bars from the same column, so that a race can be judged at a glance.
fn countdown(ticks: Size) -> Text { "in {ticks} {"■".repeat(ticks)}" }

// A panel with a row for each item, which counts the ones that it has no room for.
fn listing(title: Str, count: Size, item: fn(Size)) {
  ui.component(title, () => ui.panel(title, height: :fill, () => ui.with_size((_, rows) => {
    shown = if count <= rows { count } else { max(rows - 1, 0) }
    for index in 0..shown { item(index) }
    if shown < count { ui.label(" and {count - shown} more", style: look.muted) }
  })))
}

fn status_line(desk: Desk) {
  if desk.game().fatal_move is some(move) { return layout.epitaph(move) }

  if desk.clock is :paused {
    return ui.label("Paused. Press P to go on.", style: look.royal)
  }

  if desk.game().next_blow() is some(blow) {
    return ui.label(
      "The {blow.piece} will catch him on {blow.to}. {advice(desk, blow)}",
      style: look.danger,
    )
  }

  if desk.is_stamp_ready {
    return ui.label(stamp_ready_text, style: look.service_style(:express))
  }

  match desk.remark() {
    some(:no_stamps) => ui.label(no_stamps_text, style: look.danger)
    _ if desk.game().post.is_full() => ui.label(postbag_full_text, style: look.royal)
    some(:stamp_collected) => ui.label("The king sends you a stamp.", style: look.good)
    some(:captured(piece)) => ui.label("The king captures a {piece}!", style: look.good)
    some(:new_wave) =>
      ui.label("Wave {desk.game().wave()}: the enemy presses harder.", style: look.royal)
    none => ui.label("His route is clear, for now.")
  }
}

// What follows the warning of a blow. It never urges a letter that would be refused.
fn advice(desk: Desk, blow: Move) -> Str {
  if desk.is_stamp_ready { return stamp_ready_text }
  if desk.remark() is some(:no_stamps) { return no_stamps_text }

  game = desk.game()
  if not game.can_arrive_by(:ordinary, blow.due) {
    if game.stamps == 0 { return "The post is too slow, and you have no stamp." }
    return "Only express is fast enough!"
  }

  if game.post.is_full() { postbag_full_text } else { "Write to him!" }
}
