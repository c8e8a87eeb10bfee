// Draws the replay, which shows each order beside its danger.
import extra/term_ui as ui
import extra/tui { Style }
import ./board { Direction }
import ./board_view { Scale }
import ./journal { Order, Outcome }
import ./layout
import ./look
import ./post { Service, Tick }
import ./replay { Replay, Verdict, hindsight_ticks }
import ./rescue { Choice }

table outcome_text(outcome: Outcome) -> Str {
  :open           => "game ended"
  :dodged         => "dodged"
  :blocked        => "blocked"
  :attacker_taken => "attacker taken"
  :too_late       => "too late"
  :struck         => "struck him"
}

table outcome_style(outcome: Outcome) -> Style {
  :open                                  => look.plain
  :dodged or :blocked or :attacker_taken => look.good
  :too_late or :struck                   => look.danger
}

pub fn board_and_panels(replay: Replay, scale: Scale, is_practice: Bool) {
  danger = replay.current_order()?.danger
  pending = replay.game.army.coming_moves().first_where(move => danger == some(move))
  layout.header(replay.game, is_practice, subtitle: "Seed {replay.journal.seed}")
  layout.around_board(replay.game, scale, spotlight: replay.game.fatal_move else pending, () => {
    orders_panel(replay)

    // The footer has no room for these keys.
    back = if is_practice { " · B back" } else { "" }
    ui.label(" L last chance · T take over{back}", style: look.muted)
  })
}

pub fn footer(replay: Replay) {
  toggle = if replay.is_playing { "pause" } else { "play" }
  layout.footer("Space {toggle} · ←→ step · ↑↓ order · Home/End · Enter new game · Esc quit")
}

fn orders_panel(replay: Replay) {
  ui.panel(if replay.is_playing { "Replay" } else { "Replay, paused" }, height: :fill, () => {
    ui.progress_bar(replay.position(), replay.length(), style: look.muted)
    ui.label("  Order    Danger   Outcome", style: look.muted)
    if replay.journal.orders.is_empty() { ui.label("  You never wrote.") }
    ui.with_size(
      (_, rows) => order_rows(replay.journal.orders, replay.game.post.mailed_count, rows)
    )
  })
}

// Scrolls to keep the current order in the middle. Those still to be mailed are dimmed.
fn order_rows(orders: [Order], current: Size, rows: Size) {
  first = (current - 1 - rows / 2).clamp(0, max(orders.size - rows, 0))
  for order in orders[first..].first_items(rows) {
    is_current = order.letter.number == current
    style = if order.letter.number > current { look.muted } else { outcome_style(order.outcome) }
    danger = order.danger.map(move => "{look.move_text(move)}  {outcome_text(order.outcome)}")
    ui.label(
      "{if is_current { ">" } else { " " }}{look.letter_text(order.letter)}  {danger else "no threat"}",
      style: Style { ..style, reverse: is_current },
    )
  }
}

pub fn caption(replay: Replay) {
  if replay.verdict is some(verdict) { return verdict_caption(verdict, replay.game.now()) }
  if replay.game.fatal_move is some(move) { return layout.epitaph(move) }
  order = replay.current_order() else return ui.label("The king waits for his first letter.")

  letter = order.letter
  arrival = match order.reached {
    some(square) => "left him on {square} at tick {letter.arrival}"
    none => "never arrived"
  }

  direction = letter.direction.name.replace("_", "-")
  ui.label(
    "#{letter.number}, {direction}, mailed {letter.service} at tick {order.mailed_at}, {arrival}.",
    style: look.service_style(letter.service),
  )

  move = order.danger else return ui.label("Nothing was aimed at him or his route.")
  relation = if order.led_into_danger { "It led him into" } else { "Against" }
  ui.label(
    "{relation} the {move.piece}'s {move.from}-{move.to}, due at tick {move.due}: {outcome_text(order.outcome)}.",
    style: outcome_style(order.outcome),
  )
}

fn verdict_caption(verdict: Verdict, now: Tick) {
  match verdict {
    :last_chance(ways) => {
      ui.label("His last chance was at tick {now}.", style: look.royal)
      ui.label(ways_out_text(ways), style: look.good)
    }
    :no_chance => ui.label(
      "No one letter could have saved him in his last {hindsight_ticks} ticks.",
      style: look.royal,
    )
  }
}

fn ways_out_text(ways: [Choice]) -> Text {
  var groups = List<Text>()
  if ways.has(:mail_nothing) { groups.push("mail nothing") }
  for (service, name) in [(Service.ordinary, "post"), (:express, "express")] {
    arrows = Direction.all.filter(way => ways.has(:mail(way, service))).map(look.arrow)
    if not arrows.is_empty() { groups.push("by {name} {arrows.join(" ")}") }
  }

  "Ways out: {groups.join("; ")}."
}
