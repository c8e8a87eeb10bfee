// The lemmas behind the claims in game.stet.
part of game

proof fn route_survives_a_tick(before: Game, after: Game) {
  require delivers_letters(before, after)

  claim keeps_to_the_route(before, after)

  prove every later: Tick {
    if later >= after.now() {
      forecast(after.king, after.post.in_transit, later)
        == forecast(before.king, before.post.in_transit, later)
    }
  } by {
    forecast_survives_delivery(before.king, after.news.delivered, after.post.in_transit, later)
  }
}

proof fn one_more_visit(start: Square, letters: [Letter], done: Int) {
  require 0 <= done < letters.size

  claim every square: Square {
    visits(start, letters[..done + 1], square)
      == (visits(start, letters[..done], square) or square == walk(start, letters[..done + 1]))
  }
}

proof fn one_more_capture(enemies: [Enemy], start: Square, letters: [Letter], done: Int) {
  require 0 <= done < letters.size

  spec king = walk(start, letters[..done + 1])
  claim uncaptured(enemies, start, letters[..done + 1])
    == uncaptured(enemies, start, letters[..done]).filter(enemy => enemy.square != king)

  one_more_visit(start, letters, done)
  if enemies.size > 0 {
    one_more_capture(enemies[..enemies.size - 1], start, letters, done)
  }
}

proof fn one_more_collection(stamps: [Square], start: Square, letters: [Letter], done: Int) {
  require 0 <= done < letters.size

  spec king = walk(start, letters[..done + 1])
  claim uncollected(stamps, start, letters[..done + 1])
    == uncollected(stamps, start, letters[..done]).filter(stamp => stamp != king)

  if stamps.size > 0 {
    one_more_collection(stamps[..stamps.size - 1], start, letters, done)
  }
}

// A move's piece is among those captured just if the king stepped on the square that it's from.
pub proof fn attacker_is_taken_on_its_square(army: Army, start: Square, news: News, move: Move) {
  spec survivors = uncaptured(army.enemies, start, news.delivered)

  require is_announced(move, army.enemies)
  require every enemy: Enemy {
    news.captured.has(enemy) == (army.enemies.has(enemy) and not survivors.has(enemy))
  }

  claim news.captured.any(enemy => enemy.announced == some(move))
    == visits(start, news.delivered, move.from)
}

// What the march did can still be seen after the new announcements and the recruit.
proof fn staging_keeps_the_march(survivors: Army, marched: [Enemy], game: Game) {
  spec before = survivors.enemies

  require marched.size == before.size and has_marched(before, marched, game.now(), game.king)
  require lists_moves_made(game.news.moves_made, before, marched)
  require every index, enemy in marched { has_kept_its_word(before[index], enemy, game.now()) }
  require is_staged(marched, game.army.enemies, game.news.recruit, game.now())

  spec after = game.army.enemies
  claim has_marched(before, after, game.now(), game.king)
  claim lists_moves_made(game.news.moves_made, before, after)
  claim every index, enemy in before {
    if enemy.announced is some(move) and move.due != game.now() { after[index] == enemy }
  }

  claim every enemy in after { before.has(enemy) or gives_notice(enemy, game.now()) }
}

// What a tick does, as far as the warnings depend on it.
spec fn is_next_tick(before: Game, after: Game) -> Bool {
  not before.is_over()
    and delivers_letters(before, after)
    and captures_and_recruits(before, after)
    and makes_announced_moves(before, after)
    and if after.fatal_move is some(move) {
      after.news.moves_made.has(move) and move.to == after.king
    }
}

proof fn warnings_are_borne_out(before: Game, after: Game) {
  require is_next_tick(before, after)

  claim every move: Move {
    if is_announced(move, before.army.enemies) { before.warns_of(move) == after.bears_out(move) }
  } by {
    warning_is_borne_out(before, after, move)
  }
}

proof fn warning_is_borne_out(before: Game, after: Game, move: Move) {
  require is_next_tick(before, after) and is_announced(move, before.army.enemies)

  claim before.warns_of(move) == after.bears_out(move)

  enemy = Enemy { piece: move.piece, square: move.from, announced: move }
  prove before.army.enemies.has(enemy)
  (delivered, rest) = (after.news.delivered, after.post.in_transit)
  survivors = uncaptured(before.army.enemies, before.king, delivered)
  forecast_survives_delivery(before.king, delivered, rest, move.due)
  steps_survive_delivery(before.king, delivered, rest, move.from, move.due)
  prove before.warns_of(move) == (survivors.has(enemy) and would_catch(move, after.king, rest))
  if move.due == after.now() {
    prove rest.filter(letter => letter.arrival <= move.due) == []
    prove would_catch(move, after.king, rest) == (after.king == move.to)
  } else {
    // Nobody can take over a captured enemy's move, since nobody was aiming at its square.
    prove is_announced(move, after.army.enemies) == survivors.has(enemy)
  }
}

// Lets a game run, with nothing more mailed, for as long as a move stays announced. Nothing calls
// this: it's here for its claims, which carry those of one tick over any number of them.
pub fn Game.wait_out(edit self, move: Move) {
  proved require is_announced(move, @army.enemies) and not @is_over()

  claim if @fatal_move == some(move) { (old self).warns_of(move) }
  claim if (old self).warns_of(move) {
    @fatal_move is some(fatal) and (fatal == move or fatal.due < move.due)
  }

  while not @is_over() and @army.coming_moves().has(move) {
    invariant @now() <= move.due and (old self).warns_of(move) == @bears_out(move)

    @tick()
  }
}
