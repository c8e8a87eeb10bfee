// The lemmas behind the claims in game.stet.
part of game

proof fn one_more_visit(start: Square, letters: [Letter], done: Int) {
  require 0 <= done < letters.size

  claim every square: Square {
    visits(start, letters[..done + 1], square)
      == (visits(start, letters[..done], square) or square == walk(start, letters[..done + 1]))
  }
}

proof fn one_more_capture(enemies: [Enemy], start: Square, letters: [Letter], done: Int) {
  require 0 <= done < letters.size

  spec king = walk(start, letters[..done + 1])
  claim uncaptured(enemies, start, letters[..done + 1])
    == uncaptured(enemies, start, letters[..done]).filter(enemy => enemy.square != king)

  one_more_visit(start, letters, done)
  if enemies.size > 0 {
    one_more_capture(enemies[..enemies.size - 1], start, letters, done)
  }
}

proof fn one_more_collection(stamps: [Square], start: Square, letters: [Letter], done: Int) {
  require 0 <= done < letters.size

  spec king = walk(start, letters[..done + 1])
  claim uncollected(stamps, start, letters[..done + 1])
    == uncollected(stamps, start, letters[..done]).filter(stamp => stamp != king)

  one_more_visit(start, letters, done)
  if stamps.size > 0 {
    one_more_collection(stamps[..stamps.size - 1], start, letters, done)
  }
}

// What the march did can still be seen after the new announcements and the recruit.
proof fn staging_keeps_the_march(survivors: Army, marched: [Enemy], game: Game) {
  spec before = survivors.enemies

  require marched.size == before.size and has_marched(before, marched, game.now(), game.king)
  require lists_moves_made(game.news.moves_made, before, marched)
  require every index, enemy in marched { has_kept_its_word(before[index], enemy, game.now()) }
  require is_staged(marched, game.army.enemies, game.news.recruit, game.now())

  spec after = game.army.enemies
  claim has_marched(before, after, game.now(), game.king)
  claim lists_moves_made(game.news.moves_made, before, after)
  claim every index, enemy in before {
    if enemy.announced is some(move) and move.due != game.now() { after[index] == enemy }
  }

  claim every enemy in after { before.has(enemy) or gives_notice(enemy, game.now()) }
  claim every enemy in after {
    game.news.recruit == some(enemy) or is_accounted_for(enemy, before, game.now())
  }

  prove every index, enemy in marched {
    after[index].piece == enemy.piece and after[index].square == enemy.square
  }
}
