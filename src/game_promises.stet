// What the claims in game.stet mean. They're what its code is judged by, and none of this runs.
part of game

// The seven promises of a tick come first. Each compares the game before it with the game after.

// The king takes one step for each letter that's due, in order, and no other.
spec fn delivers_letters(before: Game, after: Game) -> Bool {
  delivered = after.news.delivered
  after.now() == before.now() + 1
    and after.post.mailed_count == before.post.mailed_count
    and delivered == before.post.in_transit.filter(letter => letter.arrival <= before.now() + 1)
    and delivered + after.post.in_transit == before.post.in_transit
    and (every letter in delivered { letter.arrival == after.now() })
    and after.king == walk(before.king, delivered)
}

// He's where the route said, and the rest of it stands, whatever the enemies did.
spec fn keeps_to_the_route(before: Game, after: Game) -> Bool {
  after.king == forecast(before.king, before.post.in_transit, after.now()) and every later: Tick {
    if later >= after.now() {
      forecast(after.king, after.post.in_transit, later)
        == forecast(before.king, before.post.in_transit, later)
    }
  }
}

// He gains just the stamps that he steps on. The others stay, and now and then one is added.
spec fn collects_stamps(before: Game, after: Game) -> Bool {
  left = uncollected(before.loose_stamps, before.king, after.news.delivered)
  after.stamps == before.stamps + after.news.stamps_collected
    and after.news.stamps_collected == before.loose_stamps.size - left.size
    and has_only_dropped(left, after.loose_stamps, after.now())
}

// He captures just the enemies that he steps on. The others stay, and only a recruit is added.
spec fn captures_and_recruits(before: Game, after: Game) -> Bool {
  survivors = uncaptured(before.army.enemies, before.king, after.news.delivered)
  (every enemy: Enemy {
    after.news.captured.has(enemy) == (before.army.enemies.has(enemy) and not survivors.has(enemy))
  })
    and after.army.enemies.size == survivors.size + (if after.news.recruit is none { 0 } else { 1 })
    and if after.news.recruit is some(recruit) {
      after.army.enemies.last() == recruit and is_fair_recruit(recruit, after.king)
    }
}

// A move is made just if it's due and still legal, and no other move is made.
spec fn makes_announced_moves(before: Game, after: Game) -> Bool {
  survivors = uncaptured(before.army.enemies, before.king, after.news.delivered)
  has_marched(survivors, after.army.enemies, after.now(), after.king)
    and lists_moves_made(after.news.moves_made, survivors, after.army.enemies)
    // Until it's due, its announcement stands.
    and (every index, enemy in survivors {
      if enemy.announced is some(move) and move.due != after.now() {
        after.army.enemies[index] == enemy
      }
    })
    // Only the king can spoil it, by standing in its path.
    and every enemy in survivors {
      if enemy.announced is some(move) and move.due == after.now() {
        after.news.moves_made.has(move) == not after.king.is_between(move.from, move.to)
      }
    }
}

// A new announcement is legal, and leaves at least three ticks, where an express letter takes one.
spec fn announces_fairly(before: Game, after: Game) -> Bool {
  every enemy in after.army.enemies {
    before.army.enemies.has(enemy)
      or (gives_notice(enemy, after.now())
        and has_legal_plan(enemy, after.army.enemies, after.king))
  }
}

// He only falls to a move that was announced, for this square and this tick, and he falls just to
// one that was marked HITS HIM. No tick adds that mark to a move that's still to come, or takes it
// away.
spec fn bears_out_warnings(before: Game, after: Game) -> Bool {
  (if after.fatal_move is some(move) {
    is_announced(move, before.army.enemies) and move.to == after.king and move.due == after.now()
  })
    and every move: Move {
      if is_announced(move, before.army.enemies) { before.warns_of(move) == after.bears_out(move) }
    }
}

// The rest are the terms that those promises and the other claims use.

// An express letter only needs a stamp, and an ordinary one only needs a place in the postbag.
pub spec fn Game.refuses(self, service: Service) -> Bool {
  match service {
    :express => @stamps == 0
    :ordinary => ordinary_letters(@post.in_transit) == 6
  }
}

// Whether this move has been announced, and is one that the screen marks HITS HIM.
pub spec fn Game.warns_of(self, move: Move) -> Bool {
  is_announced(move, @army.enemies) and would_catch(move, @king, @post.in_transit)
}

pub spec fn Game.has_warning(self) -> Bool {
  any enemy in @army.enemies { enemy.announced is some(move) and @warns_of(move) }
}

spec fn would_catch(move: Move, king: Square, letters: [Letter]) -> Bool {
  opaque
  forecast(king, letters, move.due) == move.to
    and not steps_on_by(king, letters, move.from, move.due)
}

spec fn Game.bears_out(self, blow: Move) -> Bool {
  if blow.due == @now() { @fatal_move == some(blow) } else { @warns_of(blow) }
}

spec fn uncaptured(enemies: [Enemy], start: Square, letters: [Letter]) -> [Enemy] {
  opaque

  claim every enemy in result {
    enemies.has(enemy) and not visits(start, letters, enemy.square)
  }

  enemies.filter(enemy => not visits(start, letters, enemy.square))
}

spec fn uncollected(stamps: [Square], start: Square, letters: [Letter]) -> [Square] {
  stamps.filter(stamp => not visits(start, letters, stamp))
}

spec fn has_only_dropped(before: [Square], after: [Square], now: Tick) -> Bool {
  before.is_prefix_of(after) and after.size <= before.size + if now % 16 == 0 { 1 } else { 0 }
}

spec fn is_fair_recruit(recruit: Enemy, king: Square) -> Bool {
  recruit.announced is none and recruit.square.is_on_edge() and recruit.square.steps_to(king) >= 3
}

spec fn gives_notice(enemy: Enemy, now: Tick) -> Bool {
  move = enemy.announced else return true
  move.due >= now + 3
}

spec fn has_legal_plan(enemy: Enemy, enemies: [Enemy], king: Square) -> Bool {
  move = enemy.announced else return true
  is_legal(move, enemies, king)
}

spec fn is_staged(before: [Enemy], after: [Enemy], recruit: Enemy?, now: Tick) -> Bool {
  after.size == before.size + (if recruit is none { 0 } else { 1 })
    and has_only_announced(before, after[..before.size], now)
    and if recruit is some(enemy) { after[before.size] == enemy and enemy.announced is none }
}

// Nobody has moved, and no standing announcement has been changed.
spec fn has_only_announced(before: [Enemy], after: [Enemy], now: Tick) -> Bool {
  after.size == before.size and every index, enemy in after {
    before[index] == enemy
      or (before[index] == Enemy { ..enemy, announced: none } and gives_notice(enemy, now))
  }
}
