# The King by Post

A terminal game. Enemy rooks, bishops and knights are closing in on your king, and you can only reach him by post. Each key mails a one-step order, which arrives four ticks (two seconds) later. The postbag holds six ordinary letters, and while it's full, a key that asks for another mails nothing. An express letter arrives on the next tick, so it can overtake the others. It takes no place in the postbag, but it costs a stamp. Collect stamps and survive. No square is safe: if you stop writing, he falls within 120 ticks of your last letter's arrival. When he falls, a replay shows each order beside the danger that it was meant to avoid, or that it led him into. It can also show his last chance, and you can take over at any moment to practice.

    stet build
    tmp/main
    tmp/main --seed 7    # a game that you can repeat

It needs a UTF-8 terminal of at least 80 by 22. From 96 by 30, it draws a larger board. While it's too small, the game waits. P there pauses a running game, so that it's still paused when the board fits again, but never resumes one or starts a practice game's clock.

## Keys

    Q W E    ↖ ↑ ↗      The arrows and the keypad work too, and S is the same as X.
    A   D    ← ♚ →      For express, hold Shift with a letter or an arrow, or press Space first.
    Z X C    ↙ ↓ ↘      N skips the wait, P pauses, and Esc asks whether to quit.

**N**, with or without Shift, runs the game on at once by up to eight ticks. If there are letters in the post, it stops when the last of them arrives. It also stops as soon as any move is marked HITS HIM, and does nothing until every mark is cleared. A skipped tick counts like any other, and the next comes half a second later. It works in practice too, once the clock has started.

**Esc**, in a game or a replay, asks "Quit? Press Y or N." Everything stands still until you answer, with or without Shift, and other keys do nothing. N goes back to things just as they were, and doesn't skip. On the title screen Esc quits at once, and Ctrl-C does so everywhere.

On the board, `×5` means that an enemy lands there in five ticks, `↗3` that a letter brings the king there in three, `+` that more letters will, `♔` is where his route ends, and `▣` is a stamp, which moves to the square's corner if an enemy stands on it. A letter that arrives on the same tick as a blow is in time. The king captures any enemy that he steps on.

In the replay, Space pauses, ← and → step, ↑ and ↓ go from order to order, Home and End jump, and Enter starts a new game. It shows the game's seed, for `--seed`. These three work with or without Shift:

- **L** goes to his last chance, and lists the ways out. That's the latest step, at most 20 ticks before the fall, from which one letter or none would have let him outlive the tick that he fell on.
- **T** takes over at the step that's shown, and starts a practice game there. The clock waits for your first letter, or for P. A practice game has a replay of its own, where L and T work too. It never sets your best time or uses up a seed.
- **B** goes back, from a practice game or its replay, to the real game's replay as you left it.

## What's proved
The letters:
- Each direction key that the game takes mails one letter, in that key's direction, unless that letter is refused. It goes by express if the key asks for that or Space has readied a stamp, and otherwise by ordinary post. Which key means what is only tested.
- An express letter costs one stamp, and is refused just when there's none, however full the postbag is. The king gains just the stamps that he steps on.
- An ordinary letter is free. There are never more than six in transit, and one is refused just when there are six already.
- A refused letter changes nothing in the game or in the record that's replayed.
- No letter is lost or carried out twice. While the king lives, he takes one step for each on its arrival tick, and ties go by mailing order.
- The route has a stop for every letter in transit, and if nothing more is mailed, he goes where it says, whatever the enemies do.
- From a P that pauses the game to the P that resumes it, nothing is mailed and no tick passes.

The enemies:
- A step goes one square the way that it's named, or nowhere if that's off the board. The pieces move, and pass over squares, as in chess.
- An enemy joins on the edge, at least three steps from the king, and leaves just when he steps on it.
- A move is legal when it's announced, and gives at least three ticks' notice. The announcement stands until it's due, unless the piece is captured.
- When it's due, the move is made unless it has become illegal. No other move is ever made. Only the king can spoil one, as enemies keep out of each other's way.
- The game ends just when an enemy lands on the king.

The warning:
- He only falls to a move that you were warned of in time to answer by express. What's proved is that the game had marked the move HITS HIM by then. That doesn't promise him a stamp, or a safe square.
- If nothing more is mailed, no announced move gains or loses that mark, and he does fall to a marked move, unless he falls sooner.

Skipping:
- He never falls during a skip, and no skip passes a tick on which a move is marked HITS HIM. While one is marked, a skip changes nothing.
- Otherwise it passes at least one tick and at most eight, and never goes beyond the arrival of the last letter in the post. Only that arrival or a mark makes it shorter than eight.
- It leaves the game, the record that's replayed, the news under the board and a readied stamp exactly as waiting for those ticks would.
- There's no skip while P has paused the game, or while a practice game's clock waits.

The replay:
- It's of the game that has just ended. At every step, however you get there, it holds that game exactly as it stood when it was played. Going to the next order skips none.
- The record has one entry for each letter, in mailing order. It holds that letter, the tick that it was mailed on and, once it has arrived, the square that it took him to.
- An order's danger is a move that had been announced when the order was mailed, and it never changes. An order has no danger just when nothing was aimed at the king or his route, either before the order or after it.
- That danger is the soonest move that the order saves him from, or else the soonest that would catch him, or else the soonest aimed at him or at either of those routes.
- "It led him into" means that the danger would catch him with the order, and wouldn't without it. "Too late" means that the danger would catch him before the order arrives. Both are judged when the order is mailed, whatever later letters do. Any other outcome is what happened on the board.
- The replay's seed gives the same opening again.

His last chance:
- The ways out that L finds are just the choices with which he outlives the tick of his fall, by the game's own rules, if nothing more is mailed. A letter that would be refused is never one.
- They're the ways out from the step that L goes to. That step is at most 20 ticks before the fall, and no later step has a way out.
- L finds no last chance just when no step in his last 20 ticks has a way out, and the replay then stays where it is. L always pauses it.

Practice:
- It starts from the game exactly as it stood at the step where you took over, with the same history and no stamp readied. You can't take over at the step where he has fallen. All that's proved above holds for it too.
- No tick passes while the clock waits. The wait ends just with P, or with a letter that isn't refused.
- Practice leaves the best time and the next seed alone. However many times you take over, going back gives the real game's replay as you left it, paused.

Quitting:
- For as long as you're being asked whether to quit, no key and no delay changes the game, its record, the replay, the best time or the next seed.

The proofs stop at the game's state, and say nothing of how it's drawn. Nor do they rule out a panic. The program checks as it runs that indexes and numbers are in range, that no letter, tick or skip comes after the fall, and that L is only used on a finished game.

## What's only tested
- Reading the keys, their order in a burst, and which key means what, in the game and in the replay.
- All drawing, including that of the route, the warnings, the advice, the postbag's count, the replay's rows and captions, the ways out, the seed and the word PRACTICE.
- The clock, the time that a pause keeps, the half second after a skip, the two delays of the post, the pause and P while the terminal is too small, and the replay's pace.
- The enemy's tactics, the waves, and when and where stamps fall.
- That a king who's left alone falls within 120 ticks. It's tried on every square, in real games and against crowds drawn for any wave.
- Where Esc asks, what the answers do, and the time that the question keeps.
- The value of the best time, and that `--seed` chooses the first game.
- That a kept order has the same danger as before, that the news of the time comes back in practice, and that L's caption goes when the replay moves.

src/referee.tests also plays whole games against a separate, plain version of the rules, and src/replay.tests checks the last chance against a slow search that plays each choice out from the seed.
