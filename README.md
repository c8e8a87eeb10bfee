# The King by Post

A terminal game. Enemy rooks, bishops and knights are closing in on your king, and you can only reach him by post. Each key mails a one-step order, which arrives four ticks (two seconds) later. An express letter arrives on the next tick, so it can overtake the others, but it costs a stamp. Collect stamps and survive. When he falls, a replay shows each order beside the danger that it was meant to avoid, or that it led him into.

    stet build
    tmp/main
    tmp/main --seed 7    # a game that you can repeat

It needs a UTF-8 terminal of at least 80 by 22. From 96 by 30, it draws a larger board.

## Keys

    Q W E    ↖ ↑ ↗      The arrows and the keypad work too, and S is the same as X.
    A   D    ← ♚ →      For express, hold Shift with a letter or an arrow, or press Space first.
    Z X C    ↙ ↓ ↘      P pauses, and Esc quits.

On the board, `×5` means that an enemy lands there in five ticks, `↗3` that a letter brings the king there in three, `♔` is where his route ends, and `▣` is a stamp. A letter that arrives on the same tick as a blow is in time. The king captures any enemy that he steps on.

In the replay, Space pauses, ← and → step, ↑ and ↓ go from order to order, Home and End jump, and Enter starts a new game.

## What's proved
- No letter is lost or carried out twice. While the king lives, he takes one step for each on its arrival tick, and ties go by mailing order.
- The route has a stop for every letter in transit, and if nothing more is mailed, he goes where it says, whatever the enemies do.
- Once it has joined the board, an enemy only moves to the square that it announced, on the tick that it announced, and it gives at least three ticks' notice. The king only falls to such a move.
- A move is legal when it's announced, and is made only if it's still legal. That rests on the definitions of a step, of each piece's moves and of the squares that they pass over, which are only tested.
- An express letter costs one stamp, and is refused just when there's none. An ordinary letter is free, and is never refused.
- The record for the replay has one entry for each letter, in mailing order.
- An entry's danger is a move that had been announced when the order was mailed, and it never changes. It has none just if nothing was aimed at the king or his route, either as the route was or as the order left it.
- That danger is the soonest move that the order saves him from, or else the soonest that would catch him, or else the soonest aimed at him or either route. Whether a move would catch him is taken from the game's warning, which is only tested.

## What's only tested
- The keys, the clock and all drawing, including that of the route.
- The enemy's tactics, where stamps fall, and that the king picks up the ones that he crosses.
- The warning that a move will hit the king.
- That the replay matches the game and shows what the record holds, each order's outcome, and whether it says that the order led him into its danger.

src/referee.tests also plays whole games against a separate, plain version of the rules.
