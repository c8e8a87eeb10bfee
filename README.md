# The King by Post

The King by Post is a game for the terminal about giving orders that take time to arrive. Enemy rooks, bishops and knights are closing in on your king, and you, his adviser, can only reach him by post. You have to think ahead to where he'll be when each letter gets there, and keep him alive for as long as you can. When he falls, a replay shows what each of your orders did for him.

To build it and play, run these commands. You need a UTF-8 terminal of at least 80 columns by 22 rows, and from 96 by 30 you get a larger board.

    stet build
    tmp/main

## A first game

A seed chooses the game, so you can follow along with this one.

    tmp/main --seed 1

1. Press Enter to begin. The king, `♚`, stands on e4. The clock ticks twice a second, and the header counts the ticks.
2. Wait five seconds. At tick 10 a rook announces a move to his square, and the line under the board says "The rook will catch him on e4. Write to him!"
3. Press X, without Shift, while it still says that. You have three seconds. This mails an order to step down the board, and the post's panel shows it as `#1 ↓ to e3 in 4`. Four ticks later he steps to e3, and the rook misses him.
4. Another enemy soon takes aim at e3. You could write again, but this time let him fall. If you pressed X at tick 10, the line says "The bishop takes the king on e3. He survived for 0:10." If you were a little slower, the rook may get him instead.
5. The replay starts three seconds later. Press Home and then ↓ to go to your order. The caption says "Against the rook's e7-e4, due at tick 19: dodged."
6. Press L to see his last chance. The caption says "Ways out: by express ↑ ↗ → ↘ ↓ ↙ ← ↖."
7. Press T to try again from there, Enter for a new game, or Esc and then Y to quit.

## How to play

### Writing to the king

Each of these keys mails an order to take one step. The arrows and the keypad work too, and S is the same as X.

    Q W E    ↖ ↑ ↗
    A   D    ← ♚ →
    Z X C    ↙ ↓ ↘

An ordinary letter is free, and arrives after four ticks. The postbag holds six of them, and while it's full, a key that asks for another mails nothing.

An express letter arrives on the next tick, so it can overtake the others. It needs no place in the postbag, but it costs a stamp. To send one, hold Shift with a letter or an arrow, or press Space first. You start with two stamps, and the king collects any more that he steps on.

### Reading the board

Enemies announce each move several ticks before they make it. The panel beside the board lists those moves, and marks one HITS HIM if it would land on the king. A letter that arrives on the same tick as the blow is in time. The king captures any enemy that he steps on.

| Mark | Meaning |
|-|-|
| `×5` | An enemy lands here in five ticks. |
| `↗3` | A letter brings the king here in three ticks. A `+` after it means that more letters will. |
| `♔` | His route ends here, once all your letters have arrived. |
| `▣` | A stamp lies here. |

As time goes on, more enemies come, and they give less notice. No square is safe, so if you stop writing, he falls within 120 ticks of your last letter's arrival.

### Skipping, pausing and quitting

These keys work with or without Shift, as do L, T and B below.

- **N** skips the wait, by up to eight ticks. It stops early when the last letter in the post arrives or a move is marked HITS HIM, and it does nothing while a move is marked. A skipped tick counts like any other, and the next tick comes half a second after the skip.
- **P** pauses the game, and resumes it. You can't mail anything while it's paused.
- **Esc** asks "Quit? Press Y or N." Everything stands still until you answer, and other keys do nothing. N goes back to things just as they were. On the title screen Esc quits at once, and Ctrl-C does so everywhere.

The game also waits while the terminal is too small. If you press P then, a running game will still be paused when the board fits again. P never starts the clock while you can't see the board.

### The replay and practice

The replay shows each order beside its danger, which is the enemy move that it was meant to avoid, or that it led him into. It also shows the game's seed, so that you can play the same game again. Space pauses it, ← and → step through it, ↑ and ↓ go from order to order, and Home and End go to either end. Enter starts a new game.

- **L** goes to his last chance, and lists the ways out. That's the latest step, at most 20 ticks before the fall, from which one letter or none would have let him outlive the tick that he fell on.
- **T** takes over at the step that's shown, unless he has already fallen there, and starts a practice game. Its clock waits for your first letter, or for P. A practice game has a replay of its own, where L and T work too. It never sets your best time or uses up a seed.
- **B** goes back from practice to the real game's replay, paused where you left it.

### On a slow connection

A terminal sends an arrow key as three bytes, and a slow connection can split them. If the split comes after the first byte, the game reads Esc and asks whether to quit, so press N. If it comes after the second, the game can read the last byte as a capital letter, and so send an express letter that you didn't mean and spend a stamp. The letter keys don't have this problem.

## What is proved

Stet's prover has checked that these hold in every game, whatever the seed and whatever you mail.

- **Letters.** Each letter is carried out exactly once, on the tick that it arrives, for as long as the king lives. Letters that arrive together go in the order that you mailed them. If you mail nothing more, he goes where his route says.
- **Stamps and the postbag.** An express letter costs one stamp, and is refused only when you have none. There are never more than six ordinary letters on their way, and one is refused only when there are six already. A refused letter changes nothing in the game or its replay.
- **Enemies.** An enemy makes only the legal chess move that it announced, on the tick that it announced, and gives at least three ticks' notice. The game ends when one lands on the king, and in no other way.
- **Warnings.** He only falls to a move that the game had marked HITS HIM in time for an express letter. That doesn't promise you a stamp, or him a safe square.
- **Skipping and pausing.** A skip leaves the game as waiting would have, and never passes a warning or lets him fall. No tick passes and nothing is mailed while P has paused the game, or while you're being asked whether to quit.
- **The replay.** At every step, it holds the game exactly as it stood when you played it. Each order is recorded with the danger that the rule in NOTES.md gives it, and with what came of that danger.
- **His last chance.** The ways out that L finds are exactly the choices that would have let him outlive the tick of his fall, and no later step has one.
- **Practice.** It starts from the game exactly as it stood, and keeps all of the rules above. It leaves your best time, the next seed and the real game's replay alone.

The proofs are about the game's state, and say nothing of how it's drawn. Nor do they rule out a crash. The program checks as it runs that its numbers are in range, that no letter, tick or skip comes after the fall, and that L is only used on a finished game. `stet prove --list-claims` prints every claim in full.

## What is only tested

- That a king who's left alone falls within 120 ticks is only tested. The tests try it on every square, in real games and against crowds from any wave.
- The rest of the enemy's tactics are only tested, and so are the waves and where stamps fall.
- Everything that you see is only tested, including how the route, the warnings, the advice and the replay are drawn.
- Reading the keyboard is only tested. That includes which key does what, the order of keys that come together, where Esc asks and what the answers do.
- Timing is only tested. That includes the half second of a tick, the two delays of the post, the wait while the terminal is too small, the time that a pause keeps and the pace of the replay.
- The value of the best time, the `--seed` option, the dangers and news that a practice game takes over, and when L's caption goes are only tested.

The tests also play whole games against a second, plain version of the rules, and check his last chance against a slow search. To check everything, run `stet prove --thorough` and then `stet test --thorough --scripts`.
