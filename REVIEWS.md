# Reviews

## 2027-01-08, of 56be0b5

### Bug: N can kill the king with a blow that was never shown
**Input.** Run `--seed 1`, press Enter, and type `nennwnnxn` in one burst. It's tick 36, and he's on f5 with two stamps. No move is marked HITS HIM, and none is aimed at f5. Press `n` once more.

**The right answer.** He's still alive, and the knight's g7-f5 is on the screen, marked HITS HIM, in time to answer it. Rule 5 in NOTES.md says "My king only ever falls to a move that I was warned of in time to answer by express", and SPEC.md says that enemies announce their moves. The ticket allows a skip of "up to" eight ticks, and doesn't lift that rule. A player who waits at tick 36 sees the warning from tick 37 to tick 43.

**What it did.** The next screen is tick 44: "The knight takes the king on f5. He survived for 0:22." The move was announced and made within one skip, so it was never drawn. README.md's advice to "heed any warning first" couldn't have helped. NOTES.md's line that only the last letter or the fall stops a skip describes this, and so is at odds with rule 5.

This is common. A simulated player who answered each warning, and pressed N only when there was none, lost 115 of 200 games this way (seeds 1 to 200).

### For the owner to decide
- **Should N run into a blow that's already marked?** With `--seed 1`, `nn` shows "The rook will catch him on e4" at tick 16, and a third `n` ends the game with both stamps unspent. NOTES.md means this, but one tap too many, or a held key, loses a real game.
- **Is a postbag of six small enough?** It was meant to stop a player from capturing each enemy as it joins, and never dodging. A simulated player who did only that, and never read an announcement, was still alive after an hour of game time with 3 of seeds 1 to 30 (20, 23 and 28). It uses a stamp when an enemy is seven steps away.

### What was tried, with nothing else found
- The built program on a real terminal: both sizes of board, shrinking it in play, several terminals' codes for Shift and the keypad, a paste, bad and extreme seeds, no terminal, Ctrl-C, SIGTERM and a hang-up.
- L, T, B and N in turn, an order that was too late and was then rescued by express, and a doomed king with no stamp. All went as NOTES.md says.
- 24,000 random bursts of keys, waits and resizes over 40 seeds, in a `Session`. Nothing panicked or was cut off, and the header and the warnings always matched the game.
- A game of 7,207 ticks and 10,931 orders, typed into the built program. L, T, B and a step back each took about a tenth of a second or less.
