# Reviews

## 2027-01-08, of 56be0b5

### Bug: N can kill the king with a blow that was never shown
**Input.** Run `--seed 1`, press Enter, and type `nennwnnxn` in one burst. It's tick 36, and he's on f5 with two stamps. No move is marked HITS HIM, and none is aimed at f5. Press `n` once more.

**The right answer.** He's still alive, and the knight's g7-f5 is on the screen, marked HITS HIM, in time to answer it. Rule 5 in NOTES.md says "My king only ever falls to a move that I was warned of in time to answer by express", and SPEC.md says that enemies announce their moves. The ticket allows a skip of "up to" eight ticks, and doesn't lift that rule. A player who waits at tick 36 sees the warning from tick 37 to tick 43.

**What it did.** The next screen is tick 44: "The knight takes the king on f5. He survived for 0:22." The move was announced and made within one skip, so it was never drawn. README.md's advice to "heed any warning first" couldn't have helped. NOTES.md's line that only the last letter or the fall stops a skip describes this, and so is at odds with rule 5.

This is common. A simulated player who answered each warning, and pressed N only when there was none, lost 115 of 200 games this way (seeds 1 to 200).

### For the owner to decide
- **Should N run into a blow that's already marked?** With `--seed 1`, `nn` shows "The rook will catch him on e4" at tick 16, and a third `n` ends the game with both stamps unspent. NOTES.md means this, but one tap too many, or a held key, loses a real game.
- **Is a postbag of six small enough?** It was meant to stop a player from capturing each enemy as it joins, and never dodging. A simulated player who did only that, and never read an announcement, was still alive after an hour of game time with 3 of seeds 1 to 30 (20, 23 and 28). It uses a stamp when an enemy is seven steps away.

### What was tried, with nothing else found
- The built program on a real terminal: both sizes of board, shrinking it in play, several terminals' codes for Shift and the keypad, a paste, bad and extreme seeds, no terminal, Ctrl-C, SIGTERM and a hang-up.
- L, T, B and N in turn, an order that was too late and was then rescued by express, and a doomed king with no stamp. All went as NOTES.md says.
- 24,000 random bursts of keys, waits and resizes over 40 seeds, in a `Session`. Nothing panicked or was cut off, and the header and the warnings always matched the game.
- A game of 7,207 ticks and 10,931 orders, typed into the built program. L, T, B and a step back each took about a tenth of a second or less.

## 2027-01-08, of 6ce1553
The code is the same as in the review above, so its bug is still open.

### Bug: a king who sits in a corner is never attacked again
**Input.** Run `--seed 1`, press Enter, and type `cccnwnxnnwx` in one burst. That's seven ordinary letters, which leave him on h1. Then press nothing, or hold N to hurry. It doesn't depend on N: pressing `ccc` at tick 0, `w` at tick 1, `x` at tick 7 and `wx` at tick 19 does the same. So does `cccnwx` with `--seed 33`.

**The right answer.** The enemies go on attacking, and a king who's sent no more letters soon falls. SPEC.md says that they "keep closing in", and the game is to dodge them for as long as you can. The postbag's ticket said of a player who "never falls, and never has to dodge" that this "defeats the game".

**What it did.** He was still alive at tick 7,216, after an hour of game time, with both stamps and no letter since tick 19. The line said "His route is clear, for now." Watched in real time to tick 240, no move was marked HITS HIM after that last letter. The enemies keep moving near him, and there are twelve in the end, but none lands on h1. So the best time can be as long as you like, and the game only reaches its replay if you walk him out to be killed.

This is the usual result of hiding in a corner, which is a natural thing to try. A simulated player walked to one, and wrote only to answer a warning or to step back in. It was alive after an hour in 349 of 400 games (each corner, seeds 1 to 100). None of those took more than 49 letters, or any after tick 303. It also worked on d1 in 54 of 100 games, and on d4 in 2. No capture is planned, so this isn't the question about the postbag above.

### For the owner to decide
- **Should P work while the terminal is too small?** It's ignored, and play resumes the moment that the board fits. With `--seed 1`, type `nn`, wait 1.4 seconds, shrink the terminal, press P and enlarge it. He falls about a tenth of a second later.
- **Should Esc quit a game without asking?** An arrow key begins with the same byte. When its bytes came 80 ms apart, as they might on a poor connection, the program quit, which loses the game, its replay and the best time. At 20 ms it was read as an arrow.

### What was tried, with nothing else found
- Walking to each of the 64 squares at tick 0 and never writing again, with 100 seeds. He always fell, by tick 183 at the latest.
- L and then T in 278 finished games, playing out every letter that could be mailed there. All 2,224 agreed with the listed ways out. In those games no recruit was ever late.
- The built program's clock under Ctrl-Z and `fg`, a held P or Space, a flood of other keys and constant resizing. It kept time. Keys queued during a stall didn't hold up the replay.
- The title, a game, a replay, L and practice at 36 sizes around the two boards' limits, with nothing cut off. A game also ran with NO_COLOR, five other values of TERM, and sizes of 0 by 0 and 1000 by 400.
