# Notes

## Rules that must always hold
1. Every letter that I mail is carried out exactly once, on its arrival tick, unless the king has fallen by then.
2. Letters that arrive on the same tick are carried out in the order that I mailed them.
3. The route that I'm shown includes every letter in transit, and is where the king really goes if I mail nothing more.
4. An enemy makes only the move that it announced, on the tick that it announced, and only if that's a legal chess move.
5. My king only ever falls to a move that I was warned of in time to answer by express.
6. An express letter costs me exactly one stamp, and I can't send one without.
7. The replay is the game that I played, and shows every order beside its danger.
8. The replay never says "no threat" of an order if, once it was mailed, an announced move was aimed at my king or his route.
9. An order that saves him from a blow is shown beside that blow, or beside the soonest if it saves him from several.
10. There are never more than six ordinary letters in transit, and an ordinary letter is refused just when there are six already.
11. While I have a stamp and the game is running, I can send an express letter.
12. A refused letter changes nothing in the game or its replay.
13. The ways out that I'm shown are just those that really save him, and no later moment has one.
14. A practice game keeps every rule of a real one, also for letters and moves already under way.
15. Practice never changes the real game's replay, my best time or the next seed.
16. The same letters on the same ticks give the same game and the same replay, whether I skip or wait.
17. A skip never passes more than eight ticks, nor goes beyond the arrival of the last letter in the post.
18. He never falls during a skip, and no skip passes a tick on which I'd have seen a warning.
19. No square is safe. If I mail nothing more, he falls within 120 ticks of my last letter's arrival, or of the start if I never wrote.
20. Being asked whether to quit changes nothing in the game or its replay.

## Other rules
- The board is 8 by 8, and the king starts on e4 with two stamps. If several letters arrive on one tick, he takes all of those steps on that tick, capturing and collecting along the way.
- An ordinary letter frees its place in the postbag on the tick that it arrives. One that's refused isn't held for later, and takes no number.
- The title of the post's panel counts the ordinary letters, as in "In the post 4/6".
- Check means nothing. The king falls only when an enemy lands on him.
- If the king stands in a rook's or a bishop's path when its move is due, the move is called off. Only landing squares are deadly.
- The king captures any enemy that he steps on, even if it's defended.
- An order that points off the board is mailed all the same, since an express letter may yet change where it starts from. If it still points off the board when it arrives, it's used up and the king stays put.
- A stamp is dropped every 16 ticks, at least two steps from the king, unless two already lie on the board. Enemies leave stamps alone.
- With no stamp, an express letter isn't mailed at all. It doesn't fall back to the ordinary post.
- Space readies a stamp, if there is one, until the next letter or a second Space.
- A wave lasts 48 ticks. The first has three enemies, and each later one has one more, up to twelve. A missing enemy joins every fourth tick, unannounced, on the edge and at least three steps from the king.
- In the first wave, rooks give 9 ticks' notice, bishops 8 and knights 7. Each wave takes a tick off, down to 3. There needn't be a way out, so a king with no stamp may be doomed.
- An enemy aims at where the letters already mailed will have put the king, or as near to it as it can get. Enemies keep off each other's paths and landing squares.
- Once more than 48 ticks have gone by without a move being aimed at him, the enemies hunt him until one is. The enemy that can land on him soonest takes that way, even if it leads away from him at first, and the others keep off it. If none can get through, they fall back to make room. Letters don't put a hunt off, and there's none up to tick 48.
- Nothing can be mailed during a pause. The game also pauses while the terminal is too small.
- Either kind of pause keeps the part of the tick that had gone by, and play resumes with what was left of it, however little. A pause may lose a twentieth of a second at most.
- N, with or without Shift, skips eight ticks at once. It stops sooner only on the tick that the last letter in the post arrives, or that any move is marked HITS HIM.
- A skipped tick is like any other, for his time, the best time, the replay and the line under the board. The next tick comes a whole half second after the skip.
- N mails nothing, costs nothing and leaves a readied stamp readied. Keys count in the order that they're pressed, so a letter typed just after N is mailed on the new tick.
- N works in practice too. It does nothing while any move is marked HITS HIM, while a practice game's clock waits, during either kind of pause, after the fall, on the title screen or in a replay. It isn't held for later, and the clock keeps its pace.
- The panels list letters and moves soonest first, except that the moves marked HITS HIM go at the top. If a panel has too few rows, it counts the rest. The board still marks every landing square.
- The line under the board gives the first of these that applies: the question whether to quit, the pause, the soonest move that would catch him, a readied stamp, a refused express letter, "The postbag is full.", and any other news. Space with no stamp counts as a refused express letter.
- The screen never urges a letter that can't be sent. A blow's warning is followed by the words about a readied stamp or a refused express letter, or else by the first of these that's true:
  1. An ordinary letter would be too late, and there's no stamp: "The post is too slow, and you have no stamp."
  2. An ordinary letter would be too late: "Only express is fast enough!"
  3. The postbag is full: "The postbag is full."
  4. Otherwise: "Write to him!"
- If his route ends on an enemy, a stamp or his own square, `♔` is drawn in that square's top left corner. If an enemy stands on a stamp, `▣` is drawn in the top right one, in play and in the replay.
- The replay starts three seconds after the king falls.
- An order's danger is settled when it's mailed, express or not, among the moves announced by then. It's the first of these that exists, and otherwise there's no threat:
  1. The soonest move that the order saves the king from.
  2. The soonest that would catch him, with this order in the post.
  3. The soonest aimed at his square or his route, either as the route was or as this order leaves it.
- A move "would catch him" just when the game marks it HITS HIM. Each move is judged by itself, even if a sooner one would catch him first.
- If an order's danger would catch him with that order, and wouldn't have without it, the replay's caption begins "It led him into". For any other danger, it begins "Against".
- Enter, in any replay, starts a real game with the seed after the last real game's. Every replay shows its seed, and a practice game has that of the real one. The best time is kept until the program ends, and nothing is saved.
- A moment is one step of the replay. A choice there is to mail nothing, or one letter that wouldn't be refused. It's a way out if, with nothing mailed after it, he outlives the tick on which he fell, as the game would really go on, moves not yet announced included. His last chance is the latest moment with a way out, at most 20 ticks before the fall.
- L's caption lists "mail nothing", "by post" and "by express", with arrows clockwise from ↑, and leaves out an empty group. With no last chance, L pauses where it is, and says "No one letter could have saved him in his last 20 ticks."
- Either caption stays until the replay goes to another moment. A key that moves nothing leaves it, and so does a practice game that ends with B.
- T takes over at any moment but the last. Everything is as it stood then, and the line under the board has the news of that time too. But no stamp is readied, and refused letters are forgotten. Later orders are dropped, and the next letter takes the next number. The same letters on the same ticks give the same game.
- A practice game's clock waits for a letter or for P, and the first tick comes a whole half second after that. Space works meanwhile, but neither it nor a refused letter starts the clock. While it waits, the line for the best time says "The clock waits for your first letter, or for P."
- The header says PRACTICE throughout a practice game and its replay. That replay runs from tick 0. A kept order keeps its danger, but its outcome and where it left him are what happened this time. As in a real game, one that was too late stays so, even if a new letter saves him.
- B forgets the practice game, and returns to the real game's replay, paused where it was last left, however many times T was pressed. It works throughout a practice game and its replay, even just after the fall or while the terminal is too small, but not while Esc is asking.
- L, T and B work with or without Shift, and do nothing elsewhere.
- Esc's question takes the place of a replay's caption, or of the request for a larger terminal. It keeps the part of a tick, of a replay's step or of the three seconds after the fall that had gone by. Ctrl-Z still suspends the program while it asks.
