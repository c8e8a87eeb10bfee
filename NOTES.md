# Notes

## Rules that must always hold
1. Every letter that I mail is carried out exactly once, on its arrival tick, unless the king has fallen by then. Letters that arrive on the same tick are carried out in the order that I mailed them.
2. The route that I'm shown includes every letter in transit, and is where the king really goes if I mail nothing more.
3. An enemy makes only the move that it announced, on the tick that it announced, and only if that's a legal chess move.
4. My king only ever falls to a move that I was warned of in time to answer by express.
5. While the game is running, I can send an express letter just when I have a stamp, and it costs me exactly one.
6. There are never more than six ordinary letters in transit, and an ordinary letter is refused just when there are six already. Each frees its place in the postbag on the tick that it arrives.
7. A refused letter changes nothing in the game or its replay. It takes no number, isn't held for later, and doesn't go by the other service instead.
8. The replay is the game that I played, and shows every order beside its danger. That's settled when the order is mailed, among the moves announced by then. It's the first of these that exists, and only if none does is there "no threat":
   1. The soonest move that the order saves the king from.
   2. The soonest that would catch him, with this order in the post.
   3. The soonest aimed at his square or his route, either as the route was or as this order leaves it.
9. The ways out that I'm shown are just those that really save him, and no later step of the replay has one.
10. A practice game keeps every rule of a real one, also for letters and moves already under way. It never changes the real game's replay, my best time or the next seed.
11. The same letters on the same ticks give the same game and the same replay, whether I skip, wait or take over.
12. A skip passes eight ticks, and stops sooner just when the last letter in the post arrives or a move is marked HITS HIM. So he never falls during one, and it never passes a tick on which I'd have seen a warning.
13. No square is safe. If I mail nothing more, he falls within 120 ticks of my last letter's arrival, or of the start if I never wrote.
14. Being asked whether to quit changes nothing in the game or its replay.

## Other rules
### The king and the post
- The board is 8 by 8, and the king starts on e4. If several letters arrive on one tick, he takes all of those steps on that tick, capturing and collecting along the way.
- Check means nothing. He falls only when an enemy lands on him, and he may capture one that's defended. If he stands in a rook's or a bishop's path when its move is due, the move is called off.
- An order that points off the board is mailed all the same, since an express letter may yet change where it starts from. If it still points off the board when it arrives, it's used up and the king stays put.
- A stamp is dropped every 16 ticks, at least two steps from the king, unless two already lie on the board. Enemies leave stamps alone.
- Space readies a stamp, if there is one, until the next letter or a second Space. It stays readied through a skip or a pause.

### The enemy
- A wave lasts 48 ticks. The first has three enemies, and each later one has one more, up to twelve. A missing enemy joins every fourth tick, unannounced, on the edge and at least three steps from the king.
- In the first wave, rooks give 9 ticks' notice, bishops 8 and knights 7. Each wave takes a tick off, down to 3. There needn't be a way out, so a king with no stamp may be doomed.
- An enemy aims at where the letters already mailed will have put the king, or as near to it as it can get. Enemies keep off each other's paths and landing squares.
- Once more than 48 ticks have gone by without a move being aimed at him, the enemies hunt him until one is. The enemy that can land on him soonest takes that way, even if it leads away from him at first, and the others keep off it. If none can get through, they fall back to make room. Letters don't put a hunt off, and there's none up to tick 48.

### The clock
- Keys count in the order that they're pressed, so a letter typed just after N is mailed on the new tick.
- N mails nothing and costs nothing. It only skips while a game's clock runs, in practice too. When it does nothing, it isn't held for later, and the clock keeps its pace.
- P, a terminal that's too small and Esc's question all keep the part of the tick that had gone by, and play resumes with what was left of it, however little. A pause may lose a twentieth of a second at most. The question also keeps that part of a replay's step, or of the wait between the fall and the replay.
- A practice game's first tick comes a whole half second after the letter or the P that starts its clock. Space works meanwhile, but neither it nor a refused letter starts the clock.

### The screen
- The title of the post's panel counts the ordinary letters, as in "In the post 4/6".
- The panels list letters and moves soonest first, except that the moves marked HITS HIM go at the top. If a panel has too few rows, it counts the rest. The board still marks every landing square.
- A move "would catch him" just when it's marked HITS HIM. Each move is judged by itself, even if a sooner one would catch him first.
- The line under the board gives the first of these that applies: the question whether to quit, the pause, the soonest move that would catch him, a readied stamp, a refused express letter, "The postbag is full.", and any other news. Space with no stamp counts as a refused express letter.
- The screen never urges a letter that can't be sent. A blow's warning is followed by the words about a readied stamp or a refused express letter, or else by the first of these that's true:
  1. An ordinary letter would be too late, and there's no stamp: "The post is too slow, and you have no stamp."
  2. An ordinary letter would be too late: "Only express is fast enough!"
  3. The postbag is full: "The postbag is full."
  4. Otherwise: "Write to him!"
- If his route ends on an enemy, a stamp or his own square, `♔` is drawn in that square's top left corner. If an enemy stands on a stamp, `▣` is drawn in the top right one, in play and in the replay.
- Esc's question takes the place of a replay's caption, or of the request for a larger terminal. Ctrl-Z suspends the program even while it asks.

### The replay and practice
- If an order's danger would catch him with that order, and wouldn't have without it, the replay's caption begins "It led him into". For any other danger, it begins "Against". The order is "too late" if its danger would catch him before it arrives. Both are judged when it's mailed, so a later letter changes neither, in a real game or in practice.
- Enter, in any replay, starts a real game with the seed after the last real game's. A practice game's replay shows the seed of the real one. The best time is kept until the program ends, and nothing is saved.
- A way out is judged as the game would really go on, with nothing mailed after it, and with the moves that weren't announced yet.
- L's caption lists "mail nothing", "by post" and "by express", with arrows clockwise from ↑, and leaves out an empty group. L always pauses the replay, and with no last chance it stays where it is and says "No one letter could have saved him in his last 20 ticks." Either caption stays until the replay goes to another step, so it outlasts a key that moves nothing, and a practice game that ends with B.
- After T, the line under the board has the news of that time, but no stamp is readied, and refused letters are forgotten. Later orders are dropped, and the next letter takes the next number. While the clock waits, the line for the best time says "The clock waits for your first letter, or for P."
- The header says PRACTICE throughout a practice game and its replay. That replay runs from tick 0. A kept order keeps its danger, but its outcome and where it left him are what happened this time.
- B works throughout a practice game and its replay, even just after the fall or while the terminal is too small. It forgets the practice game. L and T only work in a replay.
