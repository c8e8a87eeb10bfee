# Notes

## Open questions
- **Should the king's steps in one tick be limited?** They aren't, so a player who mails a path to each enemy on the tick that it joins captures it before it can move, and never falls. That takes at most seven keys every two seconds, and no stamps. A limit would end that, but some keys would then be refused, or their letters delayed.
- **Should there always be a way out?** From the fifth wave, some moves give too little notice for the ordinary post, so a king with no stamp can be warned and still be doomed. The screen says "Only express is fast enough!" all the same. The alternative is never to give less than four ticks' notice, and then careful play might never end.
- **Should a stamp show under an enemy?** It's hidden until the enemy leaves, though it still counts as one of the two on the board, and he collects it with a capture. It could be drawn in a corner of the square.

## Rules that must always hold
1. Every letter that I mail is carried out exactly once, on its arrival tick, unless the king has fallen by then.
2. Letters that arrive on the same tick are carried out in the order that I mailed them.
3. The route that I'm shown includes every letter in transit, and is where the king really goes if I mail nothing more.
4. An enemy makes only the move that it announced, on the tick that it announced, and only if that's a legal chess move.
5. My king only ever falls to a move that I was warned of in time to answer by express.
6. An express letter costs me exactly one stamp, and I can't send one without.
7. The replay is the game that I played, and shows every order beside its danger.
8. The replay never says "no threat" of an order if, once it was mailed, an announced move was aimed at my king or his route.
9. An order that saves him from a blow is shown beside that blow, or beside the soonest if it saves him from several.

## Other rules
- The board is 8 by 8, and the king starts on e4 with two stamps. Any number of letters may be mailed in one tick. He then takes all of those steps on one tick, capturing and collecting along the way.
- Check means nothing. The king falls only when an enemy lands on him.
- If the king stands in a rook's or a bishop's path when its move is due, the move is called off. Only landing squares are deadly.
- The king captures any enemy that he steps on, even if it's defended.
- An order that points off the board is mailed all the same, since an express letter may yet change where it starts from. If it still points off the board when it arrives, it's used up and the king stays put.
- A stamp is dropped every 16 ticks, at least two steps from the king, unless two already lie on the board. Enemies leave stamps alone.
- With no stamp, an express letter isn't mailed at all. It doesn't fall back to the ordinary post.
- Space readies a stamp, if there is one, until the next letter or a second Space.
- A wave lasts 48 ticks. The first has three enemies, and each later one has one more, up to twelve. A missing enemy joins every fourth tick, unannounced, on the edge and at least three steps from the king.
- In the first wave, rooks give 9 ticks' notice, bishops 8 and knights 7. Each wave takes a tick off, down to 3.
- An enemy aims at where the letters already mailed will have put the king, or as near to it as it can get. Enemies keep off each other's paths and landing squares.
- Nothing can be mailed during a pause. The game also pauses while the terminal is too small.
- Either kind of pause keeps the part of the tick that had gone by, and play resumes with what was left of it, however little. A pause may lose a twentieth of a second at most.
- The panels list letters and moves soonest first, except that the moves marked HITS HIM go at the top. If a panel has too few rows, it counts the rest. The board still marks every landing square.
- Unless the game is paused, the line under the board names the soonest move that would catch him, ahead of any other news.
- If his route ends on an enemy, a stamp or his own square, `♔` is drawn in that square's corner.
- The replay starts three seconds after the king falls.
- An order's danger is settled when it's mailed, express or not, among the moves announced by then. It's the first of these that exists, and otherwise there's no threat:
  1. The soonest move that the order saves the king from.
  2. The soonest that would catch him, with this order in the post.
  3. The soonest aimed at his square or his route, either as the route was or as this order leaves it.
- A move "would catch him" just when the game marks it HITS HIM. Each move is judged by itself, even if a sooner one would catch him first.
- If an order's danger would catch him with that order, and wouldn't have without it, the replay's caption begins "It led him into". For any other danger, it begins "Against".
- Each new game uses the next seed. The best time is kept until the program ends, and nothing is saved.
