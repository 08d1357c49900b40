# Notes

## Rules that must always hold
1. Pieces served, burnt and still cooking always add up to the starting number.
2. Every piece keeps its own two levels of browning, and no turn ever makes it paler. Taking a move
   back returns to an earlier moment.
3. Only a face touching the griddle cooks, and by the heat beneath it.
4. Both halves have the same heats, all game long. `--heats` gives each patch exactly its digit, and
   changes nothing else about the deal.
5. Only a piece that's browned on both sides, and isn't burnt, is ever served.
6. Nobody lifts a stack that isn't theirs. Whoever's turn it is has a move, and every game ends.
7. Within the turns that they look at, the computer and the hint never pass up a sure win, and never
   choose a move that surely loses if another move doesn't.
8. Only a move, `undo` and `redo` change the game. After any mix of them, it's exactly what a fresh
   run gives for the moves that stand.
9. A review agrees with the hint that you'd have had before each move.

## Other rules
The deal and a turn:
- Each half of the ring is dealt the same four stacks of four. Only the bottom pieces start raw, and
  each other has one face at 2.
- A stack of eight or more laps the ring, and drops a piece on the patch that it left.
- Lifting a piece that's marked `!` doesn't always save it, since it may drop onto an empty patch.
- A harvest takes finished pieces from any height, and from either half of the ring. They include
  the last piece to fall, and any that finished in this turn's cooking.
- A piece uncovered by scraping or serving first cooks on the next turn. Nothing cooks in a pass.

The computer, hints and reviews:
- Moves rank by their outlooks: a win first, then a draw or a game that's still going, and then a
  loss. Within each, a larger lead or a smaller deficit is better, and a draw is `a level game`. The
  move itself is the first of the turns looked at, and a game that ends on the last has ended. Among
  equals, the computer and the hint take the longest harvest and then the lowest patch, but a review
  calls a stack better only if it ranks strictly higher.
- Of the moves with a better stack, the costliest fell furthest below it on the scale ahead (a win
  or a lead), level, behind (a loss or a deficit). Among equals it gave up most points, which is the
  better outlook's number less its own, with deficits and losses negative. Then it's the earliest.
  The points can be negative: a loss by 2 in place of a deficit of 5 gives up -3.
- Without `--heats`, a review should take under a second.

Commands:
- Your own moves are numbered from 1, and the computer's opening move is never taken back.
- With no moves, `undo` and `review` say `You haven't moved yet.` `undo to` with any word that isn't
  the number of a move that stands says `You haven't made that move.`, even with no moves.
- `redo` plays the earliest move that waits, as if you'd typed it. Your own move forgets them all,
  even if it's the one that was next. Nothing else does, not even a move that's refused.
- After the verdict, any patch's number, `try` with one, or `hint` gets
  `There's nothing left to flip.`
- Commands ignore case and extra spaces, and `+1` and `01` mean `1`. `q` is `quit`, `?` is `help`,
  and the end of input quits. A line can be of any length, and is held in memory whole.
- It exits with 0 however the game goes, and with 2 for input that can't be read or a wrong option,
  which gets only an error that names it. If its output can't be written it exits with 101, or with
  141 for a closed pipe.
