# Notes

## Open questions
- Should `--heats 0000` be playable? Each digit may be 0, but with every patch cold nothing could
  finish or burn, so the game could never end. Rule 6 outranks that, and it's refused as a wrong
  option. Every other setting ends. To allow it, the game would need another way to end.

## Rules that must always hold
1. Pieces served, burnt and still cooking always add up to the starting number.
2. Every piece keeps its own two levels of browning, and no turn ever makes it paler. Taking a move
   back returns to an earlier moment.
3. Only a face touching the griddle cooks, and by the heat beneath it. With `--heats`, that's
   exactly the heat chosen for its patch, all game long. Both halves have the same heats.
4. Only a piece that's browned on both sides, and isn't burnt, is ever served.
5. Nobody lifts a stack that isn't theirs. Besides a move, only `undo` and `redo` change the game.
6. Whoever's turn it is has a move, and every game ends.
7. The computer and the hint never pass up a sure win within the turns that they look at.
8. They never choose a move that surely loses within those turns, if another move doesn't.
9. After any mix of moves, `undo` and `redo`, the game is exactly what a fresh run gives for the
   moves that stand.
10. A review never changes the game, and agrees with the hint that you'd have had before each move.
11. A deal starts with the same pieces, lying the same way, whatever the heats.

## Other rules
- Each player owns half of the ring and lifts only from it. A piece that burns on your half costs
  you a point, whoever put it there.
- Ending on any stack that holds a finished piece serves it, at any height, including the last piece
  to fall. "Just behind" is the unbroken run of patches before it that each hold a finished piece.
- A deal gives each half of the ring four stacks of four, and without `--heats`, heats of 1, 1, 2
  and 3 in some order. Both halves are the same. Only the bottom pieces start raw, and each other
  has one face at 2.
- `--heats` takes exactly four digits from 0 to 3, not all 0. Any other value is a wrong option, and
  gets only an error that names `--heats`. The title gives the heats just if they were chosen.
- The same deal, options and moves always give the same game.
- A stack of eight or more laps the ring, and drops a piece on the patch that it left.
- Cooking comes before serving, so a piece can finish and be served in one turn, or burn just
  before it would have been. A piece uncovered by scraping or serving first cooks on the next turn.
- Lifting a piece that's marked `!` doesn't always save it, since it may drop onto an empty patch.
- Pieces are served from either half of the ring. A pass takes no time, so nothing cooks in it.
- The computer assumes the best play from both sides. Where a line of play stops, a win ranks first,
  then a draw or a game that's still going, and then a loss. Within each, a larger lead or a smaller
  deficit is better, and a draw is a lead of 0. A game that ends on the last turn looked at has
  ended.
- Among equal moves it takes the longest harvest, and then the lowest patch. A hint is the hard
  computer's choice, at any level.
- A move's outlook is where the hint's 12 turns of best play stop, counting that move, at any level.
  It's a win or a loss only if the game has ended there, and a draw is `a level game`.
- A review names the hint's stack only where it ranks strictly higher, and not by a tie-break.
- Of the moves with a better stack, the costliest fell furthest below it on the scale ahead (a win
  or a lead), level, behind (a loss or a deficit). Among equals it gave up most points, which is the
  better outlook's number less its own, with deficits and losses negative. Then it's the earliest.
  The points can be negative: a loss by 2 in place of a deficit of 5 gives up -3.
- Your own moves are numbered from 1. Taking one back takes back the replies to it, but never the
  computer's opening move.
- With no moves, `undo` and `review` say `You haven't moved yet.` `undo to` with any word that isn't
  the number of a move that stands says `You haven't made that move.`, even with no moves.
- Moves taken back wait in their order, and `redo` plays the earliest as if you'd typed it. Playing
  a move yourself forgets them all, even if it's the one that was next. Nothing else does, not even
  a move that's refused.
- After the verdict, the program stays open until you quit. Any patch's number, `try` with one, or
  `hint` then gets `There's nothing left to flip.` All else works as usual, and `undo` resumes play.
- Without `--heats`, a review should take under a second.
- Commands ignore case and extra spaces. `q` is `quit`, `?` is `help`, and the end of input quits.
- `+1` and `01` mean `1`. A line can be of any length, and is held in memory whole.
- It exits with 0 however the game goes, and with 2 for a wrong option or input that can't be read.
  If its output can't be written it exits with 101, or with 141 for a closed pipe.
