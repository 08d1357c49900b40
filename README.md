# Hash Browns on the Move

This is a sowing game around a griddle, which you play against the computer in a terminal. You lift
a stack of hash browns, turn it over and drop its pieces around a ring of hot patches. You score by
serving pieces that are browned on both sides, and lose points for those that burn on your half.

## Building it and playing

Run `stet build` to build the game, and `tmp/main` to play a random deal. It begins by printing the
rules. In this game of deal 7, the player types `1`, `hint` and `quit`, each on the line below a
prompt.

```
$ tmp/main --deal 7
Hash Browns on the Move (deal 7, medium)

Patches 1 to 4 are yours, and 5 to 8 are the computer's. On a turn:
  Flip   Lift one of your stacks and turn it over. Its pieces drop, old top
         first, one onto each following patch.
  Cook   The bottom face of every stack browns by one level for each ^
         beneath it. A piece that reaches 10 is burnt, and is scraped off.
         That costs the owner of the patch a point.
  Serve  A piece is finished once both faces are at 2 or more. If the stack
         where you ended holds any, you serve them for a point each. Then do
         the same one patch back, and so on, until a patch has none.
A player with nothing to lift passes. When the griddle is empty, the higher
score wins.

2/0 is a piece with 2 on its upper face and 0 on its lower one. * marks a
finished piece, and ! one that will burn this turn if it's left where it is.
A piece that drops onto an empty patch cooks at once, and can burn with no
mark. Use try to see every burn that your move would cause.

Type 1 to 4 to flip that stack, try 1 to see what that would do, hint for
advice, board to see the griddle, help for this, or quit.
Type review to go over your moves, and undo, undo to 3 or redo to revisit them.

  Computer: 0 served - 0 burnt = 0
         2/0       0/2       2/0       0/2
         0/2       0/2       2/0       0/2
         0/2       2/0       2/0       0/2
         0/0       0/0       0/0       0/0
  .--<--[ 8 ]--<--[ 7 ]--<--[ 6 ]--<--[ 5 ]--<--.
  |      ^^         ^         ^        ^^^      |
  |                                             |
  |      0/2       2/0       0/2       2/0      |
  |      0/2       2/0       0/2       0/2      |
  |      0/2       2/0       2/0       0/2      |
  |      0/0       0/0       0/0       0/0      |
  '-->--[ 1 ]-->--[ 2 ]-->--[ 3 ]-->--[ 4 ]-->--'
         ^^^        ^         ^        ^^
  You: 0 served - 0 burnt = 0
  Still cooking: 32

Your move (1, 2, 3, 4):
1

You flip stack 1, ending on patch 5.

  Computer: 0 served - 0 burnt = 0
                                       0/0
         2/0       0/2       2/0       0/2
         0/2       0/2       2/0       0/2
         0/2       2/0       2/0       0/2
         0/2       0/1       0/1       0/3
  .--<--[ 8 ]--<--[ 7 ]--<--[ 6 ]--<--[ 5 ]--<--.
  |      ^^         ^         ^        ^^^      |
  |                                             |
  |                2/0       2/0       2/0      |
  |                2/0       0/2       2/0      |
  |                2/0       0/2       0/2      |
  |                2/0       2/0       0/2      |
  |                0/1       0/1       0/2      |
  '-->--[ 1 ]-->--[ 2 ]-->--[ 3 ]-->--[ 4 ]-->--'
         ^^^        ^         ^        ^^
  You: 0 served - 0 burnt = 0
  Still cooking: 32

The computer flips stack 6, ending on patch 2.

  Computer: 0 served - 0 burnt = 0
         0/2       0/2                 0/0
         2/0       0/2                 0/2
         0/2       0/2                 0/2
         0/2       2/0                 0/2
         0/4       0/2                 0/6
  .--<--[ 8 ]--<--[ 7 ]--<--[ 6 ]--<--[ 5 ]--<--.
  |      ^^         ^         ^        ^^^      |
  |                                             |
  |                1/0                          |
  |                2/0       2/0       2/0      |
  |                2/0       0/2       2/0      |
  |                2/0       0/2       0/2      |
  |                2/0       2/0       0/2      |
  |      0/5       0/2       0/2       0/4      |
  '-->--[ 1 ]-->--[ 2 ]-->--[ 3 ]-->--[ 4 ]-->--'
         ^^^        ^         ^        ^^
  You: 0 served - 0 burnt = 0
  Still cooking: 32

Your move (1, 2, 3, 4):
hint
The head cook would flip stack 1, for a level game.

Your move (1, 2, 3, 4):
quit
You leave the kitchen.
```

### Options

- `--level` is `easy`, `medium` or `hard`, which look 1, 4 and 12 turns ahead. It's `medium` unless
  you choose.
- `--deal 7` plays that numbered opening in place of a random one.
- `--second` lets the computer move first.
- `--heats 1023` gives patches 1 to 4 those heats, and 5 to 8 the same. Without it, a deal gives
  them 1, 1, 2 and 3 in some order. It takes exactly four digits from 0 to 3, and a patch at 0 is
  cold: it browns nothing, but is otherwise like any other. `0000` is refused, since that game
  couldn't end. Low heats make for long games, whose reviews can take a few seconds.

The same options and moves always give the same game. The title names the deal, the level and any
heats that you chose. To play a game again you also need the same `--second`, which the title
doesn't give.

### Going over a game

A hint is the hard computer's choice, at any level. It looks at 12 turns of best play by both sides,
and gives the *outlook* where they stop. That's a win or a loss if someone has won by then, and
otherwise a lead, a deficit or a level game.

`review` gives the outlook of each of your moves, and the hint's stack wherever that was better. If
you run `tmp/main --deal 99` and type `1`, `1`, `4`, `1` and `review`, the last of those prints:

```
1. You flipped 1, for a deficit of 1. Stack 2 was better, for a level game.
2. You flipped 1, for a deficit of 2. Stack 2 was better, for a deficit of 1.
3. You flipped 4, for a deficit of 2.
4. You flipped 1, for a deficit of 2.
Your costliest was move 1. Type undo to 1 to try it again.
```

`undo` takes back your last move with any replies to it, and `undo to 3` takes back move 3 and all
after it. `redo` plays them again one at a time, until you play a move yourself. The program stays
open when the game is over, so that you can still review it or take moves back.

## What's proved

- Pieces served, burnt and still cooking always add up to 32. No turn makes a face paler, and only a
  face that touches the griddle cooks.
- Every turn flips, cooks, serves, scores and passes just as the rules say, and can't crash.
- Whoever's turn it is has a move, and every game ends. That takes at most 640 turns, or 144,224 if
  a patch is cold, not counting any that are taken back.
- The computer picks the move that trying every line of play would, as far ahead as it looks. Within
  those turns it never passes up a sure win, and chooses a sure loss only if every move is one.
- A hint finds the best move for 12 turns, and its outlook. A review agrees with the hints that
  you'd have had, and picks the costliest move by the rule in NOTES.md.
- Moves, `undo` and `redo` are read and carried out as described, and nothing else changes the game.
  After any mix of them, it's what a fresh run gives for the moves that you haven't taken back.
- Working out the answer to a command always comes to an end.
- Just the heats described above are accepted. A deal with them gives each patch its digit, and has
  the same pieces as it would without them.

## What's only tested

- The printed words and boards are only tested. The proofs cover the game behind them, and what
  hints and reviews find.
- So are the deal's pieces and heats, who moves first, how far each level looks, and that the
  options reach the game.
- So are reading the other commands, quitting, the exit codes 0 and 2, and that a review without
  `--heats` takes under a second.

The tests also compare random games with a separate model of the rules, at every setting of the
heats, and the computer's search with plain minimax. Some things are checked as the program runs,
and would stop it if they failed. They include that a game starts with no burnt piece, that each
move kept for `undo` was legal, and the arithmetic outside a turn and the search.

## Finding your way in the code

`src/` has the working code, with its claims. `game.stet` plays a turn, `computer.stet` chooses a
move, `history.stet` keeps the moves, `session.stet` answers a command and `story.stet` words every
sentence. `src/specs/` defines the terms that the claims use, and `src/specs/proofs/` has the lemmas
behind them. `src/end_to_end/` and `test/` try the whole program.

Run `stet prove` to check the proofs, and `stet test --scripts` to run the tests.
