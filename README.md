# Hash Browns on the Move

A sowing game around a griddle, played against the computer in a terminal. Lifting a stack flips
its pieces, and only those browned on both sides can be served.

    stet build
    tmp/main                                  # a random deal, against the medium computer
    tmp/main --level hard --deal 7 --second   # a chosen deal, with the computer moving first
    tmp/main --deal 7 --heats 1023            # the same deal, with heats of your own

The easy, medium and hard computers look 1, 4 and 12 turns ahead.

## How to play

      Computer: 0 served - 0 burnt = 0
             2/0       2/0
             0/2       0/2
             2/0       0/2
             0/2       0/2
             0/2       2/0
             0/8!      0/4       0/1
      .--<--[ 8 ]--<--[ 7 ]--<--[ 6 ]--<--[ 5 ]--<--.
      |      ^^         ^         ^        ^^^      |
      |                                             |
      |                9/0                          |
      |                5/0                          |
      |                1/0                          |
      |                2/0       2/0       2/0      |
      |                2/0       0/2       2/0      |
      |                2/0       0/2       0/2      |
      |                2/0       2/0       0/2      |
      |     *2/3       0/4       0/4       0/8!     |
      '-->--[ 1 ]-->--[ 2 ]-->--[ 3 ]-->--[ 4 ]-->--'
             ^^^        ^         ^        ^^
      You: 0 served - 0 burnt = 0
      Still cooking: 32

`2/0` is a piece with 2 levels of browning on its upper face and 0 on its lower one. `*` marks a
finished piece, and `!` one that will burn this turn if it's left where it is. A piece that drops
onto an empty patch cooks at once, and can burn with no mark. Use `try` to see every burn that your
move would cause.

Patches 1 to 4 are yours. On a turn:

1. **Flip.** Lift one of your stacks and turn it over. Its pieces drop, old top first, one onto
   each following patch.
2. **Cook.** The bottom face of every stack browns by one level for each `^` beneath it. A piece
   that reaches 10 is burnt and scraped off, which costs the owner of the patch a point.
3. **Serve.** A piece is finished once both faces are at 2 or more. If the stack where you ended
   holds any, you serve them for a point each. Then do the same one patch back, and so on, until a
   patch has none.

A player with nothing to lift passes. When the griddle is empty, the higher score wins.

Type `1` to `4` to flip that stack, `try 1` to see what that would do, or `hint`, `board`, `help`
or `quit`.

## Choosing the heats

A deal gives each half of the ring heats of 1, 1, 2 and 3, in some order. `--heats` sets them
yourself, with four digits from 0 to 3. They're the heats of patches 1 to 4, and 5 to 8 get the
same. The deal still gives the pieces, and the title gives the heats so that you can play it again:

    Hash Browns on the Move (deal 7, medium, heats 1023)

`3333` makes a quick, smoky game. `1023` leaves patches 2 and 6 cold. A cold patch has no `^` and
browns nothing, but is otherwise like any other. `0000` is refused, since nothing would ever finish
or burn, and the game couldn't end. Low heats make for long games, whose reviews can take a few
seconds.

## Going over a game

A hint looks at 12 turns of best play by both sides, at any level, and gives the *outlook* where
they stop. That's a win or a loss if someone has won by then, and otherwise a lead, a deficit or a
level game.

    The head cook would flip stack 4, for a win by 2.

`review` gives the outlook of each of your moves, and the hint's stack wherever that was better.
This is `--deal 99`, after `1`, `1`, `4` and `1`:

    1. You flipped 1, for a deficit of 1. Stack 2 was better, for a level game.
    2. You flipped 1, for a deficit of 2. Stack 2 was better, for a deficit of 1.
    3. You flipped 4, for a deficit of 2.
    4. You flipped 1, for a deficit of 2.
    Your costliest was move 1. Type undo to 1 to try it again.

`undo` takes back your last move with any replies to it, and `undo to 3` takes back move 3 and all
after it. `redo` plays them again one at a time, until you play a move yourself. The program stays
open when the game is over, so that you can still review it or take moves back.

## What's proved

In every position:

- Pieces served, burnt and still cooking add up to 32, and none is in two stacks.
- No burnt piece is left on the griddle, and the points lost are as many as the pieces that burnt.
- Whoever's turn it is has a stack to lift, until the griddle is empty.

Of chosen heats:

- Any four digits from 0 to 3 are accepted, except `0000`. Nothing else is.
- Setting them gives each patch exactly its digit, on both halves, and leaves the pieces and the
  stacks as they were. No turn changes a heat. That the option reaches the game is only tested.

Of every turn:

- The mover lifts one of their own stacks. Its pieces are turned over, and no others. They land old
  top first, one on top of each following patch, lapping the ring if there are enough.
- Then the lower face of each bottom piece browns once, by its patch's heat. No other face changes,
  and no turn ever makes one paler.
- Every burnt piece is scraped off, and costs the owner of its patch a point.
- The harvest takes all the finished pieces from where the sowing ended, and from each patch behind
  it up to the first that has none. It takes nothing else, and each one scores for the mover.
- All the other pieces stay where they were or where they fell, in order.
- The other player moves next, unless they have nothing to lift.
- A turn can't crash, and every game ends: within 640 turns, or 144,224 if a patch is cold, not
  counting any that are taken back. Those bounds are loose: a usual game takes about 26, and one
  with heats of 0001 about 160.

Of the computer:

- However many turns it looks ahead, it picks the move that trying every line of play would. A win
  ranks first, then a draw or a game that's still going, and then a loss. Within each, it takes the
  largest lead, then the longest harvest, then the lowest patch.
- Within those turns, it never passes up a sure win, and chooses a move that surely loses only if
  every move does.

Of your commands:

- A patch's number, alone on a line, is read as a move. Nothing else is.
- Naming one of your stacks plays that stack. The computer then plays its choice for as long as it
  has the move. After each command, it's your turn or the game is over.
- Only a move, `undo`, `undo to N` and `redo` change the game. A review never does.
- After any mix of those, the game is exactly what you'd get by starting again and playing only the
  moves that you haven't taken back.
- `undo` goes back to just before the move that it names. Moves taken back wait in their order, and
  `redo` plays the earliest, which is always legal. Playing a move yourself forgets those waiting,
  and nothing else does.
- Until the game is over, a hint finds the best move for 12 turns ahead, at any level, and the
  outlook where those turns stop.
- A review finds the outlook of each move that you haven't taken back. Whenever another stack ranks
  higher, and only then, it finds the stack and outlook of the hint that you'd have had. It picks
  the costliest move by the rule in NOTES.md.
- Working out the answer to a command always comes to an end. How long it takes isn't proved.

## What's only tested

The proofs cover the game's state, and what hints and reviews find. That the printed words say the
same is only tested, as is the rest of this list.

- That the levels look 1, 4 and 12 turns ahead.
- The deal, who moves first, the options, the exit codes 0 and 2, and reading the commands that
  don't change the game.
- That `quit` or the end of input stops the program.
- That the program stays open after the verdict, and what it answers there.
- That without `--heats`, a review takes under a second. The slowest of 1,000 games took about a
  quarter of one.
- Everything else that's printed, such as the title, the board, the prompt, previews, the verdict,
  the wording of outlooks and reviews, and the order in which a harvest's patches are named.

Random whole games are also compared with a separate model of the rules, and the search with plain
minimax. In other random games, every board is read back, every burn is checked against what the
help says of `!`, and every answer to a move or a preview is checked line for line.
Random mixes of moves, `undo` and `redo` are compared with fresh runs, and reviews with real hints.
The model and the boards are also checked with each of the 255 settings of `--heats`.

## What's checked at run time

- That a game starts with 32 pieces, none of them burnt, and with a patch that isn't cold.
- That a burnt piece isn't cooked again, when the board works out its marks.
- That the computer isn't asked to move once the game is over, and no command is carried out once
  you've quit.
- That each move that's kept for `undo` and `review` was yours, and legal.
- Arithmetic and indexes outside a turn and the search, such as in drawing the board.
