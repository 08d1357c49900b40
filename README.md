# Hash Browns on the Move

A sowing game around a griddle, played against the computer in a terminal. Lifting a stack flips
its pieces, and only those browned on both sides can be served.

    stet build
    tmp/main                                  # a random deal, against the medium computer
    tmp/main --level hard --deal 7 --second   # a chosen deal, with the computer moving first

The easy, medium and hard computers look 1, 4 and 12 turns ahead.

## How to play

      Computer: 0 served - 0 burnt = 0
             2/0       2/0
             0/2       0/2
             2/0       0/2
             0/2       0/2
             0/2       2/0
             0/8!      0/4       0/1
      .--<--[ 8 ]--<--[ 7 ]--<--[ 6 ]--<--[ 5 ]--<--.
      |      ^^         ^         ^        ^^^      |
      |                                             |
      |                9/0                          |
      |                5/0                          |
      |                1/0                          |
      |                2/0       2/0       2/0      |
      |                2/0       0/2       2/0      |
      |                2/0       0/2       0/2      |
      |                2/0       2/0       0/2      |
      |     *2/3       0/4       0/4       0/8!     |
      '-->--[ 1 ]-->--[ 2 ]-->--[ 3 ]-->--[ 4 ]-->--'
             ^^^        ^         ^        ^^
      You: 0 served - 0 burnt = 0
      Still cooking: 32

`2/0` is a piece with 2 levels of browning on its upper face and 0 on its lower one. `*` marks a
finished piece, and `!` one that will burn this turn unless it's lifted. Patches 1 to 4 are yours.
On a turn:

1. **Flip.** Lift one of your stacks and turn it over. Its pieces drop, old top first, one onto
   each following patch.
2. **Cook.** The bottom face of every stack browns by one level for each `^` beneath it. A piece
   that reaches 10 is burnt and scraped off, which costs the owner of the patch a point.
3. **Serve.** A piece is finished once both faces are at 2 or more. If the stack where you ended
   holds any, you serve them for a point each. Then do the same one patch back, and so on, until a
   patch has none.

A player with nothing to lift passes. When the griddle is empty, the higher score wins.

Type `1` to `4` to flip that stack, `try 1` to see what that would do, or `hint`, `board`, `help`
or `quit`.

## What's proved

- Pieces served, burnt and still cooking always add up to 32, and none is in two stacks.
- No face of any piece ever gets paler.
- Cooking browns the lower face of each bottom piece by its patch's heat, and no other face.
  Sowing, scraping and serving brown nothing.
- A harvest takes only finished pieces, and scraping takes only burnt ones.
- Both players lift only their own stacks, and whoever's turn it is has one to lift.
- No command changes the game, except lifting one of your stacks.

## What's only tested

- Where sown pieces land and which way up, the order of a turn's steps, how far a harvest runs,
  who gets each point, passing, and that games end. Random whole games are compared with a
  separate model of the rules.
- That the computer picks the best move it can see, against a search with no pruning.
- The deal, reading your lines, and everything that's printed.

Arithmetic, and that the computer finds a move, are checked at run time.
