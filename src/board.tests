import ./griddle { piece_count }
import ./piece { Piece }

test "the board shows stacks from the bottom up, with their heat and marks" {
  var pieces = [Piece {}; piece_count]
  pieces[0] = Piece { front: 1, back: 5 }   // It's lifted, and lands on top of patch 5.
  pieces[4] = Piece { back: 6 }             // At 8 over a heat of 2, it's about to burn.
  pieces[8] = Piece { front: 2, back: 4 }   // It's finished, and about to burn.
  pieces[9] = Piece { front: 3, back: 9 }   // It's finished, and safe above the griddle.
  pieces[12] = Piece { back: 7 }            // At 8 over a heat of 1, it has another turn.
  pieces[17] = Piece { front: 2, back: 2 }  // It's served.
  pieces[28] = Piece { back: 9 }            // It burns.
  var game = Game.new(Griddle.new([1, 2, 3, 1, 1, 2, 3, 1], pieces), :human)
  if game.refusal(0) is none { _ = game.play(0) }

  expect draw(game).join("\n") == """
      Computer: 0 served - 1 burnt = -1
                       0/0       0/0       5/1
             0/0       0/0       0/0       0/0
             0/0       0/0       0/0       0/0
             0/0       0/3       0/2       0/1
      .--<--[ 8 ]--<--[ 7 ]--<--[ 6 ]--<--[ 5 ]--<--.
      |       ^        ^^^       ^^         ^       |
      |                                             |
      |                0/0       0/0       0/0      |
      |                0/0       0/0       0/0      |
      |                0/0       0/0       0/0      |
      |                0/0      *3/9       0/0      |
      |                0/8!     *2/7!      0/8      |
      '-->--[ 1 ]-->--[ 2 ]-->--[ 3 ]-->--[ 4 ]-->--'
              ^        ^^        ^^^        ^
      You: 1 served - 0 burnt = 1
      Still cooking: 30
    """
}
