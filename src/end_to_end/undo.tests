// Taking moves back, and playing them again.
import server/scenarios
import ../main { commentary, transcript, with_tool }

test "with no moves, there's nothing to undo, redo or review" with scenarios {
  typed = "undo,review,redo,undo to 1,1,undo 1,undo to,undo to 0,undo to 2,"
    + "undo to x,  UNDO  To  01 ,undo,review,help"
  with_tool(() => {
    expect commentary(transcript("--deal 7 --second", typed)) == """
      You haven't moved yet.
      You haven't moved yet.
      There's nothing to redo.
      You haven't made that move.
      To go over your moves, type review, undo, undo to N or redo.
      To go over your moves, type review, undo, undo to N or redo.
      You haven't made that move.
      You haven't made that move.
      You haven't made that move.
      Back to your move 1.
      You haven't moved yet.
      You haven't moved yet.
      """
  })
}

test "moves taken back wait in their order, through other commands" with scenarios {
  typed = "1,1,4,1,undo,undo to 2,review,hint,try 2,6,x,board,redo,Redo,undo,redo,redo,redo,review"
  with_tool(() => {
    expect commentary(transcript("--deal 99", typed)) == """
      Back to your move 4.
      Back to your move 2.
      1. You flipped 1, for a deficit of 1. Stack 2 was better, for a level game.
      Your costliest was move 1. Type undo to 1 to try it again.
      The head cook would flip stack 2, for a deficit of 1.
      To go over your moves, type review, undo, undo to N or redo.
      Back to your move 3.
      There's nothing to redo.
      1. You flipped 1, for a deficit of 1. Stack 2 was better, for a level game.
      2. You flipped 1, for a deficit of 2. Stack 2 was better, for a deficit of 1.
      3. You flipped 4, for a deficit of 2.
      4. You flipped 1, for a deficit of 2.
      Your costliest was move 1. Type undo to 1 to try it again.
      """
  })
}

test "a move of your own forgets the moves that wait" with scenarios {
  typed = "1,1,4,undo to 1,1,redo,1,4,undo to 2,2,redo,review"
  with_tool(() => {
    expect commentary(transcript("--deal 39", typed)) == """
      Back to your move 1.
      There's nothing to redo.
      Back to your move 2.
      There's nothing to redo.
      1. You flipped 1, for a deficit of 1. Stack 3 was better, for a level game.
      2. You flipped 2, for a deficit of 1. Stack 1 was better, for a level game.
      Your costliest was move 1. Type undo to 1 to try it again.
      """
  })
}

test "a lost game can be reviewed, taken back and played out again" with scenarios {
  typed = "1,1,4,1,2,1,4,3,1,2,1,3,2,1,3,4,1,7,try 2,hint,9,board,redo,review,"
    + "undo,undo,hint,redo,redo,quit"
  with_tool(() => {
    expect commentary(transcript("--deal 99", typed)) == """
      The griddle is empty. The computer wins, 2 to 0.
      There's nothing left to flip.
      There's nothing left to flip.
      There's nothing left to flip.
      There's nothing left to flip.
      To go over your moves, type review, undo, undo to N or redo.
      There's nothing to redo.
      1. You flipped 1, for a deficit of 1. Stack 2 was better, for a level game.
      2. You flipped 1, for a deficit of 2. Stack 2 was better, for a deficit of 1.
      3. You flipped 4, for a deficit of 2.
      4. You flipped 1, for a deficit of 2.
      5. You flipped 2, for a deficit of 2.
      6. You flipped 1, for a deficit of 2.
      7. You flipped 4, for a deficit of 1.
      8. You flipped 3, for a deficit of 4. Stack 2 was better, for a deficit of 1.
      9. You flipped 1, for a loss by 2. Stack 2 was better, for a deficit of 3.
      10. You flipped 2, for a loss by 2.
      11. You flipped 1, for a loss by 2.
      12. You flipped 3, for a loss by 2.
      13. You flipped 2, for a loss by 2.
      14. You flipped 1, for a loss by 2.
      15. You flipped 3, for a loss by 2.
      16. You flipped 4, for a loss by 2.
      Your costliest was move 1. Type undo to 1 to try it again.
      Back to your move 16.
      Back to your move 15.
      The head cook would flip stack 3, for a loss by 2.
      The griddle is empty. The computer wins, 2 to 0.
      """
  })
}
