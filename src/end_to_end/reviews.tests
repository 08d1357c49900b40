// Reviews, and the move that they call costliest.
import server/scenarios
import ../main { commentary, transcript, with_tool }

test "a draw is a level game, and the earliest of equal costs is costliest" with scenarios {
  typed = "1,1,1,2,4,1,3,1,1,2,4,3,1,4,review"
  with_tool(() => {
    expect commentary(transcript("--deal 254 --level hard", typed)) == """
      The griddle is empty. It's a draw, at 3 each.
      1. You flipped 1, for a deficit of 1. Stack 3 was better, for a level game.
      2. You flipped 1, for a deficit of 1.
      3. You flipped 1, for a deficit of 1. Stack 4 was better, for a level game.
      4. You flipped 2, for a deficit of 4. Stack 1 was better, for a deficit of 1.
      5. You flipped 4, for a deficit of 3.
      6. You flipped 1, for a deficit of 5. Stack 2 was better, for a deficit of 4.
      7. You flipped 3, for a deficit of 4.
      8. You flipped 1, for a deficit of 1.
      9. You flipped 1, for a level game.
      10. You flipped 2, for a level game.
      11. You flipped 4, for a level game.
      12. You flipped 3, for a level game.
      13. You flipped 1, for a level game.
      14. You flipped 4, for a level game.
      Your costliest was move 1. Type undo to 1 to try it again.
      """
  })
}

test "a game that followed the best ranks has no costliest move" with scenarios {
  typed = "2,4,1,3,1,1,3,2,4,3,1,4,2,3,4,review,undo to 15,hint,review"
  with_tool(() => {
    expect commentary(transcript("--deal 52 --level easy --second", typed)) == """
      The griddle is empty. You win, 2 to 0!
      1. You flipped 2, for a deficit of 1.
      2. You flipped 4, for a deficit of 1.
      3. You flipped 1, for a deficit of 2.
      4. You flipped 3, for a level game.
      5. You flipped 1, for a level game.
      6. You flipped 1, for a level game.
      7. You flipped 3, for a deficit of 1.
      8. You flipped 2, for a deficit of 1.
      9. You flipped 4, for a deficit of 1.
      10. You flipped 3, for a level game.
      11. You flipped 1, for a win by 2.
      12. You flipped 4, for a win by 2.
      13. You flipped 2, for a win by 2.
      14. You flipped 3, for a win by 2.
      15. You flipped 4, for a win by 2.
      The head cook couldn't have done better.
      Back to your move 15.
      The head cook would flip stack 4, for a win by 2.
      1. You flipped 2, for a deficit of 1.
      2. You flipped 4, for a deficit of 1.
      3. You flipped 1, for a deficit of 2.
      4. You flipped 3, for a level game.
      5. You flipped 1, for a level game.
      6. You flipped 1, for a level game.
      7. You flipped 3, for a deficit of 1.
      8. You flipped 2, for a deficit of 1.
      9. You flipped 4, for a deficit of 1.
      10. You flipped 3, for a level game.
      11. You flipped 1, for a win by 2.
      12. You flipped 4, for a win by 2.
      13. You flipped 2, for a win by 2.
      14. You flipped 3, for a win by 2.
      The head cook couldn't have done better.
      """
  })
}

test "a loss ranks below a larger deficit, and that can be the costliest move" with scenarios {
  typed = "1,1,3,4,1,2,4,3,1,1,2,4,3,4,review"
  with_tool(() => {
    expect commentary(transcript("--deal 686 --level hard", typed)) == """
      The griddle is empty. The computer wins, 3 to 1.
      1. You flipped 1, for a level game.
      2. You flipped 1, for a level game.
      3. You flipped 3, for a level game.
      4. You flipped 4, for a deficit of 1.
      5. You flipped 1, for a deficit of 1.
      6. You flipped 2, for a deficit of 2.
      7. You flipped 4, for a deficit of 2.
      8. You flipped 3, for a deficit of 2.
      9. You flipped 1, for a deficit of 1.
      10. You flipped 1, for a loss by 2. Stack 4 was better, for a deficit of 5.
      11. You flipped 2, for a loss by 2.
      12. You flipped 4, for a loss by 2.
      13. You flipped 3, for a loss by 2.
      14. You flipped 4, for a loss by 2.
      Your costliest was move 10. Type undo to 10 to try it again.
      """
  })
}

test "the costliest move can be tried again, and the review follows the new game" with scenarios {
  typed = "1,4,1,1,2,2,3,1,2,4,1,3,2,4,review,undo to 5,hint,3,1,4,2,1,2,4,3,1,4,review,q"
  with_tool(() => {
    expect commentary(transcript("--deal 117", typed)) == """
      The griddle is empty. It's a draw, at 5 each.
      1. You flipped 1, for a deficit of 1. Stack 4 was better, for a level game.
      2. You flipped 4, for a level game.
      3. You flipped 1, for a deficit of 1.
      4. You flipped 1, for a deficit of 1. Stack 3 was better, for a level game.
      5. You flipped 2, for a deficit of 2. Stack 3 was better, for a level game.
      6. You flipped 2, for a deficit of 1.
      7. You flipped 3, for a level game.
      8. You flipped 1, for a level game.
      9. You flipped 2, for a level game.
      10. You flipped 4, for a level game. Stack 3 was better, for a win by 2.
      11. You flipped 1, for a level game.
      12. You flipped 3, for a level game.
      13. You flipped 2, for a level game.
      14. You flipped 4, for a level game.
      Your costliest was move 5. Type undo to 5 to try it again.
      Back to your move 5.
      The head cook would flip stack 3, for a level game.
      The griddle is empty. You win, 9 to 5!
      1. You flipped 1, for a deficit of 1. Stack 4 was better, for a level game.
      2. You flipped 4, for a level game.
      3. You flipped 1, for a deficit of 1.
      4. You flipped 1, for a deficit of 1. Stack 3 was better, for a level game.
      5. You flipped 3, for a level game.
      6. You flipped 1, for a level game.
      7. You flipped 4, for a lead of 2.
      8. You flipped 2, for a win by 2.
      9. You flipped 1, for a win by 4.
      10. You flipped 2, for a win by 4.
      11. You flipped 4, for a win by 4.
      12. You flipped 3, for a win by 4.
      13. You flipped 1, for a win by 4.
      14. You flipped 4, for a win by 4.
      Your costliest was move 1. Type undo to 1 to try it again.
      """
  })
}

test "the costliest move needn't be the one that made a loss certain" with scenarios {
  typed = "1,4,3,2,3,4,review,undo to 2,hint"
  with_tool(() => {
    expect commentary(transcript("--deal 356", typed)) == """
      1. You flipped 1, for a deficit of 2. Stack 3 was better, for a deficit of 1.
      2. You flipped 4, for a deficit of 3. Stack 1 was better, for a deficit of 1.
      3. You flipped 3, for a deficit of 3.
      4. You flipped 2, for a deficit of 2.
      5. You flipped 3, for a deficit of 5. Stack 1 was better, for a deficit of 3.
      6. You flipped 4, for a loss by 2. Stack 1 was better, for a deficit of 9.
      Your costliest was move 2. Type undo to 2 to try it again.
      Back to your move 2.
      The head cook would flip stack 1, for a deficit of 1.
      """
  })
}
