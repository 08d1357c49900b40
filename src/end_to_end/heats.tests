// Games with --heats.
import server/scenarios { run_command }
import ../main { commentary, cut_preview, dialogue, transcript, with_tool }

test "--help describes the heats" with scenarios {
  with_tool(() => {
    expect run_command("--help").stdout.contains("--heats NNNN  heats of 0 to 3 for patches")
  })
}

test "wrong heats get only an error that names the option, and so do all cold ones" with scenarios {
  with_tool(() => {
    for value in ["123", "1243", "+123", "1,0,2,3", "-123", "01023", "", "--second", "0000"] {
      run = run_command("--deal 7 --heats {value}")
      expect run.exit_code == 2 and run.stdout == "" and run.stderr.contains("--heats")
    }
  })
}

test "the title gives the heats as they were typed, and both halves show them" with scenarios {
  with_tool(() => {
    output = run_command("--deal 7 --heats 0213").stdout
    expect output.starts_with("Hash Browns on the Move (deal 7, medium, heats 0213)\n")
    expect output.contains("[ 5 ]--<--.\n  |      ^^^        ^        ^^                 |\n")
    expect output.contains("[ 4 ]-->--'\n                   ^^         ^        ^^^\n")
  })
}

test "choosing the deal's own heats changes only the title" with scenarios {
  input = "1\n1\n4\n1\nreview\n"
  with_tool(() => {
    plain = run_command("--deal 99", input: input).stdout
    expect run_command("--deal 99 --heats 2131", input: input).stdout
      == plain.replace("(deal 99, medium)", "(deal 99, medium, heats 2131)")
  })
}

test "the board, previews, hints and the computer go by the chosen heats" with scenarios {
  last_turn = """
    The computer flips stack 5, ending on patch 3.
    A piece burns on patch 4, which costs you a point.
    The computer serves 1 piece from patch 3!

      Computer: 1 served - 0 burnt = 1
                       0/0       2/0
                       2/0       2/0
                       0/2       2/0
                       0/2       2/0
             2/0       2/0       2/0
             0/8!      0/8!      0/0
      .--<--[ 8 ]--<--[ 7 ]--<--[ 6 ]--<--[ 5 ]--<--.
      |      ^^^       ^^                   ^       |
      |                                             |
      |                2/0                          |
      |                2/0                 0/2      |
      |                2/0                 3/0      |
      |                2/0                 2/0      |
      |      2/0       2/0                 2/0      |
      |      4/0       2/0                 0/2      |
      |      0/5       0/0                 0/2      |
      '-->--[ 1 ]-->--[ 2 ]-->--[ 3 ]-->--[ 4 ]-->--'
              ^                  ^^        ^^^
      You: 0 served - 1 burnt = -1
      Still cooking: 30
    """
  with_tool(() => {
    output = transcript("--deal 7 --heats 1023", "try 1,1,hint,3")
    (shown, played) = cut_preview(output)
    expect shown.starts_with("\nYou flip stack 1") and played.contains(shown)
    expect played.contains("The head cook would flip stack 1, for a deficit of 1.\n")
    expect played.ends_with("\n{last_turn}\n\nYour move (1, 2, 4):\nYou leave the kitchen.\n")
  })
}

test "undo, redo and review go by the chosen heats" with scenarios {
  typed = "1,2,1,2,2,undo to 3,hint,redo,redo,review"
  with_tool(() => {
    expect commentary(transcript("--deal 31 --level easy --second --heats 0212", typed)) == """
      Back to your move 3.
      The head cook would flip stack 2, for a deficit of 1.
      1. You flipped 1, for a deficit of 2. Stack 2 was better, for a level game.
      2. You flipped 2, for a deficit of 2. Stack 4 was better, for a deficit of 1.
      3. You flipped 1, for a deficit of 2. Stack 2 was better, for a deficit of 1.
      4. You flipped 2, for a deficit of 3. Stack 3 was better, for a deficit of 2.
      Your costliest was move 1. Type undo to 1 to try it again.
      """
  })
}

test "with every burner high, the game is quick and smoky" with scenarios {
  typed = "2,4,2,3,2,1,4,3,review"
  with_tool(() => {
    expect commentary(transcript("--deal 12 --level hard --second --heats 3333", typed)) == """
      The griddle is empty. The computer wins, -2 to -4.
      1. You flipped 2, for a level game.
      2. You flipped 4, for a level game. Stack 2 was better, for a lead of 1.
      3. You flipped 2, for a deficit of 1.
      4. You flipped 3, for a deficit of 1.
      5. You flipped 2, for a loss by 2.
      6. You flipped 1, for a loss by 2.
      7. You flipped 4, for a loss by 2.
      8. You flipped 3, for a loss by 2.
      Your costliest was move 2. Type undo to 2 to try it again.
      """
  })
}

test "a game with cold patches is played out and reviewed" with scenarios {
  typed = "1,1,1,1,2,1,3,4,3,1,1,1,1,4,2,1,2,2,1,3,4,1,2,review"
  with_tool(() => {
    expect commentary(transcript("--deal 5 --heats 2030", typed)) == """
      The griddle is empty. You win, 6 to 2!
      1. You flipped 1, for a level game.
      2. You flipped 1, for a level game.
      3. You flipped 1, for a lead of 1.
      4. You flipped 1, for a lead of 1. Stack 4 was better, for a lead of 2.
      5. You flipped 2, for a lead of 1.
      6. You flipped 1, for a lead of 2.
      7. You flipped 3, for a lead of 2.
      8. You flipped 4, for a lead of 2.
      9. You flipped 3, for a lead of 2.
      10. You flipped 1, for a lead of 2.
      11. You flipped 1, for a lead of 4.
      12. You flipped 1, for a lead of 3.
      13. You flipped 1, for a lead of 3. Stack 4 was better, for a lead of 4.
      14. You flipped 4, for a lead of 2.
      15. You flipped 2, for a lead of 2.
      16. You flipped 1, for a lead of 6. Stack 2 was better, for a win by 6.
      17. You flipped 2, for a win by 2. Stack 4 was better, for a win by 4.
      18. You flipped 2, for a lead of 5. Stack 1 was better, for a win by 4.
      19. You flipped 1, for a lead of 5.
      20. You flipped 3, for a lead of 5. Stack 4 was better, for a win by 2.
      21. You flipped 4, for a win by 4.
      22. You flipped 1, for a win by 4.
      23. You flipped 2, for a win by 4.
      Your costliest was move 17. Type undo to 17 to try it again.
      """
  })
}

test "a game with one low burner has hints, undo, redo and a review" with scenarios {
  typed = "4,hint,1,2,undo,redo,review"
  with_tool(() => {
    expect dialogue(transcript("--deal 3 --level easy --heats 0001", typed)) == """
      Hash Browns on the Move (deal 3, easy, heats 0001)
      (the rules)
      Your move (1, 2, 3, 4):
      You flip stack 4, ending on patch 8.
      The computer flips stack 5, ending on patch 2.
      Your move (1, 2, 3):
      The head cook would flip stack 2, for a lead of 1.
      Your move (1, 2, 3):
      You flip stack 1, ending on patch 6.
      The computer flips stack 5, ending on patch 6.
      Your move (2, 3, 4):
      You flip stack 2, ending on patch 8.
      The computer flips stack 5, ending on patch 6.
      Your move (3, 4):
      Back to your move 3.
      Your move (2, 3, 4):
      You flip stack 2, ending on patch 8.
      The computer flips stack 5, ending on patch 6.
      Your move (3, 4):
      1. You flipped 4, for a deficit of 1. Stack 1 was better, for a level game.
      2. You flipped 1, for a level game. Stack 2 was better, for a lead of 1.
      3. You flipped 2, for a deficit of 1. Stack 4 was better, for a level game.
      Your costliest was move 1. Type undo to 1 to try it again.
      Your move (3, 4):
      You leave the kitchen.
      """
  })
}
