// Moves, previews and the verdict.
import server/scenarios { becomes_true, run_command, start_command }
import ../main { cut_preview, dialogue, transcript, whole_game, with_tool }

test "it answers each line as it arrives, and ends when the input does" with scenarios {
  with_tool(() => {
    process = start_command("--deal 7")
    expect becomes_true(1s, () => process.stdout().ends_with("Your move (1, 2, 3, 4):\n"))
    process.type_text("1\n")
    expect becomes_true(1s, () => process.stdout().contains("The computer flips stack 6"))
    process.close_input()
    expect process.wait_for_exit(1s) == 0
    expect process.stdout().ends_with("You leave the kitchen.\n")
  })
}

test "a line that isn't a move is explained, and costs no turn" with scenarios {
  with_tool(() => {
    output = transcript("--deal 7", "5,,pancake,3\r,3,quit,4")
    expect output.contains("Patch 5 is the computer's. Yours are 1 to 4.\n")
    expect output.count("Type the number of one of your stacks") == 2
    expect output.contains("Patch 3 is empty.\n")
    expect output.count("You flip") == 1 and output.count("The computer flips") == 1
  })
}

test "a preview shows just what the move then does" with scenarios {
  with_tool(() => {
    output = transcript("--deal 7", "try 5,try 2,2")
    expect output.contains("Patch 5 is the computer's.")
    (shown, played) = cut_preview(output)
    expect shown.starts_with("\nYou flip stack 2") and played.contains(shown)
  })
}

// The last number on the last line that begins with the name.
fn final_score(output: Str, name: Str) -> Int {
  line = output.lines().last_where(each => each.starts_with("  {name}: ")) else panic("no score")
  (line.cut_last(' ').1 else "").to_int() else panic("no number")
}

test "a game ends with the verdict that its scores call for" with scenarios {
  with_tool(() => {
    var kinds_seen = Set<Int>(), passes = ""
    for seed in 0..40 {
      run = run_command("--level easy --deal {seed}", input: whole_game())
      yours = final_score(run.stdout, "You")
      theirs = final_score(run.stdout, "Computer")
      verdict = match (yours - theirs).sign() {
        1 => "You win, {yours} to {theirs}!"
        0 => "It's a draw, at {yours} each."
        else => "The computer wins, {theirs} to {yours}."
      }

      expect run.exit_code == 0
      prompt = "\nThe game is over (review, undo or quit):\n"
      (game, some(rest)) = run.stdout.cut_text(prompt) else panic("it didn't stay open")
      expect game.ends_with("Still cooking: 0\n\nThe griddle is empty. {verdict}\n")
      expect rest.replace("There's nothing left to flip.\n{prompt}", "")
        == "You leave the kitchen.\n"
      kinds_seen.add((yours - theirs).sign())
      passes += run.stdout.lines().filter(line => line.contains("nothing to lift")).join("\n")
    }

    expect kinds_seen.size == 3
    expect passes.contains("so you go again") and passes.contains("so the computer goes again")
  })
}

test "commands are read loosely, and nothing is read after quitting" with scenarios {
  typed = ",?,03,3,try 3,try 8,  TRY   +2\r,+2\r,0,Q,1"
  with_tool(() => {
    expect dialogue(transcript("--deal -5 --level easy", typed)) == """
      Hash Browns on the Move (deal -5, easy)
      (the rules)
      Your move (1, 2, 3, 4):
      Type the number of one of your stacks, or try N, hint, board, help or quit.
      To go over your moves, type review, undo, undo to N or redo.
      Your move (1, 2, 3, 4):
      (the rules)
      Your move (1, 2, 3, 4):
      You flip stack 3, ending on patch 7.
      The computer flips stack 5, ending on patch 2.
      Your move (1, 2, 4):
      Patch 3 is empty.
      Your move (1, 2, 4):
      Patch 3 is empty.
      Your move (1, 2, 4):
      Patch 8 is the computer's. Yours are 1 to 4.
      Your move (1, 2, 4):
      Here's what would happen:
      You flip stack 2, ending on patch 7.
      Nothing has moved yet. Type 2 to play it, or board to look again.
      Your move (1, 2, 4):
      You flip stack 2, ending on patch 7.
      The computer flips stack 6, ending on patch 5.
      The computer serves 1 piece from patch 5!
      Your move (1, 2, 3, 4):
      Type the number of one of your stacks, or try N, hint, board, help or quit.
      To go over your moves, type review, undo, undo to N or redo.
      Your move (1, 2, 3, 4):
      You leave the kitchen.
      """
  })
}

test "a preview shows a burn that had no mark, and a last line needs no newline" with scenarios {
  your_half = """
      |                2/0                          |
      |                1/0       9/0                |
      |                2/0       2/0                |
      |                2/0       0/2                |
      |                2/0       0/2                |
      |      2/0       2/0       2/0                |
      |      4/0       0/4       0/4                |
      '-->--[ 1 ]-->--[ 2 ]-->--[ 3 ]-->--[ 4 ]-->--'
             ^^^        ^         ^        ^^
    """
  ending = """
    Your move (1, 2, 3):
    Here's what would happen:
    You flip stack 3, ending on patch 1.
    A piece burns on patch 4, which costs you a point.
    A piece burns on patch 8, which costs the computer a point.
    You serve 1 piece from patch 1!
    Nothing has moved yet. Type 3 to play it, or board to look again.
    Your move (1, 2, 3):
    You flip stack 3, ending on patch 1.
    A piece burns on patch 4, which costs you a point.
    A piece burns on patch 8, which costs the computer a point.
    You serve 1 piece from patch 1!
    The computer flips stack 6, ending on patch 1.
    The computer serves 1 piece from patch 1!
    Your move (1, 2):
    You leave the kitchen.
    """
  with_tool(() => {
    run = run_command("--deal 7", input: "1\n4\ntry 3\n3")
    expect run.exit_code == 0 and run.stdout.contains(your_half)
    expect dialogue(run.stdout).ends_with(ending)
  })
}

test "a preview tells of a pass or the verdict, and leaves the board as it was" with scenarios {
  typed = "3,2,3,3,4,2,try 3,board,3,1,try 2,board,2"
  ending = """
    Your move (1, 3):
    Here's what would happen:
    You flip stack 3, ending on patch 4.
    You serve 1 piece from patch 4!
    The computer has nothing to lift, so you go again.
    Nothing has moved yet. Type 3 to play it, or board to look again.
    Your move (1, 3):
    Your move (1, 3):
    You flip stack 3, ending on patch 4.
    You serve 1 piece from patch 4!
    The computer has nothing to lift, so you go again.
    Your move (1):
    You flip stack 1, ending on patch 7.
    You serve 5 pieces from patches 7, 6, 5, 4 and 3!
    The computer has nothing to lift, so you go again.
    Your move (2):
    Here's what would happen:
    You flip stack 2, ending on patch 3.
    You serve 1 piece from patch 3!
    The griddle is empty. You win, 5 to 3!
    Nothing has moved yet. Type 2 to play it, or board to look again.
    Your move (2):
    Your move (2):
    You flip stack 2, ending on patch 3.
    You serve 1 piece from patch 3!
    The griddle is empty. You win, 5 to 3!
    The game is over (review, undo or quit):
    You leave the kitchen.
    """
  with_tool(() => {
    output = transcript("--deal 2 --level hard --second --heats 3333", typed)
    expect dialogue(output).ends_with(ending)

    // Each is shown after the turn before the preview, and again by `board`.
    expect output.count("  You: 5 served - 7 burnt = -2\n  Still cooking: 7\n") == 2
    expect output.count("  You: 11 served - 7 burnt = 4\n  Still cooking: 1\n") == 2
  })
}
