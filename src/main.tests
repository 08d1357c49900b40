// These tests run the real main on a simulated machine.
import server/scenarios { becomes_true, run_command, start_command }

fn with_tool(scene: fn()) { scenarios.run(main, autostart: false, scene) }

// Enough lines to finish any game with no cold patch. Such a game is proved to end within 640
// turns, and each round of four lines plays at least one.
fn whole_game() -> Text { "1\n2\n3\n4\n".repeat(640) }

// Types the lines, which are separated by commas, and returns all that's printed.
fn transcript(arguments: Str, typed: Str) -> Text {
  run = run_command(arguments, input: typed.replace(",", "\n") + "\n")
  expect run.exit_code == 0 and run.stdout.ends_with("\nYou leave the kitchen.\n")
  run.stdout
}

// What's said about hints, reviews and going over moves, without the rules, the boards, the prompts
// or the reports of turns.
fn commentary(output: Str) -> Text {
  starts = ["You haven't", "There's", "Back to", "To go", "The head", "Your cost", "The griddle"]
  output.lines()
    .filter(line => line.contains(". You flipped ") or starts.any(start => line.starts_with(start)))
    .join("\n")
}

// What the first preview shows, and all that's printed after it.
fn cut_preview(output: Str) -> (Str, Str) {
  (_, some(rest)) = output.cut_text("Here's what would happen:\n") else panic("no preview")
  (shown, some(later)) = rest.cut_text("Nothing has moved yet.") else panic("it doesn't end")
  (shown, later)
}

// The last number on the last line that begins with the name.
fn final_score(output: Str, name: Str) -> Int {
  line = output.lines().last_where(each => each.starts_with("  {name}: ")) else panic("no score")
  (line.cut_last(' ').1 else "").to_int() else panic("no number")
}

test "it answers each line as it arrives, and ends when the input does" with scenarios {
  with_tool(() => {
    process = start_command("--deal 7")
    expect becomes_true(1s, () => process.stdout().ends_with("Your move (1, 2, 3, 4):\n"))
    process.type_text("1\n")
    expect becomes_true(1s, () => process.stdout().contains("The computer flips stack 6"))
    process.close_input()
    expect process.wait_for_exit(1s) == 0
    expect process.stdout().ends_with("You leave the kitchen.\n")
  })
}

test "a line that isn't a move is explained, and costs no turn" with scenarios {
  with_tool(() => {
    output = transcript("--deal 7", "5,,pancake,3\r,3,quit,4")
    expect output.contains("Patch 5 is the computer's. Yours are 1 to 4.\n")
    expect output.count("Type the number of one of your stacks") == 2
    expect output.contains("Patch 3 is empty.\n")
    expect output.count("You flip") == 1 and output.count("The computer flips") == 1
  })
}

test "a game ends with the verdict that its scores call for" with scenarios {
  with_tool(() => {
    var kinds_seen = Set<Int>(), passes = ""
    for seed in 0..40 {
      run = run_command("--level easy --deal {seed}", input: whole_game())
      yours = final_score(run.stdout, "You")
      theirs = final_score(run.stdout, "Computer")
      verdict = match (yours - theirs).sign() {
        1 => "You win, {yours} to {theirs}!"
        0 => "It's a draw, at {yours} each."
        else => "The computer wins, {theirs} to {yours}."
      }

      expect run.exit_code == 0
      prompt = "\nThe game is over (review, undo or quit):\n"
      (game, some(rest)) = run.stdout.cut_text(prompt) else panic("it didn't stay open")
      expect game.ends_with("Still cooking: 0\n\nThe griddle is empty. {verdict}\n")
      expect rest.replace("There's nothing left to flip.\n{prompt}", "")
        == "You leave the kitchen.\n"
      kinds_seen.add((yours - theirs).sign())
      passes += run.stdout.lines().filter(line => line.contains("nothing to lift")).join("\n")
    }

    expect kinds_seen.size == 3
    expect passes.contains("so you go again") and passes.contains("so the computer goes again")
  })
}

test "with --second, the computer moves before the first prompt" with scenarios {
  with_tool(() => {
    expect run_command("--second").stdout.count("The computer flips") == 1
    expect run_command("").stdout.count("The computer flips") == 0
  })
}

// Of the depths from 1 to 14, only 12 opens deal 20 with its third stack, and only 4 opens deal 6
// with its fourth.
test "the level sets how far the computer looks, and is medium unless it's given" with scenarios {
  with_tool(() => {
    for (arguments, stack) in [
      ("--deal 20 --level hard", 7),
      ("--deal 6 --level medium", 8),
      ("--deal 6", 8),
      ("--deal 6 --level easy", 5),
    ] {
      expect run_command("--second {arguments}").stdout
        .contains("The computer flips stack {stack},")
    }
  })
}

// The stacks that the computer flipped, and any hints.
fn choices(output: Str) -> Text {
  var chosen = List<Text>()
  for line in output.lines() {
    if line.strip_prefix("The computer flips stack ") is some(rest) { chosen.push(rest[..1]) }
    if line.strip_prefix("The head cook would flip stack ") is some(rest) {
      chosen.push("hint {rest}")
    }
  }

  chosen.join(" ")
}

test "a sure win comes before a larger lead" with scenarios {
  with_tool(() => {
    expect choices(transcript("--deal 288", "1,4,1,2,3,1,4,2,hint"))
      == "6 6 5 7 6 8 6 7 hint 4, for a win by 2."
    expect choices(transcript("--deal 1543 --level hard --second", "1,3,2,3,1,4"))
      == "5 6 7 6 5 7 7"
  })
}

test "a sure loss comes after any game that's still going" with scenarios {
  with_tool(() => {
    expect choices(transcript("--deal 1576 --level hard", "2,1,3,2,1,3,2,1,3,hint"))
      == "6 8 5 8 6 7 8 hint 2, for a deficit of 2."
    expect choices(transcript("--deal 2540 --level easy", "1,1,1,3,4,2,1,2,3,4,3,2,4"))
      == "5 8 7 5 5 8 7 8 6 5 7 6 7 8"
  })
}

test "hints weigh games that have ended against those that haven't" with scenarios {
  with_tool(() => {
    expect choices(transcript("--deal 406", "1,2,1,1,1,2,hint"))
      == "8 5 7 6 7 8 hint 3, for a win by 2."
    expect choices(transcript("--deal 262", "1,4,3,2,3,hint"))
      == "6 8 7 5 5 hint 2, for a deficit of 8."
    expect choices(transcript("--deal 317", "1,4,3,2,4,1,hint"))
      == "5 5 7 5 6 7 hint 3, for a loss by 4."
    expect choices(transcript("--deal 476", "help,2,1,2,3,4,4,hint"))
      == "5 7 8 5 6 5 hint 3, for a win by 6."
  })
}

test "a random deal can be played again by its number" with scenarios {
  with_tool(() => {
    first = run_command("--level easy", input: whole_game())
    number = first.stdout.words().get(6) else panic("no title")
    expect run_command("--level easy --deal {number.trim_suffix(",")}", input: whole_game())
      == first
  })
}

test "without --deal, the deal varies" with scenarios {
  with_tool(() => {
    var titles = Set<Text>()
    for _ in 0..5 { titles.add(run_command("").stdout.lines()[0]) }
    expect titles.size > 1
  })
}

test "the title names the deal and the level" with scenarios {
  with_tool(() => {
    for level in ["easy", "medium", "hard"] {
      expect run_command("--deal -5 --level {level}").stdout
        .starts_with("Hash Browns on the Move (deal -5, {level})\n")
    }
  })
}

test "a wrong option is refused" with scenarios {
  with_tool(() => {
    for arguments in ["--level chef", "--deal x", "extra"] {
      run = run_command(arguments)
      expect run.exit_code == 2 and run.stdout == "" and run.stderr != ""
    }
  })
}

test "the title gives the heats as they were typed, and both halves show them" with scenarios {
  with_tool(() => {
    output = run_command("--deal 7 --heats 0213").stdout
    expect output.starts_with("Hash Browns on the Move (deal 7, medium, heats 0213)\n")
    expect output.contains("[ 5 ]--<--.\n  |      ^^^        ^        ^^                 |\n")
    expect output.contains("[ 4 ]-->--'\n                   ^^         ^        ^^^\n")
  })
}

test "wrong heats get only an error that names the option, and so do all cold ones" with scenarios {
  with_tool(() => {
    for value in ["123", "1243", "+123", "1,0,2,3", "-123", "01023", "", "--second", "0000"] {
      run = run_command("--deal 7 --heats {value}")
      expect run.exit_code == 2 and run.stdout == "" and run.stderr.contains("--heats")
    }
  })
}

test "--help describes the heats" with scenarios {
  with_tool(() => {
    expect run_command("--help").stdout.contains("--heats NNNN  heats of 0 to 3 for patches")
  })
}

test "a preview shows just what the move then does" with scenarios {
  with_tool(() => {
    output = transcript("--deal 7", "try 5,try 2,2")
    expect output.contains("Patch 5 is the computer's.")
    (shown, played) = cut_preview(output)
    expect shown.starts_with("\nYou flip stack 2") and played.contains(shown)
  })
}

test "the rules and the board are shown at the start, and again on request" with scenarios {
  with_tool(() => {
    output = transcript("--deal 7", "help,board")
    expect output.count(story.rules) == 2 and output.count("Still cooking: 32") == 2
    expect output.contains("reaches 10 is burnt") and output.contains("both faces are at 2 or more")
  })
}

test "the rules say which burns the board can't show, at the start and in help" with scenarios {
  paragraph = """
    2/0 is a piece with 2 on its upper face and 0 on its lower one. * marks a
    finished piece, and ! one that will burn this turn if it's left where it is.
    A piece that drops onto an empty patch cooks at once, and can burn with no
    mark. Use try to see every burn that your move would cause.
    """
  with_tool(() => {
    expect transcript("--deal 476", "help").count("\n\n{paragraph}\n\n") == 2
  })
}

test "the help and an unknown line both name the commands for going over moves" with scenarios {
  paragraph = """
    Type 1 to 4 to flip that stack, try 1 to see what that would do, hint for
    advice, board to see the griddle, help for this, or quit.
    Type review to go over your moves, and undo, undo to 3 or redo to revisit them.
    """
  reminder = """
    Type the number of one of your stacks, or try N, hint, board, help or quit.
    To go over your moves, type review, undo, undo to N or redo.
    """
  with_tool(() => {
    output = transcript("--deal 7", "help,undo 3")
    expect output.count("\n\n{paragraph}\n\n") == 2 and output.count(":\n{reminder}\n\n") == 1
  })
}

test "with no moves, there's nothing to undo, redo or review" with scenarios {
  typed = "undo,review,redo,undo to 1,1,undo 1,undo to,undo to 0,undo to 2,"
    + "undo to x,  UNDO  To  01 ,undo,review,help"
  with_tool(() => {
    expect commentary(transcript("--deal 7 --second", typed)) == """
      You haven't moved yet.
      You haven't moved yet.
      There's nothing to redo.
      You haven't made that move.
      To go over your moves, type review, undo, undo to N or redo.
      To go over your moves, type review, undo, undo to N or redo.
      You haven't made that move.
      You haven't made that move.
      You haven't made that move.
      Back to your move 1.
      You haven't moved yet.
      You haven't moved yet.
      """
  })
}

test "moves taken back wait in their order, through other commands" with scenarios {
  typed = "1,1,4,1,undo,undo to 2,review,hint,try 2,6,x,board,redo,Redo,undo,redo,redo,redo,review"
  with_tool(() => {
    expect commentary(transcript("--deal 99", typed)) == """
      Back to your move 4.
      Back to your move 2.
      1. You flipped 1, for a deficit of 1. Stack 2 was better, for a level game.
      Your costliest was move 1. Type undo to 1 to try it again.
      The head cook would flip stack 2, for a deficit of 1.
      To go over your moves, type review, undo, undo to N or redo.
      Back to your move 3.
      There's nothing to redo.
      1. You flipped 1, for a deficit of 1. Stack 2 was better, for a level game.
      2. You flipped 1, for a deficit of 2. Stack 2 was better, for a deficit of 1.
      3. You flipped 4, for a deficit of 2.
      4. You flipped 1, for a deficit of 2.
      Your costliest was move 1. Type undo to 1 to try it again.
      """
  })
}

test "a move of your own forgets the moves that wait" with scenarios {
  typed = "1,1,4,undo to 1,1,redo,1,4,undo to 2,2,redo,review"
  with_tool(() => {
    expect commentary(transcript("--deal 39", typed)) == """
      Back to your move 1.
      There's nothing to redo.
      Back to your move 2.
      There's nothing to redo.
      1. You flipped 1, for a deficit of 1. Stack 3 was better, for a level game.
      2. You flipped 2, for a deficit of 1. Stack 1 was better, for a level game.
      Your costliest was move 1. Type undo to 1 to try it again.
      """
  })
}

test "a lost game can be reviewed, taken back and played out again" with scenarios {
  typed = "1,1,4,1,2,1,4,3,1,2,1,3,2,1,3,4,1,7,try 2,hint,9,board,redo,review,"
    + "undo,undo,hint,redo,redo,quit"
  with_tool(() => {
    expect commentary(transcript("--deal 99", typed)) == """
      The griddle is empty. The computer wins, 2 to 0.
      There's nothing left to flip.
      There's nothing left to flip.
      There's nothing left to flip.
      There's nothing left to flip.
      To go over your moves, type review, undo, undo to N or redo.
      There's nothing to redo.
      1. You flipped 1, for a deficit of 1. Stack 2 was better, for a level game.
      2. You flipped 1, for a deficit of 2. Stack 2 was better, for a deficit of 1.
      3. You flipped 4, for a deficit of 2.
      4. You flipped 1, for a deficit of 2.
      5. You flipped 2, for a deficit of 2.
      6. You flipped 1, for a deficit of 2.
      7. You flipped 4, for a deficit of 1.
      8. You flipped 3, for a deficit of 4. Stack 2 was better, for a deficit of 1.
      9. You flipped 1, for a loss by 2. Stack 2 was better, for a deficit of 3.
      10. You flipped 2, for a loss by 2.
      11. You flipped 1, for a loss by 2.
      12. You flipped 3, for a loss by 2.
      13. You flipped 2, for a loss by 2.
      14. You flipped 1, for a loss by 2.
      15. You flipped 3, for a loss by 2.
      16. You flipped 4, for a loss by 2.
      Your costliest was move 1. Type undo to 1 to try it again.
      Back to your move 16.
      Back to your move 15.
      The head cook would flip stack 3, for a loss by 2.
      The griddle is empty. The computer wins, 2 to 0.
      """
  })
}

test "a draw is a level game, and the earliest of equal costs is costliest" with scenarios {
  typed = "1,1,1,2,4,1,3,1,1,2,4,3,1,4,review"
  with_tool(() => {
    expect commentary(transcript("--deal 254 --level hard", typed)) == """
      The griddle is empty. It's a draw, at 3 each.
      1. You flipped 1, for a deficit of 1. Stack 3 was better, for a level game.
      2. You flipped 1, for a deficit of 1.
      3. You flipped 1, for a deficit of 1. Stack 4 was better, for a level game.
      4. You flipped 2, for a deficit of 4. Stack 1 was better, for a deficit of 1.
      5. You flipped 4, for a deficit of 3.
      6. You flipped 1, for a deficit of 5. Stack 2 was better, for a deficit of 4.
      7. You flipped 3, for a deficit of 4.
      8. You flipped 1, for a deficit of 1.
      9. You flipped 1, for a level game.
      10. You flipped 2, for a level game.
      11. You flipped 4, for a level game.
      12. You flipped 3, for a level game.
      13. You flipped 1, for a level game.
      14. You flipped 4, for a level game.
      Your costliest was move 1. Type undo to 1 to try it again.
      """
  })
}

test "a game that followed the best ranks has no costliest move" with scenarios {
  typed = "2,4,1,3,1,1,3,2,4,3,1,4,2,3,4,review,undo to 15,hint,review"
  with_tool(() => {
    expect commentary(transcript("--deal 52 --level easy --second", typed)) == """
      The griddle is empty. You win, 2 to 0!
      1. You flipped 2, for a deficit of 1.
      2. You flipped 4, for a deficit of 1.
      3. You flipped 1, for a deficit of 2.
      4. You flipped 3, for a level game.
      5. You flipped 1, for a level game.
      6. You flipped 1, for a level game.
      7. You flipped 3, for a deficit of 1.
      8. You flipped 2, for a deficit of 1.
      9. You flipped 4, for a deficit of 1.
      10. You flipped 3, for a level game.
      11. You flipped 1, for a win by 2.
      12. You flipped 4, for a win by 2.
      13. You flipped 2, for a win by 2.
      14. You flipped 3, for a win by 2.
      15. You flipped 4, for a win by 2.
      The head cook couldn't have done better.
      Back to your move 15.
      The head cook would flip stack 4, for a win by 2.
      1. You flipped 2, for a deficit of 1.
      2. You flipped 4, for a deficit of 1.
      3. You flipped 1, for a deficit of 2.
      4. You flipped 3, for a level game.
      5. You flipped 1, for a level game.
      6. You flipped 1, for a level game.
      7. You flipped 3, for a deficit of 1.
      8. You flipped 2, for a deficit of 1.
      9. You flipped 4, for a deficit of 1.
      10. You flipped 3, for a level game.
      11. You flipped 1, for a win by 2.
      12. You flipped 4, for a win by 2.
      13. You flipped 2, for a win by 2.
      14. You flipped 3, for a win by 2.
      The head cook couldn't have done better.
      """
  })
}

test "a loss ranks below a larger deficit, and that can be the costliest move" with scenarios {
  typed = "1,1,3,4,1,2,4,3,1,1,2,4,3,4,review"
  with_tool(() => {
    expect commentary(transcript("--deal 686 --level hard", typed)) == """
      The griddle is empty. The computer wins, 3 to 1.
      1. You flipped 1, for a level game.
      2. You flipped 1, for a level game.
      3. You flipped 3, for a level game.
      4. You flipped 4, for a deficit of 1.
      5. You flipped 1, for a deficit of 1.
      6. You flipped 2, for a deficit of 2.
      7. You flipped 4, for a deficit of 2.
      8. You flipped 3, for a deficit of 2.
      9. You flipped 1, for a deficit of 1.
      10. You flipped 1, for a loss by 2. Stack 4 was better, for a deficit of 5.
      11. You flipped 2, for a loss by 2.
      12. You flipped 4, for a loss by 2.
      13. You flipped 3, for a loss by 2.
      14. You flipped 4, for a loss by 2.
      Your costliest was move 10. Type undo to 10 to try it again.
      """
  })
}

test "the costliest move can be tried again, and the review follows the new game" with scenarios {
  typed = "1,4,1,1,2,2,3,1,2,4,1,3,2,4,review,undo to 5,hint,3,1,4,2,1,2,4,3,1,4,review,q"
  with_tool(() => {
    expect commentary(transcript("--deal 117", typed)) == """
      The griddle is empty. It's a draw, at 5 each.
      1. You flipped 1, for a deficit of 1. Stack 4 was better, for a level game.
      2. You flipped 4, for a level game.
      3. You flipped 1, for a deficit of 1.
      4. You flipped 1, for a deficit of 1. Stack 3 was better, for a level game.
      5. You flipped 2, for a deficit of 2. Stack 3 was better, for a level game.
      6. You flipped 2, for a deficit of 1.
      7. You flipped 3, for a level game.
      8. You flipped 1, for a level game.
      9. You flipped 2, for a level game.
      10. You flipped 4, for a level game. Stack 3 was better, for a win by 2.
      11. You flipped 1, for a level game.
      12. You flipped 3, for a level game.
      13. You flipped 2, for a level game.
      14. You flipped 4, for a level game.
      Your costliest was move 5. Type undo to 5 to try it again.
      Back to your move 5.
      The head cook would flip stack 3, for a level game.
      The griddle is empty. You win, 9 to 5!
      1. You flipped 1, for a deficit of 1. Stack 4 was better, for a level game.
      2. You flipped 4, for a level game.
      3. You flipped 1, for a deficit of 1.
      4. You flipped 1, for a deficit of 1. Stack 3 was better, for a level game.
      5. You flipped 3, for a level game.
      6. You flipped 1, for a level game.
      7. You flipped 4, for a lead of 2.
      8. You flipped 2, for a win by 2.
      9. You flipped 1, for a win by 4.
      10. You flipped 2, for a win by 4.
      11. You flipped 4, for a win by 4.
      12. You flipped 3, for a win by 4.
      13. You flipped 1, for a win by 4.
      14. You flipped 4, for a win by 4.
      Your costliest was move 1. Type undo to 1 to try it again.
      """
  })
}

test "the board, previews, hints and the computer go by the chosen heats" with scenarios {
  last_turn = """
    The computer flips stack 5, ending on patch 3.
    A piece burns on patch 4, which costs you a point.
    The computer serves 1 piece from patch 3!

      Computer: 1 served - 0 burnt = 1
                       0/0       2/0
                       2/0       2/0
                       0/2       2/0
                       0/2       2/0
             2/0       2/0       2/0
             0/8!      0/8!      0/0
      .--<--[ 8 ]--<--[ 7 ]--<--[ 6 ]--<--[ 5 ]--<--.
      |      ^^^       ^^                   ^       |
      |                                             |
      |                2/0                          |
      |                2/0                 0/2      |
      |                2/0                 3/0      |
      |                2/0                 2/0      |
      |      2/0       2/0                 2/0      |
      |      4/0       2/0                 0/2      |
      |      0/5       0/0                 0/2      |
      '-->--[ 1 ]-->--[ 2 ]-->--[ 3 ]-->--[ 4 ]-->--'
              ^                  ^^        ^^^
      You: 0 served - 1 burnt = -1
      Still cooking: 30
    """
  with_tool(() => {
    output = transcript("--deal 7 --heats 1023", "try 1,1,hint,3")
    (shown, played) = cut_preview(output)
    expect shown.starts_with("\nYou flip stack 1") and played.contains(shown)
    expect played.contains("The head cook would flip stack 1, for a deficit of 1.\n")
    expect played.ends_with("\n{last_turn}\n\nYour move (1, 2, 4):\nYou leave the kitchen.\n")
  })
}

test "with every burner high, the game is quick and smoky" with scenarios {
  typed = "2,4,2,3,2,1,4,3,review"
  with_tool(() => {
    expect commentary(transcript("--deal 12 --level hard --second --heats 3333", typed)) == """
      The griddle is empty. The computer wins, -2 to -4.
      1. You flipped 2, for a level game.
      2. You flipped 4, for a level game. Stack 2 was better, for a lead of 1.
      3. You flipped 2, for a deficit of 1.
      4. You flipped 3, for a deficit of 1.
      5. You flipped 2, for a loss by 2.
      6. You flipped 1, for a loss by 2.
      7. You flipped 4, for a loss by 2.
      8. You flipped 3, for a loss by 2.
      Your costliest was move 2. Type undo to 2 to try it again.
      """
  })
}

test "choosing the deal's own heats changes only the title" with scenarios {
  input = "1\n1\n4\n1\nreview\n"
  with_tool(() => {
    plain = run_command("--deal 99", input: input).stdout
    expect run_command("--deal 99 --heats 2131", input: input).stdout
      == plain.replace("(deal 99, medium)", "(deal 99, medium, heats 2131)")
  })
}

test "undo, redo and review go by the chosen heats" with scenarios {
  typed = "1,2,1,2,2,undo to 3,hint,redo,redo,review"
  with_tool(() => {
    expect commentary(transcript("--deal 31 --level easy --second --heats 0212", typed)) == """
      Back to your move 3.
      The head cook would flip stack 2, for a deficit of 1.
      1. You flipped 1, for a deficit of 2. Stack 2 was better, for a level game.
      2. You flipped 2, for a deficit of 2. Stack 4 was better, for a deficit of 1.
      3. You flipped 1, for a deficit of 2. Stack 2 was better, for a deficit of 1.
      4. You flipped 2, for a deficit of 3. Stack 3 was better, for a deficit of 2.
      Your costliest was move 1. Type undo to 1 to try it again.
      """
  })
}

test "a game with cold patches is played out and reviewed" with scenarios {
  typed = "1,1,1,1,2,1,3,4,3,1,1,1,1,4,2,1,2,2,1,3,4,1,2,review"
  with_tool(() => {
    expect commentary(transcript("--deal 5 --heats 2030", typed)) == """
      The griddle is empty. You win, 6 to 2!
      1. You flipped 1, for a level game.
      2. You flipped 1, for a level game.
      3. You flipped 1, for a lead of 1.
      4. You flipped 1, for a lead of 1. Stack 4 was better, for a lead of 2.
      5. You flipped 2, for a lead of 1.
      6. You flipped 1, for a lead of 2.
      7. You flipped 3, for a lead of 2.
      8. You flipped 4, for a lead of 2.
      9. You flipped 3, for a lead of 2.
      10. You flipped 1, for a lead of 2.
      11. You flipped 1, for a lead of 4.
      12. You flipped 1, for a lead of 3.
      13. You flipped 1, for a lead of 3. Stack 4 was better, for a lead of 4.
      14. You flipped 4, for a lead of 2.
      15. You flipped 2, for a lead of 2.
      16. You flipped 1, for a lead of 6. Stack 2 was better, for a win by 6.
      17. You flipped 2, for a win by 2. Stack 4 was better, for a win by 4.
      18. You flipped 2, for a lead of 5. Stack 1 was better, for a win by 4.
      19. You flipped 1, for a lead of 5.
      20. You flipped 3, for a lead of 5. Stack 4 was better, for a win by 2.
      21. You flipped 4, for a win by 4.
      22. You flipped 1, for a win by 4.
      23. You flipped 2, for a win by 4.
      Your costliest was move 17. Type undo to 17 to try it again.
      """
  })
}
