// Moves, previews and the verdict.
import server/scenarios { becomes_true, run_command, start_command }
import ../main { cut_preview, transcript, whole_game, with_tool }

test "it answers each line as it arrives, and ends when the input does" with scenarios {
  with_tool(() => {
    process = start_command("--deal 7")
    expect becomes_true(1s, () => process.stdout().ends_with("Your move (1, 2, 3, 4):\n"))
    process.type_text("1\n")
    expect becomes_true(1s, () => process.stdout().contains("The computer flips stack 6"))
    process.close_input()
    expect process.wait_for_exit(1s) == 0
    expect process.stdout().ends_with("You leave the kitchen.\n")
  })
}

test "a line that isn't a move is explained, and costs no turn" with scenarios {
  with_tool(() => {
    output = transcript("--deal 7", "5,,pancake,3\r,3,quit,4")
    expect output.contains("Patch 5 is the computer's. Yours are 1 to 4.\n")
    expect output.count("Type the number of one of your stacks") == 2
    expect output.contains("Patch 3 is empty.\n")
    expect output.count("You flip") == 1 and output.count("The computer flips") == 1
  })
}

test "a preview shows just what the move then does" with scenarios {
  with_tool(() => {
    output = transcript("--deal 7", "try 5,try 2,2")
    expect output.contains("Patch 5 is the computer's.")
    (shown, played) = cut_preview(output)
    expect shown.starts_with("\nYou flip stack 2") and played.contains(shown)
  })
}

// The last number on the last line that begins with the name.
fn final_score(output: Str, name: Str) -> Int {
  line = output.lines().last_where(each => each.starts_with("  {name}: ")) else panic("no score")
  (line.cut_last(' ').1 else "").to_int() else panic("no number")
}

test "a game ends with the verdict that its scores call for" with scenarios {
  with_tool(() => {
    var kinds_seen = Set<Int>(), passes = ""
    for seed in 0..40 {
      run = run_command("--level easy --deal {seed}", input: whole_game())
      yours = final_score(run.stdout, "You")
      theirs = final_score(run.stdout, "Computer")
      verdict = match (yours - theirs).sign() {
        1 => "You win, {yours} to {theirs}!"
        0 => "It's a draw, at {yours} each."
        else => "The computer wins, {theirs} to {yours}."
      }

      expect run.exit_code == 0
      prompt = "\nThe game is over (review, undo or quit):\n"
      (game, some(rest)) = run.stdout.cut_text(prompt) else panic("it didn't stay open")
      expect game.ends_with("Still cooking: 0\n\nThe griddle is empty. {verdict}\n")
      expect rest.replace("There's nothing left to flip.\n{prompt}", "")
        == "You leave the kitchen.\n"
      kinds_seen.add((yours - theirs).sign())
      passes += run.stdout.lines().filter(line => line.contains("nothing to lift")).join("\n")
    }

    expect kinds_seen.size == 3
    expect passes.contains("so you go again") and passes.contains("so the computer goes again")
  })
}
