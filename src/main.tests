// Helpers for the tests in end_to_end/, which run the real main on a simulated machine.
import server/scenarios { run_command }

pub fn with_tool(scene: fn()) { scenarios.run(main, autostart: false, scene) }

// Enough lines to finish any game with no cold patch. Such a game is proved to end within 640
// turns, and each round of four lines plays at least one.
pub fn whole_game() -> Text { "1\n2\n3\n4\n".repeat(640) }

// Types the lines, which are separated by commas, and returns all that's printed.
pub fn transcript(arguments: Str, typed: Str) -> Text {
  run = run_command(arguments, input: typed.replace(",", "\n") + "\n")
  expect run.exit_code == 0 and run.stdout.ends_with("\nYou leave the kitchen.\n")
  run.stdout
}

// Every sentence and prompt, without the boards, and with the rules cut short.
pub fn dialogue(output: Str) -> Text {
  output.replace(story.rules, "(the rules)")
    .lines()
    .filter(line => line != "" and not line.starts_with("  "))
    .join("\n")
}

// What's said about hints, reviews and going over moves, without the rules, the boards, the prompts
// or the reports of turns.
pub fn commentary(output: Str) -> Text {
  starts = ["You haven't", "There's", "Back to", "To go", "The head", "Your cost", "The griddle"]
  output.lines()
    .filter(line => line.contains(". You flipped ") or starts.any(start => line.starts_with(start)))
    .join("\n")
}

// What the first preview shows, and all that's printed after it.
pub fn cut_preview(output: Str) -> (Str, Str) {
  (_, some(rest)) = output.cut_text("Here's what would happen:\n") else panic("no preview")
  (shown, some(later)) = rest.cut_text("Nothing has moved yet.") else panic("it doesn't end")
  (shown, later)
}
