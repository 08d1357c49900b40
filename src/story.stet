// Every sentence of a game is worded here, and no other module has any. An item in a list of lines
// may itself hold several lines, as the rules do.
import ./board { number }
import ./computer { Candidate, Skill }
import ./game { Game, Outcome, Refusal, Turn }
import ./heats { Heats }
import ./outlook { Outlook, loss, win }
import ./piece { browned_level, burnt_level }
import ./review { Assessment, costliest }
import ./ring { Patch, owner, patch_count }

pub const rules: Text = """
  Patches 1 to 4 are yours, and 5 to 8 are the computer's. On a turn:
    Flip   Lift one of your stacks and turn it over. Its pieces drop, old top
           first, one onto each following patch.
    Cook   The bottom face of every stack browns by one level for each ^
           beneath it. A piece that reaches {burnt_level} is burnt, and is scraped off.
           That costs the owner of the patch a point.
    Serve  A piece is finished once both faces are at {browned_level} or more. If the stack
           where you ended holds any, you serve them for a point each. Then do
           the same one patch back, and so on, until a patch has none.
  A player with nothing to lift passes. When the griddle is empty, the higher
  score wins.

  2/0 is a piece with 2 on its upper face and 0 on its lower one. * marks a
  finished piece, and ! one that will burn this turn if it's left where it is.
  A piece that drops onto an empty patch cooks at once, and can burn with no
  mark. Use try to see every burn that your move would cause.

  Type 1 to 4 to flip that stack, try 1 to see what that would do, hint for
  advice, board to see the griddle, help for this, or quit.
  Type review to go over your moves, and undo, undo to 3 or redo to revisit them.
  """

pub const reminder: Text = """
  Type the number of one of your stacks, or try N, hint, board, help or quit.
  To go over your moves, type review, undo, undo to N or redo.
  """

pub const no_moves: Text = "You haven't moved yet."
pub const no_such_move: Text = "You haven't made that move."
pub const nothing_to_redo: Text = "There's nothing to redo."
pub const nothing_to_flip: Text = "There's nothing left to flip."
pub const farewell: Text = "You leave the kitchen."

pub fn title(seed: Int, skill: Skill, chosen: Heats?) -> Text {
  heats_part = if chosen is some(digits) { ", heats {digits}" } else { "" }
  "Hash Browns on the Move (deal {seed}, {skill.name}{heats_part})"
}

pub fn prompt(game: Game) -> Text {
  if game.is_over() { return "The game is over (review, undo or quit):" }
  var choices = List<Text>()
  for patch in 0..patch_count {
    if game.refusal(patch) is none { choices.push("{number(patch)}") }
  }

  "Your move ({choices.join(", ")}):"
}

pub fn refusal(reason: Refusal, from: Patch) -> Text {
  match reason {
    :not_yours => "Patch {number(from)} is the computer's. Yours are 1 to 4."
    :empty => "Patch {number(from)} is empty."
  }
}

pub fn report(outcomes: [Outcome]) -> List<Text> {
  var lines = List<Text>()
  for outcome in outcomes {
    lines.push("")
    lines.append(turn_lines(outcome.turn))
    lines.push("")
    lines.append(board.draw(outcome.after))
    if aftermath(outcome.turn, outcome.after) is some(line) { lines.extend(["", line]) }
  }

  lines
}

pub fn preview(imagined: Outcome) -> List<Text> {
  stack = number(imagined.turn.from)
  var lines: List<Text> = ["Here's what would happen:"]
  lines.append(report([imagined]))
  lines.extend(["", "Nothing has moved yet. Type {stack} to play it, or board to look again."])
  lines
}

pub fn taken_back(move_number: Int, game: Game) -> List<Text> {
  var lines: List<Text> = ["Back to your move {move_number}.", ""]
  lines.append(board.draw(game))
  lines
}

pub fn turn_lines(turn: Turn) -> List<Text> {
  (flips, serves) = match turn.player {
    :human => ("You flip", "You serve")
    :computer => ("The computer flips", "The computer serves")
  }

  var lines: List<Text> = [
    "{flips} stack {number(turn.from)}, ending on patch {number(turn.last)}.",
  ]
  for patch in turn.burnt {
    loser = if owner(patch) == :human { "you" } else { "the computer" }
    lines.push("A piece burns on patch {number(patch)}, which costs {loser} a point.")
  }

  if not turn.served.is_empty() {
    pieces = turn.served.size.with_noun("piece", "pieces")
    lines.push("{serves} {pieces} from {patch_list(turn.served)}!")
  }

  lines
}

// What to add after a turn, if play doesn't simply go to the other player.
pub fn aftermath(turn: Turn, game: Game) -> Text? {
  if game.is_over() { return "The griddle is empty. {verdict(game)}" }
  if game.mover != turn.player { return none }
  match turn.player {
    :human => "The computer has nothing to lift, so you go again."
    :computer => "You have nothing to lift, so the computer goes again."
  }
}

fn verdict(game: Game) -> Text {
  yours = game.human.score()
  theirs = game.computer.score()
  if yours > theirs { return "You win, {yours} to {theirs}!" }
  if yours < theirs { return "The computer wins, {theirs} to {yours}." }
  "It's a draw, at {yours} each."
}

// Names each patch once. Repeats have to be next to each other.
fn patch_list(patches: [Patch]) -> Text {
  var names = patches.map(patch => "{number(patch)}")
  names.dedup()
  last = names.pop() else panic("there's a patch to name")
  if names.is_empty() { "patch {last}" } else { "patches {names.join(", ")} and {last}" }
}

pub fn hint(best: Candidate) -> Text {
  claim result == "The head cook would flip stack {best.from + 1}, for {phrase(best.outlook)}."

  "The head cook would flip stack {number(best.from)}, for {phrase(best.outlook)}."
}

pub fn review(assessments: [Assessment]) -> List<Text> {
  claim result.size == assessments.size + 1
  claim every at in 0..assessments.size { result[at] == "{at + 1}. {remarks(assessments[at])}" }
  claim if costliest(assessments) is some(at) {
    result[assessments.size]
      == "Your costliest was move {at + 1}. Type undo to {at + 1} to try it again."
  }

  if assessments.is_empty() { return [no_moves] }
  var lines = List.filled_by(assessments.size, at => "{at + 1}. {remarks(assessments[at])}")
  lines.push(match costliest(assessments) {
    some(at) => "Your costliest was move {at + 1}. Type undo to {at + 1} to try it again."
    none => "The head cook couldn't have done better."
  })

  lines
}

fn remarks(assessment: Assessment) -> Text {
  made = "You flipped {number(assessment.made.from)}, for {phrase(assessment.made.outlook)}."
  better = assessment.better else return made
  "{made} Stack {number(better.from)} was better, for {phrase(better.outlook)}."
}

pub fn phrase(outlook: Outlook) -> Text {
  if outlook.ending == win { return "a win by {outlook.lead}" }
  if outlook.ending == loss { return "a loss by {-outlook.lead}" }
  if outlook.lead > 0 { return "a lead of {outlook.lead}" }
  if outlook.lead < 0 { return "a deficit of {-outlook.lead}" }
  "a level game"
}
