// Tells what happened, in sentences.
import ./board { number }
import ./game { Game, Turn }
import ./piece { browned_level, burnt_level }
import ./ring { Patch, owner }

pub const rules: Text = """
  Patches 1 to 4 are yours, and 5 to 8 are the computer's. On a turn:
    Flip   Lift one of your stacks and turn it over. Its pieces drop, old top
           first, one onto each following patch.
    Cook   The bottom face of every stack browns by one level for each ^
           beneath it. A piece that reaches {burnt_level} is burnt, and is scraped off.
           That costs the owner of the patch a point.
    Serve  A piece is finished once both faces are at {browned_level} or more. If the stack
           where you ended holds any, you serve them for a point each. Then do
           the same one patch back, and so on, until a patch has none.
  A player with nothing to lift passes. When the griddle is empty, the higher
  score wins.

  2/0 is a piece with 2 on its upper face and 0 on its lower one. * marks a
  finished piece, and ! one that will burn this turn if it's left where it is.
  A piece that drops onto an empty patch cooks at once, and can burn with no
  mark. Use try to see every burn that your move would cause.

  Type 1 to 4 to flip that stack, try 1 to see what that would do, hint for
  advice, board to see the griddle, help for this, or quit.
  Type review to go over your moves, and undo, undo to 3 or redo to revisit them.
  """

pub const no_moves: Text = "You haven't moved yet."

pub fn turn_lines(turn: Turn) -> List<Text> {
  (flips, serves) = match turn.player {
    :human => ("You flip", "You serve")
    :computer => ("The computer flips", "The computer serves")
  }

  var lines: List<Text> = [
    "{flips} stack {number(turn.from)}, ending on patch {number(turn.last)}.",
  ]
  for patch in turn.burnt {
    loser = if owner(patch) == :human { "you" } else { "the computer" }
    lines.push("A piece burns on patch {number(patch)}, which costs {loser} a point.")
  }

  if not turn.served.is_empty() {
    pieces = turn.served.size.with_noun("piece", "pieces")
    lines.push("{serves} {pieces} from {patch_list(turn.served)}!")
  }

  lines
}

// What to add after a turn, if play doesn't simply go to the other player.
pub fn aftermath(turn: Turn, game: Game) -> Text? {
  if game.is_over() { return "The griddle is empty. {verdict(game)}" }
  if game.mover != turn.player { return none }
  match turn.player {
    :human => "The computer has nothing to lift, so you go again."
    :computer => "You have nothing to lift, so the computer goes again."
  }
}

fn verdict(game: Game) -> Text {
  yours = game.human.score()
  theirs = game.computer.score()
  if yours > theirs { return "You win, {yours} to {theirs}!" }
  if yours < theirs { return "The computer wins, {theirs} to {yours}." }
  "It's a draw, at {yours} each."
}

// Names each patch once. Repeats have to be next to each other.
fn patch_list(patches: [Patch]) -> Text {
  var names = patches.map(patch => "{number(patch)}")
  names.dedup()
  last = names.pop() else panic("there's a patch to name")
  if names.is_empty() { "patch {last}" } else { "patches {names.join(", ")} and {last}" }
}

test "a quiet turn takes one line" {
  expect turn_lines(Turn { player: :human, from: 0, last: 4, burnt: [], served: [] })
    == ["You flip stack 1, ending on patch 5."]
}

test "a busy turn says who loses each burnt piece, and where the harvest ran" {
  expect turn_lines(Turn {
    player: :computer,
    from: 5,
    last: 1,
    burnt: [3, 4],
    served: [1, 1, 0, 7],
  })
    == [
      "The computer flips stack 6, ending on patch 2.",
      "A piece burns on patch 4, which costs you a point.",
      "A piece burns on patch 5, which costs the computer a point.",
      "The computer serves 4 pieces from patches 2, 1 and 8!",
    ]
}

test "your harvest is yours, and a burnt piece costs its patch's owner on your turn too" {
  expect turn_lines(Turn { player: :human, from: 1, last: 2, burnt: [0, 7], served: [2] }) == [
    "You flip stack 2, ending on patch 3.",
    "A piece burns on patch 1, which costs you a point.",
    "A piece burns on patch 8, which costs the computer a point.",
    "You serve 1 piece from patch 3!",
  ]
}

expect patch_list([2, 2]) == "patch 3" and patch_list([2, 1]) == "patches 3 and 2"
