// The rules, and the reminder after an unknown line.
import server/scenarios
import ../main { transcript, with_tool }
import ../story

test "the rules and the board are shown at the start, and again on request" with scenarios {
  with_tool(() => {
    output = transcript("--deal 7", "help,board")
    expect output.count(story.rules) == 2 and output.count("Still cooking: 32") == 2
    expect output.contains("reaches 10 is burnt") and output.contains("both faces are at 2 or more")
  })
}

test "the rules say which burns the board can't show, at the start and in help" with scenarios {
  paragraph = """
    2/0 is a piece with 2 on its upper face and 0 on its lower one. * marks a
    finished piece, and ! one that will burn this turn if it's left where it is.
    A piece that drops onto an empty patch cooks at once, and can burn with no
    mark. Use try to see every burn that your move would cause.
    """
  with_tool(() => {
    expect transcript("--deal 476", "help").count("\n\n{paragraph}\n\n") == 2
  })
}

test "the help and an unknown line both name the commands for going over moves" with scenarios {
  paragraph = """
    Type 1 to 4 to flip that stack, try 1 to see what that would do, hint for
    advice, board to see the griddle, help for this, or quit.
    Type review to go over your moves, and undo, undo to 3 or redo to revisit them.
    """
  reminder = """
    Type the number of one of your stacks, or try N, hint, board, help or quit.
    To go over your moves, type review, undo, undo to N or redo.
    """
  with_tool(() => {
    output = transcript("--deal 7", "help,undo 3")
    expect output.count("\n\n{paragraph}\n\n") == 2 and output.count(":\n{reminder}\n\n") == 1
  })
}
