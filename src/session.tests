import random
import ./command { parse }
import ./deal { deal }
import ./moves { play_legal, random_move }

test "following the hints beats the easy computer" {
  var (session, _) = start(Game.new(deal(7), :human), :easy)
  while not session.history.game.is_over() {
    advice = session.respond(:hint)[0].trim_prefix("The head cook would flip stack ")
    expect session.respond(parse(advice.cut(',').0))[1].starts_with("You flip")
  }

  expect session.history.game.lead(:human) > 0
}

// Of the depths from 1 to 14, only 12 opens this deal with stack 3.
test "a hint is the hard computer's choice, at any level" {
  var (session, _) = start(Game.new(deal(20), :human), each(Skill.all))
  expect session.respond(:hint) == ["The head cook would flip stack 3, for a level game."]
}

// What a player who types this would expect to find: their move, if it's one, and then the replies.
fn expected_after(game: Game, command: Command, depth: Int) -> Game {
  var next = copy game
  :lift(from) = command else return next
  if next.refusal(from) is not none { return next }
  _ = next.play(from)
  while not next.is_over() and next.mover == :computer {
    _ = next.play(computer.choose(next, depth))
  }

  next
}

test "the prompt offers just the stacks that can be lifted, and only lifting one plays a turn" (
  seed: Int,
  first: ring.Player,
  is_easy: Bool,
) {
  (skill, depth) = if is_easy { (Skill.easy, 1) } else { (Skill.medium, 4) }
  var (session, _) = start(Game.new(deal(seed), first), skill)
  var rng = random.stream(seed, 1)
  while not session.history.game.is_over() {
    before = copy session.history.game
    stacks = [1, 2, 3, 4].filter(number => before.griddle.stacks[number - 1].size > 0)
    expect session.prompt() == "Your move ({stacks.map(number => "{number}").join(", ")}):"

    patch: Patch = rng.below(8)
    commands: List<Command> = [:lift(patch), :lift(patch), :preview(patch), :board, :help, :unknown]
    command = commands[rng.below(commands.size)]
    _ = session.respond(command)
    expect session.history.game == expected_after(before, command, depth)
  }

  expect session.is_open() and session.prompt() == "The game is over (review, undo or quit):"
}

// Makes a move, and returns what should be said: what it did, the board after it, and any pass.
fn told(edit game: Game, from: Patch) -> List<Text> {
  turn = play_legal(edit game, from)
  var lines: List<Text> = [""]
  lines.append(story.turn_lines(turn))
  lines.push("")
  lines.append(board.draw(game))
  if game.is_over() {
    lines.extend(["", story.aftermath(turn, game) else panic("there's no verdict")])
  } else if from < 4 and game.griddle.stacks[4..].all(stack => stack.is_empty()) {
    lines.extend(["", "The computer has nothing to lift, so you go again."])
  } else if from >= 4 and game.griddle.stacks[..4].all(stack => stack.is_empty()) {
    lines.extend(["", "You have nothing to lift, so the computer goes again."])
  }

  lines
}

fn easy_replies_told(edit game: Game) -> List<Text> {
  var lines = List<Text>()
  while not game.is_over() and game.mover == :computer {
    from = computer.choose(game, 1)
    lines.append(told(edit game, from))
  }

  lines
}

test "every answer in a game tells what happened, and shows the board as it then was" (
  seed: Int,
  first: ring.Player,
) {
  var game = Game.new(deal(seed), first), rng = random.stream(seed, 1)
  var (session, opening) = start(game, :easy)
  dealt = board.draw(game)
  expect opening == dealt + easy_replies_told(edit game)
  while not session.history.game.is_over() {
    expect session.respond(:board) == board.draw(game)

    from: Patch = rng.below(8)
    previewed = session.respond(:preview(from))
    answer = session.respond(:lift(from))
    if from >= 4 {
      expect answer == ["Patch {from + 1} is the computer's. Yours are 1 to 4."]
      expect previewed == answer
    } else if game.griddle.stacks[from].is_empty() {
      expect answer == ["Patch {from + 1} is empty."] and previewed == answer
    } else {
      move = told(edit game, from)
      reminder = "Nothing has moved yet. Type {from + 1} to play it, or board to look again."
      expect previewed.join("\n") == "Here's what would happen:\n{move.join("\n")}\n\n{reminder}"
      expect answer == move + easy_replies_told(edit game)
    }
  }
}

test "the prompt leaves out a patch that's empty" {
  var (session, _) = start(Game.new(deal(7), :human), :medium)
  _ = session.respond(:lift(2))
  expect session.prompt() == "Your move (1, 2, 4):"
}

// A fresh run of a deal, in which the words have been typed, one to a line.
fn session_after(seed: Int, first: ring.Player, skill: Skill, typed: Str) -> Session {
  var (session, _) = start(Game.new(deal(seed), first), skill)
  for word in typed.words() { _ = session.respond(parse(word)) }
  session
}

fn Session.answer(edit self, line: Str) -> Text { @respond(parse(line)).join("\n") }

test "undo takes back your move with its replies, but never the computer's opening move" {
  first = each(ring.Player.all)
  var session = session_after(99, first, :medium, "1 2 4 3")
  for (line, number, kept) in [("undo", 4, "1 2 4"), ("undo to 2", 2, "1"), ("undo", 1, "")] {
    earlier = session_after(99, first, :medium, kept).history.game
    expect session.answer(line) == "Back to your move {number}.\n\n{board.draw(earlier).join("\n")}"
    expect session.history.game == earlier
  }

  expect session.answer("undo") == "You haven't moved yet."
  expect session.answer("undo to 1") == "You haven't made that move."
}

test "undo to takes only the number of a move that stands" {
  var session = session_after(7, :human, :medium, "3 3 5 1 2 undo")  // The second 3 is refused too.
  before = copy session
  word = each("0", "3", "-1", "x", "1.0", "-9223372036854775808", "99999999999999999999")
  expect session.answer("undo to {word}") == "You haven't made that move."
  expect session == before
}

test "playing a move yourself forgets those waiting, even if it's the one that was next" {
  var session = session_after(39, :human, :medium, "1 1 4 undo undo {each(1, 2)}")
  expect session.answer("redo") == "There's nothing to redo."
}

test "nothing else forgets the moves that wait" {
  var session = session_after(7, :human, :medium, "3 1 undo")
  _ = session.answer(each("3", "6", "try 1", "hint", "review", "board", "help", "x", "undo to 2"))
  _ = session.answer("redo")
  expect session == session_after(7, :human, :medium, "3 1")
}

// The model keeps only the stacks' numbers, and runs a new game for every answer that it needs.
test "after any mix of moves, undo and redo, the game is a fresh run of the moves that stand" (
  seed: Int,
  first: ring.Player,
  is_easy: Bool,
) {
  skill: Skill = if is_easy { :easy } else { :medium }
  var session = session_after(seed, first, skill, ""), rng = random.stream(seed, 1)
  var standing = List<Text>(), waiting = List<Text>()
  for _ in 0..40 {
    var fresh = session_after(seed, first, skill, standing.join(" "))
    expect session.history.game == fresh.history.game and session.prompt() == fresh.prompt()

    match rng.below(10) {
      0 | 1 => {
        is_last = rng.below(3) > 0
        number = if is_last { standing.size } else { rng.below(standing.size + 2) }
        answer = session.answer(if is_last { "undo" } else { "undo to {number}" })
        is_made = 1 <= number <= standing.size
        expect answer.starts_with("Back to your move {number}.\n") == is_made
        while is_made and standing.size >= number {
          waiting.insert(0, standing.remove(standing.size - 1))
        }
      }
      2 | 3 if waiting.is_empty() => expect session.answer("redo") == "There's nothing to redo."
      2 | 3 => {
        expect session.answer("redo") == fresh.answer(waiting[0])
        standing.push(waiting.remove(0))
      }
      else => {
        stack = "{1 + rng.below(5)}"
        answer = session.answer(stack)
        expect answer == fresh.answer(stack)
        if answer.starts_with("\nYou flip") {
          standing.push(stack)
          waiting.clear()
        }
      }
    }
  }
}

test "a review has a line for each move that stands, and changes nothing" {
  var session = session_after(99, :human, :medium, "1 1 4 1 undo")
  before = copy session
  expect session.answer("review") == """
    1. You flipped 1, for a deficit of 1. Stack 2 was better, for a level game.
    2. You flipped 1, for a deficit of 2. Stack 2 was better, for a deficit of 1.
    3. You flipped 4, for a deficit of 2.
    Your costliest was move 1. Type undo to 1 to try it again.
    """
  expect session == before

  _ = session.answer("undo to 1")
  expect session.answer("review") == "You haven't moved yet."
}

test "a review agrees with the hint before each move of a random game" {
  seed = each(0..3)
  var session = session_after(seed, each(ring.Player.all), Skill.all[seed], "")
  var rng = random.stream(seed, 1), moves = List<(Text, Text)>()
  while not session.history.game.is_over() {
    from = random_move(session.history.game, edit rng)
    moves.push(
      ("{from + 1}", session.answer("hint").trim_prefix("The head cook would flip stack "))
    )
    _ = session.respond(:lift(from))
  }

  lines = session.respond(:review)
  expect lines.size == moves.size + 1
  for at, (stack, hint) in moves {
    (hinted, some(outlook)) = hint.cut(',') else panic("the hint has no outlook")
    start = "{at + 1}. You flipped {stack},"
    if lines[at] == "{start}{outlook}" { continue }
    expect stack != hinted and lines[at].starts_with(start) and lines[at].count(outlook) == 1
    expect lines[at].ends_with(". Stack {hinted} was better,{outlook}")
  }
}

test "once the game is over there's nothing to flip, until undo resumes it" {
  all_but_last = "1 1 4 1 2 1 4 3 1 2 1 3 2 1 3"
  var session = session_after(99, :human, :medium, "{all_but_last} 4")
  ended = copy session
  for line in ["1", "4", "7", "try 2", "try 8", "hint"] {
    expect session.answer(line) == "There's nothing left to flip."
  }

  expect session.answer("9").starts_with("Type the number of one of your stacks")
  expect session.respond(:board) == board.draw(ended.history.game)
    and session.answer("help") == story.rules
  expect session == ended

  expect session.answer("undo").starts_with("Back to your move 16.")
  expect session.history.game == session_after(99, :human, :medium, all_but_last).history.game
  expect session.prompt() == "Your move (4):"
  expect session.answer("redo").ends_with("The griddle is empty. The computer wins, 2 to 0.")
  expect session == ended

  expect session.answer("quit") == "You leave the kitchen." and not session.is_open()
}
