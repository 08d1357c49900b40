import random
import ./deal { deal }

test "following the hints beats the easy computer" {
  var (session, _) = start(Game.new(deal(7), :human), :easy)
  while session.is_open() {
    advice = session.respond(:hint)[0].trim_prefix("The head cook would flip stack ")
    expect session.respond(parse(advice.trim_suffix(".")))[1].starts_with("You flip")
  }

  expect session.game.lead(:human) > 0
}

// Of the depths from 1 to 14, only 12 opens this deal with stack 3.
test "a hint is the hard computer's choice, at any level" {
  var (session, _) = start(Game.new(deal(20), :human), each(Skill.all))
  expect session.respond(:hint) == ["The head cook would flip stack 3."]
}

// What a player who types this would expect to find: their move, if it's one, and then the replies.
fn expected_after(game: Game, command: Command, depth: Int) -> Game {
  var next = copy game
  :lift(from) = command else return next
  if next.refusal(from) is not none { return next }
  _ = next.play(from)
  while not next.is_over() and next.mover == :computer {
    _ = next.play(computer.choose(next, depth))
  }

  next
}

test "the prompt offers just the stacks that can be lifted, and only lifting one plays a turn" (
  seed: Int,
  first: ring.Player,
  is_easy: Bool,
) {
  (skill, depth) = if is_easy { (Skill.easy, 1) } else { (Skill.medium, 4) }
  var (session, _) = start(Game.new(deal(seed), first), skill)
  var rng = random.stream(seed, 1)
  while session.is_open() {
    before = copy session.game
    stacks = [1, 2, 3, 4].filter(number => before.griddle.stacks[number - 1].size > 0)
    expect session.prompt() == "Your move ({stacks.map(number => "{number}").join(", ")}):"

    patch: Patch = rng.below(8)
    commands: List<Command> = [:lift(patch), :lift(patch), :preview(patch), :board, :help, :unknown]
    command = commands[rng.below(commands.size)]
    _ = session.respond(command)
    expect session.game == expected_after(before, command, depth)
  }

  expect session.game.is_over()
}

test "the prompt leaves out a patch that's empty" {
  var (session, _) = start(Game.new(deal(7), :human), :medium)
  _ = session.respond(:lift(2))
  expect session.prompt() == "Your move (1, 2, 4):"
}

expect parse("q") == :quit and parse("?") == :help and parse(" Board ") == :board
expect parse("Hint") == :hint
