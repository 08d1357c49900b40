// Reads the options and the player's lines, and prints what the session answers.
import cli
import io
import ./command { Command, parse }
import ./computer { Skill }
import ./deal { deal }
import ./game { Game }
import ./heats { Heats }
import ./session
import ./story

// Hash Browns on the Move: a sowing game around a griddle, against the computer.
data Options {
  level: Skill = :medium,  // how far the computer looks ahead
  deal: Int?,              // play this numbered opening instead of a random one
  heats: Heats?,           // heats of 0 to 3 for patches 1 to 4 and 5 to 8, as in 1023 (not 0000)
  second: Bool,            // let the computer move first
}

Options is cli.Cli {
  level as "--level", deal as "--deal N", heats as "--heats NNNN"
}

// Random deals have short numbers, so that they're easy to type again.
const random_deals = 100_000

fn print_lines(lines: [Text]) {
  for line in lines { Console.print(line) }
}

fn main() -> u8 {
  options = cli.read<Options>("hashbrowns") catch e { return cli.report(e) }
  seed = options.deal else Random.below(random_deals)
  game = Game.new(deal(seed, options.heats), if options.second { :computer } else { :human })
  print_lines([story.title(seed, options.level, options.heats), "", story.rules, ""])

  var (kitchen, opening) = session.start(game, options.level)
  print_lines(opening)
  var input = io.stdin()
  while kitchen.is_open() {
    print_lines(["", kitchen.prompt()])
    line = input.read_line() catch e { return io.report(2, "hashbrowns: {e}") }
    command: Command = if line is some(bytes) { parse(bytes.utf8_lossy()) } else { :quit }
    print_lines(kitchen.respond(command))
  }

  0
}
