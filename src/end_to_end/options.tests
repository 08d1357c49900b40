// The command line and the title. The tests of --heats are in heats.tests.
import server/scenarios { run_command }
import ../main { whole_game, with_tool }

test "the title names the deal and the level" with scenarios {
  with_tool(() => {
    for level in ["easy", "medium", "hard"] {
      expect run_command("--deal -5 --level {level}").stdout
        .starts_with("Hash Browns on the Move (deal -5, {level})\n")
    }
  })
}

test "a random deal can be played again by its number" with scenarios {
  with_tool(() => {
    first = run_command("--level easy", input: whole_game())
    number = first.stdout.words().get(6) else panic("no title")
    expect run_command("--level easy --deal {number.trim_suffix(",")}", input: whole_game())
      == first
  })
}

test "without --deal, the deal varies" with scenarios {
  with_tool(() => {
    var titles = Set<Text>()
    for _ in 0..5 { titles.add(run_command("").stdout.lines()[0]) }
    expect titles.size > 1
  })
}

test "with --second, the computer moves before the first prompt" with scenarios {
  with_tool(() => {
    expect run_command("--second").stdout.count("The computer flips") == 1
    expect run_command("").stdout.count("The computer flips") == 0
  })
}

// Of the depths from 1 to 14, only 12 opens deal 20 with its third stack, and only 4 opens deal 6
// with its fourth.
test "the level sets how far the computer looks, and is medium unless it's given" with scenarios {
  with_tool(() => {
    for (arguments, stack) in [
      ("--deal 20 --level hard", 7),
      ("--deal 6 --level medium", 8),
      ("--deal 6", 8),
      ("--deal 6 --level easy", 5),
    ] {
      expect run_command("--second {arguments}").stdout
        .contains("The computer flips stack {stack},")
    }
  })
}

test "a wrong option gets only an error, which says what was wrong" with scenarios {
  with_tool(() => {
    for (arguments, name) in [
      ("--level chef", "--level"),
      ("--deal x", "--deal"),
      ("extra", "operands"),
    ] {
      run = run_command(arguments)
      expect run.exit_code == 2 and run.stdout == "" and run.stderr.contains(name)
    }
  })
}
