// What the computer and the hints choose near the end of a game.
import server/scenarios
import ../main { transcript, with_tool }

// The stacks that the computer flipped, and any hints.
fn choices(output: Str) -> Text {
  var chosen = List<Text>()
  for line in output.lines() {
    if line.strip_prefix("The computer flips stack ") is some(rest) { chosen.push(rest[..1]) }
    if line.strip_prefix("The head cook would flip stack ") is some(rest) {
      chosen.push("hint {rest}")
    }
  }

  chosen.join(" ")
}

test "a sure win comes before a larger lead" with scenarios {
  with_tool(() => {
    expect choices(transcript("--deal 288", "1,4,1,2,3,1,4,2,hint"))
      == "6 6 5 7 6 8 6 7 hint 4, for a win by 2."
    expect choices(transcript("--deal 1543 --level hard --second", "1,3,2,3,1,4"))
      == "5 6 7 6 5 7 7"
  })
}

test "a sure loss comes after any game that's still going" with scenarios {
  with_tool(() => {
    expect choices(transcript("--deal 1576 --level hard", "2,1,3,2,1,3,2,1,3,hint"))
      == "6 8 5 8 6 7 8 hint 2, for a deficit of 2."
    expect choices(transcript("--deal 2540 --level easy", "1,1,1,3,4,2,1,2,3,4,3,2,4"))
      == "5 8 7 5 5 8 7 8 6 5 7 6 7 8"
  })
}

test "hints weigh games that have ended against those that haven't" with scenarios {
  with_tool(() => {
    expect choices(transcript("--deal 406", "1,2,1,1,1,2,hint"))
      == "8 5 7 6 7 8 hint 3, for a win by 2."
    expect choices(transcript("--deal 262", "1,4,3,2,3,hint"))
      == "6 8 7 5 5 hint 2, for a deficit of 8."
    expect choices(transcript("--deal 317", "1,4,3,2,4,1,hint"))
      == "5 5 7 5 6 7 hint 3, for a loss by 4."
    expect choices(transcript("--deal 476", "help,2,1,2,3,4,4,hint"))
      == "5 7 8 5 6 5 hint 3, for a win by 6."
  })
}
