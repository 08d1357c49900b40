import ./deal { deal }

test "following the hints beats the easy computer" {
  var (session, _) = start(Game.new(deal(7), :human), :easy)
  while session.is_open() {
    advice = session.respond(:hint)[0].trim_prefix("The head cook would flip stack ")
    expect session.respond(parse(advice.trim_suffix(".")))[1].starts_with("You flip")
  }

  expect session.game.lead(:human) > 0
}

// Of the depths from 1 to 14, only 12 opens this deal with stack 3.
test "a hint is the hard computer's choice, at any level" {
  var (session, _) = start(Game.new(deal(20), :human), each(Skill.all))
  expect session.respond(:hint) == ["The head cook would flip stack 3."]
}
