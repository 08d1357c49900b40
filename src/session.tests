import ./deal { deal }

test "following the hints beats the easy computer" {
  var (session, _) = start(Game.new(deal(7), :human), :easy)
  while session.is_open() {
    advice = session.respond(:hint)[0].trim_prefix("The head cook would flip stack ")
    expect session.respond(parse(advice.trim_suffix(".")))[1].starts_with("You flip")
  }

  expect session.game.lead(:human) > 0
}
