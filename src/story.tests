import ./outlook { no_winner }

test "a quiet turn takes one line" {
  expect turn_lines(Turn { player: :human, from: 0, last: 4, burnt: [], served: [] })
    == ["You flip stack 1, ending on patch 5."]
}

test "a busy turn says who loses each burnt piece, and where the harvest ran" {
  expect turn_lines(Turn {
    player: :computer,
    from: 5,
    last: 1,
    burnt: [3, 4],
    served: [1, 1, 0, 7],
  })
    == [
      "The computer flips stack 6, ending on patch 2.",
      "A piece burns on patch 4, which costs you a point.",
      "A piece burns on patch 5, which costs the computer a point.",
      "The computer serves 4 pieces from patches 2, 1 and 8!",
    ]
}

test "your harvest is yours, and a burnt piece costs its patch's owner on your turn too" {
  expect turn_lines(Turn { player: :human, from: 1, last: 2, burnt: [0, 7], served: [2] }) == [
    "You flip stack 2, ending on patch 3.",
    "A piece burns on patch 1, which costs you a point.",
    "A piece burns on patch 8, which costs the computer a point.",
    "You serve 1 piece from patch 3!",
  ]
}

expect patch_list([2, 2]) == "patch 3" and patch_list([2, 1]) == "patches 3 and 2"

test "the narrowest win and loss lie just beyond the widest lead and deficit" {
  outlooks = [
    (win, 2),
    (win, 1),
    (no_winner, 32),
    (no_winner, 2),
    (no_winner, 0),
    (no_winner, -2),
    (no_winner, -32),
    (loss, -1),
    (loss, -2),
  ].map(((ending, lead)) => Outlook { ending, lead })
  expect outlooks.sorted().map(phrase) == [
    "a loss by 2",
    "a loss by 1",
    "a deficit of 32",
    "a deficit of 2",
    "a level game",
    "a lead of 2",
    "a lead of 32",
    "a win by 1",
    "a win by 2",
  ]
}
