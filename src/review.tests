// Each pair has the rank of a move and that of the hint. A win by 2 has a rank of 34.
fn costliest_move(ranks: [(Int, Int)]) -> Int? {
  assessments = ranks.map(((made, hinted)) => Assessment {
    made: Choice { from: 0, outlook: Outlook.of_rank(made) },
    better: if hinted > made { Choice { from: 1, outlook: Outlook.of_rank(hinted) } } else { none },
  })

  costliest(assessments).map(at => at + 1)
}

test "the furthest fall on the scale ahead, level, behind is costliest, whatever the points" {
  expect costliest_move([(1, 9), (-1, 0), (-9, -1)]) == 2
  expect costliest_move([(0, 9), (-1, 1), (-9, 0)]) == 2
}

test "a win is no further ahead than a lead, and a loss no further behind than a deficit" {
  expect costliest_move([(1, 34), (1, 3)]) == 2
  expect costliest_move([(-34, -1), (-3, -1)]) == 2
}

test "among equal falls, the most points given up is costliest, and then the earliest" {
  expect costliest_move([(-1, 0), (0, 2), (-2, 0)]) == 2
}

test "a move with a better stack counts even if it gained points, and no other move does" {
  expect costliest_move([(0, 0), (-34, -5), (0, 0)]) == 2
  expect costliest_move([(-34, -5), (4, 34)]) == 2
  expect costliest_move([(-40, -40), (3, 3)]) is none
}
