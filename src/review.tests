import ./outlook { Outlook, loss, no_winner, win }

fn lead(points: Int) -> Outlook { Outlook { ending: no_winner, lead: points } }
fn win_by(points: Int) -> Outlook { Outlook { ending: win, lead: points } }
fn loss_by(points: Int) -> Outlook { Outlook { ending: loss, lead: -points } }

// Each pair has the outlook of a move and that of the hint.
fn costliest_move(outlooks: [(Outlook, Outlook)]) -> Int? {
  assessments = outlooks.map(((made, hinted)) => Assessment {
    made: Candidate { from: 0, outlook: made, harvest: 0 },
    better: if hinted > made { Candidate { from: 1, outlook: hinted, harvest: 0 } } else { none },
  })

  costliest(assessments).map(at => at + 1)
}

test "the furthest fall on the scale ahead, level, behind is costliest, whatever the points" {
  expect costliest_move([(lead(1), lead(9)), (lead(-1), lead(0)), (lead(-9), lead(-1))]) == 2
  expect costliest_move([(lead(0), lead(9)), (lead(-1), lead(1)), (lead(-9), lead(0))]) == 2
}

test "a win is no further ahead than a lead, and a loss no further behind than a deficit" {
  expect costliest_move([(lead(1), win_by(2)), (lead(1), lead(3))]) == 2
  expect costliest_move([(loss_by(2), lead(-1)), (lead(-3), lead(-1))]) == 2
}

test "among equal falls, the most points given up is costliest, and then the earliest" {
  expect costliest_move([(lead(-1), lead(0)), (lead(0), lead(2)), (lead(-2), lead(0))]) == 2
}

test "a move with a better stack counts even if it gained points, and no other move does" {
  expect costliest_move([(lead(0), lead(0)), (loss_by(2), lead(-5)), (lead(0), lead(0))]) == 2
  expect costliest_move([(loss_by(2), lead(-5)), (lead(4), win_by(2))]) == 2
  expect costliest_move([(loss_by(8), loss_by(8)), (lead(3), lead(3))]) is none
}
