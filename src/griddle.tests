fn raw_griddle() -> Griddle {
  Griddle.new([1, 2, 3, 1, 1, 2, 3, 1], [Piece {}; piece_count])
}

fn flipped_ids(griddle: Griddle) -> List<Int> {
  List.filled_by(piece_count, id => id).filter(id => griddle.pieces[id].is_flipped)
}

test "sowing turns a stack over, and drops its old top first" {
  var griddle = raw_griddle()
  expect griddle.sow(6) == 2
  expect griddle.stacks[6] == []
  expect griddle.stacks[7] == [28, 29, 30, 31, 27]
  expect griddle.stacks[0] == [0, 1, 2, 3, 26]
  expect griddle.stacks[1] == [4, 5, 6, 7, 25]
  expect griddle.stacks[2] == [8, 9, 10, 11, 24]
  expect griddle.stacks[3] == [12, 13, 14, 15]
  expect flipped_ids(griddle) == [24, 25, 26, 27]
}

test "a tall stack laps the ring, and drops a piece on the patch that it left" {
  var griddle = Griddle {
    ..raw_griddle(),
    stacks: [[], [0, 1, 2, 3, 4, 5, 6, 7, 8], [], [], [], [], [], []],
  }

  expect griddle.sow(1) == 2
  expect griddle.stacks == [[2], [1], [8, 0], [7], [6], [5], [4], [3]]
}

test "only the face at the very bottom of a stack cooks, by its own patch's heat" {
  var griddle = Griddle { ..raw_griddle(), stacks: [[0, 1], [2], [], [], [], [], [3, 4, 5], []] }
  griddle.pieces[2] = Piece { front: 1, back: 5, is_flipped: true }
  griddle.cook()
  expect griddle.pieces[0] == Piece { back: 1 }
  expect griddle.pieces[2] == Piece { front: 3, back: 5, is_flipped: true }
  expect griddle.pieces[3] == Piece { back: 3 }
  expect griddle.pieces.count(each => each != Piece {}) == 3
}

test "a burnt piece is scraped off, and the one above it comes down as it lay" {
  var griddle = raw_griddle()
  for _ in 0..3 { griddle.cook() }
  expect not griddle.scrape(2)  // It's at 9.

  griddle.cook()
  expect griddle.scrape(2) and not griddle.scrape(2) and not griddle.scrape(1)
  expect griddle.stacks[2] == [9, 10, 11] and griddle.pieces[9] == Piece {}
}

// A griddle where the even pieces are finished, and the odd ones are browned on only one side.
fn half_finished(stacks: [Stack; patch_count]) -> Griddle {
  proved require every id: PieceId { copies(stacks, id) <= 1 }

  var griddle = Griddle { ..raw_griddle(), stacks }
  for id in 0..piece_count { griddle.pieces[id] = Piece { front: 9, back: 2 - id % 2 } }
  griddle
}

test "a harvest runs backward through whole stacks, until one has nothing finished" {
  var griddle = half_finished([[0], [2, 1, 4, 3], [6], [], [], [8], [5], [7, 10]])
  expect griddle.harvest(1) == [1, 1, 0, 7]
  expect griddle.stacks == [[], [1, 3], [6], [], [], [8], [5], [7]]
}

test "nothing is served unless the sowing ends at a finished piece" {
  before = half_finished([[0], [1], [2], [], [], [], [], []])
  var griddle = copy before
  expect griddle.harvest(each(1, 3)) == []
  expect griddle == before
}

test "a harvest can clear the whole ring" {
  var griddle = half_finished([[0], [2], [4], [6], [8], [10], [12], [14]])
  expect griddle.harvest(2) == [2, 1, 0, 7, 6, 5, 4, 3]
  expect griddle.cooking_count() == 0
}
