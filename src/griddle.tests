fn raw_griddle() -> Griddle {
  Griddle.new([1, 2, 3, 1, 1, 2, 3, 1], [Piece {}; piece_count])
}

fn flipped_ids(griddle: Griddle) -> List<Int> {
  List.filled_by(piece_count, id => id).filter(id => griddle.pieces[id].is_flipped)
}

test "sowing turns a stack over, and drops its old top first" {
  var griddle = raw_griddle()
  expect griddle.sow(6) == 2
  expect griddle.stacks[6] == []
  expect griddle.stacks[7] == [28, 29, 30, 31, 27]
  expect griddle.stacks[0] == [0, 1, 2, 3, 26]
  expect griddle.stacks[1] == [4, 5, 6, 7, 25]
  expect griddle.stacks[2] == [8, 9, 10, 11, 24]
  expect griddle.stacks[3] == [12, 13, 14, 15]
  expect flipped_ids(griddle) == [24, 25, 26, 27]
}

test "a tall stack laps the ring, and drops a piece on the patch that it left" {
  var griddle = Griddle {
    ..raw_griddle(),
    stacks: [[], [0, 1, 2, 3, 4, 5, 6, 7, 8], [], [], [], [], [], []],
  }

  expect griddle.sow(1) == 2
  expect griddle.stacks == [[2], [1], [8, 0], [7], [6], [5], [4], [3]]
}
