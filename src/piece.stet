// One hash brown, and how far each of its two faces has browned.

// A face is browned from this level on.
pub const browned_level = 2

// A face is burnt from this level on.
pub const burnt_level = 10

// The levels that a patch adds, each turn, to the face that touches it. A cold patch adds none.
pub type Heat = Int where 0 <= it <= 3

pub type Level = Int where it >= 0

// `front` and `back` name the same two faces however the piece lies. Unflipped, the front is up.
pub data Piece { front: Level = 0, back: Level = 0, is_flipped: Bool = false }

pub fn Piece.up(self) -> Level {
  if @is_flipped { @back } else { @front }
}

pub fn Piece.down(self) -> Level {
  if @is_flipped { @front } else { @back }
}

pub fn Piece.is_burnt(self) -> Bool {
  claim result == (@front >= 10 or @back >= 10)

  max(@front, @back) >= burnt_level
}

pub fn Piece.is_finished(self) -> Bool {
  claim result == (2 <= @front < 10 and 2 <= @back < 10)

  min(@front, @back) >= browned_level and not @is_burnt()
}

pub fn Piece.flipped(self) -> Piece {
  claim result.up() == @down() and result.down() == @up()
  claim result.front == @front and result.back == @back

  Piece { ..self, is_flipped: not @is_flipped }
}

// The piece after a turn on the griddle.
pub fn Piece.cooked(self, heat: Heat) -> Piece {
  require not @is_burnt()

  claim result.down() == @down() + heat and result.up() == @up()
  claim result.is_flipped == @is_flipped

  if @is_flipped {
    Piece { ..self, front: @front + heat }
  } else {
    Piece { ..self, back: @back + heat }
  }
}

test "a piece is finished only once it has been cooked on both sides" {
  one_side = Piece {}.cooked(3).cooked(3)
  expect (one_side.up(), one_side.down()) == (0, 6)
  expect not one_side.is_finished()
  expect not one_side.flipped().cooked(1).is_finished()
  expect one_side.flipped().cooked(2).is_finished()
}

test "one burnt face spoils a piece" {
  nearly_burnt = Piece { front: 2, back: 9 }
  expect nearly_burnt.is_finished() and not nearly_burnt.is_burnt()
  expect nearly_burnt.cooked(1).is_burnt() and not nearly_burnt.cooked(1).is_finished()
  expect nearly_burnt.flipped().cooked(1).is_finished()
}
