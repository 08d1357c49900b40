// What a whole turn has to do, for the claims on `Game.play`. `before` is the griddle as the turn
// began, `from` is the patch that was lifted, and `pieces` are as the turn left them.
import ./griddle { Griddle, PieceId, browned_below, piece_count, sown }
import ./piece { Piece }
import ./ring { Patch }

// The lifted pieces have been turned over, and no others. Then each piece at the bottom of a stack
// has browned below, by the heat of its patch, and no other face has changed.
pub spec fn cooked_once(before: Griddle, from: Patch, pieces: [Piece; piece_count]) -> Bool {
  every id: PieceId {
    was = before.pieces[id]
    landed = if before.stacks[from].has(id) { was.flipped() } else { was }
    if any patch: Patch { is_bottom(before, from, patch, id) } {
      every patch: Patch {
        if is_bottom(before, from, patch, id) {
          browned_below(pieces[id], landed, before.heats[patch])
        }
      }
    } else {
      pieces[id] == landed
    }
  }
}

spec fn is_bottom(before: Griddle, from: Patch, patch: Patch, id: PieceId) -> Bool {
  sown(before.stacks, from, patch).first() == id
}
