// What a whole turn has to do, for the claims on `Game.play`. `before` is the griddle as the turn
// began, `from` is the patch that was lifted, and `pieces` are as the turn left them.
part proofs/rules

import ./griddle {
  Griddle, PieceId, Stack, browned_below, copies, dropped_pieces, holds_finished, none_burnt,
  piece_count, sown, steps_behind,
}
import ./piece { Piece }
import ./ring { Patch, patch_count }

pub type Pieces = [Piece; piece_count]

// The lifted pieces have been turned over, and no others. Then each piece at the bottom of a stack
// has browned below, by the heat of its patch, and no other face has changed.
pub spec fn cooked_once(before: Griddle, from: Patch, pieces: Pieces) -> Bool {
  every id: PieceId {
    was = before.pieces[id]
    landed = if before.stacks[from].has(id) { was.flipped() } else { was }
    if any patch: Patch { is_bottom(before, from, patch, id) } {
      every patch: Patch {
        if is_bottom(before, from, patch, id) {
          browned_below(pieces[id], landed, before.heats[patch])
        }
      }
    } else {
      pieces[id] == landed
    }
  }
}

spec fn is_bottom(before: Griddle, from: Patch, patch: Patch, id: PieceId) -> Bool {
  sown(before.stacks, from, patch).first() == id
}

// Where the last of the lifted pieces falls.
pub spec fn last_patch(before: Griddle, from: Patch) -> Patch {
  (from + before.stacks[from].size) % 8
}

// The harvest reaches a patch if there's a finished piece on it, on the patch where the sowing
// ended, and on each one between.
pub spec fn is_reached(before: Griddle, from: Patch, pieces: Pieces, patch: Patch) -> Bool {
  last = last_patch(before, from)
  every other: Patch {
    if steps_behind(last, other) <= steps_behind(last, patch) {
      holds_finished(sown(before.stacks, from, other), pieces)
    }
  }
}

// The stack that the turn leaves on a patch.
pub spec fn left_on(before: Griddle, from: Patch, pieces: Pieces, patch: Patch) -> [PieceId] {
  unburnt = sown(before.stacks, from, patch).filter(id => not pieces[id].is_burnt())
  if is_reached(before, from, pieces, patch) {
    unburnt.filter(id => not pieces[id].is_finished())
  } else {
    unburnt
  }
}

pub spec fn burnt_on(before: Griddle, from: Patch, pieces: Pieces, patch: Patch) -> Int {
  sown(before.stacks, from, patch).count(id => pieces[id].is_burnt())
}

pub spec fn served_from(before: Griddle, from: Patch, pieces: Pieces, patch: Patch) -> Int {
  if not is_reached(before, from, pieces, patch) { return 0 }
  sown(before.stacks, from, patch).count(id => pieces[id].is_finished())
}

// Every turn makes this smaller. With no cold patch, that's because it browns something. Otherwise
// it may only bring pieces nearer to a hot patch, since they can't pass one without dropping a
// piece on it. A level of browning counts for more than all 32 pieces going 7 patches.
pub spec fn turns_left(griddle: Griddle) -> Int {
  browning = browning_left(griddle.pieces)
  if not griddle.heats.has(0) { return browning }
  hot = griddle.heats.find_where(heat => heat > 0) else return 0
  browning * (32 * 7 + 1) + distance_left(griddle.stacks, hot)
}

// How many patches all the pieces could move in total, without any of them landing on `hot`.
spec fn distance_left(stacks: [Stack; patch_count], hot: Patch) -> Int {
  7 * stacks[hot].size
    + 6 * stacks[(hot + 1) % 8].size
    + 5 * stacks[(hot + 2) % 8].size
    + 4 * stacks[(hot + 3) % 8].size
    + 3 * stacks[(hot + 4) % 8].size
    + 2 * stacks[(hot + 5) % 8].size
    + stacks[(hot + 6) % 8].size
}

// How much more all the faces could brown before they're burnt.
spec fn browning_left(pieces: Pieces) -> Int {
  claim 0 <= result <= 640

  range_list(0, piece_count).sum(id => levels_left(pieces[id]))
}

spec fn levels_left(piece: Piece) -> Int { max(10 - piece.front, 0) + max(10 - piece.back, 0) }

pub spec fn burnt_count(pieces: Pieces) -> Int {
  range_list(0, piece_count).sum(id => Int(pieces[id].is_burnt()))
}
