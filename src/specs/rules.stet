// The rules of a turn, for the claims in griddle.stet and game.stet.
part proofs/rules

import ../griddle { Griddle, PieceId, Stack, piece_count }
import ../piece { Piece }
import ../ring { Patch, patch_count }

pub type Pieces = [Piece; piece_count]

// Counting pieces.

pub spec fn copies(stacks: [Stack], id: PieceId) -> Int {
  stacks.sum(stack => stack.count(other => other == id))
}

pub spec fn burnt_count(pieces: Pieces) -> Int {
  range_list(0, piece_count).sum(id => Int(pieces[id].is_burnt()))
}

// Flipping.

// The stack on a patch once the one on `from` has been lifted and sown.
pub spec fn sown(stacks: [Stack; patch_count], from: Patch, patch: Patch) -> [PieceId] {
  lifted = stacks[from]
  (if patch == from { [] } else { stacks[patch] }) + dropped(lifted, from, patch, lifted.size)
}

// Which of the first `count` pieces to fall land on a patch, in order. The nth piece from the top
// of the lifted stack lands n patches further round the ring.
pub spec fn dropped(lifted: [PieceId], from: Patch, patch: Patch, count: Int) -> [PieceId] {
  claim if 1 <= count <= lifted.size and patch == (from + 1) % 8 { result.first() == lifted.last() }

  if count <= 0 or count > lifted.size { return [] }
  earlier = dropped(lifted, from, patch, count - 1)
  if (from + count) % 8 == patch { earlier + [lifted[lifted.size - count]] } else { earlier }
}

pub spec fn same_browning(a: Pieces, b: Pieces) -> Bool {
  every id: PieceId { a[id].front == b[id].front and a[id].back == b[id].back }
}

// Cooking.

pub spec fn none_paler(now: Pieces, before: Pieces) -> Bool {
  every id in 0..piece_count {
    now[id].front >= before[id].front and now[id].back >= before[id].back
  }
}

// The piece lies as it did, and only its lower face has browned, by this many levels.
pub spec fn browned_below(now: Piece, before: Piece, levels: Int) -> Bool {
  now.is_flipped == before.is_flipped
    and now.up() == before.up()
    and now.down() == before.down() + levels
}

pub spec fn touches(stacks: [Stack; patch_count], id: PieceId) -> Bool {
  any patch: Patch { stacks[patch].first() == id }
}

pub spec fn none_burnt(griddle: Griddle) -> Bool {
  every id: PieceId {
    copies(griddle.stacks, id) == 0 or not griddle.pieces[id].is_burnt()
  }
}

pub spec fn only_bottoms_burnt(griddle: Griddle) -> Bool {
  every patch: Patch {
    every height in 1..griddle.stacks[patch].size {
      not griddle.pieces[griddle.stacks[patch][height]].is_burnt()
    }
  }
}

// Serving.

// A harvest reaches a patch if there's a finished piece on it, on `last`, and on each one between.
pub spec fn is_harvested(
  stacks: [Stack; patch_count],
  pieces: Pieces,
  last: Patch,
  patch: Patch,
) -> Bool {
  every other: Patch {
    if steps_behind(last, other) <= steps_behind(last, patch) {
      holds_finished(stacks[other], pieces)
    }
  }
}

pub spec fn steps_behind(last: Patch, patch: Patch) -> Int {
  if patch <= last { last - patch } else { last + 8 - patch }
}

pub spec fn holds_finished(stack: [PieceId], pieces: Pieces) -> Bool {
  stack.count(id => pieces[id].is_finished()) > 0
}

// A whole turn. `before` is the griddle as the turn began, `from` is the patch that was lifted, and
// `pieces` are as the turn left them.

// The lifted pieces have been turned over, and no others. Then each piece at the bottom of a stack
// has browned below, by the heat of its patch, and no other face has changed.
pub spec fn cooked_once(before: Griddle, from: Patch, pieces: Pieces) -> Bool {
  every id: PieceId {
    was = before.pieces[id]
    landed = if before.stacks[from].has(id) { was.flipped() } else { was }
    if any patch: Patch { is_bottom(before, from, patch, id) } {
      every patch: Patch {
        if is_bottom(before, from, patch, id) {
          browned_below(pieces[id], landed, before.heats[patch])
        }
      }
    } else {
      pieces[id] == landed
    }
  }
}

spec fn is_bottom(before: Griddle, from: Patch, patch: Patch, id: PieceId) -> Bool {
  sown(before.stacks, from, patch).first() == id
}

// Where the last of the lifted pieces falls.
pub spec fn last_patch(before: Griddle, from: Patch) -> Patch {
  (from + before.stacks[from].size) % 8
}

// The harvest reaches a patch if there's a finished piece on it, on the patch where the sowing
// ended, and on each one between.
pub spec fn is_reached(before: Griddle, from: Patch, pieces: Pieces, patch: Patch) -> Bool {
  last = last_patch(before, from)
  every other: Patch {
    if steps_behind(last, other) <= steps_behind(last, patch) {
      holds_finished(sown(before.stacks, from, other), pieces)
    }
  }
}

// The stack that the turn leaves on a patch.
pub spec fn left_on(before: Griddle, from: Patch, pieces: Pieces, patch: Patch) -> [PieceId] {
  unburnt = sown(before.stacks, from, patch).filter(id => not pieces[id].is_burnt())
  if is_reached(before, from, pieces, patch) {
    unburnt.filter(id => not pieces[id].is_finished())
  } else {
    unburnt
  }
}

pub spec fn burnt_on(before: Griddle, from: Patch, pieces: Pieces, patch: Patch) -> Int {
  sown(before.stacks, from, patch).count(id => pieces[id].is_burnt())
}

pub spec fn served_from(before: Griddle, from: Patch, pieces: Pieces, patch: Patch) -> Int {
  if not is_reached(before, from, pieces, patch) { return 0 }
  sown(before.stacks, from, patch).count(id => pieces[id].is_finished())
}

// The end of the game.

// Every turn makes this smaller. With no cold patch, that's because it browns something. Otherwise
// it may only bring pieces nearer to a hot patch, since they can't pass one without dropping a
// piece on it. A level of browning counts for more than all 32 pieces going 7 patches.
pub spec fn turns_left(griddle: Griddle) -> Int {
  browning = browning_left(griddle.pieces)
  if not griddle.heats.has(0) { return browning }
  hot = griddle.heats.find_where(heat => heat > 0) else return 0
  browning * (32 * 7 + 1) + distance_left(griddle.stacks, hot)
}

// How many patches all the pieces could move in total, without any of them landing on `hot`.
spec fn distance_left(stacks: [Stack; patch_count], hot: Patch) -> Int {
  7 * stacks[hot].size
    + 6 * stacks[(hot + 1) % 8].size
    + 5 * stacks[(hot + 2) % 8].size
    + 4 * stacks[(hot + 3) % 8].size
    + 3 * stacks[(hot + 4) % 8].size
    + 2 * stacks[(hot + 5) % 8].size
    + stacks[(hot + 6) % 8].size
}

// How much more all the faces could brown before they're burnt.
spec fn browning_left(pieces: Pieces) -> Int {
  claim 0 <= result <= 640

  range_list(0, piece_count).sum(id => levels_left(pieces[id]))
}

spec fn levels_left(piece: Piece) -> Int { max(10 - piece.front, 0) + max(10 - piece.back, 0) }
