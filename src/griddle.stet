// The stacks on the griddle, and the things that can happen to them in a turn.
import ./heats { Heats }
import ./piece { Heat, Piece }
import ./ring { Patch, ahead, patch_count, patches_per_player }

pub const starting_height = 4
pub const piece_count = patch_count * starting_height

// An index into a griddle's `pieces`.
pub type PieceId = Int where 0 <= it < piece_count

// From the bottom up.
pub type Stack = List<PieceId>

// Browning is kept apart from position, so that moving a piece can't mix up its history.
pub type Griddle {
  pub readonly heats: [Heat; patch_count],
  pub readonly pieces: [Piece; piece_count],
  pub readonly stacks: [Stack; patch_count],
}
  // No piece is in two places.
  claim every id: PieceId { copies(@stacks, id) <= 1 }

pub spec fn copies(stacks: [Stack], id: PieceId) -> Int {
  stacks.sum(stack => stack.count(other => other == id))
}

// Stacks the pieces in order, from the bottom of the first patch to the top of the last.
pub fn Griddle.new(heats: [Heat; patch_count], pieces: [Piece; piece_count]) -> Griddle {
  claim result.cooking_count() == piece_count
  claim result.heats == heats and result.pieces == pieces

  var stacks: [Stack; patch_count] = [[], [], [], [], [], [], [], []]
  for id in 0..piece_count {
    invariant every other: PieceId {
      copies(stacks, other) == if other < id { 1 } else { 0 }
    }

    invariant stacks.sum(stack => stack.size) == id

    stacks[id / starting_height].push(id)
  }

  Griddle { heats, pieces, stacks }
}

// Gives both halves of the ring the chosen heats.
pub fn Griddle.set_heats(edit self, chosen: Heats) {
  claim every patch in 0..4 {
    @heats[patch] == chosen.half[patch] and @heats[patch + 4] == chosen.half[patch]
  }

  claim @heats.any(heat => heat > 0)
  claim @pieces == old @pieces and @stacks == old @stacks

  for patch in 0..patch_count { @heats[patch] = chosen.half[patch % patches_per_player] }
}

pub fn Griddle.cooking_count(self) -> Int { @stacks.sum(stack => stack.size) }

// Lifts a stack, turns it over and drops a piece on each following patch, so that what was the top
// piece falls first. Returns the patch where the last one fell.
pub fn Griddle.sow(edit self, from: Patch) -> Patch {
  proved require @cooking_count() <= piece_count

  claim @cooking_count() == (old self).cooking_count()
  claim @heats == old @heats
  claim same_browning(@pieces, old @pieces)
  claim every id: PieceId { copies(@stacks, id) == copies(old @stacks, id) }
  claim every patch: Patch { @stacks[patch] == sown(old @stacks, from, patch) }
  claim every id: PieceId {
    @pieces[id].is_flipped == ((old @pieces)[id].is_flipped != (old @stacks)[from].has(id))
  }

  claim result == (from + (old @stacks)[from].size) % 8

  lifted = replace(edit @stacks[from], [])
  var patch = from
  for height, id in reverse lifted {
    invariant @stacks.sum(stack => stack.size) + height == (old @stacks).sum(stack => stack.size)
    invariant every other: PieceId {
      copies(@stacks, other) + lifted[..height].count(each => each == other)
        == copies(old @stacks, other)
    }

    invariant same_browning(@pieces, old @pieces)
    invariant @heats == old @heats
    invariant patch == (from + lifted.size - height) % 8
    invariant every other: Patch {
      @stacks[other]
        == (if other == from { [] } else { (old @stacks)[other] })
          + dropped(lifted, from, other, lifted.size - height)
    }

    invariant every other: PieceId {
      @pieces[other].is_flipped == ((old @pieces)[other].is_flipped != lifted[height..].has(other))
    }

    patch = ahead(patch, 1)
    @pieces[id] = @pieces[id].flipped()
    @stacks[patch].push(id)
  }

  patch
}

// The stack on a patch once the one on `from` has been lifted and sown.
pub spec fn sown(stacks: [Stack; patch_count], from: Patch, patch: Patch) -> [PieceId] {
  lifted = stacks[from]
  (if patch == from { [] } else { stacks[patch] }) + dropped(lifted, from, patch, lifted.size)
}

// Which of the first `count` pieces to fall land on a patch, in order. The nth piece from the top
// of the lifted stack lands n patches further round the ring.
spec fn dropped(lifted: [PieceId], from: Patch, patch: Patch, count: Int) -> [PieceId] {
  claim if 1 <= count <= lifted.size and patch == (from + 1) % 8 { result.first() == lifted.last() }

  if count <= 0 or count > lifted.size { return [] }
  earlier = dropped(lifted, from, patch, count - 1)
  if (from + count) % 8 == patch { earlier + [lifted[lifted.size - count]] } else { earlier }
}

// A patch gets one of the lifted pieces each time that the sowing comes round to it.
pub proof fn dropped_pieces(lifted: [PieceId], from: Patch, patch: Patch, count: Int) {
  require 0 <= count <= lifted.size

  claim dropped(lifted, from, patch, count).size == (count + (from - patch + 8) % 8) / 8
  claim every id in dropped(lifted, from, patch, count) { lifted.has(id) }

  if count > 0 { dropped_pieces(lifted, from, patch, count - 1) }
}

spec fn same_browning(a: [Piece; piece_count], b: [Piece; piece_count]) -> Bool {
  every id: PieceId { a[id].front == b[id].front and a[id].back == b[id].back }
}

// Browns the face that touches each patch.
pub fn Griddle.cook(edit self) {
  proved require none_burnt(self)

  claim never panics
  claim @heats == old @heats and @stacks == old @stacks
  claim every patch: Patch {
    if @stacks[patch].first() is some(id) {
      browned_below(@pieces[id], (old @pieces)[id], @heats[patch])
    }
  }

  claim every id: PieceId { touches(@stacks, id) or @pieces[id] == (old @pieces)[id] }
  claim every id: PieceId { copies(@stacks, id) > 0 or @pieces[id] == (old @pieces)[id] }
  claim only_bottoms_burnt(self)

  for patch in 0..patch_count {
    invariant every other: Patch {
      if @stacks[other].first() is some(id) {
        browned_below(@pieces[id], (old @pieces)[id], if other < patch { @heats[other] } else { 0 })
      }
    }

    bottom = @stacks[patch].first() else continue
    @pieces[bottom] = @pieces[bottom].cooked(@heats[patch])
  }

  prove every patch: Patch {
    every height in 1..@stacks[patch].size {
      copies(@stacks, @stacks[patch][height]) > 0 and not touches(@stacks, @stacks[patch][height])
    }
  } by {
    // A piece that's higher up can't also be at the bottom of a stack, so it hasn't cooked.
    only_bottom_touches(self, patch, height)
  }
}

// The piece lies as it did, and only its lower face has browned, by this many levels.
pub spec fn browned_below(now: Piece, before: Piece, levels: Int) -> Bool {
  now.is_flipped == before.is_flipped
    and now.up() == before.up()
    and now.down() == before.down() + levels
}

spec fn touches(stacks: [Stack; patch_count], id: PieceId) -> Bool {
  any patch: Patch { stacks[patch].first() == id }
}

pub spec fn none_burnt(griddle: Griddle) -> Bool {
  every id: PieceId {
    copies(griddle.stacks, id) == 0 or not griddle.pieces[id].is_burnt()
  }
}

spec fn only_bottoms_burnt(griddle: Griddle) -> Bool {
  every patch: Patch {
    every height in 1..griddle.stacks[patch].size {
      not griddle.pieces[griddle.stacks[patch][height]].is_burnt()
    }
  }
}

// Since no piece is in two places, one that's above the bottom of its stack touches no patch.
proof fn only_bottom_touches(griddle: Griddle, patch: Patch, height: Int) {
  require 0 <= height < griddle.stacks[patch].size

  spec id = griddle.stacks[patch][height]
  claim copies(griddle.stacks, id) > 0 and touches(griddle.stacks, id) == (height == 0)
}

// Removes the burnt pieces, and returns the patch that each one came from.
pub fn Griddle.scrape_all(edit self) -> List<Patch> {
  proved require only_bottoms_burnt(self)

  claim @heats == old @heats and @pieces == old @pieces
  claim @cooking_count() + result.size == (old self).cooking_count()
  claim every id: PieceId {
    copies(@stacks, id) == if @pieces[id].is_burnt() { 0 } else { copies(old @stacks, id) }
  }

  claim every patch: Patch {
    @stacks[patch] == (old @stacks)[patch].filter(id => not @pieces[id].is_burnt())
  }

  claim every patch: Patch {
    result.count_of(patch) == (old @stacks)[patch].count(id => @pieces[id].is_burnt())
  }

  var burnt = List<Patch>()
  for patch in 0..patch_count {
    invariant every id: PieceId {
      @pieces[id].is_burnt() or copies(@stacks, id) == copies(old @stacks, id)
    }

    invariant every other: Patch {
      @stacks[other]
        == if other < patch {
          (old @stacks)[other].filter(id => not @pieces[id].is_burnt())
        } else {
          (old @stacks)[other]
        }
    }

    invariant every other: Patch {
      burnt.count_of(other) == (old @stacks)[other].size - @stacks[other].size
    }

    if @scrape(patch) { burnt.push(patch) }
  }

  burnt
}

// Removes the bottom piece of a stack if it's burnt, and says whether it was.
fn Griddle.scrape(edit self, patch: Patch) -> Bool {
  claim @heats == old @heats and @pieces == old @pieces
  claim @cooking_count() == (old self).cooking_count() - if result { 1 } else { 0 }
  claim every id: PieceId {
    @pieces[id].is_burnt() or copies(@stacks, id) == copies(old @stacks, id)
  }

  claim result == ((old @stacks)[patch].first() is some(id) and @pieces[id].is_burnt())
  claim every other: Patch {
    @stacks[other] == (old @stacks)[other][if result and other == patch { 1 } else { 0 }..]
  }

  bottom = @stacks[patch].first() else return false
  if not @pieces[bottom].is_burnt() { return false }
  _ = @stacks[patch].remove(0)
  true
}

// Serves the finished pieces on the patch where a sowing ended, and then on each patch behind it,
// up to the first that has none. Returns the patch that each one came from.
pub fn Griddle.harvest(edit self, last: Patch) -> List<Patch> {
  proved require @cooking_count() <= piece_count

  claim @heats == old @heats and @pieces == old @pieces
  claim @cooking_count() + result.size == (old self).cooking_count()
  claim every id: PieceId { copies(@stacks, id) <= copies(old @stacks, id) }
  claim every id: PieceId {
    @pieces[id].is_finished() or copies(@stacks, id) == copies(old @stacks, id)
  }

  claim every patch: Patch {
    if is_harvested(old @stacks, @pieces, last, patch) {
      @stacks[patch] == (old @stacks)[patch].filter(id => not @pieces[id].is_finished())
    } else {
      @stacks[patch] == (old @stacks)[patch]
    }
  }

  claim every patch: Patch {
    result.count_of(patch)
      == if is_harvested(old @stacks, @pieces, last, patch) {
        (old @stacks)[patch].count(id => @pieces[id].is_finished())
      } else {
        0
      }
  }

  var served = List<Patch>()
  for steps in 0..patch_count {
    invariant @heats == old @heats and @pieces == old @pieces
    invariant @cooking_count() + served.size == (old self).cooking_count()
    invariant every id: PieceId { copies(@stacks, id) <= copies(old @stacks, id) }
    invariant every id: PieceId {
      @pieces[id].is_finished() or copies(@stacks, id) == copies(old @stacks, id)
    }

    invariant every other: Patch {
      if steps_behind(last, other) < steps {
        holds_finished((old @stacks)[other], @pieces)
          and @stacks[other] == (old @stacks)[other].filter(id => not @pieces[id].is_finished())
      } else {
        @stacks[other] == (old @stacks)[other]
      }
    }

    invariant every other: Patch {
      served.count_of(other) == (old @stacks)[other].size - @stacks[other].size
    }

    patch = ahead(last, -steps)
    prove steps_behind(last, patch) == steps
    prove every other: Patch { (steps_behind(last, other) == steps) == (other == patch) }
    unfinished = @stacks[patch].filter(id => not @pieces[id].is_finished())
    finished_count = @stacks[patch].size - unfinished.size
    if finished_count == 0 { break }
    @stacks[patch] = unfinished
    served.grow_by(finished_count, patch)
  }

  served
}

// A harvest reaches a patch if there's a finished piece on it, on `last`, and on each one between.
pub spec fn is_harvested(
  stacks: [Stack; patch_count],
  pieces: [Piece; piece_count],
  last: Patch,
  patch: Patch,
) -> Bool {
  every other: Patch {
    if steps_behind(last, other) <= steps_behind(last, patch) {
      holds_finished(stacks[other], pieces)
    }
  }
}

pub spec fn steps_behind(last: Patch, patch: Patch) -> Int {
  if patch <= last { last - patch } else { last + 8 - patch }
}

pub spec fn holds_finished(stack: [PieceId], pieces: [Piece; piece_count]) -> Bool {
  stack.count(id => pieces[id].is_finished()) > 0
}
