// The stacks on the griddle, and the things that can happen to them in a turn. The terms in their
// claims are defined in specs/rules.stet.
import ./piece { Heat, Piece }
import ./ring { Patch, ahead, patch_count }
import ./specs/rules {
  browned_below, copies, dropped, holds_finished, is_harvested, none_burnt, only_bottom_touches,
  only_bottoms_burnt, same_browning, sown, steps_behind, touches,
}

pub const starting_height = 4
pub const piece_count = patch_count * starting_height

// An index into a griddle's `pieces`.
pub type PieceId = Int where 0 <= it < piece_count

// From the bottom up.
pub type Stack = List<PieceId>

// Browning is kept apart from position, so that moving a piece can't mix up its history.
pub type Griddle {
  pub readonly heats: [Heat; patch_count],
  pub readonly pieces: [Piece; piece_count],
  pub readonly stacks: [Stack; patch_count],
}
  // No piece is in two places.
  claim every id: PieceId { copies(@stacks, id) <= 1 }

// Stacks the pieces in order, from the bottom of the first patch to the top of the last.
pub fn Griddle.new(heats: [Heat; patch_count], pieces: [Piece; piece_count]) -> Griddle {
  claim result.cooking_count() == piece_count
  claim result.heats == heats and result.pieces == pieces
  claim every patch: Patch { result.stacks[patch] == range_list(4 * patch, 4 * patch + 4) }

  var stacks: [Stack; patch_count] = [[], [], [], [], [], [], [], []]
  for id in 0..piece_count {
    invariant every other: PieceId {
      copies(stacks, other) == if other < id { 1 } else { 0 }
    }

    invariant every patch: Patch {
      stacks[patch] == range_list(4 * patch, id.clamp(4 * patch, 4 * patch + 4))
    }

    stacks[id / starting_height].push(id)
  }

  Griddle { heats, pieces, stacks }
}

pub fn Griddle.cooking_count(self) -> Int { @stacks.sum(stack => stack.size) }

// Lifts a stack, turns it over and drops a piece on each following patch, so that what was the top
// piece falls first. Returns the patch where the last one fell.
pub fn Griddle.sow(edit self, from: Patch) -> Patch {
  proved require @cooking_count() <= piece_count

  claim @cooking_count() == (old self).cooking_count()
  claim @heats == old @heats
  claim same_browning(@pieces, old @pieces)
  claim every id: PieceId { copies(@stacks, id) == copies(old @stacks, id) }
  claim every patch: Patch { @stacks[patch] == sown(old @stacks, from, patch) }
  claim every id: PieceId {
    @pieces[id].is_flipped == ((old @pieces)[id].is_flipped != (old @stacks)[from].has(id))
  }

  claim result == (from + (old @stacks)[from].size) % 8

  lifted = replace(edit @stacks[from], [])
  var patch = from
  for height, id in reverse lifted {
    invariant @stacks.sum(stack => stack.size) + height == (old @stacks).sum(stack => stack.size)
    invariant every other: PieceId {
      copies(@stacks, other) + lifted[..height].count(each => each == other)
        == copies(old @stacks, other)
    }

    invariant same_browning(@pieces, old @pieces)
    invariant @heats == old @heats
    invariant patch == (from + lifted.size - height) % 8
    invariant every other: Patch {
      @stacks[other]
        == (if other == from { [] } else { (old @stacks)[other] })
          + dropped(lifted, from, other, lifted.size - height)
    }

    invariant every other: PieceId {
      @pieces[other].is_flipped == ((old @pieces)[other].is_flipped != lifted[height..].has(other))
    }

    patch = ahead(patch, 1)
    @pieces[id] = @pieces[id].flipped()
    @stacks[patch].push(id)
  }

  patch
}

// Browns the face that touches each patch.
pub fn Griddle.cook(edit self) {
  proved require none_burnt(self)

  claim never panics
  claim @heats == old @heats and @stacks == old @stacks
  claim every patch: Patch {
    if @stacks[patch].first() is some(id) {
      browned_below(@pieces[id], (old @pieces)[id], @heats[patch])
    }
  }

  claim every id: PieceId { touches(@stacks, id) or @pieces[id] == (old @pieces)[id] }
  claim every id: PieceId { copies(@stacks, id) > 0 or @pieces[id] == (old @pieces)[id] }
  claim only_bottoms_burnt(self)

  for patch in 0..patch_count {
    invariant every other: Patch {
      if @stacks[other].first() is some(id) {
        browned_below(@pieces[id], (old @pieces)[id], if other < patch { @heats[other] } else { 0 })
      }
    }

    bottom = @stacks[patch].first() else continue
    @pieces[bottom] = @pieces[bottom].cooked(@heats[patch])
  }

  prove every patch: Patch {
    every height in 1..@stacks[patch].size {
      copies(@stacks, @stacks[patch][height]) > 0 and not touches(@stacks, @stacks[patch][height])
    }
  } by {
    // A piece that's higher up can't also be at the bottom of a stack, so it hasn't cooked.
    only_bottom_touches(self, patch, height)
  }
}

// Removes the burnt pieces, and returns the patch that each one came from.
pub fn Griddle.scrape_all(edit self) -> List<Patch> {
  proved require only_bottoms_burnt(self)

  claim @heats == old @heats and @pieces == old @pieces
  claim @cooking_count() + result.size == (old self).cooking_count()
  claim every id: PieceId {
    copies(@stacks, id) == if @pieces[id].is_burnt() { 0 } else { copies(old @stacks, id) }
  }

  claim every patch: Patch {
    @stacks[patch] == (old @stacks)[patch].filter(id => not @pieces[id].is_burnt())
  }

  claim every patch: Patch {
    result.count_of(patch) == (old @stacks)[patch].count(id => @pieces[id].is_burnt())
  }

  var burnt = List<Patch>()
  for patch in 0..patch_count {
    invariant every id: PieceId {
      @pieces[id].is_burnt() or copies(@stacks, id) == copies(old @stacks, id)
    }

    invariant every other: Patch {
      @stacks[other]
        == if other < patch {
          (old @stacks)[other].filter(id => not @pieces[id].is_burnt())
        } else {
          (old @stacks)[other]
        }
    }

    invariant every other: Patch {
      burnt.count_of(other) == (old @stacks)[other].size - @stacks[other].size
    }

    if @scrape(patch) { burnt.push(patch) }
  }

  burnt
}

// Removes the bottom piece of a stack if it's burnt, and says whether it was.
fn Griddle.scrape(edit self, patch: Patch) -> Bool {
  claim @heats == old @heats and @pieces == old @pieces
  claim @cooking_count() == (old self).cooking_count() - if result { 1 } else { 0 }
  claim every id: PieceId {
    @pieces[id].is_burnt() or copies(@stacks, id) == copies(old @stacks, id)
  }

  claim result == ((old @stacks)[patch].first() is some(id) and @pieces[id].is_burnt())
  claim every other: Patch {
    @stacks[other] == (old @stacks)[other][if result and other == patch { 1 } else { 0 }..]
  }

  bottom = @stacks[patch].first() else return false
  if not @pieces[bottom].is_burnt() { return false }
  _ = @stacks[patch].remove(0)
  true
}

// Serves the finished pieces on the patch where a sowing ended, and then on each patch behind it,
// up to the first that has none. Returns the patch that each one came from.
pub fn Griddle.harvest(edit self, last: Patch) -> List<Patch> {
  proved require @cooking_count() <= piece_count

  claim @heats == old @heats and @pieces == old @pieces
  claim @cooking_count() + result.size == (old self).cooking_count()
  claim every id: PieceId { copies(@stacks, id) <= copies(old @stacks, id) }
  claim every id: PieceId {
    @pieces[id].is_finished() or copies(@stacks, id) == copies(old @stacks, id)
  }

  claim every patch: Patch {
    if is_harvested(old @stacks, @pieces, last, patch) {
      @stacks[patch] == (old @stacks)[patch].filter(id => not @pieces[id].is_finished())
    } else {
      @stacks[patch] == (old @stacks)[patch]
    }
  }

  claim every patch: Patch {
    result.count_of(patch)
      == if is_harvested(old @stacks, @pieces, last, patch) {
        (old @stacks)[patch].count(id => @pieces[id].is_finished())
      } else {
        0
      }
  }

  var served = List<Patch>()
  for steps in 0..patch_count {
    invariant @heats == old @heats and @pieces == old @pieces
    invariant @cooking_count() + served.size == (old self).cooking_count()
    invariant every id: PieceId { copies(@stacks, id) <= copies(old @stacks, id) }
    invariant every id: PieceId {
      @pieces[id].is_finished() or copies(@stacks, id) == copies(old @stacks, id)
    }

    invariant every other: Patch {
      if steps_behind(last, other) < steps {
        holds_finished((old @stacks)[other], @pieces)
          and @stacks[other] == (old @stacks)[other].filter(id => not @pieces[id].is_finished())
      } else {
        @stacks[other] == (old @stacks)[other]
      }
    }

    invariant every other: Patch {
      served.count_of(other) == (old @stacks)[other].size - @stacks[other].size
    }

    patch = ahead(last, -steps)
    prove steps_behind(last, patch) == steps
    prove every other: Patch { (steps_behind(last, other) == steps) == (other == patch) }

    // Testing first saves building a list on the many turns that serve nothing.
    if @stacks[patch].count(id => @pieces[id].is_finished()) == 0 { break }
    unfinished = @stacks[patch].filter(id => not @pieces[id].is_finished())
    finished_count = @stacks[patch].size - unfinished.size
    @stacks[patch] = unfinished
    served.grow_by(finished_count, patch)
  }

  served
}
