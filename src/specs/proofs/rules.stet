// The lemmas behind the claims on a turn.
part of rules

// A patch gets one of the lifted pieces each time that the sowing comes round to it.
proof fn dropped_pieces(lifted: [PieceId], from: Patch, patch: Patch, count: Int) {
  require 0 <= count <= lifted.size

  claim dropped(lifted, from, patch, count).size == (count + (from - patch + 8) % 8) / 8
  claim every id in dropped(lifted, from, patch, count) { lifted.has(id) }

  if count > 0 { dropped_pieces(lifted, from, patch, count - 1) }
}

// Since no piece is in two places, one that's above the bottom of its stack touches no patch.
pub proof fn only_bottom_touches(griddle: Griddle, patch: Patch, height: Int) {
  require 0 <= height < griddle.stacks[patch].size

  spec id = griddle.stacks[patch][height]
  claim copies(griddle.stacks, id) > 0 and touches(griddle.stacks, id) == (height == 0)
}

// The next patch always gets a piece. If that one is cold, the first hot patch may get one. If it
// doesn't, the lifted pieces have come nearer to it.
pub proof fn brings_the_end_nearer(before: Griddle, from: Patch, after: Griddle) {
  require cooked_once(before, from, after.pieces) and none_burnt(before)
  require before.stacks[from].size > 0 and after.cooking_count() <= piece_count
  require after.heats == before.heats and before.heats.any(heat => heat > 0)
  require every patch: Patch {
    after.stacks[patch].size <= sown(before.stacks, from, patch).size
  }

  claim turns_left(after) < turns_left(before)

  if not before.heats.has(0) {
    cooking_uses_some_up(before, from, after.pieces, (from + 1) % 8)
  } else if before.heats.find_where(heat => heat > 0) is some(hot) {
    distance_is_bounded(after, hot)  // However it has grown, one level of browning outweighs it.
    if sown(before.stacks, from, hot).size > 0 {
      cooking_uses_some_up(before, from, after.pieces, hot)
    } else {
      cooking_gives_none_back(before, from, after.pieces)
      sowing_comes_nearer(before.stacks, from, after.stacks, hot)
    }
  }
}

pub proof fn turns_are_bounded(griddle: Griddle) {
  require griddle.cooking_count() <= piece_count

  claim 0 <= turns_left(griddle) <= if griddle.heats.has(0) { 144_224 } else { 640 }

  if griddle.heats.find_where(heat => heat > 0) is some(hot) { distance_is_bounded(griddle, hot) }
}

proof fn distance_is_bounded(griddle: Griddle, hot: Patch) {
  claim 0 <= distance_left(griddle.stacks, hot) <= 7 * griddle.cooking_count() by { cases hot }
}

proof fn sowing_comes_nearer(
  before: [Stack; patch_count],
  from: Patch,
  after: [Stack; patch_count],
  hot: Patch,
) {
  require before[from].size > 0 and sown(before, from, hot).size == 0
  require every patch: Patch { after[patch].size <= sown(before, from, patch).size }

  claim distance_left(after, hot) < distance_left(before, hot)

  count = before[from].size
  prove every patch: Patch {
    sown(before, from, patch).size
      == (if patch == from { 0 } else { before[patch].size }) + (count + (from - patch + 8) % 8) / 8
  } by {
    dropped_pieces(before[from], from, patch, count)
  }
}

proof fn cooking_gives_none_back(before: Griddle, from: Patch, pieces: Pieces) {
  require cooked_once(before, from, pieces)

  claim browning_left(pieces) <= browning_left(before.pieces)

  prove every id: PieceId { levels_left(pieces[id]) <= levels_left(before.pieces[id]) }
}

// The bottom piece on a hot patch isn't burnt yet, and it browns.
proof fn cooking_uses_some_up(before: Griddle, from: Patch, pieces: Pieces, hot: Patch) {
  require cooked_once(before, from, pieces) and none_burnt(before)
  require before.heats[hot] > 0 and sown(before.stacks, from, hot).size > 0

  claim browning_left(pieces) < browning_left(before.pieces)

  prove every id: PieceId { levels_left(pieces[id]) <= levels_left(before.pieces[id]) }

  dropped_pieces(before.stacks[from], from, hot, before.stacks[from].size)
  bottom = sown(before.stacks, from, hot)[0]
  prove copies(before.stacks, bottom) > 0
  prove levels_left(pieces[bottom]) < levels_left(before.pieces[bottom])
  ids = range_list(0, piece_count)
  sum_differs_at(
    ids,
    bottom,
    id => levels_left(pieces[id]) + if id == bottom { 1 } else { 0 },
    id => levels_left(pieces[id]),
  )
}

// The rules find the harvest in the stacks as they were sown, and the code finds it after scraping.
// They agree, since a burnt piece is never a finished one.
pub proof fn scraping_keeps_the_harvest(
  before: Griddle,
  from: Patch,
  cooked: Griddle,
  scraped: Griddle,
) {
  require every patch: Patch { cooked.stacks[patch] == sown(before.stacks, from, patch) }
  require every patch: Patch {
    scraped.stacks[patch] == cooked.stacks[patch].filter(id => not cooked.pieces[id].is_burnt())
  }

  spec pieces = cooked.pieces
  claim every patch: Patch {
    scraped.stacks[patch].count(id => pieces[id].is_finished())
      == cooked.stacks[patch].count(id => pieces[id].is_finished())
  }

  claim every patch: Patch {
    is_harvested(scraped.stacks, pieces, last_patch(before, from), patch)
      == is_reached(before, from, pieces, patch)
  }
}

// A scrape removes as many pieces as the cooking has just burnt.
pub proof fn newly_burnt(before: Griddle, cooked: Griddle, scraped: Griddle) {
  require none_burnt(before)
  require every id: PieceId {
    if copies(cooked.stacks, id) == 0 {
      cooked.pieces[id].is_burnt() == before.pieces[id].is_burnt()
    } else {
      copies(before.stacks, id) > 0
    }
  }

  require every id: PieceId {
    copies(scraped.stacks, id)
      == if cooked.pieces[id].is_burnt() { 0 } else { copies(cooked.stacks, id) }
  }

  claim burnt_count(cooked.pieces) - burnt_count(before.pieces)
    == cooked.cooking_count() - scraped.cooking_count()

  copies_add_up(cooked.stacks)
  copies_add_up(scraped.stacks)
  prove every id: PieceId { copies(cooked.stacks, id) >= 0 }
  prove every id: PieceId {
    Int(cooked.pieces[id].is_burnt()) + copies(scraped.stacks, id)
      == Int(before.pieces[id].is_burnt()) + copies(cooked.stacks, id)
  }

  ids = range_list(0, piece_count)
  sum_same(
    ids,
    id => Int(cooked.pieces[id].is_burnt()) + copies(scraped.stacks, id),
    id => Int(before.pieces[id].is_burnt()) + copies(cooked.stacks, id),
  )
}

// Counting stack by stack gives the same total as counting piece by piece.
proof fn copies_add_up(stacks: [Stack]) {
  claim stacks.sum(stack => stack.size) == range_list(0, piece_count).sum(id => copies(stacks, id))

  ids = range_list(0, piece_count)
  prove every stack in stacks {
    stack.size == ids.sum(id => stack.count(other => other == id))
  } by {
    counts_add_up(stack)
  }

  sum_by_rows_or_columns(
    stacks,
    ids,
    (stack, id) => stack.count(other => other == id),
    stack => stack.size,
    id => copies(stacks, id),
  )
}

proof fn counts_add_up(stack: [PieceId]) {
  claim stack.size == range_list(0, piece_count).sum(id => stack.count(other => other == id))

  if stack.last() is some(top) {
    rest = stack[..stack.size - 1]
    counts_add_up(rest)
    sum_differs_at(
      range_list(0, piece_count),
      top,
      id => stack.count(other => other == id),
      id => rest.count(other => other == id),
    )
  }
}
