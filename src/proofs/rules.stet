// Why a turn that follows the rules brings the end nearer, and keeps the count of burnt pieces.
part of rules

// Some patch has a piece on it, which isn't burnt yet, and that piece browns.
pub proof fn cooking_uses_some_up(before: Griddle, from: Patch, pieces: Pieces) {
  require cooked_once(before, from, pieces) and none_burnt(before) and before.stacks[from].size > 0

  claim browning_left(pieces) < browning_left(before.pieces)

  prove every id: PieceId { levels_left(pieces[id]) <= levels_left(before.pieces[id]) }

  next: Patch = (from + 1) % 8
  top = before.stacks[from][before.stacks[from].size - 1]
  bottom = before.stacks[next].first() else top

  // The next patch always gets a piece, so its bottom one is the one that's sure to brown.
  prove levels_left(pieces[bottom]) < levels_left(before.pieces[bottom])
  ids = range_list(0, piece_count)
  sum_differs_at(
    ids,
    bottom,
    id => levels_left(pieces[id]) + if id == bottom { 1 } else { 0 },
    id => levels_left(pieces[id]),
  )
}

// A scrape removes as many pieces as the cooking has just burnt.
pub proof fn newly_burnt(before: Griddle, cooked: Griddle, scraped: Griddle) {
  require none_burnt(before)
  require every id: PieceId {
    if copies(cooked.stacks, id) == 0 {
      cooked.pieces[id].is_burnt() == before.pieces[id].is_burnt()
    } else {
      copies(before.stacks, id) > 0
    }
  }

  require every id: PieceId {
    copies(scraped.stacks, id)
      == if cooked.pieces[id].is_burnt() { 0 } else { copies(cooked.stacks, id) }
  }

  claim burnt_count(cooked.pieces) - burnt_count(before.pieces)
    == cooked.cooking_count() - scraped.cooking_count()

  copies_add_up(cooked.stacks)
  copies_add_up(scraped.stacks)
  prove every id: PieceId { copies(cooked.stacks, id) >= 0 }
  prove every id: PieceId {
    Int(cooked.pieces[id].is_burnt()) + copies(scraped.stacks, id)
      == Int(before.pieces[id].is_burnt()) + copies(cooked.stacks, id)
  }

  ids = range_list(0, piece_count)
  sum_same(
    ids,
    id => Int(cooked.pieces[id].is_burnt()) + copies(scraped.stacks, id),
    id => Int(before.pieces[id].is_burnt()) + copies(cooked.stacks, id),
  )
}

// Counting stack by stack gives the same total as counting piece by piece.
proof fn copies_add_up(stacks: [Stack]) {
  claim stacks.sum(stack => stack.size) == range_list(0, piece_count).sum(id => copies(stacks, id))

  ids = range_list(0, piece_count)
  prove every stack in stacks {
    stack.size == ids.sum(id => stack.count(other => other == id))
  } by {
    counts_add_up(stack)
  }

  sum_by_rows_or_columns(
    stacks,
    ids,
    (stack, id) => stack.count(other => other == id),
    stack => stack.size,
    id => copies(stacks, id),
  )
}

proof fn counts_add_up(stack: [PieceId]) {
  claim stack.size == range_list(0, piece_count).sum(id => stack.count(other => other == id))

  if stack.last() is some(top) {
    rest = stack[..stack.size - 1]
    counts_add_up(rest)
    sum_differs_at(
      range_list(0, piece_count),
      top,
      id => stack.count(other => other == id),
      id => rest.count(other => other == id),
    )
  }
}
