// The opening position that a seed stands for.
import random
import ./griddle { Griddle, piece_count, starting_height }
import ./heats { Heats }
import ./piece { Piece, browned_level }

// Both halves of the ring get the same heats and the same pieces, so that neither is luckier.
pub fn deal(seed: Int, chosen: Heats? = none) -> Griddle {
  claim result.cooking_count() == piece_count
  claim result.heats.any(heat => heat > 0)

  // Chosen heats give each patch exactly its digit, on both halves.
  claim if chosen is some(digits) {
    every patch in 0..4 {
      result.heats[patch] == digits.half[patch] and result.heats[patch + 4] == digits.half[patch]
    }
  }

  (dealt, pieces) = draw(seed)
  Griddle.new((chosen else dealt).whole_ring(), pieces)
}

// All that the seed decides. Heats are drawn even if they won't be used, so that a seed always
// gives the same pieces.
fn draw(seed: Int) -> (Heats, [Piece; piece_count]) {
  var rng = random.new(seed)
  dealt = heats.shuffled(edit rng)
  var pieces = [Piece {}; piece_count]
  for id in 0..piece_count / 2 {
    if id % starting_height == 0 { continue }  // Bottom pieces start raw.
    half_done = Piece { front: browned_level, is_flipped: rng.below(2) == 1 }
    pieces[id] = half_done
    pieces[id + piece_count / 2] = half_done
  }

  (dealt, pieces)
}

test "both players get the same raw bottoms, half-done pieces and heats" (seed: Int) {
  dealt = deal(seed)
  expect dealt.heats[..4].sorted() == [1, 1, 2, 3] and dealt.heats[4..] == dealt.heats[..4]
  for patch in 0..4 {
    faces = dealt.stacks[patch].map(id => (dealt.pieces[id].up(), dealt.pieces[id].down()))
    expect faces.size == 4 and faces[0] == (0, 0)
    expect faces[1..].all(pair => pair == (2, 0) or pair == (0, 2))
    expect dealt.stacks[patch].map(id => dealt.pieces[id])
      == dealt.stacks[patch + 4].map(id => dealt.pieces[id])
  }
}

expect deal(1) == deal(1) and deal(1).pieces != deal(2).pieces and deal(1).heats != deal(2).heats
