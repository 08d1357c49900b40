// What the best move is, by plain minimax, for the claims on the computer's search.
part proofs/best_play

import ../game { Game }
import ../outlook { Outlook, highest, loss, lowest, win }
import ../ring { Patch, Player, patch_count }

spec fn has_won(game: Game, player: Player) -> Bool { game.is_over() and game.lead(player) > 0 }

// A win ranks first, and a loss last. A draw is between them, with the games that are still going.
// Within each of the three, a larger lead ranks higher.
pub proof fn ranks_by_result_then_lead(game: Game, other: Game, player: Player) {
  claim (Outlook.of(game, player) > Outlook.of(other, player))
    == if has_won(game, player) != has_won(other, player) {
      has_won(game, player)
    } else if has_won(game, player.opponent()) != has_won(other, player.opponent()) {
      has_won(other, player.opponent())
    } else {
      game.lead(player) > other.lead(player)
    }
}

// A better outlook comes first, then a longer harvest, and then a lower patch.
pub spec fn is_better(game: Game, depth: Int, move: Patch, other: Patch) -> Bool {
  outlook = best_outlook(played(game, move), game.mover, depth - 1)
  other_outlook = best_outlook(played(game, other), game.mover, depth - 1)
  if outlook != other_outlook { return outlook > other_outlook }
  if harvest_size(game, move) != harvest_size(game, other) {
    return harvest_size(game, move) > harvest_size(game, other)
  }

  move < other
}

pub spec fn harvest_size(game: Game, from: Patch) -> Int {
  played(game, from).tally(game.mover).served - game.tally(game.mover).served
}

// The player's outlook after `depth` more turns of best play, found by trying every line.
pub spec fn best_outlook(game: Game, player: Player, depth: Int) -> Outlook {
  decreases (depth, patch_count + 1)

  if depth <= 0 or game.is_over() { return Outlook.of(game, player) }
  best_below(game, player, depth, patch_count)
}

// The same, if the mover has to lift from a patch below `end`.
pub spec fn best_below(game: Game, player: Player, depth: Int, end: Int) -> Outlook {
  decreases (depth, end)

  if depth <= 0 or end <= 0 or end > patch_count {
    return if game.mover == player { lowest } else { highest }
  }

  earlier = best_below(game, player, depth, end - 1)
  if game.refusal(end - 1) is not none { return earlier }
  outlook = best_outlook(played(game, end - 1), player, depth - 1)
  if game.mover == player { max(earlier, outlook) } else { min(earlier, outlook) }
}

// The player can end the game ahead within this many turns, whatever the other one does.
pub spec fn has_sure_win(game: Game, player: Player, turns: Int) -> Bool {
  decreases turns

  if turns <= 0 or game.is_over() { return has_won(game, player) }
  if game.mover == player {
    any from: Patch {
      game.refusal(from) is none and has_sure_win(played(game, from), player, turns - 1)
    }
  } else {
    every from: Patch {
      if game.refusal(from) is none { has_sure_win(played(game, from), player, turns - 1) }
    }
  }
}

// The game after a move, for claims, which can't call `play` themselves. The lemmas need it to
// always return, which rests on what `sow`, `harvest` and `Piece.cooked` require.
pub fn played(game: Game, from: Patch) -> Game {
  claim never panics
  claim terminates

  var next = copy game
  if next.refusal(from) is none { _ = next.play(from) }
  next
}
