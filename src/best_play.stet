// What the best move is, by plain minimax, for the claims on the computer's search.
import ./game { Game }
import ./outlook { Outlook, highest, loss, lowest, win }
import ./ring { Patch, Player, patch_count }

spec fn has_won(game: Game, player: Player) -> Bool { game.is_over() and game.lead(player) > 0 }

// A win ranks first, and a loss last. A draw is between them, with the games that are still going.
// Within each of the three, a larger lead ranks higher.
pub proof fn ranks_by_result_then_lead(game: Game, other: Game, player: Player) {
  claim (Outlook.of(game, player) > Outlook.of(other, player))
    == if has_won(game, player) != has_won(other, player) {
      has_won(game, player)
    } else if has_won(game, player.opponent()) != has_won(other, player.opponent()) {
      has_won(other, player.opponent())
    } else {
      game.lead(player) > other.lead(player)
    }
}

// A better outlook comes first, then a longer harvest, and then a lower patch.
pub spec fn is_better(game: Game, depth: Int, move: Patch, other: Patch) -> Bool {
  outlook = best_outlook(played(game, move), game.mover, depth - 1)
  other_outlook = best_outlook(played(game, other), game.mover, depth - 1)
  if outlook != other_outlook { return outlook > other_outlook }
  if harvest_size(game, move) != harvest_size(game, other) {
    return harvest_size(game, move) > harvest_size(game, other)
  }

  move < other
}

pub spec fn harvest_size(game: Game, from: Patch) -> Int {
  played(game, from).tally(game.mover).served - game.tally(game.mover).served
}

// The player's outlook after `depth` more turns of best play, found by trying every line.
pub spec fn best_outlook(game: Game, player: Player, depth: Int) -> Outlook {
  decreases (depth, patch_count + 1)

  if depth <= 0 or game.is_over() { return Outlook.of(game, player) }
  best_below(game, player, depth, patch_count)
}

// The same, if the mover has to lift from a patch below `end`.
pub spec fn best_below(game: Game, player: Player, depth: Int, end: Int) -> Outlook {
  decreases (depth, end)

  if depth <= 0 or end <= 0 or end > patch_count {
    return if game.mover == player { lowest } else { highest }
  }

  earlier = best_below(game, player, depth, end - 1)
  if game.refusal(end - 1) is not none { return earlier }
  outlook = best_outlook(played(game, end - 1), player, depth - 1)
  if game.mover == player { max(earlier, outlook) } else { min(earlier, outlook) }
}

// The player can end the game ahead within this many turns, whatever the other one does.
pub spec fn has_sure_win(game: Game, player: Player, turns: Int) -> Bool {
  decreases turns

  if turns <= 0 or game.is_over() { return has_won(game, player) }
  if game.mover == player {
    any from: Patch {
      game.refusal(from) is none and has_sure_win(played(game, from), player, turns - 1)
    }
  } else {
    every from: Patch {
      if game.refusal(from) is none { has_sure_win(played(game, from), player, turns - 1) }
    }
  }
}

// The game after a move, for claims, which can't call `play` themselves. The lemmas below need it
// to always return, which rests on what `sow`, `harvest` and `Piece.cooked` require.
pub fn played(game: Game, from: Patch) -> Game {
  claim never panics
  claim terminates

  var next = copy game
  if next.refusal(from) is none { _ = next.play(from) }
  next
}

pub proof fn no_move_beats(game: Game, player: Player, depth: Int, from: Patch, end: Int) {
  require depth >= 1 and from < end <= patch_count and game.refusal(from) is none

  spec outlook = best_outlook(played(game, from), player, depth - 1)
  spec best = best_below(game, player, depth, end)
  claim if game.mover == player { outlook <= best } else { outlook >= best }

  if from < end - 1 { no_move_beats(game, player, depth, from, end - 1) }
}

proof fn some_move_is_best(game: Game, player: Player, depth: Int, end: Int) {
  require depth >= 1 and 0 <= end <= patch_count

  spec best = best_below(game, player, depth, end)
  claim best == best_below(game, player, depth, 0) or any from in 0..end {
    game.refusal(from) is none and best == best_outlook(played(game, from), player, depth - 1)
  }

  if end > 0 { some_move_is_best(game, player, depth, end - 1) }
}

// Best play ends in a win or a loss just when one side can force it.
proof fn outlook_shows_sure_wins(game: Game, player: Player, depth: Int) {
  spec outlook = best_outlook(game, player, depth)
  claim has_sure_win(game, player, depth) == (outlook.ending == win)
  claim has_sure_win(game, player.opponent(), depth) == (outlook.ending == loss)

  decreases depth

  if depth >= 1 and not game.is_over() {
    some_move_is_best(game, player, depth, patch_count)
    prove every from: Patch {
      if game.refusal(from) is none {
        next = played(game, from)
        next_outlook = best_outlook(next, player, depth - 1)
        has_sure_win(next, player, depth - 1) == (next_outlook.ending == win)
          and has_sure_win(next, player.opponent(), depth - 1) == (next_outlook.ending == loss)
          and if game.mover == player { next_outlook <= outlook } else { next_outlook >= outlook }
      }
    } by {
      outlook_shows_sure_wins(played(game, from), player, depth - 1)
    }
  }
}

// After the best move, each side can force a win just if it could before.
pub proof fn best_move_keeps_sure_wins(game: Game, depth: Int, move: Patch) {
  require depth >= 1 and game.refusal(move) is none
  require every other: Patch {
    if other != move and game.refusal(other) is none { is_better(game, depth, move, other) }
  }

  spec next = played(game, move)
  spec opponent = game.mover.opponent()
  claim has_sure_win(next, game.mover, depth - 1) == has_sure_win(game, game.mover, depth)
  claim has_sure_win(next, opponent, depth - 1) == has_sure_win(game, opponent, depth)

  some_move_is_best(game, game.mover, depth, patch_count)

  // The best move keeps the outlook, and the outlook says who can force a win.
  prove best_outlook(next, game.mover, depth - 1) == best_outlook(game, game.mover, depth)
  outlook_shows_sure_wins(game, game.mover, depth)
  outlook_shows_sure_wins(next, game.mover, depth - 1)
}
