// The lemmas behind the claims on the computer's search.
part of best_play

pub proof fn no_move_beats(game: Game, player: Player, depth: Int, from: Patch, end: Int) {
  require depth >= 1 and from < end <= patch_count and game.refusal(from) is none

  spec outlook = best_outlook(played(game, from), player, depth - 1)
  spec best = best_below(game, player, depth, end)
  claim if game.mover == player { outlook <= best } else { outlook >= best }

  if from < end - 1 { no_move_beats(game, player, depth, from, end - 1) }
}

proof fn some_move_is_best(game: Game, player: Player, depth: Int, end: Int) {
  require depth >= 1 and 0 <= end <= patch_count

  spec best = best_below(game, player, depth, end)
  claim best == best_below(game, player, depth, 0) or any from in 0..end {
    game.refusal(from) is none and best == best_outlook(played(game, from), player, depth - 1)
  }

  if end > 0 { some_move_is_best(game, player, depth, end - 1) }
}

// Best play ends in a win or a loss just when one side can force it.
proof fn outlook_shows_sure_wins(game: Game, player: Player, depth: Int) {
  spec outlook = best_outlook(game, player, depth)
  claim has_sure_win(game, player, depth) == (outlook.ending == win)
  claim has_sure_win(game, player.opponent(), depth) == (outlook.ending == loss)

  decreases depth

  if depth >= 1 and not game.is_over() {
    some_move_is_best(game, player, depth, patch_count)
    prove every from: Patch {
      if game.refusal(from) is none {
        next = played(game, from)
        next_outlook = best_outlook(next, player, depth - 1)
        has_sure_win(next, player, depth - 1) == (next_outlook.ending == win)
          and has_sure_win(next, player.opponent(), depth - 1) == (next_outlook.ending == loss)
          and if game.mover == player { next_outlook <= outlook } else { next_outlook >= outlook }
      }
    } by {
      outlook_shows_sure_wins(played(game, from), player, depth - 1)
    }
  }
}

// After the best move, each side can force a win just if it could before.
pub proof fn best_move_keeps_sure_wins(game: Game, depth: Int, move: Patch) {
  require depth >= 1 and game.refusal(move) is none
  require every other: Patch {
    if other != move and game.refusal(other) is none { is_better(game, depth, move, other) }
  }

  spec next = played(game, move)
  spec opponent = game.mover.opponent()
  claim has_sure_win(next, game.mover, depth - 1) == has_sure_win(game, game.mover, depth)
  claim has_sure_win(next, opponent, depth - 1) == has_sure_win(game, opponent, depth)

  some_move_is_best(game, game.mover, depth, patch_count)

  // The best move keeps the outlook, and the outlook says who can force a win.
  prove best_outlook(next, game.mover, depth - 1) == best_outlook(game, game.mover, depth)
  outlook_shows_sure_wins(game, game.mover, depth)
  outlook_shows_sure_wins(next, game.mover, depth - 1)
}
