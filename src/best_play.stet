// What the best move is, by plain minimax, for the claims on the computer's search.
import ./game { Game }
import ./ring { Patch, Player, patch_count }

// A larger lead is better, then a longer harvest, and then a lower patch.
pub spec fn is_better(game: Game, depth: Int, move: Patch, other: Patch) -> Bool {
  lead = best_lead(played(game, move), game.mover, depth - 1)
  other_lead = best_lead(played(game, other), game.mover, depth - 1)
  if lead != other_lead { return lead > other_lead }
  if harvest_size(game, move) != harvest_size(game, other) {
    return harvest_size(game, move) > harvest_size(game, other)
  }

  move < other
}

pub spec fn harvest_size(game: Game, from: Patch) -> Int {
  played(game, from).tally(game.mover).served - game.tally(game.mover).served
}

// The player's lead after `depth` more turns of best play, found by trying every line.
pub spec fn best_lead(game: Game, player: Player, depth: Int) -> Int {
  claim Int.min_value() <= result <= Int.max_value()
  decreases (depth, patch_count + 1)

  if depth <= 0 or game.is_over() { return game.lead(player) }
  best_below(game, player, depth, patch_count)
}

// The same, if the mover has to lift from a patch below `end`.
pub spec fn best_below(game: Game, player: Player, depth: Int, end: Int) -> Int {
  claim Int.min_value() <= result <= Int.max_value()
  decreases (depth, end)

  if depth <= 0 or end <= 0 or end > patch_count {
    return if game.mover == player { Int.min_value() } else { Int.max_value() }
  }

  earlier = best_below(game, player, depth, end - 1)
  if game.refusal(end - 1) is not none { return earlier }
  lead = best_lead(played(game, end - 1), player, depth - 1)
  if game.mover == player { max(earlier, lead) } else { min(earlier, lead) }
}

// The player can end the game ahead within this many turns, whatever the other one does.
pub spec fn has_sure_win(game: Game, player: Player, turns: Int) -> Bool {
  decreases turns

  if game.is_over() { return game.lead(player) > 0 }
  if turns <= 0 { return false }
  if game.mover == player {
    any from: Patch {
      game.refusal(from) is none and has_sure_win(played(game, from), player, turns - 1)
    }
  } else {
    every from: Patch {
      if game.refusal(from) is none { has_sure_win(played(game, from), player, turns - 1) }
    }
  }
}

// The game after a move, for claims, which can't call `play` themselves.
pub fn played(game: Game, from: Patch) -> Game {
  claim never panics
  claim terminates

  var next = copy game
  if next.refusal(from) is none { _ = next.play(from) }
  next
}

pub proof fn no_move_beats(game: Game, player: Player, depth: Int, from: Patch, end: Int) {
  require depth >= 1 and from < end <= patch_count and game.refusal(from) is none

  spec lead = best_lead(played(game, from), player, depth - 1)
  spec best = best_below(game, player, depth, end)
  claim if game.mover == player { lead <= best } else { lead >= best }

  if from < end - 1 { no_move_beats(game, player, depth, from, end - 1) }
}
