// What each command has to do to the history, for the claim on `Session.respond`.
import ../command { Command }
import ../game { Move }
import ../history { History }
import ./best_play { played }
import ./fresh_run { after_replies }

pub spec fn is_obeyed(command: Command, before: History, after: History) -> Bool {
  match command {
    // Naming one of your own stacks plays it, and the moves that were waiting are forgotten.
    :lift(from) if from < 4 and before.game.griddle.stacks[from].size > 0 =>
      is_played(Move { before: before.game, from }, before, after) and after.waiting == []

    // `redo` plays the earliest that waits, as if it had been typed, and the rest still wait.
    :redo if before.waiting.first() is some(move) =>
      is_played(move, before, after) and after.waiting == before.waiting[1..]

    :undo if before.standing.size > 0 => is_taken_back(before.standing.size, before, after)
    :undo_to(some(number)) if 1 <= number <= before.standing.size =>
      is_taken_back(number, before, after)

    // Nothing else changes the game, or which moves stand and wait.
    else => identical(after, before)
  }
}

// The move is legal, and only the computer's replies follow it. It brings the end nearer, and
// stands.
spec fn is_played(move: Move, before: History, after: History) -> Bool {
  before.game.refusal(move.from) is none
    and after.game == after_replies(played(before.game, move.from), before.skill.depth)
    and after.game.turns_left() < before.game.turns_left()
    and after.standing == before.standing + [move]
}

// The game is as it was before the move with this number. Those taken back wait in their order.
spec fn is_taken_back(number: Int, before: History, after: History) -> Bool {
  move = before.standing.get(number - 1) else return false
  after.game == move.before
    and after.standing == before.standing[..number - 1]
    and after.waiting == before.standing[number - 1..] + before.waiting
}
