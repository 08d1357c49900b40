// What a new run of the game gives for some moves, for the claims on the history.
import ../computer
import ../game { Game, Move }
import ../history { History }
import ../ring { Patch }
import ./best_play { played }

// The game once the computer has played its choice, for as long as it has the move.
pub spec fn after_replies(game: Game, depth: Int) -> Game {
  decreases game.turns_left()

  from = reply(game, depth) else return game
  next = played(game, from)

  // Every move brings the end nearer. The test is only here to show that the recursion ends.
  if next.turns_left() < game.turns_left() { after_replies(next, depth) } else { next }
}

// A recursive spec function can only call the search through an optional result.
fn reply(game: Game, depth: Int) -> Patch? {
  if game.is_over() or game.mover == :human or depth < 1 { return none }
  computer.choose(game, depth)
}

// The game as the human first faced it, which is before the first of the moves that led to `now`.
pub spec fn first_position(moves: [Move], now: Game) -> Game {
  if moves.first() is some(move) { move.before } else { now }
}

// Each move was made in the game that the one before it led to.
pub spec fn lead_on_from(first: Game, moves: [Move], depth: Int) -> Bool {
  every at in 0..moves.size { moves[at].before == reached(first, moves, at, depth) }
}

pub spec fn reached(first: Game, moves: [Move], count: Int, depth: Int) -> Game {
  last = moves.get(count - 1) else return first
  after_replies(played(last.before, last.from), depth)
}

// What a new run gives if the first `count` of these stacks are typed. It uses no stored game.
spec fn fresh_run(opening: Game, moves: [Move], count: Int, depth: Int) -> Game {
  decreases count

  if count <= 0 or count > moves.size { return after_replies(opening, depth) }
  after_replies(played(fresh_run(opening, moves, count - 1, depth), moves[count - 1].from), depth)
}

// After any mix of commands, the game is what a fresh run gives for the moves that stand. So is
// the game that's kept from before each of them, which is what `undo` and `review` use. What this
// requires of `opening` is claimed by `session.start`, and kept by `Session.respond`.
pub proof fn is_a_fresh_run(opening: Game, history: History, count: Int) {
  require first_position(history.standing, history.game)
    == after_replies(opening, history.skill.depth)
  require 0 <= count <= history.standing.size

  claim fresh_run(opening, history.standing, count, history.skill.depth)
    == if count == history.standing.size { history.game } else { history.standing[count].before }

  if count > 0 { is_a_fresh_run(opening, history, count - 1) }
}
