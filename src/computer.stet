// Chooses a move by looking ahead. It plays to win, and then for the lead in points, so it both
// hunts for harvests and steers pieces to burn on the other half.
import ./game { Game, Outcome }
import ./outlook { Outlook, highest, lowest }
import ./ring { Patch, Player, patch_count }
import ./specs/best_play {
  best_below, best_move_keeps_sure_wins, best_outlook, harvest_size, has_sure_win, is_better,
  no_move_beats, played,
}
import ./specs/fresh_run { after_replies }

// `depth` is how many turns it looks at, counting its own move and the opponent's.
pub table Skill | depth: Int {
  easy          | 1
  medium        | 4
  hard          | 12
}

// Plays for the computer until it's the human's turn or the game is over.
pub fn take_turns(edit game: Game, skill: Skill) -> List<Outcome> {
  claim game.is_over() or game.mover == :human
  claim game == after_replies(old game, skill.depth)

  // The computer never scores for the human, or puts off the end.
  claim game.human.served == (old game).human.served
  claim game.turns_left() <= (old game).turns_left()

  var outcomes = List<Outcome>()
  while not game.is_over() and game.mover == :computer {
    invariant after_replies(game, skill.depth) == after_replies(old game, skill.depth)
    decreases game.turns_left()

    from = choose(game, skill.depth)
    turn = game.play(from)
    outcomes.push(Outcome { turn, after: game })
  }

  outcomes
}

// The mover's best move. Of those that are equally good, it takes the longest harvest now.
pub fn choose(game: Game, depth: Int) -> Patch {
  require not game.is_over() and depth >= 1

  claim never panics except ["deep recursion"]
  claim game.refusal(result) is none
  claim every other: Patch {
    if other != result and game.refusal(other) is none { is_better(game, depth, result, other) }
  }

  // It never passes up a sure win.
  claim if has_sure_win(game, game.mover, depth) {
    has_sure_win(played(game, result), game.mover, depth - 1)
  }

  // It chooses a sure loss only if every move is one.
  claim if has_sure_win(played(game, result), game.mover.opponent(), depth - 1) {
    has_sure_win(game, game.mover.opponent(), depth)
  }

  from = best_candidate(game, depth).from
  proof best_move_keeps_sure_wins(game, depth, from)
  from
}

// A hint is the hard computer's choice, at any level.
pub const hint_depth = Skill.hard.depth

// The stack and the outlook that a hint gives. A review asks for them here too.
pub fn hint(game: Game) -> Candidate {
  require not game.is_over()

  claim result.from == choose(game, 12)
  claim result.outlook == best_outlook(played(game, result.from), game.mover, 11)

  best_candidate(game, hint_depth)
}

// A move, the mover's outlook where best play stops after it, and how many pieces it serves.
pub data Candidate { from: Patch, outlook: Outlook, harvest: Int }

fn Candidate.beats(self, other: Candidate) -> Bool {
  (@outlook, @harvest) > (other.outlook, other.harvest)
}

pub fn candidate(game: Game, from: Patch, depth: Int) -> Candidate {
  proved require game.refusal(from) is none and depth >= 1

  claim result.from == from and result.harvest == harvest_size(game, from)
  claim result.outlook == best_outlook(played(game, from), game.mover, depth - 1)

  var next = copy game
  turn = next.play(from)
  outlook = search(next, game.mover, depth - 1, lowest, highest)
  Candidate { from, outlook, harvest: turn.served.size }
}

fn best_candidate(game: Game, depth: Int) -> Candidate {
  require not game.is_over() and depth >= 1

  claim never panics except ["deep recursion"]
  claim game.refusal(result.from) is none
  claim result.outlook == best_outlook(played(game, result.from), game.mover, depth - 1)
  claim every other: Patch {
    if other != result.from and game.refusal(other) is none {
      is_better(game, depth, result.from, other)
    }
  }

  var best: Candidate? = none
  for from in 0..patch_count {
    invariant if best is some(leader) {
      leader.from < from
        and game.refusal(leader.from) is none
        and leader.outlook == best_outlook(played(game, leader.from), game.mover, depth - 1)
        and leader.harvest == harvest_size(game, leader.from)
    }

    invariant every other in 0..from {
      if game.refusal(other) is none {
        best is some(leader)
          and (other == leader.from or is_better(game, depth, leader.from, other))
      }
    }

    if game.refusal(from) is not none { continue }
    rival = candidate(game, from, depth)
    if best is some(leader) and not rival.beats(leader) { continue }
    best = rival
  }

  best else panic("the mover always has a stack")
}

// The player's outlook after `depth` more turns of best play by both sides, by alpha-beta search.
// The answer is exact if it lies between `at_least` and `at_most`, and otherwise only says which
// side of them it's on. A pass gives one side two turns running, so the sides can't just alternate.
fn search(game: Game, player: Player, depth: Int, at_least: Outlook, at_most: Outlook) -> Outlook {
  proved require depth >= 0 and at_least < at_most

  claim min(max(result, at_least), at_most)
    == min(max(best_outlook(game, player, depth), at_least), at_most)
  decreases game.turns_left()

  if depth == 0 or game.is_over() { return Outlook.of(game, player) }

  var low = at_least, high = at_most
  for from in 0..patch_count {
    invariant if game.mover == player {
      low == max(at_least, best_below(game, player, depth, from)) and high == at_most
    } else {
      low == at_least and high == min(at_most, best_below(game, player, depth, from))
    }

    if game.refusal(from) is not none { continue }
    var next = copy game
    _ = next.play(from)
    outlook = search(next, player, depth - 1, low, high)
    spec exact = best_outlook(played(game, from), player, depth - 1)

    // The answer is only wrong where it's outside the window, and so can't affect the choice.
    prove min(max(outlook, low), high) == min(max(exact, low), high)
    prove if game.mover == player {
      exact <= best_outlook(game, player, depth)
    } else {
      exact >= best_outlook(game, player, depth)
    } by {
      no_move_beats(game, player, depth, from, patch_count)
    }

    if game.mover == player { low = max(low, outlook) } else { high = min(high, outlook) }
    if low >= high { break }
  }

  if game.mover == player { low } else { high }
}
