// Goes over the human's moves, and sets each beside the hint that they could have had.
import ./best_play { best_outlook, played }
import ./computer { Candidate, hint_depth }
import ./game { Game, Move }
import ./outlook { Outlook }
import ./ring { Patch }

// `better` is the hint's choice, if that ranks strictly higher than the move that was made.
pub data Assessment { made: Candidate, better: Candidate? }

// The human's outlook where 12 turns of best play stop, if the first of them lifts this stack.
spec fn outlook_after(game: Game, from: Patch) -> Outlook {
  best_outlook(played(game, from), :human, 11)
}

pub fn assess(move: Move) -> Assessment {
  spec own_outlook = outlook_after(move.before, move.from)
  claim result.made.from == move.from and result.made.outlook == own_outlook

  // A better stack is the one that the hint would have named, with the hint's outlook.
  claim if result.better is some(better) {
    better.from == computer.choose(move.before, 12)
      and better.outlook == outlook_after(move.before, better.from)
      and outlook_after(move.before, better.from) > own_outlook
  }

  // It never lets a move pass if any other would have ranked higher.
  claim if result.better is none {
    every other: Patch {
      if move.before.refusal(other) is none { outlook_after(move.before, other) <= own_outlook }
    }
  }

  hinted = computer.hint(move.before)
  if hinted.from == move.from { return Assessment { made: hinted, better: none } }
  made = computer.candidate(move.before, move.from, hint_depth)
  Assessment { made, better: if hinted.outlook > made.outlook { hinted } else { none } }
}

// How far the move fell below the better one on the scale ahead, level, behind, and then how many
// points it gave up. Those can be negative, as when a small loss is chosen over a large deficit.
fn Assessment.cost(self) -> (Int, Int)? {
  better = (try @better).outlook.lead
  made = @made.outlook.lead
  (better.sign() - made.sign(), better - made)
}

// The position of the costliest move, or none if no move had a better stack.
pub fn costliest(assessments: [Assessment]) -> Int? {
  claim (result is none) == every assessment in assessments { assessment.better is none }
  claim if result is some(at) { is_costliest(assessments, at) }

  var worst: (Int, (Int, Int))? = none
  for at, assessment in assessments {
    invariant (worst is none) == every earlier in 0..at { assessments[earlier].better is none }
    invariant if worst is some((leader, most)) {
      is_costliest(assessments[..at], leader) and assessments[leader].cost() == most
    }

    cost = assessment.cost() else continue
    if worst is some((_, most)) and cost <= most { continue }
    worst = (at, cost)
  }

  (try worst).0
}

// Of the moves with a better stack, it fell furthest, then gave up most points, then came first.
spec fn is_costliest(assessments: [Assessment], at: Int) -> Bool {
  worst = assessments.get(at) else return false
  worst_better = worst.better else return false
  fall = step(worst_better.outlook) - step(worst.made.outlook)
  points = worst_better.outlook.lead - worst.made.outlook.lead
  every other in 0..assessments.size {
    if assessments[other].better is some(better) {
      made = assessments[other].made
      other_fall = step(better.outlook) - step(made.outlook)
      other_points = better.outlook.lead - made.outlook.lead
      fall > other_fall
        or (fall == other_fall
          and (points > other_points or (points == other_points and at <= other)))
    }
  }
}

// Ahead is 2, level is 1 and behind is 0.
spec fn step(outlook: Outlook) -> Int {
  if outlook.lead > 0 { 2 } else if outlook.lead == 0 { 1 } else { 0 }
}
