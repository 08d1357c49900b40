// Goes over the human's moves, and sets each beside the hint that they could have had.
import ./computer { Candidate, hint_depth }
import ./game { Move }
import ./ring { Patch }
import ./specs/reviews { is_costliest, outlook_after }

// `better` is the hint's choice, if that ranks strictly higher than the move that was made.
pub data Assessment { made: Candidate, better: Candidate? }

pub fn assess(move: Move) -> Assessment {
  spec own_outlook = outlook_after(move.before, move.from)
  claim result.made.from == move.from and result.made.outlook == own_outlook

  // A better stack is the one that the hint would have named, with the hint's outlook.
  claim if result.better is some(better) {
    better.from == computer.choose(move.before, 12)
      and better.outlook == outlook_after(move.before, better.from)
      and outlook_after(move.before, better.from) > own_outlook
  }

  // It never lets a move pass if any other would have ranked higher.
  claim if result.better is none {
    every other: Patch {
      if move.before.refusal(other) is none { outlook_after(move.before, other) <= own_outlook }
    }
  }

  hinted = computer.hint(move.before)
  if hinted.from == move.from { return Assessment { made: hinted, better: none } }
  made = computer.candidate(move.before, move.from, hint_depth)
  Assessment { made, better: if hinted.outlook > made.outlook { hinted } else { none } }
}

// How far the move fell below the better one on the scale ahead, level, behind, and then how many
// points it gave up. Those can be negative, as when a small loss is chosen over a large deficit.
fn Assessment.cost(self) -> (Int, Int)? {
  better = (try @better).outlook.lead
  made = @made.outlook.lead
  (better.sign() - made.sign(), better - made)
}

// The position of the costliest move, or none if no move had a better stack.
pub fn costliest(assessments: [Assessment]) -> Int? {
  claim (result is none) == every assessment in assessments { assessment.better is none }
  claim if result is some(at) { is_costliest(assessments, at) }

  var worst: (Int, (Int, Int))? = none
  for at, assessment in assessments {
    invariant (worst is none) == every earlier in 0..at { assessments[earlier].better is none }
    invariant if worst is some((leader, most)) {
      is_costliest(assessments[..at], leader) and assessments[leader].cost() == most
    }

    cost = assessment.cost() else continue
    if worst is some((_, most)) and cost <= most { continue }
    worst = (at, cost)
  }

  (try worst).0
}
