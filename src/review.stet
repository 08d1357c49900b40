// Goes over the human's moves, and sets each beside the hint that they could have had.
import ./board { number }
import ./computer { Skill }
import ./game { Move }
import ./outlook { Outlook }
import ./ring { Patch }
import ./story

data Choice { from: Patch, outlook: Outlook }

// `better` is the hint's choice, if that ranks strictly higher than the move that was made.
data Assessment { made: Choice, better: Choice? }

pub fn lines(moves: [Move]) -> List<Text> {
  if moves.is_empty() { return [story.no_moves] }
  assessments = moves.map(move => assess(move))
  var text = List.filled_by(moves.size, at => "{at + 1}. {assessments[at].sentences()}")
  text.push(match costliest(assessments) {
    some(at) => "Your costliest was move {at + 1}. Type undo to {at + 1} to try it again."
    none => "The head cook couldn't have done better."
  })

  text
}

fn assess(move: Move) -> Assessment {
  best = computer.best_candidate(move.before, Skill.hard.depth)
  rank = if best.from == move.from {
    best.rank
  } else {
    computer.candidate(move.before, move.from, Skill.hard.depth).rank
  }

  hinted = Choice { from: best.from, outlook: Outlook.of_rank(best.rank) }
  Assessment {
    made: Choice { from: move.from, outlook: Outlook.of_rank(rank) },
    better: if best.rank > rank { hinted } else { none },
  }
}

fn Assessment.sentences(self) -> Text {
  made = "You flipped {number(@made.from)}, for {@made.outlook.phrase()}."
  better = @better else return made
  "{made} Stack {number(better.from)} was better, for {better.outlook.phrase()}."
}

// How far the move fell below the better one on the scale ahead, level, behind, and then how many
// points it gave up. Those can be negative, as when a small loss is chosen over a large deficit.
fn Assessment.cost(self) -> (Int, Int)? {
  better = (try @better).outlook.lead
  made = @made.outlook.lead
  (better.sign() - made.sign(), better - made)
}

// The position of the costliest move, or none if no move had a better stack.
fn costliest(assessments: [Assessment]) -> Int? {
  var worst: (Int, (Int, Int))? = none
  for at, assessment in assessments {
    cost = assessment.cost() else continue
    if worst is some((_, most)) and cost <= most { continue }
    worst = (at, cost)
  }

  (try worst).0
}
