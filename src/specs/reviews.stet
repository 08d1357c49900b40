// What a review has to find, for the claims in review.stet.
import ../game { Game }
import ../outlook { Outlook }
import ../review { Assessment }
import ../ring { Patch }
import ./best_play { best_outlook, played }

// The human's outlook where 12 turns of best play stop, if the first of them lifts this stack.
pub spec fn outlook_after(game: Game, from: Patch) -> Outlook {
  best_outlook(played(game, from), :human, 11)
}

// Of the moves with a better stack, it fell furthest, then gave up most points, then came first.
pub spec fn is_costliest(assessments: [Assessment], at: Int) -> Bool {
  worst = assessments.get(at) else return false
  worst_better = worst.better else return false
  fall = step(worst_better.outlook) - step(worst.made.outlook)
  points = worst_better.outlook.lead - worst.made.outlook.lead
  every other in 0..assessments.size {
    if assessments[other].better is some(better) {
      made = assessments[other].made
      other_fall = step(better.outlook) - step(made.outlook)
      other_points = better.outlook.lead - made.outlook.lead
      fall > other_fall
        or (fall == other_fall
          and (points > other_points or (points == other_points and at <= other)))
    }
  }
}

// Ahead is 2, level is 1 and behind is 0.
spec fn step(outlook: Outlook) -> Int {
  if outlook.lead > 0 { 2 } else if outlook.lead == 0 { 1 } else { 0 }
}
