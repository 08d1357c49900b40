// Chooses a move by looking ahead. What it values is the lead in points, so it both hunts for
// harvests and steers pieces to burn on the other half.
import ./game { Game }
import ./ring { Patch, Player, patch_count }

// `depth` is how many turns it looks at, counting its own move and the opponent's.
pub table Skill | depth: Int {
  easy          | 1
  medium        | 4
  hard          | 12
}

// The mover's best move. Of those that are equally good, it takes the longest harvest now.
pub fn choose(game: Game, depth: Int) -> Patch {
  require not game.is_over() and depth >= 1

  var best: Candidate? = none
  for from in 0..patch_count {
    if game.refusal(from) is not none { continue }
    var next = copy game
    turn = next.play(from)
    lead = outlook(next, game.mover, depth - 1, Int.min_value(), Int.max_value())
    candidate = Candidate { from, lead, harvest: turn.served.size }
    if best is some(leader) and not candidate.beats(leader) { continue }
    best = candidate
  }

  (best else panic("the mover always has a stack")).from
}

data Candidate { from: Patch, lead: Int, harvest: Int }

fn Candidate.beats(self, other: Candidate) -> Bool {
  (@lead, @harvest) > (other.lead, other.harvest)
}

// The player's lead after `depth` more turns of best play by both sides, by alpha-beta search. The
// answer is exact if it lies between `at_least` and `at_most`, and otherwise only says which side
// of them it's on. A pass gives one side two turns running, so the sides can't just alternate.
fn outlook(game: Game, player: Player, depth: Int, at_least: Int, at_most: Int) -> Int {
  decreases game.turns_left()

  if depth == 0 or game.is_over() { return game.lead(player) }

  var low = at_least, high = at_most
  for from in 0..patch_count {
    if game.refusal(from) is not none { continue }
    var next = copy game
    _ = next.play(from)
    lead = outlook(next, player, depth - 1, low, high)
    if game.mover == player { low = max(low, lead) } else { high = min(high, lead) }
    if low >= high { break }
  }

  if game.mover == player { low } else { high }
}
