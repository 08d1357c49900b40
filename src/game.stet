// Turns and scores.
import ./griddle { Griddle, PieceId, copies, none_burnt, piece_count }
import ./piece { Piece }
import ./ring { Patch, Player, owner, patch_count }
import ./rules

pub data Tally { served: Size = 0, burnt: Size = 0 }

pub fn Tally.score(self) -> Int { @served - @burnt }

pub type Game {
  pub readonly griddle: Griddle,
  pub readonly human: Tally = Tally {},
  pub readonly computer: Tally = Tally {},
  pub readonly mover: Player,
}
  // Pieces served, burnt and still cooking add up to the starting number.
  claim @human.served + @computer.served + @human.burnt + @computer.burnt + @griddle.cooking_count()
    == 32
  // Whoever's turn it is has a move.
  claim @griddle.cooking_count() == 0 or has_stack(@griddle, @mover)
  // No burnt piece is left on the griddle.
  claim none_burnt(@griddle)
  // No face of any piece ever gets paler.
  claim every method { none_paler(@griddle.pieces, (old self).griddle.pieces) }

spec fn none_paler(now: [Piece; piece_count], before: [Piece; piece_count]) -> Bool {
  every id in 0..piece_count {
    now[id].front >= before[id].front and now[id].back >= before[id].back
  }
}

// What a move did. `burnt` and `served` have the patch that each piece came from.
pub data Turn { player: Player, from: Patch, last: Patch, burnt: List<Patch>, served: List<Patch> }

pub fn Game.new(take griddle: Griddle, first: Player) -> Game {
  require griddle.cooking_count() == piece_count
  require every piece in griddle.pieces { not piece.is_burnt() }

  claim result.griddle == griddle and result.human == Tally {} and result.computer == Tally {}

  mover = next_mover(griddle, first)
  Game { griddle, mover }
}

pub fn Game.is_over(self) -> Bool { @griddle.cooking_count() == 0 }

pub fn Game.tally(self, player: Player) -> Tally {
  match player {
    :human => @human
    :computer => @computer
  }
}

// How many points ahead the player is, or behind if it's negative.
pub fn Game.lead(self, player: Player) -> Int {
  @tally(player).score() - @tally(player.opponent()).score()
}

pub type Refusal = not_yours | empty

// Why the mover can't lift from this patch, or none if they can.
pub fn Game.refusal(self, from: Patch) -> Refusal? {
  claim (result is none) == ((from < 4) == (@mover == :human) and @griddle.stacks[from].size > 0)

  if owner(from) != @mover {
    :not_yours
  } else if @griddle.stacks[from].is_empty() {
    :empty
  } else {
    none
  }
}

pub fn Game.play(edit self, from: Patch) -> Turn {
  proved require @refusal(from) is none

  // A piece leaves the griddle only if it's finished or burnt.
  claim every id: PieceId {
    @griddle.pieces[id].is_finished()
      or @griddle.pieces[id].is_burnt()
      or copies(@griddle.stacks, id) == copies(old @griddle.stacks, id)
  }

  claim @griddle.heats == old @griddle.heats
  claim rules.cooked_once(old @griddle, from, @griddle.pieces)

  player = @mover
  last = @griddle.sow(from)
  @griddle.cook()
  prove rules.cooked_once(old @griddle, from, @griddle.pieces)

  burnt = @griddle.scrape_all()
  @human.burnt += burnt.count(patch => owner(patch) == :human)
  @computer.burnt += burnt.count(patch => owner(patch) == :computer)

  served = @griddle.harvest(last)
  match player {
    :human => @human.served += served.size
    :computer => @computer.served += served.size
  }

  @mover = next_mover(@griddle, player.opponent())
  Turn { player, from, last, burnt, served }
}

// A player with nothing to lift passes.
fn next_mover(griddle: Griddle, due: Player) -> Player {
  claim griddle.cooking_count() == 0 or has_stack(griddle, result)

  if has_stack(griddle, due) { due } else { due.opponent() }
}

fn has_stack(griddle: Griddle, player: Player) -> Bool {
  any patch in 0..patch_count {
    owner(patch) == player and not griddle.stacks[patch].is_empty()
  }
}
