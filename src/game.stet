// Turns and scores.
import ./griddle { Griddle, PieceId, piece_count }
import ./ring { Patch, Player, owner, patch_count }
import ./specs/rules { copies, none_burnt }

pub data Tally { served: Size = 0, burnt: Size = 0 }

pub fn Tally.score(self) -> Int { @served - @burnt }

pub type Game {
  pub readonly griddle: Griddle,
  pub readonly human: Tally = Tally {},
  pub readonly computer: Tally = Tally {},
  pub readonly mover: Player,
}
  // Pieces served, burnt and still cooking add up to the starting number.
  claim @human.served + @computer.served + @human.burnt + @computer.burnt + @griddle.cooking_count()
    == 32
  // Whoever's turn it is has a move.
  claim @griddle.cooking_count() == 0 or has_stack(@griddle, @mover)
  // Some patch is hot. If none were, no piece could ever leave the griddle.
  claim @griddle.heats.any(heat => heat > 0)
  // No burnt piece is left on the griddle.
  claim none_burnt(@griddle)
  // The points lost are just the pieces that are burnt, so none of those is counted as served.
  claim @human.burnt + @computer.burnt == rules.burnt_count(@griddle.pieces)
  // No face of any piece ever gets paler.
  claim every method { rules.none_paler(@griddle.pieces, (old self).griddle.pieces) }
  // Every game ends, since each change uses up some of what's left.
  claim every method { self == old self or @turns_left() < (old self).turns_left() }

// No game goes on for more turns than this.
pub spec fn Game.turns_left(self) -> Int {
  claim 0 <= result <= if @griddle.heats.has(0) { 144_224 } else { 640 }

  proof rules.turns_are_bounded(@griddle)

  rules.turns_left(@griddle)
}

// What a move did. `burnt` and `served` have the patch that each piece came from.
pub data Turn { player: Player, from: Patch, last: Patch, burnt: List<Patch>, served: List<Patch> }

// A turn, with the game as it left it.
pub data Outcome { turn: Turn, after: Game }

// One of the human's moves, with the game as it stood before it.
pub data Move { before: Game, from: Patch }
  where before.mover == :human and before.refusal(from) is none

pub fn Game.new(take griddle: Griddle, first: Player) -> Game {
  require griddle.cooking_count() == piece_count
  require every piece in griddle.pieces { not piece.is_burnt() }
  require griddle.heats.any(heat => heat > 0)

  claim result.griddle == griddle and result.human == Tally {} and result.computer == Tally {}

  mover = next_mover(griddle, first)
  Game { griddle, mover }
}

pub fn Game.is_over(self) -> Bool {
  claim result == every patch: Patch { @griddle.stacks[patch].size == 0 }

  @griddle.cooking_count() == 0
}

pub fn Game.tally(self, player: Player) -> Tally {
  match player {
    :human => @human
    :computer => @computer
  }
}

// How many points ahead the player is, or behind if it's negative.
pub fn Game.lead(self, player: Player) -> Int {
  spec human_lead = (@human.served - @human.burnt) - (@computer.served - @computer.burnt)
  claim result == if player == :human { human_lead } else { -human_lead }

  @tally(player).score() - @tally(player.opponent()).score()
}

pub type Refusal = not_yours | empty

// Why the mover can't lift from this patch, or none if they can.
pub fn Game.refusal(self, from: Patch) -> Refusal? {
  claim (result is none) == ((from < 4) == (@mover == :human) and @griddle.stacks[from].size > 0)

  if owner(from) != @mover {
    :not_yours
  } else if @griddle.stacks[from].is_empty() {
    :empty
  } else {
    none
  }
}

pub fn Game.play(edit self, from: Patch) -> Turn {
  proved require @refusal(from) is none

  claim never panics
  claim terminates
  claim @turns_left() < (old self).turns_left()

  // A piece leaves the griddle only if it's finished or burnt. Unlike the exact claims below, this
  // would still catch a lost piece if the rules had described sowing wrongly.
  claim every id: PieceId {
    @griddle.pieces[id].is_finished()
      or @griddle.pieces[id].is_burnt()
      or copies(@griddle.stacks, id) == copies(old @griddle.stacks, id)
  }

  claim @griddle.heats == old @griddle.heats
  claim rules.cooked_once(old @griddle, from, @griddle.pieces)
  claim every patch: Patch {
    @griddle.stacks[patch] == rules.left_on(old @griddle, from, @griddle.pieces, patch)
  }

  // What the turn reports is what happened.
  claim result.player == old @mover and result.from == from
  claim result.last == rules.last_patch(old @griddle, from)
  claim every patch: Patch {
    result.burnt.count_of(patch) == rules.burnt_on(old @griddle, from, @griddle.pieces, patch)
  }

  claim every patch: Patch {
    result.served.count_of(patch) == rules.served_from(old @griddle, from, @griddle.pieces, patch)
  }

  // A burnt piece counts against the owner of its patch, and a served one for whoever moved.
  claim @human.burnt == old @human.burnt + result.burnt.count(patch => patch < 4)
  claim @computer.burnt == old @computer.burnt + result.burnt.count(patch => patch >= 4)
  claim @human.served
    == old @human.served + if old @mover == :human { result.served.size } else { 0 }
  claim @computer.served
    == old @computer.served + if old @mover == :computer { result.served.size } else { 0 }

  // The other player moves next, unless they have nothing to lift.
  claim (@mover != old @mover) == any patch: Patch {
    (patch < 4) != (old @mover == :human) and @griddle.stacks[patch].size > 0
  }

  // Flip, cook and serve.
  player = @mover
  last = @griddle.sow(from)
  @griddle.cook()
  spec cooked = @griddle
  burnt = @griddle.scrape_all()
  spec scraped = @griddle
  served = @griddle.harvest(last)

  // Scraping first doesn't change what the rules would serve.
  proof rules.scraping_keeps_the_harvest(old @griddle, from, cooked, scraped)

  // The points about to be lost are as many as the pieces that have just burnt.
  proof rules.newly_burnt(old @griddle, cooked, scraped)

  // The turn browned a face, or carried pieces nearer to a hot patch.
  proof rules.brings_the_end_nearer(old @griddle, from, @griddle)

  // Score, and hand over the turn.
  @human.burnt += burnt.count(patch => owner(patch) == :human)
  @computer.burnt += burnt.count(patch => owner(patch) == :computer)
  match player {
    :human => @human.served += served.size
    :computer => @computer.served += served.size
  }

  @mover = next_mover(@griddle, player.opponent())
  Turn { player, from, last, burnt, served }
}

// A player with nothing to lift passes.
fn next_mover(griddle: Griddle, due: Player) -> Player {
  claim griddle.cooking_count() == 0 or has_stack(griddle, result)
  claim (result == due) == has_stack(griddle, due)

  if has_stack(griddle, due) { due } else { due.opponent() }
}

fn has_stack(griddle: Griddle, player: Player) -> Bool {
  any patch in 0..patch_count {
    owner(patch) == player and not griddle.stacks[patch].is_empty()
  }
}
