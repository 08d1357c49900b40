// Helpers for the tests that play games.
import random
import ./game { Game, Turn }
import ./ring { Patch }

pub fn legal_moves(game: Game) -> List<Patch> {
  var moves = List<Patch>()
  for from in 0..8 {
    if game.refusal(from) is none { moves.push(from) }
  }

  moves
}

pub fn random_move(game: Game, edit rng: random.Rng) -> Patch {
  rng.choice(legal_moves(game)) else panic("the mover has nothing to lift")
}

pub fn play_legal(edit game: Game, from: Patch) -> Turn {
  if game.refusal(from) is not none { panic("the test's move isn't legal") }
  game.play(from)
}
