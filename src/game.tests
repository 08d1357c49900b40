import ./moves { play_legal }
import ./piece { Heat, Piece }

fn raw_game(heats: [Heat; patch_count], first: Player) -> Game {
  Game.new(Griddle.new(heats, [Piece {}; piece_count]), first)
}

test "players take turns, and lift only their own stacks" {
  var game = raw_game([1; patch_count], :human)
  expect game.refusal(4) == :not_yours
  expect play_legal(edit game, 0)
    == Turn { player: :human, from: 0, last: 4, burnt: [], served: [] }
  expect game.refusal(1) == :not_yours
  _ = play_legal(edit game, 7)
  _ = play_legal(edit game, 0)
  expect game.mover == :computer and game.refusal(7) == :empty
}

test "a piece that finishes this turn is served, and counts for the mover" {
  var pieces = [Piece {}; piece_count]
  pieces[16] = Piece { front: 2, back: 1 }  // The bottom of the computer's first stack.
  var game = Game.new(Griddle.new([1; patch_count], pieces), :human)
  expect play_legal(edit game, 0).served == [4]
  expect (game.human, game.computer) == (Tally { served: 1 }, Tally {})
  expect game.lead(:human) == 1 and game.lead(:computer) == -1
}

test "a piece burns before it can be served, and costs the owner of its patch" {
  var pieces = [Piece {}; piece_count]
  pieces[16] = Piece { front: 2, back: 9 }
  var game = Game.new(Griddle.new([1; patch_count], pieces), :human)
  expect play_legal(edit game, 0)
    == Turn { player: :human, from: 0, last: 4, burnt: [4], served: [] }
  expect (game.human, game.computer) == (Tally {}, Tally { burnt: 1 })
  expect game.lead(:human) == 1
}

test "a cold patch browns nothing, but pieces land on it, and are served and lifted from it" {
  var pieces = [Piece {}; piece_count]
  pieces[16] = Piece { back: 9 }
  pieces[17] = Piece { front: 2, back: 2 }
  var game = Game.new(Griddle.new([0, 1, 1, 1, 0, 1, 1, 1], pieces), :human)
  expect play_legal(edit game, 0)
    == Turn { player: :human, from: 0, last: 4, burnt: [], served: [4] }
  expect game.griddle.stacks[4] == [16, 18, 19, 0] and game.griddle.pieces[16] == pieces[16]
  expect play_legal(edit game, 4).last == 0
  expect game.griddle.stacks[0] == [16] and game.griddle.pieces[16] == pieces[16].flipped()
}
