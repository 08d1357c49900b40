import random
import ./deal { deal }
import ./griddle { piece_count }
import ./heats
import ./moves { play_legal, random_move }
import ./piece { Piece }

test "the board shows stacks from the bottom up, with their heat and marks" {
  var pieces = [Piece {}; piece_count]
  pieces[0] = Piece { front: 1, back: 5 }   // It's lifted, and lands on top of patch 5.
  pieces[4] = Piece { back: 6 }             // At 8 over a heat of 2, it's about to burn.
  pieces[8] = Piece { front: 2, back: 4 }   // It's finished, and about to burn.
  pieces[9] = Piece { front: 3, back: 9 }   // It's finished, and safe above the griddle.
  pieces[12] = Piece { back: 7 }            // At 8 over a heat of 1, it has another turn.
  pieces[17] = Piece { front: 2, back: 2 }  // It's served.
  pieces[28] = Piece { back: 9 }            // It burns.
  var game = Game.new(Griddle.new([1, 2, 3, 1, 1, 2, 3, 1], pieces), :human)
  _ = play_legal(edit game, 0)

  expect draw(game).join("\n") == """
      Computer: 0 served - 1 burnt = -1
                       0/0       0/0       5/1
             0/0       0/0       0/0       0/0
             0/0       0/0       0/0       0/0
             0/0       0/3       0/2       0/1
      .--<--[ 8 ]--<--[ 7 ]--<--[ 6 ]--<--[ 5 ]--<--.
      |       ^        ^^^       ^^         ^       |
      |                                             |
      |                0/0       0/0       0/0      |
      |                0/0       0/0       0/0      |
      |                0/0       0/0       0/0      |
      |                0/0      *3/9       0/0      |
      |                0/8!     *2/7!      0/8      |
      '-->--[ 1 ]-->--[ 2 ]-->--[ 3 ]-->--[ 4 ]-->--'
              ^        ^^        ^^^        ^
      You: 1 served - 0 burnt = 1
      Still cooking: 30
    """
}

test "a cold patch has no flames, and nothing on it is about to burn" {
  var pieces = [Piece {}; piece_count]
  for id in [0, 4, 16, 20] { pieces[id] = Piece { back: 9 } }
  lines = draw(Game.new(Griddle.new([1, 0, 2, 3, 1, 0, 2, 3], pieces), :human))
  expect (lines[4..7] + lines[11..14]).join("\n") == """
             0/0       0/0       0/9       0/9!
      .--<--[ 8 ]--<--[ 7 ]--<--[ 6 ]--<--[ 5 ]--<--.
      |      ^^^       ^^                   ^       |
      |      0/9!      0/9       0/0       0/0      |
      '-->--[ 1 ]-->--[ 2 ]-->--[ 3 ]-->--[ 4 ]-->--'
              ^                  ^^        ^^^
    """
}

// What a player sees in a patch's column, from the bottom up, if they look above its label.
fn read_stack(lines: [Text], patch: Patch) -> List<Text> {
  label = "[ {patch + 1} ]"
  row = lines.find_where(line => line.contains(label)) else panic("the patch isn't drawn")
  column = lines[row].find_bytes(label) else panic("the label is in this line")
  var cells = List<Text>()
  for line in reverse lines[1..row] {
    cell = line.pad_end(column + 5)[column..column + 5].trim()
    if not cell.contains("/") { break }
    cells.push(cell)
  }

  cells
}

fn expected_stack(griddle: Griddle, patch: Patch) -> List<Text> {
  var cells = List<Text>()
  for height, id in griddle.stacks[patch] {
    (up, down) = (griddle.pieces[id].up(), griddle.pieces[id].down())
    star = if up >= 2 and down >= 2 { "*" } else { "" }
    warning = if height == 0 and down + griddle.heats[patch] >= 10 { "!" } else { "" }
    cells.push("{star}{up}/{down}{warning}")
  }

  cells
}

fn check_boards_of_random_game(dealt: Griddle, seed: Int) {
  var game = Game.new(dealt, :human), rng = random.stream(seed, 1)
  while not game.is_over() {
    from = random_move(game, edit rng)
    lines = draw(game)
    for patch in 0..8 {
      expect read_stack(lines, patch) == expected_stack(game.griddle, patch)
    }

    // The faces that will land downward, in the order that they fall.
    falling = game.griddle.stacks[from].reversed().map(id => game.griddle.pieces[id].up())
    turn = play_legal(edit game, from)
    for patch in 0..8 {
      will_burn = if patch != from and read_stack(lines, patch).first() is some(bottom) {
        bottom.ends_with("!")
      } else {
        falling.get((patch - from + 7) % 8) is some(face) and face + game.griddle.heats[patch] >= 10
      }

      expect turn.burnt.count(burnt => burnt == patch) == Int(will_burn)
    }
  }
}

test "all through a game, every piece is shown, and pieces burn just as the help says" (seed: Int) {
  check_boards_of_random_game(deal(seed), seed)
}

test "with any heats that can be chosen, every piece is shown, and pieces burn as the help says" {
  setting = each(1..256)
  chosen = heats.parse(setting.to_radix(4, 4)) else panic("the heats are refused")
  check_boards_of_random_game(deal(setting, chosen), setting)
}
