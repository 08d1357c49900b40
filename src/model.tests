// Plays whole games beside a plain model of the rules, which shares no code with the real ones.
import random
import ./deal { deal }
import ./game { Game }
import ./heats
import ./moves { legal_moves, play_legal, random_move }
import ./ring

data Faces { up: Int, down: Int }

// Player 0 is the human, who owns patches 0 to 3. A stack is listed from the top down.
data Model {
  heats: List<Int>,
  stacks: List<List<Faces>>,
  served: [Int; 2],
  burnt: [Int; 2],
  mover: Int,
}

fn is_finished(faces: Faces) -> Bool { faces.up >= 2 and faces.down >= 2 }

fn Model.moves(self) -> List<Int> {
  List.filled_by(4, i => @mover * 4 + i).filter(patch => @stacks[patch].size > 0)
}

fn Model.play(edit self, from: Int) {
  var at = from
  for faces in replace(edit @stacks[from], []) {
    at = (at + 1) % 8
    @stacks[at].insert(0, Faces { up: faces.down, down: faces.up })
  }

  for patch in 0..8 {
    bottom = @stacks[patch].pop() else continue
    down = bottom.down + @heats[patch]
    if down >= 10 { @burnt[patch / 4] += 1 } else { @stacks[patch].push(Faces { ..bottom, down }) }
  }

  while @stacks[at].any(is_finished) {
    @served[@mover] += @stacks[at].count(is_finished)
    @stacks[at].retain(faces => not is_finished(faces))
    at = (at + 7) % 8
  }

  @mover = 1 - @mover
  if @moves().is_empty() { @mover = 1 - @mover }
}

fn observe(game: Game) -> Model {
  pieces = game.griddle.pieces
  Model {
    heats: game.griddle.heats.map(heat => Int(heat)),
    stacks: game.griddle.stacks.map(stack => stack.reversed()
      .map(id => Faces { up: pieces[id].up(), down: pieces[id].down() })),
    served: [game.human.served, game.computer.served],
    burnt: [game.human.burnt, game.computer.burnt],
    mover: if game.mover == :human { 0 } else { 1 },
  }
}

// Plays random moves to the end, and returns how many times a player had to pass. `typed` is the
// value of --heats. The model takes its heats from those digits, and its pieces from a plain deal.
fn play_beside_model(seed: Int, first: ring.Player, typed: Str? = none) -> Int {
  var griddle = deal(seed), model = observe(Game.new(griddle, first))
  if typed is some(digits) {
    griddle = deal(seed, heats.parse(digits) else panic("the heats are refused"))
    model.heats = digits.repeat(2).bytes.map(digit => Int(digit - '0'))
  }

  var game = Game.new(griddle, first), rng = random.stream(seed, 1)
  expect observe(game) == model

  var turns = 0, passes = 0
  while not model.moves().is_empty() {
    expect not game.is_over()
    expect legal_moves(game) == model.moves()

    before = copy model
    from = random_move(game, edit rng)
    turn = play_legal(edit game, from)
    model.play(from)
    if game.is_over() { model.mover = observe(game).mover }  // It's nobody's turn.
    expect observe(game) == model
    expect turn.served.size == model.served.sum() - before.served.sum()
    expect turn.burnt.size == model.burnt.sum() - before.burnt.sum()
    if model.mover == before.mover and not game.is_over() { passes += 1 }

    // With no cold patch each turn browns a face, and a piece can take 9 levels on one side and 10
    // on the other. Otherwise, between such turns, each piece can cross up to three cold patches.
    turns += 1
    expect turns <= 32 * 19 * if model.heats.has(0) { 1 + 32 * 3 } else { 1 }
  }

  expect game.is_over()
  passes
}

test "a whole game follows the model, and ends" (seed: Int, first: ring.Player) {
  _ = play_beside_model(seed, first)
}

test "a whole game follows the model, and ends, with any heats that can be chosen" {
  setting = each(1..256)
  _ = play_beside_model(setting, each(ring.Player.all), setting.to_radix(4, 4))
}

test "the games that are compared include passes" {
  expect List.filled_by(10, seed => play_beside_model(seed, :human)).sum() > 0
}
