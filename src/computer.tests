import ./deal { deal }
import ./griddle { Griddle, piece_count }
import ./piece { Piece }

fn legal_moves(game: Game) -> List<Patch> {
  var moves = List<Patch>()
  for from in 0..8 {
    if game.refusal(from) is none { moves.push(from) }
  }

  moves
}

fn after(game: Game, from: Patch) -> Game {
  if game.refusal(from) is not none { panic("the move isn't legal") }
  var next = copy game
  _ = next.play(from)
  next
}

// Looks at every line of play, with no pruning.
fn minimax(game: Game, player: Player, depth: Int) -> Int {
  if depth == 0 or game.is_over() { return game.lead(player) }
  leads = legal_moves(game).map(from => minimax(after(game, from), player, depth - 1))
  (if game.mover == player { leads.max() } else { leads.min() }) else panic("there's no move")
}

type SmallDepth = Int where 1 <= it <= 4
type TurnCount = Int where 0 <= it <= 30

test "no move looks better than the chosen one, and none as good serves more" (
  seed: Int,
  turns: TurnCount,
  depth: SmallDepth,
) {
  var game = Game.new(deal(seed), :human)
  for _ in 0..turns {
    if not game.is_over() { game = after(game, choose(game, 1)) }
  }

  if game.is_over() { return }

  merits = Map.of(legal_moves(game), from => {
    next = after(game, from)
    (from, (minimax(next, game.mover, depth - 1), next.tally(game.mover).served))
  })

  expect merits.get(choose(game, depth)) == merits.values().max()
}

test "it takes a harvest of three over a harvest of one" {
  var pieces = [Piece {}; piece_count]
  for id in [0, 8, 9, 12] { pieces[id] = Piece { front: 2, back: 2 } }
  expect choose(Game.new(Griddle.new([1; 8], pieces), :computer), 1) == 7
}

test "it lifts a piece that's about to burn, and leaves yours to burn" {
  var pieces = [Piece {}; piece_count]
  for id in [4, 24] { pieces[id] = Piece { back: 9 } }
  game = Game.new(Griddle.new([1; 8], pieces), :computer)
  next = after(game, choose(game, 1))
  expect (next.human.burnt, next.computer.burnt) == (1, 0)
}

// The computer's total lead over ten deals, each played from both seats.
fn total_lead(computer: Skill, human: Skill) -> Int {
  var total = 0
  for round in 0..20 {
    var game = Game.new(deal(round / 2), if round % 2 == 0 { :human } else { :computer })
    while not game.is_over() {
      game =
        after(game, choose(game, if game.mover == :human { human.depth } else { computer.depth }))
    }

    total += game.lead(:computer)
  }

  total
}

expect total_lead(:medium, :easy) > 20
