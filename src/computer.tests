import random
import ./deal { deal }
import ./griddle { Griddle, piece_count }
import ./moves { legal_moves, play_legal, random_move }
import ./piece { Piece }

fn after(game: Game, from: Patch) -> Game {
  var next = copy game
  _ = play_legal(edit next, from)
  next
}

// Whether the player has won (1), lost (-1) or neither (0), and then their lead.
fn plain_outlook(game: Game, player: Player) -> (Int, Int) {
  lead = game.lead(player)
  (if game.is_over() { lead.sign() } else { 0 }, lead)
}

// Looks at every line of play, with no pruning.
fn minimax(game: Game, player: Player, depth: Int) -> (Int, Int) {
  if depth == 0 or game.is_over() { return plain_outlook(game, player) }
  ends = legal_moves(game).map(from => minimax(after(game, from), player, depth - 1))
  (if game.mover == player { ends.max() } else { ends.min() }) else panic("there's no move")
}

// The move that the rules call for: the best outlook, then the most served, then the lowest patch.
fn plain_choice(game: Game, depth: Int) -> Patch? {
  legal_moves(game).max_by(from => {
    next = after(game, from)
    (minimax(next, game.mover, depth - 1), next.tally(game.mover).served, -from)
  })
}

type SmallDepth = Int where 1 <= it <= 4
type TurnCount = Int where 0 <= it <= 30

test "of the moves that look best, it takes the longest harvest and then the lowest patch" (
  seed: Int,
  turns: TurnCount,
  depth: SmallDepth,
) {
  var game = Game.new(deal(seed), :human)
  for _ in 0..turns {
    if not game.is_over() { game = after(game, choose(game, 1)) }
  }

  if game.is_over() { return }

  expect choose(game, depth) == plain_choice(game, depth)
}

// With few pieces left, some lines end the game within sight, or on the last turn, and some don't.
test "it chooses as plain minimax does, all through the endings of random games" {
  for seed in 0..200 {
    var game = Game.new(deal(seed), :human), rng = random.stream(seed, 1)
    while not game.is_over() {
      if game.griddle.cooking_count() <= 8 {
        for depth in 1..=4 { expect choose(game, depth) == plain_choice(game, depth) }
      }

      game = after(game, random_move(game, edit rng))
    }
  }
}

// Plain minimax is too slow for an opening at these depths, so the games are half played first.
test "it chooses as plain minimax does, as far ahead as the hard computer looks" {
  var game = Game.new(deal(each(0..4)), each(ring.Player.all))
  while game.griddle.cooking_count() > 20 { game = after(game, choose(game, 1)) }
  for depth in 5..=12 { expect choose(game, depth) == plain_choice(game, depth) }
}

test "when nothing can finish or burn, every move is equal and it takes the lowest patch" {
  griddle = Griddle.new([1; 8], [Piece {}; piece_count])
  depth = each(1..=2)
  expect choose(Game.new(griddle, :human), depth) == 0
  expect choose(Game.new(griddle, :computer), depth) == 4
}

expect Skill.all.map(skill => (skill, skill.depth)) == [(:easy, 1), (:medium, 4), (:hard, 12)]

test "it takes a harvest of three over a harvest of one" {
  var pieces = [Piece {}; piece_count]
  for id in [0, 8, 9, 12] { pieces[id] = Piece { front: 2, back: 2 } }
  expect choose(Game.new(Griddle.new([1; 8], pieces), :computer), 1) == 7
}

test "it lifts a piece that's about to burn, and leaves yours to burn" {
  var pieces = [Piece {}; piece_count]
  for id in [4, 24] { pieces[id] = Piece { back: 9 } }
  game = Game.new(Griddle.new([1; 8], pieces), :computer)
  next = after(game, choose(game, 1))
  expect (next.human.burnt, next.computer.burnt) == (1, 0)
}

// The computer's total lead over ten deals, each played from both seats.
fn total_lead(computer: Skill, human: Skill) -> Int {
  var total = 0
  for round in 0..20 {
    var game = Game.new(deal(round / 2), if round % 2 == 0 { :human } else { :computer })
    while not game.is_over() {
      game =
        after(game, choose(game, if game.mover == :human { human.depth } else { computer.depth }))
    }

    total += game.lead(:computer)
  }

  total
}

expect total_lead(:medium, :easy) > 20
