// The conversation with the player: a line comes in, and lines go out.
import ./best_play { best_rank, played }
import ./board
import ./command { Command }
import ./computer { Skill }
import ./game { Game, Move, Turn }
import ./outlook { Outlook }
import ./review
import ./ring { Patch }
import ./story

// Between calls, it's the human's turn unless the game is over.
pub type Session {
  pub readonly game: Game,
  skill: Skill,
  opening: Game,              // As it was dealt. Only the claims read it.
  standing: List<Move> = [],  // The moves that led to `game`, from the first.
  waiting: List<Move> = [],   // The moves that were taken back, from the earliest.
  has_quit: Bool = false,
}
  claim @game.is_over() or @game.mover == :human
  // The moves that stand lead from the opening to this game, and those that wait lead on from it.
  claim lead_on_from(after_replies(@opening, @skill.depth), @standing, @skill.depth)
  claim @game
    == reached(after_replies(@opening, @skill.depth), @standing, @standing.size, @skill.depth)
  claim lead_on_from(@game, @waiting, @skill.depth)

// Each move was made in the game that the one before it led to.
spec fn lead_on_from(first: Game, moves: [Move], depth: Int) -> Bool {
  every at in 0..moves.size { moves[at].before == reached(first, moves, at, depth) }
}

spec fn reached(first: Game, moves: [Move], count: Int, depth: Int) -> Game {
  last = moves.get(count - 1) else return first
  after_replies(played(last.before, last.from), depth)
}

// What a new run gives if the first `count` of these stacks are typed. It uses no stored game.
spec fn fresh_run(opening: Game, moves: [Move], count: Int, depth: Int) -> Game {
  decreases count

  if count <= 0 or count > moves.size { return after_replies(opening, depth) }
  after_replies(played(fresh_run(opening, moves, count - 1, depth), moves[count - 1].from), depth)
}

// After any mix of commands, the game is what a fresh run gives for the moves that stand. So is
// the game that's kept from before each of them, which is what `undo` and `review` use.
pub proof fn is_a_fresh_run(session: Session, count: Int) {
  require 0 <= count <= session.standing.size

  claim fresh_run(session.opening, session.standing, count, session.skill.depth)
    == if count == session.standing.size { session.game } else { session.standing[count].before }

  if count > 0 { is_a_fresh_run(session, count - 1) }
}

// Returns the session, and the lines that lead up to the human's first move.
pub fn start(take opening: Game, skill: Skill) -> (Session, List<Text>) {
  claim terminates
  claim result.0.skill == skill and result.0.game == after_replies(opening, skill.depth)
  claim result.0.opening == opening and result.0.standing == [] and result.0.waiting == []

  var game = opening
  var lines = board.draw(game)
  lines.append(computer_turns(edit game, skill))
  (Session { game, skill, opening }, lines)
}

pub fn Session.is_open(self) -> Bool { not @has_quit }

pub fn Session.prompt(self) -> Text { story.prompt(@game) }

pub fn Session.respond(edit self, command: Command) -> List<Text> {
  require @is_open()

  claim terminates
  claim @skill == old @skill and @opening == old @opening

  // The stack that you name is the one that's played, and then only the computer's replies.
  claim if command is :lift(from) {
    @game == after_replies(played(old @game, from), @skill.depth)
  }

  // Lifting one of your own stacks always brings the end nearer. That move then stands, and those
  // that were waiting are forgotten.
  claim if command is :lift(from) and from < 4 and (old @game).griddle.stacks[from].size > 0 {
    @game.turns_left() < (old @game).turns_left()
      and @standing == old @standing + [Move { before: old @game, from }]
      and @waiting == []
  }

  // `undo` goes back to before the move that it names. Those taken back wait in their order.
  spec named = match command {
    :undo => old @standing.size
    :undo_to(some(number)) => number
    else => 0
  }

  claim if 1 <= named <= old @standing.size {
    @game == (old @standing)[named - 1].before
      and @standing == (old @standing)[..named - 1]
      and @waiting == (old @standing)[named - 1..] + old @waiting
  }

  // `redo` plays the earliest that waits, as if it had been typed, and the rest still wait.
  claim if command is :redo and (old @waiting).first() is some(move) {
    (old @game).refusal(move.from) is none
      and @game == after_replies(played(old @game, move.from), @skill.depth)
      and @standing == old @standing + [move]
      and @waiting == (old @waiting)[1..]
  }

  // Nothing else changes the game, or which moves stand and wait.
  claim (identical(@game, old @game) and @standing == old @standing and @waiting == old @waiting)
    or (command is :lift(from) and from < 4 and (old @game).griddle.stacks[from].size > 0)
    or 1 <= named <= old @standing.size
    or (command is :redo and old @waiting.size > 0)

  // A hint names the search's choice for 12 turns, at any level, and where those turns stop.
  claim if command is :hint and not (old @game).is_over() {
    choice = computer.choose(old @game, 12)
    hope = Outlook.of_rank(best_rank(played(old @game, choice), :human, 11))
    result is [advice]
      and advice == "The head cook would flip stack {choice + 1}, for {story.phrase(hope)}."
  }

  // A review is of the moves that stand.
  claim if command is :review {
    result == story.review((old @standing).map(move => review.assess(move)))
  }

  match command {
    :lift(_) | :preview(_) | :hint if @game.is_over() => [story.nothing_to_flip]
    :lift(from) => @lift(from)
    :preview(from) => preview(@game, from)
    :hint => [hint(@game)]
    :undo => if @standing.is_empty() { [story.no_moves] } else { @undo_to(@standing.size) }
    :undo_to(some(number)) if 1 <= number <= @standing.size => @undo_to(number)
    :undo_to(_) => [story.no_such_move]
    :redo => @redo()
    :review => story.review(@standing.map(move => review.assess(move)))
    :board => board.draw(@game)
    :help => [story.rules]
    :quit => {
      @has_quit = true
      [story.farewell]
    }
    :unknown => [story.reminder]
  }
}

fn Session.lift(edit self, from: Patch) -> List<Text> {
  if @game.refusal(from) is some(refusal) { return [story.refusal(refusal, from)] }
  @waiting.clear()
  @standing.push(Move { before: @game, from })
  play_with_replies(edit @game, from, @skill)
}

fn Session.redo(edit self) -> List<Text> {
  if @waiting.is_empty() { return [story.nothing_to_redo] }
  move = @waiting.remove(0)
  @standing.push(move)
  play_with_replies(edit @game, move.from, @skill)
}

// Takes back the move with this number, and all after it.
fn Session.undo_to(edit self, number: Int) -> List<Text> {
  proved require 1 <= number <= @standing.size

  @game = @standing[number - 1].before
  @waiting = @standing.split_off(number - 1) + @waiting
  story.taken_back(number, @game)
}

fn preview(game: Game, from: Patch) -> List<Text> {
  if game.refusal(from) is some(refusal) { return [story.refusal(refusal, from)] }
  var imagined = copy game
  turn = imagined.play(from)
  story.preview(turn, imagined)
}

fn hint(game: Game) -> Text {
  best = computer.best_candidate(game, Skill.hard.depth)
  story.hint(best.from, Outlook.of_rank(best.rank))
}

fn play_with_replies(edit game: Game, from: Patch, skill: Skill) -> List<Text> {
  proved require game.refusal(from) is none

  turn = game.play(from)
  var lines = story.report(turn, game)
  lines.append(computer_turns(edit game, skill))
  lines
}

// Plays for the computer until it's the human's turn or the game is over.
fn computer_turns(edit game: Game, skill: Skill) -> List<Text> {
  claim game.is_over() or game.mover == :human
  claim game == after_replies(old game, skill.depth)

  // The computer never takes the human's turn, or scores for them.
  claim if (old game).mover == :human { game == old game }
  claim game.human.served == (old game).human.served
  claim game.turns_left() <= (old game).turns_left()

  var lines = List<Text>()
  while not game.is_over() and game.mover == :computer {
    invariant after_replies(game, skill.depth) == after_replies(old game, skill.depth)
    decreases game.turns_left()

    from = computer.choose(game, skill.depth)
    turn = game.play(from)
    lines.append(story.report(turn, game))
  }

  lines
}

// The game once the computer has played its choice, for as long as it has the move.
spec fn after_replies(game: Game, depth: Int) -> Game {
  decreases game.turns_left()

  from = reply(game, depth) else return game
  next = played(game, from)

  // Every move brings the end nearer. The test is only here to show that the recursion ends.
  if next.turns_left() < game.turns_left() { after_replies(next, depth) } else { next }
}

// For claims. A recursive spec function can only call the search through an optional result.
fn reply(game: Game, depth: Int) -> Patch? {
  if game.is_over() or game.mover == :human or depth < 1 { return none }
  computer.choose(game, depth)
}
