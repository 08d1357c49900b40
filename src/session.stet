// The conversation with the player: a command comes in, and lines go out.
import ./board
import ./command { Command }
import ./computer { Skill }
import ./game { Game, Outcome }
import ./history { History }
import ./review
import ./ring { Patch }
import ./specs/commands { is_obeyed }
import ./specs/fresh_run { after_replies, first_position }
import ./story

pub type Session { history: History, has_quit: Bool = false }

// Returns the session, and the lines that lead up to the human's first move.
pub fn start(take opening: Game, skill: Skill) -> (Session, List<Text>) {
  claim terminates
  claim result.0.history.skill == skill
    and result.0.history.game == after_replies(opening, skill.depth)
  claim result.0.history.standing == [] and result.0.history.waiting == []

  var lines = board.draw(opening)
  (begun, outcomes) = history.begin(opening, skill)
  lines.append(story.report(outcomes))
  (Session { history: begun }, lines)
}

pub fn Session.is_open(self) -> Bool { not @has_quit }

pub fn Session.prompt(self) -> Text {
  claim terminates

  story.prompt(@history.game)
}

pub fn Session.respond(edit self, command: Command) -> List<Text> {
  require @is_open()

  claim terminates
  claim is_obeyed(command, old @history, @history)

  // The level and the start of the game never change.
  claim @history.skill == old @history.skill
  claim first_position(@history.standing, @history.game)
    == first_position(old @history.standing, old @history.game)

  // A hint is for the game as it stands, and a review is of the moves that stand.
  claim if command is :hint and not @history.game.is_over() {
    result == [story.hint(computer.hint(@history.game))]
  }

  claim if command is :review {
    result == story.review(@history.standing.map(move => review.assess(move)))
  }

  match command {
    :lift(_) | :preview(_) | :hint if @history.game.is_over() => [story.nothing_to_flip]
    :lift(from) => @lift(from)
    :preview(from) => preview(@history.game, from)
    :hint => [story.hint(computer.hint(@history.game))]
    :undo if @history.standing.is_empty() => [story.no_moves]
    :undo => @undo_to(@history.standing.size)
    :undo_to(some(number)) => @undo_to(number)
    :undo_to(none) => [story.no_such_move]
    :redo => @redo()
    :review => story.review(@history.standing.map(move => review.assess(move)))
    :board => board.draw(@history.game)
    :help => [story.rules]
    :quit => {
      @has_quit = true
      [story.farewell]
    }
    :unknown => [story.reminder]
  }
}

fn Session.lift(edit self, from: Patch) -> List<Text> {
  if @history.game.refusal(from) is some(refusal) { return [story.refusal(refusal, from)] }
  story.report(@history.play(from))
}

fn Session.redo(edit self) -> List<Text> {
  if @history.waiting.is_empty() { return [story.nothing_to_redo] }
  story.report(@history.redo())
}

fn Session.undo_to(edit self, number: Int) -> List<Text> {
  if not (1 <= number <= @history.standing.size) { return [story.no_such_move] }
  @history.undo_to(number)
  story.taken_back(number, @history.game)
}

fn preview(game: Game, from: Patch) -> List<Text> {
  if game.refusal(from) is some(refusal) { return [story.refusal(refusal, from)] }
  var imagined = copy game
  turn = imagined.play(from)
  story.preview(Outcome { turn, after: imagined })
}
