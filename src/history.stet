// A game against the computer, with the human's moves kept so that they can be taken back.
import ./computer { Skill }
import ./game { Game, Move, Outcome }
import ./ring { Patch }
import ./specs/fresh_run { after_replies, first_position, lead_on_from, reached }

pub type History {
  pub readonly game: Game,
  pub readonly skill: Skill,
  pub readonly standing: List<Move> = [],  // The moves that led to `game`, from the first.
  pub readonly waiting: List<Move> = [],   // The moves that were taken back, from the earliest.
}
  claim @game.is_over() or @game.mover == :human
  // The moves that stand lead to this game, and those that wait lead on from it.
  claim lead_on_from(first_position(@standing, @game), @standing, @skill.depth)
  claim @game == reached(first_position(@standing, @game), @standing, @standing.size, @skill.depth)
  claim lead_on_from(@game, @waiting, @skill.depth)

// Returns the history, and any turns that the computer takes before the human's first move.
pub fn begin(take opening: Game, skill: Skill) -> (History, List<Outcome>) {
  var game = opening
  outcomes = computer.take_turns(edit game, skill)
  (History { game, skill }, outcomes)
}

pub fn History.play(edit self, from: Patch) -> List<Outcome> {
  proved require @game.refusal(from) is none

  @waiting.clear()
  @standing.push(Move { before: @game, from })
  play_with_replies(edit @game, from, @skill)
}

pub fn History.redo(edit self) -> List<Outcome> {
  proved require not @waiting.is_empty()

  move = @waiting.remove(0)
  @standing.push(move)
  play_with_replies(edit @game, move.from, @skill)
}

// Takes back the move with this number, and all after it.
pub fn History.undo_to(edit self, number: Int) {
  proved require 1 <= number <= @standing.size

  @game = @standing[number - 1].before
  @waiting = @standing.split_off(number - 1) + @waiting
}

fn play_with_replies(edit game: Game, from: Patch, skill: Skill) -> List<Outcome> {
  proved require game.refusal(from) is none

  turn = game.play(from)
  var outcomes: List<Outcome> = [Outcome { turn, after: game }]
  outcomes.append(computer.take_turns(edit game, skill))
  outcomes
}
