// Reads a line that the player typed.
import ./ring { Patch, patch_count }

pub type Command =
  | lift(Patch)
  | preview(Patch)
  | hint
  | undo
  | undo_to(Int?)  // It holds none if the word isn't a number.
  | redo
  | review
  | board
  | help
  | quit
  | unknown

pub fn parse(line: Str) -> Command {
  claim terminates

  // A line is a move just if it's a patch's number, by itself.
  claim every patch: Patch {
    (result == :lift(patch))
      == (line.lower_ascii().word_list() is [word] and parsed_int(word) == patch + 1)
  }

  // Only their own words are read as the other commands that change the game.
  spec words = line.lower_ascii().word_list()
  claim (result == :undo) == (words is ["undo"]) and (result == :redo) == (words is ["redo"])
  claim (result is :undo_to(_)) == (words is ["undo", "to", _])
  claim if result is :undo_to(number) { words is [_, _, word] and word.to_int() == number }

  lowered = line.lower_ascii()
  match lowered.words().list() {
    ["hint"] => :hint
    ["undo"] => :undo
    ["undo", "to", word] => :undo_to(word.to_int())
    ["redo"] => :redo
    ["review"] => :review
    ["board"] => :board
    ["help" | "?"] => :help
    ["quit" | "q"] => :quit
    ["try", word] if parse_patch(word) is some(patch) => :preview(patch)
    [word] if parse_patch(word) is some(patch) => :lift(patch)
    else => :unknown
  }
}

fn parse_patch(word: Str) -> Patch? {
  number = try word.to_int()
  if 1 <= number <= patch_count { number - 1 } else { none }
}
