expect parse("1") == :lift(0) and parse(" 8\t") == :lift(7) and parse("QUIT") == :quit
expect parse("Try  2") == :preview(1)

expect parse(
  each("try", "try 9", "hint 1", "", "0", "9", "-1", "1 2", "1x", "99999999999999999999", "é")
) == :unknown

expect parse("q") == :quit and parse("?") == :help and parse(" Board ") == :board
expect parse("Hint") == :hint
expect parse(" Undo ") == :undo and parse("  UNDO  To  01 ") == :undo_to(1)
expect parse("REDO ") == :redo and parse(" Review") == :review
expect parse(each("redo 1", "undo 3", "undo to", "undo to 1 2", "undo from 1")) == :unknown
