// Draws the game as lines of plain text.
import ./game { Game, Tally }
import ./griddle { Griddle }
import ./ring { Patch }

type Row = [Patch; 4]

// From left to right, so that sowing runs counterclockwise.
const far_row: Row = [7, 6, 5, 4]
const near_row: Row = [0, 1, 2, 3]

const cell_width = 5

pub fn draw(game: Game) -> List<Text> {
  griddle = game.griddle
  var lines: List<Text> = [score_line("Computer", game.computer)]
  for cells in stack_cells(griddle, far_row) { lines.push(spaced(" ", cells)) }
  lines.push(track(".", "--<--", far_row))
  lines.push(spaced("|", flames(griddle, far_row)))
  lines.push(spaced("|", far_row.map(_ => "")))
  for cells in stack_cells(griddle, near_row) { lines.push(spaced("|", cells)) }
  lines.push(track("'", "-->--", near_row))
  lines.push(spaced(" ", flames(griddle, near_row)))
  lines.push(score_line("You", game.human))
  lines.push("  Still cooking: {griddle.cooking_count()}")
  lines
}

// Players count the patches from 1.
pub fn number(patch: Patch) -> Int { patch + 1 }

fn score_line(name: Str, tally: Tally) -> Text {
  "  {name}: {tally.served} served - {tally.burnt} burnt = {tally.score()}"
}

// One line across the ring, with a cell for each patch of a row.
fn line_across(edge: Str, gap: Str, cells: [Text]) -> Text {
  middle = cells.map(cell => cell.pad_end(cell_width)).join(gap)
  "  {edge}{gap}{middle}{gap}{edge}".trim_end()
}

fn spaced(edge: Str, cells: [Text]) -> Text { line_across(edge, "     ", cells) }

fn track(corner: Str, arrow: Str, row: Row) -> Text {
  line_across(corner, arrow, row.map(patch => "[ {number(patch)} ]"))
}

// A `^` for each level of heat, centered in the patch's cell.
fn flames(griddle: Griddle, row: Row) -> List<Text> {
  row.map(patch => {
    heat = griddle.heats[patch]
    " ".repeat((cell_width - heat) / 2) + "^".repeat(heat)
  })
}

// The cells of a row's stacks, a line at a time from the top of the tallest.
fn stack_cells(griddle: Griddle, row: Row) -> List<List<Text>> {
  tallest = row.map(patch => griddle.stacks[patch].size).max() else panic("a row has patches")
  List.filled_by(tallest, height => row.map(patch => piece_cell(griddle, patch, height))).reversed()
}

fn piece_cell(griddle: Griddle, patch: Patch, height: Int) -> Text {
  id = griddle.stacks[patch].get(height) else return ""
  piece = griddle.pieces[id]
  is_about_to_burn = height == 0 and piece.cooked(griddle.heats[patch]).is_burnt()
  finished_mark = if piece.is_finished() { "*" } else { " " }
  burn_mark = if is_about_to_burn { "!" } else { "" }
  "{finished_mark}{piece.up()}/{piece.down()}{burn_mark}"
}
