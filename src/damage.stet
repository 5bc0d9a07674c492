// Strokes that are left over are damage, and ignoring them could lose an entrant. They're taken for
// decoration only if a blank row sets them apart, and they're closed, like a box around a title.
import ./bracket { Position }
import ./grid { Grid }
import ./layout { Layout }
import ./meeting { Meeting }
import ./pieces { Piece }
import ./precedence
import ./remnants
import ./sides { Side }
import ./strokes { Upright }
import ./unreadable { Unreadable }

// Fails with the first damage that's found.
pub fn check(grid: Grid, layout: Layout, middle: Meeting?) {
  rows = rows_of_bracket(grid, layout)
  past_stem = Set.of(middle?.past_stem else [])
  check_for_broken_upright(layout, rows, middle?.stem)
  check_for_lost_bar(grid, layout, rows, past_stem)
  check_for_stray_slash(grid, layout)
  check_for_false_step(grid, layout, rows, past_stem)
}

data Rows { top: Int, bottom: Int }

fn Rows.has(self, row: Int) -> Bool { @top <= row <= @bottom }

// Returns the rows that no blank row divides from the matches.
fn rows_of_bracket(grid: Grid, layout: Layout) -> Rows {
  rows = layout.forks.map((_, fork) => fork.winner.row)
  var top = rows.min() else fail Unreadable { problem: :no_matches, position: none }
  var bottom = rows.max() else panic("there's a fork")
  while not grid.is_blank(top - 1) { top -= 1 }
  while not grid.is_blank(bottom + 1) { bottom += 1 }
  Rows { top, bottom }
}

// An upright that has lines has to be a match or the stem, unless it's decoration.
fn check_for_broken_upright(layout: Layout, rows: Rows, stem: Size?) {
  in_use = Set.of(layout.forks.map((_, fork) => fork.upright))
  for at, upright in layout.figure.uprights {
    if in_use.has(at) or at == stem { continue }

    if upright.arms.any(arm => rows.has(upright.top) or layout.ends_free(arm)) {
      fail Unreadable { problem: :broken_upright, position: loose_end(upright) }
    }
  }
}

// The damage is likely to be next to an end that has no line.
fn loose_end(upright: Upright) -> Position {
  is_top_joined = upright.arms.any(arm => arm.row <= upright.top)
  Position.of_cell(if is_top_joined { upright.bottom } else { upright.top }, upright.column)
}

// The champion's line is loose too, if it's past the end of the stem, but it's no remnant.
fn check_for_lost_bar(grid: Grid, layout: Layout, rows: Rows, past_stem: Set<Piece>) {
  inside = layout.figure.loose.filter(piece => rows.has(piece.row) and not past_stem.has(piece))
  if remnants.find(grid, layout, inside) is some(piece) { fail loose_line(piece) }
}

// A slash that leads down from the end of a line, with nothing beside it, is read as text. It's all
// that's left of an upright, and the line may now seem to be part of another in its row.
fn check_for_stray_slash(grid: Grid, layout: Layout) {
  for line in layout.figure.lines {
    for piece in line.parts {
      for side in Side.all {
        (row, column) = (piece.row + 1, piece.end(side) + side.step)
        if grid.mark(row, column) == :text
            and grid.text(row, column, column) == (if side == :left { "/" } else { "\\" })
            and stands_alone(grid, row, column) {
          fail Unreadable { problem: :broken_upright, position: Position.of_cell(row, column) }
        }
      }
    }
  }
}

// This looks two cells each way, since the slash in "Ann / Bo" has a blank on each side too.
fn stands_alone(grid: Grid, row: Int, column: Int) -> Bool {
  [-2, -1, 1, 2].all(offset => grid.mark(row, column + offset) == :blank)
}

// When an entrant's line comes away, the rest of its match can look like a step. So a bracket that
// has a step can't have a loose line with a name in its rows, or lined up with the step.
fn check_for_false_step(grid: Grid, layout: Layout, rows: Rows, past_stem: Set<Piece>) {
  var step_columns = Set<Int>()
  for upright in layout.figure.uprights {
    if upright.is_step and rows.has(upright.top) { step_columns.add(upright.column) }
  }

  if step_columns.is_empty() { return }

  for piece in layout.figure.loose + stranded_pieces(layout) {
    if is_named_line(grid, piece)
        and not past_stem.has(piece)
        and (rows.has(piece.row) or would_reach(piece, step_columns)) {
      fail loose_line(piece)
    }
  }
}

// A line that meets an upright ends 0, 1 or 2 columns short of it: in a bare corner's own cell,
// beside the upright, or one blank away.
fn would_reach(piece: Piece, columns: Set<Int>) -> Bool {
  Side.all.any(side => [0, 1, 2].any(short => columns.has(piece.end(side) + short * side.step)))
}

// A bye's stepped line meets nothing if it has come away from its match. Nor does what's left of a
// match with no row between its entrants, which is a line with a tick across it: "_Bo__|_B__".
fn stranded_pieces(layout: Layout) -> List<Piece> {
  is_compact = layout.is_compact()
  layout.figure.lines
    .filter(line => line.left is none and line.right is none)
    .filter(line => is_compact or line.parts.any(part => part.row != line.parts[0].row))
    .flat_map(line => line.parts)
}

// A line with a colon anywhere in it, as in "Name: __Pat__" or "Name: Pat___", is taken for a note.
fn is_named_line(grid: Grid, piece: Piece) -> Bool {
  has_colon = grid.text(piece.row, piece.first, piece.last).has(':')
  piece.has_strokes and piece.is_named() and not has_colon
}

// A loose line has no start, so it's pointed out by the name that's furthest left.
fn loose_line(piece: Piece) -> Unreadable {
  Unreadable { problem: :loose_line, position: precedence.name_on([piece], :left).position }
}
