// A bar needs no corner to be drawn. A line can meet it in the cell just past its top or its foot.
import ./grid { Grid }
import ./pieces { Piece, Side }

// The last cell of a bar. `inward` is the step from there to the rest of it, 1 or -1.
pub data BarEnd { row: Int, column: Int, inward: Int }

// Returns the bar that one end of a piece meets at a bare corner. The piece may stop beside the
// corner's cell, or run into it.
pub fn bar_past(grid: Grid, piece: Piece, side: Side) -> BarEnd? {
  end = piece.end(side)
  for inward in [1, -1] {
    for column in [end + side.step, end] {
      bar = BarEnd { row: piece.row + inward, column, inward }
      if grid.mark(bar.row, column) == :bar
          and (inward == 1 or reaches_foot(grid, piece, side, bar)) {
        return bar
      }
    }
  }

  none
}

// An underscore is too low in its row to meet the bar above. A name may hide the end of a line of
// dashes, but not where the foot has a line on that side already.
fn reaches_foot(grid: Grid, piece: Piece, side: Side, foot: BarEnd) -> Bool {
  grid.mark(piece.row, piece.end(side)) == :dash
    or (not piece.has_mark(grid, :underscore)
      and not grid.mark(foot.row, foot.column - side.step).is_level()
      and is_open(grid, foot))
}

// A line stops at a bare corner, as it does at a marked one, whatever else is in its row.
pub fn stops(grid: Grid, piece: Piece, side: Side) -> Bool {
  bar_past(grid, piece, side) is some(bar) and is_open(grid, bar)
}

// Whether a blank cell is the bare corner of a line beside it, and not just a space in that line.
pub fn is_corner(grid: Grid, row: Int, column: Int) -> Bool {
  beside = [grid.mark(row, column - 1), grid.mark(row, column + 1)]
  [1, -1].any(inward => {
    grid.mark(row + inward, column) == :bar
      and (beside.has(:dash) or (inward == 1 and beside.has(:underscore)))
      and is_open(grid, BarEnd { row: row + inward, column, inward })
  })
}

// A bar that has two lines for each winner's needs no corner, so a line near its end only passes
// by.
fn is_open(grid: Grid, bar: BarEnd) -> Bool {
  var left = 0, right = 0, row = bar.row
  while grid.mark(row, bar.column).is_upright() {
    if grid.mark(row, bar.column - 1).is_level() { left += 1 }
    if grid.mark(row, bar.column + 1).is_level() { right += 1 }
    row += bar.inward
  }

  max(left, right) < max(2, 2 * min(left, right))
}
