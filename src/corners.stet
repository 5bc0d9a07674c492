// A bar needs no corner to be drawn. A line can meet it in the cell just past its top or its foot.
import ./grid { Grid }
import ./pieces { Piece, Side }

// The last cell of a bar. `inward` is the step from there to the rest of it, 1 or -1.
pub data BarEnd { row: Int, column: Int, inward: Int }

// Returns the bar that one end of a piece meets at a bare corner. The piece may stop beside the
// corner's cell, or run into it. An underscore is too low in its row to meet the bar above.
pub fn bar_past(grid: Grid, piece: Piece, side: Side) -> BarEnd? {
  end = piece.end(side)
  for inward in [1, -1] {
    if inward == -1 and grid.mark(piece.row, end) != :dash { continue }
    for column in [end + side.step, end] {
      row = piece.row + inward
      if grid.mark(row, column) == :bar { return BarEnd { row, column, inward } }
    }
  }

  none
}

// A line stops at a bare corner, as it does at a marked one, whatever else is in its row.
pub fn stops(grid: Grid, piece: Piece, side: Side) -> Bool {
  bar_past(grid, piece, side) is some(bar) and is_open(grid, bar)
}

// A bar that has two lines for each winner's needs no corner, so a line near its end only passes
// by.
fn is_open(grid: Grid, bar: BarEnd) -> Bool {
  var left = 0, right = 0, row = bar.row
  while grid.mark(row, bar.column).is_upright() {
    if grid.mark(row, bar.column - 1).is_level() { left += 1 }
    if grid.mark(row, bar.column + 1).is_level() { right += 1 }
    row += bar.inward
  }

  max(left, right) < max(2, 2 * min(left, right))
}
