// A bar needs no corner to be drawn. A line can meet it in the cell just past its top or its foot.
import ./grid { Grid }
import ./pieces { Piece }
import ./sides { Side }

// The last cell of a bar. `inward` is the step from there to the rest of it, 1 or -1.
pub data BarEnd { row: Int, column: Int, inward: Int }

// Returns the bar that one end of a piece meets at a bare corner. The piece may stop beside the
// corner's cell, or run into it.
pub fn bar_past(grid: Grid, piece: Piece, side: Side) -> BarEnd? {
  end = piece.end(side)
  for inward in [1, -1] {
    for column in [end + side.step, end] {
      bar = BarEnd { row: piece.row + inward, column, inward }
      if grid.mark(bar.row, column) == :bar
          and (inward == 1 or reaches_foot(grid, piece, side, bar)) {
        return bar
      }
    }
  }

  none
}

// An underscore is too low in its row to meet the bar above. A name may hide the end of a line of
// dashes, but not where the foot has a line on that side already.
fn reaches_foot(grid: Grid, piece: Piece, side: Side, foot: BarEnd) -> Bool {
  grid.mark(piece.row, piece.end(side)) == :dash
    or (not piece.has_mark(grid, :underscore)
      and not grid.mark(foot.row, foot.column - side.step).is_level()
      and is_open(grid, foot))
}

// A line stops at a bare corner, as it does at a marked one, whatever else is in its row.
pub fn stops(grid: Grid, piece: Piece, side: Side) -> Bool {
  bar_past(grid, piece, side) is some(bar) and is_open(grid, bar)
}

// Whether a blank cell is placed to be the bare corner of a line beside it.
pub fn is_corner(grid: Grid, row: Int, column: Int) -> Bool {
  beside = [grid.mark(row, column - 1), grid.mark(row, column + 1)]
  beside.any(mark => mark.is_level()) and touches_open_bar(grid, row, column, beside.has(:dash))
}

// The two finalists may share one unbroken line, which the stem meets with no joint. Returns the
// stem's column, if this piece is such a line.
pub fn joint_in(grid: Grid, piece: Piece) -> Int? {
  if not Side.all.all(side => grid.mark(piece.row, piece.column_beside(grid, side)).is_upright()) {
    return none
  }

  for column in piece.first + 1..piece.last {
    mark = grid.mark(piece.row, column)

    // A slash is the corner of a match, and never a stem.
    if mark == :text or [-1, 1].any(step => grid.is_slash(piece.row + step, column)) { continue }
    if touches_open_bar(grid, piece.row, column, mark == :dash) { return column }
  }

  none
}

fn touches_open_bar(grid: Grid, row: Int, column: Int, can_reach_foot: Bool) -> Bool {
  [1, -1].any(inward => {
    (inward == 1 or can_reach_foot)
      and grid.mark(row + inward, column) == :bar
      and is_open(grid, BarEnd { row: row + inward, column, inward })
  })
}

// A line near the end of a bar only passes by if the bar needs no corner there. That's so if it has
// two lines for each winner's already, or its foot stands on an underscore.
fn is_open(grid: Grid, bar: BarEnd) -> Bool {
  is_underlined = Side.all.any(side => grid.mark(bar.row, bar.column + side.step) == :underscore)
  if bar.inward == -1 and is_underlined { return false }

  var left = 0, right = 0, row = bar.row
  while grid.mark(row, bar.column).is_upright() {
    if grid.mark(row, bar.column - 1).is_level() { left += 1 }
    if grid.mark(row, bar.column + 1).is_level() { right += 1 }
    row += bar.inward
  }

  max(left, right) < max(2, 2 * min(left, right))
}
