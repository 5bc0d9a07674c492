// Follows a drawing's strokes to find its uprights, and the lines that run between them.
import ./corners
import ./grid { Grid }
import ./level_lines
import ./pieces { Piece }
import ./sides { Side }
import ./spans { Cuts }

// An unbroken vertical stroke. Its arms are in order from the top.
pub data Upright { column: Int, top: Int, bottom: Int, arms: List<Arm> = [], is_step: Bool = false }

// A line where it meets an upright, and which side of the upright it's on.
pub data Arm { line: Size, side: Side, row: Int }

// A level stroke, and the uprights at its ends. Wide gaps divide it into parts, each with a label.
pub data Line { parts: List<Piece>, left: Size?, right: Size? }

pub fn Line.end(self, side: Side) -> Size? {
  if side == :left { @left } else { @right }
}

// Returns the outermost part on one side.
pub fn Line.tip(self, side: Side) -> Piece {
  @parts[if side == :left { 0 } else { @parts.size - 1 }]
}

// `loose` has the pieces that aren't joined to any upright, and `captions` the names that lines
// took from above them.
pub data Figure {
  uprights: List<Upright>,
  lines: List<Line>,
  loose: List<Piece>,
  captions: List<Piece>,
}

// The upright that passes through each (row, column).
type UprightCells = Map<(Int, Int), Size>

pub fn trace(grid: Grid, cuts: Cuts = Cuts()) -> Figure {
  var (uprights, cells) = find_uprights(grid)
  writing = level_lines.find(grid, cuts)
  var lines = List<Line>(), loose = writing.notes
  for parts in writing.lines {
    row = parts[0].row
    left = upright_at_end(grid, cells, parts[0], :left)
    right = upright_at_end(grid, cells, parts[parts.size - 1], :right)
    if left is none and right is none {
      loose += parts
      continue
    }

    if left is some(at) {
      uprights[at].arms.push(Arm { line: lines.size, side: :right, row })
    }

    if right is some(at) {
      uprights[at].arms.push(Arm { line: lines.size, side: :left, row })
    }

    lines.push(Line { parts, left, right })
  }

  var figure = Figure { uprights, lines, loose, captions: writing.captions }
  add_covered_entrants(grid, cells, edit figure)
  figure
}

// An entrant's name may cover every stroke of a line that ends at a bare corner. It looks just like
// a note, so it's taken for a line only if the match is short of one.
fn add_covered_entrants(grid: Grid, cells: UprightCells, edit figure: Figure) {
  var candidates = Map<(Size, Side), List<Piece>>()
  for piece in figure.loose.filter(piece => not piece.has_strokes) {
    for side in Side.all {
      bar = corners.bar_past(grid, piece, side.opposite()) else continue
      if bar.column == piece.end(side.opposite()) { continue }
      at = cells.get((bar.row, bar.column)) else panic("a bar is part of an upright")
      candidates.get_or_insert((at, side), []).push(piece)
    }
  }

  var added = Set<Piece>()
  for (at, side), names in candidates {
    if not is_short_of(grid, figure, at, side, names.size) { continue }
    for name in names {
      figure.uprights[at].arms.push(Arm { line: figure.lines.size, side, row: name.row })
      (left, right): (Size?, Size?) = if side == :left { (none, at) } else { (at, none) }
      figure.lines.push(Line { parts: [name], left, right })
      added.add(name)
    }

    figure.uprights[at].arms.sort_by(arm => arm.row)
  }

  figure.loose.retain(piece => not added.has(piece))
}

// Whether an upright would be a match of two entrants, given this many more on one side.
fn is_short_of(grid: Grid, figure: Figure, at: Size, side: Side, count: Int) -> Bool {
  upright = figure.uprights[at]
  feeders = upright.arms.filter(arm => arm.side == side)
  [winner] = upright.arms.filter(arm => arm.side != side) else return false

  // A tick across a line of dashes, or between words, is complete as it is.
  is_tick = grid.mark(winner.row, upright.column + side.step) is :dash | :blank
  feeders.size + count == 2
    and feeders.all(
      arm => figure.lines[arm.line].end(side) is none and not (arm.row == winner.row and is_tick)
    )
}

fn find_uprights(grid: Grid) -> (List<Upright>, UprightCells) {
  var uprights = List<Upright>(), cells = UprightCells()
  for row in 0..grid.height() {
    for column in 0..grid.width(row) {
      mark = grid.mark(row, column)
      if mark.joins_up and grid.mark(row - 1, column).joins_down {
        above = cells.get((row - 1, column)) else panic("the row above was searched first")
        uprights[above].bottom = row
        cells[(row, column)] = above
      } else if mark.is_upright() {
        cells[(row, column)] = uprights.size
        uprights.push(Upright { column, top: row, bottom: row })
      }
    }
  }

  (uprights, cells)
}

// Returns the upright that a line's outermost piece meets, in its own row or at a bare corner.
fn upright_at_end(grid: Grid, cells: UprightCells, piece: Piece, side: Side) -> Size? {
  if cells.get((piece.row, piece.column_beside(grid, side))) is some(at) { return at }

  bar = try corners.bar_past(grid, piece, side)
  cells.get((bar.row, bar.column))
}
