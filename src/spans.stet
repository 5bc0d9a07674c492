// Cuts a drawing's rows into pieces. A span is a group of them, from the left, with no upright,
// bare corner or cut in between.
import ./bracket { Label, Position }
import ./corners
import ./grid { Grid }
import ./hyphens
import ./labels
import ./pieces { Piece }
import ./sides { Side }

// For each row, the columns before which any line has to end.
pub type Cuts = Map<Int, List<Int>>

pub fn in_row(grid: Grid, row: Int, cuts: [Int]) -> List<List<Piece>> {
  var found = List<List<Piece>>(), from = 0
  for limit in cuts.sorted() + [grid.width(row)] {
    found += spans_between(grid, row, from, limit)
    from = limit
  }

  found
}

fn spans_between(grid: Grid, row: Int, from: Int, limit: Int) -> List<List<Piece>> {
  var found = List<List<Piece>>(), is_divided = true, column = from
  while column < limit {
    mark = grid.mark(row, column)
    if mark.is_upright() {
      is_divided = true
    } else if mark != :blank {
      var piece = piece_from(grid, row, column, limit)
      joint = corners.joint_in(grid, piece)
      if joint is some(stem) { piece = piece_from(grid, row, column, stem) }
      if is_divided or corners.stops(grid, piece, :left) { found.push([]) }
      is_divided = corners.stops(grid, piece, :right)
      column = joint else piece.last
      found[found.size - 1].push(piece)
    }

    column += 1
  }

  found
}

// A piece goes on past one blank, or past two if they're in the middle of a name. It stops at a
// corner.
fn piece_from(grid: Grid, row: Int, first: Int, limit: Int) -> Piece {
  var last = first, has_strokes = grid.mark(row, first).is_level()
  for column in first + 1..limit {
    mark = grid.mark(row, column)
    widest_gap = if mark == :text and grid.mark(row, last) == :text { 2 } else { 1 }
    if mark == :blank { continue }
    if mark.is_upright() or column - last - 1 > widest_gap { break }
    if column == last + 2
        and corners.is_corner(grid, row, last + 1)
        and not hyphens.is_blank_in_name(grid, row, last + 1) {
      break
    }

    last = column
    if mark.is_level() { has_strokes = true }
  }

  start = labels.skip_heading(grid, row, first, last)
  label = labels.find(grid, row, start, last)
    else Label { text: "", position: Position.of_cell(row, first) }
  piece = Piece { row, first, last, has_strokes, has_heading: start > first, label }
  if has_strokes and hyphens.is_hyphenated_name(grid, piece) {
    Piece { ..piece, has_strokes: false }
  } else {
    piece
  }
}

// Returns what's left of a piece from its outermost stroke on one side.
pub fn without_text_beyond(grid: Grid, piece: Piece, side: Side) -> Piece {
  require piece.has_strokes

  var end = piece.end(side)
  while not grid.mark(piece.row, end).is_level() { end -= side.step }
  if side == :left {
    piece_from(grid, piece.row, end, piece.last + 1)
  } else {
    piece_from(grid, piece.row, piece.first, end + 1)
  }
}

// On a line in three parts, a finalist's name may cover every stroke of its own part.
pub fn is_final_line(grid: Grid, span: [Piece]) -> Bool {
  [left, _, right] = span else return false
  [(left, Side.left), (right, Side.right)].all(((part, side)) => {
    grid.mark(part.row, part.end(side) + side.step).is_upright()
      and (part.has_strokes or not part.is_over_blank_line(grid))
  })
}
