// Sorts a drawing's pieces into level lines, their captions, and notes.
import ./captions
import ./grid { Grid }
import ./pieces { Piece }
import ./precedence
import ./sides { Side }
import ./spans { Cuts }

// Each line is a list of its parts, and they're in order from the top. Captions are the names that
// lines took from above them, and notes are the other text.
pub data Writing { lines: List<List<Piece>>, captions: List<Piece>, notes: List<Piece> }

pub fn find(grid: Grid, cuts: Cuts) -> Writing {
  var lines = List<List<Piece>>(), taken = List<Piece>(), notes = List<Piece>()
  var text_above = List<Piece>()

  // Bare text waits a row, to see if a line is under it. So this goes one past the last row.
  for row in 0..=grid.height() {
    var stroked = List<List<Piece>>(), text = List<Piece>()
    for span in spans.in_row(grid, row, cuts.get(row) else []) {
      if stroked_line(grid, span) is some((from, to)) {
        stroked.push(span[from..to])
        text += span[..from] + span[to..]
      } else {
        text += span
      }
    }

    taken += captions.attach(grid, edit stroked, edit text_above)
    for piece in text_above {
      if is_overwritten_line(grid, piece) { lines.push([piece]) } else { notes.push(piece) }
    }

    lines += stroked
    text_above = text
  }

  Writing { lines, captions: taken, notes }
}

// A span has at most one line. Returns the range of its pieces.
fn stroked_line(grid: Grid, span: [Piece]) -> (Int, Int)? {
  from = try span.find_where(piece => piece.has_strokes)
  to = 1 + try span.find_last_where(piece => piece.has_strokes)
  if spans.is_final_line(grid, span) { return (0, span.size) }

  precedence.widen_to_name(grid, span, from, to)
}

// A name may cover every stroke of its line. Unlike a note, it's then right against an upright, or
// next to a joint or an end of one.
fn is_overwritten_line(grid: Grid, piece: Piece) -> Bool {
  Side.all.any(side => {
    column = piece.column_beside(grid, side)
    mark = grid.mark(piece.row, column)
    passes_by = mark == :bar
      and not grid.is_slash(piece.row, column)
      and grid.mark(piece.row - 1, column).joins_down
      and grid.mark(piece.row + 1, column).joins_up
    mark.is_upright() and (column == piece.end(side) + side.step or not passes_by)
  })
}
