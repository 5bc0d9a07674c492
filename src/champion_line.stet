// Finds the champion's line, or just the name, where it lies past the end of a stem. The stem may
// meet it anywhere, even at a gap.
import ./pieces { Piece }
import ./precedence
import ./strokes { Figure, Line, Upright }

// Looks past each end of the stem that sticks out beyond the finalists' rows. Returns the pieces of
// a line that has a name, or none. Text that's further from the stem than `reach` is a note.
pub fn find(
  figure: Figure,
  stem: Upright,
  upper_row: Int,
  lower_row: Int,
  reach: Int,
) -> List<Piece> {
  above = pieces_in_row(figure, stem, stem.top - 1, reach)
  if stem.top < upper_row and precedence.name_at_stem(above, stem.column) is not none {
    return above
  }

  // The row under the stem may be for a name above the line.
  var below = pieces_in_row(figure, stem, stem.bottom + 1, reach)
  further = pieces_in_row(figure, stem, stem.bottom + 2, reach)
  if not below.any(piece => piece.has_strokes) and further.any(piece => piece.has_strokes) {
    below += further
  }

  if stem.bottom > lower_row and precedence.name_at_stem(below, stem.column) is not none {
    below
  } else {
    []
  }
}

// Returns what's in one row near the stem, with no part of the bracket in between.
fn pieces_in_row(figure: Figure, stem: Upright, row: Int, reach: Int) -> List<Piece> {
  var found = figure.loose.filter(piece => piece.row == row)
    + figure.captions.filter(piece => piece.row == row and piece.touches(stem.column))
  var walls = figure.uprights
    .filter(upright => not upright.is_step and upright.top <= row <= upright.bottom)
    .map(upright => upright.column)
  for at, line in figure.lines {
    parts = line.parts.filter(part => part.row == row)
    if may_be_part(stem, at, line) {
      found += parts
    } else {
      walls += parts.map(part => part.first)
    }
  }

  left = walls.filter(column => column < stem.column).max() else -1
  right = walls.filter(column => column > stem.column).min() else Int.max_value()
  found.filter(piece => piece.distance_to(stem.column) <= reach and left < piece.first < right)
}

// Besides what's loose, a part of the line may meet the stem at a bare corner, or have a tick
// across it, as "__Disney+__" has.
fn may_be_part(stem: Upright, at: Size, line: Line) -> Bool {
  match (line.left, line.right) {
    (none, none) => true
    (some(_), some(_)) => false
    else => stem.arms.any(arm => arm.line == at)
  }
}
