// A cap is the champion's line, or just the name, where it lies past the end of a stem. The stem
// may meet it anywhere, even at a gap.
import ./bracket { Label }
import ./pieces { Piece }
import ./strokes { Figure, Line, Upright }

// Looks past each end of the stem that sticks out beyond the finalists' rows. Returns the pieces of
// a cap that has a name, or none. Text that's further from the stem than `reach` is a note.
pub fn find(
  figure: Figure,
  stem: Upright,
  upper_row: Int,
  lower_row: Int,
  reach: Int,
) -> List<Piece> {
  above = pieces_in_row(figure, stem, stem.top - 1, reach)
  if stem.top < upper_row and name(stem, above) is not none { return above }

  // The row under the stem may be for a name above the line.
  var below = pieces_in_row(figure, stem, stem.bottom + 1, reach)
  further = pieces_in_row(figure, stem, stem.bottom + 2, reach)
  if not below.any(piece => piece.has_strokes) and further.any(piece => piece.has_strokes) {
    below += further
  }

  if stem.bottom > lower_row and name(stem, below) is not none { below } else { [] }
}

// Returns what's in one row near the stem, with no part of the bracket in between.
fn pieces_in_row(figure: Figure, stem: Upright, row: Int, reach: Int) -> List<Piece> {
  var found = figure.loose.filter(piece => piece.row == row)
    + figure.captions.filter(piece => piece.row == row and is_in_line(stem, piece))
  var walls = figure.uprights
    .filter(upright => not upright.is_step and upright.top <= row <= upright.bottom)
    .map(upright => upright.column)
  for at, line in figure.lines {
    parts = line.parts.filter(part => part.row == row)
    if may_be_cap(stem, at, line) { found += parts } else { walls += parts.map(part => part.first) }
  }

  left = walls.filter(column => column < stem.column).max() else -1
  right = walls.filter(column => column > stem.column).min() else Int.max_value()
  found.filter(piece => distance(stem, piece) <= reach and left < piece.first < right)
}

// Besides what's loose, a part of a cap may meet the stem at a bare corner, or have a tick across
// it, as "__Disney+__" has.
fn may_be_cap(stem: Upright, at: Size, line: Line) -> Bool {
  match (line.left, line.right) {
    (none, none) => true
    (some(_), some(_)) => false
    else => stem.arms.any(arm => arm.line == at)
  }
}

// A cap's line starts at the stem, so it has to touch the stem or lie across it.
pub fn name(stem: Upright, cap: [Piece]) -> Label? {
  touching = cap.filter(piece => is_in_line(stem, piece))
  aside = cap.filter(piece => not is_in_line(stem, piece))
  if touching.is_empty() and not is_on_both_sides(stem, aside) { return none }

  // Names that are off to the side are titles if there's one at the stem, or one on each side.
  are_titles = touching.any(piece => piece.is_more_than_number())
    or is_on_both_sides(stem, pieces.likeliest_names(aside))
  texts = pieces.texts_of(if are_titles { touching } else { cap })
  pieces.likeliest_names(texts).min_by(text => (distance(stem, text), text.row))?.label
}

fn is_on_both_sides(stem: Upright, aside: [Piece]) -> Bool {
  aside.any(piece => piece.last < stem.column) and aside.any(piece => piece.first > stem.column)
}

fn distance(stem: Upright, piece: Piece) -> Int {
  max(0, max(piece.first - stem.column, stem.column - piece.last))
}

pub fn is_in_line(stem: Upright, piece: Piece) -> Bool { distance(stem, piece) <= 1 }
