// A cap is the champion's line, or just the name, where it lies past the end of a stem. The stem
// may meet it anywhere, even at a gap.
import ./bracket { Label }
import ./pieces { Piece }
import ./strokes { Figure, Upright }

// Looks past each end of the stem that sticks out beyond the finalists' rows. Returns the pieces of
// a cap that has a name, or none. Text that's further from the stem than `reach` is a note.
pub fn find(
  figure: Figure,
  stem: Upright,
  upper_row: Int,
  lower_row: Int,
  reach: Int,
) -> List<Piece> {
  near = candidates(figure, stem).filter(piece => distance(stem, piece) <= reach)
  above = near.filter(piece => piece.row == stem.top - 1)
  if stem.top < upper_row and is_named_cap(stem, above) { return above }

  // The row under the stem may be for a name above the line.
  var below = near.filter(piece => piece.row == stem.bottom + 1)
  further = near.filter(piece => piece.row == stem.bottom + 2)
  if not below.any(piece => piece.has_strokes) and further.any(piece => piece.has_strokes) {
    below += further
  }

  if stem.bottom > lower_row and is_named_cap(stem, below) { below } else { [] }
}

// Besides what's loose, a part of a cap may meet the stem at a bare corner, or have a tick across
// it, as "__Disney+__" has.
fn candidates(figure: Figure, stem: Upright) -> List<Piece> {
  arms = stem.arms.map(arm => figure.lines[arm.line])
  spurs = arms.filter(line => line.left is none or line.right is none)
  ticked = figure.lines.filter(line => line.left is none and line.right is none)
  figure.loose
    + figure.captions.filter(piece => is_in_line(stem, piece))
    + (spurs + ticked).flat_map(line => line.parts)
}

// A name that isn't at the stem needs a line or a heading that leads to it. With names on both
// sides, they're titles.
fn is_named_cap(stem: Upright, cap: [Piece]) -> Bool {
  named = cap.filter(piece => not piece.label.text.is_empty())
  if named.any(piece => is_in_line(stem, piece)) { return true }

  unnamed = cap.filter(piece => piece.label.text.is_empty())
  is_left = named.any(piece => piece.last < stem.column)
  is_right = named.any(piece => piece.first > stem.column)
  is_left != is_right
    and unnamed.any(piece => is_in_line(stem, piece) or (piece.first > stem.column) == is_left)
}

// Returns the name that's nearest to the stem.
pub fn name(stem: Upright, cap: [Piece]) -> Label? {
  named = cap.filter(piece => not piece.label.text.is_empty())
  named.min_by(piece => (distance(stem, piece), piece.row))?.label
}

fn distance(stem: Upright, piece: Piece) -> Int {
  max(0, max(piece.first - stem.column, stem.column - piece.last))
}

pub fn is_in_line(stem: Upright, piece: Piece) -> Bool { distance(stem, piece) <= 1 }
