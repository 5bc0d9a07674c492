// The pieces that a drawing's rows are cut into, and where each one lies.
import ./bracket { Label }
import ./grid { Grid, Mark }
import ./sides { Side }

// A run of text and level strokes in one row, from column `first` to `last`, inclusive. The hyphens
// of a name that's above a line don't count as strokes.
pub data Piece {
  row: Int,
  first: Int,
  last: Int,
  has_strokes: Bool,
  has_heading: Bool,           // As in "Champion: ___", which labels.stet leaves out of the label.
  label: Label,                // What's typed in the piece itself, after any heading.
  captions: List<Piece> = [],  // The texts above a blank line, from the left.
}

// Whether there's a name on the piece or above it. precedence.stet chooses among several.
pub fn Piece.is_named(self) -> Bool {
  not @label.text.is_empty() or @captions.any(caption => not caption.label.text.is_empty())
}

pub fn Piece.end(self, side: Side) -> Int {
  if side == :left { @first } else { @last }
}

pub fn Piece.has_mark(self, grid: Grid, mark: Mark) -> Bool {
  for column in @first..=@last {
    if grid.mark(@row, column) == mark { return true }
  }

  false
}

// Returns the column of the upright that the piece would meet, which may be one blank away.
pub fn Piece.column_beside(self, grid: Grid, side: Side) -> Int {
  next = @end(side) + side.step
  if grid.mark(@row, next) == :blank { next + side.step } else { next }
}

// Whether two pieces have a column in common.
pub fn Piece.overlaps(self, other: Piece) -> Bool { @first <= other.last and other.first <= @last }

// Returns 0 for a column that the piece covers.
pub fn Piece.distance_to(self, column: Int) -> Int { max(0, max(@first - column, column - @last)) }

// Whether the piece covers a column, or ends right beside it.
pub fn Piece.touches(self, column: Int) -> Bool { @distance_to(column) <= 1 }

// Such text is the name of the line under it, and not of one beside it. It may stick out a little.
pub fn Piece.is_over_blank_line(self, grid: Grid) -> Bool {
  below = List.filled_by(@last + 1 - @first, at => grid.mark(@row + 1, @first + at))
  not below.has(:text) and 2 * below.count(mark => mark.is_level()) > below.size
}
