// Tells a name's hyphens from the strokes of a line. Three checks share the work, in this order:
// 1. The grid settles what one cell's neighbors can. A hyphen with text against both sides, as in
//    "Winston-Salem", is text from the start, and so is the dot in "St.-Denis". No other module
//    sees them as strokes.
// 2. The rest, as in "Loyola - Chicago", are still strokes while a row is cut into pieces. There
//    `is_blank_in_name` keeps a blank beside one from passing for a bare corner.
// 3. Once a piece is whole, `is_hyphenated_name` decides whether it's a name above a line. If not,
//    it's a line, and its label keeps the hyphens that are between its words.
import ./corners
import ./grid { Grid }
import ./labels
import ./names
import ./pieces { Piece }
import ./sides { Side }

// A stem may end at a blank in "Loyola - Chicago". But if a line leaves the bar in the next row,
// the words after the blank are above that line.
pub fn is_blank_in_name(grid: Grid, row: Int, column: Int) -> Bool {
  beside = [column - 1, column + 1]
  beside.any(next => grid.mark(row, next).is_level() and is_between_words(grid, row, next))
    and not (grid.mark(row + 1, column) == :bar
      and beside.any(next => grid.mark(row + 1, next).is_level()))
}

// Just above a line, "J.-L. Struff" is a name like any other, and not a line with two names on it.
pub fn is_hyphenated_name(grid: Grid, piece: Piece) -> Bool {
  Piece { row, first, last, .. } = piece
  var strokes = List<Int>()
  for column in first..=last {
    if not grid.mark(row, column).is_level() { continue }
    if not is_between_words(grid, row, column) { return false }
    strokes.push(column)
  }

  below = Piece { ..piece, row: row + 1 }
  if not (below.has_mark(grid, :dash) or below.has_mark(grid, :underscore)) { return false }

  // A dot that's beyond the strokes is a corner that has come away, and not a word.
  if labels.find(grid, row, first, strokes[0]) is none { return false }
  if labels.find(grid, row, strokes[strokes.size - 1], last) is none { return false }

  // Where entrants have no row between them, it may be the upper one's whole line.
  is_over_name =
    labels.find(grid, row + 1, first, last) is some(label) and not names.is_lone_number(label.text)
  not (is_over_name and Side.all.any(side => {
    grid.mark(row, piece.column_beside(grid, side)).is_upright() or corners.stops(grid, piece, side)
  }))
}

// One or two level strokes between words, as in "Loyola - Chicago", may be part of a name.
fn is_between_words(grid: Grid, row: Int, column: Int) -> Bool {
  (left, right) = (grid.mark(row, column - 1).is_level(), grid.mark(row, column + 1).is_level())
  (first, last) = (if left { column - 1 } else { column }, if right { column + 1 } else { column })
  last - first < 2
    and has_text_beside(grid, row, first, :left)
    and has_text_beside(grid, row, last, :right)
}

// Whether there's text next to a cell, or one blank away.
fn has_text_beside(grid: Grid, row: Int, column: Int, side: Side) -> Bool {
  next = grid.mark(row, column + side.step)
  (if next == :blank { grid.mark(row, column + 2 * side.step) } else { next }) == :text
}
