// A match whose bar was erased or typed over leaves no upright to complain of. Its entrants' lines
// are loose, like notes, and its winner's line passes for an entrant's or the champion's.
import ./grid { Grid }
import ./layout { Layout }
import ./pieces { Piece }
import ./sides { Side }

// The outermost piece of a line that ends free.
data Tip { piece: Piece, is_champion: Bool }

// Returns a line of such a match, if there is one. `loose` has the pieces that could be its own.
pub fn find(grid: Grid, layout: Layout, loose: [Piece]) -> Piece? {
  named = loose.filter(piece => piece.is_named())
  named_rows = Set.of(named.map(piece => piece.row))
  suspects = loose
    .filter(piece => named_rows.has(piece.row) and not piece.has_heading)
    .sorted_by(piece => piece.row)
  is_compact = layout.is_compact()
  for side in Side.all {
    found = find_pair(suspects, find_tips(layout, side), side)
      else suspects.first_where(piece => is_over_lost_bar(grid, piece, side, is_compact))
    if found is not none { return found }
  }

  none
}

// Returns the tips on one side of their lines, in order from the top.
fn find_tips(layout: Layout, side: Side) -> List<Tip> {
  var tips = List<Tip>()
  for at, line in layout.figure.lines {
    if line.end(side) is not none { continue }
    tips.push(Tip { piece: line.tip(side), is_champion: layout.forks.has((at, side)) })
  }

  tips.sorted_by(tip => tip.piece.row)
}

// Looks for two lines, one over the other, with a winner's line between them. `side` is the side of
// the missing bar that they're on.
fn find_pair(suspects: [Piece], tips: [Tip], side: Side) -> Piece? {
  var latest_in_column = Map<Int, Size>()
  for at, lower in suspects {
    // What's loose in a winner's row isn't a feeder, and mustn't hide the one above it.
    to = tips.partition_point(tip => tip.piece.row < lower.row)
    if tips.get(to)?.piece.row == lower.row { continue }

    var above = List<Size>()
    for column in lower.first..=lower.last {
      if latest_in_column.get(column) is some(earlier) { above.push(earlier) }
      latest_in_column[column] = at
    }

    upper = suspects[above.max() else continue]
    from = tips.partition_point(tip => tip.piece.row <= upper.row)
    if tips[from..to] is [tip] and leads_on(tip, upper, lower, side) { return upper }
  }

  none
}

// Two feeders are lined up with each other. Their winner's line is midway between them, and starts
// further in, even if a long name has run back over the bar.
fn leads_on(tip: Tip, upper: Piece, lower: Piece, side: Side) -> Bool {
  level_ends = Side.all.count(end => upper.end(end) == lower.end(end))
  is_lined_up = if upper.has_strokes and lower.has_strokes {
    level_ends > 0
  } else {
    level_ends == 2 and (upper.has_strokes or lower.has_strokes)
  }

  (above, below) = (tip.piece.row - upper.row, lower.row - tip.piece.row)
  is_further_in =
    [upper, lower].all(piece => (piece.end(side) - tip.piece.end(side)) * side.step > 0)

  // Titles and notes often stand beyond the champion's line, so a pair has to be close to that.
  is_lined_up
    and (above - below).abs() <= 1
    and is_further_in
    and (above <= 2 or not tip.is_champion)
}

// A slash that has lost the rest of its upright is read as text. And with no row between entrants,
// as in "Bo__|_B_", the lower one's line runs into the winner's. Then only the upper one is loose.
fn is_over_lost_bar(grid: Grid, piece: Piece, side: Side, is_compact: Bool) -> Bool {
  (row, start, end) = (piece.row + 1, piece.end(side.opposite()), piece.end(side))
  if not piece.is_named() or not piece.has_mark(grid, :underscore) { return false }

  column = end + side.step
  (before, bar, after) =
    (grid.mark(row, end), grid.mark(row, column), grid.mark(row, column + side.step))
  is_slash = bar == :text and grid.text(row, column, column) is "/" | "\\"
  is_hole = before == :underscore and bar != :underscore and after == :underscore

  // The line below starts where this one does, or just further in if its row has lost a few cells.
  is_flush = grid.mark(row, start - side.step) == :blank
    and [0, 1, 2, 3].any(n => grid.mark(row, start + n * side.step) != :blank)
  is_slash or is_hole or (is_compact and is_flush and (bar != :blank or after != :blank))
}
