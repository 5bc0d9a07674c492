// Divides a drawing's rows into level lines, and finds the name that's written on each.
import ./bracket { Label, Position }
import ./corners
import ./grid { Grid, Mark }
import ./hyphens
import ./labels
import ./precedence
import ./sides { Side }

// A run of text and level strokes in one row, from column `first` to `last`, inclusive. The hyphens
// of a name that's above a line don't count as strokes.
pub data Piece {
  row: Int,
  first: Int,
  last: Int,
  has_strokes: Bool,
  has_heading: Bool,
  label: Label,
  captions: List<Piece> = [],  // The texts above a blank line, from the left. One gives its label.
}

pub fn Piece.end(self, side: Side) -> Int {
  if side == :left { @first } else { @last }
}

pub fn Piece.has_mark(self, grid: Grid, mark: Mark) -> Bool {
  for column in @first..=@last {
    if grid.mark(@row, column) == mark { return true }
  }

  false
}

// Returns the column of the upright that the piece would meet, which may be one blank away.
pub fn Piece.column_beside(self, grid: Grid, side: Side) -> Int {
  next = @end(side) + side.step
  if grid.mark(@row, next) == :blank { next + side.step } else { next }
}

// Whether two pieces have a column in common.
pub fn Piece.overlaps(self, other: Piece) -> Bool { @first <= other.last and other.first <= @last }

// Returns 0 for a column that the piece covers.
pub fn Piece.distance_to(self, column: Int) -> Int { max(0, max(@first - column, column - @last)) }

// Whether the piece covers a column, or ends right beside it.
pub fn Piece.touches(self, column: Int) -> Bool { @distance_to(column) <= 1 }

// Such text is the name of the line under it, and not of one beside it. It may stick out a little.
pub fn Piece.is_over_blank_line(self, grid: Grid) -> Bool {
  below = List.filled_by(@last + 1 - @first, at => grid.mark(@row + 1, @first + at))
  not below.has(:text) and 2 * below.count(mark => mark.is_level()) > below.size
}

// Returns what's left from the outermost stroke on one side.
pub fn Piece.without_text_beyond(self, grid: Grid, side: Side) -> Piece {
  require @has_strokes

  var end = @end(side)
  while not grid.mark(@row, end).is_level() { end -= side.step }
  if side == :left {
    piece_from(grid, @row, end, @last + 1)
  } else {
    piece_from(grid, @row, @first, end + 1)
  }
}

// For each row, the columns before which any line has to end.
pub type Cuts = Map<Int, List<Int>>

// Each line is a list of its parts, and they're in order from the top. Captions are the names that
// lines took from above them, and notes are the other text.
pub data Writing { lines: List<List<Piece>>, captions: List<Piece>, notes: List<Piece> }

pub fn find_lines(grid: Grid, cuts: Cuts) -> Writing {
  var lines = List<List<Piece>>(), captions = List<Piece>(), notes = List<Piece>()
  var text_above = List<Piece>()

  // Bare text waits a row, to see if a line is under it. So this goes one past the last row.
  for row in 0..=grid.height() {
    var stroked = List<List<Piece>>(), text = List<Piece>()
    for span in spans(grid, row, cuts.get(row) else []) {
      if stroked_line(grid, span) is some((from, to)) {
        stroked.push(span[from..to])
        text += span[..from] + span[to..]
      } else {
        text += span
      }
    }

    captions += take_captions(grid, edit stroked, edit text_above)
    for piece in text_above {
      if is_overwritten_line(grid, piece) { lines.push([piece]) } else { notes.push(piece) }
    }

    lines += stroked
    text_above = text
  }

  Writing { lines, captions, notes }
}

// A name may sit just above a blank line, in place of on it. Which of several texts is the name
// depends on where the line starts, so it takes them all. Returns those that were taken.
fn take_captions(
  grid: Grid,
  edit lines: List<List<Piece>>,
  edit text_above: List<Piece>,
) -> List<Piece> {
  // A text may stick out over the next line, so each line gets one before any gets more.
  for edit parts in lines {
    if is_named_off_strokes(grid, parts) { continue }
    for edit part in parts {
      if not part.has_strokes or not part.label.text.is_empty() { continue }
      at = text_above.find_where(text => text.overlaps(part)) else continue
      part.captions.push(text_above.remove(at))
    }
  }

  var taken = List<Piece>()
  for edit parts in lines {
    for edit part in parts {
      if part.captions.is_empty() { continue }
      part.captions += text_above.filter(text => text.overlaps(part))
      text_above.retain(text => not text.overlaps(part))
      part.label = precedence.name_on(part.captions, :left)
      taken += part.captions
    }
  }

  taken
}

// A name beside a line, or in a gap, is the whole line's. But a finalist's is just its own part's.
fn is_named_off_strokes(grid: Grid, parts: [Piece]) -> Bool {
  shared = if is_final_line(grid, parts) { parts[1..2] } else { parts }
  shared.any(part => not part.has_strokes and not part.label.text.is_empty())
}

// Returns a row's pieces, in groups that have no upright, bare corner or cut between them.
fn spans(grid: Grid, row: Int, cuts: [Int]) -> List<List<Piece>> {
  var found = List<List<Piece>>(), from = 0
  for limit in cuts.sorted() + [grid.width(row)] {
    found += spans_between(grid, row, from, limit)
    from = limit
  }

  found
}

fn spans_between(grid: Grid, row: Int, from: Int, limit: Int) -> List<List<Piece>> {
  var found = List<List<Piece>>(), is_divided = true, column = from
  while column < limit {
    mark = grid.mark(row, column)
    if mark.is_upright() {
      is_divided = true
    } else if mark != :blank {
      var piece = piece_from(grid, row, column, limit)
      joint = corners.joint_in(grid, piece)
      if joint is some(stem) { piece = piece_from(grid, row, column, stem) }
      if is_divided or corners.stops(grid, piece, :left) { found.push([]) }
      is_divided = corners.stops(grid, piece, :right)
      column = joint else piece.last
      found[found.size - 1].push(piece)
    }

    column += 1
  }

  found
}

// A piece goes on past one blank, or past two if they're in the middle of a name. It stops at a
// corner.
fn piece_from(grid: Grid, row: Int, first: Int, limit: Int) -> Piece {
  var last = first, has_strokes = grid.mark(row, first).is_level()
  for column in first + 1..limit {
    mark = grid.mark(row, column)
    widest_gap = if mark == :text and grid.mark(row, last) == :text { 2 } else { 1 }
    if mark == :blank { continue }
    if mark.is_upright() or column - last - 1 > widest_gap { break }
    if column == last + 2
        and corners.is_corner(grid, row, last + 1)
        and not hyphens.is_blank_in_name(grid, row, last + 1) {
      break
    }

    last = column
    if mark.is_level() { has_strokes = true }
  }

  start = labels.skip_heading(grid, row, first, last)
  label = labels.find(grid, row, start, last)
    else Label { text: "", position: Position { row: row + 1, column: first + 1 } }
  piece = Piece { row, first, last, has_strokes, has_heading: start > first, label }
  if has_strokes and hyphens.is_hyphenated_name(grid, piece) {
    Piece { ..piece, has_strokes: false }
  } else {
    piece
  }
}

// A span has at most one line, which runs from its first stroke to its last. Text further out isn't
// part of it, unless the line has no other name, as in "Duke     ---+". Returns the range of the
// line's pieces.
fn stroked_line(grid: Grid, span: [Piece]) -> (Int, Int)? {
  from = try span.find_where(piece => piece.has_strokes)
  to = 1 + try span.find_last_where(piece => piece.has_strokes)
  if is_final_line(grid, span) { return (0, span.size) }

  precedence.widen_to_name(grid, span, from, to)
}

// On a line in three parts, a finalist's name may cover every stroke of its own part.
fn is_final_line(grid: Grid, span: [Piece]) -> Bool {
  [left, _, right] = span else return false
  [(left, Side.left), (right, Side.right)].all(((part, side)) => {
    grid.mark(part.row, part.end(side) + side.step).is_upright()
      and (part.has_strokes or not part.is_over_blank_line(grid))
  })
}

// A name may cover every stroke of its line. Unlike a note, it's then right against an upright, or
// next to a joint or an end of one.
fn is_overwritten_line(grid: Grid, piece: Piece) -> Bool {
  Side.all.any(side => {
    column = piece.column_beside(grid, side)
    mark = grid.mark(piece.row, column)
    passes_by = mark == :bar
      and not grid.is_slash(piece.row, column)
      and grid.mark(piece.row - 1, column).joins_down
      and grid.mark(piece.row + 1, column).joins_up
    mark.is_upright() and (column == piece.end(side) + side.step or not passes_by)
  })
}
