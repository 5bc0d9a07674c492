// Finds the final of a bracket that converges from both sides.
import ./bracket { Label, Position }
import ./layout { Fork, Layout }
import ./names
import ./pieces { Piece, Side }
import ./strokes { Arm, Line, Upright }

// The last match of one side, and what's written on its winner's line.
pub data Half { fork: Fork, finalist: Label }

pub data Meeting {
  left: Half,
  right: Half,
  champion: Label,
  stem: Size? = none,  // The upright where the two sides meet.
  cap: Piece? = none,  // The champion's name, if it's just past the end of the stem.
}

pub fn find(layout: Layout) -> Meeting? {
  // A semifinal with a lone entrant can pass for a stem, with that entrant as the champion. So an
  // upright that has the shape of an ordinary match is never taken for one.
  centered =
    layout.forks.values().filter(fork => fork.first.row < fork.winner.row < fork.second.row)
  ordinary = Set.of(centered.map(fork => fork.upright))
  var stems = List<Meeting>()
  for at in 0..layout.figure.uprights.size {
    if not ordinary.has(at) and at_stem(layout, at) is some(meeting) { stems.push(meeting) }
  }

  // Where entrants have no row between them, a match of any shape is ordinary.
  if stems.size > 1 and layout.is_compact() {
    stems.retain(meeting => not layout.forks.any((_, fork) => fork.upright == meeting.stem))
  }

  if stems is [meeting] { meeting } else { in_line(layout) }
}

// Whether a line has the places for both finalists and the champion. One name with gaps around it,
// or at both ends, is only one finalist's.
fn holds_final(line: Line) -> Bool {
  if line.parts.any(part => part.row != line.parts[0].row) { return false }
  [left, middle, right] = line.parts.map(part => part.label.text) else return false
  if left.is_empty() and right.is_empty() {
    middle.is_empty()
  } else {
    not names.is_same(left, right)
  }
}

// A finalist comes to the upright from each side, and whatever else is on it leads nowhere.
fn at_stem(layout: Layout, at: Size) -> Meeting? {
  stem = layout.figure.uprights[at]
  [a, b] = stem.arms.filter(arm => not layout.ends_free(arm)) else return none
  if a.side == b.side or [a, b].any(arm => holds_final(layout.figure.lines[arm.line])) {
    return none
  }

  // The champion's line may be on one side of the stem, or cross it.
  spurs = stem.arms.filter(arm => layout.ends_free(arm))
  labels = spurs.map(arm => layout.winner_label(arm))
  named = labels.filter(label => not label.text.is_empty())
  if named.size > 1 or spurs.any(arm => arm.row != spurs[0].row) { return none }

  has_tip = stem.top < a.row or stem.bottom > b.row
  if spurs.is_empty() and not has_tip { return none }

  cap = if named.is_empty() { find_cap(layout, stem, a.row, b.row) } else { none }
  blank = Label { text: "", position: Position { row: stem.top + 1, column: stem.column + 1 } }
  (left, right) = if a.side == :left { (a, b) } else { (b, a) }
  Meeting {
    left: try half_behind(layout, left),
    right: try half_behind(layout, right),
    champion: named.first() else cap?.label else blank,
    stem: at,
    cap,
  }
}

fn half_behind(layout: Layout, arm: Arm) -> Half? {
  fork = try layout.fork_behind(arm)
  Half { fork, finalist: layout.winner_label(fork.winner) }
}

// Looks for a name past each end of the stem that sticks out beyond the finalists' rows.
fn find_cap(layout: Layout, stem: Upright, upper_row: Int, lower_row: Int) -> Piece? {
  layout.figure.loose.first_where(piece => {
    is_above = stem.top < upper_row and piece.row == stem.top - 1
    is_below = stem.bottom > lower_row and piece.row == stem.bottom + 1
    (is_above or is_below) and is_in_line(stem, piece) and not piece.label.text.is_empty()
  })
}

pub fn is_in_line(stem: Upright, piece: Piece) -> Bool {
  piece.first - 1 <= stem.column <= piece.last + 1
}

// With no stem, the two sides share a line in three parts, and the middle one is the champion's.
fn in_line(layout: Layout) -> Meeting? {
  for at, line in layout.figure.lines {
    left = layout.forks.get((at, Side.right)) else continue
    right = layout.forks.get((at, Side.left)) else continue
    [left_name, champion, right_name] = line.parts.map(part => part.label) else continue
    return Meeting {
      left: Half { fork: left, finalist: left_name },
      right: Half { fork: right, finalist: right_name },
      champion,
    }
  }

  none
}
