// Finds the final of a bracket that converges from both sides.
import ./bracket { Label, Position }
import ./champion_line
import ./layout { Fork, Layout }
import ./names
import ./pieces { Piece }
import ./precedence
import ./sides { Side }
import ./strokes { Arm, Line }

// The last match of one side, and what's written on its winner's line.
pub data Half { fork: Fork, finalist: Label }

pub data Meeting {
  left: Half,
  right: Half,
  champion: Label,
  stem: Size? = none,           // The upright where the two sides meet.
  past_stem: List<Piece> = [],  // The champion's line, if it's just past the end of the stem.
}

pub fn find(layout: Layout) -> Meeting? {
  // A semifinal with a lone entrant can pass for a stem, with that entrant as the champion. So an
  // upright that has the shape of an ordinary match is never taken for one.
  centered =
    layout.forks.values().filter(fork => fork.first.row < fork.winner.row < fork.second.row)
  ordinary = Set.of(centered.map(fork => fork.upright))
  var stems = List<Meeting>()
  for at in 0..layout.figure.uprights.size {
    if not ordinary.has(at) and at_stem(layout, at) is some(meeting) { stems.push(meeting) }
  }

  // Where entrants have no row between them, a match of any shape is ordinary.
  if stems.size > 1 and layout.is_compact() {
    stems.retain(meeting => not layout.forks.any((_, fork) => fork.upright == meeting.stem))
  }

  if stems is [meeting] { meeting } else { in_line(layout) }
}

// Whether a line has the places for both finalists and the champion. One name with gaps around it,
// or at both ends, is only one finalist's.
fn holds_final(layout: Layout, line: Line) -> Bool {
  if line.parts.any(part => part.row != line.parts[0].row) { return false }
  [left, middle, right] =
    places_on(layout, line).map(parts => precedence.name_on(parts, :left).text) else return false
  if left.is_empty() and right.is_empty() {
    middle.is_empty()
  } else {
    not names.is_same(left, right)
  }
}

// A finalist comes to the upright from each side, and whatever else is on it leads nowhere.
fn at_stem(layout: Layout, at: Size) -> Meeting? {
  stem = layout.figure.uprights[at]
  [a, b] = stem.arms.filter(arm => not layout.ends_free(arm)) else return none
  if a.side == b.side or [a, b].any(arm => holds_final(layout, layout.figure.lines[arm.line])) {
    return none
  }

  // The champion's line may be on one side of the stem, or cross it.
  spurs = stem.arms.filter(arm => layout.ends_free(arm))
  labels = spurs.map(arm => layout.winner_label(arm))
  named = labels.filter(label => not label.text.is_empty())
  if named.size > 1 or spurs.any(arm => arm.row != spurs[0].row) { return none }

  has_tip = stem.top < a.row or stem.bottom > b.row
  if spurs.is_empty() and not has_tip { return none }

  left = try half_behind(layout, if a.side == :left { a } else { b })
  right = try half_behind(layout, if a.side == :left { b } else { a })
  uprights = layout.figure.uprights
  (from, to) = (uprights[left.fork.upright].column, uprights[right.fork.upright].column)
  var past_stem = champion_line.find(layout.figure, stem, a.row, b.row, to - from)

  // A spur at a bare corner may be just one part of the champion's line.
  if named is [champion] and not past_stem.any(piece => piece.row == spurs[0].row) {
    return Meeting { left, right, champion, stem: at }
  }

  blank = Label { text: "", position: Position.of_cell(stem.top, stem.column) }
  champion = precedence.name_at_stem(past_stem, stem.column) else blank

  // What lies past a semifinal could be an entrant's line that has come away, so it's still
  // checked.
  past_stem.retain(piece => piece.touches(stem.column) or (from < piece.first and piece.last < to))
  Meeting { left, right, champion, stem: at, past_stem }
}

fn half_behind(layout: Layout, arm: Arm) -> Half? {
  fork = try layout.fork_behind(arm)
  Half { fork, finalist: layout.winner_label(fork.winner) }
}

// With no stem, the two sides share a line in three parts, and the middle one is the champion's.
fn in_line(layout: Layout) -> Meeting? {
  for at, line in layout.figure.lines {
    left = layout.forks.get((at, Side.right)) else continue
    right = layout.forks.get((at, Side.left)) else continue
    [left_parts, middle, right_parts] = places_on(layout, line) else continue
    return Meeting {
      left: Half { fork: left, finalist: precedence.name_on(left_parts, :left) },
      right: Half { fork: right, finalist: precedence.name_on(right_parts, :right) },
      champion: precedence.name_on(middle, :left),
    }
  }

  none
}

// Each part of a line is a place for a name. If there are more than three, only the ticks count.
fn places_on(layout: Layout, line: Line) -> List<List<Piece>> {
  if line.parts.size <= 3 { return line.parts.map(part => List.filled(1, part)) }

  row = line.parts[0].row
  ticks = layout.figure.uprights.filter(tick => tick.is_step and tick.top <= row <= tick.bottom)
  line.parts
    .chunks_by(part => ticks.count(tick => tick.column < part.first))
    .map(parts => copy parts)
}
