// Recovers the matches from a drawing's uprights and lines.
import unicode
import ./bracket { Bracket, Feeders, Label, Position }
import ./dots
import ./grid { Grid }
import ./layout { Fork, Layout }
import ./margin_cuts
import ./margins
import ./meeting { Meeting }
import ./names
import ./pieces { Piece }
import ./precedence
import ./remnants
import ./sides { Side }
import ./steps
import ./strokes { Arm, Figure, Upright }

pub table Problem | message: Str {
  no_matches      | "no match was found, where two lines join and a third leads on"
  broken_upright  | "this upright doesn't join two lines to one. Is a row out of line?"
  loose_line      | "this line doesn't reach an upright"
  two_champions   | "this line leads nowhere, and so does another. Only the champion's may"
  no_champion     | "this match doesn't lead on to a champion's line"
  wrong_way       | "this line feeds a match, but isn't an entrant's or a winner's"
  only_byes       | "every match is a bye"
  unnamed_entrant | "this entrant has no name. For a bye, write BYE"
}

pub data Unreadable { problem: Problem, position: Position? }

// If there are `nicknames`, they're for each slot of the draw that's expected.
pub fn parse(drawing: Str, nicknames: [List<Text>] = []) -> Bracket {
  grid = Grid(drawing)
  cornered = dots.as_corners(grid) else return read_grid(grid, nicknames)

  // Punctuation can make a match by chance, as where "Inc." is over "O'Neil". That one leads
  // nowhere.
  read_grid(cornered, nicknames) catch problem {
    read_grid(grid, nicknames) catch _ { fail problem }
  }
}

fn read_grid(grid: Grid, nicknames: [List<Text>]) -> Bracket {
  layout = Layout(steps.straighten(grid, find_figure(grid)))
  middle = meeting.find(layout)
  check_for_damage(grid, layout, middle)
  var walk = Walk { bracket: Bracket(), visited: Set(), nicknames }
  if middle is some(Meeting { left, right, champion, .. }) {
    first = add_fork(layout, left.fork, left.finalist, edit walk)
    second = add_fork(layout, right.fork, right.finalist, edit walk)
    _ = walk.add_match(first, second, champion)
  } else {
    final = find_final(layout)
    _ = add_fork(layout, final, layout.winner_label(final.winner), edit walk)
  }

  for _, fork in layout.forks {
    if not walk.visited.has(fork) and fork.upright != middle?.stem {
      fail problem_on(layout, fork.winner, :no_champion)
    }
  }

  if walk.bracket.slots.size < 2 { fail Unreadable { problem: :only_byes, position: none } }
  walk.bracket
}

// Returns the uprights and the lines, with the notes in the margins taken off them.
fn find_figure(grid: Grid) -> Figure {
  figure = margins.set_notes_aside(strokes.trace(grid))
  cuts = margin_cuts.find(grid, figure)
  if cuts.is_empty() { figure } else { margins.set_notes_aside(strokes.trace(grid, cuts)) }
}

// Strokes that are left over are damage, and ignoring them could lose an entrant. They're taken for
// decoration only if a blank row sets them apart, and they're closed, like a box around a title.
fn check_for_damage(grid: Grid, layout: Layout, middle: Meeting?) {
  (top, bottom) = rows_of_bracket(grid, layout)
  in_use = Set.of(layout.forks.map((_, fork) => fork.upright))
  var step_columns = Set<Int>()
  for at, upright in layout.figure.uprights {
    is_inside = top <= upright.top <= bottom
    if is_inside and upright.is_step { step_columns.add(upright.column) }
    if in_use.has(at) or at == middle?.stem { continue }

    if upright.arms.any(arm => is_inside or layout.ends_free(arm)) {
      fail Unreadable { problem: :broken_upright, position: loose_end(upright) }
    }
  }

  past_stem = Set.of(middle?.past_stem else [])
  inside =
    layout.figure.loose.filter(piece => top <= piece.row <= bottom and not past_stem.has(piece))
  if remnants.find(grid, layout, inside) is some(piece) { fail loose_line(piece) }

  if remnants.find_stray_slash(grid, layout) is some(position) {
    fail Unreadable { problem: :broken_upright, position }
  }

  // When an entrant's line comes away, the rest of its match can look like a step.
  if step_columns.is_empty() { return }

  for piece in layout.figure.loose + stranded_pieces(layout) {
    is_near_step =
      Side.all.any(side => [0, 1, 2].any(n => step_columns.has(piece.end(side) + n * side.step)))
    if is_named_line(grid, piece)
        and not past_stem.has(piece)
        and (top <= piece.row <= bottom or is_near_step) {
      fail loose_line(piece)
    }
  }
}

// A loose line has no start, so it's pointed out by the name that's furthest left.
fn loose_line(piece: Piece) -> Unreadable {
  Unreadable { problem: :loose_line, position: precedence.name_on([piece], :left).position }
}

// A bye's stepped line meets nothing if it has come away from its match. Nor does what's left of a
// match with no row between its entrants, which is a line with a tick across it: "_Bo__|_B__".
fn stranded_pieces(layout: Layout) -> List<Piece> {
  is_compact = layout.is_compact()
  layout.figure.lines
    .filter(line => line.left is none and line.right is none)
    .filter(line => is_compact or line.parts.any(part => part.row != line.parts[0].row))
    .flat_map(line => line.parts)
}

// A line with a heading, as in "Name: __Pat__", isn't an entrant's.
fn is_named_line(grid: Grid, piece: Piece) -> Bool {
  has_heading = grid.text(piece.row, piece.first, piece.last).has(':')
  piece.has_strokes and piece.is_named() and not has_heading
}

// Returns the first and last rows that no blank row divides from the matches.
fn rows_of_bracket(grid: Grid, layout: Layout) -> (Int, Int) {
  rows = layout.forks.map((_, fork) => fork.winner.row)
  var top = rows.min() else fail Unreadable { problem: :no_matches, position: none }
  var bottom = rows.max() else panic("there's a fork")
  while not grid.is_blank(top - 1) { top -= 1 }
  while not grid.is_blank(bottom + 1) { bottom += 1 }
  (top, bottom)
}

// The damage is likely to be next to an end that has no line.
fn loose_end(upright: Upright) -> Position {
  is_top_joined = upright.arms.any(arm => arm.row <= upright.top)
  Position.of_cell(if is_top_joined { upright.bottom } else { upright.top }, upright.column)
}

// In a one-sided bracket, the final is the one match whose winner goes no further.
fn find_final(layout: Layout) -> Fork {
  forks = layout.forks.values()
  match forks.filter(fork => layout.ends_free(fork.winner)) {
    [final] => final
    [] => fail problem_on(layout, forks[0].winner, :no_champion)
    [first, ..] => fail problem_on(layout, first.winner, :two_champions)
  }
}

// The bracket so far, and the forks that are in it.
data Walk { bracket: Bracket, visited: Set<Fork>, nicknames: [List<Text>] }

fn Walk.add_entrant(edit self, name: Label) -> Size {
  @bracket.add_entrant(name, @nicknames.get(@bracket.slots.size) else [])
}

// Returns the slot of whoever goes on. None stands for a bye. A match against one isn't played, so
// it has no slot of its own.
fn Walk.add_match(edit self, first: Size?, second: Size?, winner: Label) -> Size? {
  match (first, second) {
    (some(a), some(b)) =>
      @bracket.add_match(Feeders { first: a, second: b }, @without_heading(winner))
    (unopposed, none) | (none, unopposed) => unopposed
  }
}

// "Champion: Ann" looks just like "Alien: Covenant", so only the entrants can tell them apart. In
// doubt, the text is kept whole, and at worst is queried. "Duke 2:1" mustn't pick the first seed.
fn Walk.without_heading(self, winner: Label) -> Label {
  (heading, some(name)) = winner.text.cut(':') else return winner
  words = unicode.words(heading)
  names_an_entrant = @bracket.slots.any(slot => {
    slot.feeders is none
      and (words.any(word => slot.fit(word) != :no_fit)
        or slot.has_nickname(heading)
        or slot.has_nickname(winner.text))
  })

  if names_an_entrant or not name.chars.any(c => unicode.is_letter(c)) { return winner }
  Label { ..winner, text: name.trim() }
}

// Adds a match and all that lead to it. No fork can be reached twice, since the only way to one is
// along its winner's line.
fn add_fork(layout: Layout, fork: Fork, winner: Label, edit walk: Walk) -> Size? {
  walk.visited.add(fork)
  first = add_feeder(layout, fork.first, edit walk)
  second = add_feeder(layout, fork.second, edit walk)
  walk.add_match(first, second, winner)
}

fn add_feeder(layout: Layout, arm: Arm, edit walk: Walk) -> Size? {
  if layout.fork_behind(arm) is some(fork) {
    return add_fork(layout, fork, layout.winner_label(fork.winner), edit walk)
  }

  if not layout.ends_free(arm) { fail problem_on(layout, arm, :wrong_way) }

  name = layout.label(arm.line, arm.side)
  if name.text.is_empty() { fail problem_on(layout, arm, :unnamed_entrant) }
  if names.is_same("bye", name.text) { none } else { walk.add_entrant(name) }
}

fn problem_on(layout: Layout, arm: Arm, problem: Problem) -> Unreadable {
  Unreadable { problem, position: layout.winner_label(arm).position }
}
