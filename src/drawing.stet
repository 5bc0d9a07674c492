// Recovers the matches from a drawing's uprights and lines.
import ./bracket { Bracket, Feeders, Label, Position }
import ./grid { Grid }
import ./names
import ./pieces { Side }
import ./steps
import ./strokes { Arm, Figure, Upright }

pub table Problem | message: Str {
  no_matches      | "no match was found, where two lines join and a third leads on"
  broken_upright  | "this upright doesn't join two lines to one. Is a row out of line?"
  loose_line      | "this line doesn't reach an upright"
  two_champions   | "this line leads nowhere, and so does another. Only the champion's may"
  no_champion     | "this match doesn't lead on to a champion's line"
  wrong_way       | "this line feeds a match, but isn't an entrant's or a winner's"
  only_byes       | "every match is a bye"
  unnamed_entrant | "this entrant has no name. For a bye, write BYE"
}

pub data Unreadable { problem: Problem, position: Position? }

// One match at an upright. The feeders are on one side, and the winner's line is on the other.
data Fork { upright: Size, first: Arm, second: Arm, winner: Arm }

// `forks` is keyed by the winner's line, and the side of the fork that it's on.
data Layout { figure: Figure, forks: Map<(Size, Side), Fork> }

pub fn parse(drawing: Str) -> Bracket {
  layout = Layout(steps.straighten(strokes.trace(Grid(drawing))))
  layout.check_for_damage()
  var walk = Walk { bracket: Bracket(), visited: Set() }
  _ = layout.add_fork(layout.find_final(), edit walk)
  for _, fork in layout.forks {
    if not walk.visited.has(fork) { fail layout.problem_on(fork.winner, :no_champion) }
  }

  if walk.bracket.slots.size < 2 { fail Unreadable { problem: :only_byes, position: none } }
  walk.bracket
}

fn Layout.new(take figure: Figure) -> Layout {
  var forks = Map<(Size, Side), Fork>()
  for at, upright in figure.uprights {
    for fork in forks_at(at, upright) { forks[(fork.winner.line, fork.winner.side)] = fork }
  }

  Layout { figure, forks }
}

// Returns no forks unless they account for every arm. There are several where matches are stacked
// with no row between them, so that their uprights run together.
fn forks_at(at: Size, upright: Upright) -> List<Fork> {
  left = upright.arms.filter(arm => arm.side == :left)
  right = upright.arms.filter(arm => arm.side == :right)
  (feeders, winners) = if left.size > right.size { (left, right) } else { (right, left) }
  if feeders.size != 2 * winners.size { return [] }

  forks = List.filled_by(winners.size, i => {
    Fork { upright: at, first: feeders[2 * i], second: feeders[2 * i + 1], winner: winners[i] }
  })

  if forks.all(fork => fork.first.row <= fork.winner.row <= fork.second.row) { forks } else { [] }
}

// Anything may be drawn above or below the bracket, such as a title in a box. But strokes that are
// left over in its own rows are damage, and ignoring them could lose an entrant.
fn Layout.check_for_damage(self) {
  forks = @forks.values()
  top = forks.map(fork => fork.first.row - 1).min()
    else fail Unreadable { problem: :no_matches, position: none }
  bottom = forks.map(fork => fork.second.row + 1).max() else panic("there's a fork")
  in_use = Set.of(forks.map(fork => fork.upright))
  var columns = Set<Int>()
  for at, upright in @figure.uprights {
    if upright.bottom < top or upright.top > bottom { continue }

    columns.add(upright.column)
    if not upright.arms.is_empty() and not in_use.has(at) {
      fail Unreadable { problem: :broken_upright, position: loose_end(upright) }
    }
  }

  // An entrant whose corner is missing leaves the rest of its match looking like a step.
  for piece in @figure.loose {
    is_named_line = piece.has_strokes and not piece.label.text.is_empty()
    ends_near_upright =
      Side.all.any(side => [-1, 0, 1, 2].any(gap => columns.has(piece.end(side) + gap * side.step)))
    if is_named_line and ends_near_upright and top <= piece.row <= bottom {
      fail Unreadable { problem: :loose_line, position: piece.label.position }
    }
  }
}

// The damage is likely to be next to an end that has no line.
fn loose_end(upright: Upright) -> Position {
  is_top_joined = upright.arms.any(arm => arm.row <= upright.top)
  Position {
    row: 1 + if is_top_joined { upright.bottom } else { upright.top },
    column: upright.column + 1,
  }
}

// The final is the one match whose winner goes no further.
fn Layout.find_final(self) -> Fork {
  forks = @forks.values()
  match forks.filter(fork => @ends_free(fork.winner)) {
    [final] => final
    [] => fail @problem_on(forks[0].winner, :no_champion)
    [first, ..] => fail @problem_on(first.winner, :two_champions)
  }
}

// The bracket so far, and the forks that are in it.
data Walk { bracket: Bracket, visited: Set<Fork> }

// Adds a match and all that lead to it, and returns the slot of whoever goes on. A match against a
// bye isn't played, so it has no slot of its own. No fork can be reached twice, since the only way
// to one is along its winner's line.
fn Layout.add_match(self, first: Arm, second: Arm, winner: Label, edit walk: Walk) -> Size? {
  match (@add_feeder(first, edit walk), @add_feeder(second, edit walk)) {
    (some(a), some(b)) => walk.bracket.add_match(Feeders { first: a, second: b }, winner)
    (unopposed, none) | (none, unopposed) => unopposed
  }
}

fn Layout.add_fork(self, fork: Fork, edit walk: Walk) -> Size? {
  walk.visited.add(fork)
  @add_match(fork.first, fork.second, @winner_label(fork.winner), edit walk)
}

// Returns none for a bye.
fn Layout.add_feeder(self, arm: Arm, edit walk: Walk) -> Size? {
  if @fork_behind(arm) is some(fork) { return @add_fork(fork, edit walk) }
  if not @ends_free(arm) { fail @problem_on(arm, :wrong_way) }

  name = @label(arm.line, arm.side)
  if name.text.is_empty() { fail @problem_on(arm, :unnamed_entrant) }
  if names.is_same("bye", name.text) { none } else { walk.bracket.add_entrant(name) }
}

// Returns the match whose winner comes along this arm.
fn Layout.fork_behind(self, arm: Arm) -> Fork? { @forks.get((arm.line, arm.side.opposite())) }

fn Layout.ends_free(self, arm: Arm) -> Bool { @figure.lines[arm.line].end(arm.side) is none }

// Returns a line's first name, going from the end where its entrant comes in.
fn Layout.label(self, line: Size, from: Side) -> Label {
  labels = @figure.lines[line].labels
  ordered = if from == :left { labels } else { labels.reversed() }
  ordered.first_where(label => not label.text.is_empty()) else ordered[0]
}

fn Layout.winner_label(self, arm: Arm) -> Label { @label(arm.line, arm.side.opposite()) }

fn Layout.problem_on(self, arm: Arm, problem: Problem) -> Unreadable {
  Unreadable { problem, position: @winner_label(arm).position }
}
