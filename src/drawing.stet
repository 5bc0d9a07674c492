// Recovers the matches from a drawing's uprights and lines.
import ./bracket { Bracket, Feeders, Label, Position }
import ./grid { Grid }
import ./layout { Fork, Layout }
import ./names
import ./pieces { Side }
import ./steps
import ./strokes { Arm, Upright }

pub table Problem | message: Str {
  no_matches      | "no match was found, where two lines join and a third leads on"
  broken_upright  | "this upright doesn't join two lines to one. Is a row out of line?"
  loose_line      | "this line doesn't reach an upright"
  two_champions   | "this line leads nowhere, and so does another. Only the champion's may"
  no_champion     | "this match doesn't lead on to a champion's line"
  wrong_way       | "this line feeds a match, but isn't an entrant's or a winner's"
  only_byes       | "every match is a bye"
  unnamed_entrant | "this entrant has no name. For a bye, write BYE"
}

pub data Unreadable { problem: Problem, position: Position? }

pub fn parse(drawing: Str) -> Bracket {
  layout = Layout(steps.straighten(strokes.trace(Grid(drawing))))
  check_for_damage(layout)
  var walk = Walk { bracket: Bracket(), visited: Set() }
  _ = add_fork(layout, find_final(layout), edit walk)
  for _, fork in layout.forks {
    if not walk.visited.has(fork) { fail problem_on(layout, fork.winner, :no_champion) }
  }

  if walk.bracket.slots.size < 2 { fail Unreadable { problem: :only_byes, position: none } }
  walk.bracket
}

// Anything may be drawn above or below the bracket, such as a title in a box. But strokes that are
// left over in its own rows are damage, and ignoring them could lose an entrant.
fn check_for_damage(layout: Layout) {
  forks = layout.forks.values()
  top = forks.map(fork => fork.first.row - 1).min()
    else fail Unreadable { problem: :no_matches, position: none }
  bottom = forks.map(fork => fork.second.row + 1).max() else panic("there's a fork")
  in_use = Set.of(forks.map(fork => fork.upright))
  var columns = Set<Int>()
  for at, upright in layout.figure.uprights {
    if upright.bottom < top or upright.top > bottom { continue }

    columns.add(upright.column)
    if not upright.arms.is_empty() and not in_use.has(at) {
      fail Unreadable { problem: :broken_upright, position: loose_end(upright) }
    }
  }

  // An entrant whose corner is missing leaves the rest of its match looking like a step.
  for piece in layout.figure.loose {
    is_named_line = piece.has_strokes and not piece.label.text.is_empty()
    ends_near_upright =
      Side.all.any(side => [-1, 0, 1, 2].any(gap => columns.has(piece.end(side) + gap * side.step)))
    if is_named_line and ends_near_upright and top <= piece.row <= bottom {
      fail Unreadable { problem: :loose_line, position: piece.label.position }
    }
  }
}

// The damage is likely to be next to an end that has no line.
fn loose_end(upright: Upright) -> Position {
  is_top_joined = upright.arms.any(arm => arm.row <= upright.top)
  Position {
    row: 1 + if is_top_joined { upright.bottom } else { upright.top },
    column: upright.column + 1,
  }
}

// The final is the one match whose winner goes no further.
fn find_final(layout: Layout) -> Fork {
  forks = layout.forks.values()
  match forks.filter(fork => layout.ends_free(fork.winner)) {
    [final] => final
    [] => fail problem_on(layout, forks[0].winner, :no_champion)
    [first, ..] => fail problem_on(layout, first.winner, :two_champions)
  }
}

// The bracket so far, and the forks that are in it.
data Walk { bracket: Bracket, visited: Set<Fork> }

// Adds a match and all that lead to it, and returns the slot of whoever goes on. A match against a
// bye isn't played, so it has no slot of its own. No fork can be reached twice, since the only way
// to one is along its winner's line.
fn add_match(layout: Layout, first: Arm, second: Arm, winner: Label, edit walk: Walk) -> Size? {
  match (add_feeder(layout, first, edit walk), add_feeder(layout, second, edit walk)) {
    (some(a), some(b)) => walk.bracket.add_match(Feeders { first: a, second: b }, winner)
    (unopposed, none) | (none, unopposed) => unopposed
  }
}

fn add_fork(layout: Layout, fork: Fork, edit walk: Walk) -> Size? {
  walk.visited.add(fork)
  add_match(layout, fork.first, fork.second, layout.winner_label(fork.winner), edit walk)
}

// Returns none for a bye.
fn add_feeder(layout: Layout, arm: Arm, edit walk: Walk) -> Size? {
  if layout.fork_behind(arm) is some(fork) { return add_fork(layout, fork, edit walk) }
  if not layout.ends_free(arm) { fail problem_on(layout, arm, :wrong_way) }

  name = layout.label(arm.line, arm.side)
  if name.text.is_empty() { fail problem_on(layout, arm, :unnamed_entrant) }
  if names.is_same("bye", name.text) { none } else { walk.bracket.add_entrant(name) }
}

fn problem_on(layout: Layout, arm: Arm, problem: Problem) -> Unreadable {
  Unreadable { problem, position: layout.winner_label(arm).position }
}
