// Finds the matches at a figure's uprights, and how they're joined.
import ./bracket { Label }
import ./precedence
import ./sides { Side }
import ./strokes { Arm, Figure, Upright }

// One match at an upright. The feeders are on one side, and the winner's line is on the other.
pub data Fork { upright: Size, first: Arm, second: Arm, winner: Arm }

// `forks` is keyed by the winner's line, and the side of the fork that it's on.
pub data Layout { figure: Figure, forks: Map<(Size, Side), Fork> }

pub fn Layout.new(take figure: Figure) -> Layout {
  var forks = Map<(Size, Side), Fork>()
  for at, upright in figure.uprights {
    for fork in forks_at(at, upright) { forks[(fork.winner.line, fork.winner.side)] = fork }
  }

  Layout { figure, forks }
}

// Returns no forks unless they account for every arm. There are several where matches are stacked
// with no row between them, so that their uprights run together.
pub fn forks_at(at: Size, upright: Upright) -> List<Fork> {
  left = upright.arms.filter(arm => arm.side == :left)
  right = upright.arms.filter(arm => arm.side == :right)
  (feeders, winners) = if left.size > right.size { (left, right) } else { (right, left) }
  if feeders.size != 2 * winners.size { return [] }

  forks = List.filled_by(winners.size, i => {
    Fork { upright: at, first: feeders[2 * i], second: feeders[2 * i + 1], winner: winners[i] }
  })

  if forks.all(fork => fork.first.row <= fork.winner.row <= fork.second.row) { forks } else { [] }
}

// Returns the match whose winner comes along this arm.
pub fn Layout.fork_behind(self, arm: Arm) -> Fork? { @forks.get((arm.line, arm.side.opposite())) }

pub fn Layout.ends_free(self, arm: Arm) -> Bool { @figure.lines[arm.line].end(arm.side) is none }

// Whether some match has its two entrants in rows that are next to each other.
pub fn Layout.is_compact(self) -> Bool {
  @forks.any((_, fork) => {
    fork.second.row == fork.first.row + 1 and @ends_free(fork.first) and @ends_free(fork.second)
  })
}

// Returns a line's name. `from` is the end where its entrant comes in.
pub fn Layout.label(self, line: Size, from: Side) -> Label {
  precedence.name_on(@figure.lines[line].parts, from)
}

pub fn Layout.winner_label(self, arm: Arm) -> Label { @label(arm.line, arm.side.opposite()) }
