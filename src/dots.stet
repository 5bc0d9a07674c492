// A dot, a quote or a slash with no level stroke beside it looks like punctuation. But where a name
// has covered the end of its line, as in "Gonzaga (1).", it's the corner.
import ./grid { Grid }
import ./layout
import ./steps
import ./strokes

// Returns the grid with such corners as strokes, if it has any. Each has to end a line, and
// complete a match or a step.
pub fn as_corners(grid: Grid) -> Grid? {
  if grid.possible_corners.is_empty() { return none }

  trial = grid.with_corners(grid.possible_corners)
  var line_ends = Set<(Int, Int)>()
  for at, upright in strokes.trace(trial).uprights {
    if layout.forks_at(at, upright).is_empty() and not steps.is_step(trial, upright) { continue }
    for arm in upright.arms { line_ends.add((arm.row, upright.column)) }
  }

  corners = grid.possible_corners.filter(cell => line_ends.has(cell))
  if corners.is_empty() { none } else { grid.with_corners(corners) }
}
