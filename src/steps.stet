// A step is an upright with one line in and one line out, as where a bye is drawn with no opponent.
// Nothing is decided there, so the two lines are really one.
import ./grid { Grid }
import ./strokes { Figure, Line, Upright }

// Joins the lines on each side of every step, and marks the steps, which keep no arms.
pub fn straighten(grid: Grid, take figure: Figure) -> Figure {
  for edit upright in figure.uprights { upright.is_step = is_step(grid, upright) }

  var lines = List<Line>(), joined_into = Map<Size, Size>()
  for at, start in figure.lines {
    if line_after(figure, start.left) is not none { continue }

    var line = copy start
    joined_into[at] = lines.size
    while line_after(figure, line.right) is some(next) {
      joined_into[next] = lines.size
      line.parts.extend(figure.lines[next].parts)
      line.right = figure.lines[next].right
    }

    lines.push(line)
  }

  var uprights = copy figure.uprights
  for edit upright in uprights {
    if upright.is_step { upright.arms.clear() }
    for edit arm in upright.arms {
      arm.line = joined_into.get(arm.line) else panic("a line that ends has been followed")
    }
  }

  Figure { ..figure, uprights, lines }
}

// Returns the line to the right of an upright, if that's a step.
fn line_after(figure: Figure, at: Size?) -> Size? {
  upright = figure.uprights[try at]
  if upright.is_step { upright.arms.first_where(arm => arm.side == :right)?.line } else { none }
}

// A step turns a corner, marked or bare, at each end, unless it's just a tick across a straight
// line. An upright that sticks out past its two lines, or ends in a bar, has probably lost a third.
pub fn is_step(grid: Grid, upright: Upright) -> Bool {
  [upper, lower] = upright.arms else return false
  if upper.side == lower.side or upper.row > upright.top or lower.row < upright.bottom {
    return false
  }

  upper.row == lower.row
    or [upper.row, lower.row].all(row => grid.mark(row, upright.column) != :bar)
}
