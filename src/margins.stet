// A line goes on across wide gaps, so it takes in any note in its row that has a stroke, such as
// "== EAST ==". The note would then pass for the entrant, being nearest to where the line starts.
import ./pieces { Piece }
import ./precedence
import ./sides { Side }
import ./strokes { Figure, Line }

// Takes such notes off their lines. A note is further out than any name that has a line to itself.
pub fn set_notes_aside(take figure: Figure) -> Figure {
  for side in Side.all {
    alone = names_alone(figure, side)
    ends = alone.map(name => name.end(side))
    edge = (if side == :left { ends.min() } else { ends.max() }) else continue
    are_numbered = precedence.go_by_numbers(alone)
    for edit line in figure.lines {
      is_named_inside = named_parts(line).any(part => {
        not is_beyond(part, side, edge) and precedence.beats_margin(part, are_numbered)
      })

      if line.end(side) is none and is_named_inside {
        figure.loose += line.parts.filter(part => is_beyond(part, side, edge))
        line.parts.retain(part => not is_beyond(part, side, edge))
      }
    }
  }

  figure
}

// Returns the names that have a line to themselves, where that ends free on this side.
fn names_alone(figure: Figure, side: Side) -> List<Piece> {
  var names = List<Piece>()
  for line in figure.lines {
    if line.end(side) is none and named_parts(line) is [only] { names.push(only) }
  }

  names
}

fn named_parts(line: Line) -> List<Piece> { line.parts.filter(part => part.is_named()) }

fn is_beyond(part: Piece, side: Side, edge: Int) -> Bool {
  if side == :left { part.last < edge } else { part.first > edge }
}
