// A caption is a name that sits just above a blank line, in place of on it.
import ./grid { Grid }
import ./pieces { Piece }
import ./spans

// Gives one row's lines the texts that are above them. Which of several is the name depends on
// where the line starts, so it takes them all. Returns those that were taken from `text_above`.
pub fn attach(
  grid: Grid,
  edit lines: List<List<Piece>>,
  edit text_above: List<Piece>,
) -> List<Piece> {
  // A text may stick out over the next line, so each line gets one before any gets more.
  for edit parts in lines {
    if is_named_off_strokes(grid, parts) { continue }
    for edit part in parts {
      if not part.has_strokes or part.is_named() { continue }
      at = text_above.find_where(text => text.overlaps(part)) else continue
      part.captions.push(text_above.remove(at))
    }
  }

  var taken = List<Piece>()
  for edit parts in lines {
    for edit part in parts {
      if part.captions.is_empty() { continue }
      part.captions += text_above.filter(text => text.overlaps(part))
      text_above.retain(text => not text.overlaps(part))
      taken += part.captions
    }
  }

  taken
}

// A name beside a line, or in a gap, is the whole line's. But a finalist's is just its own part's.
fn is_named_off_strokes(grid: Grid, parts: [Piece]) -> Bool {
  shared = if spans.is_final_line(grid, parts) { parts[1..2] } else { parts }
  shared.any(part => not part.has_strokes and part.is_named())
}
