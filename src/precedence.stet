// Chooses a line's name where there are several texts that it could be. A heading or a lone number
// gives way to any other text, and this module has every place where that happens:
// - `name_on` chooses among the texts on a line and above it.
// - `widen_to_name` lets a line take in a name that's beyond its strokes.
// - `beats_margin` says whether a line keeps its own name against a note with strokes.
// - `name_at_stem` chooses the champion from what lies past the end of a stem.
import ./bracket { Label }
import ./grid { Grid }
import ./names
import ./pieces { Piece }
import ./sides { Side }

// What a text on a line, or above it, is likely to be. Each kind gives way to the ones before it.
type Kind = name | name_with_heading | lone_number

// A heading alone, as in "Champion:", has no label, and so no kind.
fn kind_of(text: Piece) -> Kind? {
  if not text.is_named() { return none }
  if has_only_numbers(text) { return :lone_number }
  if text.has_heading { :name_with_heading } else { :name }
}

fn has_only_numbers(text: Piece) -> Bool {
  if text.captions.is_empty() { return names.is_lone_number(text.label.text) }
  text.captions.all(caption => not caption.is_named() or names.is_lone_number(caption.label.text))
}

fn is_lone_number(text: Piece) -> Bool { kind_of(text) == :lone_number }
fn is_more_than_number(text: Piece) -> Bool { kind_of(text) is some(:name | :name_with_heading) }

// Returns the texts that don't give way to any of the others, in the same order.
fn likeliest_names(texts: [Piece]) -> List<Piece> {
  best = texts.filter_map(text => kind_of(text)).min_by(kind => Int(kind)) else return []
  texts.filter(text => kind_of(text) == best)
}

// Returns what's written on these parts of a line and above them, from the left.
fn texts_of(parts: [Piece]) -> List<Piece> {
  parts.flat_map(part => if part.captions.is_empty() {
    List.filled(1, part)
  } else {
    part.captions
  })
}

// Returns the name of a line that starts on this side. Of the likeliest, it's the nearest.
pub fn name_on(parts: [Piece], start: Side) -> Label {
  if parts is [only] and only.captions.size <= 1 { return first_label(only) }

  found = likeliest_names(texts_of(parts))
  texts = if found.is_empty() { parts } else { found[..] }
  first_label(texts[if start == :left { 0 } else { texts.size - 1 }])
}

// Even a label that's blank has a position, by which its line is pointed out.
fn first_label(part: Piece) -> Label { part.captions.first()?.label else part.label }

// `span[from..to]` runs from a line's first stroke to its last. Text further out isn't part of the
// line, unless that has no other name, as in "Duke     ---+". Returns the range of all its pieces.
pub fn widen_to_name(grid: Grid, span: [Piece], from: Int, to: Int) -> (Int, Int) {
  if to - from == span.size or span[from..to].any(piece => is_more_than_number(piece)) {
    return (from, to)
  }

  // A lone number or a heading gives way to a name that's further out.
  var (left, right) = (from, to)
  while left > 0 and not span[left - 1].is_over_blank_line(grid) {
    left -= 1
    if is_more_than_number(span[left]) { return (left, to) }
  }

  while right < span.size and not span[right].is_over_blank_line(grid) {
    right += 1
    if is_more_than_number(span[right - 1]) { return (from, right) }
  }

  // With no such name, a line that's blank takes the nearest text, even if that's a number.
  if not span[from..to].any(piece => piece.is_named()) {
    if left < from { return (from - 1, to) }
    if right > to { return (from, to + 1) }
  }

  (from, to)
}

// The entrants on one side go by numbers if any that has a line to itself is just a number.
pub fn go_by_numbers(entrants: [Piece]) -> Bool { entrants.any(name => is_lone_number(name)) }

// A lone number gives way to what's further out, unless the entrants go by numbers.
pub fn beats_margin(name: Piece, are_numbered: Bool) -> Bool {
  are_numbered or not is_lone_number(name)
}

// The champion's line starts at the stem, in this column, so it has to touch that or lie across it.
pub fn name_at_stem(parts: [Piece], stem: Int) -> Label? {
  touching = parts.filter(piece => piece.touches(stem))
  aside = parts.filter(piece => not piece.touches(stem))
  if touching.is_empty() and not is_on_both_sides(aside, stem) { return none }

  // Names that are off to the side are titles if there's one at the stem, or one on each side.
  are_titles = touching.any(piece => is_more_than_number(piece))
    or is_on_both_sides(likeliest_names(aside), stem)
  texts = texts_of(if are_titles { touching } else { parts })
  likeliest_names(texts).min_by(text => (text.distance_to(stem), text.row))?.label
}

fn is_on_both_sides(aside: [Piece], stem: Int) -> Bool {
  aside.any(piece => piece.last < stem) and aside.any(piece => piece.first > stem)
}
