// One line alone can't tell a caption above it from a title, so a line first takes the text beside
// it for its name, as in "Duke   ---+". But if most entrants' lines have captions, that text is a
// seed or a note. This finds where to cut it off, so that the drawing can be traced again.
import ./grid { Grid }
import ./layout { Layout }
import ./meeting
import ./pieces { Piece }
import ./sides { Side }
import ./spans { Cuts }
import ./steps
import ./strokes { Arm, Figure }

// A line's parts in one row, in order from the end that's free.
data Stub { parts: List<Piece>, side: Side }

// Where to divide a line's outermost part from the text beyond it.
data Cut { part: Piece, column: Int }

// The text in each row that could be a caption.
type Names = Map<Int, List<Piece>>

// Returns the cuts that divide lines with captions from the text beyond their free ends. There are
// none unless more than half of the entrants' lines have captions.
pub fn find(grid: Grid, figure: Figure) -> Cuts {
  spare = spare_lines(figure)
  names = (figure.loose + figure.captions + spare.map(at => figure.lines[at].parts[0]))
    .filter(piece => not piece.has_strokes and piece.is_named())
    .group_by(piece => piece.row)
  stubs = find_stubs(figure)
  found = stubs.filter_map(stub => stub.find_cut(grid, names))
  if found.is_empty() { return Cuts() }

  // The matches say which of the lines are entrants'.
  captions = Set.of(stubs.flat_map(stub => stub.captions(grid, names)))
  mistaken = spare.filter(at => captions.has(figure.lines[at].parts[0]))
  layout = Layout(steps.straighten(grid, detach(figure, mistaken)))
  stem = meeting.find(layout)?.stem
  entrants = entrants_tips(layout, stem)
  captioned = stubs.count(
    stub => entrants.has((stub.parts[0], stub.side)) and not stub.captions(grid, names).is_empty()
  )
  if 2 * captioned <= entrants.size { return Cuts() }

  champions = champions_pieces(layout, stem)
  var cuts = Cuts()
  for cut in found {
    if not champions.has(cut.part) { cuts.get_or_insert(cut.part.row, []).push(cut.column) }
  }

  cuts
}

// A caption that's up against an upright passes for a name that covers all of its own line. Returns
// the lines of that kind whose upright has too many.
fn spare_lines(figure: Figure) -> List<Size> {
  var spare = List<Size>()
  for at, upright in figure.uprights {
    if upright.arms.size <= 2 or not layout.forks_at(at, upright).is_empty() { continue }
    for arm in upright.arms {
      line = figure.lines[arm.line]
      if line.end(arm.side) is none and line.parts is [only] and not only.has_strokes {
        spare.push(arm.line)
      }
    }
  }

  spare
}

// Takes these lines off their uprights.
fn detach(take figure: Figure, lines: [Size]) -> Figure {
  detached = Set.of(lines)
  for edit upright in figure.uprights { upright.arms.retain(arm => not detached.has(arm.line)) }
  for at in lines {
    edit line = figure.lines[at]
    line.left = none
    line.right = none
  }

  figure
}

// What's loose is included, since a line that has come away is known by its name, and refused.
fn find_stubs(figure: Figure) -> List<Stub> {
  var stubs = List<Stub>()
  loose_rows = figure.loose.sorted_by(piece => piece.first).group_by(piece => piece.row)
  for side in Side.all {
    for line in figure.lines {
      if line.end(side) is none { stubs.push(Stub(line.parts, side)) }
    }

    for _, parts in loose_rows { stubs.push(Stub(parts, side)) }
  }

  stubs
}

fn Stub.new(parts: [Piece], side: Side) -> Stub {
  Stub { parts: if side == :left { parts } else { parts.reversed() }, side }
}

// Returns the names above the line itself, and not above the text beyond it.
fn Stub.captions(self, grid: Grid, names: Names) -> List<Piece> {
  above = names.get(@parts[0].row - 1) else return []
  from = @parts.find_where(part => part.has_strokes) else return []
  line = [spans.without_text_beyond(grid, @parts[from], @side)] + @parts[from + 1..]
  above.filter(name => line.any(part => name.overlaps(part)))
}

// Returns a cut at the free end, if the line has a caption, no name on it and text beyond it.
fn Stub.find_cut(self, grid: Grid, names: Names) -> Cut? {
  above = try names.get(@parts[0].row - 1)
  var blank = List<(Size, Piece)>()
  for at, part in @parts {
    if not part.has_strokes { continue }
    line = spans.without_text_beyond(grid, part, @side)
    if not line.is_named() { blank.push((at, line)) }
  }

  if not blank.any(((_, line)) => above.any(name => name.overlaps(line))) { return none }

  // Strokes with a heading, as in "Name: ___", may be a note themselves.
  (at, line) = blank.first_where(((at, _)) => not @parts[at].has_heading) else blank[0]
  end = line.end(@side)
  beyond = if end != @parts[at].end(@side) { @parts[at] } else { try @parts.get(at - 1) }

  // If that ends in a stroke, it's more of the line, as in "-Ann-   ---+".
  if grid.mark(beyond.row, beyond.end(@side)) != :text { return none }
  Cut { part: @parts[at], column: if @side == :left { end } else { end + 1 } }
}

// Returns the outermost piece of each line on which an entrant or a bye starts.
fn entrants_tips(layout: Layout, stem: Size?) -> Set<(Piece, Side)> {
  var tips = Set<(Piece, Side)>()
  for _, fork in layout.forks {
    for arm in [fork.first, fork.second] {
      if fork.upright != stem and layout.ends_free(arm) {
        tips.add((layout.figure.lines[arm.line].tip(arm.side), arm.side))
      }
    }
  }

  tips
}

// Returns the pieces that the champion's line may be made of.
fn champions_pieces(layout: Layout, stem: Size?) -> Set<Piece> {
  var arms: List<Arm> = layout.forks.map((_, fork) => fork.winner), past_stem = List<Piece>()
  if stem is some(at) {
    upright = layout.figure.uprights[at]
    arms += upright.arms
    past_stem = layout.figure.loose.filter(piece => piece.touches(upright.column))
  }

  arms.retain(arm => layout.ends_free(arm))
  Set.of(past_stem + arms.flat_map(arm => layout.figure.lines[arm.line].parts))
}
