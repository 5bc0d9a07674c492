// Draws brackets of every shape in several styles, for round_trip.tests and slips.tests.
import ./sides { Side }

pub type Shape = entrant | bye | game(Shape, Shape, is_filled: Bool)

pub const five: [Shape; 4] = [:entrant, :game(:entrant, :entrant, true), :entrant, :entrant]

pub const eight: [Shape; 4] = [:game(:entrant, :entrant, true); 4]

pub const lopsided: [Shape; 4] = [
  :game(:entrant, :entrant, true),
  :entrant,
  :game(:game(:entrant, :entrant, false), :entrant, false),
  :entrant,
]

pub fn full_draw(rounds: Int) -> Shape {
  if rounds == 0 { :entrant } else { :game(full_draw(rounds - 1), full_draw(rounds - 1), true) }
}

// The first two have one side. The rest have two, which meet at a stem or on a line in three parts.
pub type Plan =
  | rightward
  | leftward
  | tall_stem
  | short_stem
  | stem_down
  | hanging_stem
  | ticks
  | gaps

// `top` and `foot` are an upright's corners, and a blank is a bare one. `pitch` is the number of
// rows from one entrant to the next.
pub table Style | level: Char | bar: Char | joint: Char | top: Char | foot: Char | pitch: Int = 2
    | has_captions: Bool = false {
  plain               | '-' | '|' | '+' | '+' | '+'
  boxed               | '─' | '│' | '┼' | '┼' | '┼'
  captioned           | '-' | '|' | '+' | '+' | '+' | 4 | true
  dashed              | '-' | '|' | '|' | ' ' | ' '
  dashed_captions     | '-' | '|' | '|' | ' ' | ' ' | 4 | true
  underlined          | '_' | '|' | '|' | ' ' | '|'
  underlined_captions | '_' | '|' | '|' | ' ' | '|' | 3 | true
  tight_captions      | '_' | '|' | '|' | ' ' | '|' | 2 | true
  cornered            | '_' | '|' | '|' | '+' | '|'
  compact             | '_' | '|' | '|' | ' ' | '|' | 1
  slashed             | '_' | '|' | '|' | ' ' | '/'
}

pub const captioned_styles: List<Style> = Style.all.filter(style => style.has_captions)

// Where a name is typed along its line. `whole` covers every stroke of a line that's one round
// long.
pub type Typing = indented | at_left | at_right | whole

const round_width = 12

// `direction` is 1 while the matches run rightward, and -1 while they run leftward.
data Canvas {
  style: Style,
  typing: Typing = :indented,
  cells: Map<(Int, Int), Char> = Map(),
  direction: Int = 1,
  next_row: Int = 0,
  name_count: Int = 0,
  starts: List<Start> = [],
  corners: List<Corner> = [],
}

// The top or the foot of a match's upright, and the side that its feeder is on.
pub data Corner { row: Int, column: Int, is_top: Bool, side: Side }

// The outermost stroke of a line on which an entrant or a bye starts, and the side that it's on.
pub data Start { row: Int, column: Int, side: Side }

// A line that's still to be drawn, and the postfix of all that leads to it, which is empty for a
// bye.
data Stub { row: Int, start: Int, name: Text, expected: Text }

fn height(shape: Shape) -> Int {
  if shape is :game(a, b, _) { 1 + max(height(a), height(b)) } else { 0 }
}

fn Canvas.new_name(edit self, line_length: Int) -> Text {
  @name_count += 1
  "St. N-{@name_count}".pad_end(if @typing == :whole { line_length } else { 0 }, 'x')
}

fn Canvas.write(edit self, row: Int, column: Int, name: Str) {
  for at, c in name.char_list() { @cells[(row, column + at)] = c }
}

fn Canvas.draw_line(edit self, stub: Stub, end: Int) {
  for step in 0..(end - stub.start).abs() {
    @cells[(stub.row, stub.start + step * @direction)] = @style.level
  }

  (first, last) = if @direction == 1 { (stub.start, end - 1) } else { (end + 1, stub.start) }
  column = match @typing {
    :indented => if @direction == 1 { first + 1 } else { last - stub.name.size }
    :at_left | :whole => first
    :at_right => last + 1 - stub.name.size
  }

  @write(if @style.has_captions { stub.row - 1 } else { stub.row }, column, stub.name)
}

fn Canvas.draw_upright(edit self, column: Int, top: Int, bottom: Int, joints: [Int]) {
  for row in top..=bottom {
    @cells[(row, column)] = if joints.has(row) { @style.joint } else { @style.bar }
  }
}

// Draws the upright of a match whose feeders are in the rows `top` and `foot`.
fn Canvas.draw_fork(edit self, column: Int, top: Int, winner: Int, foot: Int) {
  @draw_upright(column, top, foot, [winner])
  @cells[(top, column)] = @style.top
  @cells[(foot, column)] = @style.foot
  side: Side = if @direction == 1 { :left } else { :right }
  for row in [top, foot] {
    @corners.push(Corner { row, column, is_top: row == top, side })
  }

  if @style == :slashed {
    (upper, lower) = if @direction == 1 { ('\\', '/') } else { ('/', '\\') }
    @cells[(top + 1, column)] = upper
    @cells[(foot, column)] = lower
  }
}

fn joined(first: Str, second: Str, winner: Str) -> Text {
  if first.is_empty() or second.is_empty() {
    "{first}{second}"
  } else {
    "{first}, {second}, >{winner}"
  }
}

// Entrants start in the column `edge`.
fn Canvas.draw(edit self, shape: Shape, edge: Int) -> Stub {
  :game(a, b, is_filled) = shape else {
    @next_row += @style.pitch
    name = if shape == :bye { "BYE" } else { @new_name(round_width) }
    @starts.push(Start {
      row: @next_row,
      column: edge,
      side: if @direction == 1 { :left } else { :right },
    })

    return Stub {
      row: @next_row,
      start: edge,
      name,
      expected: if shape == :bye { "" } else { name },
    }
  }

  first = @draw(a, edge)
  second = @draw(b, edge)
  column = edge + @direction * round_width * height(shape)
  row = (first.row + second.row + 1) / 2
  @draw_line(first, column)
  @draw_line(second, column)
  @draw_fork(column, first.row, row, second.row)
  name = if is_filled { @new_name(round_width - 1) } else { "" }
  Stub {
    row,
    start: column + @direction,
    name,
    expected: joined(first.expected, second.expected, name),
  }
}

fn Canvas.text(self) -> Text {
  var rows = List<List<Char>>()
  for (row, column), c in @cells {
    rows.grow_to(max(rows.size, row + 1), [])
    rows[row].grow_to(max(rows[row].size, column + 1), ' ')
    rows[row][column] = c
  }

  rows.map(row => row.map(c => "{c}").join("")).join("\n")
}

pub data Sketch { text: Text, expected: Text, starts: List<Start>, corners: List<Corner> }

// Returns the row of a shape's winner, if it's drawn from the top.
fn winner_row(shape: Shape, style: Style) -> Int {
  var canvas = Canvas { style }
  canvas.draw(shape, 0).row
}

// Draws a final between two halves, each of which has at least one match.
pub fn sketch(
  halves: [Shape; 4],
  style: Style,
  plan: Plan,
  typing: Typing = :indented,
  champion: Str = "Champ",
) -> Sketch {
  upper: Shape = :game(halves[0], halves[1], true)
  lower: Shape = :game(halves[2], halves[3], false)
  whole: Shape = :game(upper, lower, true)
  middle = round_width * height(whole)
  var canvas = Canvas { style, typing, next_row: 2 }
  if plan is :rightward | :leftward {
    canvas.direction = if plan == :rightward { 1 } else { -1 }
    final = canvas.draw(whole, if plan == :rightward { 0 } else { middle + round_width })
    canvas.draw_line(final, final.start + canvas.direction * round_width)
    return Sketch {
      text: canvas.text(),
      expected: final.expected,
      starts: canvas.starts,
      corners: canvas.corners,
    }
  }

  // The finalists are level with each other, except at a tall stem. That takes lowering one side.
  drop = if plan == :tall_stem { 0 } else { winner_row(lower, style) - winner_row(upper, style) }
  right_end = if plan is :ticks | :gaps { middle + round_width } else { middle }
  canvas.next_row = 2 + max(drop, 0)
  left = canvas.draw(upper, 0)
  canvas.draw_line(left, middle)
  canvas.direction = -1
  canvas.next_row = 2 + max(-drop, 0)
  right = canvas.draw(lower, right_end + middle)
  canvas.draw_line(right, right_end)
  canvas.draw_final(plan, champion, middle, left.row, right.row)
  Sketch {
    text: canvas.text(),
    expected: joined(left.expected, right.expected, champion),
    starts: canvas.starts,
    corners: canvas.corners,
  }
}

// `column` is where the left finalist's line ends.
fn Canvas.draw_final(edit self, plan: Plan, name: Str, column: Int, left_row: Int, right_row: Int) {
  @direction = 1
  champion = Stub { row: left_row, start: column - 4, name, expected: "" }
  match plan {
    :tall_stem => {
      @draw_upright(column, 1, max(left_row, right_row), [left_row, right_row])
      @write(0, column - 2, name)
    }
    :short_stem => {
      @draw_upright(column, left_row - 1, left_row, [left_row])
      @draw_line(Stub { ..champion, row: left_row - 2 }, column + 5)
    }
    :stem_down | :hanging_stem => {
      @draw_upright(column, left_row, left_row + 1, [left_row])
      if plan == :hanging_stem { @cells[(left_row, column)] = @style.level }
      @write(left_row + 2, column - 4, "__{name}".pad_end(9, '_'))
    }
    :ticks | :gaps => {
      if plan == :ticks {
        @draw_line(Stub { ..champion, start: column, name: "" }, column + round_width)
        for tick in [column, column + round_width] { @cells[(left_row, tick)] = @style.bar }
      }

      // Names with under three blanks between them are one name.
      @draw_line(Stub { ..champion, start: column + 3 }, column + round_width - 2)
    }
    :rightward | :leftward => panic("one side has an ordinary final")
  }
}

// Writes a note in one row of the margin, well clear of everything in the drawing.
pub fn with_note(text: Str, row: Int, side: Side, note: Str) -> Text {
  rows = text.lines()
  width = rows.map(line => line.char_count()).max() else panic("a drawing has rows")
  List
    .filled_by(rows.size, at => {
      margin = (if at == row { note } else { "" }).pad_start(note.size + 4).pad_end(note.size + 8)
      if side == :left { margin + rows[at] } else { rows[at].pad_end(width) + margin }
    })
    .join("\n")
}

// Writes a note beyond the free end of each entrant's line, with `gap` blanks between them.
pub fn Sketch.with_margins(self, gap: Int, note_for: fn(Int) -> Text) -> Text {
  margin = gap + 12
  var canvas = Canvas { style: :plain }
  for row, line in @text.lines() { canvas.write(row, margin, line) }
  for at, start in @starts {
    note = note_for(at)
    offset = if start.side == :left { -gap - note.char_count() } else { gap + 1 }
    canvas.write(start.row, margin + start.column + offset, note)
  }

  canvas.text()
}

pub fn Sketch.with_names(self, start: Str) -> Sketch {
  Sketch {
    ..self,
    text: @text.replace("St. N-", start),
    expected: @expected.replace("St. N-", start),
  }
}

// The marks for the corners of a match on the left side. A slash leans the other way on the right.
pub table Marks | top: Char | foot: Char {
  pluses        | '+'       | '+'
  dots          | '.'       | '\''
  commas        | ','       | '`'
  slashes       | '\\'      | '/'
  mixed         | '.'       | '+'
}

// Redraws the corners. With `is_spaced`, a name's padding or a stroke before each is erased.
pub fn Sketch.with_corners(self, marks: Marks, is_spaced: Bool) -> Text {
  var canvas = Canvas { style: :plain }
  for row, line in @text.lines() { canvas.write(row, 0, line) }
  for corner in @corners {
    is_mirrored = marks == :slashes and corner.side == :right
    canvas.cells[(corner.row, corner.column)] = if corner.is_top != is_mirrored {
      marks.top
    } else {
      marks.foot
    }

    beside = (corner.row, corner.column + corner.side.step)
    if is_spaced and canvas.cells.get(beside) is some('x' | '-' | '_') {
      canvas.cells[beside] = ' '
    }
  }

  canvas.text()
}
