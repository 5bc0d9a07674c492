// Draws brackets of every shape in several styles, and checks that they're read back.
import ./bracket { Bracket }
import ./contest { Contest }
import ./drawing
import ./grid { Grid }
import ./layout { Layout }
import ./meeting
import ./results { Results }
import ./samples { postfix, to_postfix }
import ./sides { Side }
import ./steps
import ./strokes
import ./unreadable { Unreadable }

type Shape = entrant | bye | game(Shape, Shape, is_filled: Bool)

// The first two have one side. The rest have two, which meet at a stem or on a line in three parts.
type Plan = rightward | leftward | tall_stem | short_stem | stem_down | hanging_stem | ticks | gaps

// `top` and `foot` are an upright's corners, and a blank is a bare one. `pitch` is the number of
// rows from one entrant to the next.
table Style | level: Char | bar: Char | joint: Char | top: Char | foot: Char | pitch: Int = 2
    | has_captions: Bool = false {
  plain               | '-' | '|' | '+' | '+' | '+'
  boxed               | '─' | '│' | '┼' | '┼' | '┼'
  captioned           | '-' | '|' | '+' | '+' | '+' | 4 | true
  dashed              | '-' | '|' | '|' | ' ' | ' '
  dashed_captions     | '-' | '|' | '|' | ' ' | ' ' | 4 | true
  underlined          | '_' | '|' | '|' | ' ' | '|'
  underlined_captions | '_' | '|' | '|' | ' ' | '|' | 3 | true
  tight_captions      | '_' | '|' | '|' | ' ' | '|' | 2 | true
  cornered            | '_' | '|' | '|' | '+' | '|'
  compact             | '_' | '|' | '|' | ' ' | '|' | 1
  slashed             | '_' | '|' | '|' | ' ' | '/'
}

// Where a name is typed along its line. `whole` covers every stroke of a line that's one round
// long.
type Typing = indented | at_left | at_right | whole

const round_width = 12

// `direction` is 1 while the matches run rightward, and -1 while they run leftward.
data Canvas {
  style: Style,
  typing: Typing = :indented,
  cells: Map<(Int, Int), Char> = Map(),
  direction: Int = 1,
  next_row: Int = 0,
  name_count: Int = 0,
  starts: List<Start> = [],
  corners: List<Corner> = [],
}

// The top or the foot of a match's upright, and the side that its feeder is on.
data Corner { row: Int, column: Int, is_top: Bool, side: Side }

// The outermost stroke of a line on which an entrant or a bye starts, and the side that it's on.
data Start { row: Int, column: Int, side: Side }

// A line that's still to be drawn, and the postfix of all that leads to it, which is empty for a
// bye.
data Stub { row: Int, start: Int, name: Text, expected: Text }

fn height(shape: Shape) -> Int {
  if shape is :game(a, b, _) { 1 + max(height(a), height(b)) } else { 0 }
}

fn Canvas.new_name(edit self, line_length: Int) -> Text {
  @name_count += 1
  "St. N-{@name_count}".pad_end(if @typing == :whole { line_length } else { 0 }, 'x')
}

fn Canvas.write(edit self, row: Int, column: Int, name: Str) {
  for at, c in name.char_list() { @cells[(row, column + at)] = c }
}

fn Canvas.draw_line(edit self, stub: Stub, end: Int) {
  for step in 0..(end - stub.start).abs() {
    @cells[(stub.row, stub.start + step * @direction)] = @style.level
  }

  (first, last) = if @direction == 1 { (stub.start, end - 1) } else { (end + 1, stub.start) }
  column = match @typing {
    :indented => if @direction == 1 { first + 1 } else { last - stub.name.size }
    :at_left | :whole => first
    :at_right => last + 1 - stub.name.size
  }

  @write(if @style.has_captions { stub.row - 1 } else { stub.row }, column, stub.name)
}

fn Canvas.draw_upright(edit self, column: Int, top: Int, bottom: Int, joints: [Int]) {
  for row in top..=bottom {
    @cells[(row, column)] = if joints.has(row) { @style.joint } else { @style.bar }
  }
}

// Draws the upright of a match whose feeders are in the rows `top` and `foot`.
fn Canvas.draw_fork(edit self, column: Int, top: Int, winner: Int, foot: Int) {
  @draw_upright(column, top, foot, [winner])
  @cells[(top, column)] = @style.top
  @cells[(foot, column)] = @style.foot
  side: Side = if @direction == 1 { :left } else { :right }
  for row in [top, foot] {
    @corners.push(Corner { row, column, is_top: row == top, side })
  }

  if @style == :slashed {
    (upper, lower) = if @direction == 1 { ('\\', '/') } else { ('/', '\\') }
    @cells[(top + 1, column)] = upper
    @cells[(foot, column)] = lower
  }
}

fn joined(first: Str, second: Str, winner: Str) -> Text {
  if first.is_empty() or second.is_empty() {
    "{first}{second}"
  } else {
    "{first}, {second}, >{winner}"
  }
}

// Entrants start in the column `edge`.
fn Canvas.draw(edit self, shape: Shape, edge: Int) -> Stub {
  :game(a, b, is_filled) = shape else {
    @next_row += @style.pitch
    name = if shape == :bye { "BYE" } else { @new_name(round_width) }
    @starts.push(Start {
      row: @next_row,
      column: edge,
      side: if @direction == 1 { :left } else { :right },
    })

    return Stub {
      row: @next_row,
      start: edge,
      name,
      expected: if shape == :bye { "" } else { name },
    }
  }

  first = @draw(a, edge)
  second = @draw(b, edge)
  column = edge + @direction * round_width * height(shape)
  row = (first.row + second.row + 1) / 2
  @draw_line(first, column)
  @draw_line(second, column)
  @draw_fork(column, first.row, row, second.row)
  name = if is_filled { @new_name(round_width - 1) } else { "" }
  Stub {
    row,
    start: column + @direction,
    name,
    expected: joined(first.expected, second.expected, name),
  }
}

fn Canvas.text(self) -> Text {
  var rows = List<List<Char>>()
  for (row, column), c in @cells {
    rows.grow_to(max(rows.size, row + 1), [])
    rows[row].grow_to(max(rows[row].size, column + 1), ' ')
    rows[row][column] = c
  }

  rows.map(row => row.map(c => "{c}").join("")).join("\n")
}

data Sketch { text: Text, expected: Text, starts: List<Start>, corners: List<Corner> }

// Returns the row of a shape's winner, if it's drawn from the top.
fn winner_row(shape: Shape, style: Style) -> Int {
  var canvas = Canvas { style }
  canvas.draw(shape, 0).row
}

// Draws a final between two halves, each of which has at least one match.
fn sketch(
  halves: [Shape; 4],
  style: Style,
  plan: Plan,
  typing: Typing = :indented,
  champion: Str = "Champ",
) -> Sketch {
  upper: Shape = :game(halves[0], halves[1], true)
  lower: Shape = :game(halves[2], halves[3], false)
  whole: Shape = :game(upper, lower, true)
  middle = round_width * height(whole)
  var canvas = Canvas { style, typing, next_row: 2 }
  if plan is :rightward | :leftward {
    canvas.direction = if plan == :rightward { 1 } else { -1 }
    final = canvas.draw(whole, if plan == :rightward { 0 } else { middle + round_width })
    canvas.draw_line(final, final.start + canvas.direction * round_width)
    return Sketch {
      text: canvas.text(),
      expected: final.expected,
      starts: canvas.starts,
      corners: canvas.corners,
    }
  }

  // The finalists are level with each other, except at a tall stem. That takes lowering one side.
  drop = if plan == :tall_stem { 0 } else { winner_row(lower, style) - winner_row(upper, style) }
  right_end = if plan is :ticks | :gaps { middle + round_width } else { middle }
  canvas.next_row = 2 + max(drop, 0)
  left = canvas.draw(upper, 0)
  canvas.draw_line(left, middle)
  canvas.direction = -1
  canvas.next_row = 2 + max(-drop, 0)
  right = canvas.draw(lower, right_end + middle)
  canvas.draw_line(right, right_end)
  canvas.draw_final(plan, champion, middle, left.row, right.row)
  Sketch {
    text: canvas.text(),
    expected: joined(left.expected, right.expected, champion),
    starts: canvas.starts,
    corners: canvas.corners,
  }
}

// `column` is where the left finalist's line ends.
fn Canvas.draw_final(edit self, plan: Plan, name: Str, column: Int, left_row: Int, right_row: Int) {
  @direction = 1
  champion = Stub { row: left_row, start: column - 4, name, expected: "" }
  match plan {
    :tall_stem => {
      @draw_upright(column, 1, max(left_row, right_row), [left_row, right_row])
      @write(0, column - 2, name)
    }
    :short_stem => {
      @draw_upright(column, left_row - 1, left_row, [left_row])
      @draw_line(Stub { ..champion, row: left_row - 2 }, column + 5)
    }
    :stem_down | :hanging_stem => {
      @draw_upright(column, left_row, left_row + 1, [left_row])
      if plan == :hanging_stem { @cells[(left_row, column)] = @style.level }
      @write(left_row + 2, column - 4, "__{name}".pad_end(9, '_'))
    }
    :ticks | :gaps => {
      if plan == :ticks {
        @draw_line(Stub { ..champion, start: column, name: "" }, column + round_width)
        for tick in [column, column + round_width] { @cells[(left_row, tick)] = @style.bar }
      }

      // Names with under three blanks between them are one name.
      @draw_line(Stub { ..champion, start: column + 3 }, column + round_width - 2)
    }
    :rightward | :leftward => panic("one side has an ordinary final")
  }
}

test "any bracket is read back as it was drawn" (
  halves: [Shape; 4],
  style: Style,
  plan: Plan,
  typing: Typing,
  has_champion: Bool,
) {
  drawn = sketch(halves, style, plan, typing, if has_champion { "Champ" } else { "" })
  if drawn.expected.contains(">") {
    expect to_postfix(drawing.parse(drawn.text)) == drawn.expected
  } else {
    expect drawing.parse(drawn.text) fails Unreadable { problem: :only_byes, .. }
  }
}

const five: [Shape; 4] = [:entrant, :game(:entrant, :entrant, true), :entrant, :entrant]

const eight: [Shape; 4] = [:game(:entrant, :entrant, true); 4]

fn full_draw(rounds: Int) -> Shape {
  if rounds == 0 { :entrant } else { :game(full_draw(rounds - 1), full_draw(rounds - 1), true) }
}

test "full draws of 4 to 64 are read back in every style" {
  quarter = full_draw(each(0..=4))
  drawn = sketch(
    [quarter, quarter, quarter, quarter],
    each(Style.all),
    each(Plan.all),
    each(Typing.all),
    each("Champ", ""),
  )
  expect to_postfix(drawing.parse(drawn.text)) == drawn.expected
}

// Writes a note in one row of the margin, well clear of everything in the drawing.
fn with_note(text: Str, row: Int, side: Side, note: Str) -> Text {
  rows = text.lines()
  width = rows.map(line => line.char_count()).max() else panic("a drawing has rows")
  List
    .filled_by(rows.size, at => {
      margin = (if at == row { note } else { "" }).pad_start(note.size + 4).pad_end(note.size + 8)
      if side == :left { margin + rows[at] } else { rows[at].pad_end(width) + margin }
    })
    .join("\n")
}

// These have strokes on each side of the words, between them and nowhere.
const notes: List<Text> = [
  "Friday",
  "== EAST ==",
  "-- Pat",
  "Due Friday - noon",
  "Name: ___Pat___",
  "Name: Pat______",
  "Name: _________",
]

test "a note in the margin changes nothing, whichever row it's in" {
  (style, side, plan) = (each(Style.all), each(Side.all), each(Plan.all))
  drawn = sketch(eight, style, plan)
  first_row = drawn.text.lines().find_where(line => not line.is_blank()) else panic("it has rows")
  for row in 0..drawn.text.lines().size {
    for note in notes {
      text = with_note(drawn.text, row, side, note)

      // Plain text is the name of a champion's line that has none on it, as in "+---     Duke".
      is_champion = (plan == :rightward and text.contains("{style.level}    Friday"))
        or (plan == :leftward and text.contains("Friday    {style.level}"))

      // Where there are ticks, a note with strokes and no heading may be an entrant's lost line.
      is_suspect =
        plan == :ticks and row >= first_row - 1 and note != "Friday" and not note.has(':')
      if is_suspect {
        expect drawing.parse(text) fails Unreadable { problem: :loose_line, .. }
      } else if not (style.has_captions and is_champion) {
        expect to_postfix(drawing.parse(text)) == drawn.expected
      }
    }
  }
}

fn pairings(bracket: Bracket) -> Text {
  bracket.slots.map(slot => if slot.feeders is none { "e" } else { "m" }).join("")
}

// Damage may spoil a name, which then shows as a query or as a different draw.
fn check_slips(original: Str) {
  expected = pairings(drawing.parse(original))
  slip = each("delete", "insert", "enter", "blank", "letter", "shift", "word")
  for at in 0..original.char_count() {
    var chars = original.char_list()
    match slip {
      "delete" => _ = chars.remove(at)
      "insert" => chars.insert(at, ' ')
      "enter" => chars.insert(at, '\n')
      "blank" => chars[at] = ' '
      "letter" => chars[at] = 'x'
      "shift" => for _ in 0..3 { chars.insert(at, ' ') }
      else => for over in at..min(at + 4, chars.size) {
        if chars[over] == '\n' { break }
        chars[over] = 'x'
      }
    }

    damaged = chars.map(c => "{c}").join("")
    bracket = drawing.parse(damaged) catch _ { continue }
    expect pairings(bracket) == expected
  }
}

test "one slip of the keyboard never changes the matches unnoticed" {
  set_time_limit(120s)
  check_slips(sketch(five, each(Style.all), each(Plan.all)).text)
}

const lopsided: [Shape; 4] = [
  :game(:entrant, :entrant, true),
  :entrant,
  :game(:game(:entrant, :entrant, false), :entrant, false),
  :entrant,
]

test "a row that's pushed out of line never loses the matches behind it" {
  rows = sketch(lopsided, each(Style.all), each(Plan.all)).text.lines()
  expected = pairings(drawing.parse(rows.join("\n")))
  indent = " ".repeat(each(1..=4))
  for at in 0..rows.size {
    damaged = List.filled_by(rows.size, row => (if row == at { indent } else { "" }) + rows[row])
    bracket = drawing.parse(damaged.join("\n")) catch _ { continue }
    expect pairings(bracket) == expected
  }
}

// What's left of a match can be a sound step. In a compact bracket, a match with a lone entrant can
// also be a sound stem, once the real one has gone.
fn has_lookalike(text: Str) -> Bool {
  grid = Grid(text)
  layout = Layout(steps.straighten(grid, strokes.trace(grid)))
  stem = meeting.find(layout)?.stem
  layout.figure.uprights.any(upright => upright.is_step)
    or (layout.is_compact() and layout.forks.any((_, fork) => fork.upright == stem))
}

// Returns a contest with this bracket's draw, in which nothing has been played.
fn unplayed(bracket: Bracket) -> Contest {
  lines = bracket.slots.map(slot => if slot.feeders is none { slot.label.text } else { ">" })
  Contest(Results(postfix(lines.join(", "))), none)
}

// This is where the rule about broken drawings stops.
test "a lost or repeated row changes the draw only if it leaves a sound one, which isn't scored" {
  style = each(Style.all)
  rows = sketch(each(eight, lopsided), style, each(Plan.all)).text.lines().map(row => "{row}")
  sound = drawing.parse(rows.join("\n"))
  slip = each("delete", "erase", "repeat")
  for at in 0..rows.size {
    var damaged = copy rows
    match slip {
      "delete" => _ = damaged.remove(at)
      "erase" => damaged[at] = ""
      else => damaged.insert(at, rows[at])
    }

    text = damaged.join("\n")
    bracket = drawing.parse(text) catch _ { continue }
    if pairings(bracket) != pairings(sound) {
      expect slip != "repeat" and style is :plain | :boxed | :compact and has_lookalike(text)
      expect unplayed(sound).mark(bracket) fails _
      expect unplayed(bracket).mark(sound) fails _
    }
  }
}

test "no scribble makes the reader panic" (marks: List<(u16, u8)>, style: Style, plan: Plan) {
  alphabet = "|+-_/\\.':x \t\n┐┘東".char_list()
  var chars = sketch(five, style, plan).text.char_list()
  for (at, mark) in marks {
    chars[Int(at) % chars.size] = alphabet[Int(mark) % alphabet.size]
  }

  _ = drawing.parse(chars.map(c => "{c}").join("")) catch _ { return }
}

test "a heading is left out of each winner's name, wherever the line and the name are" {
  drawn = sketch(five, each(Style.all), each(Plan.all), each(:indented, :at_left, :at_right))
  for slot in drawing.parse(drawn.text).slots {
    name = slot.label.text
    if slot.feeders is none or name.is_empty() { continue }

    for heading in ["W: ", "W:"] {
      typed = name[heading.size..].replace(" ", "x")
      text = drawn.text.replace(name, heading + typed)
      expect to_postfix(drawing.parse(text)) == drawn.expected.replace(name, typed)
    }
  }
}

const captioned_styles: List<Style> = Style.all.filter(style => style.has_captions)

// Writes a note beyond the free end of each entrant's line, with `gap` blanks between them.
fn Sketch.with_margins(self, gap: Int, note_for: fn(Int) -> Text) -> Text {
  margin = gap + 12
  var canvas = Canvas { style: :plain }
  for row, line in @text.lines() { canvas.write(row, margin, line) }
  for at, start in @starts {
    note = note_for(at)
    offset = if start.side == :left { -gap - note.char_count() } else { gap + 1 }
    canvas.write(start.row, margin + start.column + offset, note)
  }

  canvas.text()
}

const plain_notes: List<Text> = [
  "", "1", "16", "(8)", "#2", "3.", "*", "EAST", "East:", "BYE", "EAST   4", "N-1 seed",
]

test "seeds and plain notes beside the lines never change names that are above them" (
  halves: [Shape; 4],
  style: u8,
  plan: Plan,
  typing: Typing,
  gap: u8,
  choices: [u8; 7],
) {
  drawn = sketch(halves, captioned_styles[Int(style) % captioned_styles.size], plan, typing)
  text =
    drawn.with_margins(Int(gap) % 6, at => plain_notes[Int(choices[at % 7]) % plain_notes.size])
  if drawn.expected.contains(">") {
    expect to_postfix(drawing.parse(text)) == drawn.expected
  } else {
    expect drawing.parse(text) fails Unreadable { problem: :only_byes, .. }
  }
}

test "a note beside every line changes nothing, however near it is" {
  drawn = sketch(five, each(captioned_styles), each(Plan.all), each(Typing.all))
  for gap in 0..=3 {
    for note in plain_notes {
      expect to_postfix(drawing.parse(drawn.with_margins(gap, _ => note))) == drawn.expected
    }
  }
}

test "names above the lines are the entrants just when more than half of the lines have one" {
  halves: [Shape; 4] = [
    :entrant,
    each(Shape.entrant, Shape.bye),
    :entrant,
    each(Shape.entrant, five[1]),
  ]
  drawn = sketch(halves, each(captioned_styles), each(Plan.all))
  entrants = drawing.parse(drawn.text).slots.filter(slot => slot.feeders is none)
  for erased in 0..1 << entrants.size {
    var (text, names) = (copy drawn.text, entrants.map(slot => slot.label.text))
    for at, edit name in names {
      if ((erased >> at) & 1) == 0 { continue }
      text = text.replace(name, " ".repeat(name.size))
      name = ""
    }

    if halves[1] == :bye { names.insert(1, "BYE") }
    are_above = 2 * names.count(name => not name.is_empty()) > names.size
    expected = List.filled_by(names.size, at => if are_above and not names[at].is_empty() {
      names[at]
    } else {
      "Side{at}"
    })

    found = drawing.parse(Sketch { ..drawn, text }.with_margins(2, at => "Side{at}"))
    expect found.slots.filter(slot => slot.feeders is none).map(slot => slot.label.text)
      == expected.filter(name => name != "BYE")
  }
}

test "seeds in the margins don't let a slip of the keyboard go unnoticed" {
  set_time_limit(120s)
  drawn = sketch(five, each(captioned_styles), each(:rightward, :leftward, :short_stem, :ticks))
  text = drawn.with_margins(each(1, 2), at => "{at + 1}")
  check_slips(text.lines().map(line => line.trim_prefix(" ".repeat(11))).join("\n"))
}

// Each of these is as long as the "St. N-" that it stands in for, so nothing moves.
const punctuated: List<Text> = [
  "J.-L. ",
  "St.-Et",
  "Ab - C",
  "Ab -Cd",
  "Ab- Cd",
  "A -- B",
  "Ab--Cd",
  "Ab – C",
  "E = mc",
  "Ka'-u ",
  "A,-B/C",
  "A - B-",
]

fn Sketch.with_names(self, start: Str) -> Sketch {
  Sketch {
    ..self,
    text: @text.replace("St. N-", start),
    expected: @expected.replace("St. N-", start),
  }
}

test "a name reads the same on its line and above it, however it's punctuated" {
  drawn = sketch(five, each(Style.all), each(Plan.all), each(Typing.all))
  for start in punctuated {
    renamed = drawn.with_names(start)
    expect to_postfix(drawing.parse(renamed.text)) == renamed.expected
  }
}

test "seeds in the margins don't replace names above the lines, however they're punctuated" {
  drawn = sketch(five, each(captioned_styles), each(Plan.all), each(Typing.all))
  for start in punctuated {
    renamed = drawn.with_names(start)
    text = renamed.with_margins(1, at => "{at + 1}")
    expect to_postfix(drawing.parse(text)) == renamed.expected
  }
}

// The marks for the corners of a match on the left side. A slash leans the other way on the right.
table Marks | top: Char | foot: Char {
  pluses    | '+'       | '+'
  dots      | '.'       | '\''
  commas    | ','       | '`'
  slashes   | '\\'      | '/'
  mixed     | '.'       | '+'
}

// Redraws the corners. With `is_spaced`, a name's padding or a stroke before each is erased.
fn Sketch.with_corners(self, marks: Marks, is_spaced: Bool) -> Text {
  var canvas = Canvas { style: :plain }
  for row, line in @text.lines() { canvas.write(row, 0, line) }
  for corner in @corners {
    is_mirrored = marks == :slashes and corner.side == :right
    canvas.cells[(corner.row, corner.column)] = if corner.is_top != is_mirrored {
      marks.top
    } else {
      marks.foot
    }

    beside = (corner.row, corner.column + corner.side.step)
    if is_spaced and canvas.cells.get(beside) is some('x' | '-' | '_') {
      canvas.cells[beside] = ' '
    }
  }

  canvas.text()
}

const cornered_styles: List<Style> = [
  :plain,
  :captioned,
  :dashed,
  :cornered,
  :tight_captions,
  :compact,
]

fn check_corners(drawn: Sketch, is_spaced: Bool) {
  expected = to_postfix(drawing.parse(drawn.with_corners(:pluses, is_spaced)))
  if not is_spaced { expect expected == drawn.expected }
  for marks in Marks.all {
    expect to_postfix(drawing.parse(drawn.with_corners(marks, is_spaced))) == expected
  }
}

test "every kind of corner reads as a plus does, however near the names come" {
  drawn = sketch(five, each(cornered_styles), each(Plan.all), each(Typing.all))
  for start in ["St. N-", "J.-L. ", "O'Neil", "AC/DC "] {
    for is_spaced in [false, true] { check_corners(drawn.with_names(start), is_spaced) }
  }
}

test "any bracket reads the same with every kind of corner" (
  halves: [Shape; 4],
  style: u8,
  plan: Plan,
  typing: Typing,
  is_spaced: Bool,
) {
  drawn = sketch(halves, cornered_styles[Int(style) % cornered_styles.size], plan, typing)
  if drawn.expected.contains(">") { check_corners(drawn, is_spaced) }
}
