// Draws brackets of every shape in several styles, and checks that they're read back.
import ./bracket { Bracket }
import ./drawing
import ./samples { to_postfix }

type Shape = entrant | bye | game(Shape, Shape, is_filled: Bool)
type Facing = rightward | leftward | inward

table Style  | level: Char | bar: Char | joint: Char | pitch: Int = 2 {
  plain      | '-'         | '|'       | '+'
  boxed      | '─'         | '│'       | '┼'
  underlined | '_'         | '|'       | '|'
  captioned  | '-'         | '|'       | '+'         | 4
}

const round_width = 12

// `direction` is 1 while the matches run rightward, and -1 while they run leftward.
data Canvas {
  style: Style,
  cells: Map<(Int, Int), Char> = Map(),
  direction: Int = 1,
  next_row: Int = 0,
  name_count: Int = 0,
}

// A line that's still to be drawn, and the postfix of all that leads to it, which is empty for a
// bye.
data Stub { row: Int, start: Int, name: Text, expected: Text }

fn height(shape: Shape) -> Int {
  if shape is :game(a, b, _) { 1 + max(height(a), height(b)) } else { 0 }
}

fn Canvas.new_name(edit self) -> Text {
  @name_count += 1
  "St. N-{@name_count}"
}

fn Canvas.write(edit self, row: Int, column: Int, name: Str) {
  for at, c in name.char_list() { @cells[(row, column + at)] = c }
}

fn Canvas.draw_line(edit self, stub: Stub, end: Int) {
  for step in 0..(end - stub.start).abs() {
    @cells[(stub.row, stub.start + step * @direction)] = @style.level
  }

  column = if @direction == 1 { stub.start + 1 } else { stub.start - stub.name.size }
  @write(if @style == :captioned { stub.row - 1 } else { stub.row }, column, stub.name)
}

fn Canvas.draw_upright(edit self, column: Int, top: Int, bottom: Int, joints: [Int]) {
  for row in top..=bottom {
    @cells[(row, column)] = if joints.has(row) { @style.joint } else { @style.bar }
  }
}

fn joined(first: Str, second: Str, winner: Str) -> Text {
  if first.is_empty() or second.is_empty() {
    "{first}{second}"
  } else {
    "{first}, {second}, >{winner}"
  }
}

// Entrants start in the column `edge`.
fn Canvas.draw(edit self, shape: Shape, edge: Int) -> Stub {
  :game(a, b, is_filled) = shape else {
    @next_row += @style.pitch
    name = if shape == :bye { "BYE" } else { @new_name() }
    return Stub {
      row: @next_row,
      start: edge,
      name,
      expected: if shape == :bye { "" } else { name },
    }
  }

  first = @draw(a, edge)
  second = @draw(b, edge)
  column = edge + @direction * round_width * height(shape)
  row = (first.row + second.row) / 2
  @draw_line(first, column)
  @draw_line(second, column)
  top = if @style == :underlined { first.row + 1 } else { first.row }
  @draw_upright(column, top, second.row, [first.row, row, second.row])
  name = if is_filled { @new_name() } else { "" }
  Stub {
    row,
    start: column + @direction,
    name,
    expected: joined(first.expected, second.expected, name),
  }
}

fn Canvas.text(self) -> Text {
  var rows = List<List<Char>>()
  for (row, column), c in @cells {
    rows.grow_to(max(rows.size, row + 1), [])
    rows[row].grow_to(max(rows[row].size, column + 1), ' ')
    rows[row][column] = c
  }

  rows.map(row => row.map(c => "{c}").join("")).join("\n")
}

data Sketch { text: Text, expected: Text }

// Draws a final between two halves, each of which has at least one match.
fn sketch(halves: [Shape; 4], style: Style, facing: Facing) -> Sketch {
  upper: Shape = :game(halves[0], halves[1], true)
  lower: Shape = :game(halves[2], halves[3], false)
  whole: Shape = :game(upper, lower, true)
  middle = round_width * height(whole)
  var canvas = Canvas { style, next_row: 2 }
  if facing != :inward {
    canvas.direction = if facing == :rightward { 1 } else { -1 }
    champion = canvas.draw(whole, if facing == :rightward { 0 } else { middle + 2 * round_width })
    canvas.draw_line(champion, champion.start + canvas.direction * round_width)
    return Sketch { text: canvas.text(), expected: champion.expected }
  }

  left = canvas.draw(upper, 0)
  canvas.draw_line(left, middle)
  canvas.direction = -1
  canvas.next_row = 2
  right = canvas.draw(lower, 2 * middle)
  canvas.draw_line(right, middle)
  canvas.draw_upright(middle, 1, max(left.row, right.row), [left.row, right.row])
  canvas.write(0, middle - 2, "Champ")
  Sketch { text: canvas.text(), expected: joined(left.expected, right.expected, "Champ") }
}

test "any bracket is read back as it was drawn" (halves: [Shape; 4], style: Style, facing: Facing) {
  drawn = sketch(halves, style, facing)
  if drawn.expected.contains(">") {
    expect to_postfix(drawing.parse(drawn.text)) == drawn.expected
  } else {
    expect drawing.parse(drawn.text) fails drawing.Unreadable { problem: :only_byes, .. }
  }
}

const five: [Shape; 4] = [:entrant, :game(:entrant, :entrant, true), :entrant, :entrant]

fn pairings(bracket: Bracket) -> Text {
  bracket.slots.map(slot => if slot.feeders is none { "e" } else { "m" }).join("")
}

// Damage may spoil a name, which then shows as a query or as a different draw.
test "one slip of the keyboard never changes the matches unnoticed" {
  original = sketch(five, each(Style.all), each(Facing.all)).text
  expected = pairings(drawing.parse(original))
  slip = each("delete", "insert", "enter", "blank", "letter")
  for at in 0..original.char_count() {
    var chars = original.char_list()
    match slip {
      "delete" => _ = chars.remove(at)
      "insert" => chars.insert(at, ' ')
      "enter" => chars.insert(at, '\n')
      "blank" => chars[at] = ' '
      else => chars[at] = 'x'
    }

    damaged = chars.map(c => "{c}").join("")
    bracket = drawing.parse(damaged) catch _ { continue }
    expect pairings(bracket) == expected
  }
}

test "no scribble makes the reader panic" (marks: List<(u16, u8)>, style: Style, facing: Facing) {
  alphabet = "|+-_/\\.':x \t\n┐┘東".char_list()
  var chars = sketch(five, style, facing).text.char_list()
  for (at, mark) in marks {
    chars[Int(at) % chars.size] = alphabet[Int(mark) % alphabet.size]
  }

  _ = drawing.parse(chars.map(c => "{c}").join("")) catch _ { return }
}
