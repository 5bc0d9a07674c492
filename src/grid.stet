// A drawing as it looks on screen: rows and columns of cells, each of which is a stroke or not.
import unicode

const tab_stop = 8

pub table Mark  | joins_up: Bool = false | joins_down: Bool = false {
  blank
  text
  dash
  underscore
  bar           | true                   | true
  junction      | true                   | true
  top_corner    | false                  | true
  bottom_corner | true                   | false
}

pub fn Mark.is_level(self) -> Bool { self is :dash | :underscore }
pub fn Mark.is_upright(self) -> Bool { @joins_up or @joins_down }

// What a character is, before its neighbors are looked at.
table mark_of(c: Char) -> Mark {
  '-' or '=' or '–' or '—' => :dash
  '_'                      => :underscore
  '|' or '/' or '\\'       => :bar
  '+'                      => :junction
  '.' or ','               => :top_corner
  '\'' or '`'              => :bottom_corner
  '─'..='╿'                => box_mark_of(c)
  else                     => :text
}

// Each range is one shape in all its weights, or that and its mirror image.
table box_mark_of(c: Char) -> Mark {
  '─' or '━' or '═' or '╴' or '╶' or '╸' or '╺' => :dash
  '┄' or '┅' or '┈' or '┉' or '╌' or '╍' or '╼' or '╾' => :dash
  '│' or '┃' or '║' or '╵' or '╷' or '╹' or '╻' or '\u{2571}' or '\u{2572}' => :bar
  '┆' or '┇' or '┊' or '┋' or '╎' or '╏' or '╽' or '╿' => :bar
  '┌'..='┓' or '┬'..='┳' or '╒'..='╗' or '╤'..='╦' or '╭' or '╮' => :top_corner
  '└'..='┛' or '┴'..='┻' or '╘'..='╝' or '╧'..='╩' or '╰' or '╯' => :bottom_corner
  else => :junction
}

// `offset` is where the cell's character starts in the row's text. A wide character has two cells.
data Cell { mark: Mark, offset: Size }
data Row { text: Text, cells: List<Cell> }

// Rows and columns count from 0. Everything outside the drawing is blank.
pub type Grid {
  rows: List<Row>,
  pub readonly possible_corners: List<(Int, Int)> = [],  // Punctuation that joins an upright.
}

pub fn Grid.new(drawing: Str) -> Grid {
  var grid = Grid { rows: drawing.lines().map(line => lay_out(line)) }
  punctuation = grid.punctuation()
  grid.possible_corners = punctuation.filter(((row, column)) => grid.meets_upright(row, column))
  for (row, column) in punctuation { grid.rows[row].cells[column].mark = :text }
  grid
}

// Takes the punctuation in these cells for the strokes that it looks like.
pub fn Grid.with_corners(take self, cells: [(Int, Int)]) -> Grid {
  for (row, column) in cells {
    (c, _) = @text(row, column, column).decode_char(0) else panic("punctuation isn't empty")
    @rows[row].cells[column].mark = mark_of(c)
  }

  self
}

fn lay_out(line: Str) -> Row {
  var cells = List<Cell>(), offset = 0
  for grapheme in unicode.graphemes(line) {
    (c, _) = grapheme.decode_char(0) else panic("a grapheme isn't empty")
    width = if c == '\t' {
      tab_stop - cells.size % tab_stop
    } else {
      unicode.display_width(grapheme)
    }

    cells.grow_by(width, Cell { mark: if c.is_space() { :blank } else { mark_of(c) }, offset })
    offset += grapheme.size
  }

  Row { text: line, cells }
}

fn Grid.punctuation(self) -> List<(Int, Int)> {
  var found = List<(Int, Int)>()
  for row, line in @rows {
    for column, cell in line.cells {
      if cell.mark is :blank | :text { continue }
      if @is_punctuation(row, column, line.text[cell.offset]) { found.push((row, column)) }
    }
  }

  found
}

// Some characters look like strokes but are part of a name, as in Winston-Salem, C++ or St.-Denis.
// This goes by the nearest cells alone. hyphens.stet and dots.stet decide the harder cases.
fn Grid.is_punctuation(self, row: Int, column: Int, first_byte: u8) -> Bool {
  mark = @mark(row, column)
  (left, right) = (@mark(row, column - 1), @mark(row, column + 1))
  if mark.is_level() { return left == :text and right == :text }

  meets_level = left.is_level() or right.is_level()
  meets_upright = @meets_upright(row, column)
  is_before_hyphen = left == :text and right == :dash and @mark(row, column + 2) == :text
  is_alone = left == :blank and right == :blank
  match first_byte {
    '+' => not (meets_level or meets_upright)
    '/' | '\\' => not (meets_upright
      and (meets_level or @is_in_chevron(row, column) or @is_end_of_bar(row, column)))
    '.' | ',' | '\'' | '`' => is_before_hyphen or not (meets_upright and (meets_level or is_alone))
    else => false
  }
}

fn Grid.meets_upright(self, row: Int, column: Int) -> Bool {
  mark = @mark(row, column)
  (mark.joins_up and @mark(row - 1, column).joins_down)
    or (mark.joins_down and @mark(row + 1, column).joins_up)
}

// Two slashes that lean opposite ways, one above the other, are strokes even with names up against
// them.
fn Grid.is_in_chevron(self, row: Int, column: Int) -> Bool {
  other = if @text(row, column, column) == "/" { "\\" } else { "/" }
  [row - 1, row + 1].any(
    next => @mark(next, column) == :bar and @text(next, column, column) == other
  )
}

// A slash at the top or foot of a bar is a stroke if it leans toward a name that ends there, or
// toward a line in the row above. In "Ann / Bo" over a stem, it does neither.
fn Grid.is_end_of_bar(self, row: Int, column: Int) -> Bool {
  lean = if @text(row, column, column) == "/" { 1 } else { -1 }
  [1, -1].any(inward => {
    (toward, away) = (column + lean * inward, column - lean * inward)
    has_name = @mark(row, toward) == :text
      and @mark(row, away) == :blank
      and not @mark(row + inward, toward).is_level()
    is_under_line =
      inward == 1 and @mark(row - 1, toward) != :blank and @mark(row - 1, column) == :blank
    @mark(row + inward, column) == :bar
      and @text(row + inward, column, column) == "|"
      and (has_name or is_under_line)
  })
}

// Whether a cell is a slash that's read as a stroke.
pub fn Grid.is_slash(self, row: Int, column: Int) -> Bool {
  @mark(row, column) == :bar and @text(row, column, column) is "/" | "\\"
}

pub fn Grid.height(self) -> Int { @rows.size }
pub fn Grid.width(self, row: Int) -> Int { @rows.get(row)?.cells.size else 0 }

pub fn Grid.is_blank(self, row: Int) -> Bool {
  line = @rows.get(row) else return true
  line.cells.all(cell => cell.mark == :blank)
}

pub fn Grid.mark(self, row: Int, column: Int) -> Mark {
  @rows.get(row)?.cells.get(column)?.mark else :blank
}

// Returns the characters in the columns from `first` to `last`, inclusive.
pub fn Grid.text(self, row: Int, first: Int, last: Int) -> Str {
  line = @rows[row]
  line.text[line.cells[first].offset..(line.cells.get(last + 1)?.offset else line.text.size)]
}
