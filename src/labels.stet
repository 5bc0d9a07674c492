// Reads what's written in a stretch of one row, leaving out its strokes and any heading.
import unicode
import ./bracket { Label, Position }
import ./grid { Grid }
import ./names

// Returns none if these columns have only strokes and punctuation.
pub fn find(grid: Grid, row: Int, first: Int, last: Int) -> Label? {
  var from = first, to = last
  while from <= to and grid.mark(row, from) != :text { from += 1 }
  while from <= to and grid.mark(row, to) != :text { to -= 1 }
  if from > to or names.is_blank(grid.text(row, from, to)) { return none }

  // A name may be typed again further along its line, as on the long line of a bye.
  stretches = stretches_of_text(grid, row, from, to)
  longest = stretches.max_by(stretch => stretch.size) else panic("there's some text")
  is_repeated = Set.of(stretches).all(stretch => names.fit(stretch, longest) != :no_fit)
  text = if is_repeated { longest } else { tidy(grid.text(row, from, to)) }
  Label { text, position: Position.of_cell(row, from) }
}

// Divides the text in these columns wherever there are two level strokes together.
fn stretches_of_text(grid: Grid, row: Int, from: Int, to: Int) -> List<Text> {
  var stretches = List<Text>(), first = from, last = from, is_divided = false
  for column in from + 1..=to {
    mark = grid.mark(row, column)
    if mark.is_level() and grid.mark(row, column - 1).is_level() { is_divided = true }
    if mark != :text { continue }

    if is_divided {
      stretches.push(tidy(grid.text(row, first, last)))
      first = column
      is_divided = false
    }

    last = column
  }

  stretches.push(tidy(grid.text(row, first, last)))
  stretches
}

// Underscores show between the words of a name that was typed over them.
fn tidy(text: Str) -> Text {
  spaced = text.replace("_", " ")
  unicode.words(spaced).list().join(" ")
}

// Returns the column after the last heading in these columns, or `first` if they have none.
pub fn skip_heading(grid: Grid, row: Int, first: Int, last: Int) -> Int {
  var start = first
  for column in first..=last {
    if ends_heading(grid, row, column, last) { start = column + 1 }
  }

  start
}

// A colon ends a heading, as in "Champion: ____", unless text follows, as in "Alien: Covenant".
fn ends_heading(grid: Grid, row: Int, column: Int, last: Int) -> Bool {
  if grid.text(row, column, column) != ":" { return false }
  next = if grid.mark(row, column + 1) == :blank { column + 2 } else { column + 1 }
  column == last or grid.mark(row, next).is_level()
}
