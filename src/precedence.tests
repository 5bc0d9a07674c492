// Puts several texts on one line or above it, and checks which of them is taken for the name.
import ./drawing
import ./reading { read }
import ./unreadable { Unreadable }

// In these drawings, a row of @ is the place above a line, and a row of # is the line. The other
// names read the same in a mirror.
table Place | slot_on_left: Size | slot_on_right: Size {
  entrant   | 0                  | 0
  winner    | 2                  | 2
  champion  | 2                  | 2
  at_stem   | 2                  | 5
  at_tick   | 2                  | 5
}

fn template(place: Place) -> Str {
  match place {
    :entrant => """
      @@@@@@@@@@@@@@@@@@@@@@@@@@@@@@@@@@@@@@@@
      ########################################+
                                              +---
      EVE ------------------------------------+
      """
    :winner => """
      ADA -+@@@@@@@@@@@@@@@@@@@@@@@@@@@@@@@@@@@@@@@@
           +########################################+
      EVE -+                                        +---
      BOB ------------------------------------------+
      """
    :champion => """
      ADA -+@@@@@@@@@@@@@@@@@@@@@@@@@@@@@@@@@@@@@@@@
           +########################################
      EVE -+
      """
    :at_stem => """
      ADA -+@@@@@@@@@@@@@@@@@@@@@@@@@@@@@@@@@@@@@@@@|     +- BOB
           +########################################+-----+
      EVE -+                                              +- OTTO
      """
    :at_tick => """
      ADA -+@@@@@@@@@@@@@@@@@@@@@@@@@@@@@@@@@@@@@@@@            +- BOB
           +########################################|-----|-----+
      EVE -+                                                    +- OTTO
      """
  }
}

const line_length = 40

fn mirrored(text: Str) -> Text {
  rows = text.lines().map(row => row.pad_end(80).char_list().reversed())
  rows.map(row => row.map(c => "{c}").join("")).join("\n")
}

// Returns the name that's read. `texts` are in order from where the line starts, on this side.
fn name_read(texts: [Str], gap: Int, place: Place, side: Side, is_above: Bool) -> Text {
  written = (if side == :left { texts } else { texts.reversed() }).join(" ".repeat(gap))
  (above, on) = if is_above { (written, "") } else { ("", "-{written}-") }
  text = if side == :left {
    template(place)
      .replace("@".repeat(line_length), above.pad_end(line_length))
      .replace("#".repeat(line_length), on.pad_end(line_length, '-'))
  } else {
    mirrored(template(place))
      .replace("@".repeat(line_length), above.pad_start(line_length))
      .replace("#".repeat(line_length), on.pad_start(line_length, '-'))
  }

  slot = if side == :left { place.slot_on_left } else { place.slot_on_right }
  drawing.parse(text).slots[slot].label.text
}

const numbers: List<Str> = ["1", "16", "(8)"]
const others: List<Str> = ["Duke", "Fri 7pm", "100", "16 Yale", "St.-Lo"]

// A heading or a lone number gives way. Of the rest, the first is the name.
fn name_meant(texts: [Str]) -> Str {
  texts.first_where(text => others.has(text))
    else texts.first_where(text => numbers.has(text))
    else ""
}

test "one rule picks the name from several texts, on any line or above it, on either side" {
  (place, side, is_above, gap) = (each(Place.all), each(Side.all), each(true, false), each(3, 5))
  texts = numbers + others + ["Champion:"]
  for first in texts {
    for second in texts {
      rows: List<List<Str>> = [[first, second], [first, second, "Duke"], ["16", first, second]]
      for row in rows {
        if place == :entrant and name_meant(row).is_empty() { continue }

        // This is just what's left of a line in three parts, if a semifinal is damaged.
        if place == :at_stem and not is_above and row is [near, _, far] and near != far {
          expect name_read(row, gap, place, side, is_above) fails Unreadable { .. }
        } else {
          expect name_read(row, gap, place, side, is_above) == name_meant(row)
        }
      }
    }
  }
}

test "of two texts above a line on the right side, the one at its start is the name" {
  text = """
              Fri 7pm     Duke
          +-------------------
    ------+   Sat 2pm     Yale
          +-------------------
    """

  expect read(text) == "Duke, Yale, >"
}

test "a lone number or a heading above a line gives way to the name" {
  text = """
    1   Duke
    -----------+  Champion:   Duke
    16  Yale   +-------------------
    -----------+
    """

  expect read(text) == "Duke, 16 Yale, >Duke"
}

test "a lone number on a line gives way to the name" {
  expect read("_1   Duke___\n_16  Yale___|_Duke__") == "Duke, 16 Yale, >Duke"
}

test "a lone number gives way to a name beyond the strokes, on either side" {
  (seeded, other) =
    (each("1   Duke", "Duke   1", "1   Duke   ", "Duke   1   "), each("4   Bo", "Bo"))
  expect read("{seeded.pad_start(12)} --+\n               +--\n{other.pad_start(12)} --+")
    == "Duke, Bo, >"
  expect read("  +-- {seeded.trim()}\n--+\n  +-- {other}") == "Duke, Bo, >"
  expect read("Duke -+\n      +--{each(" ", "   ")}{each("1", "Champion:")}   Duke\nBo ---+")
    == "Duke, Bo, >Duke"
}

test "a number is a name if it's alone on its line, and then a note further out stays a note" {
  expect read("        1 --+\n            +-- 2\n{each("EAST   ", "-E-    ", "       ")} 2 --+")
    == "1, 2, >2"
}
