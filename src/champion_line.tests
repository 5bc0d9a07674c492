// The champion's line, or just the name, lies past the end of a stem.
import ./drawing
import ./reading { read }
import ./unreadable { Unreadable }

const two_sided = "Ann, Bo, >A, Cy, Di, >D, >Di"

const stem_column = 30

// Draws these rows just past the end of a stem, starting in this column.
fn at_stem_end(rows: [Str], column: Int, is_up: Bool, is_ticked: Bool = false) -> Text {
  (upper, lower) = if is_up { ("|", " ") } else { (" ", "|") }
  semifinals = """
    Ann --+                       {upper}                       +-- Cy
          +--- A {if is_ticked { "|" } else { "-" }}----------------+----------------- D ---+
    Bo ---+                       {lower}                       +-- Di
    """

  past_stem = rows.map(row => " ".repeat(column) + row).join("\n")
  if is_up { "{past_stem}\n{semifinals}" } else { "{semifinals}\n{past_stem}" }
}

const champions: List<Text> = ["Di", "Di Lee", "J.-L. Di", "Di - Lee", "Di-- Lee", "Di Jr. II"]

test "the champion is read wherever the stem meets its line, from above or below" {
  (name, is_up, is_ticked) = (each(champions), each(true, false), each(true, false))
  line = each(
    "__{name}__",
    "-- {name} --",
    "____   {name}__",
    "--{name}    ----",
    "--   {name}   --",
    "______   {name}",
    "{name}   ------",
    "Champion:   {name}__",
  )

  for column in stem_column + 1 - line.size..=stem_column {
    expect read(at_stem_end([line], column, is_up, is_ticked)) == "Ann, Bo, >A, Cy, Di, >D, >{name}"

    // Under a stem, there may be a row for a name above the line.
    if not is_up {
      expect read(at_stem_end(["", line], column, is_up, is_ticked)).ends_with(">D, >{name}")
    }
  }
}

test "the champion is read from anywhere above its line, whichever way the stem goes" {
  (name, is_up, is_ticked) = (each(champions), each(true, false), each(true, false))
  line = each("------------", "____________", "_____   ____")
  for indent in 0..=line.size - name.size {
    above = " ".repeat(indent) + name
    if line[indent..indent + name.size].is_blank() { continue }

    for column in stem_column + 1 - line.size..=stem_column {
      expect read(at_stem_end([above, line], column, is_up, is_ticked))
        == "Ann, Bo, >A, Cy, Di, >D, >{name}"
    }
  }
}

test "a champion whose name ends in a plus that touches a stroke isn't lost" {
  expect read(at_stem_end(["__Disney+__"], 26, each(true, false))).ends_with(">D, >Disney")
}

test "a lone number or a heading gives way to the champion, wherever the stem is" {
  (text, is_up) = (each("1   Di", "Di   16", "Champion:   Di"), each(true, false))
  rows: List<Text> = each([text], ["_{text}_"], [text, "_".repeat(text.size)])
  for column in stem_column + 1 - text.size..=stem_column {
    expect read(at_stem_end(rows, column, is_up)) == two_sided
  }
}

test "a heading beside the champion's line doesn't hide the name above it" {
  expect read(at_stem_end(["              Di", "Champion:   ______"], 16, each(true, false)))
    == two_sided

  leftward = """
                  Bo  +- Ann
    Champion:   ------+
                      +- Bo
    """

  expect read(leftward) == "Ann, Bo, >Bo"
}

test "titles on both sides of a blank champion's line aren't its name" {
  row = each(
    "Semis    ______    Semis",
    "= E =    ______    = W =",
    "Semis   Champion:   Semis",
    "= E =              = W =",
    "Semis",
  )

  expect read(at_stem_end([row], 18, each(true, false))) == "Ann, Bo, >A, Cy, Di, >D, >"
}

test "a title in the champion's row doesn't replace a name that's at the stem" {
  row = "Office Pool    {each("Champion: __Di__", "_____Di_____")}"
  expect read(at_stem_end([row], 10, each(true, false))) == two_sided
}

test "a note under the champion's line isn't its name" {
  rows: List<Str> = each(["______", "-Pat-"], ["", "Enjoy"])
  expect read(at_stem_end(rows, 28, false)) == "Ann, Bo, >A, Cy, Di, >D, >"
}

test "a seed in the margin isn't the champion" {
  text = """
       Ann
    1 -----+    _____      Cy
           |      |      +----- 2
       Bo  +-- A -+- D --+ Di
    4 -----+             +----- 3
    """

  expect read(text) == "Ann, Bo, >A, Cy, Di, >D, >"
}

test "an entrant's line that has come away isn't taken for the champion's" {
  text = """
    Ann -      ______
          +-A-+  |
    Cy ---+   |  |         +-- Ed
              +--+--- E ---+
    Di -------+            +-- Flo
    """

  expect drawing.parse(text) fails Unreadable { problem: :loose_line, .. }
}
