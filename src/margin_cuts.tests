// Where most names are above their lines, the text beside a line is a seed or a note.
import ./drawing
import ./reading { read }
import ./unreadable { Unreadable }

test "a region in the margin doesn't replace the name above a line" {
  text = """
               Duke
              --------+
                      | Duke
                      +--------+
               Dayton |        |
    EAST      --------+        | Iowa
                               +--------
               Iowa            |
              --------+        |
                      | Iowa   |
                      +--------+
               Kansas |
              --------+
    """

  expect read(text) == "Duke, Dayton, >Duke, Iowa, Kansas, >Iowa, >Iowa"
}

test "seeds in both margins don't replace the names above the lines" {
  text = """
        Duke                                 Utah
    1  ________                             ________ 2
               | Duke       Yale      Yale |
               |______    ______    _______|
        Iowa   |                           |  Yale
    4  ________|                           |________ 3
    """

  expect read(text) == "Duke, Iowa, >Duke, Utah, Yale, >Yale, >Yale"
}

test "a line with no name above it keeps the one in the margin" {
  text = """
          Duke
     1   --------+
                 | Duke
                 +--------+
          Dayton |        |
     4   --------+        | Iowa
                          +--------
          Iowa            |
     2   --------+        |
                 |        |
                 +--------+
                 |
    BYE  --------+
    """

  expect read(text) == "Duke, Dayton, >Duke, Iowa, >Iowa"
}

test "titles over half of the lines aren't names" {
  text = """
         Round 1                          Round 1
    Ann ---------+                      +--------- Cy
                 +- Ann -|- Cy -|- Cy --+
    Bo  ---------+                      +--------- Di
    """

  expect read(text) == "Ann, Bo, >Ann, Cy, Di, >Cy, >Cy"
}

test "another entrant's name isn't above a line" {
  text = """
    Michigan State --+
    Iowa State ------+-- Iowa --+
                                +-- Duke --
    Dayton ----------+-- Duke --+
    Duke ------------+
    """

  expect read(text) == "Michigan State, Iowa State, >Iowa, Dayton, Duke, >Duke, >Duke"
}

const four = """
                        Ann
                       -----+
                        Bo  +-----+
                       -----+     |
                        Cy        +-----
                       -----+     |
                        Di  +-----+
                       -----+
  """

// Writes over the start of some rows, counting from 1.
fn with_notes(text: Str, rows: [Int], note: Str) -> Text {
  var lines = text.lines().map(line => "{line}")
  for row in rows { lines[row - 1] = note + lines[row - 1][note.size..] }
  lines.join("\n")
}

test "a note is left out along with any other that's beyond it" {
  note = each(
    "Due Friday - noon",
    "== EAST ==      1",
    "== EAST ==         1",
    "Name: ___Pat___    1",
    "Name: ______       1",
    "EAST          Seed:",
    "EAST            Seed:",
  )

  expect read(with_notes(four, each([2, 4, 6, 8], [4]), note)) == read(four)
  expect read(with_notes(with_notes(four, [2], "WEST"), [4], note)) == read(four)
}

test "a note that's over another in the margin isn't above the line" {
  expect read(with_notes(four, [1, 2, 3, 4, 5, 6, 7, 8], "EAST")) == read(four)
  expect read("East\nAnna ---+\nWest    +---\nBert ---+") == "Anna, Bert, >"
}

test "a name that's on its line stays, whatever is above it" {
  text = """
           Ann
    1  ----------+
                 +---
           7pm   |
       {each("-Bo-------", "-   Bo   -", "-Bo-  ----", "--------Bo")}+
    """

  expect read(text) == "Ann, Bo, >"
}

test "a name against an upright is a line of its own only if the match needs one" {
  text = """
       Ann
    1 -----+
       Bo  +-----+
    4 -----+     |
       Cy        |
    2 -----+     +-----+
         Di+-----+     |
    3 -----+           +---
                       |
    Annette+           |
    Ed ----+-----------+
    """

  expect read(text) == "Ann, Bo, >, Cy, Di, >, >, Annette, Ed, >, >"
}

test "the champion's row keeps its name, with a title above the line" {
  one_sided = """
       Ann
    1 -----+  Winner
       Bo  +-------- Bo
    2 -----+
    """

  capped = """
                   Winner
       Ann      Di ______        Cy
    1 -----+         |         +----- 2
       Bo  +--- A ---+--- D ---+ Di
    4 -----+                   +----- 3
    """

  spurred = """
                        Won
       Ann           +----- Di   Cy
    1 -----+         |         +----- 2
       Bo  +--- A ---+--- D ---+ Di
    4 -----+                   +----- 3
    """

  expect read(one_sided) == "Ann, Bo, >Bo"
  expect read(each(capped, spurred)) == "Ann, Bo, >A, Cy, Di, >D, >Di"
}

test "a title over the champion's line isn't counted" {
  text = """
        Round 1
    Ann -------+  Winner
               +------- A
    Bo --------+
    """

  expect read(text) == "Ann, Bo, >A"
}

test "a pick above the later part of a stepped bye isn't counted" {
  text = """
    Ann --+  A
          +-----+
                +---
             B  |
          +-----+
    Bo ---+
    """

  expect read(text) == "Ann, Bo, >"
}

test "a seeded line that has come away is refused" {
  text = """
        Ann
    1  -----+  A
            +-----+
        Bo        +---
    2  -----+     |
        Cy  +-----+
    3  -----+
    """

  expect read(text) == "Ann, Bo, Cy, >, >"
  damaged = each(
    text.replace("3  -----+", "3  -----"),
    text.replace("     +-----+\n    Bo", "     +-----\n    Bo"),
  )
  expect drawing.parse(damaged) fails Unreadable { problem: :loose_line, .. }
}
