// A corner is bare where a line ends just above or below a bar, with nothing drawn to join them.
import ./reading { problem_in, read, refusal }

const eight = """
  _Ann____                                              ____Ed__
          |_Ann____                            ____Ed__|
  _Bo_____|        |                          |        |____Flo_
                   |_Cy____|___Cy___|_____Ed__|
  _Cy_____         |                          |         ____Gus_
          |_Cy_____|                          |____Gus_|
  _Di_____|                                            |____Hal_
  """

test "two sides can be drawn in underscores" {
  expect read(eight) == "Ann, Bo, >Ann, Cy, Di, >Cy, >Cy, Ed, Flo, >Ed, Gus, Hal, >Gus, >Ed, >Cy"
}

test "a row that's out of line is refused" {
  expect problem_in(eight.replace("_Bo_____|", "_Bo________|")) == refusal(:broken_upright, 2, 9)
}

test "the champion's line can share a row with both sides" {
  text = """
    _Ann____                    __Gus__                   ____Ed__
            |_Bo_____              |             ____Flo_|
    _Bo_____|        |             |            |        |____Flo_
                     |_Bo__________|________Gus_|
    _Cy_____         |                          |         ____Gus_
            |_Di_____|                          |____Gus_|
    _Di_____|                                            |____Hal_
    """

  expect read(text) == "Ann, Bo, >Bo, Cy, Di, >Di, >Bo, Ed, Flo, >Flo, Gus, Hal, >Gus, >Gus, >Gus"
}

test "two sides can have bare corners with dashes, slashes or names above the lines" {
  dashes = """
    Ann -----                              ----- Cy
             |-- Ann --|-- Cy --|-- Cy ---|
    Bo ------                              ----- Di
    """

  slashes = """
    Ann ___                              ___ Cy
           \\__ Ann __|__ Cy __|__ Cy ___/
    Bo  ___/                            \\___ Di
    """

  captions = """
     Ann                                   Cy
    ________                             ________
            | Bo         Di        Di   |
            |______    ______    _______|
     Bo     |                           |  Di
    ________|                           |________
    """

  expect read(each(dashes, slashes)) == "Ann, Bo, >Ann, Cy, Di, >Cy, >Cy"
  expect read(captions) == "Ann, Bo, >Bo, Cy, Di, >Di, >Di"
}

test "a line for the owner's name can share the top row" {
  text = """
    _Ann____            Name: ___Pat___
            |_Ann____
    _Bo_____|        |
                     |_Cy____
    _Cy_____         |
            |_Cy_____|
    _Di_____|
    """

  expect read(text) == "Ann, Bo, >Ann, Cy, Di, >Cy, >Cy"
}

test "a gap in a line isn't a corner of a match that has all its lines" {
  text = """
    Eve --    ---+
    Ann --|      |-- E
          |-- A -+
    Bo ---|
    """

  expect read(text) == "Eve, Ann, Bo, >A, >E"
}

test "a stem can have a bare joint" {
  down = """
    _Ann_                  _Cy_
         |____{each("Ann_____Di", "Ann_ ___Di", "_Ann Di___")}__|
    _Bo__|        |       |_Di_
                 _Di_
    """

  expect read(down) == "Ann, Bo, >Ann, Cy, Di, >Di, >Di"

  up = """
                   Di
    Ann --         |         -- Cy
          |-- A ---{each("-", " ")}--- D --|
    Bo ---                   -- Di
    """

  expect read(up) == "Ann, Bo, >A, Cy, Di, >D, >Di"
}

test "a step can have bare corners" {
  text = """
    Ann ---
           |
            --- A ---
                     |-- B
    Bo --------------
    """

  expect read(text) == "Ann, Bo, >B"

  // This is just what's left of a match whose last row was deleted.
  expect problem_in(text.replace("|\n        --- A", "|--- A")) == refusal(:broken_upright, 2, 8)
}

test "a name can run up to a bare corner, or cover its whole line" {
  expect read("Ann ---\n       |-- A\n---- Bo") == "Ann, Bo, >A"
  expect read("       Ann ---\nA ----|\n       Bo ----") == "Ann, Bo, >A"
  expect read("Annette\n       |-- A\n{each("Bo ----", "Bo Peep")}").starts_with("Annette, Bo")
  expect read("Annette\nBo_____|_A_") == "Annette, Bo, >A"
  expect read(" Ann\n_____ A\n Bo  |___\n_____|") == "Ann, Bo, >A"
}

test "a note by the end of a bar isn't an entrant" {
  under_match = "_Ann_\n     |_A__\n_Bo__|\n{each("Today", "      Today")}"
  over_tick = "Round 1\nAnn ---|--+\n          +-- A\nBo -------+"
  expect read(each(under_match, over_tick)) == "Ann, Bo, >A"

  by_stem = """
                Di
    Ann --+       |       +-- Cy
          +-- A --|-- D --+
    Bo ---+  FINAL        +-- Di
    """

  expect read(by_stem) == "Ann, Bo, >A, Cy, Di, >D, >Di"
}

test "notes that come near a bare corner are still ignored" {
  text = """
                  _Ann_____
    -- East --             |_A__
                  _Bo______|
                  {each("-- South --", "        w/ Pat", "__West__")}
    """

  expect read(text) == "Ann, Bo, >A"
  expect read("Cup | 2027    _Ann_\n                   |_A_\n              _Bo__|") == "Ann, Bo, >A"
}

test "a blank champion's line doesn't take a name that's above another line" {
  text = """
     Ann                                 Cy
    _____                               _____
         |  Bo        _____        Di  |
     Bo  |______        |        ______|  Di
    _____|      |_______|_______|      |_____
                |               |
     Ed         |               |  Flo
    ____________|               |____________
    """

  expect read(text) == "Ann, Bo, >Bo, Ed, >, Cy, Di, >Di, Flo, >, >"
}

test "a match whose bar is gone is refused" {
  dashes = """
    Ann -----                              ----- Cy
             |-- Ann --   -- Cy --   -----|
    Bo ------                              ----- Di
    """

  slip = each("----- ", "----Cy", "--Cynthia")
  expect problem_in(dashes.replace("-----|", slip)) == refusal(:loose_line, 1, 46)

  erased = eight.replace(" ____Ed__|", " ____Ed__").replace("|____Flo_", " ____Flo_")
  expect problem_in(erased) == refusal(:loose_line, 1, 59)

  compact = "Ann_\nBo__{each(" ", "x")}_B_\nCy__    |__\nDi__|___|"
  expect problem_in(compact) == refusal(:loose_line, 1, 1)
}

test "a slash that's left over isn't taken for part of a name" {
  text = "Ann___\n      \\_A__\nBo____/    |__\nCy_________|"
  expect read(text.replace("Cy_________", "/r/AC/DC___")) == "Ann, Bo, >A, /r/AC/DC, >"
  expect problem_in(text.replace("Bo____/", "______/").replace("_/    |", "/     |"))
    == refusal(:loose_line, 1, 1)
  expect problem_in("        Ann__\n   ____/\n__|\n  |______Cy") == refusal(:loose_line, 1, 9)
}

test "labels between strokes aren't taken for a match that has lost its bar" {
  text = """
    -- East --
    Ann ---------
      - 7pm -    |-- A --
    Bo ----------        |
      - 8pm -            |-- C
    Cy ----------        |
      - 9pm -    |-- C --
    Di ----------
    -- West --
    """

  expect read(text) == "Ann, Bo, >A, Cy, Di, >C, >C"
  expect read("Ann --+   == Champion ==\n      +--- A --\nBo ---+   Good luck!") == "Ann, Bo, >A"
}

test "a slash that has lost the rest of its upright isn't taken for a note" {
  text = """
    Ann___                                 ___Cy
          \\_A__         _Di_          __D_/
    Bo____/    \\         |           /    \\___Di
               |_E_______|_______D___|
    Eve________/                     \\________Flo
    """

  expect read(text) == "Ann, Bo, >A, Eve, >E, Cy, Di, >D, Flo, >D, >Di"
  expect problem_in(text.lines()[..3].join("\n")) == refusal(:broken_upright, 3, 12)
}

test "a name can cover its whole line, up to a corner that's a dot" {
  expect read("Gonzaga .\n        +-- Yale\nYale ---'") == "Gonzaga, Yale, >Yale"
}

test "a name can reach a corner on either side, with the winner's name beyond it" {
  expect read("Gonzaga . Yale\n        +------\nYale123 '") == "Gonzaga, Yale123, >Yale"
  expect read("     Yale . Gonzaga\n   -------+\n          ' Yale123") == "Gonzaga, Yale123, >Yale"
  expect read("Gonzaga \\\n        +-- Yale\nYale123 /") == "Gonzaga, Yale123, >Yale"
}

test "a name can reach the corner of a step" {
  expect read("Gonzaga .\n        ' Gonz --.\n                 |-- Bo\nBo --------------'")
    == "Gonzaga, Bo, >Bo"
}

test "punctuation that happens to be in line with an upright stays in its name" {
  above = " Acme Inc.\n---------+\n   Bo    +---\n---------+"
  expect read(above) == "Acme Inc., Bo, >"
  expect read("       St. Louis\n" + above.lines()[1..].join("\n")) == "St. Louis, Bo, >"

  stacked = "            ____Acme Inc.\n___O'Neil__|___________O'Neil"
  expect read(stacked) == "Acme Inc., O'Neil, >O'Neil"
}

test "a dot can be the corner between a name and its winner's line" {
  expect read("Annette.-A\nBo ----'") == "Annette, Bo, >A"
}

test "a slash under a line isn't a stem that meets it" {
  text = """
    Ann_ \\
    Bo__ /__________ \\
    Cy________ \\     |_A_
    Di_ \\      |____ /
    Ed_ /_____ /
    """

  expect read(text) == "Ann, Bo, >, Cy, Di, Ed, >, >, >A"
}

test "a line that has come away with its dot isn't taken for a name" {
  text = """
    _Ann_.             ._ Cy
    _Bo__|_A_|_A_|_D_|____Di
    """

  expect problem_in(text)?.problem == :loose_line
}

test "a dot that stands alone is a corner even if its match is damaged" {
  text = """
    Gonzaga . Yale
            +--x---.
    Yale ---'      |---
    Duke ----------'
    """

  expect problem_in(text)?.problem == :broken_upright
  expect problem_in(text) == problem_in(text.replace(".", "+"))
}
