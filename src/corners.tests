// A corner is bare where a line ends just above or below a bar, with nothing drawn to join them.
import ./reading { problem_in, read, refusal, underscored_eight }

test "two sides can be drawn in underscores" {
  expect read(underscored_eight)
    == "Ann, Bo, >Ann, Cy, Di, >Cy, >Cy, Ed, Flo, >Ed, Gus, Hal, >Gus, >Ed, >Cy"
}

test "the champion's line can share a row with both sides" {
  text = """
    _Ann____                    __Gus__                   ____Ed__
            |_Bo_____              |             ____Flo_|
    _Bo_____|        |             |            |        |____Flo_
                     |_Bo__________|________Gus_|
    _Cy_____         |                          |         ____Gus_
            |_Di_____|                          |____Gus_|
    _Di_____|                                            |____Hal_
    """

  expect read(text) == "Ann, Bo, >Bo, Cy, Di, >Di, >Bo, Ed, Flo, >Flo, Gus, Hal, >Gus, >Gus, >Gus"
}

test "two sides can have bare corners with dashes, slashes or names above the lines" {
  dashes = """
    Ann -----                              ----- Cy
             |-- Ann --|-- Cy --|-- Cy ---|
    Bo ------                              ----- Di
    """

  slashes = """
    Ann ___                              ___ Cy
           \\__ Ann __|__ Cy __|__ Cy ___/
    Bo  ___/                            \\___ Di
    """

  captions = """
     Ann                                   Cy
    ________                             ________
            | Bo         Di        Di   |
            |______    ______    _______|
     Bo     |                           |  Di
    ________|                           |________
    """

  expect read(each(dashes, slashes)) == "Ann, Bo, >Ann, Cy, Di, >Cy, >Cy"
  expect read(captions) == "Ann, Bo, >Bo, Cy, Di, >Di, >Di"
}

test "a line for the owner's name can share the top row" {
  text = """
    _Ann____            Name: ___Pat___
            |_Ann____
    _Bo_____|        |
                     |_Cy____
    _Cy_____         |
            |_Cy_____|
    _Di_____|
    """

  expect read(text) == "Ann, Bo, >Ann, Cy, Di, >Cy, >Cy"
}

test "a gap in a line isn't a corner of a match that has all its lines" {
  text = """
    Eve --    ---+
    Ann --|      |-- E
          |-- A -+
    Bo ---|
    """

  expect read(text) == "Eve, Ann, Bo, >A, >E"
}

test "a stem can have a bare joint" {
  down = """
    _Ann_                  _Cy_
         |____{each("Ann_____Di", "Ann_ ___Di", "_Ann Di___")}__|
    _Bo__|        |       |_Di_
                 _Di_
    """

  expect read(down) == "Ann, Bo, >Ann, Cy, Di, >Di, >Di"

  up = """
                   Di
    Ann --         |         -- Cy
          |-- A ---{each("-", " ")}--- D --|
    Bo ---                   -- Di
    """

  expect read(up) == "Ann, Bo, >A, Cy, Di, >D, >Di"
}

test "a step can have bare corners" {
  text = """
    Ann ---
           |
            --- A ---
                     |-- B
    Bo --------------
    """

  expect read(text) == "Ann, Bo, >B"

  // This is just what's left of a match whose last row was deleted.
  expect problem_in(text.replace("|\n        --- A", "|--- A")) == refusal(:broken_upright, 2, 8)
}

test "a name can run up to a bare corner, or cover its whole line" {
  expect read("Ann ---\n       |-- A\n---- Bo") == "Ann, Bo, >A"
  expect read("       Ann ---\nA ----|\n       Bo ----") == "Ann, Bo, >A"
  expect read("Annette\n       |-- A\n{each("Bo ----", "Bo Peep")}").starts_with("Annette, Bo")
  expect read("Annette\nBo_____|_A_") == "Annette, Bo, >A"
  expect read(" Ann\n_____ A\n Bo  |___\n_____|") == "Ann, Bo, >A"
}

test "a note by the end of a bar isn't an entrant" {
  under_match = "_Ann_\n     |_A__\n_Bo__|\n{each("Today", "      Today")}"
  over_tick = "Round 1\nAnn ---|--+\n          +-- A\nBo -------+"
  expect read(each(under_match, over_tick)) == "Ann, Bo, >A"

  by_stem = """
                Di
    Ann --+       |       +-- Cy
          +-- A --|-- D --+
    Bo ---+  FINAL        +-- Di
    """

  expect read(by_stem) == "Ann, Bo, >A, Cy, Di, >D, >Di"
}

test "notes that come near a bare corner are still ignored" {
  text = """
                  _Ann_____
    -- East --             |_A__
                  _Bo______|
                  {each("-- South --", "        w/ Pat", "__West__")}
    """

  expect read(text) == "Ann, Bo, >A"
  expect read("Cup | 2027    _Ann_\n                   |_A_\n              _Bo__|") == "Ann, Bo, >A"
}

test "a slash under a line isn't a stem that meets it" {
  text = """
    Ann_ \\
    Bo__ /__________ \\
    Cy________ \\     |_A_
    Di_ \\      |____ /
    Ed_ /_____ /
    """

  expect read(text) == "Ann, Bo, >, Cy, Di, Ed, >, >, >A"
}
