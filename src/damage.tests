// Drawings that are broken, and sound ones that could pass for broken.
import unicode
import ./drawing { parse }
import ./reading { dashed_four, problem_in, read, refusal, underscored_eight }

test "a broken drawing is refused, with the place" {
  expect problem_in("") == Unreadable { problem: :no_matches, position: none }
  expect problem_in(dashed_four.replace("- A -", "- Ann -")) == refusal(:broken_upright, 2, 17)
  expect problem_in(dashed_four.replace("Di ---+", "Di -  +")) == refusal(:broken_upright, 7, 7)
  expect problem_in(dashed_four.replace("Bo ", "---")) == refusal(:unnamed_entrant, 3, 1)
  expect problem_in(dashed_four + "\n\n" + dashed_four) == refusal(:two_champions, 4, 16)
}

test "a row that's out of line is refused" {
  expect problem_in(underscored_eight.replace("_Bo_____|", "_Bo________|"))
    == refusal(:broken_upright, 2, 9)
}

test "what's left of a damaged bracket isn't taken for the whole of it" {
  shifted = """
    Ann ----------+
                  +---+
    Bo ---+       |   |
         +-------+   |
    Cy ---+           +---
                      |
    Di ---+           |
          +-----------+
    Ed ---+
    """

  expect problem_in(shifted)?.problem == :broken_upright

  split = "Ann -------+\n\n           +--\nBo --+     |\n     +-----+\nCy --+"
  expect problem_in(split) == refusal(:broken_upright, 1, 12)
}

test "a match whose bar is gone is refused" {
  dashes = """
    Ann -----                              ----- Cy
             |-- Ann --   -- Cy --   -----|
    Bo ------                              ----- Di
    """

  slip = each("----- ", "----Cy", "--Cynthia")
  expect problem_in(dashes.replace("-----|", slip)) == refusal(:loose_line, 1, 46)

  erased = underscored_eight.replace(" ____Ed__|", " ____Ed__").replace("|____Flo_", " ____Flo_")
  expect problem_in(erased) == refusal(:loose_line, 1, 59)

  compact = "Ann_\nBo__{each(" ", "x")}_B_\nCy__    |__\nDi__|___|"
  expect problem_in(compact) == refusal(:loose_line, 1, 1)
}

test "labels between strokes aren't taken for a match that has lost its bar" {
  text = """
    -- East --
    Ann ---------
      - 7pm -    |-- A --
    Bo ----------        |
      - 8pm -            |-- C
    Cy ----------        |
      - 9pm -    |-- C --
    Di ----------
    -- West --
    """

  expect read(text) == "Ann, Bo, >A, Cy, Di, >C, >C"
  expect read("Ann --+   == Champion ==\n      +--- A --\nBo ---+   Good luck!") == "Ann, Bo, >A"
}

test "a slash that's left over isn't taken for part of a name" {
  text = "Ann___\n      \\_A__\nBo____/    |__\nCy_________|"
  expect read(text.replace("Cy_________", "/r/AC/DC___")) == "Ann, Bo, >A, /r/AC/DC, >"
  expect problem_in(text.replace("Bo____/", "______/").replace("_/    |", "/     |"))
    == refusal(:loose_line, 1, 1)
  expect problem_in("        Ann__\n   ____/\n__|\n  |______Cy") == refusal(:loose_line, 1, 9)
}

test "a slash that has lost the rest of its upright isn't taken for a note" {
  text = """
    Ann___                                 ___Cy
          \\_A__         _Di_          __D_/
    Bo____/    \\         |           /    \\___Di
               |_E_______|_______D___|
    Eve________/                     \\________Flo
    """

  expect read(text) == "Ann, Bo, >A, Eve, >E, Cy, Di, >D, Flo, >D, >Di"
  expect problem_in(text.lines()[..3].join("\n")) == refusal(:broken_upright, 3, 12)
}

test "a match that has lost a line isn't taken for a bye" {
  expect problem_in(dashed_four.replace("Bo ---+", "      +")) == refusal(:broken_upright, 3, 7)
  expect problem_in(dashed_four.replace("Di ---+", "Di ---")) == refusal(:loose_line, 7, 1)
  expect problem_in(dashed_four.replace("Ann --+", "Ann --")) == refusal(:loose_line, 1, 1)
  expect problem_in(dashed_four.replace("Di ---+", " Di ---+")) == refusal(:broken_upright, 7, 8)
}

test "with no row between entrants, a match that has come away isn't taken for a note" {
  compact = """
    _Ann_
    _Bo__|_A__
    _Cy_______|_C______
    _Di__              |_C_
    _Ed__|_E___________|
    """

  expect read(compact) == "Ann, Bo, >A, Cy, >C, Di, Ed, >E, >C"
  expect problem_in(compact.replace("_Ann_\n", "_Ann_ ")) == refusal(:loose_line, 1, 2)
  expect read("__Round 1__|__Final__\n\n" + compact) == read(compact)
  expect read("-- Round 1 --|-- Final --\n" + dashed_four) == read(dashed_four)
}

test "beside a tick or a step, a loose line is refused, even in the margin" {
  ticked = """
    Ann_
    Bo__|_A_                  ____Cy
    Eve_____|_E__|_Di_|__D___|____Di
    """

  expect problem_in(ticked.replace("Bo__|_A_", "Bo_   A_")) == refusal(:loose_line, 1, 1)

  slashed = """
    Ann ___                              ___ Cy
           \\__ Ann __|__ Cy __|__ Cy ___/
    Bo  ___/                            \\___ Di
    """

  expect problem_in(slashed.replace("___ Cy", "   ___ Cy").replace("Cy ___/", "C ___/"))?.problem
    == :loose_line
}

const stepped_bye = """
  Ann --+
        +-- A --+
                +--+
  Cy ---+       |  +-- A
        +---+-D-+
  Di ---+
  """

test "a stepped bye that has come away isn't taken for a note" {
  expect problem_in(stepped_bye.replace("A --+", "A --")) == refusal(:loose_line, 1, 1)
}

test "no lost or overtyped stroke changes the matches of a drawing with steps" {
  two_sided = """
    Ann ──┐                  Ed                 ┌── Ed
          └── A ──┐          │          ┌── E ──┤
                  ├─── A ────┴──── E ───┤       └── Flo
    Cy ───┐       │                     │
          ├── D ──┘                     └── G ──┐
    Di ───┘                                     └── Gus
    """

  sound = each(stepped_bye, two_sided)
  expected = parse(sound).slots.map(slot => slot.feeders)
  slip = each("", " ", "x")
  for (at, c) in unicode.char_indices(sound) {
    if c.is_space() { continue }
    bracket = parse("{sound[..at]}{slip}{sound[at + c.utf8_size()..]}") catch _ { continue }
    expect bracket.slots.map(slot => slot.feeders) == expected
  }
}
