import ./reading { problem_in, read, refusal }

const four = """
  Ann --+
        +-- A --+
  Bo ---+       |
                +-------
  Cy ---+       |
        +-- D --+
  Di ---+
  """

test "the strokes give the matches" { expect read(four) == "Ann, Bo, >A, Cy, Di, >D, >" }

test "a bracket can run from right to left, in box-drawing characters" {
  drawing = """
          ┌── Ann
    ── B ─┤
          └── Bo
    """

  expect read(drawing) == "Ann, Bo, >B"
}

test "matches can be stacked with no row between them" {
  drawing = """
    Ann --+-- A --+-- C
    Bo ---+       |
    Cy ---+-- C --+
    Di ---+
    """

  expect read(drawing) == "Ann, Bo, >A, Cy, Di, >C, >C"
}

test "titles and notes are ignored" {
  title = "+-----+\n| Cup |\n+-----+\n\nName: ___Pat___\n\n"
  noted = four.replace("Cy ---+       |", "Cy ---+  7pm  |")
  expect read(title + noted + "\n\n-- \nPat | Sales") == read(four)
}

test "the owner's name isn't taken for an entrant's, and doesn't hide one" {
  owner = each("Name: ___Pat___", "Name: _________")
  beside = "     +-- Ann     {owner}\n--B--+\n     +-- Bo"
  above = " Ann       {owner}\n-----+\n Bo  +--B--\n-----+"
  expect read(each(beside, above)) == "Ann, Bo, >B"
}

test "a broken drawing is refused, with the place" {
  expect problem_in("") == Unreadable { problem: :no_matches, position: none }
  expect problem_in(four.replace("- A -", "- Ann -")) == refusal(:broken_upright, 2, 17)
  expect problem_in(four.replace("Di ---+", "Di -  +")) == refusal(:broken_upright, 7, 7)
  expect problem_in(four.replace("Bo ", "---")) == refusal(:unnamed_entrant, 3, 1)
  expect problem_in(four + "\n\n" + four) == refusal(:two_champions, 4, 16)
}

test "lines have to lead to a champion" {
  head_on = """
    Ann --+     +-- Cy
          +-----+
    Bo ---+     +-- Di
    """

  expect problem_in(head_on) == refusal(:no_champion, 2, 8)
  expect problem_in(four + "\n\n" + head_on) == refusal(:no_champion, 10, 8)
}

test "a line can't feed two matches" {
  drawing = """
        +-- Ann --+
    ----+         +-----+-- Cy
        +-- Bo ---+     +-- Di
    """

  expect problem_in(drawing) == refusal(:wrong_way, 1, 9)
}

test "a bye can be a line that skips a round, or a match against BYE" {
  long_line = """
    Ann ----------+
                  +-- A
    Cy ---+       |
          +-- D --+
    Di ---+
    """

  expect read(long_line) == "Ann, Cy, Di, >D, >A"
  expect read(four.replace("Bo ---", each("BYE --", "(bye)-", "16 Bye"))) == "Ann, Cy, Di, >D, >"
  expect read(four.replace("Ann", "bye").replace("Bo -", "bye ")) == "Cy, Di, >D"
  expect problem_in("Ann -+\n     +--\nBYE -+")?.problem == :only_byes
}

test "a line can step up or down, and the name that it starts with counts" {
  stepped = """
    Ann --+
          +-- A --+
                  +--+
    Cy ---+       |  +-- A
          +---+-D-+
    Di ---+
    """

  expect read(stepped) == "Ann, Cy, Di, >D, >A"
  expect read("      +-- Ann\n  +-A-+\n--+\n  +--- Bo") == "Ann, Bo, >"
}

test "a match that has lost a line isn't taken for a bye" {
  expect problem_in(four.replace("Bo ---+", "      +")) == refusal(:broken_upright, 3, 7)
  expect problem_in(four.replace("Di ---+", "Di ---")) == refusal(:loose_line, 7, 1)
  expect problem_in(four.replace("Ann --+", "Ann --")) == refusal(:loose_line, 1, 1)
  expect problem_in(four.replace("Di ---+", " Di ---+")) == refusal(:broken_upright, 7, 8)
}

test "lines can be underscores, with bars or slashes" {
  drawing = """
    Ann___
          |_A____
    Bo____|      |
                 |__C__
    Cy_____      |
          \\Cyndi_|
    Di____/
    """

  expect read(drawing) == "Ann, Bo, >A, Cy, Di, >Cyndi, >C"
  expect read("Ann_\nBo__|_B_\nCy__    |__\nDi__|___|") == "Ann, Bo, >B, Cy, Di, >, >"
}

test "corners can be dots and quotes, or be left out" {
  expect read("Ann --.\n      |-- A\nBo ---'") == "Ann, Bo, >A"
  expect read("Ann --\n      |-- A\nBo ---") == "Ann, Bo, >A"
}

test "names can be above their lines" {
  drawing = """
     Ann
    ------+ A
     Bo   +-----+
    ------+     | Champion:
                +-----
     Cy         |
    ------------+
    """

  expect read(drawing) == "Ann, Bo, >A, Cy, >"
  expect read(drawing.replace("Champion:", "Cy")) == "Ann, Bo, >A, Cy, >Cy"
}

test "what's left of a damaged bracket isn't taken for the whole of it" {
  shifted = """
    Ann ----------+
                  +---+
    Bo ---+       |   |
         +-------+   |
    Cy ---+           +---
                      |
    Di ---+           |
          +-----------+
    Ed ---+
    """

  expect problem_in(shifted)?.problem == :broken_upright

  split = "Ann -------+\n\n           +--\nBo --+     |\n     +-----+\nCy --+"
  expect problem_in(split) == refusal(:broken_upright, 1, 12)
}

test "with no row between entrants, a match that has come away isn't taken for a note" {
  compact = """
    _Ann_
    _Bo__|_A__
    _Cy_______|_C______
    _Di__              |_C_
    _Ed__|_E___________|
    """

  expect read(compact) == "Ann, Bo, >A, Cy, >C, Di, Ed, >E, >C"
  expect problem_in(compact.replace("_Ann_\n", "_Ann_ ")) == refusal(:loose_line, 1, 2)
  expect read("__Round 1__|__Final__\n\n" + compact) == read(compact)
  expect read("-- Round 1 --|-- Final --\n" + four) == read(four)
}

test "a note with a stroke in it doesn't replace the entrant in its row" {
  note = each("== EAST ==", "Due Friday - noon", "Name: Pat______")
  expect read("     +-- Ann      {note}\n--A--+\n     +-- Bo") == "Ann, Bo, >A"
}

test "a name that's lined up with another entrant's isn't a note, whatever follows it" {
  expect read("Ann ---   -- 7pm -+\n                  +-- A\nBo ---------------+") == "Ann, Bo, >A"
}

test "a winner can be typed right after a heading" {
  expect read("Ann __\n      |_Champion: Ann____\nBo ___|") == "Ann, Bo, >Ann"
}

test "the start of an entrant's name isn't a heading" {
  (name, pick) = (each("Alien: Covenant", "Alien Covenant"), each("Alien: Covenant", "A: C"))
  drawing = "{name.pad_end(16)}--+\n                  +-- {pick}\nCovenant ---------+"
  expect read(drawing) == "{name}, Covenant, >{pick}"
  expect read(drawing.replace("+-- ", "+-- Champion: ")) == read(drawing)
}

test "the champion's line can be double, heavy or dashed" {
  expect read("Ann ──┐\n      {each("╞══", "┝━━", "├╌╌")} A\nBo ───┘") == "Ann, Bo, >A"
}

test "a score after a winner isn't a heading and a seed" {
  written = "{each("Duke", "Du", "Dook")} {each("2:1", "2 : 1", "(2:1)", "OT: 1")}"
  expect read("1 Iowa -+\n        +-- {written}\n8 Duke -+") == "1 Iowa, 8 Duke, >{written}"
}

test "a remark after a winner isn't a heading and a name" {
  written = "{each("Duke wins", "Go Du")}: {each("I", "Iowa")}"
  expect read("1 Iowa -+\n        +-- {written}\n8 Duke -+") == "1 Iowa, 8 Duke, >{written}"
}

// Returns what's taken for the winner's name, where Alabama has nicknames.
fn winner_with_nicknames(written: Str) -> Text {
  drawing = "Alabama -+\n         +-- {written}\nIowa ----+"
  parse(drawing, [["Bama", "Crimson Tide", "Roll: Iowa"]]).slots[2].label.text
}

test "a nickname isn't a heading, and nor is the start of one" {
  written = each("Roll: Iowa", "2 roll:iowa", "Bama wins: Iowa", "Crimson Tide: Iowa")
  expect winner_with_nicknames(written) == written
  expect winner_with_nicknames("Champion: {written}") == written
  expect winner_with_nicknames("{each("Champion", "Crim", "Roll")}: Bama") == "Bama"
}

test "beside a tick or a step, a loose line is refused, even in the margin" {
  ticked = """
    Ann_
    Bo__|_A_                  ____Cy
    Eve_____|_E__|_Di_|__D___|____Di
    """

  expect problem_in(ticked.replace("Bo__|_A_", "Bo_   A_")) == refusal(:loose_line, 1, 1)

  slashed = """
    Ann ___                              ___ Cy
           \\__ Ann __|__ Cy __|__ Cy ___/
    Bo  ___/                            \\___ Di
    """

  expect problem_in(slashed.replace("___ Cy", "   ___ Cy").replace("Cy ___/", "C ___/"))?.problem
    == :loose_line
}

const stepped_bye = """
  Ann --+
        +-- A --+
                +--+
  Cy ---+       |  +-- A
        +---+-D-+
  Di ---+
  """

test "a stepped bye that has come away isn't taken for a note" {
  expect problem_in(stepped_bye.replace("A --+", "A --")) == refusal(:loose_line, 1, 1)
}

test "no lost or overtyped stroke changes the matches of a drawing with steps" {
  two_sided = """
    Ann ──┐                  Ed                 ┌── Ed
          └── A ──┐          │          ┌── E ──┤
                  ├─── A ────┴──── E ───┤       └── Flo
    Cy ───┐       │                     │
          ├── D ──┘                     └── G ──┐
    Di ───┘                                     └── Gus
    """

  sound = each(stepped_bye, two_sided)
  expected = parse(sound).slots.map(slot => slot.feeders)
  slip = each("", " ", "x")
  for (at, c) in unicode.char_indices(sound) {
    if c.is_space() { continue }
    bracket = parse("{sound[..at]}{slip}{sound[at + c.utf8_size()..]}") catch _ { continue }
    expect bracket.slots.map(slot => slot.feeders) == expected
  }
}

test "a lone number on a line gives way to the name" {
  expect read("_1   Duke___\n_16  Yale___|_Duke__") == "Duke, 16 Yale, >Duke"
}

test "a lone number gives way to a name beyond the strokes, on either side" {
  (seeded, other) =
    (each("1   Duke", "Duke   1", "1   Duke   ", "Duke   1   "), each("4   Bo", "Bo"))
  expect read("{seeded.pad_start(12)} --+\n               +--\n{other.pad_start(12)} --+")
    == "Duke, Bo, >"
  expect read("  +-- {seeded.trim()}\n--+\n  +-- {other}") == "Duke, Bo, >"
  expect read("Duke -+\n      +--{each(" ", "   ")}{each("1", "Champion:")}   Duke\nBo ---+")
    == "Duke, Bo, >Duke"
}

test "a number is a name if it's alone on its line, and then a note further out stays a note" {
  expect read("        1 --+\n            +-- 2\n{each("EAST   ", "-E-    ", "       ")} 2 --+")
    == "1, 2, >2"
}
