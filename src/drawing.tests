import ./reading { dashed_four, problem_in, read, refusal }

test "the strokes give the matches" { expect read(dashed_four) == "Ann, Bo, >A, Cy, Di, >D, >" }

test "a bracket can run from right to left, in box-drawing characters" {
  drawing = """
          ┌── Ann
    ── B ─┤
          └── Bo
    """

  expect read(drawing) == "Ann, Bo, >B"
}

test "matches can be stacked with no row between them" {
  drawing = """
    Ann --+-- A --+-- C
    Bo ---+       |
    Cy ---+-- C --+
    Di ---+
    """

  expect read(drawing) == "Ann, Bo, >A, Cy, Di, >C, >C"
}

test "titles and notes are ignored" {
  title = "+-----+\n| Cup |\n+-----+\n\nName: ___Pat___\n\n"
  noted = dashed_four.replace("Cy ---+       |", "Cy ---+  7pm  |")
  expect read(title + noted + "\n\n-- \nPat | Sales") == read(dashed_four)
}

test "the owner's name isn't taken for an entrant's, and doesn't hide one" {
  owner = each("Name: ___Pat___", "Name: _________")
  beside = "     +-- Ann     {owner}\n--B--+\n     +-- Bo"
  above = " Ann       {owner}\n-----+\n Bo  +--B--\n-----+"
  expect read(each(beside, above)) == "Ann, Bo, >B"
}

test "lines have to lead to a champion" {
  head_on = """
    Ann --+     +-- Cy
          +-----+
    Bo ---+     +-- Di
    """

  expect problem_in(head_on) == refusal(:no_champion, 2, 8)
  expect problem_in(dashed_four + "\n\n" + head_on) == refusal(:no_champion, 10, 8)
}

test "a line can't feed two matches" {
  drawing = """
        +-- Ann --+
    ----+         +-----+-- Cy
        +-- Bo ---+     +-- Di
    """

  expect problem_in(drawing) == refusal(:wrong_way, 1, 9)
}

test "a bye can be a line that skips a round, or a match against BYE" {
  long_line = """
    Ann ----------+
                  +-- A
    Cy ---+       |
          +-- D --+
    Di ---+
    """

  expect read(long_line) == "Ann, Cy, Di, >D, >A"
  expect read(dashed_four.replace("Bo ---", each("BYE --", "(bye)-", "16 Bye")))
    == "Ann, Cy, Di, >D, >"
  expect read(dashed_four.replace("Ann", "bye").replace("Bo -", "bye ")) == "Cy, Di, >D"
  expect problem_in("Ann -+\n     +--\nBYE -+")?.problem == :only_byes
}

test "a line can step up or down, and the name that it starts with counts" {
  stepped = """
    Ann --+
          +-- A --+
                  +--+
    Cy ---+       |  +-- A
          +---+-D-+
    Di ---+
    """

  expect read(stepped) == "Ann, Cy, Di, >D, >A"
  expect read("      +-- Ann\n  +-A-+\n--+\n  +--- Bo") == "Ann, Bo, >"
}

test "lines can be underscores, with bars or slashes" {
  drawing = """
    Ann___
          |_A____
    Bo____|      |
                 |__C__
    Cy_____      |
          \\Cyndi_|
    Di____/
    """

  expect read(drawing) == "Ann, Bo, >A, Cy, Di, >Cyndi, >C"
  expect read("Ann_\nBo__|_B_\nCy__    |__\nDi__|___|") == "Ann, Bo, >B, Cy, Di, >, >"
}

test "corners can be dots and quotes, or be left out" {
  expect read("Ann --.\n      |-- A\nBo ---'") == "Ann, Bo, >A"
  expect read("Ann --\n      |-- A\nBo ---") == "Ann, Bo, >A"
}

test "a note with a stroke in it doesn't replace the entrant in its row" {
  note = each("== EAST ==", "Due Friday - noon", "Name: Pat______")
  expect read("     +-- Ann      {note}\n--A--+\n     +-- Bo") == "Ann, Bo, >A"
}

test "a name that's lined up with another entrant's isn't a note, whatever follows it" {
  expect read("Ann ---   -- 7pm -+\n                  +-- A\nBo ---------------+") == "Ann, Bo, >A"
}

test "a winner can be typed right after a heading" {
  expect read("Ann __\n      |_Champion: Ann____\nBo ___|") == "Ann, Bo, >Ann"
}

test "the start of an entrant's name isn't a heading" {
  (name, pick) = (each("Alien: Covenant", "Alien Covenant"), each("Alien: Covenant", "A: C"))
  drawing = "{name.pad_end(16)}--+\n                  +-- {pick}\nCovenant ---------+"
  expect read(drawing) == "{name}, Covenant, >{pick}"
  expect read(drawing.replace("+-- ", "+-- Champion: ")) == read(drawing)
}

test "the champion's line can be double, heavy or dashed" {
  expect read("Ann ──┐\n      {each("╞══", "┝━━", "├╌╌")} A\nBo ───┘") == "Ann, Bo, >A"
}

test "a score after a winner isn't a heading and a seed" {
  written = "{each("Duke", "Du", "Dook")} {each("2:1", "2 : 1", "(2:1)", "OT: 1")}"
  expect read("1 Iowa -+\n        +-- {written}\n8 Duke -+") == "1 Iowa, 8 Duke, >{written}"
}

test "a remark after a winner isn't a heading and a name" {
  written = "{each("Duke wins", "Go Du")}: {each("I", "Iowa")}"
  expect read("1 Iowa -+\n        +-- {written}\n8 Duke -+") == "1 Iowa, 8 Duke, >{written}"
}

// Returns what's taken for the winner's name, where Alabama has nicknames.
fn winner_with_nicknames(written: Str) -> Text {
  drawing = "Alabama -+\n         +-- {written}\nIowa ----+"
  parse(drawing, [["Bama", "Crimson Tide", "Roll: Iowa"]]).slots[2].label.text
}

test "a nickname isn't a heading, and nor is the start of one" {
  written = each("Roll: Iowa", "2 roll:iowa", "Bama wins: Iowa", "Crimson Tide: Iowa")
  expect winner_with_nicknames(written) == written
  expect winner_with_nicknames("Champion: {written}") == written
  expect winner_with_nicknames("{each("Champion", "Crim", "Roll")}: Bama") == "Bama"
}
