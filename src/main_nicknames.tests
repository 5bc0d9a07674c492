// The option --nicknames, and the command unknown, which finds the names that need one.
import server/scenarios { CommandResult, run_command, write_file }
import ./commands { four, refused, with_tool }

const east: [Str; 4] = ["Connecticut", "Stetson", "Alabama", "Charleston"]
const seeded_east: [Str; 4] = ["1 Connecticut", "4 Stetson", "2 Alabama", "3 Charleston"]

const yearly_nicknames = """
  // Kept from year to year
  Connecticut = UConn, Huskies

  alabama = Bama
  Gonzaga = Zags, Stetson
  Alabama = Crimson Tide

  """

fn with_unplayed_contest(scene: fn()) {
  with_tool(() => {
    write_file("results.txt", four(east, ["", "", ""]))
    write_file("ann.txt", four(east, ["Conn", "Bama", "Huskies"]))
    write_file("bo.txt", four(east, ["uconn", "Alabama", "uconn"]))
    write_file("cy.txt", four(east, ["Connecticut", "Char", "UConn"]))
    write_file("di.txt", four(east, ["Stetson", "Alabama", "Charleston"]))
    write_file("ed.txt", four(east, ["Hatters", "Ala", "Ala"]))
    scene()
  })
}

test "nicknames count in the results and in entries" with scenarios {
  stdout = """
    2 of 3 matches played

    Rank  Name  Points  Remaining  Best
       1  ann        2          2     4
       2  bo         1          2     3

    """

  with_tool(() => {
    write_file("results.txt", four(east, ["UConn", "Alabama", ""]))
    write_file("ann.txt", four(east, ["U-Conn", "BAMA", "Huskies"]))
    write_file("bo.txt", four(east, ["Stetson", "Crimson Tide", "Ala"]))
    write_file("nicks.txt", yearly_nicknames)
    expect run_command("score results.txt ann.txt bo.txt --nicknames nicks.txt")
      == CommandResult { stdout }
  })
}

test "show calls entrants by their own names, and queries a nickname that fits both"
    with scenarios {
  cy = """

    - Michigan St. ----+
                       +- MSU -------------+
    - Yale ------------+                   |
                                           +- MSU -------------+
    - Mississippi St. -+                   |                   |
                       +- MSU -------------+                   |
    - Drake -----------+                                       |
                                                               +- Spartans --------
    - Kansas ----------+                                       |
                       +- Kan -------------+                   |
    - Kansas St. ------+                   |                   |
                                           +- Iowa State ------+
    - Duke ------------+                   |
                       +- Iowa State ------+
    - Iowa St. --------+
    """

  nicks = """
    Michigan St. = MSU, Spartans
    Mississippi St = MSU
    Kansas = Kan
    Iowa St. = Iowa State
    """

  stdout = """
    Round  Match                           Winner
        1  Michigan St. v Yale             Michigan St.
        1  Mississippi St. v Drake         Mississippi St.
        1  Kansas v Kansas St.             (queried)
        1  Duke v Iowa St.                 Iowa St.
        2  Michigan St. v Mississippi St.  (queried)
        2  (queried) v Iowa St.            Iowa St.
        3  (queried) v Iowa St.            Michigan St.

    Queries
      cy.txt:5:43: "MSU" could be Michigan St. or Mississippi St.
      cy.txt:11:23: "Kan" could be Kansas or Kansas St.

    """

  with_tool(() => {
    write_file("cy.txt", cy)
    write_file("nicks.txt", nicks)
    expect run_command("show cy.txt --nicknames nicks.txt") == CommandResult { stdout }
  })
}

test "a nickname is queried if it's cut short, has lost or has the wrong seed" with scenarios {
  stdout = """
    2 of 3 matches played

    Rank  Name  Points  Remaining  Best
       1  ann        4          0     4
       2  cy         2          5     7
       2  bo         2          0     2

    Queries
      ann.txt:5:43: "Husk" doesn't fit 1 Connecticut or 2 Alabama
      bo.txt:5:43: "UConn" doesn't fit 4 Stetson or 2 Alabama
      cy.txt:7:23: "3 Bama" doesn't fit 2 Alabama or 3 Charleston

    """

  with_tool(() => {
    write_file("results.txt", four(seeded_east, ["1 Connecticut", "2 Alabama", ""]))
    write_file("ann.txt", four(seeded_east, ["UConn (1)", "2 Bama", "Husk"]))
    write_file("bo.txt", four(seeded_east, ["4 Stetson", "Bama", "UConn"]))
    write_file("cy.txt", four(seeded_east, ["UConn", "3 Bama", "Huskies"]))
    write_file("nicks.txt", "Connecticut = UConn, Huskies\n2 Alabama = Bama\n")
    expect run_command("score results.txt ann.txt bo.txt cy.txt --nicknames nicks.txt --points 2,5")
      == CommandResult { stdout }
  })
}

test "an entry that spells the entrants its own way has the results' nicknames" with scenarios {
  with_tool(() => {
    write_file("results.txt", "1 Qualifier -+\n             +- Ann\n2 Qualifier -+")
    write_file("pat.txt", "Qualifier -+\n           +- Ann\nQualifier -+")
    write_file("nicks.txt", "1 Qualifier = Ann\n2 Qualifier = Bo")
    expect run_command("score results.txt pat.txt --nicknames nicks.txt").stdout
      .ends_with("1  pat        1          0     1\n")
  })
}

test "a bad nicknames file is refused, with its row" with scenarios {
  command =
    "{each("score results.txt", "unknown results.txt", "show")} ann.txt --nicknames nicks.txt"
  refusals = [
    (
      "Connecticut = UConn\n\nAlabama = Bama, charleston\n",
      "3: \"charleston\" can't be a nickname, since Charleston is another entrant",
    ),
    (
      "Connecticut = UConn\nAlabama: Bama\n",
      "2: this line has no =. Write it as in Connecticut = UConn, Huskies",
    ),
    ("= Bama", "1: there's no name before the ="),
    ("Alabama =", "1: there's no nickname after the ="),
  ]

  with_tool(() => {
    write_file("results.txt", four(east, ["", "", ""]))
    write_file("ann.txt", four(east, ["Conn", "Bama", "Huskies"]))
    expect run_command(command) == refused("nicks.txt: no such file or folder")
    for (text, message) in refusals {
      write_file("nicks.txt", text)
      expect run_command(command) == refused("nicks.txt:{message}")
    }

    for file in ["results.txt", "ann.txt"] { write_file(file, "1 Al -+\n      +--\n2 Al -+") }
    write_file("nicks.txt", "Al = Big Al")
    expect run_command(command) == refused("nicks.txt:1: \"Al\" could be 1 Al or 2 Al")
  })
}

test "the nicknames file is skipped if it's among the entries" with scenarios {
  command = "{each("score", "unknown")} results.txt --nicknames nicks.txt ann.txt"
  with_unplayed_contest(() => {
    for file in ["nicks.txt", "copy.txt"] { write_file(file, "Alabama = Bama\n") }
    apart = run_command("{command} bo.txt")
    expect apart.exit_code == 0
    expect run_command("{command} {each("", "./", "/here/")}nicks.txt bo.txt") == apart

    // Another file with the same text is an entry that can't be read.
    expect run_command("{command} copy.txt").stdout.contains("Not scored\n  copy.txt: no match")
  })
}

test "unknown lists the names that fit nobody, and then those that nicknames uncover"
    with scenarios {
  at_first = """
    Name     Entries  Could be
    uconn          2  Connecticut or Stetson or Charleston
    Bama           1  Alabama or Charleston
    Hatters        1  Connecticut or Stetson

    """

  with_nicknames = """
    Name     Entries  Could be
    Huskies        1  Connecticut or Alabama
    Hatters        1  Connecticut or Stetson

    """

  command = "unknown results.txt ann.txt bo.txt cy.txt di.txt ed.txt"
  with_unplayed_contest(() => {
    write_file("nicks.txt", "Connecticut = UConn\nAlabama = Bama\n")
    expect run_command("{command} ./ann.txt") == CommandResult { stdout: at_first }
    expect run_command("{command} --nicknames nicks.txt")
      == CommandResult { stdout: with_nicknames }
  })
}

test "unknown says if there's nothing to list, and leaves out a bad entry" with scenarios {
  stdout = """
    No unknown names

    Not scored
      bo.txt:2:3: the results have "Connecticut" here, not "UConn"

    """

  with_unplayed_contest(() => {
    write_file(
      "bo.txt",
      four(east, ["UConn", "Bama", "UConn"]).replace("Connecticut ", "UConn ------"),
    )
    write_file("nicks.txt", yearly_nicknames)
    expect run_command("unknown results.txt ann.txt bo.txt --nicknames nicks.txt")
      == CommandResult { exit_code: 1, stdout }
    expect run_command("unknown results.txt results.txt")
      == CommandResult { stdout: "No unknown names\n" }
  })
}

test "unknown has the draw's order and spelling, whatever the entries have" with scenarios {
  stdout = """
    Name  Entries  Could be
    Z\u{fffd}d         2  1 Connecticut or 4 Stetson or 2 Alabama or 3 Charleston

    Not scored
      x.txt: no such file or folder

    """

  with_tool(() => {
    write_file("results.txt", four(seeded_east, ["", "", ""]))
    write_file("ann.txt", four(east, ["Conn", "Zed", ""]).replace("Zed ", "Z\u{1b}d  "))
    write_file("bo.txt", four(east, ["Zed", "Ala", ""]).replace("Zed ", "z\u{1b}d  "))
    expect run_command("unknown results.txt ann.txt x.txt bo.txt")
      == CommandResult { exit_code: 1, stdout }
  })
}

test "unknown refuses the results that score does" with scenarios {
  with_unplayed_contest(() => {
    write_file("results.txt", four(east, ["UConn", "", ""]))
    expect run_command("{each("score", "unknown")} results.txt ann.txt")
      == refused("results.txt:3:23: \"UConn\" doesn't fit Connecticut or Stetson")
  })
}

test "unknown takes a bracket that score needs --points for" with scenarios {
  // This is a ladder, where each winner meets one more entrant.
  var ladder = "T0 --+\n"
  for round in 1..=60 {
    indent = " ".repeat(5 * round)
    ladder += "{indent}+----{if round < 60 { "+" } else { "" }}\n"
    ladder += "{"T{round} ".pad_end(5 * round, '-')}+{if round < 60 { "    |" } else { "" }}\n"
  }

  with_tool(() => {
    write_file("results.txt", ladder)
    write_file("ann.txt", ladder)
    expect run_command("score results.txt ann.txt").stderr.contains("the points are too large")
    expect run_command("unknown results.txt ann.txt")
      == CommandResult { stdout: "No unknown names\n" }
  })
}
