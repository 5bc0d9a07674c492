// These tests run the real main on a simulated machine.
import server/scenarios { CommandResult, run_command, start_command, write_file }

fn with_tool(scene: fn()) { scenarios.run(main, autostart: false, scene) }

// Draws a bracket of four entrants. The winners are those of the semifinals, and then the final.
fn four(field: [Str], winners: [Str]) -> Text {
  """

    {on_line(field[0])}+
                       +{on_line(winners[0])}+
    {on_line(field[1])}+                   |
                                           +{on_line(winners[2])}
    {on_line(field[2])}+                   |
                       +{on_line(winners[1])}+
    {on_line(field[3])}+

    """
}

fn on_line(name: Str) -> Text {
  (if name.is_empty() { "" } else { "- {name} " }).pad_end(19, '-')
}

const west: [Str; 4] = ["Miami", "Maine", "Duke", "Iowa"]
const east: [Str; 4] = ["Connecticut", "Stetson", "Alabama", "Charleston"]
const seeded_east: [Str; 4] = ["1 Connecticut", "4 Stetson", "2 Alabama", "3 Charleston"]
const south: [Str; 4] = ["5 Auburn", "12 Yale", "4 Duke", "13 Vermont"]

fn refused(message: Str) -> CommandResult {
  CommandResult { exit_code: 2, stderr: "bracket: {message}\n" }
}

fn with_contest(scene: fn()) {
  with_tool(() => {
    write_file("results.txt", four(west, ["Miami", "", ""]))
    write_file("ann.txt", four(west, ["Mia", "D", "M"]))
    write_file("bo.txt", four(west, ["Main", "I", "M"]))
    write_file("cy.txt", four(west, ["M", "", "Miami"]))
    scene()
  })
}

test "score prints the standings and the queries" with scenarios {
  stdout = """
    1 of 3 matches played

    Rank  Name  Points  Remaining  Best
       1  ann        1          3     4
       2  cy         0          2     2
       2  bo         0          1     1

    Queries
      cy.txt:3:23: "M" could be Miami or Maine
      cy.txt:7:21: no pick here

    """

  with_contest(() => {
    expect run_command("score results.txt bo.txt cy.txt ann.txt") == CommandResult { stdout }
    expect run_command("score results.txt ann.txt bo.txt cy.txt ./results.txt").stdout == stdout
  })
}

test "a contest can be drawn from both sides in underscores" with scenarios {
  results = """
    _Duke_____                                                _____Utah_
              |_Duke_____          ______          _____Utah_|
    _Dayton___|          |           |            |          |_____Yale_
                         |___________|____________|
    _Iowa_____           |                        |           _____Ohio_
              |_Iowa_____|                        |__________|
    _Kansas___|                                              |______BYE_
    """

  pat = """
    _Duke_____                                                _____Utah_
              |_Du_______          _Ohio_          _____Yale_|
    _Dayton___|          |           |            |          |_____Yale_
                         |_Duke______|_______Ohio_|
    _Iowa_____           |                        |           _____Ohio_
              |_Kan______|                        |_____Ohio_|
    _Kansas___|                                              |______BYE_
    """

  sam = """
    _Duke_____                                                _____Utah_
              |_D________          _Yale_          _____Yale_|
    _Dayton___|          |           |            |          |_____Yale_
                         |_Iowa______|_______Yale_|
    _Iowa_____           |                        |           _____Ohio_
              |_Iowa_____|                        |__________|
    _Kansas___|                                              |______BYE_
    """

  stdout = """
    3 of 6 matches played

    Rank  Name  Points  Remaining  Best
       1  pat        1          8     9
       1  sam        1          2     3

    Queries
      sam.txt:2:13: "D" could be Duke or Dayton

    """

  with_tool(() => {
    write_file("results.txt", results)
    write_file("pat.txt", pat)
    write_file("sam.txt", sam)
    expect run_command("score results.txt pat.txt sam.txt") == CommandResult { stdout }
  })
}

test "an entry with no seeds is scored against results with seeds in the margins" with scenarios {
  results = """
        Duke                                 Utah
    1  ________                             ________ 2
               | Duke                 Utah |
               |______    ______    _______|
        Iowa   |                           |  Yale
    4  ________|                           |________ 3
    """

  sam = """
        Duke                                 Utah
       ________                             ________
               | Iowa       Utah      Utah |
               |______    ______    _______|
        Iowa   |                           |  Yale
       ________|                           |________
    """

  stdout = """
    2 of 3 matches played

    Rank  Name  Points  Remaining  Best
       1  sam        1          2     3
       1  pat        1          0     1

    """

  with_tool(() => {
    write_file("results.txt", results)
    write_file("pat.txt", results.replace("           Utah |", " Yale      Yale |"))
    write_file("sam.txt", sam)
    expect run_command("score results.txt pat.txt sam.txt") == CommandResult { stdout }
  })
}

test "--points sets what each round is worth" with scenarios {
  with_contest(() => {
    expect run_command("score results.txt ann.txt --points 10,15").stdout
      .ends_with("ann       10         25    35\n")
    expect run_command("score results.txt ann.txt --points 1")
      == refused("--points needs 2 numbers, one for each round")
    expect run_command(
      "score results.txt ann.txt --points={each("1,x", "1,-2", "1,", "1,99999999999999999999")}"
    ) == refused("--points needs a whole number for each round, as in 1,2,3,5")
  })
}

test "a bad entry is named, and the others are still scored" with scenarios {
  stdout = """
    1 of 3 matches played

    Rank  Name  Points  Remaining  Best
       1  ann        1          3     4

    Not scored
      bo.txt:8:3: the results have "Iowa" here, not "Ohio"
      cy.txt:2:9: the results have other matches here
      di.txt: no such file or folder

    """

  with_contest(() => {
    write_file("bo.txt", four(west, ["", "", ""]).replace("Iowa", "Ohio"))
    write_file("cy.txt", "Miami -+\n       +--\nMaine -+")
    expect run_command("score results.txt ann.txt bo.txt cy.txt di.txt")
      == CommandResult { exit_code: 1, stdout }
  })
}

test "nothing is scored against doubtful results" with scenarios {
  with_contest(() => {
    write_file("results.txt", four(west, ["M", "", ""]))
    expect run_command("score results.txt ann.txt")
      == refused("results.txt:3:23: \"M\" could be Miami or Maine")
    write_file("results.txt", four(west, ["Miami", "", "Miami"]))
    expect run_command("score results.txt ann.txt")
      == refused("results.txt:5:43: \"Miami\" wins before the opponent is known")
  })
}

test "show lists the matches and the queries" with scenarios {
  with_tool(() => {
    write_file("pat.txt", four(west, ["M", "du", "Iowa"]))
    stdout = """
      Round  Match             Winner
          1  Miami v Maine     (queried)
          1  Duke v Iowa       Duke
          2  (queried) v Duke  (queried)

      Queries
        pat.txt:3:23: "M" could be Miami or Maine
        pat.txt:5:43: "Iowa" doesn't fit Miami or Maine or Duke

      """

    expect run_command("show pat.txt") == CommandResult { stdout }

    write_file("pat.txt", four(west, ["", "", "Iowa"]))
    expect run_command("show pat.txt").stdout.contains("\"Iowa\" has nobody on the two lines")
  })
}

test "a file that can't be read is refused" with scenarios {
  with_tool(() => {
    expect run_command("show x") == refused("x: no such file or folder")
    write_file("x", "Ann --+\n      +--\nBo ---+\n      +--")
    expect run_command("show x")
      == refused("x: no match was found, where two lines join and a third leads on")
    write_file("x", four(west, ["Miami (FL) Hurricanes", "", ""]))
    expect run_command("show x")
      == refused("x:4:40: this upright doesn't join two lines to one. Is a row out of line?")
  })
}

test "a drawing can't send control codes to the terminal" with scenarios {
  with_tool(() => {
    write_file("x", "A\u{1b}c --+\n     +-- Z\u{1b}c\nBo --+")
    output = run_command("show x").stdout
    expect output.contains("\"Z\u{fffd}c\" doesn't fit A\u{fffd}c") and not output.has('\u{1b}')
  })
}

test "a reader that goes away ends the tool with 141" with scenarios {
  with_tool(() => {
    write_file("x", four(west, ["", "", ""]))
    process = start_command("show x")
    process.close_output()
    expect process.wait_for_exit(1m) == 141
  })
}

test "a deleted row that show takes for a bye is caught by score" with scenarios {
  with_contest(() => {
    write_file("bo.txt", four(west, ["Mia", "D", "M"]).lines()[..7].join("\n"))
    expect run_command("show bo.txt").stdout.contains("Miami v Duke")

    scored = run_command("score results.txt bo.txt")
    expect scored.exit_code == 1
    expect scored.stdout.ends_with(
      "Not scored\n  bo.txt:5:43: the results have other matches here\n"
    )
  })
}

test "a file that's given twice is ranked once, and a copy of it is another entry" with scenarios {
  stdout = """
    1 of 1 match played

    Rank  Name  Points  Remaining  Best
       1  ann        1          0     1
       1  cy         1          0     1
       3  bo         0          0     0

    Queries
      bo.txt:2:13: "D" could be Duke or Dayton

    """

  with_tool(() => {
    for name in ["results", "ann", "cy"] {
      write_file("{name}.txt", "Duke ---+\n        +-- Duke --\nDayton -+\n")
    }

    write_file("bo.txt", "Duke ---+\n        +-- D --\nDayton -+\n")
    expect run_command("score results.txt ann.txt bo.txt ./ann.txt cy.txt bo.txt")
      == CommandResult { stdout }
  })
}

test "giving a file again changes nothing, wherever it comes and however it's spelled"
    with scenarios {
  // There are two people called ann, an entry that's refused, one that's missing, and the results.
  files = ["ann.txt", "bo.txt", "x/ann.txt", "cy.txt", "bad.txt", "missing.txt", "results.txt"]
  (at, folder) = (each(0..files.size), each("", "./", "x/../", "/here/", "/here//"))

  // The tool may not look at the working folder, so it can't tell where a missing file would be.
  if files[at] == "missing.txt" and folder.starts_with("/") { return }

  with_contest(() => {
    write_file("x/ann.txt", four(west, ["Mia", "D", "M"]))
    write_file("bad.txt", "Ann --+")
    once = run_command("score results.txt {files.join(" ")}")
    for before in at + 1..=files.size {
      repeated = files[..before] + ["{folder}{files[at]}"] + files[before..]
      expect run_command("score results.txt {repeated.join(" ")}") == once
    }
  })
}

test "missing files with one name, in two folders, are two entries" with scenarios {
  with_contest(() => {
    expect run_command("score results.txt di.txt x/di.txt").stdout
      .ends_with("  di.txt: no such file or folder\n  x/di.txt: no such file or folder\n")
  })
}

test "C is queried against C# and C++" with scenarios {
  pool = """
    C# -------+
              +-- C -----+
    C++ ------+          |
                         +-- C# --
    #2 Java --+          |
              +-- Java --+
    Go -------+
    """

  stdout = """
    Round  Match                Winner
        1  C# v C++             (queried)
        1  #2 Java v Go         #2 Java
        2  (queried) v #2 Java  C#

    Queries
      pool.txt:2:15: "C" could be C# or C++

    """

  with_tool(() => {
    write_file("pool.txt", pool)
    expect run_command("show pool.txt") == CommandResult { stdout }
  })
}

const yearly_nicknames = """
  // Kept from year to year
  Connecticut = UConn, Huskies

  alabama = Bama
  Gonzaga = Zags, Stetson
  Alabama = Crimson Tide

  """

test "nicknames count in the results and in entries" with scenarios {
  stdout = """
    2 of 3 matches played

    Rank  Name  Points  Remaining  Best
       1  ann        2          2     4
       2  bo         1          2     3

    """

  with_tool(() => {
    write_file("results.txt", four(east, ["UConn", "Alabama", ""]))
    write_file("ann.txt", four(east, ["U-Conn", "BAMA", "Huskies"]))
    write_file("bo.txt", four(east, ["Stetson", "Crimson Tide", "Ala"]))
    write_file("nicks.txt", yearly_nicknames)
    expect run_command("score results.txt ann.txt bo.txt --nicknames nicks.txt")
      == CommandResult { stdout }
  })
}

test "show calls entrants by their own names, and queries a nickname that fits both"
    with scenarios {
  cy = """

    - Michigan St. ----+
                       +- MSU -------------+
    - Yale ------------+                   |
                                           +- MSU -------------+
    - Mississippi St. -+                   |                   |
                       +- MSU -------------+                   |
    - Drake -----------+                                       |
                                                               +- Spartans --------
    - Kansas ----------+                                       |
                       +- Kan -------------+                   |
    - Kansas St. ------+                   |                   |
                                           +- Iowa State ------+
    - Duke ------------+                   |
                       +- Iowa State ------+
    - Iowa St. --------+
    """

  nicks = """
    Michigan St. = MSU, Spartans
    Mississippi St = MSU
    Kansas = Kan
    Iowa St. = Iowa State
    """

  stdout = """
    Round  Match                           Winner
        1  Michigan St. v Yale             Michigan St.
        1  Mississippi St. v Drake         Mississippi St.
        1  Kansas v Kansas St.             (queried)
        1  Duke v Iowa St.                 Iowa St.
        2  Michigan St. v Mississippi St.  (queried)
        2  (queried) v Iowa St.            Iowa St.
        3  (queried) v Iowa St.            Michigan St.

    Queries
      cy.txt:5:43: "MSU" could be Michigan St. or Mississippi St.
      cy.txt:11:23: "Kan" could be Kansas or Kansas St.

    """

  with_tool(() => {
    write_file("cy.txt", cy)
    write_file("nicks.txt", nicks)
    expect run_command("show cy.txt --nicknames nicks.txt") == CommandResult { stdout }
  })
}

test "a nickname is queried if it's cut short, has lost or has the wrong seed" with scenarios {
  stdout = """
    2 of 3 matches played

    Rank  Name  Points  Remaining  Best
       1  ann        4          0     4
       2  cy         2          5     7
       2  bo         2          0     2

    Queries
      ann.txt:5:43: "Husk" doesn't fit 1 Connecticut or 2 Alabama
      bo.txt:5:43: "UConn" doesn't fit 4 Stetson or 2 Alabama
      cy.txt:7:23: "3 Bama" doesn't fit 2 Alabama or 3 Charleston

    """

  with_tool(() => {
    write_file("results.txt", four(seeded_east, ["1 Connecticut", "2 Alabama", ""]))
    write_file("ann.txt", four(seeded_east, ["UConn (1)", "2 Bama", "Husk"]))
    write_file("bo.txt", four(seeded_east, ["4 Stetson", "Bama", "UConn"]))
    write_file("cy.txt", four(seeded_east, ["UConn", "3 Bama", "Huskies"]))
    write_file("nicks.txt", "Connecticut = UConn, Huskies\n2 Alabama = Bama\n")
    expect run_command("score results.txt ann.txt bo.txt cy.txt --nicknames nicks.txt --points 2,5")
      == CommandResult { stdout }
  })
}

test "an entry that spells the entrants its own way has the results' nicknames" with scenarios {
  with_tool(() => {
    write_file("results.txt", "1 Qualifier -+\n             +- Ann\n2 Qualifier -+")
    write_file("pat.txt", "Qualifier -+\n           +- Ann\nQualifier -+")
    write_file("nicks.txt", "1 Qualifier = Ann\n2 Qualifier = Bo")
    expect run_command("score results.txt pat.txt --nicknames nicks.txt").stdout
      .ends_with("1  pat        1          0     1\n")
  })
}

test "a bad nicknames file is refused, with its row" with scenarios {
  command =
    "{each("score results.txt", "unknown results.txt", "show")} ann.txt --nicknames nicks.txt"
  refusals = [
    (
      "Connecticut = UConn\n\nAlabama = Bama, charleston\n",
      "3: \"charleston\" can't be a nickname, since Charleston is another entrant",
    ),
    (
      "Connecticut = UConn\nAlabama: Bama\n",
      "2: this line has no =. Write it as in Connecticut = UConn, Huskies",
    ),
    ("= Bama", "1: there's no name before the ="),
    ("Alabama =", "1: there's no nickname after the ="),
  ]

  with_tool(() => {
    write_file("results.txt", four(east, ["", "", ""]))
    write_file("ann.txt", four(east, ["Conn", "Bama", "Huskies"]))
    expect run_command(command) == refused("nicks.txt: no such file or folder")
    for (text, message) in refusals {
      write_file("nicks.txt", text)
      expect run_command(command) == refused("nicks.txt:{message}")
    }

    for file in ["results.txt", "ann.txt"] { write_file(file, "1 Al -+\n      +--\n2 Al -+") }
    write_file("nicks.txt", "Al = Big Al")
    expect run_command(command) == refused("nicks.txt:1: \"Al\" could be 1 Al or 2 Al")
  })
}

fn with_unplayed_contest(scene: fn()) {
  with_tool(() => {
    write_file("results.txt", four(east, ["", "", ""]))
    write_file("ann.txt", four(east, ["Conn", "Bama", "Huskies"]))
    write_file("bo.txt", four(east, ["uconn", "Alabama", "uconn"]))
    write_file("cy.txt", four(east, ["Connecticut", "Char", "UConn"]))
    write_file("di.txt", four(east, ["Stetson", "Alabama", "Charleston"]))
    write_file("ed.txt", four(east, ["Hatters", "Ala", "Ala"]))
    scene()
  })
}

test "unknown lists the names that fit nobody, and then those that nicknames uncover"
    with scenarios {
  at_first = """
    Name     Entries  Could be
    uconn          2  Connecticut or Stetson or Charleston
    Bama           1  Alabama or Charleston
    Hatters        1  Connecticut or Stetson

    """

  with_nicknames = """
    Name     Entries  Could be
    Huskies        1  Connecticut or Alabama
    Hatters        1  Connecticut or Stetson

    """

  command = "unknown results.txt ann.txt bo.txt cy.txt di.txt ed.txt"
  with_unplayed_contest(() => {
    write_file("nicks.txt", "Connecticut = UConn\nAlabama = Bama\n")
    expect run_command("{command} ./ann.txt") == CommandResult { stdout: at_first }
    expect run_command("{command} --nicknames nicks.txt")
      == CommandResult { stdout: with_nicknames }
  })
}

test "the nicknames file is skipped if it's among the entries" with scenarios {
  command = "{each("score", "unknown")} results.txt --nicknames nicks.txt ann.txt"
  with_unplayed_contest(() => {
    for file in ["nicks.txt", "copy.txt"] { write_file(file, "Alabama = Bama\n") }
    apart = run_command("{command} bo.txt")
    expect apart.exit_code == 0
    expect run_command("{command} {each("", "./", "/here/")}nicks.txt bo.txt") == apart

    // Another file with the same text is an entry that can't be read.
    expect run_command("{command} copy.txt").stdout.contains("Not scored\n  copy.txt: no match")
  })
}

test "unknown says if there's nothing to list, and leaves out a bad entry" with scenarios {
  stdout = """
    No unknown names

    Not scored
      bo.txt:2:3: the results have "Connecticut" here, not "UConn"

    """

  with_unplayed_contest(() => {
    write_file(
      "bo.txt",
      four(east, ["UConn", "Bama", "UConn"]).replace("Connecticut ", "UConn ------"),
    )
    write_file("nicks.txt", yearly_nicknames)
    expect run_command("unknown results.txt ann.txt bo.txt --nicknames nicks.txt")
      == CommandResult { exit_code: 1, stdout }
    expect run_command("unknown results.txt results.txt")
      == CommandResult { stdout: "No unknown names\n" }
  })
}

test "unknown has the draw's order and spelling, whatever the entries have" with scenarios {
  stdout = """
    Name  Entries  Could be
    Z\u{fffd}d         2  1 Connecticut or 4 Stetson or 2 Alabama or 3 Charleston

    Not scored
      x.txt: no such file or folder

    """

  with_tool(() => {
    write_file("results.txt", four(seeded_east, ["", "", ""]))
    write_file("ann.txt", four(east, ["Conn", "Zed", ""]).replace("Zed ", "Z\u{1b}d  "))
    write_file("bo.txt", four(east, ["Zed", "Ala", ""]).replace("Zed ", "z\u{1b}d  "))
    expect run_command("unknown results.txt ann.txt x.txt bo.txt")
      == CommandResult { exit_code: 1, stdout }
  })
}

test "unknown refuses the results that score does" with scenarios {
  with_unplayed_contest(() => {
    write_file("results.txt", four(east, ["UConn", "", ""]))
    expect run_command("{each("score", "unknown")} results.txt ann.txt")
      == refused("results.txt:3:23: \"UConn\" doesn't fit Connecticut or Stetson")
  })
}

test "unknown takes a bracket that score needs --points for" with scenarios {
  // This is a ladder, where each winner meets one more entrant.
  var ladder = "T0 --+\n"
  for round in 1..=60 {
    indent = " ".repeat(5 * round)
    ladder += "{indent}+----{if round < 60 { "+" } else { "" }}\n"
    ladder += "{"T{round} ".pad_end(5 * round, '-')}+{if round < 60 { "    |" } else { "" }}\n"
  }

  with_tool(() => {
    write_file("results.txt", ladder)
    write_file("ann.txt", ladder)
    expect run_command("score results.txt ann.txt").stderr.contains("the points are too large")
    expect run_command("unknown results.txt ann.txt")
      == CommandResult { stdout: "No unknown names\n" }
  })
}

test "--upset-bonus adds to the points and to what remains" with scenarios {
  stdout = """
    2 of 3 matches played

    Rank  Name  Points  Remaining  Best
       1  cy         5          5    10
       2  bo         4          2     6
       3  ann        1          2     3

    """

  command = "score results.txt ann.txt bo.txt cy.txt"
  with_tool(() => {
    write_file("results.txt", four(south, ["Yale", "Duke", ""]))
    write_file("ann.txt", four(south, ["Auburn", "Duke", "Duke"]))
    write_file("bo.txt", four(south, ["Yale", "Vermont", "Yale"]))
    write_file("cy.txt", four(south, ["Yale", "Duke", "Yale"]))
    expect run_command("{command} --upset-bonus 3") == CommandResult { stdout }
    expect run_command(command).stdout.contains("1  cy         2          2     4\n")
    expect run_command("{command} --upset-bonus 0") == run_command(command)
  })
}

test "an underdog who beats somebody else earns only the match's points" with scenarios {
  stdout = """
    3 of 3 matches played

    Rank  Name  Points  Remaining  Best
       1  ann       11          0    11
       2  bo         8          0     8
       3  cy         1          0     1

    """

  with_tool(() => {
    write_file("results.txt", four(south, ["Yale", "Duke", "Yale"]))
    write_file("ann.txt", four(south, ["Yale", "Duke", "Yale"]))
    write_file("bo.txt", four(south, ["Yale", "Vermont", "Yale"]))
    write_file("cy.txt", four(south, ["Auburn", "Duke", "Auburn"]))
    expect run_command("score results.txt ann.txt bo.txt cy.txt --upset-bonus 2 --points 1,5")
      == CommandResult { stdout }
  })
}

test "Best leaves out the bonus for beating a favorite who has lost" with scenarios {
  with_tool(() => {
    write_file("ann.txt", four(south, ["Yale", "Duke", "Yale"]))
    write_file("results.txt", four(south, ["Yale", "Vermont", ""]))
    expect run_command("score results.txt ann.txt --upset-bonus 3").stdout
      .ends_with("ann        4          2     6\n")
    write_file("results.txt", four(south, ["Yale", "Vermont", "Yale"]))
    expect run_command("score results.txt ann.txt --upset-bonus 3").stdout
      .ends_with("ann        6          0     6\n")
  })
}

test "an entrant with no seed is an underdog, and a seed can follow a name" with scenarios {
  stdout = """
    0 of 3 matches played

    Rank  Name  Points  Remaining  Best
       1  bo         0         34    34
       1  cy         0         14    14
       1  ann        0          4     4

    """

  field = ["1 Purdue", "Grambling", "Utah (9)", "TCU (10)"]
  with_tool(() => {
    write_file("results.txt", four(field, ["", "", ""]))
    write_file("ann.txt", four(field, ["Purdue", "Utah", "Purdue"]))
    write_file("bo.txt", four(field, ["Grambling", "TCU", "Grambling"]))
    write_file("cy.txt", four(field, ["Purdue", "TCU", "Purdue"]))
    expect run_command("score results.txt ann.txt bo.txt cy.txt --upset-bonus 10")
      == CommandResult { stdout, stderr: "bracket: no seed for Grambling\n" }
  })
}

test "there's no bonus between equal seeds, or two entrants with none" with scenarios {
  stdout = """
    3 of 3 matches played

    Rank  Name  Points  Remaining  Best
       1  ann        9          0     9
       2  bo         3          0     3

    """

  field = ["11 Oregon", "11 Drake", "Akron", "Samford"]
  with_tool(() => {
    write_file("results.txt", four(field, ["Drake", "Samford", "Samford"]))
    write_file("ann.txt", four(field, ["Drake", "Samford", "Samford"]))
    write_file("bo.txt", four(field, ["Oregon", "Samford", "Samford"]))
    expect run_command("score results.txt ann.txt bo.txt --upset-bonus 5")
      == CommandResult { stdout, stderr: "bracket: no seed for Akron, Samford\n" }
  })
}

test "there's no bonus if the favorite's line is queried" with scenarios {
  stdout = """
    3 of 3 matches played

    Rank  Name  Points  Remaining  Best
       1  bo        12          0    12
       2  ann        7          0     7

    Queries
      ann.txt:3:23: "Mich" could be 3 Michigan or 6 Michigan State

    """

  field = ["3 Michigan", "6 Michigan State", "10 Nevada", "7 Dayton"]
  with_tool(() => {
    write_file("results.txt", four(field, ["Michigan", "Nevada", "Nevada"]))
    write_file("ann.txt", four(field, ["Mich", "Nevada", "Nevada"]))
    write_file("bo.txt", four(field, ["Michigan", "Nevada", "Nevada"]))
    expect run_command("score results.txt ann.txt bo.txt --upset-bonus 4")
      == CommandResult { stdout }
  })
}

test "an upset can be called by a nickname" with scenarios {
  stdout = """
    2 of 3 matches played

    Rank  Name  Points  Remaining  Best
       1  ann        5          2     7

    """

  with_tool(() => {
    write_file("results.txt", four(south, ["Yale", "Duke", ""]))
    write_file("ann.txt", four(south, ["Bulldogs", "Duke", "Duke"]))
    write_file("nicknames.txt", "Yale = Bulldogs\n")
    expect run_command(
      "score results.txt ann.txt ./nicknames.txt --nicknames nicknames.txt --upset-bonus 3"
    ) == CommandResult { stdout }
  })
}

test "a bye is no upset, and its line needn't be filled in to call one" with scenarios {
  field = ["1 Purdue", "BYE", "Akron", "BYE"]
  with_tool(() => {
    for file in ["results.txt", "ann.txt"] { write_file(file, four(field, ["", "", "Akron"])) }
    expect run_command("score results.txt ann.txt --upset-bonus 10").stdout
      .ends_with("ann       11          0    11\n")
  })
}

test "--upset-bonus is refused unless a name in the results has a seed" with scenarios {
  unseeded = "\n- Auburn -+\n          +-----\n- Yale ---+\n"
  in_margin = "   Auburn\n5  -------+\n   Yale   +-----\n12 -------+\n"
  with_tool(() => {
    write_file("results.txt", each(unseeded, in_margin))
    write_file("ann.txt", "5 Auburn -+\n          +- Yale\n12 Yale --+\n")
    expect run_command("score results.txt ann.txt --upset-bonus {each(0, 3)}")
      == refused("--upset-bonus needs seeds, as in 12 Yale, and no name in the results has one")
  })
}

test "--upset-bonus takes any whole number that can be added up" with scenarios {
  command = "score results.txt ann.txt --upset-bonus"
  largest = Int.max_value() - 1
  with_tool(() => {
    write_file("results.txt", "5 Auburn -+\n          +------\n12 Yale --+\n")
    write_file("ann.txt", "5 Auburn -+\n          +- Yale\n12 Yale --+\n")
    expect run_command("{command} {largest}").stdout.ends_with(" {largest + 1}\n")
    for large in ["{largest + 1}", "99999999999999999999", "{largest} --points 2"] {
      expect run_command("{command} {large}") == refused("--upset-bonus is too large to add up")
    }

    for other in [" 1.5", " -1", " +1", " 1e3", " 1,2", " x", "="] {
      expect run_command("{command}{other}")
        == refused("--upset-bonus needs a whole number, 0 or more")
    }
  })
}

test "a winner with a hyphen beside a dot is scored from above its line" with scenarios {
  struff = """
    J.-L. Struff --+
                   |  J.-L. Struff
                   +----------------
    Nadal ---------+
    """

  stdout = """
    1 of 1 match played

    Rank  Name  Points  Remaining  Best
       1  ann        1          0     1
       2  bo         0          0     0

    """

  with_tool(() => {
    for file in ["results.txt", "ann.txt"] { write_file(file, struff) }
    write_file("bo.txt", struff.replace("|  J.-L. Struff", "|  Nadal"))
    expect run_command("score results.txt ann.txt bo.txt") == CommandResult { stdout }
  })
}

test "the final is paid for when the stem goes down to the champion" with scenarios {
  semifinals = """
    Duke -+           +- Iowa
          +-Duke-+-Io-+
    Yale -+      |    +- Utah

    """

  stdout = """
    3 of 3 matches played

    Rank  Name  Points  Remaining  Best
       1  ann        4          0     4
       1  cy         4          0     4
       3  bo         2          0     2

    """

  with_tool(() => {
    write_file("results.txt", semifinals + "           Duke\n         --------\n")
    write_file("ann.txt", semifinals + "         --Duke--\n")
    write_file("bo.txt", semifinals + "           Iowa\n         --------\n")
    write_file("cy.txt", semifinals + "        ____   Duke__\n")
    expect run_command("score results.txt ann.txt bo.txt cy.txt") == CommandResult { stdout }
  })
}

test "a seed that reaches a dot or a quote at a corner counts for the bonus" with scenarios {
  results = """
    -- Gonzaga (1) .
                   |-- Gonzaga -.
    -- Yale (16) --'            |
                                |-----------
    -- Iona (12) --.            |
                   |-- Iona ----'
    -- Indiana (5) '
    """

  ann = """
    -- Gonzaga (1) .
                   |-- Gonzaga -.
    -- Yale (16) --'            |
                                |-- Gonzaga
    -- Iona (12) --.            |
                   |-- Indiana -'
    -- Indiana (5) '
    """

  bo = """
    -- Gonzaga (1) .
                   |-- Yale ----.
    -- Yale (16) --'            |
                                |-- Iona
    -- Iona (12) --.            |
                   |-- Iona ----'
    -- Indiana (5) '
    """

  stdout = """
    2 of 3 matches played

    Rank  Name  Points  Remaining  Best
       1  bo        11          2    13
       2  ann        1          2     3

    """

  with_tool(() => {
    write_file("results.txt", results)
    write_file("ann.txt", ann)
    write_file("bo.txt", bo)
    expect run_command("score results.txt ann.txt bo.txt --upset-bonus 10")
      == CommandResult { stdout }
  })
}

test "the organizer is told of a seed that's too far from its name" with scenarios {
  stdout = """
    1 of 1 match played

    Rank  Name  Points  Remaining  Best
       1  ann       11          0    11

    """

  with_tool(() => {
    for file in ["results.txt", "ann.txt"] {
      write_file(file, "_1   Duke___\n_16  Yale___|_Duke__\n")
    }

    expect run_command("score results.txt ann.txt --upset-bonus 10")
      == CommandResult { stdout, stderr: "bracket: no seed for Duke\n" }
  })
}

// Each way to write an entrant, what `show` then prints, and whether that has no seed.
table Seeding | written: Str | shown: Str | is_unseeded: Bool {
  before      | "5 @"        | "5 @"      | false
  after       | "@ (12)"     | "@ (12)"   | false
  left_out    | "@"          | "@"        | true
  far_off     | "1   @"      | "@"        | true
  bare        | "@ 1"        | "@ 1"      | true
  lettered    | "11a @"      | "11a @"    | true
  starred     | "@ (1)*"     | "@ (1)*"   | true
  bye         | "BYE"        | "BYE"      | false
}

test "with a bonus, just the entrants who have no seed are listed, in order" with scenarios {
  ways = [each(Seeding.all), each(Seeding.all), :after, each(:before, :lettered)]
  teams = ["Yale", "Duke", "Iowa", "Akron"]
  field = List.filled_by(4, at => ways[at].written.replace("@", teams[at]))
  var unseeded = List<Text>()
  for at, way in ways {
    if way.is_unseeded { unseeded.push(way.shown.replace("@", teams[at])) }
  }

  stderr = if unseeded.is_empty() { "" } else { "bracket: no seed for {unseeded.join(", ")}\n" }
  command = "score results.txt ann.txt"
  with_tool(() => {
    for file in ["results.txt", "ann.txt"] {
      write_file(file, four(field.map(name => name[..]), ["", "Iowa", ""]))
    }

    // The line is written even if an entry is left out, or the bonus is 0.
    for entries in ["", " missing.txt"] {
      plain = run_command(command + entries)
      expect plain.stderr == ""
      for bonus in [0, 10] {
        with_bonus = run_command("{command}{entries} --upset-bonus {bonus}")
        expect (with_bonus.stderr, with_bonus.exit_code) == (stderr, plain.exit_code)
        if bonus == 0 { expect with_bonus.stdout == plain.stdout }
      }
    }
  })
}
