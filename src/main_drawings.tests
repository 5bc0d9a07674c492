// Whole commands on drawings in other styles, and on names that are hard to read.
import server/scenarios { CommandResult, run_command, write_file }
import ./commands { refused, with_tool }

test "a contest can be drawn from both sides in underscores" with scenarios {
  results = """
    _Duke_____                                                _____Utah_
              |_Duke_____          ______          _____Utah_|
    _Dayton___|          |           |            |          |_____Yale_
                         |___________|____________|
    _Iowa_____           |                        |           _____Ohio_
              |_Iowa_____|                        |__________|
    _Kansas___|                                              |______BYE_
    """

  pat = """
    _Duke_____                                                _____Utah_
              |_Du_______          _Ohio_          _____Yale_|
    _Dayton___|          |           |            |          |_____Yale_
                         |_Duke______|_______Ohio_|
    _Iowa_____           |                        |           _____Ohio_
              |_Kan______|                        |_____Ohio_|
    _Kansas___|                                              |______BYE_
    """

  sam = """
    _Duke_____                                                _____Utah_
              |_D________          _Yale_          _____Yale_|
    _Dayton___|          |           |            |          |_____Yale_
                         |_Iowa______|_______Yale_|
    _Iowa_____           |                        |           _____Ohio_
              |_Iowa_____|                        |__________|
    _Kansas___|                                              |______BYE_
    """

  stdout = """
    3 of 6 matches played

    Rank  Name  Points  Remaining  Best
       1  pat        1          8     9
       1  sam        1          2     3

    Queries
      sam.txt:2:13: "D" could be Duke or Dayton

    """

  with_tool(() => {
    write_file("results.txt", results)
    write_file("pat.txt", pat)
    write_file("sam.txt", sam)
    expect run_command("score results.txt pat.txt sam.txt") == CommandResult { stdout }
  })
}

test "show takes a step and a match against BYE for byes" with scenarios {
  text = """
    Duke ──┐
           └── Duke ──┐
                      ├── Duke ──┐
    Yale ──┐          │          │
           ├── Yale ──┘          │
    Utah ──┘                     ├── Iowa
    Iowa ──┐                     │
           ├─────────────────────┘
    BYE ───┘
    """

  stdout = """
    Round  Match        Winner
        1  Yale v Utah  Yale
        2  Duke v Yale  Duke
        3  Duke v Iowa  Iowa

    """

  with_tool(() => {
    write_file("draw.txt", text)
    expect run_command("show draw.txt") == CommandResult { stdout }
  })
}

test "the final is paid for when the stem goes down to the champion" with scenarios {
  semifinals = """
    Duke -+           +- Iowa
          +-Duke-+-Io-+
    Yale -+      |    +- Utah

    """

  stdout = """
    3 of 3 matches played

    Rank  Name  Points  Remaining  Best
       1  ann        4          0     4
       1  cy         4          0     4
       3  bo         2          0     2

    """

  with_tool(() => {
    write_file("results.txt", semifinals + "           Duke\n         --------\n")
    write_file("ann.txt", semifinals + "         --Duke--\n")
    write_file("bo.txt", semifinals + "           Iowa\n         --------\n")
    write_file("cy.txt", semifinals + "        ____   Duke__\n")
    expect run_command("score results.txt ann.txt bo.txt cy.txt") == CommandResult { stdout }
  })
}

test "an entry with no seeds is scored against results with seeds in the margins" with scenarios {
  results = """
        Duke                                 Utah
    1  ________                             ________ 2
               | Duke                 Utah |
               |______    ______    _______|
        Iowa   |                           |  Yale
    4  ________|                           |________ 3
    """

  sam = """
        Duke                                 Utah
       ________                             ________
               | Iowa       Utah      Utah |
               |______    ______    _______|
        Iowa   |                           |  Yale
       ________|                           |________
    """

  stdout = """
    2 of 3 matches played

    Rank  Name  Points  Remaining  Best
       1  sam        1          2     3
       1  pat        1          0     1

    """

  with_tool(() => {
    write_file("results.txt", results)
    write_file("pat.txt", results.replace("           Utah |", " Yale      Yale |"))
    write_file("sam.txt", sam)
    expect run_command("score results.txt pat.txt sam.txt") == CommandResult { stdout }
  })
}

test "a winner with a hyphen beside a dot is scored from above its line" with scenarios {
  struff = """
    J.-L. Struff --+
                   |  J.-L. Struff
                   +----------------
    Nadal ---------+
    """

  stdout = """
    1 of 1 match played

    Rank  Name  Points  Remaining  Best
       1  ann        1          0     1
       2  bo         0          0     0

    """

  with_tool(() => {
    for file in ["results.txt", "ann.txt"] { write_file(file, struff) }
    write_file("bo.txt", struff.replace("|  J.-L. Struff", "|  Nadal"))
    expect run_command("score results.txt ann.txt bo.txt") == CommandResult { stdout }
  })
}

test "C is queried against C# and C++" with scenarios {
  pool = """
    C# -------+
              +-- C -----+
    C++ ------+          |
                         +-- C# --
    #2 Java --+          |
              +-- Java --+
    Go -------+
    """

  stdout = """
    Round  Match                Winner
        1  C# v C++             (queried)
        1  #2 Java v Go         #2 Java
        2  (queried) v #2 Java  C#

    Queries
      pool.txt:2:15: "C" could be C# or C++

    """

  with_tool(() => {
    write_file("pool.txt", pool)
    expect run_command("show pool.txt") == CommandResult { stdout }
  })
}

test "a heading is left out of a winner's name, and an entrant's colon stays in" with scenarios {
  text = """
    Alien: Covenant --+                       Name: ___Pat___
                      +-- Alien: Cov ----+
    Prometheus -------+                  |
                                         +-- Champion: Heat
    Heat -------------+                  |
                      +-- Game 2: Heat --+
    Ronin ------------+
    """

  stdout = """
    Round  Match                         Winner
        1  Alien: Covenant v Prometheus  Alien: Covenant
        1  Heat v Ronin                  Heat
        2  Alien: Covenant v Heat        Heat

    """

  with_tool(() => {
    write_file("films.txt", text)
    expect run_command("show films.txt") == CommandResult { stdout }
  })
}

test "a line that stops short of its upright is refused" with scenarios {
  text = """
    - Duke -------+
                  +- Duke -------+
    - Yale -------+              |
                                 +--------------
    - Iowa -------+              |
                  +- Iowa -------+
    - Utah -----
    """

  with_tool(() => {
    write_file("draw.txt", text)
    expect run_command("show draw.txt")
      == refused("draw.txt:7:3: this line doesn't reach an upright")
  })
}
