// The option --upset-bonus, and the list of entrants who have no seed.
import server/scenarios { CommandResult, run_command, write_file }
import ./commands { four, refused, with_tool }

const south: [Str; 4] = ["5 Auburn", "12 Yale", "4 Duke", "13 Vermont"]

test "--upset-bonus adds to the points and to what remains" with scenarios {
  stdout = """
    2 of 3 matches played

    Rank  Name  Points  Remaining  Best
       1  cy         5          5    10
       2  bo         4          2     6
       3  ann        1          2     3

    """

  command = "score results.txt ann.txt bo.txt cy.txt"
  with_tool(() => {
    write_file("results.txt", four(south, ["Yale", "Duke", ""]))
    write_file("ann.txt", four(south, ["Auburn", "Duke", "Duke"]))
    write_file("bo.txt", four(south, ["Yale", "Vermont", "Yale"]))
    write_file("cy.txt", four(south, ["Yale", "Duke", "Yale"]))
    expect run_command("{command} --upset-bonus 3") == CommandResult { stdout }
    expect run_command(command).stdout.contains("1  cy         2          2     4\n")
    expect run_command("{command} --upset-bonus 0") == run_command(command)
  })
}

test "an underdog who beats somebody else earns only the match's points" with scenarios {
  stdout = """
    3 of 3 matches played

    Rank  Name  Points  Remaining  Best
       1  ann       11          0    11
       2  bo         8          0     8
       3  cy         1          0     1

    """

  with_tool(() => {
    write_file("results.txt", four(south, ["Yale", "Duke", "Yale"]))
    write_file("ann.txt", four(south, ["Yale", "Duke", "Yale"]))
    write_file("bo.txt", four(south, ["Yale", "Vermont", "Yale"]))
    write_file("cy.txt", four(south, ["Auburn", "Duke", "Auburn"]))
    expect run_command("score results.txt ann.txt bo.txt cy.txt --upset-bonus 2 --points 1,5")
      == CommandResult { stdout }
  })
}

test "Best leaves out the bonus for beating a favorite who has lost" with scenarios {
  with_tool(() => {
    write_file("ann.txt", four(south, ["Yale", "Duke", "Yale"]))
    write_file("results.txt", four(south, ["Yale", "Vermont", ""]))
    expect run_command("score results.txt ann.txt --upset-bonus 3").stdout
      .ends_with("ann        4          2     6\n")
    write_file("results.txt", four(south, ["Yale", "Vermont", "Yale"]))
    expect run_command("score results.txt ann.txt --upset-bonus 3").stdout
      .ends_with("ann        6          0     6\n")
  })
}

test "an entrant with no seed is an underdog, and a seed can follow a name" with scenarios {
  stdout = """
    0 of 3 matches played

    Rank  Name  Points  Remaining  Best
       1  bo         0         34    34
       1  cy         0         14    14
       1  ann        0          4     4

    """

  field = ["1 Purdue", "Grambling", "Utah (9)", "TCU (10)"]
  with_tool(() => {
    write_file("results.txt", four(field, ["", "", ""]))
    write_file("ann.txt", four(field, ["Purdue", "Utah", "Purdue"]))
    write_file("bo.txt", four(field, ["Grambling", "TCU", "Grambling"]))
    write_file("cy.txt", four(field, ["Purdue", "TCU", "Purdue"]))
    expect run_command("score results.txt ann.txt bo.txt cy.txt --upset-bonus 10")
      == CommandResult { stdout, stderr: "bracket: no seed for Grambling\n" }
  })
}

test "there's no bonus between equal seeds, or two entrants with none" with scenarios {
  stdout = """
    3 of 3 matches played

    Rank  Name  Points  Remaining  Best
       1  ann        9          0     9
       2  bo         3          0     3

    """

  field = ["11 Oregon", "11 Drake", "Akron", "Samford"]
  with_tool(() => {
    write_file("results.txt", four(field, ["Drake", "Samford", "Samford"]))
    write_file("ann.txt", four(field, ["Drake", "Samford", "Samford"]))
    write_file("bo.txt", four(field, ["Oregon", "Samford", "Samford"]))
    expect run_command("score results.txt ann.txt bo.txt --upset-bonus 5")
      == CommandResult { stdout, stderr: "bracket: no seed for Akron, Samford\n" }
  })
}

test "there's no bonus if the favorite's line is queried" with scenarios {
  stdout = """
    3 of 3 matches played

    Rank  Name  Points  Remaining  Best
       1  bo        12          0    12
       2  ann        7          0     7

    Queries
      ann.txt:3:23: "Mich" could be 3 Michigan or 6 Michigan State

    """

  field = ["3 Michigan", "6 Michigan State", "10 Nevada", "7 Dayton"]
  with_tool(() => {
    write_file("results.txt", four(field, ["Michigan", "Nevada", "Nevada"]))
    write_file("ann.txt", four(field, ["Mich", "Nevada", "Nevada"]))
    write_file("bo.txt", four(field, ["Michigan", "Nevada", "Nevada"]))
    expect run_command("score results.txt ann.txt bo.txt --upset-bonus 4")
      == CommandResult { stdout }
  })
}

test "an upset can be called by a nickname" with scenarios {
  stdout = """
    2 of 3 matches played

    Rank  Name  Points  Remaining  Best
       1  ann        5          2     7

    """

  with_tool(() => {
    write_file("results.txt", four(south, ["Yale", "Duke", ""]))
    write_file("ann.txt", four(south, ["Bulldogs", "Duke", "Duke"]))
    write_file("nicknames.txt", "Yale = Bulldogs\n")
    expect run_command(
      "score results.txt ann.txt ./nicknames.txt --nicknames nicknames.txt --upset-bonus 3"
    ) == CommandResult { stdout }
  })
}

test "a bye is no upset, and its line needn't be filled in to call one" with scenarios {
  field = ["1 Purdue", "BYE", "Akron", "BYE"]
  with_tool(() => {
    for file in ["results.txt", "ann.txt"] { write_file(file, four(field, ["", "", "Akron"])) }
    expect run_command("score results.txt ann.txt --upset-bonus 10").stdout
      .ends_with("ann       11          0    11\n")
  })
}

test "a seed that reaches a dot or a quote at a corner counts for the bonus" with scenarios {
  results = """
    -- Gonzaga (1) .
                   |-- Gonzaga -.
    -- Yale (16) --'            |
                                |-----------
    -- Iona (12) --.            |
                   |-- Iona ----'
    -- Indiana (5) '
    """

  ann = """
    -- Gonzaga (1) .
                   |-- Gonzaga -.
    -- Yale (16) --'            |
                                |-- Gonzaga
    -- Iona (12) --.            |
                   |-- Indiana -'
    -- Indiana (5) '
    """

  bo = """
    -- Gonzaga (1) .
                   |-- Yale ----.
    -- Yale (16) --'            |
                                |-- Iona
    -- Iona (12) --.            |
                   |-- Iona ----'
    -- Indiana (5) '
    """

  stdout = """
    2 of 3 matches played

    Rank  Name  Points  Remaining  Best
       1  bo        11          2    13
       2  ann        1          2     3

    """

  with_tool(() => {
    write_file("results.txt", results)
    write_file("ann.txt", ann)
    write_file("bo.txt", bo)
    expect run_command("score results.txt ann.txt bo.txt --upset-bonus 10")
      == CommandResult { stdout }
  })
}

test "--upset-bonus is refused unless a name in the results has a seed" with scenarios {
  unseeded = "\n- Auburn -+\n          +-----\n- Yale ---+\n"
  in_margin = "   Auburn\n5  -------+\n   Yale   +-----\n12 -------+\n"
  with_tool(() => {
    write_file("results.txt", each(unseeded, in_margin))
    write_file("ann.txt", "5 Auburn -+\n          +- Yale\n12 Yale --+\n")
    expect run_command("score results.txt ann.txt --upset-bonus {each(0, 3)}")
      == refused("--upset-bonus needs seeds, as in 12 Yale, and no name in the results has one")
  })
}

test "--upset-bonus takes any whole number that can be added up" with scenarios {
  command = "score results.txt ann.txt --upset-bonus"
  largest = Int.max_value() - 1
  with_tool(() => {
    write_file("results.txt", "5 Auburn -+\n          +------\n12 Yale --+\n")
    write_file("ann.txt", "5 Auburn -+\n          +- Yale\n12 Yale --+\n")
    expect run_command("{command} {largest}").stdout.ends_with(" {largest + 1}\n")
    for large in ["{largest + 1}", "99999999999999999999", "{largest} --points 2"] {
      expect run_command("{command} {large}") == refused("--upset-bonus is too large to add up")
    }

    for other in [" 1.5", " -1", " +1", " 1e3", " 1,2", " x", "="] {
      expect run_command("{command}{other}")
        == refused("--upset-bonus needs a whole number, 0 or more")
    }
  })
}

test "the organizer is told of a seed that's too far from its name" with scenarios {
  stdout = """
    1 of 1 match played

    Rank  Name  Points  Remaining  Best
       1  ann       11          0    11

    """

  with_tool(() => {
    for file in ["results.txt", "ann.txt"] {
      write_file(file, "_1   Duke___\n_16  Yale___|_Duke__\n")
    }

    expect run_command("score results.txt ann.txt --upset-bonus 10")
      == CommandResult { stdout, stderr: "bracket: no seed for Duke\n" }
  })
}

// Each way to write an entrant, what `show` then prints, and whether that has no seed.
table Seeding | written: Str | shown: Str | is_unseeded: Bool {
  before      | "5 @"        | "5 @"      | false
  after       | "@ (12)"     | "@ (12)"   | false
  left_out    | "@"          | "@"        | true
  far_off     | "1   @"      | "@"        | true
  bare        | "@ 1"        | "@ 1"      | true
  lettered    | "11a @"      | "11a @"    | true
  starred     | "@ (1)*"     | "@ (1)*"   | true
  bye         | "BYE"        | "BYE"      | false
}

test "a seed that's far from its name is left out on the right side too" with scenarios {
  results = """
                         +-- Duke   (8) --
              +-Duke-----+
              |          +-- 9 Yale ------
    ----------+
              |          +-- #2   Iowa ---
              +----------+
                         +-- BYE ---------
    """

  stdout = """
    1 of 2 matches played

    Rank  Name  Points  Remaining  Best
       1  ann        6          2     8

    """

  with_tool(() => {
    write_file("results.txt", results)
    write_file("ann.txt", results.replace("\n----------+", "\n-Iowa-----+"))
    expect run_command("score results.txt ann.txt --upset-bonus 5")
      == CommandResult { stdout, stderr: "bracket: no seed for Duke, Iowa\n" }
  })
}

test "with a bonus, just the entrants who have no seed are listed, in order" with scenarios {
  ways = [each(Seeding.all), each(Seeding.all), :after, each(:before, :lettered)]
  teams = ["Yale", "Duke", "Iowa", "Akron"]
  field = List.filled_by(4, at => ways[at].written.replace("@", teams[at]))
  var unseeded = List<Text>()
  for at, way in ways {
    if way.is_unseeded { unseeded.push(way.shown.replace("@", teams[at])) }
  }

  stderr = if unseeded.is_empty() { "" } else { "bracket: no seed for {unseeded.join(", ")}\n" }
  command = "score results.txt ann.txt"
  with_tool(() => {
    for file in ["results.txt", "ann.txt"] {
      write_file(file, four(field.map(name => name[..]), ["", "Iowa", ""]))
    }

    // The line is written even if an entry is left out, or the bonus is 0.
    for entries in ["", " missing.txt"] {
      plain = run_command(command + entries)
      expect plain.stderr == ""
      for bonus in [0, 10] {
        with_bonus = run_command("{command}{entries} --upset-bonus {bonus}")
        expect (with_bonus.stderr, with_bonus.exit_code) == (stderr, plain.exit_code)
        if bonus == 0 { expect with_bonus.stdout == plain.stdout }
      }
    }
  })
}

test "the entrants who have no seed are printed as safely as show prints them" with scenarios {
  (typed, printed) = each(
    ("\u{1b}", "\u{fffd}"),
    ("\u{202e}", "\u{fffd}"),
    ("\u{200e}", ""),
    ("\u{200f}", ""),
    ("\u{61c}", ""),
  )

  with_tool(() => {
    for file in ["results.txt", "ann.txt"] {
      write_file(file, "1 Bo -+\n      +--\nA{typed}l ---+")
    }

    expect run_command("show results.txt").stdout.contains("1 Bo v A{printed}l ")
    expect run_command("score results.txt ann.txt --upset-bonus 1").stderr
      == "bracket: no seed for A{printed}l\n"
  })
}
