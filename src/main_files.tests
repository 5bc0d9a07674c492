// Which of the files that are given get scored, and under whose name.
import server/scenarios { CommandResult, run_command, write_file }
import ./commands { four, west, with_contest, with_tool }

test "a bad entry is named, and the others are still scored" with scenarios {
  stdout = """
    1 of 3 matches played

    Rank  Name  Points  Remaining  Best
       1  ann        1          3     4

    Not scored
      bo.txt:8:3: the results have "Iowa" here, not "Ohio"
      cy.txt:2:9: the results have other matches here
      di.txt: no such file or folder

    """

  with_contest(() => {
    write_file("bo.txt", four(west, ["", "", ""]).replace("Iowa", "Ohio"))
    write_file("cy.txt", "Miami -+\n       +--\nMaine -+")
    expect run_command("score results.txt ann.txt bo.txt cy.txt di.txt")
      == CommandResult { exit_code: 1, stdout }
  })
}

test "an entry with blank lines is scored, and one with the entrants in another order isn't"
    with scenarios {
  stdout = """
    1 of 3 matches played

    Rank  Name  Points  Remaining  Best
       1  ann        1          0     1

    Queries
      ann.txt:7:21: no pick here, or on 1 other line

    Not scored
      bo.txt:6:3: the results have "Iowa" here, not "Utah"
      cy.txt:2:12: the results have other matches here
      di.txt: no such file or folder

    """

  field = ["Duke", "Yale", "Iowa", "Utah"]
  with_tool(() => {
    write_file("results.txt", four(field, ["Duke", "", ""]))
    write_file("ann.txt", four(field, ["Duke", "", ""]))
    write_file("bo.txt", four(["Duke", "Yale", "Utah", "Iowa"], ["Duke", "Iowa", "Duke"]))
    write_file("cy.txt", "Duke --+\n       +-- Duke\nYale --+\n")
    expect run_command("score results.txt ann.txt bo.txt cy.txt di.txt")
      == CommandResult { exit_code: 1, stdout }
  })
}

test "an entry can't swap two entrants whose names differ only in an accent" with scenarios {
  stdout = """
    1 of 3 matches played

    Rank  Name  Points  Remaining  Best
       1  ann        1          3     4
       2  bo         0          1     1

    Queries
      bo.txt:3:23: "Péna" could be Peña or Pena

    Not scored
      cy.txt:2:3: the results have "Peña" here, not "Pena"

    """

  field = ["Peña", "Pena", "Iowa", "Utah"]
  with_tool(() => {
    write_file("results.txt", four(field, ["Peña", "", ""]))
    write_file("ann.txt", four(field, ["Peña", "Iowa", "Pena"]))
    write_file("bo.txt", four(field, ["Péna", "Utah", "Pena"]))
    write_file("cy.txt", four(["Pena", "Peña", "Iowa", "Utah"], ["Pena", "Iowa", "Pena"]))
    expect run_command("score results.txt ann.txt bo.txt cy.txt")
      == CommandResult { exit_code: 1, stdout }
  })
}

test "a deleted row that show takes for a bye is caught by score" with scenarios {
  with_contest(() => {
    write_file("bo.txt", four(west, ["Mia", "D", "M"]).lines()[..7].join("\n"))
    expect run_command("show bo.txt").stdout.contains("Miami v Duke")

    scored = run_command("score results.txt bo.txt")
    expect scored.exit_code == 1
    expect scored.stdout.ends_with(
      "Not scored\n  bo.txt:5:43: the results have other matches here\n"
    )
  })
}

test "a file that's given twice is ranked once, and a copy of it is another entry" with scenarios {
  stdout = """
    1 of 1 match played

    Rank  Name  Points  Remaining  Best
       1  ann        1          0     1
       1  cy         1          0     1
       3  bo         0          0     0

    Queries
      bo.txt:2:13: "D" could be Duke or Dayton

    """

  with_tool(() => {
    for name in ["results", "ann", "cy"] {
      write_file("{name}.txt", "Duke ---+\n        +-- Duke --\nDayton -+\n")
    }

    write_file("bo.txt", "Duke ---+\n        +-- D --\nDayton -+\n")
    expect run_command("score results.txt ann.txt bo.txt ./ann.txt cy.txt bo.txt")
      == CommandResult { stdout }
  })
}

test "giving a file again changes nothing, wherever it comes and however it's spelled"
    with scenarios {
  // There are two people called ann, an entry that's refused, one that's missing, and the results.
  files = ["ann.txt", "bo.txt", "x/ann.txt", "cy.txt", "bad.txt", "missing.txt", "results.txt"]
  (at, folder) = (each(0..files.size), each("", "./", "x/../", "/here/", "/here//"))

  // The tool may not look at the working folder, so it can't tell where a missing file would be.
  if files[at] == "missing.txt" and folder.starts_with("/") { return }

  with_contest(() => {
    write_file("x/ann.txt", four(west, ["Mia", "D", "M"]))
    write_file("bad.txt", "Ann --+")
    once = run_command("score results.txt {files.join(" ")}")
    for before in at + 1..=files.size {
      repeated = files[..before] + ["{folder}{files[at]}"] + files[before..]
      expect run_command("score results.txt {repeated.join(" ")}") == once
    }
  })
}

test "two people whose files have one name are shown by their paths" with scenarios {
  stdout = """
    2 of 3 matches played

    Rank  Name           Points  Remaining  Best
       1  bo                  4          3     7
       2  tech/ann.txt        2          3     5
       2  sales/ann.txt       2          0     2

    """

  field = ["Duke", "Yale", "Iowa", "Utah"]
  entries = "sales/ann.txt tech/ann.txt tech/bo.txt tech/../results.txt sales/../tech/bo.txt"
  with_tool(() => {
    write_file("results.txt", four(field, ["Duke", "Utah", ""]))
    write_file("sales/ann.txt", four(field, ["Duke", "Iowa", "Iowa"]))
    write_file("tech/ann.txt", four(field, ["Yale", "Utah", "Utah"]))
    write_file("tech/bo.txt", four(field, ["Duke", "Utah", "Duke"]))
    expect run_command("score results.txt {entries} --points 2,3") == CommandResult { stdout }
  })
}

test "the results are skipped among the entries, but their name still counts as taken"
    with scenarios {
  with_contest(() => {
    write_file("x/results.txt", four(west, ["Mia", "D", "M"]))
    expect run_command("score results.txt x/results.txt").stdout
      .ends_with("Best\n   1  results       1          3     4\n")
    expect run_command("score results.txt results.txt x/results.txt").stdout
      .ends_with("Best\n   1  x/results.txt       1          3     4\n")
  })
}

test "missing files with one name, in two folders, are two entries" with scenarios {
  with_contest(() => {
    expect run_command("score results.txt di.txt x/di.txt").stdout
      .ends_with("  di.txt: no such file or folder\n  x/di.txt: no such file or folder\n")
  })
}
