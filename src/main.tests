// The commands score and show, their refusals and their output. Each main_*.tests file has another
// subject.
import server/scenarios { CommandResult, run_command, start_command, write_file }
import ./commands { four, refused, west, with_contest, with_tool }

test "score prints the standings and the queries" with scenarios {
  stdout = """
    1 of 3 matches played

    Rank  Name  Points  Remaining  Best
       1  ann        1          3     4
       2  cy         0          2     2
       2  bo         0          1     1

    Queries
      cy.txt:3:23: "M" could be Miami or Maine
      cy.txt:7:21: no pick here

    """

  with_contest(() => {
    expect run_command("score results.txt bo.txt cy.txt ann.txt") == CommandResult { stdout }
    expect run_command("score results.txt ann.txt bo.txt cy.txt ./results.txt").stdout == stdout
  })
}

test "--points sets what each round is worth" with scenarios {
  with_contest(() => {
    expect run_command("score results.txt ann.txt --points 10,15").stdout
      .ends_with("ann       10         25    35\n")
    expect run_command("score results.txt ann.txt --points 1")
      == refused("--points needs 2 numbers, one for each round")
    expect run_command(
      "score results.txt ann.txt --points={each("1,x", "1,-2", "1,", "1,99999999999999999999")}"
    ) == refused("--points needs a whole number for each round, as in 1,2,3,5")
  })
}

test "nothing is scored against doubtful results" with scenarios {
  with_contest(() => {
    write_file("results.txt", four(west, ["M", "", ""]))
    expect run_command("score results.txt ann.txt")
      == refused("results.txt:3:23: \"M\" could be Miami or Maine")
    write_file("results.txt", four(west, ["Miami", "", "Miami"]))
    expect run_command("score results.txt ann.txt")
      == refused("results.txt:5:43: \"Miami\" wins before the opponent is known")
  })
}

test "results are refused if the final is won before the other semifinal" with scenarios {
  field = ["Duke", "Yale", "Iowa", "Utah"]
  with_tool(() => {
    write_file("results.txt", four(field, ["Duke", "", "Duke"]))
    write_file("ann.txt", four(field, ["Duke", "Iowa", "Duke"]))
    expect run_command("score results.txt ann.txt")
      == refused("results.txt:5:43: \"Duke\" wins before the opponent is known")
  })
}

test "show lists the matches and the queries" with scenarios {
  with_tool(() => {
    write_file("pat.txt", four(west, ["M", "du", "Iowa"]))
    stdout = """
      Round  Match             Winner
          1  Miami v Maine     (queried)
          1  Duke v Iowa       Duke
          2  (queried) v Duke  (queried)

      Queries
        pat.txt:3:23: "M" could be Miami or Maine
        pat.txt:5:43: "Iowa" doesn't fit Miami or Maine or Duke

      """

    expect run_command("show pat.txt") == CommandResult { stdout }

    write_file("pat.txt", four(west, ["", "", "Iowa"]))
    expect run_command("show pat.txt").stdout.contains("\"Iowa\" has nobody on the two lines")
  })
}

test "a file that can't be read is refused" with scenarios {
  with_tool(() => {
    expect run_command("show x") == refused("x: no such file or folder")
    write_file("x", "Ann --+\n      +--\nBo ---+\n      +--")
    expect run_command("show x")
      == refused("x: no match was found, where two lines join and a third leads on")
    write_file("x", four(west, ["Miami (FL) Hurricanes", "", ""]))
    expect run_command("show x")
      == refused("x:4:40: this upright doesn't join two lines to one. Is a row out of line?")
  })
}

test "a drawing can't send control codes to the terminal" with scenarios {
  with_tool(() => {
    write_file("x", "A\u{1b}c --+\n     +-- Z\u{1b}c\nBo --+")
    output = run_command("show x").stdout
    expect output.contains("\"Z\u{fffd}c\" doesn't fit A\u{fffd}c") and not output.has('\u{1b}')
  })
}

test "a reader that goes away ends the tool with 141" with scenarios {
  with_tool(() => {
    write_file("x", four(west, ["", "", ""]))
    process = start_command("show x")
    process.close_output()
    expect process.wait_for_exit(1m) == 141
  })
}
