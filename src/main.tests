// These tests run the real main on a simulated machine.
import server/scenarios { CommandResult, run_command, start_command, write_file }

fn with_tool(scene: fn()) { scenarios.run(main, autostart: false, scene) }

// Draws a bracket of four, with these names on the lines of the semifinals and the final.
fn drawn(top: Str, bottom: Str, champion: Str) -> Text {
  """
    Miami --+
            +-{top.pad_end(8, '-')}+
    Maine --+         |
                      +-{champion.pad_end(8, '-')}
    Duke ---+         |
            +-{bottom.pad_end(8, '-')}+
    Iowa ---+
    """
}

fn refused(message: Str) -> CommandResult {
  CommandResult { exit_code: 2, stderr: "bracket: {message}\n" }
}

test "show lists the matches and the queries" with scenarios {
  with_tool(() => {
    write_file("pat.txt", drawn("M", "du", "Iowa"))
    stdout = """
      Round  Match             Winner
          1  Miami v Maine     (queried)
          1  Duke v Iowa       Duke
          2  (queried) v Duke  (queried)

      Queries
        pat.txt:2:11: "M" could be Miami or Maine
        pat.txt:4:21: "Iowa" doesn't fit Miami or Maine or Duke

      """

    expect run_command("show pat.txt") == CommandResult { stdout }

    write_file("pat.txt", drawn("", "", "Iowa"))
    expect run_command("show pat.txt").stdout.contains("\"Iowa\" has nobody on the two lines")
  })
}

test "a file that can't be read is refused" with scenarios {
  with_tool(() => {
    expect run_command("show x") == refused("x: no such file or folder")
    write_file("x", "Ann --+\n      +--\nBo ---+\n      +--")
    expect run_command("show x")
      == refused("x: no match was found, where two lines join and a third leads on")
    write_file("x", drawn("Miami Hurricanes", "", ""))
    expect run_command("show x")
      == refused("x:3:19: this upright doesn't join two lines to one. Is a row out of line?")
  })
}

test "a drawing can't send control codes to the terminal" with scenarios {
  with_tool(() => {
    write_file("x", "A\u{1b}c --+\n     +-- Z\u{1b}c\nBo --+")
    output = run_command("show x").stdout
    expect output.contains("\"Z\u{fffd}c\" doesn't fit A\u{fffd}c") and not output.has('\u{1b}')
  })
}

test "a reader that goes away ends the tool with 141" with scenarios {
  with_tool(() => {
    write_file("x", drawn("", "", ""))
    process = start_command("show x")
    process.close_output()
    expect process.wait_for_exit(1m) == 141
  })
}
