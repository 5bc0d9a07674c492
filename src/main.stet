// The command line, the files and the exit codes. No other module uses a port.
import cli
import io
import printf
import ./bracket { Bracket }
import ./drawing
import ./report

// Scores knockout brackets that were filled in as text drawings.
type Command =
  | show(file: cli.File)  // list the matches and picks in one drawing

Command is cli.Cli

table Exit    | code: u8 {
  done        | 0
  bad_input   | 2
  output_lost | 3
}

// Why a file can't be used. Each message names the file.
data Refusal { messages: List<Text> }

fn load(file: cli.File) -> Bracket {
  text = io.read_text(file.path()) catch e {
    fail Refusal { messages: [printf.replace_control_chars("{e.unquoted()}")] }
  }

  drawing.parse(text) catch e {
    fail Refusal { messages: [report.located(file.text(), e.position, e.problem.message)] }
  }
}

fn run(command: Command) -> Exit {
  match command {
    :show(file) => print(report.matches(file.text(), load(file)), :done)
  }
}

fn print(output: Str, exit: Exit) -> Exit {
  io.with_stdout(add => add(output)) catch e {
    io.print_error("bracket: the output is incomplete: {e}")
    return :output_lost
  }

  exit
}

fn main() -> u8 {
  command = cli.read<Command>("bracket") catch e { return cli.report(e) }
  exit = run(command) catch refusal {
    for message in refusal.messages { io.print_error("bracket: {message}") }
    Exit.bad_input
  }

  exit.code
}
