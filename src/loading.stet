// Reads the results, the entries and the nicknames from their files.
import cli
import io
import ./bracket { Bracket }
import ./contest { Contest, Marked }
import ./drawing
import ./identity
import ./nicknames
import ./report
import ./results { Results }
import ./standings

// Why a file can't be used.
pub data Refusal { messages: List<Text> }

// The nicknames depend on who is in the draw, so a drawing is read without them first.
pub fn load_drawing(file: cli.File, nicknames_file: cli.File?) -> Bracket {
  text = read_file(file)
  draw = parse_drawing(file, text, [])
  list = nicknames_file else return draw
  by_slot = nicknames.parse(read_file(list), draw) catch nicknames.BadLine(line) {
    fail Refusal { messages: [report.bad_nicknames(list.text(), draw, line)] }
  }

  parse_drawing(file, text, by_slot)
}

fn read_file(file: cli.File) -> Text {
  io.read_text(file.path()) catch e { fail Refusal { messages: [report.bad_file(e)] } }
}

fn parse_drawing(file: cli.File, text: Str, nicknames_by_slot: [List<Text>]) -> Bracket {
  drawing.parse(text, nicknames_by_slot) catch e {
    fail Refusal { messages: [report.bad_drawing(file.text(), e)] }
  }
}

pub fn load_results(file: cli.File, nicknames_file: cli.File?) -> Results {
  bracket = load_drawing(file, nicknames_file)
  Results(bracket) catch doubtful {
    fail Refusal { messages: report.doubtful_results(file.text(), bracket, doubtful) }
  }
}

pub data Submission { file: Str, person: Str, bracket: Bracket, marked: Marked }

// One person's bad file doesn't hold up everyone else's. Returns why any were left out.
pub fn mark_entries(
  contest: Contest,
  results: cli.File,
  nicknames_file: cli.File?,
  given: [cli.File],
  accept: fn(Submission),
) -> List<Text> {
  // A pattern such as *.txt takes in the results and the nicknames too.
  var skipped = Set.of([identity.of(results)])
  if nicknames_file is some(list) { skipped.add(identity.of(list)) }

  files = identity.without_repeats(given)
  people = standings.people(files.map(file => file.text()))
  var left_out = List<Text>()
  for at, file in files {
    if skipped.has(identity.of(file)) { continue }

    (bracket, marked) = mark(contest, file) catch refusal {
      left_out += refusal.messages
      continue
    }

    accept(Submission { file: file.text(), person: people[at], bracket, marked })
  }

  left_out
}

fn mark(contest: Contest, file: cli.File) -> (Bracket, Marked) {
  by_slot = contest.results.bracket.slots.map(slot => slot.nicknames)
  bracket = parse_drawing(file, read_file(file), by_slot)
  marked = contest.mark(bracket) catch e {
    fail Refusal { messages: [report.wrong_draw(file.text(), e)] }
  }

  (bracket, marked)
}
