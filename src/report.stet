// Words everything that the command prints about a bracket.
import printf
import unicode
import ./bracket { Bracket, Position }
import ./picks { Pick }

// Returns a message in the form that editors can jump to, with the file's text made safe to print.
pub fn located(file: Str, position: Position?, message: Str) -> Text {
  place = if position is some(at) { "{file}:{at.row}:{at.column}" } else { "{file}" }
  printf.replace_control_chars("{place}: {message}")
}

// Lists the matches round by round, so that someone can see how their drawing was read.
pub fn matches(file: Str, bracket: Bracket) -> Text {
  readings = picks.resolve(bracket)
  rounds = bracket.rounds()
  var rows: List<List<Text>> = [["Round", "Match", "Winner"]]
  for at in List.filled_by(rounds.size, at => at).sorted_by(at => rounds[at]) {
    feeders = bracket.slots[at].feeders else continue
    first = describe(bracket, readings[feeders.first])
    second = describe(bracket, readings[feeders.second])
    rows.push(["{rounds[at]}", "{first} v {second}", describe(bracket, readings[at])])
  }

  unicode.format_table(rows, [:right]) + section("Queries", queries(file, bracket, readings))
}

fn describe(bracket: Bracket, pick: Pick) -> Text {
  match pick {
    :clear(entrant) => bracket.name(entrant)
    :ambiguous(_) | :unknown => "(queried)"
    :blank => "(blank)"
  }
}

fn section(title: Str, lines: [Text]) -> Text {
  if lines.is_empty() { "" } else { "\n{title}\n" + lines.map(line => "  {line}\n").join("") }
}

// Returns a line for each name that doesn't pick one entrant.
pub fn queries(file: Str, bracket: Bracket, readings: [Pick]) -> List<Text> {
  var lines = List<Text>()
  for at, slot in bracket.slots {
    message = query(bracket, readings, at) else continue
    lines.push(located(file, slot.label.position, message))
  }

  lines
}

fn query(bracket: Bracket, readings: [Pick], at: Size) -> Text? {
  feeders = try bracket.slots[at].feeders
  written = "\"{bracket.slots[at].label.text}\""
  match readings[at] {
    :clear(_) | :blank => none
    :ambiguous(entrants) => "{written} could be {either(bracket, entrants)}"
    :unknown => {
      entrants = readings[feeders.first].entrants() + readings[feeders.second].entrants()
      if entrants.is_empty() { return "{written} has nobody on the two lines that feed it" }
      "{written} doesn't fit {either(bracket, entrants)}"
    }
  }
}

fn either(bracket: Bracket, entrants: [Size]) -> Text {
  entrants.map(entrant => bracket.name(entrant)).join(" or ")
}
