// Words everything that the command prints, but for its usage.
import io
import printf
import unicode
import ./bracket { Bracket, Position }
import ./contest { WrongDraw }
import ./nicknames { BadLine }
import ./picks { Pick, resolve }
import ./results { Doubtful, Results }
import ./scoring { Score }
import ./stakes { StakesError }
import ./standings { Standing }
import ./unknown { Unknown }
import ./unreadable { Unreadable }

// Returns a message in the form that editors can jump to, with the file's text made safe to print.
fn located(file: Str, position: Position?, message: Str) -> Text {
  place = if position is some(at) { "{file}:{at.row}:{at.column}" } else { "{file}" }
  printf.replace_control_chars("{place}: {message}")
}

pub fn leaderboard(
  results: Results,
  ranked: [Standing],
  queried: [Text],
  left_out: [Text],
) -> Text {
  var rows: List<List<Text>> = [["Rank", "Name", "Points", "Remaining", "Best"]]
  for standing in ranked {
    Score { points, remaining } = standing.scored.score
    rows.push([
      "{standing.rank}",
      standing.scored.person,
      "{points}",
      "{remaining}",
      "{points + remaining}",
    ])
  }

  standings_table = unicode.format_table(rows, [:right, :left, :right, :right, :right])
  "{progress(results)}\n\n{standings_table}"
    + section("Queries", queried)
    + section("Not scored", left_out)
}

fn progress(results: Results) -> Text {
  match_count = results.bracket.match_count()
  to_come = results.winners.count(winner => winner is none)
  "{(match_count - to_come).with_commas()} of {match_count.with_noun("match", "matches")} played"
}

pub fn unknown_names(draw: Bracket, ranked: [Unknown], left_out: [Text]) -> Text {
  var rows: List<List<Text>> = [["Name", "Entries", "Could be"]]
  for row in ranked {
    rows.push([row.name, "{row.entry_count}", either(draw, row.could_be.keys().sorted())])
  }

  listing = if ranked.is_empty() {
    "No unknown names\n"
  } else {
    unicode.format_table(rows, [:left, :right])
  }

  listing + section("Not scored", left_out)
}

// Lists the matches round by round, so that someone can see how their drawing was read.
pub fn matches(file: Str, bracket: Bracket) -> Text {
  picks = resolve(bracket)
  rounds = bracket.rounds()
  var rows: List<List<Text>> = [["Round", "Match", "Winner"]]
  for at in List.filled_by(rounds.size, at => at).sorted_by(at => rounds[at]) {
    feeders = bracket.slots[at].feeders else continue
    first = describe(bracket, picks[feeders.first])
    second = describe(bracket, picks[feeders.second])
    rows.push(["{rounds[at]}", "{first} v {second}", describe(bracket, picks[at])])
  }

  unicode.format_table(rows, [:right]) + section("Queries", queries(file, bracket, picks))
}

fn describe(bracket: Bracket, pick: Pick) -> Text {
  match pick {
    :clear(entrant) => bracket.name(entrant)
    :ambiguous(_) | :unknown => "(queried)"
    :blank => "(blank)"
  }
}

fn section(title: Str, lines: [Text]) -> Text {
  if lines.is_empty() { "" } else { "\n{title}\n" + lines.map(line => "  {line}\n").join("") }
}

// Returns a line for each name that doesn't pick one entrant.
pub fn queries(file: Str, bracket: Bracket, picks: [Pick]) -> List<Text> {
  require picks.size == bracket.slots.size

  claim result.size == range_list(0, picks.size).count(at => is_queried(bracket, picks, at))

  var lines = List<Text>()
  for at, slot in bracket.slots {
    message = query(bracket, picks, at) else continue
    lines.push(located(file, slot.label.position, message))
  }

  lines
}

spec fn is_queried(bracket: Bracket, picks: [Pick], at: Int) -> Bool {
  bracket.slots[at].feeders is not none and picks[at] is :ambiguous(_) | :unknown
}

fn query(bracket: Bracket, picks: [Pick], at: Size) -> Text? {
  claim (result is not none) == is_queried(bracket, picks, at)

  feeders = try bracket.slots[at].feeders
  written = "\"{bracket.slots[at].label.text}\""
  match picks[at] {
    :clear(_) | :blank => none
    :ambiguous(entrants) => "{written} could be {either(bracket, entrants)}"
    :unknown => {
      entrants = picks[feeders.first].entrants() + picks[feeders.second].entrants()
      if entrants.is_empty() { return "{written} has nobody on the two lines that feed it" }
      "{written} doesn't fit {either(bracket, entrants)}"
    }
  }
}

fn either(bracket: Bracket, entrants: [Size]) -> Text {
  entrants.map(entrant => bracket.name(entrant)).join(" or ")
}

// Points out an entry's blank lines, since a pick that was typed off its line looks like one.
pub fn blanks(file: Str, bracket: Bracket, picks: [Pick]) -> List<Text> {
  first = picks.find(:blank) else return []
  others = picks.count(pick => pick == :blank) - 1
  more = if others == 0 { "" } else { ", or on {others.with_noun("other line", "other lines")}" }
  [located(file, bracket.slots[first].label.position, "no pick here{more}")]
}

pub fn bad_file(error: io.Error) -> Text { printf.replace_control_chars("{error.unquoted()}") }

pub fn lost_output(error: io.Error) -> Text { "the output is incomplete: {error}" }

pub fn bad_drawing(file: Str, unreadable: Unreadable) -> Text {
  located(file, unreadable.position, unreadable.problem.message)
}

pub fn doubtful_results(file: Str, bracket: Bracket, doubtful: Doubtful) -> List<Text> {
  picks = resolve(bracket)
  doubtful.slots.map(at => {
    label = bracket.slots[at].label
    message = query(bracket, picks, at) else "\"{label.text}\" wins before the opponent is known"
    located(file, label.position, message)
  })
}

pub fn wrong_draw(file: Str, difference: WrongDraw) -> Text {
  match difference {
    :other_entrant(found, expected) =>
      located(file, found.position, "the results have \"{expected}\" here, not \"{found.text}\"")
    :other_matches(found) => located(file, found.position, "the results have other matches here")
  }
}

pub fn bad_nicknames(file: Str, draw: Bracket, line: BadLine) -> Text {
  message: Text = match line.problem {
    :no_equals => "this line has no =. Write it as in Connecticut = UConn, Huskies"
    :no_name => "there's no name before the ="
    :no_nickname => "there's no nickname after the ="
    :several_entrants(name, entrants) => "\"{name}\" could be {either(draw, entrants)}"
    :full_name(nickname, entrant) =>
      "\"{nickname}\" can't be a nickname, since {draw.name(entrant)} is another entrant"
  }

  located("{file}:{line.row}", none, message)
}

pub fn bad_stakes(problem: StakesError) -> Text {
  match problem {
    :malformed_points => "--points needs a whole number for each round, as in 1,2,3,5"
    :wrong_count(rounds) =>
      "--points needs {rounds.with_noun("number", "numbers")}, one for each round"
    :too_large => "the points are too large to add up. Choose smaller ones with --points"
    :malformed_bonus => "--upset-bonus needs a whole number, 0 or more"
    :bonus_too_large => "--upset-bonus is too large to add up"
    :no_seeds => "--upset-bonus needs seeds, as in 12 Yale, and no name in the results has one"
  }
}

pub fn no_seed(draw: Bracket, entrants: [Size]) -> Text {
  "no seed for {printable(entrants.map(entrant => draw.name(entrant)).join(", "))}"
}

// Makes names safe to print, and spells them as the tables do. Those leave out the invisible marks
// that are common in Hebrew and Arabic, and end no line with a blank.
fn printable(names: Str) -> Text {
  unmarked = names.replace("\u{200e}", "").replace("\u{200f}", "").replace("\u{61c}", "")
  printf.replace_control_chars(unmarked).trim_end()
}
