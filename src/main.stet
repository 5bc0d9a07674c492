// The command line, the three commands and the exit codes.
import cli
import io
import ./contest { Contest }
import ./loading { Refusal, Submission }
import ./report
import ./results { Results }
import ./stakes { Bonus, StakesError }
import ./standings { PersonScore }
import ./unknown { Tally }

// Scores knockout brackets that were filled in as text drawings.
type Command =
  | score(results: cli.File, entries: Entries, ScoreOptions)  // print the standings
  | show(file: cli.File, NameOptions)  // list the matches and picks in one drawing
  | unknown(results: cli.File, entries: Entries, NameOptions)  // list the names that fit nobody

type Entries = List<cli.File> where it.size > 0

data ScoreOptions {
  points: Text?,  // what a match is worth in each round, as in 1,2,3,5 (default: 1, then doubling)
  upset_bonus: Text?,  // extra points for calling an upset, with both entrants right
  nicknames: cli.File?,  // other names for the entrants, in lines such as Alabama = Bama, Tide
}

data NameOptions {
  nicknames: cli.File?,  // other names for the entrants, in lines such as Alabama = Bama, Tide
}

Command is cli.Cli

ScoreOptions is cli.Cli {
  points as "--points LIST", upset_bonus as "--upset-bonus N", nicknames as "--nicknames FILE"
}

NameOptions is cli.Cli { nicknames as "--nicknames FILE" }

table Exit       | code: u8 {
  done           | 0
  entry_left_out | 1
  bad_input      | 2
  output_lost    | 3
}

fn exit_for(left_out: [Text]) -> Exit {
  if left_out.is_empty() { :done } else { :entry_left_out }
}

fn score(results: cli.File, given: [cli.File], options: ScoreOptions) -> Exit {
  claim before print(_, _) { options.upset_bonus is none or warn_of_unseeded called }

  points: List<Size>? = if options.points is some(list) { stakes.parse_points(list) } else { none }
  bonus: Bonus? = if options.upset_bonus is some(text) { stakes.parse_bonus(text) } else { none }
  contest = Contest(loading.load_results(results, options.nicknames), points, bonus)
  var scores = List<PersonScore>(), queries = List<Text>()
  left_out = loading.mark_entries(contest, results, options.nicknames, given, submission => {
    Submission { file, person, bracket, marked } = submission
    scores.push(PersonScore { person, score: marked.score })
    queries += report.queries(file, bracket, marked.picks)
    queries += report.blanks(file, bracket, marked.picks)
  })

  if bonus is not none { warn_of_unseeded(contest.results) }

  output = report.leaderboard(contest.results, standings.rank(scores), queries, left_out)
  print(output, exit_for(left_out))
}

// A seed that wasn't recognized makes an underdog of the favorite.
fn warn_of_unseeded(official: Results) {
  claim (io.print_error called) == any at in 0..official.seeds.size { official.is_unseeded(at) }

  entrants = official.unseeded()
  if not entrants.is_empty() {
    io.print_error("bracket: {report.no_seed(official.bracket, entrants)}")
  }
}

fn show(file: cli.File, options: NameOptions) -> Exit {
  print(report.matches(file.text(), loading.load_drawing(file, options.nicknames)), :done)
}

fn list_unknown(results: cli.File, given: [cli.File], options: NameOptions) -> Exit {
  // No points are at stake, so a bracket can't have too many rounds for them.
  official = loading.load_results(results, options.nicknames)
  no_points = List<Size>.filled(official.bracket.rounds().max() else 0, 0)
  contest = Contest(official, no_points, none)
  var tally = Tally(contest.results.bracket)
  left_out = loading.mark_entries(contest, results, options.nicknames, given, submission => {
    tally.add(submission.bracket, submission.marked.picks)
  })

  print(report.unknown_names(contest.results.bracket, tally.ranked(), left_out), exit_for(left_out))
}

fn run(command: Command) -> Exit {
  match command {
    :score(results, entries, options) => score(results, entries, options)
    :unknown(results, entries, options) => list_unknown(results, entries, options)
    :show(file, options) => show(file, options)
  }
}

fn print(output: Str, exit: Exit) -> Exit {
  io.with_stdout(add => add(output)) catch e {
    io.print_error("bracket: {report.lost_output(e)}")
    return :output_lost
  }

  exit
}

pub fn main() -> u8 {
  command = cli.read<Command>("bracket") catch e { return cli.report(e) }
  exit = run(command) catch e {
    messages: List<Text> = match e {
      Refusal(refusal) => refusal.messages
      StakesError(problem) => [report.bad_stakes(problem)]
    }

    for message in messages { io.print_error("bracket: {message}") }
    Exit.bad_input
  }

  exit.code
}
