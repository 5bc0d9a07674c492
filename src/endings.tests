// Checks whole contests against a model that plays out every ending. It shares no code with the
// scorer or its claims, so it would notice if a claim said the wrong thing.
import ./contest { Contest }
import ./samples { postfix }
import ./stakes { Bonus }

// Whatever the model writes fits one of these names only if the name starts with it.
const field: List<Text> = ["Ann", "Anna", "Bo", "Al", "Bob", "Cy", "Abe", "Annie"]

// Some are shared, and some are also short for another entrant.
table nicknames_of(name: Str) -> List<Text> {
  "Ann"   => ["Nan"]
  "Anna"  => ["Nan", "Hannah"]
  "Bo"    => ["An", "Beau"]
  "Al"    => ["B"]
  "Cy"    => ["Han", "Beau"]
  "Annie" => ["Nan"]
  else    => []
}

// Some are equal, and some are missing.
table seed_of(name: Str) -> Int? {
  "Ann"  => 9
  "Anna" => 2
  "Bo"   => 10
  "Bob"  => 9
  "Cy"   => 1
  "Abe"  => 16
  else   => none
}

fn is_upset(winner: Str, loser: Str) -> Bool {
  (seed_of(winner) else 100) > (seed_of(loser) else 100)
}

type Outcome = to_come | first_won | second_won
type Guess = first | second | initial | cut_short | outsider(u8) | left_blank | nickname(u8, u8)

// A match between two lines that are next to each other.
data Game { place: u8, outcome: Outcome, guess: Guess }
type Games = List<Game> where 1 <= it.size <= 7

data Ending { winner: Text, points: Int, bonuses: Int = 0 }

// A line, and all that leads to it. Its points are as if it were the champion's.
data Line {
  results: Text,
  entry: Text,
  rounds: Int = 0,
  winner: Text?,
  picked: List<Text>,
  points: Int = 0,
  bonuses: Int = 0,
  query_count: Int = 0,
  endings: List<Ending>,
}

fn entrant(name: Str) -> Line {
  listed = (["{name}"] + nicknames_of(name)).join("=")
  Line {
    results: if seed_of(name) is some(seed) { "{seed} {listed}" } else { listed },
    entry: listed,
    winner: name,
    picked: [name],
    endings: [Ending { winner: name, points: 0 }],
  }
}

fn written(guess: Guess, choices: [Text]) -> Text {
  (first, last) = (choices.first() else "Zed", choices.last() else "Zed")
  match guess {
    :first => first
    :second => last
    :initial => first[..1]
    :cut_short => last[..last.size - 1]
    :outsider(n) => field[Int(n) % field.size]
    :left_blank => ""
    :nickname(owner, n) => {
      // It's as often one that belongs to a choice as it's anyone's.
      owners = if owner % 2 == 0 { choices } else { field[..] }
      nicknames = owners.flat_map(name => nicknames_of(name))
      if nicknames.is_empty() { "Zed" } else { nicknames[Int(n) % nicknames.size] }
    }
  }
}

fn meant(text: Str, choices: [Text]) -> List<Text> {
  if choices.has(text) { return [text] }
  if text.is_empty() { return [] }
  choices.filter(name => name.starts_with(text) or nicknames_of(name).has(text))
}

// The number of bonuses that these picks earn, if `winner` wins the match between x and y.
fn bonuses_for(picked: [Text], a: Line, b: Line, winner: Str, x: Str, y: Str) -> Int {
  loser = if winner == x { y } else { x }
  is_foreseen =
    picked == [winner] and [a.picked, b.picked].has([winner]) and [a.picked, b.picked].has([loser])
  if is_foreseen and is_upset(winner, loser) { 1 } else { 0 }
}

fn play(game: Game, a: Line, b: Line) -> Line {
  text = written(game.guess, a.picked + b.picked)
  picked = meant(text, a.picked + b.picked)
  winner: Text? = match (game.outcome, a.winner, b.winner) {
    (:first_won, some(name), some(_)) | (:second_won, some(_), some(name)) => name
    else => none
  }

  // The shorter side has had byes, so its matches are in later rounds, and are worth more.
  earlier = max(a.rounds, b.rounds)
  (stake, a_scale, b_scale) = (2.pow(earlier), 2.pow(earlier - a.rounds), 2.pow(earlier - b.rounds))
  var endings = List<Ending>()
  for x in a.endings {
    for y in b.endings {
      for name in [x.winner, y.winner].filter(name => winner is none or winner == name) {
        won = if picked == [name] { stake } else { 0 }
        endings.push(Ending {
          winner: name,
          points: x.points * a_scale + y.points * b_scale + won,
          bonuses: x.bonuses + y.bonuses + bonuses_for(picked, a, b, name, x.winner, y.winner),
        })
      }
    }
  }

  is_right = winner is some(name) and picked == [name]
  earned = match (winner, a.winner, b.winner) {
    (some(name), some(x), some(y)) => bonuses_for(picked, a, b, name, x, y)
    else => 0
  }

  is_queried = not text.is_empty() and picked.size != 1
  Line {
    results: "{a.results}, {b.results}, >{winner else ""}",
    entry: "{a.entry}, {b.entry}, >{text}",
    rounds: earlier + 1,
    winner,
    picked,
    points: a.points * a_scale + b.points * b_scale + if is_right { stake } else { 0 },
    bonuses: a.bonuses + b.bonuses + earned,
    query_count: a.query_count + b.query_count + if is_queried { 1 } else { 0 },
    endings,
  }
}

test "a contest of any shape is scored as if every ending were played out" (games: Games) {
  var lines = field[..games.size + 1].map(name => entrant(name))
  for game in games {
    at = Int(game.place) % (lines.size - 1)
    second = lines.remove(at + 1)
    lines[at] = play(game, lines[at], second)
  }

  model = lines[0]
  options: List<Bonus?> = [none, 0, 1, 1000]
  for option in options {
    bonus = option else 0
    marked = Contest(Results(postfix(model.results)), none, option).mark(postfix(model.entry))
    expect marked.score.points == model.points + bonus * model.bonuses
    expect model.endings.map(ending => ending.points + bonus * ending.bonuses).max()
      == marked.score.points + marked.score.remaining
    expect marked.picks.count(pick => pick is :ambiguous(_) | :unknown) == model.query_count
  }
}
