import ./picks { resolve }
import ./samples { postfix }
import ./stakes

fn score_of(results: Str, entry: Str, bonus: Bonus = 0) -> Score {
  actual = Results(postfix(results))
  score(actual, resolve(postfix(entry)), stakes.for_slots(actual.bracket, none), bonus)
}

test "a pick that has lost takes its later rounds with it" {
  results = "Ann, Bo, >A, Cy, Di, >, >"
  expect score_of(results, "Ann, Bo, >A, Cy, Di, >C, >A") == Score { points: 1, remaining: 3 }
  expect score_of(results, "Ann, Bo, >B, Cy, Di, >C, >B") == Score { points: 0, remaining: 1 }
}

test "a right winner counts, even against the wrong opponent" {
  expect score_of("Ann, Bo, >A, Cy, Di, >D, >A", "Ann, Bo, >A, Cy, Di, >C, >A").points == 3
}

test "a queried pick earns nothing, now or later" {
  entry = "Ann, Al, >A, Cy, Di, >Bo, >Ann"
  expect score_of("Ann, Al, >, Cy, Di, >, >", entry) == Score { points: 0, remaining: 2 }
  expect score_of("Ann, Al, >Ann, Cy, Di, >D, >A", entry) == Score { points: 2, remaining: 0 }
}

test "a called upset earns the bonus only if those two meet, and the underdog wins" {
  entry = "Ann, Bo, >A, Cy, Di, >C, >C"
  expect score_of("1 Ann, 2 Bo, >A, 3 Cy, 4 Di, >C, >C", entry, 10).points == 14
  expect score_of("1 Ann, 2 Bo, >A, 3 Cy, 4 Di, >C, >A", entry, 10).points == 2

  // These finals are upsets too, but not the one that was called.
  expect score_of("1 Ann, 2 Bo, >B, 3 Cy, 4 Di, >C, >C", entry, 10).points == 3
  expect score_of("1 Ann, 2 Bo, >A, 3 Cy, 4 Di, >D, >D", entry, 10).points == 1
}

test "a bonus remains only while the underdog and the favorite are both in" {
  entry = "Ann, Bo, >A, Cy, Di, >C, >C"
  expect score_of("1 Ann, 2 Bo, >, 3 Cy, 4 Di, >, >", entry, 10).remaining == 14
  expect score_of("1 Ann, 2 Bo, >A, 3 Cy, 4 Di, >C, >", entry, 10).remaining == 12
  expect score_of("1 Ann, 2 Bo, >A, 3 Cy, 4 Di, >D, >", entry, 10).remaining == 0
  expect score_of("1 Ann, 2 Bo, >B, 3 Cy, 4 Di, >C, >", entry, 10).remaining == 2
}

// Five entrants, of whom Eve has a bye. The arguments go on the four matches' lines.
fn five(winners: [Str]) -> Text {
  "2 Ann, 3 Al, >{winners[0]}, 1 Eve, >{winners[1]}, 2 Cy, Di, >{winners[2]}, >{winners[3]}"
}

// Every way in which those matches can go.
fn all_endings() -> List<List<Str>> {
  var endings = List<List<Str>>()
  for opener in ["Ann", "Al"] {
    for top in [opener, "Eve"] {
      for bottom in ["Cy", "Di"] {
        for champion in [top, bottom] { endings.push([opener, top, bottom, champion]) }
      }
    }
  }

  endings
}

test "the remaining score is the most that any ending gives" {
  entry = five([
    each("Ann", "Al", "A", ""),
    each("Ann", "A", "Eve", "Cy"),
    each("Cy", ""),
    each("Ann", "Al", "Eve", "Cy"),
  ])

  bonus: Bonus = each(0, 10)
  endings = all_endings()
  final_points = endings.map(ending => score_of(five(ending), entry, bonus).points)

  // Each set of the matches that can have been played. The last is the whole tournament.
  stages: List<List<Int>> = [[], [0], [2], [0, 1], [0, 2], [0, 1, 2], [0, 1, 2, 3]]
  for played in stages {
    for actual in endings {
      var best = 0
      for index, ending in endings {
        if played.all(at => ending[at] == actual[at]) { best = max(best, final_points[index]) }
      }

      so_far = [0, 1, 2, 3].map(at => if played.has(at) { actual[at] } else { "" })
      now = score_of(five(so_far), entry, bonus)
      expect now.points + now.remaining == best
    }
  }
}
