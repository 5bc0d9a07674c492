// Puts people in order.
import unicode
import ./scoring { Score }

pub data Entry { person: Text, score: Score }
pub data Standing { rank: Int, entry: Entry }

// People with equal points share a rank. Among them, whoever can still win more is listed first.
pub fn rank(entries: [Entry]) -> List<Standing> {
  claim is_permutation(result.map(standing => standing.entry), entries)
  claim every standing in result {
    standing.rank == 1 + entries.count(other => other.score.points > standing.entry.score.points)
  }

  // Nobody is listed below someone with fewer points.
  claim every at in 1..result.size {
    result[at - 1].entry.score.points >= result[at].entry.score.points
  }

  by_name = entries.sorted_by(entry => unicode.name_key(entry.person))
  ordered = by_name.sorted_by(entry => (-entry.score.points, -entry.score.remaining))
  ordered.map(entry => {
    Standing { rank: 1 + entries.count(other => other.score.points > entry.score.points), entry }
  })
}

// Names each person after their file, without its folder or extension. Where two files would give
// the same name, their whole paths are used.
pub fn people(paths: [Str]) -> List<Text> {
  var uses = Map<Text, Int>()
  for path in paths { uses.increment(stem(path)) }
  paths.map(path => if uses.get(stem(path)) == 1 { "{stem(path)}" } else { "{path}" })
}

fn stem(path: Str) -> Str {
  file_name = path.cut_last('/').1 else path
  (before, _) = file_name.cut_last('.')
  if before.is_empty() { file_name } else { before }
}

expect people(["a.b/Ann", "J. Bo.txt", ".cy", "x/di.txt", "y/di.txt"])
  == ["Ann", "J. Bo", ".cy", "x/di.txt", "y/di.txt"]

test "equal points share a rank" {
  scores = [("di", 2, 0), ("Cy", 5, 1), ("bo", 5, 1), ("Ed", 5, 4), ("Al", 1, 9)]
  entries = scores.map(((person, points, remaining)) => {
    Entry { person, score: Score { points, remaining } }
  })

  expect rank(entries).map(standing => "{standing.rank} {standing.entry.person}")
    == ["1 Ed", "1 bo", "1 Cy", "4 di", "5 Al"]
}
