// Puts people in order.
import unicode
import ./scoring { Score }

pub data PersonScore { person: Text, score: Score }
pub data Standing { rank: Int, scored: PersonScore }

// People with equal points share a rank. Among them, whoever can still win more is listed first.
pub fn rank(scores: [PersonScore]) -> List<Standing> {
  claim is_permutation(result.map(standing => standing.scored), scores)
  claim every standing in result {
    standing.rank == 1 + scores.count(other => other.score.points > standing.scored.score.points)
  }

  // Nobody is listed below someone with fewer points.
  claim every at in 1..result.size {
    result[at - 1].scored.score.points >= result[at].scored.score.points
  }

  by_name = scores.sorted_by(scored => unicode.name_key(scored.person))
  ordered = by_name.sorted_by(scored => (-scored.score.points, -scored.score.remaining))
  ordered.map(scored => {
    Standing { rank: 1 + scores.count(other => other.score.points > scored.score.points), scored }
  })
}

// Names each person after their file, without its folder or extension. Where two files would give
// the same name, their whole paths are used.
pub fn people(paths: [Str]) -> List<Text> {
  var uses = Map<Text, Int>()
  for path in paths { uses.increment(bare_file_name(path)) }
  paths.map(path => if uses.get(bare_file_name(path)) == 1 {
    "{bare_file_name(path)}"
  } else {
    "{path}"
  })
}

fn bare_file_name(path: Str) -> Str {
  file_name = path.cut_last('/').1 else path
  (before, _) = file_name.cut_last('.')
  if before.is_empty() { file_name } else { before }
}

expect people(["a.b/Ann", "J. Bo.txt", ".cy", "x/di.txt", "y/di.txt"])
  == ["Ann", "J. Bo", ".cy", "x/di.txt", "y/di.txt"]

test "equal points share a rank" {
  rows = [("di", 2, 0), ("Cy", 5, 1), ("bo", 5, 1), ("Ed", 5, 4), ("Al", 1, 9)]
  scores = rows.map(((person, points, remaining)) => {
    PersonScore { person, score: Score { points, remaining } }
  })

  expect rank(scores).map(standing => "{standing.rank} {standing.scored.person}")
    == ["1 Ed", "1 bo", "1 Cy", "4 di", "5 Al"]
}
