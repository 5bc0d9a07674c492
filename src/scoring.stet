// Scores one person's picks against the results.
import ./picks { Pick }
import ./results { Results }

pub data Score {
  points: Int = 0,     // Already won.
  remaining: Int = 0,  // The most that can still be added.
}

// `picks` and `stakes` have an item for each slot of the results' bracket.
pub fn score(results: Results, picks: [Pick], stakes: [Size]) -> Score {
  require picks.size == results.winners.size and stakes.size == picks.size

  claim result.points
    == range_list(0, picks.size).sum(at => won(results, at, picks[at], stakes[at]))
  claim result.remaining
    == range_list(0, picks.size).sum(at => open(results, at, picks[at], stakes[at]))

  // Nothing is promised to someone whose picks have all lost, and nothing is counted twice.
  claim if picks.all(pick => pick is not :clear(entrant) or results.has_lost(entrant)) {
    result.remaining == 0
  }

  claim result.points + result.remaining <= stakes.sum()

  var total = Score {}
  for at, pick in picks {
    :clear(entrant) = pick else continue
    if results.winners[at] is some(winner) {
      if winner == entrant { total.points += stakes[at] }
    } else if results.is_still_in(entrant) {
      total.remaining += stakes[at]
    }
  }

  total
}

// A match's points are won by a clear pick of its winner.
pub spec fn won(results: Results, at: Int, pick: Pick, stake: Int) -> Int {
  if pick is :clear(entrant) and results.winners[at] == entrant { stake } else { 0 }
}

// They're still open if the match is to come, and a clear pick hasn't lost.
pub spec fn open(results: Results, at: Int, pick: Pick, stake: Int) -> Int {
  is_to_come = results.winners[at] is none
  if is_to_come and pick is :clear(entrant) and not results.has_lost(entrant) { stake } else { 0 }
}
