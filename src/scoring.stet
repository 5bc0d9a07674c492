// Scores one person's picks against the results.
import ./picks { Pick }
import ./results { Results }
import ./stakes { Bonus }
import ./upsets

pub data Score {
  points: Int = 0,     // Already won.
  remaining: Int = 0,  // The most that can still be added.
}

// `picks` and `stakes` have an item for each slot of the results' bracket.
pub fn score(results: Results, picks: [Pick], stakes: [Size], bonus: Bonus = 0) -> Score {
  require picks.size == results.winners.size and stakes.size == picks.size

  spec lines = range_list(0, picks.size)
  claim result.points
    == lines.sum(at => won(results, at, picks[at], stakes[at]))
      + lines.sum(at => bonus_won(results, at, picks, bonus))
  claim result.remaining
    == lines.sum(at => open(results, at, picks[at], stakes[at]))
      + lines.sum(at => bonus_open(results, at, picks, bonus))

  // Nothing is promised to someone whose picks have all lost, and nothing is counted twice.
  claim if picks.all(pick => pick is not :clear(entrant) or results.has_lost(entrant)) {
    result.remaining == 0
  }

  claim result.points + result.remaining <= stakes.sum() + bonus * results.bracket.match_count()

  var total = Score {}
  for at, pick in picks {
    :clear(entrant) = pick else continue
    called = upsets.favorite_called_against(results, picks, at)
    if results.winners[at] is some(winner) {
      if winner != entrant { continue }

      total.points += stakes[at]
      if called is some(favorite) and results.has_reached(favorite, at) { total.points += bonus }
    } else if results.is_still_in(entrant) {
      total.remaining += stakes[at]

      // If the favorite is out, the two can't meet, and all that remains has to be winnable.
      if called is some(favorite) and results.is_still_in(favorite) { total.remaining += bonus }
    }
  }

  total
}

// A match's points are won by a clear pick of its winner.
pub spec fn won(results: Results, at: Int, pick: Pick, stake: Int) -> Int {
  if pick is :clear(entrant) and results.winners[at] == entrant { stake } else { 0 }
}

// They're still open if the match is to come, and a clear pick hasn't lost.
pub spec fn open(results: Results, at: Int, pick: Pick, stake: Int) -> Int {
  is_to_come = results.winners[at] is none
  if is_to_come and pick is :clear(entrant) and not results.has_lost(entrant) { stake } else { 0 }
}

// A bonus is won if the two in a called upset met in that match, and the underdog won it.
pub spec fn bonus_won(results: Results, at: Int, picks: [Pick], bonus: Int) -> Int {
  feeders = results.bracket.slots[at].feeders else return 0
  (some(winner), some(first), some(second)) = (
    results.winners[at],
    results.winners[feeders.first],
    results.winners[feeders.second],
  ) else return 0
  is_called =
    upsets.calls_upset(results, picks, at, first) or upsets.calls_upset(results, picks, at, second)
  if picks[at] == :clear(winner) and is_called { bonus } else { 0 }
}

// It's still open if the match is to come, and neither of the two has lost.
pub spec fn bonus_open(results: Results, at: Int, picks: [Pick], bonus: Int) -> Int {
  is_called = any favorite: Size {
    upsets.calls_upset(results, picks, at, favorite) and not results.has_lost(favorite)
  }

  if is_called { open(results, at, picks[at], bonus) } else { 0 }
}
