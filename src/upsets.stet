// Finds the upsets that an entry calls.
import ./picks { Pick }
import ./results { Results }

// Returns the favorite, if the pick for this match is an underdog who is picked to beat one.
pub fn favorite_called_against(results: Results, picks: [Pick], at: Size) -> Size? {
  require picks.size == results.winners.size and at < picks.size

  claim every favorite: Size {
    (result == favorite) == calls_upset(results, picks, at, favorite)
  }

  feeders = try results.bracket.slots[at].feeders
  (:clear(winner), :clear(first), :clear(second)) =
    (picks[at], picks[feeders.first], picks[feeders.second]) else return none
  if winner != first and winner != second { return none }

  loser = if winner == first { second } else { first }
  if is_upset(results.seeds[winner], results.seeds[loser]) { loser } else { none }
}

// The underdog is on the match's line, and it and the favorite are on the two lines that feed it.
pub spec fn calls_upset(results: Results, picks: [Pick], at: Int, favorite: Size) -> Bool {
  if not 0 <= at < min(picks.size, results.bracket.slots.size) { return false }
  feeders = results.bracket.slots[at].feeders else return false
  :clear(underdog) = picks[at] else return false
  (first, second) = (picks[feeders.first], picks[feeders.second])
  is_paired = (first == :clear(underdog) and second == :clear(favorite))
    or (first == :clear(favorite) and second == :clear(underdog))
  is_paired and ranks_below(results, underdog, favorite)
}

spec fn ranks_below(results: Results, entrant: Size, other: Size) -> Bool {
  match (results.seeds.get(entrant), results.seeds.get(other)) {
    (some(some(seed)), some(some(other_seed))) => seed > other_seed
    (some(none), some(some(_))) => true
    else => false
  }
}

// An entrant with no seed ranks below every seeded one.
fn is_upset(winner_seed: Int?, loser_seed: Int?) -> Bool {
  loser = loser_seed else return false
  winner = winner_seed else return true
  winner > loser
}
