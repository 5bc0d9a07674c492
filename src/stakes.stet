// What each match is worth.
import ./bracket { Bracket }

pub type StakesError = wrong_count(rounds: Int) | too_large

// Returns the points for each slot, which are 0 for an entrant. With no `by_round`, they start at 1
// and double in each round. Their total fits in an Int, and so every score does.
pub fn for_slots(bracket: Bracket, by_round: [Size]?) -> List<Size> {
  claim if succeeds { result.size == bracket.slots.size }

  rounds = bracket.rounds()
  round_count = rounds.max() else 0
  if by_round is some(given) and given.size != round_count {
    fail StakesError.wrong_count(round_count)
  }

  var stakes = List<Size>(), total = 0
  for round in rounds {
    stake = for_round(round, by_round) else fail StakesError.too_large
    total = total.checked_add(stake) else fail StakesError.too_large
    stakes.push(stake)
  }

  stakes
}

fn for_round(round: Int, by_round: [Size]?) -> Size? {
  if round == 0 { return 0 }
  if by_round is some(given) { return given[round - 1] }
  Size.of(try 2.checked_pow(round - 1))
}
