// What each match is worth.
import ./bracket { Bracket }
import ./results { Results }

// What a called upset earns, on top of the match's points.
pub type Bonus = Int where it >= 0

pub type StakesError =
  | malformed_points
  | wrong_count(rounds: Int)
  | too_large
  | malformed_bonus
  | bonus_too_large
  | no_seeds

// Reads a list such as "1,2,3,5".
pub fn parse_points(list: Str) -> List<Size> {
  list.split(',').map(item => whole_number(item.trim()) else fail StakesError.malformed_points)
}

fn whole_number(text: Str) -> Size? { Size.of(try text.parse_digits(10)) }

pub fn parse_bonus(text: Str) -> Bonus {
  if text.is_empty() or not text.bytes.all(c => c.is_digit()) { fail StakesError.malformed_bonus }
  text.parse_digits(10) else fail StakesError.bonus_too_large
}

// Returns the points for each slot, which are 0 for an entrant. With no `by_round`, they start at 1
// and double in each round. Their total fits in an Int, and so every score does.
pub fn for_slots(bracket: Bracket, by_round: [Size]?) -> List<Size> {
  claim if succeeds {
    result.size == bracket.slots.size and result.sum() <= Int.max_value()
  }

  claim if succeeds {
    every at, round in bracket.rounds() { result[at] == worth(round, by_round) }
  }

  // Nobody gets points for a line that was filled in for them.
  claim if succeeds {
    every at, slot in bracket.slots {
      if slot.feeders is none { result[at] == 0 }
    }
  }

  rounds = bracket.rounds()
  round_count = rounds.max() else 0
  if by_round is some(given) and given.size != round_count {
    fail StakesError.wrong_count(round_count)
  }

  var stakes = List<Size>(), total = 0
  for round in rounds {
    stake = for_round(round, by_round) else fail StakesError.too_large
    total = total.checked_add(stake) else fail StakesError.too_large
    stakes.push(stake)
  }

  stakes
}

spec fn worth(round: Int, by_round: [Size]?) -> Int {
  if round < 1 { return 0 }
  if by_round is some(given) { given.get(round - 1) else 0 } else { 2.power(round - 1) }
}

fn for_round(round: Int, by_round: [Size]?) -> Size? {
  if round == 0 { return 0 }
  if by_round is some(given) { return given[round - 1] }
  Size.of(try 2.checked_pow(round - 1))
}

// A bonus needs a seed to go by. If every match earned it, the total would still fit in an Int.
pub fn check_bonus(results: Results, stakes: [Size], bonus: Bonus) {
  claim succeeds
    == (results.seeds.any(seed => seed is not none)
      and stakes.sum() + bonus * results.bracket.match_count() <= Int.max_value())

  if results.seeds.all(seed => seed is none) { fail StakesError.no_seeds }

  var total = bonus.checked_mul(results.bracket.match_count()) else fail StakesError.bonus_too_large
  for stake in stakes {
    total = total.checked_add(stake) else fail StakesError.bonus_too_large
  }
}
