// What has happened in the tournament so far.
import ./bracket { Bracket, Feeders, Slot }
import ./picks { Pick }

pub type Results {
  pub readonly bracket: Bracket,
  pub readonly winners: List<Size?>,  // The entrant in each slot, or none for a match to come.
  is_out: List<Bool>,                 // This is kept for speed, since every entry asks for it.
}
  claim @winners.size == @bracket.slots.size and @is_out.size == @winners.size
  claim every entrant in 0..@is_out.size {
    @is_out[entrant]
      == any at in 0..@winners.size { lost_at(@bracket.slots[at], @winners, at, entrant) }
  }

// The entrant played in this slot's match, and somebody else won it.
spec fn lost_at(slot: Slot, winners: [Size?], at: Size, entrant: Int) -> Bool {
  feeders = slot.feeders else return false
  played = holds(winners, feeders.first, entrant) or holds(winners, feeders.second, entrant)
  played and winners[at] is some(winner) and winner != entrant
}

spec fn holds(winners: [Size?], at: Size, entrant: Int) -> Bool {
  at < winners.size and winners[at] is some(held) and held == entrant
}

pub spec fn Results.has_lost(self, entrant: Int) -> Bool {
  any at in 0..@winners.size { lost_at(@bracket.slots[at], @winners, at, entrant) }
}

// The slots whose results can't be relied on: each is unclear, or follows a match with no result.
pub data Doubtful { slots: List<Size> }

// Fails unless every match is either blank, or was clearly won by one of two known entrants.
// Otherwise nobody could tell who has lost.
pub fn Results.new(take bracket: Bracket) -> Results {
  readings = picks.resolve(bracket)
  var doubtful = List<Size>()
  for at, slot in bracket.slots {
    if slot.feeders is some(feeders) and not is_reliable(readings, at, feeders) {
      doubtful.push(at)
    }
  }

  if not doubtful.is_empty() { fail Doubtful { slots: doubtful } }

  winners = readings.map(pick => if pick is :clear(entrant) { some(entrant) } else { none })
  is_out = find_losers(bracket, winners)
  Results { bracket, winners, is_out }
}

fn is_reliable(readings: [Pick], at: Size, feeders: Feeders) -> Bool {
  match readings[at] {
    :blank => true
    :clear(_) => readings[feeders.first] != :blank and readings[feeders.second] != :blank
    :ambiguous(_) | :unknown => false
  }
}

fn find_losers(bracket: Bracket, winners: [Size?]) -> List<Bool> {
  require winners.size == bracket.slots.size

  claim result.size == winners.size
  claim every entrant in 0..result.size {
    result[entrant]
      == any at in 0..winners.size { lost_at(bracket.slots[at], winners, at, entrant) }
  }

  var is_out = List.filled(winners.size, false)
  for at, slot in bracket.slots {
    feeders = slot.feeders else continue
    winner = winners[at] else continue
    if winners[feeders.first] is some(first) and first != winner { is_out[first] = true }
    if winners[feeders.second] is some(second) and second != winner { is_out[second] = true }
  }

  is_out
}

pub fn Results.is_still_in(self, entrant: Size) -> Bool {
  require entrant < @winners.size

  claim result == not @has_lost(entrant)

  not @is_out[entrant]
}
