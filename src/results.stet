// What has happened in the tournament so far.
import ./bracket { Bracket, Feeders, Slot }
import ./names
import ./picks { Pick, decides_between, resolve, two_entrants_meet }

pub type Results {
  pub readonly bracket: Bracket,
  pub readonly winners: List<Size?>,  // The entrant in each slot, or none for a match to come.
  pub readonly seeds: List<Int?>,     // The seed in each entrant's name, and none for a match.
  is_out: List<Bool>,                 // This is kept for speed, since every entry asks for it.
}
  claim @winners.size == @bracket.slots.size and @is_out.size == @winners.size
  claim @seeds.size == @winners.size
  claim every at in 0..@winners.size { is_as_written(@bracket, @winners, at) }
  claim every entrant in 0..@is_out.size {
    @is_out[entrant]
      == any at in 0..@winners.size { lost_at(@bracket.slots[at], @winners, at, entrant) }
  }

// A match is still to come if its line is blank. Otherwise both of its entrants are known, and the
// winner is the one that the name on the line picks.
spec fn is_as_written(bracket: Bracket, winners: [Size?], at: Size) -> Bool {
  feeders = bracket.slots[at].feeders else return winners[at] == at
  written = bracket.slots[at].label.text
  winner = winners[at] else return written.is_empty()
  (some(a), some(b)) = (winners[feeders.first], winners[feeders.second]) else return false
  decides_between(bracket, written, a, b, :clear(winner))
}

// The entrant played in this slot's match, and somebody else won it.
spec fn lost_at(slot: Slot, winners: [Size?], at: Size, entrant: Int) -> Bool {
  feeders = slot.feeders else return false
  played = holds(winners, feeders.first, entrant) or holds(winners, feeders.second, entrant)
  played and winners[at] is some(winner) and winner != entrant
}

spec fn holds(winners: [Size?], at: Size, entrant: Int) -> Bool {
  at < winners.size and winners[at] is some(held) and held == entrant
}

pub spec fn Results.has_lost(self, entrant: Int) -> Bool {
  any at in 0..@winners.size { lost_at(@bracket.slots[at], @winners, at, entrant) }
}

// The slots whose results can't be relied on: each is unclear, or follows a match with no result.
pub data Doubtful { slots: List<Size> }

// Fails unless every match is either blank, or was clearly won by one of two known entrants.
// Otherwise nobody could tell who has lost.
pub fn Results.new(take bracket: Bracket) -> Results {
  claim if succeeds { result.bracket == bracket }
  claim if succeeds {
    every at, slot in bracket.slots {
      result.seeds[at] == if slot.feeders is none { names.seed_of(slot.label.text) } else { none }
    }
  }

  claim succeeds == every at in 0..bracket.slots.size { is_clear(bracket, resolve(bracket), at) }

  picks = resolve(bracket)
  var doubtful = List<Size>()
  for at, slot in bracket.slots {
    invariant doubtful.is_empty() == every done in 0..at { is_clear(bracket, picks, done) }

    if slot.feeders is some(feeders) and not is_reliable(picks, at, feeders) { doubtful.push(at) }
  }

  if not doubtful.is_empty() { fail Doubtful { slots: doubtful } }

  winners = picks.map(pick => if pick is :clear(entrant) { some(entrant) } else { none })
  prove every at in 0..winners.size { is_as_written(bracket, winners, at) } by {
    if bracket.slots[at].feeders is some(feeders)
        and picks[feeders.first] is :clear(a)
        and picks[feeders.second] is :clear(b) {
      two_entrants_meet(bracket, picks, at, a, b)
    }
  }

  is_out = find_losers(bracket, winners)
  seeds = bracket.slots.map(slot => if slot.feeders is none {
    names.seed_of(slot.label.text)
  } else {
    none
  })

  Results { bracket, winners, seeds, is_out }
}

// A name on a match's line picks one entrant, and so do the two lines that feed it.
spec fn is_clear(bracket: Bracket, picks: [Pick], at: Size) -> Bool {
  feeders = bracket.slots[at].feeders else return true
  bracket.slots[at].label.text.is_empty()
    or (picks[at] is :clear(_)
      and picks[feeders.first] is :clear(_)
      and picks[feeders.second] is :clear(_))
}

fn is_reliable(picks: [Pick], at: Size, feeders: Feeders) -> Bool {
  match picks[at] {
    :blank => true
    :clear(_) => picks[feeders.first] != :blank and picks[feeders.second] != :blank
    :ambiguous(_) | :unknown => false
  }
}

fn find_losers(bracket: Bracket, winners: [Size?]) -> List<Bool> {
  require winners.size == bracket.slots.size

  claim result.size == winners.size
  claim every entrant in 0..result.size {
    result[entrant]
      == any at in 0..winners.size { lost_at(bracket.slots[at], winners, at, entrant) }
  }

  var is_out = List.filled(winners.size, false)
  for at, slot in bracket.slots {
    feeders = slot.feeders else continue
    winner = winners[at] else continue
    if winners[feeders.first] is some(first) and first != winner { is_out[first] = true }
    if winners[feeders.second] is some(second) and second != winner { is_out[second] = true }
  }

  is_out
}

pub fn Results.is_still_in(self, entrant: Size) -> Bool {
  require entrant < @winners.size

  claim result == not @has_lost(entrant)

  not @is_out[entrant]
}

// Returns the entrants who have no seed, in the order of the draw.
pub fn Results.unseeded(self) -> List<Size> {
  claim every at: Size { result.has(at) == @is_unseeded(at) }
  claim every i in 1..result.size { result[i - 1] < result[i] }

  var entrants = List<Size>()
  for at, slot in @bracket.slots {
    invariant every done: Size { entrants.has(done) == (done < at and @is_unseeded(done)) }

    if slot.feeders is none and @seeds[at] is none { entrants.push(at) }
  }

  entrants
}

pub spec fn Results.is_unseeded(self, at: Size) -> Bool {
  at < @seeds.size and @bracket.slots[at].feeders is none and @seeds[at] is none
}

// Whether the entrant is on one of the two lines that feed this slot.
pub fn Results.has_reached(self, entrant: Size, at: Size) -> Bool {
  require at < @winners.size

  feeders = @bracket.slots[at].feeders else return false
  @winners[feeders.first] == entrant or @winners[feeders.second] == entrant
}
