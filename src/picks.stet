// Works out who is meant on each line of a bracket, from the lines that feed it.
import ./bracket { Bracket }
import ./names { Fit }

pub type Pick =
  | clear(Size)            // One entrant is meant.
  | ambiguous(List<Size>)  // The name fits all of these equally well.
  | unknown                // The name fits nobody on the lines that feed this one.
  | blank

// Returns the entrants who may be on a line, and so can be picked on the next.
pub fn Pick.entrants(self) -> List<Size> {
  match self {
    :clear(entrant) => [entrant]
    :ambiguous(entrants) => entrants
    :unknown | :blank => []
  }
}

spec fn may_be(pick: Pick, entrant: Size) -> Bool {
  pick == :clear(entrant) or (pick is :ambiguous(entrants) and entrants.has(entrant))
}

// Returns a pick for each slot. On an entrant's own line, that's the entrant.
pub fn resolve(bracket: Bracket) -> List<Pick> {
  claim result.size == bracket.slots.size
  claim every at in 0..result.size { comes_from_a_feeder(bracket, result, at) }

  var picks = List<Pick>()
  for at, slot in bracket.slots {
    if slot.feeders is some(feeders) {
      entrants = picks[feeders.first].entrants() + picks[feeders.second].entrants()
      picks.push(read_label(bracket, slot.label.text, entrants))
    } else {
      picks.push(:clear(at))
    }
  }

  picks
}

// Whoever may be on a match's line may be on one of the two lines that feed it.
spec fn comes_from_a_feeder(bracket: Bracket, picks: [Pick], at: Size) -> Bool {
  feeders = bracket.slots[at].feeders else return picks[at] == :clear(at)
  every entrant: Size {
    if may_be(picks[at], entrant) {
      may_be(picks[feeders.first], entrant) or may_be(picks[feeders.second], entrant)
    }
  }
}

data Candidate { entrant: Size, fit: Fit }

fn read_label(bracket: Bracket, written: Str, entrants: [Size]) -> Pick {
  claim every entrant: Size {
    if may_be(result, entrant) { entrants.has(entrant) }
  }

  if written.is_empty() { return :blank }

  choose(entrants.map(entrant => Candidate {
    entrant,
    fit: names.fit(written, bracket.name(entrant)),
  }))
}

fn choose(candidates: [Candidate]) -> Pick {
  claim every entrant: Size {
    if may_be(result, entrant) {
      candidates.any(c => c.entrant == entrant and c.fit != :no_fit)
    }
  }

  // A name that fits just one of two entrants picks that one.
  claim if candidates is [a, b] and a.fit != :no_fit and b.fit == :no_fit {
    result == :clear(a.entrant)
  }

  claim if candidates is [a, b] and a.fit == :no_fit and b.fit != :no_fit {
    result == :clear(b.entrant)
  }

  // An abbreviation that fits both is ambiguous.
  claim if candidates is [a, b] and a.fit == :abbreviated and b.fit == :abbreviated {
    result == :ambiguous([a.entrant, b.entrant])
  }

  // However many candidates there are, an abbreviation never picks one if it fits another.
  claim if result is :clear(winner) and candidates.all(c => c.fit is :no_fit | :abbreviated) {
    every other in candidates { other.entrant == winner or other.fit == :no_fit }
  }

  fitting = candidates.filter(candidate => candidate.fit != :no_fit)
  best = fitting.max_by(candidate => candidate.fit.closeness) else return :unknown
  closest = fitting.filter(candidate => candidate.fit == best.fit)
  if closest.size == 1 {
    :clear(best.entrant)
  } else {
    :ambiguous(closest.map(candidate => candidate.entrant))
  }
}
