// Works out who is meant on each line of a bracket, from the lines that feed it.
import ./bracket { Bracket }
import ./names { Fit }

pub type Pick =
  | clear(Size)            // One entrant is meant.
  | ambiguous(List<Size>)  // The name fits all of these equally well.
  | unknown                // The name fits nobody on the lines that feed this one.
  | blank

// Returns the entrants who may be on a line, and so can be picked on the next.
pub fn Pick.entrants(self) -> List<Size> {
  claim every entrant: Size { result.has(entrant) == may_be(self, entrant) }

  match self {
    :clear(entrant) => [entrant]
    :ambiguous(entrants) => entrants
    :unknown | :blank => []
  }
}

pub spec fn may_be(pick: Pick, entrant: Size) -> Bool {
  pick == :clear(entrant) or (pick is :ambiguous(entrants) and entrants.has(entrant))
}

// Returns a pick for each slot. On an entrant's own line, that's the entrant.
pub fn resolve(bracket: Bracket) -> List<Pick> {
  claim result.size == bracket.slots.size
  claim every at in 0..result.size { comes_from_a_feeder(bracket, result, at) }
  claim every at in 0..result.size { follows_the_name(bracket, result, at) }
  claim every at, slot in bracket.slots {
    (result[at] == :blank) == (slot.feeders is not none and slot.label.text.is_empty())
  }

  var picks = List<Pick>()
  for at, slot in bracket.slots {
    if slot.feeders is some(feeders) {
      entrants = picks[feeders.first].entrants() + picks[feeders.second].entrants()
      picks.push(read_label(bracket, slot.label.text, entrants))
    } else {
      picks.push(:clear(at))
    }
  }

  picks
}

// Whoever may be on a match's line may be on one of the two lines that feed it.
pub spec fn comes_from_a_feeder(bracket: Bracket, picks: [Pick], at: Size) -> Bool {
  feeders = bracket.slots[at].feeders else return picks[at] == :clear(at)
  every entrant: Size {
    if may_be(picks[at], entrant) {
      may_be(picks[feeders.first], entrant) or may_be(picks[feeders.second], entrant)
    }
  }
}

// A match's line is read against everyone who may be on either of the lines that feed it.
pub spec fn follows_the_name(bracket: Bracket, picks: [Pick], at: Size) -> Bool {
  feeders = bracket.slots[at].feeders else return true
  entrants = picks[feeders.first].entrants() + picks[feeders.second].entrants()
  means(bracket, bracket.slots[at].label.text, entrants, picks[at])
}

spec fn means(bracket: Bracket, written: Str, entrants: [Size], pick: Pick) -> Bool {
  opaque
  if written.is_empty() { return pick == :blank }

  fits = entrants.map(entrant => Candidate { entrant, fit: fit_of(bracket, written, entrant) })
  is_closest(fits, pick)
}

pub spec fn fit_of(bracket: Bracket, written: Str, entrant: Size) -> Fit {
  slot = bracket.slots.get(entrant) else return :no_fit
  slot.fit(written)
}

data Candidate { entrant: Size, fit: Fit }

// A name stands for whoever it fits most closely, and is ambiguous only if there are several.
spec fn is_closest(candidates: [Candidate], pick: Pick) -> Bool {
  closest = candidates.filter(candidate => fits_best(candidates, candidate)).map(c => c.entrant)
  match pick {
    :clear(entrant) => closest == [entrant]
    :ambiguous(several) => closest == several and several.size > 1
    :unknown => closest.is_empty()
    :blank => false
  }
}

spec fn fits_best(candidates: [Candidate], candidate: Candidate) -> Bool {
  candidate.fit != :no_fit
    and every rival in candidates { rival.fit.closeness <= candidate.fit.closeness }
}

fn read_label(bracket: Bracket, written: Str, entrants: [Size]) -> Pick {
  claim every entrant: Size {
    if may_be(result, entrant) { entrants.has(entrant) }
  }

  claim means(bracket, written, entrants, result)
  claim (result == :blank) == written.is_empty()

  if written.is_empty() { return :blank }

  choose(entrants.map(entrant => Candidate { entrant, fit: bracket.slots[entrant].fit(written) }))
}

fn choose(candidates: [Candidate]) -> Pick {
  claim every entrant: Size {
    if may_be(result, entrant) {
      candidates.any(c => c.entrant == entrant and c.fit != :no_fit)
    }
  }

  claim is_closest(candidates, result)

  // A name that fits just one of two entrants picks that one.
  claim if candidates is [a, b] and a.fit != :no_fit and b.fit == :no_fit {
    result == :clear(a.entrant)
  }

  claim if candidates is [a, b] and a.fit == :no_fit and b.fit != :no_fit {
    result == :clear(b.entrant)
  }

  // An abbreviation that fits both is ambiguous.
  claim if candidates is [a, b] and a.fit == :abbreviated and b.fit == :abbreviated {
    result == :ambiguous([a.entrant, b.entrant])
  }

  // However many candidates there are, an abbreviation never picks one if it fits another.
  claim if result is :clear(winner) and candidates.all(c => c.fit is :no_fit | :abbreviated) {
    every other in candidates { other.entrant == winner or other.fit == :no_fit }
  }

  fitting = candidates.filter(candidate => candidate.fit != :no_fit)
  best = fitting.max_by(candidate => candidate.fit.closeness) else return :unknown
  closest = candidates.filter(candidate => candidate.fit == best.fit)
  prove closest == candidates.filter(candidate => fits_best(candidates, candidate))
  prove closest.has(best)
  if closest.size == 1 {
    :clear(best.entrant)
  } else {
    :ambiguous(closest.map(candidate => candidate.entrant))
  }
}

// The usual case, with one entrant on each of the lines that feed a match. It's spelled out, so
// that it doesn't depend on how fits are ranked.
pub spec fn decides_between(bracket: Bracket, written: Str, a: Size, b: Size, pick: Pick) -> Bool {
  if written.is_empty() { return pick == :blank }

  match (fit_of(bracket, written, a), fit_of(bracket, written, b)) {
    (:no_fit, :no_fit) => pick == :unknown
    (first, second) if first == second => pick is :ambiguous(both) and both == [a, b]
    (_, :no_fit)
      | (:in_full, :abbreviated)
      | (:as_spelled, :abbreviated | :in_full)
      | (:verbatim, _) => pick == :clear(a)
    else => pick == :clear(b)
  }
}

pub proof fn two_entrants_meet(bracket: Bracket, picks: [Pick], at: Size, a: Size, b: Size) {
  require picks.size == bracket.slots.size and at < picks.size
  require follows_the_name(bracket, picks, at)
  require bracket.slots[at].feeders is some(feeders)
    and picks[feeders.first] == :clear(a)
    and picks[feeders.second] == :clear(b)

  claim decides_between(bracket, bracket.slots[at].label.text, a, b, picks[at])

  prove means(bracket, bracket.slots[at].label.text, [a, b], picks[at])
}

// What nicknames can and can't do in that usual case, without regard to how they're ranked.
pub proof fn nicknames_are_fair(bracket: Bracket, at: Size, a: Size, b: Size) {
  require at < bracket.slots.size and a < bracket.slots.size and b < bracket.slots.size
  require not bracket.slots[at].label.text.is_empty()

  spec picks = resolve(bracket)

  require bracket.slots[at].feeders is some(feeders)
    and picks[feeders.first] == :clear(a)
    and picks[feeders.second] == :clear(b)

  spec written = bracket.slots[at].label.text

  // Resolving makes these calls, but the prover has to be told that they don't panic.
  require bracket.slots[a].fit(written) returns _ and bracket.slots[b].fit(written) returns _

  spec a_by_name = names.fit(written, bracket.name(a))
  spec b_by_name = names.fit(written, bracket.name(b))
  spec a_by_nickname = bracket.slots[a].goes_by(written)
  spec b_by_nickname = bracket.slots[b].goes_by(written)

  // A nickname that fits just one of them picks that one.
  claim if a_by_nickname and not b_by_nickname and b_by_name == :no_fit { picks[at] == :clear(a) }

  claim if b_by_nickname and not a_by_nickname and a_by_name == :no_fit { picks[at] == :clear(b) }

  // A name that fits both, by nickname or by shortening, picks neither.
  claim if (a_by_name == :abbreviated or (a_by_name == :no_fit and a_by_nickname))
      and (b_by_name == :abbreviated or (b_by_name == :no_fit and b_by_nickname)) {
    picks[at] is :ambiguous(_)
  }

  // No nickname breaks a tie between their names, or takes a pick from a name in full.
  claim if a_by_name == b_by_name and a_by_name != :no_fit { picks[at] is :ambiguous(_) }
  claim if a_by_name is not :no_fit | :abbreviated and b_by_name is :no_fit | :abbreviated {
    picks[at] == :clear(a)
  }

  claim if b_by_name is not :no_fit | :abbreviated and a_by_name is :no_fit | :abbreviated {
    picks[at] == :clear(b)
  }

  two_entrants_meet(bracket, picks, at, a, b)
}
