// Finds a draw's entrants by their full names. Trying every entrant is too slow for a large draw.
import ./bracket { Bracket }
import ./names

// Each entrant is filed under the letters of its name, with its seed and without.
pub type Roster { bracket: read Bracket, by_letters: Map<Text, List<Size>> }

pub fn Roster.new(bracket: Bracket) -> Roster {
  var by_letters = Map<Text, List<Size>>()
  for at, slot in bracket.slots {
    if slot.feeders is not none { continue }
    for key in keys(slot.label.text) { by_letters.get_or_insert(key, []).push(at) }
  }

  Roster { bracket, by_letters }
}

fn keys(name: Str) -> Set<Text> {
  Set.of([names.letters(name), names.letters(names.without_seed(name))])
}

// Returns everyone whose name in full this is, in the draw's order.
pub fn Roster.named(self, written: Str) -> List<Size> {
  var similar = Set<Size>()
  for key in keys(written) {
    if @by_letters.get(key) is some(entrants) { similar.extend(entrants) }
  }

  similar.keys().filter(entrant => names.is_same(written, @bracket.name(entrant))).sorted()
}

// Of those, returns the ones that it fits most closely.
pub fn Roster.closest(self, written: Str) -> List<Size> {
  fits = @named(written).map(entrant => (entrant, names.fit(written, @bracket.name(entrant))))
  best = fits.map(((_, fit)) => fit.closeness).max()
  fits.filter(((_, fit)) => fit.closeness == best).map(((entrant, _)) => entrant)
}
