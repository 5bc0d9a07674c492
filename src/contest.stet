// Holds the results and the stakes, and marks each person's bracket against them.
import unicode
import ./bracket { Bracket, Label }
import ./endings
import ./names
import ./picks { Pick, comes_from_a_feeder, fit_of, resolve }
import ./results { Results }
import ./scoring { Score }
import ./stakes { Bonus }

pub type Contest {
  pub readonly results: Results,
  pub readonly stakes: List<Size>,
  pub readonly bonus: Bonus,
}
  claim @stakes.size == @results.winners.size

pub fn Contest.new(
  take results: Results,
  points_by_round: [Size]?,
  bonus: Bonus? = none,
) -> Contest {
  claim if succeeds {
    identical(result.results, results) and result.bonus == (bonus else 0)
  }

  claim if succeeds {
    result.stakes == stakes.for_slots(results.bracket, points_by_round)
  }

  // A bonus is taken only if there's a seed to go by, and room to add it to every match.
  claim if succeeds and bonus is some(amount) {
    results.seeds.any(seed => seed is not none)
      and result.stakes.sum() + amount * results.bracket.match_count() <= Int.max_value()
  }

  by_slot = stakes.for_slots(results.bracket, points_by_round)
  if bonus is some(amount) { stakes.check_bonus(results, by_slot, amount) }
  Contest { results, stakes: by_slot, bonus: bonus else 0 }
}

// The first place where an entry's draw differs from the results'.
pub type WrongDraw = other_entrant(found: Label, expected: Text) | other_matches(found: Label)

pub data Marked { picks: List<Pick>, score: Score }

pub fn Contest.mark(self, entry: Bracket) -> Marked {
  claim succeeds
    == (is_same_draw(entry, @results.bracket)
      and not has_moved(spellings(entry, :kept), spellings(@results.bracket, :kept))
      and not has_moved(spellings(entry, :dropped), spellings(@results.bracket, :dropped)))

  // It's the entry's own picks that are scored.
  spec lines = range_list(0, entry.slots.size)
  claim if succeeds { result.picks == resolve(entry) }
  claim if succeeds {
    result.score.points
      == lines.sum(at => scoring.won(@results, at, result.picks[at], @stakes[at]))
        + lines.sum(at => scoring.bonus_won(@results, at, result.picks, @bonus))
  }

  claim if succeeds {
    result.score.remaining
      == lines.sum(at => scoring.open(@results, at, result.picks[at], @stakes[at]))
        + lines.sum(at => scoring.bonus_open(@results, at, result.picks, @bonus))
  }

  // A line that's queried or blank earns nothing, now or later.
  claim if succeeds {
    result.score.points + result.score.remaining
      <= lines.sum(at => if result.picks[at] is :clear(_) { @stakes[at] + @bonus } else { 0 })
  }

  // Nobody earns anything, even a bonus, for a match whose winner they didn't pick.
  claim if succeeds {
    result.score.points <= lines.sum(at => {
      is_picked = @results.winners[at] is some(winner) and result.picks[at] == :clear(winner)
      if is_picked { @stakes[at] + @bonus } else { 0 }
    })
  }

  // With no bonus, only the matches' points count.
  claim if succeeds and @bonus == 0 {
    result.score.points == lines.sum(at => scoring.won(@results, at, result.picks[at], @stakes[at]))
      and result.score.remaining
        == lines.sum(at => scoring.open(@results, at, result.picks[at], @stakes[at]))
  }

  // Some ending of the tournament gives the whole remaining score, and none gives more.
  claim if succeeds {
    ending = endings.best_ending(@results, result.picks)
    endings.is_ending(@results, ending)
      and endings.final_points(ending, result.picks, @stakes)
          + endings.final_bonuses(@results, ending, result.picks, @bonus)
        == result.score.points + result.score.remaining
  }

  claim if succeeds {
    every ending: List<Int> {
      if endings.is_ending(@results, ending) {
        endings.final_points(ending, result.picks, @stakes)
            + endings.final_bonuses(@results, ending, result.picks, @bonus)
          <= result.score.points + result.score.remaining
      }
    }
  }

  check_same_draw(entry, @results.bracket)
  moved = find_moved(spellings(entry, :kept), spellings(@results.bracket, :kept))
    else find_moved(spellings(entry, :dropped), spellings(@results.bracket, :dropped))
  if moved is some(at) {
    fail WrongDraw.other_entrant(entry.slots[at].label, @results.bracket.name(at))
  }

  picks = resolve(entry)
  score = scoring.score(@results, picks, @stakes, @bonus)
  prove every at in 0..picks.size { comes_from_a_feeder(@results.bracket, picks, at) } by {
    prove comes_from_a_feeder(entry, picks, at)
  }

  proof endings.all_can_be_won(@results, picks, @stakes)
  proof endings.all_bonuses_can_be_won(@results, picks, @bonus)
  prove every ending: List<Int> {
    if endings.is_ending(@results, ending) {
      endings.final_points(ending, picks, @stakes)
          + endings.final_bonuses(@results, ending, picks, @bonus)
        <= score.points + score.remaining
    }
  } by {
    endings.no_more_can_be_won(@results, picks, @stakes, ending)
    endings.no_more_bonuses_can_be_won(@results, picks, @bonus, ending)
  }

  Marked { score, picks }
}

// Picks and results are compared slot by slot, so the slots have to mean the same in both.
spec fn is_same_draw(entry: Bracket, official: Bracket) -> Bool {
  entry.slots.size == official.slots.size and every at, slot in entry.slots {
    slot.feeders == official.slots[at].feeders
      and (slot.feeders is not none
        or fit_of(official, slot.label.text, at) is :in_full | :as_spelled | :verbatim)
  }
}

fn check_same_draw(entry: Bracket, official: Bracket) {
  require not entry.slots.is_empty()

  claim succeeds == is_same_draw(entry, official)

  for at, slot in entry.slots {
    expected = official.slots.get(at) else fail WrongDraw.other_matches(slot.label)
    if slot.feeders != expected.feeders { fail WrongDraw.other_matches(slot.label) }
    if slot.feeders is none and not names.is_same(slot.label.text, expected.label.text) {
      fail WrongDraw.other_entrant(slot.label, expected.label.text)
    }
  }

  if entry.slots.size < official.slots.size {
    fail WrongDraw.other_matches(entry.slots[entry.slots.size - 1].label)
  }
}

type Seeds = kept | dropped

// Returns each entrant's exact name, but for its case, and an empty text for each match.
fn spellings(bracket: Bracket, seeds: Seeds) -> List<Text> {
  bracket.slots.map(slot => {
    name = if slot.feeders is none { slot.label.text[..] } else { "" }
    unicode.name_key(if seeds == :kept { name } else { names.without_seed(name) })
  })
}

// An exact name is missing from its own slot, and is in another's.
spec fn has_moved(found: [Text], expected: [Text]) -> Bool {
  any to in 0..found.size { is_moved_to(found, expected, to) }
}

spec fn is_moved_to(found: [Text], expected: [Text], to: Int) -> Bool {
  found[to] != expected[to] and any from in 0..found.size {
    found[from] != expected[from] and expected[from] == found[to]
  }
}

// Pena passes for Peña, so if both are entrants, they could change places and swap their points.
// Returns the first slot that a name has moved to.
fn find_moved(found: [Text], expected: [Text]) -> Size? {
  require found.size == expected.size

  claim (result is not none) == has_moved(found, expected)

  var missing = Set<Text>()
  for at, name in expected {
    invariant every text: Text {
      missing.has(text)
        == any from in 0..at { found[from] != expected[from] and expected[from] == text }
    }

    if found[at] != name { missing.add(name) }
  }

  for at, name in found {
    if name != expected[at] and missing.has(name) { return at }
  }

  none
}
