// Holds the results and the stakes, and marks each person's bracket against them.
import ./bracket { Bracket, Label }
import ./names
import ./picks { Pick }
import ./results { Results }
import ./scoring { Score }
import ./stakes

pub type Contest { pub readonly results: Results, stakes: List<Size> }

pub fn Contest.new(take results: Results, points_by_round: [Size]?) -> Contest {
  Contest { stakes: stakes.for_slots(results.bracket, points_by_round), results }
}

// The first place where an entry's draw differs from the results'.
pub type WrongDraw = other_entrant(found: Label, expected: Text) | other_matches(found: Label)

pub data Marked { picks: List<Pick>, score: Score }

pub fn Contest.mark(self, entry: Bracket) -> Marked {
  check_same_draw(entry, @results.bracket)
  readings = picks.resolve(entry)
  Marked { score: scoring.score(@results, readings, @stakes), picks: readings }
}

// Picks and results are compared slot by slot, so the slots have to mean the same in both.
fn check_same_draw(entry: Bracket, official: Bracket) {
  require not entry.slots.is_empty()

  claim if succeeds {
    entry.slots.size == official.slots.size
      and every at, slot in entry.slots { slot.feeders == official.slots[at].feeders }
  }

  for at, slot in entry.slots {
    expected = official.slots.get(at) else fail WrongDraw.other_matches(slot.label)
    if slot.feeders != expected.feeders { fail WrongDraw.other_matches(slot.label) }
    if slot.feeders is none and not names.is_same(slot.label.text, expected.label.text) {
      fail WrongDraw.other_entrant(slot.label, expected.label.text)
    }
  }

  if entry.slots.size < official.slots.size {
    fail WrongDraw.other_matches(entry.slots[entry.slots.size - 1].label)
  }
}
