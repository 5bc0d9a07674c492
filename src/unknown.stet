// Collects the names in entries that may need to be listed as nicknames.
import unicode
import ./bracket { Bracket }
import ./picks { Pick }
import ./roster { Roster }

// `name` is spelled as it was first met. `could_be` is everyone on the lines that feed its lines.
pub data Unknown { name: Text, entry_count: Int = 0, could_be: Set<Size> = Set() }

pub type Tally { roster: Roster, by_key: Map<Text, Unknown> }

pub fn Tally.new(draw: Bracket) -> Tally { Tally { roster: Roster(draw), by_key: Map() } }

// The entry has to have the tally's draw.
pub fn Tally.add(edit self, entry: Bracket, picks: [Pick]) {
  require picks.size == entry.slots.size

  var counted = Set<Text>()
  for at, slot in entry.slots {
    feeders = slot.feeders else continue
    if picks[at] != :unknown { continue }

    // If a feeding line holds nobody, the name may be for whoever was meant there.
    (first, second) = (picks[feeders.first].entrants(), picks[feeders.second].entrants())
    if first.is_empty() or second.is_empty() { continue }

    // An entrant's full name is an impossible pick, which no nickname would mend.
    name = slot.label.text
    if not @roster.named(name).is_empty() { continue }

    key = unicode.name_key(name)
    edit unknown = @by_key.get_or_insert(key, Unknown { name })
    if counted.add(key) { unknown.entry_count += 1 }
    unknown.could_be.extend(first + second)
  }
}

// The most entries come first, and then the name that was met first.
pub fn Tally.ranked(self) -> List<Unknown> {
  @by_key.values().sorted_by(unknown => -unknown.entry_count)
}
