// A bracket as it was filled in, apart from how it was drawn.
import ./names { Fit }

// A place in a file. Both numbers count from 1, as in an editor.
pub data Position { row: Int, column: Int }

// A grid's rows and columns count from 0.
pub fn Position.of_cell(row: Int, column: Int) -> Position {
  Position { row: row + 1, column: column + 1 }
}

// What's written on a line. The text is empty if the line is blank.
pub data Label { text: Text, position: Position }

// An entrant's line, or the line for the winner of the match between two earlier slots.
pub data Slot { label: Label, feeders: Feeders? = none, nicknames: List<Text> = [] }
pub data Feeders { first: Size, second: Size }

// How well a written name fits the entrant in this slot. A nickname counts as an abbreviation.
pub fn Slot.fit(self, written: Str) -> Fit {
  claim match names.fit(written, @label.text) {
    :no_fit => result == if @goes_by(written) { :abbreviated } else { :no_fit }
    as_named => result == as_named
  }

  by_name = names.fit(written, @label.text)
  if by_name == :no_fit and @has_nickname(written) { :abbreviated } else { by_name }
}

pub spec fn Slot.goes_by(self, written: Str) -> Bool {
  any nickname in @nicknames { names.is_nickname(written, nickname, @label.text) }
}

pub fn Slot.has_nickname(self, written: Str) -> Bool {
  @nicknames.any(nickname => names.is_nickname(written, nickname, @label.text))
}

// An entrant is known by the index of its slot. The last slot is the champion's.
pub type Bracket {
  pub readonly slots: List<Slot> = [],
  pub readonly next: List<Size?> = [],  // The match that each slot feeds.
}
  claim @next.size == @slots.size
  claim every at, slot in @slots {
    if slot.feeders is some(feeders) { feeders.first < at and feeders.second < at }
  }

  // A match is between two different lines, and no line feeds two matches.
  claim every at, slot in @slots {
    if slot.feeders is some(feeders) {
      feeders.first != feeders.second and @next[feeders.first] == at and @next[feeders.second] == at
    }
  }

  claim every at, next in @next {
    if next is some(later) {
      at < later < @slots.size
        and @slots[later].feeders is some(feeders)
        and (feeders.first == at or feeders.second == at)
    }
  }

pub fn Bracket.new() -> Bracket { Bracket {} }

// Returns the new slot's index.
pub fn Bracket.add_entrant(edit self, take name: Label, take nicknames: List<Text> = []) -> Size {
  @slots.push(Slot { label: name, nicknames })
  @next.push(none)
  @slots.size - 1
}

// Returns the new slot's index.
pub fn Bracket.add_match(edit self, feeders: Feeders, take winner: Label) -> Size {
  require feeders.first < @slots.size and feeders.second < @slots.size
  require feeders.first != feeders.second
  require @next[feeders.first] is none and @next[feeders.second] is none

  @next[feeders.first] = @slots.size
  @next[feeders.second] = @slots.size
  @slots.push(Slot { label: winner, feeders })
  @next.push(none)
  @slots.size - 1
}

pub fn Bracket.name(self, entrant: Size) -> Str { @slots[entrant].label.text }

pub fn Bracket.match_count(self) -> Int { @slots.count(slot => slot.feeders is not none) }

// Returns each slot's round, which is 0 for an entrant. Rounds are counted back from the final, so
// both of the matches that feed it are semifinals, whatever byes led to them.
pub fn Bracket.rounds(self) -> List<Int> {
  claim result.size == @slots.size
  claim every at, slot in @slots {
    if slot.feeders is none { result[at] == 0 } else { result[at] > 0 }
  }

  // A match is one round before the match that it feeds, and the rounds start at 1.
  claim every at, slot in @slots {
    if slot.feeders is not none and @next[at] is some(later) { result[at] == result[later] - 1 }
  }

  claim if @slots.any(slot => slot.feeders is not none) { result.has(1) }

  var depths = List.filled(@slots.size, 0)
  for at, slot in reverse @slots {
    invariant every i in 0..@slots.size {
      0 <= depths[i]
        and depths[i] == if @next[i] is some(later) and later >= at { depths[later] + 1 } else { 0 }
    }

    feeders = slot.feeders else continue
    depths[feeders.first] = depths[at] + 1
    depths[feeders.second] = depths[at] + 1
  }

  deepest = depths.max() else return []
  List.filled_by(@slots.size, at => if @slots[at].feeders is none {
    0
  } else {
    deepest - depths[at]
  })
}
