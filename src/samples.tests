// Builds brackets for tests without drawing them.
import ./bracket { Bracket, Feeders, Label, Position }

pub fn label(text: Str) -> Label { Label { text, position: Position { row: 1, column: 1 } } }

// Reads a bracket in postfix. "Ann, Bo, >A" has two entrants, and "A" on their match's line.
// An entrant's nicknames follow it, as in "Ann=Nan=Annie".
pub fn postfix(text: Str) -> Bracket {
  var bracket = Bracket.new(), waiting = List<Size>()
  for item in text.split(',') {
    if item.trim().strip_prefix(">") is some(winner) {
      second = waiting.pop() else panic("a match needs two lines")
      first = waiting.pop() else panic("a match needs two lines")
      waiting.push(bracket.add_match(Feeders { first, second }, label(winner)))
    } else {
      names = item.trim().split('=').map(name => "{name}")
      waiting.push(bracket.add_entrant(label(names[0]), names[1..]))
    }
  }

  bracket
}

// The reverse of `postfix`.
pub fn to_postfix(bracket: Bracket) -> Text {
  bracket.slots
    .map(slot => "{if slot.feeders is none { "" } else { ">" }}{slot.label.text}")
    .join(", ")
}
