import ./samples { postfix }

const spellings: List<Text> = [
  "Peña",
  "PENA",
  "Pen\u{303}a",
  "1 Peña",
  "Pena (1)",
  "#2 Pena",
  "N.C. State",
  "NC State",
  "N C State",
  "NCState",
  "12 Monkeys",
  "Monkeys",
  "1 12 Monkeys",
  "12-Monkeys (3)",
  "C#",
  "C",
  "C#7",
  "C 7",
  "Straße",
  "STRASSE",
  "Łódź",
  "Lodz",
  "St. John's",
  "St John´s",
  "12",
  "(12)",
  "🍕",
]

test "the roster finds just those whom trying every entrant would" {
  draw = postfix(spellings.join(", ") + ", >Peña")
  roster = Roster(draw)
  entrants = List.filled_by(spellings.size, at => at)
  for name in spellings {
    for written in [name, "1 {name}", "{name} (12)", "<{name}>", "{name} x"] {
      expect roster.named(written) == entrants.filter(at => names.is_same(written, spellings[at]))
    }
  }
}

test "any name is found by itself, and with a seed" (name: Text) {
  var draw = Bracket.new()
  _ = draw.add_entrant(samples.label(name))
  for written in [name, "8 {name}", "{name} (8)"] {
    expect Roster(draw).named(written).has(0) == names.is_same(written, name)
  }
}

test "the exact spelling is the closest" {
  draw = postfix("Peña, Pena, 1 Qualifier, 2 Qualifier")
  roster = Roster(draw)
  expect ["peña", "Pena", "Péna", "Qualifier", "Qualifier (2)", "Pen"].map(n => roster.closest(n))
    == [[0], [1], [0, 1], [2, 3], [3], []]
}
