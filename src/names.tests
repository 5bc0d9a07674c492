test "words can be cut short, contracted, run together or left out" {
  written = each("Man", "man u", "Man Utd", "ManUtd", "MU", "M.U.", "United", "Mchstr")
  expect fit(written, "Manchester United") == :abbreviated
}

test "other letters, another order and the middle of a word don't fit" {
  written = each("MC", "Man City", "United Man", "chester", "MUFC", "Mnch", "Ma n", "", "?")
  expect fit(written, "Manchester United") == :no_fit
}

test "case, accents, punctuation and seeds aren't needed for a full name" {
  expect fit("PEÑA", "Peña") == :verbatim
  expect fit("Pena", "Peña") == :in_full
  expect fit("st johns", "St. John's") == :in_full
  expect fit("Iowa", each("8 Iowa", "(8) Iowa", "#16 Iowa", "Iowa (8)")) == :in_full
  expect fit("Munich", "1860 Munich") == :abbreviated
  expect fit("Apollo", "Apollo 13") == :abbreviated
  expect fit("Anne", "Ann E") == :abbreviated
}

test "a number is never shortened" {
  expect fit("Team 1", "Team 12") == :no_fit
  expect fit("1", "16 Siena") == :no_fit
  expect fit("T12", "Team 12") == :abbreviated
}

test "names needn't be in English" {
  expect fit("Спар", "Спартак") == :abbreviated
  expect fit("東", "東京") == :abbreviated
  expect fit("🍕", "🍕 Pizza") == :abbreviated
}

test "a name fits itself unless it's blank" (name: Text) {
  expect fit(name, name) == if is_blank(name) { :no_fit } else { :verbatim }
}

test "a name with many like words doesn't take exponential time" {
  expect fit("a".repeat(40) + "b", "aa ".repeat(40)) == :no_fit
}
