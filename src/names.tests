test "words can be cut short, contracted, run together or left out" {
  written = each("Man", "man u", "Man Utd", "ManUtd", "MU", "M.U.", "United", "Mchstr")
  expect fit(written, "Manchester United") == :abbreviated
}

test "other letters, another order and the middle of a word don't fit" {
  written = each("MC", "Man City", "United Man", "chester", "MUFC", "Mnch", "Ma n", "", "?")
  expect fit(written, "Manchester United") == :no_fit
}

test "case, accents, punctuation and seeds aren't needed for a full name" {
  expect fit("PEÑA", "Peña") == :verbatim
  expect fit("Pena", "Peña") == :in_full
  expect fit("st johns", "St. John's") == :in_full
  expect fit("Iowa", each("8 Iowa", "(8) Iowa", "#16 Iowa", "Iowa (8)")) == :as_spelled
  expect fit("Munich", "1860 Munich") == :abbreviated
  expect fit("Apollo", "Apollo 13") == :abbreviated
  expect fit("Anne", "Ann E") == :abbreviated
}

test "a seed is read as a number, from before a name or after it" {
  expect seed_of(each("8 Iowa", "08 Iowa", "(8) Iowa", "#8 Iowa", "8. Iowa", "Iowa (8)")) == 8
  expect seed_of(each("12 Monkeys", "12 Monkeys (3)", "12 3 Musketeers")) == 12
  expect seed_of(each("Iowa", "Apollo 13", "76ers", "1860 Munich", "Miami (FL)", "8", "")) is none
}

test "a number is never shortened" {
  expect fit("Team 1", "Team 12") == :no_fit
  expect fit("1", "16 Siena") == :no_fit
  expect fit("T12", "Team 12") == :abbreviated
}

test "names needn't be in English" {
  expect fit("Спар", "Спартак") == :abbreviated
  expect fit("東", "東京") == :abbreviated
  expect fit("🍕", "🍕 Pizza") == :abbreviated
}

test "a name fits itself unless it's blank" (name: Text) {
  expect fit(name, name) == if is_blank(name) { :no_fit } else { :verbatim }
}

test "a name with many like words doesn't take exponential time" {
  expect fit("a".repeat(40) + "b", "aa ".repeat(40)) == :no_fit
}

// Tries every way to keep some of a word's letters.
fn short_forms(word: Str) -> List<Text> {
  if word.bytes.all(byte => byte.is_digit()) { return [word] }

  var forms = List<Text>()
  for kept in 1..1 << word.size {
    places = List.filled_by(word.size, at => at).filter(at => ((kept >> at) & 1) == 1)
    is_prefix = places.last() == places.size - 1
    if is_prefix or (places.has(0) and places.has(word.size - 1)) {
      forms.push(places.map(at => "{word[at..at + 1]}").join(""))
    }
  }

  forms
}

// Each word is left out, or is shortened and put after the last, with or without a space.
fn all_abbreviations(name: [Str]) -> Set<Text> {
  var found = Set<Text>()
  for word in name {
    earlier = found.keys()
    for form in short_forms(word) {
      found.add(form)
      for start in earlier { found.extend(["{start}{form}", "{start} {form}"]) }
    }
  }

  found
}

// Returns every text of up to this many characters that starts with a word.
fn all_texts(size: Int) -> List<Text> {
  if size == 0 { return [] }

  var texts: List<Text> = ["a", "b", "1"]
  for start in all_texts(size - 1) { texts += ["{start}a", "{start}b", "{start}1", "{start} "] }
  texts
}

test "a short text fits a name only if it's among all the ways to shorten it" {
  vocabulary = ["a", "ab", "aab", "ba1b", "11"]
  name = [each(vocabulary), each(vocabulary), each(vocabulary)]
  expected = all_abbreviations(name)
  for written in all_texts(5).filter(text => not text.contains("  ") and not text.ends_with(" ")) {
    expect (fit(written, name.join(" ")) != :no_fit) == expected.has(written)
  }
}

test "punctuation anywhere in a name leaves it whole, and leaves its abbreviation fitting" {
  mark = each(".", "-", "&", "/", "*", "'", "’", "‘", "`", "´", "ʻ", "ʼ", "<", ">", "·")
  (name, short) = each(("USC", "US"), ("NC State", "NC St"), ("Manchester United", "Man Utd"))
  for at in 0..=name.size {
    punctuated = "{name[..at]}{mark}{name[at..]}"
    expect fit(punctuated, name) == :in_full
    expect fit(name, punctuated) == :in_full
    expect fit(short, punctuated) == :abbreviated
  }

  for at in 0..=short.size {
    expect fit("{short[..at]}{mark}{short[at..]}", name) == :abbreviated
  }
}

test "a name fits no number but its own, wherever that is in a word" {
  (name, short) =
    each(("Team N", "TN"), ("TeamN", "TN"), ("Team-N", "TmN"), ("Ners", "Ns"), ("RoomNb", "RNb"))

  for own in [1, 2, 12, 21, 102, 112] {
    for other in 0..=120 {
      for written in [name, short] {
        found = fit(written.replace("N", "{other}"), name.replace("N", "{own}"))
        expect (found != :no_fit) == (other == own)
      }
    }
  }
}

test "a # that ends a word is part of the name, just as a + is" {
  texts = [
    "C", "Java", "C?", "c? dev", "CD", "C??", "F?/C?", "(C?)", "C?.NET", "2 C?", "C? (2)", "2? C",
    "2 C", "C (2?)",
  ]
  (written, name) = (each(texts), each(texts))
  expect fit(written.replace("?", "#"), name.replace("?", "#"))
    == fit(written.replace("?", "+"), name.replace("?", "+"))
}

test "any other # is punctuation, just as a * is" {
  texts = [
    "?", "C", "C D", "CD", "?C", "C?D", "C??D", "C ? D", "C ?", "?2 C", "2?C", "C (?2)", "C ?2",
    "C?2",
  ]
  (written, name) = (each(texts), each(texts))
  expect fit(written.replace("?", "#"), name.replace("?", "#"))
    == fit(written.replace("?", "*"), name.replace("?", "*"))
}
