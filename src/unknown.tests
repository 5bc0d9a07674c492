import ./samples { postfix }

// Ann, Al, Bo and Cy are entrants 0, 1, 3 and 4. The arguments go on the three matches' lines.
fn four(top: Str, bottom: Str, champion: Str) -> Text {
  "Ann=Nan, Al, >{top}, 2 Bo, Cy, >{bottom}, >{champion}"
}

fn tally_of(entries: [Text]) -> List<Text> {
  draw = postfix(four("", "", ""))
  var tally = Tally(draw)
  for text in entries {
    entry = postfix(text)
    tally.add(entry, picks.resolve(entry))
  }

  tally.ranked().map(row => "{row.name} {row.entry_count} {row.could_be.keys().sorted()}")
}

test "a name that fits one entrant or several isn't unknown, and nor is a blank" {
  expect tally_of([four("Nan", "", ""), four("A", "B", "A")]).is_empty()
}

test "a name is listed only if both feeding lines hold somebody" {
  expect tally_of([four("", "Bo", "Zed"), four("Ann", "", "Zed")]).is_empty()
  expect tally_of([four("Ed", "Bo", "Zed")]) == ["Ed 1 [0, 1]"]
  expect tally_of([four("A", "Bo", "Zed")]) == ["Zed 1 [0, 1, 3]"]
}

test "an entrant's full name is left out, but not another name for one who can't be there" {
  expect tally_of([four(each("Bo", "bó.", "Bo (2)", "4 Cy"), "Cy", "")]).is_empty()
  expect tally_of([four("Al", "Cy", "Nan"), four("Al", "Cy", "B"), four("Al", "3 Bo", "")])
    == ["Nan 1 [1, 4]", "B 1 [1, 4]", "3 Bo 1 [3, 4]"]
}

test "spellings are one row only if they differ just in case" {
  expect tally_of([four("zéd", "Zed", ""), four("Z.e.d", "ZÉD", "")])
    == ["zéd 2 [0, 1, 3, 4]", "Zed 1 [3, 4]", "Z.e.d 1 [0, 1]"]
}

test "an entry counts once, and the most entries come first" {
  expect tally_of([four("Zed", "zed", ""), four("Flo", "Ed", ""), four("Al", "Cy", "ED")])
    == ["Ed 2 [1, 3, 4]", "Zed 1 [0, 1, 3, 4]", "Flo 1 [0, 1]"]
}
