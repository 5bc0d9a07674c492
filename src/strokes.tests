import ./bracket

// Shows each line's labels, with a bar at each end that meets an upright.
fn lines_of(drawing: Str) -> List<Text> {
  trace(Grid(drawing)).lines.map(line => {
    labels = line.parts.map(part => part.label.text).join(",")
    "{if line.left is none { "" } else { "|" }}{labels}{if line.right is none { "" } else { "|" }}"
  })
}

test "an upright gathers the lines that touch it" {
  figure = trace(Grid("Ann --+\n      +-- A\nBo ---+"))
  arms: List<Arm> = [
    Arm { line: 0, side: :left, row: 0 },
    Arm { line: 1, side: :right, row: 1 },
    Arm { line: 2, side: :left, row: 2 },
  ]

  expect figure.uprights == [Upright { column: 6, top: 0, bottom: 2, arms }]
  expect figure.lines[1].parts.map(part => part.label)
    == [bracket.Label { text: "A", position: bracket.Position { row: 2, column: 11 } }]
}

test "stacked corners are separate uprights" {
  expect trace(Grid("┐\n┘\n┐\n┘")).uprights.map(upright => upright.top) == [0, 2]
}

test "a name can be anywhere on its line" {
  expect lines_of("|__North_Carolina__|") == ["|North Carolina|"]
  expect lines_of("| -- St.  John's -- |") == ["|St. John's|"]
  expect lines_of("|--   Duke   --|") == ["|,Duke,|"]
  expect lines_of("Duke     ---|") == ["Duke,|"]
  expect lines_of("|---     Duke") == ["|,Duke"]
}

test "a name can be repeated along its line" {
  expect lines_of("North Carolina ---- NC ---|") == ["North Carolina|"]
  expect lines_of("|__NC____North Carolina") == ["|North Carolina"]
  expect lines_of("1___North__Carolina___|") == ["1 North Carolina|"]
  expect lines_of("|-- Duke --- Iowa --|") == ["|Duke --- Iowa|"]
}

test "a line with thousands of names doesn't take quadratic time" {
  expect lines_of("|" + "a--".repeat(10_000) + "b")[0].size == 30_002
}

test "a name can cover all of its line" {
  expect lines_of("|\n|Villanova\n|") == ["|Villanova"]
  expect lines_of("Ann ┐\n    ├ A\n Bo ┘") == ["Ann|", "|A", "Bo|"]
}

test "a line that stops short doesn't meet the upright" {
  expect lines_of("|-- Duke --  |") == ["|Duke"]
}

test "notes, headings and placeholders aren't names" {
  expect lines_of("EAST     Duke ---|") == ["Duke|"]
  expect lines_of("|   Game 1   |") == []
  expect lines_of("|\n| Game 1\n|") == []
  expect lines_of("|-- Champion: --- Duke --") == ["|Duke"]
  expect lines_of("|__Champion:____") == ["|"]
  expect lines_of("Alien: Covenant --|") == ["Alien: Covenant|"]
  expect lines_of("|-- ??? --|") == ["||"]
}
