// Draws brackets of every shape in several styles, and checks that they're read back.
import ./drawing
import ./reading { read }
import ./sides { Side }
import ./sketches {
  Marks, Plan, Shape, Sketch, Style, Typing, captioned_styles, eight, five, full_draw, sketch,
  with_note,
}
import ./unreadable { Unreadable }

test "any bracket is read back as it was drawn" (
  halves: [Shape; 4],
  style: Style,
  plan: Plan,
  typing: Typing,
  has_champion: Bool,
) {
  drawn = sketch(halves, style, plan, typing, if has_champion { "Champ" } else { "" })
  if drawn.expected.contains(">") {
    expect read(drawn.text) == drawn.expected
  } else {
    expect drawing.parse(drawn.text) fails Unreadable { problem: :only_byes, .. }
  }
}

test "full draws of 4 to 64 are read back in every style" {
  quarter = full_draw(each(0..=4))
  drawn = sketch(
    [quarter, quarter, quarter, quarter],
    each(Style.all),
    each(Plan.all),
    each(Typing.all),
    each("Champ", ""),
  )
  expect read(drawn.text) == drawn.expected
}

test "a heading is left out of each winner's name, wherever the line and the name are" {
  drawn = sketch(five, each(Style.all), each(Plan.all), each(:indented, :at_left, :at_right))
  for slot in drawing.parse(drawn.text).slots {
    name = slot.label.text
    if slot.feeders is none or name.is_empty() { continue }

    for heading in ["W: ", "W:"] {
      typed = name[heading.size..].replace(" ", "x")
      text = drawn.text.replace(name, heading + typed)
      expect read(text) == drawn.expected.replace(name, typed)
    }
  }
}

// These have strokes on each side of the words, between them and nowhere.
const notes: List<Text> = [
  "Friday",
  "== EAST ==",
  "-- Pat",
  "Due Friday - noon",
  "Name: ___Pat___",
  "Name: Pat______",
  "Name: _________",
]

test "a note in the margin changes nothing, whichever row it's in" {
  (style, side, plan) = (each(Style.all), each(Side.all), each(Plan.all))
  drawn = sketch(eight, style, plan)
  first_row = drawn.text.lines().find_where(line => not line.is_blank()) else panic("it has rows")
  for row in 0..drawn.text.lines().size {
    for note in notes {
      text = with_note(drawn.text, row, side, note)

      // Plain text is the name of a champion's line that has none on it, as in "+---     Duke".
      is_champion = (plan == :rightward and text.contains("{style.level}    Friday"))
        or (plan == :leftward and text.contains("Friday    {style.level}"))

      // Where there are ticks, a note with strokes and no heading may be an entrant's lost line.
      is_suspect =
        plan == :ticks and row >= first_row - 1 and note != "Friday" and not note.has(':')
      if is_suspect {
        expect drawing.parse(text) fails Unreadable { problem: :loose_line, .. }
      } else if not (style.has_captions and is_champion) {
        expect read(text) == drawn.expected
      }
    }
  }
}

const plain_notes: List<Text> = [
  "", "1", "16", "(8)", "#2", "3.", "*", "EAST", "East:", "BYE", "EAST   4", "N-1 seed",
]

test "seeds and plain notes beside the lines never change names that are above them" (
  halves: [Shape; 4],
  style: u8,
  plan: Plan,
  typing: Typing,
  gap: u8,
  choices: [u8; 7],
) {
  drawn = sketch(halves, captioned_styles[Int(style) % captioned_styles.size], plan, typing)
  text =
    drawn.with_margins(Int(gap) % 6, at => plain_notes[Int(choices[at % 7]) % plain_notes.size])
  if drawn.expected.contains(">") {
    expect read(text) == drawn.expected
  } else {
    expect drawing.parse(text) fails Unreadable { problem: :only_byes, .. }
  }
}

test "a note beside every line changes nothing, however near it is" {
  drawn = sketch(five, each(captioned_styles), each(Plan.all), each(Typing.all))
  for gap in 0..=3 {
    for note in plain_notes {
      expect read(drawn.with_margins(gap, _ => note)) == drawn.expected
    }
  }
}

test "names above the lines are the entrants just when more than half of the lines have one" {
  halves: [Shape; 4] = [
    :entrant,
    each(Shape.entrant, Shape.bye),
    :entrant,
    each(Shape.entrant, five[1]),
  ]
  drawn = sketch(halves, each(captioned_styles), each(Plan.all))
  entrants = drawing.parse(drawn.text).slots.filter(slot => slot.feeders is none)
  for erased in 0..1 << entrants.size {
    var (text, names) = (copy drawn.text, entrants.map(slot => slot.label.text))
    for at, edit name in names {
      if ((erased >> at) & 1) == 0 { continue }
      text = text.replace(name, " ".repeat(name.size))
      name = ""
    }

    if halves[1] == :bye { names.insert(1, "BYE") }
    are_above = 2 * names.count(name => not name.is_empty()) > names.size
    expected = List.filled_by(names.size, at => if are_above and not names[at].is_empty() {
      names[at]
    } else {
      "Side{at}"
    })

    found = drawing.parse(Sketch { ..drawn, text }.with_margins(2, at => "Side{at}"))
    expect found.slots.filter(slot => slot.feeders is none).map(slot => slot.label.text)
      == expected.filter(name => name != "BYE")
  }
}

// Each of these is as long as the "St. N-" that it stands in for, so nothing moves.
const punctuated: List<Text> = [
  "J.-L. ",
  "St.-Et",
  "Ab - C",
  "Ab -Cd",
  "Ab- Cd",
  "A -- B",
  "Ab--Cd",
  "Ab – C",
  "E = mc",
  "Ka'-u ",
  "A,-B/C",
  "A - B-",
]

test "a name reads the same on its line and above it, however it's punctuated" {
  drawn = sketch(five, each(Style.all), each(Plan.all), each(Typing.all))
  for start in punctuated {
    renamed = drawn.with_names(start)
    expect read(renamed.text) == renamed.expected
  }
}

test "seeds in the margins don't replace names above the lines, however they're punctuated" {
  drawn = sketch(five, each(captioned_styles), each(Plan.all), each(Typing.all))
  for start in punctuated {
    renamed = drawn.with_names(start)
    text = renamed.with_margins(1, at => "{at + 1}")
    expect read(text) == renamed.expected
  }
}

const cornered_styles: List<Style> = [
  :plain,
  :captioned,
  :dashed,
  :cornered,
  :tight_captions,
  :compact,
]

fn check_corners(drawn: Sketch, is_spaced: Bool) {
  expected = read(drawn.with_corners(:pluses, is_spaced))
  if not is_spaced { expect expected == drawn.expected }
  for marks in Marks.all {
    expect read(drawn.with_corners(marks, is_spaced)) == expected
  }
}

test "every kind of corner reads as a plus does, however near the names come" {
  drawn = sketch(five, each(cornered_styles), each(Plan.all), each(Typing.all))
  for start in ["St. N-", "J.-L. ", "O'Neil", "AC/DC "] {
    for is_spaced in [false, true] { check_corners(drawn.with_names(start), is_spaced) }
  }
}

test "any bracket reads the same with every kind of corner" (
  halves: [Shape; 4],
  style: u8,
  plan: Plan,
  typing: Typing,
  is_spaced: Bool,
) {
  drawn = sketch(halves, cornered_styles[Int(style) % cornered_styles.size], plan, typing)
  if drawn.expected.contains(">") { check_corners(drawn, is_spaced) }
}
