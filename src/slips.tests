// Damages generated drawings in every place, and checks that no entrant is lost unnoticed.
import ./bracket { Bracket }
import ./contest { Contest }
import ./drawing
import ./grid { Grid }
import ./layout { Layout }
import ./meeting
import ./results { Results }
import ./samples { postfix }
import ./sketches { Plan, Style, captioned_styles, eight, five, lopsided, sketch }
import ./steps
import ./strokes

fn pairings(bracket: Bracket) -> Text {
  bracket.slots.map(slot => if slot.feeders is none { "e" } else { "m" }).join("")
}

// Damage may spoil a name, which then shows as a query or as a different draw.
fn check_slips(original: Str) {
  expected = pairings(drawing.parse(original))
  slip = each("delete", "insert", "enter", "blank", "letter", "shift", "word")
  for at in 0..original.char_count() {
    var chars = original.char_list()
    match slip {
      "delete" => _ = chars.remove(at)
      "insert" => chars.insert(at, ' ')
      "enter" => chars.insert(at, '\n')
      "blank" => chars[at] = ' '
      "letter" => chars[at] = 'x'
      "shift" => for _ in 0..3 { chars.insert(at, ' ') }
      else => for over in at..min(at + 4, chars.size) {
        if chars[over] == '\n' { break }
        chars[over] = 'x'
      }
    }

    damaged = chars.map(c => "{c}").join("")
    bracket = drawing.parse(damaged) catch _ { continue }
    expect pairings(bracket) == expected
  }
}

test "one slip of the keyboard never changes the matches unnoticed" {
  set_time_limit(120s)
  check_slips(sketch(five, each(Style.all), each(Plan.all)).text)
}

test "seeds in the margins don't let a slip of the keyboard go unnoticed" {
  set_time_limit(120s)
  drawn = sketch(five, each(captioned_styles), each(:rightward, :leftward, :short_stem, :ticks))
  text = drawn.with_margins(each(1, 2), at => "{at + 1}")
  check_slips(text.lines().map(line => line.trim_prefix(" ".repeat(11))).join("\n"))
}

test "a row that's pushed out of line never loses the matches behind it" {
  rows = sketch(lopsided, each(Style.all), each(Plan.all)).text.lines()
  expected = pairings(drawing.parse(rows.join("\n")))
  indent = " ".repeat(each(1..=4))
  for at in 0..rows.size {
    damaged = List.filled_by(rows.size, row => (if row == at { indent } else { "" }) + rows[row])
    bracket = drawing.parse(damaged.join("\n")) catch _ { continue }
    expect pairings(bracket) == expected
  }
}

// What's left of a match can be a sound step. In a compact bracket, a match with a lone entrant can
// also be a sound stem, once the real one has gone.
fn has_lookalike(text: Str) -> Bool {
  grid = Grid(text)
  layout = Layout(steps.straighten(grid, strokes.trace(grid)))
  stem = meeting.find(layout)?.stem
  layout.figure.uprights.any(upright => upright.is_step)
    or (layout.is_compact() and layout.forks.any((_, fork) => fork.upright == stem))
}

// Returns a contest with this bracket's draw, in which nothing has been played.
fn unplayed(bracket: Bracket) -> Contest {
  lines = bracket.slots.map(slot => if slot.feeders is none { slot.label.text } else { ">" })
  Contest(Results(postfix(lines.join(", "))), none)
}

// This is where the rule about broken drawings stops.
test "a lost or repeated row changes the draw only if it leaves a sound one, which isn't scored" {
  style = each(Style.all)
  rows = sketch(each(eight, lopsided), style, each(Plan.all)).text.lines().map(row => "{row}")
  sound = drawing.parse(rows.join("\n"))
  slip = each("delete", "erase", "repeat")
  for at in 0..rows.size {
    var damaged = copy rows
    match slip {
      "delete" => _ = damaged.remove(at)
      "erase" => damaged[at] = ""
      else => damaged.insert(at, rows[at])
    }

    text = damaged.join("\n")
    bracket = drawing.parse(text) catch _ { continue }
    if pairings(bracket) != pairings(sound) {
      expect slip != "repeat" and style is :plain | :boxed | :compact and has_lookalike(text)
      expect unplayed(sound).mark(bracket) fails _
      expect unplayed(bracket).mark(sound) fails _
    }
  }
}

test "no scribble makes the reader panic" (marks: List<(u16, u8)>, style: Style, plan: Plan) {
  alphabet = "|+-_/\\.':x \t\n┐┘東".char_list()
  var chars = sketch(five, style, plan).text.char_list()
  for (at, mark) in marks {
    chars[Int(at) % chars.size] = alphabet[Int(mark) % alphabet.size]
  }

  _ = drawing.parse(chars.map(c => "{c}").join("")) catch _ { return }
}
