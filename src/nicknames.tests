import ./samples { postfix }

// Returns each entrant's nicknames, with slashes between them.
fn listed(draw: Str, text: Str) -> List<Text> {
  parse(text, postfix(draw)).map(nicknames => nicknames.join("/"))
}

test "an entrant may have several lines, and entrants may share a nickname" {
  text = """
    // Auburn = Comment
    Auburn = Tigers, War Eagle

      // So is this
    \u{a0}
    Clemson=Tigers,, ?,
    Auburn = E=mc2
    """

  saved = each(text, "\u{feff}{text}", text.replace("\n", "\r\n"))
  expect listed("Auburn, Clemson, >Auburn", saved) == ["Tigers/War Eagle/E=mc2", "Tigers", ""]
  expect listed("Auburn, Clemson", "") == ["", ""]
}

test "the name may differ in case, accents, punctuation and seed" {
  entrant = each("San José St.", "2 San José St.", "San José St. (2)")
  name = each("SAN JOSE ST", "San-José St", "(2) San José St.", "7 San Jose St", "San José St. (7)")
  expect listed("Duke, {entrant}", "{name} = SJSU") == ["", "SJSU"]
}

test "a line for someone who isn't in the draw is ignored, and a short name is nobody's" {
  expect listed("Connecticut, Stetson", "{each("Gonzaga", "Conn")} = Zags, Stetson") == ["", ""]
}

test "the name goes to the entrant that it's closest to" {
  expect listed("Peña, Pena", "Pena = A\n3 Peña = B") == ["B", "A"]
  expect listed("Michigan St., Michigan", "Michigan = Blue") == ["", "Blue"]
  expect listed("21 Jump Street, 22 Jump Street", "22 Jump Street = Sequel") == ["", "Sequel"]
}

test "a malformed line is refused, whoever it's for" {
  name = each("Ann", "Zed")
  (line, problem) = each(
    ("{name}: Nan", Problem.no_equals),
    ("/ {name}", Problem.no_equals),
    (" = {name}", Problem.no_name),
    ("? = {name}", Problem.no_name),
    ("{name} =", Problem.no_nickname),
    ("{name} = , ?", Problem.no_nickname),
  )

  expect listed("Ann, Bo", "// Note\n\nBo = Beau\n{line}\n=") fails BadLine { row: 4, problem }
}

test "a name that's equally two entrants' is refused" {
  (draw, name) = each(
    ("Qualifier, Qualifier", "Qualifier"),
    ("1 Qualifier, 2 Qualifier", "Qualifier"),
    ("1 Qualifier, 2 Qualifier", "3 Qualifier"),
    ("Peña, Pena", "Péna"),
  )

  expect listed(draw, "{name} = Q") fails BadLine {
    row: 1,
    problem: :several_entrants(name, [0, 1]),
  }
}

test "a nickname can't be another entrant's full name, but may be its own or a short one" {
  nickname = each("Michigan", "MICHIGAN.", "Míchigan", "Michigan (3)")
  expect listed("Michigan St., 3 Michigan", "Michigan St = MSU, {nickname}") fails BadLine {
    row: 1,
    problem: :full_name(nickname, 1),
  }

  expect listed("Michigan St., Michigan", "Michigan St = Mich, Michigan St")
    == ["Mich/Michigan St", ""]
}

test "any text is read or refused, and gives no nickname to a winner's line" (text: Text) {
  found = listed("Ann, Bo, >Ann", "Ann = {text}") catch _ { return }
  expect found[2].is_empty()
}
