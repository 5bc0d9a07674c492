import ./samples { label, postfix }

fn mark(entry: Str) -> Score {
  Contest(Results(postfix("Ann, Bo, >A, Cy, >")), none).mark(postfix(entry)).score
}

test "an entry with the same draw is scored" {
  expect mark("ANN, Bo., >A, Cy, >C") == Score { points: 1, remaining: 2 }
}

test "an entry with other entrants is refused" {
  expect mark("Bo, Ann, >B, Cy, >") fails :other_entrant(label("Bo"), "Ann")
  expect mark("An, Bo, >B, Cy, >") fails :other_entrant(label("An"), "Ann")
}

test "an entry with other matches is refused" {
  expect mark("Ann, Bo, Cy, >, >") fails :other_matches(label("Cy"))
  expect mark("Ann, Bo, >B") fails :other_matches(label("B"))
  expect mark("Ann, Bo, >B, Cy, >, Di, >") fails :other_matches(label("Di"))
}

test "a queried pick earns nothing, even if one of those it fits has won" {
  contest = Contest(Results(postfix("Ann, Al, >Ann, Cy, >")), none)
  expect contest.mark(postfix("Ann, Al, >A, Cy, >A")) == Marked {
    picks: [:clear(0), :clear(1), :ambiguous([0, 1]), :clear(3), :ambiguous([0, 1])],
    score: Score {},
  }
}

test "two entrants whose names differ only in accents or punctuation can't change places" {
  (a, b) = each(("Peña", "Pena"), (".NET", "NET"))
  contest = Contest(Results(postfix("{a}, {b}, >{a}")), none)
  expect contest.mark(postfix("{b}, {each(a, "{b}.")}, >{b}")) fails :other_entrant(label(b), a)
  expect contest.mark(postfix("{a}, {b}, >{a}")).score.points == 1
  expect contest.mark(postfix("{a}, {b}, >{b}")).score.points == 0

  // Spelling both alike moves nobody, though it leaves no way to pick one.
  expect contest.mark(postfix("{b}, {b}, >{b}")).picks[2] == :ambiguous([0, 1])
}

test "leaving out the seeds doesn't let two near-identical names change places" {
  (a, b) = each((".NET", "NET"), ("C#", "C"))
  contest = Contest(Results(postfix("1 {a}, 2 {b}, >1 {a}")), none)
  expect contest.mark(postfix("{b}, {a}, >{b}")) fails :other_entrant(label(b), "1 {a}")
}

test "an entry can't leave the # off an entrant" {
  contest = Contest(Results(postfix("C#, C, >C#")), none)
  expect contest.mark(postfix("C, {each("C#", "C.", "C")}, >C")) fails :other_entrant(
    label("C"),
    "C#",
  )
  expect contest.mark(postfix("C#, C, >C#")).score.points == 1
  expect contest.mark(postfix("C#, C, >C")).score.points == 0
}

test "a nickname won't do on an entrant's own line" {
  contest = Contest(Results(postfix("Ann=Nan, Bo, >Nan")), none)
  expect contest.mark(postfix("Nan=Nan, Bo, >Nan")) fails :other_entrant(label("Nan"), "Ann")
}
