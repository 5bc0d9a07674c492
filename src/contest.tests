import ./samples { label, postfix }

fn mark(entry: Str) -> Score {
  Contest(Results(postfix("Ann, Bo, >A, Cy, >")), none).mark(postfix(entry)).score
}

test "an entry with the same draw is scored" {
  expect mark("ANN, Bo., >A, Cy, >C") == Score { points: 1, remaining: 2 }
}

test "an entry with other entrants is refused" {
  expect mark("Bo, Ann, >B, Cy, >") fails :other_entrant(label("Bo"), "Ann")
  expect mark("An, Bo, >B, Cy, >") fails :other_entrant(label("An"), "Ann")
}

test "an entry with other matches is refused" {
  expect mark("Ann, Bo, Cy, >, >") fails :other_matches(label("Cy"))
  expect mark("Ann, Bo, >B") fails :other_matches(label("B"))
  expect mark("Ann, Bo, >B, Cy, >, Di, >") fails :other_matches(label("Di"))
}

test "a queried pick earns nothing, even if one of those it fits has won" {
  contest = Contest(Results(postfix("Ann, Al, >Ann, Cy, >")), none)
  expect contest.mark(postfix("Ann, Al, >A, Cy, >A")) == Marked {
    picks: [:clear(0), :clear(1), :ambiguous([0, 1]), :clear(3), :ambiguous([0, 1])],
    score: Score {},
  }
}
