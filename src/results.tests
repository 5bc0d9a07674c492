import ./samples { postfix }

test "an entrant is in until it loses" {
  results = Results(postfix("Ann, Bo, >A, Cy, Di, >, >"))
  expect [0, 1, 3, 4].map(entrant => results.is_still_in(entrant)) == [true, false, true, true]

  finished = Results(postfix("Ann, Bo, >A, Cy, Di, >D, >D"))
  expect [0, 1, 3, 4].map(entrant => finished.is_still_in(entrant)) == [false, false, false, true]
}

test "unclear results are refused" {
  expect Results(postfix("Ann, Al, >A, Cy, Di, >Bo, >")) fails Doubtful { slots: [2, 5] }
}

test "a match can't be won before both of its entrants are known" {
  expect Results(postfix("Ann, Bo, >A, Cy, Di, >, >A")) fails Doubtful { slots: [6] }
  expect Results(postfix("Ann, Bo, >, Cy, Di, >C, >C")) fails Doubtful { slots: [6] }
}

test "only the entrants' own lines have seeds" {
  expect Results(postfix("1 Ann, Bo, >2 Bo, Cy (12), >")).seeds == [1, none, none, 12, none]
}
