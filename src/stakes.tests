import ./samples { postfix }

test "points double in each round, unless they're given" {
  bracket = postfix("A, B, >, C, D, >, >")
  expect for_slots(bracket, none) == [0, 0, 1, 0, 0, 1, 2]
  expect for_slots(bracket, [10, 15]) == [0, 0, 10, 0, 0, 10, 15]
  expect for_slots(bracket, [10]) fails :wrong_count(2)
  expect for_slots(bracket, [1, 2, 3]) fails :wrong_count(2)
}

test "both semifinals are worth the same, even if byes led to one" {
  expect for_slots(postfix("A, B, >, C, >, D, E, >, >"), none) == [0, 0, 1, 0, 2, 0, 0, 2, 4]
}

test "a ladder that's too long to double is refused" {
  ladder = postfix("A" + ", B, >".repeat(70))
  expect for_slots(ladder, none) fails :too_large
  expect for_slots(ladder, List.filled(70, 1)).sum() == 70
}

test "the points can double for 57 rounds, and no more" {
  expect for_slots(postfix("A" + ", B, >".repeat(57)), none).last() == 1 << 56
  expect for_slots(postfix("A" + ", B, >".repeat(58)), none) fails :too_large
}

test "points whose total would overflow are refused" {
  expect for_slots(postfix("A" + ", B, >".repeat(127)), List.filled(127, 1 << 56)) succeeds
  expect for_slots(postfix("A" + ", B, >".repeat(128)), List.filled(128, 1 << 56)) fails :too_large
}

test "a bonus is refused if the total could overflow, or nobody has a seed" {
  results = Results(postfix("1 A, B, >, C, >"))
  largest = (Int.max_value() - 3) / 2
  expect check_bonus(results, [0, 0, 1, 0, 2], largest) succeeds
  expect check_bonus(results, [0, 0, 2, 0, 2], largest) fails :bonus_too_large
  expect check_bonus(results, [0, 0, 0, 0, 0], Int.max_value()) fails :bonus_too_large
  expect check_bonus(Results(postfix("A, B, >1 A")), [0, 0, 1], 0) fails :no_seeds
}
