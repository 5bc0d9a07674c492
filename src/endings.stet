// Proves that the remaining score is the most that can still be won. Nothing here is ever run.
import ./bracket { Bracket }
import ./picks { Pick, comes_from_a_feeder, may_be }
import ./results { Results }
import ./scoring
import ./stakes { Bonus }
import ./upsets

// An ending is a way for the tournament to finish. It gives the entrant in every slot.
pub spec fn is_ending(results: Results, ending: [Int]) -> Bool {
  ending.size == results.winners.size
    and every at in 0..ending.size { is_possible(results, ending, at) }
}

// A result stands, and a match is won by one of the two who reach it.
spec fn is_possible(results: Results, ending: [Int], at: Int) -> Bool {
  if results.winners[at] is some(winner) and ending[at] != winner { return false }
  feeders = results.bracket.slots[at].feeders else return true
  ending[at] == ending[feeders.first] or ending[at] == ending[feeders.second]
}

pub spec fn final_points(ending: [Int], picks: [Pick], stakes: [Size]) -> Int {
  range_list(0, picks.size).sum(at => if is_right(picks[at], ending[at]) { stakes[at] } else { 0 })
}

spec fn is_right(pick: Pick, winner: Int) -> Bool { pick is :clear(entrant) and entrant == winner }

pub spec fn final_bonuses(results: Results, ending: [Int], picks: [Pick], bonus: Int) -> Int {
  range_list(0, picks.size)
    .sum(at => if upset_happens(results, ending, picks, at) { bonus } else { 0 })
}

// The entry calls an upset in this match, the favorite reaches it, and the underdog wins it.
spec fn upset_happens(results: Results, ending: [Int], picks: [Pick], at: Int) -> Bool {
  feeders = results.bracket.slots[at].feeders else return false
  is_right(picks[at], ending[at]) and any favorite: Size {
    upsets.calls_upset(results, picks, at, favorite)
      and (ending[feeders.first] == favorite or ending[feeders.second] == favorite)
  }
}

spec fn bonuses_won_and_open(results: Results, picks: [Pick], bonus: Int) -> Int {
  range_list(0, picks.size).sum(at => scoring.bonus_won(results, at, picks, bonus))
    + range_list(0, picks.size).sum(at => scoring.bonus_open(results, at, picks, bonus))
}

spec fn points_and_remaining(results: Results, picks: [Pick], stakes: [Size]) -> Int {
  range_list(0, picks.size).sum(at => scoring.won(results, at, picks[at], stakes[at]))
    + range_list(0, picks.size).sum(at => scoring.open(results, at, picks[at], stakes[at]))
}

// The ending in which every pick that can still come true does.
pub spec fn best_ending(results: Results, picks: [Pick]) -> [Int] {
  range_list(0, picks.size).map(at => best_winner(results, picks, at))
}

spec fn best_winner(results: Results, picks: [Pick], at: Int) -> Int {
  decreases at

  if not 0 <= at < results.winners.size { return at }
  if results.winners[at] is some(winner) { return winner }
  feeders = results.bracket.slots[at].feeders else return at
  second = best_winner(results, picks, feeders.second)
  if is_wanted(results.bracket, picks, at, second) {
    second
  } else {
    best_winner(results, picks, feeders.first)
  }
}

// A line that's queried goes to whoever is next picked clearly, on the way to the final.
spec fn is_wanted(bracket: Bracket, picks: [Pick], at: Int, entrant: Int) -> Bool {
  decreases bracket.slots.size - at

  if not 0 <= at < min(picks.size, bracket.slots.size) { return false }
  if picks[at] is :clear(picked) { return picked == entrant }
  later = bracket.next[at] else return false
  is_wanted(bracket, picks, later, entrant)
}

// The two lemmas that follow compare the totals line by line.
pub proof fn all_can_be_won(results: Results, picks: [Pick], stakes: [Size]) {
  require picks.size == results.winners.size and stakes.size == picks.size
  require every at in 0..picks.size { comes_from_a_feeder(results.bracket, picks, at) }

  spec ending = best_ending(results, picks)
  claim is_ending(results, ending)
  claim final_points(ending, picks, stakes) == points_and_remaining(results, picks, stakes)

  prove every at in 0..picks.size {
    (if is_right(picks[at], ending[at]) { stakes[at] } else { 0 })
      == scoring.won(results, at, picks[at], stakes[at])
        + scoring.open(results, at, picks[at], stakes[at])
  } by {
    if picks[at] is :clear(entrant) and results.winners[at] is none {
      if results.has_lost(entrant) {
        loser_wins_nothing(results, ending, entrant, at)
      } else {
        wanted_entrant_wins(results, picks, entrant, at)
      }
    }
  }
}

pub proof fn no_more_can_be_won(results: Results, picks: [Pick], stakes: [Size], ending: [Int]) {
  require picks.size == results.winners.size and stakes.size == picks.size
  require is_ending(results, ending)

  claim final_points(ending, picks, stakes) <= points_and_remaining(results, picks, stakes)

  prove every at in 0..picks.size {
    (if is_right(picks[at], ending[at]) { stakes[at] } else { 0 })
      <= scoring.won(results, at, picks[at], stakes[at])
        + scoring.open(results, at, picks[at], stakes[at])
  } by {
    if picks[at] is :clear(entrant) and results.winners[at] is none and results.has_lost(entrant) {
      loser_wins_nothing(results, ending, entrant, at)
    }
  }
}

// The same ending gives all of the bonuses too, since each favorite is a pick on a feeding line.
pub proof fn all_bonuses_can_be_won(results: Results, picks: [Pick], bonus: Bonus) {
  require picks.size == results.winners.size
  require every at in 0..picks.size { comes_from_a_feeder(results.bracket, picks, at) }

  spec ending = best_ending(results, picks)

  require is_ending(results, ending)

  claim final_bonuses(results, ending, picks, bonus) == bonuses_won_and_open(results, picks, bonus)

  prove every at in 0..picks.size {
    (if upset_happens(results, ending, picks, at) { bonus } else { 0 })
      == scoring.bonus_won(results, at, picks, bonus)
        + scoring.bonus_open(results, at, picks, bonus)
  } by {
    happened_or_can_happen(results, picks, bonus, ending, at)
    if results.winners[at] is none and results.bracket.slots[at].feeders is some(feeders) {
      pick_comes_true(results, picks, feeders.first)
      pick_comes_true(results, picks, feeders.second)
    }
  }
}

pub proof fn no_more_bonuses_can_be_won(
  results: Results,
  picks: [Pick],
  bonus: Bonus,
  ending: [Int],
) {
  require picks.size == results.winners.size and is_ending(results, ending)

  claim final_bonuses(results, ending, picks, bonus) <= bonuses_won_and_open(results, picks, bonus)

  prove every at in 0..picks.size {
    (if upset_happens(results, ending, picks, at) { bonus } else { 0 })
      <= scoring.bonus_won(results, at, picks, bonus)
        + scoring.bonus_open(results, at, picks, bonus)
  } by {
    happened_or_can_happen(results, picks, bonus, ending, at)
  }
}

// A played match's bonus is settled. One to come can be earned only if it's still open.
proof fn happened_or_can_happen(
  results: Results,
  picks: [Pick],
  bonus: Bonus,
  ending: [Int],
  at: Size,
) {
  require picks.size == results.winners.size and at < picks.size
  require is_ending(results, ending)

  spec earned = if upset_happens(results, ending, picks, at) { bonus } else { 0 }
  claim if results.winners[at] is none {
    earned <= scoring.bonus_open(results, at, picks, bonus)
  } else {
    earned == scoring.bonus_won(results, at, picks, bonus)
  }

  if results.winners[at] is none and results.bracket.slots[at].feeders is some(feeders) {
    prove every entrant: Size {
      if results.has_lost(entrant) {
        ending[feeders.first] != entrant and ending[feeders.second] != entrant
      }
    } by {
      loser_reaches_nothing(results, ending, entrant, feeders.first, at)
      loser_reaches_nothing(results, ending, entrant, feeders.second, at)
    }
  }
}

proof fn pick_comes_true(results: Results, picks: [Pick], at: Size) {
  require at < picks.size and picks.size == results.winners.size
  require every line in 0..picks.size { comes_from_a_feeder(results.bracket, picks, line) }

  claim if picks[at] is :clear(entrant) and not results.has_lost(entrant) {
    best_ending(results, picks)[at] == entrant
  }

  if picks[at] is :clear(entrant) and not results.has_lost(entrant) {
    wanted_entrant_wins(results, picks, entrant, at)
  }
}

// A pick comes from a feeder, so an entrant who hasn't lost can win every match on the way to it.
proof fn wanted_entrant_wins(results: Results, picks: [Pick], entrant: Size, at: Size) {
  require at < picks.size and picks.size == results.winners.size
  require every line in 0..picks.size { comes_from_a_feeder(results.bracket, picks, line) }

  require may_be(picks[at], entrant) and is_wanted(results.bracket, picks, at, entrant)
  require not results.has_lost(entrant)
  decreases at

  claim best_winner(results, picks, at) == entrant

  if results.bracket.slots[at].feeders is some(feeders) {
    from = if may_be(picks[feeders.first], entrant) { feeders.first } else { feeders.second }

    wanted_entrant_wins(results, picks, entrant, from)
    if results.winners[at] is none {
      second = best_winner(results, picks, feeders.second)
      only_one_is_wanted(results.bracket, picks, at, entrant, second)
    }
  }
}

proof fn only_one_is_wanted(bracket: Bracket, picks: [Pick], at: Size, a: Int, b: Int) {
  decreases bracket.slots.size - at
  claim if is_wanted(bracket, picks, at, a) and is_wanted(bracket, picks, at, b) { a == b }

  if at < bracket.slots.size and bracket.next[at] is some(later) {
    only_one_is_wanted(bracket, picks, later, a, b)
  }
}

// To reach a match to come, an entrant has to have won all of its matches that were played.
proof fn loser_wins_nothing(results: Results, ending: [Int], entrant: Size, at: Size) {
  require is_ending(results, ending) and at < ending.size
  require results.has_lost(entrant) and results.winners[at] is none

  claim ending[at] != entrant

  if ending[at] == entrant {
    prove every from in 0..ending.size {
      if results.winners[from] == entrant {
        results.bracket.next[from] is some(later) and ending[later] == entrant
      }
    } by {
      if at < from {
        earlier_match_is_played(results, ending, at, from)
      } else {
        goes_on(results, ending, from, at)
      }
    }
  }
}

// Nor can an entrant who has lost be on a line that feeds a match to come.
proof fn loser_reaches_nothing(
  results: Results,
  ending: [Int],
  entrant: Size,
  line: Size,
  at: Size,
) {
  require is_ending(results, ending) and line < ending.size and results.bracket.next[line] == at
  require results.has_lost(entrant) and results.winners[at] is none

  claim ending[line] != entrant

  loser_wins_nothing(results, ending, entrant, at)
  if ending[line] == entrant {
    prove every from in 0..ending.size {
      if results.winners[from] == entrant and from != line {
        results.bracket.next[from] is some(later) and ending[later] == entrant
      }
    } by {
      if line < from { goes_on(results, ending, line, from) }
      if from < line { goes_on(results, ending, from, line) }
    }
  }
}

// An entrant who is in two slots has won the match that the earlier one feeds.
proof fn goes_on(results: Results, ending: [Int], early: Size, late: Size) {
  require is_ending(results, ending)
    and early < late < ending.size
    and ending[early] == ending[late]
  decreases early + late

  claim results.bracket.next[early] is some(later)
    and later <= late
    and ending[later] == ending[early]

  starts_no_later(results, ending, early)
  if results.bracket.slots[late].feeders is some(feeders) {
    from = if ending[feeders.first] == ending[late] { feeders.first } else { feeders.second }
    if from > early { goes_on(results, ending, early, from) }
    if from < early { goes_on(results, ending, from, early) }
  }
}

// An entrant is numbered by its own slot, which comes before all of its matches.
proof fn starts_no_later(results: Results, ending: [Int], at: Size) {
  require is_ending(results, ending) and at < ending.size
  decreases at

  claim ending[at] <= at

  if results.bracket.slots[at].feeders is some(feeders) {
    starts_no_later(results, ending, feeders.first)
    starts_no_later(results, ending, feeders.second)
  }
}

proof fn earlier_match_is_played(results: Results, ending: [Int], early: Size, late: Size) {
  require is_ending(results, ending)
    and early < late < ending.size
    and ending[early] == ending[late]
  require results.winners[late] is not none
  decreases late

  claim results.winners[early] is not none

  starts_no_later(results, ending, early)
  if results.bracket.slots[late].feeders is some(feeders) {
    from = if ending[feeders.first] == ending[late] { feeders.first } else { feeders.second }
    if from > early { earlier_match_is_played(results, ending, early, from) }
    if from < early { goes_on(results, ending, from, early) }
  }
}
