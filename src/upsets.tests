import ./picks { resolve }
import ./samples { postfix }

// Returns the favorite whom the entry picks to be upset in the last match.
fn called(results: Str, entry: Str) -> Size? {
  picks = resolve(postfix(entry))
  favorite_called_against(Results(postfix(results)), picks, picks.size - 1)
}

test "an underdog has a larger seed than the favorite, or none" {
  (favorite, underdog) =
    each(("5 Ann", "12 Bo"), ("Ann (9)", "Bo (10)"), ("99 Ann", "Bo"), ("0 Ann", "1 Bo"))
  expect called("{favorite}, {underdog}, >", "Ann, Bo, >Bo") == 0
  expect called("{underdog}, {favorite}, >", "Bo, Ann, >Bo") == 1
  expect called("{favorite}, {underdog}, >", "Ann, Bo, >Ann") is none
  expect called("{underdog}, {favorite}, >", "Bo, Ann, >Ann") is none
}

test "equal seeds, or none, make no upset" {
  results = each("8 Ann, 8 Bo, >", "08 Ann, Bo (8), >", "Ann, Bo, >")
  expect called(results, "Ann, Bo, >{each("Ann", "Bo")}") is none
}

test "the seeds in an entry play no part" {
  expect called("Ann, Bo, >", "1 Ann, 2 Bo, >Bo") is none
  expect called("1 Ann, Bo, >", "Ann, 1 Bo, >Bo") == 0
}

test "no upset is called if any of the three lines is queried or blank" {
  results = "1 Ann, 2 Al, >, 3 Cy, 4 Cal, >, >"
  expect called(results, "Ann, Al, >Al, Cy, Cal, >Cy, >Cy") == 1
  expect called(results, "Ann, Al, >{each("A", "Zed", "")}, Cy, Cal, >Cy, >Cy") is none
  expect called(results, "Ann, Al, >Al, Cy, Cal, >{each("C", "Zed", "")}, >Cy") is none
  expect called(results, "Ann, Al, >Al, Cy, Cal, >Cal, >{each("Cy", "Zed", "")}") is none
}
