// A dot, a quote or a slash against a name may be a corner, or the name's own punctuation.
import ./reading { problem_in, read }

test "a name can cover its whole line, up to a corner that's a dot" {
  expect read("Gonzaga .\n        +-- Yale\nYale ---'") == "Gonzaga, Yale, >Yale"
}

test "a name can reach a corner on either side, with the winner's name beyond it" {
  expect read("Gonzaga . Yale\n        +------\nYale123 '") == "Gonzaga, Yale123, >Yale"
  expect read("     Yale . Gonzaga\n   -------+\n          ' Yale123") == "Gonzaga, Yale123, >Yale"
  expect read("Gonzaga \\\n        +-- Yale\nYale123 /") == "Gonzaga, Yale123, >Yale"
}

test "a name can reach the corner of a step" {
  expect read("Gonzaga .\n        ' Gonz --.\n                 |-- Bo\nBo --------------'")
    == "Gonzaga, Bo, >Bo"
}

test "a dot can be the corner between a name and its winner's line" {
  expect read("Annette.-A\nBo ----'") == "Annette, Bo, >A"
}

test "punctuation that happens to be in line with an upright stays in its name" {
  above = " Acme Inc.\n---------+\n   Bo    +---\n---------+"
  expect read(above) == "Acme Inc., Bo, >"
  expect read("       St. Louis\n" + above.lines()[1..].join("\n")) == "St. Louis, Bo, >"

  stacked = "            ____Acme Inc.\n___O'Neil__|___________O'Neil"
  expect read(stacked) == "Acme Inc., O'Neil, >O'Neil"
}

test "a dot that stands alone is a corner even if its match is damaged" {
  text = """
    Gonzaga . Yale
            +--x---.
    Yale ---'      |---
    Duke ----------'
    """

  expect problem_in(text)?.problem == :broken_upright
  expect problem_in(text) == problem_in(text.replace(".", "+"))
}
