import ./drawing
import ./reading { read }
import ./unreadable { Unreadable }

const two_sided = "Ann, Bo, >A, Cy, Di, >D, >Di"

test "the champion can be at the end of a stem" {
  above = """
                  __Di__
    Ann --+         |         +-- Cy
          +--- A ---+--- D ---+
    Bo ---+                   +-- Di
    """

  expect read(above) == two_sided
  expect read(above.replace("__Di__", each("  Di", "Di+--", "  +-- Di"))) == two_sided
  expect read(above.replace(" __Di__", "Di / Flo")).ends_with(">Di / Flo")
  expect read(above.replace("__Di__", each("", "______"))) == "Ann, Bo, >A, Cy, Di, >D, >"

  below = """
    Ann ──┐               ┌── Cy
          ├── A ──┬── D ──┤
    Bo ───┘       │       └── Di
                 -Di-
    """

  expect read(below) == two_sided
}

test "the finalists can come in at different heights" {
  text = """
    Ann --+
          +--- A ---+
    Bo ---+         +-- Di    +-- Cy
                    +--- D ---+
                              +-- Di
    """

  expect read(text) == two_sided
}

test "the champion can be between the finalists" {
  middle = each("--A--   -Di-   --D--", "--A---|--Di--|---D--", "--A--    Di    --D--")
  text = "Ann --+                    +-- Cy\n      +{middle}+\nBo ---+                    +-- Di"
  expect read(text) == two_sided
  expect read(text.replace("-A-", "---")) == "Ann, Bo, >, Cy, Di, >D, >Di"
}

test "a semifinal with a bye isn't taken for the final" {
  text = """
    Ann --+             +-- E
          +-- A --+     |       +-- Cy
    Bo ---+       +--E--+-- D --+
    Eve ----------+             +-- Di
    """

  expect read(text) == "Ann, Bo, >A, Eve, >E, Cy, Di, >D, >E"

  no_stem = text.replace("+-- E\n", "\n").replace("|       +-- Cy", "        +-- Cy")
  expect drawing.parse(no_stem) fails Unreadable { problem: :no_champion, .. }
}

test "a semifinal with a lone entrant isn't taken for a stem" {
  compact = """
    Ann_
    Bo__|_A_                  ____Cy
    Eve_____|_E__|_Di_|__D___|____Di
    """

  with_stem = """
    Ann_           Di
    Bo__|_A_       |          ____Cy
    Eve_____|_E____|_____D___|____Di
    """

  in_parts = """
    Ann ---------+                  +-- Cy
                 +- A -|- D -|- D --+
    Bo --+       |                  +-- Di
         +-- E --+
    Eve -+
    """

  expect read(in_parts) == "Ann, Bo, Eve, >E, >A, Cy, Di, >D, >D"
  expect drawing.parse(in_parts.replace("Ann ---------+", "Ann --------- +")) fails Unreadable {
    problem: :broken_upright,
    ..,
  }

  expect read(each(compact, with_stem)) == "Ann, Bo, >A, Eve, >E, Cy, Di, >D, >Di"
}

test "a finalist's line to a stem can have wide gaps" {
  text = """
                      Di
    Ann --+           |         +-- Cy
          +{each("--   A   --", "A-  ---  -A")}+--- D ---+
    Bo ---+                     +-- Di
    """

  expect read(text) == two_sided
}

test "two sides that don't meet are refused" {
  text = """
    Ann --+             +-- Cy
          +-- A --+     |
    Bo ---+       | D --+
                        +-- Di
    """

  expect drawing.parse(text) fails Unreadable { .. }
}

test "a stem with two champions is refused" {
  text = """
               Di --+-- Ann
    Ann --+         |         +-- Cy
          +--- A ---+--- D ---+
    Bo ---+                   +-- Di
    """

  expect drawing.parse(text) fails Unreadable { problem: :broken_upright, .. }
}
