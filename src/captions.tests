// A blank line takes the name that's just above it.
import ./reading { read }

test "names can be above their lines" {
  drawing = """
     Ann
    ------+ A
     Bo   +-----+
    ------+     | Champion:
                +-----
     Cy         |
    ------------+
    """

  expect read(drawing) == "Ann, Bo, >A, Cy, >"
  expect read(drawing.replace("Champion:", "Cy")) == "Ann, Bo, >A, Cy, >Cy"
}

test "a name that sticks out past its line isn't taken by a blank line in its row" {
  text = """
     Ann        _______     Cynthia
    -----+         |         +------
     Bo  +--- A ---+--- D ---+ Di
    -----+                   +------
    """

  expect read(text) == "Ann, Bo, >A, Cynthia, Di, >D, >"
}

test "a blank champion's line doesn't take a name that's above another line" {
  text = """
     Ann                                 Cy
    _____                               _____
         |  Bo        _____        Di  |
     Bo  |______        |        ______|  Di
    _____|      |_______|_______|      |_____
                |               |
     Ed         |               |  Flo
    ____________|               |____________
    """

  expect read(text) == "Ann, Bo, >Bo, Ed, >, Cy, Di, >Di, Flo, >, >"
}

test "each name on a line in three parts can be on it or above it, or cover its part" {
  var above = "", on = ""
  for at, name in ["Annie", "Diana", "Diane"] {
    // A middle part that's covered looks like one name with gaps around it.
    (upper, lower) = match if at == 1 {
      each("on", "above")
    } else {
      each("on", "above", "cover")
    } {
      "on" => (" ".repeat(7), "-{name}-")
      "above" => (" {name} ", "-".repeat(7))
      else => (" ".repeat(7), if at == 0 { "{name}  " } else { "  {name}" })
    }

    above += "{upper}   "
    on += "{lower}   "
  }

  text = """
    Ann -+{above[..27]}+- Cy
         +{on[..27]}+
    Bo --+{" ".repeat(27)}+- Di
    """

  expect read(text) == "Ann, Bo, >Annie, Cy, Di, >Diane, >Diana"
}
