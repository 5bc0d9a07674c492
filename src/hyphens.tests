// A hyphen beside a dot or a blank may be part of a name, or a stroke of its line.
import ./reading { problem_in, read }

test "a seed in the margin doesn't replace a name with a hyphen beside a dot or a blank" {
  text = """
       Loyola - Chicago
    1 -------------------+ Loyola - Chicago
       St.-Etienne       +-------------------+
    4 -------------------+                   |
       Duke                                  +-------
    2 ---------------------------------------+
    """

  expect read(text) == "Loyola - Chicago, St.-Etienne, >Loyola - Chicago, Duke, >"
}

test "a hyphenated name that covers its line stays there, over another entrant's line" {
  text = """
    _Ann_________+
    J.-L. Struff |_Ann_+
    _Cy__________+     |_Cy_
    _Di__________|_Cy__|
    """

  expect read(text) == "Ann, J.-L. Struff, >Ann, Cy, Di, >Cy, >Cy"
  expect read("Duke\n1 ----------+\nSt.-Etienne +---\n4 ----------+") == "Duke, St.-Etienne, >"
}

test "one stroke before a bare corner doesn't join a name to the one above the next line" {
  expect read("Annie - Ann\n       |-----\nBo ----") == "Annie, Bo, >Ann"
}

test "a line that has come away with its dot isn't taken for a name" {
  text = """
    _Ann_.             ._ Cy
    _Bo__|_A_|_A_|_D_|____Di
    """

  expect problem_in(text)?.problem == :loose_line
}
