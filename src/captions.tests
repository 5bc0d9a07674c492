import ./drawing
import ./samples { to_postfix }

fn read(text: Str) -> Text { to_postfix(drawing.parse(text)) }

test "a region in the margin doesn't replace the name above a line" {
  text = """
               Duke
              --------+
                      | Duke
                      +--------+
               Dayton |        |
    EAST      --------+        | Iowa
                               +--------
               Iowa            |
              --------+        |
                      | Iowa   |
                      +--------+
               Kansas |
              --------+
    """

  expect read(text) == "Duke, Dayton, >Duke, Iowa, Kansas, >Iowa, >Iowa"
}

test "seeds in both margins don't replace the names above the lines" {
  text = """
        Duke                                 Utah
    1  ________                             ________ 2
               | Duke       Yale      Yale |
               |______    ______    _______|
        Iowa   |                           |  Yale
    4  ________|                           |________ 3
    """

  expect read(text) == "Duke, Iowa, >Duke, Utah, Yale, >Yale, >Yale"
}

test "a line with no name above it keeps the one in the margin" {
  text = """
          Duke
     1   --------+
                 | Duke
                 +--------+
          Dayton |        |
     4   --------+        | Iowa
                          +--------
          Iowa            |
     2   --------+        |
                 |        |
                 +--------+
                 |
    BYE  --------+
    """

  expect read(text) == "Duke, Dayton, >Duke, Iowa, >Iowa"
}

test "titles over half of the lines aren't names" {
  text = """
         Round 1                          Round 1
    Ann ---------+                      +--------- Cy
                 +- Ann -|- Cy -|- Cy --+
    Bo  ---------+                      +--------- Di
    """

  expect read(text) == "Ann, Bo, >Ann, Cy, Di, >Cy, >Cy"
}

test "another entrant's name isn't above a line" {
  text = """
    Michigan State --+
    Iowa State ------+-- Iowa --+
                                +-- Duke --
    Dayton ----------+-- Duke --+
    Duke ------------+
    """

  expect read(text) == "Michigan State, Iowa State, >Iowa, Dayton, Duke, >Duke, >Duke"
}
