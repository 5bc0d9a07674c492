// Helpers and sample drawings for the tests that read a drawing.
import ./bracket { Position }
import ./drawing
import ./samples { to_postfix }
import ./unreadable { Problem, Unreadable }

// Returns the bracket in postfix, as samples.tests writes it.
pub fn read(text: Str) -> Text { to_postfix(drawing.parse(text)) }

pub fn problem_in(text: Str) -> Unreadable? {
  _ = drawing.parse(text) catch e { return e }
  none
}

pub fn refusal(problem: Problem, row: Int, column: Int) -> Unreadable {
  Unreadable { problem, position: Position { row, column } }
}

pub const dashed_four = """
  Ann --+
        +-- A --+
  Bo ---+       |
                +-------
  Cy ---+       |
        +-- D --+
  Di ---+
  """

pub const underscored_eight = """
  _Ann____                                              ____Ed__
          |_Ann____                            ____Ed__|
  _Bo_____|        |                          |        |____Flo_
                   |_Cy____|___Cy___|_____Ed__|
  _Cy_____         |                          |         ____Gus_
          |_Cy_____|                          |____Gus_|
  _Di_____|                                            |____Hal_
  """
