// Helpers for the tests that run the real main on a simulated machine.
import server/scenarios { CommandResult, write_file }
import ./main

pub fn with_tool(scene: fn()) { scenarios.run(main.main, autostart: false, scene) }

pub fn refused(message: Str) -> CommandResult {
  CommandResult { exit_code: 2, stderr: "bracket: {message}\n" }
}

// Draws a bracket of four entrants. The winners are those of the semifinals, and then the final.
pub fn four(field: [Str], winners: [Str]) -> Text {
  """

    {on_line(field[0])}+
                       +{on_line(winners[0])}+
    {on_line(field[1])}+                   |
                                           +{on_line(winners[2])}
    {on_line(field[2])}+                   |
                       +{on_line(winners[1])}+
    {on_line(field[3])}+

    """
}

fn on_line(name: Str) -> Text {
  (if name.is_empty() { "" } else { "- {name} " }).pad_end(19, '-')
}

pub const west: [Str; 4] = ["Miami", "Maine", "Duke", "Iowa"]

// Runs a scene with results.txt and three entries, all drawn from `west`.
pub fn with_contest(scene: fn()) {
  with_tool(() => {
    write_file("results.txt", four(west, ["Miami", "", ""]))
    write_file("ann.txt", four(west, ["Mia", "D", "M"]))
    write_file("bo.txt", four(west, ["Main", "I", "M"]))
    write_file("cy.txt", four(west, ["M", "", "Miami"]))
    scene()
  })
}
