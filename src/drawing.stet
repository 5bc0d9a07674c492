// Recovers the matches from a drawing's uprights and lines.
import unicode
import ./bracket { Bracket, Feeders, Label }
import ./damage
import ./dots
import ./grid { Grid }
import ./layout { Fork, Layout }
import ./margin_cuts
import ./margins
import ./meeting { Meeting }
import ./names
import ./steps
import ./strokes { Arm, Figure }
import ./unreadable { Problem, Unreadable }

// If there are `nicknames`, they're for each slot of the draw that's expected.
pub fn parse(drawing: Str, nicknames: [List<Text>] = []) -> Bracket {
  grid = Grid(drawing)
  cornered = dots.as_corners(grid) else return read_grid(grid, nicknames)

  // Punctuation can make a match by chance, as where "Inc." is over "O'Neil". That one leads
  // nowhere.
  read_grid(cornered, nicknames) catch problem {
    read_grid(grid, nicknames) catch _ { fail problem }
  }
}

fn read_grid(grid: Grid, nicknames: [List<Text>]) -> Bracket {
  layout = Layout(steps.straighten(grid, find_figure(grid)))
  middle = meeting.find(layout)
  damage.check(grid, layout, middle)
  var walk = Walk { bracket: Bracket(), visited: Set(), nicknames }
  if middle is some(Meeting { left, right, champion, .. }) {
    first = add_fork(layout, left.fork, left.finalist, edit walk)
    second = add_fork(layout, right.fork, right.finalist, edit walk)
    _ = walk.add_match(first, second, champion)
  } else {
    final = find_final(layout)
    _ = add_fork(layout, final, layout.winner_label(final.winner), edit walk)
  }

  for _, fork in layout.forks {
    if not walk.visited.has(fork) and fork.upright != middle?.stem {
      fail problem_on(layout, fork.winner, :no_champion)
    }
  }

  if walk.bracket.slots.size < 2 { fail Unreadable { problem: :only_byes, position: none } }
  walk.bracket
}

// Returns the uprights and the lines, with the notes in the margins taken off them.
fn find_figure(grid: Grid) -> Figure {
  figure = margins.set_notes_aside(strokes.trace(grid))
  cuts = margin_cuts.find(grid, figure)
  if cuts.is_empty() { figure } else { margins.set_notes_aside(strokes.trace(grid, cuts)) }
}

// In a one-sided bracket, the final is the one match whose winner goes no further.
fn find_final(layout: Layout) -> Fork {
  forks = layout.forks.values()
  match forks.filter(fork => layout.ends_free(fork.winner)) {
    [final] => final
    [] => fail problem_on(layout, forks[0].winner, :no_champion)
    [first, ..] => fail problem_on(layout, first.winner, :two_champions)
  }
}

// The bracket so far, and the forks that are in it.
data Walk { bracket: Bracket, visited: Set<Fork>, nicknames: [List<Text>] }

fn Walk.add_entrant(edit self, name: Label) -> Size {
  @bracket.add_entrant(name, @nicknames.get(@bracket.slots.size) else [])
}

// Returns the slot of whoever goes on. None stands for a bye. A match against one isn't played, so
// it has no slot of its own.
fn Walk.add_match(edit self, first: Size?, second: Size?, winner: Label) -> Size? {
  match (first, second) {
    (some(a), some(b)) =>
      @bracket.add_match(Feeders { first: a, second: b }, @without_prefix(winner))
    (unopposed, none) | (none, unopposed) => unopposed
  }
}

// A prefix is what's before a colon inside a label. Unlike a heading, it can't be told by the
// strokes: "Champion: Ann" looks just like "Alien: Covenant", so only the entrants can tell them
// apart. In doubt, the text is kept whole, and at worst is queried. "Duke 2:1" mustn't pick the
// first seed.
fn Walk.without_prefix(self, winner: Label) -> Label {
  (prefix, some(name)) = winner.text.cut(':') else return winner
  words = unicode.words(prefix)
  names_an_entrant = @bracket.slots.any(slot => {
    slot.feeders is none
      and (words.any(word => slot.fit(word) != :no_fit)
        or slot.has_nickname(prefix)
        or slot.has_nickname(winner.text))
  })

  if names_an_entrant or not name.chars.any(c => unicode.is_letter(c)) { return winner }
  Label { ..winner, text: name.trim() }
}

// Adds a match and all that lead to it. No fork can be reached twice, since the only way to one is
// along its winner's line.
fn add_fork(layout: Layout, fork: Fork, winner: Label, edit walk: Walk) -> Size? {
  walk.visited.add(fork)
  first = add_feeder(layout, fork.first, edit walk)
  second = add_feeder(layout, fork.second, edit walk)
  walk.add_match(first, second, winner)
}

fn add_feeder(layout: Layout, arm: Arm, edit walk: Walk) -> Size? {
  if layout.fork_behind(arm) is some(fork) {
    return add_fork(layout, fork, layout.winner_label(fork.winner), edit walk)
  }

  if not layout.ends_free(arm) { fail problem_on(layout, arm, :wrong_way) }

  name = layout.label(arm.line, arm.side)
  if name.text.is_empty() { fail problem_on(layout, arm, :unnamed_entrant) }
  if names.is_same("bye", name.text) { none } else { walk.add_entrant(name) }
}

fn problem_on(layout: Layout, arm: Arm, problem: Problem) -> Unreadable {
  Unreadable { problem, position: layout.winner_label(arm).position }
}
