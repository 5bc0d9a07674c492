# Office Bracket Scorer

`bracket` scores a prediction contest in which everyone types their winners onto a text drawing of a
knockout tournament. Hand out a blank drawing, collect a copy from each person, and fill in one more
as the results come in. This is examples/entries/ann.txt:

```
                                    __Gonzaga__
Michigan -------+                        |                        +---- Duke
                +- Mich St -+            |            +------ Du -+
Michigan State -+           |            |            |           +-- Dayton
                            +- NC -------+----- Gonz -+
                            |                         |           +- Gonzaga
North Carolina -------------+                         +---- Gonz -+
                                                                  +----- BYE
```

## Running it
Build it with `stet build -o tmp/bracket`. Then:

```
$ tmp/bracket score examples/results.txt examples/entries/*.txt
2 of 5 matches played

Rank  Name  Points  Remaining  Best
   1  ann        2          8    10
   2  bo         1          2     3
   3  cy         0          4     4

Queries
  examples/entries/cy.txt:3:20: "Mich" could be Michigan or Michigan State
  examples/entries/cy.txt:1:41: "Duke" doesn't fit North Carolina or Gonzaga
```

Each person is named after their file. *Remaining* is the most that they can still win, and *Best* is
that plus their points. A match is worth 1 in the first round, and twice as much in each round after
it. To choose other values, give one for each round, as in `--points 2,3,5`.

`tmp/bracket show examples/entries/cy.txt` lists the matches and picks in one drawing. Use it to check
a blank before you hand it out, or an entry before you hand it in.

The exit code is 0 even if there are queries. It's 1 if an entry couldn't be scored, 2 if the results,
the command line or the file given to `show` can't be used, and 3 if the output couldn't be written.

## Drawing a bracket
- **A match** is an upright with two lines on one side and the winner's line on the other. Lines can
  be `-`, `_` or `=`, and uprights `|`, with `+`, `.` and `'`, slashes or nothing at the corners.
  Box-drawing characters work too. Any of these can be used on one side or two.
- **A name** goes on its line, or just above it. Type over the strokes, so that the uprights stay in
  line. A drawing that's broken is refused, with the row and column.
- **A bye** is a line that runs on to a later round, or a match against `BYE`. It earns no points.
- **Two sides** meet at a stem that goes up or down to the champion, as above. Or they share a line in
  three parts, as in `+-- Ann --|-- Cy --|-- Cy --+`.
- **Titles and notes** are ignored if they keep clear of the lines. So is a heading on a line, as in
  `Champion: ______`.

## Shortening a name
A name only has to tell apart the two entrants on the lines that feed it. Words can be cut short
(`Mich St`), lose letters from the middle (`Man Utd`), be run together (`NC`) or be left out
(`Carolina`). Case, accents, punctuation and seeds don't matter. A name that fits both entrants, or
neither, is queried and earns nothing. A full name beats an abbreviation, so `Michigan` is not taken
for Michigan State when the two meet.

## What's proved, and what's tested
Proved, once a drawing has been read:
- A predicted winner comes from one of the two lines that feed the match. A line with an ambiguous
  name counts as holding each entrant that it fits.
- Given two entrants and how well a name fits each, an abbreviation that fits both picks neither, and
  a name that fits just one picks that one. Judging the fit, and passing in both entrants, is only
  tested.
- A score is the sum of the points for the matches whose winner was clearly picked. So a queried or
  blank pick earns nothing.
- The remaining score is the sum for the unplayed matches whose pick hasn't lost a match in the
  results. So it never includes an entrant who has lost.
- Everyone who was scored is ranked once, and nobody is listed below someone with fewer points.

Checked on every run: an entry has the same entrants and matches as the results, and every result is
clear.

Only tested:
- Following the strokes. Generated brackets, and full draws of up to 64, are drawn in eleven styles
  with marked or bare corners, and read back. They have one side, or two that meet in six ways. One
  bracket in each style gets a note in every row of its margins, and another gets seven kinds of
  typing slip at every position.
- Taking the winners from the results' lines, which round a match is in, what it's worth, and the
  printed text.
- That the whole remaining score can be won, by trying every ending of a small tournament.
- A contest of 1,024 entrants, against a separate scorer.
