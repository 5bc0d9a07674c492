# Office Bracket Scorer

`bracket` is a command that scores a prediction contest on a knockout tournament. Everyone types their
winners onto a copy of the same text drawing, and can shorten the names. As the results come
in, it prints the standings, and the most that each person can still win.

Most organizers need only [Running a contest](#running-a-contest) and
[Shortening a name](#shortening-a-name). After those come [nicknames](#nicknames),
[a bonus for upsets](#a-bonus-for-calling-an-upset), [how to draw a bracket](#drawing-a-bracket),
[the limits](#limits), and [what's proved and what's only tested](#whats-proved-and-whats-only-tested).

## Running a contest
Build the command with `stet build -o tmp/bracket`. The examples below run from this folder.

**1. Draw a blank bracket** in a text file, with a line for each entrant and each winner. This is
examples/blank.txt, in which North Carolina and Gonzaga have byes:

```
                                    ___________
Michigan -------+                        |                        +---- Duke
                +-----------+            |            +-----------+
Michigan State -+           |            |            |           +-- Dayton
                            +------------+------------+
                            |                         |           +- Gonzaga
North Carolina -------------+                         +-----------+
                                                                  +----- BYE
```

**2. Check it with `show`,** which lists the matches and picks in one drawing. Make sure that every entrant
is there, and then hand the blank out.

```
$ tmp/bracket show examples/blank.txt
Round  Match                      Winner
    1  Michigan v Michigan State  (blank)
    1  Duke v Dayton              (blank)
    2  (blank) v North Carolina   (blank)
    2  (blank) v Gonzaga          (blank)
    3  (blank) v (blank)          (blank)
```

**3. Collect an entry from each person,** in a file that's named after them. They type each winner over the
strokes of its line, so that the uprights stay in line, and can check their picks with `show` too. This is
examples/entries/ann.txt:

```
                                    __Gonzaga__
Michigan -------+                        |                        +---- Duke
                +- Mich St -+            |            +------ Du -+
Michigan State -+           |            |            |           +-- Dayton
                            +- NC -------+----- Gonz -+
                            |                         |           +- Gonzaga
North Carolina -------------+                         +---- Gonz -+
                                                                  +----- BYE
```

**4. Fill in one more copy with the results,** and leave the matches that are still to come blank. This is
examples/results.txt, after the first round:

```
                                    ___________
Michigan -------+                        |                        +---- Duke
                +- Mich St -+            |            +---- Duke -+
Michigan State -+           |            |            |           +-- Dayton
                            +------------+------------+
                            |                         |           +- Gonzaga
North Carolina -------------+                         +-----------+
                                                                  +----- BYE
```

**5. Print the standings with `score`.** Give it the results, and then the entries. Run it again whenever
you add a result.

```
$ tmp/bracket score examples/results.txt examples/entries/*.txt
2 of 5 matches played

Rank  Name  Points  Remaining  Best
   1  ann        2          8    10
   2  bo         1          2     3
   3  cy         0          4     4

Queries
  examples/entries/cy.txt:3:20: "Mich" could be Michigan or Michigan State
  examples/entries/cy.txt:1:41: "Duke" doesn't fit North Carolina or Gonzaga
```

*Points* is what a person has won so far, *Remaining* is the most that they can still win, and *Best* is
the two together. A *query* points out a line, by its row and column, that earns nothing because it's blank
or its name doesn't pick one entrant. An entry that can't be read, or has another draw, is listed under
"Not scored". Nothing is scored while a name in the results is unclear, or a winner there is filled in
before the opponent is known.

A match is worth 1 in the first round, and twice as much in each round after it. Rounds are counted back
from the final. To choose other values, give one for each round, as in `--points 2,3,5`.

A file that's given twice is scored once, however its path is spelled, but two files with the same text are
two entries. If `*.txt` puts the results among the entries, they're skipped.

The exit code is 0 even if there are queries. It's 1 if an entry couldn't be scored, 2 if the results,
the nicknames, the command line or the file given to `show` can't be used, and 3 if the output couldn't
be written.

## Shortening a name
A name only has to tell apart the two entrants on the lines that feed it. Words can be cut short
(`Mich St`), lose letters from the middle (`Man Utd`), be run together (`NC`) or be left out
(`Carolina`). Case, accents, punctuation and seeds don't matter. A name that fits both entrants, or
neither, is queried and earns nothing. A full name beats an abbreviation, so `Michigan` is not taken
for Michigan State when the two meet.

A `+` is part of a name, and so is a `#` that ends a word, so `C` is queried when C# meets C++. Any other
`#`, as in `#2 Java`, is punctuation.

## Nicknames
A name that isn't a shortening is queried, and sends nobody on, so it can void later picks too:

```
$ tmp/bracket score examples/results.txt examples/di.txt
2 of 5 matches played

Rank  Name  Points  Remaining  Best
   1  di         1          0     1

Queries
  examples/di.txt:3:20: "Sparty" doesn't fit Michigan or Michigan State
  examples/di.txt:5:32: "UNC" doesn't fit North Carolina
  examples/di.txt:5:49: "Zags" doesn't fit Duke or Gonzaga
  examples/di.txt:1:41: "Zags" has nobody on the two lines that feed it
```

To mend that without editing anyone's drawing:

1. Run `unknown` on the same files. It lists the names that fit nobody, with the number of entries that
   have each one, and everyone that it could be.
   ```
   $ tmp/bracket unknown examples/results.txt examples/di.txt
   Name    Entries  Could be
   Sparty        1  Michigan or Michigan State
   Zags          1  Duke or Gonzaga
   ```
2. Write the ones that you recognize in a file, with the entrant's full name before the `=`, and its
   nicknames after, between commas. Blank lines are skipped, and so are those that start with `//`.
   ```
   Michigan State = Sparty, MSU
   Gonzaga = Zags
   ```
3. Run `unknown` again with `--nicknames FILE`. A name is listed only once both of the lines that feed it
   hold somebody, so more may turn up, as `UNC` does here. Go on until it prints `No unknown names`, or
   what's left are mistakes. An entrant's full name is never listed, since that's an impossible pick.
4. Give the same option to `score` or `show`. With `--nicknames examples/nicknames.txt`, di has no queries.

A nickname has to be written whole, though case, accents and punctuation don't matter, and a seed may go
with it as with the full name. It counts as an abbreviation, on a winner's line in the results or an
entry. So it's queried if it also fits the opponent, and won't do on an entrant's starting line.

An entrant may have several lines in the file, and entrants may share a nickname. A line for someone who
isn't in the draw is ignored, so one file serves every year. The file is refused, with the row, if a line
lacks its `=`, name or nickname, if the name is equally two entrants', or if a nickname is another entrant's
full name. If `*.txt` puts it among the entries, it's skipped, as the results are.

## A bonus for calling an upset
To reward a bold pick, give `score` the option `--upset-bonus N`. A match is an *upset* if its winner has a
larger seed number than its loser. An entrant with no seed ranks below every seeded one. Equal seeds, or
two entrants with none, make no upset.

An entry *calls* an upset if it has the underdog on a match's line, and the underdog and the favorite on
the two lines that feed it, with none of the three queried or blank. This is examples/seeded/cy.txt, which
calls Yale over Auburn, and Yale over Duke:

```
5 Auburn ---+
            +- Yale ----+
12 Yale ----+           |
                        +- Yale ----
4 Duke -----+           |
            +- Duke ----+
13 Vermont -+
```

- If those two meet and the underdog wins, the entry earns N on top of the match's points, in any round.
  If the underdog beats somebody else there, it earns only the match's points.
- *Remaining* gains N for each called upset in a match still to come, as long as the two can still meet.
  Once **either the underdog or the favorite** is out, that bonus can't be won, and isn't counted.
- Bonuses go into *Points*, *Remaining* and *Best*, and count for rank.

So once Yale and Duke have reached the final, cy has 1 + 3 and 1, and can still win 2 + 3:

```
$ tmp/bracket score examples/seeded/results.txt examples/seeded/*.txt --upset-bonus 3
2 of 3 matches played

Rank  Name  Points  Remaining  Best
   1  cy         5          5    10
   2  bo         4          2     6
   3  ann        1          2     3
```

The seeds are those in the names on the results' starting lines: one or two digits, as in `12 Yale` or
`Yale (12)`. If some entrants have no seed, `score` lists them on standard error, in the order of the draw:

```
bracket: no seed for Duke, 11a Drake
```

**Read that line,** because [a seed that isn't recognized](#seeds) makes an underdog of a favorite. Mend any
such name in the results. The line changes neither the standings nor the exit code.

N is a whole number, 0 or more. Anything else is refused with exit code 2, as is a bonus that's too large
to add up, or the option on a draw in which nobody has a seed.

## Drawing a bracket
- **A match** is an upright with two lines on one side and the winner's line on the other. Lines can
  be `-`, `_` or `=`, and uprights `|`, with `+`, `.` and `'`, slashes or nothing at the corners.
  Box-drawing characters work too. Any of these can be used on one side or two.
- **A name** goes on its line, or just above it, and may reach right up to a corner. Type over the
  strokes, so that the uprights stay in line. A drawing that's broken is refused, with the row and column.
- **A bye** is a line that runs on to a later round, or a match against `BYE`. It earns no points. On its
  way, a line may *step* up or down to another row.
- **Two sides** meet at a stem that goes up or down to the champion, as in examples/blank.txt. Or they
  share a line in three parts, as in `+-- Ann --|-- Cy --|-- Cy --+`. Those bars across it are *ticks*.
- **Titles and notes** are ignored if they keep clear of the lines. So is a heading on a line, as in
  `Champion: ______`. Keep notes out of the champion's row, and see [the limits](#limits) for the other
  exceptions.

### Names above the lines
One line alone can't tell a name from a title, so there's one rule for the whole drawing. Count the
lines on which entrants start, on both sides, with those of `BYE`. If **more than half** have a name
just above them, then on each of those that name is the entrant. Text in the line's own row beyond its
free end is a note, however near it is, and a seed there isn't part of the name. This is Duke v Iowa:

```
          Duke
EAST  1 --------+
          Iowa  +--------
      4 --------+
```

A name that belongs to another line, as where entrants have no row between them, isn't above this one.
A name that's on its line, between the strokes, stays the entrant. On any other line, and in a drawing
with half or fewer, text beside a blank line is its name at any distance.

### Several texts on one line
Texts that are three blanks or more apart are separate. One rule says which is the name, on a line or above
it, on either side:
- A heading such as `Champion:`, or a lone number of one or two digits, gives way to any other text there.
  A number that gives way isn't a seed, so `1   Duke` is just Duke.
- Of the rest, the one nearest to where the line starts is the name. An entrant's line starts at its free
  end, and a winner's at the match that was won.

## Limits
Running `show` on the blank, and on each entry, reveals most of the trouble with drawings and picks.

### Sound drawings that are refused
- A table that's drawn with strokes, such as a table of points, gets the drawing refused, even if blank rows
  set it apart. Write it without strokes.
- A `+` inside a name, as in `Ann + Bob`, is taken for an upright if it's just over another `+` or over the
  stem. Move the name along by a column.
- If the bracket has a step or a tick, a note beside it can't have strokes of its own, as `== EAST ==` has.
- Wide gaps divide a line in three parts. So unless that has ticks, a gap inside one of its parts gets the
  drawing refused, and so can two gaps in a finalist's line to a stem.

### Names that are missed
- A name just under its line is ignored. In an entry, that line is queried as blank. In the results, the
  match counts as unplayed, with no warning.
- The champion is missed in the same way if `Champion:` is at the end of the stem and the name is in the row
  beyond it, or if a name with no line is two rows under the stem.
- A heading voids a pick if one of its words fits an entrant. `Game 1: Duke` is queried if `1 Duke` is an
  entrant, and so is `Final: Duke` after Florida International.
- A `+` that touches a stroke is read as a stroke, so `Disney+__` reads as Disney, and picks Disney if the
  two meet. **Put a space after a name that ends in one,** as in `Disney+ ___`.

### Notes that are taken for names
- One title beside a blank champion's line at a stem can be taken for the champion. So can a note with
  strokes, such as `-- Good luck --`, two rows past a stem that goes down. The results are then refused.
- A note that's nearer to the start of a line replaces the name, with no warning. `Fri 7pm     Duke` is Duke
  on a bracket's right side, but `Fri 7pm` on its left. So put notes after the name, going inward. That
  goes for a name above its line too.
- An entrant or a pick that's just a number, such as `76`, gives way to any note.
- If just half of the entrants' lines or fewer have a name above them, a seed or a note beside one replaces
  that name. If titles or times are just above more than half, they replace the names that are beside the
  lines.
- Where a seeded line steps up, a name against the step looks like an opponent, so `Duke +--` over `1 ---+`
  is Duke v 1. Leave two blanks there.

### Doubtful picks that aren't queried
- `Savage` picks 21 Savage against Savage Garden, since 21 passes for a seed.
- `Michigan` picks Michigan State on a line that only Michigan State could have reached, even if Michigan is
  in the draw. So an impossible pick can earn points.
- `Texas    Tech`, with a wide gap, is two texts, and so picks Texas against Texas Tech.
- Two entrants whose names differ only in accents or punctuation, as Peña and Pena do, can change places in
  an entry that misspells both. That swaps their points.

### Seeds
- A seed that's written another way, as in `Duke 1`, `11a Drake`, `Duke (1)*`, `Sinner (1) ITA` or
  `EAST  1 Duke`, isn't recognized. Nor is one in the margin, or three blanks or more from its name, as in
  `1   Duke`. Picking that favorite then earns the upset bonus. The `no seed for` line is the only warning.
- **A wrong number gets no warning.** A name that starts with one or two digits, as 21 Jump Street does, is
  taken to have that seed. `50 Cent (1)` has the seed 50, so write it as `1 50 Cent`.

### Files
- In the nicknames file, a misspelled entrant gets no warning, since it may be from another year's draw.
- Only `//` starts a comment there, so `# Duke = Devils` still gives Duke that nickname.
- A second `--nicknames` replaces the first, with no warning.
- A person's name is their file's, up to its last dot, so a file called `Dr. Who` is shown as `Dr`.
- Two people can have one name in the standings. With `ann.txt`, `ann.md` and `ann.txt.bak`, two rows are
  called `ann.txt`.

### Damage that isn't refused
A broken drawing is refused, but some damage leaves what reads as a sound drawing of another draw. Then
`show` lists that draw with no warning, and it may be short of an entrant or several. These are the
known cases:
- An entrant's row is deleted, or its line is erased along with its corner, where the corners are `+` or
  box-drawing characters. What's left of the match is a step, which is read as a bye.
- In a bracket with no row between entrants, a row or an entrant's strokes are lost, or the row of the
  champion's line is shifted. What's left of a match can be a line with a tick across it. In a lopsided
  one, a lost row, a slip on the final's line or a word typed against the stem can also make a semifinal
  pass for the final.
- A corner that's a dot, a quote or a slash comes away from its upright, or is against a name in a match
  that's damaged. It's then read as punctuation, and what's left of the match can be a step.
- `BYE` is misspelled, which makes it an entrant.
- The top or bottom of the file is cut off, and what's left is a smaller bracket.
- Rarely, a line break is added or lost, and what it moves looks like a title or leaves a step.

`score` doesn't score such an entry, because its draw differs from the results'. If the results are
damaged, it refuses the sound entries. But it can't tell if all the files have the same damage, so
**check that `show` lists every entrant of the blank before you hand it out.**

## What's proved, and what's only tested
The proofs start once a drawing has been read, and stop before anything is printed. So **a name that's
missed or misread can still give a wrong score.** Below, a line's name is the one that was read there, and
a line is blank if none was.

The proofs also rely on a few things that are only tested. Those are how well a name fits an entrant's,
whether two names are spelled exactly alike, what seed a name has, which nicknames each entrant has, and
whether a name is one of them. The proofs cover the runs that don't crash.

These are proved about picks:
- A predicted winner comes from one of the two lines that feed the match, whatever the nicknames. A line
  with an ambiguous name counts as holding each entrant that it fits.
- A name picks whoever it fits most closely on those two lines. An abbreviation that fits both entrants
  picks neither, and a name that fits just one picks that one.
- An entry gets as many queries about names as it has names that pick nobody or several.
- A nickname counts as an abbreviation. Between two entrants, one that fits just one of them picks that
  one, and a name that's short for both, or a nickname of both, or one of each, picks neither. A nickname
  never breaks a tie between their names, or takes a pick from a name in full.

These are proved about the results and the entries:
- Each winner in the results is the one that the name on that line picks. A match is still to come only if
  its line is blank.
- Results that have been read are refused just when a name is unclear, or a match is won before both of
  its entrants are known.
- An entry that has been read is scored just when it has the results' matches, with each entrant's name in
  full, and no entrant's exact spelling is moved to another's line. So Peña and Pena can't change places,
  even with their seeds left out, unless both are misspelled.

These are proved about scores:
- A match is worth the points for its round. Rounds are counted back from the final.
- *Points* is the sum for the matches whose winner the entry clearly picked, and a bonus for each upset
  that it called and that happened between those two. Upsets go by the results' seeds.
- *Remaining* is the sum for the unplayed matches whose pick hasn't lost, and a bonus for each of those
  that's a called upset whose favorite hasn't lost either. So it never includes an entrant who has lost.
- Some ending of the tournament gives a person all of their *Remaining*, and none gives more.
- A line that's queried or blank adds nothing to either score.
- Nobody earns a bonus for a match whose winner they didn't pick.
- With no bonus, or one of 0, both scores are just the matches' points.
- A bonus is accepted only if an entrant has a seed, and the total isn't too large to add up.
- Standings with a bonus are printed only after the check for missing seeds. That writes to standard error
  just when an entrant has none, and the list that it makes has each such entrant once, in order. Putting
  their names in the line is only tested.
- The ranking lists each score that it's given once, and nobody is below someone with fewer points.

It's checked on every run that no line feeds two matches.

The rest is only tested:
- Reading a drawing is tested on generated brackets in many styles, with notes, seeds and punctuation added.
  The rule for several texts on one line is compared with a short model.
- Refusing a broken drawing is tested by making typing slips all over sound ones, and by moving, deleting
  and repeating their rows. It holds only as far as [the limits](#damage-that-isnt-refused) say.
- How well a name fits is tested by examples, and against every way to shorten some short names.
- Examples test the nicknames file, what `unknown` lists, the options, reading each file once, putting each
  score and query beside the right person, the printed text and the exit codes.
- Small generated contests are compared with a model that plays out every ending, and one of 1,024 entrants
  with a separate scorer. Both have nicknames and an upset bonus.

`stet prove` checks the proofs, and `stet test --scripts` runs the tests.
