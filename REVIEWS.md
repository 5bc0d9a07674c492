# Reviews

## 2027-01-07, at 721bd19
Tried, with the built program:
- 1,500 random contests of 4 to 32 real teams, against a separate scorer, with byes, blank lines,
  nicknames, seven ways to write a seed and an upset bonus. Every score agreed.
- About 90 odd names in five styles, on one side and two, and champions at every offset over a stem.
- Titles, tables, signatures, mail quoting, tabs, CRLF, a byte order mark, and two brackets in one file.
- Odd seeds, the limits of `--upset-bonus`, links, pipes, a full disk, and files that are empty, cut short
  or not UTF-8. A draw of 1,024 with a heading on every winner's line is read in half a second.
- The gaps that README.md and NOTES.md name.

No fault was found in the scoring. All four bugs are in reading a drawing.

### Bugs, worst first
**1. A name above its line is lost if it has a hyphen beside a dot or a blank,** as in `J.-L. Struff`,
`St.-Etienne` or `Loyola - Chicago`. README.md says that a name goes "on its line, or just above it", and
these names work on the line. With these results, and entries `ann` for Struff and `bo` for Nadal:

```
J.-L. Struff --+
               |  J.-L. Struff
               +----------------
Nadal ---------+
```

- Right: `1 of 1 match played`, and ann leads by 1 to 0, as she does if `Struff` is above the line.
- Got: `0 of 1 match played`, both at rank 1, and 1 remaining for bo, whose pick has lost. There's no query,
  and the exit code is 0. An entry that's written this way loses the pick, with "no pick here".

With seeds in the margin, the seed takes the entrant's place, against rule 8:

```
   J.-L. Struff
1 ---------------+
   Nadal         +-----+
4 ---------------+     |
   Sinner              +-----
2 ---------------------+
```

- Right: `show` lists `J.-L. Struff v Nadal`.
- Got: `1 v Nadal`, with no warning, and exit code 0. A draw with no seeds is refused instead, with "this
  entrant has no name". Such a name above a winner's line, a blank away from the upright, gets the drawing
  refused with "Is a row out of line?"

**2. A champion on a stem is lost if the name ends in a `+` that touches a stroke.**

```
         __Disney+__
              |
Disney+ -+    |    +- Max
         +-D--+--M-+
Hulu ----+         +- Roku
```

- Right: Disney+ wins. README.md advises a space there, but NOTES.md says that `Disney+__` reads as Disney,
  which fits only Disney+. It does win that way in a one-sided bracket. A refusal would be fair too.
- Got: the final is `(blank)`. As the results, this gives `2 of 3 matches played` and exit code 0, with no
  query, and nobody gets the final's points. `__C++__` is lost in the same way.

**3. A sound drawing is refused if a `+` inside a name is over another, or over the stem.**

```
_Ann + Bob__
_Cyd + Dee__|_Ann__
```

- Right: `Ann + Bob v Cyd + Dee`, won by Ann + Bob, as it is with `&`. README.md says that a `+` is part
  of a name, and these have spaces around them.
- Got: exit code 2, with `2:6: this upright doesn't join two lines to one`. The same message comes if the
  champion is `Dan + Shay` and its `+` is just above the stem, or `J.-L. Struff` and its first dot is. An
  entry like that isn't scored.

**4. A table of points gets the drawing refused, though blank rows set it apart.**

```
Duke --+
       +-- Duke
Yale --+

| Round | Points |
|-------|--------|
| 1     | 1      |
```

- Right: `Duke v Yale`, won by Duke. README.md says that notes "are ignored if they keep clear of the lines".
- Got: exit code 2, with `5:1: this upright doesn't join two lines to one. Is a row out of line?`

### Known gaps that could hurt, for the owner to decide
Each was tried, and gives exit code 0.

**A seed that isn't recognized pays the bonus for picking the favorite,** with no warning, as long as one
other seed is recognized. With `--upset-bonus 10`, the first of each pair earns 11 for beating the second:
- `1   Duke` and `16  Yale`. These are seeds in a column four wide, so one-digit seeds are three blanks from
  their names, and are dropped. Yale's real upset earns only 1. This is the likeliest gap to be met.
- `EAST  1 Duke` and `16 Yale`, where a region is two blanks from the seed.
- `Duke 1` and `16 Yale`, as on the mirrored side of a bracket.
- `11a Drake` and `14 Yale`, `Duke (1)*` and `Yale (16)`, or `Sinner (1) ITA` and `Nava (16)`. Here `show`
  prints the number, so README.md's advice to check that each name has its seed doesn't catch it.
- `50 Cent (1)` and `Drake (8)`, which is NOTES.md's third open question.

**Picks that are taken with no query:**
- `Savage` picks 21 Savage against Savage Garden, since 21 passes for a seed, though it's short for both.
- `Michigan` picks Michigan State if only that could reach the line, even with Michigan in the draw. So
  an impossible pick can earn points.
- `Texas    Tech`, with a wide gap, picks Texas against Texas Tech.
- Peña and Pena can change places in an entry that misspells both, and so swap their points.

**Headings that void a pick.** `Game 1: Duke` is queried if `1 Duke` is an entrant, and so is `Final: Duke`
after Florida International. NOTES.md has the rule, but README.md says only that headings are ignored.

**Blanks that read as another draw.** A deleted row loses its entrant, and a misspelled `BYE` adds one. A
seed replaces its entrant if just half of the names are above their lines, and times above most lines
replace the names beside them. Only `show` reveals these, if every file has the same fault.

## 2027-01-07, a second review, at add4923
The code is as it was for the review above, so its bugs are still open. This one looked at where a name is
put, and at the files and options around a drawing. Tried, with the built program:
- 20,000 generated drawings in nine styles, on one side and two, with names on their lines, above them or
  mixed, and at any place along them. The smallest failures of each kind were read, and not all of them.
- Stems that go up and down, lines in three parts, and other text in a name's own row.
- About 45 odd pairs of names and picks, odd nicknames files, odd file names, and repeated options.
- 20,000 entries, 50,000 lines of nicknames, 499 rounds, and megabytes of other text under a drawing. Each
  took under a second, and nothing crashed.

There are five more bugs, all in reading a drawing. The first four give a wrong answer with exit code 0.

### Bugs, worst first
**5. A champion above its line is lost if the stem goes down.** README.md says that a stem "goes up or down
to the champion", and that a name goes "on its line, or just above it". With these results, and entries that
differ only in that `ann` has `--Duke--` for the champion and `bo` has `--Iowa--`:

```
Duke -+           +- Iowa
      +-Duke-+-Io-+
Yale -+      |    +- Utah
           Duke
         --------
```

- Right: `3 of 3 matches played`, and ann wins by 4 to 2. Duke is read if the stem goes up, or if the line
  under the name is erased.
- Got: `2 of 3 matches played`, and a tie at rank 1, with 2 remaining for bo, whose pick has lost. There's no
  query. An entry that's drawn this way loses the final's points, with "no pick here".

A champion on its line is lost too, if a wide gap lies between the name and the stem, as in `____   Duke__`
with the stem under the gap. That line reads as Duke in a one-sided bracket (rule 7).

**6. If two texts are above one line, the left one is taken, whichever is the name.** On the right side of
a bracket, that's the one furthest from where the line starts.

```
          Fri 7pm     Duke
      +-------------------
------+   Sat 2pm     Yale
      +-------------------
```

- Right: `Duke v Yale`, as its mirror image gives (rule 7). README.md asks only for three blanks between a
  name and a note in its row, and NOTES.md says that the name nearest to where a line starts counts.
- Got: `Fri 7pm v Sat 2pm`, with no warning.

It happens in other ways, each with three blanks or more between the two texts:
- An entry has `Gonz        Gonzaga` above a bye's long line on the right side, to carry the name on. It
  isn't scored: `the results have "Gonzaga" here, not "Gonz"`. On the left side it reads as Gonzaga.
- `1   Duke` and `16  Yale` above their lines give `1 v 16 Yale`, and a pick of Duke then earns nothing.
  README.md says that such a number isn't in the name, so the entrant is Duke.
- `Champion:   Duke` above the champion's line is blank, though a heading is to be ignored. As the results,
  that gives `0 of 1 match played`, with no query. With two blanks, Duke wins.

**7. A corner of `.`, `'` or a slash becomes part of a name that reaches it, and can turn the bonus around.**
With these results and `--upset-bonus 10`:

```
-- Gonzaga (1) .
               |
               +-- Gonzaga
               |
-- Yale (16) --'
```

- Right: 1 point for picking Gonzaga, the favorite. If Yale wins, picking Yale earns 11. That's what `+`
  corners give, and README.md allows both.
- Got: 11 for Gonzaga, and only 1 for Yale if it wins, with no warning. `show` prints `Gonzaga (1) .`, so the
  seed seems to be there. `\` and `/` do the same. Unlike the gap above, the seed is written as README.md says.

If the name covers its whole line, or the bar is shorter, the drawing is refused with "no match was found".
This is Gonzaga v Yale with `+` corners:

```
Gonzaga .
        +-- Yale
Yale ---'
```

**8. On a line in three parts, a finalist who covers every stroke of its part erases the names above the
other two.**

```
Duke -+                            +- Iowa
      |  Duke    Duke              |
      +-------   ------   Marquette+
Yale -+                            +- Marquette
```

- Right: Duke beats Yale, and then Marquette, as it does with `Marq-----` there.
- Got: both of Duke's lines are `(blank)`. As the results, that gives `1 of 3 matches played`, with no query.
  As an entry, it earns 1 and not 4, with "no pick here".

**9. A wide gap inside one part of a line in three parts gets the drawing refused.** Such a gap is left when
a long pick is changed to a short one, with blanks to keep the uprights in line.

```
Duke -+                                   +- Iowa
      +-- Duke --|-- Duke    --|-- Iowa --+
Yale -+                                   +- Utah
```

- Right: Duke wins. The ticks mark the three parts, and such a gap does no harm on a finalist's line at a
  stem, or on a one-sided bracket's line (rule 7).
- Got: exit code 2, with `2:11: this match doesn't lead on to a champion's line`. A gap in a finalist's part
  does the same. An entry like that isn't scored.

### Known gaps that could hurt, for the owner to decide
Each was tried, and gives exit code 0.
- **A seed column inside the strokes replaces the name.** `_1   Duke___` over `_16  Yale___|` is
  `1 v 16 Yale`. That follows NOTES.md's rule for a line with several names.
- **A name just under its line is ignored.** In the results, that match counts as unplayed, with no query. So
  it does if `Champion:` is at the end of a stem, and the name is in the row beyond it.
- **A line of nicknames that's commented out with `#` still counts.** `# Duke = Devils` gives Duke that
  nickname, since only `//` starts a comment, and `#` is punctuation.
- **A second `--nicknames` replaces the first,** with no warning. The first file's nicknames are then queried.
- **Two people can have one name in the standings.** With `ann.txt`, `ann.md` and `ann.txt.bak`, two rows are
  called `ann.txt`. And a file with a dot but no extension loses its end, so `Dr. Who` is `Dr`.
