# Reviews

## 2027-01-07, at 721bd19
Tried, with the built program:
- 1,500 random contests of 4 to 32 real teams, against a separate scorer, with byes, blank lines,
  nicknames, seven ways to write a seed and an upset bonus. Every score agreed.
- About 90 odd names in five styles, on one side and two, and champions at every offset over a stem.
- Titles, tables, signatures, mail quoting, tabs, CRLF, a byte order mark, and two brackets in one file.
- Odd seeds, the limits of `--upset-bonus`, links, pipes, a full disk, and files that are empty, cut short
  or not UTF-8. A draw of 1,024 with a heading on every winner's line is read in half a second.
- The gaps that README.md and NOTES.md name.

No fault was found in the scoring. All four bugs are in reading a drawing.

### Bugs, worst first
**1. A name above its line is lost if it has a hyphen beside a dot or a blank,** as in `J.-L. Struff`,
`St.-Etienne` or `Loyola - Chicago`. README.md says that a name goes "on its line, or just above it", and
these names work on the line. With these results, and entries `ann` for Struff and `bo` for Nadal:

```
J.-L. Struff --+
               |  J.-L. Struff
               +----------------
Nadal ---------+
```

- Right: `1 of 1 match played`, and ann leads by 1 to 0, as she does if `Struff` is above the line.
- Got: `0 of 1 match played`, both at rank 1, and 1 remaining for bo, whose pick has lost. There's no query,
  and the exit code is 0. An entry that's written this way loses the pick, with "no pick here".

With seeds in the margin, the seed takes the entrant's place, against rule 8:

```
   J.-L. Struff
1 ---------------+
   Nadal         +-----+
4 ---------------+     |
   Sinner              +-----
2 ---------------------+
```

- Right: `show` lists `J.-L. Struff v Nadal`.
- Got: `1 v Nadal`, with no warning, and exit code 0. A draw with no seeds is refused instead, with "this
  entrant has no name". Such a name above a winner's line, a blank away from the upright, gets the drawing
  refused with "Is a row out of line?"

**2. A champion on a stem is lost if the name ends in a `+` that touches a stroke.**

```
         __Disney+__
              |
Disney+ -+    |    +- Max
         +-D--+--M-+
Hulu ----+         +- Roku
```

- Right: Disney+ wins. README.md advises a space there, but NOTES.md says that `Disney+__` reads as Disney,
  which fits only Disney+. It does win that way in a one-sided bracket. A refusal would be fair too.
- Got: the final is `(blank)`. As the results, this gives `2 of 3 matches played` and exit code 0, with no
  query, and nobody gets the final's points. `__C++__` is lost in the same way.

**3. A sound drawing is refused if a `+` inside a name is over another, or over the stem.**

```
_Ann + Bob__
_Cyd + Dee__|_Ann__
```

- Right: `Ann + Bob v Cyd + Dee`, won by Ann + Bob, as it is with `&`. README.md says that a `+` is part
  of a name, and these have spaces around them.
- Got: exit code 2, with `2:6: this upright doesn't join two lines to one`. The same message comes if the
  champion is `Dan + Shay` and its `+` is just above the stem, or `J.-L. Struff` and its first dot is. An
  entry like that isn't scored.

**4. A table of points gets the drawing refused, though blank rows set it apart.**

```
Duke --+
       +-- Duke
Yale --+

| Round | Points |
|-------|--------|
| 1     | 1      |
```

- Right: `Duke v Yale`, won by Duke. README.md says that notes "are ignored if they keep clear of the lines".
- Got: exit code 2, with `5:1: this upright doesn't join two lines to one. Is a row out of line?`

### Known gaps that could hurt, for the owner to decide
Each was tried, and gives exit code 0.

**A seed that isn't recognized pays the bonus for picking the favorite,** with no warning, as long as one
other seed is recognized. With `--upset-bonus 10`, the first of each pair earns 11 for beating the second:
- `1   Duke` and `16  Yale`. These are seeds in a column four wide, so one-digit seeds are three blanks from
  their names, and are dropped. Yale's real upset earns only 1. This is the likeliest gap to be met.
- `EAST  1 Duke` and `16 Yale`, where a region is two blanks from the seed.
- `Duke 1` and `16 Yale`, as on the mirrored side of a bracket.
- `11a Drake` and `14 Yale`, `Duke (1)*` and `Yale (16)`, or `Sinner (1) ITA` and `Nava (16)`. Here `show`
  prints the number, so README.md's advice to check that each name has its seed doesn't catch it.
- `50 Cent (1)` and `Drake (8)`, which is NOTES.md's third open question.

**Picks that are taken with no query:**
- `Savage` picks 21 Savage against Savage Garden, since 21 passes for a seed, though it's short for both.
- `Michigan` picks Michigan State if only that could reach the line, even with Michigan in the draw. So
  an impossible pick can earn points.
- `Texas    Tech`, with a wide gap, picks Texas against Texas Tech.
- Peña and Pena can change places in an entry that misspells both, and so swap their points.

**Headings that void a pick.** `Game 1: Duke` is queried if `1 Duke` is an entrant, and so is `Final: Duke`
after Florida International. NOTES.md has the rule, but README.md says only that headings are ignored.

**Blanks that read as another draw.** A deleted row loses its entrant, and a misspelled `BYE` adds one. A
seed replaces its entrant if just half of the names are above their lines, and times above most lines
replace the names beside them. Only `show` reveals these, if every file has the same fault.
