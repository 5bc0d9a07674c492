# Notes

## Rules that must always hold
1. The matches are the ones that the strokes draw. A broken drawing is refused, and never loses an
   entrant silently. The limit is damage that leaves a sound drawing of another draw, and README.md
   lists the known cases.
2. A sound drawing gives the same entrants, seeds, matches and picks whatever its corners are, marked or
   bare, whether it has one side or two, and on either side.
3. A name reads the same just above its line as on it.
4. Where the names are above the lines, a seed or a plain note in the margin never changes who the
   entrants are. README.md gives the rule, and its limits.
5. A predicted winner comes from one of the two lines that feed that match, even if it's written as a
   nickname.
6. An abbreviation that fits both entrants is queried and earns nothing, whatever nicknames are listed. A
   full name beats an abbreviation, so Michigan can be picked against Michigan State.
7. A nickname that fits just one of those who could have reached its line scores exactly as that
   entrant's full name would.
8. An entry gets a match's points if it picked the winner. Otherwise it gets neither those nor a bonus.
9. The remaining score never includes points for an entrant who has already lost, and all of it can
   still be won.
10. With `--upset-bonus`, nobody is scored as having no seed without the organizer being told.
11. Nobody is ranked below someone with fewer points.
12. Giving a file again changes nobody's rank.

## Other rules

### Strokes
- Columns are counted as they look: a wide character takes two, and tabs stop every eight.
- At a bare corner, a line has to end in the corner's cell or the one beside it. A line of dashes can
  be above or below the bar. One of underscores can only be above it, so the bar goes down to the
  lower line's row.
- A dot, a quote or a slash that ends a name in a corner's cell is the corner, if the match or step needs a
  line there. So `Acme Inc.` loses its dot if that's typed over a corner.
- A lone slash that leads down from the end of a line is a broken upright, and not a note.
- Just above a line, one or two strokes between words are part of a name, as in `Loyola - Chicago`. Text
  with three strokes together, or one at either end, as in `- 7pm -`, is a line of its own.
- Each side of a two-sided bracket needs a match of its own, even if that's against `BYE`.

### Byes, steps and ticks
- Whatever is written on the winner's line of a match against `BYE` is ignored. No entrant can be
  called Bye.
- A step has two corners. So a bye in underscores can't step down as `_Ann_` over `|_Ann_`, with no
  opponent. That's refused, like a match whose last row was deleted. With a `+` at both corners it's a step.
- Beside a bracket that has a step or a tick, a note with strokes is allowed if it has a heading, or a blank
  row between it and the bracket.
- Where entrants have no row between them, a note that's on a line with a tick across it, as in
  `__Round 1__|__Final__`, needs a blank row between it and the bracket. Otherwise it's refused.

### Which text is a line's name
- Names with fewer than three blanks between them, and no stroke, are one name, even above two lines.
- `(8)` and `#2` are lone numbers, as `8` is.
- A lone number on a line gives way to text beyond the line's strokes, but not to text above it. So
  `+-- 1   Duke` is Duke, and `EAST   76 ---+` is EAST, unless another entrant on that side is just a
  number too.
- Names with steps or ticks between them go by README.md's rule for several texts. But one that's across a
  gap, and further out than every name that has a line to itself, is a note. A lone number still gives way
  to it, unless one of those names is a lone number too.
- A name with a heading, as in `Name: __Pat__`, gives way to any other name on its line but a lone number.
- On a winner's line, what's before a colon is a heading, as in `Champion: Ann`. But it's part of the
  name if a word of it fits an entrant who is listed before that match, or no letter follows. So it is
  if the heading, or all that's on the line, is such an entrant's nickname.
- In counting names above the lines, a line counts even if it has a name on it too. A name counts only
  if it's above the line itself, before any step or tick, and not just above the text in the margin.

### The champion
- The champion's line starts at the stem. In a line in three parts, it starts on the left.
- A stem may meet the champion's line anywhere, even at a gap. Under a stem, there may be one row between
  it and that line, for a name above the line.
- A name in that line's row that doesn't touch the stem counts if no name does, and it's no further from
  the stem than the two semifinals are from each other. But with such text on both sides of the stem,
  they're titles, and the champion is blank.
- Text in the row of a blank champion's line that ends free is its name at any distance, even if it has a
  heading, as in `Name: __Pat__`, or the entrants' names are above their lines.

### Picks
- After a queried pick, the line may hold either entrant that it fits, so a clear name on the next
  line still counts. A line that's blank, or that fits neither entrant, sends nobody on.
- All of an entry's blank lines share one query. A line with only punctuation, such as `?`, is
  blank.
- A number is never shortened, even inside a word, so "Team1" doesn't fit Team12.
- Several `#`s can end a word, as in `C##`. A number is a word too, so `2#` isn't a seed. In `C#7` the
  `#` is punctuation, so "C#" doesn't fit it.
- Where two names differ only in accents or punctuation, the exact spelling picks one, with or without
  its seed.
- A name with another seed than the entrant's doesn't fit, so `unknown` lists it, and it may be a nickname.
  If the entrant has no seed, one can be added only to the full name.

### Nicknames
- The name before a `=` stands for the entrant whose full name it's closest to, so Peña isn't Pena if
  both are in the draw. Another seed is overlooked only if the name fits nobody as it is. So
  `3 Alabama = Bama` serves 2 Alabama, and a line for 21 Jump Street serves 22 Jump Street in a draw that
  has only that one.
- The nicknames file is read against the results' draw, and with `show` against that file's. A seed on a
  winner's line is compared with the entrant's in the same drawing.
- A nickname's words can't be run together, and a number in it can't be left out, as if it were a seed.
- In the nicknames file, a name or a nickname with only punctuation is blank, and a blank between commas
  is skipped. A malformed line is refused even if it's for someone who isn't in the draw. Only the first
  fault is reported.
- `unknown` spells entrants as the results do. It lists a nickname from the file if its owner isn't on the
  feeding lines, since entrants may share one.

### Scores
- Byes are taken out before rounds are counted.
- Equal points share a rank. Within it, the larger remaining score is first, and then names in order.
- A bracket with too many rounds for the points to keep doubling (over 57) needs `--points` to be
  scored. `unknown` counts no points, so it takes any bracket.

### The upset bonus
- Seeds are compared as numbers, so `08` equals `8`, and `0` is the best.
- An entrant with a bye is on the line that feeds its first real match, even if the entry left the line
  after `BYE` blank. A bye is never an upset.
- A bonus is too large if all the points, with a bonus for every match, come to more than 2^63 - 1,
  whatever the entries call.
- `--upset-bonus 0` is still refused on a draw with no seeds, and still lists the entrants who have none.
  Two such entrants with the same name are both listed.

### Files
- Files are UTF-8.
- An entry may be drawn in another style, but needs the results' entrants in the same order: top to
  bottom, and the left side first.
- Two entries whose files have the same name are shown by their paths.
- A link to a file is that file, and the first mention names the person. A missing file has only its
  path to go by, so it's listed twice under "Not scored" if it's also given from the root, or by a link.
