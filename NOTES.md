# Notes

## Open questions
- **Is `(8)` or `#2` a lone number,** which gives way to a name three blanks off? The ticket says only "one
  or two digits". Taken as yes, since `Duke   (8)` on a bracket's right side would otherwise be the
  entrant `(8)`.
- **Does a lone number give way to text beyond its line's strokes?** Taken as yes, so `+-- 1   Duke` is Duke.
  But then `EAST   76 ---+` is EAST, unless another entrant on that side is just a number too.

## Rules that must always hold
1. The matches are the ones that the strokes draw. A broken drawing is refused, and never loses an
   entrant silently. The limit is damage that leaves a sound drawing of another draw, and README.md
   lists the known cases.
2. My predicted winner comes from one of the two lines that feed that match.
3. An abbreviation that fits both entrants is queried, and earns nothing. A full name beats an
   abbreviation, so Michigan can be picked against Michigan State.
4. I get a match's points if I picked its winner, and never otherwise.
5. My remaining score never includes points for an entrant who has already lost, and I can still win
   all of it.
6. Nobody is ranked below someone with fewer points.
7. A sound drawing gives the same matches and picks whether its corners are marked or bare, and
   whether it has one side or two.
8. Where the names are above the lines, a seed or a plain note in the margin never changes who the
   entrants are. README.md gives the rule, and its limit.
9. Giving a file again changes nobody's rank.
10. A nickname that fits just one of those who could have reached its line scores exactly as that
    entrant's full name would.
11. A nickname never picks someone who isn't on one of the two lines that feed the match.
12. A name that fits both entrants is still queried and earns nothing, whatever nicknames are listed.
13. Nobody earns a bonus for a match whose winner they didn't pick.
14. A name reads the same just above its line as on it.
15. A sound drawing gives the same entrants, seeds and picks whatever its corners are, and on either side.
16. With `--upset-bonus`, nobody is scored as having no seed without the organizer being told.

## Other rules
- On a line that only Michigan State could have reached, "Michigan" stands for Michigan State.
- After a queried pick, the line may hold either entrant that it fits, so a clear name on the next
  line still counts. A line that's blank, or that fits neither entrant, sends nobody on.
- Nothing is scored while a name in the results is unclear, or a winner there is filled in before the
  opponent is known.
- A right winner counts even if the opponent was predicted wrongly.
- Rounds are counted back from the final, after byes are taken out.
- Equal points share a rank. Within it, the larger remaining score is first, and then names in order.
- An entry may be drawn in another style, but needs the results' entrants in the same order: top to
  bottom, and the left side first. One that's refused is listed under "Not scored".
- An entry's blank lines are pointed out in one query. A line with only punctuation, such as `?`, is
  blank.
- Whatever is written on the winner's line of a match against `BYE` is ignored. No entrant can be
  called Bye.
- A line may step up or down by two corners. Names with steps or ticks between them go by README.md's rule
  for several texts. But one that's across a gap, and further out than every name that has a line to
  itself, is a note. A lone number still gives way to it, unless one of those names is a lone number too.
- A lone number on a line doesn't give way to text above it.
- The champion's line starts at the stem. In a line in three parts, it starts on the left.
- A name that's against a step up, as `Duke +--` over `1 ---+`, is Duke v 1, and an exception to rule 8.
- A step is neither refused nor pointed out by `show`.
- A bye in underscores can't step down, as `_Ann_` over `|_Ann_` with no opponent. That's refused, like a
  match whose last row was deleted. With a `+` at both corners it's a step.
- A note with strokes, such as `== EAST ==`, is refused beside a bracket that has a step or a tick. It
  needs a heading, or a blank row between it and the bracket.
- A `+` that touches a stroke isn't part of a name. So `Disney+__` reads as Disney, and picks Disney if
  the two meet.
- There's no widest gap. Text in the row of a line that ends free, and has no name on it, is its name at
  any distance, as in `Duke     ---+`, unless rule 8 makes it a note. In the champion's row it never does.
- A stem may meet the champion's line anywhere, even at a gap. Under a stem, there may be one row between
  it and that line, for a name above the line. A name in that line's row that doesn't touch the stem counts
  if no name does, and it's no further from the stem than the two semifinals are from each other. But with
  such text on both sides of the stem, they're titles, and the champion is blank.
- In counting names above the lines, a line counts even if it has a name on it too. A name counts only
  if it's above the line itself, before any step or tick, and not just above the text in the margin.
- Where entrants have no row between them, a note that's on a line with a tick across it, as in
  `__Round 1__|__Final__`, needs a blank row between it and the bracket. Otherwise it's refused.
- A dot, a quote or a slash that ends a name in a corner's cell is the corner, if the match or step needs a
  line there. So `Acme Inc.` loses its dot if that's typed over a corner.
- A lone slash that leads down from the end of a line is a broken upright, and not a note.
- At a bare corner, a line has to end in the corner's cell or the one beside it. A line of dashes can
  be above or below the bar. One of underscores can only be above it, so the bar goes down to the
  lower line's row.
- A name with a heading, as in `Name: __Pat__`, gives way to any other name on its line but a lone
  number. In the row of a blank champion's line that ends free, it's taken for the champion.
- On a winner's line, what's before a colon is a heading, as in `Champion: Ann`. But it's part of the
  name if a word of it fits an entrant who is listed before that match, or no letter follows. So it is
  if the heading, or all that's on the line, is such an entrant's nickname.
- Names with fewer than three blanks between them, and no stroke, are one name, even above two lines.
- Just above a line, one or two strokes between words are part of a name, as in `Loyola - Chicago`. Text
  with three strokes together, or one at either end, as in `- 7pm -`, is a line of its own.
- Each side of a two-sided bracket needs a match of its own, even if that's against `BYE`.
- A number is never shortened, even inside a word, so "Team1" doesn't fit Team12.
- A seed is one or two digits before a name, or in parentheses after it. A name with another seed than
  the entrant's doesn't fit. If the entrant has none, one can be added only to the full name.
- Several `#`s can end a word, as in `C##`. A number is a word too, so `2#` isn't a seed. In `C#7` the
  `#` is punctuation, so "C#" doesn't fit it.
- Where two names differ only in accents or punctuation, the exact spelling picks one, with or without
  its seed. An entry that has moved that spelling to the other's line is refused.
- Files are UTF-8. Columns are counted as they look: a wide character takes two, and tabs stop every
  eight.
- The results and the nicknames file are skipped if they're also among the entries. Two entries whose
  files have the same name are shown by their paths.
- A link to a file is that file, and the first mention names the person. A missing file has only its
  path to go by, so it's listed twice under "Not scored" if it's also given from the root, or by a link.
- A bracket with too many rounds for the points to keep doubling (over 57) needs `--points` to be
  scored. `unknown` counts no points, so it takes any bracket.
- The name before a `=` stands for the entrant whose full name it's closest to, so Peña isn't Pena if
  both are in the draw. Another seed is overlooked only if the name fits nobody as it is. So
  `3 Alabama = Bama` serves 2 Alabama, and a line for 21 Jump Street serves 22 Jump Street in a draw that
  has only that one.
- The nicknames file is read against the results' draw, and with `show` against that file's. A seed on a
  winner's line is compared with the entrant's in the same drawing.
- A nickname's words can't be run together, and a number in it can't be left out, as if it were a seed.
- In the nicknames file, a name or a nickname with only punctuation is blank, and a blank between commas
  is skipped. A malformed line is refused even if it's for someone who isn't in the draw. Only the first
  fault is reported.
- `unknown` spells entrants as the results do. It lists a nickname from the file if its owner isn't on the
  feeding lines, since entrants may share one.
- A name with another seed than the entrant's isn't its name in full, except before a `=`. So `unknown`
  lists it, and it may be a nickname.
- `12 Monkeys (3)` has the seed 12, and `--upset-bonus` is refused if all the seeds are in the margins.
- For the upset bonus, seeds are compared as numbers, so `08` equals `8`, and `0` is the best. The seeds
  in an entry's own drawing play no part.
- An entrant with a bye is on the line that feeds its first real match, even if the entry left the line
  after `BYE` blank. A bye is never an upset.
- A bonus is too large if all the points, with a bonus for every match, come to more than 2^63 - 1,
  whatever the entries call.
- `--upset-bonus 0` changes no score, but is still refused on a draw with no seeds, and still lists the
  entrants who have none. Two such entrants with the same name are both listed.
