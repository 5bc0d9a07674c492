# Notes

## Open questions
- **Is "Michigan" an abbreviation that fits both Michigan and Michigan State?** Taken as no. A name
  that's written in full picks that entrant, or Michigan could never be picked in that match. On a
  line that only Michigan State could have reached, "Michigan" stands for Michigan State.
- **What follows a queried pick?** The line may hold either entrant that it fits, so a clear name on
  the next line still counts. A line that's blank, or that fits neither entrant, sends nobody on.
- **What is a match worth?** SPEC.md doesn't say. It's 1 point in the first round, and doubles in
  each round after it, unless `--points` says otherwise.
- **Does "greatest remaining score" include the points already won?** Both numbers are printed.
- **What if a name in the results is unclear,** or a winner is filled in before the opponent is
  known? Nothing is scored until it's mended, since nobody could tell who had lost.

## Rules that must always hold
1. The matches are the ones that the strokes draw. A broken drawing is refused, and not guessed at.
2. My predicted winner comes from one of the two lines that feed that match.
3. An abbreviation that fits both entrants is queried, and earns nothing.
4. I get a match's points if I picked its winner, and never otherwise.
5. My remaining score never includes points for an entrant who has already lost, and I can still win
   all of it.
6. Nobody is ranked below someone with fewer points.

## Other rules
- A right winner counts even if the opponent was predicted wrongly.
- Rounds are counted back from the final, after byes are taken out.
- Equal points share a rank. Within it, the larger remaining score is first, and then names in order.
- An entry may be drawn in another style, but needs the results' entrants in the same order: top to
  bottom, and the left side first. One that's refused is listed under "Not scored".
- An entry's blank lines are pointed out in one query. A line with only punctuation, such as `?`, is
  blank.
- Whatever is written on the winner's line of a match against `BYE` is ignored. No entrant can be
  called Bye.
- A line may step up or down by two corners. If it has several names with steps or wide gaps between
  them, the one nearest to where it starts counts.
- Each side of a two-sided bracket needs a match of its own, even if that's against `BYE`.
- A number is never shortened, so "Team 1" doesn't fit Team 12. A seed is one or two digits before a
  name, or in parentheses after it.
- Where two names differ only in accents or punctuation, the exact spelling picks one.
- Files are UTF-8. Columns are counted as they look: a wide character takes two, and tabs stop every
  eight.
- The results file is skipped if it's also among the entries. Two entries whose files have the same
  name are shown by their paths.
- A bracket with too many rounds for the points to keep doubling (over 57) needs `--points`.
