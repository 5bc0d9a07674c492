# Notes

## Open questions
- **Is "Michigan" an abbreviation that fits both Michigan and Michigan State?** Taken as no. A name
  that's written in full picks that entrant, or Michigan could never be picked in that match.
- **What follows a queried pick?** The line may hold either entrant that it fits, so a clear name on
  the next line still counts. A line that's blank, or that fits neither entrant, sends nobody on.
- **What is a match worth?** SPEC.md doesn't say. It's 1 point in the first round, and doubles in
  each round after it.
- **Does "greatest remaining score" include the points already won?** Both numbers are printed.
- **What if a name in the results is unclear?** Nothing is scored until it's mended, since nobody
  could tell who had lost.

## Rules that must always hold
1. The matches are the ones that the strokes draw. A broken drawing is refused, and not guessed at.
2. My predicted winner comes from one of the two lines that feed that match.
3. An abbreviation that fits both entrants is queried, and earns nothing.
4. I get a match's points if I picked its winner, and never otherwise.
5. My remaining score never includes points for an entrant who has already lost, and I can still win
   all of it.
6. Nobody is ranked below someone with fewer points.
