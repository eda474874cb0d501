# Notes

## Open questions
- **Is the budget for one gap or for the whole assembly?** The spec only says "affordable". Here it's
  one sum for all the finer machining in an assembly, so money that's spent on one gap isn't there
  for the next.
- **Should a suggestion aim at the worst case or at the estimate?** Here it aims at the worst case,
  since the complaint is that acceptable parts jam. Its effect on the estimate is shown beside that.
  With lopsided tolerances, the two can disagree. For 10 ±0.1 and a need of 9.91 or more, a price for
  -0.085/-0.095 is offered first, though the estimated misses go from 0.35% to 50%. Another gap can
  go from "can be tight" to "never fits". Such changes could be withheld, or get a warning.
- **May a suggestion move a tolerance, as well as narrow it?** Here a priced tolerance is only
  suggested if it lies inside the present one, so that no other gap's worst case grows. A price for
  ±0.02 is then ignored on a dimension of +0.2/0, even if it would cure the gap, and only that
  dimension's details say so. It could be offered, with its harm to other gaps shown.
- **What should happen when a bought-in part's dimension is moved to another part?** Here it takes
  that part's mark if the part exists, so suggestions may then alter it. If the name is new, the new
  part is marked as bought in. The form could ask instead.
- **Should names that look alike be one name?** Here an invisible character or another kind of
  hyphen, as in a pasted name, makes a second part, which isn't bought in. The form says "new part".
- **Should a loop of dimensions be flagged if it offers no gap a second chain?** Here it isn't, even if its
  sizes contradict each other, so that no such part could be made.
- **Where should a sheet go if it can't be saved?** Here it's printed on quitting, so closing the
  terminal's window while it says NOT SAVED loses the changes. It could go to a second file, which
  the program isn't now allowed to write.
- **How do sizes vary within a tolerance?** The spec doesn't say. The estimate takes each dimension
  as independent and normal, centered in its tolerance, with the limits three standard deviations
  away.

## Rules that must always hold
1. If every part is within its tolerances, the gap is within the worst case that I was shown. Those
   limits are exact, and never rounded.
2. An estimate never changes a worst-case limit or a verdict, and is never shown as one.
3. A gap with no chain, or with competing chains, is flagged and gets no numbers.
4. A suggestion never alters a bought-in part.
5. A suggestion never takes me over my budget, or further over it.
6. Before I accept a suggestion, I can see what it does to every gap that shares its parts.
7. What I've entered is never lost or overwritten without my being told.

## Other rules
- Lengths have up to 6 decimals and are at most 1,000,000 mm either way. Prices have up to 2 decimals
  and are at most 1,000,000,000. Anything finer or larger is refused, and never rounded.
- Lengths are shown with as many decimals as the finest size, tolerance or need on the sheet takes,
  and at least two.
- If the table of gaps has too little room for their names, it leaves out the needs, which are in
  the details too, and then the estimated misses.
- Names ignore case and extra spaces. Surface names are shared by all parts.
- A tolerance that could be read in two ways is refused, such as `+0.05` or `0.05/0.02`.
- A gap that's exactly at its limit fits.
- Two chains compete even if their sizes agree. If there are more, two are shown.
- An estimate counts parts as they're machined, before inspection. So a gap that fits in the worst
  case can still show a small share of misses.
- Being bought in belongs to a part's name. The mark stays if the part's dimensions are deleted.
- A dimension costs the lowest price that's listed for its present tolerance, or nothing if there's
  none. A change costs the difference. To take one back later, edit the tolerance.
- With no budget, everything is affordable. Edits by hand may go over the budget, which then shows
  in red. Suggestions that cost nothing or save money are still offered then.
- The first suggestion is the cheapest cure, or else the affordable changes that come closest and
  leave the gap's middle within its need. Of those that come equally close, it's the cheapest.
  Single changes follow, by how much of the worst case's excess they remove for the money. Those
  that cost nothing or save money lead, and a tie goes to the one that removes most.
- Only dimensions in the gap's own chain are changed, even if a finer tolerance elsewhere is quoted
  for less and would free some of the budget.
- Changes that would leave the middle of a gap's range outside its need aren't suggested, since finer
  parts would only miss more reliably. Nominal sizes are never changed by a suggestion.
- If a chain has too many combinations of prices to try, the suggestions say that a better one may
  exist. On a chain of thousands of priced dimensions, it can be much better.
- A suggestion lists every flagged gap as one on which its effect is unknown.
- Undo goes back to the start of the session. Deleting doesn't ask first.
- A file that isn't a valid sheet is refused and left alone. A new one is created at the first change.
- A save that fails is shown, and tried again every 5 seconds. A file that something else has changed
  isn't overwritten. If the sheet is still unsaved on quitting, it's printed, and the exit code
  is 1.
