# Notes

## Open questions
None.

## Rules that must always hold
1. If every part is within its tolerances, the gap is within the worst case that I was shown. Those
   limits are exact, and never rounded.
2. An estimate never changes a worst-case limit or a verdict, and is never shown as one. That goes
   for a warning that rests on an estimate too, which is shown as an estimate.
3. A gap with no chain, or with competing chains, is flagged and gets no numbers.
4. A suggestion or a plan never alters a bought-in part, whatever leeway or prices it has.
5. A suggestion or a plan never takes me over my budget, or further over it.
6. Before I accept a suggestion, I can see what it does to every gap that shares its parts.
7. What I've entered is never lost or overwritten without my being told.
8. No suggestion or plan that harms a gap is accepted until I've been warned and have pressed `y`.
9. Editing a dimension never takes it from bought in to made here without my being asked.
10. A size is never outside its leeway, and a plan never changes a size that has none.
11. After a plan, no unflagged gap's worst case is further outside its need at either end, and each
    is exactly what I was shown.
12. Centering keeps a dimension's smallest and largest sizes, so no gap's worst case, verdict or
    estimate changes. It also keeps the smallest and largest parts that its leeway allows, and every
    price with its amount and its width.
13. No Alt key closes a form, answers a question or changes the sheet, with one limit that's settled.
    A few terminals send Alt with the keypad's blank 5 so that it's read as Esc. That closes a form
    or says no, as Esc does.
14. Of a dimension's prices, only the one that's counted in what's spent is marked as in use.

## Other rules
- Lengths have up to 6 decimals and are at most 1,000,000 mm either way. Prices have up to 2 decimals
  and are at most 1,000,000,000. Anything finer or larger is refused, and never rounded.
- Lengths are shown with as many decimals as the finest size, tolerance or need on the sheet takes,
  and at least two.
- If the table of gaps has too little room for their names, it leaves out the needs, which are in
  the details too, and then the estimated misses.
- In the tables of a gap's details, a suggestion's details and the plan, each figure is whole and
  under its heading. A name that has too little room continues below, in its own column. If the
  figures leave it fewer than 8 columns, it has a line of its own above them, and they may wrap.
- Names ignore case and extra spaces. Surface names are shared by all parts. Names that only look
  alike, as with an invisible character or another kind of hyphen, are different names.
- A tolerance that could be read in two ways is refused, such as `+0.05` or `0.05/0.02`.
- A gap that's exactly at its limit fits.
- Two chains compete even if their sizes agree. If there are more, two are shown.
- A loop of dimensions that gives no gap a second chain isn't flagged, even if its sizes disagree.
- Estimates take sizes as normal, independent and centered in their tolerances, with the limits at
  three standard deviations.
- An estimate counts parts as they're machined, before inspection. So a gap that fits in the worst
  case can still show a small share of misses.
- Being bought in belongs to a part's name. The mark stays if the part's dimensions are deleted.
- Saving a form that moves a bought-in part's dimension to an existing made-here part asks first, and
  says that suggestions could then alter it. `n` or Esc goes back to the form as it was typed. Other
  edits don't ask. If the part's name is new, the new part is marked as bought in.
- A dimension costs the lowest price that's listed for its present tolerance, or nothing if there's
  none. A change costs the difference. To take one back later, edit the tolerance.
- One budget covers the whole assembly, so money that's spent on one gap isn't there for the next.
- With no budget, everything is affordable. Edits by hand may go over the budget, which then shows
  in red. Suggestions that cost nothing or save money are still offered then.
- Suggestions aim at the worst case. Harm doesn't change which are offered, or their order.
- The first suggestion is the cheapest cure, or else the affordable changes that come closest and
  leave the gap's middle within its need. Of those that come equally close, it's the cheapest.
  Single changes follow, by how much of the worst case's excess they remove for the money. Those
  that cost nothing or save money lead, and a tie goes to the one that removes most.
- Only dimensions in the gap's own chain are changed, even if a finer tolerance elsewhere is quoted
  for less and would free some of the budget.
- Changes that would leave the middle of a gap's range outside its need aren't suggested, since finer
  parts would only miss more reliably. Nominal sizes are never changed by a suggestion.
- A suggestion harms an unflagged gap, even the one being cured, if that gap doesn't fit afterwards,
  and either its verdict turns to "never fits" or its estimated misses, as they're shown, are higher
  than before. ~100 ppm and ~0.01% are equally high. If both apply, the harm is by the verdict.
- A harmful suggestion is marked in its row, as an estimate unless some harm is by the verdict. Its
  details begin with each gap that it harms, and whether that's by the verdict or by the estimate.
- Enter on a harmful suggestion asks, and says how many gaps are harmed. `n` or Esc goes back to the
  list. One Enter accepts a harmless suggestion.
- At either question, only `y` makes the change, as one step for undo. Enter does nothing there.
- A suggestion never moves a tolerance outside its present limits. The suggestions page names each
  made-here dimension in the gap's chain that has a price which is narrower than its tolerance but
  isn't inside it, and says why that price isn't used, whether or not there's anything to suggest.
  Prices that are as wide or wider aren't mentioned.
- If a chain has too many combinations of prices to try, the suggestions say that a better one may
  exist. On a chain of thousands of priced dimensions, it can be much better, and that's accepted.
- A suggestion lists every flagged gap as one on which its effect is unknown.
- A leeway is two lengths with the word `to` between them, the smaller first. The size lies between
  them or at one. Anything else is refused, in the form or in a file.
- Centering is an edit by hand. It doesn't ask, even on a bought-in part, and what's spent follows
  from the new prices, even if that's over the budget. Prices that become alike are all kept.
- Centering is refused whole, with the reason and nothing to undo, if the middle or an end of the
  moved leeway is beyond 1,000,000 mm either way, or if half of the tolerance's or a price's width
  takes 7 decimals.
- A message at the foot takes a second row if it needs one, so that its figures are whole.
- A plan changes only made-here dimensions in unflagged gaps' chains. Each may get a priced tolerance
  that's inside its present one, a size within its leeway, or both. Moving a size costs nothing.
- Unlike a suggestion, a plan may move the middle of a gap that it doesn't cure out of its need.
- A plan's new size has no more decimals than the finest length on the sheet, counting prices'
  tolerances and leeways.
- The plan has the most gaps that fit in the worst case, then costs least, then moves sizes least in
  all, then changes the fewest tolerances. The same sheet always gets the same plan. Harm doesn't
  change which it is.
- So a plan also takes any finer tolerance in those chains that's quoted for less than the present
  one, and may spend what that saves. But there's no plan unless more gaps would fit than now.
- If more gaps would fit with no budget, the plan's page says how many and for what cost. It names
  flagged gaps, and the passed-over prices in all unflagged chains. Both hold with nothing to offer.
- A plan is marked, explained and asked about for harm by the same rules as a suggestion. It's
  accepted whole, as one step for undo.
- The search for a plan is never cut short with up to six gaps and ten made-here dimensions in their
  chains, each with a leeway and two prices. Beyond that it may be, and then says that a better plan
  may exist. The page opens within five seconds.
- Undo goes back to the start of the session. Deleting doesn't ask first.
- A file that isn't a valid sheet is refused and left alone. A new one is created at the first change.
- If it has a field that isn't known, the message names the first, with its path and line, and says
  that it may be misspelled. Control characters are escaped, and a name is cut short at 100 bytes.
- A save that fails is shown, and tried again every 5 seconds. A file that something else has changed
  isn't overwritten. If the sheet is still unsaved on quitting, it's printed, and the exit code
  is 1. It goes to no second file.
