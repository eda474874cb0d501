# Notes

## Open questions
None.

## Rules that must always hold
1. If every part is within its tolerances, the gap is within the worst case that I was shown. Those
   limits are exact, and never rounded.
2. An estimate never changes a worst-case limit or a verdict, and is never shown as one. That goes
   for a warning that rests on an estimate too, which is shown as an estimate.
3. A gap with no chain, or with competing chains, is flagged and gets no numbers.
4. A suggestion or a plan never alters a bought-in part, whatever leeway or prices it has.
5. A suggestion or a plan never takes me over my budget, or further over it.
6. Before I accept a suggestion, I can see what it does to every gap that shares its parts.
7. What I've entered is never lost or overwritten without my being told.
8. No suggestion or plan that harms a gap is accepted until I've been warned and have pressed `y`.
9. Editing a dimension never takes it from bought in to made here without my being asked.
10. A size is never outside its leeway, and a plan never changes a size that has none.
11. After a plan, no unflagged gap's worst case is further outside its need at either end, and each
    is exactly what I was shown.
12. Centering keeps a dimension's smallest and largest sizes, so no gap's worst case, verdict or
    estimate changes. It also keeps the smallest and largest parts that its leeway allows, and every
    price with its amount and its width.
13. No Alt key closes a form, answers a question or changes the sheet, with one limit that's settled.
    A few terminals send Alt with the keypad's blank 5 so that it's read as Esc. That closes a form
    or says no, as Esc does.
14. Of a dimension's prices, only the one that's counted in what's spent is marked as in use.

## Other rules
These are the ones that neither SPEC.md nor README.md gives.

### Entering a sheet
- Lengths have up to 6 decimals and are at most 1,000,000 mm either way. Prices have up to 2 decimals
  and are at most 1,000,000,000. Anything finer or larger is refused, and never rounded.
- A tolerance that could be read in two ways is refused, such as `+0.05` or `0.05/0.02`.
- A leeway has the smaller length first, and the size lies between its ends or at one. Anything else
  is refused, in the form or in a file.
- Names ignore case and extra spaces. Surface names are shared by all parts. Names that only look
  alike, as with an invisible character or another kind of hyphen, are different names.
- Being bought in belongs to a part's name. The mark stays if the part's dimensions are deleted, and
  a bought-in name that matches no part gets no warning. If a bought-in dimension is given a new part
  name, that part is bought in too.
- The question about moving a bought-in dimension says that suggestions could then alter it, and the
  one about harm says how many gaps are harmed. A yes is one step for undo. A no goes back to the form
  as it was typed, or to the suggestions or the plan.
- Undo goes back to the start of the session. Deleting doesn't ask first.

### Gaps
- A gap that's exactly at its limit fits.
- Two chains compete even if their sizes agree. If there are more, two are shown.
- A loop of dimensions that gives no gap a second chain isn't flagged, even if its sizes disagree.
- An estimate counts parts as they're machined, before inspection. So a gap that fits in the worst
  case can still show a small share of misses.

### Money
- A tolerance that has no price costs nothing. A change costs the difference between two prices. To
  take one back later, edit the tolerance.
- One budget covers the whole assembly, and with none, everything is affordable. Edits by hand,
  including centering, may go over the budget, which then shows in red. Suggestions that cost nothing
  or save money are still offered then.

### Suggestions and plans
- A suggestion brings the gap's worst case closer to its need, and leaves its middle within that need,
  since finer parts would otherwise only miss more reliably. A plan may move the middle of a gap that
  it doesn't cure out of its need.
- Of the changes that come equally close, the first suggestion is the cheapest. Single changes follow,
  by how much of the worst case's excess they remove for the money. Those that cost nothing or save
  money lead, and a tie goes to the one that removes most.
- A plan takes any finer tolerance in its chains that's quoted for less than the present one, and may
  spend what that saves. A suggestion never looks outside its gap's chain for such a saving.
- A plan's new size has no more decimals than the finest length on the sheet, counting prices'
  tolerances and leeways. The same sheet always gets the same plan, within five seconds.
- Any unflagged gap can be harmed, even the one being cured. Misses are compared as they're shown, so
  ~100 ppm and ~0.01% are equally high. A gap that's harmed in both ways counts once, by the verdict.
- A price is listed as unused, with the reason, just if it's narrower than the tolerance but isn't
  inside it, and its dimension is made here and is in the gap's chain, or for a plan, in any unflagged
  gap's. That list is shown even if there's nothing to offer. So are a plan's flagged gaps, and how
  many gaps would fit with no budget and for what cost, if that's more.

### The screen
- Lengths are shown with as many decimals as the finest size, tolerance or need on the sheet takes,
  and at least two.
- If the table of gaps has too little room for their names, it leaves out the needs, which are in
  the details too, and then the estimated misses.
- In the tables of a gap's details, a suggestion's details and the plan, each figure is whole and
  under its heading. A name that has too little room continues below, in its own column. If the
  figures leave it fewer than 8 columns, it has a line of its own above them, and they may wrap.
- A message at the foot takes a second row if it needs one, so that its figures are whole.

### The file
- A file that isn't a valid sheet is refused and left alone. A new one is created at the first change.
- If it has a field that isn't known, the message names the first, with its path and line, and says
  that it may be misspelled. Control characters are escaped, and a name is cut short at 100 bytes.
- A save that fails is shown, and tried again every 5 seconds. A file that something else has changed
  isn't overwritten. If the sheet is still unsaved on quitting, it's printed, and the exit code is 1.
  That's its only copy, so closing the terminal while it says NOT SAVED loses the changes.
