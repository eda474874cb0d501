# Notes

## Open questions
- **Is the budget for one gap or for the whole assembly?** The spec only says "affordable". Here it's
  one sum for all the finer machining in an assembly, so money that's spent on one gap isn't there
  for the next.
- **Should a suggestion aim at the worst case or at the estimate?** Here it aims at the worst case,
  since the complaint is that acceptable parts jam. Its effect on the estimate is shown beside that.
- **How do sizes vary within a tolerance?** The spec doesn't say. The estimate takes each dimension
  as independent and normal, centered in its tolerance, with the limits three standard deviations
  away.

## Rules that must always hold
1. If every part is within its tolerances, the gap is within the worst case that I was shown. Those
   limits are exact, and never rounded.
2. An estimate never changes a worst-case limit or a verdict, and is never shown as one.
3. A gap with no chain, or with competing chains, is flagged and gets no numbers.
4. A suggestion never alters a bought-in part.
5. A suggestion never takes me over my budget.
6. Before I accept a suggestion, I can see what it does to every gap that shares its parts.
7. What I've entered is never lost or overwritten without my being told.
