# Reviews

## 2027-01-09, at 497a9b1
**No bug found.**

### What was tried, all in the built program
- Plans for 4,000 random sheets, against a separate program that tries every plan. They had branching
  and reversed dimensions, leeways, one-sided and repeated prices, savings, bought-in parts and
  overspent budgets. Each saved plan and each "With no budget" line was right.
- 400 runs of 300 random keys, on screens from 20 by 5 to 150 by 50. None panicked, and undoing
  everything always put the first sheet back in the file.
- Centering with a leeway and with prices that become alike, a double Enter, a harmful plan, changing
  the budget under a plan, and scrolling to each of 100 gaps in a report.
- Decimal commas, fractions, odd signs and pasted lines in the form. Editing a dimension that has
  3,000 prices, and control characters in its names. The largest and finest lengths, and long names.
- Files that are empty, cut short or doubled, or have an unknown key, a repeated key or too many
  decimals. A file that's replaced while open, reached through a link, or in a missing folder.
- Time. `p` took under 2 s on a chain of 30,000 dimensions, on 20,000 gaps and on 6,000 prices, and
  0.6 s on the slowest sheet of six gaps and ten dimensions that a search could find. A sheet of
  2,000 dimensions and 2,000 gaps opens in under 1 s, but one of 10,000 of each takes 11 s.

### For the owner to decide
These aren't against the rules as written, but each was seen and could hurt.

1. **Centering can lose a cure, since the leeway stays put.** A groove is 2.2 +0.2/0 with a leeway of
   2.1 to 2.3, and its gap needs 2.3 or more. `p` cures it for nothing. After `c` it's 2.3 ±0.1, at
   the top of its leeway, and `p` has nothing to offer. By the same shift, a plan may now cut it as
   small as 2.0, where 2.1 was the least. `c` says nothing of this. It bears on the open question in
   NOTES.md, which speaks only of the refusal.
2. **Centering can lower what's spent without a word.** A stem is 10 +0.1/0, with the prices
   `+0.1/0=0.90, 0/-0.1=0.20`, so 0.90 is spent. After `c` the same limits cost 0.20, and the details
   mark both prices "(in use)". The ticket asks for that sum. Should only the 0.20 be marked?
3. **A plan that's cut short can be far from the best.** Take 3,000 dimensions of 10 ±0.1 in a row,
   each with `0.05=1` and a leeway of 9.9 to 10.1, and a budget of 100. Gap n spans the first n, and
   needs 9.92n to 10.08n. The plan cures 52 for 21.00, though tightening the first 100 cures 250. It
   does say that a better plan may exist, as it did on sheets of just 30 dimensions and 12 gaps.
4. **Saving parts a file from its hard links.** The other name keeps the old sheet, and nothing says
   so. Symbolic links are followed.

The notes already accept these three, which are still so:
- Closing the terminal while it says NOT SAVED loses the changes.
- If `O-ring` is bought in, and a dimension's part is `O‑ring` with a non-breaking hyphen, `s` offers
  to tighten it. In a file, a bought-in name that matches no part gets no warning.
- Sizes of 5 ±0.1 and 3 ±0.1, with 9 ±0.1 across both, aren't flagged unless a gap's chain meets them.
