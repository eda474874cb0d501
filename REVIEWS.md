# Reviews

## 2027-01-09, second review, at 65f6f15
**One bug found.**

### Bug: an Alt key in a form throws the form away, and then changes and saves the sheet
Alt-Backspace, Alt-B, Alt-F and Alt-D are the usual keys for deleting and moving by a word, and the
form does take their fellows Ctrl-U and Ctrl-W. A terminal sends each as two bytes at once, such as
`1b 62` for Alt-B, and `tmux send-keys M-b` does that. Each case starts from a fresh copy of
examples/steam-valve.json, on a screen of 80 by 24.

| Keys | What the program did |
|-|-|
| `2`, ↓ eight times to the seal, `e`, Alt-B, Alt-F | Alt-B closed the form, and saved the seal as made here without asking. Alt-F cleared the message about that. Then `1`, `s` and Enter tightened the seal from ±0.05 to ±0.02, with no warning. |
| `2`, `a`, `spring`, Tab, `bdy`, Alt-Backspace, `body f` | The form vanished with all that was typed. The letters then marked the body as bought in, and deleted its seat → body face. The file had 12 dimensions of 13, and no message was left on the screen. |
| `e`, Home, Alt-D, or else `m`, Alt-D | The form closed, and the gap Seat lift was deleted from the file. |

**The right answer:** the form stays open, the key edits the field or does nothing, and the sheet
doesn't change before Enter. The user pressed neither Esc nor a command. By NOTES.md, what's entered
is never lost without their being told (rule 7), and editing a dimension never takes it from bought
in to made here without asking (rule 10). The first case ends with a suggestion altering a bought-in
part, which SPEC.md rules out.

`u` brings back the sheet if the change is noticed before quitting, but not what was typed. Esc
followed quickly by a key is meant to count as two keys, but neither README.md nor NOTES.md accepts
this result of it.

### What else was tried, all in the built program, with nothing wrong
- 1,200 random sheets of 8 to 60 dimensions and 3 to 25 gaps, with 345 suggestions and 537 plans
  accepted. Each worst case, verdict and estimate of misses in the table of gaps, before and after,
  agreed with a separate program. So did the harm marks and the questions' counts. None panicked,
  including the 122 searches for a plan that were cut short.
- Two copies open on one file, a file that's moved while open, and a save that a size limit cuts off.
  SIGTERM, SIGHUP, SIGINT and SIGQUIT each printed an unsaved sheet and put the terminal back.
- Resizing each page, the forms and the help, from 0 by 0 to 500 by 200. Negative figures at each
  width from 30 to 89, a line that's taller than its panel, and a wide figure in row 1,501.
- Ctrl with an arrow, function keys, a bracketed paste outside a form, and running with no terminal.
  Names that look like JSON, and a file with a byte-order mark and CRLF.
- Time. `s` took at most 3.2 s, on 20 dimensions with 50 one-sided prices each. `p` took 1.5 s on
  20,000 separate gaps under one budget. Typing keeps up on 2,000 dimensions and 2,000 gaps.

## 2027-01-09, at 497a9b1
**No bug found.**

### What was tried, all in the built program
- Plans for 4,000 random sheets, against a separate program that tries every plan. They had branching
  and reversed dimensions, leeways, one-sided and repeated prices, savings, bought-in parts and
  overspent budgets. Each saved plan and each "With no budget" line was right.
- 400 runs of 300 random keys, on screens from 20 by 5 to 150 by 50. None panicked, and undoing
  everything always put the first sheet back in the file.
- Centering with a leeway and with prices that become alike, a double Enter, a harmful plan, changing
  the budget under a plan, and scrolling to each of 100 gaps in a report.
- Decimal commas, fractions, odd signs and pasted lines in the form. Editing a dimension that has
  3,000 prices, and control characters in its names. The largest and finest lengths, and long names.
- Files that are empty, cut short or doubled, or have an unknown key, a repeated key or too many
  decimals. A file that's replaced while open, reached through a link, or in a missing folder.
- Time. `p` took under 2 s on a chain of 30,000 dimensions, on 20,000 gaps and on 6,000 prices, and
  0.6 s on the slowest sheet of six gaps and ten dimensions that a search could find. A sheet of
  2,000 dimensions and 2,000 gaps opens in under 1 s, but one of 10,000 of each takes 11 s.

### For the owner to decide
These aren't against the rules as written, but each was seen and could hurt.

1. **Centering can lose a cure, since the leeway stays put.** A groove is 2.2 +0.2/0 with a leeway of
   2.1 to 2.3, and its gap needs 2.3 or more. `p` cures it for nothing. After `c` it's 2.3 ±0.1, at
   the top of its leeway, and `p` has nothing to offer. By the same shift, a plan may now cut it as
   small as 2.0, where 2.1 was the least. `c` says nothing of this. It bears on the open question in
   NOTES.md, which speaks only of the refusal.
2. **Centering can lower what's spent without a word.** A stem is 10 +0.1/0, with the prices
   `+0.1/0=0.90, 0/-0.1=0.20`, so 0.90 is spent. After `c` the same limits cost 0.20, and the details
   mark both prices "(in use)". The ticket asks for that sum. Should only the 0.20 be marked?
3. **A plan that's cut short can be far from the best.** Take 3,000 dimensions of 10 ±0.1 in a row,
   each with `0.05=1` and a leeway of 9.9 to 10.1, and a budget of 100. Gap n spans the first n, and
   needs 9.92n to 10.08n. The plan cures 52 for 21.00, though tightening the first 100 cures 250. It
   does say that a better plan may exist, as it did on sheets of just 30 dimensions and 12 gaps.
4. **Saving parts a file from its hard links.** The other name keeps the old sheet, and nothing says
   so. Symbolic links are followed.

The notes already accept these three, which are still so:
- Closing the terminal while it says NOT SAVED loses the changes.
- If `O-ring` is bought in, and a dimension's part is `O‑ring` with a non-breaking hyphen, `s` offers
  to tighten it. In a file, a bought-in name that matches no part gets no warning.
- Sizes of 5 ±0.1 and 3 ±0.1, with 9 ±0.1 across both, aren't flagged unless a gap's chain meets them.
