# Reviews

## 2027-01-09, at 50acbfe
I read the code and ran the built program on about 500 short reports: odd wordings, periods, headings, lists, units and cells. I also tried `--reviewed` with odd characters, encodings and unreadable files, a repeated table, the program's own output as its input, 4 MB of embedded image, and 300,000 random sentences. Nothing panicked or took over 3 seconds, and I found no bug in `--reviewed`.

Unless it says otherwise, each input below is a whole report, run with example/glossary.csv, example/figures.csv and `--period "Q3 2026"`.

### Bugs, worst first
**1. A plain heading is missed, and its section is confirmed from the division before.**

    Board report

    Retail
    Revenue rose 2.0%.

    Online
    3 new sites opened.

    Revenue was £51.0m.

- Right: the last sentence is unsupported, since Online's revenue was £25.0m. That's the answer with "Three new sites". README.md and NOTES.md both make "Online" a heading, and none of README.md's exceptions applies.
- Seen: it's confirmed from Retail's £51.0m, and the run exits with 0. The same happens if the line below "Online" starts a numbered list ("1. Two sites opened.") or starts with "2026" or "eBay". It also happens under the heading "Online (+25%)" or "Online (100% owned)", with a blank line below it.

**2. A comparison with a later quarter is made with that quarter of the year before.** "Revenue was higher in Q2 than in Q3."

- Right: unsupported, since Q2's £100.0m is below Q3's £104.5m, or else unchecked, as it is with "Q3 2026". By NOTES.md, a period without a year is the latest one that has ended by its section's period, which is Q3 2026.
- Seen: it's confirmed against Q3 2025, with exit code 0. So is "Costs were lower in Q1 than in Q3." The true "Revenue was lower in Q2 than in Q3." is unsupported.

**3. A bound on growth is checked against the figure if a period or a division follows "growth".** "Revenue was £104.5m, with growth this quarter above £10m."

- Right: unsupported, since growth was £4.5m. That's the answer without "this quarter", and NOTES.md says that "growth above" bounds the change.
- Seen: it's confirmed, because revenue itself is above £10m, with exit code 0. So are "…with growth year on year above £10m" (it was £8.5m) and "We saw revenue growth in Retail above £10m." (£1.0m).

**4. A sentence vanishes if its figure has no leading zero or a misplaced comma.** "Revenue rose 4.5%. Churn was .5%. Revenue was £140,5m."

- Right: the last two are on the list, as unsupported or unchecked (rule 7). Each names a measure and gives digits after "was", and both are wrong: churn was 4.6%, and revenue £104.5m.
- Seen: only the first is counted, and the run exits with 0. "Churn was 4,6%." and "Headcount was 20,40." vanish too.

**5. Figures in brackets after an explanation's division are checked against the group.** "Revenue rose, led by Online (from £20m to £25m)."

- Right: confirmed or unchecked. The sentence is true, and those are Online's figures.
- Seen: it's unsupported, beside the group's cells. The false "Revenue rose, led by Online (from £100m to £104.5m)." is confirmed, with exit code 0.

### For the owner to decide
These follow README.md or NOTES.md, or could be read so. Each exits with 0 over something that may be false.

- **Should a reviewed sentence come back when its figures change?** Once "Revenue was £104.5m after refunds." is reviewed, it stays short even if the cell becomes £90.0m. In full, it would show that cell.
- **Should a heading that the checker can't place leave its section unchecked?** "Revenue rose 4.5%." is confirmed from the group under "Europe, Middle East and North Africa", "Operations", "Asia is behind", the title "Acme Retail", or `**Asia.**` alone. Under the plain headings "Q2 2026" and then "Highlights", it's confirmed from Q3.
- **Should "Retail:" on a line of its own cover more than one paragraph?** In the second paragraph below it, "Revenue was £104.5m." is confirmed from the group. `**Retail:**` does the same.
- **Should a loss that's written `GBP-5.0` in a cell stop the run?** It's read as a profit of 5.0. With `(2.0)` the quarter before, "Profit rose." is confirmed. NOTES.md says that such a hyphen isn't a minus sign.
- **Should "it" and "this" be unchecked where they may stand for a change or a gap?** In "Costs were £0.4m above budget. This was down on Q2.", costs fell but the overspend grew. Under the heading "Revenue growth", "It was above £10m." is confirmed of revenue.
- **Should a bound after "increase" or "reduction" be unchecked?** "Costs fell, with the reduction above £10m." is confirmed because costs are above £10m. They fell £0.6m.
- **Should "again" and "continued to" reach further?** "Revenue continued to rise and beat budget." is confirmed, though Q2 missed its budget. So is "Revenue growth of 4.5% again.", though Q2's was 2.0%.
- **Should more be noticed?** No claim is found in "Headcount was thirty.", "Headcount: 2100.", "Orders were broadly flat." or "We had the highest order intake since Q1."
