# Reviews

## 2027-01-09, at 50acbfe
I read the code and ran the built program on about 500 short reports: odd wordings, periods, headings, lists, units and cells. I also tried `--reviewed` with odd characters, encodings and unreadable files, a repeated table, the program's own output as its input, 4 MB of embedded image, and 300,000 random sentences. Nothing panicked or took over 3 seconds, and I found no bug in `--reviewed`.

Unless it says otherwise, each input below is a whole report, run with example/glossary.csv, example/figures.csv and `--period "Q3 2026"`.

### Bugs, worst first
**1. A plain heading is missed, and its section is confirmed from the division before.**

    Board report

    Retail
    Revenue rose 2.0%.

    Online
    3 new sites opened.

    Revenue was £51.0m.

- Right: the last sentence is unsupported, since Online's revenue was £25.0m. That's the answer with "Three new sites". README.md and NOTES.md both make "Online" a heading, and none of README.md's exceptions applies.
- Seen: it's confirmed from Retail's £51.0m, and the run exits with 0. The same happens if the line below "Online" starts a numbered list ("1. Two sites opened.") or starts with "2026" or "eBay". It also happens under the heading "Online (+25%)" or "Online (100% owned)", with a blank line below it.

**2. A comparison with a later quarter is made with that quarter of the year before.** "Revenue was higher in Q2 than in Q3."

- Right: unsupported, since Q2's £100.0m is below Q3's £104.5m, or else unchecked, as it is with "Q3 2026". By NOTES.md, a period without a year is the latest one that has ended by its section's period, which is Q3 2026.
- Seen: it's confirmed against Q3 2025, with exit code 0. So is "Costs were lower in Q1 than in Q3." The true "Revenue was lower in Q2 than in Q3." is unsupported.

**3. A bound on growth is checked against the figure if a period or a division follows "growth".** "Revenue was £104.5m, with growth this quarter above £10m."

- Right: unsupported, since growth was £4.5m. That's the answer without "this quarter", and NOTES.md says that "growth above" bounds the change.
- Seen: it's confirmed, because revenue itself is above £10m, with exit code 0. So are "…with growth year on year above £10m" (it was £8.5m) and "We saw revenue growth in Retail above £10m." (£1.0m).

**4. A sentence vanishes if its figure has no leading zero or a misplaced comma.** "Revenue rose 4.5%. Churn was .5%. Revenue was £140,5m."

- Right: the last two are on the list, as unsupported or unchecked (rule 7). Each names a measure and gives digits after "was", and both are wrong: churn was 4.6%, and revenue £104.5m.
- Seen: only the first is counted, and the run exits with 0. "Churn was 4,6%." and "Headcount was 20,40." vanish too.

**5. Figures in brackets after an explanation's division are checked against the group.** "Revenue rose, led by Online (from £20m to £25m)."

- Right: confirmed or unchecked. The sentence is true, and those are Online's figures.
- Seen: it's unsupported, beside the group's cells. The false "Revenue rose, led by Online (from £100m to £104.5m)." is confirmed, with exit code 0.

### For the owner to decide
These follow README.md or NOTES.md, or could be read so. Each exits with 0 over something that may be false.

- **Should a reviewed sentence come back when its figures change?** Once "Revenue was £104.5m after refunds." is reviewed, it stays short even if the cell becomes £90.0m. In full, it would show that cell.
- **Should a heading that the checker can't place leave its section unchecked?** "Revenue rose 4.5%." is confirmed from the group under "Europe, Middle East and North Africa", "Operations", "Asia is behind", the title "Acme Retail", or `**Asia.**` alone. Under the plain headings "Q2 2026" and then "Highlights", it's confirmed from Q3.
- **Should "Retail:" on a line of its own cover more than one paragraph?** In the second paragraph below it, "Revenue was £104.5m." is confirmed from the group. `**Retail:**` does the same.
- **Should a loss that's written `GBP-5.0` in a cell stop the run?** It's read as a profit of 5.0. With `(2.0)` the quarter before, "Profit rose." is confirmed. NOTES.md says that such a hyphen isn't a minus sign.
- **Should "it" and "this" be unchecked where they may stand for a change or a gap?** In "Costs were £0.4m above budget. This was down on Q2.", costs fell but the overspend grew. Under the heading "Revenue growth", "It was above £10m." is confirmed of revenue.
- **Should a bound after "increase" or "reduction" be unchecked?** "Costs fell, with the reduction above £10m." is confirmed because costs are above £10m. They fell £0.6m.
- **Should "again" and "continued to" reach further?** "Revenue continued to rise and beat budget." is confirmed, though Q2 missed its budget. So is "Revenue growth of 4.5% again.", though Q2's was 2.0%.
- **Should more be noticed?** No claim is found in "Headcount was thirty.", "Headcount: 2100.", "Orders were broadly flat." or "We had the highest order intake since Q1."

## 2027-01-09, at b4bb9a3
This is a second look at the same code, where the review above didn't go. I ran the built program on about 170 short reports: opening clauses, tenses, headings that say something, and tables inside the report, with other glossaries, division names, units and financial years. I compared 12,000 pairs of sentences under rules 10, 11 and 17. I also tried links, pipes, a full disk, a table cut short, a sentence of 10,000 lines, and 2,000 divisions over 240 months. Nothing panicked or took over 2 seconds.

The inputs are run as above. `⏎` is a line break, and an input that opens with `##` has the title `# Board report` before it.

### Bugs, worst first
Each of these exits with 0 over a sentence that the figures don't bear out.

**6. An explanation in a heading sets the division or period of its whole section.** `## Revenue up despite Wholesale⏎⏎Revenue fell 5.0%.`

- Right: unsupported, since the group's revenue rose 4.5%, or else unchecked. It's unsupported under "## Revenue up". NOTES.md says that an explanation is ignored, and the heading's own "up" is checked against the group.
- Seen: it's confirmed from Wholesale, and the true "Revenue rose 4.5%." is unsupported. Likewise "Revenue rose 25%." is confirmed under "## Revenue up, led by Online", and "Revenue was behind budget." under "## Revenue up despite a weak Q2".

**7. An opening such as "As in Q2" is taken for the claim's own period or division.** "As in Q2, revenue was behind budget."

- Right: unsupported, since Q3 was £2.5m ahead of budget, or else unchecked, as it is with "as in Q2" at the end.
- Seen: it's confirmed from Q2 alone. So is "Although Q2 was strong, revenue fell short of budget." "Although Wholesale was solid, revenue fell." is confirmed from Wholesale, and the true "While Online was strong, revenue rose 4.5%." is unsupported.

**8. "Remains" is checked of a past quarter if the sentence opens with one.** "In Q2 revenue missed budget, and it remains behind budget."

- Right: unsupported, since Q3 is ahead of budget, or else unchecked, as it is with "Revenue missed budget in Q2, and…".
- Seen: it's confirmed from Q2 and Q1, and Q3 is never looked at. So is the second sentence of "In Q2, revenue missed budget. It remains behind budget.", and "It has missed budget again." in its place.

**9. An alias with "group" in it hides the word "Group".** Add `group revenue` to Revenue's aliases, and check `## Retail⏎⏎Group revenue rose 2.0%.`

- Right: unsupported, since the group's rose 4.5%. That's the answer without the alias, and NOTES.md says that the sentence's division comes before the heading's.
- Seen: it's confirmed from Retail, and the true "Group revenue rose 4.5%." is unsupported. With the alias `online sales`, "Online sales rose 4.5%." is confirmed from the group.

**10. The last row of a small table in the report becomes a heading.**

    ## Summary

    |Division|Revenue|
    |---|---|
    |Retail|51.0|
    |Online|25.0|
    |Wholesale|28.5|

    Revenue fell 5.0%.

- Right: unsupported, since the sentence is about the group. That's the answer with spaces around each |.
- Seen: it's confirmed from Wholesale. The same happens if tabs or spaces divide the two columns, as in a table pasted from a spreadsheet.

**11. A heading's two-digit year is dropped.** `## Q3 '25⏎⏎Revenue was £104.5m.`

- Right: unsupported, since Q3 2025's was £96.0m, or else unchecked. It's unsupported under "## Q3 2025".
- Seen: it's confirmed from Q3 2026, as it is under "## Q3-25". With monthly columns such as `Sep-25` and `--period Sep-26`, a section headed "## Sep-25" is confirmed from September 2026.

**12. A plain heading is missed straight after an item with no full stop.** `Board report⏎⏎Retail⏎- Two stores opened⏎Online⏎- New app launched⏎⏎Revenue was £51.0m.`

- Right: unsupported, since Online's revenue was £25.0m, or else unchecked. It's unsupported with a full stop after "opened".
- Seen: it's confirmed from Retail. This is like bug 1, but turns on the line above the heading.

**13. An earlier period's record is checked of this period.** "Revenue was up on Q4's record high."

- Right: unsupported or unchecked. Q4's £95.0m was the lowest figure in the table.
- Seen: it's confirmed, because Q3 2026 is a record. The true "Wholesale revenue was £28.5m, below Q2's record high." is unsupported, because Q3 isn't one.

**14. Australian dollars pass for US dollars.** Change the glossary's `£m` to `USD m`, and check "Revenue was A$104.5m."

- Right: unchecked, as NOTES.md says of another currency, and as it is with "C$104.5m".
- Seen: it's confirmed.

### For the owner to decide
These follow README.md or NOTES.md, or could be read so. All but the last exit with 0 over something that may be false.

- **Should a bare quarter or month be unchecked where financial and calendar years meet?** Take a year that ends in March, `--period "Sep 2026"`, and revenue of 100, 104, 110 and 108 in Q1 FY26, Q2 FY26, Q1 FY27 and Q2 FY27. "Revenue rose in Q2." is confirmed from FY26, though it fell in the quarter just ended. With `--period "Q2 FY26"`, "in September" is always September 2025, even if FY26 began in April 2026. Under a heading with FY, that month would be unchecked.
- **Should "its" and "their" before a measure leave the division in doubt?** "Revenue rose, led by Online. Its sales rose 4.5%." is confirmed from the group, though Online's rose 25%. So is "Our main rival had a good quarter. Their revenue rose."
- **Should a title that's a headline set the division?** Under "# Online drives a good quarter" and then "## Summary", "Revenue rose 25%." is confirmed from Online.
- **Should a division with an everyday name need its capital, or a heading to itself?** With Wholesale renamed Business, "Across the business, revenue fell 5.0%." is confirmed from it, and so is "Revenue fell 5.0%." under "## Business review". "## Other highlights" does the same for a division called Other.
- **Should a row such as "Grand Total" be the group?** It's ranked as a division, so with Group renamed that, "Retail was the second largest division by revenue." is confirmed.
- **Should "rose above" claim that the line was crossed?** "Churn fell below 6%." is confirmed, though it has never been as high as 6%.
- **Should a record in a past period have to stand today?** "Q2 is our best quarter ever for revenue." is confirmed, though Q3 is higher.
- **Should a size after an explanation be checked?** "Costs fell due to savings by 9%." is confirmed, though they fell 2.7%.
- **Should a Markdown comment be skipped?** Under "## Online", a "## Retail" on its own line between `<!--` and `-->` turns the rest of the section to Retail.
- **Should a cell of `£500` stop the run if the unit is £m?** It's read as £500m, so after £1m, "Revenue rose." is confirmed.
- **Should a report with no claims exit with 0?** An empty file does, with "No claims were found", and a nightly job that reads only the exit code would take that for a pass.
- **Do rules 10 and 11 cover "under"?** "Costs were under £3m above budget and rose." is unsupported, but it's unchecked with "above budget by under £3m". Both are listed. Sizes with "under" gave the only differences that I saw in the pairs.
