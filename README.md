# Board Report Claims Checker

The figures in a board report are refreshed until the last night, while the commentary often stays as it was first written. This command finds phrases such as "record quarter", "ahead of budget" and "third straight rise" in the commentary, and tests each against the figures.

A sentence is **confirmed** if the figures bear out all its claims, and **unsupported** if they refute one. Otherwise it's **unchecked**, because a figure is missing or the wording is unclear, and you have to check it by hand.

## Checking a report
These commands build the checker and run it on the files in example/:

    stet build
    tmp/main example/report.md --glossary example/glossary.csv --table example/figures.csv --period "Q3 2026"

It lists the unsupported sentences, each beside its cells and what they show, and then the unchecked ones, each with its reason. The list begins and ends like this:

    example/report.md:6: UNSUPPORTED
      Operating costs were ahead of budget.
      - "ahead of budget" is unsupported: Operating costs (Group) was £0.4m (1.9%) above budget in Q3 2026, and lower is better.
          Operating costs  Group  Q3 2026 budget  £21.0m  example/figures.csv H8
          Operating costs  Group  Q3 2026         £21.4m  example/figures.csv H7
    …
    7 sentences with claims: 2 unsupported, 1 unchecked, 4 confirmed.

`--period` is the period being reported. Repeat `--table` if the figures are in several files. A change is measured from the period before, unless the text says otherwise or you pass `--against year`. `--all` lists the confirmed sentences too, and `--reviewed` shortens those that you've [already been through](#sentences-that-youve-reviewed).

The command exits with 0 if every claim that it found is confirmed, 1 if any is unsupported, 3 if some are only unchecked, and 2 if an input can't be used.

## The three files
Save each file as UTF-8, which Excel calls "CSV UTF-8".

**The report** is plain text or Markdown. A heading such as "Online" or "Q2 2026" applies to the sentences below it.

    ## Online

    Online was the fastest-growing division by revenue. Sales more than doubled
    year on year. Churn fell to a record low.

**The glossary** has a row for each measure, with any other names that it goes by.

    measure,aliases,unit,better
    Revenue,sales; turnover,£m,higher
    Customer churn,churn,%,lower
    Headcount,,count,neither

Other units include `bps`, `$000` and `days`. A measure in `%` or `bps` is a rate, with 100 basis points to the percentage point. The `better` column decides what words such as "improved" and "ahead of" mean.

**A table** has a `measure` column, and a column for each period.

    measure,division,basis,Q3 2025,Q4 2025,Q1 2026,Q2 2026,Q3 2026
    Revenue,Group,actual,96.0,95.0,98.0,100.0,104.5
    Revenue,Group,budget,95.0,96.0,99.0,101.0,102.0
    Revenue,Online,actual,12.0,14.0,16.0,20.0,25.0

You can leave out `division` and `basis`. `Group` is the whole business, and a basis is `actual`, `budget`, `plan`, `target` or `forecast`. A period is written like `Q3 2026`, `Sep 2026`, `H1 2026` or `FY26`. A month needs its calendar year, so `Jan FY26` stops the run if it's a column or `--period`.

## What is proved, and what is only tested
Once the tables are loaded and a claim has been read, its verdict is proved for any figures. Reading the English is only tested, so a claim that's misread can still get the wrong verdict, and one in unfamiliar words may be missed. The [known limits](#known-limits) say where that happens.

### Proved
A true claim is confirmed, a false one is unsupported, and it's unchecked only for a reason given here. src/truth.stet states the rules in full. Below, a *clear* claim is one that the checker read without doubt, rightly or not.

- **Unchecked.** A claim of any kind is unchecked if a cell that it needs is missing, or if it was found unclear or in doubt. So is one that says "improved", "ahead of", "best" or their like where the glossary says `neither`. Otherwise those words follow the glossary.
- **Numbers.** A number passes as exact only if the figure rounds to it at the places printed. "More than", "at least" and "less than" are compared without rounding. Amounts are converted exactly between scales such as £k and £m, and rates between percent and basis points.
- **Rates.** A figure or the size of a change, if it's written with a unit, passes or fails alike whether the rate is kept in percent or in basis points.
- **Plain figures** ("was £5m") are true or false of their one cell, and unchecked in another unit.
- **Comparisons** are true if their two cells bear out the direction and the size. A size in percent is a share of the base, and in points it's a plain difference. Percentage points of anything but a rate are unsupported. If the direction is right, a size in another unit, or a percent of zero or a loss, is unchecked. No other cell affects a gap to a target.
- **A size with a minus sign** is confirmed only of a figure that fell by that much, and never of one that rose or stayed level. It's unchecked beside the words that can be read two ways.
- **Streaks** are true if every step holds. A "third straight" is false of a fourth, and unchecked if its three steps hold and the one before is missing.
- **Records and rankings** are true if the figure has just that place, with no tie. "Highest since Q1" beats each period after Q1, and not Q1 itself, and if it's confirmed, it beats at least one earlier figure. "Second highest since" is unchecked. A confirmed all-time record beats every earlier figure that was loaded for its measure, division and length of period. A confirmed first place by a figure beats every other division's. A ranking with no other division is unchecked.
- **Rankings by growth** go by percent change, and are false of a division that didn't grow. They're unchecked for a rate, or if any base is zero or a loss.
- **The cells** are those of the claim's measure, division, periods and kind of target. A clear claim is judged on the size, direction and target that were found in its phrase.
- **Periods.** "Last year" is the same period a year earlier, and "two years" covers eight quarters. A claim "in Q1" is about the latest Q1 that has ended by its section's period. But a Q1 that it's compared with is the latest one before the claim's own period, so "higher in Q2 than in Q3" compares with Q3 of the year before. A clear claim never takes a month with FY from its clause, as its own period or the one that it's compared with. A clear claim in a clause that was read as being in the present tense is about its section's period, unless that clause names another.
- **The period before.** What a word such as "remains" adds to a claim is checked for the same measure and division, one period earlier. The size of a change has to hold then too only if the change was read as the subject, as in "growth remains above 4%". Beside a clear claim, "again" is confirmed just when that period bears it out, and is never unsupported.
- **Several divisions.** Each one that a clear claim covers is judged on its own figures, on its own line, so the claim is confirmed only if they all bear it out. It's unchecked if it has a figure or a size, or miscounts the divisions. It's never confirmed if the tables have none.
- **The list.** A sentence is confirmed only if all its claims are. Every other sentence that was judged is printed. Unless it's shortened as reviewed, it comes with each claim that isn't confirmed and its cells, and its verdict counts toward the exit code. An unsupported claim's cells are all there, except that a record may leave out figures that it beats.
- **Reviewed sentences.** A sentence is shortened just when it's unchecked and a line of the file, without the spaces at its ends, has exactly its text as printed. So one that's unsupported, or that has been edited to match no line, is printed in full. A shortened sentence is still called unchecked, and the summary line is the same as without the file.

The proofs cover runs that finish, and don't rule out a crash. Whenever a claim is confirmed or unsupported, it's also checked at run time that none of the cells shown is missing.

### Only tested
- Reading the English is only tested. That means finding the sentences, their claims and their minus signs, what each word means, whether a size is a change, a figure or a gap to a target, which clause or heading a name applies to, and when that's in doubt. It includes what a sentence borrows, which claim a word such as "again" qualifies, whether a change is the subject, and whether a clause is in the present tense.
- Months with FY are only tested: recognizing one, refusing one in a table or an option, and the doubt that one leaves in a heading or a paragraph.
- Reading the files and the options is only tested. So is which unit a glossary's words name, whether two units' labels are the same, and handing each claim that was read to the judge.
- Much of the printing is only tested: the words that say what the cells show, how a figure or a period is written, a line that has control characters, the cells' columns, the line number and the verdict above a sentence that's printed in full, the order of the list, and the counts at its end.

Of the rules in NOTES.md, that leaves 7, 10, 12, 13, 15 and 16 only tested. So are moving a size in rule 9, "GBP" in rule 14, and recognizing the wordings of rules 1, 3, 8 and 9.

## The phrases
The checker knows these kinds of phrase, and src/vocabulary.stet lists the words that they're made of.

| Kind | For example |
|-|-|
| Growth | rose 4.5%, fell by £2m, up 2 points on last year, improved, growth of at least 5%, flat, more than doubled |
| Figures | was £104.5m, to 32%, from £100m in Q2, (last year: £96m), against a budget of £102m |
| Targets | ahead of budget, 2% behind plan, fell £0.6m short of budget, has fallen well behind plan, beat forecast by £1m, under budget, met its target, in line with budget |
| Streaks | third straight rise, fell for two quarters in a row, beat budget for the second consecutive quarter |
| Records | record quarter, all-time low, second-best ever, highest since Q1 2025, a two-year high |
| Rankings | largest division by revenue, lowest churn of any division, ranked second, fastest-growing division |

Each of these is a claim even if its sentence names no measure, and is then unchecked unless it borrows one. A claim is also unchecked beside a word that the checker can't place, as in "underlying revenue rose" or "revenue rose in Asia", or a figure that it can't read, such as "£140,5m".

**A size straight before a comparison with a target is the gap to it.** A target is a budget, plan, target or forecast. So "grew 4.5% ahead of budget" claims growth, and a gap of 4.5%. With a comma, "grew 4.5%, ahead of budget" claims growth of 4.5%. "Fell £0.6m short of budget" claims only the gap, and says nothing of the period before.

**A size with a minus sign claims a fall,** so "growth was -5.0%" and "down -5.0%" both mean "fell 5.0%".

**A wording that can be read two ways is unchecked.** These are the usual ones:

- In "came in at £0.6m below budget", the number could be the figure or the gap. Write "came in at £12.4m, below budget" or "came in £0.6m below budget".
- In "revenue was £104.5m against a budget of £102.0m, up 2.5%" and "ahead of budget (4.5% higher)", the change could be from the budget or from an earlier period. Write "up 2.5% on budget", name the earlier period, or put the change first.
- "As in Q2, revenue fell" and "Although Wholesale was solid, revenue fell" may not be about Q2 or Wholesale. If they are, write "In Q2" or "In Wholesale".
- In "In Q2 revenue missed budget, and it remains behind budget", the second half could be about Q2 or the reported period. That goes for "is", "are", "has", "have", "remain(s)" and "continue(s)". Write "is now", or name the period.

## Running commentary
**A sentence may borrow its measure.** One that opens with "It", "This", "That" or "They" and names no measure is read as a further clause of the sentence just before, in the same paragraph or item. That one needs claims, all read without doubt and about one measure, division and period. What a change is compared with isn't borrowed, so after "Revenue was £104.5m against £96m last year", write "It was up 8.9% on last year".

A sentence that opens a paragraph or item and names no measure takes that of its nearest heading or label, if that names just one. So under "Revenue", "Retail rose 2.0%" is checked. A ranking of divisions never borrows a measure, nor does a clause with a word that the checker can't place.

**"Remain", "again" and "continued to" add a claim** that the same held in the period before, whatever the size. So "remains £4m ahead of budget" also says that it was ahead last quarter. But where the change is itself the subject, as in "growth remains above 4%", its size has to hold then too. If that period refutes it, "again" is unchecked, since it may look further back, and the others are unsupported.

**A claim may be about several divisions.** "All divisions", "all three divisions", "every division" and "each division" make it of every division in the tables, and each gets its own line. Names with "both", "each" or "all" make it of those named, but "Retail and Online revenue rose" may mean a sum, and is unchecked. So is a claim with a figure or a size, or with the wrong count.

## Headings
A sentence that names no division or period takes them from its headings, or else is about the group in the reported period. The surest headings have Markdown's # or an underline.

**A plain heading** is a line of up to four words with no #, underline, list number or closing punctuation, such as "Highlights" or "Online (+25%)". It has no level, so after a plain "Retail", "Highlights" may end that section or be a part of it. A sentence below it is then unchecked unless it names its division. So is one under a heading such as "Asia", which may be a division that the tables lack.

**A bold label** that opens a paragraph or a list's item, such as `**Retail.**` or `**Retail**:`, is a heading for the rest of it. It has up to four words, and makes no claim.

**A title** that begins with a division sets it only if the rest is periods, measures, numbers and everyday words, such as "board report". src/sections.stet lists those. Under any other, such as "Retail Holdings plc" or "Retail deep dive", a sentence is unchecked unless it or a heading names its division or the group. So put "## Retail" below such a title.

**An explanation** in a heading sets nothing, so the section under "## Revenue up despite Wholesale" isn't about Wholesale.

## Sentences that you've reviewed
Once you've been through an unchecked sentence by hand, copy it from the list to a UTF-8 file, one on each line, and pass that file as `--reviewed FILE`. Wherever the report has exactly that text, it's printed in short, after the rest of the list, and doesn't affect the exit code:

    report.md:3: UNCHECKED (reviewed)
      Headcount was broadly flat.

Spaces at either end of a line are ignored, and so are blank lines and lines that match nothing. A sentence that has been edited is printed in full again. The summary still counts a reviewed sentence as unchecked, and a last line, such as "2 reviewed by hand.", says how many were printed in short.

**An unsupported sentence is always printed in full,** and the run exits with 1, even if it's in the file. The file makes no difference to a confirmed sentence either.

## Known limits
The checker reads a fixed set of English, so it can miss a claim or misread one. A misread sentence may be confirmed although it's false.

### Sentences that are left off the list
A report in which no claim is found exits with 0, even if it's an empty file. So a nightly job should also look for "No claims were found".

- **A first line of up to four words may be taken for a heading.** If "Revenue was" is alone on a line above "£140.5m.", the sentence isn't listed. Keep it on one line.
- **A claim in words that the checker has never met may not be noticed.** "It has now beaten budget" isn't, and nor are "Headcount was thirty" and "No reported injuries". Write "It is now ahead of budget".
- **A slip in a figure may leave something else.** One that leaves a year, as in "Headcount: 2040", is read as that year unless it follows a word such as "was". One that leaves a date (15.10.2026), or a section's number (3.2.1) at the start of a line with no full stop, is taken for that. A point or comma with a space after it is the sentence's own punctuation.

Some of the checker's words are everyday English too. These limits apply if nothing else in the sentence, such as a measure or a division, points to the figures:

- **"Best", "highest", "largest" and their like** are claims only if a length of period, a word for a division or a span ("since Q1", "in two years") comes next. "Ranked" needs a place. Words such as "level" and "the" are skipped, but "the highest order intake since Q1" isn't noticed.
- **"Up", "down", "flat", "higher" and their like** are claims only straight after "is", "are", "was", "were", "been" or "remain", or with a known adverb such as "slightly" between. So "orders were broadly flat" isn't noticed.
- **A number with no unit** isn't a figure if it reads as a date or a count of something else, as in "to 3 new sites". In digits after a word such as "was", it always is.
- **Words that have no test,** such as "stable" and "recovered", aren't noticed. Nor are "met last month" and "fallen behind schedule".

### Headings that leave the wrong division or period
A sentence that names its own division and period is safe from these.

- **A heading that the checker can't place changes nothing.** It may be a long one that the tables lack ("Europe, Middle East and North Africa"), one that says or asks something ("Asia is behind"), or an everyday word for a division that the tables lack ("Operations").
- **The title never sets a period,** and sets a division only if it begins with one that the tables have. So "Acme Retail", "Asia", "Q2 2026" and "Outlook" set nothing. A company that's called just "Retail" or "Retail Trading" is taken for that division.
- **A line of more than four words** with no #, underline or number never sets a division or a period, and never ends a period, unless it's just a division's name. It leaves the division above it certain if that came from a heading that isn't plain, or if the line has a claim, ends in punctuation or runs on into the text below.
- **A short line is missed** above one that starts in lower case or with a digit, unless it's just a division's name and starts its paragraph. It's also missed straight after a list's item with no full stop. Leave a blank line on each side, or write "## Online".
- **A short line may be taken for a heading by mistake.** That happens to "Online rose 25%" with no full stop, and to a paragraph that wraps straight after its first word, "Retail". It also happens to a table's row such as `|Wholesale|28.5|` or `Wholesale -5.0%`, so write `| Wholesale | 28.5 |`, with spaces.
- **A plain heading ends the period** of a plain or numbered one before it. After "Q2 2026" or "Outlook", "Highlights" is about the reported period.
- **A lesser heading keeps the division and period** of a greater one, as "Summary" does under "## Retail", and "1. Summary" does under "Retail".
- **A colon or a label doesn't reach far.** "Retail:" or `**Retail:**` on its own line covers only the next paragraph, and any list. `**Asia.**` doesn't reach a later paragraph or a list below its own, and an item doesn't reach a paragraph that's indented under it. Words in italics, or in bold in the middle of a paragraph, aren't a label.
- **A two-digit year is dropped,** as in "Q3 '25" or "Sep-25". Write "Q3 2025" or "Sep 2025".
- **A heading inside a Markdown comment still counts.**

### Sentences that are misread
- **A later quarter with no year,** as in "higher in Q2 than in Q3", is taken from the year before. Put the later one first: "lower in Q3 than in Q2".
- **A quarter or a month with no year** is placed as if the financial year were the calendar year. With `--period "Sep 2026"`, "in Q2" is Q2 FY26 even if Q2 FY27 has just ended. Write the year.
- **An opening may give its division or period to the claim,** as "With Wholesale solid, revenue fell" does. So does one with "although" or its like that lacks its comma, and any opening in a heading, such as "## As in Q2, revenue rose".
- **A clause takes an earlier clause's period** unless it has one of the present verbs above. So after "In Q2", "it remained", "it stands at", "it's" and "up 2%" are checked of Q2.
- **"Its" and "their" are ignored.** After "Revenue rose, led by Online", "Its sales rose 4.5%" is checked of the group, and so is "Their revenue rose" after a sentence about a rival.
- **"It" and "this" stand for the measure,** and never for its change or its gap. After "Costs were £0.4m above budget", "This was down on Q2" is checked of costs. Under "Revenue growth", "It was above £10m" is checked of revenue.
- **A bound on a change may be checked against the figure,** as in "with growth this quarter above £10m" and "with the reduction above £10m". Write "revenue growth was above £10m this quarter".
- **"Rose above" and "fell below" don't claim that the line was crossed.** "Churn fell below 6%" is confirmed even if it was never that high.
- **A size after an explanation is ignored,** as the 9% is in "costs fell due to savings by 9%".
- **Figures in brackets after an explanation,** as in "revenue rose, led by Online (from £20m to £25m)", are checked against the main clause's division. Write "Online revenue rose from £20m to £25m".
- **An earlier period's record,** as in "up on Q4's record high", is checked of this period. Write "Revenue was up on Q4. In Q4, revenue was a record high."
- **A record in a past period needn't stand today.** "Q2 is our best quarter ever" is confirmed even if Q3 is higher.
- **"Again" and "continued to" repeat only one claim.** "Continued to rise and beat budget" says nothing of the last period's budget, and "revenue growth of 4.5% again" says nothing of its size.
- **A gap with "under" can change a listed sentence's verdict when it's moved.** "Costs were under £3m above budget and rose" is unsupported if costs fell, but with "above budget by under £3m" it's unchecked.
- **"A$104.5m" passes for US dollars.** Write "AUD 104.5m", which is left unchecked.

### Glossaries, tables and reviewed sentences
- **An alias with a division or "group" in it,** such as "group revenue", hides that name, so the section's division is used. Write "revenue for the Group rose 4.5%", or drop the alias.
- **A division with an everyday name** is found wherever that word is. If one is called Business, then "across the business" and "## Business review" are about it.
- **A "Grand Total" row is a division,** and is ranked with the others. Call it "Group" or "Total".
- **A cell of £500 in a table in £m** is read as £500m.
- **A reviewed sentence stays short when its figures change,** as long as it's still unchecked.

## For the next programmer
NOTES.md has the rules that must always hold, and the finer ones that this page leaves out. src/audit.stet is the place to start reading. The tests of each subject are in a file of that name in src/tests/, and those of one module are beside it. Run `stet test` as you work. The checks that a change has to pass are in .ci/run.
