# Board Report Claims Checker

Tests phrases such as "record quarter", "ahead of budget" and "third straight rise" against the figures supplied with a board report. It lists each sentence that is **unsupported**, beside its cells and what they show, and then each that is **unchecked**, with the reason.

    stet build
    tmp/main example/report.md --glossary example/glossary.csv --table example/figures.csv --period "Q3 2026"

One of the sentences that this lists:

    example/report.md:6: UNSUPPORTED
      Operating costs were ahead of budget.
      - "ahead of budget" is unsupported: Operating costs (Group) was £0.4m (1.9%) above budget in Q3 2026, and lower is better.
          Operating costs  Group  Q3 2026 budget  £21.0m  example/figures.csv H8
          Operating costs  Group  Q3 2026         £21.4m  example/figures.csv H7

`--period` is the period being reported. Repeat `--table` for more files. A change is measured from the period before, unless the text says otherwise or you pass `--against year`. `--all` lists the confirmed sentences too.

It exits with 0 if every claim that it found is confirmed, 1 if any is unsupported, 3 if some are only unchecked, and 2 if an input can't be used.

## The files
All are UTF-8 ("CSV UTF-8" in Excel), and example/ has one of each.

- **The report** is plain text or Markdown. A heading such as "Online" or "Q2 2026" applies to the sentences below it.
- **The glossary** has the columns `measure`, `aliases` (divided by semicolons), `unit` (such as `%`, `£m`, `$000`, `days` or `count`) and `better` (`higher`, `lower` or `neither`).
- **A table** has a `measure` column and one for each period, such as `Q3 2026`, `Sep 2026`, `H1 2026` or `FY26`. It may have a `division` column, where `Group` is the whole business, and a `basis` column: `actual`, `budget`, `plan`, `target` or `forecast`.

## The phrases
src/vocabulary.stet has every word. A claim with a word that the checker can't place, as in "underlying revenue rose" or "revenue rose in Asia", is unchecked.

| Kind | For example |
|-|-|
| Growth | rose 4.5%, fell by £2m, up 2 points on last year, improved, growth of at least 5%, flat, more than doubled |
| Figures | was £104.5m, to 32%, from £100m in Q2, (last year: £96m), against a budget of £102m |
| Targets | ahead of budget, 2% behind plan, fell £0.6m short of budget, beat forecast by £1m, under budget, met its target, in line with budget |
| Streaks | third straight rise, fell for two quarters in a row, beat budget for the second consecutive quarter |
| Records | record quarter, all-time low, second-best ever, highest since Q1 2025, a two-year high |
| Rankings | largest division by revenue, lowest churn of any division, ranked second, fastest-growing division |

Each of these is a claim even if its sentence names no measure, and is then unchecked. But some words are everyday English too. If nothing else in the sentence points to the figures, such as a measure or a division, this is the limit of what's noticed:

- "Best", "highest", "largest" and their like are claims if what comes next is a length of period ("quarter"), "division" or a synonym, or a span ("since Q1", "in two years"). So is "ranked" with a place. Words such as "level" and "the" are skipped, but "our top priority" isn't noticed, and nor is "the highest order intake since Q1".
- "Up", "down", "flat", "higher", "lower" and their like are claims straight after "is", "are", "was", "were" or "been", or with only an adverb from the vocabulary between, such as "slightly". So "the lease is up for renewal" is listed, and "orders were broadly flat" isn't.
- A number with no unit isn't taken for a figure if it reads as a date or as a count of something else, as in "the end of 2027", "one of our aims" or "to 3 new sites". In digits after a word such as "was", it always is.
- Words that have no test, such as "stable" and "recovered", aren't noticed, and nor is "met" with a period, as in "the board met last month".

A size straight before a comparison with a budget, plan, target or forecast is the gap to it, even after a word for a change. So "fell £0.6m short of budget" is one claim, as "fell short of budget by £0.6m" is, and "rose 2.5% above budget" is two: that it rose, and that it's 2.5% above budget. A comma keeps them apart. "Grew 4.5%, ahead of budget" claims growth of 4.5%, but without its comma it claims a gap of 4.5%. Words such as "beating" and "in line with" take no size before them. "More than budget" counts only after a word for a rise. After any other change, as in "costs fell more than budget", it's about the change itself, and is unchecked.

Once a sentence has given the amount of a measure's budget, plan, target or forecast, a later change in that measure is unchecked if it has a size and nothing says what it's compared with. In "revenue was £104.5m against a budget of £102.0m, up 2.5%", it could be up on the budget or on an earlier period. To have it checked, write "up 2.5% on budget", name an earlier period to compare with, or put the change before the budget's amount.

After a word for a rise or a fall, a size with a minus sign (- or −) claims a fall of that size, so "growth was -5.0%" and "down -5.0%" both mean "fell 5.0%". With "improved", "ahead of", "below" and their like, or a bound such as "more than", it can be read two ways, and is unchecked. "About" isn't such a bound.

## How sure you can be
These are proved, for any figures:

- A number passes as exact only if the figure rounds to it at the places printed. "More than", "at least" and "less than" are compared without rounding.
- The size of a change in percent is a share of the base, and in points it's a plain difference. Only a rate has percentage points.
- "Improved", "worsened", "ahead of" and "behind" follow the glossary, and can't be decided where it says `neither`.
- A comparison with an earlier period or a target is confirmed only if both cells are there, and bear out its direction and its size.
- A size with a minus sign is confirmed only of a figure that fell by that much, and never of one that rose or stayed level.
- A confirmed streak holds at every step, and a "third straight" is known not to be a fourth.
- A record or a ranking by a figure is unchecked if any cell that it's among is missing, and a confirmed first place beats all the others. For "highest since", only the first half of that is proved.
- A claim that was found unclear or in doubt is unchecked. A sentence is confirmed only if all its claims are, only confirmed sentences are left off the list, and the exit code follows the verdicts.

These are only tested: reading the English (finding the claims and their minus signs, whether a size is a change or a gap to a target, which wordings can be read two ways, and whether their measure, division, period and comparison are clear), reading the files, choosing the cells, converting between scales such as £k and £m, plain figures ("was £5m"), lower places, rankings by growth, and the printed text. A claim in words that the checker has never met may not be noticed at all. Whenever a claim is confirmed or unsupported, it's checked at run time that none of the cells shown is missing.

NOTES.md has the finer rules and the open questions.
