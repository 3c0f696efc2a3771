# Notes

## Open questions
None.

## Rules that must always hold
1. A claim is confirmed only if the figures bear it out, and a sentence only if all its claims are.
2. A claim with an unclear measure or a missing period is unchecked, and never confirmed.
3. A percent change never passes for percentage points, nor points for a percent change.
4. A number in the text is right only if the exact figure rounds to it, at the precision that it's printed with.
5. Whether a fall is an improvement is the glossary's decision alone.
6. I see every unsupported sentence, beside its cells and what they show.
7. A sentence that uses one of the checker's phrases is either confirmed from the figures or on my list. Taking the measure's name out never makes it vanish, within the limit that README.md gives.
8. A size with a minus sign is never confirmed of a figure that rose or stayed level.
9. A size that's written as a gap to a target is confirmed only if it's the gap to that target, whatever the earlier periods hold.
10. Moving that size to the end of the comparison, after "by", never changes a sentence's verdict.
11. "Fell short of" and "fell behind" a target, in any of their forms, get the verdict that "was short of" and "was behind" it get.
12. A confirmed "highest since" or "lowest since" always beats at least one earlier figure.
13. Adding a plain subheading such as "Highlights" under a division's heading never gets that division's sentences confirmed from the group.
14. A number with a unit gets the same verdict whether its rate is kept in percent or in basis points.
15. A sentence that borrows its measure is confirmed only if it would be with its measure, division and period written out.
16. A claim about several divisions is confirmed only if each one's own figures bear it out.
17. An unsupported claim stays unsupported when "again", "remain" or "continued to" qualifies it.
18. Reviewing a sentence never gets it confirmed.
19. A sentence whose words or numbers have been edited since I reviewed it is printed in full.
20. Changing the division or period in a heading's explanation never changes a verdict in its section.
21. Mistyping a point or comma in a figure never makes its sentence vanish, within the limit that README.md gives.
22. An amount gets the same verdict with "GBP" as with "£".

## Other rules
### Numbers
- The printed precision that counts is the sentence's. Cells are taken as exact, so 12.43 is above a budget of 12.4, and "flat" and "in line with" need equal cells.
- An exact half rounds away from zero.
- "About 5%" gets no slack. "Nearly 5%" and "just over 5%" have to round to 5, from that side. "Doubled" is "rose 100%", and "halved" is "fell 50%".
- "Margin rose 2%" is a relative change. Percentage points of a measure that isn't a rate are unsupported.
- By rule 14, "was 125bps" is checked of a rate that's kept in percent, and "rose 5 points" means percentage points of one that's kept in basis points.
- A percent change from zero or a loss is unchecked, and so is an amount in another currency, or a bare number for a table in £m. If the figure went the other way, the claim is unsupported all the same.
- "-0.0%" claims a fall too small to show. A wrong size with a minus sign is put right with one, if the figure fell.
- In "grew -£2m (4%)", the minus sign covers both sizes. A hyphen that joins a word to a number, as in "up-5%", isn't a minus sign.
- By rule 22, a hyphen on either side of an amount's code is a minus sign, as in "GBP-4.5m" and "-GBP4.5m", in a cell too. The codes are GBP, USD, EUR, JPY and INR.
- A hyphen with a space after it is a dash, but a true minus sign before a quantity, as in "− 5%", always counts.
- A plain negative figure with a word such as "about" or "nearly" is unchecked.
- A number of periods or divisions isn't a size or a figure, so "headcount rose over two quarters" is unchecked.
- A figure's digits can't be read if it has more than 5,000, or a point or comma out of place. Its sentence is noticed wherever it would be with digits that can, and its clause is unchecked.
- A date such as 15.10.2026 isn't such a figure, and nor is a section's number such as 3.2.1 at the start of a line with no full stop.
- The list says "1 day", "1 point", "1 percentage point" and "1 basis point", but "1.0 days" and "-1 days". Other units are printed as the glossary has them.

### Phrases
- "Above", "below", "over", "under" and "exceeded" are literal. "Ahead of", "behind", "beat", "missed" and "met" follow the glossary.
- "Higher than budget", "better than budget" and "up on budget" take a gap as "above budget" does. "Exceeding", "beating", "missing", "meeting" and "in line with" take none before them, and nor do "beat" and "flat". So "was £51m beating budget" gives the figure.
- A bound is unchecked if it could be on the figure or on a difference, as in "under £5m short of budget", "under £5m short of Q2" and "under 5% lower".
- A number after "to" or "at" is unchecked before "lower" or "down" even if no period is named. With an adverb between, as in "at £12.4m well below budget", it's the figure.
- "Ended at", "finished at" and "came to" count as "at" and "to" before a comparison, so "ended at £0.6m below budget" is unchecked.
- By rule 10, the £12.4m in "at £12.4m below budget by £0.6m" is the figure. That rule is only about targets, so "at £12.4m below Q2 by £0.2m" is unchecked.
- "Growth above 5%", "the rise exceeded 5%" and "a fall of under 5%" bound the change. "A rise above 5%" and "fell under 5%" bound the figure.
- "5% higher in Q3 than budget" and "up 5% in Q3 on budget" are unchecked, since other words part the size from its target. So are "up 5% in Q3 against a budget of £5m" and "a 5% increase against the budget of £5m", unless a comma, a figure or an earlier period comes between.
- A comparison doesn't follow a size directly if an adverb comes between, so "grew 4.5% well ahead of budget" claims growth of 4.5%.
- With a size on both sides, as in "rose 4.5% ahead of budget by 2.5%", the first is the gap. That leaves the second with no place, so it's unchecked.
- A gap may come after the target's amount, as in "short of the budget of £13.0m by £0.6m".
- "Fell more than budget" and "fell in excess of budget" are unchecked even with a measure, a division or a period between, as in "reduced costs more than budget". A comma or a figure divides them.
- "Fell", "fallen" or "falling" before "short of" or "behind" says nothing of the period before, if only adverbs or the gap to a target come between. "Dropped £0.6m short of budget", "fell in Q3 short of budget" and "fell £0.2m short of Q2" also claim a fall.
- "Fall" and "falls" count as such a verb too, but not where they're a noun, so "a fall short of budget" is unchecked.
- A number before such a verb is never the gap, so "was £51.0m falling short of budget" gives the figure.
- Costs are "ahead of budget" on whichever side the glossary calls better.
- A record goes back to the first column of the tables that hold its row.
- "A record quarter" is unchecked for a measure where lower is better. "Record low" and "best ever" are checked.
- A division is ranked against every division in any table, so one that has no figure for the measure leaves the ranking unchecked.
- A tie is neither a record nor a place in a ranking.
- "Highest since Q1" also says that Q1 was at least as high. "Highest in two years" covers eight quarters, including the current one.
- "Third straight rise" is false of a fourth. So confirming it takes five periods, the first of which shows where the run began. The last four can refute it.
- "For three quarters in a row" is true of a longer run too.
- A streak with a threshold, as in "rose above £100m for the third straight quarter", is unchecked.
- A streak is unchecked if an earlier period could be where it began, as in "since Q1", "since last year" or "(last year: £96m)", unless that's the period before. "Year on year" and "up on last year" apply to each step.
- "Has risen since Q1" and "is up since Q1" compare two periods. "Has been rising", "has been higher", "flat" and "unchanged" may speak of each one between, so with "since" they're unchecked, unless there is none between.
- Divisions' growth is ranked by percent change, and not for rates. A division that didn't grow is never the fastest- or slowest-growing.
- A claim about a change itself, such as "record growth" or "growth improved", is unchecked.
- "The highest order intake since Q1" isn't noticed if the glossary lacks that measure, since the span doesn't come next.
- A shortfall with no measure, target, period or amount, as in "hiring has fallen behind schedule", isn't noticed, just as "was behind schedule" isn't.
- "Growth", "an increase" and "of £5m" are claims even with no measure, so "our growth strategy" and "a donation of £5,000" are listed.
- "There were five injuries" is a plain figure. "There" has no place after the measure, as in "sales there were £5m", or if the number may be a size, as in "there was a £5m revenue increase".
- "No" is read just as "zero" would be, so "we had no injuries" is unchecked, and so is "there was no revenue" for a table in £m. "No reported injuries" isn't noticed.
- "Our 4.5% target" is "our target of 4.5%". A year isn't such an amount, as in "the 2026 budget", and "our 45-day target" is one only after a comparison.
- "Ahead of budget on revenue" is about revenue. "On strong sales", "on revenue growth" and "on revenue of £5m" may give a cause, and are unchecked.
- "Broadly" before "flat", "unchanged" or "in line with" leaves only that claim unchecked.

### Words about the period before
- "Remain" in any form, "again" and "continued to" leave their claim to be checked without them. Each also claims that the same held in the period before, whatever the size of the change or gap. A figure has to hold as written, so "remains at 4.6%" says that it was 4.6%.
- Where the change is itself the subject, its size has to hold in the period before too, as in "growth remains above 4%", "the increase was again 4.5%" and "growth of 4.5% was again reported". The verb may be left out, as in "with growth again above 4%".
- The change isn't the subject in "revenue again saw growth of 4.5%" or "£104.5m, again an increase of 4.5%", so those repeat only the rise.
- If that period refutes it, "again" is unchecked, and the others are unsupported.
- The extra claim is unchecked beside a record, a comparison with a named period or one "since" a period. There is none beside a streak, "flat", "unchanged" or "held steady". It shares any doubt about its claim.
- "Continues to", "continue to", "once again" and "yet again" count too.
- Each qualifies one claim in its own clause. For "remain" and "continued to" that's the next. "Again" prefers a change or a comparison beside it, so "rose again to £5m" repeats the rise, and "rose to £5m again" the figure.
- "Remained strong" and "the remaining sales" qualify no claim, and leave their clause unchecked.

### Several divisions
- "All divisions", "all three divisions", "every division" and "each division" make a claim of every division in the tables, without the group. Names with "both", "each" or "all" make it of those named. Names without such a word, or with the group among them, are unchecked.
- Each division gets a line, in the tables' order. The lines for a word such as "again" follow all those of its claim.
- The claim is unchecked, on one line, if it has a figure or a size, if its clause says "total" or "overall", if the count is wrong, or if the tables have no divisions. In "rose to £5m in all divisions", the rise is still checked of each.
- Later clauses share the divisions, as they would share one. "All divisions" doesn't turn its paragraph away from the group, and as a heading it's one that the tables may lack.

### A borrowed measure
- A sentence that opens with "It", "This", "That" or "They" and names no measure is a further clause of the one just before, in the same paragraph or item. It's listed by itself, and never changes the earlier verdict.
- The earlier sentence needs claims, all read without doubt and about one measure, division and period. The extra claim of a word such as "again" doesn't count. As with a clause, nothing is handed on after an explanation, or after "revenue growth was 5%".
- By rule 15, a change is unchecked if only the earlier sentence says what it's compared with, unless that's what it would be compared with anyway. So after "Revenue was £104.5m against £96.0m last year", "It was up 8.9%" is unchecked.
- A sentence that opens a paragraph or item, or comes straight after a bold label, takes the measure of its nearest heading or label if it names none and that names just one. A longer line that stands alone ends this, since it may be the nearest heading. So does a subheading: under "Revenue" and then "Retail", "Up 2.0%" is unchecked.
- The title lends a measure only if it has no other word but a division before it.
- A heading's measure is in doubt beside an unknown word or an explanation, as in "Deferred revenue" or "Profit rose thanks to:". Under one such as "Revenue growth", a record could be the growth's, and is unchecked.
- A ranking of divisions never borrows a measure, nor does a clause with a word that the checker can't place.

### What a sentence is about
- The measure has to be named in the sentence, or borrowed. The division and period come from the sentence, then its headings, and then are the group and `--period`.
- "Now" names `--period`, whatever the heading or the clause before says. A heading such as "Outlook" still leaves its claim in doubt.
- A change that doesn't say what it's compared with, as in "rose 5%", is from the period before, unless the command is told to use the year before.
- A target's amount, or a comparison with one, leaves its measure's later sizes unchecked in every division and period that the sentence speaks of. "Doubled" and "halved" count as verbs with a size, and "went up" and "edged higher" are verbs too.
- After either of those, a figure that follows a change, as in "up 4.5% from £100.0m", says what it's compared with. A heading such as "Year on year" doesn't, and nor does `--against year`.
- A period without a year is the latest one that has ended by its section's period, so under the heading "Q2 2026", "in Q3" is Q3 2025. FY26 and 2026 are the same label. "Last year" is the same period a year earlier.
- A month with FY covers the claims that it would date or be compared with, in its clause and in the rest of its paragraph. As a heading's period, it leaves the whole section unchecked. In the title or an explanation it's ignored, as any period is.
- A month with no year counts as a month with FY anywhere under a heading that has FY, even in a subheading. The title isn't such a heading.
- "For a second quarter", "a Q3 record" and "the third straight Q3" don't name one period, and are unchecked.
- A sentence that names no division or period is unchecked if its paragraph or list has turned to another one. A claim with no measure can turn it too, as "it was our best year" does, and so can "last quarter" or "last year" if nothing is compared with it.
- "The division" and "the segment" are never the group, so they're unchecked unless the sentence or a heading names one. "Retail's largest segment" is a part of Retail, and is unchecked.
- Words that end one clause leave its neighbors unchecked if they might apply to them too, as in "sales rose and costs fell in Retail".
- An opening such as "as in Q2" or "although Retail was solid" counts at the start of a later clause too. But in "sales rose, while in Retail, costs fell" and "sales rose, while Online was strong, up 25%", the word only joins two clauses, and the name is the second one's. "As" never only joins them.
- A word such as "not", "expect" or "like-for-like" leaves its whole sentence unchecked, or in a heading its whole section.
- Under a heading such as "Against budget", a change is unchecked unless it names a target or an earlier period. A heading such as "Budget" or "Forecast" leaves its whole section unchecked, since the figures may be that target's.
- Under a short heading that may be a division that the tables lack, such as "Asia", a sentence has to name its division.
- An explanation, such as "driven by pricing", is ignored unless it makes a claim of its own. So the Q1 in "revenue rose thanks to pricing in Q1" doesn't date the rise.
- A heading's explanation ends where a sentence's does, but takes in a list of divisions that closes the heading, as in "Up, led by Retail, Online and Wholesale". A word such as "outlook" in it still counts. The explanation in a label, or in a paragraph that ends in a colon, sets nothing either.
- A line of up to four words with no closing punctuation is a heading, and a paragraph that ends in a colon is one for what follows.
- "Group" after a division in the title isn't an everyday word, so "Retail Group" leaves the division in doubt, and so does an explanation. A title that begins with the group leaves none.
- "Group", "Company" or "Consolidated" alone on a paragraph's first line is a heading, as a division's name is. "Retail." and "Retail's" aren't just the name.
- A % makes no difference to a numbered heading or an item's label either.
- A plain heading that names no division leaves a numbered heading's division in doubt too, until the next number, and a colon's, as far as that would have reached. Its own claim shares the doubt. Under a heading with # or an underline, it keeps that heading's division.
- A numbered heading is a part of the plain one above it, so it doesn't end the doubt about that one's division.
- A longer line stands alone if it starts a sentence and ends its paragraph. It leaves a plain heading's division in doubt even if it names one itself, and changes nothing else.
- A bold label may be written with ** or __. In a list it covers the items indented below its own. In a paragraph that opens with one, a later sentence may open with another, which works as a subheading.
- A full stop doesn't end a sentence after initials such as "U.S.", a common abbreviation such as "Adj.", or one inside a measure's or a division's name.
- A line that's underlined with = or - is a heading like one with # or ##, unless it ends in a full stop.
- A heading may have a number, as "2. Retail" does. That's a list's item instead if it follows a colon or item 1. After a heading numbered 1 it may be of any length. Otherwise it has to be short, start with a capital, and not lead straight on to item 3 or an indented line of a list.
- A list's item is a heading for the items indented below it, if it ends in a colon or is as short as a heading.
- In the middle of a sentence, a line that starts with "43." carries it on. Only "1." starts a list there.

### Reviewed sentences
- An unchecked sentence is reviewed, wherever it is, if a line of the `--reviewed` file has exactly its text as printed. It's then printed in short, after the rest of the list and before any confirmed sentences, and doesn't affect the exit code.
- An unsupported sentence is never shortened, and isn't counted as reviewed.
- Case, punctuation, Markdown's marks and the spaces inside a line all count. A control character matches only as the � that's printed for it.
- Tabs and no-break spaces at either end of a line are ignored as spaces are, and so is a byte-order mark.
- "2 reviewed by hand." counts each sentence that's printed in short, so one line of the file may count twice. It follows "No claims were found" too.

### Tables
- Commas and | divide a glossary's aliases, as semicolons do, so an alias can't hold one.
- Nothing is summed or derived: the group and each length of period need their own figures. Budget, plan, target and forecast never stand in for each other.
- A division called "Company", "Consolidated", "Total" or "Overall", or a mix such as "Total Group", is the group.
- The unit of a rate in basis points is "bps", "bp" or "basis points". Its cells may repeat that, but can't be in percent.
- A blank, a dash, n/a or tbc is missing. A number in parentheses is negative.
- A claim with a missing period is unchecked even if the other periods refute it.
- The run stops at a row that isn't in the glossary, a cell that isn't a figure in its unit, or two tables that disagree.
