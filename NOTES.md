# Notes

## Rules that must always hold
1. A claim is confirmed only if the figures bear it out, and a sentence only if all its claims are. A claim about several divisions has to be borne out by each one's own figures.
2. A claim with an unclear measure or a missing period is unchecked, and never confirmed.
3. A percent change never passes for percentage points, nor points for a percent change.
4. A number in the text is right only if the exact figure rounds to it, at the precision that it's printed with.
5. Whether a fall is an improvement is the glossary's decision alone.
6. Every unsupported sentence is printed, beside its cells and what they show.
7. A sentence that uses one of the checker's phrases is either confirmed from the figures or on the list. Neither taking the measure's name out nor mistyping a point or comma in a figure makes it vanish, within the limits that README.md gives.
8. A size with a minus sign is never confirmed of a figure that rose or stayed level.
9. A size that's written as a gap to a target is confirmed only if it's the gap to that target, whatever the earlier periods hold. Moving it to the end of the comparison, after "by", never changes a sentence's verdict, but for the limit on "under" that README.md gives.
10. "Fell short of" and "fell behind" a target, in any of their forms, get the verdict that "was short of" and "was behind" it get.
11. A confirmed "highest since" or "lowest since" always beats at least one earlier figure.
12. Adding a plain subheading such as "Highlights" under a division's heading never gets that division's sentences confirmed from the group.
13. Changing the division or period in a heading's explanation never changes a verdict in its section.
14. A number with a unit gets the same verdict whether its rate is kept in percent or in basis points, and whether it has "GBP" or "£".
15. A sentence that borrows its measure is confirmed only if it would be with its measure, division and period written out.
16. An unsupported claim stays unsupported when "again", "remain" or "continued to" qualifies it.
17. Reviewing a sentence never gets it confirmed, and one whose words or numbers have been edited since is printed in full.

## Other rules
These are the rules that neither SPEC.md nor README.md gives.

### Numbers
- Cells are taken as exact, so 12.43 is above a budget of 12.4, and "flat" and "in line with" need equal cells.
- An exact half rounds away from zero.
- "About 5%" gets no slack. "Nearly 5%" and "just over 5%" have to round to 5, from that side. "Doubled" is "rose 100%", and "halved" is "fell 50%".
- "Rose 5 points" means percentage points of any rate. A bare number is in basis points if its measure is, and is unchecked for a table in £m.
- A minus sign is - or −, on either side of a currency's symbol or code, in a cell too. The codes are GBP, USD, EUR, JPY and INR. A hyphen that joins a word to a number ("up-5%") or has a space after it isn't one, but "− 5%" has one.
- A size with a minus sign is unchecked with "improved", "ahead of", "below" and their like, or a bound such as "more than". "About" isn't such a bound, but a plain negative figure with "about" or "nearly" is unchecked.
- "-0.0%" claims a fall too small to show, and in "grew -£2m (4%)" the sign covers both sizes. A wrong size with a minus sign is put right with one, if the figure fell.
- A number of periods or divisions isn't a size or a figure, so "headcount rose over two quarters" is unchecked.
- A figure can't be read if it has more than 5,000 digits, or a point or comma out of place. Its whole clause is then unchecked.
- The list says "1 day", "1 point", "1 percentage point" and "1 basis point", but "1.0 days" and "-1 days". It makes no other unit singular.

### Comparisons and gaps
- "Above", "below", "over", "under" and "exceeded" are literal. "Ahead of", "behind", "beat", "missed" and "met" follow the glossary.
- "Higher than budget", "better than budget" and "up on budget" take a gap before them, as "above budget" does. "Exceeding", "beating", "missing", "meeting", "in line with", "beat" and "flat" take none, so "was £51m beating budget" gives the figure.
- A comparison doesn't follow a number directly if an adverb comes between. So "grew 4.5% well ahead of budget" claims growth of 4.5%, and "at £12.4m well below budget" gives the figure.
- A gap may come after the target's amount, as in "short of the budget of £13.0m by £0.6m". With a size on both sides, as in "rose 4.5% ahead of budget by 2.5%", the second has no place, so the clause is unchecked.
- A number after "to", "at", "ended at", "finished at" or "came to" leaves its clause unchecked if it's directly before a comparison that takes a size. That may be with a target, with an earlier period, or a bare "lower" or "down". After "of", it's the figure.
- The £12.4m in "at £12.4m below budget by £0.6m" is the figure, but "at £12.4m below Q2 by £0.2m" is unchecked.
- A bound is unchecked if it could be on the figure or on a difference, as in "under £5m short of budget", "under £5m short of Q2" and "under 5% lower".
- "Growth above 5%", "the rise exceeded 5%" and "a fall of under 5%" bound the change. "A rise above 5%" and "fell under 5%" bound the figure.
- "5% higher in Q3 than budget" and "up 5% in Q3 on budget" are unchecked, since other words part the size from its target. So are "up 5% in Q3 against a budget of £5m" and "a 5% increase against the budget of £5m", unless a comma, a figure or an earlier period comes between.
- "More than budget" and "in excess of budget" are unchecked after any change but a rise, since they may be about the change itself. That holds with a measure, a division or a period between, as in "reduced costs more than budget". A comma or a figure divides them.
- "Fell", "fallen", "falling", "falls" or "fall" before "short of" or "behind" is one claim, if only adverbs or the gap to a target come between. A number before the verb is the figure, and where "fall" is a noun, the claim is unchecked.
- Any other such wording also claims a fall, as do "fell below budget", "dropped behind budget", "fell sharply, well short of budget", "fell in Q3 short of budget" and "fell £0.2m short of Q2".
- After a target's amount, a later change in that measure is unchecked if it has a size and nothing says what it's compared with. That holds in every division and period that the sentence speaks of.
- After a comparison with a target, the same goes only for "up", "down", "higher", "lower", "better", "worse", "stronger" and "weaker". A verb or a noun is checked against the earlier period, and "doubled", "halved", "went up" and "edged higher" are verbs.
- In both cases, a figure after the change, as in "up 4.5% from £100.0m", says what it's compared with. A heading such as "Year on year" doesn't, and nor does `--against year`.
- "Our 4.5% target" is "our target of 4.5%". A year isn't such an amount, as in "the 2026 budget", and "our 45-day target" is one only after a comparison.
- "Ahead of budget on revenue" is about revenue. "On strong sales", "on revenue growth" and "on revenue of £5m" may give a cause, and are unchecked.

### Records, rankings and streaks
- A record goes back to the first column of the tables that hold its row.
- "A record quarter" is unchecked for a measure where lower is better. "Record low" and "best ever" are checked.
- "Highest since Q1" also says that Q1 was at least as high. "Since" the period just before, a record has nothing to beat, and is unchecked. "Highest in two years" counts the current period.
- A division is ranked against every division in any table, so one that has no figure for the measure leaves the ranking unchecked.
- "For three quarters in a row" is true of a longer run too.
- A streak with a threshold, as in "rose above £100m for the third straight quarter", is unchecked.
- A streak is unchecked if an earlier period could be where it began, as in "since Q1", "since last year" or "(last year: £96m)", unless that's the period before. "Year on year" and "up on last year" apply to each step.
- "Has risen since Q1" and "is up since Q1" compare two periods. "Has been rising", "has been higher", "flat" and "unchanged" may speak of each one between, so with "since" they're unchecked, unless there is none between.
- A claim about a change itself, such as "record growth" or "growth improved", is unchecked.

### Everyday words
- "Growth", "an increase", "is up" and "of £5m" are claims even with no measure, so "our growth strategy", "the lease is up for renewal" and "a donation of £5,000" are listed.
- "There were five injuries" is a plain figure. "There" has no place after the measure, as in "sales there were £5m", or if the number may be a size, as in "there was a £5m revenue increase".
- Where a sentence has no other claim, "no" directly before a measure is read just as "zero" would be. So "there were no injuries" is checked, but "we had no injuries" is unchecked, and so is "there was no revenue" for a table in £m.
- "Broadly" before "flat", "unchanged" or "in line with" leaves only that claim unchecked.
- "Compares with" and "compare to" are read as "compared with" is.

### Running commentary
- "Continues to", "continue to", "once again" and "yet again" add a claim too. "Remained strong" and "the remaining sales" add none, and leave their clause unchecked.
- "Remain" and "continued to" qualify the next claim in their clause. "Again" prefers a change or a comparison beside it, so "rose again to £5m" repeats the rise, and "rose to £5m again" the figure. A figure has to hold as written.
- The change is the subject in "the increase was again 4.5%", "growth of 4.5% was again reported" and "with growth again above 4%". It isn't in "revenue again saw growth of 4.5%" or "£104.5m, again an increase of 4.5%".
- The added claim shares any doubt about its own. It's unchecked beside a record, a comparison with a named period or one "since" a period. There is none beside a streak, "flat", "unchanged" or "held steady".
- Several divisions are listed in the tables' order, and the lines for a word such as "again" follow all those of its claim. Later clauses share the divisions, as they would share one.
- A claim about several is unchecked, on one line, if the group is among them or its clause says "total" or "overall". In "rose to £5m in all divisions", only the figure is unchecked.
- "All divisions" doesn't turn its paragraph away from the group, and as a heading it's one that the tables may lack.
- A sentence that borrows is listed by itself, and never changes the earlier verdict. An added claim doesn't stop a sentence from lending, but nothing is lent after an explanation, or after "revenue growth was 5%".
- A change in a sentence that borrows is unchecked if only the earlier sentence says what it's compared with, unless that's what it would be compared with anyway.
- A sentence straight after a bold label borrows as one that opens a paragraph does. A subheading ends a heading's loan, and so does a longer line that stands alone. The title lends a measure only if it has no other word but a division before it.
- A heading's measure is in doubt beside an unknown word or an explanation, as in "Deferred revenue" or "Profit rose thanks to:". Under one such as "Revenue growth", a record could be the growth's, and is unchecked.

### What a sentence is about
- "Now" names `--period`, whatever the heading or the clause before says. A heading such as "Outlook" still leaves its claim in doubt.
- FY26 and 2026 are the same label. A month with FY leaves unchecked the claims that it would date or be compared with, in its clause and in the rest of its paragraph. As a heading's period, it leaves the whole section unchecked.
- A month with no year counts as a month with FY anywhere under a heading that has FY, even in a subheading. FY in the title or an explanation doesn't count.
- "For a second quarter", "a Q3 record" and "the third straight Q3" don't name one period, and are unchecked.
- A clause with a present verb is unchecked only if its period comes from an earlier clause or sentence, and isn't its section's. That includes "In Q2 revenue was £100m, which is below budget", but not "In Q2, revenue is behind budget".
- A sentence that names no division or period is unchecked if its paragraph or list has turned to another one. A claim with no measure can turn it too, as "it was our best year" does, and so can "last quarter" or "last year" if nothing is compared with it.
- "The division" and "the segment" are never the group, so they're unchecked unless the sentence or a heading names one. "Retail's largest segment" is a part of Retail, and is unchecked.
- Words that end one clause leave its neighbors unchecked if they might apply to them too, as in "sales rose and costs fell in Retail".
- An opening with "as", "although", "though", "while", "whilst" or "whereas" leaves its clause unchecked if it names a period or a division, and makes no claim before its comma. "As in Q2" and "as with Retail" need no comma. "As at Q2" and "as of Q2" date the claim.
- Such an opening counts in a later clause too. But in "sales rose, while in Retail, costs fell" and "sales rose, while Online was strong, up 25%", the word only joins two clauses, and the name is the second one's. "As" never only joins them.
- A word such as "not", "expect" or "like-for-like" leaves its whole sentence unchecked, or in a heading its whole section.
- An explanation, such as "driven by pricing", is ignored unless it makes a claim of its own. So the Q1 in "revenue rose thanks to pricing in Q1" doesn't date the rise.
- A full stop doesn't end a sentence after initials such as "U.S.", a common abbreviation such as "Adj.", or one inside a measure's or a division's name.
- In the middle of a sentence, a line that starts with "43." carries it on. Only "1." starts a list there.

### Headings
- Under a heading such as "Against budget", a change is unchecked unless it names a target or an earlier period. A heading such as "Budget" or "Forecast" leaves its whole section unchecked, since the figures may be that target's.
- A heading's explanation ends where a sentence's does, but takes in a list of divisions that closes the heading, as in "Up, led by Retail, Online and Wholesale". A word such as "outlook" in it still counts, and its words count toward a plain heading's four. The explanation in a label, or before a colon, sets nothing either.
- In a title, neither an explanation nor "Group" after a division is everyday, so "Retail Group" leaves the division in doubt. A title that begins with the group leaves none.
- A division's name, "Group", "Company" or "Consolidated" alone on a paragraph's first line is a plain heading, whatever its length and however the next line starts. "Retail." and "Retail's" aren't just the name.
- A plain heading's own claim is read by itself, even if its sentence goes on below with a capital. It shares any doubt that the heading leaves.
- The doubt that a plain heading leaves, and that about "Asia", lasts until a heading names a division or the group, or one that isn't plain ends the section. A numbered heading is a part of the plain one above it, so it doesn't end the doubt.
- A plain heading that names no division leaves a numbered heading's division in doubt too, until the next number, and a colon's, as far as that would have reached.
- A longer line stands alone if it starts a sentence, ends its paragraph, and has no claim and no closing punctuation. It leaves a plain heading's division in doubt, even if it names one itself.
- A line that's underlined with = or - is a heading like one with # or ##, unless it ends in a full stop.
- A heading may have a number, as "2. Retail" does. That's a list's item instead if it follows a colon or item 1. After a heading numbered 1 it may be of any length. Otherwise it has to be short, start with a capital, and not lead straight on to item 3 or an indented line of a list.
- A paragraph that ends in a colon is a heading for what comes next. A list's item is one for the items indented below it, if it ends in a colon or is as short as a heading.
- A bold label is written with ** or __, and ends in a full stop or a colon. With a colon it's still part of its own sentence, so `**Revenue:** up 4.5%` is checked.
- In a list, a label covers the items indented below its own. In a paragraph that opens with one, a later sentence may open with another, which works as a subheading.

### The files
- Commas and | divide a glossary's aliases, as semicolons do, so an alias can't hold one.
- Nothing is summed or derived: the group and each length of period need their own figures. Budget, plan, target and forecast never stand in for each other.
- A division called "Company", "Consolidated", "Total" or "Overall", or a mix such as "Total Group", is the group.
- The unit of a rate in basis points is "bps", "bp" or "basis points". Its cells may repeat that, but can't be in percent.
- A blank, a dash, n/a or tbc is missing. A number in parentheses is negative.
- The run stops at a row that isn't in the glossary, a cell that isn't a figure in its unit, or two tables that disagree.
- In the `--reviewed` file, case, punctuation, Markdown's marks and the spaces inside a line all count, and a control character matches only as the � that's printed for it. Tabs, no-break spaces and a byte-order mark at either end are ignored.
- Reviewed sentences come before any confirmed ones. "2 reviewed by hand." counts sentences and not the file's lines, and follows "No claims were found" too.
