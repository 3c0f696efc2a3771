# Notes

## Open questions
The spec is a short brief. These are the readings that the program takes, and the owner may want others.

- **What is "rose 5%" compared with, if the sentence doesn't say?** The period before, unless the command is told to use the year before.
- **How far back does a record go?** To the first column of the tables that hold its row. The checker can't know of anything earlier.
- **Is "third straight rise" true of a fourth?** No, since that's how stale commentary looks. So confirming it takes five periods, the first of which shows where the run began.
- **Is a claim with a missing period unchecked even if the other periods refute it?** Yes, as the spec says.
- **Whose printed precision counts?** The sentence's. Cells are taken as exact, so 12.43 is above a budget of 12.4, and "flat" and "in line with" need equal cells.
- **Are costs "ahead of budget" when they're higher or lower?** Whichever the glossary calls better.

## Rules that must always hold
1. A claim is confirmed only if the figures bear it out, and a sentence only if all its claims are.
2. A claim with an unclear measure or a missing period is unchecked, and never confirmed.
3. A percent change never passes for percentage points, nor points for a percent change.
4. A number in the text is right only if the exact figure rounds to it, at the precision that it's printed with.
5. Whether a fall is an improvement is the glossary's decision alone.
6. I see every unsupported sentence, beside its cells and what they show.
