// Whole sentences, checked against the sample tables for Q3 2026.
import ./samples
import ./sheets
import ./vocabulary
import ./tests/helpers/checking { decided, findings_of, last_claims, reviews, unnoticed, verdicts }
import ./tests/helpers/tables { Figure, ago, all_histories, history_table }
import ./tests/helpers/wordings { true_sentences }

// Blanks a cell such as "t.csv H2".
fn without_cell(place: Str) -> Text {
  column = Int(place[6] - 'A')
  row = place[7..].to_int() else panic("a row")
  var rows = samples.table_text.lines().map(line => line.split(',').list())
  rows[row - 1][column] = ""
  rows.map(cells => cells.join(",")).join("\n")
}

test "blanking any cell behind a confirmed sentence leaves it unchecked" {
  for sentence in true_sentences {
    for cell in reviews("{sentence}.")[0].claims.flat_map(each => each.finding.cells) {
      place = cell.entry?.place else panic("a confirmed claim has its cells")
      expect verdicts("{sentence}.", without_cell(place)) == [:unchecked]
    }
  }
}

const fragments: List<Text> = [
  "Revenue", "churn", "Retail", "Group", "rose", "up", "growth", "doubled", "ahead of", "budget",
  "was", "to", "of", "by", "in", "on", "from", "than", "since", "5%", "£2m", "(4%)", "-3", "two",
  "third", "straight", "quarter", "in a row", "record", "highest", "high", "ever", "division",
  "fastest-growing", "ranked", "Q1", "2025", "last year", "over", "and", "but", "driven by", ",",
  ":", ".", "\n\n", "\n# ", "\n- ", "\n\n**", "**", "now", "there", ". It", ". They", "both", "all",
  "divisions", "Online", "remains", "continued to", "fall", "broadly", "flat", "our", "again",
]

test "no jumble of known words stops the checker" (picks: List<u8>) {
  report = picks.map(pick => fragments[Int(pick) % fragments.size]).join(" ")
  for review in reviews(report) { expect not review.claims.is_empty() }
}

test "no text stops the checker" (report: Text, row: Text) {
  _ = reviews(report, "{samples.table_text}\nProfit,Retail,actual,{row}") catch sheets.Mistake(_) {
    reviews(report)
  }
}

const qualified_sentences: List<Text> = [
  "Revenue fell by 4.5% to £104.5m",
  "Revenue fell well short of the budget of £102m",
  "Revenue rose 4.5% ahead of budget",
  "Revenue was £104.5m against a budget of £102m , up 2.5%",
  "Costs came in at £1m below budget",
  "In Q2 , headcount stood at 2010 and costs went up",
  "Revenue rose for the second quarter in a row",
  "Retail sales were at an all time high",
  "Online is the largest division by revenue",
]

test "\"again\" changes no other claim's finding, wherever it is" {
  (sentence, again) = (each(qualified_sentences), each("again", "once again", "yet again"))
  words = sentence.split(' ').list()
  for at in 0..=words.size {
    changed = "{words[..at].join(" ")} {again} {words[at..].join(" ")}."
    others = reviews(changed)[0].claims.filter(each => each.words != again)
    expect (changed, others.map(each => each.finding)) == (changed, findings_of("{sentence}."))
  }
}

test "\"again\" is listed straight after the claim that it qualifies" {
  (sentence, expected) = each(
    ("Revenue rose again to £104.5m.", "rose; again; to £104.5m"),
    ("Again, revenue of £104.5m beat budget.", "of £104.5m; beat budget; Again"),
    ("Revenue of £104.5m again beat budget.", "of £104.5m; beat budget; again"),
    ("Revenue rose from £100m again.", "rose; again; from £100m"),
    ("Revenue rose in Q3 again to £104.5m.", "rose; again; to £104.5m"),
    ("Revenue rose to £104.5m again.", "rose; to £104.5m; again"),
    ("Revenue rose 4.5% again beating budget.", "rose 4.5%; beating budget; again"),
    ("Revenue rose again, and costs fell.", "rose; again; fell"),
    ("Revenue again rose for the third straight quarter.", "rose for the third straight quarter"),
    ("Revenue was flat again at £104.5m.", "flat; at £104.5m"),
  )

  expect reviews(sentence)[0].claims.map(each => each.words).join("; ") == expected
}

test "\"again\" claims the same of the period before, whatever the size" {
  (sentence, earlier) = each(
    ("Revenue again rose 4.5%.", "Revenue rose in Q2."),
    ("Revenue was again £2.5m ahead of budget.", "Revenue was ahead of budget in Q2."),
    ("Revenue was again up 9% on last year.", "In Q2 revenue was up on last year."),
    ("Costs again grew -2.5%.", "Costs fell in Q2."),
    ("In Q2 headcount was again 2,000.", "In Q1 headcount was 2,000."),
    ("Retail again ranked first for sales.", "In Q2 Retail ranked first for sales."),
    ("Costs were again under budget.", "Costs were under budget in Q2."),
  )

  expect findings_of(sentence)[1..] == findings_of(earlier)
}

test "where the change is the subject, the period before needs its size too" {
  (sentence, earlier) = each(
    ("Revenue growth remains above 4%.", "In Q2 revenue growth was above 4%."),
    ("Revenue growth remained at 4.5%.", "In Q2 revenue growth was 4.5%."),
    ("Revenue growth remains below 5%.", "In Q2 revenue growth was below 5%."),
    ("Revenue growth continued to exceed 2%.", "In Q2 revenue growth exceeded 2%."),
    ("## Revenue\n\nGrowth remains at least 4%.", "In Q2 revenue growth was at least 4%."),
    ("Sales rose, with growth remaining at 4.5%.", "In Q2 revenue growth was 4.5%."),
    ("Sales growth year on year remains above 8%.", "In Q2 sales rose over 8% year on year."),
    ("The fall in costs remained at £2m.", "In Q2 costs fell by £2m."),
    ("Costs growth remained at -2.5%.", "In Q2 costs grew -2.5%."),
    ("The improvement in churn remained at 1 point.", "In Q2 churn improved by 1 point."),
    ("The increase in Online sales was again 25%.", "In Q2 Online sales rose 25%."),
  )

  expect findings_of(sentence).last() == findings_of(earlier)[0]
}

test "\"again\" needs the size wherever it is, if the change is the subject" {
  sentence = each(
    "The increase in revenue was again 4.5%.",
    "Again, revenue growth was 4.5%.",
    "Revenue growth was 4.5% again.",
    "Revenue growth again exceeded 4%.",
    "Revenue growth once again came in at 4.5%.",
    "Revenue growth of 4.5% was again reported.",
    "A 4.5% increase in revenue was recorded again.",
    "Revenue was £104.5m, with growth again above 4%.",
    "Revenue growth at 4.5% again.",
  )

  found = findings_of(sentence).last_items(2).map(finding => finding.verdict)
  expect found == [:confirmed, :unchecked]
}

test "the period before needs no size where the measure is the subject" {
  sentence = each(
    "Revenue rose again by 4.5%.",
    "Revenue continued to grow by 4.5%.",
    "Revenue remains up 4.5%.",
    "Revenue remains £2.5m ahead of budget.",
    "Revenue again saw growth of 4.5%.",
    "We saw revenue growth of 4.5% again.",
    "Revenue again posted a 4.5% increase.",
    "We continued to deliver revenue growth above 4%.",
    "Revenue showed growth again, at 4.5%.",
    "Revenue is in growth again at 4.5%.",
    "Revenue was £104.5m, again an increase of 4.5%.",
    "Revenue was £104.5m, an increase of 4.5% again.",
  )

  expect verdicts(sentence) == [:confirmed]
}

test "\"again\" is unchecked if it's refuted, or beside a record or a named period" {
  sentence = each(
    "Retail revenue rose again.",
    "Revenue was again a record.",
    "Revenue was again at a three-quarter high.",
    "Revenue was again up on Q1.",
    "## Against Q1\n\nRevenue rose again.",
    "Revenue has risen again since last year.",
  )

  expect findings_of(sentence).map(finding => finding.verdict) == [:confirmed, :unchecked]
}

test "\"again\" shares any doubt about its claim" {
  sentence = each(
    "Revenue rose again in Asia.",
    "Bookings rose again.",
    "Revenue beat budget, up 4.5% again.",
    "Costs again improved by -£2m.",
  )

  expect last_claims(sentence).ends_with("unchecked; again: unchecked")
}

test "a claim with \"remain\" is checked as it is with \"is\"" {
  verb =
    each(vocabulary.forms_of_remain + ["has remained", "continues to be", "continued to remain"])
  for rest in [
    "£104.5m",
    "at £100m",
    "above £104m",
    "up 4%",
    "flat",
    "on budget",
    "in line with budget",
    "£2m ahead of budget",
    "well behind budget",
    "at a record high",
    "the highest since Q1",
    "above budget for the third straight quarter",
    "broadly flat",
  ] {
    expect (rest, findings_of("Revenue {verb} {rest}.")[0])
      == (rest, findings_of("Revenue is {rest}.")[0])
  }
}

test "a claim with \"continued to\" is checked as it is in the past tense" {
  opening = each("Revenue continued to", "Revenue continues to strongly", "Sales continue to")
  for (plain, past) in [
    ("rise", "rose"),
    ("grow by 4%", "grew by 4%"),
    ("increase to £5m", "increased to £5m"),
    ("fall", "fell"),
    ("decline", "declined"),
    ("drop", "dropped"),
    ("shrink", "shrank"),
    ("improve", "improved"),
    ("worsen", "worsened"),
    ("go down", "went down"),
    ("beat budget", "beat budget"),
    ("miss budget", "missed budget"),
    ("meet budget", "met budget"),
    ("exceed £105m", "exceeded £105m"),
    ("show growth of 4%", "showed growth of 4%"),
    ("fall short of budget", "was short of budget"),
    ("fall £2m behind budget", "was £2m behind budget"),
  ] {
    found = findings_of("{opening} {plain}.")[0]
    expect (plain, found) == (plain, findings_of("Revenue {past}.")[0])
    expect found.verdict is not :unchecked
  }
}

fn model_rise(history: [Figure?], back: Int) -> Verdict {
  (some(now), some(before)) = (ago(history, back), ago(history, back + 1)) else return :unchecked
  decided(now > before)
}

test "words about the period before agree with a plain model, on every short history" {
  for history in all_histories(3) {
    (now, before) = (model_rise(history, 0), model_rise(history, 1))
    again: Verdict = if before is :confirmed { :confirmed } else { :unchecked }
    report = "Revenue continued to rise. Revenue remains up. Revenue rose again."
    expect findings_of(report, history_table("Revenue", history)).map(finding => finding.verdict)
      == [now, before, now, before, now, again]
  }
}

fn model_rise_of_one(history: [Figure?], back: Int) -> Verdict {
  (some(now), some(before)) = (ago(history, back), ago(history, back + 1)) else return :unchecked
  decided(now == before + 1)
}

test "a change that's the subject agrees with a plain model, on every short history" {
  for history in all_histories(3) {
    (now, before) = (model_rise_of_one(history, 0), model_rise_of_one(history, 1))
    again: Verdict = if before is :confirmed { :confirmed } else { :unchecked }
    report = "Revenue growth remained at £1m. The increase in revenue was again £1m."
    expect findings_of(report, history_table("Revenue", history)).map(finding => finding.verdict)
      == [now, before, now, again]
  }
}

test "\"remain\" adds no claim beside \"flat\", and an unchecked one beside a record" {
  expect last_claims("In Q2 headcount remained unchanged at 2,000.")
    == "unchanged: confirmed; at 2,000: confirmed"
  expect last_claims("Headcount remained at 2,010.") == "at 2,010: confirmed; remained: unsupported"
  expect last_claims("Churn remains at a record low of 4%.")
    == "record low: confirmed; remains: unchecked; of 4%: confirmed"
}

test "\"remain\" and \"continued to\" have no place unless they qualify a claim" {
  sentence = each(
    "The remaining revenue rose 4.5%.",
    "Remaining revenue rose 4.5%.",
    "Revenue remaining was £104.5m.",
    "Revenue remained strong at £104.5m.",
    "Revenue continued to be strong at £104.5m.",
    "Revenue of £104.5m remains.",
    "Revenue continued to trade ahead of budget.",
  )

  expect verdicts(sentence) == [:unchecked]
}

test "a claim about the period before is noticed with no measure, and everyday English isn't" {
  expect unnoticed(["Orders remain down.", "Orders were again up.", "Orders continued to grow."])
    == []
  expect verdicts("Safety remains our top priority. We closed the remaining 3 sites.") == []
}

// Sentences that lend, each with its measure, division and period.
const lenders: List<(Text, Text)> = [
  ("Revenue was £1m", "revenue Group Q3"),
  ("Revenue rose again", "revenue Group Q3"),
  ("In Q2, Online sales were £20m", "sales Online Q2"),
  ("Revenue was £100m in Q2", "revenue Group Q2"),
  ("Costs rose in Retail", "costs Retail Q3"),
  ("Revenue beat budget", "revenue Group Q3"),
  ("Revenue was £104.5m against a budget of £102m", "revenue Group Q3"),
  ("Revenue was up on Q2 and beat budget", "revenue Group Q3"),
]

const borrowers: List<Text> = [
  "was £104.5m",
  "was up 4.5%",
  "rose 4.5%",
  "rose 8.9%",
  "rose 25%",
  "was flat",
  "was a record",
  "was up on last year",
  "remains ahead of budget",
  "rose for the third straight quarter",
  "is now £25m",
  "rose in all divisions",
  "fell in Wholesale",
  "rose 4.5% and was 2.5% above budget",
]

test "a sentence that borrows is read as a further clause, and leaves the one before alone" {
  (first, _) = each(lenders)
  (pronoun, before) = (each("It", "This", "That", "They"), findings_of("{first}."))
  for rest in borrowers {
    expect (rest, findings_of("{first}. {pronoun} {rest}."))
      == (rest, before + findings_of("{first}, and it {rest}.")[before.size..])
  }
}

// Gives the rest of a sentence whichever of a measure, a division and a period it lacks.
fn written_out(subject: Str, rest: Str) -> Text {
  [measure, division, period] = subject.words().list() else panic("three words")
  when = if rest.contains("now") { "" } else { "In {period}, " }
  whose = if rest.contains(" in ") { "" } else { "{division} " }
  "{when}{whose}{measure} {rest}."
}

test "a sentence that borrows is confirmed only if it would be when written out" {
  with_baselines: List<(Text, Text)> = [
    ("Year on year, revenue rose", "revenue Group Q3"),
    ("Revenue was £104.5m against £96m last year", "revenue Group Q3"),
    ("Revenue was £104.5m (Q2: £100m). It beat budget", "revenue Group Q3"),
  ]
  harder: List<Text> = [
    "saw growth of 4.5%, ahead of budget",
    "beat budget, up 4.5%",
    "rose 4.5% and was up year on year",
  ]

  (first, subject) = each(lenders + with_baselines)
  heading = each("", "## Against budget\n\n", "## Year on year\n\n")
  for rest in borrowers + harder {
    if verdicts("{heading}{first}. It {rest}.").last() == :confirmed {
      sentence = written_out(subject, rest)
      expect (sentence, verdicts(heading + sentence)) == (sentence, [:confirmed])
    }
  }
}

test "a baseline that only the earlier sentence gives leaves a change in doubt" {
  report =
    "Revenue was £104.5m against £96m last year. It beat budget. It rose {each("8.9", "4.5")}%."
  expect verdicts(report) == [:confirmed, :confirmed, :unchecked]
}

test "a measure is handed on from sentence to sentence, with its doubts" {
  expect verdicts(
    "Revenue was £104.5m (budget: £102m). It beat plan. It was £104.5m. It rose 4.5%."
  ) == [:confirmed, :unchecked, :confirmed, :unchecked]
}

fn ends_without_measure(report: Str) -> Bool {
  findings_of(report).last()?.shows == "the measure is unclear: it names none from the glossary"
}

test "nothing is borrowed from a sentence that is apart, in doubt or about two things" {
  earlier = each(
    "Revenue was £104.5m.\n\n",
    "- Revenue was £104.5m.\n- ",
    "## Revenue was £104.5m. ",
    "Revenue was £104.5m. We are pleased. ",
    "Revenue matters. ",
    "Revenue was £104.5m in Asia. ",
    "Revenue was broadly flat. ",
    "Costs fell and revenue rose. ",
    "Retail sales rose and Online sales rose. ",
    "Revenue rose in Q2 and is now £104.5m. ",
    "Revenue rose in all divisions. ",
    "Revenue growth was 4.5%. ",
    "Revenue rose, driven by pricing. ",
    "Revenue was £104.5m. It rose in Asia. ",
  )

  expect ends_without_measure("{earlier}It was ahead of budget.")
}

test "a ranking, a clause with an unknown word and a sentence that opens otherwise borrow nothing" {
  later = each(
    "It is the largest division.",
    "It rose, and ranked first.",
    "It rose per store.",
    "IT rose 2%.",
    "We grew 2%.",
    "It rose 2%, helped by costs.",
  )

  expect ends_without_measure("Retail sales were £51m. {later}")
  expect verdicts("Sales rose. It is our top priority. Sales rose. They met last quarter.")
    == [:confirmed, :confirmed]
}

test "an opening sentence under a measure's heading is read as if it named the measure" {
  heading = each(
    "## Revenue\n\n",
    "Board report\n\nSales performance\n\n",
    "# Revenue\n\n",
    "## Online\n\n### Q2 sales\n\n",
    "## Revenue against budget\n\nCosts matter.\n\n",
    "Revenue was as follows:\n\n- ",
    "- Revenue\n  - ",
    "**Revenue.** ",
    "**Costs.** These matter. **Revenue.** ",
  )

  for rest in borrowers + ["saw growth of 4.5%. This was ahead of budget", "rose. It beat budget"] {
    expect (rest, findings_of("{heading}It {rest}."))
      == (rest, findings_of("{heading}Sales {rest}."))
  }
}

test "a bare word, or a division's label, borrows a heading's measure" {
  expect verdicts("## Revenue\n\nFlat.\n\n- **Retail:** up 2%.\n- Online fell.")
    == [:unsupported, :confirmed, :unsupported]
}

test "only the nearest heading lends its one measure, and only to an opening sentence" {
  earlier = each(
    "## Revenue\n\n### Highlights\n\n",
    "## Revenue\n\n**Bookings.** ",
    "## Revenue\n\nOrder intake in each of our markets\n\n",
    "## Revenue\n\nWe are pleased. ",
    "## Revenue and costs\n\n",
    "## Margin\n\n",
    "**Revenue.** We are pleased.\n\n",
    "# Acme Sales Ltd\n\n",
  )

  expect ends_without_measure("{earlier}Retail rose 2%.")
  expect ends_without_measure("## Revenue\n\nRetail is the largest division.")
}

test "a heading that may be about something else leaves its measure in doubt" {
  heading = each("## Deferred revenue", "## Revenue per store", "Revenue benefited, thanks to:")
  expect verdicts("{heading}\n\n- Retail rose 2%.\n- Retail sales rose 2%.")
    == [:unchecked, :confirmed]
  expect verdicts("## Revenue growth\n\nIt was a record.").last() == :unchecked
}

test "each wording that the README gives for a known limit is checked rightly" {
  (report, verdict) = each(
    ("Revenue was lower in Q3 than in Q2.", Verdict.unsupported),
    ("Revenue growth was above £10m this quarter.", Verdict.unsupported),
    ("Online revenue rose from £20m to £25m.", Verdict.confirmed),
    ("## Summary\n\n| Retail | 51.0 |\n| Wholesale | 28.5 |\n\nSales fell.", Verdict.unsupported),
    ("# Board report\n\n## Q3 2025\n\nRevenue was £104.5m.", Verdict.unsupported),
    ("Report\n\nRetail\n- Two stores opened\n\nOnline\n\nSales were £51m.", Verdict.unsupported),
    ("Report\n\nRetail\n- Two stores opened\n## Online\n\nSales were £51m.", Verdict.unsupported),
    ("Revenue was up on Q4. In Q4, revenue was a record high.", Verdict.unsupported),
  )

  expect verdicts(report).last() == verdict
}

test "so are those for an alias with \"group\" in it, and for Australian dollars" {
  measures = samples.measures("measure,aliases,unit,better\nRevenue,group revenue,USD m,higher")
  table = "measure,division,Q3 2026\nRevenue,Group,5\nRevenue,Retail,2"
  report = "## Retail\n\nRevenue for the Group was $2m.\n\nRevenue was AUD 2m."
  expect reviews(report, table, measures).map(review => review.verdict())
    == [:unsupported, :unchecked]
}
