// Whole sentences, checked against the sample tables for Q3 2026.
import ./samples
import ./sheets
import ./tests/helpers/checking { findings_of, reviews, verdicts }
import ./tests/helpers/wordings { true_sentences }

// Blanks a cell such as "t.csv H2".
fn without_cell(place: Str) -> Text {
  column = Int(place[6] - 'A')
  row = place[7..].to_int() else panic("a row")
  var rows = samples.table_text.lines().map(line => line.split(',').list())
  rows[row - 1][column] = ""
  rows.map(cells => cells.join(",")).join("\n")
}

test "blanking any cell behind a confirmed sentence leaves it unchecked" {
  for sentence in true_sentences {
    for cell in reviews("{sentence}.")[0].claims.flat_map(each => each.finding.cells) {
      place = cell.entry?.place else panic("a confirmed claim has its cells")
      expect verdicts("{sentence}.", without_cell(place)) == [:unchecked]
    }
  }
}

const fragments: List<Text> = [
  "Revenue", "churn", "Retail", "Group", "rose", "up", "growth", "doubled", "ahead of", "budget",
  "was", "to", "of", "by", "in", "on", "from", "than", "since", "5%", "£2m", "(4%)", "-3", "two",
  "third", "straight", "quarter", "in a row", "record", "highest", "high", "ever", "division",
  "fastest-growing", "ranked", "Q1", "2025", "last year", "over", "and", "but", "driven by", ",",
  ":", ".", "\n\n", "\n# ", "\n- ", "\n\n**", "**", "now", "there", ". It", ". They", "both", "all",
  "divisions", "Online", "remains", "continued to", "fall", "broadly", "flat", "our", "again",
]

test "no jumble of known words stops the checker" (picks: List<u8>) {
  report = picks.map(pick => fragments[Int(pick) % fragments.size]).join(" ")
  for review in reviews(report) { expect not review.claims.is_empty() }
}

test "no text stops the checker" (report: Text, row: Text) {
  _ = reviews(report, "{samples.table_text}\nProfit,Retail,actual,{row}") catch sheets.Mistake(_) {
    reviews(report)
  }
}

// Sentences that lend, each with its measure, division and period.
const lenders: List<(Text, Text)> = [
  ("Revenue was £1m", "revenue Group Q3"),
  ("Revenue rose again", "revenue Group Q3"),
  ("In Q2, Online sales were £20m", "sales Online Q2"),
  ("Revenue was £100m in Q2", "revenue Group Q2"),
  ("Costs rose in Retail", "costs Retail Q3"),
  ("Revenue beat budget", "revenue Group Q3"),
  ("Revenue was £104.5m against a budget of £102m", "revenue Group Q3"),
  ("Revenue was up on Q2 and beat budget", "revenue Group Q3"),
]

const borrowers: List<Text> = [
  "was £104.5m",
  "was up 4.5%",
  "rose 4.5%",
  "rose 8.9%",
  "rose 25%",
  "was flat",
  "was a record",
  "was up on last year",
  "remains ahead of budget",
  "rose for the third straight quarter",
  "is now £25m",
  "rose in all divisions",
  "fell in Wholesale",
  "rose 4.5% and was 2.5% above budget",
]

test "a sentence that borrows is read as a further clause, and leaves the one before alone" {
  (first, _) = each(lenders)
  (pronoun, before) = (each("It", "This", "That", "They"), findings_of("{first}."))
  for rest in borrowers {
    expect (rest, findings_of("{first}. {pronoun} {rest}."))
      == (rest, before + findings_of("{first}, and it {rest}.")[before.size..])
  }
}

// Gives the rest of a sentence whichever of a measure, a division and a period it lacks.
fn written_out(subject: Str, rest: Str) -> Text {
  [measure, division, period] = subject.words().list() else panic("three words")
  when = if rest.contains("now") { "" } else { "In {period}, " }
  whose = if rest.contains(" in ") { "" } else { "{division} " }
  "{when}{whose}{measure} {rest}."
}

test "a sentence that borrows is confirmed only if it would be when written out" {
  with_baselines: List<(Text, Text)> = [
    ("Year on year, revenue rose", "revenue Group Q3"),
    ("Revenue was £104.5m against £96m last year", "revenue Group Q3"),
    ("Revenue was £104.5m (Q2: £100m). It beat budget", "revenue Group Q3"),
  ]
  harder: List<Text> = [
    "saw growth of 4.5%, ahead of budget",
    "beat budget, up 4.5%",
    "rose 4.5% and was up year on year",
  ]

  (first, subject) = each(lenders + with_baselines)
  heading = each("", "## Against budget\n\n", "## Year on year\n\n")
  for rest in borrowers + harder {
    if verdicts("{heading}{first}. It {rest}.").last() == :confirmed {
      sentence = written_out(subject, rest)
      expect (sentence, verdicts(heading + sentence)) == (sentence, [:confirmed])
    }
  }
}

test "a baseline that only the earlier sentence gives leaves a change in doubt" {
  report =
    "Revenue was £104.5m against £96m last year. It beat budget. It rose {each("8.9", "4.5")}%."
  expect verdicts(report) == [:confirmed, :confirmed, :unchecked]
}

test "a measure is handed on from sentence to sentence, with its doubts" {
  expect verdicts(
    "Revenue was £104.5m (budget: £102m). It beat plan. It was £104.5m. It rose 4.5%."
  ) == [:confirmed, :unchecked, :confirmed, :unchecked]
}

fn ends_without_measure(report: Str) -> Bool {
  findings_of(report).last()?.shows == "the measure is unclear: it names none from the glossary"
}

test "nothing is borrowed from a sentence that is apart, in doubt or about two things" {
  earlier = each(
    "Revenue was £104.5m.\n\n",
    "- Revenue was £104.5m.\n- ",
    "## Revenue was £104.5m. ",
    "Revenue was £104.5m. We are pleased. ",
    "Revenue matters. ",
    "Revenue was £104.5m in Asia. ",
    "Revenue was broadly flat. ",
    "Costs fell and revenue rose. ",
    "Retail sales rose and Online sales rose. ",
    "Revenue rose in Q2 and is now £104.5m. ",
    "Revenue rose in all divisions. ",
    "Revenue growth was 4.5%. ",
    "Revenue rose, driven by pricing. ",
    "Revenue was £104.5m. It rose in Asia. ",
  )

  expect ends_without_measure("{earlier}It was ahead of budget.")
}

test "a ranking, a clause with an unknown word and a sentence that opens otherwise borrow nothing" {
  later = each(
    "It is the largest division.",
    "It rose, and ranked first.",
    "It rose per store.",
    "IT rose 2%.",
    "We grew 2%.",
    "It rose 2%, helped by costs.",
  )

  expect ends_without_measure("Retail sales were £51m. {later}")
  expect verdicts("Sales rose. It is our top priority. Sales rose. They met last quarter.")
    == [:confirmed, :confirmed]
}

test "an opening sentence under a measure's heading is read as if it named the measure" {
  heading = each(
    "## Revenue\n\n",
    "Board report\n\nSales performance\n\n",
    "# Revenue\n\n",
    "## Online\n\n### Q2 sales\n\n",
    "## Revenue against budget\n\nCosts matter.\n\n",
    "Revenue was as follows:\n\n- ",
    "- Revenue\n  - ",
    "**Revenue.** ",
    "**Costs.** These matter. **Revenue.** ",
  )

  for rest in borrowers + ["saw growth of 4.5%. This was ahead of budget", "rose. It beat budget"] {
    expect (rest, findings_of("{heading}It {rest}."))
      == (rest, findings_of("{heading}Sales {rest}."))
  }
}

test "a bare word, or a division's label, borrows a heading's measure" {
  expect verdicts("## Revenue\n\nFlat.\n\n- **Retail:** up 2%.\n- Online fell.")
    == [:unsupported, :confirmed, :unsupported]
}

test "only the nearest heading lends its one measure, and only to an opening sentence" {
  earlier = each(
    "## Revenue\n\n### Highlights\n\n",
    "## Revenue\n\n**Bookings.** ",
    "## Revenue\n\nOrder intake in each of our markets\n\n",
    "## Revenue\n\nWe are pleased. ",
    "## Revenue and costs\n\n",
    "## Margin\n\n",
    "**Revenue.** We are pleased.\n\n",
    "# Acme Sales Ltd\n\n",
  )

  expect ends_without_measure("{earlier}Retail rose 2%.")
  expect ends_without_measure("## Revenue\n\nRetail is the largest division.")
}

test "a heading that may be about something else leaves its measure in doubt" {
  heading = each("## Deferred revenue", "## Revenue per store", "Revenue benefited, thanks to:")
  expect verdicts("{heading}\n\n- Retail rose 2%.\n- Retail sales rose 2%.")
    == [:unchecked, :confirmed]
  expect verdicts("## Revenue growth\n\nIt was a record.").last() == :unchecked
}

test "each wording that the README gives for a known limit is checked rightly" {
  (report, verdict) = each(
    ("Revenue was lower in Q3 than in Q2.", Verdict.unsupported),
    ("Revenue growth was above £10m this quarter.", Verdict.unsupported),
    ("Online revenue rose from £20m to £25m.", Verdict.confirmed),
    ("## Summary\n\n| Retail | 51.0 |\n| Wholesale | 28.5 |\n\nSales fell.", Verdict.unsupported),
    ("# Board report\n\n## Q3 2025\n\nRevenue was £104.5m.", Verdict.unsupported),
    ("Report\n\nRetail\n- Two stores opened\n\nOnline\n\nSales were £51m.", Verdict.unsupported),
    ("Report\n\nRetail\n- Two stores opened\n## Online\n\nSales were £51m.", Verdict.unsupported),
    ("Revenue was up on Q4. In Q4, revenue was a record high.", Verdict.unsupported),
  )

  expect verdicts(report).last() == verdict
}

test "so are those for an alias with \"group\" in it, and for Australian dollars" {
  measures = samples.measures("measure,aliases,unit,better\nRevenue,group revenue,USD m,higher")
  table = "measure,division,Q3 2026\nRevenue,Group,5\nRevenue,Retail,2"
  report = "## Retail\n\nRevenue for the Group was $2m.\n\nRevenue was AUD 2m."
  expect reviews(report, table, measures).map(review => review.verdict())
    == [:unsupported, :unchecked]
}
