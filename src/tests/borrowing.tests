// A sentence that takes its measure from the one before it, or from its heading.
import server/scenarios { CommandResult, run_command }
import /src/main { arguments, with_pack }
import ./helpers/checking { findings_of, verdicts }
import ./helpers/packs

// Sentences that lend, each with its measure, division and period.
const lenders: List<(Text, Text)> = [
  ("Revenue was £1m", "revenue Group Q3"),
  ("Revenue rose again", "revenue Group Q3"),
  ("In Q2, Online sales were £20m", "sales Online Q2"),
  ("Revenue was £100m in Q2", "revenue Group Q2"),
  ("Costs rose in Retail", "costs Retail Q3"),
  ("Revenue beat budget", "revenue Group Q3"),
  ("Revenue was £104.5m against a budget of £102m", "revenue Group Q3"),
  ("Revenue was up on Q2 and beat budget", "revenue Group Q3"),
]

const borrowers: List<Text> = [
  "was £104.5m",
  "was up 4.5%",
  "rose 4.5%",
  "rose 8.9%",
  "rose 25%",
  "was flat",
  "was a record",
  "was up on last year",
  "remains ahead of budget",
  "rose for the third straight quarter",
  "is now £25m",
  "rose in all divisions",
  "fell in Wholesale",
  "rose 4.5% and was 2.5% above budget",
]

test "a sentence that borrows is read as a further clause, and leaves the one before alone" {
  (first, _) = each(lenders)
  (pronoun, before) = (each("It", "This", "That", "They"), findings_of("{first}."))
  for rest in borrowers {
    expect (rest, findings_of("{first}. {pronoun} {rest}."))
      == (rest, before + findings_of("{first}, and it {rest}.")[before.size..])
  }
}

// Gives the rest of a sentence whichever of a measure, a division and a period it lacks.
fn written_out(subject: Str, rest: Str) -> Text {
  [measure, division, period] = subject.words().list() else panic("three words")
  when = if rest.contains("now") { "" } else { "In {period}, " }
  whose = if rest.contains(" in ") { "" } else { "{division} " }
  "{when}{whose}{measure} {rest}."
}

test "a sentence that borrows is confirmed only if it would be when written out" {
  with_baselines: List<(Text, Text)> = [
    ("Year on year, revenue rose", "revenue Group Q3"),
    ("Revenue was £104.5m against £96m last year", "revenue Group Q3"),
    ("Revenue was £104.5m (Q2: £100m). It beat budget", "revenue Group Q3"),
  ]
  harder: List<Text> = [
    "saw growth of 4.5%, ahead of budget",
    "beat budget, up 4.5%",
    "rose 4.5% and was up year on year",
  ]

  (first, subject) = each(lenders + with_baselines)
  heading = each("", "## Against budget\n\n", "## Year on year\n\n")
  for rest in borrowers + harder {
    if verdicts("{heading}{first}. It {rest}.").last() == :confirmed {
      sentence = written_out(subject, rest)
      expect (sentence, verdicts(heading + sentence)) == (sentence, [:confirmed])
    }
  }
}

test "a baseline that only the earlier sentence gives leaves a change in doubt" {
  report =
    "Revenue was £104.5m against £96m last year. It beat budget. It rose {each("8.9", "4.5")}%."
  expect verdicts(report) == [:confirmed, :confirmed, :unchecked]
}

test "a measure is handed on from sentence to sentence, with its doubts" {
  expect verdicts(
    "Revenue was £104.5m (budget: £102m). It beat plan. It was £104.5m. It rose 4.5%."
  ) == [:confirmed, :unchecked, :confirmed, :unchecked]
}

fn ends_without_measure(report: Str) -> Bool {
  findings_of(report).last()?.shows == "the measure is unclear: it names none from the glossary"
}

test "nothing is borrowed from a sentence that is apart, in doubt or about two things" {
  earlier = each(
    "Revenue was £104.5m.\n\n",
    "- Revenue was £104.5m.\n- ",
    "## Revenue was £104.5m. ",
    "Revenue was £104.5m. We are pleased. ",
    "Revenue matters. ",
    "Revenue was £104.5m in Asia. ",
    "Revenue was broadly flat. ",
    "Costs fell and revenue rose. ",
    "Retail sales rose and Online sales rose. ",
    "Revenue rose in Q2 and is now £104.5m. ",
    "Revenue rose in all divisions. ",
    "Revenue growth was 4.5%. ",
    "Revenue rose, driven by pricing. ",
    "Revenue was £104.5m. It rose in Asia. ",
  )

  expect ends_without_measure("{earlier}It was ahead of budget.")
}

test "a ranking, a clause with an unknown word and a sentence that opens otherwise borrow nothing" {
  later = each(
    "It is the largest division.",
    "It rose, and ranked first.",
    "It rose per store.",
    "IT rose 2%.",
    "We grew 2%.",
    "It rose 2%, helped by costs.",
  )

  expect ends_without_measure("Retail sales were £51m. {later}")
  expect verdicts("Sales rose. It is our top priority. Sales rose. They met last quarter.")
    == [:confirmed, :confirmed]
}

test "a record borrows the measure of the sentence before" with scenarios {
  report = "EBITDA was £12.4m. It was the best quarter since Q1 2025. "
    + "This is the highest level in two years.\n"
  with_pack(packs.all_falling, report, () => {
    expect run_command(arguments) == CommandResult {
      exit_code: 3,
      stdout: """
        r.md:1: UNCHECKED
          It was the best quarter since Q1 2025.
          - "best quarter since Q1 2025" is unchecked: the tables lack 4 figures that it needs.
              EBITDA  Group  Q1 2025  missing
              EBITDA  Group  Q2 2025  missing
              EBITDA  Group  Q3 2025  missing
              EBITDA  Group  Q4 2025  missing
              EBITDA  Group  Q1 2026   £11.8m  t.csv D3
              EBITDA  Group  Q2 2026   £12.6m  t.csv E3
              EBITDA  Group  Q3 2026   £12.4m  t.csv F3

        r.md:1: UNCHECKED
          This is the highest level in two years.
          - "highest level in two years" is unchecked: the tables lack 5 figures that it needs.
              EBITDA  Group  Q4 2024  missing
              EBITDA  Group  Q1 2025  missing
              EBITDA  Group  Q2 2025  missing
              EBITDA  Group  Q3 2025  missing
              EBITDA  Group  Q4 2025  missing
              EBITDA  Group  Q1 2026   £11.8m  t.csv D3
              EBITDA  Group  Q2 2026   £12.6m  t.csv E3
              EBITDA  Group  Q3 2026   £12.4m  t.csv F3

        3 sentences with claims: 0 unsupported, 2 unchecked, 1 confirmed.

        """,
    }
  })
}

test "a sentence that opens with a word such as \"It\" borrows a measure" with scenarios {
  report = """
    Revenue for the quarter was £104.5m. This was 4.5% higher than Q2 and £2.5m ahead of budget. It is the third straight quarterly rise.

    In Q2, EBITDA was £12.6m. It was ahead of budget.

    Online sales were £25.0m. They were up 25%. They remain £4.0m ahead of budget.
    """

  with_pack(packs.divisions_with_budgets, report, () => {
    expect run_command(arguments) == CommandResult {
      stdout: "8 sentences with claims: 0 unsupported, 0 unchecked, 8 confirmed.\n",
    }
  })
}

test "a borrowed measure comes with its doubts, and only from a clear sentence" with scenarios {
  report = """
    Retail sales were £51.0m. They were ahead of budget.

    Revenue was £104.5m against a budget of £102.0m. It was up 2.5%.

    Revenue rose and costs fell. This was ahead of budget.

    Revenue was £104.5m. Footfall was weak. It rose 4.5%.
    """

  with_pack(packs.divisions_with_budgets, report, () => {
    expect run_command(arguments) == CommandResult {
      exit_code: 1,
      stdout: """
        r.md:1: UNSUPPORTED
          They were ahead of budget.
          - "ahead of budget" is unsupported: Revenue (Retail) was £2.0m (3.8%) below budget in Q3 2026, and higher is better.
              Revenue  Retail  Q3 2026 budget  £53.0m  t.csv H5
              Revenue  Retail  Q3 2026         £51.0m  t.csv H4

        r.md:3: UNCHECKED
          It was up 2.5%.
          - "up 2.5%" is unchecked: it may be compared with the budget or with an earlier period.

        r.md:5: UNCHECKED
          This was ahead of budget.
          - "ahead of budget" is unchecked: the measure is unclear: it names none from the glossary.

        r.md:7: UNCHECKED
          It rose 4.5%.
          - "rose 4.5%" is unchecked: the measure is unclear: it names none from the glossary.

        8 sentences with claims: 1 unsupported, 3 unchecked, 4 confirmed.

        """,
    }
  })
}

test "an opening sentence under a measure's heading is read as if it named the measure" {
  heading = each(
    "## Revenue\n\n",
    "Board report\n\nSales performance\n\n",
    "# Revenue\n\n",
    "## Online\n\n### Q2 sales\n\n",
    "## Revenue against budget\n\nCosts matter.\n\n",
    "Revenue was as follows:\n\n- ",
    "- Revenue\n  - ",
    "**Revenue.** ",
    "**Costs.** These matter. **Revenue.** ",
  )

  for rest in borrowers + ["saw growth of 4.5%. This was ahead of budget", "rose. It beat budget"] {
    expect (rest, findings_of("{heading}It {rest}."))
      == (rest, findings_of("{heading}Sales {rest}."))
  }
}

test "a bare word, or a division's label, borrows a heading's measure" {
  expect verdicts("## Revenue\n\nFlat.\n\n- **Retail:** up 2%.\n- Online fell.")
    == [:unsupported, :confirmed, :unsupported]
}

test "only the nearest heading lends its one measure, and only to an opening sentence" {
  earlier = each(
    "## Revenue\n\n### Highlights\n\n",
    "## Revenue\n\n**Bookings.** ",
    "## Revenue\n\nOrder intake in each of our markets\n\n",
    "## Revenue\n\nWe are pleased. ",
    "## Revenue and costs\n\n",
    "## Margin\n\n",
    "**Revenue.** We are pleased.\n\n",
    "# Acme Sales Ltd\n\n",
  )

  expect ends_without_measure("{earlier}Retail rose 2%.")
  expect ends_without_measure("## Revenue\n\nRetail is the largest division.")
}

test "a heading that may be about something else leaves its measure in doubt" {
  heading = each("## Deferred revenue", "## Revenue per store", "Revenue benefited, thanks to:")
  expect verdicts("{heading}\n\n- Retail rose 2%.\n- Retail sales rose 2%.")
    == [:unchecked, :confirmed]
  expect verdicts("## Revenue growth\n\nIt was a record.").last() == :unchecked
}

test "an opening sentence borrows its heading's measure" with scenarios {
  report = """
    # Board report

    ## Revenue

    Up 4.5% on Q2.

    Bookings rose 4.5%.

    - Retail rose 2.0%.
    - Wholesale rose 5.0%.

    ## Churn

    Down 0.4 points.
    """

  with_pack(packs.divisions_with_budgets, report, () => {
    expect run_command(arguments) == CommandResult {
      exit_code: 1,
      stdout: """
        r.md:10: UNSUPPORTED
          Wholesale rose 5.0%.
          - "rose 5.0%" is unsupported: Revenue (Wholesale) fell £1.5m (5.0%) from Q2 2026 to Q3 2026.
              Revenue  Wholesale  Q2 2026  £30.0m  t.csv G8
              Revenue  Wholesale  Q3 2026  £28.5m  t.csv H8

        r.md:7: UNCHECKED
          Bookings rose 4.5%.
          - "rose 4.5%" is unchecked: the measure is unclear: it names none from the glossary.

        5 sentences with claims: 1 unsupported, 1 unchecked, 3 confirmed.

        """,
    }
  })
}
