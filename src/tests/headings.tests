// Headings with #, an underline or a number, and what any heading gives its section.
import server/scenarios { CommandResult, run_command }
import /src/findings { Verdict }
import /src/main { arguments, with_pack }
import ./helpers/checking { divisions_judged, retail_doubt, reviews, verdicts }
import ./helpers/packs
import ./helpers/tables { all_targets_table }

test "a heading gives its section a division, a period or a baseline" {
  report = """
    # Retail: board meeting of October 2026

    Sales rose 2%.

    ## Online

    Sales rose 25%. Group sales rose 4.5%.

    ### Q2 2026

    Sales were £20m.

    ### Year on year

    Sales more than doubled.

    ## How did we do?

    Sales rose 2%.
    """

  expect verdicts(report) == List.filled(6, Verdict.confirmed)
  expect verdicts("# Acme Retail, October 2026\n\nSales rose 4.5%.") == [:confirmed]
}

test "nothing is confirmed under a heading that may change its meaning" {
  heading = each("## Outlook", "## Retail and Online", "## Last year", "## Full year", "We expect:")
  expect verdicts("{heading}\n\nSales are up.\n\n## Results\n\nSales are up.")
    == [:unchecked, :confirmed]
}

test "a heading that may be an unknown division isn't taken for the group" {
  heading = each("## North America", "## Retail Europe", "In Asia:")
  expect verdicts("{heading}\n\n- Sales rose.\n- Group sales rose.") == [:unchecked, :confirmed]
  expect verdicts("## Asia\n\n### Highlights\n\nSales rose.") == [:unchecked]
  expect verdicts("## {each("1. Executive summary", "Retail: key figures")}\n\nSales rose.")
    == [:confirmed]
}

test "a change under \"Against budget\" isn't confirmed from the quarter before" {
  expect verdicts("## Against budget\n\nRevenue was up 4.5%.") == [:unchecked]
}

test "under a heading that compares with a target, a change has to say what it's compared with" {
  basis = each("budget", "plan", "target", "forecast")
  heading = each(
    "## Against #",
    "## Performance compared with the #",
    "## Results to #",
    "Changes against #:",
    "## Versus #\n\n### Highlights",
  ).replace(" #", " {basis}")

  report = """
    {heading}

    - Group revenue was up 10%.
    - Group revenue was 5.8% higher.
    - Group revenue was higher.
    - Group revenue was £55m against £50m.
    - Group revenue was £55m.
    - Group revenue was 5.8% above {basis}.
    - Group revenue was up 10% on Q2.

    ## Results

    Revenue was up 10%.
    """

  expect verdicts(report, all_targets_table())
    == List.filled(4, Verdict.unchecked) + List.filled(4, Verdict.confirmed)

  // "On budget" is listed too, since it may be a claim.
  expect verdicts("Changes on {basis}:\n\nGroup revenue was up 10%.", all_targets_table())
    == [:unchecked, :unchecked]
}

test "the actual figures confirm nothing under a heading that may give a target's" {
  heading = each("## Budget", "## The Q3 plan", "## Group target", "Our forecast:")
  sentence = each("Revenue is £55m.", "Revenue is up 10% on Q2.", "Revenue is above budget.")
  expect verdicts("{heading}\n\n{sentence}", all_targets_table()) == [:unchecked]
}

test "a heading's own claim about a target, or a baseline below it, leaves a change clear" {
  expect verdicts("## Revenue beat budget\n\nRevenue rose 4.5%.") == [:confirmed, :confirmed]
  expect verdicts("## Against budget\n\n### Quarter on quarter\n\nRevenue rose 4.5%.")
    == [:confirmed]
}

// The verdicts below a heading, on sentences that tell each division and period from the others.
fn section_verdicts(heading: Str) -> List<Verdict> {
  section = """
    - Sales were £104.5m.
    - Sales were £51.0m.
    - Sales were £28.5m.
    - Sales were £100.0m.
    - Sales rose 4.5%.
    """

  verdicts("{heading}\n{section}").last_items(5)
}

test "no division or period in a heading's explanation changes a verdict in its section" {
  form = each(
    "# Board report\n\n## Revenue up@",
    "# Board report\n\n## Retail@",
    "# Board report\n\n## Q2 2026@",
    "## Retail\n\n### Summary@",
    "Board report\n\nAsia\n\nProgress@\n---",
    "Revenue rose@:",
    "# Group results@",
  )

  opener = each(" despite", ", led by", " (driven by a strong")
  for name in [
    "Wholesale",
    "Group",
    "Asia",
    "both Retail and Online",
    "Retail, Online and Wholesale",
    "all divisions",
    "Q2",
    "Q3 2025 in Online",
    "Jan FY26",
    "last year",
    "growth on Q1",
    "growth year on year",
    "the full year",
  ] {
    // A sentence's explanation ends at its comma, and the names after that turn its paragraph.
    expected = if form.ends_with(":") and name.has(',') {
      List.filled(5, Verdict.unchecked)
    } else {
      section_verdicts(form.replace("@", ""))
    }

    expect section_verdicts(form.replace("@", "{opener} {name}")) == expected
  }
}

test "a heading's own division and period count on either side of its explanation" {
  heading = each(
    "Retail in Q2, despite Wholesale",
    "Despite Wholesale, Retail in Q2",
    "Despite Q1 in Wholesale, Retail: Q2",
    "Retail, despite Wholesale: Q2 2026",
  )

  expect verdicts("## {heading}\n\nSales were £50.0m.") == [:confirmed]
}

test "a plain heading's explanation doesn't settle the division" {
  expect divisions_judged("Board report\n\nRetail\n\nProgress despite Online\n\nSales rose.")
    == [retail_doubt]
}

test "a heading's explanation doesn't give its section a division or a period" with scenarios {
  report = """
    # Board report

    ## Revenue up despite Wholesale

    Revenue fell 5.0%.

    ## Revenue up, led by Online

    Revenue rose 4.5%.

    ## Revenue up despite a weak Q2

    Revenue was behind budget.

    ## Retail

    ### Revenue up despite Online

    Revenue rose 2.0%.
    """

  with_pack(packs.missed_then_beat_budget, report, () => {
    expect run_command("{arguments} --all") == CommandResult {
      exit_code: 1,
      stdout: """
        r.md:5: UNSUPPORTED
          Revenue fell 5.0%.
          - "fell 5.0%" is unsupported: Revenue (Group) rose £4.5m (4.5%) from Q2 2026 to Q3 2026.
              Revenue  Group  Q2 2026  £100.0m  t.csv E2
              Revenue  Group  Q3 2026  £104.5m  t.csv F2

        r.md:13: UNSUPPORTED
          Revenue was behind budget.
          - "behind budget" is unsupported: Revenue (Group) was £2.5m (2.5%) above budget in Q3 2026, and higher is better.
              Revenue  Group  Q3 2026 budget  £102.0m  t.csv F3
              Revenue  Group  Q3 2026         £104.5m  t.csv F2

        r.md:3: CONFIRMED
          Revenue up despite Wholesale
          - "up" is confirmed: Revenue (Group) rose £4.5m (4.5%) from Q2 2026 to Q3 2026.
              Revenue  Group  Q2 2026  £100.0m  t.csv E2
              Revenue  Group  Q3 2026  £104.5m  t.csv F2

        r.md:7: CONFIRMED
          Revenue up, led by Online
          - "up" is confirmed: Revenue (Group) rose £4.5m (4.5%) from Q2 2026 to Q3 2026.
              Revenue  Group  Q2 2026  £100.0m  t.csv E2
              Revenue  Group  Q3 2026  £104.5m  t.csv F2

        r.md:9: CONFIRMED
          Revenue rose 4.5%.
          - "rose 4.5%" is confirmed: Revenue (Group) rose £4.5m (4.5%) from Q2 2026 to Q3 2026.
              Revenue  Group  Q2 2026  £100.0m  t.csv E2
              Revenue  Group  Q3 2026  £104.5m  t.csv F2

        r.md:11: CONFIRMED
          Revenue up despite a weak Q2
          - "up" is confirmed: Revenue (Group) rose £4.5m (4.5%) from Q2 2026 to Q3 2026.
              Revenue  Group  Q2 2026  £100.0m  t.csv E2
              Revenue  Group  Q3 2026  £104.5m  t.csv F2

        r.md:17: CONFIRMED
          Revenue up despite Online
          - "up" is confirmed: Revenue (Retail) rose £1.0m (2.0%) from Q2 2026 to Q3 2026.
              Revenue  Retail  Q2 2026  £50.0m  t.csv E4
              Revenue  Retail  Q3 2026  £51.0m  t.csv F4

        r.md:19: CONFIRMED
          Revenue rose 2.0%.
          - "rose 2.0%" is confirmed: Revenue (Retail) rose £1.0m (2.0%) from Q2 2026 to Q3 2026.
              Revenue  Retail  Q2 2026  £50.0m  t.csv E4
              Revenue  Retail  Q3 2026  £51.0m  t.csv F4

        8 sentences with claims: 2 unsupported, 0 unchecked, 6 confirmed.

        """,
    }
  })
}

test "an underlined heading covers the lesser ones below it" {
  report = "Costs fell.\n\nRetail\n======\n\nHighlights\n----------\n\nSales rose 4.5%."
  expect verdicts(report) == [:confirmed, :unsupported]
}

type Section = major(Topic) | minor(Topic) | text

table Topic | heading: Str {
  retail    | "Retail"
  online    | "How the Online division has done"
  asia      | "Asia"
  earlier   | "Q2 2026"
  outlook   | "The outlook for the months ahead"
  summary   | "Summary"
}

test "an underlined heading works as one with # marks does" (sections: List<Section>) {
  var marked = "", underlined = ""
  for section in sections + [Section.text] {
    (with_marks, with_line): (Text, Text) = match section {
      :major(topic) => ("# {topic.heading}\n", "{topic.heading}\n=====\n")
      :minor(topic) => ("## {topic.heading}\n", "{topic.heading}\n-----\n")
      :text => ("Sales rose 2%.\n\n", "Sales rose 2%.\n-----\n")
    }

    marked += with_marks
    underlined += with_line
  }

  expect reviews(underlined).map(review => review.claims)
    == reviews(marked).map(review => review.claims)
}

test "a numbered heading gives its section a division" {
  report = "1. Summary\n\nSales rose 4.5%.\n\n2. Retail\n\nSales rose 4.5%."
  expect verdicts(report) == [:confirmed, :unsupported]
}

test "a numbered heading works as one with # marks does" (topics: List<Topic>) {
  body = each("\n\nSales rose 2%.", "\nSales rose 2%.\n\nCosts fell.", "\n\n- Sales rose 2%.")
  mark = each(".", ")")
  var marked = "Board report", numbered = "Board report"
  for at, topic in topics.first_items(99) {
    heading = topic.heading.words().list().first_items(4).join(" ")
    marked += "\n\n## {heading}{body}"
    numbered += "\n\n{at + 1}{mark} {heading}{body}"
  }

  expect reviews(numbered).map(review => review.claims)
    == reviews(marked).map(review => review.claims)
}

test "a numbered heading may be underlined" {
  expect verdicts("1. How Retail has done so far\n---\n\nSummary\n\nSales rose 2%.")
    == verdicts("## How Retail has done so far\n\nSummary\n\nSales rose 2%.")
  expect verdicts("1. Retail\n---\n\nSummary\n\nSales rose 2%.") == [:confirmed]
}

test "a short item of a numbered list isn't a heading" {
  list = each(
    "1. Online\n2. Retail",
    "1. Online\n\n2. Retail",
    "We discussed:\n\n1. Retail",
    "We discussed:\n\n1. Online\n\n- pricing\n\n2. Retail\n\n- stores",
    "1. Online\n   - pricing\n2. Retail\n   - stores",
  )

  expect verdicts("{list}\n\nSales rose 4.5%.") == [:confirmed]
}

test "a numbered section ends at the next number, even if that heading is long" {
  report = "1. Retail\n\nSales rose 2%.\n\n2. Summary of the Group results\n\nSales rose 2%."
  expect verdicts(report) == [:confirmed, :unsupported]
}

test "a numbered line's division never reaches past its section or its list" {
  report = each(
    "1. Retail\n\nCosts rose.\n\n2. Summary of the Group results",
    "1. Retail\n\nCosts rose.\n\n2. the Group",
    "1. Retail\n\nCosts rose.\n\n2. Group\n\n   - Hiring went well.",
    "1. Retail\n\nCosts rose.\n\n2. Online\n\n3. Group",
    "1. Retail\n\nCosts rose.\n\n1. Pricing\n2. Online\n\nThat is all.\n\n2. Group",
    "1. Online\n1. Retail",
    "1. Online\n\n1. Retail",
    "1. Online\n   It did well.\n2. Retail\n   It did less well.",
  )

  expect verdicts("{report}\n\nSales rose 4.5%.").last() == :confirmed
}
