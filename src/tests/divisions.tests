// Which division a claim is about, and claims about several.
import server/scenarios { CommandResult, run_command }
import /src/findings { Finding }
import /src/main { arguments, with_pack }
import /src/samples
import /src/vocabulary { spellings_where }
import ./helpers/checking { findings_of, reviews, verdicts }
import ./helpers/packs
import ./helpers/tables { Figure }

test "a division's total is still the division's" {
  expect verdicts("Total Online sales rose 25%.") == [:confirmed]
}

test "\"the division's revenue\" isn't confirmed from the group's" {
  expect verdicts("Online did well.\n\nThe division's revenue rose 4.5%.") == [:unchecked]
}

test "a division that isn't named is never the group, and is its section's if there is one" {
  noun = each("division", "segment", "business unit")
  sentence = each(
    "The #'s revenue rose.",
    "Its # revenue was a record.",
    "Revenue in this # has risen for two straight quarters.",
    "For the #, revenue was above £20m.",
  ).replace("#", noun)

  expect verdicts(sentence) == [:unchecked]
  expect verdicts("## Online\n\n{sentence}") == [:confirmed]
  expect verdicts(sentence.replace(noun, "Online {noun}")) == [:confirmed]
  expect verdicts(sentence.replace(noun, "business")) == [:confirmed]
}

test "each of a report's words for the whole business is the group in a table too" {
  name = each(spellings_where(term => term == :division("Group") or term is :total))
  table = "measure,division,Q3 2026\nRevenue,Retail,3\nRevenue,Online,2\nRevenue,{name},5"
  expect verdicts("Revenue was £5m.\n\nRetail is the largest division by revenue.", table)
    == [:confirmed, :confirmed]
}

// Each line's division, if it's one of several, and its verdict.
fn by_division(report: Str, table: Str = samples.table_text) -> Text {
  reviews(report, table)
    .flat_map(
      review => review.claims.map(each => "{each.division else "-"} {each.finding.verdict}")
    )
    .join(", ")
}

test "a claim about every division has a line for each, in the tables' order" {
  sentence = each(
    "Revenue rose in all divisions.",
    "All three divisions grew revenue.",
    "All 3 of our divisions grew revenue.",
    "Each of the three divisions grew revenue.",
    "Every division's revenue was up.",
    "The revenue of all divisions rose.",
    "## Retail\n\nRevenue rose in each division.",
    "Wholesale, Online, and Retail all grew revenue.",
    "Revenue rose in each of Online, Wholesale and Retail.",
  )

  expect by_division(sentence) == "Retail confirmed, Online confirmed, Wholesale unsupported"
}

test "names with \"both\" or \"each\" make a claim of just those" {
  sentence = each(
    "Both the Wholesale and Retail divisions grew revenue.",
    "Revenue rose both in Retail and in Wholesale.",
    "Retail and Wholesale revenue each rose.",
    "Sales in Retail and Wholesale were both up.",
    "Retail and Wholesale have both now grown revenue.",
  )

  expect by_division(sentence) == "Retail confirmed, Wholesale unsupported"
}

test "a pair of divisions may start a later clause" {
  expect by_division("Revenue rose 4.5%{each(" and", ",")} both Retail and Wholesale grew.")
    == "- confirmed, Retail confirmed, Wholesale unsupported"
}

test "a claim that may be about a sum or other divisions is unchecked, on one line" {
  sentence = each(
    "Retail and Online revenue rose.",
    "All Retail and Online revenue rose.",
    "Retail and Online revenue each quarter rose.",
    "Retail and Online revenue rose in both quarters.",
    "Both Retail, Online and Wholesale grew revenue.",
    "Both the Group and Retail grew revenue.",
    "Retail and Online sales both rose 2%.",
    "Revenue was above £1m in every division.",
    "Total revenue rose across all divisions.",
    "All two divisions grew revenue.",
    "All other divisions grew revenue.",
    "All its divisions grew revenue.",
    "Revenue rose in all divisions but Wholesale.",
    "Retail revenue rose in all divisions.",
    "Bookings rose in all divisions.",
  )

  expect by_division(sentence) == "- unchecked"
}

test "a claim about every division is unchecked if the tables have none" {
  expect findings_of("Revenue rose in all divisions.", "measure,Q2 2026,Q3 2026\nRevenue,1,2")
    == [Finding.unchecked("the tables have no divisions")]
}

test "several divisions reach other clauses as one does, and don't turn the paragraph" {
  expect by_division("Costs fell and revenue rose in both Retail and Online.")
    == "- unchecked, Retail confirmed, Online confirmed"
  expect by_division(
    "Retail and Online both grew revenue and reduced costs, but Wholesale sales fell."
  ) == "Retail confirmed, Online confirmed, Retail unsupported, Online confirmed, - confirmed"
  expect verdicts("Revenue rose in nearly all divisions. Costs fell.") == [:unchecked, :confirmed]
  expect by_division("## All divisions\n\nRevenue rose.") == "- unchecked"
  expect by_division("Retail revenue was the highest of all divisions.") == "- confirmed"
}

test "each of several divisions gets the finding that it would get alone" (cells: [Figure?; 9]) {
  names: List<Text> = ["West", "East", "North"]
  var table = "measure,division,Q1 2026,Q2 2026,Q3 2026\nRevenue,Group,1,2,3"
  for at, name in names {
    row = cells[3 * at..3 * at + 3].map(cell => if cell is some(n) { ",{n}" } else { "," })
    table += "\nRevenue,{name}{row.join("")}"
  }

  phrase = each("again rose", "continued to fall", "was a record", "rose for two straight quarters")
  lines = reviews("Revenue {phrase} in all divisions.", table)[0].claims
  for name in names {
    expect lines.filter(line => line.division == name).map(line => line.finding)
      == findings_of("{name} revenue {phrase}.", table)
  }
}

test "a claim about several divisions is checked of each" with scenarios {
  report = """
    All three divisions grew revenue.

    Revenue rose in both Retail and Online.

    Online and Wholesale were both ahead of budget on revenue.

    Churn fell in every division.

    All four divisions grew revenue.

    Revenue rose 4.5% across all divisions.

    Retail and Online revenue rose.
    """

  with_pack(packs.divisions_with_budgets, report, () => {
    expect run_command(arguments) == CommandResult {
      exit_code: 1,
      stdout: """
        r.md:1: UNSUPPORTED
          All three divisions grew revenue.
          - "grew" is confirmed for Retail.
          - "grew" is confirmed for Online.
          - "grew" is unsupported: Revenue (Wholesale) fell £1.5m (5.0%) from Q2 2026 to Q3 2026.
              Revenue  Wholesale  Q2 2026  £30.0m  t.csv G8
              Revenue  Wholesale  Q3 2026  £28.5m  t.csv H8

        r.md:7: UNCHECKED
          Churn fell in every division.
          - "fell" is confirmed for Retail.
          - "fell" is confirmed for Online.
          - "fell" is unchecked: the tables lack 2 figures that it needs.
              Churn  Wholesale  Q2 2026  missing
              Churn  Wholesale  Q3 2026  missing

        r.md:9: UNCHECKED
          All four divisions grew revenue.
          - "grew" is unchecked: the tables have 3 divisions.

        r.md:11: UNCHECKED
          Revenue rose 4.5% across all divisions.
          - "rose 4.5%" is unchecked: it could be about each division or their total.

        r.md:13: UNCHECKED
          Retail and Online revenue rose.
          - "rose" is unchecked: it names both Retail and Online.

        7 sentences with claims: 1 unsupported, 4 unchecked, 2 confirmed.

        """,
    }
  })
}
