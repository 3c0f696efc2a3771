// "There were", "no", "broadly" and "compares with".
import server/scenarios { CommandResult, run_command }
import /src/main { arguments, with_pack }
import ./helpers/checking { findings_of, last_claims, verdicts }
import ./helpers/packs

test "a number after \"there were\" is a plain figure" {
  form = each(
    "There were # debtor days.",
    "In Q3, there are about # debtor days.",
    "There is a # headcount.",
    "There was £#m of revenue in the quarter.",
  )

  table = "measure,Q3 2026\nDebtor days,42\nHeadcount,42\nRevenue,42"
  expect verdicts(form.replace("#", "42"), table) == [:confirmed]
  expect verdicts(form.replace("#", "41"), table) == [:unsupported]
}

test "\"there\" is unchecked where it may be a place, or come before a size" {
  sentence = each(
    "Sales there were £104.5m.",
    "Revenue rose there.",
    "There, revenue was £104.5m.",
    "There was a 4% churn reduction.",
    "There was £104.5m of revenue above budget.",
  )

  expect verdicts(sentence) == [:unchecked]
}

test "\"no\" directly before a measure is read as \"zero\" is, if nothing else is claimed" {
  form = each(
    "There were # @.",
    "There was # @ in Q2.",
    "In Retail, there were # @ this quarter.",
    "There were # @ despite the storms.",
    "There are now # @.",
    "There were again # @.",
    "We had # @.",
    "# @ were reported.",
    "There were # @. It was down on Q2.",
    "**# @.** Sales rose.",
  )

  table =
    "measure,division,Q2 2026,Q3 2026\nHeadcount,Group,0,5\nHeadcount,Retail,1,0\nRevenue,Group,1,2"
  for measure in ["headcount", "sales", "margin"] {
    report = form.replace("@", measure)
    expected = verdicts(report.replace("#", "zero"), table)
    expect not expected.is_empty() and verdicts(report.replace("#", "no"), table) == expected
  }
}

test "\"no\" isn't a number anywhere else" {
  expect verdicts(each("There were no surprises.", "No, sales are a matter for the CFO.")) == []
  expect last_claims("Costs fell, with no sales.") == "fell: unchecked"
  expect last_claims("Costs fell, thanks to no churn.") == "fell: confirmed"
  expect last_claims("There was no revenue growth.") == "growth: unchecked"
}

test "a number in an explanation isn't another claim beside \"no\"" {
  table = "measure,Q3 2026\nHeadcount,5"
  expect verdicts("There was no headcount despite 3 storms.", table) == [:unsupported]
}

test "\"broadly\" leaves only its own claim unchecked" {
  phrase = each("flat", "unchanged", "in line with Q1", "flat for one straight quarter")
  expect last_claims("In Q2 headcount of 2,000 was {phrase}.")
    == "of 2,000: confirmed; {phrase}: confirmed"
  expect last_claims("In Q2 headcount of 1,999 was broadly {phrase}, and costs were £80m.")
    == "of 1,999: unsupported; {phrase}: unchecked; were £80m: confirmed"
  expect last_claims("Costs were £78m, and headcount of 2,010 was broadly {phrase}.")
    == "were £78m: confirmed; of 2,010: confirmed; {phrase}: unchecked"
}

test "\"broadly\" before any other word leaves its whole clause unchecked" {
  expect last_claims("Revenue of £104.5m was broadly ahead of budget.")
    == "of £104.5m: unchecked; ahead of budget: unchecked"
}

test "so does \"broadly\" before a comparison that has nothing to compare with" {
  expect last_claims("Revenue of £104.5m was broadly in line with hopes.")
    == "of £104.5m: unchecked"
}

test "every form of \"compare\" is read as \"compared with\" is" {
  verb = each("compares with", "compares to", "compare with", "compare to")
  for form in [
    "Revenue was £104.5m. This # £90m in Q2.",
    "Revenue was £104.5m. This # £100m in Q2.",
    "Sales were £104.5m. They # £96m last year.",
    "Revenue was £104.5m, which # a budget of £102m.",
    "Revenue of £104.5m # £90m in Q1.",
    "Bookings # £5m.",
  ] {
    expect findings_of(form.replace("#", verb)) == findings_of(form.replace("#", "compared with"))
  }
}

test "everyday words are checked" with scenarios {
  report = """
    Churn was 5.0% in Q2 and is now 4.6%.

    Churn is now above our 4.5% target.

    There were three injuries in the quarter.

    EBITDA of £12.9m was broadly in line with budget.
    """

  with_pack(packs.divisions_with_budgets, report, () => {
    expect run_command(arguments) == CommandResult {
      exit_code: 1,
      stdout: """
        r.md:5: UNSUPPORTED
          There were three injuries in the quarter.
          - "were three" is unsupported: Injuries (Group) was 5 in Q3 2026.
              Injuries  Group  Q3 2026  5  t.csv H18

        r.md:7: UNSUPPORTED
          EBITDA of £12.9m was broadly in line with budget.
          - "of £12.9m" is unsupported: EBITDA (Group) was £12.4m in Q3 2026.
              EBITDA  Group  Q3 2026  £12.4m  t.csv H10
          - "in line with budget" is unchecked: the checker can't account for "broadly". For reference: EBITDA (Group) was £0.6m (4.6%) below budget in Q3 2026.
              EBITDA  Group  Q3 2026 budget  £13.0m  t.csv H11
              EBITDA  Group  Q3 2026         £12.4m  t.csv H10

        4 sentences with claims: 2 unsupported, 0 unchecked, 2 confirmed.

        """,
    }
  })
}
