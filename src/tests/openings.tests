// Openings such as "As in Q2", whose period or division may not be the claim's.
import server/scenarios { CommandResult, run_command }
import /src/main { arguments, with_pack }
import ./helpers/checking { last_claims, verdicts }
import ./helpers/packs

test "an opening that names a period or a division, and makes no claim, works as it does at the end" {
  remark = each(
    "in Q2",
    "Q1 2026 was strong",
    "the second quarter was solid",
    "Wholesale was solid",
    "with Retail",
    "we reported for Online",
    "all divisions were healthy",
  )

  word = each("as", "although", "though", "while", "whilst", "whereas")
  for before in ["", "But ", "Churn fell; ", "Churn fell, and "] {
    for made in ["revenue fell", "revenue rose", "costs were £80m", "sales beat budget"] {
      expect verdicts("{made}, {word} {remark}.") == [:unchecked]
      expect verdicts("{before}{word} {remark}, {made}.") == [:unchecked]
    }
  }
}

test "\"as in\" and \"as with\" need no comma, and may follow another claim" {
  remark = each("in Q2", "in Retail", "with Online")
  expect verdicts("As {remark} revenue rose.") == [:unchecked]
  expect verdicts("Revenue rose, as {remark}, beating budget.") == [:unchecked]
}

test "a later clause's opening counts after a bare comma too" {
  expect verdicts("Churn fell, although Wholesale was solid, revenue fell.") == [:unchecked]
}

test "any other opening leaves the claim its period and its division" {
  sentence = each(
    "As at Q2, revenue was £100.0m.",
    "As of Q2, revenue was £100.0m.",
    "As of Q2 revenue was £100.0m.",
    "As reported, in Q2, revenue was £100.0m.",
    "As reported, in Q2 revenue was £100.0m.",
    "But in Q2, revenue was £100.0m.",
    "Although it was a solid quarter, Wholesale revenue fell.",
    "Although Wholesale revenue fell, Group revenue rose.",
    "While in Q2 revenue was £100.0m, in Q3 it was £104.5m.",
    "Although both Retail and Online sales rose, Wholesale sales fell.",
    "Revenue rose, while in Wholesale, revenue fell.",
    "Revenue rose, while Online was strong, up 25%.",
  )

  expect verdicts(sentence) == [:confirmed]
}

test "a list of divisions doesn't end an opening that goes on to make a claim" {
  expect last_claims("While Retail, Online, and Wholesale sales all rose, Group costs fell.")
    == "rose: confirmed; rose: confirmed; rose: unsupported; fell: confirmed"
}

test "an opening such as \"As in Q2\" leaves its claim unchecked" with scenarios {
  report = """
    As in Q2, revenue was behind budget.

    Although Wholesale was solid, revenue fell.

    As at Q2, revenue was £100.0m.

    Despite a weak Q2, revenue beat budget.
    """

  with_pack(packs.missed_then_beat_budget, report, () => {
    expect run_command("{arguments} --all") == CommandResult {
      exit_code: 3,
      stdout: """
        r.md:1: UNCHECKED
          As in Q2, revenue was behind budget.
          - "behind budget" is unchecked: the checker can't account for "As". For reference: Revenue (Group) was £1.0m (1.0%) below budget in Q2 2026, and higher is better.
              Revenue  Group  Q2 2026 budget  £101.0m  t.csv E3
              Revenue  Group  Q2 2026         £100.0m  t.csv E2

        r.md:3: UNCHECKED
          Although Wholesale was solid, revenue fell.
          - "fell" is unchecked: the checker can't account for "Although". For reference: Revenue (Wholesale) fell £1.5m (5.0%) from Q2 2026 to Q3 2026.
              Revenue  Wholesale  Q2 2026  £30.0m  t.csv E6
              Revenue  Wholesale  Q3 2026  £28.5m  t.csv F6

        r.md:5: CONFIRMED
          As at Q2, revenue was £100.0m.
          - "was £100.0m" is confirmed: Revenue (Group) was £100.0m in Q2 2026.
              Revenue  Group  Q2 2026  £100.0m  t.csv E2

        r.md:7: CONFIRMED
          Despite a weak Q2, revenue beat budget.
          - "beat budget" is confirmed: Revenue (Group) was £2.5m (2.5%) above budget in Q3 2026, and higher is better.
              Revenue  Group  Q3 2026 budget  £102.0m  t.csv F3
              Revenue  Group  Q3 2026         £104.5m  t.csv F2

        4 sentences with claims: 0 unsupported, 2 unchecked, 2 confirmed.

        """,
    }
  })
}
