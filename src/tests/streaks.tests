// Streaks, such as "third straight rise".
import server/scenarios { CommandResult, run_command }
import /src/findings { Verdict }
import /src/main { arguments, with_pack }
import /src/samples
import ./helpers/checking { misjudged, shows, verdicts }
import ./helpers/packs
import ./helpers/tables { Figure, ago, all_histories, history_table }

test "streaks that the figures bear out" {
  sentence = each(
    "Revenue posted its third straight rise.",
    "Revenue rose 4.5% to £104.5m, its third consecutive quarter of growth.",
    "Revenue rose for the 3rd quarter in a row.",
    "Revenue rose, for the third time running.",
    "It was the third rise in a row for revenue.",
    "Revenue has grown for two consecutive quarters.",
    "Churn has improved for five quarters in a row.",
    "Revenue beat budget for the second straight quarter.",
    "Online sales have risen year on year for two straight quarters.",
  )

  expect verdicts(sentence) == [:confirmed]
}

test "a streak that's too long or too short is unsupported" {
  expect verdicts("Revenue posted its {each("second", "fourth")} straight rise.") == [:unsupported]
  expect shows("Revenue posted its second straight rise.")
    == "Revenue (Group) was above the quarter before for 3 straight quarters to Q3 2026"
  expect shows("Churn worsened for the second straight quarter.")
    == "Churn (Group) was not worse than the quarter before in Q3 2026, and lower is better"
}

test "a streak's write-up says what each step was compared with" {
  expect shows("Gross margin met its target for one straight quarter.")
    == "Gross margin (Group) was at least as good as target for at least 1 quarter to Q3 2026, "
      + "and higher is better"
  expect shows("Headcount was flat for two straight quarters.")
    == "Headcount (Group) was not equal to the quarter before in Q3 2026"
}

test "a streak needs all its periods, and the one that shows where it began" {
  sentence = each(
    "Costs posted their fifth straight fall.",
    "Costs have fallen for six straight quarters.",
    "Profit posted its fourth straight rise.",
    "Revenue posted its 9999th straight rise.",
    "Revenue rose for the third straight month.",
    "Revenue rose 4.5% for the third straight quarter.",
    "Headcount improved for the second straight quarter.",
    "It was the third straight rise.",
  )

  expect verdicts(sentence) == [:unchecked]
}

fn model_streak(history: [Figure?], count: Int) -> Verdict {
  for back in 0..=count {
    if ago(history, back) is none { return :unchecked }
  }

  latest = history.reversed().filter_map(figure => figure)
  for back in 0..count {
    if latest[back] >= latest[back + 1] { return :unsupported }
  }

  before = ago(history, count + 1) else return :unchecked
  if latest[count] < before { :unsupported } else { :confirmed }
}

test "a streak agrees with a plain model, on every short history" {
  for history in all_histories(4) {
    report =
      "Churn posted its first straight improvement. Churn posted its second straight improvement."
    expect verdicts(report, history_table("Churn", history))
      == [model_streak(history, 1), model_streak(history, 2)]
  }
}

// Revenue fell in Q3, though each quarter was above those from two and four before.
const dip_table = """
  measure,Q1 2025,Q2 2025,Q3 2025,Q4 2025,Q1 2026,Q2 2026,Q3 2026
  Revenue,70,70,80,90,98,110,100
  """

test "the period that a streak may start from isn't taken for what each step is compared with" {
  sentence = each(
    "Revenue has risen for two straight quarters since Q1.",
    "Revenue has risen for two straight quarters from Q1 to Q3.",
    "Revenue has risen for two straight quarters, from £98m in Q1.",
    "Revenue has risen for two straight quarters (Q3 2025: £80m).",
    "Revenue has risen for three straight quarters since last year.",
    "Revenue has risen for two straight quarters to £100m (last year: £80m).",
    "Revenue was £100m against £80m last year, and has risen for two straight quarters.",
    "## Since Q1\n\nRevenue has risen for two straight quarters.",
  )

  expect verdicts(sentence, dip_table) == [:unchecked]
}

test "a streak is checked if it's clear what each step is compared with" {
  expect misjudged(
    [
      ("Revenue has risen for two straight quarters.", :unsupported),
      ("Revenue has risen for two straight quarters, from £110m in Q2.", :unsupported),
      ("Revenue has been up on last year for two straight quarters.", :confirmed),
      ("Revenue rose year on year for two straight quarters (last year: £80m).", :confirmed),
    ],
    dip_table,
  ) == []
}

test "a run that has ended, or a fall that came earlier, isn't taken for this quarter's" {
  sentence = each(
    "Costs ended three straight quarters of decline.",
    "Profit rose following a fall in costs.",
  )
  expect verdicts(sentence) == [:unchecked]
}

test "a run above £100m isn't confirmed from a run of rises" {
  // Revenue has risen three times, but was £98m in Q1 and just £100m in Q2.
  expect verdicts("Revenue rose above £100m for the third straight quarter.") == [:unchecked]
}

test "a streak with a threshold is unchecked, and one with the latest figure isn't" {
  form = each(
    "Revenue rose # for the third straight quarter.",
    "Revenue has climbed # for three quarters in a row.",
    "For the third time running, revenue was up #.",
    "Revenue saw its third straight rise #.",
  )

  thresholds = [
    "above £100m",
    "to over £100m",
    "to more than £100m",
    "to in excess of £100m",
    "to at least £100m",
    "to under £105m",
    "to less than £105m",
  ].map(words => (form.replace("#", words), Verdict.unchecked))
  latest = ["to £104.5m", "to about £105m", "to nearly £105m"].map(
    words => (form.replace("#", words), Verdict.confirmed)
  )
  expect misjudged(thresholds + latest, samples.table_text) == []
}

test "a streak is listed beside its whole run, or the period that would show where it began"
    with scenarios {
  report = """
    Revenue posted its third straight rise.

    Revenue posted its second straight rise.

    Churn posted its fourth straight fall.

    Churn fell for three quarters in a row.
    """

  with_pack(packs.runs_and_records, report, () => {
    expect run_command(arguments) == CommandResult {
      exit_code: 1,
      stdout: """
        r.md:3: UNSUPPORTED
          Revenue posted its second straight rise.
          - "second straight rise" is unsupported: Revenue (Group) was above the quarter before for 3 straight quarters to Q3 2026.
              Revenue  Group  Q4 2025   £95.0m  t.csv E2
              Revenue  Group  Q1 2026   £98.0m  t.csv F2
              Revenue  Group  Q2 2026  £100.0m  t.csv G2
              Revenue  Group  Q3 2026  £104.5m  t.csv H2

        r.md:5: UNCHECKED
          Churn posted its fourth straight fall.
          - "fourth straight fall" is unchecked: Churn (Group) was below the quarter before for at least 4 straight quarters to Q3 2026, and the tables don't show where the run began.
              Churn  Group  Q2 2025  missing
              Churn  Group  Q3 2025     5.5%  t.csv D7
              Churn  Group  Q4 2025     5.2%  t.csv E7
              Churn  Group  Q1 2026     5.1%  t.csv F7
              Churn  Group  Q2 2026     5.0%  t.csv G7
              Churn  Group  Q3 2026     4.6%  t.csv H7

        4 sentences with claims: 1 unsupported, 1 unchecked, 2 confirmed.

        """,
    }
  })
}
