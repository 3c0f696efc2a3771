// Records, such as "all-time low" and "highest since Q1".
import server/scenarios { CommandResult, run_command }
import /src/audit { audit }
import /src/findings { Finding, Verdict }
import /src/main { arguments, paragraphs, with_pack }
import /src/samples
import ./helpers/checking { decided, reviews, shows, verdicts }
import ./helpers/packs
import ./helpers/tables { Calendar, Figure, ago, all_histories, grid_table, history_table }

test "records that the figures bear out" {
  sentence = each(
    "It was a record quarter for revenue.",
    "Revenue rose 4.5% to a record £104.5m.",
    "Record revenue of £104.5m was 2.5% ahead of budget.",
    "Online had its best quarter ever for sales.",
    "Churn fell to an all-time low of 4%.",
    "Churn was the best on record.",
    "Wholesale revenue was the third-highest ever.",
    "Gross margin rose to its highest level since Q2 2025.",
    "Gross margin is at a five-quarter high.",
    "Costs were the lowest in six quarters.",
    "In Q3 2025 Retail sales set a new record.",
  )

  expect verdicts(sentence) == [:confirmed]
}

test "a record that's beaten, tied or understated is unsupported" {
  expect verdicts(
    each(
      "Retail had a record quarter for sales.",
      "Gross margin hit a record high.",
      "Churn was the worst ever.",
      "Gross margin was the highest since Q4 2025.",
    )
  ) == [:unsupported]

  expect shows("Gross margin hit a record high.")
    == "Gross margin (Group) in Q3 2026 was the joint highest of the 6 quarters from Q2 2025"
  expect reviews("Retail sales were a record.")[0].claims[0].finding.cells
      .map(cell => "{cell.period}")
    == ["Q3 2025", "Q4 2025", "Q1 2026", "Q2 2026", "Q3 2026"]
}

fn periods_shown(sentence: Str) -> List<Text> {
  reviews(sentence)[0].claims[0].finding.cells.map(cell => "{cell.period}")
}

test "a record is shown beside its runner-up, and the period that it's since" {
  expect periods_shown("Revenue was a record.") == ["Q2 2026", "Q3 2026"]
  expect periods_shown("Revenue was the highest since Q3 2025.")
    == ["Q3 2025", "Q2 2026", "Q3 2026"]
}

test "a record goes back to the first column of any table, even a blank one" {
  var tables = samples.tables("measure,Q2 2026,Q3 2026\nRevenue,1,2")
  (cell, expected) =
    each(("1", Verdict.confirmed), ("2", Verdict.unsupported), ("", Verdict.unchecked))
  tables.add_table("u.csv", "measure,Q1 2026,2020\nRevenue,{cell},9", samples.measures())
  found = audit("Revenue was a record.", samples.measures(), tables, samples.setting())
  expect found[0].verdict() == expected
}

test "a record that's unclear or has gaps is unchecked" {
  sentence = each(
    "It was a record quarter.",
    "Profit hit a record.",
    "Revenue is at a two-year high.",
    "It was a record quarter for churn.",
    "It was a record year for revenue.",
    "It was a record Q3 for revenue.",
    "Revenue was the highest.",
    "Revenue growth was a record.",
    "Revenue rose a record 4.5%.",
    "Revenue was a record £2.5m above budget.",
    "Revenue rose 4.5%, the highest ever.",
    "Revenue was near its record.",
    "Revenue was the highest since 2025.",
    "Revenue was the highest in six months.",
  )

  expect verdicts(sentence) == [:unchecked]
}

fn model_record(history: [Figure?]) -> Verdict {
  known = history.filter_map(figure => figure)
  if known.size < 2 or known.size < history.size { return :unchecked }
  now = known[known.size - 1]
  if known.count(figure => figure >= now) == 1 { :confirmed } else { :unsupported }
}

test "a record agrees with a plain model, on every short history" {
  for history in all_histories(4) {
    expect verdicts("Revenue was a record.", history_table("Revenue", history))
      == [model_record(history)]
  }
}

test "a record since the period just before is unchecked, however that period is named" {
  calendar = each(Calendar.all)
  headings: List<Text> = calendar.headings.split(',').map(heading => copy heading)
  setting = samples.setting(headings[headings.size - 1])
  now = setting.period
  start = each("{calendar.previous}", "the previous period", "{now.back(1)}")
  form = each(
    "Revenue was the highest since #.",
    "Revenue was the lowest since #.",
    "Revenue was a record since #.",
    "Profit was the best since #.",
    "Underlying revenue was the highest since #.",
  )

  found = reviews(form.replace("#", start), grid_table(headings), setting: setting)[0].claims
  expect found.map(each => each.finding)
    == [Finding.unchecked("no {now.length.noun} lies between {now.back(1)} and {now}")]
}

test "the span of a record is counted from its own period" {
  expect shows("In Q2 revenue was the highest since Q1.")
    == "no quarter lies between Q1 2026 and Q2 2026"
}

fn model_highest_since(history: [Figure?], back: Int) -> Verdict {
  known = List.filled_by(back + 1, at => ago(history, at)).filter_map(figure => figure)
  if back == 1 or known.size <= back { return :unchecked }
  decided(known[1..back].all(figure => figure < known[0]) and known[back] >= known[0])
}

test "\"highest since\" agrees with a plain model, on every short history" {
  report = ["Q2", "Q1", "Q4"].map(start => "Revenue was the highest since {start}.").join(" ")
  for history in all_histories(4) {
    expect verdicts(report, history_table("Revenue", history))
      == [1, 2, 3].map(back => model_highest_since(history, back))[..]
  }
}

test "a record since the period just before is unchecked, with no cells" with scenarios {
  sentences: List<Text> = [
    "EBITDA was the highest since Q2.",
    "Revenue was the highest since last quarter.",
    "Revenue was the highest since Q1.",
  ]

  with_pack(packs.short_of_budget, paragraphs(sentences), () => {
    expect run_command(arguments) == CommandResult {
      exit_code: 3,
      stdout: """
        r.md:1: UNCHECKED
          EBITDA was the highest since Q2.
          - "highest since Q2" is unchecked: no quarter lies between Q2 2026 and Q3 2026.

        r.md:3: UNCHECKED
          Revenue was the highest since last quarter.
          - "highest since last quarter" is unchecked: no quarter lies between Q2 2026 and Q3 2026.

        3 sentences with claims: 0 unsupported, 2 unchecked, 1 confirmed.

        """,
    }
  })
}

test "a record is listed if it's tied, understated or could be a high or a low" with scenarios {
  report = """
    It was a record quarter for revenue.

    Gross margin was a record high.

    It was a record quarter for churn.

    Churn was a record low.

    Revenue was the highest since Q1.
    """

  with_pack(packs.runs_and_records, report, () => {
    expect run_command(arguments) == CommandResult {
      exit_code: 1,
      stdout: """
        r.md:3: UNSUPPORTED
          Gross margin was a record high.
          - "record high" is unsupported: Gross margin (Group) in Q3 2026 was the joint highest of the 5 quarters from Q3 2025.
              Gross margin  Group  Q3 2025  31.0%  t.csv D6
              Gross margin  Group  Q4 2025  32.0%  t.csv E6
              Gross margin  Group  Q3 2026  32.0%  t.csv H6

        r.md:9: UNSUPPORTED
          Revenue was the highest since Q1.
          - "highest since Q1" is unsupported: Revenue (Group) in Q3 2026 was the highest of the 3 quarters from Q1 2026; it passed Q1 2026 too.
              Revenue  Group  Q1 2026   £98.0m  t.csv F2
              Revenue  Group  Q2 2026  £100.0m  t.csv G2
              Revenue  Group  Q3 2026  £104.5m  t.csv H2

        r.md:5: UNCHECKED
          It was a record quarter for churn.
          - "record" is unchecked: lower Churn is better, so it could be a record high or a record low.

        5 sentences with claims: 2 unsupported, 1 unchecked, 2 confirmed.

        """,
    }
  })
}
