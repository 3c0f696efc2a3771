// Figures whose digits can't be read, such as "£140,5m".
import server/scenarios { CommandResult, run_command }
import /src/main { arguments, with_pack }
import ./helpers/checking { verdicts }
import ./helpers/packs

// Each way to add a point or a comma to a number, or to put the other in the place of one.
fn mistyped(number: Str) -> List<Text> {
  var found: List<Text> = [number.trim_prefix("0")]
  for at in 0..=number.size {
    for mark in [".", ","] {
      found.push("{number[..at]}{mark}{number[at..]}")
      if number.get(at) is some('.' | ',') { found.push("{number[..at]}{mark}{number[at + 1..]}") }
    }
  }

  found
}

// None of these is true with any of the test's figures in the place of @.
const figure_forms: List<Text> = [
  "Revenue was @.",
  "Churn was about @ in Q2.",
  "Headcount: @.",
  "There were @ debtor days.",
  "Revenue rose by @.",
  "Revenue rose 4.5% (@).",
  "Churn was\n@.",
  "Bookings were @.",
  "Bookings were @ overseas.",
  "We made a donation of @.",
  "Bookings (last year: @).",
  "Our @ target stands.",
  "Revenue rose, and churn was @.",
  "Revenue rose because churn was @.",
  "Revenue rose, driven by a donation of @.",
  "Revenue was £104.5m. It compared with @ in Q2.",
  "## Revenue\n\nRetail was @.",
  "Bookings up @ overseas.",
  "Bookings went to @ overseas.",
  "@ churn.",
  "## Headcount\n\nUp by @.",
]

fn is_listed(report: Str) -> Bool { verdicts(report).any(verdict => verdict is not :confirmed) }

test "mistyping a point or a comma in a figure never takes its sentence off the list" {
  (figure, number) = each(
    ("@%", "0.7"),
    ("£@m", "140.5"),
    ("-$@", "1,234.5"),
    ("@", "12,340"),
    ("@pp", "7.5"),
    ("@", "33.5"),
  )

  forms = figure_forms
    .map(form => form.replace("@", figure))
    .filter(form => is_listed(form.replace("@", number)))
  expect forms.size >= 15

  // A comma after a figure that has no unit is the sentence's own.
  slips = mistyped(number).filter(typed => not figure.replace("@", typed).ends_with(","))
  reports = forms.flat_map(form => slips.map(typed => form.replace("@", typed)))
  expect reports.filter(report => not is_listed(report)) == []
}

test "a figure whose digits can't be read is unchecked, and never taken for another" {
  number = each(".5", ",5", "4,0", "4..0", "4,,0", "4.0.0", "0,004", "4.0,", "4".repeat(5001))
  for form in ["Churn was @%.", "Churn fell to @%.", "Revenue rose because churn was @%."] {
    expect verdicts(form.replace("@", number)) == [:unchecked]
  }
}

test "a section's number or a date isn't a mistyped figure" {
  sentence = each(
    "### 3.2.1 Revenue",
    "Revenue was reviewed on 15.10.2026.",
    "See notes 1,2 and version 1.2.3.",
  )

  expect verdicts(sentence) == []
}

test "a name may have digits that aren't a figure" {
  table = "measure,division,Q3 2026\nRevenue,\"Zones 1,2\",5"
  expect verdicts("Zones 1,2 revenue was £5m.", table) == [:confirmed]
}

test "a mistyped figure, \"no injuries\" and \"compares with\" are all listed" with scenarios {
  report = """
    Churn was .5%.

    Revenue was £140,5m.

    There were no injuries in the quarter.

    There were no injuries in Q2.

    Revenue was £104.5m. This compares with £90m in Q2.
    """

  with_pack(packs.missed_then_beat_budget, report, () => {
    expect run_command("{arguments} --all") == CommandResult {
      exit_code: 1,
      stdout: """
        r.md:5: UNSUPPORTED
          There were no injuries in the quarter.
          - "were no" is unsupported: Injuries (Group) was 5 in Q3 2026.
              Injuries  Group  Q3 2026  5  t.csv F8

        r.md:9: UNSUPPORTED
          This compares with £90m in Q2.
          - "compares with £90m" is unsupported: Revenue (Group) was £100.0m in Q2 2026; in the sentence's terms, that's £100m.
              Revenue  Group  Q2 2026  £100.0m  t.csv E2

        r.md:1: UNCHECKED
          Churn was .5%.
          - "Churn was .5%" is unchecked: this isn't a phrase that the checker knows.

        r.md:3: UNCHECKED
          Revenue was £140,5m.
          - "Revenue was £140,5m" is unchecked: this isn't a phrase that the checker knows.

        r.md:7: CONFIRMED
          There were no injuries in Q2.
          - "were no" is confirmed: Injuries (Group) was 0 in Q2 2026.
              Injuries  Group  Q2 2026  0  t.csv E8

        r.md:9: CONFIRMED
          Revenue was £104.5m.
          - "was £104.5m" is confirmed: Revenue (Group) was £104.5m in Q3 2026.
              Revenue  Group  Q3 2026  £104.5m  t.csv F2

        6 sentences with claims: 2 unsupported, 2 unchecked, 2 confirmed.

        """,
    }
  })
}
