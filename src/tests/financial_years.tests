// A month with FY, which could be in either of two calendar years.
import server/scenarios { CommandResult, run_command, write_file }
import /src/findings { Verdict }
import /src/main { refusal, with_report }
import /src/samples
import ./helpers/checking { reviews, verdicts }

// The verdict on each claim, in a report for January 2026.
fn monthly_verdicts(report: Str) -> List<Verdict> {
  table = "measure,Oct 2025,Nov 2025,Dec 2025,Jan 2026\nRevenue,8,13,10,12"
  reviews(report, table, setting: samples.setting("Jan 2026"))
    .flat_map(review => review.claims)
    .map(each => each.finding.verdict)
}

test "a month with FY leaves unchecked the claims that it would have dated, and no others" {
  (form, month, year) = each(
    ("Revenue rose 20% in @.", "Jan", 26),
    ("In @, revenue was £12m and rose 20%.", "January", 26),
    ("Revenue was £12m and rose 20% in @.", "Jan", 26),
    ("Revenue rose 20% on @.", "Dec", 25),
    ("Revenue rose 20% from £10m in @.", "Dec", 25),
    ("Revenue rose 20% (@: £10m).", "Dec", 25),
    ("Revenue rose, thanks to pricing, against @.", "Dec", 25),
    ("Revenue rose thanks to pricing compared with @.", "Dec", 25),
    ("Revenue was the highest since @.", "Nov", 25),
    ("@ went well. Revenue rose 20%.", "Jan", 26),
    ("## @\n\n### Highlights\n\nGroup revenue rose 20%.", "Jan", 26),
    ("## Against @\n\nGroup revenue rose 20%.", "Dec", 25),
    ("In @:\n\n- Group revenue rose 20%.", "Jan", 26),
    ("**@.** Group revenue rose 20%.", "Jan", 26),
  )

  report = "Revenue rose.\n\n{form}\n\n## Results\n\nRevenue rose."
  dated = monthly_verdicts(report.replace("@", "{month} 20{year}"))
  expect findings.worst(dated) is :confirmed

  name = each("{month} FY{year}", "FY20{year} {month}", "{month} of FY {year}", "{month}-FY{year}")
  expect monthly_verdicts(report.replace("@", name))
    == [Verdict.confirmed] + List.filled(dated.size - 2, Verdict.unchecked) + [Verdict.confirmed]
}

test "a month with FY doesn't reach a claim that has its own period, or an explanation's clause" {
  expect monthly_verdicts("In Dec FY26 revenue fell, and in Jan 2026 revenue rose.")
    == [:unchecked, :confirmed]
  expect monthly_verdicts("Revenue rose thanks to pricing in Jan FY26.") == [:confirmed]
  expect verdicts("Revenue rose 4.5% in Q3 FY26 on Q2 FY26.") == [:confirmed]
}

test "a month with no year is unchecked under a heading with FY" {
  heading = each("## FY26\n\n", "## H2 FY 2026\n\n", "## FY26\n\n### Highlights\n\n")
  (form, month, year) = each(
    ("Revenue rose 20% in @.", "January", 2026),
    ("In January 2026, revenue rose 20% on @.", "December", 2025),
    ("#### @\n\nRevenue rose 20%.", "January", 2026),
  )

  report = "{heading}{form}\n\n## Results\n\nRevenue rose 20% in January."
  expect monthly_verdicts(report.replace("@", month)) == [:unchecked, :confirmed]
  expect monthly_verdicts(report.replace("@", "{month} {year}")) == [:confirmed, :confirmed]
}

test "FY in the title, or above a quarter, leaves no doubt" {
  expect monthly_verdicts("# Report for FY26\n\nRevenue rose 20% in January.") == [:confirmed]
  expect verdicts("## FY26\n\nRevenue rose 4.5% in Q3.") == [:confirmed]
}

test "FY in a heading's explanation leaves a month below it clear" {
  expect monthly_verdicts("## Summary, despite FY25\n\nRevenue rose in December.")
    == monthly_verdicts("## Summary\n\nRevenue rose in December.")
}

test "a month with FY in a table or in --period stops the run" with scenarios {
  with_report("Revenue rose 20%.", () => {
    write_file("t.csv", "measure,Dec FY25,Dec FY26,Jan FY26\nRevenue,10,14,12\n")
    why = "is a month of a financial year, so give its calendar year instead"
    expect run_command("r.md -g g.csv -t t.csv -p 'Jan 2026'")
      == refusal("t.csv, row 1: \"Dec FY25\" {why}")
    expect run_command("r.md -g g.csv -t t.csv -p 'Jan FY26'")
      == refusal("--period \"Jan FY26\" {why}")
  })
}

test "a month under a heading with FY needs its year" with scenarios {
  report = "# Board report\n\n## FY26\n\nRevenue rose 20% in December.\n\n"
    + "Revenue rose 20% in December 2026.\n"
  with_report(report, () => {
    write_file("t.csv", "measure,Nov 2026,Dec 2026\nRevenue,10.0,12.0\n")
    expect run_command("r.md -g g.csv -t t.csv -p 'Dec 2026'") == CommandResult {
      exit_code: 3,
      stdout: """
        r.md:5: UNCHECKED
          Revenue rose 20% in December.
          - "rose 20%" is unchecked: a month with FY could be in either of two calendar years.

        2 sentences with claims: 0 unsupported, 1 unchecked, 1 confirmed.

        """,
    }
  })
}
