// The known limits that README.md gives.
import /src/findings { Verdict }
import /src/samples
import ./helpers/checking { reviews, verdicts }

test "each wording that the README gives for a known limit is checked rightly" {
  (report, verdict) = each(
    ("Revenue was lower in Q3 than in Q2.", Verdict.unsupported),
    ("Revenue growth was above £10m this quarter.", Verdict.unsupported),
    ("Online revenue rose from £20m to £25m.", Verdict.confirmed),
    ("## Summary\n\n| Retail | 51.0 |\n| Wholesale | 28.5 |\n\nSales fell.", Verdict.unsupported),
    ("# Board report\n\n## Q3 2025\n\nRevenue was £104.5m.", Verdict.unsupported),
    ("Report\n\nRetail\n- Two stores opened\n\nOnline\n\nSales were £51m.", Verdict.unsupported),
    ("Report\n\nRetail\n- Two stores opened\n## Online\n\nSales were £51m.", Verdict.unsupported),
    ("Revenue was up on Q4. In Q4, revenue was a record high.", Verdict.unsupported),
    ("Revenue was £140.5m.", Verdict.unsupported),
    ("Revenue was £104.5m. It is now ahead of budget.", Verdict.confirmed),
  )

  expect verdicts(report).last() == verdict
}

test "so are those for an alias with \"group\" in it, and for Australian dollars" {
  measures = samples.measures("measure,aliases,unit,better\nRevenue,group revenue,USD m,higher")
  table = "measure,division,Q3 2026\nRevenue,Group,5\nRevenue,Retail,2"
  report = "## Retail\n\nRevenue for the Group was $2m.\n\nRevenue was AUD 2m."
  expect reviews(report, table, measures).map(review => review.verdict())
    == [:unsupported, :unchecked]
}

// If one of these fails because a limit has been lifted, take its line out of the README.
test "each claim that the README says is left off the list is" {
  report = each(
    "Revenue was\n£140.5m.",
    "It has now beaten budget.",
    "Headcount was thirty.",
    "No reported churn.",
    "Headcount: 2040.",
    "We had the highest order intake since Q1.",
    "Orders were broadly flat.",
    "Orders were stable.",
  )

  expect verdicts(report) == []
}

test "each sentence that the README says is misread is confirmed" {
  report = each(
    "Retail:\n\nAll is well.\n\nRevenue was £104.5m.",
    "## Online\n\n<!--\n## Retail\n-->\n\nRevenue was £51.0m.",
    "With Wholesale solid, revenue fell.",
    "Revenue rose, led by Online. Its sales rose 4.5%.",
    "# Report\n\n## Revenue growth\n\nIt was above £10m.",
    "Costs fell, with the reduction above £10m.",
    "Churn fell below 7%.",
    "Costs fell due to savings by 9%.",
    "Q2 is our best quarter ever for revenue.",
    "Revenue growth of 4.5% again.",
  )

  expect verdicts(report).last() == :confirmed
}

test "so is each that rests on a misread row or cell" {
  (report, rows) = each(
    ("Retail ranked second for revenue.", "Revenue,Retail,3\nRevenue,Grand Total,5"),
    ("Across the business, revenue was £3m.", "Revenue,Business,3\nRevenue,Group,5"),
    ("Revenue was £500m.", "Revenue,Group,£500"),
  )

  expect verdicts(report, "measure,division,Q3 2026\n{rows}") == [:confirmed]
}
