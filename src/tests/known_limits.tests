// The known limits that README.md gives.
import /src/findings { Verdict }
import /src/samples
import ./helpers/checking { reviews, verdicts }

test "each wording that the README gives for a known limit is checked rightly" {
  (report, verdict) = each(
    ("Revenue was lower in Q3 than in Q2.", Verdict.unsupported),
    ("Revenue growth was above £10m this quarter.", Verdict.unsupported),
    ("Online revenue rose from £20m to £25m.", Verdict.confirmed),
    ("## Summary\n\n| Retail | 51.0 |\n| Wholesale | 28.5 |\n\nSales fell.", Verdict.unsupported),
    ("# Board report\n\n## Q3 2025\n\nRevenue was £104.5m.", Verdict.unsupported),
    ("Report\n\nRetail\n- Two stores opened\n\nOnline\n\nSales were £51m.", Verdict.unsupported),
    ("Report\n\nRetail\n- Two stores opened\n## Online\n\nSales were £51m.", Verdict.unsupported),
    ("Revenue was up on Q4. In Q4, revenue was a record high.", Verdict.unsupported),
  )

  expect verdicts(report).last() == verdict
}

test "so are those for an alias with \"group\" in it, and for Australian dollars" {
  measures = samples.measures("measure,aliases,unit,better\nRevenue,group revenue,USD m,higher")
  table = "measure,division,Q3 2026\nRevenue,Group,5\nRevenue,Retail,2"
  report = "## Retail\n\nRevenue for the Group was $2m.\n\nRevenue was AUD 2m."
  expect reviews(report, table, measures).map(review => review.verdict())
    == [:unsupported, :unchecked]
}
