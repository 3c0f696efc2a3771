// Whole sentences, checked against the sample tables for Q3 2026.
import ./samples
import ./sheets
import ./tests/helpers/checking { reviews, verdicts }
import ./tests/helpers/wordings { true_sentences }

// Blanks a cell such as "t.csv H2".
fn without_cell(place: Str) -> Text {
  column = Int(place[6] - 'A')
  row = place[7..].to_int() else panic("a row")
  var rows = samples.table_text.lines().map(line => line.split(',').list())
  rows[row - 1][column] = ""
  rows.map(cells => cells.join(",")).join("\n")
}

test "blanking any cell behind a confirmed sentence leaves it unchecked" {
  for sentence in true_sentences {
    for cell in reviews("{sentence}.")[0].claims.flat_map(each => each.finding.cells) {
      place = cell.entry?.place else panic("a confirmed claim has its cells")
      expect verdicts("{sentence}.", without_cell(place)) == [:unchecked]
    }
  }
}

const fragments: List<Text> = [
  "Revenue", "churn", "Retail", "Group", "rose", "up", "growth", "doubled", "ahead of", "budget",
  "was", "to", "of", "by", "in", "on", "from", "than", "since", "5%", "£2m", "(4%)", "-3", "two",
  "third", "straight", "quarter", "in a row", "record", "highest", "high", "ever", "division",
  "fastest-growing", "ranked", "Q1", "2025", "last year", "over", "and", "but", "driven by", ",",
  ":", ".", "\n\n", "\n# ", "\n- ", "\n\n**", "**", "now", "there", ". It", ". They", "both", "all",
  "divisions", "Online", "remains", "continued to", "fall", "broadly", "flat", "our", "again",
]

test "no jumble of known words stops the checker" (picks: List<u8>) {
  report = picks.map(pick => fragments[Int(pick) % fragments.size]).join(" ")
  for review in reviews(report) { expect not review.claims.is_empty() }
}

test "no text stops the checker" (report: Text, row: Text) {
  _ = reviews(report, "{samples.table_text}\nProfit,Retail,actual,{row}") catch sheets.Mistake(_) {
    reviews(report)
  }
}

test "each wording that the README gives for a known limit is checked rightly" {
  (report, verdict) = each(
    ("Revenue was lower in Q3 than in Q2.", Verdict.unsupported),
    ("Revenue growth was above £10m this quarter.", Verdict.unsupported),
    ("Online revenue rose from £20m to £25m.", Verdict.confirmed),
    ("## Summary\n\n| Retail | 51.0 |\n| Wholesale | 28.5 |\n\nSales fell.", Verdict.unsupported),
    ("# Board report\n\n## Q3 2025\n\nRevenue was £104.5m.", Verdict.unsupported),
    ("Report\n\nRetail\n- Two stores opened\n\nOnline\n\nSales were £51m.", Verdict.unsupported),
    ("Report\n\nRetail\n- Two stores opened\n## Online\n\nSales were £51m.", Verdict.unsupported),
    ("Revenue was up on Q4. In Q4, revenue was a record high.", Verdict.unsupported),
  )

  expect verdicts(report).last() == verdict
}

test "so are those for an alias with \"group\" in it, and for Australian dollars" {
  measures = samples.measures("measure,aliases,unit,better\nRevenue,group revenue,USD m,higher")
  table = "measure,division,Q3 2026\nRevenue,Group,5\nRevenue,Retail,2"
  report = "## Retail\n\nRevenue for the Group was $2m.\n\nRevenue was AUD 2m."
  expect reviews(report, table, measures).map(review => review.verdict())
    == [:unsupported, :unchecked]
}
