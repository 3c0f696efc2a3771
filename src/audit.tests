// What holds of any report. The tests of each subject are in tests/.
import ./samples
import ./sheets
import ./tests/helpers/checking { findings_of, reviews, verdicts }
import ./tests/helpers/wordings { true_sentences }

// Blanks a cell such as "t.csv H2".
fn without_cell(place: Str) -> Text {
  column = Int(place[6] - 'A')
  row = place[7..].to_int() else panic("a row")
  var rows = samples.table_text.lines().map(line => line.split(',').list())
  rows[row - 1][column] = ""
  rows.map(cells => cells.join(",")).join("\n")
}

test "blanking any cell behind a confirmed sentence leaves it unchecked" {
  for sentence in true_sentences {
    for cell in reviews("{sentence}.")[0].claims.flat_map(each => each.finding.cells) {
      place = cell.entry?.place else panic("a confirmed claim has its cells")
      expect verdicts("{sentence}.", without_cell(place)) == [:unchecked]
    }
  }
}

test "of several doubts, the one that's given is a heading's, a word's, and so on in order" {
  // Each report has the doubts of all those below it, and one more.
  (report, why) = each(
    ("## Asia\n\n### Outlook\n\nQ2 was hard. Sales rose abroad and costs fell yoy.", "\"Outlook\""),
    ("## Asia\n\nQ2 was hard. Sales rose abroad and costs fell yoy.", "account for \"abroad\""),
    ("## Asia\n\nQ2 was hard. Sales rose and costs fell yoy.", "it names no division"),
    ("Q2 was hard. Sales rose and costs fell yoy.", "it could be about Q3 2026 or Q2 2026"),
    ("Sales rose and costs fell yoy.", "it's unclear which earlier period"),
  )

  expect findings_of(report)[0].shows.contains(why)
}

const fragments: List<Text> = [
  "Revenue", "churn", "Retail", "Group", "rose", "up", "growth", "doubled", "ahead of", "budget",
  "was", "to", "of", "by", "in", "on", "from", "than", "since", "5%", "£2m", "(4%)", "-3", "two",
  "third", "straight", "quarter", "in a row", "record", "highest", "high", "ever", "division",
  "fastest-growing", "ranked", "Q1", "2025", "last year", "over", "and", "but", "driven by", ",",
  ":", ".", "\n\n", "\n# ", "\n- ", "\n\n**", "**", "now", "there", ". It", ". They", "both", "all",
  "divisions", "Online", "remains", "continued to", "fall", "broadly", "flat", "our", "again",
]

test "no jumble of known words stops the checker" (picks: List<u8>) {
  report = picks.map(pick => fragments[Int(pick) % fragments.size]).join(" ")
  for review in reviews(report) { expect not review.claims.is_empty() }
}

test "no text stops the checker" (report: Text, row: Text) {
  _ = reviews(report, "{samples.table_text}\nProfit,Retail,actual,{row}") catch sheets.Mistake(_) {
    reviews(report)
  }
}
