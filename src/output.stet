// Writes up the reviews for the chief of staff, the unsupported sentences first.
import printf
import unicode
import ./audit { Checked, Review }
import ./figures { Cell }
import ./findings { Verdict }

pub fn render(file: Str, reviews: [Review], shows_all: Bool) -> Text {
  var text = ""
  for review in listed(reviews, shows_all) {
    text += line("{file}:{review.sentence.line}: {review.verdict().name.upper_ascii()}")
    text += line("  {review.sentence.text}")
    for each in review.claims { text += claim_text(each, shows_all) }
    text += "\n"
  }

  text + summary(reviews)
}

fn listed(reviews: [Review], shows_all: Bool) -> List<Review> {
  // Only a confirmed sentence is ever left out.
  claim every review in reviews { review.verdict() is :confirmed or result.has(review) }

  var found = with_verdict(reviews, :unsupported) + with_verdict(reviews, :unchecked)
  if shows_all { found += with_verdict(reviews, :confirmed) }
  found
}

fn with_verdict(reviews: [Review], verdict: Verdict) -> List<Review> {
  reviews.filter(review => review.verdict() == verdict)
}

// The inputs may hold escape codes, which mustn't reach the terminal.
fn line(text: Str) -> Text { printf.replace_control_chars(text) + "\n" }

fn claim_text(checked: Checked, shows_all: Bool) -> Text {
  finding = checked.finding
  if finding.verdict is :confirmed and not shows_all {
    return line("  - \"{checked.words}\" is confirmed.")
  }

  var text = line("  - \"{checked.words}\" is {finding.verdict.name}: {finding.shows}.")
  for row in unicode.format_table(cell_rows(finding.cells), [:left, :left, :left, :right]).lines() {
    text += "      {row}\n"
  }

  text
}

const max_missing_rows = 6

// A long history may be missing altogether, and the latest few gaps make the point.
fn cell_rows(cells: [Cell]) -> List<List<Text>> {
  var rows = List<List<Text>>()
  var to_skip = cells.count(cell => cell.entry is none) - max_missing_rows
  if to_skip > 0 { rows.push(["…"]) }
  for cell in cells {
    if cell.entry is none and to_skip > 0 { to_skip -= 1 } else { rows.push(cell_row(cell)) }
  }

  rows
}

fn cell_row(cell: Cell) -> List<Text> {
  series = cell.series
  when = if series.basis is :actual { "{cell.period}" } else { "{cell.period} {series.basis.name}" }
  entry = cell.entry else return [series.measure, series.division, when, "missing"]
  [series.measure, series.division, when, entry.unit.show(entry.number), entry.place]
}

fn summary(reviews: [Review]) -> Text {
  if reviews.is_empty() { return "No claims were found, so nothing was checked.\n" }
  counts = [Verdict.unsupported, :unchecked, :confirmed].map(
    verdict => "{reviews.count(review => review.verdict() == verdict).with_commas()} {verdict.name}"
  )
  "{reviews.size.with_noun("sentence", "sentences")} with claims: {counts.join(", ")}.\n"
}
