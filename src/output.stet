// Writes up the reviews for the chief of staff, the unsupported sentences first.
import printf
import unicode
import ./audit { Review }
import ./checks { Checked }
import ./figures { Cell }
import ./findings { Verdict }
import ./reviewed { is_excused }

pub fn render(file: Str, reviews: [Review], shows_all: Bool, by_hand: Set<Text>?) -> Text {
  // Every sentence that isn't confirmed is written up, in one piece, and in full unless it's
  // excused.
  claim every review in reviews {
    review.verdict() is :confirmed or result.contains(entry_text(file, review, shows_all, by_hand))
  }

  // The count of each verdict is the same whatever has been reviewed.
  claim result.contains(summary(reviews))

  var text = ""
  for review in listed(reviews, shows_all, by_hand) {
    append(edit text, entry_text(file, review, shows_all, by_hand))
  }

  append(edit text, summary(reviews))
  if by_hand is not none {
    count = reviews.count(review => is_excused(review, by_hand))
    append(edit text, "{count.with_commas()} reviewed by hand.\n")
  }

  text
}

fn heading(file: Str, review: Review, note: Str = "") -> Text {
  line("{file}:{review.sentence.line}: {review.verdict().name.upper_ascii()}{note}")
}

fn entry_text(file: Str, review: Review, shows_all: Bool, by_hand: Set<Text>?) -> Text {
  spec is_full = result == review_text(file, review, shows_all)
  spec printed = printf.replace_control_chars(review.sentence.text)

  // Reviewing never hides an unsupported sentence's cells, nor those of one that has been edited.
  claim if review.verdict() is not :unchecked { is_full }
  claim if not (by_hand is some(sentences) and sentences.has(printed)) { is_full }

  // A sentence that's shortened is still there, and is still called unchecked.
  claim if review.verdict() is :unchecked
      and by_hand is some(sentences)
      and sentences.has(printed) {
    result
      == line("{file}:{review.sentence.line}: UNCHECKED (reviewed)")
        + line("  {review.sentence.text}")
        + "\n"
  }

  if is_excused(review, by_hand) {
    short_text(file, review)
  } else {
    review_text(file, review, shows_all)
  }
}

fn short_text(file: Str, review: Review) -> Text {
  heading(file, review, " (reviewed)") + line("  {review.sentence.text}") + "\n"
}

fn review_text(file: Str, review: Review, shows_all: Bool) -> Text {
  claim result.starts_with(heading(file, review) + line("  {review.sentence.text}"))
  claim every each in review.claims { result.contains(claim_text(each, shows_all)) }

  var text = heading(file, review) + line("  {review.sentence.text}")
  for each in review.claims { append(edit text, claim_text(each, shows_all)) }
  append(edit text, "\n")
  text
}

// `+=`, with what the proofs need to know of it.
fn append(edit text: Text, more: Str) {
  claim text == old text + more and text.contains(more)
  claim every part: Text {
    if (old text).contains(part) { text.contains(part) }
  }

  text += more
}

fn listed(reviews: [Review], shows_all: Bool, by_hand: Set<Text>?) -> List<Review> {
  // Only a confirmed sentence is ever left out.
  claim every review in reviews { review.verdict() is :confirmed or result.has(review) }

  var found = with_verdict(reviews, :unsupported)
    + reviews.filter(review => review.verdict() is :unchecked and not is_excused(review, by_hand))
    + reviews.filter(review => is_excused(review, by_hand))
  if shows_all { found += with_verdict(reviews, :confirmed) }
  found
}

fn with_verdict(reviews: [Review], verdict: Verdict) -> List<Review> {
  reviews.filter(review => review.verdict() == verdict)
}

// The inputs may hold escape codes, which mustn't reach the terminal.
fn line(text: Str) -> Text {
  claim result == "{text}\n" or any c in text.chars { c.is_unsafe_to_print() }

  printf.replace_control_chars(text) + "\n"
}

fn claim_text(checked: Checked, shows_all: Bool) -> Text {
  // A claim that isn't confirmed comes with what its cells show, and then with the cells.
  claim if checked.finding.verdict is not :confirmed {
    result
      == line("  - \"{checked.words}\" is {checked.finding.verdict.name}: {checked.finding.shows}.")
        + cells_text(checked.finding.cells)
  }

  finding = checked.finding
  if finding.verdict is :confirmed and not shows_all {
    which = if checked.division is some(name) { " for {name}" } else { "" }
    return line("  - \"{checked.words}\" is confirmed{which}.")
  }

  line("  - \"{checked.words}\" is {finding.verdict.name}: {finding.shows}.")
    + cells_text(finding.cells)
}

fn cells_text(cells: [Cell]) -> Text {
  claim every row in aligned(cell_rows(cells)) { result.contains(indented(row)) }

  var text = ""
  for row in aligned(cell_rows(cells)) { append(edit text, indented(row)) }
  text
}

fn aligned(rows: [List<Text>]) -> List<Text> {
  unicode.format_table(rows, [:left, :left, :left, :right]).lines().map(row => copy row)
}

fn indented(row: Str) -> Text { "      {row}\n" }

const max_missing_rows = 6

// A long history may be missing altogether, and the latest few gaps make the point.
fn cell_rows(cells: [Cell]) -> List<List<Text>> {
  // Only a missing cell is ever left out.
  claim every cell in cells { cell.entry is none or result.has(cell_row(cell)) }

  var rows = List<List<Text>>()
  var to_skip = cells.count(cell => cell.entry is none) - max_missing_rows
  if to_skip > 0 { rows.push(["…"]) }
  for cell in cells {
    if cell.entry is none and to_skip > 0 { to_skip -= 1 } else { rows.push(cell_row(cell)) }
  }

  rows
}

fn cell_row(cell: Cell) -> List<Text> {
  claim if cell.entry is some(entry) {
    result is [measure, division, when, figure, place]
      and when.starts_with("{cell.period}")
      and (cell.series.basis is :actual or when.ends_with(cell.series.basis.name))
      and (measure, division) == (cell.series.measure, cell.series.division)
      and (figure, place) == (entry.unit.show(entry.number), entry.place)
  }

  series = cell.series
  when = if series.basis is :actual { "{cell.period}" } else { "{cell.period} {series.basis.name}" }
  entry = cell.entry else return [series.measure, series.division, when, "missing"]
  [series.measure, series.division, when, entry.unit.show(entry.number), entry.place]
}

fn summary(reviews: [Review]) -> Text {
  if reviews.is_empty() { return "No claims were found, so nothing was checked.\n" }
  counts = [Verdict.unsupported, :unchecked, :confirmed].map(
    verdict => "{reviews.count(review => review.verdict() == verdict).with_commas()} {verdict.name}"
  )
  "{reviews.size.with_noun("sentence", "sentences")} with claims: {counts.join(", ")}.\n"
}
