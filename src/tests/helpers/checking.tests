// Checks a report without running the command, by default against the sample tables for Q3 2026.
import /src/audit { Review, audit }
import /src/findings { Finding, Verdict }
import /src/glossary { Glossary }
import /src/reading { Setting }
import /src/samples

pub fn reviews(
  report: Str,
  table: Str = samples.table_text,
  measures: Glossary = samples.measures(),
  setting: Setting = samples.setting(),
) -> List<Review> {
  audit(report, measures, samples.tables(table, measures), setting)
}

pub fn verdicts(report: Str, table: Str = samples.table_text) -> List<Verdict> {
  reviews(report, table).map(review => review.verdict())
}

pub fn findings_of(report: Str, table: Str = samples.table_text) -> List<Finding> {
  reviews(report, table).flat_map(review => review.claims.map(each => each.finding))
}

pub fn shows(sentence: Str) -> Text { reviews(sentence)[0].claims[0].finding.shows }

// Each claim's words and verdict, in the report's last sentence.
pub fn last_claims(report: Str, table: Str = samples.table_text) -> Text {
  review = reviews(report, table).last() else return ""
  review.claims.map(each => "{each.words}: {each.finding.verdict}").join("; ")
}

pub fn decided(is_true: Bool) -> Verdict {
  if is_true { :confirmed } else { :unsupported }
}

// Those of the sentences whose verdict isn't the one beside them.
pub fn misjudged(cases: [(Text, Verdict)], table: Str) -> List<Text> {
  found = verdicts(cases.map(((sentence, _)) => sentence).join("\n\n"), table)
  expect found.size == cases.size
  var wrong = List<Text>()
  for at, (sentence, expected) in cases {
    if found[at] != expected { wrong.push("{sentence} is {found[at]}") }
  }

  wrong
}

// Those of the sentences that aren't listed for their unclear measure.
pub fn unnoticed(sentences: [Text]) -> List<Text> {
  why = "the measure is unclear: it names none from the glossary"
  listed = reviews(sentences.join("\n\n"))
    .filter(review => review.claims.any(each => each.finding.shows == why))
    .map(review => review.sentence.text)
  sentences.filter(sentence => not listed.has(sentence))
}

// The division whose cells each sentence is judged on, or else why it's unchecked.
pub fn divisions_judged(report: Str) -> List<Text> {
  reviews(report).map(review => {
    finding = review.claims[0].finding
    if finding.verdict is :unchecked {
      "{finding.shows.cut_text(". For reference").0}"
    } else {
      finding.cells[0].series.division
    }
  })
}

pub const asia_doubt = "it names no division, and \"Asia\" may be one that the tables lack"

pub const retail_doubt = "it could be about Group or Retail"
