// Checks a whole report, a sentence at a time.
import ./document { Sentence }
import ./figures { Figures }
import ./findings { Finding, Verdict }
import ./glossary { Glossary }
import ./judge
import ./lexicon { Lexicon }
import ./reading { Meaning, Setting }

pub data Checked { words: Text, finding: Finding }

// A sentence that makes at least one claim.
pub data Review { sentence: Sentence, claims: List<Checked> }

pub fn audit(report: Str, measures: Glossary, tables: Figures, setting: Setting) -> List<Review> {
  known = Lexicon.new(measures, tables, setting.period)
  var reviews = List<Review>()
  for block in document.parse(report) {
    for sentence in block.sentences {
      claims = reading.read_sentence(sentence.text, known.words(sentence.text), setting)
        .map(each => Checked { words: each.words, finding: check(each.meaning, tables) })
      if not claims.is_empty() { reviews.push(Review { sentence, claims }) }
    }
  }

  reviews
}

fn check(meaning: Meaning, tables: Figures) -> Finding {
  // A claim that's unclear or in doubt is unchecked, whatever the figures are.
  claim meaning is :clear(_) or result.verdict is :unchecked

  match meaning {
    :clear(statement) => judge.judge(statement, tables)
    :doubtful(statement, why) => {
      likeliest = judge.judge(statement, tables)
      Finding.unchecked("{why}. For reference: {likeliest.shows}", likeliest.cells)
    }
    :unclear(why) => Finding.unchecked(why)
  }
}

pub fn Review.verdict(self) -> Verdict {
  claim (result is :confirmed) == @claims.all(each => each.finding.verdict is :confirmed)
  claim (result is :unsupported) == @claims.any(each => each.finding.verdict is :unsupported)

  findings.worst(@claims.map(each => each.finding.verdict))
}
