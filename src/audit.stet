// Checks a whole report, a sentence at a time.
import ./checks { Checked }
import ./document { Sentence }
import ./figures { Figures }
import ./findings { Verdict }
import ./glossary { Glossary }
import ./lexicon { Lexicon }
import ./reading { Context, Setting }
import ./sections { Outline }

// A sentence that makes at least one claim.
pub data Review { sentence: Sentence, claims: List<Checked> }

pub fn audit(report: Str, measures: Glossary, tables: Figures, setting: Setting) -> List<Review> {
  known = Lexicon.new(measures, tables, setting.period)
  names = (measures.spellings + tables.divisions.values() + figures.group_words).map(
    text => document.Name { text, is_division: known.is_division(text) }
  )
  blocks = document.parse(report, names)
  var reviews = List<Review>(), outline = Outline.new(setting), context = Context {}
  for at, block in blocks {
    outline.begin_block(block, edit context)
    for index, sentence in block.sentences {
      section = outline.setting()
      words = section.dated(known.words(sentence.text))
      claims = reading.read_sentence(sentence.text, words, section, edit context)
        .flat_map(each => checks.check_claim(each, tables))
      if not claims.is_empty() { reviews.push(Review { sentence, claims }) }
      outline.end_sentence(block, index, known, edit context)
    }

    outline.end_block(blocks, at, known, last_claim_line: reviews.last()?.sentence.line)
  }

  reviews
}

pub fn Review.verdict(self) -> Verdict {
  claim (result is :confirmed) == @claims.all(each => each.finding.verdict is :confirmed)
  claim (result is :unsupported) == @claims.any(each => each.finding.verdict is :unsupported)

  findings.worst(@claims.map(each => each.finding.verdict))
}
