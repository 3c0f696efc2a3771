// Checks a whole report, a sentence at a time.
import ./document { Block, Sentence }
import ./figures { Figures }
import ./findings { Finding, Verdict }
import ./glossary { Glossary }
import ./judge
import ./lexicon { Lexicon }
import ./phrases { Scope, Several }
import ./reading { Claim, Loan, Meaning, Setting }
import ./sections { Outline }
import ./statements { Statement, Subject }
import ./tokens
import ./truth

// `division` is given if it's one of several that the words are about.
pub data Checked { words: Text, finding: Finding, division: Text? = none }

// A sentence that makes at least one claim.
pub data Review { sentence: Sentence, claims: List<Checked> }

pub fn audit(report: Str, measures: Glossary, tables: Figures, setting: Setting) -> List<Review> {
  known = Lexicon.new(measures, tables, setting.period)
  blocks = document.parse(report, measures.spellings + tables.divisions.values())
  var reviews = List<Review>(), outline = Outline.new(setting), topic = Scope {}
  var is_led_in = false
  for at, block in blocks {
    match block.kind {
      :heading(_) if block.is_plain_heading() => outline.close_plain()
      :heading(level) => outline.close(level)
      :list_item => outline.close(sections.item_level(block.indent))
      :paragraph => if not is_led_in { outline.close(sections.lead_in_level) }
    }

    if block.kind is :heading(_) or (block.kind is :paragraph and not is_led_in) {
      topic = Scope {}
    }

    reviews.append(review_block(block, known, tables, edit outline, edit topic))
    if block.lone_line is some(line) and reviews.last()?.sentence.line != line {
      outline.doubt_plain_division()
      outline.forget_measure()
    }

    if block.kind is :heading(level) {
      heading = block.text()
      if document.is_title(blocks, at) {
        outline.enter_title(level, heading, known.words(heading))
      } else {
        outline.enter(level, heading, known.words(heading))
      }

      topic = Scope {}
    } else if block.lead_in() is some(lead_in) {
      outline.close(sections.lead_in_level)
      outline.enter(sections.lead_in_level, lead_in, known.words(lead_in))
    } else if document.label(blocks, at) is some(label) {
      outline.enter(sections.item_level(block.indent), label, known.words(label))
    }

    is_led_in = block.lead_in() is not none or (is_led_in and block.is_plain_heading())
  }

  reviews
}

// Reviews each sentence of a block, under any bold label that it opens with.
fn review_block(
  block: Block,
  known: Lexicon,
  tables: Figures,
  edit outline: Outline,
  edit topic: Scope,
) -> List<Review> {
  var reviews = List<Review>(), is_labeled = false, is_opening = true, offer: Loan? = none
  for index, sentence in block.sentences {
    setting = outline.setting()
    if is_opening { offer = setting.measure?.loan() }
    if block.kind is :heading(_) { offer = none }
    words = setting.dated(known.words(sentence.text))
    claims = reading.read_sentence(sentence.text, words, setting, edit topic, edit offer)
      .flat_map(each => check_claim(each, tables))
    if not claims.is_empty() { reviews.push(Review { sentence, claims }) }
    is_opening = false

    // A later label counts after a first, which would otherwise cover that one's sentences.
    if (index == 0 or is_labeled)
        and document.bold_label(block.sentences[index..]) is some(label)
        and not reading.has_claims(label, known.words(label)) {
      outline.enter(sections.item_level(block.indent), label, known.words(label))
      is_labeled = true
      is_opening = tokens.key(sentence.text) == tokens.key(label)
    }
  }

  if is_labeled and block.kind is not :list_item {
    outline.close(sections.item_level(block.indent))
  }

  reviews
}

fn check_claim(made: Claim, tables: Figures) -> List<Checked> {
  words = made.words
  if made.several is some(several) and made.meaning is not :unclear(_) {
    divisions = divisions_among(several, tables)
    if divisions.is_empty() or (several is :all(some(count)) and count != divisions.size) {
      found = if divisions.is_empty() {
        "no divisions"
      } else {
        divisions.size.with_noun("division", "divisions")
      }

      return [Checked { words, finding: Finding.unchecked("the tables have {found}") }]
    }

    return divisions.map(division => Checked {
      words,
      finding: check(meaning_for(division, made.meaning), tables),
      division,
    })
  }

  [Checked { words, finding: check(made.meaning, tables) }]
}

// In the order that the tables first have them.
fn divisions_among(several: Several, tables: Figures) -> List<Text> {
  known = tables.divisions.values()
  if several is :named(names) { known.filter(name => names.has(name)) } else { known }
}

fn meaning_for(division: Text, meaning: Meaning) -> Meaning {
  match meaning {
    :clear(statement) => :clear(statement_for(division, statement))
    :sufficient(statement, why) => :sufficient(statement_for(division, statement), why)
    :doubtful(statement, why) => :doubtful(statement_for(division, statement), why)
    :unclear(_) => meaning
  }
}

fn statement_for(division: Text, statement: Statement) -> Statement {
  Statement { ..statement, subject: Subject { ..statement.subject, division } }
}

fn check(meaning: Meaning, tables: Figures) -> Finding {
  // A claim that's unclear or in doubt is unchecked, whatever the figures are.
  claim meaning is :clear(_) | :sufficient(_, _) or result.verdict is :unchecked

  // A clear one gets the verdict that it deserves, and keeps the judge's words and cells.
  claim if meaning is :clear(statement) {
    result.verdict == truth.of_statement(statement, tables)
      and result == judge.judge(statement, tables)
  }

  // "Again" is confirmed if the period before bears it out, and is otherwise unchecked.
  claim if meaning is :sufficient(statement, _) {
    result.verdict is not :unsupported
      and (result.verdict is :confirmed) == (truth.of_statement(statement, tables) is :confirmed)
  }

  match meaning {
    :clear(statement) => judge.judge(statement, tables)
    :sufficient(statement, why) | :doubtful(statement, why) => {
      likeliest = judge.judge(statement, tables)
      if meaning is :sufficient(_, _) and likeliest.verdict is not :unsupported { return likeliest }
      Finding.unchecked("{why}. For reference: {likeliest.shows}", likeliest.cells)
    }
    :unclear(why) => Finding.unchecked(why)
  }
}

pub fn Review.verdict(self) -> Verdict {
  claim (result is :confirmed) == @claims.all(each => each.finding.verdict is :confirmed)
  claim (result is :unsupported) == @claims.any(each => each.finding.verdict is :unsupported)

  findings.worst(@claims.map(each => each.finding.verdict))
}
