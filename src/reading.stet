// Works out which measure, division and period each phrase of a sentence is about. Where a reader
// could take it two ways, the claim is in doubt, and so can't be confirmed.
part borrowing, doubts, frames, meanings, targets

import ./clauses { Clause }
import ./figures { Basis }
import ./glossary { Measure }
import ./lexicon { Word }
import ./noticing
import ./periods { Period }
import ./phrases { Counterpart, Field, Parsed, Phrase, Scope, Several }
import ./statements {
  Assertion, Comparison, Direction, Meaning, Place, Reach, Reference, Statement, Streak, Subject,
  Window,
}
import ./vocabulary { Baseline, Term }

// What applies to a sentence that doesn't say.
pub data Setting {
  division: Text,
  period: Period,
  baseline: Baseline,
  since: Baseline? = none,
  rival_division: Text? = none,     // A heading's, whose section may not have ended.
  unclear_heading: Text? = none,    // Puts every claim in doubt.
  unknown_heading: Text? = none,    // May name a division that the tables lack.
  target_heading: Text? = none,     // Compares with a target, as any change below it may.
  is_financial_year: Bool = false,  // A heading has FY.
  measure: HeadingMeasure? = none,  // Only the nearest heading gives one.
}

// Under "FY26", "December" is no clearer than "December FY26".
pub fn Setting.dated(self, take words: List<Word>) -> List<Word> {
  if not @is_financial_year { return words }
  for edit word in words {
    if word.term is :period(name) and name.length is :month and name.year is none {
      word.term = :period(periods.Name { ..name, is_financial_month: true })
    }
  }

  words
}

// With `several`, each of those divisions takes the place of the meaning's own.
pub data Claim { words: Text, meaning: Meaning, several: Several? = none, is_echo: Bool = false }

const no_measure = "the measure is unclear: it names none from the glossary"
const no_calendar_year = "a month with FY could be in either of two calendar years"
const unclear_baseline = "it's unclear which earlier period it compares with"

// What the sentences so far hand on to the next.
pub data Context {
  // What the paragraph has been about. After "Retail did well", "sales rose" may be Retail's sales
  // or the group's.
  topic: Scope = Scope {},
  offer: Loan? = none,  // What the next sentence may borrow.
}

// A clause, and what the parser found in it.
data Part { clause: Clause, parsed: Parsed }

// A claim that has yet to be set against its sentence's targets.
data Draft { made: Claim, open_change: OpenChange? = none }

pub fn read_sentence(
  sentence: Str,
  words: [Word],
  setting: Setting,
  edit context: Context,
) -> List<Claim> {
  // "No injuries" is "zero injuries", but only if the sentence has no other claim.
  if lexicon.no_as_zero(sentence, words) is some(with_zero) {
    var trial = copy context
    if read_words(sentence, words, setting, edit trial).is_empty() {
      return read_words(sentence, with_zero, setting, edit context)
    }
  }

  read_words(sentence, words, setting, edit context)
}

fn read_words(
  sentence: Str,
  words: [Word],
  setting: Setting,
  edit context: Context,
) -> List<Claim> {
  loan = loan_to(sentence, words, context.offer.take())
  parts = parts_of(sentence, if loan.has_measure() { without_they(sentence, words) } else { words })
  borrower = if loan.has_measure() and parts.first() is some(first) {
    first.clause.words[..]
  } else {
    []
  }

  if not noticing.is_noticed(sentence, words, borrower) {
    context.topic = topic_after(context.topic, parts, setting.period, has_claims: false)
    return []
  }

  (claims, offer) = read_clauses(Framer(sentence, words, parts, setting, loan, context.topic), loan)
  context.topic = topic_after(context.topic, parts, setting.period, has_claims: true)
  context.offer = offer
  if not claims.is_empty() { return claims }
  noticing.phrases_across_clauses(sentence, words).map(phrase => Claim {
    words: sentence[phrase.start..phrase.end],
    meaning: :unclear(no_measure),
  })
}

fn parts_of(sentence: Str, words: [Word]) -> List<Part> {
  var parts = List<Part>()
  for clause in take clauses.split(sentence, words) {
    parsed = phrases.parse(sentence, clause.words)
    parts.push(Part { clause, parsed })
  }

  parts
}

// Returns the sentence's claims, and what it lends to the next.
fn read_clauses(framer: Framer, loan: Loan) -> (List<Claim>, Loan?) {
  var drafts = List<Draft>(), mentioned = copy loan.targets, carried = copy loan.carried
  for at in 0..framer.parts.size {
    frame = framer.frame(at, carried)
    drafts.append(frame.drafts())
    mentioned.append(frame.targets())
    carried = frame.handed_on()
  }

  targets = possible_bases(mentioned, framer.parts)
  claims = after_targets(drafts, targets)
  offer = loan_after(claims, carried, targets, framer.looks_back)
  (claims, offer)
}

// Each phrase's claim is followed by those of the words, such as "again", that qualify it.
fn Frame.drafts(self) -> List<Draft> {
  words = @clause.words
  if @parsed.phrases.is_empty() and noticing.has_unknown_phrase(@sentence, words) {
    meaning = Meaning.unclear("this isn't a phrase that the checker knows")
    text = @sentence[words[0].start..words[words.size - 1].end]
    return [Draft { made: Claim { words: text, meaning } }]
  }

  earlier_figure = @parsed.phrases.last_where(is_earlier_figure)
  var drafts = List<Draft>()
  for phrase in @parsed.phrases {
    meaning = @meaning_alone(phrase) catch e { Meaning.unclear(e.why) }
    open_change = OpenChange.of(phrase, earlier_figure)
    echoes = phrase.echoes.map(word => Draft { made: @echo(word, phrase, meaning), open_change })
    made = Claim { words: @sentence[phrase.start..phrase.end], meaning, several: @stated.several }
    drafts.push(Draft { made, open_change })
    drafts.append(echoes)
  }

  drafts
}

fn Frame.echo(self, word: Word, phrase: Phrase, meaning: Meaning) -> Claim {
  can_move_back = phrase.can_move_back(@has_fixed_baseline())
  Claim {
    words: @sentence[word.start..word.end],
    meaning: phrases.echo_of(meaning, word.term, can_move_back, phrase.echoes_size),
    several: @stated.several,
    is_echo: true,
  }
}

// An aside doesn't turn its paragraph, and a word such as "year" only does in a claim.
fn topic_after(earlier: Scope, parts: [Part], now: Period, has_claims: Bool) -> Scope {
  var topic = copy earlier
  for part in parts {
    if part.clause.is_aside { continue }
    named = part.parsed.named
    span = if has_claims { named.span } else { none }
    period = named.period else recalled_period(named.strays, now)
    topic = Scope { division: named.last_named(), period, span }.over(topic)
  }

  topic
}

// The period in "last year was hard", where nothing is compared with it.
fn recalled_period(strays: [Word], now: Period) -> periods.Name? {
  for word in strays {
    if word.term is :earlier(baseline) and lag(baseline, now) is some(count) {
      return now.back(count).name()
    }
  }

  none
}
