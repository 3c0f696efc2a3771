// Decides whether a sentence makes a claim, even if it names no measure. Any phrase that the parser
// finds is a claim, unless a rule here takes it for everyday English.
import ./clauses
import ./figures
import ./lexicon { Word }
import ./periods
import ./phrases { Change, Parsed, Phrase }
import ./tokens
import ./vocabulary { Term }

// Words as they'd be if every figure's digits could be read. The rules here start from these, so a
// mistyped figure is noticed wherever the right one would be.
type Mended { sentence: Str, words: List<Word> }

fn Mended.new(sentence: Str, written: [Word]) -> Mended {
  Mended { sentence, words: written.map(word => Word { ..word, term: word.term.mended() }) }
}

fn Mended.terms(self) -> List<Term> { @words.map(word => word.term) }
fn Mended.parsed(self) -> Parsed { phrases.parse(@sentence, @words) }

// `borrower` has the words of the clause that is lent a measure, and is empty if none is.
pub fn is_noticed(sentence: Str, written: [Word], borrower: [Word]) -> Bool {
  has_claims(sentence, written) or claims_if_lent(sentence, borrower)
}

fn has_claims(sentence: Str, written: [Word]) -> Bool {
  mended = Mended(sentence, written)
  is_about_figures(mended.terms()) or mended.has_phrase()
}

// A label isn't read as a sentence, so its "no injuries" counts whatever else it says.
pub fn label_has_claims(label: Str, written: [Word]) -> Bool {
  has_claims(label, written) or lexicon.no_as_zero(label, written) is not none
}

// Whether a clause is a claim once it's lent a measure, as a bare "Flat" is.
fn claims_if_lent(sentence: Str, clause: [Word]) -> Bool {
  mended = Mended(sentence, clause)
  clauses.asserts(mended.terms()) and mended.parsed().named.strays.is_empty()
}

// Whether a clause in which no phrase was found claims something all the same.
pub fn has_unknown_phrase(sentence: Str, clause: [Word]) -> Bool {
  mended = Mended(sentence, clause)
  is_claim_like(mended.terms())
    or (mended.words != clause and not mended.parsed().phrases.is_empty())
}

// What to list of a sentence that has claims, if none of its clauses has one. With no measure
// before it, a phrase such as "(last year: £96m)" is cut up between clauses.
pub fn phrases_across_clauses(sentence: Str, written: [Word]) -> List<Phrase> {
  Mended(sentence, written).parsed().phrases
}

fn is_claim_like(terms: [Term]) -> Bool {
  clauses.asserts(terms)
    or terms.has(:in_a_row)
    or terms.has(:straight)
    or (terms.any(term => term is :measure(_) | :ambiguous(_))
      and terms.any(term => term is :quantity(_) | :planned(_)))
}

// Words such as "up" and "behind" are everywhere, but make a claim if something else in the
// sentence points to the figures.
fn is_about_figures(terms: [Term]) -> Bool {
  is_claim_like(terms) and terms.any(term => match term {
    :measure(_) | :ambiguous(_) | :planned(_) | :earlier(_) | :baseline(_) => true
    :verb(_)
      | :multiple(_, _)
      | :straight
      | :record(_)
      | :ever
      | :extreme(_)
      | :fastest(_)
      | :among_divisions => true
    :in_a_row => terms.any(other => other is :span(_) | :noun(_))
    :division(name) => name != figures.group
    :quantity(quantity) => quantity.notation is not :amount("", 0)
    else => false
  })
}

// Whether the words have a phrase that's a claim with nothing else to point to the figures.
fn Mended.has_phrase(self) -> Bool {
  words = @words.filter(word => not word.term.is_insert())
  terms = words.map(word => word.term)
  for at in 0..terms.size {
    match terms[at..] {
      [:ranked, :ordinal(_) | :superlative(_), ..] => return true
      [:superlative(_), ..] => if says_among_what(terms[at + 1..]) { return true }
      [:link(:was), :adjective(_), ..] => {
        if is_form_of_be(@sentence[words[at].start..words[at + 1].start]) { return true }
      }
      else => {}
    }
  }

  phrases.parse(@sentence, words).phrases.any(phrase => not is_everyday(@sentence, words, phrase))
}

// Whether it takes more than this phrase to make a claim.
fn is_everyday(sentence: Str, words: [Word], phrase: Phrase) -> Bool {
  end = words.partition_point(word => word.start < phrase.end)
  own = words[words.partition_point(word => word.start < phrase.start)..end]
  match phrase.form {
    :place(_, _) => own.any(word => word.term is :superlative(_))
    // As in "the board met last month".
    :change(Change { relation: :met, against: :baseline, .. }) => true
    :change(_) => own.any(word => word.term is :adjective(_))
    :excess_change(_) | :streak(_, _) => false
    :level(extent, _) =>
      extent.quantity.notation is :amount("", 0) and is_count_or_date(sentence, own, words.get(end))
  }
}

// Whether a length of period, a division or a span comes next, after a word such as "best".
fn says_among_what(terms: [Term]) -> Bool {
  terms is [:span(_) | :other_span | :division_noun | :link(:since), ..]
    | [:quantity(_), :span(_), ..]
    | [:link(:during), :other_span, ..]
    | [:link(:during), :quantity(_), :span(_) | :other_span, ..]
    // As in "in the last two years".
    | [:link(:during), :bound(_) | :spare(_) | :unknown, :quantity(_), :span(_), ..]
}

// True of "were" and "were slightly", but not of "stood" or "is a", which have the same terms.
fn is_form_of_be(text: Str) -> Bool {
  vocabulary.without_again(text).all(
    word => vocabulary.forms_of_be.has(word)
      or vocabulary.forms_of_remain.has(word)
      or vocabulary.adverbs.has(word)
      or word is "be" | "now"
  )
}

// Tells "one of our aims", "to 3 new sites" and "the end of 2027" from a figure that has no unit.
// `own` has the phrase's words, which end with the number.
fn is_count_or_date(sentence: Str, own: [Word], next: Word?) -> Bool {
  number = own[own.size - 1]
  if own[0].term is :link(:was) and sentence[number.start] is '0'..='9' | '.' | ',' { return false }

  next?.term is some(
    :unknown | :spare(_) | :both | :link(:of) | :span(_) | :other_span | :time | :division_noun
  )
    or names_a_period(sentence, number)
    or (next is some(word) and names_a_period(sentence, word))
}

fn names_a_period(sentence: Str, word: Word) -> Bool {
  periods.name_at(tokens.words(sentence[word.start..word.end])) is not none
}
