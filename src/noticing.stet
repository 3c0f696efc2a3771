// Decides whether a sentence makes a claim, even if it names no measure. Any phrase that the parser
// finds is a claim, unless a rule here takes it for everyday English.
import ./lexicon { Word }
import ./periods
import ./phrases { Change, Phrase }
import ./tokens
import ./vocabulary { Term }

pub fn makes_a_claim(sentence: Str, all_words: [Word]) -> Bool {
  words = all_words.filter(word => not word.term.is_insert())
  terms = words.map(word => word.term)
  for at in 0..terms.size {
    match terms[at..] {
      [:ranked, :ordinal(_) | :superlative(_), ..] => return true
      [:superlative(_), ..] => if says_among_what(terms[at + 1..]) { return true }
      [:link(:was), :adjective(_), ..] => {
        if is_form_of_be(sentence[words[at].start..words[at + 1].start]) { return true }
      }
      else => {}
    }
  }

  phrases.parse(sentence, words).phrases.any(phrase => not is_everyday(sentence, words, phrase))
}

// Whether it takes more than this phrase to make a claim.
fn is_everyday(sentence: Str, words: [Word], phrase: Phrase) -> Bool {
  end = words.partition_point(word => word.start < phrase.end)
  own = words[words.partition_point(word => word.start < phrase.start)..end]
  match phrase.form {
    :place(_, _) => own.any(word => word.term is :superlative(_))
    // As in "the board met last month".
    :change(Change { relation: :met, against: :baseline, .. }) => true
    :change(_) => own.any(word => word.term is :adjective(_))
    :excess_change(_) | :streak(_, _) => false
    :level(extent, _) =>
      extent.quantity.notation is :amount("", 0) and is_count_or_date(sentence, own, words.get(end))
  }
}

// Whether a length of period, a division or a span comes next, after a word such as "best".
fn says_among_what(terms: [Term]) -> Bool {
  terms is [:span(_) | :other_span | :division_noun | :link(:since), ..]
    | [:quantity(_), :span(_), ..]
    | [:link(:during), :other_span, ..]
    | [:link(:during), :quantity(_), :span(_) | :other_span, ..]
    | [:link(:during), :bound(_) | :unknown, :quantity(_), :span(_), ..]  // "in the last two years"
}

// True of "were" and "were slightly", but not of "stood" or "is a", which have the same terms.
fn is_form_of_be(text: Str) -> Bool {
  vocabulary.without_again(text).all(
    word => vocabulary.forms_of_be.has(word)
      or vocabulary.forms_of_remain.has(word)
      or vocabulary.adverbs.has(word)
      or word is "be" | "now"
  )
}

// Tells "one of our aims", "to 3 new sites" and "the end of 2027" from a figure that has no unit.
// `own` has the phrase's words, which end with the number.
fn is_count_or_date(sentence: Str, own: [Word], next: Word?) -> Bool {
  number = own[own.size - 1]
  if own[0].term is :link(:was) and sentence[number.start] is '0'..='9' | '.' | ',' { return false }

  next?.term
      is some(:unknown | :both | :link(:of) | :span(_) | :other_span | :time | :division_noun)
    or names_a_period(sentence, number)
    or (next is some(word) and names_a_period(sentence, word))
}

fn names_a_period(sentence: Str, word: Word) -> Bool {
  periods.name_at(tokens.words(sentence[word.start..word.end])) is not none
}
