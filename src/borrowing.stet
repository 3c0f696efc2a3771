// A sentence that names no measure may borrow one from the sentence before it, or from its heading.
part of reading

import ./tokens

// What a sentence starts from, if it borrows.
pub type Loan {
  carried: Carried,
  targets: List<Target> = [],
  looks_back: Bool = false,
  is_from_heading: Bool = false,
}

// The one measure that a heading names. It's in doubt in "Deferred revenue", which may be another.
pub data HeadingMeasure {
  measure: Measure,
  doubtful_heading: Text? = none,
  has_change: Bool = false,
}

pub fn HeadingMeasure.loan(self) -> Loan {
  carried = Carried {
    measure: @measure,
    is_measure_borrowed: true,
    doubtful_heading: @doubtful_heading,
    ends_on_change: @has_change,
  }

  Loan { carried, is_from_heading: true }
}

// What a sentence takes of an offer. One that borrows nothing starts from an empty loan.
fn loan_to(sentence: Str, words: [Word], take offer: Loan?) -> Loan {
  if offer?.is_open_to(sentence, words) == false { offer = none }
  offer else Loan { carried: Carried {} }
}

fn Loan.has_measure(self) -> Bool { @carried.measure is not none }

fn Loan.is_open_to(self, sentence: Str, words: [Word]) -> Bool {
  not words.any(word => word.term is :measure(_) | :ambiguous(_))
    and (@is_from_heading or opens_with_pronoun(sentence, words))
}

// It goes by the first token, since `words` leave out a filler such as "it".
fn opens_with_pronoun(sentence: Str, words: [Word]) -> Bool {
  first = words.first() else return false
  tokens.words(sentence[..first.end]).first() is some(token) and vocabulary.pronouns.has(token)
}

// "They" isn't a filler, since it only stands for the measure where it opens a sentence that
// borrows.
fn without_they(sentence: Str, words: [Word]) -> [Word] {
  is_opening =
    words.first()?.term is some(:spare(:they)) and tokens.split(sentence[..words[0].end]).size == 1
  if is_opening { words[1..] } else { words }
}

// What a sentence lends to the next, given what its last clause would hand on.
fn loan_after(claims: [Claim], carried: Carried, targets: [Target], looks_back: Bool) -> Loan? {
  measure = try carried.measure
  if not has_one_subject(claims) { return none }

  // Only the latest target, and the latest amount of one, can put a later size in doubt.
  latest = [targets.find_last_where(target => target.is_amount), targets.find_last_where(_ => true)]
  Loan {
    carried: Carried {
      ..carried,
      measure,
      is_measure_borrowed: true,
      is_baseline_borrowed: carried.stated.baseline is not none,
    },
    targets: latest.filter_map(at => Target { ..targets[try at], start: 0 }),
    looks_back,
  }
}

// Whether there are claims, all read without doubt and about one measure, division and period.
fn has_one_subject(claims: [Claim]) -> Bool {
  some(:clear(first)) = claims.first()?.meaning else return false
  claims.all(
    each => each.is_echo
      or (each.several is none
        and each.meaning is :clear(statement)
        and statement.subject == first.subject)
  )
}

// The claim has to hold with only its measure, division and period written out. So it's in doubt if
// the earlier sentence's baseline makes a difference.
fn Frame.meaning_alone(self, phrase: Phrase) -> Meaning {
  claim if succeeds and result is :clear(_) { result == @meaning(phrase) }

  meaning = @meaning(phrase)
  if not @is_baseline_borrowed() { return meaning }
  :clear(statement) = meaning else return meaning
  alone = Frame { ..self, stated: Scope { ..@stated, baseline: none, since: none } }
  is_same = (alone.meaning(phrase) == meaning) catch _ { false }
  if is_same { meaning } else { :doubtful(statement, unclear_baseline) }
}

fn Frame.is_measure_borrowed(self) -> Bool {
  @carried.is_measure_borrowed and @parsed.measures.is_empty()
}

fn Frame.is_baseline_borrowed(self) -> Bool {
  @carried.is_baseline_borrowed and @parsed.named.baseline is none
}
