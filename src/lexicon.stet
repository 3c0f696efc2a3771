// Turns a sentence into terms, by the vocabulary, the glossary and the tables' divisions.
import ./figures { Figures }
import ./glossary { Glossary }
import ./periods { Length, Period }
import ./statements { Count }
import ./tokens
import ./units
import ./vocabulary { Term }

// `start` and `end` are byte offsets in the sentence.
pub data Word {
  term: Term,
  start: Size,
  end: Size,
  has_present_verb: Bool = false,  // It's one such as "is", or follows a filler such as "has".
}

// `prefixes` has each key's first token, its first two, and so on.
pub type Lexicon { terms: Map<Text, Term>, prefixes: Set<Text>, unit_labels: List<Text> }

pub fn Lexicon.new(measures: Glossary, tables: Figures, reported: Period) -> Lexicon {
  var terms = Map<Text, Term>(), unit_labels = List<Text>()
  terms[","] = :pause
  for (spellings, term) in vocabulary.entries {
    for spelling in spellings.split(',') { terms[tokens.key(spelling)] = term }
  }

  for spelling in vocabulary.names_of_now(reported.length) {
    terms[tokens.key(spelling)] = :period(reported.name())
  }

  // The business's own names take the place of any vocabulary that's spelled the same.
  for key, name in tables.divisions { terms[key] = :division(name) }
  for key, found in measures.by_name {
    var meanings = found.map(measure => measure.name)
    if tables.divisions.get(key) is some(name) { meanings.push("the {name} division") }
    terms[key] = if meanings.size == 1 { :measure(found[0]) } else { :ambiguous(meanings) }
    if found[0].unit is :amount(label, _) { unit_labels.push_unique(label) }
  }

  var prefixes = Set<Text>()
  for key, _ in terms {
    for at, byte in key.bytes {
      if byte == ' ' { prefixes.add(key[..at]) }
    }
  }

  Lexicon { terms, prefixes, unit_labels }
}

// Whether a name stands for a division or the group, and for no measure as well.
pub fn Lexicon.is_division(self, name: Str) -> Bool {
  @terms.get(tokens.key(name)) is some(:division(_))
}

pub fn Lexicon.words(self, sentence: Str) -> List<Word> {
  found = @tokens_of(sentence)
  verbs = present_verbs_in(sentence, found)
  var words = @read_with_inserts(sentence, found), verbs_passed = 0
  for edit word in words {
    while verbs.get(verbs_passed) is some(verb) and verb.start < word.end {
      word.has_present_verb = true
      verbs_passed += 1
    }
  }

  words
}

fn present_verbs_in(sentence: Str, found: [tokens.Token]) -> List<tokens.Token> {
  var verbs = List<tokens.Token>(), previous_end: Size = 0
  for token in found {
    if is_present_verb(token.text, sentence[previous_end..token.end]) { verbs.push(token) }
    previous_end = token.end
  }

  verbs
}

// `written` runs from the end of the token before. A letter outside ASCII divides a word here, so
// "réis" counts as "is", which can only add doubt.
fn is_present_verb(token: Text, written: Str) -> Bool {
  if written.is_ascii() { return vocabulary.present_verbs.has(token) }
  written.bytes
    .split_where(byte => not byte.is_letter())
    .any(letters => vocabulary.present_verbs.any(verb => letters.equals_no_case_ascii(verb)))
}

// A sentence with inserts is read a second time without them, since they may split a phrase.
fn Lexicon.read_with_inserts(self, sentence: Str, take found: List<tokens.Token>) -> List<Word> {
  var inserts = List<Word>()
  words = @read(sentence, found)
  for at in 0..words.size {
    if take_insert(words, at, edit found) is some(word) { inserts.push(word) }
  }

  if inserts.is_empty() { return words }
  found.retain(token => not token.text.is_empty())
  (inserts + @read(sentence, found)).sorted_by(word => word.start)
}

// A comma that's squeezed between a number and its unit, as in "4.5,%", is a part of the number.
fn Lexicon.tokens_of(self, sentence: Str) -> List<tokens.Token> {
  var found = List<tokens.Token>()
  for token in take tokens.split(sentence) {
    if found[..] is [.., number, comma]
        and sentence[number.end..token.start] == ","
        and tokens.is_number(number.text)
        and @quantity_at([number.text, token.text]) is some((_, 2)) {
      joined = tokens.Token { text: "{number.text},", start: number.start, end: comma.end }
      found.truncate(found.size - 2)
      found.push(joined)
    }

    found.push(token)
  }

  found
}

// The words with "zero" for each "no" that's directly before a measure, or none if there is none.
pub fn no_as_zero(sentence: Str, written: [Word]) -> List<Word>? {
  var places = List<Size>()
  for at in 1..written.size {
    if written[at - 1].term is :spare(:no)
        and written[at].term is :measure(_) | :ambiguous(_)
        and tokens.split(sentence[written[at - 1].start..written[at].start]).size == 1 {
      places.push(at - 1)
    }
  }

  if places.is_empty() { return none }
  var words = copy written
  for at in places { words[at].term = :quantity(units.zero()) }
  words
}

// True of a date such as 15.10.2026, and of a section's number such as 3.2.1.
fn is_date_or_section(written: Str, opens_heading: Bool) -> Bool {
  parts = written.split('.').list()
  parts.all(part => part.parse_digits(10) is not none) and match parts.map(part => part.size) {
    [1 | 2, 1 | 2, 4] => true
    else => opens_heading and parts.size > 2 and parts.all(part => part.size <= 2)
  }
}

// If an insert starts at the word at `at`, returns it and blanks its tokens. So that the rest still
// has a verb, "remains" becomes "is", and "continued to fall" becomes "fell".
fn take_insert(words: [Word], at: Size, edit found: List<tokens.Token>) -> Word? {
  word = words[at]
  first = found.partition_point(token => token.start < word.start)
  insert = match word.term {
    :again => copy word
    :period(name)
      if found[first].text == "now"
        and words[..at].last()?.term is some(:link(:was) | :again) => Word {
          ..word,
          term: :now(name),
        }
    :spare(:remain) if is_remain(words, at, found, first) => {
      found[first].text = "is"
      return Word { ..word, term: :still }
    }
    :spare(:continued) if found.get(first + 1)?.text == "to" => {
      verb = try past_adverbs(found, first + 2)
      if found[verb].text is "be" | "remain" and is_described(found, verb) { return none }
      found[verb].text = try vocabulary.finite_form(found[verb].text)
      Word { term: :still, start: word.start, end: found[first + 1].end }
    }
    else => return none
  }

  end = found.partition_point(token => token.start < insert.end)
  for edit token in found[first..end] { token.text = "" }
  insert
}

fn past_adverbs(found: [tokens.Token], start: Size) -> Size? {
  start + try found[start..].find_where(token => not vocabulary.adverbs.has(token.text))
}

// Whether a word such as "strong", which has no test, follows the verb.
fn is_described(found: [tokens.Token], verb: Size) -> Bool {
  past_adverbs(found, verb + 1) is some(next) and vocabulary.descriptions.has(found[next].text)
}

// Whether a form of "remain" can qualify a claim, as it can't in "the remaining
// sales" or "remained strong". It's at `at` among the words, and at `first` among the tokens.
fn is_remain(words: [Word], at: Size, found: [tokens.Token], first: Size) -> Bool {
  if (first > 0 and vocabulary.noun_openers.has(found[first - 1].text))
      or is_described(found, first) {
    return false
  }

  found[first].text != "remaining" or match words.get(at + 1)?.term else :pause {
    :compared(_) | :adjective(_) | :verb(:equal) | :link(:at | :on) | :quantity(_) | :bound(_) =>
      true
    :superlative(_) | :fastest(_) | :ordinal(_) | :ranked | :spare(_) | :unknown => true
    else => false
  }
}

// Takes the longest term at each point, and leaves out fillers.
fn Lexicon.read(self, sentence: Str, found: [tokens.Token]) -> List<Word> {
  var texts = found.map(token => token.text)
  for at, token in found {
    if tokens.may_be_minus(sentence, token) and @quantity_at(texts[at + 1..]) is not none {
      texts[at] = "-"
    }
  }

  var words = List<Word>(), at = 0
  while at < found.size {
    if @is_present_shortfall(texts, at, words) { texts[at] = "fell" }
    rest = texts[at..]
    start = found[at].start
    expects_number = words.last()?.term is some(:link(:was | :at | :of | :to | :by) | :bound(_))
      or (words.last()?.term is some(:verb(_) | :adjective(_)) and @compares_with_target(rest[1..]))
    is_month_may = rest[0] != "may" or sentence[start] == 'M'

    // A tie goes to the first, so a bare 2026 is a year unless a number is expected.
    readings = [
      @name_at(rest),
      if words.last()?.term is some(:quantity(_)) { @restated_at(rest) } else { none },
      if expects_number { @quantity_at(rest) } else { none },
      if is_month_may { @one_period_at(texts, at, words) } else { none },
      ordinal_at(rest).map(((n, size)) => (Term.ordinal(n), size)),
      @quantity_at(rest),
    ]

    (reading, size) =
      readings.filter_map(each => each).min_by(((_, length)) => -length) else (Term.unknown, 1)
    end = found[at + size - 1].end
    is_reference = reading is :unreadable(_)
      and is_date_or_section(sentence[start..end], at == 0 and not sentence.ends_with("."))
    term = if is_reference { Term.unknown } else { reading }
    if term is :quantity(_) | :unreadable(_)
        and @name_at(rest[size..]) is some((:planned(basis), 1))
        and is_target_amount(sentence[start..end], texts[..at], words) {
      // "4.5% target" is read as "target of 4.5%", and each of those words stands for the whole.
      for part in [Term.planned(basis), :link(:of), term] {
        words.push(Word { term: part, start, end: found[at + size].end })
      }

      at += 1
    } else if term is not :filler {
      words.push(Word { term, start, end })
    }

    at += size
  }

  words
}

// Whether a number before a target is its amount, as it isn't in "the 2026 budget" or "our
// five-point plan". `before` and `earlier` have the tokens and the words that come before it.
fn is_target_amount(number: Str, before: [Text], earlier: [Word]) -> Bool {
  if periods.parse(number) is not none { return false }
  earlier.last()?.term is some(:compared(_) | :shortfall | :bound(:more_than) | :link(:against))
    or (before.last() is some(word) and vocabulary.noun_openers.has(word) and not number.has('-'))
}

fn Lexicon.name_at(self, texts: [Text]) -> (Term, Int)? {
  var key = "", longest: (Term, Int)? = none
  for at, text in texts {
    // "Fell well short of" is the same term as "fell short of".
    if vocabulary.forms_of_fall.has(key) and vocabulary.adverbs.has(text) { continue }
    if at > 0 { key += " " }
    key += text
    if @terms.get(key) is some(term) { longest = (term, at + 1) }
    if not @prefixes.has(key) { break }
  }

  longest
}

// Whether the token at `at` is the verb in "falls short of" or "fall £2m behind", and not the noun
// in "a fall" or "a record fall". `earlier` has the words before it.
fn Lexicon.is_present_shortfall(self, texts: [Text], at: Int, earlier: [Word]) -> Bool {
  if not vocabulary.present_forms_of_fall.has(texts[at])
      or (at > 0 and vocabulary.noun_openers.has(texts[at - 1]))
      or earlier.last()?.term is some(:record(_) | :superlative(_)) {
    return false
  }

  var next = at + 1
  loop {
    rest = texts[next..]
    (term, size) = @restated_at(rest) else @quantity_at(rest) else @name_at(rest) else return false
    if term is not :filler | :link(:by) | :bound(_) | :quantity(_) | :restated(_) {
      return vocabulary.shortfall_words.has(rest[..size].join(" "))
    }

    next += size
  }
}

// Whether words such as "above the budget" come first, which make the 2000 in "rose 2000" a size.
fn Lexicon.compares_with_target(self, texts: [Text]) -> Bool {
  var at = 0, is_compared = false
  while (@name_at(texts[at..]) else @quantity_at(texts[at..])) is some((term, size)) {
    match term {
      :compared(_) | :shortfall | :bound(:more_than) | :adjective(_) if not is_compared =>
        is_compared = true
      :filler | :link(:on | :against) => {}
      :quantity(_) if is_compared => {}
      else => return is_compared and term is :planned(_)
    }

    at += size
  }

  false
}

fn Lexicon.quantity_at(self, texts: [Text]) -> (Term, Int)? {
  if units.quantity_at(texts, @unit_labels) is some((quantity, size)) {
    return (:quantity(quantity), size)
  }

  (quantity, size) = try units.quantity_at(texts, @unit_labels, takes_any_digits: true)
  (:unreadable(quantity), size)
}

fn Lexicon.restated_at(self, texts: [Text]) -> (Term, Int)? {
  if texts is not ["(", ..] { return none }
  (quantity, size) = try units.quantity_at(texts[1..], @unit_labels)
  if texts[1 + size..] is [")", ..] { (:restated(quantity), size + 2) } else { none }
}

const ordinals: List<Text> = [
  "first", "second", "third", "fourth", "fifth", "sixth", "seventh", "eighth", "ninth", "tenth",
  "eleventh", "twelfth", "thirteenth", "fourteenth", "fifteenth", "sixteenth", "seventeenth",
  "eighteenth", "nineteenth", "twentieth",
]

fn ordinal_at(texts: [Text]) -> (Count, Int)? {
  if texts is [digits, "st" | "nd" | "rd" | "th", ..] {
    return (try Count.of(try digits.to_int()), 2)
  }

  first = try texts.first()
  (1 + try ordinals.find_where(name => name == first), 1)
}

// "For a second quarter" counts quarters, and "a Q3 record" and "the third straight Q3" are about
// the Q3 of every year. `earlier` has the words before the token at `at`.
fn Lexicon.one_period_at(self, texts: [Text], at: Int, earlier: [Word]) -> (Term, Int)? {
  (term, size) = try period_at(texts[at..])
  is_one_of_many = earlier.last()?.term is some(:straight) or match texts[..at] {
    [.., "for", "a"] => true
    [.., "a" | "an"] => @name_at(texts[at + size..]) is some((:record(_), _))
    else => false
  }

  if is_one_of_many { none } else { (term, size) }
}

fn period_at(texts: [Text]) -> (Term, Int)? {
  (name, size) = try (periods.name_at(texts) else spelled_period_at(texts))
  (:period(name), size)
}

// "The third quarter" is Q3, but "the third quarter in a row" and "of growth" count a streak.
fn spelled_period_at(texts: [Text]) -> (periods.Name, Int)? {
  (position, ordinal_size) = try ordinal_at(texts)
  length: Length = match try texts.get(ordinal_size) {
    "quarter" => :quarter
    "half" => :half
    else => return none
  }

  if position > length.per_year { return none }
  size = ordinal_size + 1
  year_start = if texts[size..] is ["of", ..] { size + 1 } else { size }
  if periods.year_at(texts[year_start..]) is some((year, more)) {
    return (periods.Name { length, position, year }, year_start + more)
  }

  match texts[size..] {
    ["of" | "running", ..] | ["in", "a" | "succession", ..] => none
    else => (periods.Name { length, position, year: none }, size)
  }
}
