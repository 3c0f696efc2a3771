// Divides a report, in plain text or Markdown, into headings, paragraphs and their sentences.
import unicode
import ./tokens

pub type Kind = heading(level: Int) | paragraph | list_item
pub data Sentence { line: Int, text: Text }

// `lone_line` is the number of its last line, if only its length keeps that from being a heading.
pub data Block { kind: Kind, indent: Size, sentences: List<Sentence>, lone_line: Int? }

// A heading without Markdown's marks goes below any that has them.
pub const plain_heading_level = 7
const numbered_heading_level = 8
const max_plain_heading_words = 4

data Word { line: Int, text: Str }
data Draft { kind: Kind, indent: Size, number: Int?, words: List<Word> }

// One of the business's own names, as it's written. A full stop inside one, as in "Op. Profit",
// doesn't end a sentence, and a division's may be a heading.
pub data Name { text: Text, is_division: Bool }

pub fn parse(text: Str, names: [Name] = []) -> List<Block> {
  abbreviations = abbreviations_in(names)
  divisions =
    Map.of(names.filter(name => name.is_division), name => (tokens.key(name.text), name.text))
  written = text.trim_prefix("\u{feff}").lines()
  lines = written.map(line => words_of(line))
  var drafts = List<Draft>(), is_open = false, next_section: Int? = none
  for index, words in lines {
    if words.all(word => word.bytes.all(b => b is '-' | '=' | '*' | '_')) {
      is_open = false
      continue
    }

    is_between_sentences =
      not is_open or ends_sentence(lines[index - 1].last() else "", abbreviations)
    next_line: [Str] = if index + 1 < lines.size { lines[index + 1] } else { [] }
    indent = indent_of(written[index])
    is_wrapped =
      not is_between_sentences and is_wrapped_number(words, indent, drafts[drafts.size - 1])
    marked = if is_wrapped { none } else { marked_kind(words[0]) }
    number = if marked is none { none } else { item_number(words[0]) }
    own_words = words[if marked is none { 0 } else { 1 }..]
    kind: Kind = if number is some(n)
        and not continues_list(n, drafts)
        and numbered_level(n, own_words, next_section, written[index..]) is some(level) {
      next_section = n + 1
      :heading(level)
    } else if marked is some(found) {
      found
    } else if not is_between_sentences {
      :paragraph
    } else if underlined_level(words, next_line) is some(level) {
      :heading(level)
    } else if is_plain_heading(words, next_line.first() else "")
        or (not is_open and is_name_alone(words, divisions, abbreviations)) {
      :heading(plain_heading_level)
    } else {
      :paragraph
    }

    if not is_open or kind is not :paragraph {
      drafts.push(Draft { kind, indent, number, words: [] })
    }

    for word in own_words {
      drafts[drafts.size - 1].words.push(Word { line: index + 1, text: word })
    }

    is_open = kind is not :heading(_)
  }

  drafts.map(draft => Block {
    kind: draft.kind,
    indent: draft.indent,
    sentences: sentences(draft.words, abbreviations),
    lone_line: lone_line(draft, abbreviations),
  })
}

pub fn Block.is_heading(self) -> Bool { @kind is :heading(_) }
pub fn Block.is_plain_heading(self) -> Bool { @kind == :heading(plain_heading_level) }

pub fn Block.text(self) -> Text { @sentences.map(sentence => sentence.text).join(" ") }

// The sentence with which a paragraph introduces what follows, such as "In Retail:".
pub fn Block.lead_in(self) -> Text? {
  last = try @sentences.last()
  if @kind is :paragraph and ends_in_colon(last.text) { last.text } else { none }
}

// The words with which a list's item introduces those inside it, such as "Retail" or "In Asia:".
pub fn label(blocks: [Block], at: Int) -> Text? {
  (item, next) = (blocks[at], try blocks.get(at + 1))
  if item.kind is not :list_item or next.kind is not :list_item or next.indent <= item.indent {
    return none
  }

  text = (try item.sentences.last()).text
  words = unicode.words(text)
  if not ends_in_colon(text) and not is_plain_heading(words, "") { return none }
  bold = bold_label(item.sentences.last_items(1)) else return text
  if unicode.words(bold).size == words.size { bold } else { text }
}

const emphasis_marks = ascii_set("*_")

// The "Asia" of sentences that open with "**Asia.**" or "**Asia**:". A label may take several, as
// "**N. America.**" does.
pub fn bold_label(opening: [Sentence]) -> Text? {
  mark = (try opening.first()).text.first_bytes(2)
  if mark is not "**" | "__" { return none }
  text = opening.first_items(max_plain_heading_words).map(sentence => sentence.text).join(" ")
  (inside, after) = text[mark.size..].cut_text(mark)
  is_stop_outside = (try after).trim_start_chars(emphasis_marks).get(0) is some('.' | ':')
  bold = inside.trim_chars(emphasis_marks)
  name = if is_stop_outside {
    bold
  } else {
    try (bold.strip_suffix(".") else bold.strip_suffix(":"))
  }

  if unicode.words(name).size <= max_plain_heading_words {
    name.trim_chars(emphasis_marks)
  } else {
    none
  }
}

// A title comes first, and is either unmarked or the only heading of the top level.
pub fn is_title(blocks: [Block], at: Int) -> Bool {
  at == 0 and match blocks[0].kind {
    :heading(1) => blocks.count(block => block.kind is :heading(1)) == 1
    else => blocks[0].is_plain_heading()
  }
}

const quote_marks = ascii_set("> \t")

fn indent_of(line: Str) -> Size { line.skip(0, quote_marks) }
fn words_of(line: Str) -> List<Str> { unicode.words(line.trim_start_chars(quote_marks)) }

fn marked_kind(word: Str) -> Kind? {
  if word.size <= 6 and word.bytes.all(b => b == '#') { return :heading(word.size) }
  if word is "-" | "*" | "+" | "•" or item_number(word) is not none { :list_item } else { none }
}

fn item_number(word: Str) -> Int? {
  digits = try (word.strip_suffix(".") else word.strip_suffix(")"))
  if digits.size <= 2 { digits.parse_digits(10) } else { none }
}

// Whether a numbered line goes with a list or a colon above it. Markdown lets a list repeat its 1.
fn continues_list(number: Int, above: [Draft]) -> Bool {
  for draft in reverse above {
    if draft.kind is not :list_item { break }
    if draft.number == max(number - 1, 1) { return true }
  }

  last = above.last() else return false
  last.kind is :paragraph and ends_in_colon(last.words[last.words.size - 1].text)
}

// The level of a numbered line that's a heading. `lines` start with it, and `words` follow its
// number.
fn numbered_level(number: Int, words: [Str], next_section: Int?, lines: [Str]) -> Int? {
  if words.is_empty() { return none }
  next_line = words_of(lines.get(1) else "")
  if underlined_level(words, next_line) is some(level) { return level }

  // The next section's heading ends the one before, however long it is.
  next_word = next_line.first() else ""
  is_heading = if number == next_section {
    stands_alone(words, next_word)
  } else {
    is_plain_heading(words, next_word)
      and not starts_in_lower_case(words[0])
      and not starts_list(number, lines)
  }

  if is_heading { numbered_heading_level } else { none }
}

// Whether the first of `lines` leads on to another item, or to more of its own.
fn starts_list(number: Int, lines: [Str]) -> Bool {
  gap = lines[1..].find_where(line => not words_of(line).is_empty()) else return false
  next = lines[1 + gap]
  first = words_of(next)[0]
  is_indented = indent_of(next) > indent_of(lines[0])
  item_number(first) == number + 1
    or (number == 1 and item_number(first) == 1)
    or (is_indented and (gap == 0 or marked_kind(first) is some(:list_item)))
}

// Whether a line in the middle of a sentence starts with a figure, such as "43.", and not with a
// list's number. As in Markdown, only 1 can start a new list there.
fn is_wrapped_number(words: [Str], indent: Size, open: Draft) -> Bool {
  if not words[0][0].is_digit() or (words[0] is "1." | "1)" and words.size > 1) { return false }
  open.kind is :paragraph or indent > open.indent
}

// A rule below a whole sentence only divides the text.
fn underlined_level(words: [Str], next_line: [Str]) -> Int? {
  [rule] = next_line else return none
  if rule.size < 2 or without_closers(words[words.size - 1]).ends_with(".") { return none }
  if rule.bytes.all(b => b == '=') { return 1 }
  if rule.bytes.all(b => b == '-') { 2 } else { none }
}

// A few words on a line of their own, such as "Retail", which the next line doesn't continue.
fn is_plain_heading(words: [Str], next_word: Str) -> Bool {
  words.size <= max_plain_heading_words and stands_alone(words, next_word)
}

// "Retail." and "Retail's" have the same key as "Retail", but aren't its name, as "Children's" may
// be. `divisions` goes from each key to its name.
fn is_name_alone(words: [Str], divisions: Map<Text, Text>, abbreviations: Set<Text>) -> Bool {
  last = words[words.size - 1]
  if ends_sentence(last, abbreviations) { return false }
  name = divisions.get(tokens.key(words.join(" "))) else return false
  is_possessive(name) or not is_possessive(last)
}

fn is_possessive(text: Str) -> Bool {
  ["'s", "’s"].any(end => without_closers(text).ends_with(end))
}

fn lone_line(draft: Draft, abbreviations: Set<Text>) -> Int? {
  last = try draft.words.last()
  start = draft.words.partition_point(word => word.line < last.line)
  is_apart = if start == 0 {
    draft.kind is :paragraph
  } else {
    is_sentence_break(draft.words[start - 1].text, draft.words[start].text, abbreviations)
  }

  is_long = draft.words.size - start > max_plain_heading_words
  if is_apart and is_long and not ends_in_punctuation(last.text) { last.line } else { none }
}

const number_marks = ascii_set(".,")

fn stands_alone(words: [Str], next_word: Str) -> Bool {
  not ends_in_punctuation(words[words.size - 1])
    and not starts_in_lower_case(next_word)
    and not (next_word.trim_start_chars(number_marks).get(0) is some(b) and b.is_digit())
}

fn without_closers(word: Str) -> Str {
  unicode.split_suffix_where(word, c => c is '"' | '\'' | '”' | '’' | ')' | '*' | '_').0
}

fn ends_in_punctuation(word: Str) -> Bool {
  [".", "!", "?", ",", ";", ":"].any(mark => without_closers(word).ends_with(mark))
}

fn ends_in_colon(text: Str) -> Bool { without_closers(text).ends_with(":") }

fn starts_in_lower_case(word: Str) -> Bool {
  word.first_chars(1).char_list().any(c => unicode.is_lower(c))
}

const common_abbreviations: List<Text> = [
  "vs", "v", "approx", "c", "e.g", "i.e", "excl", "incl", "ex", "adj", "avg", "est", "op", "mr",
  "mrs", "ms", "dr", "jan", "feb", "mar", "apr", "jun", "jul", "aug", "sep", "sept", "oct", "nov",
  "dec",
]

// The common ones, and each word that has a full stop in the middle of a name.
fn abbreviations_in(names: [Name]) -> Set<Text> {
  var found = Set.of(common_abbreviations)
  for name in names {
    words = unicode.words(name.text)
    for at in 1..words.size {
      if before_full_stop(words[at - 1]) is some(stem) { found.add(unicode.lower(stem)) }
    }
  }

  found
}

// A word without its full stop and the marks around it, or none if it has no full stop.
fn before_full_stop(word: Str) -> Str? {
  stem = try without_closers(word).strip_suffix(".")
  unicode.split_prefix_where(stem, c => c is '"' | '\'' | '“' | '‘' | '(' | '*' | '_').1
}

// Such as the "U.S" of "U.S.".
fn is_initials(stem: Str) -> Bool {
  stem.has('.') and stem.split('.').all(part => part.size == 1 and part[0] is 'A'..='Z')
}

fn ends_sentence(word: Str, abbreviations: Set<Text>) -> Bool {
  bare = without_closers(word)
  if bare.ends_with("!") or bare.ends_with("?") { return true }
  stem = before_full_stop(word) else return false
  not abbreviations.has(unicode.lower(stem)) and not is_initials(stem)
}

fn is_sentence_break(word: Str, next_word: Str, abbreviations: Set<Text>) -> Bool {
  ends_sentence(word, abbreviations) and not starts_in_lower_case(next_word)
}

fn sentences(words: [Word], abbreviations: Set<Text>) -> List<Sentence> {
  var found = List<Sentence>(), start = 0
  for at, word in words {
    if words.get(at + 1) is some(next)
        and not is_sentence_break(word.text, next.text, abbreviations) {
      continue
    }

    text = words[start..at + 1].map(each => each.text).join(" ")
    found.push(Sentence { line: words[start].line, text })
    start = at + 1
  }

  found
}
