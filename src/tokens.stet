// Splits text into words, numbers and symbols. The report, the glossary and the tables all go
// through here, so a name matches whatever its case, spacing and hyphens.
import unicode
import ./currencies { code_size }

// `text` is in lower case. `start` and `end` are byte offsets in the source.
pub data Token { text: Text, start: Size, end: Size }

// The token for any dash that divides a sentence. A minus sign or a range's dash is "-".
pub const dash = "—"

// True of "GBP 5m" and "GBP-5m", but not of "GBP-denominated".
fn starts_coded_amount(text: Str) -> Bool {
  if not currencies.is_code(text.first_bytes(code_size)) { return false }

  rest = unicode.split_prefix_where(
    text[code_size..],
    each => is_silent(each) or is_hyphen(each) or each == ',',
  ).1
  rest.get(0) is some(next) and next.is_digit()
}

fn is_hyphen(c: Char) -> Bool { c is '-' | '‐' | '‑' | '–' | '−' }
fn is_word_char(c: Char) -> Bool { unicode.is_letter(c) or c is '\u{300}'..='\u{36f}' }

// Spaces, quotes, full stops and Markdown's emphasis say nothing about a claim.
fn is_silent(c: Char) -> Bool {
  c.is_space()
    or unicode.is_default_ignorable(c)
    or c is '\u{a0}' | '\u{2009}' | '\u{202f}' | '.' | '!' | '*' | '_' | '`'
    or c is '"' | '\'' | '“' | '”' | '‘' | '’'
}

// Returns none for a hyphen that only joins words, as in "year-on-year" or "2-point".
fn dash_token(before: Char, after: Char) -> Str? {
  if is_word_char(before) and (is_word_char(after) or after.is_digit()) { return none }
  if before.is_digit() and is_word_char(after) { return none }
  if after.is_digit() or currencies.is_symbol(after) { "-" } else { dash }
}

// Whether a dash is a minus sign if a quantity follows it, as in "− 5%", "-**5%**" and "-GBP 5m".
pub fn may_be_minus(source: Str, token: Token) -> Bool {
  written = source[token.start..token.end]
  if token.text != dash or written == dash { return false }
  written == "−" or (source.get(token.end) is some(next) and not next.is_space())
}

// Letters and digits go in separate tokens, so "Q3" and "12m" have two each.
pub fn split(source: Str) -> List<Token> {
  // The spaces at each end let every character look at its neighbors.
  var chars: List<Char> = [' '], offsets: List<Size> = [0], code_end = 0
  for (offset, c) in unicode.char_indices(source) {
    if offset < code_end { continue }

    // To its neighbors, an amount's code is one character, and no different from a symbol.
    starts_word = is_word_char(c) and not is_word_char(chars[chars.size - 1])
    is_code = starts_word and starts_coded_amount(source[offset..])
    if is_code { code_end = offset + code_size }
    chars.push(if is_code { '£' } else { c })
    offsets.push(offset)
  }

  chars.extend([' ', ' '])
  offsets.push(source.size)

  var tokens = List<Token>(), at = 1
  while at < chars.size - 2 {
    end = token_end(chars, at)
    written = source[offsets[at]..offsets[end]]
    if token_text(written, chars[at - 1], chars[at], chars[end]) is some(text) {
      tokens.push(Token { text, start: offsets[at], end: offsets[end] })
    }

    at = end
  }

  tokens
}

// A number keeps its points and commas even if they're mistyped, as in ".5" and "1,,200", so that
// no part of it is taken for the whole.
fn leads_to_digit(chars: [Char]) -> Bool {
  chars is ['0'..='9', ..] | ['.' | ',', '0'..='9', ..] | ['.' | ',', '.' | ',', '0'..='9', ..]
}

fn starts_number(chars: [Char], at: Int) -> Bool {
  before = chars[at - 1]
  is_punctuation = is_word_char(before) or (chars[at] == ',' and before is '%' | ')')
  chars[at].is_digit() or (leads_to_digit(chars[at..]) and not is_punctuation)
}

pub fn is_number(text: Str) -> Bool { text.bytes.any(b => b.is_digit()) }

fn token_end(chars: [Char], start: Int) -> Int {
  (first, second) = (chars[start], chars[start + 1])
  var end = start + 1
  if is_word_char(first) {
    while is_word_char(chars[end]) { end += 1 }
  } else if starts_number(chars, start) {
    while leads_to_digit(chars[end..]) { end += 1 }
  } else if first is '\'' | '’' and second is 's' | 'S' and not is_word_char(chars[end + 1]) {
    end += 1  // A possessive is dropped along with its apostrophe.
  }

  end
}

fn token_text(written: Str, before: Char, first: Char, after: Char) -> Text? {
  if first == '.' and written.size > 1 { return written }
  if is_silent(first) { return none }

  match first {
    '−' if after.is_digit() => "-"  // A true minus sign never joins a word to a number.
    _ if is_hyphen(first) => try dash_token(before, after)
    '&' => "and"
    // In capitals these are names, and in lower case they are everyday words.
    _ if written == "IT" or written == "US" => written
    else => unicode.nfc(unicode.lower(written))
  }
}

pub fn words(source: Str) -> List<Text> { split(source).map(token => token.text) }

// Two spellings of a name have the same key.
pub fn key(name: Str) -> Text { words(name).join(" ") }

expect key("Retail’s Q3 sales rose **4.5%** to £1,200.5m.")
  == "retail q 3 sales rose 4.5 % to £ 1,200.5 m"

expect key("Year-on-year, a 2-point fall") == "year on year , a 2 point fall"
expect key("was -£2m or −3% - or 5-6%") == "was - £ 2 m or - 3 % — or 5 - 6 %"
expect key("GBP-5m, GBP-based") == "gbp - 5 m , gbp based"
expect key("rose .5%") == "rose .5 %"
expect key("R&D") == key("r and d") and key("Café") == key("CAFE\u{301}")
expect key("IT") != key("It")

test "tokens are in order, and inside their source" (source: Text) {
  var end = 0
  for token in split(source) {
    expect end <= token.start < token.end and source.slice(token.start, token.end) is not none
    end = token.end
  }
}
