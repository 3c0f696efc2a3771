// What a measure is counted in, and how a sentence or a cell writes a quantity of it.
import ./currencies
import ./exact { Fraction, Printed }
import ./tokens

// A label is a currency's symbol, a word such as "days", or empty. A scale is a power of ten.
pub type Unit = rate(Rate) | amount(label: Text, scale: Scale)
pub type Notation = percent | percentage_points | basis_points | amount(label: Text, scale: Scale)
pub type Scale = Int where 0 <= it <= 9

// What a rate's cells are in. The label is the glossary's, such as "bps".
pub type Rate = percent | basis_points(label: Text)

// `has_minus` tells -0.0% from 0.0%, which have the same number.
pub data Quantity { number: Printed, notation: Notation, has_minus: Bool = false }

pub fn Quantity.unsigned(self) -> Printed {
  if @has_minus { @number.negated() } else { @number }
}

pub fn Quantity.with_minus(self) -> Quantity {
  Quantity { number: @unsigned().negated(), notation: @notation, has_minus: true }
}

pub fn zero() -> Quantity {
  Quantity { number: Fraction.whole(0).rounded(0), notation: :amount("", 0) }
}

table scale_of(word: Str) -> Scale? {
  "k" or "thousand" or "thousands"       => 3
  "m" or "mn" or "million" or "millions" => 6
  "b" or "bn" or "billion" or "billions" => 9
  else                                   => none
}

pub fn is_currency(label: Str) -> Bool { currencies.symbol_of(label) is not none }
pub fn is_same_label(a: Str, b: Str) -> Bool { a.trim_suffix("s") == b.trim_suffix("s") }

// Reads a glossary's unit, such as %, bps, £m, $000, days, "thousand tonnes" or count.
pub fn Unit.parse(text: Str) -> Unit? {
  words = tokens.words(text)
  match proportion_at(words) {
    some((:percent, size)) if size == words.size => return :rate(:percent)
    some((:basis_points, size)) if size == words.size =>
      return :rate(:basis_points(words.join(" ")))
    some((:amount(points, _), size)) if size == words.size => return :amount(points, 0)
    else => {}
  }

  var label = "", scale: Scale = 0
  for word in words {
    if word is "count" | "number" or (word == "-" and is_currency(label)) { continue }
    if (if word == "000" { 3 } else { scale_of(word) }) is some(found) {
      if scale != 0 { return none }
      scale = found
    } else if label.is_empty() and (is_currency(word) or word.bytes.all(b => b.is_letter())) {
      label = currencies.symbol_of(word) else word
    } else {
      return none
    }
  }

  :amount(label, scale)
}

pub fn Unit.show(self, number: Printed) -> Text {
  match self {
    :rate(:percent) => "{number}%"
    :rate(:basis_points(word)) => counted("{number}", word)
    :amount(label, scale) => amount_text("{number}", label, scale)
  }
}

// A minus sign is shown even on a zero.
pub fn Quantity.show(self) -> Text {
  number = if @has_minus { "-{@unsigned()}" } else { "{@number}" }
  match @notation {
    :percent => "{number}%"
    :percentage_points => counted(number, "percentage points")
    :basis_points => counted(number, "basis points")
    :amount(label, scale) => amount_text(number, label, scale)
  }
}

fn amount_text(number: Str, label: Str, scale: Scale) -> Text {
  suffix = match scale {
    3 => "k"
    6 => "m"
    9 => "bn"
    else => ""
  }

  if label.is_empty() { return "{number}{suffix}" }
  if not is_currency(label) { return counted("{number}{suffix}", label) }
  if number.strip_prefix("-") is some(digits) {
    "-{label}{digits}{suffix}"
  } else {
    "{label}{number}{suffix}"
  }
}

// Only these words are known to be plurals. Any other stays as the glossary has it.
fn counted(number: Str, label: Str) -> Text {
  is_singular = number == "1" and label is "days" | "points" | "percentage points" | "basis points"
  "{number} {if is_singular { label.trim_suffix("s") } else { label }}"
}

const small_numbers: List<Text> = [
  "zero", "one", "two", "three", "four", "five", "six", "seven", "eight", "nine", "ten", "eleven",
  "twelve", "thirteen", "fourteen", "fifteen", "sixteen", "seventeen", "eighteen", "nineteen",
  "twenty",
]

fn number_of(word: Str) -> Printed? {
  if small_numbers.find_where(name => name == word) is some(n) {
    Printed.read("{n}")
  } else {
    Printed.read(word)
  }
}

fn proportion_at(words: [Text]) -> (Notation, Int)? {
  match words {
    ["percentage" | "%", "point" | "points" | "pt" | "pts", ..] => (:percentage_points, 2)
    ["pp" | "ppt" | "ppts", ..] => (:percentage_points, 1)
    ["basis", "point" | "points", ..] => (:basis_points, 2)
    ["bp" | "bps", ..] => (:basis_points, 1)
    ["point" | "points" | "pt" | "pts", ..] => (:amount("points", 0), 1)
    ["per", "cent", ..] => (:percent, 2)
    ["%" | "percent", ..] => (:percent, 1)
    else => none
  }
}

// Reads a quantity at the start of `words`, and returns it with the number of words that it takes.
// `labels` are the words, such as "days", that count as part of a quantity if they follow it.
// With `takes_any_digits`, it only finds the unit and the sign, and 1 stands in for the digits.
pub fn quantity_at(
  words: [Text],
  labels: [Text],
  takes_any_digits: Bool = false,
) -> (Quantity, Int)? {
  var at = 0, is_negative = false, label = ""
  if words is ["-", ..] {
    is_negative = true
    at += 1
  }

  if currencies.symbol_of(try words.get(at)) is some(currency) {
    label = currency
    at += 1
  }

  if not is_negative and words[at..] is ["-", ..] {
    is_negative = true
    at += 1
  }

  digits = try words.get(at)
  unsigned = try number_of(if takes_any_digits and tokens.is_number(digits) { "1" } else { digits })
  number = if is_negative { unsigned.negated() } else { unsigned }
  at += 1

  if label.is_empty() and proportion_at(words[at..]) is some((notation, size)) {
    return (Quantity { number, notation, has_minus: is_negative }, at + size)
  }

  var scale: Scale = 0
  if words.get(at) is some(word) and scale_of(word) is some(found) {
    scale = found
    at += 1
  }

  if label.is_empty()
      and words.get(at) is some(word)
      and (is_currency(word) or labels.any(known => is_same_label(known, word))) {
    label = currencies.symbol_of(word) else word
    at += 1
  }

  (Quantity { number, notation: :amount(label, scale), has_minus: is_negative }, at)
}
