// The currencies that an amount can be in. Codes and words are in lower case, as tokens are.

table Currency | symbol: Str | code: Str | word: Str {
  pound        | "£"         | "gbp"     | "pounds"
  dollar       | "$"         | "usd"     | "dollars"
  euro         | "€"         | "eur"     | "euros"
  yen          | "¥"         | "jpy"     | "yen"
  rupee        | "₹"         | "inr"     | "rupees"
}

pub const code_size = 3

pub fn is_code(text: Str) -> Bool {
  Currency.all.any(currency => text.equals_no_case_ascii(currency.code))
}

pub fn is_symbol(c: Char) -> Bool { Currency.all.any(currency => currency.symbol == "{c}") }

// The symbol of the currency that a token stands for.
pub fn symbol_of(token: Str) -> Str? {
  // Each cell that's read or printed comes through here, and most have no currency.
  if token.is_empty() or token[0].is_digit() { return none }
  Currency.all.first_where(
    each => token == each.symbol or token == each.code or token == each.word
  )?.symbol
}

expect Currency.all.all(currency => currency.code.size == code_size)
