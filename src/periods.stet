// Months, quarters, halves and years. A year is only a label, so it may be a financial one, except
// for a month's: a financial year needn't start in January.
import ./tokens

pub table Length | per_year: Int | noun: Str {
  month          | 12            | "month"
  quarter        | 4             | "quarter"
  half           | 2             | "half-year"
  year           | 1             | "year"
}

// `number` counts periods of this length from the start of year 0.
pub data Period { length: Length, number: Int }

// A period as prose names it, which may leave out the year. `position` counts from 1.
// Nothing says which calendar year a financial month, such as "Jan FY26", is in.
pub data Name { length: Length, position: Int, year: Int?, is_financial_month: Bool = false }
  where 1 <= position <= length.per_year

const months: List<Text> = [
  "January", "February", "March", "April", "May", "June",
  "July", "August", "September", "October", "November", "December",
]

pub fn Period.back(self, count: Int) -> Period {
  Period { length: @length, number: @number - count }
}

pub fn Period.name(self) -> Name {
  per_year = @length.per_year
  Name {
    length: @length,
    position: @number.floor_mod(per_year) + 1,
    year: @number.floor_div(per_year),
  }
}

pub Period is Shown {
  fn text(self) -> Text {
    year = @number.floor_div(@length.per_year)
    index = @number.floor_mod(@length.per_year)
    match @length {
      :month => "{months[index][..3]} {year}"
      :quarter => "Q{index + 1} {year}"
      :half => "H{index + 1} {year}"
      :year => "{year}"
    }
  }
}

fn Name.in_year(self, year: Int) -> Period {
  Period { length: @length, number: year * @length.per_year + @position - 1 }
}

// Whether a period goes by this name. One without a year fits a period in every year.
pub spec fn Name.fits(self, length: Length, number: Int) -> Bool {
  length == @length
    and number.floor_mod(length.per_year) + 1 == @position
    and (@year is none or @year == number.floor_div(length.per_year))
}

// When a period ends, in months from the start of year 0.
spec fn Period.end(self) -> Int {
  (@number + 1) * match @length {
    :month => 1
    :quarter => 3
    :half => 6
    :year => 12
  }
}

// Without a year, this is the last such period that ends no later than `latest` does.
pub fn Name.resolve(self, latest: Period) -> Period {
  claim @fits(result.length, result.number)
  claim if @year is none { result.end() <= latest.end() < result.end() + 12 }

  if @year is some(year) { return @in_year(year) }
  period = @in_year(latest.number.floor_div(latest.length.per_year))
  ends_later = (period.number + 1) * latest.length.per_year > (latest.number + 1) * @length.per_year
  if ends_later { period.back(@length.per_year) } else { period }
}

// Reads a year at the start of `words`, and returns it with the number of words that it takes.
pub fn year_at(words: [Text]) -> (Int, Int)? {
  match words {
    ["fy", digits, ..] => (try (full_year(digits) else short_year(digits)), 2)
    [digits, ..] => (try full_year(digits), 1)
    [] => none
  }
}

fn full_year(word: Str) -> Int? {
  year = try word.to_int()
  if word.size == 4 and 1900 <= year <= 2199 { year } else { none }
}

fn short_year(word: Str) -> Int? {
  if word.size == 2 { 2000 + try word.to_int() } else { none }
}

fn numbered(length: Length, word: Str) -> Name? {
  position = try word.to_int()
  if 1 <= position <= length.per_year { Name { length, position, year: none } } else { none }
}

// Reads a part of a year, such as "Q3" or "Sept".
fn part_at(words: [Text]) -> (Name, Int)? {
  match words {
    ["q", digit, ..] => (try numbered(:quarter, digit), 2)
    ["h", digit, ..] => (try numbered(:half, digit), 2)
    [word, ..] if word.size >= 3 => {
      index = try months.find_where(
        month => month.starts_with_no_case_ascii(word)
          and (word.size == 3 or word.size == month.size or word == "sept")
      )
      (Name { length: :month, position: index + 1, year: none }, 1)
    }
    else => none
  }
}

// Reads the longest name at the start of `words`, and returns it with the number of words in it.
pub fn name_at(words: [Text]) -> (Name, Int)? {
  if year_at(words) is some((year, size)) {
    if part_at(words[size..]) is some((part, more)) {
      return (part.dated(year, words[0]), size + more)
    }

    return (Name { length: :year, position: 1, year }, size)
  }

  (part, size) = try part_at(words)
  at = if words[size..] is ["-" | "of", ..] { size + 1 } else { size }
  (year, more) = year_at(words[at..]) else return (part, size)
  (part.dated(year, words[at]), at + more)
}

fn Name.dated(self, year: Int, first_word: Str) -> Name {
  Name { ..self, year, is_financial_month: @length is :month and first_word == "fy" }
}

// Reads a column's heading or an option, which has to give the year. It takes the short forms of
// spreadsheets too, such as Sep-26 and 2026-09, which in prose could be a day or a range.
pub fn parse(text: Str) -> Period? {
  words = tokens.words(text)
  if words is [year, "-", month] and month.size == 2 {
    // 2010-11 would also do for a financial year, but its neighbors, such as 2012-13, are refused.
    return (try numbered(:month, month)).in_year(try full_year(year))
  }

  (name, size) = try name_at(words)
  if name.is_financial_month { return none }
  match words[size..] {
    [] => name.in_year(try name.year)
    [year] | ["-", year] if name.year is none => name.in_year(try short_year(year))
    else => none
  }
}

// Says what's wrong with a column's heading or an option, if it has both a month and FY.
pub fn financial_month_mistake(text: Str) -> Text? {
  words = tokens.words(text)
  has_month = words.any(word => part_at([word]) is some((Name { length: :month, .. }, _)))
  if not has_month or not words.has("fy") { return none }
  "\"{text}\" is a month of a financial year, so give its calendar year instead"
}
