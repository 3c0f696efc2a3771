fn quantity(text: Str) -> (Text, Notation)? {
  words = tokens.words(text)
  (found, size) = try quantity_at(words, ["days"])
  if size == words.size { ("{found.number}", found.notation) } else { none }
}

fn shown(unit: Str, number: Str) -> Text? {
  (found, _) = try quantity_at(tokens.words(number), [])
  (try Unit.parse(unit)).show(found.number)
}

test "percents and points are read apart" {
  expect quantity(each("2%", "2 per cent", "two percent")) == ("2", :percent)
  expect quantity(each("2pp", "2 percentage points", "2% points")) == ("2", :percentage_points)
  expect quantity(each("50bps", "50 basis points")) == ("50", :basis_points)
  expect quantity("2 pts") == ("2", :amount("points", 0))
}

test "an amount has a label and a scale" {
  expect quantity(each("£1.50m", "GBP 1.50 million", "1.50m pounds")) == ("1.50", :amount("£", 6))
  expect quantity(each("-$3k", "$-3k")) == ("-3", :amount("$", 3))
  expect quantity("1 day") == ("1", :amount("day", 0))
  expect quantity(each("£5%", "3 weeks", "--3", "£", "")) is none
}

test "a figure is shown in its unit" {
  expect shown("%", "4.0") == "4.0%"
  expect shown("BPS", "-4") == "-4 bps" and shown("bp", "4") == "4 bp"
  expect shown("£m", "-4.0") == "-£4.0m"
  expect shown(each("$000", "$'000", "USD thousands", "USD-000"), "1200") == "$1,200k"
  expect shown("€bn", "1.2") == "€1.2bn"
  expect shown("thousand tonnes", "3") == "3k tonnes"
  expect shown(each("", "count"), "3") == "3"
  expect Unit.parse(each("£ $", "k m", "% of sales", "5")) is none
}

test "a measure in \"pts\" is in the unit of a sentence's \"3 pts\"" {
  expect Unit.parse("pts") == Unit.amount("points", 0)
}

test "a figure can be written in any unit that a glossary gives, apart from percentage points" {
  word = each(
    "%",
    "percent",
    "per cent",
    "bps",
    "bp",
    "basis points",
    "points",
    "point",
    "pts",
    "pt",
    "days",
    "GBP",
    "euros",
    "k",
  )
  unit = Unit.parse(word) else panic("a unit")
  (found, _) = quantity_at(tokens.words("3 {word}"), ["days"]) else panic("a quantity")
  expect match (found.notation, unit) {
    (:percent, :rate(:percent)) | (:basis_points, :rate(:basis_points(_))) => true
    (:amount(label, scale), :amount(own_label, own_scale)) =>
      is_same_label(label, own_label) and scale == own_scale
    else => false
  }
}

test "only a bare 1 takes a singular, and only of points or days" {
  expect shown("days", "1") == "1 day" and shown("basis points", "1") == "1 basis point"
  expect shown("days", "-1") == "-1 days" and shown("thousand days", "1") == "1k days"
  expect shown("bps", "1") == "1 bps" and shown("holidays", "1") == "1 holidays"
}
