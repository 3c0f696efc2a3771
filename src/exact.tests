fn printed(text: Str) -> Printed { Printed.read(text) else panic("not a number") }
fn number(text: Str) -> Fraction { printed(text).value() }

test "a number keeps its printed places" {
  text = each("0", "0.05", "12.50", "1,234", "1,234,567.000", "123,456,789,012,345,678,901,234.5")
  expect "{printed(text)}" == text
}

test "a malformed number is refused" {
  expect Printed.read(each("", ".5", "5.", "12,5", "0,125", ",123", "1234,567", "1.2.3", "+1", "x"))
    is none
}

test "a half rounds away from zero, where a float would go either way" {
  expect "{number("1.005").rounded(2)}" == "1.01"
  expect "{number("2.5").rounded(0)}" == "3"
  expect "{printed("2.5").negated().value().rounded(0)}" == "-3"
  expect "{number("2.4999999999999999999999").rounded(0)}" == "2"
}

test "the printed places set the precision" {
  expect number("12.46").rounds_to(printed(each("12", "12.5", "12.46", "12.460")))
  expect not number("12.46").rounds_to(printed(each("13", "12.0", "12.4", "12.50")))
}

test "a percentage needs a positive base" {
  expect number("1").percent_of(number("8")) is some(share) and "{share.rounded(1)}" == "12.5"
  expect number("1").percent_of(Fraction.whole(each(0, -8))) is none
}

test "shifting moves the point" {
  expect "{number("1.25").shifted(3).rounded(0)}" == "1,250"
  expect "{number("1.25").shifted(-2).rounded(4)}" == "0.0125"
}
