fn printed(text: Str) -> Printed { Printed.read(text) else panic("not a number") }
fn number(text: Str) -> Fraction { printed(text).value() }

fn change(notation: Notation, unit: Unit, base: Str, now: Str) -> Text {
  "{change_in(notation, unit, number(now), number(base)).rounded(1)}"
}

test "a fall is an improvement only if the glossary says so" {
  expect relates(number("4"), :moved(:better), number("5"), :lower) == true
  expect relates(number("4"), :moved(:better), number("5"), :higher) == false
  expect relates(number("4"), :moved(:better), number("5"), :neither) is none
  expect relates(number("4"), :moved(:down), number("5"), each(Better.all)) == true
}

test "an equal figure meets a target, and doesn't beat it" {
  expect relates(number("5.0"), :met, number("5"), :higher) == true
  expect relates(number("5.0"), :moved(each(Direction.all)), number("5"), :higher) == false
}

test "from 20% to 22% is 10 percent, 2 points or 200 basis points" {
  expect change(:percent, :rate(:percent), "20", "22") == "10.0"
  expect change(:percentage_points, :rate(:percent), "20", "22") == "2.0"
  expect change(:amount("points", 0), :rate(:percent), "20", "22") == "2.0"
  expect change(:basis_points, :rate(:percent), "20", "22") == "200.0"
}

test "an amount is converted between scales, but not between units" {
  millions = Unit.amount("£", 6)
  expect change(:amount("£", 3), millions, "2.5", "2") == "500.0"
  expect change(:amount("", 6), millions, "2.5", "2") == "0.5"
  expect change(each(Notation.amount("$", 6), :amount("", 0)), millions, "1", "2") fails :other_unit
  expect change(:percentage_points, millions, "1", "2") fails :not_a_rate
  expect change(:percent, millions, "0", "2") fails :no_base
  expect level_in(:percent, millions, number("2")) is none
}

test "a figure is converted between scales, both ways" {
  shown = [0, 3, 6, 9].map(
    scale => level_in(:amount("£", scale), :amount("£", 6), number("2.5"))
      .map(x => "{x.rounded(4)}")
  )
  expect shown == ["2,500,000.0000", "2,500.0000", "2.5000", "0.0025"]
}

test "a label matches its plural, and no other" {
  expect level_in(:amount(each("day", "days", ""), 0), :amount("days", 0), number("3")) is not none
  expect level_in(:amount(each("weeks", "£"), 0), :amount("days", 0), number("3")) is none
}

test "each bound is exact" {
  fitting = ["4.4", "4.5", "5", "5.1", "5.5"].map(
    actual => Bound.all.filter(bound => fits(number(actual), bound, printed("5")))
  )

  expect fitting == [
    [:less_than],
    [:exactly, :less_than, :just_under],
    [:exactly, :at_least],
    [:exactly, :more_than, :at_least, :just_over],
    [:more_than, :at_least],
  ]
}
