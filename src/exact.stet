// Exact numbers of any size. Nothing is rounded until it's set beside a number that someone
// printed.
import big { Integer }

pub type Fraction { pub readonly top: Integer, pub readonly bottom: Integer }
  claim @bottom.value() > 0

// A number as it was written. 12.50 has the digits 1250 and two places, so it differs from 12.5.
pub data Printed { digits: Integer, places: Size }

pub spec fn is_less(a: Fraction, b: Fraction) -> Bool {
  a.top.value() * b.bottom.value() < b.top.value() * a.bottom.value()
}

// Whether `x` is within half of the last printed place. An exact half goes away from zero.
pub spec fn prints_as(x: Fraction, printed: Printed) -> Bool {
  bottom = x.bottom.value()
  gap = 2 * (x.top.value() * big.power(10, printed.places) - printed.digits.value() * bottom)
  if x.top.value() < 0 { -bottom < gap <= bottom } else { -bottom <= gap < bottom }
}

// Whether `x` equals `top / bottom`.
pub spec fn is_ratio(x: Fraction, top: Int, bottom: Int) -> Bool {
  x.top.value() * bottom == top * x.bottom.value()
}

fn power_of_ten(exponent: Size) -> Integer { Integer.from_int(10).pow(exponent) }

pub fn Fraction.whole(n: Int) -> Fraction {
  Fraction { top: Integer.from_int(n), bottom: Integer.from_int(1) }
}

// Returns -1, 0 or 1, as this is less than, equal to or more than `other`.
pub fn Fraction.compare(self, other: Fraction) -> Int {
  claim result == if is_less(self, other) { -1 } else if is_less(other, self) { 1 } else { 0 }

  @top.mul(other.bottom).compare(other.top.mul(@bottom))
}

pub fn Fraction.minus(self, other: Fraction) -> Fraction {
  top = @top.mul(other.bottom).sub(other.top.mul(@bottom))
  Fraction { top, bottom: @bottom.mul(other.bottom) }
}

pub fn Fraction.abs(self) -> Fraction { Fraction { top: @top.abs(), bottom: @bottom } }

// Multiplies by 10 to the power `exponent`, which may be negative.
pub fn Fraction.shifted(self, exponent: Int) -> Fraction {
  claim result.top.value() == @top.value() * big.power(10, max(exponent, 0))
  claim result.bottom.value() == @bottom.value() * big.power(10, max(-exponent, 0))

  if exponent >= 0 {
    Fraction { top: @top.mul(power_of_ten(exponent)), bottom: @bottom }
  } else {
    Fraction { top: @top, bottom: @bottom.mul(power_of_ten(-exponent)) }
  }
}

// A percentage of zero doesn't exist, and one of a negative number misleads, so both are none.
pub fn Fraction.percent_of(self, base: Fraction) -> Fraction? {
  if base.top.compare(Integer.from_int(0)) <= 0 { return none }
  Fraction { top: @top.mul(base.bottom).mul_int(100), bottom: @bottom.mul(base.top) }
}

pub fn Fraction.rounded(self, places: Size) -> Printed {
  claim result.places == places and prints_as(self, result)

  digits = @top.mul(power_of_ten(places)).div_rounded(@bottom, :half_up)
    else panic("a fraction's bottom is positive")
  Printed { digits, places }
}

pub fn Fraction.rounds_to(self, printed: Printed) -> Bool {
  claim result == prints_as(self, printed)

  @rounded(printed.places).digits.compare(printed.digits) == 0
}

pub fn Printed.value(self) -> Fraction {
  claim result.top == @digits and result.bottom.value() == big.power(10, @places)

  Fraction { top: @digits, bottom: power_of_ten(@places) }
}

pub fn Printed.negated(self) -> Printed {
  claim result.digits.value() == -@digits.value() and result.places == @places

  Printed { digits: @digits.neg(), places: @places }
}

// Reads an unsigned number such as 1,234.50. Commas have to come every three digits, so that a
// decimal comma, as in 12,5, is refused and not taken for 125.
pub fn Printed.read(text: Str) -> Printed? {
  (whole, after_point) = text.cut('.')
  groups = whole.split(',').list()
  if whole.is_empty() or after_point == "" { return none }
  if groups.size > 1 {
    if not 1 <= groups[0].size <= 3 or whole.starts_with("0") { return none }
    if groups[1..].any(group => group.size != 3) { return none }
  }

  decimals = after_point else ""
  digits = try big.Nat.parse_decimal(groups.join("") + decimals)
  Printed { digits: digits.to_integer(), places: decimals.size }
}

pub Printed is Shown {
  fn text(self) -> Text {
    digits = @digits.abs().decimal().pad_start(@places + 1, '0')
    point = digits.size - @places
    sign = if @digits.negative { "-" } else { "" }
    decimals = if @places > 0 { ".{digits[point..]}" } else { "" }
    "{sign}{digits[..point].with_commas()}{decimals}"
  }
}
