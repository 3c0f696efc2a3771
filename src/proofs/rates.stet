// Proves that a number with a unit is judged alike whether its rate is kept in percent or in basis
// points.
part of decide

// Whether two figures are as much as each other, the first in percent and the second in basis
// points.
spec fn is_same_rate(percent: Fraction, points: Fraction) -> Bool {
  is_ratio(points, 100 * percent.top.value(), percent.bottom.value())
}

spec fn is_equal(a: Fraction, b: Fraction) -> Bool { is_ratio(a, b.top.value(), b.bottom.value()) }

proof fn equal_figures_fit_alike(a: Fraction, b: Fraction, bound: Bound, printed: Printed) {
  require is_equal(a, b)

  claim fits(a, bound, printed) == fits(b, bound, printed)
}

// A figure with a unit is true of a rate in basis points just when it's true of it in percent.
pub proof fn a_rate_has_one_level(
  notation: Notation,
  bound: Bound,
  printed: Printed,
  label: Text,
  percent: Fraction,
  points: Fraction,
) {
  spec a = level_in(notation, :rate(:percent), percent)
  spec b = level_in(notation, :rate(:basis_points(label)), points)

  require notation is not :amount("", 0), is_same_rate(percent, points)

  claim (a is none) == (b is none)
  claim if a is some(x) and b is some(y) { fits(x, bound, printed) == fits(y, bound, printed) }

  if a is some(x) and b is some(y) { equal_figures_fit_alike(x, y, bound, printed) }
}

// So is the size of a change.
pub proof fn a_rate_has_one_change(
  notation: Notation,
  bound: Bound,
  printed: Printed,
  label: Text,
  now: Fraction,
  base: Fraction,
  now_points: Fraction,
  base_points: Fraction,
) {
  spec (unit, unit_points) = (Unit.rate(:percent), Unit.rate(:basis_points(label)))

  require notation is not :amount("", 0),
    is_same_rate(now, now_points),
    is_same_rate(base, base_points)

  claim is_less(now, base) == is_less(now_points, base_points)
  claim is_less(base, now) == is_less(base_points, now_points)
  claim not (change_in(notation, unit, now, base) returns _
    and change_in(notation, unit_points, now_points, base_points) fails _)
  claim not (change_in(notation, unit, now, base) fails _
    and change_in(notation, unit_points, now_points, base_points) returns _)
  claim if change_in(notation, unit, now, base) returns x
      and change_in(notation, unit_points, now_points, base_points) returns y {
    fits(x, bound, printed) == fits(y, bound, printed)
  }

  spec (gap, gap_points) = (scaled_gap(now, base), scaled_gap(now_points, base_points))
  spec bottom = now.bottom.value() * base.bottom.value()
  spec bottom_points = now_points.bottom.value() * base_points.bottom.value()
  spec share = now.bottom.value() * base.top.value()
  spec share_points = now_points.bottom.value() * base_points.top.value()
  gaps_agree(now, base, now_points, base_points)
  prove (base.top.value() > 0) == (base_points.top.value() > 0)
  if change_in(notation, unit, now, base) returns x
      and change_in(notation, unit_points, now_points, base_points) returns y {
    match notation {
      :percent => equal_ratios(x, 100 * gap, share, y, 100 * gap_points, share_points)
      :basis_points => equal_ratios(x, 100 * gap, bottom, y, gap_points, bottom_points)
      else => equal_ratios(x, gap, bottom, y, gap_points, 100 * bottom_points)
    }

    equal_figures_fit_alike(x, y, bound, printed)
  }
}

proof fn equal_ratios(
  a: Fraction,
  a_top: Int,
  a_bottom: Int,
  b: Fraction,
  b_top: Int,
  b_bottom: Int,
) {
  require is_ratio(a, a_top, a_bottom), is_ratio(b, b_top, b_bottom)
  require a_bottom > 0, b_bottom > 0, a_top * b_bottom == b_top * a_bottom

  claim is_equal(a, b)
}

// A gap is 100 times as much in basis points, and the same share of its base.
proof fn gaps_agree(now: Fraction, base: Fraction, now_points: Fraction, base_points: Fraction) {
  spec (gap, gap_points) = (scaled_gap(now, base), scaled_gap(now_points, base_points))

  require is_same_rate(now, now_points), is_same_rate(base, base_points)

  claim gap_points * now.bottom.value() * base.bottom.value()
    == 100 * gap * now_points.bottom.value() * base_points.bottom.value()
  claim gap_points * now.bottom.value() * base.top.value()
    == gap * now_points.bottom.value() * base_points.top.value()

  spec difference = now.top.value() * base.bottom.value() - base.top.value() * now.bottom.value()
  spec difference_points = now_points.top.value() * base_points.bottom.value()
    - base_points.top.value() * now_points.bottom.value()
  prove difference_points * now.bottom.value() * base.bottom.value()
    == 100 * difference * now_points.bottom.value() * base_points.bottom.value()
}
