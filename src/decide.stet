// The decisions behind every verdict, as pure functions on exact numbers.
part proofs/rates

import big
import ./exact { Fraction, Printed, is_less, is_ratio, prints_as }
import ./glossary { Better }
import ./statements { Bound, Direction, Relation }
import ./units { Notation, Rate, Unit }

pub type Side = higher | lower

// Returns none if it takes an opinion that the glossary doesn't give.
pub table side_of(direction: Direction, better: Better) -> Side? {
  :up     | _        => :higher
  :down   | _        => :lower
  _       | :neither => none
  :better | :higher  => :higher
  :better | :lower   => :lower
  :worse  | :higher  => :lower
  :worse  | :lower   => :higher
}

pub spec fn lies_beyond(a: Fraction, side: Side, b: Fraction) -> Bool {
  if side is :higher { is_less(b, a) } else { is_less(a, b) }
}

pub fn is_beyond(a: Fraction, side: Side, b: Fraction) -> Bool {
  claim result == lies_beyond(a, side, b)

  a.compare(b) == if side is :higher { 1 } else { -1 }
}

// What each relation means, in the spec's terms.
pub spec fn is_related(now: Fraction, relation: Relation, base: Fraction, better: Better) -> Bool {
  rose = is_less(base, now)
  fell = is_less(now, base)
  improved = (rose and better is :higher) or (fell and better is :lower)
  worsened = (fell and better is :higher) or (rose and better is :lower)
  match relation {
    :moved(:up) => rose
    :moved(:down) => fell
    :moved(:better) => improved
    :moved(:worse) => worsened
    :equal => not rose and not fell
    :met => not worsened
  }
}

pub fn relates(now: Fraction, relation: Relation, base: Fraction, better: Better) -> Bool? {
  claim (result is none) == (better is :neither and relation is :moved(:better | :worse) | :met)
  claim if result is some(holds) { holds == is_related(now, relation, base, better) }

  match relation {
    :moved(direction) => is_beyond(now, try side_of(direction, better), base)
    :equal => now.compare(base) == 0
    :met => not is_beyond(now, try side_of(:worse, better), base)
  }
}

// Whether a printed number, with the word that bounds it, is true of the exact figure.
pub fn fits(actual: Fraction, bound: Bound, printed: Printed) -> Bool {
  claim result == match bound {
    :exactly => prints_as(actual, printed)
    :more_than => is_less(printed.value(), actual)
    :at_least => not is_less(actual, printed.value())
    :less_than => is_less(actual, printed.value())
    :just_over => prints_as(actual, printed) and is_less(printed.value(), actual)
    :just_under => prints_as(actual, printed) and is_less(actual, printed.value())
  }

  order = actual.compare(printed.value())
  match bound {
    :exactly => actual.rounds_to(printed)
    :more_than => order > 0
    :at_least => order >= 0
    :less_than => order < 0
    :just_over => order > 0 and actual.rounds_to(printed)
    :just_under => order < 0 and actual.rounds_to(printed)
  }
}

// Why a figure can't be put in a sentence's notation.
pub type Mismatch = not_a_rate | no_base | other_unit

// Whether a sentence's amount is in its table's unit, at any scale. It may leave out the label,
// unless it's a bare number and the table has thousands or millions of a currency.
spec fn is_same_kind(notation: Notation, unit: Unit) -> Bool {
  (:amount(label, scale), :amount(unit_label, unit_scale)) = (notation, unit) else return false
  if label.is_empty() {
    scale > 0 or unit_scale == 0 or not units.is_currency(unit_label)
  } else {
    units.is_same_label(label, unit_label)
  }
}

// Whether `x` in a sentence's notation is as much as `top / bottom` in a table's unit, as 2,500 in
// £k is as much as 2.5 in £m.
spec fn is_same_amount(x: Fraction, notation: Notation, top: Int, bottom: Int, unit: Unit) -> Bool {
  (:amount(_, scale), :amount(_, unit_scale)) = (notation, unit) else return false
  is_ratio(x, top * big.power(10, unit_scale), bottom * big.power(10, scale))
}

// Puts an amount from a table at a sentence's scale.
fn amount_in(notation: Notation, unit: Unit, value: Fraction) -> Fraction? {
  claim (result is not none) == is_same_kind(notation, unit)
  claim if result is some(amount) {
    is_same_amount(amount, notation, value.top.value(), value.bottom.value(), unit)
  }

  (:amount(label, scale), :amount(unit_label, unit_scale)) = (notation, unit) else return none
  if not label.is_empty() and not units.is_same_label(label, unit_label) { return none }

  // A bare "48.2" for a table in £m could mean either pounds or millions.
  if label.is_empty() and scale == 0 and unit_scale > 0 and units.is_currency(unit_label) {
    return none
  }

  proof big.exponents_add(10, min(scale, unit_scale), (unit_scale - scale).abs())
  value.shifted(unit_scale - scale)
}

// A bare number is in basis points too, if its table is.
spec fn is_in_basis_points(notation: Notation, unit: Unit) -> Bool {
  (notation, unit) is (:basis_points, :rate(_)) | (:amount("", 0), :rate(:basis_points(_)))
}

// How many of a rate's own units make a percentage point.
spec fn per_point(rate: Rate) -> Int {
  if rate is :percent { 1 } else { 100 }
}

fn in_points(rate: Rate, value: Fraction) -> Fraction {
  if rate is :percent { value } else { value.shifted(-2) }
}

fn in_basis_points(rate: Rate, value: Fraction) -> Fraction {
  if rate is :percent { value.shifted(2) } else { value }
}

// Puts a figure from a table in a sentence's notation.
pub fn level_in(notation: Notation, unit: Unit, value: Fraction) -> Fraction? {
  // A rate's figure is only ever in percent or in basis points, and an amount's never is.
  claim if unit is :rate(_) {
    (result is not none) == (notation is :percent or is_in_basis_points(notation, unit))
  }

  claim if unit is :rate(rate) and result is some(level) {
    is_ratio(
      level,
      value.top.value() * (if notation is :percent { 1 } else { 100 }),
      value.bottom.value() * per_point(rate),
    )
  }

  claim if unit is :amount(_, _) { (result is not none) == is_same_kind(notation, unit) }
  claim if unit is :amount(_, _) and result is some(level) {
    is_same_amount(level, notation, value.top.value(), value.bottom.value(), unit)
  }

  match (notation, unit) {
    (:percent, :rate(rate)) => in_points(rate, value)
    (:basis_points, :rate(rate)) => in_basis_points(rate, value)
    (:amount("", 0), :rate(:basis_points(_))) => value
    else => amount_in(notation, unit, value)
  }
}

// The distance between two figures, times both their bottoms.
spec fn scaled_gap(a: Fraction, b: Fraction) -> Int {
  difference = a.top.value() * b.bottom.value() - b.top.value() * a.bottom.value()
  max(difference, -difference)
}

// The size of a change, without its sign, as a sentence with this notation counts it.
pub fn change_in(notation: Notation, unit: Unit, now: Fraction, base: Fraction) -> Fraction {
  // A percent is always a share of the base, even for a rate.
  claim if notation is :percent {
    succeeds == (base.top.value() > 0)
      and if succeeds {
        is_ratio(result, 100 * scaled_gap(now, base), now.bottom.value() * base.top.value())
      }
  }

  // Points are always a plain difference, and only a rate has percentage or basis points.
  claim if notation is :percentage_points | :basis_points { succeeds == (unit is :rate(_)) }
  claim if unit is :rate(rate) and notation is :percentage_points | :amount("points", 0) {
    succeeds
      and is_ratio(
        result,
        scaled_gap(now, base),
        now.bottom.value() * base.bottom.value() * per_point(rate),
      )
  }

  claim if unit is :rate(rate) and is_in_basis_points(notation, unit) {
    succeeds
      and is_ratio(
        result,
        100 * scaled_gap(now, base),
        now.bottom.value() * base.bottom.value() * per_point(rate),
      )
  }

  // An amount is a plain difference too, at the sentence's scale.
  claim if notation is :amount(_, _) {
    succeeds
      == (is_same_kind(notation, unit)
        or is_in_basis_points(notation, unit)
        or (unit is :rate(_) and notation is :amount("points", 0)))
  }

  claim if succeeds and is_same_kind(notation, unit) {
    is_same_amount(
      result,
      notation,
      scaled_gap(now, base),
      now.bottom.value() * base.bottom.value(),
      unit,
    )
  }

  gap = now.minus(base).abs()
  match (notation, unit) {
    (:percent, _) => gap.percent_of(base) else fail Mismatch.no_base
    (:percentage_points | :amount("points", 0), :rate(rate)) => in_points(rate, gap)
    (:basis_points, :rate(rate)) => in_basis_points(rate, gap)
    (:amount("", 0), :rate(:basis_points(_))) => gap
    (:percentage_points | :basis_points, :amount(_, _)) => fail Mismatch.not_a_rate
    (:amount(_, _), _) => amount_in(notation, unit, gap) else fail Mismatch.other_unit
  }
}

// A shared place doesn't count: a figure that only equals the best isn't a record.
pub spec fn stands_at(value: Fraction, side: Side, rivals: [Fraction], place: Int) -> Bool {
  rivals.count(rival => lies_beyond(rival, side, value)) == place - 1
    and every rival in rivals { is_less(rival, value) or is_less(value, rival) }
}

pub fn has_place(value: Fraction, side: Side, rivals: [Fraction], place: Int) -> Bool {
  claim result == stands_at(value, side, rivals, place)
  claim if result and place == 1 {
    every rival in rivals { lies_beyond(value, side, rival) }
  }

  rivals.count(rival => is_beyond(rival, side, value)) + 1 == place
    and rivals.all(rival => rival.compare(value) != 0)
}

// No two figures can both be confirmed as the best.
pub proof fn first_place_is_unshared(
  a: Fraction,
  b: Fraction,
  side: Side,
  a_rivals: [Fraction],
  b_rivals: [Fraction],
) {
  require a_rivals.has(b), b_rivals.has(a)

  claim not (has_place(a, side, a_rivals, 1) and has_place(b, side, b_rivals, 1))
}

// However the glossary is set, one change is never both an improvement and a worsening.
pub proof fn no_change_is_both_better_and_worse(now: Fraction, base: Fraction, better: Better) {
  claim not (relates(now, :moved(:better), base, better) == true
    and relates(now, :moved(:worse), base, better) == true)
}
