// The verdict that each kind of statement deserves, straight from the tables' figures. The judge is
// proved to agree with it. Nothing here runs, and nothing may call the judge's own helpers, or a
// slip in choosing a cell would be made in both.
import big
import ./decide
import ./exact { Fraction }
import ./figures { Basis, Cell, Entry, Figures, Series }
import ./findings { Verdict }
import ./glossary { Better }
import ./periods { Period }
import ./statements {
  Comparison, Direction, Extent, Place, Reference, Relation, Statement, Streak, Subject, Window,
}

// Where a figure is among the subject's own: its row, and how many periods before the subject's.
pub spec data Spot { basis: Basis, back: Int }

pub spec fn actual(back: Int) -> Spot { Spot { basis: :actual, back } }

// What the actual figure from `back` periods ago is compared with.
pub spec fn counterpart(reference: Reference, back: Int) -> Spot {
  match reference {
    :earlier(lag) => Spot { basis: :actual, back: back + lag }
    :planned(basis) => Spot { basis, back }
  }
}

pub spec fn entry(subject: Subject, spot: Spot, tables: Figures) -> Entry? {
  number = subject.period.number - spot.back
  if not Int.min_value() <= number <= Int.max_value() { return none }
  series = Series { measure: subject.measure.name, division: subject.division, basis: spot.basis }
  tables.entry(series, Period { length: subject.period.length, number })
}

pub spec fn figure(subject: Subject, spot: Spot, tables: Figures) -> Fraction? {
  (try entry(subject, spot, tables)).number.value()
}

// Whether a cell that's shown is the one at this spot, by both its labels and its figure.
pub spec fn is_cell(cell: Cell, subject: Subject, spot: Spot, tables: Figures) -> Bool {
  cell.series.measure == subject.measure.name
    and cell.series.division == subject.division
    and cell.series.basis == spot.basis
    and cell.period.length == subject.period.length
    and cell.period.number == subject.period.number - spot.back
    and cell.entry == entry(subject, spot, tables)
}

pub spec fn shows(cells: [Cell], subject: Subject, spot: Spot, tables: Figures) -> Bool {
  any cell in cells { is_cell(cell, subject, spot, tables) }
}

spec fn decided(is_true: Bool) -> Verdict {
  if is_true { :confirmed } else { :unsupported }
}

// Whether it takes an opinion that the glossary doesn't give.
pub spec fn lacks_opinion(subject: Subject, relation: Relation) -> Bool {
  subject.measure.better is :neither and relation is :moved(:better | :worse) | :met
}

pub spec fn level_spot(at: Reference?) -> Spot {
  if at is some(reference) { counterpart(reference, 0) } else { actual(0) }
}

pub spec fn of_level(subject: Subject, extent: Extent, at: Reference?, tables: Figures) -> Verdict {
  value = figure(subject, level_spot(at), tables) else return :unchecked
  level =
    decide.level_in(extent.quantity.notation, subject.measure.unit, value) else return :unchecked
  decided(decide.fits(level, extent.bound, extent.quantity.number))
}

pub spec fn of_comparison(subject: Subject, comparison: Comparison, tables: Figures) -> Verdict {
  now = figure(subject, actual(0), tables) else return :unchecked
  base = figure(subject, counterpart(comparison.reference, 0), tables) else return :unchecked

  // A size with a minus sign claims a fall of that size, if it can only be read one way.
  var relation = comparison.relation
  if comparison.extent is some(signed) and signed.quantity.has_minus {
    is_plain_change = relation is :moved(:up | :down) and not comparison.is_position
    if not is_plain_change or signed.bound is not :exactly { return :unchecked }
    relation = :moved(:down)
  }

  if lacks_opinion(subject, relation) { return :unchecked }
  if not decide.is_related(now, relation, base, subject.measure.better) { return :unsupported }
  Extent { bound, quantity } = comparison.extent else return :confirmed

  unit = subject.measure.unit
  if quantity.notation is :percentage_points | :basis_points and unit is not :rate(_) {
    return :unsupported
  }

  size = decide.change_in(quantity.notation, unit, now, base) catch _ { return :unchecked }
  number = if quantity.has_minus { quantity.number.negated() } else { quantity.number }
  decided(decide.fits(size, bound, number))
}

pub spec fn has_step(subject: Subject, streak: Streak, back: Int, tables: Figures) -> Bool {
  entry(subject, actual(back), tables) is not none
    and entry(subject, counterpart(streak.reference, back), tables) is not none
}

// Whether the step from `back` periods ago is as the streak says, or none if it lacks a figure.
pub spec fn step(subject: Subject, streak: Streak, back: Int, tables: Figures) -> Bool? {
  now = try figure(subject, actual(back), tables)
  base = try figure(subject, counterpart(streak.reference, back), tables)
  decide.is_related(now, streak.relation, base, subject.measure.better)
}

pub spec fn of_streak(subject: Subject, streak: Streak, tables: Figures) -> Verdict {
  count = streak.run.count
  if lacks_opinion(subject, streak.relation) { return :unchecked }
  if any back in 0..count { not has_step(subject, streak, back, tables) } { return :unchecked }
  if any back in 0..count { step(subject, streak, back, tables) == false } { return :unsupported }
  if not streak.run.is_exact { return :confirmed }

  // A "third straight" rise mustn't be a fourth.
  goes_further = step(subject, streak, count, tables) else return :unchecked
  decided(not goes_further)
}

// Whether both cells of the step from `back` periods ago are among those that are shown.
pub spec fn shows_step(
  cells: [Cell],
  subject: Subject,
  streak: Streak,
  back: Int,
  tables: Figures,
) -> Bool {
  shows(cells, subject, actual(back), tables)
    and shows(cells, subject, counterpart(streak.reference, back), tables)
}

// What figures are ranked by. The bottom is always positive.
pub spec data Score { top: Int, bottom: Int }

pub spec fn score(subject: Subject, spot: Spot, tables: Figures) -> Score? {
  number = (try entry(subject, spot, tables)).number
  Score { top: number.digits.value(), bottom: big.power(10, number.places) }
}

// Whether `a` comes strictly before `b` in a ranking that goes in this direction.
pub spec fn beats(a: Score?, b: Score?, direction: Direction, better: Better) -> Bool {
  (some(x), some(y)) = (a, b) else return false
  is_higher = y.top * x.bottom < x.top * y.bottom
  is_lower = x.top * y.bottom < y.top * x.bottom
  match direction {
    :up => is_higher
    :down => is_lower
    :better => (is_higher and better is :higher) or (is_lower and better is :lower)
    :worse => (is_lower and better is :higher) or (is_higher and better is :lower)
  }
}

// Whether just enough rivals beat a score for it to have this place, and none ties with it.
pub spec fn has_place(own: Score?, rivals: [Score?], place: Place, better: Better) -> Bool {
  rivals.count(rival => beats(rival, own, place.direction, better)) == place.number - 1
    and every rival in rivals {
      beats(rival, own, :up, better) or beats(rival, own, :down, better)
    }
}

// How many earlier periods a record is among. One for all time needs at least one to beat.
pub spec fn reach(subject: Subject, window: Window, tables: Figures) -> Int {
  match window {
    :ever => {
      series = Series { measure: subject.measure.name, division: subject.division, basis: :actual }
      first = tables.first_column(series, subject.period.length) else subject.period
      max(subject.period.number - first.number, 1)
    }
    :since(back) => back
    :last(count) => count - 1
  }
}

// The actual figures for `count` periods before the subject's, oldest first.
pub spec fn earlier_scores(subject: Subject, count: Int, tables: Figures) -> [Score?] {
  range_list(0, count).map(at => score(subject, actual(count - at), tables))
}

pub spec fn is_record(
  own: Score?,
  earlier: [Score?],
  place: Place,
  window: Window,
  better: Better,
) -> Bool {
  if window is not :since(_) { return has_place(own, earlier, place, better) }

  // "The highest since Q1" beats every period after Q1, and not Q1 itself.
  every at, rival in earlier { beats(own, rival, place.direction, better) == (at > 0) }
}

pub spec fn of_record(subject: Subject, place: Place, window: Window, tables: Figures) -> Verdict {
  own = score(subject, actual(0), tables)
  earlier = earlier_scores(subject, reach(subject, window, tables), tables)
  if own is none or earlier.has(none) { return :unchecked }
  if lacks_opinion(subject, :moved(place.direction)) { return :unchecked }
  decided(is_record(own, earlier, place, window, subject.measure.better))
}

// The same measure and period for each other division in any table.
pub spec fn peers(subject: Subject, tables: Figures) -> [Subject] {
  tables.divisions.values()
    .filter(name => name != subject.division)
    .map(division => Subject { ..subject, division })
}

spec fn of_scores(subject: Subject, place: Place, own: Score?, rivals: [Score?]) -> Verdict {
  if own is none or rivals.has(none) or rivals.size == 0 { return :unchecked }
  if lacks_opinion(subject, :moved(place.direction)) { return :unchecked }
  decided(has_place(own, rivals, place, subject.measure.better))
}

pub spec fn peer_scores(subject: Subject, tables: Figures) -> [Score?] {
  peers(subject, tables).map(peer => score(peer, actual(0), tables))
}

pub spec fn of_ranking(subject: Subject, place: Place, tables: Figures) -> Verdict {
  of_scores(subject, place, score(subject, actual(0), tables), peer_scores(subject, tables))
}

// The percent change, which needs a base above zero.
pub spec fn growth(subject: Subject, reference: Reference, tables: Figures) -> Score? {
  now = try score(subject, actual(0), tables)
  base = try score(subject, counterpart(reference, 0), tables)
  if base.top <= 0 { return none }
  Score {
    top: 100 * (now.top * base.bottom - base.top * now.bottom),
    bottom: now.bottom * base.top,
  }
}

pub spec fn peer_growths(subject: Subject, reference: Reference, tables: Figures) -> [Score?] {
  peers(subject, tables).map(peer => growth(peer, reference, tables))
}

pub spec fn of_growth_ranking(
  subject: Subject,
  place: Place,
  reference: Reference,
  tables: Figures,
) -> Verdict {
  if subject.measure.unit is :rate(_) { return :unchecked }
  own = growth(subject, reference, tables) else return :unchecked
  verdict = of_scores(subject, place, own, peer_growths(subject, reference, tables))

  // A division that didn't grow isn't even the slowest-growing.
  if verdict is :confirmed and own.top <= 0 { :unsupported } else { verdict }
}

pub spec fn of_statement(statement: Statement, tables: Figures) -> Verdict {
  subject = statement.subject
  match statement.assertion {
    :level(extent, at) => of_level(subject, extent, at, tables)
    :comparison(comparison) => of_comparison(subject, comparison, tables)
    :streak(streak) => of_streak(subject, streak, tables)
    :record(place, window) => of_record(subject, place, window, tables)
    :ranking(place, none) => of_ranking(subject, place, tables)
    :ranking(place, some(reference)) => of_growth_ranking(subject, place, reference, tables)
  }
}
