// Recomputes a statement from the tables.
part proofs/scores, standings

import ./decide { Side }
import ./exact { Fraction }
import ./figures { Cell, Figures, Series }
import ./findings { Finding }
import ./glossary { Better }
import ./statements {
  Comparison, Extent, Place, Reference, Relation, Statement, Streak, Subject, Window,
}
import ./truth
import ./wording

pub fn judge(statement: Statement, tables: Figures) -> Finding {
  claim result.verdict == truth.of_statement(statement, tables)

  subject = statement.subject
  match statement.assertion {
    :level(extent, at) => judge_level(subject, extent, at, tables)
    :comparison(comparison) => judge_comparison(subject, comparison, tables)
    :streak(streak) => judge_streak(subject, streak, tables)
    :record(place, window) => judge_record(subject, place, window, tables)
    :ranking(place, none) => judge_ranking(subject, place, tables)
    :ranking(place, some(reference)) => judge_growth_ranking(subject, place, reference, tables)
  }
}

fn actuals(subject: Subject) -> Series {
  Series { measure: subject.measure.name, division: subject.division, basis: :actual }
}

fn own_cell(subject: Subject, tables: Figures) -> Cell {
  tables.cell(actuals(subject), subject.period)
}

fn reference_cell(subject: Subject, reference: Reference, tables: Figures) -> Cell {
  match reference {
    :earlier(lag) => tables.cell(actuals(subject), subject.period.back(lag))
    :planned(basis) => tables.cell(Series { ..actuals(subject), basis }, subject.period)
  }
}

fn judge_level(subject: Subject, extent: Extent, at: Reference?, tables: Figures) -> Finding {
  claim result.verdict == truth.of_level(subject, extent, at, tables)
  claim result.cells.size == 1
    and truth.is_cell(result.cells[0], subject, truth.level_spot(at), tables)

  cell = if at is some(reference) {
    reference_cell(subject, reference, tables)
  } else {
    own_cell(subject, tables)
  }

  entry = cell.entry else return Finding.missing([cell])
  unit = subject.measure.unit
  actual = decide.level_in(extent.quantity.notation, unit, entry.number.value())
    else return Finding.unchecked(wording.mismatch(subject, :other_unit), [cell])

  basis = if at is some(:planned(planned)) { "the {planned.name} for " } else { "" }
  var shows = "{basis}{wording.series_name(subject)} was {unit.show(entry.number)} in {cell.period}"
  holds = decide.fits(actual, extent.bound, extent.quantity.number)
  if not holds and actual.rounded(extent.quantity.number.places) != entry.number {
    shows += "; {wording.as_printed(actual, extent)}"
  }

  Finding.decided(holds, shows, [cell])
}

fn judge_comparison(subject: Subject, comparison: Comparison, tables: Figures) -> Finding {
  spec base_spot = truth.counterpart(comparison.reference, 0)
  claim result.verdict == truth.of_comparison(subject, comparison, tables)
  claim result.cells.size == 2
    and truth.is_cell(result.cells[0], subject, base_spot, tables)
    and truth.is_cell(result.cells[1], subject, truth.actual(0), tables)

  // A size with a minus sign is never confirmed of a figure that rose or stayed level.
  claim if comparison.has_minus() and result.verdict is :confirmed {
    truth.figure(subject, base_spot, tables) is some(base)
      and truth.figure(subject, truth.actual(0), tables) is some(now)
      and exact.is_less(now, base)
  }

  cells = [reference_cell(subject, comparison.reference, tables), own_cell(subject, tables)]
  (some(base), some(now)) = (cells[0].entry, cells[1].entry) else return Finding.missing(cells)
  movement = wording.movement(subject, comparison.reference, now.number, base.number)
  if comparison.reads_two_ways() {
    return Finding.unchecked("{wording.two_ways}; {movement}", cells)
  }

  // "Grew -5%" and "fell -5%" both mean "fell 5%".
  relation = if comparison.has_minus() { Relation.moved(:down) } else { comparison.relation }
  (base_value, now_value) = (base.number.value(), now.number.value())
  is_related = decide.relates(now_value, relation, base_value, subject.measure.better)
    else return Finding.unchecked(wording.no_preference(subject), cells)

  shows = movement + wording.preference(subject, relation)
  if not is_related { return Finding.decided(false, shows, cells) }
  extent = comparison.extent else return Finding.decided(true, shows, cells)

  notation = extent.quantity.notation
  size = decide.change_in(notation, subject.measure.unit, now_value, base_value) catch reason {
    why = "{wording.mismatch(subject, reason)}; {shows}"
    if reason is :not_a_rate { return Finding.decided(false, why, cells) }
    return Finding.unchecked(why, cells)
  }

  if decide.fits(size, extent.bound, extent.quantity.unsigned()) {
    return Finding.decided(true, shows, cells)
  }

  correction = wording.as_printed(size, extent, is_fall: comparison.has_minus())
  Finding.decided(false, "{shows}; {correction}", cells)
}

// A gap to a target has the same verdict whatever the earlier periods, or any other cells, hold.
pub proof fn a_gap_rests_on_two_cells(
  subject: Subject,
  comparison: Comparison,
  basis: figures.Basis,
  a: Figures,
  b: Figures,
) {
  spec row = Series { measure: subject.measure.name, division: subject.division, basis: :actual }
  spec target = Series { ..row, basis }

  require comparison.reference == :planned(basis)
  require a.entry(row, subject.period) == b.entry(row, subject.period)
  require a.entry(target, subject.period) == b.entry(target, subject.period)

  claim if judge_comparison(subject, comparison, a) returns one
      and judge_comparison(subject, comparison, b) returns other {
    one.verdict == other.verdict
  }

  spec (now, base) = (truth.actual(0), truth.counterpart(comparison.reference, 0))
  prove truth.entry(subject, now, a) == truth.entry(subject, now, b)
  prove truth.entry(subject, base, a) == truth.entry(subject, base, b)
  prove truth.figure(subject, now, a) == truth.figure(subject, now, b)
}

// The two cells that decide one step of a streak, `back` periods before the subject's.
fn step_cells(subject: Subject, streak: Streak, back: Int, tables: Figures) -> (Cell, Cell) {
  claim truth.is_cell(result.0, subject, truth.counterpart(streak.reference, back), tables)
  claim truth.is_cell(result.1, subject, truth.actual(back), tables)

  then = Subject { ..subject, period: subject.period.back(back) }
  (reference_cell(then, streak.reference, tables), own_cell(then, tables))
}

// Returns none if the step can't be decided.
fn step_holds(subject: Subject, streak: Streak, back: Int, tables: Figures) -> Bool? {
  claim result
    == if truth.lacks_opinion(subject, streak.relation) {
      none
    } else {
      truth.step(subject, streak, back, tables)
    }

  (base, now) = step_cells(subject, streak, back, tables)
  now_value = (try now.entry).number.value()
  decide.relates(
    now_value,
    streak.relation,
    (try base.entry).number.value(),
    subject.measure.better,
  )
}

// The cells of the latest `steps` steps, oldest first.
fn streak_cells(subject: Subject, streak: Streak, steps: Int, tables: Figures) -> List<Cell> {
  spec is_complete = every back in 0..steps { truth.has_step(subject, streak, back, tables) }
  claim every back in 0..steps { truth.shows_step(result, subject, streak, back, tables) }
  claim result.all(cell => cell.entry is not none) == is_complete

  var cells = List<Cell>()
  for back in 0..steps {
    invariant every done in 0..back { truth.shows_step(cells, subject, streak, done, tables) }
    invariant every cell in cells { cell.entry is not none or not is_complete }

    (base, now) = step_cells(subject, streak, back, tables)
    cells.extend([base, now])
  }

  oldest_first(cells)
}

// Leaves out the repeats too.
fn oldest_first(take cells: List<Cell>) -> List<Cell> {
  claim every cell in result { (old cells).has(cell) }
  claim every cell in old cells { result.has(cell) }

  cells.sort_by(cell => (cell.period.number, cell.series.basis is :actual))
  cells.dedup()
  cells
}

fn judge_streak(subject: Subject, streak: Streak, tables: Figures) -> Finding {
  claim result.verdict == truth.of_streak(subject, streak, tables)
  claim every back in 0..streak.run.count {
    truth.shows_step(result.cells, subject, streak, back, tables)
  }

  // The step before an exact run is shown too, if that's what the verdict turns on.
  claim if streak.run.is_exact
      and not truth.lacks_opinion(subject, streak.relation)
      and every back in 0..streak.run.count { truth.step(subject, streak, back, tables) == true } {
    truth.shows_step(result.cells, subject, streak, streak.run.count, tables)
  }

  count = streak.run.count
  claimed_cells = streak_cells(subject, streak, count, tables)
  if claimed_cells.any(cell => cell.entry is none) { return Finding.missing(claimed_cells) }
  if step_holds(subject, streak, 0, tables) is none {
    return Finding.unchecked(wording.no_preference(subject), claimed_cells)
  }

  var length = 0
  while step_holds(subject, streak, length, tables) == true {
    invariant every back in 0..length { truth.step(subject, streak, back, tables) == true }

    length += 1
  }

  is_start_known = step_holds(subject, streak, length, tables) is not none
  shows = wording.run(subject, streak, length, is_start_known)
  if length < count { return Finding.decided(false, shows, claimed_cells) }
  if not streak.run.is_exact { return Finding.decided(true, shows, claimed_cells) }
  if length > count {
    return Finding.decided(false, shows, streak_cells(subject, streak, length, tables))
  }

  cells = streak_cells(subject, streak, count + 1, tables)
  if not is_start_known {
    return Finding.unchecked("{shows}, and the tables don't show where the run began", cells)
  }

  Finding.decided(true, shows, cells)
}
