// Recomputes a statement from the tables.
import ./decide
import ./figures { Cell, Figures, Series }
import ./findings { Finding }
import ./statements { Comparison, Extent, Reference, Statement, Subject }
import ./wording

pub fn judge(statement: Statement, tables: Figures) -> Finding {
  subject = statement.subject
  match statement.assertion {
    :level(extent, at) => judge_level(subject, extent, at, tables)
    :comparison(comparison) => judge_comparison(subject, comparison, tables)
  }
}

fn actuals(subject: Subject) -> Series {
  Series { measure: subject.measure.name, division: subject.division, basis: :actual }
}

fn own_cell(subject: Subject, tables: Figures) -> Cell {
  tables.cell(actuals(subject), subject.period)
}

fn reference_cell(subject: Subject, reference: Reference, tables: Figures) -> Cell {
  match reference {
    :earlier(lag) => tables.cell(actuals(subject), subject.period.back(lag))
    :planned(basis) => tables.cell(Series { ..actuals(subject), basis }, subject.period)
  }
}

fn judge_level(subject: Subject, extent: Extent, at: Reference?, tables: Figures) -> Finding {
  cell = if at is some(reference) {
    reference_cell(subject, reference, tables)
  } else {
    own_cell(subject, tables)
  }

  entry = cell.entry else return Finding.missing([cell])
  unit = subject.measure.unit
  actual = decide.level_in(extent.quantity.notation, unit, entry.number.value())
    else return Finding.unchecked(wording.mismatch(subject, :other_unit), [cell])

  basis = if at is some(:planned(planned)) { "the {planned.name} for " } else { "" }
  var shows = "{basis}{wording.series_name(subject)} was {unit.show(entry.number)} in {cell.period}"
  holds = decide.fits(actual, extent.bound, extent.quantity.number)
  if not holds and actual.rounded(extent.quantity.number.places) != entry.number {
    shows += "; {wording.as_printed(actual, extent)}"
  }

  Finding.decided(holds, shows, [cell])
}

fn judge_comparison(subject: Subject, comparison: Comparison, tables: Figures) -> Finding {
  cells = [reference_cell(subject, comparison.reference, tables), own_cell(subject, tables)]
  (some(base), some(now)) = (cells[0].entry, cells[1].entry) else return Finding.missing(cells)
  (base_value, now_value) = (base.number.value(), now.number.value())
  is_related = decide.relates(now_value, comparison.relation, base_value, subject.measure.better)
    else return Finding.unchecked(wording.no_preference(subject), cells)

  shows = wording.movement(subject, comparison.reference, now.number, base.number)
    + wording.preference(subject, comparison.relation)
  if not is_related { return Finding.decided(false, shows, cells) }
  extent = comparison.extent else return Finding.decided(true, shows, cells)

  notation = extent.quantity.notation
  size = decide.change_in(notation, subject.measure.unit, now_value, base_value) catch reason {
    why = "{wording.mismatch(subject, reason)}; {shows}"
    if reason is :not_a_rate { return Finding.decided(false, why, cells) }
    return Finding.unchecked(why, cells)
  }

  if decide.fits(size, extent.bound, extent.quantity.number) {
    return Finding.decided(true, shows, cells)
  }

  Finding.decided(false, "{shows}; {wording.as_printed(size, extent)}", cells)
}
