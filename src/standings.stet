// Judges a figure's place among others.
part of judge

// Returns none if any cell is missing.
fn values_of(cells: [Cell]) -> List<Fraction>? {
  if cells.any(cell => cell.entry is none) { return none }
  cells.map(value_of)
}

fn value_of(cell: Cell) -> Fraction {
  entry = cell.entry else panic("the caller has seen that the cell has an entry")
  entry.number.value()
}

// How many periods before the subject's the window covers. A record needs something to beat.
fn reach(subject: Subject, window: Window, tables: Figures) -> Int {
  period = subject.period
  match window {
    :ever => {
      first = tables.first_column(actuals(subject), period.length) else return 1
      max(period.number - first.number, 1)
    }
    :since(start) => period.number - start.number
    :last(count) => count - 1
  }
}

fn judge_record(subject: Subject, place: Place, window: Window, tables: Figures) -> Finding {
  earlier = reach(subject, window, tables)
  cells = List.filled_by(
    earlier + 1,
    at => tables.cell(actuals(subject), subject.period.back(earlier - at)),
  )
  values = values_of(cells) else return Finding.missing(cells)
  side = decide.side_of(place.direction, subject.measure.better)
    else return Finding.unchecked(wording.no_preference(subject), [cells[earlier]])

  (value, rivals) = (values[earlier], values[..earlier])
  holds = if window is :since(_) {
    // "The highest since Q1" also says that Q1 was at least as high.
    decide.has_place(value, side, rivals[1..], 1) and not decide.is_beyond(value, side, rivals[0])
  } else {
    decide.has_place(value, side, rivals, place.number)
  }

  var shows = "{wording.series_name(subject)} in {subject.period} was {wording.standing(value, side, rivals)} "
    + "of the {cells.size} {subject.period.length.noun}s from {cells[0].period}"
    + wording.preference(subject, :moved(place.direction))
  if window is :since(_) and decide.is_beyond(value, side, rivals[0]) {
    shows += "; it passed {cells[0].period} too"
  }

  Finding.decided(holds, shows, contenders(cells, value, side, window is :since(_)))
}

// Keeps the cells that equal or beat the figure, and the best of the rest.
fn contenders(cells: [Cell], value: Fraction, side: Side, keeps_first: Bool) -> List<Cell> {
  var runner_up: Cell? = none
  for cell in cells {
    if decide.is_beyond(value, side, value_of(cell))
        and not (runner_up is some(best)
          and decide.is_beyond(value_of(best), side, value_of(cell))) {
      runner_up = cell
    }
  }

  cells.filter(
    cell => not decide.is_beyond(value, side, value_of(cell))
      or cell == runner_up
      or (keeps_first and cell == cells[0])
  )
}
