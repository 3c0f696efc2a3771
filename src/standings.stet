// Judges a figure's place among others.
part of judge

// Returns none if any cell is missing.
fn values_of(cells: [Cell]) -> List<Fraction>? {
  claim (result is none) == cells.any(cell => cell.entry is none)
  claim if result is some(values) {
    values.size == cells.size and every at in 0..cells.size { values[at] == value_of(cells[at]) }
  }

  if cells.any(cell => cell.entry is none) { return none }
  cells.map(value_of)
}

fn value_of(cell: Cell) -> Fraction {
  entry = cell.entry else panic("the caller has seen that the cell has an entry")
  entry.number.value()
}

// How many periods before the subject's the window covers. A record needs something to beat.
fn reach(subject: Subject, window: Window, tables: Figures) -> Int {
  claim result == truth.reach(subject, window, tables)

  period = subject.period
  match window {
    :ever => {
      first = tables.first_column(actuals(subject), period.length) else return 1
      max(period.number - first.number, 1)
    }
    :since(back) => back
    :last(count) => count - 1
  }
}

// The subject's cell and the `earlier` ones before it, oldest first.
fn history(subject: Subject, earlier: Int, tables: Figures) -> List<Cell> {
  claim result.size == earlier + 1
  claim every at in 0..result.size {
    truth.is_cell(result[at], subject, truth.actual(earlier - at), tables)
  }

  List.filled_by(
    earlier + 1,
    at => tables.cell(actuals(subject), subject.period.back(earlier - at)),
  )
}

fn is_record(value: Fraction, side: Side, rivals: [Fraction], place: Int, window: Window) -> Bool {
  claim result
    == if window is :since(_) {
      every at, rival in rivals { decide.lies_beyond(value, side, rival) == (at > 0) }
    } else {
      decide.stands_at(value, side, rivals, place)
    }

  if window is not :since(_) { return decide.has_place(value, side, rivals, place) }

  // "The highest since Q1" also says that Q1 was at least as high.
  decide.has_place(value, side, rivals[1..], 1) and not decide.is_beyond(value, side, rivals[0])
}

fn judge_record(subject: Subject, place: Place, window: Window, tables: Figures) -> Finding {
  spec own = truth.score(subject, truth.actual(0), tables)
  spec better = subject.measure.better
  claim result.verdict == truth.of_record(subject, place, window, tables)

  // No table has an earlier figure that equals or beats a confirmed record, however long ago.
  claim if result.verdict is :confirmed and window is :ever and place.number == 1 {
    every back: Int {
      if back > 0 and truth.score(subject, truth.actual(back), tables) is some(rival) {
        truth.beats(own, rival, place.direction, better)
      }
    }
  }

  // A confirmed "highest since" beats at least one earlier figure.
  claim if result.verdict is :confirmed and window is :since(_) {
    truth.beats(own, truth.score(subject, truth.actual(1), tables), place.direction, better)
  }

  // The figure is shown, and so is each one that it fails to beat.
  claim if result.verdict is not :unchecked {
    every back in 0..=truth.reach(subject, window, tables) {
      truth.beats(own, truth.score(subject, truth.actual(back), tables), place.direction, better)
        or truth.shows(result.cells, subject, truth.actual(back), tables)
    }
  }

  earlier = reach(subject, window, tables)
  cells = history(subject, earlier, tables)
  values = values_of(cells) else return Finding.missing(cells)
  side = decide.side_of(place.direction, subject.measure.better)
    else return Finding.unchecked(wording.no_preference(subject), [cells[earlier]])

  (value, rivals) = (values[earlier], values[..earlier])
  spec scores = truth.earlier_scores(subject, earlier, tables)
  prove is_score(value, own) and are_scores(rivals, scores)
  proof places_agree(value, rivals, own, scores, place, better, side)
  holds = is_record(value, side, rivals, place.number, window)
  prove holds == truth.is_record(own, scores, place, window, better)
  prove every back in 1..=earlier {
    scores[earlier - back] == truth.score(subject, truth.actual(back), tables)
  }

  var shows = "{wording.series_name(subject)} in {subject.period} was {wording.standing(value, side, rivals)} "
    + "of the {cells.size} {subject.period.length.noun}s from {cells[0].period}"
    + wording.preference(subject, :moved(place.direction))
  if window is :since(_) and decide.is_beyond(value, side, rivals[0]) {
    shows += "; it passed {cells[0].period} too"
  }

  Finding.decided(holds, shows, contenders(cells, values, value, side, window is :since(_)))
}

// Keeps the cells that equal or beat the figure, and the best of the rest.
fn contenders(
  cells: [Cell],
  values: [Fraction],
  value: Fraction,
  side: Side,
  keeps_first: Bool,
) -> List<Cell> {
  require cells.size == values.size

  claim every at, cell in cells {
    decide.lies_beyond(value, side, values[at]) or result.has(cell)
  }

  claim every cell in result { cells.has(cell) }

  var runner_up: Size? = none
  for at, rival in values {
    if decide.is_beyond(value, side, rival)
        and not (runner_up is some(best) and decide.is_beyond(values[best], side, rival)) {
      runner_up = at
    }
  }

  var kept = List<Cell>()
  for at, cell in cells {
    if not decide.is_beyond(value, side, values[at])
        or at == runner_up
        or (keeps_first and at == 0) {
      kept.push(cell)
    }
  }

  kept
}

// The subject, and then the same measure and period for each other division in any table.
fn with_peers(subject: Subject, tables: Figures) -> List<Subject> {
  claim result == [subject] + truth.peers(subject, tables)

  others = tables.divisions.values().filter(name => name != subject.division)
  [subject] + others.map(division => Subject { ..subject, division })
}

const no_peers = "the tables have no other division to rank it against"

fn judge_ranking(subject: Subject, place: Place, tables: Figures) -> Finding {
  spec own = truth.score(subject, truth.actual(0), tables)
  spec better = subject.measure.better
  claim result.verdict == truth.of_ranking(subject, place, tables)
  claim every each in [subject] + truth.peers(subject, tables) {
    truth.shows(result.cells, each, truth.actual(0), tables)
  }

  cells = with_peers(subject, tables).map(each => own_cell(each, tables))
  values = values_of(cells) else return Finding.missing(cells)
  if cells.size == 1 { return Finding.unchecked(no_peers, cells) }
  side = decide.side_of(place.direction, subject.measure.better)
    else return Finding.unchecked(wording.no_preference(subject), cells)

  proof places_agree(
    values[0],
    values[1..],
    own,
    truth.peer_scores(subject, tables),
    place,
    better,
    side,
  )
  standing = wording.standing(values[0], side, values[1..])
  shows = "{wording.series_name(subject)} in {subject.period} was {standing} "
    + "of the {cells.size} divisions{wording.preference(subject, :moved(place.direction))}"
  Finding.decided(decide.has_place(values[0], side, values[1..], place.number), shows, cells)
}

// No other division in any table has a figure that equals or beats a confirmed first place.
pub proof fn first_place_overlooks_no_division(
  subject: Subject,
  place: Place,
  tables: Figures,
  division: Text,
) {
  require place.number == 1, division != subject.division, division != figures.group

  spec own = truth.score(subject, truth.actual(0), tables)
  spec rival = truth.score(Subject { ..subject, division }, truth.actual(0), tables)
  claim if judge_ranking(subject, place, tables).verdict is :confirmed and rival is not none {
    truth.beats(own, rival, place.direction, subject.measure.better)
  }

  if rival is not none {
    prove tables.divisions.values().has(division)
    prove truth.peers(subject, tables).has(Subject { ..subject, division })
    prove truth.peer_scores(subject, tables).has(rival)
  }
}

// Each subject's base, and then its own cell.
fn growth_cells(subjects: [Subject], reference: Reference, tables: Figures) -> List<Cell> {
  claim result.size == 2 * subjects.size
  claim every at, each in subjects {
    truth.is_cell(result[2 * at], each, truth.counterpart(reference, 0), tables)
      and truth.is_cell(result[2 * at + 1], each, truth.actual(0), tables)
  }

  var cells = List<Cell>()
  for each in subjects {
    cells.extend([reference_cell(each, reference, tables), own_cell(each, tables)])
  }

  cells
}

fn growth(now: Fraction, base: Fraction) -> Fraction? {
  spec top = now.top.value() * base.bottom.value() - base.top.value() * now.bottom.value()
  claim (result is none) == (base.top.value() <= 0)
  claim if result is some(percent) {
    exact.is_ratio(percent, 100 * top, now.bottom.value() * base.top.value())
  }

  now.minus(base).percent_of(base)
}

// Growth is the percent change, and a division that didn't grow isn't even the slowest-growing.
fn judge_growth_ranking(
  subject: Subject,
  place: Place,
  reference: Reference,
  tables: Figures,
) -> Finding {
  claim result.verdict == truth.of_growth_ranking(subject, place, reference, tables)
  claim every each in [subject] + truth.peers(subject, tables) {
    truth.shows(result.cells, each, truth.counterpart(reference, 0), tables)
      and truth.shows(result.cells, each, truth.actual(0), tables)
  }

  subjects = with_peers(subject, tables)
  cells = growth_cells(subjects, reference, tables)
  spec scores = truth.peer_growths(subject, reference, tables)
  prove every at in 1..subjects.size {
    scores[at - 1] == truth.growth(subjects[at], reference, tables)
  }

  prove every at in 0..cells.size { at == 2 * (at / 2) or at == 2 * (at / 2) + 1 }
  prove every at in 0..cells.size {
    cells[at].entry is not none or truth.growth(subjects[at / 2], reference, tables) is none
  }

  values = values_of(cells) else return Finding.missing(cells)
  if subjects.size == 1 { return Finding.unchecked(no_peers, cells) }
  if subject.measure.unit is :rate(_) {
    return Finding.unchecked("a rate's growth could be in percent or in points", cells)
  }

  var growths = List<Fraction>(), listed = List<Text>()
  for at, each in subjects {
    invariant growths.size == at
    invariant every done in 0..at {
      is_score(growths[done], truth.growth(subjects[done], reference, tables))
    }

    (base, now) = (values[2 * at], values[2 * at + 1])
    percent =
      growth(now, base) else return Finding.unchecked(wording.mismatch(subject, :no_base), cells)
    listed.push("{each.division} {percent.rounded(1)}%")
    growths.push(percent)
  }

  side = decide.side_of(place.direction, subject.measure.better)
    else return Finding.unchecked(wording.no_preference(subject), cells)
  spec own = truth.growth(subject, reference, tables)
  proof places_agree(growths[0], growths[1..], own, scores, place, subject.measure.better, side)
  holds = decide.has_place(growths[0], side, growths[1..], place.number)
    and growths[0].compare(Fraction.whole(0)) > 0
  standing = wording.standing(growths[0], side, growths[1..])
  shows = "the change in {wording.series_name(subject)} from {cells[0].period} to {subject.period} "
    + "was {standing} of the divisions: {listed.join(", ")}"
  Finding.decided(holds, shows, cells)
}
