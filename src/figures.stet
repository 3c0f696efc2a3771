// The tables: a row for each measure, division and basis, and a column for each period.
import ./exact { Printed }
import ./glossary { Glossary, Measure }
import ./periods { Length, Period }
import ./sheets
import ./tokens
import ./units { Unit }

// The division that stands for the whole business. Its figures are supplied, and never summed.
pub const group = "Group"

// A row is the group's if its division has only these words. In a report, "total" may be a
// division's too, so the vocabulary gives each list its own term.
pub const group_words: List<Text> = ["group", "company", "consolidated"]
pub const total_words: List<Text> = ["total", "overall"]

pub type Basis = actual | budget | plan | target | forecast
pub data Series { measure: Text, division: Text, basis: Basis }

// `place` is the file and the cell, as in "figures.csv D7".
pub data Entry { number: Printed, unit: Unit, place: Text }

// A cell that's blank, or that no table has, has no entry.
pub data Cell { series: Series, period: Period, entry: Entry? }

pub type Figures {
  entries: Map<(Series, Period), Entry> = Map(),
  first_columns: Map<(Series, Length), Period> = Map(),
  pub readonly divisions: Map<Text, Text> = Map(),  // From key to name, without the group.
}
  // A record that goes back to its row's first column overlooks no figure, and nor does a ranking
  // against `divisions`.
  claim every key, _ in @entries {
    @has_column_by(key.0, key.1) and @has_division(key.0.division)
  }

spec fn Figures.has_column_by(self, series: Series, period: Period) -> Bool {
  @first_columns.get((series, period.length)) is some(first) and first.number <= period.number
}

spec fn Figures.has_division(self, name: Str) -> Bool {
  name == group or @divisions.values().has(name)
}

pub fn Figures.new() -> Figures { Figures {} }

pub spec fn Figures.entry(self, series: Series, period: Period) -> Entry? {
  @entries.get((series, period))
}

pub fn Figures.cell(self, series: Series, period: Period) -> Cell {
  Cell { series, period, entry: @entries.get((series, period)) }
}

// The earliest period of this length that a table has a column for, even if the cell is blank.
pub fn Figures.first_column(self, series: Series, length: Length) -> Period? {
  @first_columns.get((series, length))
}

// `file` is only used to say where each figure came from.
pub fn Figures.add_table(edit self, file: Str, text: Str, glossary: Glossary) {
  sheet = sheets.parse(text)
  measure_column = sheet.required_column("measure")
  division_column = sheet.column("division")
  basis_column = sheet.column("basis")
  columns = period_columns(sheet, [measure_column, division_column, basis_column])

  for row in sheet.rows {
    measure = row_measure(row, measure_column, glossary)
    division = if division_column is some(at) { @add_division(row, at) } else { group }
    series = Series { measure: measure.name, division, basis: row_basis(row, basis_column) }
    for (column, period) in columns {
      @add_column(series, period)
      written = row.cells[column]
      if is_blank(written) { continue }
      name = sheets.cell_name(column, row.number)
      number = parse_number(written, measure.unit) else fail row.mistake(
        "{name} has \"{written}\", which isn't a figure in {measure.name}'s unit"
      )
      entry = Entry { number, unit: measure.unit, place: "{file} {name}" }
      if @add_entry(series, period, entry) is some(kept) {
        fail row.mistake(
          "{name} has {number}, but {kept.place} has {kept.number} for the same figure"
        )
      }
    }
  }
}

fn Figures.add_column(edit self, series: Series, period: Period) {
  claim @has_column_by(series, period)
  claim identical(self, Figures { ..old self, first_columns: @first_columns })

  edit first = @first_columns.get_or_insert((series, period.length), period)
  if period.number < first.number { first = period }
}

// Keeps the first entry for each cell, and returns it if this one disagrees.
fn Figures.add_entry(edit self, series: Series, period: Period, take entry: Entry) -> Entry? {
  proved require @has_column_by(series, period), @has_division(series.division)

  claim identical(self, Figures { ..old self, entries: @entries })

  value = entry.number.value()
  kept = @entries.get_or_insert((series, period), entry)
  if kept.number.value().compare(value) == 0 { none } else { kept }
}

// Returns the division's name as it was first spelled.
fn Figures.add_division(edit self, row: sheets.Row, column: Size) -> Text {
  claim if succeeds { @has_division(result) }

  key = tokens.key(row.cells[column])
  if key.is_empty() {
    fail row.mistake("the division is blank. For the whole business, write {group}")
  }

  if key.words().all(word => group_words.has(word) or total_words.has(word)) { return group }

  @divisions.get_or_insert(key, row.cells[column])
}

fn period_columns(sheet: sheets.Sheet, others: [Size?]) -> List<(Size, Period)> {
  var columns = List<(Size, Period)>()
  for column, heading in sheet.header.cells {
    if others.has(column) { continue }
    if heading.is_empty() and sheet.rows.all(row => row.cells[column].is_empty()) { continue }
    period = periods.parse(heading) else fail sheet.header.mistake(
      periods.financial_month_mistake(heading)
        else "\"{heading}\" isn't a period, such as Q3 2026, Sep 2026 or FY26"
    )
    columns.push((column, period))
  }

  columns
}

fn row_measure(row: sheets.Row, column: Size, glossary: Glossary) -> Measure {
  name = row.cells[column]
  match glossary.find(name) {
    [measure] => measure
    [] => fail row.mistake("\"{name}\" isn't in the glossary")
    else => fail row.mistake("\"{name}\" is an alias of several measures")
  }
}

fn row_basis(row: sheets.Row, column: Size?) -> Basis {
  name = row.cell(column)
  if name.is_empty() { return :actual }
  Basis.from_name(name.lower_ascii())
    else fail row.mistake("\"{name}\" isn't actual, budget, plan, target or forecast")
}

fn is_blank(written: Str) -> Bool {
  written.lower_ascii() is "" | "-" | "–" | "—" | "n/a" | "na" | "#n/a" | "tbc" | "tbd"
}

// A cell may repeat its unit, or part of it, and may put a negative number in parentheses.
fn parse_number(written: Str, unit: Unit) -> Printed? {
  words = tokens.words(written)
  is_bracketed = words is ["(", .., ")"]
  inner = if is_bracketed { words[1..words.size - 1] } else { words[..] }
  labels: List<Text> = if unit is :amount(label, _) { [label] } else { [] }
  (quantity, size) = try units.quantity_at(inner, labels)
  is_in_unit = match (quantity.notation, unit) {
    (:percent, :rate(:percent)) | (:basis_points, :rate(:basis_points(_))) | (:amount("", 0), _) =>
      true
    (:amount(label, scale), :amount(unit_label, unit_scale)) => (label.is_empty()
        or units.is_same_label(label, unit_label))
      and (scale == 0 or scale == unit_scale)
    else => false
  }

  if size < inner.size or not is_in_unit { return none }
  if not is_bracketed { return quantity.number }
  if quantity.number.digits.negative { none } else { quantity.number.negated() }
}
