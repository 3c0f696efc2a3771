// Tables that are made from a few numbers, so that a test can work out the verdict for itself.
import /src/figures
import /src/samples

// Few values, so that ties are common.
pub type Figure = Int where 1 <= it <= 3

// A table of one row, whose last figure is for Q3 2026.
pub fn history_table(measure: Str, history: [Figure?]) -> Text {
  last = samples.period("Q3 2026")
  headings = List.filled_by(history.size, at => ",{last.back(history.size - 1 - at)}")
  cells = history.map(figure => if figure is some(n) { ",{n}" } else { "," })
  "measure{headings.join("")}\n{measure}{cells.join("")}"
}

// The figure from `back` quarters ago.
pub fn ago(history: [Figure?], back: Int) -> Int? { try try history.get(history.size - 1 - back) }

// Every history of up to `longest` quarters, with gaps.
pub fn all_histories(longest: Int) -> List<List<Figure?>> {
  var histories: List<List<Figure?>> = [[]], at = 0
  choices: List<Figure?> = [none, 1, 2, 3]
  while histories[at].size < longest {
    for choice in choices { histories.push(histories[at] + [choice]) }
    at += 1
  }

  histories
}

pub type Tenths = Int where 1 <= it <= 2000

pub type Places = Int where 0 <= it <= 2

pub fn decimal(digits: Int, places: Int) -> Text {
  scale = 10.pow(places)
  if places == 0 { "{digits}" } else { "{digits / scale}.{(digits % scale).zero_pad(places)}" }
}

// The distance from `base` to `now`, rounded to tenths of a percent.
pub fn percent_from(base: Tenths, now: Tenths) -> Int {
  (2000 * (now - base).abs() + base) / (2 * base)
}

// Tables for Revenue, where higher is better, and Churn, where lower is, with the same figures.
pub fn gap_table(before: Tenths, now: Tenths, planned: Tenths, basis: Str = "budget") -> Text {
  rows = ["Revenue", "Churn"].map(
    name => "\n{name},actual,{decimal(before, 1)},{decimal(now, 1)}"
      + "\n{name},{basis},,{decimal(planned, 1)}"
  )
  "measure,basis,Q2 2026,Q3 2026{rows.join("")}"
}

// Revenue rose or fell, to above or below its budget. The gap is always £2m, which is 4%.
pub fn gap_tables() -> List<Text> {
  [(400, 520), (600, 520), (400, 480), (600, 480)].map(
    ((before, now)) => gap_table(before, now, 500)
  )
}

// In each measure the figure rose from 50 to 55, and each kind of target was 52.
pub fn all_targets_table() -> Text {
  rows = ["Revenue", "Churn"].flat_map(
    name => figures.Basis.all.map(
      basis => "\n{name},{basis.name},50,{if basis is :actual { 55 } else { 52 }}"
    )
  )
  "measure,basis,Q2 2026,Q3 2026{rows.join("")}"
}

pub const grid_divisions: List<Text> = ["Group", "Retail", "Online"]

pub const grid_measures: List<Text> = ["Revenue", "Costs"]

// Each cell has its own number, so one that's shown can be told from all the rest.
pub fn grid_figure(measure: Int, division: Int, basis: figures.Basis, column: Int) -> Int {
  10_000 * (measure + 1) + 1000 * division + 100 * Int(basis) + column
}

// The headings are oldest first, but the table has them the other way round.
pub fn grid_table(headings: [Text]) -> Text {
  var text = "basis,{headings.reversed().join(",")},division,measure"
  for m, measure in grid_measures {
    for d, division in grid_divisions {
      for basis in figures.Basis.all {
        cells = List.filled_by(headings.size, column => "{grid_figure(m, d, basis, column)}")
        text += "\n{basis.name},{cells.reversed().join(",")},{division},{measure}"
      }
    }
  }

  text
}

pub table Calendar | per_year: Int | previous: Str  | headings: Str {
  quarters         | 4             | "last quarter" | "Q1 2025,Q2 2025,Q3 2025,Q4 2025,Q1 2026,Q2 2026"
  halves           | 2             | "prior period" | "H2 2024,H1 2025,H2 2025,H1 2026"
  years            | 1             | "last year"    | "FY23,FY24,FY25,FY26"
  months           | 12            | "last month"   | "Dec 2024,Jan 2025,Feb 2025,Mar 2025,Apr 2025,May 2025,Jun 2025,Jul 2025,Aug 2025,Sep 2025,Oct 2025,Nov 2025,Dec 2025,Jan 2026"
}
