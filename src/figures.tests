const measures = "measure,aliases,unit,better\nRevenue,sales,£m,higher\nMargin,,%,higher\n"

fn load(tables: [Str]) -> Figures {
  var figures = Figures.new()
  for index, text in tables {
    figures.add_table("t{index}.csv", text, glossary.parse(measures))
  }

  figures
}

fn shown(figures: Figures, measure: Str, division: Str, basis: Basis, period: Str) -> Text? {
  entry = try figures.cell(Series { measure, division, basis }, try periods.parse(period)).entry
  "{entry.number} at {entry.place}"
}

test "figures are found across tables, in any order of columns" {
  figures = load([
    "Measure,Division,Basis,Q2 2026,Q1 2026,\nsales,Retail,,2.0,1,\nRevenue,RETAIL,Budget,3,,\n",
    "2025,measure\n12.5%,Margin\n",
  ])

  expect shown(figures, "Revenue", "Retail", :actual, "Q2 2026") == "2.0 at t0.csv D2"
  expect shown(figures, "Revenue", "Retail", :budget, "Q2 2026") == "3 at t0.csv D3"
  expect shown(figures, "Revenue", "Retail", :budget, "Q1 2026") is none
  expect shown(figures, "Margin", group, :actual, "2025") == "12.5 at t1.csv A2"
  expect figures.divisions.values() == ["Retail"]

  budget = Series { measure: "Revenue", division: "Retail", basis: :budget }
  expect figures.first_column(budget, :quarter) == periods.parse("Q1 2026")
}

test "cells are read as spreadsheets write them" {
  figures =
    load(["measure,2026\nRevenue,\"{each("-1200.5", "(1,200.5)", "-£1,200.5m", "−1200.5")}\""])
  expect shown(figures, "Revenue", group, :actual, "2026") == "-1,200.5 at t0.csv B2"
}

test "a placeholder is missing, and not zero" {
  figures = load(["measure,2026\nRevenue,{each("", "-", "N/A", "tbc")}"])
  expect shown(figures, "Revenue", group, :actual, "2026") is none
}

test "a cell that could be misread is refused" {
  cell = each("12,5", "5%", "$5", "£5k", "1 200", "(-5)", "5e3", "#REF!", "1.2.3", "5-")
  expect load(["measure,2026\nRevenue,\"{cell}\""]) fails sheets.Mistake { row: 2, .. }
}

test "a row or a column that can't be placed is refused" {
  row = each("Profit,Retail,actual,1", "Revenue,,actual,1", "Revenue,Retail,hope,1")
  expect load(["measure,division,basis,2026\n{row}"]) fails sheets.Mistake { row: 2, .. }
  expect load(["measure,Q3\nRevenue,1"]) fails sheets.Mistake { row: 1, .. }
}

test "a column or a row that could mean two things is refused" {
  expect load(["measure,basis,Basis,2026\nRevenue,actual,budget,1"]) fails sheets.Mistake {
    row: 1,
    message: `there are two "basis" columns`,
  }

  shared = glossary.parse("measure,aliases,unit,better\nGross,margin,%,higher\nNet,margin,%,higher")
  var figures = Figures.new()
  expect figures.add_table("t.csv", "measure,2026\nMargin,1", shared) fails sheets.Mistake {
    row: 2,
    message: `"Margin" is an alias of several measures`,
  }
}

test "two tables may repeat a figure, but not disagree" {
  _ = load(["measure,2026\nRevenue,1", "measure,division,2026\nRevenue,Total,1.0"])
  expect load(["measure,2026\nRevenue,1", "measure,2026\nsales,2"]) fails sheets.Mistake {
    row: 2,
    message: "B2 has 2, but t0.csv B2 has 1 for the same figure",
  }
}

test "no month with FY is a column, however it's written, and other periods with FY are" {
  form = each("# FY26", "# FY2026", "FY26 #", "#-FY26", "FY26-#", "# of FY 26", "# fy'26")
  month = each("Jan", "May", "Sept.", "December")
  for heading in [form, "# (FY26)", "# FY25/26"].map(each => each.replace("#", month)) {
    message = {
      _ = load(["measure,{heading}\nRevenue,1"])
      ""
    } catch mistake {
      mistake.message
    }

    expect message.starts_with("\"{heading}\"") and message.contains("calendar")
  }

  for (heading, period) in [
    (form.replace("#", "Q4"), "Q4 2026"),
    (form.replace("#", "H1"), "H1 2026"),
    ("FY26", "2026"),
  ] {
    expect shown(load(["measure,{heading}\nRevenue,1"]), "Revenue", group, :actual, period)
      is not none
  }
}

test "a rate's cell can't be in the other unit for rates" {
  (unit, cell) = each(("bps", "1.25%"), ("%", "125bps"))
  spread = glossary.parse("measure,unit,better\nSpread,{unit},higher")
  var figures = Figures.new()
  expect figures.add_table("t.csv", "measure,2026\nSpread,{cell}", spread) fails sheets.Mistake {
    row: 2,
    ..,
  }
}
