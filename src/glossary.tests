const header = "measure,aliases,unit,better\n"

test "a measure is found by its name or an alias" {
  glossary = parse("{header}Revenue,sales; Turnover; revenue,£m,Higher\n")
  expect glossary.find(each("revenue", "Sales", "TURNOVER"))
    == [Measure { name: "Revenue", unit: :amount("£", 6), better: :higher }]
  expect glossary.find("profit").is_empty()
}

test "a shared alias keeps all its measures" {
  glossary = parse("{header}Gross margin,margin,%,higher\nNet margin,margin,%,higher\n")
  expect glossary.find("margin").map(measure => measure.name) == ["Gross margin", "Net margin"]
}

test "a mistake is refused with its row" {
  row = each(",,£m,higher", "revenue,,£m,higher", "Costs,,£ $,lower", "Costs,,£m,", "Costs,,£m,up")
  expect parse("{header}Revenue,,£m,higher\n{row}") fails sheets.Mistake { row: 3, .. }
  expect parse("measure,unit\n") fails sheets.Mistake {
    message: "there is no \"better\" column",
    ..,
  }
}
