fn period(text: Str) -> Period { parse(text) else panic("not a period") }

fn resolved(text: Str, latest: Str) -> Text {
  (name, _) = name_at(tokens.words(text)) else panic("not a name")
  "{name.resolve(period(latest))}"
}

test "a period has many spellings" {
  expect "{period(each("Q3 2026", "2026-Q3", "2026q3", "Q3 FY26", "FY26 Q3", "Q3-26", "Q3'26"))}"
    == "Q3 2026"
  expect "{period(each("Sep 2026", "September 2026", "Sept. 2026", "Sep-26", "2026-09"))}"
    == "Sep 2026"
  expect "{period(each("2026", "FY2026", "FY26"))}" == "2026"
  expect "{period("H2 2026")}" == "H2 2026"
}

test "anything else is refused" {
  expect parse(each("", "Q3", "Q5 2026", "Q0 2026", "2026-13", "26", "Q3 2026 budget", "2025/26"))
    is none
}

test "stepping back crosses a year's start" {
  expect "{period("Q1 2026").back(1)}" == "Q4 2025"
  expect "{period("Jan 2026").back(13)}" == "Dec 2024"
}

test "a name without a year is the latest that has ended" {
  expect resolved("Q3", "Q3 2026") == "Q3 2026"
  expect resolved("Q4", "Q3 2026") == "Q4 2025"
  expect resolved("September", "Q3 2026") == "Sep 2026"
  expect resolved("H2", "Q3 2026") == "H2 2025"
  expect resolved("Q4 of 2030", "Q3 2026") == "Q4 2030"
}
