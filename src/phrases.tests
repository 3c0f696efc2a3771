import ./samples

fn parsed(clause: Str) -> Parsed { parse(clause, samples.known_words().words(clause)) }

// Shows each phrase's words and kind, and then each stray.
fn outline(clause: Str) -> Text {
  found = parsed(clause)
  phrases = found.phrases.map(phrase => {
    kind = match phrase.form {
      :excess_change(_) => "excess change"
      :streak(run, _) => "streak of {run.count}"
      :place(placing, field) => "place {placing.number} of {field}"
      :level(_, at) => if at is some(counterpart) { "level at {counterpart}" } else { "level" }
      :change(change) =>
        "{if change.extent is none { "change" } else { "size" }} from {change.against}"
    }

    "[{clause[phrase.start..phrase.end]}: {kind}]"
  })

  (phrases + found.named.strays.map(word => "?{clause[word.start..word.end]}")).join("")
}

test "a change has a size, a new level and an old one" {
  expect outline("Revenue rose by about 5% to £5m from £4m in Q2")
    == "[rose by about 5%: size from baseline][to £5m: level][from £4m: level at baseline]"
  expect parsed("Revenue rose from £4m in Q2").named.period is none
  expect outline("Revenue growth in Q3 was 5%") == "[growth in Q3 was 5%: size from baseline]"
  expect outline("Revenue more than doubled") == "[more than doubled: size from baseline]"
}

test "a number before a comparison is its size" {
  expect outline("Revenue was £2m ahead of budget")
    == "[£2m ahead of budget: size from planned(budget)]"
  expect outline("Revenue was £50m up 4%") == "[was £50m: level][up 4%: size from baseline]"
  expect outline("Revenue of £50m beat the budget of £48m")
    == "[of £50m: level][beat the budget: change from planned(budget)][budget of £48m: level at planned(budget)]"
}

test "a word without a place is a stray" {
  expect outline("Revenue per store rose") == "[rose: change from baseline]?per?store"
  expect outline("Revenue rose 5-6%") == "[rose 5: size from baseline]?-6%"
  expect outline("Budget revenue was £5m") == "[was £5m: level]?Budget"
  expect outline("Revenue rose on price") == "[rose: change from baseline]?on?price"
}

test "a clause that says two things of one kind has a conflict" {
  clause = each(
    "Retail revenue rose in Online",
    "Q2 revenue rose in Q3",
    "Revenue rose year on year on Q2",
    "Revenue growth improved",
    "Revenue was £5m year on year",
  )

  expect parsed(clause).conflict is not none
}
