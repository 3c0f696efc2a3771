// Figures and sizes: their rounding, their units, and what a number is taken to be.
import server/scenarios { CommandResult, run_command }
import /src/findings { Verdict }
import /src/main { arguments, paragraphs, with_pack }
import /src/samples
import /src/vocabulary { spellings_where }
import ./helpers/checking { decided, misjudged, reviews, shows, verdicts }
import ./helpers/packs
import ./helpers/tables { Places, Tenths, decimal, percent_from }

test "each number in a board report's usual forms is checked" {
  form = each(
    "Revenue rose £4.5m (#%).|4.5|4.6",
    "Revenue of £104.5m was £#m (2.5%) ahead of budget.|2.5|2.4",
    "Revenue was £104.5m (Q2: £#m).|100.0|99.0",
    "Revenue rose 9% to £104.5m (last year: £#m).|96|100",
    "Revenue was £104.5m (budget: £#m).|102|104.5",
    "Online grew sales by #%.|25|5",
    "Revenue rose from £#m to £104.5m.|100|101",
    "Gross margin expanded #bps.|200|1,000",
    "Gross margin was up # points.|2|10",
    "Gross margin was up #%.|10|2",
    "Debtor days improved by # days.|3|4",
    "NPS rose # points.|3|10",
    "Costs came in £#k under budget.|1,000|100",
    "Retail ranked # for revenue.|first|second",
  )

  [sentence, right, wrong] = form.split('|').list() else panic("three parts")
  expect verdicts(sentence.replace("#", right)) == [:confirmed]
  expect verdicts(sentence.replace("#", wrong)) == [:unsupported]
}

test "only the rounded size is confirmed, in percent and in points" (
  before: Tenths,
  now: Tenths,
  places: Places,
) {
  if before == now { return }
  table = "measure,Q2 2026,Q3 2026\nChurn,{decimal(before, 1)},{decimal(now, 1)}"
  verb = if now < before { each("fell", "improved") } else { each("rose", "worsened") }
  gap = (now - before).abs() * 10.pow(places)
  for (notation, digits) in [("%", (200 * gap + before) / (2 * before)), ("pp", (gap + 5) / 10)] {
    for claimed in max(digits - 1, 0)..=digits + 1 {
      expect verdicts("Churn {verb} {decimal(claimed, places)}{notation}.", table)
        == [if claimed == digits { Verdict.confirmed } else { :unsupported }]
    }
  }
}

test "a bound after a noun for a change is on the change, and not on the figure" {
  // Gross margin rose 10%, from 20% to 22%.
  (words, is_above) = each(
    ("growth was above", true),
    ("growth exceeded", true),
    ("saw a rise exceeding", true),
    ("saw growth above", true),
    ("saw an increase of under", false),
    ("growth in Q3 was below", false),
  )

  expect verdicts("Gross margin {words} 15%.") == [decided(not is_above)]
  expect verdicts("Gross margin {words} 5%.") == [decided(is_above)]
  expect verdicts("Gross margin saw a rise above 21%.") == [:confirmed]
}

test "\"rose over two quarters\" isn't a rise of more than two" {
  expect verdicts("Headcount rose over two quarters.") == [:unchecked]
}

test "a number of periods or divisions is never taken for a size or a figure" {
  noun = each("quarter", "quarters", "division", "segment")
  forms = spellings_where(term => term is :bound(_)).map(bound => "rose {bound} #") + [
    "rose #",
    "rose by #",
    "was up #",
    "was #",
    "rose to #",
    "was above #",
    "rose under #",
    "saw growth of #",
    "saw a rise in Q3 of #",
    "was above Q2 by #",
    "rose from #",
  ]
  cases = forms.flat_map(
    form => ["two", "10"].map(
      count => ("Headcount {form.replace("#", "{count} {noun}")}.", Verdict.unchecked)
    )
  )
  expect misjudged(cases, samples.table_text) == []
}

test "a size is still one if a span only follows it" {
  ending =
    each("over the quarter", "in the quarter", "this quarter", "that quarter", "on the quarter")
  expect verdicts("Headcount rose 10 {ending}.") == [:confirmed]
}

// Each report is checked against a spread with these cells, for two quarters and two divisions.
fn spread_verdicts(report: Str, unit: Str, cells: [Text]) -> List<Verdict> {
  measures = samples.measures("measure,unit,better\nSpread,{unit},higher")
  rows = "Spread,North,{cells[0]},{cells[1]}\nSpread,South,{cells[1]},{cells[0]}"
  table = "measure,division,Q2 2026,Q3 2026\n{rows}"
  reviews(report, table, measures, samples.setting(division: "North"))
    .map(review => review.verdict())
}

test "a number with a unit has one verdict, whether its rate is in percent or in basis points" (
  before: Tenths,
  now: Tenths,
) {
  gap = (now - before).abs()
  numbers = [
    "{now}",
    "{gap}",
    decimal(now, 2),
    decimal(gap, 2),
    decimal(now / 10, 1),
    decimal(percent_from(before, now), 1),
  ]
  sentences = ["was", "was over", "rose", "fell by at least", "grew -"].flat_map(
    words => numbers.flat_map(
      number => ["%", "bps", " basis points", "pp", " points", "k", " pounds"].map(
        unit => "Spread {words} {number}{unit}.".replace("- ", "-")
      )
    )
  )

  report = (sentences + ["North was the fastest-growing division by spread."]).join("\n\n")
  expect spread_verdicts(report, each("bps", "bp", "basis points"), ["{before}", "{now}"])
    == spread_verdicts(report, "%", [decimal(before, 2), decimal(now, 2)])
}

test "a rate's figure and its change are true in basis points only at 100 to the point" (
  before: Tenths,
  now: Tenths,
) {
  if before == now { return }
  (verb, gap) = (if now > before { "rose" } else { "fell" }, (now - before).abs())
  right = [
    "was {now}bps",
    "was {decimal(now, 2)}%",
    "{verb} {gap}bps",
    "{verb} {decimal(gap, 2)}pp",
  ]
  wrong = ["was {now + 1}bps", "was {now}%", "{verb} {gap + 1}bps", "{verb} {gap}pp"]
  bare = ["was {now}", "{verb} by {gap}", "was {decimal(now, 2)}", "{verb} by {decimal(gap, 2)}"]
  report = (right[..] + wrong[..] + bare[..]).map(words => "Spread {words}.").join("\n\n")

  with_units = List.filled(4, Verdict.confirmed) + List.filled(4, Verdict.unsupported)
  expect spread_verdicts(report, "bps", ["{before}", "{now}{each("", "bps")}"])
    == with_units + [Verdict.confirmed, :confirmed, :unsupported, :unsupported]
  expect spread_verdicts(report, "%", [decimal(before, 2), decimal(now, 2)])
    == with_units + List.filled(4, Verdict.unchecked)
}

test "a measure in basis points is a rate" with scenarios {
  sentences: List<Text> = [
    "Spread rose 5bps.",
    "Spread was 125bps.",
    "Spread was 1.25%.",
    "Spread rose 0.05 percentage points.",
    "Spread rose 4.2%.",
    "Spread was 125.",
  ]

  with_pack(packs.basis_points, paragraphs(sentences), () => {
    expect run_command(arguments) == CommandResult {
      stdout: "6 sentences with claims: 0 unsupported, 0 unchecked, 6 confirmed.\n",
    }
  })
}

test "a measure in basis points is printed in them" with scenarios {
  sentences: List<Text> = ["Spread rose 5%."]

  with_pack(packs.basis_points, paragraphs(sentences), () => {
    expect run_command(arguments) == CommandResult {
      exit_code: 1,
      stdout: """
        r.md:1: UNSUPPORTED
          Spread rose 5%.
          - "rose 5%" is unsupported: Spread (Group) rose 5 bps (4.2%) from Q2 2026 to Q3 2026; in the sentence's terms, that's 4%.
              Spread  Group  Q2 2026  120 bps  t.csv B2
              Spread  Group  Q3 2026  125 bps  t.csv C2

        1 sentence with claims: 1 unsupported, 0 unchecked, 0 confirmed.

        """,
    }
  })
}

test "points and days are singular just after \"1\", and every other unit stays as it is" {
  (unit, size, one, many) = each(
    ("days", "9 days", "1 day", "days"),
    ("points", "9 points", "1 point", "points"),
    ("pts", "9 pts", "1 point", "points"),
    ("%", "9pp", "1 percentage point", "percentage points"),
    ("basis points", "9bps", "1 basis point", "basis points"),
    ("tonnes", "9 tonnes", "1 tonnes", "tonnes"),
  )

  measures = samples.measures("measure,unit,better\nScore,{unit},higher")
  for (gap, written) in [
    ("1", one),
    ("1.0", "1.0 {many}"),
    ("2", "2 {many}"),
    ("11", "11 {many}"),
  ] {
    table = "measure,Q2 2026,Q3 2026\nScore,0,{gap}"
    report = "Score rose {if gap == "1.0" { size.replace("9", "9.0") } else { size }}."
    expect reviews(report, table, measures)[0].claims[0].finding.shows
      == "Score (Group) rose {written} from Q2 2026 to Q3 2026; in the sentence's terms, that's {written}"
  }
}

test "-1 takes a plural in the sentence's terms too" {
  expect shows("Churn fell -2 points.").ends_with("that's -1 points")
}

test "one point and one day are singular" with scenarios {
  report = """
    Debtor days fell 2 days.

    Churn fell 2 points.
    """

  with_pack(packs.missed_then_beat_budget, report, () => {
    expect run_command(arguments) == CommandResult {
      exit_code: 1,
      stdout: """
        r.md:1: UNSUPPORTED
          Debtor days fell 2 days.
          - "fell 2 days" is unsupported: Debtor days (Group) fell 1 day (2.2%) from Q2 2026 to Q3 2026; in the sentence's terms, that's 1 day.
              Debtor days  Group  Q2 2026  45 days  t.csv E9
              Debtor days  Group  Q3 2026  44 days  t.csv F9

        r.md:3: UNSUPPORTED
          Churn fell 2 points.
          - "fell 2 points" is unsupported: Churn (Group) fell 0.9 percentage points (16.4% in relative terms) from Q2 2026 to Q3 2026; in the sentence's terms, that's 1 point.
              Churn  Group  Q2 2026  5.5%  t.csv E7
              Churn  Group  Q3 2026  4.6%  t.csv F7

        2 sentences with claims: 2 unsupported, 0 unchecked, 0 confirmed.

        """,
    }
  })
}
