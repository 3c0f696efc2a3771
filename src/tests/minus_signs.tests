// Sizes and figures that have a minus sign.
import server/scenarios { CommandResult, run_command, write_file }
import /src/findings { Verdict }
import /src/main { arguments, with_pack }
import /src/samples
import /src/sheets
import /src/vocabulary
import ./helpers/checking { reviews, verdicts }
import ./helpers/packs
import ./helpers/tables { Places, Tenths, decimal }
import ./helpers/wordings { sized_comparisons }

// Checks sizes with a minus sign against plain arithmetic. The budget equals the quarter before.
fn expect_signed_sizes(before: Tenths, now: Tenths, places: Places) {
  (was, is_now) = (decimal(before, 1), decimal(now, 1))
  rows = ["Churn", "Revenue"].map(name => "\n{name},actual,{was},{is_now}\n{name},budget,,{was}")
  table = "measure,basis,Q2 2026,Q3 2026{rows.join("")}"

  gap = (now - before).abs() * 10.pow(places)
  (percent, difference) = ((200 * gap + before) / (2 * before), (gap + 5) / 10)
  for (form, size, digits) in [
    ("Churn growth was @", "#%", percent),
    ("Churn was down @ on budget", "#%", percent),
    ("Churn rose by about @", "# percentage points", difference),
    ("Revenue fell @", "£#m", difference),
    ("Revenue was @ higher than budget", "£#m", difference),
  ] {
    for claimed in Set.of([0, max(digits - 1, 0), digits, digits + 1, percent, difference]) {
      sentence = form.replace("@", "-{size.replace("#", decimal(claimed, places))}")
      review = reviews("{sentence}.", table)[0]
      is_true = now < before and claimed == digits
      expect review.verdict() == if is_true { Verdict.confirmed } else { :unsupported }
      expect review.claims[0].finding.shows.cut_text("terms, that's ").1
        == if now < before and not is_true {
          "-{size.replace("#", decimal(digits, places))}"
        } else {
          none
        }
    }
  }
}

test "a size with a minus sign is true only of a fall of that size" (
  before: Tenths,
  now: Tenths,
  places: Places,
) {
  expect_signed_sizes(before, now, places)
}

test "a minus sign counts even on a size that rounds to zero" {
  expect_signed_sizes(1000, each(999, 1000, 1001), 0)
}

// Wholesale's sales fell 5%, and Online's rose 25%.
fn signed_verdicts(form: Str) -> List<Verdict> {
  verdicts("Wholesale {form.replace("@", "5%")}.\n\nOnline {form.replace("@", "25%")}.")
}

// The ways to give a word a negative size, with # for the word and @ for the digits.
fn signed_forms(term: vocabulary.Term, spelling: Str) -> List<Text> {
  match term {
    :verb(:moved(_)) => ["sales # -@", "sales # by −@", "sales #−@"]
    :adjective(:moved(_)) => ["sales were # -@", "sales were -@ #"]
    :noun(_) => ["sales # was -@", "sales saw a # of -@", "sales saw a -@ #"]
    :compared(_) if sized_comparisons.has(spelling) => [
      "sales were -@ # Q2",
      "sales were # Q2 by -@",
    ]
    :compared(_) | :shortfall => ["sales # Q2 by -@"]
    :bound(_) => ["sales grew # -@", "sales growth was # -@", "sales were # -@ lower"]
    else => []
  }
}

test "a negative size is a fall after each word for a rise or a fall, and else is unchecked" {
  for (spellings, term) in vocabulary.entries {
    is_fall = term is :verb(:moved(:up | :down))
      | :adjective(:moved(:up | :down))
      | :noun(:up | :down)
      | :bound(:exactly)
    expected: List<Verdict> = if is_fall {
      [:confirmed, :unsupported]
    } else {
      [:unchecked, :unchecked]
    }

    for spelling in spellings.split(',') {
      for form in signed_forms(term, spelling.trim())
          .map(each => each.replace("#", spelling.trim())) {
        expect (form, signed_verdicts(form)) == (form, expected)
      }
    }
  }
}

test "a negative size that can be read two ways is unchecked, beside its cells" {
  sentence = each(
    "Costs improved by -£2m.",
    "Costs worsened by -£2m (2.5%).",
    "Costs were -£1m below budget.",
    "Costs were -£1m over budget.",
    "Costs beat budget by about -£1m.",
    "Costs fell -£2m below budget.",
    "Costs were £78m, down more than -2%.",
    "Costs grew more than -£3m (2.5%).",
    "Costs growth was below -2%.",
    "Churn growth was above -30%.",
    "Headcount improved by -10.",
  )

  expect verdicts(sentence) == [:unchecked]
  for each in reviews(sentence)[0].claims.filter(each => each.finding.verdict is :unchecked) {
    expect each.finding.shows.starts_with("a negative size can be read two ways")
    expect each.finding.cells.size == 2
  }
}

test "a minus sign counts even if a digit doesn't come next" {
  size = each("− 5%", "-**5%**", "–five percent", "-GBP 1.5m", "−GBP 1.5m", "− £1.5m")
  table = "measure,Q2 2026,Q3 2026\nRevenue,30,31.5\nProfit,30,28.5"
  expect verdicts("Revenue was {size} higher. Profit was {size} higher.", table)
    == [:unsupported, :confirmed]
}

test "a dash before a size isn't a minus sign" {
  expect verdicts("Revenue{each(" - ", " – ", "—", " —", "- ")}4.5% higher.") == [:confirmed]
}

test "a minus sign on either of two sizes makes that a fall" {
  expect verdicts("Costs {each("grew -£2m (-2.5%)", "grew -£2m (2.5%)", "fell £2m (-2.5%)")}.")
    == [:confirmed]
  expect verdicts("Revenue rose {each("£4.5m (-4.5%)", "-£4.5m (4.5%)")}.") == [:unsupported]
}

test "a plain negative figure isn't a fall" {
  expect verdicts("In Q2 profit {each("was -£2m", "fell to -£2.0m", "fell below -£1m")}.")
    == [:confirmed]
  expect verdicts("In Q2 profit saw a fall below -£1m.") == [:confirmed]
  expect verdicts("In Q2 profit was -£5m.") == [:unsupported]
  expect verdicts("In Q2 profit was {each("about", "nearly")} -£2m.") == [:unchecked]
}

test "a fall that's written with a minus sign is confirmed" with scenarios {
  report = "Revenue growth was -5.0%.\n\nRevenue grew −5.0%.\n\nRevenue was down -5.0%.\n\n"
    + "EBITDA fell by -£0.2m.\n\nChurn fell -0.4 points.\n"
  with_pack(packs.all_falling, report, () => {
    expect run_command(arguments) == CommandResult {
      stdout: "5 sentences with claims: 0 unsupported, 0 unchecked, 5 confirmed.\n",
    }
  })
}

test "a wrong size with a minus sign is put right with one" with scenarios {
  report =
    "Revenue growth was -4.0%.\n\nOnline revenue growth was -5.0%.\n\nChurn was down -0.4%.\n"
  with_pack(packs.all_falling, report, () => {
    expect run_command(arguments) == CommandResult {
      exit_code: 1,
      stdout: """
        r.md:1: UNSUPPORTED
          Revenue growth was -4.0%.
          - "growth was -4.0%" is unsupported: Revenue (Group) fell £1.5m (5.0%) from Q2 2026 to Q3 2026; in the sentence's terms, that's -5.0%.
              Revenue  Group  Q2 2026  £30.0m  t.csv E2
              Revenue  Group  Q3 2026  £28.5m  t.csv F2

        r.md:3: UNSUPPORTED
          Online revenue growth was -5.0%.
          - "growth was -5.0%" is unsupported: Revenue (Online) rose £0.5m (5.0%) from Q2 2026 to Q3 2026.
              Revenue  Online  Q2 2026  £10.0m  t.csv E6
              Revenue  Online  Q3 2026  £10.5m  t.csv F6

        r.md:5: UNSUPPORTED
          Churn was down -0.4%.
          - "down -0.4%" is unsupported: Churn (Group) fell 0.4 percentage points (8.0% in relative terms) from Q2 2026 to Q3 2026; in the sentence's terms, that's -8.0%.
              Churn  Group  Q2 2026  5.0%  t.csv E4
              Churn  Group  Q3 2026  4.6%  t.csv F4

        3 sentences with claims: 3 unsupported, 0 unchecked, 0 confirmed.

        """,
    }
  })
}

// Each way to write an amount with a sign or without, with @ for its currency and # for its digits.
fn amount_forms() -> List<Text> {
  var forms: List<Text> = ["@#", "@ #", "(@#)", "@.#", "@,#", "@-.#", "**@**-#"]
  for dash in ["-", "‐", "‑", "–", "−"] {
    for form in ["@~#", "@ ~#", "@~ #", "~@#", "~@ #", "~ @#", "~@~#", "@~**#**"] {
      forms.push(form.replace("~", dash))
    }
  }

  forms
}

// The verdicts on some sentences, and on a cell, with an amount in each.
fn amount_verdicts(amount: Str, unit: Str) -> List<Verdict> {
  measures = samples.measures("measure,unit,better\nProfit,{unit}m,higher\nLoss,{unit}m,lower")
  table = "measure,Q2 2026,Q3 2026\nProfit,0,-4\nLoss,0,"

  // A dash may come straight after a word, but a code can't.
  joined = if amount[0].is_letter() or amount.starts_with(unit) { " " } else { "" }
  report = [
    "Profit was @m.",
    "Profit growth was @m.",
    "Profit was up{joined}@m.",
    "It was 5% (@m).",
    "Loss fell.",
  ]
    .map(form => form.replace("@", amount))
    .join("\n\n")

  // A cell that's refused is left blank, and so leaves the last sentence unchecked.
  found = reviews(report, "{table}\"{amount}\"", measures) catch sheets.Mistake(_) {
    reviews(report, table, measures)
  }

  found.map(review => review.verdict())
}

test "an amount gets the same verdict with a currency's code as with its symbol" {
  (code, symbol) =
    each(("GBP", "£"), ("gbp", "£"), ("USD", "$"), ("EUR", "€"), ("JPY", "¥"), ("INR", "₹"))
  expect amount_forms()
      .map(form => form.replace("#", "4"))
      .filter(
        form => amount_verdicts(form.replace("@", code), symbol)
          != amount_verdicts(form.replace("@", symbol), symbol)
      )
    == []
}

test "a hyphen between a currency's code and its digits is a minus sign" with scenarios {
  report = """
    Revenue growth was GBP-4.5m.

    Wholesale revenue growth was GBP-1.5m.

    Profit rose.
    """

  pack = packs.missed_then_beat_budget
  with_pack(pack, report, () => {
    write_file("t.csv", "{pack.table}\nProfit,Group,actual,1.0,(2.0),GBP-5.0")
    expect run_command("{arguments} --all") == CommandResult {
      exit_code: 1,
      stdout: """
        r.md:1: UNSUPPORTED
          Revenue growth was GBP-4.5m.
          - "growth was GBP-4.5m" is unsupported: Revenue (Group) rose £4.5m (4.5%) from Q2 2026 to Q3 2026.
              Revenue  Group  Q2 2026  £100.0m  t.csv E2
              Revenue  Group  Q3 2026  £104.5m  t.csv F2

        r.md:5: UNSUPPORTED
          Profit rose.
          - "rose" is unsupported: Profit (Group) fell £3.0m from Q2 2026 to Q3 2026.
              Profit  Group  Q2 2026  -£2.0m  t.csv E10
              Profit  Group  Q3 2026  -£5.0m  t.csv F10

        r.md:3: CONFIRMED
          Wholesale revenue growth was GBP-1.5m.
          - "growth was GBP-1.5m" is confirmed: Revenue (Wholesale) fell £1.5m (5.0%) from Q2 2026 to Q3 2026.
              Revenue  Wholesale  Q2 2026  £30.0m  t.csv E6
              Revenue  Wholesale  Q3 2026  £28.5m  t.csv F6

        3 sentences with claims: 2 unsupported, 0 unchecked, 1 confirmed.

        """,
    }
  })
}
