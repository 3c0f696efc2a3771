// A number that could be the figure or a difference, as in "came in at £0.6m below budget".
import server/scenarios { CommandResult, run_command }
import /src/findings { Finding, Verdict }
import /src/main { arguments, paragraphs, with_pack }
import /src/vocabulary { spellings_where }
import ./helpers/checking { misjudged, reviews, verdicts }
import ./helpers/packs
import ./helpers/tables { gap_table }
import ./helpers/wordings { changed_by_moving, sized_comparisons }

// Revenue fell £1m to £4m, which is £16m below its budget.
const shortfall_table = "measure,basis,Q2 2026,Q3 2026\nRevenue,actual,5,4\nRevenue,budget,,20"

test "a bound that may be on a gap is never confirmed from the figure itself" {
  bound = each("under £5m", "below £5m", "above £3m", "to less than £5m", "at over £3m")
  forms = sized_comparisons.map(comparison => "Revenue fell {bound} {comparison} budget.")
  expect misjudged(forms.map(form => (form, Verdict.unchecked)), shortfall_table) == []
}

test "such a bound has the same verdict once it's moved" {
  forms = sized_comparisons.map(comparison => "Revenue fell # {comparison} budget@.")
  expect changed_by_moving(forms, each("under £5m", "above £3m"), gap_table(50, 40, 200)) == []
}

test "a bound is on the figure, unless it may be on a change" {
  expect misjudged(
    [
      ("Revenue was under £5m lower.", :unchecked),
      ("Revenue saw under £5m decline.", :unchecked),
      ("Revenue fell below £5m.", :confirmed),
      ("Revenue fell below £5m, short of budget.", :confirmed),
      ("Revenue fell below £5m missing budget.", :confirmed),
      ("Revenue was under £5m down 20%.", :confirmed),
    ],
    shortfall_table,
  ) == []
}

// Each comparison that takes a size before it, with a target and with an earlier period.
fn open_comparisons() -> List<Text> {
  of_periods = sized_comparisons.filter(words => words is not "over" | "more than" | "in excess of")
  sized_comparisons.map(words => "{words} the budget")
    + of_periods.flat_map(words => ["Q2", "last year"].map(period => "{words} {period}"))
    + ["lower", "down year on year"]
}

// Those of the sentences that have a claim that isn't unchecked for its unclear number.
fn taken_one_way(sentences: [Text], table: Str) -> List<Text> {
  either = Finding.unchecked("it's unclear whether the number is the figure or a difference")
  found = reviews(sentences.join("\n\n"), table)
  expect found.size == sentences.size
  found
    .filter(review => review.claims.any(each => each.finding != either))
    .map(review => review.sentence.text)
}

test "a number after \"to\" or \"at\" is never decided if it could be the figure or a difference" {
  links = spellings_where(term => term is :link(:was))
    .filter(words => words.ends_with(" to") or words.ends_with(" at"))
  opening = each(links + ["came in at", "was at", "fell to", "fell 20% to"])

  // The figure, the gap and the change, and then the other ways to write a number.
  size = each("£4m", "£16m", "£1m", "about £4m", "over £3m", "£16m (80%)", "-£1m", "about -£1m")
  sentences = open_comparisons().map(comparison => "Revenue {opening} {size} {comparison}.")
  expect taken_one_way(sentences, shortfall_table) == []
}

test "\"under\" or \"below\" is never decided if it could bound the figure or a difference" {
  opening = each("came in at under", "fell to below", "was under", "fell below")
  sentences = open_comparisons().map(comparison => "Revenue {opening} £5m {comparison}.")
  expect taken_one_way(sentences, shortfall_table) == []
}

test "a number is the figure if the words after it can't take it for their size" {
  form = each(
    "Revenue came in at #, below budget.",
    "Revenue fell to #, down on Q2.",
    "Revenue of # below budget.",
    "Revenue of over # below Q2.",
    "Revenue came in at # missing budget.",
    "Revenue ended at # missing Q2.",
    "Revenue came in at # well below budget.",
    "Revenue fell to # sharply lower than Q2.",
    "Revenue fell to # falling well short of budget.",
    "Revenue fell to # down 20% on Q2.",
    "Revenue fell to # over the quarter.",
  )

  (right, wrong) = if form.contains("over #") { ("£3m", "£5m") } else { ("£4m", "£16m") }
  expect verdicts(form.replace("#", right), shortfall_table) == [:confirmed]
  expect verdicts(form.replace("#", wrong), shortfall_table) == [:unsupported]
}

test "the number before \"beating\" is the figure, and not the gap" {
  expect verdicts("Revenue was £104.5m beating budget.") == [:confirmed]
  expect verdicts("Revenue was £2.5m beating budget.") == [:unsupported]
}

test "a comma makes no difference before any comparison that takes no size" {
  comparisons = spellings_where(term => term is :compared(_) | :shortfall)
      .filter(spelling => not sized_comparisons.has(spelling))
      .flat_map(spelling => ["{spelling} budget", "{spelling} Q2"])
    + ["flat", "flat on Q2", "flat on budget"]
  opening = each("was", "came in", "reached", "was at", "was a record")

  // In each table the number is the figure or the gap.
  (number, table) = each(
    ("£52m", gap_table(500, 520, 500)),
    ("£2m", gap_table(500, 520, 500)),
    ("£2m", gap_table(500, 480, 500)),
    ("£50m", gap_table(500, 500, 500)),
    ("£0m", gap_table(500, 500, 500)),
  )

  report = comparisons.map(words => "Revenue {opening} {number}@ {words}.").join("\n\n")
  expect verdicts(report.replace("@", ""), table) == verdicts(report.replace("@", ","), table)
}

test "a number after \"at\" or \"to\" that may be the gap is left to the reader" with scenarios {
  sentences: List<Text> = [
    "EBITDA came in at £0.6m below budget.",
    "EBITDA fell to £12.4m below budget.",
    "EBITDA came in at £12.4m, below budget.",
    "EBITDA came in £0.6m below budget.",
  ]

  with_pack(packs.short_of_budget, paragraphs(sentences), () => {
    expect run_command(arguments) == CommandResult {
      exit_code: 3,
      stdout: """
        r.md:1: UNCHECKED
          EBITDA came in at £0.6m below budget.
          - "at £0.6m" is unchecked: it's unclear whether the number is the figure or a difference.
          - "below budget" is unchecked: it's unclear whether the number is the figure or a difference.

        r.md:3: UNCHECKED
          EBITDA fell to £12.4m below budget.
          - "fell" is unchecked: it's unclear whether the number is the figure or a difference.
          - "to £12.4m" is unchecked: it's unclear whether the number is the figure or a difference.
          - "below budget" is unchecked: it's unclear whether the number is the figure or a difference.

        4 sentences with claims: 0 unsupported, 2 unchecked, 2 confirmed.

        """,
    }
  })
}

test "a number that may be the change from an earlier period is left to the reader" with scenarios {
  sentences: List<Text> = [
    "EBITDA fell to over £1m below Q2.",
    "EBITDA came in at £0.2m below Q2.",
    "Revenue rose 2.0% to £51.0m over the quarter.",
    "Gross margin fell to 32.0% beating budget.",
  ]

  with_pack(packs.short_of_budget, paragraphs(sentences), () => {
    expect run_command(arguments) == CommandResult {
      exit_code: 3,
      stdout: """
        r.md:1: UNCHECKED
          EBITDA fell to over £1m below Q2.
          - "fell" is unchecked: it's unclear whether the number is the figure or a difference.
          - "to over £1m" is unchecked: it's unclear whether the number is the figure or a difference.
          - "below Q2" is unchecked: it's unclear whether the number is the figure or a difference.

        r.md:3: UNCHECKED
          EBITDA came in at £0.2m below Q2.
          - "at £0.2m" is unchecked: it's unclear whether the number is the figure or a difference.
          - "below Q2" is unchecked: it's unclear whether the number is the figure or a difference.

        4 sentences with claims: 0 unsupported, 2 unchecked, 2 confirmed.

        """,
    }
  })
}
