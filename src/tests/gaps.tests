// Comparisons with a target, and the size of the gap to it.
import server/scenarios { CommandResult, run_command }
import /src/figures
import /src/findings { Verdict }
import /src/main { arguments, paragraphs, with_pack }
import /src/vocabulary { spellings_where }
import ./helpers/checking { decided, findings_of, last_claims, misjudged, reviews, verdicts }
import ./helpers/packs
import ./helpers/tables { Tenths, decimal, gap_table, gap_tables, percent_from }
import ./helpers/wordings { change_words, changed_by_moving, sized_comparisons }

test "a size before a target is true only of the gap to it, whatever came before" (
  before: Tenths,
  now: Tenths,
  planned: Tenths,
) {
  basis = each("budget", "plan", "target", "forecast")
  percents = [percent_from(planned, now), percent_from(before, now)]
  differences = [(now - planned).abs(), (now - before).abs()]
  var cases = List<(Text, Verdict)>()
  for (form, sizes, are_words_true) in [
    ("Revenue fell £#m short of", differences, now < planned),
    ("Revenue fell by #% behind", percents, now < planned),
    ("Churn fell # points short of", differences, now > planned),
    ("Revenue rose #% above", percents, now > before and now > planned),
    ("Revenue fell by about £#m below", differences, now < before and now < planned),
    ("Revenue was up £#m more than", differences, now > before and now > planned),
    ("Churn improved #pp ahead of", differences, now < before and now < planned),
    ("Churn dropped #% higher than", percents, now < before and now > planned),
  ] {
    for claimed in [sizes[0], sizes[0] + 1, sizes[1]] {
      sentence = "{form.replace("#", decimal(claimed, 1))} {basis}."
      cases.push((sentence, decided(are_words_true and claimed == sizes[0])))
    }
  }

  expect misjudged(cases, gap_table(before, now, planned, basis)) == []
}

test "a size inside a shortfall is the gap to budget" with scenarios {
  sentences: List<Text> = [
    "EBITDA fell £0.6m short of budget.",
    "EBITDA fell £0.2m short of budget.",
  ]

  with_pack(packs.gaps_unlike_changes, paragraphs(sentences), () => {
    expect run_command("{arguments} --all") == CommandResult {
      exit_code: 1,
      stdout: """
        r.md:3: UNSUPPORTED
          EBITDA fell £0.2m short of budget.
          - "fell £0.2m short of budget" is unsupported: EBITDA (Group) was £0.6m (4.6%) below budget in Q3 2026, and higher is better; in the sentence's terms, that's £0.6m.
              EBITDA  Group  Q3 2026 budget  £13.0m  t.csv E5
              EBITDA  Group  Q3 2026         £12.4m  t.csv E4

        r.md:1: CONFIRMED
          EBITDA fell £0.6m short of budget.
          - "fell £0.6m short of budget" is confirmed: EBITDA (Group) was £0.6m (4.6%) below budget in Q3 2026, and higher is better.
              EBITDA  Group  Q3 2026 budget  £13.0m  t.csv E5
              EBITDA  Group  Q3 2026         £12.4m  t.csv E4

        2 sentences with claims: 1 unsupported, 0 unchecked, 1 confirmed.

        """,
    }
  })
}

test "a size just before a comparison is its gap, unless a comma divides them" with scenarios {
  sentences: List<Text> = [
    "Revenue rose 2.5% above budget.",
    "Revenue grew 4.5% ahead of budget.",
    "Revenue grew 4.5%, ahead of budget.",
  ]

  with_pack(packs.gaps_unlike_changes, paragraphs(sentences), () => {
    expect run_command(arguments) == CommandResult {
      exit_code: 1,
      stdout: """
        r.md:3: UNSUPPORTED
          Revenue grew 4.5% ahead of budget.
          - "grew" is confirmed.
          - "4.5% ahead of budget" is unsupported: Revenue (Group) was £2.5m (2.5%) above budget in Q3 2026, and higher is better; in the sentence's terms, that's 2.5%.
              Revenue  Group  Q3 2026 budget  £102.0m  t.csv E3
              Revenue  Group  Q3 2026         £104.5m  t.csv E2

        3 sentences with claims: 1 unsupported, 0 unchecked, 2 confirmed.

        """,
    }
  })
}

test "a gap may be in any notation, and other comparisons take no size" with scenarios {
  sentences: List<Text> = [
    "EBITDA fell 4.6% below budget.",
    "EBITDA fell £0.6m (4.6%) behind budget.",
    "EBITDA fell more than £0.5m short of budget.",
    "Revenue rose £2.5m more than budget.",
    "Gross margin improved 50bps ahead of budget.",
    "Churn fell 0.1 points short of target.",
    "Revenue rose 4.5% beating budget.",
    "Revenue rose 8.9% above last year.",
  ]

  with_pack(packs.gaps_unlike_changes, paragraphs(sentences), () => {
    expect run_command(arguments) == CommandResult {
      stdout: "8 sentences with claims: 0 unsupported, 0 unchecked, 8 confirmed.\n",
    }
  })
}

test "the word for a change is a claim of its own, beside the gap" with scenarios {
  sentences: List<Text> = [
    "Costs rose £0.4m above budget.",
    "Gross margin rose 0.5% above budget.",
    "Revenue rose £2.5m above forecast.",
  ]

  with_pack(packs.gaps_unlike_changes, paragraphs(sentences), () => {
    expect run_command(arguments) == CommandResult {
      exit_code: 1,
      stdout: """
        r.md:1: UNSUPPORTED
          Costs rose £0.4m above budget.
          - "rose" is unsupported: Operating costs (Group) fell £0.6m (2.7%) from Q2 2026 to Q3 2026.
              Operating costs  Group  Q2 2026  £22.0m  t.csv D6
              Operating costs  Group  Q3 2026  £21.4m  t.csv E6
          - "£0.4m above budget" is confirmed.

        r.md:3: UNSUPPORTED
          Gross margin rose 0.5% above budget.
          - "rose" is confirmed.
          - "0.5% above budget" is unsupported: Gross margin (Group) was 0.5 percentage points (1.6% in relative terms) above budget in Q3 2026; in the sentence's terms, that's 1.6%.
              Gross margin  Group  Q3 2026 budget  31.5%  t.csv E9
              Gross margin  Group  Q3 2026         32.0%  t.csv E8

        r.md:5: UNCHECKED
          Revenue rose £2.5m above forecast.
          - "rose" is confirmed.
          - "£2.5m above forecast" is unchecked: the tables lack 1 figure that it needs.
              Revenue  Group  Q3 2026 forecast  missing
              Revenue  Group  Q3 2026           £104.5m  t.csv E2

        3 sentences with claims: 2 unsupported, 1 unchecked, 0 confirmed.

        """,
    }
  })
}

test "moving a gap to the end keeps the verdict, after every word for a change" {
  forms = change_words().flat_map(
    word => ["short of", "above"].map(comparison => "Revenue {word} # {comparison} budget@.")
  )
  expect changed_by_moving(forms, "£2m", each(gap_tables())) == []
}

test "moving a gap to the end keeps the verdict, for every comparison and size" {
  forms = ["fell", "rose by", "was up"].flat_map(
    word => sized_comparisons.map(comparison => "Revenue {word} # {comparison} the budget@.")
  )
  size = each("4%", "over £1m", "£2m (4%)", "£2m (5%)", "-4%")
  expect changed_by_moving(forms, size, each(gap_tables())) == []
}

test "moving a gap to the end keeps the verdict, whatever is around it" {
  forms: List<Text> = [
    "Revenue fell # short of the budget of £50m@.",
    "Revenue rose # above a budget of £51m@.",
    "Revenue rose # higher than the budget of £50m@.",
    "Revenue fell sharply by # short of budget@.",
    "Revenue fell sharply # behind budget@.",
    "Revenue has fallen # short of budget@.",
    "We grew revenue by # ahead of budget@.",
    "Revenue rose # above budget@ to £52m.",
    "Revenue rose # above budget@ on Q2.",
    "Revenue was £52m up # above budget@.",
    "Revenue that was £48m fell # short of budget@.",
    "Revenue was £52m, up # above budget@, and churn rose.",
    "Revenue was # higher than budget@.",
    "Revenue was up # on budget@.",
    "Revenue was # ahead of the budget of £50m@.",
    "Revenue growth was # above budget@.",
    "Revenue rose # above budget@ for the second straight quarter.",
  ]

  expect changed_by_moving(forms, each("£2m", "£2m (4%)", "-4%"), each(gap_tables())) == []
}

test "moving a gap to the end keeps the verdict, after a figure that follows \"to\" or \"at\"" {
  forms: List<Text> = [
    "Revenue rose to £52m up # on budget@.",
    "Revenue rose to £52m up # above budget@.",
    "Revenue came in at £52m # above budget@.",
    "Revenue ended at £52m # higher than the budget of £50m@.",
  ]

  expect changed_by_moving(forms, each("£2m", "5%"), each(gap_tables())) == []
}

test "a gap that looks like a year is a number" {
  table = "measure,basis,Q2 2026,Q3 2026\nHeadcount,actual,8000,9000\nHeadcount,plan,,7000"
  expect verdicts("Headcount rose 2000 above the plan.", table) == [:confirmed]
  expect verdicts("Headcount rose 2026 above the plan.", table) == [:unsupported]
}

test "a size stays with its change unless a comparison that takes one follows directly" {
  others = spellings_where(term => term is :compared(_) | :shortfall)
    .filter(spelling => not sized_comparisons.has(spelling))
    .map(spelling => "{spelling} budget")
  endings = others
    + ["above Q2", "higher than Q2", ", above budget", "and above budget", "well above budget"]
  for review in reviews(endings.map(ending => "Revenue rose 4.5% {ending}.").join("\n\n")) {
    first = review.claims[0]
    expect (first.words, first.finding.verdict) == ("rose 4.5%", :confirmed)
  }

  expect verdicts("Revenue beat the budget of £102m by 2.5%.") == [:unchecked]
}

test "a gap with a minus sign, or with a second size, is unchecked" {
  expect verdicts("Costs fell -£1m {each("below", "lower than", "down on")} budget.")
    == [:unchecked]
  expect verdicts("Revenue rose -2.5% over budget.") == [:unchecked]
  expect verdicts("Falling costs were -£1m lower than budget.") == [:confirmed]
  expect verdicts("Revenue rose 4.5% ahead of budget by 2.5%.") == [:unchecked]
}

test "a gap that other words part from its target isn't confirmed from the period before" {
  // Revenue rose 10%, to exactly its budget.
  table = gap_table(500, 550, 550)
  ending = each("than the budget of £55m", "than a budget of £55m", "than budget", "on budget")
  change = each("was 10% higher", "was up £5m", "was higher")
  between = each("in Q3", "for the Group", "in the quarter")
  expect verdicts("Revenue {change} {between} {ending}.", table) == [:unchecked]
  expect verdicts("Revenue {change} {between}, on budget.", table) == [:confirmed]
}

test "an increase against the budget isn't confirmed from the quarter before" {
  // Revenue was 4.5% up on Q2, and 2.5% up on its budget.
  expect verdicts("Revenue saw a 4.5% increase against the budget of £102m.") == [:unchecked]
}

test "no change that runs on into a target is confirmed from the period before" {
  // Revenue rose 10%, to exactly its budget.
  table = gap_table(500, 550, 550)
  change = each(
    "rose 10%",
    "was 10% higher",
    "was higher",
    "was up £5m (10%)",
    "saw a 10% increase",
    "saw growth of 10%",
    "growth was 10%",
    "saw an improvement",
  )

  sentences = ["", " in Q3", " for the Group"].flat_map(
    between => spellings_where(term => term is :link(:on | :against)).flat_map(
      link => ["budget", "the budget of £55m"].map(
        target => "Revenue {change}{between} {link} {target}."
      )
    )
  )
  found = reviews(sentences.join("\n\n"), table)
  expect found.size == sentences.size
  expect found.filter(review => review.verdict() is :confirmed).map(review => review.sentence.text)
    == []

  ending = each(", against", " to £55m against", " on Q2 against", " from £50m against")
  expect verdicts("Revenue {change}{ending} a budget of £55m.", table) == [:confirmed]
}

test "one kind of target never stands in for another" {
  (written, supplied) = (each(figures.Basis.all[1..]), each(figures.Basis.all[1..]))
  report = "Revenue beat {written.name}. Revenue was £52m ({written.name}: £50m)."
  expected: Verdict = if written == supplied { :confirmed } else { :unchecked }
  expect verdicts(report, gap_table(400, 520, 500, supplied.name)) == [expected, expected]
}

test "an amount before a target is read as one after it" {
  form = each(
    "Revenue was above our @.",
    "Revenue rose 2.5% above the @.",
    "Revenue rose 2000 above the @.",
    "Revenue fell short of its @ by £2.5m.",
    "Revenue was over the @ (2.5%).",
    "Revenue was 2.5% higher than the @.",
    "Revenue was £104.5m against a @, up 2.5%.",
    "Revenue was up 4.5% in Q3 on our @.",
    "Our @ was beaten.",
  )

  (amount, target) = (each("£102m", "£103.0m", "4.5%", "102"), each("budget", "forecast"))
  found = ["{amount} {target}", "{target} of {amount}"].map(
    words => findings_of(form.replace("@", words)).map(
      // A target that has no place is quoted with the amount before it.
      each => (each.verdict, each.cells, each.shows.replace("\"{amount} ", "\""))
    )
  )
  expect found[0] == found[1]
}

test "an amount before a target is quoted with it" {
  expect last_claims("Gross margin met our 21% target.")
    == "met our 21% target: confirmed; 21% target: unsupported"
}

test "a year or a description before a target isn't its amount" {
  expect verdicts("We agreed {each("our five-point plan", "the 2027 budget")}.") == []
  table = "measure,basis,Q3 2026\nHeadcount,actual,2030\nHeadcount,budget,2026"
  expect verdicts("Headcount was over the 2026 budget.", table) == [:unchecked]
}

test "a comparison with a target may name its measure after \"on\"" {
  form = each(
    "ahead of budget@",
    "behind budget@",
    "£2.5m ahead of budget@",
    "ahead of budget by £2.5m@",
    "ahead of budget@ by £2.5m",
    "ahead of the budget of £102m@ by £2.4m",
    "above budget@ for the second straight quarter",
  )

  found = findings_of("We were {form.replace("@", " on revenue")}.")
  expect found == findings_of("Revenue was {form.replace("@", "")}.")
  expect found.all(finding => finding.verdict is not :unchecked)
}

test "a measure after \"on\" is unchecked where it may be a cause" {
  sentence = each(
    "Profit was £4m, ahead of budget on strong sales.",
    "Profit was £4m, ahead of budget on revenue of £104.5m.",
    "Profit was £4m, ahead of budget on sales up 4.5%.",
    "Profit was £4m, ahead of budget on revenue growth.",
    "Costs were ahead of budget on revenue.",
    "Profit was £4m, and rose on revenue.",
  )

  expect verdicts(sentence) == [:unchecked]
}
