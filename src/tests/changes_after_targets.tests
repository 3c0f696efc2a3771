// A change that may be measured from a target that came before it, as in "beat budget, up 2%".
import server/scenarios { CommandResult, run_command }
import /src/figures
import /src/findings { Finding }
import /src/main { arguments, paragraphs, with_pack }
import /src/vocabulary { spellings_where }
import ./helpers/checking { reviews, verdicts }
import ./helpers/packs
import ./helpers/tables { all_targets_table }
import ./helpers/wordings { change_words }

fn either_way(basis: Str) -> Finding {
  Finding.unchecked("it may be compared with the {basis} or with an earlier period")
}

table Named | word: Str {
  revenue   | "revenue"
  sales     | "sales"
  churn     | "churn"
}

type Step = gives(Named, figures.Basis) | changes(Named)

test "a sized change is open to doubt just after its own measure's target" (steps: List<Step>) {
  var clauses = List<Text>(), expected = List<Finding?>(), last = Map<Bool, Text>()
  for step in steps {
    match step {
      :gives(subject, basis) => {
        (now, planned) = if subject is :churn { ("55%", "52%") } else { ("£55m", "£52m") }
        clauses.push("{subject.word} was {now}")
        expected.push(none)
        if basis is :actual { continue }
        clauses[clauses.size - 1] += " against a {basis.name} of {planned}"
        expected.push(none)
        last[subject is :churn] = basis.name
      }
      :changes(subject) => {
        clauses.push("{subject.word} rose 10%")
        expected.push(last.get(subject is :churn).map(basis => either_way(basis)))
      }
    }
  }

  found = reviews("{clauses.join(", and ")}.", all_targets_table())
    .flat_map(review => review.claims)
    .map(each => if each.finding.verdict is :confirmed { none } else { some(each.finding) })
  expect found == expected
}

test "every wording of a sized change is unchecked after every wording of a target" {
  opening = each(
    "Revenue was £55m against a plan of £52m,",
    "Revenue was £55m against a plan of £52m",
    "Revenue was £55m (budget: £52m) (plan: £52m) and",
    "Revenue of £55m beat the plan of £52m,",
    "Against a plan of £52m, revenue",
    "Despite revenue of £55m against a plan of £52m, sales",
    "Revenue was £55m in Asia against a plan of £52m, and revenue",
    "## Year on year\n\nRevenue was £55m (plan: £52m),",
  )

  changes = change_words().map(word => "{word} 10%") + [
    "rose by over £1m", "up £5m (10%)", "was 10% higher", "saw growth of 10%", "down -2%",
    "doubled",
  ]
  report = changes.map(change => "{opening} {change}.").join("\n\n")
  found = reviews(report, all_targets_table())
  for at, change in changes {
    sized = found[at].claims.filter(each => change.contains(each.words))
    expect not sized.is_empty()
    for each in sized {
      expect (each.words, each.finding) == (each.words, either_way("plan"))
    }
  }
}

test "a change beside a target's amount is checked if something says what it's compared with" {
  form = each(
    "Revenue was £55m against a plan of £52m, up # on Q2.",
    "Revenue was £55m (Q2: £50m) against a plan of £52m, up #.",
    "Revenue was £55m against a plan of £52m, up #, and churn rose on Q2.",
    "Revenue was £55m against a plan of £52m, up # from £50m.",
    "Revenue was £55m, ahead of plan, and rose #.",
    "Revenue was up #, against a plan of £52m.",
    "Revenue rose, driven by sales growth of #, against a plan of £52m.",
  )

  expect verdicts(form.replace("#", "10%"), all_targets_table()) == [:confirmed]
  expect verdicts(form.replace("#", "5.8%"), all_targets_table()) == [:unsupported]
}

test "a target's amount doesn't reach a gap, a change with no size or the next sentence" {
  ending = each(", up 5.8% on plan", ", up 5.8% above plan", " and rose", ". Revenue rose 10%")
  found = verdicts("Revenue was £55m against a plan of £52m{ending}.", all_targets_table())
  expect findings.worst(found) is :confirmed
}

test "a change after the budget's amount is left to the reader" with scenarios {
  sentences: List<Text> = [
    "Revenue was £104.5m against a budget of £102.0m, up 2.5%.",
    "Revenue of £104.5m (budget: £102.0m) was up 4.5%.",
  ]

  with_pack(packs.gaps_unlike_changes, paragraphs(sentences), () => {
    expect run_command("{arguments} --all") == CommandResult {
      exit_code: 3,
      stdout: """
        r.md:1: UNCHECKED
          Revenue was £104.5m against a budget of £102.0m, up 2.5%.
          - "was £104.5m" is confirmed: Revenue (Group) was £104.5m in Q3 2026.
              Revenue  Group  Q3 2026  £104.5m  t.csv E2
          - "against a budget of £102.0m" is confirmed: the budget for Revenue (Group) was £102.0m in Q3 2026.
              Revenue  Group  Q3 2026 budget  £102.0m  t.csv E3
          - "up 2.5%" is unchecked: it may be compared with the budget or with an earlier period.

        r.md:3: UNCHECKED
          Revenue of £104.5m (budget: £102.0m) was up 4.5%.
          - "of £104.5m" is confirmed: Revenue (Group) was £104.5m in Q3 2026.
              Revenue  Group  Q3 2026  £104.5m  t.csv E2
          - "budget: £102.0m" is confirmed: the budget for Revenue (Group) was £102.0m in Q3 2026.
              Revenue  Group  Q3 2026 budget  £102.0m  t.csv E3
          - "up 4.5%" is unchecked: it may be compared with the budget or with an earlier period.

        2 sentences with claims: 0 unsupported, 2 unchecked, 0 confirmed.

        """,
    }
  })
}

test "a change beside the budget's amount is checked if its comparison is clear" with scenarios {
  sentences: List<Text> = [
    "Revenue was £104.5m against a budget of £102.0m, up 8.9% on last year.",
    "Revenue was £104.5m against a budget of £102.0m, up 2.5% on budget.",
    "Revenue rose 4.5% to £104.5m (budget: £102.0m).",
    "Revenue was £104.5m against a budget of £102.0m, and costs fell 2.7%.",
  ]

  with_pack(packs.gaps_unlike_changes, paragraphs(sentences), () => {
    expect run_command(arguments) == CommandResult {
      stdout: "4 sentences with claims: 0 unsupported, 0 unchecked, 4 confirmed.\n",
    }
  })
}

test "after any comparison with a target, a size is unchecked unless a verb or a noun has it" {
  basis = each("budget", "forecast")
  comparison = each(
    spellings_where(term => term is :compared(_) | :shortfall).map(words => "{words} @") + [
      "was on @",
      "was over @",
      "was up on @",
      "was 5.8% higher than @",
      "rose £3m above @",
      "beat @ for one straight quarter",
      "fell more than @",
      "missed its target, but beat @",
    ]
  ).replace("@", basis)

  open = spellings_where(term => term is :adjective(:moved(_)))
    .flat_map(word => ["{word} 10%", "{word} by £5m (10%)", "about 5.8% {word}"])
  sizes = open
    + spellings_where(term => term is :verb(:moved(_))).map(word => "{word} 10%")
    + ["an increase of 10%", "a 10% rise", "doubled", "up", "up 10% on Q2"]
  form = each("Revenue #, @.", "Revenue # (@).", "Revenue # and @.").replace("#", comparison)
  found = ["Revenue @.", form].map(
    sentence => reviews(
      sizes.map(size => sentence.replace("@", size)).join("\n\n"),
      all_targets_table(),
    ).map(review => review.claims[review.claims.size - 1].finding)
  )
  for at, size in sizes {
    expect (size, found[1][at])
      == (size, if open.has(size) { either_way(basis) } else { found[0][at] })
  }
}

test "a size with \"higher\" after a comparison with a target is unchecked" with scenarios {
  sentences: List<Text> = [
    "Revenue was ahead of budget (4.5% higher).",
    "EBITDA missed budget, £0.6m lower.",
  ]

  with_pack(packs.two_divisions, paragraphs(sentences), () => {
    expect run_command(arguments) == CommandResult {
      exit_code: 3,
      stdout: """
        r.md:1: UNCHECKED
          Revenue was ahead of budget (4.5% higher).
          - "ahead of budget" is confirmed.
          - "4.5% higher" is unchecked: it may be compared with the budget or with an earlier period.

        r.md:3: UNCHECKED
          EBITDA missed budget, £0.6m lower.
          - "missed budget" is confirmed.
          - "£0.6m lower" is unchecked: it may be compared with the budget or with an earlier period.

        2 sentences with claims: 0 unsupported, 2 unchecked, 0 confirmed.

        """,
    }
  })
}

test "a change beside a comparison with a target is checked if it is clear" with scenarios {
  sentences: List<Text> = [
    "Revenue was ahead of budget, up 4.5% on Q2.",
    "Revenue was ahead of budget and rose 4.5%.",
    "Revenue was up 4.5%, ahead of budget.",
    "Revenue was ahead of budget, up 4.5% from £100.0m.",
    "Revenue was ahead of budget and EBITDA was down 1.6%.",
  ]

  with_pack(packs.two_divisions, paragraphs(sentences), () => {
    expect run_command(arguments) == CommandResult {
      stdout: "5 sentences with claims: 0 unsupported, 0 unchecked, 5 confirmed.\n",
    }
  })
}
