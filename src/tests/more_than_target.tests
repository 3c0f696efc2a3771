// "More than budget" and "in excess of budget" after a word for a change.
import server/scenarios { CommandResult, run_command }
import /src/checks { Checked }
import /src/findings { Finding }
import /src/main { arguments, paragraphs, with_pack }
import /src/vocabulary { spellings_where }
import ./helpers/checking { misjudged, reviews }
import ./helpers/packs
import ./helpers/tables { gap_table, gap_tables }
import ./helpers/wordings { change_words }

fn about_a_change(words: Str) -> Checked {
  Checked {
    words,
    finding: Finding.unchecked("it makes a claim about a change, and not about a figure"),
  }
}

test "\"more than\" a target counts after a rise, and after any other change is one unchecked claim" {
  rises = spellings_where(term => term is :verb(:moved(:up)) | :adjective(:moved(:up)))
  form = each(
    "# more than budget",
    "# £2m more than the budget",
    "# by about £2m (4%) more than budget",
    "# more than budget by £2m (4%)",
    "# in Q3 more than budget",
    "# slightly more than budget",
  )

  phrases = change_words().map(word => form.replace("#", word))
  report = phrases.map(phrase => "Revenue {phrase}.").join("\n\n")
  found = reviews(report, gap_table(400, 520, 500))
  for at, word in change_words() {
    if rises.has(word) {
      expect (word, found[at].verdict()) == (word, :confirmed)
    } else {
      expect found[at].claims == [about_a_change(phrases[at])]
    }
  }
}

test "a change of more than a target is unchecked however it's put" {
  phrase = each(
    "reduced churn more than budget",
    "reduced churn by 4% more than budget",
    "saw churn #halved more than budget",
    "saw churn #fell by more than budget",
    "saw churn #fell 13% on Q2 more than budget",
    "saw churn #fell -4% more than budget",
  )

  words = phrase.cut('#').1 else phrase
  expect reviews("We {phrase.replace("#", "")}.", gap_table(600, 520, 500))[0].claims
    == [about_a_change(words)]
}

test "a fall of more than a target leaves other claims and other comparisons alone" {
  expect misjudged(
    [
      ("Revenue fell more than budget to £52m.", :unchecked),
      ("Revenue fell more than budget to £53m.", :unsupported),
      ("Revenue fell more than the budget of £51m by £2m.", :unsupported),
      ("Revenue fell £2m over budget.", :confirmed),
      ("Revenue fell £2m in excess of budget.", :unchecked),
      ("Revenue fell, £2m more than budget.", :confirmed),
      ("Revenue fell to £52m more than budget.", :unchecked),
      ("Falling revenue was £2m more than budget.", :confirmed),
    ],
    gap_table(600, 520, 500),
  ) == []
}

test "\"in excess of\" a target is read as \"more than\" it is, after every word for a change" {
  form = each(
    "Revenue # @ budget.",
    "Revenue # by about £2m (4%) @ the budget.",
    "Revenue # @ the budget of £50m by £2m.",
    "Revenue # in Q3 @ budget.",
    "Revenue #, @ budget.",
    "We # revenue @ budget.",
  )

  words = change_words() + spellings_where(term => term is :multiple(_, _) | :noun(_))
  report = words.map(word => form.replace("#", word)).join("\n\n")
  table = each(gap_tables())
  read_as = ["in excess of", "more than"].map(
    comparison => reviews(report.replace("@", comparison), table)
      .flat_map(review => review.claims)
      .map(each => (each.words.replace(comparison, "@"), each.finding))
  )
  expect read_as[0] == read_as[1]
}

test "a fall of more than budget is one unchecked claim" with scenarios {
  sentences: List<Text> = ["Costs fell more than budget.", "Costs fell £0.4m more than budget."]

  with_pack(packs.gaps_unlike_changes, paragraphs(sentences), () => {
    expect run_command(arguments) == CommandResult {
      exit_code: 3,
      stdout: """
        r.md:1: UNCHECKED
          Costs fell more than budget.
          - "fell more than budget" is unchecked: it makes a claim about a change, and not about a figure.

        r.md:3: UNCHECKED
          Costs fell £0.4m more than budget.
          - "fell £0.4m more than budget" is unchecked: it makes a claim about a change, and not about a figure.

        2 sentences with claims: 0 unsupported, 2 unchecked, 0 confirmed.

        """,
    }
  })
}

test "a fall in excess of budget is one unchecked claim" with scenarios {
  sentences: List<Text> = [
    "Costs fell in excess of budget.",
    "Costs were in excess of budget.",
    "Gross margin was 0.5 points in excess of budget.",
  ]

  with_pack(packs.short_of_budget, paragraphs(sentences), () => {
    expect run_command(arguments) == CommandResult {
      exit_code: 3,
      stdout: """
        r.md:1: UNCHECKED
          Costs fell in excess of budget.
          - "fell in excess of budget" is unchecked: it makes a claim about a change, and not about a figure.

        3 sentences with claims: 0 unsupported, 1 unchecked, 2 confirmed.

        """,
    }
  })
}
