// Which period a claim is about, and which it's compared with.
import server/scenarios { CommandResult, run_command }
import /src/figures
import /src/findings { Verdict }
import /src/main { arguments, with_pack }
import /src/samples
import /src/vocabulary { spellings_where }
import ./helpers/checking { findings_of, misjudged, reviews, unnoticed, verdicts }
import ./helpers/packs
import ./helpers/tables { Calendar, grid_divisions, grid_figure, grid_measures, grid_table }

// D, P, M and C stand for the division, the period, the measure and the comparison.
const scoped_forms: List<Text> = [
  "In <P>, <D> <M> were <C>.",
  "<M> in <D> were <C> in <P>.",
  "## <D>\n\n### <P>\n\n<M> were <C>.",
  "## <P>\n\nIn <D>:\n\n- <M> were <C>.",
  "## Online\n\n### FY20\n\n<D> <M> in <P> were <C>.",
]

test "a comparison uses the cells that its words name, in any calendar" {
  calendar = each(Calendar.all)
  headings: List<Text> = calendar.headings.split(',').map(heading => copy heading)
  last = headings.size - 1
  (m, d, now) = each((0, 0, last), (1, 1, last - 1), (0, 2, last - 1))
  bases: List<(Text, figures.Basis, Int)> = [
    ("up", :actual, now - 1),
    ("up on {calendar.previous}", :actual, now - 1),
    ("up year on year", :actual, now - calendar.per_year),
    ("above last year", :actual, now - calendar.per_year),
    ("higher than {headings[0]}", :actual, 0),
    ("below budget", :budget, now),
    ("down on plan", :plan, now),
    ("lower than target", :target, now),
    ("under forecast", :forecast, now),
  ]

  form = each(scoped_forms)
    .replace("<D>", grid_divisions[d])
    .replace("<P>", headings[now])
    .replace("<M>", grid_measures[m])
  report = bases.map(base => form.replace("<C>", base.0)).join("\n\n")
  found = reviews(report, grid_table(headings), setting: samples.setting(headings[last]))
  expect found.size == bases.size
  for at, (words, basis, column) in bases {
    shown = found[at].claims
      .flat_map(each => each.finding.cells)
      .map(cell => cell.entry?.number.digits.to_int() else 0)
    expect (words, found[at].verdict(), shown)
      == (words, :confirmed, [grid_figure(m, d, basis, column), grid_figure(m, d, :actual, now)])
  }
}

test "\"fell for a second quarter\" isn't confirmed from Q2" {
  // Retail's sales fell in Q2, and rose in Q3.
  expect verdicts("Retail sales fell for a second quarter.") == [:unchecked]
}

test "a period's name isn't the claim's period where it counts periods, or means one in each year" {
  name = each("second quarter", "2nd quarter", "third-quarter", "Q2", "Q3")
  division = each("Retail", "Online", "Wholesale")
  forms: List<Text> = [
    "sales fell for a #.",
    "sales rose for a #.",
    "sales were a record for a #.",
    "sales rose for the third consecutive #.",
    "sales saw their second straight # rise.",
    "sales hit a # record.",
    "sales were at a # record low.",
    "sales were a # all-time high.",
  ]
  cases = forms.map(form => ("{division} {form.replace("#", name)}", Verdict.unchecked))
  expect misjudged(cases, samples.table_text) == []

  plain = each(
    "Online sales rose for the #.",
    "Online sales saw a # rise of 25%.",
    "In the # record Online sales rose 25%.",
    "Online's # sales were a record.",
  )
  expect verdicts(plain.replace("#", name)) == [:confirmed]
}

test "\"has been falling since\" isn't confirmed of sales that have just risen" {
  expect verdicts("Retail sales have been falling since Q3 2025.") == [:unchecked]
}

// Revenue rose and then fell. It ends above Q1 and level with Q4.
const uneven_table = "measure,Q3 2025,Q4 2025,Q1 2026,Q2 2026,Q3 2026\nRevenue,1,5,4,9,5"

test "words for what has gone on since a period aren't confirmed from its two ends" {
  form = each("Revenue # since @.", "Since @, revenue #.", "Since @:\n\nRevenue #.")
  level = spellings_where(term => term is :verb(:equal) | :adjective(:equal))
    .flat_map(word => ["is {word}", "has been {word}"])
    .map(words => form.replace("#", words).replace("@", "Q4"))
  rising = spellings_where(term => term is :verb(:moved(:up | :better)))
      .filter(word => word.ends_with("ing"))
      .flat_map(word => ["is {word}", "has been {word}"])
    + ["has been higher", "has also been up", "has been in growth", "has had rises"]
  sentences = level + rising.flat_map(
    words => ["Q1", "last year"].map(start => form.replace("#", words).replace("@", start))
  )
  expect misjudged(sentences.map(sentence => (sentence, Verdict.unchecked)), uneven_table) == []
}

test "a net change since a period, or anything since the period before, is still checked" {
  expect misjudged(
    [
      ("Revenue has risen since Q1.", :confirmed),
      ("Revenue is up since Q1.", :confirmed),
      ("Revenue was £5m, rising 25% since Q1.", :confirmed),
      ("Revenue was £5m, rising from £4m in Q1.", :confirmed),
      ("Revenue was flat on Q4.", :confirmed),
      ("Revenue has been falling since Q2.", :confirmed),
      ("Revenue has been flat since last quarter.", :unsupported),
    ],
    uneven_table,
  ) == []
}

test "\"now\" names the reported period, whatever came before" {
  opening = each(
    "Revenue",
    "## Q2 2026\n\nRevenue",
    "## FY25\n\nRevenue",
    "Q2 was hard. Revenue",
    "Revenue was £100m in Q2 and",
    "In Q1 revenue rose, and it",
    "Annual revenue rose in 2025 and",
  )

  for (words, expected) in [
    ("is now £104.5m", Verdict.confirmed),
    ("is now £100m", Verdict.unsupported),
    ("now stands at £104.5m", Verdict.confirmed),
    ("is now over £104m", Verdict.confirmed),
    ("is now a record £104.5m", Verdict.confirmed),
    ("is now £2.5m ahead of budget", Verdict.confirmed),
    ("is now £100m in Q2", Verdict.unchecked),
  ] {
    expect (words, findings_of("{opening} {words}.").last()?.verdict) == (words, expected)
  }
}

test "a phrase is read and noticed with \"now\" inside it" {
  expect verdicts(each("Headcount is now 2010.", "Revenue growth is now 4.5%.")) == [:confirmed]
  expect unnoticed(["Bookings are now £5m.", "Orders are now up."]) == []
}

// Each is true of Q1, when revenue missed its budget and costs fell, and has @ for its verb.
const tensed_clauses: List<(Text, Text, Text)> = [
  ("it @ £98.0m", "is", "was"),
  ("it @ behind budget", "remains", "remained"),
  ("it @ missed budget again", "has", "had"),
  ("it @, however, risen", "has", "had"),
  ("costs @, despite wages, fallen", "have", "had"),
  ("it @ to miss budget", "continues", "continued"),
  ("it @ been £98.0m, thanks to pricing", "has", "had"),
  ("costs @ £82m", "are", "were"),
  ("costs @ fallen", "have", "had"),
  ("costs @ down", "remain", "remained"),
  ("costs @ to fall", "continue", "continued"),
  ("profit rose because costs @ down", "are", "were"),
]

test "the present tense takes its period from its own clause or its section, and from nowhere else" {
  (form, present, past) = each(tensed_clauses)
  (now, then) = (form.replace("@", present), form.replace("@", past))
  for link in [", and ", " but ", "; ", ". "] {
    if link == ". " and not form.starts_with("it") { continue }
    report = "In Q1 revenue missed budget{link}@."
    with_clause = [then, now].map(clause => report.replace("@", clause).replace(". it", ". It"))

    expect verdicts(with_clause[0]).last() == :confirmed
    expect verdicts(with_clause[1]).last() == :unchecked
    expect verdicts("## Q1 2026\n\n{with_clause[1]}").last() == :confirmed
    expect findings_of(with_clause[1])[0].verdict == :confirmed
  }
}

test "the present tense doesn't put a clause's own period in doubt, or another clause's" {
  sentence = each(
    "In Q1, revenue is behind budget.",
    "In Q1 revenue missed budget, and it is now ahead of budget.",
    "In Q1 revenue missed budget, and it is above budget in Q3.",
    "In Q3 revenue rose, and it is ahead of budget.",
    "In Q1 revenue is behind budget, and costs fell.",
    "In Q1 revenue missed budget, and costs fell because wages are capped.",
    "In Q1 revenue missed budget, because demand has cooled, and costs fell.",
  )

  expect verdicts(sentence) == [:confirmed]
}

test "a clause in the present tense isn't confirmed from an earlier clause's period"
    with scenarios {
  report = """
    In Q2 revenue missed budget, and it remains behind budget.

    In Q2, revenue missed budget. It is behind budget.

    In Q2, revenue missed budget. It is now ahead of budget.

    In Q3, revenue rose and is ahead of budget.
    """

  with_pack(packs.missed_then_beat_budget, report, () => {
    expect run_command(arguments) == CommandResult {
      exit_code: 3,
      stdout: """
        r.md:1: UNCHECKED
          In Q2 revenue missed budget, and it remains behind budget.
          - "missed budget" is confirmed.
          - "behind budget" is unchecked: it could be about Q2 2026 or Q3 2026. For reference: Revenue (Group) was £1.0m (1.0%) below budget in Q2 2026, and higher is better.
              Revenue  Group  Q2 2026 budget  £101.0m  t.csv E3
              Revenue  Group  Q2 2026         £100.0m  t.csv E2
          - "remains" is unchecked: it could be about Q2 2026 or Q3 2026. For reference: Revenue (Group) was £1.0m (1.0%) below budget in Q1 2026, and higher is better.
              Revenue  Group  Q1 2026 budget  £99.0m  t.csv D3
              Revenue  Group  Q1 2026         £98.0m  t.csv D2

        r.md:3: UNCHECKED
          It is behind budget.
          - "behind budget" is unchecked: it could be about Q2 2026 or Q3 2026. For reference: Revenue (Group) was £1.0m (1.0%) below budget in Q2 2026, and higher is better.
              Revenue  Group  Q2 2026 budget  £101.0m  t.csv E3
              Revenue  Group  Q2 2026         £100.0m  t.csv E2

        6 sentences with claims: 0 unsupported, 2 unchecked, 4 confirmed.

        """,
    }
  })
}
