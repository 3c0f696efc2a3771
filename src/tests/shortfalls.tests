// "Fell short of" and "fell behind", which say nothing of the period before.
import server/scenarios { CommandResult, run_command }
import /src/main { arguments, paragraphs, with_pack }
import /src/vocabulary
import ./helpers/checking { decided, misjudged, reviews, verdicts }
import ./helpers/packs
import ./helpers/tables { Tenths, decimal, gap_table, gap_tables }

test "a shortfall is one claim, even with words that soften its size" {
  sentence = "Revenue fell {each("well over £1m", "a modest £2m")} short of budget."
  expect verdicts(sentence, gap_table(400, 480, 500)) == [:confirmed]
}

// Each form of "fall", alone and with every adverb.
fn ways_to_fall() -> List<Text> {
  adverbs = ["", " also well"] + vocabulary.adverbs.map(adverb => " {adverb}")
  ["fell", "fallen", "falling"].flat_map(verb => adverbs.map(adverb => "{verb}{adverb}"))
}

test "falling short is one claim, which is true of the gap whatever came before" (
  before: Tenths,
  now: Tenths,
  planned: Tenths,
) {
  gap = (now - planned).abs()
  (measure, form, is_true) = each(
    ("Revenue", "# short of budget", now < planned),
    ("Churn", "# behind budget", now > planned),
    ("Revenue", "# £{decimal(gap, 1)}m behind budget", now < planned),
    ("Churn", "# by {decimal(gap + 1, 1)} points short of budget", false),
  )

  phrases = ways_to_fall().map(verb => form.replace("#", verb))
  report = phrases.map(phrase => "{measure} {phrase}.").join("\n\n")
  found = reviews(report, gap_table(before, now, planned)).flat_map(review => review.claims)
  expect found.map(each => (each.words, each.finding.verdict))
    == phrases.map(phrase => (phrase, decided(is_true)))
}

test "falling short of a target gets the verdict that being short of it gets" {
  form = each(
    "Revenue # @ the budget.",
    "Revenue # @ budget by 4%.",
    "Revenue # £2m (4%) @ budget.",
    "Revenue # more than £1m @ budget.",
    "Revenue # under £5m @ budget.",
    "Revenue # -£2m @ budget.",
    "Revenue # @ the budget of £50m by £2m.",
    "Revenue # @ budget for one straight quarter.",
    "Revenue # @ plan.",
    "Revenue # @ budget in Asia.",
    "Revenue growth # @ budget.",
    "Revenue that was £48m # @ budget.",
    "Revenue at £48m # @ budget.",
    "Revenue grew -20% # @ budget.",
    "Revenue rose 20%, # £2m @ budget.",
    "Churn # @ budget.",
    "It # @ budget.",
  ).replace("@", each("short of", "behind"))

  for table in gap_tables() {
    expected = verdicts(form.replace("#", "was"), table)[0]
    expect misjudged(ways_to_fall().map(verb => (form.replace("#", verb), expected)), table) == []
  }
}

test "every way to fall short of an earlier period is read alike" {
  form = each("Churn # short of Q2.", "Churn # behind Q2 by 30%.", "Revenue # £12m short of Q2.")
  table = each(gap_tables())
  expected = verdicts(form.replace("#", "fell"), table)[0]
  expect misjudged(ways_to_fall().map(verb => (form.replace("#", verb), expected)), table) == []
}

test "a fall is still claimed if anything but an adverb or a size parts it from the shortfall" {
  sentence = each(
    "Revenue fell sharply, well short of budget.",
    "Revenue has fallen, £2m behind budget.",
    "Revenue fell making it short of budget.",
    "Revenue fell in Q3 short of budget.",
    "Revenue is falling well below budget.",
    "Revenue dropped behind budget.",
    "Falling revenue £2m short of budget.",
  )

  expect verdicts(sentence, gap_table(400, 480, 500)) == [:unsupported]
  expect verdicts(sentence, gap_table(600, 480, 500)) == [:confirmed]
}

test "a shortfall with a word that has no place is unchecked" {
  words = each("fell far", "has fallen a little", "fell very slightly", "is falling further £2m")
  expect verdicts("Revenue {words} short of budget.", each(gap_tables())) == [:unchecked]
}

test "\"falls short of budget\" is checked" {
  expect verdicts("Revenue falls short of budget.") == [:unsupported]
}

test "a shortfall is read in the present tense as it is in the past" {
  form = each(
    "Revenue # @ the budget.",
    "Revenue # well @ budget by 4%.",
    "Revenue also # £2m (4%) @ budget.",
    "Revenue # slightly by more than £1m @ budget.",
    "Revenue # -£2m @ budget.",
    "Revenue # @ the budget of £50m by £2m.",
    "Revenue # @ budget for one straight quarter.",
    "Revenue of £48m # @ budget.",
    "Revenue was £48m, which # @ budget.",
    "Revenue # £12m @ Q2.",
    "Churn # @ Q2.",
    "It # @ budget.",
    "Hiring # @ schedule.",
  ).replace("@", each("short of", "behind"))

  for table in gap_tables() {
    for verb in ["falls", "fall"] {
      expect verdicts(form.replace("#", verb), table) == verdicts(form.replace("#", "fell"), table)
    }
  }
}

test "\"fall\" isn't a shortfall's verb where it's a noun" {
  noun = each("a fall", "a sharp fall", "the falls", "a record fall", "a 4% fall", "a big fall")
  expect verdicts("Revenue saw {noun} well short of budget.", each(gap_tables())) == [:unchecked]
}

test "a figure that rose can fall well short of budget" with scenarios {
  sentences: List<Text> = ["Revenue rose 2.0% but fell well short of budget."]

  with_pack(packs.short_of_budget, paragraphs(sentences), () => {
    expect run_command("{arguments} --all") == CommandResult {
      stdout: """
        r.md:1: CONFIRMED
          Revenue rose 2.0% but fell well short of budget.
          - "rose 2.0%" is confirmed: Revenue (Group) rose £1.0m (2.0%) from Q2 2026 to Q3 2026.
              Revenue  Group  Q2 2026  £50.0m  t.csv D2
              Revenue  Group  Q3 2026  £51.0m  t.csv E2
          - "fell well short of budget" is confirmed: Revenue (Group) was £2.0m (3.8%) below budget in Q3 2026, and higher is better.
              Revenue  Group  Q3 2026 budget  £53.0m  t.csv E3
              Revenue  Group  Q3 2026         £51.0m  t.csv E2

        1 sentence with claims: 0 unsupported, 0 unchecked, 1 confirmed.

        """,
    }
  })
}

test "every form of falling short takes sizes, bounds and streaks" with scenarios {
  sentences: List<Text> = [
    "Revenue has fallen behind budget.",
    "Revenue rose 2.0%, falling £2.0m short of budget.",
    "Revenue fell slightly behind budget.",
    "Revenue is falling short of budget by 3.8%.",
    "Revenue has fallen more than £1m short of budget.",
    "Revenue has fallen short of budget for the second consecutive quarter.",
  ]

  with_pack(packs.short_of_budget, paragraphs(sentences), () => {
    expect run_command(arguments) == CommandResult {
      stdout: "6 sentences with claims: 0 unsupported, 0 unchecked, 6 confirmed.\n",
    }
  })
}

test "a false shortfall is one claim, quoted from its verb" with scenarios {
  sentences: List<Text> = [
    "Gross margin has fallen well short of budget.",
    "Revenue has fallen £1.0m short of budget.",
  ]

  with_pack(packs.short_of_budget, paragraphs(sentences), () => {
    expect run_command(arguments) == CommandResult {
      exit_code: 1,
      stdout: """
        r.md:1: UNSUPPORTED
          Gross margin has fallen well short of budget.
          - "fallen well short of budget" is unsupported: Gross margin (Group) was 0.5 percentage points (1.6% in relative terms) above budget in Q3 2026, and higher is better.
              Gross margin  Group  Q3 2026 budget  31.5%  t.csv E9
              Gross margin  Group  Q3 2026         32.0%  t.csv E8

        r.md:3: UNSUPPORTED
          Revenue has fallen £1.0m short of budget.
          - "fallen £1.0m short of budget" is unsupported: Revenue (Group) was £2.0m (3.8%) below budget in Q3 2026, and higher is better; in the sentence's terms, that's £2.0m.
              Revenue  Group  Q3 2026 budget  £53.0m  t.csv E3
              Revenue  Group  Q3 2026         £51.0m  t.csv E2

        2 sentences with claims: 2 unsupported, 0 unchecked, 0 confirmed.

        """,
    }
  })
}

test "a comma or another comparison leaves the fall as a claim of its own" with scenarios {
  sentences: List<Text> = [
    "Revenue fell sharply, well short of budget.",
    "Revenue fell below budget.",
  ]

  with_pack(packs.short_of_budget, paragraphs(sentences), () => {
    expect run_command(arguments) == CommandResult {
      exit_code: 1,
      stdout: """
        r.md:1: UNSUPPORTED
          Revenue fell sharply, well short of budget.
          - "fell" is unsupported: Revenue (Group) rose £1.0m (2.0%) from Q2 2026 to Q3 2026.
              Revenue  Group  Q2 2026  £50.0m  t.csv D2
              Revenue  Group  Q3 2026  £51.0m  t.csv E2
          - "short of budget" is confirmed.

        r.md:3: UNSUPPORTED
          Revenue fell below budget.
          - "fell" is unsupported: Revenue (Group) rose £1.0m (2.0%) from Q2 2026 to Q3 2026.
              Revenue  Group  Q2 2026  £50.0m  t.csv D2
              Revenue  Group  Q3 2026  £51.0m  t.csv E2
          - "below budget" is confirmed.

        2 sentences with claims: 2 unsupported, 0 unchecked, 0 confirmed.

        """,
    }
  })
}
