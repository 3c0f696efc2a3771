// What works as a heading inside the text: a colon, a list's item and a bold label.
import server/scenarios { CommandResult, run_command }
import /src/main { arguments, paragraphs, with_pack }
import ./helpers/checking { asia_doubt, divisions_judged, reviews, verdicts }
import ./helpers/packs

test "a lead-in covers its list and no more" {
  expect verdicts("In Online:\n\n- sales rose 25%\n- costs fell 5%\n\nSales rose 4.5%.")
    == [:confirmed, :confirmed, :confirmed]
}

test "a bullet below \"Asia:\" isn't confirmed from the group's figures" {
  expect verdicts("- Asia:\n  - Sales rose 4.5%.") == [:unchecked]
}

test "an item that labels those inside it works as their heading, and covers no more" {
  label = each("Asia", "Outlook", "Against budget", "Retail", "Q2 2026", "Year on year", "Summary")
  item = each("- @:", "- @", "* **@:**", "1. @").replace("@", label)
  sentence = each("Sales rose 4.5%.", "Sales rose 2%.", "Group sales were above budget.")
  expected = verdicts("## {label}\n\n{sentence}")[0]
  expect verdicts(
    "{item}\n   - {sentence}\n   - Highlights:\n     - {sentence}\n\nCosts fell 2.5%."
  ) == [expected, expected, :confirmed]
  expect verdicts("{item}\n   - Hiring went well.\n- Group sales rose 4.5% in Q3 on Q2.")
    == [:confirmed]
}

test "an item with a % may label those inside it" {
  expect divisions_judged("- Online (+25%)\n  - Sales rose.") == ["Online"]
}

test "a bold label works as a heading for the rest of its paragraph or item, and covers no more" {
  label = each(
    "Asia",
    "Middle East and Africa",
    "Retail",
    "Group",
    "Outlook",
    "Against budget",
    "Q2 2026",
    "Year on year",
    "Summary",
  )

  opening = each("**@.**", "**@**.", "__@.__", "***@.***", "**@:** All is well.", "**@**: Thanks.")
  text = "Sales rose 4.5%.\nSales rose 2%. Group sales were above budget."
  above = each("", "Online\n\nHighlights\n\n")
  after = reviews("{above}Costs fell.")[0].claims

  // The heading is numbered so that it's a part of any plain one, as a label is.
  expected = reviews("Board report\n\n{above}2. {label}\n\n{text}").map(review => review.claims)
  for start in ["", "- ", "1. ", "> "] {
    found = reviews("{above}{start}{opening.replace("@", label)} {text}\n\nCosts fell.")
    expect found.map(review => review.claims) == expected + [after]
  }
}

test "bold words aren't a label if they're long, make a claim, have no stop or don't open" {
  opening = each(
    "**News from the Asian stores.**",
    "**Bookings rose.**",
    "**Asia** is new.",
    "**Asia?**",
    "*Asia.*",
    "**Asia.",
    "All is well. **Asia.**",
  )

  expect divisions_judged("{opening} Sales rose.").last() == "Group"
}

test "a label covers the items inside its own, and gives way to a later label" {
  (opening, expected) = each(
    ("- **Asia.** All is well.\n  -", asia_doubt),
    ("- **Asia:**\n  -", asia_doubt),
    ("- **Asia.** All is well.\n-", "Group"),
    ("**Asia.** All is well.\n-", "Group"),
    ("**Retail.** All is well.\n**Asia.**", asia_doubt),
    ("**Retail.** All is well.\n**Online.**", "Online"),
    ("**Retail.** All is well. **Highlights.**", "Retail"),
    ("In Retail:\n\n**Highlights.**", "Retail"),
    ("**2. Retail.**", "Retail"),
  )

  expect divisions_judged("{opening} Sales rose.") == [expected]
}

test "a label covers the rest of a line that's short enough to be a heading" {
  expect divisions_judged("Board report\n\n**Asia.** Sales rose\n\nCosts fell.")
    == [asia_doubt, "Group"]
}

test "a label with a colon is a part of its own sentence" {
  sentence =
    "**{each("Revenue", "Asia", "Retail", "Outlook", "Q2")}:** {each("up", "sales up")} 4.5%."
  expect reviews(sentence)[0].claims == reviews(sentence.replace("*", ""))[0].claims
}

test "a bold label is a heading for the rest of its paragraph" with scenarios {
  sentences: List<Text> = [
    "# Board report",
    "**Asia.** Sales rose 4.5%.",
    "**Retail.** Sales rose 2.0%. Sales were £51.0m.",
    "Sales were £104.5m.",
    "**Revenue:** up 4.5%.",
    "- **Online:** Sales rose 7.0%. Sales were £53.5m.",
  ]

  with_pack(packs.two_divisions, paragraphs(sentences), () => {
    expect run_command(arguments) == CommandResult {
      exit_code: 3,
      stdout: """
        r.md:3: UNCHECKED
          Sales rose 4.5%.
          - "rose 4.5%" is unchecked: it names no division, and "Asia" may be one that the tables lack. For reference: Revenue (Group) rose £4.5m (4.5%) from Q2 2026 to Q3 2026.
              Revenue  Group  Q2 2026  £100.0m  t.csv D2
              Revenue  Group  Q3 2026  £104.5m  t.csv E2

        7 sentences with claims: 0 unsupported, 1 unchecked, 6 confirmed.

        """,
    }
  })
}
