// Headings with no marks, and the doubt that they leave about a division.
import server/scenarios { CommandResult, run_command }
import /src/main { arguments, paragraphs, with_pack }
import ./helpers/checking { asia_doubt, divisions_judged, findings_of, retail_doubt, verdicts }
import ./helpers/packs

table Line   | text: Str {
  retail     | "Retail"
  online     | "Online"
  group      | "Group"
  asia       | "Asia"
  highlights | "Highlights"
  quarter    | "Q3 2026"
  longer     | "Matters for the attention of the board"
  prose      | "These are matters for the attention of the board."
  marked     | "## Summary"
  underlined | "Summary\n======="
}

test "a division is in doubt from a plain line that names none until a heading settles it" (
  lines: List<Line>,
) {
  var report = "Board report", about = "Group", expected = List<Text>()
  for line in lines {
    about = match line {
      :retail | :online | :group => line.text
      :asia => asia_doubt
      :marked | :underlined => "Group"
      :highlights | :quarter | :longer if about is "Retail" | "Online" =>
        "it could be about Group or {about}"
      else => about
    }

    report += "\n\n{line.text}\n\nSales rose. Wholesale sales rose."
    expected.extend([about, "Wholesale"])
  }

  expect divisions_judged(report) == expected
}

// Each way to write a heading, with @ for its words.
table Style  | form: Str {
  plain      | "@"
  bold       | "**@**"
  marked     | "## @"
  underlined | "@\n====="
  numbered   | "2. @"
  lead_in    | "@:"
}

type Name = retail | online | group | asia | summary

test "adding a plain subheading never gets a sentence judged on another division" (
  headings: List<(Style, Name, Bool)>,
) {
  (subheading, body) =
    (each("Highlights", "**Q3 2026**"), each("Sales rose.", "- Sales rose.\n\n<>- Costs rose."))
  var report = each("", "Board report\n\n")
  for (style, name, has_subheading) in headings {
    words = name.name.first_bytes(1).upper_ascii() + name.name[1..]
    section = "{style.form.replace("@", words)}\n\n<>{body}\n\n"
    report += if has_subheading { section } else { section.replace("<>", "") }
  }

  without = divisions_judged(report.replace("<>", ""))
  for at, judged in divisions_judged(report.replace("<>", "{subheading}\n\n")) {
    expect judged == without[at] or judged.starts_with("it ")
  }
}

test "the doubt about a division reaches as far as its section would have" {
  (report, expected) = each(
    ("1. Retail\n\nHighlights", retail_doubt),
    ("1. Retail\n\nHighlights\n\n2. Summary", "Group"),
    ("Retail\n\nHighlights\n\n1. Summary", retail_doubt),
    ("Retail\n\nHighlights\n\n1. Online", "Online"),
    ("Retail\n\nHighlights\n\nIn Online:", "Online"),
    ("In Retail:\n\nHighlights", retail_doubt),
    ("In Retail:\n\n- Hiring went well.\n\nSummary", "Group"),
    ("## Retail\n\nHighlights\n\nMatters for the attention of the board", "Retail"),
    ("1. Retail\n\nMatters for the attention of the board", "Retail"),
    ("## Online\n\nRetail\n\nHighlights", "it could be about Online or Retail"),
  )

  expect divisions_judged("{report}\n\nSales rose.") == [expected]
}

test "a subheading's own claim shares the doubt, and so does a clause after another's division" {
  expect divisions_judged("Retail\n\nSales rose") == [retail_doubt]
  expect verdicts("Retail\n\nHighlights\n\nSales rose in the Group and costs fell.") == [:unchecked]
}

test "a longer line only counts if it stands alone, with no claim and no closing punctuation" {
  (line, expected) = each(
    ("**Matters for the 100% owned stores**", retail_doubt),
    ("How the Online division has done", retail_doubt),
    ("Costs rose.\nMatters for the attention of the board", retail_doubt),
    ("These are the matters for\nEurope and for the board to note", "Retail"),
    ("- Matters for the attention of the board", "Retail"),
    ("Matters for the attention of the board?", "Retail"),
    ("Costs rose in the third quarter", "Retail"),
  )

  expect divisions_judged("Retail\n\n{line}\n\nSales rose.").last() == expected
}

test "a longer line leaves a heading's period alone" {
  report =
    "Board report\n\nRetail in Q2\n\nMatters for the board to note\n\nRetail sales were £50m."
  expect verdicts(report) == [:confirmed]
}

test "a plain subheading leaves the division above it in doubt" with scenarios {
  sentences: List<Text> = [
    "Board report",
    "Retail",
    "Highlights",
    "Sales rose 4.5%.",
    "Retail sales rose 2.0%.",
    "Online",
    "Sales rose 7.0%.",
    "Group",
    "Summary",
    "Sales rose 4.5%.",
  ]

  with_pack(packs.two_divisions, paragraphs(sentences), () => {
    expect run_command(arguments) == CommandResult {
      exit_code: 3,
      stdout: """
        r.md:7: UNCHECKED
          Sales rose 4.5%.
          - "rose 4.5%" is unchecked: it could be about Group or Retail. For reference: Revenue (Group) rose £4.5m (4.5%) from Q2 2026 to Q3 2026.
              Revenue  Group  Q2 2026  £100.0m  t.csv D2
              Revenue  Group  Q3 2026  £104.5m  t.csv E2

        4 sentences with claims: 0 unsupported, 1 unchecked, 3 confirmed.

        """,
    }
  })
}

test "the doubt follows a longer line too, and carries on from \"Asia\"" with scenarios {
  sentences: List<Text> = [
    "Board report",
    "Asia",
    "Highlights",
    "Sales rose 4.5%.",
    "Retail",
    "Sales rose 2.0%.",
    "Matters for the attention of the board",
    "Sales were £51.0m.",
  ]

  with_pack(packs.two_divisions, paragraphs(sentences), () => {
    expect run_command(arguments) == CommandResult {
      exit_code: 3,
      stdout: """
        r.md:7: UNCHECKED
          Sales rose 4.5%.
          - "rose 4.5%" is unchecked: it names no division, and "Asia" may be one that the tables lack. For reference: Revenue (Group) rose £4.5m (4.5%) from Q2 2026 to Q3 2026.
              Revenue  Group  Q2 2026  £100.0m  t.csv D2
              Revenue  Group  Q3 2026  £104.5m  t.csv E2

        r.md:15: UNCHECKED
          Sales were £51.0m.
          - "were £51.0m" is unchecked: it could be about Group or Retail. For reference: Revenue (Group) was £104.5m in Q3 2026.
              Revenue  Group  Q3 2026  £104.5m  t.csv E2

        3 sentences with claims: 0 unsupported, 2 unchecked, 1 confirmed.

        """,
    }
  })
}

const far_flung_table = """
  measure,division,Q2 2026,Q3 2026
  Revenue,Group,1,2
  Revenue,Retail,1,2
  Revenue,Online,1,2
  Revenue,U.S.,1,2
  Revenue,Children's,1,2
  Revenue,"Europe, Middle East and North Africa",1,2
  """

test "a division's name on a paragraph's first line is its heading, whatever is on the next" {
  name = each("Online", "Group", "U.S.", "Children's", "Europe, Middle East and North Africa")
  style = each("@", "**@**", "> @ ")
  for next in [
    "", "3 sites opened.", "1. Sites opened.", "2026 began well.", "eBay joined.", "- one",
  ] {
    report = "Board report\n\nRetail\n\n{style.replace("@", name)}\n{next}\n\nSales rose."
    finding = findings_of(report, far_flung_table)[0]
    expect finding.verdict is :confirmed and finding.cells[0].series.division == name
  }
}

test "a division's name isn't a heading if it's in a paragraph, or has more with it" {
  opening = each("Hiring went well.\nOnline\nsites", "Online's\nsites", "Online sites\nin Leeds")
  expect divisions_judged("Board report\n\nRetail\n\n{opening} opened.\n\nOnline.\n\nSales rose.")
    == ["Retail"]
}

test "a % in a heading makes no more difference than any other unit" {
  form = each(Style.all).form
  words = each("Online (+25@)", "Asia (+25@)", "Online (100@ owned)", "Highlights (2@)")
  for layout in ["Board report\n\nRetail\n\n#\n\nSales rose.", "1. Retail\n\n#\n\nSales rose."] {
    (with_percent, without) = (words.replace("@", "%"), words.replace("@", ""))
    expect divisions_judged(layout.replace("#", form.replace("@", with_percent)))
        .map(why => why.replace("%", ""))
      == divisions_judged(layout.replace("#", form.replace("@", without)))
  }
}

test "a division's name is a heading however the next line starts, and so is a line with a %"
    with scenarios {
  report = """
    Board report

    Retail
    Revenue rose 2.0%.

    Online
    3 new sites opened.

    Revenue was £51.0m.

    Wholesale
    eBay became a customer.

    Revenue was £28.5m.

    Online (+25%)

    Revenue was £28.5m.
    """

  with_pack(packs.missed_then_beat_budget, report, () => {
    expect run_command(arguments) == CommandResult {
      exit_code: 1,
      stdout: """
        r.md:9: UNSUPPORTED
          Revenue was £51.0m.
          - "was £51.0m" is unsupported: Revenue (Online) was £25.0m in Q3 2026.
              Revenue  Online  Q3 2026  £25.0m  t.csv F5

        r.md:18: UNSUPPORTED
          Revenue was £28.5m.
          - "was £28.5m" is unsupported: Revenue (Online) was £25.0m in Q3 2026.
              Revenue  Online  Q3 2026  £25.0m  t.csv F5

        4 sentences with claims: 2 unsupported, 0 unchecked, 2 confirmed.

        """,
    }
  })
}
