// When a report's title sets its division.
import server/scenarios { CommandResult, run_command }
import /src/main { arguments, with_pack }
import ./helpers/checking { divisions_judged, verdicts }
import ./helpers/packs

test "a report titled \"Retail and Online\" isn't confirmed from Retail's figures" {
  expect verdicts("# Retail and Online\n\nSales rose 2%.") == [:unchecked]
}

test "a title gives its first division only if it names no other" {
  first = each("Retail", "Online", "Wholesale")
  second = each("Retail", "Online", "Wholesale", "Group")
  title = each("# @1 and @2", "# @1: report for @2, October 2026", "@1 / @2")
    .replace("@1", first)
    .replace("@2", second)

  own = verdicts("{first} sales rose 2%.")[0]
  expect verdicts("{title}\n\nSales rose 2%.\n\nOnline sales rose 25%.")
    == [if second == first { own } else { :unchecked }, :confirmed]
}

const plain_titles: List<Text> = [
  "",
  "board report",
  "trading update",
  "board pack",
  "revenue and costs",
  "Q3 2026",
  "division: quarterly results",
  "report for the third quarter of 2026",
  "(+2%)",
  "— board meeting, 15th October 2026",
  "report, 15.10.2026",
  "review of last quarter",
]

const other_titles: List<Text> = [
  "Holdings", "plc", "Ltd", "Group", "Company", "Europe", "Growth", "Best", "First", "Target",
  "drives", "rose", "outlook", "versus", "despite Retail", "led by Online", "and Online",
]

test "a title sets its first division just when the rest is periods, measures and everyday words" {
  rest = each(plain_titles)
  expect divisions_judged("# Retail {rest}\n\n## Summary\n\nSales rose.").last() == "Retail"

  for word in other_titles {
    for title in ["Retail {word} {rest}", "Retail {rest}: {word}"] {
      spaced = title.words().list().join(" ")
      expect divisions_judged("# {title}\n\n## Summary\n\nSales rose. Online sales rose.")
          .last_items(2)
        == ["it names no division, and \"{spaced}\" may be one that the tables lack", "Online"]
    }
  }
}

test "a title that begins with the group, or with no division, leaves no doubt" {
  title = each("Group Holdings plc", "Company accounts", "Acme Retail plc")
  expect divisions_judged("# {title}\n\nSales rose.") == ["Group"]
}

test "a title that only begins with a division's name leaves the division in doubt" with scenarios {
  report = """
    # Retail Holdings plc board report

    Revenue rose 2.0%.

    Group revenue rose 4.5%.

    ## Online

    Revenue rose 25%.
    """

  with_pack(packs.missed_then_beat_budget, report, () => {
    expect run_command("{arguments} --all") == CommandResult {
      exit_code: 3,
      stdout: """
        r.md:3: UNCHECKED
          Revenue rose 2.0%.
          - "rose 2.0%" is unchecked: it names no division, and "Retail Holdings plc board report" may be one that the tables lack. For reference: Revenue (Retail) rose £1.0m (2.0%) from Q2 2026 to Q3 2026.
              Revenue  Retail  Q2 2026  £50.0m  t.csv E4
              Revenue  Retail  Q3 2026  £51.0m  t.csv F4

        r.md:5: CONFIRMED
          Group revenue rose 4.5%.
          - "rose 4.5%" is confirmed: Revenue (Group) rose £4.5m (4.5%) from Q2 2026 to Q3 2026.
              Revenue  Group  Q2 2026  £100.0m  t.csv E2
              Revenue  Group  Q3 2026  £104.5m  t.csv F2

        r.md:9: CONFIRMED
          Revenue rose 25%.
          - "rose 25%" is confirmed: Revenue (Online) rose £5.0m (25.0%) from Q2 2026 to Q3 2026.
              Revenue  Online  Q2 2026  £20.0m  t.csv E5
              Revenue  Online  Q3 2026  £25.0m  t.csv F5

        3 sentences with claims: 0 unsupported, 1 unchecked, 2 confirmed.

        """,
    }
  })
}
