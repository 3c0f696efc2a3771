// These tests run the real main on a simulated machine. Those of each subject are in tests/, and
// share the helpers here.
import server/scenarios { CommandResult, run_command, start_command, write_file }
import ./tests/helpers/packs { Pack }

pub const arguments = "r.md -g g.csv -t t.csv -p 'Q3 2026'"

// Puts a report and a pack's files where `arguments` looks for them.
pub fn with_pack(pack: Pack, report: Str, scene: fn()) {
  scenarios.run(main, autostart: false, () => {
    write_file("g.csv", pack.glossary)
    write_file("t.csv", pack.table)
    write_file("r.md", report)
    scene()
  })
}

pub fn with_report(report: Str, scene: fn()) { with_pack(packs.sample, report, scene) }

pub fn paragraphs(sentences: [Text]) -> Text { sentences.join("\n\n") }

pub fn refusal(message: Str) -> CommandResult {
  CommandResult { exit_code: 2, stderr: "claimcheck: {message}\n" }
}

test "an unsupported sentence comes first, beside its cells" with scenarios {
  with_report("Margin rose. Costs fell.\n\nRetail sales rose 3% to £51m.", () => {
    expect run_command(arguments) == CommandResult {
      exit_code: 1,
      stdout: """
        r.md:3: UNSUPPORTED
          Retail sales rose 3% to £51m.
          - "rose 3%" is unsupported: Revenue (Retail) rose £1.0m (2.0%) from Q2 2026 to Q3 2026; in the sentence's terms, that's 2%.
              Revenue  Retail  Q2 2026  £50.0m  t.csv H4
              Revenue  Retail  Q3 2026  £51.0m  t.csv I4
          - "to £51m" is confirmed.

        r.md:1: UNCHECKED
          Margin rose.
          - "rose" is unchecked: the measure is unclear: "Margin" could be Gross margin or Net margin.

        3 sentences with claims: 1 unsupported, 1 unchecked, 1 confirmed.

        """,
    }
  })
}

test "confirmed sentences are listed only on request" with scenarios {
  with_report("Costs fell.", () => {
    expect run_command(arguments) == CommandResult {
      stdout: "1 sentence with claims: 0 unsupported, 0 unchecked, 1 confirmed.\n",
    }

    expect run_command("{arguments} --all").stdout
      .contains("Costs  Group  Q3 2026  £78.0m  t.csv I7")
  })
}

test "the options choose the period and the baseline" with scenarios {
  with_report("Retail sales rose.", () => {
    expect run_command(arguments).exit_code == 0
    expect run_command("{arguments} --against year").exit_code == 1

    late = run_command("r.md -g g.csv -t t.csv -p 'Q4 2026'")
    expect late.exit_code == 3 and late.stdout.contains("Revenue  Retail  Q4 2026  missing")
  })
}

test "only the latest of many missing cells are listed" with scenarios {
  with_report("Revenue is at a ten-year high.", () => {
    stdout = run_command(arguments).stdout
    expect stdout.contains("the tables lack 34 figures") and stdout.count("missing") == 6
  })
}

test "no cell that has a figure is left out, however many there are" with scenarios {
  with_report("Costs rose for five straight quarters.", () => {
    expect run_command(arguments).stdout.lines()[3..9] == [
      "      Costs  Group  Q2 2025  £85.0m  t.csv D7",
      "      Costs  Group  Q3 2025  £84.0m  t.csv E7",
      "      Costs  Group  Q4 2025  £83.0m  t.csv F7",
      "      Costs  Group  Q1 2026  £82.0m  t.csv G7",
      "      Costs  Group  Q2 2026  £80.0m  t.csv H7",
      "      Costs  Group  Q3 2026  £78.0m  t.csv I7",
    ]
  })
}

test "a report without claims says so" with scenarios {
  with_report(each("", "The board met."), () => {
    expect run_command(arguments)
      == CommandResult { stdout: "No claims were found, so nothing was checked.\n" }
  })
}

test "escape codes in a report don't reach the terminal" with scenarios {
  with_report("Sales \u{1b}[2J rose.", () => {
    result = run_command(arguments)
    expect result.exit_code == 3 and not result.stdout.contains("\u{1b}")
  })
}

test "bad input stops the run, and is located" with scenarios {
  with_report("Costs fell.", () => {
    write_file("u.csv", "measure,Q3 2026\nCapex,1\n")
    expect run_command("{arguments} -t u.csv")
      == refusal(`u.csv, row 2: "Capex" isn't in the glossary`)
    expect run_command("{arguments} -t v.csv") == refusal("v.csv: no such file or folder")
    expect run_command("r.md -g t.csv -t t.csv -p 2026")
      == refusal(`t.csv, row 1: there is no "unit" column`)
    expect run_command("r.md -g g.csv -t t.csv -p Q3").exit_code == 2
    expect run_command("r.md -g g.csv -p 2026").exit_code == 2
  })
}

test "a reader that goes away ends the tool with 141" with scenarios {
  with_report("Costs fell.", () => {
    process = start_command(arguments)
    process.close_output()
    expect process.wait_for_exit(1m) == 141
  })
}

const readme: [u8] = embed "../README.md"
const example_report: [u8] = embed "../example/report.md"

const example_glossary: [u8] = embed "../example/glossary.csv"

const example_figures: [u8] = embed "../example/figures.csv"

test "the README's example" with scenarios {
  with_report("", () => {
    write_file("r.md", example_report)
    write_file("g.csv", example_glossary)
    write_file("t.csv", example_figures)
    result = run_command(arguments)
    expect result.exit_code == 1
    expect result.stdout.lines()
        .filter(line => line.starts_with("r.md") or line.contains("with claims"))
      == [
        "r.md:6: UNSUPPORTED",
        "r.md:6: UNSUPPORTED",
        "r.md:12: UNCHECKED",
        "7 sentences with claims: 2 unsupported, 1 unchecked, 4 confirmed.",
      ]
  })
}

// The lines that the README sets as code, from one heading up to the next.
fn readme_code(heading: Str) -> List<Text> {
  section = readme.utf8_lossy().cut_text("\n## {heading}\n").1 else panic("no such heading")
  section.cut_text("\n## ").0.lines().filter_map(line => copy try line.strip_prefix("    "))
}

test "the README's command prints what it shows, from files that have the lines it shows"
    with scenarios {
  files: List<(Text, List<u8>)> = [
    ("example/report.md", example_report),
    ("example/glossary.csv", example_glossary),
    ("example/figures.csv", example_figures),
  ]

  for line in readme_code("The three files") {
    expect files.any(((_, text)) => text.contains("{line}\n"))
  }

  code = readme_code("Checking a report")
  (start, some(end)) = code[2..].join("\n").cut_text("…") else panic("the list has no gap")
  with_report("", () => {
    for (path, text) in files { write_file(path, text) }
    stdout = run_command(code[1].trim_prefix("tmp/main ")).stdout
    expect stdout.starts_with(start) and stdout.ends_with("{end}\n")
  })
}

test "each unchecked claim comes with its reason" with scenarios {
  report = """
    Churn improved.

    Headcount improved.

    Margin rose.

    Profit rose 175%.

    Underlying revenue rose 4.5%.
    """

  with_pack(packs.runs_and_records, report, () => {
    expect run_command(arguments) == CommandResult {
      exit_code: 3,
      stdout: """
        r.md:3: UNCHECKED
          Headcount improved.
          - "improved" is unchecked: the glossary doesn't say whether higher or lower Headcount is better.
              Headcount  Group  Q2 2026  2,000  t.csv G8
              Headcount  Group  Q3 2026  2,040  t.csv H8

        r.md:5: UNCHECKED
          Margin rose.
          - "rose" is unchecked: the measure is unclear: "Margin" could be Gross margin or Net margin.

        r.md:7: UNCHECKED
          Profit rose 175%.
          - "rose 175%" is unchecked: a percent change needs a base above zero; Profit (Group) rose £0.7m from Q2 2026 to Q3 2026.
              Profit  Group  Q2 2026  -£0.4m  t.csv G9
              Profit  Group  Q3 2026   £0.3m  t.csv H9

        r.md:9: UNCHECKED
          Underlying revenue rose 4.5%.
          - "rose 4.5%" is unchecked: "Underlying" may change what is claimed. For reference: Revenue (Group) rose £4.5m (4.5%) from Q2 2026 to Q3 2026.
              Revenue  Group  Q2 2026  £100.0m  t.csv G2
              Revenue  Group  Q3 2026  £104.5m  t.csv H2

        5 sentences with claims: 0 unsupported, 4 unchecked, 1 confirmed.

        """,
    }
  })
}

test "months may be in several tables, and be compared with the year before" with scenarios {
  pack = Pack {
    glossary: "measure,unit,better\nRevenue,$000,higher\n",
    table: "measure,Sep-25,Aug-26,Sep-26\nRevenue,2000,2400,2500\n",
  }

  report = """
    Revenue rose 25% to $2.5m.

    Revenue rose 4.2%.

    Revenue rose 4.2% month on month.

    Revenue was $100k behind plan.
    """

  with_pack(pack, report, () => {
    write_file("u.csv", "measure,basis,Sep 2026\nRevenue,plan,2600\n")
    expect run_command("r.md -g g.csv -t t.csv -t u.csv -p 'Sep 2026' --against year")
      == CommandResult {
        exit_code: 1,
        stdout: """
          r.md:3: UNSUPPORTED
            Revenue rose 4.2%.
            - "rose 4.2%" is unsupported: Revenue (Group) rose $500k (25.0%) from Sep 2025 to Sep 2026; in the sentence's terms, that's 25.0%.
                Revenue  Group  Sep 2025  $2,000k  t.csv B2
                Revenue  Group  Sep 2026  $2,500k  t.csv D2

          4 sentences with claims: 1 unsupported, 0 unchecked, 3 confirmed.

          """,
      }
  })
}

test "two tables that disagree stop the run" with scenarios {
  with_pack(packs.runs_and_records, "Revenue rose 4.5%.\n", () => {
    write_file("u.csv", "measure,Q3 2026\nSales,104.6\n")
    expect run_command("{arguments} -t u.csv")
      == refusal("u.csv, row 2: B2 has 104.6, but t.csv H2 has 104.5 for the same figure")
  })
}
