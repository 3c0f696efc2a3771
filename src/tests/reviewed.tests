// The sentences in the --reviewed file.
import server/scenarios { CommandResult, run_command, write_file }
import /src/main { arguments, refusal, with_pack }
import ./helpers/packs

fn run_reviewed(lines: Str, options: Str = "") -> CommandResult {
  write_file("v.txt", lines)
  run_command("{arguments} --reviewed v.txt {options}")
}

test "reviewed sentences are printed in short, after the rest of the list" with scenarios {
  report = """
    Headcount was broadly flat.

    Year-to-date revenue was £302.5m.

    Bookings rose 6%.

    Retail revenue fell 2.0%.

    Revenue rose 4.5%.
    """

  with_pack(packs.two_rises, report, () => {
    lines = "Year-to-date revenue was £302.5m.\nHeadcount was broadly flat.\n"
    expect run_reviewed(lines) == CommandResult {
      exit_code: 1,
      stdout: """
        r.md:7: UNSUPPORTED
          Retail revenue fell 2.0%.
          - "fell 2.0%" is unsupported: Revenue (Retail) rose £1.0m (2.0%) from Q2 2026 to Q3 2026.
              Revenue  Retail  Q2 2026  £50.0m  t.csv E4
              Revenue  Retail  Q3 2026  £51.0m  t.csv F4

        r.md:5: UNCHECKED
          Bookings rose 6%.
          - "rose 6%" is unchecked: the measure is unclear: it names none from the glossary.

        r.md:1: UNCHECKED (reviewed)
          Headcount was broadly flat.

        r.md:3: UNCHECKED (reviewed)
          Year-to-date revenue was £302.5m.

        5 sentences with claims: 1 unsupported, 3 unchecked, 1 confirmed.
        2 reviewed by hand.

        """,
    }
  })
}

test "reviewed sentences don't affect the exit code" with scenarios {
  report = """
    Revenue rose 4.5%. Bookings rose 6%
    in the quarter.

    - Headcount was broadly flat.
    """

  with_pack(packs.two_rises, report, () => {
    lines = "  Bookings rose 6% in the quarter.  \n\nCash collection improved.\n  Headcount was broadly flat."
    expect run_reviewed(lines) == CommandResult {
      stdout: """
        r.md:1: UNCHECKED (reviewed)
          Bookings rose 6% in the quarter.

        r.md:4: UNCHECKED (reviewed)
          Headcount was broadly flat.

        3 sentences with claims: 0 unsupported, 2 unchecked, 1 confirmed.
        2 reviewed by hand.

        """,
    }
  })
}

test "only a line with a sentence's exact text reviews it" with scenarios {
  report = """
    Bookings rose 7%.

    Orders were up on last year.

    Cash collection improved sharply.
    """

  with_pack(packs.two_rises, report, () => {
    lines = "Bookings rose 6%.\nOrders were up\ncash collection improved sharply.\n"
    expect run_reviewed(lines) == CommandResult {
      exit_code: 3,
      stdout: """
        r.md:1: UNCHECKED
          Bookings rose 7%.
          - "rose 7%" is unchecked: the measure is unclear: it names none from the glossary.

        r.md:3: UNCHECKED
          Orders were up on last year.
          - "up" is unchecked: the measure is unclear: it names none from the glossary.

        r.md:5: UNCHECKED
          Cash collection improved sharply.
          - "improved" is unchecked: the measure is unclear: it names none from the glossary.

        3 sentences with claims: 0 unsupported, 3 unchecked, 0 confirmed.
        0 reviewed by hand.

        """,
    }
  })
}

test "a sentence is reviewed wherever it is, unless it's confirmed" with scenarios {
  report = """
    # Board report

    ## Retail

    Revenue rose 2.0%. Orders were up.

    ## Online

    Orders were up. Bookings rose 6%.
    """

  with_pack(packs.two_rises, report, () => {
    lines = "Revenue rose 2.0%.\nOrders were up.\nOrders were up.\n"
    expect run_reviewed(lines, "--all") == CommandResult {
      exit_code: 3,
      stdout: """
        r.md:9: UNCHECKED
          Bookings rose 6%.
          - "rose 6%" is unchecked: the measure is unclear: it names none from the glossary.

        r.md:5: UNCHECKED (reviewed)
          Orders were up.

        r.md:9: UNCHECKED (reviewed)
          Orders were up.

        r.md:5: CONFIRMED
          Revenue rose 2.0%.
          - "rose 2.0%" is confirmed: Revenue (Retail) rose £1.0m (2.0%) from Q2 2026 to Q3 2026.
              Revenue  Retail  Q2 2026  £50.0m  t.csv E4
              Revenue  Retail  Q3 2026  £51.0m  t.csv F4

        4 sentences with claims: 0 unsupported, 3 unchecked, 1 confirmed.
        2 reviewed by hand.

        """,
    }
  })
}

test "the count is given even if nothing was reviewed" with scenarios {
  (report, summary) = each(
    ("Revenue rose 4.5%.\n", "1 sentence with claims: 0 unsupported, 0 unchecked, 1 confirmed."),
    ("The board met.\n", "No claims were found, so nothing was checked."),
  )

  with_pack(packs.two_rises, report, () => {
    expect run_reviewed("") == CommandResult { stdout: "{summary}\n0 reviewed by hand.\n" }
  })
}

test "a file of reviewed sentences that can't be read stops the run" with scenarios {
  with_pack(packs.two_rises, "Revenue rose 4.5%.\n", () => {
    expect run_command("{arguments} --reviewed v.txt") == refusal("v.txt: no such file or folder")

    write_file("v.txt", [u8(0xa3), '5', 'm'])
    result = run_command("{arguments} --reviewed v.txt")
    expect result.exit_code == 2 and result.stdout == "" and result.stderr.contains("v.txt")
  })
}

test "a reviewed sentence is printed in full once new figures refute it" with scenarios {
  sentence = "Retail revenue beat budget."
  with_pack(packs.two_rises, sentence, () => {
    expect run_reviewed(sentence).exit_code == 0

    write_file("u.csv", "measure,division,basis,Q3 2026\nRevenue,Retail,budget,53.0\n")
    plain = run_command("{arguments} -t u.csv")
    expect plain.stdout.contains("Revenue  Retail  Q3 2026 budget  £53.0m")
    expect run_reviewed(sentence, "-t u.csv")
      == CommandResult { exit_code: 1, stdout: plain.stdout + "0 reviewed by hand.\n" }
  })
}

test "a sentence that was edited after its review is printed in full" with scenarios {
  edited = each(
    "Bookings rose 6.0% to £5m.",
    "Bookings rose -6% to £5m.",
    "Bookings rose 6% to $5m.",
    "Bookings rose 6% to £5M.",
    "Bookings fell 6% to £5m.",
    "Net Bookings rose 6% to £5m.",
    "Bookings rose 6% to £5m. and orders fell.",
    "Bookings rose 6%.",
  )

  with_pack(packs.two_rises, edited, () => {
    stdout = run_command(arguments).stdout + "0 reviewed by hand.\n"
    expect run_reviewed("Bookings rose 6% to £5m.\n") == CommandResult { exit_code: 3, stdout }
  })
}

test "a sentence that's copied from the list is reviewed, however the file is saved"
    with scenarios {
  report = each(
    "- **Bookings**  rose\u{a0}6%\r\n  in the\tquarter.",
    "Bookings \u{1b}[2J rose \u{200e}6%.",
    "> Café bookings rose 6%.",
  )

  (before, after) = each(("", ""), ("\u{feff}", "\r\n"), ("\r\n\t\u{a0}", "\u{a0} \t\n\n"))
  with_pack(packs.two_rises, report, () => {
    in_full = run_command(arguments).stdout
    copied = in_full.lines()[1]
    expect run_reviewed("{before}{copied}{after}") == CommandResult {
      stdout: "r.md:1: UNCHECKED (reviewed)\n{copied}\n\n"
        + "1 sentence with claims: 0 unsupported, 1 unchecked, 0 confirmed.\n1 reviewed by hand.\n",
    }
  })
}
