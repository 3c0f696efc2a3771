// Rankings, such as "largest division by revenue".
import server/scenarios { CommandResult, run_command }
import /src/findings { Verdict }
import /src/main { arguments, with_pack }
import /src/vocabulary { spellings_where }
import ./helpers/checking { shows, verdicts }
import ./helpers/packs
import ./helpers/tables { Figure }

test "rankings that the figures bear out" {
  sentence = each(
    "Retail is the Group's largest division by revenue.",
    "The Wholesale division was the second-largest division by sales.",
    "Online had the lowest revenue of any division.",
    "Wholesale was the best-performing division by churn.",
    "Wholesale is the lowest-churn division.",
    "Online was our fastest-growing division by revenue.",
    "Retail sales were £51m, the highest of the divisions.",
    "Wholesale was the second fastest-growing division by sales year on year.",
  )

  expect verdicts(sentence) == [:confirmed]
}

test "a wrong or shared place is unsupported" {
  sentence = each(
    "Online is the largest division by revenue.",
    "Retail had the worst churn of any division.",
    "Wholesale was the slowest-growing division by revenue.",
  )

  expect verdicts(sentence) == [:unsupported]
  expect shows("Retail had the best churn of any division.")
    == "Churn (Retail) in Q3 2026 was the joint 2nd lowest of the 3 divisions, and lower is better"
  expect shows("Retail was the fastest-growing division by sales.")
    == "the change in Revenue (Retail) from Q2 2026 to Q3 2026 was the 2nd highest of the divisions: "
      + "Retail 2.0%, Online 25.0%, Wholesale -5.0%"
}

test "a ranking needs a measure, a division and every rival's figure" {
  sentence = each(
    "Retail is the largest division.",
    "Revenue was the highest of any division.",
    "Retail had the highest costs of any division.",
    "Retail is one of the largest divisions by revenue.",
    "Retail had the highest revenue in the division.",
    "Online sales rose 25%, the highest of any division.",
    "Online sales saw their fastest growth ever.",
  )

  expect verdicts(sentence) == [:unchecked]
  expect verdicts(
    "Retail is the largest division by sales.",
    "measure,division,Q3 2026\nsales,Retail,1",
  ) == [:unchecked]
}

test "growth is ranked by percent, among divisions that all have a base above zero" {
  (measure, north, south, expected) = each(
    ("Revenue", "10,12", "100,110", Verdict.confirmed),
    ("Revenue", "100,110", "10,12", Verdict.unsupported),
    ("Revenue", "10,11", "100,110", Verdict.unsupported),
    ("Revenue", "10,10", "100,90", Verdict.unsupported),
    ("Revenue", "10,12", "0,110", Verdict.unchecked),
    ("Revenue", "10,12", ",110", Verdict.unchecked),
    ("Churn", "10,12", "10,11", Verdict.unchecked),
  )

  table = "measure,division,Q2 2026,Q3 2026\n{measure},South,{south}\n{measure},North,{north}"
  expect verdicts("North was the fastest-growing division by {measure}.", table) == [expected]
}

test "a ranking agrees with a plain model" (own: Figure?, second: Figure?, third: Figure?) {
  cells = [own, second, third].map(figure => if figure is some(n) { "{n}" } else { "" })
  table =
    "measure,division,Q3 2026\nChurn,East,{cells[1]}\nChurn,North,{cells[0]}\nChurn,West,{cells[2]}"
  expected: Verdict = match (own, second, third) {
    (some(a), some(b), some(c)) => if b < a < c or c < a < b { :confirmed } else { :unsupported }
    else => :unchecked
  }

  expect verdicts("North had the second-best churn of any division.", table) == [expected]
}

test "a division's own largest part isn't the division" {
  noun = each(spellings_where(term => term is :division_noun))
  form = each(
    "Retail's largest # by revenue was up.",
    "Retail’s second-fastest-growing # by revenue was up.",
    "The largest # in Retail by revenue was up.",
    "The largest # by revenue of Retail was up.",
  )

  expect verdicts(form.replace("#", noun)) == [:unchecked]
  expect verdicts("In Retail, our largest {noun} by revenue, sales rose.") == [:confirmed]
  expect verdicts("Retail's revenue was the highest of any division.") == [:confirmed]
}

test "a \"Consolidated\" row isn't ranked as a division" {
  table = "measure,division,Q3 2026\nRevenue,Retail,3\nRevenue,Online,2\nRevenue,Consolidated,5"
  expect verdicts("Retail is the second-largest division by revenue.", table) == [:unsupported]
}

test "a wrong place is listed beside every division's cells" with scenarios {
  report = """
    Online was the second largest division by revenue.

    Retail was the fastest-growing division by revenue.

    Online was the fastest-growing division by revenue.
    """

  with_pack(packs.runs_and_records, report, () => {
    expect run_command(arguments) == CommandResult {
      exit_code: 1,
      stdout: """
        r.md:1: UNSUPPORTED
          Online was the second largest division by revenue.
          - "second largest division" is unsupported: Revenue (Online) in Q3 2026 was the 3rd highest of the 3 divisions.
              Revenue  Online     Q3 2026  £25.0m  t.csv H4
              Revenue  Retail     Q3 2026  £51.0m  t.csv H3
              Revenue  Wholesale  Q3 2026  £28.5m  t.csv H5

        r.md:3: UNSUPPORTED
          Retail was the fastest-growing division by revenue.
          - "fastest-growing division" is unsupported: the change in Revenue (Retail) from Q2 2026 to Q3 2026 was the 2nd highest of the divisions: Retail 2.0%, Online 25.0%, Wholesale -5.0%.
              Revenue  Retail     Q2 2026  £50.0m  t.csv G3
              Revenue  Retail     Q3 2026  £51.0m  t.csv H3
              Revenue  Online     Q2 2026  £20.0m  t.csv G4
              Revenue  Online     Q3 2026  £25.0m  t.csv H4
              Revenue  Wholesale  Q2 2026  £30.0m  t.csv G5
              Revenue  Wholesale  Q3 2026  £28.5m  t.csv H5

        3 sentences with claims: 2 unsupported, 0 unchecked, 1 confirmed.

        """,
    }
  })
}
