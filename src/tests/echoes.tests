// Words that claim the same of the period before, such as "again" and "remains".
import server/scenarios { CommandResult, run_command }
import /src/findings { Verdict }
import /src/main { arguments, with_pack }
import /src/vocabulary
import ./helpers/checking { decided, findings_of, last_claims, reviews, unnoticed, verdicts }
import ./helpers/packs
import ./helpers/tables { Figure, ago, all_histories, history_table }

const qualified_sentences: List<Text> = [
  "Revenue fell by 4.5% to £104.5m",
  "Revenue fell well short of the budget of £102m",
  "Revenue rose 4.5% ahead of budget",
  "Revenue was £104.5m against a budget of £102m , up 2.5%",
  "Costs came in at £1m below budget",
  "In Q2 , headcount stood at 2010 and costs went up",
  "Revenue rose for the second quarter in a row",
  "Retail sales were at an all time high",
  "Online is the largest division by revenue",
]

test "\"again\" changes no other claim's finding, wherever it is" {
  (sentence, again) = (each(qualified_sentences), each("again", "once again", "yet again"))
  words = sentence.split(' ').list()
  for at in 0..=words.size {
    changed = "{words[..at].join(" ")} {again} {words[at..].join(" ")}."
    others = reviews(changed)[0].claims.filter(each => each.words != again)
    expect (changed, others.map(each => each.finding)) == (changed, findings_of("{sentence}."))
  }
}

test "\"again\" is listed straight after the claim that it qualifies" {
  (sentence, expected) = each(
    ("Revenue rose again to £104.5m.", "rose; again; to £104.5m"),
    ("Again, revenue of £104.5m beat budget.", "of £104.5m; beat budget; Again"),
    ("Revenue of £104.5m again beat budget.", "of £104.5m; beat budget; again"),
    ("Revenue rose from £100m again.", "rose; again; from £100m"),
    ("Revenue rose in Q3 again to £104.5m.", "rose; again; to £104.5m"),
    ("Revenue rose to £104.5m again.", "rose; to £104.5m; again"),
    ("Revenue rose 4.5% again beating budget.", "rose 4.5%; beating budget; again"),
    ("Revenue rose again, and costs fell.", "rose; again; fell"),
    ("Revenue again rose for the third straight quarter.", "rose for the third straight quarter"),
    ("Revenue was flat again at £104.5m.", "flat; at £104.5m"),
  )

  expect reviews(sentence)[0].claims.map(each => each.words).join("; ") == expected
}

test "\"again\" claims the same of the period before, whatever the size" {
  (sentence, earlier) = each(
    ("Revenue again rose 4.5%.", "Revenue rose in Q2."),
    ("Revenue was again £2.5m ahead of budget.", "Revenue was ahead of budget in Q2."),
    ("Revenue was again up 9% on last year.", "In Q2 revenue was up on last year."),
    ("Costs again grew -2.5%.", "Costs fell in Q2."),
    ("In Q2 headcount was again 2,000.", "In Q1 headcount was 2,000."),
    ("Retail again ranked first for sales.", "In Q2 Retail ranked first for sales."),
    ("Costs were again under budget.", "Costs were under budget in Q2."),
  )

  expect findings_of(sentence)[1..] == findings_of(earlier)
}

test "where the change is the subject, the period before needs its size too" {
  (sentence, earlier) = each(
    ("Revenue growth remains above 4%.", "In Q2 revenue growth was above 4%."),
    ("Revenue growth remained at 4.5%.", "In Q2 revenue growth was 4.5%."),
    ("Revenue growth remains below 5%.", "In Q2 revenue growth was below 5%."),
    ("Revenue growth continued to exceed 2%.", "In Q2 revenue growth exceeded 2%."),
    ("## Revenue\n\nGrowth remains at least 4%.", "In Q2 revenue growth was at least 4%."),
    ("Sales rose, with growth remaining at 4.5%.", "In Q2 revenue growth was 4.5%."),
    ("Sales growth year on year remains above 8%.", "In Q2 sales rose over 8% year on year."),
    ("The fall in costs remained at £2m.", "In Q2 costs fell by £2m."),
    ("Costs growth remained at -2.5%.", "In Q2 costs grew -2.5%."),
    ("The improvement in churn remained at 1 point.", "In Q2 churn improved by 1 point."),
    ("The increase in Online sales was again 25%.", "In Q2 Online sales rose 25%."),
  )

  expect findings_of(sentence).last() == findings_of(earlier)[0]
}

test "\"again\" needs the size wherever it is, if the change is the subject" {
  sentence = each(
    "The increase in revenue was again 4.5%.",
    "Again, revenue growth was 4.5%.",
    "Revenue growth was 4.5% again.",
    "Revenue growth again exceeded 4%.",
    "Revenue growth once again came in at 4.5%.",
    "Revenue growth of 4.5% was again reported.",
    "A 4.5% increase in revenue was recorded again.",
    "Revenue was £104.5m, with growth again above 4%.",
    "Revenue growth at 4.5% again.",
  )

  found = findings_of(sentence).last_items(2).map(finding => finding.verdict)
  expect found == [:confirmed, :unchecked]
}

test "the period before needs no size where the measure is the subject" {
  sentence = each(
    "Revenue rose again by 4.5%.",
    "Revenue continued to grow by 4.5%.",
    "Revenue remains up 4.5%.",
    "Revenue remains £2.5m ahead of budget.",
    "Revenue again saw growth of 4.5%.",
    "We saw revenue growth of 4.5% again.",
    "Revenue again posted a 4.5% increase.",
    "We continued to deliver revenue growth above 4%.",
    "Revenue showed growth again, at 4.5%.",
    "Revenue is in growth again at 4.5%.",
    "Revenue was £104.5m, again an increase of 4.5%.",
    "Revenue was £104.5m, an increase of 4.5% again.",
  )

  expect verdicts(sentence) == [:confirmed]
}

test "\"again\" is unchecked if it's refuted, or beside a record or a named period" {
  sentence = each(
    "Retail revenue rose again.",
    "Revenue was again a record.",
    "Revenue was again at a three-quarter high.",
    "Revenue was again up on Q1.",
    "## Against Q1\n\nRevenue rose again.",
    "Revenue has risen again since last year.",
  )

  expect findings_of(sentence).map(finding => finding.verdict) == [:confirmed, :unchecked]
}

test "\"again\" shares any doubt about its claim" {
  sentence = each(
    "Revenue rose again in Asia.",
    "Bookings rose again.",
    "Revenue beat budget, up 4.5% again.",
    "Costs again improved by -£2m.",
  )

  expect last_claims(sentence).ends_with("unchecked; again: unchecked")
}

test "a claim with \"remain\" is checked as it is with \"is\"" {
  verb =
    each(vocabulary.forms_of_remain + ["has remained", "continues to be", "continued to remain"])
  for rest in [
    "£104.5m",
    "at £100m",
    "above £104m",
    "up 4%",
    "flat",
    "on budget",
    "in line with budget",
    "£2m ahead of budget",
    "well behind budget",
    "at a record high",
    "the highest since Q1",
    "above budget for the third straight quarter",
    "broadly flat",
  ] {
    expect (rest, findings_of("Revenue {verb} {rest}.")[0])
      == (rest, findings_of("Revenue is {rest}.")[0])
  }
}

test "a claim with \"continued to\" is checked as it is in the past tense" {
  opening = each("Revenue continued to", "Revenue continues to strongly", "Sales continue to")
  for (plain, past) in [
    ("rise", "rose"),
    ("grow by 4%", "grew by 4%"),
    ("increase to £5m", "increased to £5m"),
    ("fall", "fell"),
    ("decline", "declined"),
    ("drop", "dropped"),
    ("shrink", "shrank"),
    ("improve", "improved"),
    ("worsen", "worsened"),
    ("go down", "went down"),
    ("beat budget", "beat budget"),
    ("miss budget", "missed budget"),
    ("meet budget", "met budget"),
    ("exceed £105m", "exceeded £105m"),
    ("show growth of 4%", "showed growth of 4%"),
    ("fall short of budget", "was short of budget"),
    ("fall £2m behind budget", "was £2m behind budget"),
  ] {
    found = findings_of("{opening} {plain}.")[0]
    expect (plain, found) == (plain, findings_of("Revenue {past}.")[0])
    expect found.verdict is not :unchecked
  }
}

fn model_rise(history: [Figure?], back: Int) -> Verdict {
  (some(now), some(before)) = (ago(history, back), ago(history, back + 1)) else return :unchecked
  decided(now > before)
}

test "words about the period before agree with a plain model, on every short history" {
  for history in all_histories(3) {
    (now, before) = (model_rise(history, 0), model_rise(history, 1))
    again: Verdict = if before is :confirmed { :confirmed } else { :unchecked }
    report = "Revenue continued to rise. Revenue remains up. Revenue rose again."
    expect findings_of(report, history_table("Revenue", history)).map(finding => finding.verdict)
      == [now, before, now, before, now, again]
  }
}

fn model_rise_of_one(history: [Figure?], back: Int) -> Verdict {
  (some(now), some(before)) = (ago(history, back), ago(history, back + 1)) else return :unchecked
  decided(now == before + 1)
}

test "a change that's the subject agrees with a plain model, on every short history" {
  for history in all_histories(3) {
    (now, before) = (model_rise_of_one(history, 0), model_rise_of_one(history, 1))
    again: Verdict = if before is :confirmed { :confirmed } else { :unchecked }
    report = "Revenue growth remained at £1m. The increase in revenue was again £1m."
    expect findings_of(report, history_table("Revenue", history)).map(finding => finding.verdict)
      == [now, before, now, again]
  }
}

test "\"remain\" adds no claim beside \"flat\", and an unchecked one beside a record" {
  expect last_claims("In Q2 headcount remained unchanged at 2,000.")
    == "unchanged: confirmed; at 2,000: confirmed"
  expect last_claims("Headcount remained at 2,010.") == "at 2,010: confirmed; remained: unsupported"
  expect last_claims("Churn remains at a record low of 4%.")
    == "record low: confirmed; remains: unchecked; of 4%: confirmed"
}

test "\"remain\" and \"continued to\" have no place unless they qualify a claim" {
  sentence = each(
    "The remaining revenue rose 4.5%.",
    "Remaining revenue rose 4.5%.",
    "Revenue remaining was £104.5m.",
    "Revenue remained strong at £104.5m.",
    "Revenue continued to be strong at £104.5m.",
    "Revenue of £104.5m remains.",
    "Revenue continued to trade ahead of budget.",
  )

  expect verdicts(sentence) == [:unchecked]
}

test "a claim about the period before is noticed with no measure, and everyday English isn't" {
  expect unnoticed(["Orders remain down.", "Orders were again up.", "Orders continued to grow."])
    == []
  expect verdicts("Safety remains our top priority. We closed the remaining 3 sites.") == []
}

test "words about the period before are claims of their own" with scenarios {
  report = """
    Revenue rose again to £104.5m.

    Churn continued to fall.

    Retail remains the largest division by revenue.

    Revenue remained ahead of budget.

    Operating costs remain under budget.

    Retail revenue rose again.
    """

  with_pack(packs.divisions_with_budgets, report, () => {
    expect run_command(arguments) == CommandResult {
      exit_code: 1,
      stdout: """
        r.md:7: UNSUPPORTED
          Revenue remained ahead of budget.
          - "ahead of budget" is confirmed.
          - "remained" is unsupported: Revenue (Group) was £1.0m (1.0%) below budget in Q2 2026, and higher is better.
              Revenue  Group  Q2 2026 budget  £101.0m  t.csv G3
              Revenue  Group  Q2 2026         £100.0m  t.csv G2

        r.md:9: UNSUPPORTED
          Operating costs remain under budget.
          - "under budget" is unsupported: Operating costs (Group) was £0.4m (1.9%) above budget in Q3 2026.
              Operating costs  Group  Q3 2026 budget  £21.0m  t.csv H13
              Operating costs  Group  Q3 2026         £21.4m  t.csv H12
          - "remain" is unchecked: the tables lack 1 figure that it needs.
              Operating costs  Group  Q2 2026 budget  missing
              Operating costs  Group  Q2 2026          £22.0m  t.csv G12

        r.md:11: UNCHECKED
          Retail revenue rose again.
          - "rose" is confirmed.
          - "again" is unchecked: it may look further back than Q2 2026. For reference: Revenue (Retail) fell £4.0m (7.4%) from Q1 2026 to Q2 2026.
              Revenue  Retail  Q1 2026  £54.0m  t.csv F4
              Revenue  Retail  Q2 2026  £50.0m  t.csv G4

        6 sentences with claims: 2 unsupported, 1 unchecked, 3 confirmed.

        """,
    }
  })
}

test "a change that's the subject needs its size in the period before too" with scenarios {
  report = """
    Revenue growth remains above 4%.

    Revenue growth remained at 4.5%.

    Revenue growth was again 4.5%.

    Online revenue growth remained at 25%.

    Revenue rose again by 4.5%.

    Online revenue remains £4m ahead of budget.
    """

  with_pack(packs.two_rises, report, () => {
    expect run_command(arguments) == CommandResult {
      exit_code: 1,
      stdout: """
        r.md:1: UNSUPPORTED
          Revenue growth remains above 4%.
          - "growth remains above 4%" is confirmed.
          - "remains" is unsupported: Revenue (Group) rose £2.0m (2.0%) from Q1 2026 to Q2 2026; in the sentence's terms, that's 2.0%.
              Revenue  Group  Q1 2026   £98.0m  t.csv D2
              Revenue  Group  Q2 2026  £100.0m  t.csv E2

        r.md:3: UNSUPPORTED
          Revenue growth remained at 4.5%.
          - "growth remained at 4.5%" is confirmed.
          - "remained" is unsupported: Revenue (Group) rose £2.0m (2.0%) from Q1 2026 to Q2 2026; in the sentence's terms, that's 2.0%.
              Revenue  Group  Q1 2026   £98.0m  t.csv D2
              Revenue  Group  Q2 2026  £100.0m  t.csv E2

        r.md:5: UNCHECKED
          Revenue growth was again 4.5%.
          - "growth was again 4.5%" is confirmed.
          - "again" is unchecked: it may look further back than Q2 2026. For reference: Revenue (Group) rose £2.0m (2.0%) from Q1 2026 to Q2 2026; in the sentence's terms, that's 2.0%.
              Revenue  Group  Q1 2026   £98.0m  t.csv D2
              Revenue  Group  Q2 2026  £100.0m  t.csv E2

        6 sentences with claims: 2 unsupported, 1 unchecked, 3 confirmed.

        """,
    }
  })
}
