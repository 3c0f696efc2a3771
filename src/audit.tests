// Whole sentences, checked against the sample tables for Q3 2026.
import ./samples
import ./sheets
import ./vocabulary
import ./tests/helpers/checking { decided, findings_of, last_claims, reviews, unnoticed, verdicts }
import ./tests/helpers/tables { Figure, ago, all_histories, history_table }
import ./tests/helpers/wordings { true_sentences }

test "near misses of a known phrase are unchecked" {
  sentence = each(
    "Revenue did not rise.",
    "Revenue failed to beat budget.",
    "Revenue almost beat budget.",
    "Revenue was higher than £100m.",
    "Revenue rose by up to 5%.",
    "Revenue rose a quarter.",
    "Revenue rose 4.5% on average.",
    "Revenue was broadly flat.",
    "Revenue is set to rise.",
    "Revenue is ahead of budget for a record.",
    "Underlying revenue rose 4.5%.",
    "Costs fell as a share of revenue.",
    "Did revenue rise?",
    "Revenue made it three in a row.",
    "Revenue made it three straight.",
    "Revenue rose for 0.2 straight quarters.",
    "Revenue rose in the fifth quarter.",
    "Revenue rose £4.5m (or 4.5%).",
    "Revenue rose £4.5m less 4.5%).",
    "Revenue was the highest ever since Q1.",
    "Revenue was the second highest since Q1.",
    "Retail revenue was a record of any division.",
  )

  expect verdicts(sentence) == [:unchecked]
}

test "a claim that the checker has no test for is listed" {
  sentence = each(
    "Online overtook Wholesale on revenue.",
    "Churn was stable.",
    "Revenue rose 4.5% (2%).",
    "Revenue was £104.5m (£100m).",
  )

  expect verdicts(sentence) == [:unchecked]
}

test "a word that the checker doesn't know stops a confirmation, wherever it is" {
  for sentence in true_sentences {
    expect verdicts("{sentence}.") == [:confirmed]
    words = sentence.split(' ').list()
    for at in 0..=words.size {
      changed = "{words[..at].join(" ")} xyzzy {words[at..].join(" ")}."
      expect verdicts(changed) == [:unchecked]
    }
  }
}

// Blanks a cell such as "t.csv H2".
fn without_cell(place: Str) -> Text {
  column = Int(place[6] - 'A')
  row = place[7..].to_int() else panic("a row")
  var rows = samples.table_text.lines().map(line => line.split(',').list())
  rows[row - 1][column] = ""
  rows.map(cells => cells.join(",")).join("\n")
}

test "blanking any cell behind a confirmed sentence leaves it unchecked" {
  for sentence in true_sentences {
    for cell in reviews("{sentence}.")[0].claims.flat_map(each => each.finding.cells) {
      place = cell.entry?.place else panic("a confirmed claim has its cells")
      expect verdicts("{sentence}.", without_cell(place)) == [:unchecked]
    }
  }
}

const fragments: List<Text> = [
  "Revenue", "churn", "Retail", "Group", "rose", "up", "growth", "doubled", "ahead of", "budget",
  "was", "to", "of", "by", "in", "on", "from", "than", "since", "5%", "£2m", "(4%)", "-3", "two",
  "third", "straight", "quarter", "in a row", "record", "highest", "high", "ever", "division",
  "fastest-growing", "ranked", "Q1", "2025", "last year", "over", "and", "but", "driven by", ",",
  ":", ".", "\n\n", "\n# ", "\n- ", "\n\n**", "**", "now", "there", ". It", ". They", "both", "all",
  "divisions", "Online", "remains", "continued to", "fall", "broadly", "flat", "our", "again",
]

test "no jumble of known words stops the checker" (picks: List<u8>) {
  report = picks.map(pick => fragments[Int(pick) % fragments.size]).join(" ")
  for review in reviews(report) { expect not review.claims.is_empty() }
}

test "no text stops the checker" (report: Text, row: Text) {
  _ = reviews(report, "{samples.table_text}\nProfit,Retail,actual,{row}") catch sheets.Mistake(_) {
    reviews(report)
  }
}

const readme: [u8] = embed "../README.md"

test "every phrase in the README's table is listed when it has no measure" {
  rows = readme.utf8_lossy().lines().filter(line => line.starts_with("| "))
  examples = rows[1..]
    .flat_map(row => row.split('|').list()[2].split(',').list())
    .map(example => example.trim().replace(" by revenue", "").replace("churn ", ""))
  expect examples.size >= 30

  opening = each("", "Bookings ", "It was ")
  expect unnoticed(
    examples.map(example => "{opening}{if example == "flat" { "were flat" } else { example }}.")
  ) == []
}

// The barest claims that a word makes, with # in its place.
fn barest_claims(term: vocabulary.Term) -> List<Text> {
  match term {
    :verb(_) | :multiple(_, _) => ["It #."]
    :noun(_) | :record(_) | :fastest(_) => ["We saw #."]
    :adjective(_) => ["It is #.", "They are #.", "It was #.", "Orders were #.", "It has been #."]
    :superlative(_) => ["Our # month.", "Our # division.", "The # since Q1.", "The # in two years."]
    :span(_) | :division_noun | :among_divisions | :ever => ["It was our best #."]
    :ranked => ["It # second.", "It # lowest."]
    :extreme(_) => ["A two-year #."]
    :straight => ["A third # rise."]
    :in_a_row => ["Up for the third time #."]
    :compared(:met) => ["It # plan."]
    :compared(_) | :shortfall => ["It # plan.", "It # Q2."]
    :link(:was | :at | :of | :to | :from) => ["Bookings # £5m.", "Bookings # 2,010."]
    else => []
  }
}

test "every spelling of a phrase is listed when it has no measure" {
  sentences = vocabulary.entries.flat_map(
    ((spellings, term)) => spellings.split(',')
      .list()
      .flat_map(spelling => barest_claims(term).map(form => form.replace("#", spelling.trim())))
  )
  expect unnoticed(sentences) == []
}

// The everyday words come only in the forms that the README says are noticed.
const phrase_parts: List<Text> = [
  "rose", "were up", "growth", "doubled", "ahead of", "above", "budget", "was", "at", "to", "of",
  "by", "in", "on", "from", "against", "about", "5%", "£2m", "(4%)", "(Q2: £5m)", "third straight",
  "third time running", "record", "best quarter", "highest since Q1", "largest division",
  "ranked first", "Q1", "last year", "xyzzy", "and", "driven by", ",",
]

// Each of `templates` is a sentence with # where the measure goes.
fn vanishing(templates: [Text]) -> List<Text> {
  with_phrases = reviews(templates.map(each => each.replace("#", "Revenue")).join("\n\n"))
    .filter(review => review.claims.any(each => not each.finding.shows.contains("isn't a phrase")))
  nameless = with_phrases.map(review => review.sentence.text.replace("Revenue", "It"))
  listed = reviews(nameless.join("\n\n")).map(review => review.sentence.text)
  nameless.filter(sentence => not listed.has(sentence))
}

test "taking the measure out of a short sentence never makes it vanish" {
  expect vanishing(phrase_parts.flat_map(a => phrase_parts.map(b => "# {a} {b}."))) == []
}

test "taking the measure out of any sentence never makes it vanish" (before: [u8], after: [u8]) {
  (start, end) = (before.first_items(2), after.first_items(4))
  words = [start, end].map(picks => picks.map(pick => phrase_parts[Int(pick) % phrase_parts.size]))
  expect vanishing([(words[0] + ["#"] + words[1]).join(" ") + "."]) == []
}

test "a span, a place or a figure is noticed in its other usual forms" {
  expect unnoticed([
    "It was the highest in a year.",
    "It was the lowest in over two years.",
    "It was the best in the last five quarters.",
    "It was the strongest since the merger.",
    "This was our best half.",
    "It was the highest in a decade.",
    "These were our best six months.",
    "Our top team had its best quarter.",
    "Orders were also sharply lower.",
    "The lease is up for renewal.",
    "Bookings were 1,200 units.",
    "It was twelve.",
    "It was helped by this (Q2: £5m).",
    "It went from 2,000 to 2,010 this quarter.",
  ]) == []
}

test "everyday English stays off the list" {
  sentence = each(
    "Safety is one of our top priorities.",
    "Our top priority for the quarter is safety.",
    "The largest risk to the business is cyber.",
    "We did our best in a difficult quarter.",
    "The risks were ranked by the board.",
    "The chair stood down.",
    "Ours is a flat structure.",
    "The board met last month.",
    "Hiring has fallen behind schedule.",
    "There are three items on the agenda.",
    "We will decide by the end of 2027.",
    "The minutes of 12 March were approved.",
    "We moved to 3 new sites on a lease of five years.",
  )

  expect verdicts(sentence) == []
}

test "a number after \"there were\" is a plain figure" {
  form = each(
    "There were # debtor days.",
    "In Q3, there are about # debtor days.",
    "There is a # headcount.",
    "There was £#m of revenue in the quarter.",
  )

  table = "measure,Q3 2026\nDebtor days,42\nHeadcount,42\nRevenue,42"
  expect verdicts(form.replace("#", "42"), table) == [:confirmed]
  expect verdicts(form.replace("#", "41"), table) == [:unsupported]
}

test "\"there\" is unchecked where it may be a place, or come before a size" {
  sentence = each(
    "Sales there were £104.5m.",
    "Revenue rose there.",
    "There, revenue was £104.5m.",
    "There was a 4% churn reduction.",
    "There was £104.5m of revenue above budget.",
  )

  expect verdicts(sentence) == [:unchecked]
}

test "\"broadly\" leaves only its own claim unchecked" {
  phrase = each("flat", "unchanged", "in line with Q1", "flat for one straight quarter")
  expect last_claims("In Q2 headcount of 2,000 was {phrase}.")
    == "of 2,000: confirmed; {phrase}: confirmed"
  expect last_claims("In Q2 headcount of 1,999 was broadly {phrase}, and costs were £80m.")
    == "of 1,999: unsupported; {phrase}: unchecked; were £80m: confirmed"
  expect last_claims("Costs were £78m, and headcount of 2,010 was broadly {phrase}.")
    == "were £78m: confirmed; of 2,010: confirmed; {phrase}: unchecked"
}

test "\"broadly\" before any other word leaves its whole clause unchecked" {
  expect last_claims("Revenue of £104.5m was broadly ahead of budget.")
    == "of £104.5m: unchecked; ahead of budget: unchecked"
}

const qualified_sentences: List<Text> = [
  "Revenue fell by 4.5% to £104.5m",
  "Revenue fell well short of the budget of £102m",
  "Revenue rose 4.5% ahead of budget",
  "Revenue was £104.5m against a budget of £102m , up 2.5%",
  "Costs came in at £1m below budget",
  "In Q2 , headcount stood at 2010 and costs went up",
  "Revenue rose for the second quarter in a row",
  "Retail sales were at an all time high",
  "Online is the largest division by revenue",
]

test "\"again\" changes no other claim's finding, wherever it is" {
  (sentence, again) = (each(qualified_sentences), each("again", "once again", "yet again"))
  words = sentence.split(' ').list()
  for at in 0..=words.size {
    changed = "{words[..at].join(" ")} {again} {words[at..].join(" ")}."
    others = reviews(changed)[0].claims.filter(each => each.words != again)
    expect (changed, others.map(each => each.finding)) == (changed, findings_of("{sentence}."))
  }
}

test "\"again\" is listed straight after the claim that it qualifies" {
  (sentence, expected) = each(
    ("Revenue rose again to £104.5m.", "rose; again; to £104.5m"),
    ("Again, revenue of £104.5m beat budget.", "of £104.5m; beat budget; Again"),
    ("Revenue of £104.5m again beat budget.", "of £104.5m; beat budget; again"),
    ("Revenue rose from £100m again.", "rose; again; from £100m"),
    ("Revenue rose in Q3 again to £104.5m.", "rose; again; to £104.5m"),
    ("Revenue rose to £104.5m again.", "rose; to £104.5m; again"),
    ("Revenue rose 4.5% again beating budget.", "rose 4.5%; beating budget; again"),
    ("Revenue rose again, and costs fell.", "rose; again; fell"),
    ("Revenue again rose for the third straight quarter.", "rose for the third straight quarter"),
    ("Revenue was flat again at £104.5m.", "flat; at £104.5m"),
  )

  expect reviews(sentence)[0].claims.map(each => each.words).join("; ") == expected
}

test "\"again\" claims the same of the period before, whatever the size" {
  (sentence, earlier) = each(
    ("Revenue again rose 4.5%.", "Revenue rose in Q2."),
    ("Revenue was again £2.5m ahead of budget.", "Revenue was ahead of budget in Q2."),
    ("Revenue was again up 9% on last year.", "In Q2 revenue was up on last year."),
    ("Costs again grew -2.5%.", "Costs fell in Q2."),
    ("In Q2 headcount was again 2,000.", "In Q1 headcount was 2,000."),
    ("Retail again ranked first for sales.", "In Q2 Retail ranked first for sales."),
    ("Costs were again under budget.", "Costs were under budget in Q2."),
  )

  expect findings_of(sentence)[1..] == findings_of(earlier)
}

test "where the change is the subject, the period before needs its size too" {
  (sentence, earlier) = each(
    ("Revenue growth remains above 4%.", "In Q2 revenue growth was above 4%."),
    ("Revenue growth remained at 4.5%.", "In Q2 revenue growth was 4.5%."),
    ("Revenue growth remains below 5%.", "In Q2 revenue growth was below 5%."),
    ("Revenue growth continued to exceed 2%.", "In Q2 revenue growth exceeded 2%."),
    ("## Revenue\n\nGrowth remains at least 4%.", "In Q2 revenue growth was at least 4%."),
    ("Sales rose, with growth remaining at 4.5%.", "In Q2 revenue growth was 4.5%."),
    ("Sales growth year on year remains above 8%.", "In Q2 sales rose over 8% year on year."),
    ("The fall in costs remained at £2m.", "In Q2 costs fell by £2m."),
    ("Costs growth remained at -2.5%.", "In Q2 costs grew -2.5%."),
    ("The improvement in churn remained at 1 point.", "In Q2 churn improved by 1 point."),
    ("The increase in Online sales was again 25%.", "In Q2 Online sales rose 25%."),
  )

  expect findings_of(sentence).last() == findings_of(earlier)[0]
}

test "\"again\" needs the size wherever it is, if the change is the subject" {
  sentence = each(
    "The increase in revenue was again 4.5%.",
    "Again, revenue growth was 4.5%.",
    "Revenue growth was 4.5% again.",
    "Revenue growth again exceeded 4%.",
    "Revenue growth once again came in at 4.5%.",
    "Revenue growth of 4.5% was again reported.",
    "A 4.5% increase in revenue was recorded again.",
    "Revenue was £104.5m, with growth again above 4%.",
    "Revenue growth at 4.5% again.",
  )

  found = findings_of(sentence).last_items(2).map(finding => finding.verdict)
  expect found == [:confirmed, :unchecked]
}

test "the period before needs no size where the measure is the subject" {
  sentence = each(
    "Revenue rose again by 4.5%.",
    "Revenue continued to grow by 4.5%.",
    "Revenue remains up 4.5%.",
    "Revenue remains £2.5m ahead of budget.",
    "Revenue again saw growth of 4.5%.",
    "We saw revenue growth of 4.5% again.",
    "Revenue again posted a 4.5% increase.",
    "We continued to deliver revenue growth above 4%.",
    "Revenue showed growth again, at 4.5%.",
    "Revenue is in growth again at 4.5%.",
    "Revenue was £104.5m, again an increase of 4.5%.",
    "Revenue was £104.5m, an increase of 4.5% again.",
  )

  expect verdicts(sentence) == [:confirmed]
}

test "\"again\" is unchecked if it's refuted, or beside a record or a named period" {
  sentence = each(
    "Retail revenue rose again.",
    "Revenue was again a record.",
    "Revenue was again at a three-quarter high.",
    "Revenue was again up on Q1.",
    "## Against Q1\n\nRevenue rose again.",
    "Revenue has risen again since last year.",
  )

  expect findings_of(sentence).map(finding => finding.verdict) == [:confirmed, :unchecked]
}

test "\"again\" shares any doubt about its claim" {
  sentence = each(
    "Revenue rose again in Asia.",
    "Bookings rose again.",
    "Revenue beat budget, up 4.5% again.",
    "Costs again improved by -£2m.",
  )

  expect last_claims(sentence).ends_with("unchecked; again: unchecked")
}

test "a claim with \"remain\" is checked as it is with \"is\"" {
  verb =
    each(vocabulary.forms_of_remain + ["has remained", "continues to be", "continued to remain"])
  for rest in [
    "£104.5m",
    "at £100m",
    "above £104m",
    "up 4%",
    "flat",
    "on budget",
    "in line with budget",
    "£2m ahead of budget",
    "well behind budget",
    "at a record high",
    "the highest since Q1",
    "above budget for the third straight quarter",
    "broadly flat",
  ] {
    expect (rest, findings_of("Revenue {verb} {rest}.")[0])
      == (rest, findings_of("Revenue is {rest}.")[0])
  }
}

test "a claim with \"continued to\" is checked as it is in the past tense" {
  opening = each("Revenue continued to", "Revenue continues to strongly", "Sales continue to")
  for (plain, past) in [
    ("rise", "rose"),
    ("grow by 4%", "grew by 4%"),
    ("increase to £5m", "increased to £5m"),
    ("fall", "fell"),
    ("decline", "declined"),
    ("drop", "dropped"),
    ("shrink", "shrank"),
    ("improve", "improved"),
    ("worsen", "worsened"),
    ("go down", "went down"),
    ("beat budget", "beat budget"),
    ("miss budget", "missed budget"),
    ("meet budget", "met budget"),
    ("exceed £105m", "exceeded £105m"),
    ("show growth of 4%", "showed growth of 4%"),
    ("fall short of budget", "was short of budget"),
    ("fall £2m behind budget", "was £2m behind budget"),
  ] {
    found = findings_of("{opening} {plain}.")[0]
    expect (plain, found) == (plain, findings_of("Revenue {past}.")[0])
    expect found.verdict is not :unchecked
  }
}

fn model_rise(history: [Figure?], back: Int) -> Verdict {
  (some(now), some(before)) = (ago(history, back), ago(history, back + 1)) else return :unchecked
  decided(now > before)
}

test "words about the period before agree with a plain model, on every short history" {
  for history in all_histories(3) {
    (now, before) = (model_rise(history, 0), model_rise(history, 1))
    again: Verdict = if before is :confirmed { :confirmed } else { :unchecked }
    report = "Revenue continued to rise. Revenue remains up. Revenue rose again."
    expect findings_of(report, history_table("Revenue", history)).map(finding => finding.verdict)
      == [now, before, now, before, now, again]
  }
}

fn model_rise_of_one(history: [Figure?], back: Int) -> Verdict {
  (some(now), some(before)) = (ago(history, back), ago(history, back + 1)) else return :unchecked
  decided(now == before + 1)
}

test "a change that's the subject agrees with a plain model, on every short history" {
  for history in all_histories(3) {
    (now, before) = (model_rise_of_one(history, 0), model_rise_of_one(history, 1))
    again: Verdict = if before is :confirmed { :confirmed } else { :unchecked }
    report = "Revenue growth remained at £1m. The increase in revenue was again £1m."
    expect findings_of(report, history_table("Revenue", history)).map(finding => finding.verdict)
      == [now, before, now, again]
  }
}

test "\"remain\" adds no claim beside \"flat\", and an unchecked one beside a record" {
  expect last_claims("In Q2 headcount remained unchanged at 2,000.")
    == "unchanged: confirmed; at 2,000: confirmed"
  expect last_claims("Headcount remained at 2,010.") == "at 2,010: confirmed; remained: unsupported"
  expect last_claims("Churn remains at a record low of 4%.")
    == "record low: confirmed; remains: unchecked; of 4%: confirmed"
}

test "\"remain\" and \"continued to\" have no place unless they qualify a claim" {
  sentence = each(
    "The remaining revenue rose 4.5%.",
    "Remaining revenue rose 4.5%.",
    "Revenue remaining was £104.5m.",
    "Revenue remained strong at £104.5m.",
    "Revenue continued to be strong at £104.5m.",
    "Revenue of £104.5m remains.",
    "Revenue continued to trade ahead of budget.",
  )

  expect verdicts(sentence) == [:unchecked]
}

test "a claim about the period before is noticed with no measure, and everyday English isn't" {
  expect unnoticed(["Orders remain down.", "Orders were again up.", "Orders continued to grow."])
    == []
  expect verdicts("Safety remains our top priority. We closed the remaining 3 sites.") == []
}

// Sentences that lend, each with its measure, division and period.
const lenders: List<(Text, Text)> = [
  ("Revenue was £1m", "revenue Group Q3"),
  ("Revenue rose again", "revenue Group Q3"),
  ("In Q2, Online sales were £20m", "sales Online Q2"),
  ("Revenue was £100m in Q2", "revenue Group Q2"),
  ("Costs rose in Retail", "costs Retail Q3"),
  ("Revenue beat budget", "revenue Group Q3"),
  ("Revenue was £104.5m against a budget of £102m", "revenue Group Q3"),
  ("Revenue was up on Q2 and beat budget", "revenue Group Q3"),
]

const borrowers: List<Text> = [
  "was £104.5m",
  "was up 4.5%",
  "rose 4.5%",
  "rose 8.9%",
  "rose 25%",
  "was flat",
  "was a record",
  "was up on last year",
  "remains ahead of budget",
  "rose for the third straight quarter",
  "is now £25m",
  "rose in all divisions",
  "fell in Wholesale",
  "rose 4.5% and was 2.5% above budget",
]

test "a sentence that borrows is read as a further clause, and leaves the one before alone" {
  (first, _) = each(lenders)
  (pronoun, before) = (each("It", "This", "That", "They"), findings_of("{first}."))
  for rest in borrowers {
    expect (rest, findings_of("{first}. {pronoun} {rest}."))
      == (rest, before + findings_of("{first}, and it {rest}.")[before.size..])
  }
}

// Gives the rest of a sentence whichever of a measure, a division and a period it lacks.
fn written_out(subject: Str, rest: Str) -> Text {
  [measure, division, period] = subject.words().list() else panic("three words")
  when = if rest.contains("now") { "" } else { "In {period}, " }
  whose = if rest.contains(" in ") { "" } else { "{division} " }
  "{when}{whose}{measure} {rest}."
}

test "a sentence that borrows is confirmed only if it would be when written out" {
  with_baselines: List<(Text, Text)> = [
    ("Year on year, revenue rose", "revenue Group Q3"),
    ("Revenue was £104.5m against £96m last year", "revenue Group Q3"),
    ("Revenue was £104.5m (Q2: £100m). It beat budget", "revenue Group Q3"),
  ]
  harder: List<Text> = [
    "saw growth of 4.5%, ahead of budget",
    "beat budget, up 4.5%",
    "rose 4.5% and was up year on year",
  ]

  (first, subject) = each(lenders + with_baselines)
  heading = each("", "## Against budget\n\n", "## Year on year\n\n")
  for rest in borrowers + harder {
    if verdicts("{heading}{first}. It {rest}.").last() == :confirmed {
      sentence = written_out(subject, rest)
      expect (sentence, verdicts(heading + sentence)) == (sentence, [:confirmed])
    }
  }
}

test "a baseline that only the earlier sentence gives leaves a change in doubt" {
  report =
    "Revenue was £104.5m against £96m last year. It beat budget. It rose {each("8.9", "4.5")}%."
  expect verdicts(report) == [:confirmed, :confirmed, :unchecked]
}

test "a measure is handed on from sentence to sentence, with its doubts" {
  expect verdicts(
    "Revenue was £104.5m (budget: £102m). It beat plan. It was £104.5m. It rose 4.5%."
  ) == [:confirmed, :unchecked, :confirmed, :unchecked]
}

fn ends_without_measure(report: Str) -> Bool {
  findings_of(report).last()?.shows == "the measure is unclear: it names none from the glossary"
}

test "nothing is borrowed from a sentence that is apart, in doubt or about two things" {
  earlier = each(
    "Revenue was £104.5m.\n\n",
    "- Revenue was £104.5m.\n- ",
    "## Revenue was £104.5m. ",
    "Revenue was £104.5m. We are pleased. ",
    "Revenue matters. ",
    "Revenue was £104.5m in Asia. ",
    "Revenue was broadly flat. ",
    "Costs fell and revenue rose. ",
    "Retail sales rose and Online sales rose. ",
    "Revenue rose in Q2 and is now £104.5m. ",
    "Revenue rose in all divisions. ",
    "Revenue growth was 4.5%. ",
    "Revenue rose, driven by pricing. ",
    "Revenue was £104.5m. It rose in Asia. ",
  )

  expect ends_without_measure("{earlier}It was ahead of budget.")
}

test "a ranking, a clause with an unknown word and a sentence that opens otherwise borrow nothing" {
  later = each(
    "It is the largest division.",
    "It rose, and ranked first.",
    "It rose per store.",
    "IT rose 2%.",
    "We grew 2%.",
    "It rose 2%, helped by costs.",
  )

  expect ends_without_measure("Retail sales were £51m. {later}")
  expect verdicts("Sales rose. It is our top priority. Sales rose. They met last quarter.")
    == [:confirmed, :confirmed]
}

test "an opening sentence under a measure's heading is read as if it named the measure" {
  heading = each(
    "## Revenue\n\n",
    "Board report\n\nSales performance\n\n",
    "# Revenue\n\n",
    "## Online\n\n### Q2 sales\n\n",
    "## Revenue against budget\n\nCosts matter.\n\n",
    "Revenue was as follows:\n\n- ",
    "- Revenue\n  - ",
    "**Revenue.** ",
    "**Costs.** These matter. **Revenue.** ",
  )

  for rest in borrowers + ["saw growth of 4.5%. This was ahead of budget", "rose. It beat budget"] {
    expect (rest, findings_of("{heading}It {rest}."))
      == (rest, findings_of("{heading}Sales {rest}."))
  }
}

test "a bare word, or a division's label, borrows a heading's measure" {
  expect verdicts("## Revenue\n\nFlat.\n\n- **Retail:** up 2%.\n- Online fell.")
    == [:unsupported, :confirmed, :unsupported]
}

test "only the nearest heading lends its one measure, and only to an opening sentence" {
  earlier = each(
    "## Revenue\n\n### Highlights\n\n",
    "## Revenue\n\n**Bookings.** ",
    "## Revenue\n\nOrder intake in each of our markets\n\n",
    "## Revenue\n\nWe are pleased. ",
    "## Revenue and costs\n\n",
    "## Margin\n\n",
    "**Revenue.** We are pleased.\n\n",
    "# Acme Sales Ltd\n\n",
  )

  expect ends_without_measure("{earlier}Retail rose 2%.")
  expect ends_without_measure("## Revenue\n\nRetail is the largest division.")
}

test "a heading that may be about something else leaves its measure in doubt" {
  heading = each("## Deferred revenue", "## Revenue per store", "Revenue benefited, thanks to:")
  expect verdicts("{heading}\n\n- Retail rose 2%.\n- Retail sales rose 2%.")
    == [:unchecked, :confirmed]
  expect verdicts("## Revenue growth\n\nIt was a record.").last() == :unchecked
}

test "\"no\" directly before a measure is read as \"zero\" is, if nothing else is claimed" {
  form = each(
    "There were # @.",
    "There was # @ in Q2.",
    "In Retail, there were # @ this quarter.",
    "There were # @ despite the storms.",
    "There are now # @.",
    "There were again # @.",
    "We had # @.",
    "# @ were reported.",
    "There were # @. It was down on Q2.",
    "**# @.** Sales rose.",
  )

  table =
    "measure,division,Q2 2026,Q3 2026\nHeadcount,Group,0,5\nHeadcount,Retail,1,0\nRevenue,Group,1,2"
  for measure in ["headcount", "sales", "margin"] {
    report = form.replace("@", measure)
    expected = verdicts(report.replace("#", "zero"), table)
    expect not expected.is_empty() and verdicts(report.replace("#", "no"), table) == expected
  }
}

test "\"no\" isn't a number anywhere else" {
  expect verdicts(each("There were no surprises.", "No, sales are a matter for the CFO.")) == []
  expect last_claims("Costs fell, with no sales.") == "fell: unchecked"
  expect last_claims("Costs fell, thanks to no churn.") == "fell: confirmed"
  expect last_claims("There was no revenue growth.") == "growth: unchecked"
}

test "a number in an explanation isn't another claim beside \"no\"" {
  table = "measure,Q3 2026\nHeadcount,5"
  expect verdicts("There was no headcount despite 3 storms.", table) == [:unsupported]
}

test "every form of \"compare\" is read as \"compared with\" is" {
  verb = each("compares with", "compares to", "compare with", "compare to")
  for form in [
    "Revenue was £104.5m. This # £90m in Q2.",
    "Revenue was £104.5m. This # £100m in Q2.",
    "Sales were £104.5m. They # £96m last year.",
    "Revenue was £104.5m, which # a budget of £102m.",
    "Revenue of £104.5m # £90m in Q1.",
    "Bookings # £5m.",
  ] {
    expect findings_of(form.replace("#", verb)) == findings_of(form.replace("#", "compared with"))
  }
}

test "each wording that the README gives for a known limit is checked rightly" {
  (report, verdict) = each(
    ("Revenue was lower in Q3 than in Q2.", Verdict.unsupported),
    ("Revenue growth was above £10m this quarter.", Verdict.unsupported),
    ("Online revenue rose from £20m to £25m.", Verdict.confirmed),
    ("## Summary\n\n| Retail | 51.0 |\n| Wholesale | 28.5 |\n\nSales fell.", Verdict.unsupported),
    ("# Board report\n\n## Q3 2025\n\nRevenue was £104.5m.", Verdict.unsupported),
    ("Report\n\nRetail\n- Two stores opened\n\nOnline\n\nSales were £51m.", Verdict.unsupported),
    ("Report\n\nRetail\n- Two stores opened\n## Online\n\nSales were £51m.", Verdict.unsupported),
    ("Revenue was up on Q4. In Q4, revenue was a record high.", Verdict.unsupported),
  )

  expect verdicts(report).last() == verdict
}

test "so are those for an alias with \"group\" in it, and for Australian dollars" {
  measures = samples.measures("measure,aliases,unit,better\nRevenue,group revenue,USD m,higher")
  table = "measure,division,Q3 2026\nRevenue,Group,5\nRevenue,Retail,2"
  report = "## Retail\n\nRevenue for the Group was $2m.\n\nRevenue was AUD 2m."
  expect reviews(report, table, measures).map(review => review.verdict())
    == [:unsupported, :unchecked]
}
