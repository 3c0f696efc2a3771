// Which sentences are taken to make a claim, and which are everyday English.
import server/scenarios { CommandResult, run_command }
import /src/main { arguments, with_pack }
import /src/vocabulary
import ./helpers/checking { reviews, unnoticed, verdicts }
import ./helpers/packs

const readme: [u8] = embed "../../README.md"

test "every phrase in the README's table is listed when it has no measure" {
  rows = readme.utf8_lossy().lines().filter(line => line.starts_with("| "))
  examples = rows[1..]
    .flat_map(row => row.split('|').list()[2].split(',').list())
    .map(example => example.trim().replace(" by revenue", "").replace("churn ", ""))
  expect examples.size >= 30

  opening = each("", "Bookings ", "It was ")
  expect unnoticed(
    examples.map(example => "{opening}{if example == "flat" { "were flat" } else { example }}.")
  ) == []
}

// The barest claims that a word makes, with # in its place.
fn barest_claims(term: vocabulary.Term) -> List<Text> {
  match term {
    :verb(_) | :multiple(_, _) => ["It #."]
    :noun(_) | :record(_) | :fastest(_) => ["We saw #."]
    :adjective(_) => ["It is #.", "They are #.", "It was #.", "Orders were #.", "It has been #."]
    :superlative(_) => ["Our # month.", "Our # division.", "The # since Q1.", "The # in two years."]
    :span(_) | :division_noun | :among_divisions | :ever => ["It was our best #."]
    :ranked => ["It # second.", "It # lowest."]
    :extreme(_) => ["A two-year #."]
    :straight => ["A third # rise."]
    :in_a_row => ["Up for the third time #."]
    :compared(:met) => ["It # plan."]
    :compared(_) | :shortfall => ["It # plan.", "It # Q2."]
    :link(:was | :at | :of | :to | :from) => ["Bookings # £5m.", "Bookings # 2,010."]
    else => []
  }
}

test "every spelling of a phrase is listed when it has no measure" {
  sentences = vocabulary.entries.flat_map(
    ((spellings, term)) => spellings.split(',')
      .list()
      .flat_map(spelling => barest_claims(term).map(form => form.replace("#", spelling.trim())))
  )
  expect unnoticed(sentences) == []
}

// The everyday words come only in the forms that the README says are noticed.
const phrase_parts: List<Text> = [
  "rose", "were up", "growth", "doubled", "ahead of", "above", "budget", "was", "at", "to", "of",
  "by", "in", "on", "from", "against", "about", "5%", "£2m", "(4%)", "(Q2: £5m)", "third straight",
  "third time running", "record", "best quarter", "highest since Q1", "largest division",
  "ranked first", "Q1", "last year", "xyzzy", "and", "driven by", ",",
]

// Each of `templates` is a sentence with # where the measure goes.
fn vanishing(templates: [Text]) -> List<Text> {
  with_phrases = reviews(templates.map(each => each.replace("#", "Revenue")).join("\n\n"))
    .filter(review => review.claims.any(each => not each.finding.shows.contains("isn't a phrase")))
  nameless = with_phrases.map(review => review.sentence.text.replace("Revenue", "It"))
  listed = reviews(nameless.join("\n\n")).map(review => review.sentence.text)
  nameless.filter(sentence => not listed.has(sentence))
}

test "taking the measure out of a short sentence never makes it vanish" {
  expect vanishing(phrase_parts.flat_map(a => phrase_parts.map(b => "# {a} {b}."))) == []
}

test "taking the measure out of any sentence never makes it vanish" (before: [u8], after: [u8]) {
  (start, end) = (before.first_items(2), after.first_items(4))
  words = [start, end].map(picks => picks.map(pick => phrase_parts[Int(pick) % phrase_parts.size]))
  expect vanishing([(words[0] + ["#"] + words[1]).join(" ") + "."]) == []
}

test "a span, a place or a figure is noticed in its other usual forms" {
  expect unnoticed([
    "It was the highest in a year.",
    "It was the lowest in over two years.",
    "It was the best in the last five quarters.",
    "It was the strongest since the merger.",
    "This was our best half.",
    "It was the highest in a decade.",
    "These were our best six months.",
    "Our top team had its best quarter.",
    "Orders were also sharply lower.",
    "The lease is up for renewal.",
    "Bookings were 1,200 units.",
    "It was twelve.",
    "It was helped by this (Q2: £5m).",
    "It went from 2,000 to 2,010 this quarter.",
  ]) == []
}

test "everyday English stays off the list" {
  sentence = each(
    "Safety is one of our top priorities.",
    "Our top priority for the quarter is safety.",
    "The largest risk to the business is cyber.",
    "We did our best in a difficult quarter.",
    "The risks were ranked by the board.",
    "The chair stood down.",
    "Ours is a flat structure.",
    "The board met last month.",
    "Hiring has fallen behind schedule.",
    "There are three items on the agenda.",
    "We will decide by the end of 2027.",
    "The minutes of 12 March were approved.",
    "We moved to 3 new sites on a lease of five years.",
  )

  expect verdicts(sentence) == []
}

fn without_measure(line: Int, sentence: Str, phrase: Str) -> Text {
  "r.md:{line}: UNCHECKED\n  {sentence}\n"
    + "  - \"{phrase}\" is unchecked: the measure is unclear: it names none from the glossary.\n\n"
}

test "a record with no measure is listed" with scenarios {
  best = "It was the best quarter since Q1 2025."
  highest = "This is the highest level in two years."
  with_pack(packs.all_falling, "EBITDA was £12.4m.\n\n{best} {highest}\n", () => {
    expect run_command(arguments) == CommandResult {
      exit_code: 3,
      stdout: without_measure(3, best, "best quarter since Q1 2025")
        + without_measure(3, highest, "highest level in two years")
        + "3 sentences with claims: 0 unsupported, 2 unchecked, 1 confirmed.\n",
    }
  })
}

test "a ranking with no measure is listed" with scenarios {
  report = "# Board report\n\n## Online\n\nSales rose 5%. It is our largest division.\n\nIt ranked first.\n"
  with_pack(packs.all_falling, report, () => {
    expect run_command(arguments) == CommandResult {
      exit_code: 3,
      stdout: without_measure(5, "It is our largest division.", "largest division")
        + without_measure(7, "It ranked first.", "ranked first")
        + "3 sentences with claims: 0 unsupported, 2 unchecked, 1 confirmed.\n",
    }
  })
}

test "an everyday word that makes a claim is listed" with scenarios {
  report = "This was our strongest quarter.\n\nBookings were flat.\n\nOrders were down.\n"
  with_pack(packs.all_falling, report, () => {
    expect run_command(arguments) == CommandResult {
      exit_code: 3,
      stdout: without_measure(1, "This was our strongest quarter.", "strongest")
        + without_measure(3, "Bookings were flat.", "flat")
        + without_measure(5, "Orders were down.", "down")
        + "3 sentences with claims: 0 unsupported, 3 unchecked, 0 confirmed.\n",
    }
  })
}

test "an everyday word that makes no claim isn't listed" with scenarios {
  report = "Safety is our top priority. We did our best. The board signed up to the code. "
    + "The largest risk is cyber. We moved to a flat structure. EBITDA was £12.4m.\n"
  with_pack(packs.all_falling, report, () => {
    expect run_command(arguments) == CommandResult {
      stdout: "1 sentence with claims: 0 unsupported, 0 unchecked, 1 confirmed.\n",
    }
  })
}

test "a report of everyday English has no claims, and exits with 0" with scenarios {
  with_pack(packs.runs_and_records, "The board met twice.\n\nSafety is our top priority.\n", () => {
    expect run_command(arguments)
      == CommandResult { stdout: "No claims were found, so nothing was checked.\n" }
  })
}
