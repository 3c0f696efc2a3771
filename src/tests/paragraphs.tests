// Where a sentence ends, and how it turns its paragraph to another division or period.
import /src/samples
import /src/vocabulary
import ./helpers/checking { decided, reviews, verdicts }

test "a paragraph has the same verdicts wherever a line breaks" {
  words = "As the team has reported, debtor days were 43. NPS was 33 (Q2: 31) in Q3. Costs were 78m.".split(
    ' '
  ).list()
  at = each(5..words.size)
  expect verdicts("{words[..at].join(" ")}\n{words[at..].join(" ")}") == verdicts(words.join(" "))
}

test "\"Adj. Revenue\" isn't confirmed from the plain figures" {
  expect verdicts("Adj. Revenue rose 4.5%.") == [:unchecked]
}

test "a full stop inside one of the business's names makes no difference" {
  (measure, alias, division) = each(
    ("Op. Profit", "Trd. Profit", "N. America"),
    ("Net Rec. Profit", "Und. Profit", "St. Louis"),
  )

  measures =
    samples.measures("measure,aliases,unit,better\nProfit,,£m,higher\n{measure},{alias},£m,higher")
  rows = "Profit,Group,1,2\n{measure},Group,2,1\nProfit,{division},2,1"

  name = each(measure, alias, "{division} profit")
  report = each("@ rose.", "**@** rose.", "Profit rose, and @ fell.").replace("@", name)
  found = reviews(report, "measure,division,Q2 2026,Q3 2026\n{rows}", measures)
  expect found.map(review => (review.sentence.text, review.verdict()))
    == [(report, decided(report.ends_with("fell.")))]
}

test "an abbreviation that the business's names lack is a word with no place" {
  word = each("Adj.", "Avg.", "Est.", "Op.", "U.S.", "U.K.", "**Adj.**", "(Ex.)")
  expect verdicts(each("@ Revenue rose.", "Costs fell, and @ Revenue rose.").replace("@", word))
    == [:unchecked]
}

test "a sentence is in doubt if its paragraph has turned to something else" {
  opening = each("Online did well.", "Q2 was hard.", "- Online did well.\n-")
  expect verdicts("{opening} Sales rose.") == [:unchecked]
  expect verdicts("{opening} Group sales rose in Q3.") == [:confirmed]
  expect verdicts("Online did well.\n\nSales rose 4.5%, led by Online. Costs fell.")
    == [:confirmed, :confirmed]
}

test "a paragraph that has turned to last quarter isn't confirmed from this one" {
  expect verdicts("Last quarter was different. Revenue rose 4.5%.") == [:unchecked]
}

test "every name for an earlier quarter turns a paragraph as its date does" {
  for (spellings, term) in vocabulary.entries {
    date = match term {
      :earlier(:back(:year)) => "Q3 2025"
      :earlier(:back(:quarter) | :previous) => "Q2 2026"
      else => continue
    }

    for spelling in spellings.split(',') {
      for form in [
        "Things were different #. Revenue rose.",
        "- Costs fell #.\n- Revenue rose.",
        "Things were different #. Revenue rose in Q3.",
        "Things were different #.\n\nRevenue rose.",
        "Costs were down on #. Revenue rose.",
      ] {
        last =
          [spelling.trim(), date].map(words => reviews(form.replace("#", words)).last()?.claims)
        expect (form, last[0]) == (form, last[1])
      }
    }
  }
}
