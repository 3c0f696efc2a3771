// Words and phrases that the checker has no place or no test for.
import /src/vocabulary { spellings_where }
import ./helpers/checking { verdicts }
import ./helpers/wordings { true_sentences }

test "near misses of a known phrase are unchecked" {
  sentence = each(
    "Revenue did not rise.",
    "Revenue failed to beat budget.",
    "Revenue almost beat budget.",
    "Revenue was higher than £100m.",
    "Revenue rose by up to 5%.",
    "Revenue rose a quarter.",
    "Revenue rose 4.5% on average.",
    "Revenue was broadly flat.",
    "Revenue is set to rise.",
    "Revenue is ahead of budget for a record.",
    "Underlying revenue rose 4.5%.",
    "Costs fell as a share of revenue.",
    "Did revenue rise?",
    "Revenue made it three in a row.",
    "Revenue made it three straight.",
    "Revenue rose for 0.2 straight quarters.",
    "Revenue rose in the fifth quarter.",
    "Revenue rose £4.5m (or 4.5%).",
    "Revenue rose £4.5m less 4.5%).",
    "Revenue was the highest ever since Q1.",
    "Revenue was the second highest since Q1.",
    "Retail revenue was a record of any division.",
  )

  expect verdicts(sentence) == [:unchecked]
}

test "a claim that the checker has no test for is listed" {
  sentence = each(
    "Online overtook Wholesale on revenue.",
    "Churn was stable.",
    "Revenue rose 4.5% (2%).",
    "Revenue was £104.5m (£100m).",
  )

  expect verdicts(sentence) == [:unchecked]
}

test "a word that the checker doesn't know stops a confirmation, wherever it is" {
  for sentence in true_sentences {
    expect verdicts("{sentence}.") == [:confirmed]
    words = sentence.split(' ').list()
    for at in 0..=words.size {
      changed = "{words[..at].join(" ")} xyzzy {words[at..].join(" ")}."
      expect verdicts(changed) == [:unchecked]
    }
  }
}

test "a word that one rule has a use for is like an unknown one anywhere else" {
  form = each(
    "Revenue rose #.",
    "It was the best in # two years.",
    "We moved to 3 #.",
    "Revenue rose, remaining # above budget.",
    "## Retail #\n\nSales rose.",
    "## Summary despite #\n\nSales rose.",
  )

  // "Remain" is left out, since it's read as a verb in most places.
  for word in spellings_where(term => term is :spare(_) and term is not :spare(:remain)) {
    // "Divisions" is one of the everyday words that a heading may have.
    unknown = if word == "divisions" { "highlights" } else { "xyzzy" }
    expect (word, verdicts(form.replace(" #", " {word}")))
      == (word, verdicts(form.replace(" #", " {unknown}")))
  }
}
