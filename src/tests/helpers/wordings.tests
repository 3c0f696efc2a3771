// Wordings that the tests of several subjects go through.
import /src/vocabulary { spellings_where }
import ./checking { misjudged, verdicts }

pub const true_sentences: List<Text> = [
  "Revenue rose 4.5% to a record £104.5m",
  "In Q3 , Online sales were up 25% and costs fell",
  "Revenue posted its third straight rise",
  "Costs were £1m ahead of budget",
  "Online was the fastest-growing division by revenue",
  "Retail had the highest sales of any division",
]

pub fn change_words() -> List<Text> {
  spellings_where(term => term is :verb(:moved(_)) | :adjective(:moved(_)))
}

pub const sized_comparisons: List<Text> = [
  "short of", "behind", "below", "under", "ahead of", "above", "over", "more than", "in excess of",
  "favourable to", "favorable to", "adverse to", "higher than", "lower than", "better than",
  "worse than", "up on", "down against",
]

// `form` has # for the size, and @ where it goes once it's moved.
pub fn changed_by_moving(forms: [Text], size: Str, table: Str) -> List<Text> {
  moved = forms.map(form => form.replace(" by #", "").replace(" #", "").replace("@", " by {size}"))
  expected = verdicts(moved.join("\n\n"), table)
  cases =
    List.filled_by(forms.size, at => (forms[at].replace("#", size).replace("@", ""), expected[at]))
  misjudged(cases, table)
}
