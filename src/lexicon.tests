import ./samples

fn terms(sentence: Str) -> List<Term> {
  samples.known_words().words(sentence).map(word => word.term)
}

test "the longest name wins, and fillers are dropped" {
  expect terms("Retail's gross margin also fell short of the target.")[..]
    is [:division("Retail"), :measure(_), :shortfall, :planned(:target)]
}

test "a shared alias is ambiguous" {
  expect terms("margin") == [:ambiguous(["Gross margin", "Net margin"])]
  tables = samples.tables("measure,division,2026\nRevenue,Sales,1")
  expect samples.known_words(tables).words("sales").map(word => word.term)
    == [:ambiguous(["Revenue", "the Sales division"])]
}

test "a number may be a year, a quantity or a count" {
  expect terms("in 2010")[..] is [_, :period(_)]
  expect terms("to 2010")[..] is [_, :quantity(_)]
  expect terms("3 days")[..] is [:quantity(_)]
  expect terms("the third quarter of 2026") == terms("Q3 2026")
  expect terms("3rd quarter in a row")[..] is [:ordinal(3), :span(:quarter), ..]
}

test "may is a month only with a capital" {
  expect terms("May")[..] is [:period(_)]
  expect terms("may") == [:unknown]
}

test "no spelling is in the vocabulary twice" {
  keys = vocabulary.entries.flat_map(
    ((spellings, _)) => spellings.split(',').map(each => tokens.key(each))
  )
  expect Set.of(keys).size == keys.size and not keys.has("")
}

test "a present verb marks its own word, or the next if it's a filler" {
  (sentence, expected) = each(
    ("Sales ARE up", "ARE"),
    ("Sales have also risen", "risen"),
    ("Sales continue to rise", "continue to"),
    ("Churn has, despite this, risen", ","),
    ("This rose, and its sales were up", ""),
    ("Sales in réis rose", "réis"),
  )

  marked = samples.known_words().words(sentence).filter(word => word.has_present_verb)
  expect marked.map(word => sentence[word.start..word.end]).join("|") == expected
}
