import ./samples

fn outline(sentence: Str) -> Text {
  words = samples.known_words().words(sentence)
  split(sentence, words)
    .map(clause => {
      text = clause.words.map(word => sentence[word.start..word.end]).join(" ")
      if clause.is_aside { "({text})" } else { "[{text}]" }
    })
    .join("")
}

test "each assertion gets a clause" {
  expect outline("Revenue rose and costs fell, but churn was 4%.")
    == "[Revenue rose][costs fell][churn was 4%]"
  expect outline("Revenue was £5m (up 2%).") == "[Revenue was £5m][up 2%]"
}

test "a piece that asserts nothing joins its neighbor" {
  expect outline("In Q3, revenue rose, to £5m, and in Retail, costs fell.")
    == "[In Q3 , revenue rose , to £5m][in Retail , costs fell]"
  expect outline("Revenue rose in Retail and Online, ahead of budget.")
    == "[Revenue rose in Retail and Online][ahead of budget]"
  expect outline("Costs fell as a share of revenue.") == "[Costs fell as share of revenue]"
}

test "an explanation is set aside, after its clause" {
  expect outline("Revenue rose, driven by price and mix, to £5m.")
    == "[Revenue rose , to £5m](price)(mix)"
  expect outline("Despite a fall in costs, Retail profit fell.")
    == "[Retail profit fell](fall in costs)"
  expect outline("Revenue rose thanks to price and costs fell.")
    == "[Revenue rose](price)[costs fell]"
}

table Sample  | term: Term {
  verb        | :verb(:equal)
  other       | :unknown
  pause       | :pause
  join        | :join
  conjunction | :conjunction(:plain)
  aside       | :aside
}

test "every word but the marks is in exactly one clause" (drawn: List<Sample>) {
  words = List.filled_by(drawn.size, at => Word { term: drawn[at].term, start: at, end: at })
  kept = split(" ".repeat(words.size), words)
    .flat_map(clause => clause.words)
    .sorted_by(word => word.start)
  expect kept.filter(word => word.term is :verb(_) | :unknown)
    == words.filter(word => word.term is :verb(_) | :unknown)
}
