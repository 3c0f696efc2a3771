import ./samples

fn claims(sentence: Str) -> List<Claim> {
  setting = samples.setting()
  var context = Context {}
  read_sentence(sentence, samples.known_words().words(sentence), setting, edit context)
}

// Shows what each claim is about, or why that's in doubt.
fn outline(sentence: Str) -> Text {
  claims(sentence)
    .map(found => match found.meaning {
      :clear(Statement { subject, assertion }) => {
        reference = if assertion is :comparison(comparison) {
          " {comparison.reference}"
        } else {
          ""
        }

        "[{subject.division} {subject.measure.name} {subject.period}{reference}]"
      }
      :sufficient(_, why) | :doubtful(_, why) | :unclear(why) => "({why})"
    })
    .join("")
}

test "a clause takes what it leaves out from the one before" {
  expect outline("Year on year, Retail sales rose, while Online fell.")
    == "[Retail Revenue Q3 2026 earlier(4)][Online Revenue Q3 2026 earlier(4)]"
  expect outline("In Q2 costs were up on Q4, but are now below budget.")
    == "[Group Costs Q2 2026 earlier(2)][Group Costs Q3 2026 planned(budget)]"
}

test "an unclear measure is never guessed" {
  expect outline("Margin rose.")
    == `(the measure is unclear: "Margin" could be Gross margin or Net margin)`
  expect outline("Sales and profit rose.") == `(the measure is unclear: it names "Sales", "profit")`
  expect outline("Sales rose and morale improved.")
    == "[Group Revenue Q3 2026 earlier(1)](the measure is unclear: it names none from the glossary)"
  expect outline(
    each("Sales rose, led by Online, up 9%.", "Profit rose, driven by growth in Online.")
  ).ends_with("it names none from the glossary)")
}

test "words that may reach another clause put it in doubt" {
  expect outline("Sales rose and costs fell in Retail.")
    == "(it could be about Group or Retail)[Retail Costs Q3 2026 earlier(1)]"
  expect outline("Sales rose and costs fell in Q2.")
    == "(it could be about Q3 2026 or Q2 2026)[Group Costs Q2 2026 earlier(1)]"
  expect outline("Sales rose and costs fell year on year.")
    == "(it's unclear which earlier period it compares with)[Group Costs Q3 2026 earlier(4)]"
  expect outline("Retail sales rose but total costs fell.")
    == "[Retail Revenue Q3 2026 earlier(1)](it could be about Retail or Group)"
  expect outline(
    each("In South Asia, sales rose and costs fell.", "Sales rose and costs fell in South Asia.")
  ) == `(the checker can't account for "South Asia")`.repeat(2)
  expect outline("Sales rose, thanks to price, if you like.") == `("if" may change what is claimed)`
}

test "words that end one clause may not be meant for the next" {
  expect outline("Retail sales, which fell in Q2, rose 2%.")
    == "[Retail Revenue Q2 2026 earlier(1)](it could be about Q2 2026 or Q3 2026)"
  expect outline("Sales rose in Retail and costs fell.")
    .ends_with("(it could be about Retail or Group)")
  expect outline("Retail sales rose year on year, while Online fell.")
    == "[Retail Revenue Q3 2026 earlier(4)](it's unclear which earlier period it compares with)"
  expect outline("Sales were £5m in Retail, against £4m last year, up 25%.")
    .ends_with("[Retail Revenue Q3 2026 earlier(4)]")
}

test "a long run of unknown words is quoted in part" {
  expect outline("Sales rose {"x ".repeat(50)}")
    == `(the checker can't account for "x x x x x x x x…")`
}

test "periods of different lengths aren't compared" {
  expect outline("Annual sales rose and costs fell.")
    == "(it speaks of a year, and its period is Q3 2026)".repeat(2)
  expect outline("Sales rose and costs fell for the year.")
    .starts_with("(it could be about Q3 2026 or a year)")
  expect outline(
    each("Sales rose on 2025.", "Sales rose month on month.", "Sales rose on Q4 2026.")
  ) == "(Q3 2026 can only be compared with an earlier quarter)"
}

test "ordinary prose has no claims, and an unknown phrase about a measure has one" {
  expect claims(
    each("The board met twice.", "We are behind the new strategy.", "Sales are our focus.")
  ).is_empty()
  expect outline("Sales rocketed 5%.") == "(this isn't a phrase that the checker knows)"
}
