import ./samples
import ./statements { Assertion, Bound }
import ./tokens
import ./units

fn extent(text: Str, bound: Bound = :exactly) -> Extent {
  (quantity, _) = units.quantity_at(tokens.words(text), []) else panic("not a quantity")
  Extent { bound, quantity }
}

fn finding(measure: Str, assertion: Assertion, division: Str = "Group") -> Finding {
  found = samples.measures().find(measure)
  subject = Subject { measure: found[0], division, period: samples.period("Q3 2026") }
  judge(Statement { subject, assertion }, samples.tables())
}

fn judged(measure: Str, assertion: Assertion, division: Str = "Group") -> Text {
  found = finding(measure, assertion, division)
  "{found.verdict.name}: {found.shows}"
}

fn change(
  relation: Relation,
  size: Extent? = none,
  reference: Reference = :earlier(1),
) -> Assertion {
  :comparison(Comparison { relation, extent: size, reference })
}

test "a change is recomputed from its two cells" {
  rise = "Revenue (Group) rose £4.5m (4.5%) from Q2 2026 to Q3 2026"
  expect judged("Revenue", change(:moved(:up), extent("5%"))) == "confirmed: {rise}"
  expect judged("Revenue", change(:moved(:down), extent("5%"))) == "unsupported: {rise}"
  expect judged("Revenue", change(:moved(:up), extent("4%")))
    == "unsupported: {rise}; in the sentence's terms, that's 5%"
  expect judged("Revenue", change(:moved(:up), extent("5%", :at_least)))
    == "unsupported: {rise}; in the sentence's terms, that's 4.5%"
  expect finding("Revenue", change(:equal)).cells.filter_map(cell => cell.entry?.place)
    == ["t.csv H2", "t.csv I2"]
}

test "a rate's change is shown both ways" {
  expect judged("Gross margin", change(:moved(:up), extent("2%")))
    == "unsupported: Gross margin (Group) rose 2.0 percentage points (10.0% in relative terms) "
      + "from Q2 2026 to Q3 2026; in the sentence's terms, that's 10%"
  expect finding("Revenue", change(:moved(:up), extent("4.5pp"))).verdict is :unsupported
}

test "costs under budget are ahead of it" {
  expect judged("Costs", change(:moved(:better), reference: :planned(:budget)))
    == "confirmed: Costs (Group) was £1.0m (1.3%) below budget in Q3 2026, and lower is better"
}

test "a level is compared in the sentence's unit" {
  expect judged("Revenue", :level(extent("£0.1bn"), none))
    == "confirmed: Revenue (Group) was £104.5m in Q3 2026"
  expect judged("Revenue", :level(extent("£101m"), :planned(:budget)))
    == "unsupported: the budget for Revenue (Group) was £102.0m in Q3 2026; "
      + "in the sentence's terms, that's £102m"
}

test "a figure that misses a bound gets enough places to show it" {
  expect judged("Revenue", :level(extent("£0.1bn", :less_than), none))
    == "unsupported: Revenue (Group) was £104.5m in Q3 2026; in the sentence's terms, that's £0.105bn"
}

test "what can't be recomputed is unchecked" {
  expect judged("Profit", change(:moved(:up), reference: :earlier(4)))
    == "unchecked: the tables lack 1 figure that it needs"
  expect judged("Headcount", change(:moved(:better)))
    == "unchecked: the glossary doesn't say whether higher or lower Headcount is better"
  expect judged("Profit", change(:moved(:up), extent("300%")))
    == "unchecked: a percent change needs a base above zero; "
      + "Profit (Group) rose £6.0m from Q2 2026 to Q3 2026"
  expect judged("Revenue", :level(extent("$104.5m"), none))
    == "unchecked: the number isn't in Revenue's unit"
}
