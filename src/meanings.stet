// Turns a phrase into the statement that the judge tests, given the frame of its clause.
part of reading

data Unclear { why: Text }

// A target is of the kind that was written, and anything else is the clause's earlier period.
spec fn Frame.refers_to(self, counterpart: Counterpart, reference: Reference) -> Bool {
  match (counterpart, reference) {
    (:planned(written), :planned(basis)) => basis == written
    (:baseline, :earlier(count)) => @is_baseline(@stated.baseline else @setting.baseline, count)
    else => false
  }
}

spec fn Frame.is_baseline(self, baseline: Baseline, count: Int) -> Bool {
  lag(baseline, @period()) == count
}

// Whether an assertion says just what a phrase does.
spec fn Frame.restates(self, form: phrases.Form, assertion: Assertion) -> Bool {
  match (form, assertion) {
    (:level(written, none), :level(extent, none)) => extent == written
    (:level(written, some(counterpart)), :level(extent, some(reference))) =>
      extent == written and @refers_to(counterpart, reference)
    (:change(change), :comparison(comparison)) => comparison.relation == change.relation
      and comparison.extent == change.extent
      and comparison.is_position == change.is_position
      and @refers_to(change.against, comparison.reference)
    (:streak(run, change), :streak(streak)) => streak.run == run
      and streak.relation == change.relation
      and @refers_to(change.against, streak.reference)
    (:place(placing, field), :record(place, window)) => is_placed(placing, place)
      and @spans(field, window)
      and (window is not :since(_) or place.number == 1)  // The judge tests no other place there.
    (:place(placing, :divisions), :ranking(place, growth_from)) => is_placed(placing, place)
      and if growth_from is some(reference) {
        placing.is_by_growth and @refers_to(:baseline, reference)
      } else {
        not placing.is_by_growth
      }
    else => false
  }
}

// A bare "record" is a record high.
spec fn is_placed(placing: phrases.Placing, place: Place) -> Bool {
  place.number == placing.number and place.direction == (placing.direction else :up)
}

// Two years are eight quarters, and every window has a period before the subject's.
spec fn Frame.spans(self, field: Field, window: Window) -> Bool {
  period = @period()
  match (field, window) {
    (:ever, :ever) => true
    (:since(baseline), :since(back)) => @is_baseline(baseline, back)
    (:last(count, length), :last(total)) =>
      total >= 2 and total * length.per_year == count * period.length.per_year
    else => false
  }
}

fn Frame.meaning(self, phrase: Phrase) -> Meaning {
  // A clear claim is about the division and the period that were stated, or else its section's.
  claim if succeeds and result is :clear(Statement { subject, assertion }) {
    subject.division == (@stated.division else @setting.division)
      and subject.period == @period()
      and @restates(phrase.form, assertion)
  }

  // Its clause names just one measure, or none and carries one on, and has no word out of place.
  claim if succeeds and result is :clear(Statement { subject, .. }) {
    (if @parsed.measures.is_empty() {
      @carried.measure == subject.measure
    } else {
      @parsed.measures.size == 1 and @parsed.measures[0].term == :measure(subject.measure)
    })
      and @parsed.conflict is none
      and @caveat is none
      and @setting.unclear_heading is none
      and @stated.strays.is_empty()
  }

  // A ranking's measure isn't borrowed, and several divisions are given no figure or size.
  claim if succeeds and result is :clear(Statement { assertion, .. }) {
    phrase.hedge is none and match assertion {
      :ranking(_, _) => not (@carried.is_measure_borrowed and @parsed.measures.is_empty())
      :level(_, _) | :comparison(Comparison { extent: some(_), .. }) => @stated.several is none
      else => true
    }
  }

  // In the present tense, it's about its section's period unless its own clause names one.
  claim if succeeds and result is :clear(Statement { subject, .. }) {
    not @clause.is_present or @parsed.named.period is not none or subject.period == @setting.period
  }

  // It's never dated by a month with FY. `lag` rules out comparing it with one.
  claim if succeeds and @stated.period is some(name) { not name.is_financial_month }

  measure = @measure()
  if @is_measure_borrowed() and phrase.form is :place(_, :divisions) {
    fail Unclear { why: no_measure }
  }

  if @parsed.conflict is some(why) { fail Unclear { why } }
  if @stated.period?.is_financial_month == true { fail Unclear { why: no_calendar_year } }
  subject = Subject { measure, division: @division(), period: @period() }
  if @stated.span is some(length) and length != subject.period.length {
    fail Unclear { why: "it speaks of a {length.noun}, and its period is {subject.period}" }
  }

  if @stated.several is not none
      and (@parsed.is_total
        or phrase.form is :level(_, _) | :change(phrases.Change { extent: some(_), .. })) {
    fail Unclear { why: "it could be about each division or their total" }
  }

  statement = Statement { subject, assertion: @assertion(phrase, measure) }
  if @doubt(phrase) is some(why) { :doubtful(statement, why) } else { :clear(statement) }
}

fn Frame.assertion(self, phrase: Phrase, measure: Measure) -> Assertion {
  match phrase.form {
    :level(extent, none) => :level(extent, none)
    :level(extent, some(counterpart)) => :level(extent, @reference(counterpart))
    :place(placing, field) => @place(placing, field, measure)
    :change(change) => :comparison(@comparison(change))
    :excess_change(_) => fail Unclear { why: phrases.about_a_change }
    :streak(run, change) =>
      :streak(Streak { run, relation: change.relation, reference: @reference(change.against) })
  }
}

// "Record costs" are usually the highest, and "a record quarter for costs" usually the lowest.
fn record_direction(measure: Measure) -> Direction {
  if measure.better is not :lower { return :up }
  fail Unclear {
    why: "lower {measure.name} is better, so it could be a record high or a record low",
  }
}

fn Frame.place(self, placing: phrases.Placing, field: Field, measure: Measure) -> Assertion {
  place = Place {
    number: placing.number,
    direction: placing.direction else record_direction(measure),
  }

  period = @period()
  per_year = period.length.per_year
  match field {
    :ever => :record(place, :ever)
    :since(_) if place.number > 1 => fail Unclear { why: phrases.unclear_field }
    :since(baseline) => {
      back = Reach.of(@lag(baseline)) else fail Unclear {
        why: "no {period.length.noun} lies between {period.back(1)} and {period}",
      }

      :record(place, :since(back))
    }
    :last(count, length)
      if per_year % length.per_year == 0 and count * per_year > length.per_year =>
        :record(place, :last(count * per_year / length.per_year))
    :last(_, _) => fail Unclear { why: "its span isn't several whole {period.length.noun}s" }
    :divisions if @division() == figures.group => fail Unclear {
      why: "it's unclear which division is ranked",
    }
    :divisions => :ranking(place, if placing.is_by_growth { @reference(:baseline) } else { none })
  }
}

fn Frame.comparison(self, change: phrases.Change) -> Comparison {
  Comparison {
    relation: change.relation,
    extent: change.extent,
    reference: @reference(change.against),
    is_position: change.is_position,
  }
}

fn Frame.reference(self, counterpart: Counterpart) -> Reference {
  match counterpart {
    :planned(basis) => :planned(basis)
    :baseline => :earlier(@lag(@baseline()))
  }
}

fn Frame.lag(self, baseline: Baseline) -> Int {
  if baseline is :named(name) and name.is_financial_month { fail Unclear { why: no_calendar_year } }
  period = @period()
  lag(baseline, period)
    else fail Unclear { why: "{period} can only be compared with an earlier {period.length.noun}" }
}

// How many periods before `period` the baseline is.
fn lag(baseline: Baseline, period: Period) -> Int? {
  spec per_year = period.length.per_year
  claim if result is some(count) {
    match baseline {
      :previous => count == 1
      :back(length) => if length is :year {
        count == per_year
      } else {
        count == 1 and length == period.length
      }
      :named(name) => count >= 1
        and not name.is_financial_month
        and name.fits(period.length, period.number - count)
        and (name.year is not none or count <= per_year)
    }
  }

  // It's only unclear if the baseline is another length of period, isn't earlier or is a month with
  // FY.
  claim if result is none {
    match baseline {
      :previous => false
      :back(length) => length is not :year and length != period.length
      :named(name) => name.length != period.length
        or name.is_financial_month
        or (name.year is some(year) and year * per_year + name.position > period.number)
    }
  }

  match baseline {
    :previous => 1
    :back(:year) => period.length.per_year
    :back(length) => if length == period.length { 1 } else { none }
    :named(name) if name.is_financial_month => none
    :named(name) => {
      base = name.resolve(period.back(1))
      if base.length == period.length and base.number < period.number {
        period.number - base.number
      } else {
        none
      }
    }
  }
}
