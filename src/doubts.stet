// The reasons why a claim that has been read may mean something else.
part of reading

// Only the first reason that applies is printed. So the order of these, and of the tests inside
// each, decides what the reader is told, though never the verdict.
fn Frame.doubt(self, phrase: Phrase) -> Text? {
  @heading_doubt()
    else @wording_doubt(phrase)
    else @division_doubt()
    else @period_doubt()
    else @baseline_doubt(phrase)
    else @borrowed_measure_doubt()
}

fn Frame.heading_doubt(self) -> Text? {
  heading = try @setting.unclear_heading
  "it comes under \"{heading}\", which may change what is claimed"
}

fn Frame.wording_doubt(self, phrase: Phrase) -> Text? {
  if @caveat is some(word) { return "{@quote([word])} may change what is claimed" }
  strays = @stated.over(@rival).strays
  if not strays.is_empty() { return "the checker can't account for {@quote(strays)}" }
  if phrase.hedge is some(word) { return "the checker can't account for {@quote([word])}" }

  // In "sales rose 5%, the highest ever", it may be the 5% that's highest.
  if phrase.form is :place(_, _) and @parsed.measures.is_empty() and @carried.ends_on_change {
    return "it could be about the figure or about its change"
  }

  none
}

fn Frame.division_doubt(self) -> Text? {
  if @stated.division is none and @setting.unknown_heading is some(heading) {
    return "it names no division, and \"{heading}\" may be one that the tables lack"
  }

  if @stated.division is none and @setting.rival_division is some(other) {
    return "it could be about {@division()} or {other}"
  }

  if @parsed.is_divisional and @division() == figures.group {
    return "it speaks of a division, and doesn't say which"
  }

  if @rival_division() is some(other) and other != @division() {
    return "it could be about {@division()} or {other}"
  }

  none
}

fn Frame.rival_division(self) -> Text? {
  if @parsed.named.division is not none { return none }
  if @parsed.is_total and @division() != figures.group { return figures.group }
  if @carried.aside_division is some(name) { return name }
  if @stated.division is none { return @rival.division }
  if @carried.loose.division is none or @parsed.measures.is_empty() { return none }
  if @division() == @setting.division { @setting.rival_division } else { @setting.division }
}

fn Frame.period_doubt(self) -> Text? {
  if @stated.period is none and @rival.period?.is_financial_month == true {
    return no_calendar_year
  }

  if @rival_period() is some(other) and other != @period() {
    return "it could be about {@period()} or {other}"
  }

  if @stated.period is none and @rival.span is some(length) and length != @period().length {
    return "it could be about {@period()} or a {length.noun}"
  }

  none
}

// In "sales, which fell in Q2, rose 2%", Q2 doesn't reach the rise. Nor does it in "in Q2 sales
// fell, but they have risen".
fn Frame.rival_period(self) -> Period? {
  if @stated.period is none { return @rival.period?.resolve(@setting.period) }
  if @parsed.named.period is none and (@carried.loose.period is not none or @clause.is_present) {
    @setting.period
  } else {
    none
  }
}

fn Frame.baseline_doubt(self, phrase: Phrase) -> Text? {
  if not phrases.uses_baseline(phrase) { return none }
  if @rival_baseline() is some(other) and lag(other, @period()) != lag(@baseline(), @period()) {
    return unclear_baseline
  }

  if @stated.baseline is none and @setting.target_heading is some(heading) {
    return "it comes under \"{heading}\", so it may not be compared with an earlier period"
  }

  if phrase.form is :streak(_, _) and @may_be_start() {
    return "the earlier period could be where the streak began, or what each step is compared with"
  }

  if phrase.form is :change(phrases.Change { is_ongoing: true, extent: none, .. })
      and @is_since_baseline()
      and lag(@baseline(), @period()) != 1 {
    return "it could be about every {@period().length.noun} since then, or only the first and the last"
  }

  none
}

// "Up 9%" shares the baseline of "sales were £5m against £4m last year", but a second change may
// not.
fn Frame.rival_baseline(self) -> Baseline? {
  if @stated.baseline is none { return @rival.baseline }
  if @parsed.named.baseline is not none or @carried.loose.baseline is none { return none }
  if @parsed.measures.is_empty() and not @carried.ends_on_change { none } else { @setting.baseline }
}

// In "risen for two straight quarters since Q1", each quarter isn't set beside the last but one.
fn Frame.may_be_start(self) -> Bool {
  lag(@baseline(), @period()) != 1
    and (@baseline() is :named(_) or (@looks_back and @stated.baseline is not none))
}

fn Frame.borrowed_measure_doubt(self) -> Text? {
  if not @is_measure_borrowed() { return none }
  heading = try @carried.doubtful_heading
  "it names no measure, and \"{heading}\" may be about one that the glossary lacks"
}
