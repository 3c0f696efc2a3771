// Works out which measure, division and period each phrase of a sentence is about. Where a reader
// could take it two ways, the claim is in doubt, and so can't be confirmed.
part borrowing, doubts

import ./clauses
import ./figures { Basis }
import ./glossary { Measure }
import ./lexicon { Word }
import ./noticing
import ./periods { Period }
import ./phrases { Counterpart, Field, Parsed, Phrase, Scope, Several }
import ./statements {
  Assertion, Comparison, Direction, Meaning, Place, Reach, Reference, Statement, Streak, Subject,
  Window,
}
import ./vocabulary { Baseline, Term }

// What applies to a sentence that doesn't say.
pub data Setting {
  division: Text,
  period: Period,
  baseline: Baseline,
  since: Baseline? = none,
  rival_division: Text? = none,     // A heading's, whose section may not have ended.
  unclear_heading: Text? = none,    // Puts every claim in doubt.
  unknown_heading: Text? = none,    // May name a division that the tables lack.
  target_heading: Text? = none,     // Compares with a target, as any change below it may.
  is_financial_year: Bool = false,  // A heading has FY.
  measure: HeadingMeasure? = none,  // Only the nearest heading gives one.
}

// Under "FY26", "December" is no clearer than "December FY26".
pub fn Setting.dated(self, take words: List<Word>) -> List<Word> {
  if not @is_financial_year { return words }
  for edit word in words {
    if word.term is :period(name) and name.length is :month and name.year is none {
      word.term = :period(periods.Name { ..name, is_financial_month: true })
    }
  }

  words
}

// With `several`, each of those divisions takes the place of the meaning's own.
pub data Claim { words: Text, meaning: Meaning, several: Several? = none, is_echo: Bool = false }

data Unclear { why: Text }

const no_measure = "the measure is unclear: it names none from the glossary"
const no_calendar_year = "a month with FY could be in either of two calendar years"
const unclear_baseline = "it's unclear which earlier period it compares with"

// What the clauses so far hand on to the next.
data Carried {
  measure: Measure? = none,
  stated: Scope = Scope {},
  loose: Scope = Scope {},  // The part of `stated` that came after a phrase, and may be its alone.
  aside_division: Text? = none,
  ends_on_change: Bool = false,
  is_measure_borrowed: Bool = false,
  is_baseline_borrowed: Bool = false,
  doubtful_heading: Text? = none,  // It lent the measure, but may be about something else.
}

// A target that the sentence compares with, or gives the amount of. `start` is a byte offset, as a
// phrase's is.
data Target { measure: Measure, basis: Basis, start: Size, is_amount: Bool }

// All that one clause's phrases are read with. `rival` is a scope that it may or may not share.
data Frame {
  sentence: Str,
  parsed: read Parsed,
  carried: read Carried,
  setting: read Setting,
  stated: Scope,
  rival: Scope,
  caveat: read Word?,
  looks_back: Bool,
  is_present: Bool,
}

// `topic` is what the paragraph has been about. After "Retail did well", "sales rose" may be
// Retail's sales or the group's. `offer` is what it may borrow, and becomes what it lends.
pub fn read_sentence(
  sentence: Str,
  words: [Word],
  setting: Setting,
  edit topic: Scope,
  edit offer: Loan?,
) -> List<Claim> {
  // "No injuries" is "zero injuries", but only if the sentence has no other claim.
  if lexicon.no_as_zero(sentence, words) is some(with_zero) {
    var trial_topic = copy topic, trial_offer = copy offer
    if read_words(sentence, words, setting, edit trial_topic, edit trial_offer).is_empty() {
      return read_words(sentence, with_zero, setting, edit topic, edit offer)
    }
  }

  read_words(sentence, words, setting, edit topic, edit offer)
}

fn read_words(
  sentence: Str,
  words: [Word],
  setting: Setting,
  edit topic: Scope,
  edit offer: Loan?,
) -> List<Claim> {
  if offer?.is_open_to(sentence, words) == false { offer = none }
  is_borrowing = offer is not none
  loan = offer.take() else Loan { carried: Carried {} }

  parts = clauses.split(sentence, if is_borrowing { without_they(sentence, words) } else { words })
  all_parsed = parts.map(clause => phrases.parse(sentence, clause.words))
  is_claiming = noticing.has_claims(sentence, words)
    or (is_borrowing
      and parts.first() is some(first)
      and noticing.claims_if_lent(sentence, first.words))
  earlier_topic = copy topic
  for at, clause in parts {
    if clause.is_aside { continue }
    named = all_parsed[at].named
    span = if is_claiming { named.span } else { none }
    period = named.period else recalled_period(named.strays, setting.period)
    topic = Scope { division: named.last_named(), period, span }.over(topic)
  }

  if not is_claiming { return [] }
  later = later_scopes(parts, all_parsed)
  caveat = words.first_where(word => word.term is :caveat)
  looks_back = recalls_a_period(words, all_parsed, loan)

  var claims = List<Claim>(), carried = copy loan.carried
  var targets = copy loan.targets, open_changes = List<(Size, Phrase)>()
  for at, clause in parts {
    parsed = all_parsed[at]
    var stated = parsed.named.over(carried.stated)
    if parsed.says_now { stated.span = parsed.named.span }
    rival = later[at].over(earlier_topic)

    // In "profit rose, driven by growth in Online", what grew needn't be the profit.
    if clause.is_aside { carried.measure = none }
    is_present = clause.is_present
    frame = Frame {
      sentence,
      parsed,
      carried,
      setting,
      stated,
      rival,
      caveat,
      looks_back,
      is_present,
    }

    earlier_figure = parsed.phrases.last_where(phrase => phrase.form is :level(_, some(:baseline)))
    several = stated.several
    for phrase in parsed.phrases {
      if frame.target(phrase) is some(target) { targets.push(target) }
      is_open = is_open_change(phrase, earlier_figure)
      if is_open { open_changes.push((claims.size, phrase)) }
      meaning = frame.meaning_alone(phrase) catch e { Meaning.unclear(e.why) }
      claims.push(Claim { words: sentence[phrase.start..phrase.end], meaning, several })
      for word in phrase.echoes {
        if is_open { open_changes.push((claims.size, phrase)) }
        can_move_back = phrase.can_move_back(frame.has_fixed_baseline())
        echo = phrases.echo_of(meaning, word.term, can_move_back, phrase.echoes_size)
        claims.push(Claim {
          words: sentence[word.start..word.end],
          meaning: echo,
          several,
          is_echo: true,
        })
      }
    }

    if parsed.phrases.is_empty() and noticing.has_unknown_phrase(sentence, clause.words) {
      claims.push(Claim {
        words: sentence[clause.words[0].start..clause.words[clause.words.size - 1].end],
        meaning: :unclear("this isn't a phrase that the checker knows"),
      })
    }

    // For the rest of its sentence, "it saw growth" works as "sales saw growth" would.
    names_measure = not parsed.measures.is_empty()
      or (is_borrowing and at == 0 and (loan.is_from_heading or parts.size > 1))
    carried = if clause.is_aside {
      frame.after_aside()
    } else {
      frame.after_main_clause(names_measure)
    }
  }

  // An aside may have been written before its clause, so this waits until all have been read.
  if all_parsed.any(parsed => parsed.named.baseline is not none) { targets.clear() }
  if not targets.is_empty() {
    targets.sort_by(target => target.start)
    for (at, phrase) in open_changes {
      doubt_after_target(edit claims[at].meaning, phrase, targets)
    }
  }

  offer = loan_after(claims, carried, targets, looks_back)
  if not claims.is_empty() { return claims }
  noticing.phrases_across_clauses(sentence, words).map(phrase => Claim {
    words: sentence[phrase.start..phrase.end],
    meaning: :unclear(no_measure),
  })
}

// The period in "last year was hard", where nothing is compared with it.
fn recalled_period(strays: [Word], now: Period) -> periods.Name? {
  for word in strays {
    if word.term is :earlier(baseline) and lag(baseline, now) is some(count) {
      return now.back(count).name()
    }
  }

  none
}

// "Since last year" and "(last year: £5m)" name an earlier period, but unlike "year on year", they
// don't say how each step of a streak is measured.
fn recalls_a_period(words: [Word], all_parsed: [Parsed], loan: Loan) -> Bool {
  if words.any(word => word.term is :baseline(_)) { return false }
  loan.looks_back
    or words.any(word => word.term is :link(:since))
    or all_parsed.any(
      parsed => parsed.phrases.any(phrase => phrase.form is :level(_, some(:baseline)))
    )
}

// Whether a change has a size, and neither a target nor a figure such as "from £5m" after it.
fn is_open_change(phrase: Phrase, earlier_figure: read Phrase?) -> Bool {
  phrase.form is :change(phrases.Change { extent: some(_), against: :baseline, .. })
    and not (earlier_figure is some(figure) and figure.start > phrase.start)
}

// In "sales were £5m against a budget of £4m, up 25%", it's unclear what they're up on. So it
// is in "sales beat budget, up 25%", but not in "sales beat budget and rose 25%".
fn doubt_after_target(edit meaning: Meaning, phrase: Phrase, targets: [Target]) {
  (:clear(statement) | :sufficient(statement, _) | :doubtful(statement, _)) = meaning else return
  is_adjective = phrase.form is :change(phrases.Change { is_adjective: true, .. })
  target = targets.last_where(
    each => each.start < phrase.start
      and each.measure == statement.subject.measure
      and (each.is_amount or is_adjective)
  ) else return
  meaning = :unclear("it may be compared with the {target.basis.name} or with an earlier period")
}

// In "sales rose and costs fell in Retail", the last words may be meant for both clauses.
fn later_scopes(parts: [clauses.Clause], all_parsed: [Parsed]) -> List<Scope> {
  var scopes = List.filled(parts.size, Scope {})
  for at in reverse 1..parts.size {
    parsed = all_parsed[at]
    trailing = if parts[at].is_aside {
      Scope { baseline: parsed.named.baseline }
    } else {
      parsed.trailing
    }

    scopes[at - 1] = trailing.over(scopes[at])
  }

  scopes
}

// In "sales rose, led by Online, up 9%", what's up is no longer clear.
fn Frame.after_aside(self) -> Carried {
  Carried {
    stated: @carried.stated,
    loose: @carried.loose,
    aside_division: @parsed.named.last_named() else @carried.aside_division,
  }
}

// In "growth was 5%, ahead of budget", it may be the growth that's ahead.
fn Frame.after_main_clause(self, names_measure: Bool) -> Carried {
  (named, trailing, loose) = (@parsed.named, @parsed.trailing, @carried.loose)
  is_about_change =
    @parsed.has_noun and names_measure and @parsed.phrases.any(phrase => phrase.form is :change(_))
  Carried {
    measure: if is_about_change {
      none
    } else {
      @measure() catch _ { none }
    },
    stated: @stated,
    loose: Scope {
      division: if named.division is none { loose.division } else { trailing.division },
      period: if named.period is none { loose.period } else { trailing.period },
      baseline: if named.baseline is none { loose.baseline } else { trailing.baseline },
    },
    ends_on_change: @parsed.phrases.last()?.form
      is some(:change(_) | :excess_change(_) | :streak(_, _)),
    aside_division: if @parsed.named.division is none { @carried.aside_division } else { none },
    is_measure_borrowed: @is_measure_borrowed(),
    is_baseline_borrowed: @is_baseline_borrowed(),
    doubtful_heading: @carried.doubtful_heading,
  }
}

// A target is of the kind that was written, and anything else is the clause's earlier period.
spec fn Frame.refers_to(self, counterpart: Counterpart, reference: Reference) -> Bool {
  match (counterpart, reference) {
    (:planned(written), :planned(basis)) => basis == written
    (:baseline, :earlier(count)) => @is_baseline(@stated.baseline else @setting.baseline, count)
    else => false
  }
}

spec fn Frame.is_baseline(self, baseline: Baseline, count: Int) -> Bool {
  lag(baseline, @period()) == count
}

// Whether an assertion says just what a phrase does.
spec fn Frame.restates(self, form: phrases.Form, assertion: Assertion) -> Bool {
  match (form, assertion) {
    (:level(written, none), :level(extent, none)) => extent == written
    (:level(written, some(counterpart)), :level(extent, some(reference))) =>
      extent == written and @refers_to(counterpart, reference)
    (:change(change), :comparison(comparison)) => comparison.relation == change.relation
      and comparison.extent == change.extent
      and comparison.is_position == change.is_position
      and @refers_to(change.against, comparison.reference)
    (:streak(run, change), :streak(streak)) => streak.run == run
      and streak.relation == change.relation
      and @refers_to(change.against, streak.reference)
    (:place(placing, field), :record(place, window)) => is_placed(placing, place)
      and @spans(field, window)
      and (window is not :since(_) or place.number == 1)  // The judge tests no other place there.
    (:place(placing, :divisions), :ranking(place, growth_from)) => is_placed(placing, place)
      and if growth_from is some(reference) {
        placing.is_by_growth and @refers_to(:baseline, reference)
      } else {
        not placing.is_by_growth
      }
    else => false
  }
}

// A bare "record" is a record high.
spec fn is_placed(placing: phrases.Placing, place: Place) -> Bool {
  place.number == placing.number and place.direction == (placing.direction else :up)
}

// Two years are eight quarters, and every window has a period before the subject's.
spec fn Frame.spans(self, field: Field, window: Window) -> Bool {
  period = @period()
  match (field, window) {
    (:ever, :ever) => true
    (:since(baseline), :since(back)) => @is_baseline(baseline, back)
    (:last(count, length), :last(total)) =>
      total >= 2 and total * length.per_year == count * period.length.per_year
    else => false
  }
}

fn Frame.meaning(self, phrase: Phrase) -> Meaning {
  // A clear claim is about the division and the period that were stated, or else its section's.
  claim if succeeds and result is :clear(Statement { subject, assertion }) {
    subject.division == (@stated.division else @setting.division)
      and subject.period == @period()
      and @restates(phrase.form, assertion)
  }

  // Its clause names just one measure, or none and carries one on, and has no word out of place.
  claim if succeeds and result is :clear(Statement { subject, .. }) {
    (if @parsed.measures.is_empty() {
      @carried.measure == subject.measure
    } else {
      @parsed.measures.size == 1 and @parsed.measures[0].term == :measure(subject.measure)
    })
      and @parsed.conflict is none
      and @caveat is none
      and @setting.unclear_heading is none
      and @stated.strays.is_empty()
  }

  // A ranking's measure isn't borrowed, and several divisions are given no figure or size.
  claim if succeeds and result is :clear(Statement { assertion, .. }) {
    phrase.hedge is none and match assertion {
      :ranking(_, _) => not (@carried.is_measure_borrowed and @parsed.measures.is_empty())
      :level(_, _) | :comparison(Comparison { extent: some(_), .. }) => @stated.several is none
      else => true
    }
  }

  // In the present tense, it's about its section's period unless its own clause names one.
  claim if succeeds and result is :clear(Statement { subject, .. }) {
    not @is_present or @parsed.named.period is not none or subject.period == @setting.period
  }

  // It's never dated by a month with FY. `lag` rules out comparing it with one.
  claim if succeeds and @stated.period is some(name) { not name.is_financial_month }

  measure = @measure()
  if @is_measure_borrowed() and phrase.form is :place(_, :divisions) {
    fail Unclear { why: no_measure }
  }

  if @parsed.conflict is some(why) { fail Unclear { why } }
  if @stated.period?.is_financial_month == true { fail Unclear { why: no_calendar_year } }
  subject = Subject { measure, division: @division(), period: @period() }
  if @stated.span is some(length) and length != subject.period.length {
    fail Unclear { why: "it speaks of a {length.noun}, and its period is {subject.period}" }
  }

  if @stated.several is not none
      and (@parsed.is_total
        or phrase.form is :level(_, _) | :change(phrases.Change { extent: some(_), .. })) {
    fail Unclear { why: "it could be about each division or their total" }
  }

  statement = Statement { subject, assertion: @assertion(phrase, measure) }
  if @doubt(phrase) is some(why) { :doubtful(statement, why) } else { :clear(statement) }
}

// Whether it's compared with one particular period, as "up on Q1" and "since last year" are.
fn Frame.has_fixed_baseline(self) -> Bool { @baseline() is :named(_) or @is_since_baseline() }

fn Frame.is_since_baseline(self) -> Bool { (@stated.since else @setting.since) == @baseline() }

fn Frame.measure(self) -> Measure {
  match @parsed.measures.map(word => word.term) {
    [:measure(measure)] => measure
    [:ambiguous(names)] => fail Unclear {
      why: "the measure is unclear: {@quote(@parsed.measures)} could be {names.join(" or ")}",
    }
    // A word that the checker doesn't know may be this clause's own measure.
    [] if @parsed.named.strays.is_empty() and @carried.measure is some(measure) => measure
    [] => fail Unclear { why: no_measure }
    else => fail Unclear { why: "the measure is unclear: it names {@quote(@parsed.measures)}" }
  }
}

fn Frame.target(self, phrase: Phrase) -> Target? {
  basis = match phrase.form {
    :level(_, some(:planned(basis))) | :excess_change(basis) => basis
    :change(change) | :streak(_, change) if change.against is :planned(basis) => basis
    else => return none
  }

  measure = @measure() catch _ { return none }
  Target { measure, basis, start: phrase.start, is_amount: phrase.form is :level(_, _) }
}

fn Frame.division(self) -> Text { @stated.division else @setting.division }

fn Frame.period(self) -> Period {
  claim result
    == if @stated.period is some(name) { name.resolve(@setting.period) } else { @setting.period }

  @stated.period?.resolve(@setting.period) else @setting.period
}

fn Frame.baseline(self) -> Baseline { @stated.baseline else @setting.baseline }

fn Frame.assertion(self, phrase: Phrase, measure: Measure) -> Assertion {
  match phrase.form {
    :level(extent, none) => :level(extent, none)
    :level(extent, some(counterpart)) => :level(extent, @reference(counterpart))
    :place(placing, field) => @place(placing, field, measure)
    :change(change) => :comparison(@comparison(change))
    :excess_change(_) => fail Unclear { why: phrases.about_a_change }
    :streak(run, change) =>
      :streak(Streak { run, relation: change.relation, reference: @reference(change.against) })
  }
}

// "Record costs" are usually the highest, and "a record quarter for costs" usually the lowest.
fn record_direction(measure: Measure) -> Direction {
  if measure.better is not :lower { return :up }
  fail Unclear {
    why: "lower {measure.name} is better, so it could be a record high or a record low",
  }
}

fn Frame.place(self, placing: phrases.Placing, field: Field, measure: Measure) -> Assertion {
  place = Place {
    number: placing.number,
    direction: placing.direction else record_direction(measure),
  }

  period = @period()
  per_year = period.length.per_year
  match field {
    :ever => :record(place, :ever)
    :since(_) if place.number > 1 => fail Unclear { why: phrases.unclear_field }
    :since(baseline) => {
      back = Reach.of(@lag(baseline)) else fail Unclear {
        why: "no {period.length.noun} lies between {period.back(1)} and {period}",
      }

      :record(place, :since(back))
    }
    :last(count, length)
      if per_year % length.per_year == 0 and count * per_year > length.per_year =>
        :record(place, :last(count * per_year / length.per_year))
    :last(_, _) => fail Unclear { why: "its span isn't several whole {period.length.noun}s" }
    :divisions if @division() == figures.group => fail Unclear {
      why: "it's unclear which division is ranked",
    }
    :divisions => :ranking(place, if placing.is_by_growth { @reference(:baseline) } else { none })
  }
}

fn Frame.comparison(self, change: phrases.Change) -> Comparison {
  Comparison {
    relation: change.relation,
    extent: change.extent,
    reference: @reference(change.against),
    is_position: change.is_position,
  }
}

fn Frame.reference(self, counterpart: Counterpart) -> Reference {
  match counterpart {
    :planned(basis) => :planned(basis)
    :baseline => :earlier(@lag(@baseline()))
  }
}

fn Frame.lag(self, baseline: Baseline) -> Int {
  if baseline is :named(name) and name.is_financial_month { fail Unclear { why: no_calendar_year } }
  period = @period()
  lag(baseline, period)
    else fail Unclear { why: "{period} can only be compared with an earlier {period.length.noun}" }
}

// How many periods before `period` the baseline is.
fn lag(baseline: Baseline, period: Period) -> Int? {
  spec per_year = period.length.per_year
  claim if result is some(count) {
    match baseline {
      :previous => count == 1
      :back(length) => if length is :year {
        count == per_year
      } else {
        count == 1 and length == period.length
      }
      :named(name) => count >= 1
        and not name.is_financial_month
        and name.fits(period.length, period.number - count)
        and (name.year is not none or count <= per_year)
    }
  }

  // It's only unclear if the baseline is another length of period, isn't earlier or is a month with
  // FY.
  claim if result is none {
    match baseline {
      :previous => false
      :back(length) => length is not :year and length != period.length
      :named(name) => name.length != period.length
        or name.is_financial_month
        or (name.year is some(year) and year * per_year + name.position > period.number)
    }
  }

  match baseline {
    :previous => 1
    :back(:year) => period.length.per_year
    :back(length) => if length == period.length { 1 } else { none }
    :named(name) if name.is_financial_month => none
    :named(name) => {
      base = name.resolve(period.back(1))
      if base.length == period.length and base.number < period.number {
        period.number - base.number
      } else {
        none
      }
    }
  }
}

const max_quoted_words = 8

// Words that are side by side are quoted together. Each claim repeats the quote, so it's kept
// short.
fn Frame.quote(self, words: [Word]) -> Text {
  var text = "\""
  for at, word in words.first_items(max_quoted_words) {
    if at > 0 {
      gap = @sentence.slice(words[at - 1].end, word.start)
      text += if gap is some(between) and between.size <= 1 { between } else { "\", \"" }
    }

    text += @sentence[word.start..word.end]
  }

  text + if words.size > max_quoted_words { "…\"" } else { "\"" }
}
