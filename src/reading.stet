// Works out which measure, division and period each phrase of a sentence is about. Where a reader
// could take it two ways, the claim is in doubt, and so can't be confirmed.
part borrowing, doubts, meanings

import ./clauses
import ./figures { Basis }
import ./glossary { Measure }
import ./lexicon { Word }
import ./noticing
import ./periods { Period }
import ./phrases { Counterpart, Field, Parsed, Phrase, Scope, Several }
import ./statements {
  Assertion, Comparison, Direction, Meaning, Place, Reach, Reference, Statement, Streak, Subject,
  Window,
}
import ./vocabulary { Baseline, Term }

// What applies to a sentence that doesn't say.
pub data Setting {
  division: Text,
  period: Period,
  baseline: Baseline,
  since: Baseline? = none,
  rival_division: Text? = none,     // A heading's, whose section may not have ended.
  unclear_heading: Text? = none,    // Puts every claim in doubt.
  unknown_heading: Text? = none,    // May name a division that the tables lack.
  target_heading: Text? = none,     // Compares with a target, as any change below it may.
  is_financial_year: Bool = false,  // A heading has FY.
  measure: HeadingMeasure? = none,  // Only the nearest heading gives one.
}

// Under "FY26", "December" is no clearer than "December FY26".
pub fn Setting.dated(self, take words: List<Word>) -> List<Word> {
  if not @is_financial_year { return words }
  for edit word in words {
    if word.term is :period(name) and name.length is :month and name.year is none {
      word.term = :period(periods.Name { ..name, is_financial_month: true })
    }
  }

  words
}

// With `several`, each of those divisions takes the place of the meaning's own.
pub data Claim { words: Text, meaning: Meaning, several: Several? = none, is_echo: Bool = false }

const no_measure = "the measure is unclear: it names none from the glossary"
const no_calendar_year = "a month with FY could be in either of two calendar years"
const unclear_baseline = "it's unclear which earlier period it compares with"

// What the clauses so far hand on to the next.
data Carried {
  measure: Measure? = none,
  stated: Scope = Scope {},
  loose: Scope = Scope {},  // The part of `stated` that came after a phrase, and may be its alone.
  aside_division: Text? = none,
  ends_on_change: Bool = false,
  is_measure_borrowed: Bool = false,
  is_baseline_borrowed: Bool = false,
  doubtful_heading: Text? = none,  // It lent the measure, but may be about something else.
}

// A target that the sentence compares with, or gives the amount of. `start` is a byte offset, as a
// phrase's is.
data Target { measure: Measure, basis: Basis, start: Size, is_amount: Bool }

// All that one clause's phrases are read with. `rival` is a scope that it may or may not share.
data Frame {
  sentence: Str,
  parsed: read Parsed,
  carried: read Carried,
  setting: read Setting,
  stated: Scope,
  rival: Scope,
  caveat: read Word?,
  looks_back: Bool,
  is_present: Bool,
}

// `topic` is what the paragraph has been about. After "Retail did well", "sales rose" may be
// Retail's sales or the group's. `offer` is what it may borrow, and becomes what it lends.
pub fn read_sentence(
  sentence: Str,
  words: [Word],
  setting: Setting,
  edit topic: Scope,
  edit offer: Loan?,
) -> List<Claim> {
  // "No injuries" is "zero injuries", but only if the sentence has no other claim.
  if lexicon.no_as_zero(sentence, words) is some(with_zero) {
    var trial_topic = copy topic, trial_offer = copy offer
    if read_words(sentence, words, setting, edit trial_topic, edit trial_offer).is_empty() {
      return read_words(sentence, with_zero, setting, edit topic, edit offer)
    }
  }

  read_words(sentence, words, setting, edit topic, edit offer)
}

fn read_words(
  sentence: Str,
  words: [Word],
  setting: Setting,
  edit topic: Scope,
  edit offer: Loan?,
) -> List<Claim> {
  if offer?.is_open_to(sentence, words) == false { offer = none }
  is_borrowing = offer is not none
  loan = offer.take() else Loan { carried: Carried {} }

  parts = clauses.split(sentence, if is_borrowing { without_they(sentence, words) } else { words })
  all_parsed = parts.map(clause => phrases.parse(sentence, clause.words))
  is_claiming = noticing.has_claims(sentence, words)
    or (is_borrowing
      and parts.first() is some(first)
      and noticing.claims_if_lent(sentence, first.words))
  earlier_topic = copy topic
  for at, clause in parts {
    if clause.is_aside { continue }
    named = all_parsed[at].named
    span = if is_claiming { named.span } else { none }
    period = named.period else recalled_period(named.strays, setting.period)
    topic = Scope { division: named.last_named(), period, span }.over(topic)
  }

  if not is_claiming { return [] }
  later = later_scopes(parts, all_parsed)
  caveat = words.first_where(word => word.term is :caveat)
  looks_back = recalls_a_period(words, all_parsed, loan)

  var claims = List<Claim>(), carried = copy loan.carried
  var targets = copy loan.targets, open_changes = List<(Size, Phrase)>()
  for at, clause in parts {
    parsed = all_parsed[at]
    var stated = parsed.named.over(carried.stated)
    if parsed.says_now { stated.span = parsed.named.span }
    rival = later[at].over(earlier_topic)

    // In "profit rose, driven by growth in Online", what grew needn't be the profit.
    if clause.is_aside { carried.measure = none }
    is_present = clause.is_present
    frame = Frame {
      sentence,
      parsed,
      carried,
      setting,
      stated,
      rival,
      caveat,
      looks_back,
      is_present,
    }

    earlier_figure = parsed.phrases.last_where(phrase => phrase.form is :level(_, some(:baseline)))
    several = stated.several
    for phrase in parsed.phrases {
      if frame.target(phrase) is some(target) { targets.push(target) }
      is_open = is_open_change(phrase, earlier_figure)
      if is_open { open_changes.push((claims.size, phrase)) }
      meaning = frame.meaning_alone(phrase) catch e { Meaning.unclear(e.why) }
      claims.push(Claim { words: sentence[phrase.start..phrase.end], meaning, several })
      for word in phrase.echoes {
        if is_open { open_changes.push((claims.size, phrase)) }
        can_move_back = phrase.can_move_back(frame.has_fixed_baseline())
        echo = phrases.echo_of(meaning, word.term, can_move_back, phrase.echoes_size)
        claims.push(Claim {
          words: sentence[word.start..word.end],
          meaning: echo,
          several,
          is_echo: true,
        })
      }
    }

    if parsed.phrases.is_empty() and noticing.has_unknown_phrase(sentence, clause.words) {
      claims.push(Claim {
        words: sentence[clause.words[0].start..clause.words[clause.words.size - 1].end],
        meaning: :unclear("this isn't a phrase that the checker knows"),
      })
    }

    // For the rest of its sentence, "it saw growth" works as "sales saw growth" would.
    names_measure = not parsed.measures.is_empty()
      or (is_borrowing and at == 0 and (loan.is_from_heading or parts.size > 1))
    carried = if clause.is_aside {
      frame.after_aside()
    } else {
      frame.after_main_clause(names_measure)
    }
  }

  // An aside may have been written before its clause, so this waits until all have been read.
  if all_parsed.any(parsed => parsed.named.baseline is not none) { targets.clear() }
  if not targets.is_empty() {
    targets.sort_by(target => target.start)
    for (at, phrase) in open_changes {
      doubt_after_target(edit claims[at].meaning, phrase, targets)
    }
  }

  offer = loan_after(claims, carried, targets, looks_back)
  if not claims.is_empty() { return claims }
  noticing.phrases_across_clauses(sentence, words).map(phrase => Claim {
    words: sentence[phrase.start..phrase.end],
    meaning: :unclear(no_measure),
  })
}

// The period in "last year was hard", where nothing is compared with it.
fn recalled_period(strays: [Word], now: Period) -> periods.Name? {
  for word in strays {
    if word.term is :earlier(baseline) and lag(baseline, now) is some(count) {
      return now.back(count).name()
    }
  }

  none
}

// "Since last year" and "(last year: £5m)" name an earlier period, but unlike "year on year", they
// don't say how each step of a streak is measured.
fn recalls_a_period(words: [Word], all_parsed: [Parsed], loan: Loan) -> Bool {
  if words.any(word => word.term is :baseline(_)) { return false }
  loan.looks_back
    or words.any(word => word.term is :link(:since))
    or all_parsed.any(
      parsed => parsed.phrases.any(phrase => phrase.form is :level(_, some(:baseline)))
    )
}

// Whether a change has a size, and neither a target nor a figure such as "from £5m" after it.
fn is_open_change(phrase: Phrase, earlier_figure: read Phrase?) -> Bool {
  phrase.form is :change(phrases.Change { extent: some(_), against: :baseline, .. })
    and not (earlier_figure is some(figure) and figure.start > phrase.start)
}

// In "sales were £5m against a budget of £4m, up 25%", it's unclear what they're up on. So it
// is in "sales beat budget, up 25%", but not in "sales beat budget and rose 25%".
fn doubt_after_target(edit meaning: Meaning, phrase: Phrase, targets: [Target]) {
  (:clear(statement) | :sufficient(statement, _) | :doubtful(statement, _)) = meaning else return
  is_adjective = phrase.form is :change(phrases.Change { is_adjective: true, .. })
  target = targets.last_where(
    each => each.start < phrase.start
      and each.measure == statement.subject.measure
      and (each.is_amount or is_adjective)
  ) else return
  meaning = :unclear("it may be compared with the {target.basis.name} or with an earlier period")
}

// In "sales rose and costs fell in Retail", the last words may be meant for both clauses.
fn later_scopes(parts: [clauses.Clause], all_parsed: [Parsed]) -> List<Scope> {
  var scopes = List.filled(parts.size, Scope {})
  for at in reverse 1..parts.size {
    parsed = all_parsed[at]
    trailing = if parts[at].is_aside {
      Scope { baseline: parsed.named.baseline }
    } else {
      parsed.trailing
    }

    scopes[at - 1] = trailing.over(scopes[at])
  }

  scopes
}

// In "sales rose, led by Online, up 9%", what's up is no longer clear.
fn Frame.after_aside(self) -> Carried {
  Carried {
    stated: @carried.stated,
    loose: @carried.loose,
    aside_division: @parsed.named.last_named() else @carried.aside_division,
  }
}

// In "growth was 5%, ahead of budget", it may be the growth that's ahead.
fn Frame.after_main_clause(self, names_measure: Bool) -> Carried {
  (named, trailing, loose) = (@parsed.named, @parsed.trailing, @carried.loose)
  is_about_change =
    @parsed.has_noun and names_measure and @parsed.phrases.any(phrase => phrase.form is :change(_))
  Carried {
    measure: if is_about_change {
      none
    } else {
      @measure() catch _ { none }
    },
    stated: @stated,
    loose: Scope {
      division: if named.division is none { loose.division } else { trailing.division },
      period: if named.period is none { loose.period } else { trailing.period },
      baseline: if named.baseline is none { loose.baseline } else { trailing.baseline },
    },
    ends_on_change: @parsed.phrases.last()?.form
      is some(:change(_) | :excess_change(_) | :streak(_, _)),
    aside_division: if @parsed.named.division is none { @carried.aside_division } else { none },
    is_measure_borrowed: @is_measure_borrowed(),
    is_baseline_borrowed: @is_baseline_borrowed(),
    doubtful_heading: @carried.doubtful_heading,
  }
}

// Whether it's compared with one particular period, as "up on Q1" and "since last year" are.
fn Frame.has_fixed_baseline(self) -> Bool { @baseline() is :named(_) or @is_since_baseline() }

fn Frame.is_since_baseline(self) -> Bool { (@stated.since else @setting.since) == @baseline() }

fn Frame.measure(self) -> Measure {
  match @parsed.measures.map(word => word.term) {
    [:measure(measure)] => measure
    [:ambiguous(names)] => fail Unclear {
      why: "the measure is unclear: {@quote(@parsed.measures)} could be {names.join(" or ")}",
    }
    // A word that the checker doesn't know may be this clause's own measure.
    [] if @parsed.named.strays.is_empty() and @carried.measure is some(measure) => measure
    [] => fail Unclear { why: no_measure }
    else => fail Unclear { why: "the measure is unclear: it names {@quote(@parsed.measures)}" }
  }
}

fn Frame.target(self, phrase: Phrase) -> Target? {
  basis = match phrase.form {
    :level(_, some(:planned(basis))) | :excess_change(basis) => basis
    :change(change) | :streak(_, change) if change.against is :planned(basis) => basis
    else => return none
  }

  measure = @measure() catch _ { return none }
  Target { measure, basis, start: phrase.start, is_amount: phrase.form is :level(_, _) }
}

fn Frame.division(self) -> Text { @stated.division else @setting.division }

fn Frame.period(self) -> Period {
  claim result
    == if @stated.period is some(name) { name.resolve(@setting.period) } else { @setting.period }

  @stated.period?.resolve(@setting.period) else @setting.period
}

fn Frame.baseline(self) -> Baseline { @stated.baseline else @setting.baseline }

const max_quoted_words = 8

// Words that are side by side are quoted together. Each claim repeats the quote, so it's kept
// short.
fn Frame.quote(self, words: [Word]) -> Text {
  var text = "\""
  for at, word in words.first_items(max_quoted_words) {
    if at > 0 {
      gap = @sentence.slice(words[at - 1].end, word.start)
      text += if gap is some(between) and between.size <= 1 { between } else { "\", \"" }
    }

    text += @sentence[word.start..word.end]
  }

  text + if words.size > max_quoted_words { "…\"" } else { "\"" }
}
