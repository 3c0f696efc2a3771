// What each clause is read with: its own words, those of its neighbors and its section's setting.
part of reading

// `rival` is a scope that the clause may or may not share.
data Frame {
  sentence: Str,
  clause: read Clause,
  parsed: read Parsed,
  setting: read Setting,
  carried: Carried,
  stated: Scope,
  rival: Scope,
  caveat: Word?,
  looks_back: Bool,
  names_measure: Bool,  // It has the measure's name, or a word that stands for it.
}

// What the clauses so far hand on to the next.
data Carried {
  measure: Measure? = none,
  stated: Scope = Scope {},
  loose: Scope = Scope {},  // The part of `stated` that came after a phrase, and may be its alone.
  aside_division: Text? = none,
  ends_on_change: Bool = false,
  is_measure_borrowed: Bool = false,
  is_baseline_borrowed: Bool = false,
  doubtful_heading: Text? = none,  // It lent the measure, but may be about something else.
}

// What the frames of one sentence are made from. Those are made one at a time, since each copies
// the strays of its neighbors, and a sentence may have thousands of both.
data Framer {
  sentence: Str,
  parts: [Part],
  setting: read Setting,
  topic: read Scope,  // What the paragraph was about before this sentence.
  later: List<Scope>,
  caveat: Word?,
  looks_back: Bool,
  opens_with_measure: Bool,
}

fn Framer.new(
  sentence: Str,
  words: [Word],
  parts: [Part],
  setting: Setting,
  loan: Loan,
  topic: Scope,
) -> Framer {
  Framer {
    sentence,
    parts,
    setting,
    topic,
    later: later_scopes(parts),
    caveat: words.first_where(word => word.term is :caveat),
    looks_back: recalls_a_period(words, parts, loan),
    // For the rest of its sentence, "it saw growth" works as "sales saw growth" would.
    opens_with_measure: loan.has_measure() and (loan.is_from_heading or parts.size > 1),
  }
}

fn Framer.frame(self, at: Size, take carried: Carried) -> Frame {
  part = @parts[at]

  // In "profit rose, driven by growth in Online", what grew needn't be the profit.
  if part.clause.is_aside { carried.measure = none }

  var stated = part.parsed.named.over(carried.stated)
  if part.parsed.says_now { stated.span = part.parsed.named.span }
  Frame {
    sentence: @sentence,
    clause: part.clause,
    parsed: part.parsed,
    setting: @setting,
    carried,
    stated,
    rival: @later[at].over(@topic),
    caveat: @caveat,
    looks_back: @looks_back,
    names_measure: not part.parsed.measures.is_empty() or (at == 0 and @opens_with_measure),
  }
}

// In "sales rose and costs fell in Retail", the last words may be meant for both clauses.
fn later_scopes(parts: [Part]) -> List<Scope> {
  var scopes = List.filled(parts.size, Scope {})
  for at in reverse 1..parts.size {
    parsed = parts[at].parsed
    trailing = if parts[at].clause.is_aside {
      Scope { baseline: parsed.named.baseline }
    } else {
      parsed.trailing
    }

    scopes[at - 1] = trailing.over(scopes[at])
  }

  scopes
}

// "Since last year" and "(last year: £5m)" name an earlier period, but unlike "year on year", they
// don't say how each step of a streak is measured.
fn recalls_a_period(words: [Word], parts: [Part], loan: Loan) -> Bool {
  if words.any(word => word.term is :baseline(_)) { return false }
  loan.looks_back
    or words.any(word => word.term is :link(:since))
    or parts.any(part => part.parsed.phrases.any(is_earlier_figure))
}

// Such as "from £5m".
fn is_earlier_figure(phrase: Phrase) -> Bool { phrase.form is :level(_, some(:baseline)) }

fn Frame.handed_on(self) -> Carried {
  if @clause.is_aside { @after_aside() } else { @after_main_clause() }
}

// In "sales rose, led by Online, up 9%", what's up is no longer clear.
fn Frame.after_aside(self) -> Carried {
  Carried {
    stated: @carried.stated,
    loose: @carried.loose,
    aside_division: @parsed.named.last_named() else @carried.aside_division,
  }
}

// In "growth was 5%, ahead of budget", it may be the growth that's ahead.
fn Frame.after_main_clause(self) -> Carried {
  (named, trailing, loose) = (@parsed.named, @parsed.trailing, @carried.loose)
  is_about_change =
    @parsed.has_noun and @names_measure and @parsed.phrases.any(phrase => phrase.form is :change(_))
  Carried {
    measure: if is_about_change {
      none
    } else {
      @measure() catch _ { none }
    },
    stated: @stated,
    loose: Scope {
      division: if named.division is none { loose.division } else { trailing.division },
      period: if named.period is none { loose.period } else { trailing.period },
      baseline: if named.baseline is none { loose.baseline } else { trailing.baseline },
    },
    ends_on_change: @parsed.phrases.last()?.form
      is some(:change(_) | :excess_change(_) | :streak(_, _)),
    aside_division: if @parsed.named.division is none { @carried.aside_division } else { none },
    is_measure_borrowed: @is_measure_borrowed(),
    is_baseline_borrowed: @is_baseline_borrowed(),
    doubtful_heading: @carried.doubtful_heading,
  }
}

fn Frame.measure(self) -> Measure {
  match @parsed.measures.map(word => word.term) {
    [:measure(measure)] => measure
    [:ambiguous(names)] => fail Unclear {
      why: "the measure is unclear: {@quote(@parsed.measures)} could be {names.join(" or ")}",
    }
    // A word that the checker doesn't know may be this clause's own measure.
    [] if @parsed.named.strays.is_empty() and @carried.measure is some(measure) => measure
    [] => fail Unclear { why: no_measure }
    else => fail Unclear { why: "the measure is unclear: it names {@quote(@parsed.measures)}" }
  }
}

fn Frame.division(self) -> Text { @stated.division else @setting.division }

fn Frame.period(self) -> Period {
  claim result
    == if @stated.period is some(name) { name.resolve(@setting.period) } else { @setting.period }

  @stated.period?.resolve(@setting.period) else @setting.period
}

fn Frame.baseline(self) -> Baseline { @stated.baseline else @setting.baseline }

// Whether it's compared with one particular period, as "up on Q1" and "since last year" are.
fn Frame.has_fixed_baseline(self) -> Bool { @baseline() is :named(_) or @is_since_baseline() }

fn Frame.is_since_baseline(self) -> Bool { (@stated.since else @setting.since) == @baseline() }

const max_quoted_words = 8

// Words that are side by side are quoted together. Each claim repeats the quote, so it's kept
// short.
fn Frame.quote(self, words: [Word]) -> Text {
  var text = "\""
  for at, word in words.first_items(max_quoted_words) {
    if at > 0 {
      gap = @sentence.slice(words[at - 1].end, word.start)
      text += if gap is some(between) and between.size <= 1 { between } else { "\", \"" }
    }

    text += @sentence[word.start..word.end]
  }

  text + if words.size > max_quoted_words { "…\"" } else { "\"" }
}
