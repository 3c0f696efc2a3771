// Finds the phrases in one clause. Every word has to have a place, and any that doesn't is a stray,
// since it may change the meaning, as "in Asia" or "per store" would.
part echoes, gaps, places, several

import big
import ./exact { Printed }
import ./figures { Basis }
import ./lexicon { Word }
import ./periods { Length }
import ./statements { Bound, Count, Direction, Extent, Relation, Run }
import ./tokens
import ./units { Quantity }
import ./vocabulary { Baseline, Term }

// What a figure is set beside. The baseline may be named elsewhere, so it's settled later.
pub type Counterpart = baseline | planned(Basis)

pub data Change {
  relation: Relation,
  extent: Extent? = none,
  against: Counterpart = :baseline,
  is_position: Bool = false,
  is_ongoing: Bool = false,    // It's worded as "has been falling" is, and not as "has fallen".
  is_adjective: Bool = false,  // It's worded as "higher" is, which suits a gap to a target too.
}

fn Change.lacks_size(self) -> Bool { @extent is none and @relation is :moved(_) }

pub type Form =
  | level(Extent, at: Counterpart?)
  | change(Change)
  | excess_change(Basis)  // "fell more than budget", for which the tables have no figure
  | streak(Run, Change)
  | place(Placing, Field)

// `start` and `end` are byte offsets in the sentence. A hedge is a stray that can only be about
// this phrase.
pub data Phrase {
  form: Form,
  start: Size,
  end: Size,
  hedge: Word? = none,
  echoes: List<Word> = [],    // Words such as "again", which claim the same of the period before.
  echoes_size: Bool = false,  // They claim its size too, as in "growth remains above 4%".
}

// Where and when a claim applies, as far as some words have said.
pub data Scope {
  division: Text? = none,
  several: Several? = none,  // With these, `division` only describes them.
  period: periods.Name? = none,
  span: Length? = none,
  baseline: Baseline? = none,
  since: Baseline? = none,  // The baseline, if that's the word that it came after.
  strays: List<Word> = [],
}

// Fills in from `other` whatever this scope leaves open.
pub fn Scope.over(self, other: Scope) -> Scope {
  Scope {
    division: @division else other.division,
    several: if @division is none { copy other.several } else { @several },
    period: @period else other.period,
    span: @span else other.span,
    baseline: @baseline else other.baseline,
    since: @since else other.since,
    strays: if @strays.is_empty() { copy other.strays } else { @strays },
  }
}

pub data Parsed {
  phrases: List<Phrase> = [],
  measures: List<Word> = [],
  named: Scope = Scope {},
  trailing: Scope = Scope {},  // Named after the first phrase, so earlier clauses may share it.
  is_total: Bool = false,
  says_now: Bool = false,
  is_divisional: Bool = false,  // It says "division" or "segment", which the group isn't.
  has_noun: Bool = false,       // The clause speaks of a change itself, as "growth" does.
  conflict: Text? = none,       // Why no claim can be made of the phrases.
}

// A part of a phrase, such as "third straight", which waits until the rest has been read.
data Located<T> { value: T, start: Size, end: Size }

type Parser {
  sentence: Str,
  words: [Word],
  terms: [Term],
  is_ranking: Bool,
  at: Size = 0,
  marker: Size? = none,  // Where the "both", "each" or "all" of a list of divisions is.
  runs: List<Located<Run>> = [],
  placings: List<Located<Placing>> = [],
  fields: List<Located<Field>> = [],
  parsed: Parsed = Parsed {},
}

pub fn parse(sentence: Str, all_words: [Word]) -> Parsed {
  words = all_words.filter(word => not word.term.is_insert())
  terms = words.map(word => word.term)
  var parser = Parser { sentence, words, terms, is_ranking: ranks_divisions(terms) }
  while parser.at < terms.size {
    is_read = parser.read_several()
      or parser.read_run()
      or parser.read_placing()
      or parser.read_field()
      or parser.read_level()
      or parser.read_hedged_change()
      or parser.read_change()
      or parser.read_reference()
      or parser.read_comparative()
    if not is_read { parser.read_word() }
  }

  parser.finish()
  for word in all_words {
    match word.term {
      :now(name) => parser.name_now(name)
      :again | :still => parser.attach_echo(word)
      else => {}
    }
  }

  parser.parsed
}

pub const about_a_change = "it makes a claim about a change, and not about a figure"

fn Parser.finish(edit self) {
  @make_place()
  for counted in replace(edit @runs, []) { @make_streak(counted) }

  // "Growth improved" and "growth was ahead of budget" are about the growth and not the measure.
  if @parsed.has_noun and @parsed.phrases.count(phrase => phrase.form is not :level(_, _)) > 1 {
    @parsed.conflict = about_a_change
  }

  if @parsed.named.baseline is not none and not @parsed.phrases.any(uses_baseline) {
    @parsed.conflict = "it's unclear what is compared with the earlier period"
  }
}

pub fn uses_baseline(phrase: Phrase) -> Bool {
  phrase.form is :level(_, some(:baseline))
    | :change(Change { against: :baseline, .. })
    | :excess_change(_)
    | :streak(_, Change { against: :baseline, .. })
    | :place(Placing { is_by_growth: true, .. }, _)
}

// Adds a phrase that runs from the current word up to `end`, and moves past it.
fn Parser.add(edit self, form: Form, end: Size) {
  phrase = Phrase { form, start: @words[@at].start, end: @words[end - 1].end }
  @parsed.phrases.push(phrase)
  @pass(phrase, end)
}

// Moves past a phrase. If it gives a change's size twice, as "£2m (4%)" does, both are claims. Two
// numbers of one kind, as in "5% (3%)", are more likely to be for different periods.
fn Parser.pass(edit self, phrase: Phrase, end: Size) {
  for at in @at..end {
    word = @words[at]
    if @counts_next(at) { @add_stray(word) }
    :restated(quantity) = word.term else continue
    if phrase.form is :change(change)
        and change.extent is some(first)
        and (first.quantity.notation is :percent) != (quantity.notation is :percent) {
      // In "grew -£2m (4%)", the minus sign is meant for both.
      extent = if first.quantity.has_minus {
        Extent { ..first, quantity: quantity.with_minus() }
      } else {
        Extent { bound: :exactly, quantity }
      }

      form = Form.change(Change { ..change, extent })
      @parsed.phrases.push(Phrase { form, start: word.start, end: word.end })
    } else if phrase.form is not :excess_change(_) {
      @add_stray(word)
    }
  }

  @at = end
}

// Whether a bare number counts what comes next, as in "rose over two quarters", and not as in "rose
// 40 over the quarter".
fn Parser.counts_next(self, at: Size) -> Bool {
  @terms[at..]
      is [:quantity(Quantity { notation: :amount("", 0), .. }), :span(_) | :division_noun, ..]
    and @fillers_before(at + 1).is_empty()
    and not @spelling(at + 1).starts_with("over")
}

// Reads a quantity and the word that bounds it, and returns where they end.
fn Parser.extent_at(self, at: Size) -> (Extent, Size)? {
  (extent, end): (Extent, Size) = match @terms[at..] {
    [:quantity(quantity), ..] => (Extent { bound: :exactly, quantity }, at + 1)
    [:bound(bound), :quantity(quantity), ..] => (Extent { bound, quantity }, at + 2)
    else => return none
  }

  (extent, if @terms.get(end) is some(:restated(_)) { end + 1 } else { end })
}

// Reads an extent that's a figure and not a size. It's unclear which way "nearly -5" leans.
fn Parser.figure_at(self, at: Size) -> (Extent, Size)? {
  (extent, end) = try @extent_at(at)
  if @terms[at] is :bound(_) and extent.quantity.number.digits.negative { return none }
  (extent, end)
}

fn Parser.after(self, at: Size, optional: Term) -> Size {
  if @terms.get(at) == optional { at + 1 } else { at }
}

// Reads "was £5m" or "to £5m", or the size of a noun that came earlier, as in "growth was 5%".
fn Parser.read_level(edit self) -> Bool {
  :link(link) = @terms[@at] else return false
  if link is not :was | :at | :of | :to or @placing_at(@at + 1) is not none { return false }
  (extent, end) = @extent_at(@at + 1) else return false

  // Before a comparison, "ended at" and "came to" work as "at" does, and not as "was".
  is_to_or_at = @spelling(@at).words().last() is some("to" | "at")
  if link is :was and @is_size_of_next(end) and (not is_to_or_at or @terms[end] is :noun(_)) {
    return false
  }

  if link is not :to and @size_noun(extent, end) { return true }
  may_be_gap = is_to_or_at and @takes_size_before(end)
  if @figure_at(@at + 1) is none and not may_be_gap { return false }

  @add_figure(extent, end, may_be_gap)
  true
}

// In "at £5m below budget", the number may be the gap. So may the bound in "under £5m short of
// budget" and "under 5% lower", and a wide one would be true of the figure by chance.
fn Parser.add_figure(edit self, extent: Extent, end: Size, may_be_gap: Bool) {
  may_be_size = @gap_target(end) is not none
    or (@terms[end..] is [:adjective(_) | :noun(_), ..] and @is_size_of_next(end))
  if may_be_gap or (may_be_size and extent.is_threshold()) {
    @parsed.conflict = "it's unclear whether the number is the figure or a difference"
  }

  @add(:level(extent, none), end)
}

// Gives a size to a noun such as "growth", if there's one that has none yet.
fn Parser.size_noun(edit self, extent: Extent, end: Size) -> Bool {
  if @parsed.has_noun
      and edit @parsed.phrases.last() is some(phrase)
      and edit phrase.form is :change(change)
      and change.extent is none {
    change.extent = extent
    phrase.end = @words[end - 1].end
    @pass(copy phrase, end)
    return true
  }

  false
}

// In "was £2m higher" the number is a size. In "was £50m up 4%" it isn't, and nor is it in "was
// £50m up above budget by 4%".
fn Parser.is_size_of_next(self, at: Size) -> Bool {
  @takes_a_size(at) and match @terms[at..] {
    [:adjective(_), ..] => @extent_at(@after(at + 1, :link(:by))) is none
      and not (@gap_target(at + 1) is some(target) and @size_after_target(target) is not none)
    [:compared(_) | :noun(_), ..] | [:bound(:more_than), :planned(_), ..] => true
    else => false
  }
}

// Reads "broadly flat". The hedge goes with that phrase, and is a stray if there's none.
fn Parser.read_hedged_change(edit self) -> Bool {
  is_hedged =
    @terms[@at..] is [:spare(:hedge), _, ..] and vocabulary.hedged_words.has(@spelling(@at + 1))
  if not is_hedged { return false }

  (hedge, index) = (@words[@at], @parsed.phrases.size)
  @at += 1
  if @read_change() { @parsed.phrases[index].hedge = hedge } else { @add_stray(hedge) }
  true
}

fn Parser.read_change(edit self) -> Bool {
  before = @extent_at(@at)
  size = before?.0
  at = before?.1 else @at
  if size is not none and not @takes_a_size(at) { return false }

  match @terms[at..] {
    [:verb(relation) | :adjective(relation), ..] => @read_movement(relation, size, at + 1)
    [:noun(direction), ..] => {
      @parsed.has_noun = true
      @add(:change(@change_at(at, :moved(direction), size)), at + 1)
    }
    [:compared(relation), ..] => return @read_comparison(relation, size, at + 1)
    [:shortfall, ..] => return @read_comparison(:moved(:worse), none, at + 1)
    [:bound(:more_than), :planned(basis), ..] => return @read_excess(size, basis, at)
    // In "up 5% in Q3 on budget", the budget may be what it's up on.
    [:link(:on), :planned(_), ..] if @change_before() is none =>
      return @read_comparison(:equal, none, at + 1)
    [:multiple(direction, percent), ..] => @add(
      :change(Change { relation: :moved(direction), extent: percent_extent(:exactly, percent) }),
      at + 1,
    )
    [:bound(bound), :multiple(direction, percent), ..] if size is none => @add(
      :change(Change { relation: :moved(direction), extent: percent_extent(bound, percent) }),
      at + 2,
    )
    else => return false
  }

  true
}

// "Flat", "falling", "falls", "been lower" and "in decline" may all speak of every period in a
// span.
fn Parser.change_at(self, at: Size, relation: Relation, size: Extent?) -> Change {
  word = @spelling(at)
  is_ongoing = relation is :equal
    or word.ends_with("ing")
    or (@terms[at] is :noun(_) and word.ends_with("s"))
    or (at > 0 and @spelling(at - 1) is "been" | "in")
  Change { relation, extent: size, is_ongoing, is_adjective: @terms[at] is :adjective(_) }
}

fn percent_extent(bound: Bound, percent: Int) -> Extent {
  number = Printed { digits: big.Integer.from_int(percent), places: 0 }
  Extent { bound, quantity: Quantity { number, notation: :percent } }
}

// Reads what follows a word such as "rose": perhaps a size, and perhaps "on budget".
fn Parser.read_movement(edit self, relation: Relation, size: Extent?, start: Size) {
  var change = @change_at(start - 1, relation, size), end = start
  if @terms[start..] is [:measure(_), :link(:by) | :quantity(_), ..] {  // As in "grew sales by 5%".
    @parsed.measures.push(@words[start])
    end += 1
  }

  size_at = @after(end, :link(:by))
  if change.lacks_size() and @extent_at(size_at) is some((extent, next)) {
    if @read_gap(change, start, size_at) { return }
    change.extent = extent
    end = next
  }

  if @terms[end..] is [:link(:on | :against), :planned(basis), ..] {
    change.against = :planned(basis)
    change.is_position = @change_before() is not none  // As in "fell 5% lower than budget".
    @add_gap(:change(change), end + 1, change.lacks_size())
  } else {
    // In "fell 5% below Q2", the size may be the next phrase's.
    change.is_position = @terms[end..] is [:compared(_), ..]
    @add(:change(change), end)
  }
}

// Reads what follows words such as "ahead of": a plan, an earlier period or an amount.
fn Parser.read_comparison(edit self, relation: Relation, size: Extent?, start: Size) -> Bool {
  var change = Change { relation, extent: size, is_position: true }, end = start + 1
  match @terms[start..] {
    [:planned(basis), ..] => change.against = :planned(basis)
    [:quantity(quantity), ..] if size is none and relation is :moved(:up | :down) => {
      bound: Bound = if relation is :moved(:up) { :more_than } else { :less_than }
      extent = Extent { bound, quantity }
      if @bounds_a_size() and @size_noun(extent, end) { return true }
      @add_figure(extent, end, @takes_size_before(end) and @terms[..@at] is not [.., :link(:of)])
      return true
    }
    else => @name_baseline(@baseline_at(start) else return false)
  }

  if change.lacks_size()
      and @terms.get(end) == :link(:by)
      and @extent_at(end + 1) is some((extent, next)) {
    @add(:change(Change { ..change, extent }), next)
  } else if change.against is :planned(_) {
    may_end_in_size = change.lacks_size()
      and (@gap_target(start - 1) is not none or @terms[start - 1] is :shortfall)
    @add_gap(:change(change), start, may_end_in_size)
  } else {
    @add(:change(change), end)
  }

  true
}

// After a noun for a change, "was below 2%" and "exceeded 2%" bound its size, as "growth below 2%"
// does. But "a fall below £2m" bounds the figure.
fn Parser.bounds_a_size(self) -> Bool {
  @terms[..@at] is [.., :link(:was | :of)]
    or @spelling(@at) is "exceed" | "exceeded" | "exceeding"
    or (@at > 0 and @spelling(@at - 1) == "growth")
}

// In "on Q2 revenue of £5m" the words that follow are about the earlier period, so it isn't read.
fn Parser.baseline_at(self, at: Size) -> Baseline? {
  match @terms[at..] {
    [_, :measure(_) | :division(_) | :link(:of), ..] => none
    [:earlier(baseline), ..] => baseline
    [:period(name), ..] => :named(name)
    else => none
  }
}

// Reads "third straight", "three consecutive", "third quarter in a row" or "third rise in a row".
fn Parser.read_run(edit self) -> Bool {
  run = match @terms[@at] {
    :ordinal(count) => Run { count, is_exact: true }
    :quantity(quantity) => Run { count: count_of(quantity) else return false, is_exact: false }
    else => return false
  }

  rest = @terms[@at + 1..]
  size = match rest {
    [:straight, :span(_) | :time, ..] | [:span(_) | :time | :noun(_), :in_a_row, ..] => 2
    [:span(_), :link(:of), :noun(_), :in_a_row, ..] => 4
    [:straight, ..] => 1
    else => return false
  }

  @runs.push(Located { value: run, start: @words[@at].start, end: @words[@at + size].end })
  for offset, term in rest[..size] {
    if term is :span(length) { @name_span(length) }
    if term is :noun(direction) {
      word = @words[@at + 1 + offset]
      @parsed.has_noun = true
      form = Form.change(Change { relation: :moved(direction) })
      @parsed.phrases.push(Phrase { form, start: word.start, end: word.end })
    }
  }

  @at += 1 + size
  true
}

fn count_of(quantity: Quantity) -> Count? {
  if quantity.notation is not :amount("", 0) or quantity.number.places > 0 { return none }
  Count.of(try quantity.number.digits.to_int())
}

// "Rose 5% for the third straight quarter" may or may not say that each rise was 5%, and "rose
// above £5m for the third straight quarter" may count the quarters above £5m.
fn Parser.make_streak(edit self, counted: Located<Run>) {
  if @parsed.phrases.count(phrase => phrase.form is not :level(_, _)) == 1
      and not @parsed.phrases.any(
        phrase => phrase.form is :level(extent, none) and extent.is_threshold()
      )
      and edit @parsed.phrases.first_where(phrase => phrase.form is :change(_)) is some(phrase)
      and phrase.form is :change(change)
      and change.extent is none {
    phrase = Phrase {
      form: :streak(counted.value, change),
      start: min(phrase.start, counted.start),
      end: max(phrase.end, counted.end),
      hedge: phrase.hedge,
    }
  } else {
    @parsed.conflict = "it's unclear what the streak is made of"
  }
}

// Reads "on last year", "from £5m in Q2", "from Q1 to Q2" or "against a budget of £5m".
fn Parser.read_reference(edit self) -> Bool {
  :link(link) = @terms[@at] else return false
  if link is not :on | :from | :against | :since { return false }
  if @introduces_measure(@at) and @follows_gap() {  // As in "ahead of budget on revenue".
    @at += 1
    return true
  }

  if @terms[@at..] is [:link(:against), :planned(basis), :link(:of), ..] {
    (extent, end) = @figure_at(@at + 3) else return false

    // In "5% higher in Q3 than the budget of £5m", the change isn't from an earlier period.
    if @spelling(@at) == "than" or @follows_open_change() { @add_stray(@words[@at]) }
    @add(:level(extent, some(:planned(basis))), end)
    return true
  }

  // "Higher than £5m" only gives an earlier figure if a period follows.
  follows_adjective = @at > 0 and @terms[@at - 1] is :adjective(_)
  word = @words[@at]
  earlier_level = if link is :from | :against { @figure_at(@at + 1) } else { none }
  if earlier_level is some((extent, end)) {
    @add(:level(extent, some(:baseline)), end)
  } else {
    @at += 1
  }

  at = @after(@at, :link(:during))
  if @baseline_at(at) is some(baseline) {
    @name_baseline(baseline)
    if link is :since { @parsed.named.since = baseline }
    @at = if link is :from and @terms[at + 1..] is [:link(:to), :period(_), ..] {
      at + 2
    } else {
      at + 1
    }
  } else if earlier_level is none or (link is :against and follows_adjective) {
    @add_stray(word)
  }

  true
}

// Reads "(Q2: £5m)" or "(budget: £5m)".
fn Parser.read_comparative(edit self) -> Bool {
  [:pause, label, :pause, :quantity(quantity), ..] = @terms[@at..] else return false
  var counterpart = Counterpart.baseline
  if label is :planned(basis) {
    counterpart = :planned(basis)
  } else {
    @name_baseline(@baseline_at(@at + 1) else return false)
  }

  @at += 1
  @add(:level(Extent { bound: :exactly, quantity }, some(counterpart)), @at + 3)
  true
}

// Reads a word that stands alone, wherever it is in the clause.
fn Parser.read_word(edit self) {
  word = @words[@at]
  match word.term {
    :measure(_) | :ambiguous(_) => @parsed.measures.push(word)
    // "The Group's largest division" is about a division, and not the group.
    :division(name) if name == figures.group and @is_ranking => {}
    :division(name) => {
      @name_division(name)
      if @owns_what_is_ranked() { @add_stray(word) }
    }
    :division_noun => if @spelling(@at) != "business" { @parsed.is_divisional = true }
    :period(name) => {
      if @spelling(@at) == "now" { @name_now(name) } else { @name_period(name) }
      if @is_trailing() { @parsed.trailing.period = name }
    }
    :baseline(baseline) => @name_baseline(baseline)
    :span(length) => @name_span(length)
    :total => @parsed.is_total = true
    :link(:to) if @placing_at(@at + 1) is not none => {}
    :link(:by) if @is_ranking and @terms.get(@at + 1) is some(:measure(_) | :ambiguous(_)) => {}
    // "On target for a record" is yet to come.
    :link(:during) if @placing_at(@at + 1) is not none => @add_stray(word)
    :pause | :link(:was | :at | :of | :during) => {}
    :both | :spare(:all | :each) if @marker == @at => {}
    :spare(:there) if @introduces_figure() => {}
    else => @add_stray(word)
  }

  @at += 1
}

// Whether "there" opens "there were five injuries". In "sales there were £5m" it's a
// place, and in "there was a £5m sales increase" the number is a size.
fn Parser.introduces_figure(self) -> Bool {
  if @terms.get(@at + 1) != :link(:was) { return false }
  (_, end) = @figure_at(@at + 2) else return false
  measure_at = @after(end, :link(:of))
  @terms.get(measure_at) is some(:measure(_)) and not @is_size_of_next(measure_at + 1)
}

fn Parser.is_trailing(self) -> Bool { not @parsed.phrases.is_empty() or not @placings.is_empty() }

fn Parser.add_stray(edit self, word: Word) {
  @parsed.named.strays.push(word)
  if @is_trailing() { @parsed.trailing.strays.push(word) }
}

fn Parser.name_division(edit self, name: Text) {
  if @parsed.named.division is some(other) and other != name {
    @parsed.conflict = "it names both {other} and {name}"
  }

  @parsed.named.division = name
  if @is_trailing() { @parsed.trailing.division = name }
}

fn Parser.name_period(edit self, name: periods.Name) {
  if @parsed.named.period is some(other) and other != name {
    @parsed.conflict = "it names more than one period"
  }

  @parsed.named.period = name
}

fn Parser.name_now(edit self, reported: periods.Name) {
  @name_period(reported)
  @parsed.says_now = true
}

fn Parser.name_span(edit self, length: Length) {
  if @parsed.named.span is some(other) and other != length {
    @parsed.conflict = "it speaks of both a {other.noun} and a {length.noun}"
  }

  @parsed.named.span = length
  if @is_trailing() { @parsed.trailing.span = length }
}

fn Parser.name_baseline(edit self, baseline: Baseline) {
  if @parsed.named.baseline is some(other) and other != baseline {
    @parsed.conflict = "it compares with more than one earlier period"
  }

  @parsed.named.baseline = baseline
  if @is_trailing() { @parsed.trailing.baseline = baseline }
}
