// Follows a report's headings, which may give a division, a period or a baseline to all below them.
import ./clauses
import ./document { Block, plain_heading_level }
import ./figures
import ./lexicon { Lexicon, Word }
import ./noticing
import ./periods
import ./phrases { Scope }
import ./reading { Context, HeadingMeasure, Loan, Setting }
import ./tokens
import ./vocabulary { Term }

data Section { level: Int, setting: Setting }

// Plain text has no levels, so "Highlights" after "Retail" may end that section or be a part of it.
// `open` has the sections if such lines end them, and `unbroken` has them if none does.
pub type Outline {
  whole: Setting,
  open: List<Section> = [],
  unbroken: List<Section> = [],
  follows_heading: Bool = false,
  is_led_in: Bool = false,   // The block comes after a colon, with at most plain headings between.
  is_labeled: Bool = false,  // The block opened with a bold label.
}

// A sentence that ends in a colon works as a heading for what it introduces, below any real one.
const lead_in_level = 100

// So does the item of a list, for those that are indented further, and a bold label for the rest
// of its item or paragraph.
fn item_level(indent: Size) -> Int { lead_in_level + 1 + indent }

pub fn Outline.new(whole: Setting) -> Outline { Outline { whole } }
fn Outline.innermost(self, sections: [Section]) -> Setting { sections.last()?.setting else @whole }

// The division is in doubt wherever the two readings disagree.
pub fn Outline.setting(self) -> Setting {
  (own, other) = (@innermost(@open), @innermost(@unbroken))
  Setting {
    ..own,
    rival_division: if other.division == own.division { none } else { other.division },
    unknown_heading: own.unknown_heading else other.unknown_heading,
  }
}

// Ends the sections that this block ends, and settles what its first sentence starts from.
pub fn Outline.begin_block(edit self, block: Block, edit context: Context) {
  match block.kind {
    :heading(_) if block.is_plain_heading() => @close_plain()
    :heading(level) => @close(level)
    :list_item => @close(item_level(block.indent))
    :paragraph => if not @is_led_in { @close(lead_in_level) }
  }

  // A list goes on with the topic of the text above it, and so does what a colon leads in to.
  goes_on = block.kind is :list_item or (block.kind is :paragraph and @is_led_in)
  if @follows_heading or not goes_on { context.topic = Scope {} }
  context.offer = @opening_offer(block)
  @is_labeled = false
}

// The nearest heading or label lends its measure to a sentence that opens the text below it.
fn Outline.opening_offer(self, block: Block) -> Loan? {
  if block.is_heading() { none } else { @innermost(@open).measure?.loan() }
}

// Enters any bold label that the sentence at `index` opens with.
pub fn Outline.end_sentence(
  edit self,
  block: Block,
  index: Size,
  known: Lexicon,
  edit context: Context,
) {
  // The sentences of a heading lend nothing to each other.
  if block.is_heading() { context.offer = none }

  // A later label counts after a first, which would otherwise cover that one's sentences.
  if index > 0 and not @is_labeled { return }
  label = document.bold_label(block.sentences[index..]) else return
  words = known.words(label)
  if noticing.label_has_claims(label, words) { return }

  @enter(item_level(block.indent), label, words)
  @is_labeled = true
  is_label_alone = tokens.key(block.sentences[index].text) == tokens.key(label)
  if is_label_alone { context.offer = @opening_offer(block) }
}

// Enters the section that the block at `at` is a heading for, if it works as one.
// `last_claim_line` is where the latest sentence with a claim began.
pub fn Outline.end_block(
  edit self,
  blocks: [Block],
  at: Size,
  known: Lexicon,
  last_claim_line: Int?,
) {
  block = blocks[at]
  if @is_labeled and block.kind is not :list_item { @close(item_level(block.indent)) }
  if block.lone_line is some(line) and last_claim_line != line {
    @doubt_plain_division()
    @forget_measure()
  }

  lead_in = block.lead_in()
  if block.kind is :heading(level) {
    heading = block.text()
    if document.is_title(blocks, at) {
      @enter_title(level, heading, known.words(heading))
    } else {
      @enter(level, heading, known.words(heading))
    }
  } else if lead_in is some(text) {
    @close(lead_in_level)
    @enter(lead_in_level, text, known.words(text))
  } else if document.label(blocks, at) is some(label) {
    @enter(item_level(block.indent), label, known.words(label))
  }

  @follows_heading = block.is_heading()
  @is_led_in = lead_in is not none or (@is_led_in and block.is_plain_heading())
}

// Ends the sections at this level and below.
fn Outline.close(edit self, level: Int) {
  @open.retain(section => section.level < level)
  @unbroken.retain(section => section.level < level)
}

// Ends the sections that a plain heading may end.
fn Outline.close_plain(edit self) { @open.retain(section => section.level < plain_heading_level) }

// A line that's too long for a heading may still end the division that a plain one gave.
fn Outline.doubt_plain_division(edit self) {
  at = @open.find_where(section => section.level == plain_heading_level) else return
  (given, outer) = (@open[at].setting.division, @innermost(@open[..at]).division)
  for edit section in @open[at..] {
    if section.setting.division == given { section.setting.division = outer }
  }
}

// Such a line may be the nearest heading, too.
fn Outline.forget_measure(edit self) {
  if edit @open.last() is some(section) { section.setting.measure = none }
}

// A title tends to have the company's name and the meeting's date, which aren't the claims'.
fn Outline.enter_title(edit self, level: Int, title: Str, words: [Word]) {
  (division, measure): (Text, HeadingMeasure?) = match words.map(word => word.term) {
    [:measure(only)] => (@whole.division, HeadingMeasure { measure: only })
    [:division(name), :measure(only)] => (name, HeadingMeasure { measure: only })
    [:division(name), ..] => (name, none)
    else => return
  }

  // "Retail Holdings plc" and "Retail and Online" may be divisions that the tables lack.
  is_clear = division == figures.group or words.all(word => suits_title(title, word, division))
  unknown_heading: Text? = if is_clear { none } else { title }
  section = Section { level, setting: Setting { ..@whole, division, unknown_heading, measure } }
  @open.push(section)
  @unbroken.push(section)
}

// Whether a word leaves a title about just this division, as a date, a measure and "report" do.
fn suits_title(title: Str, word: Word, division: Str) -> Bool {
  key = tokens.key(title[word.start..word.end])
  match word.term {
    :division(name) => name == division
    :period(_) | :span(_) | :other_span | :earlier(_) | :baseline(_) => true
    :measure(_) | :ambiguous(_) | :total | :division_noun => true
    :join | :link(:during | :of | :to | :on | :at) => true
    else => tokens.is_number(key) or not is_unusual(key) or everyday_titles.has(key)
  }
}

fn Outline.enter(edit self, level: Int, heading: Str, written: [Word]) {
  words = without_explaining_names(heading, written)
  @open.push(Section { level, setting: below(heading, words, @innermost(@open)) })
  if level == plain_heading_level {
    names_none = phrases.parse(heading, words).named.last_named() is none
    if names_none and not may_name_a_division(heading, words) { return }
    @unbroken.retain(section => section.level < level)
  }

  @unbroken.push(Section { level, setting: below(heading, words, @innermost(@unbroken)) })
}

// Leaves out whatever could name a division or a period in an explanation, such as "despite Asia".
// Its other words stay, since "despite the outlook" may still change what is claimed.
fn without_explaining_names(heading: Str, words: [Word]) -> List<Word> {
  asides = clauses.split(heading, words).filter(clause => clause.is_aside)
  var explaining = Set.of(asides.flat_map(aside => aside.words.map(word => word.start)))
  last = words.find_last_where(word => explaining.has(word.start)) else return words

  // A comma ends an explanation, unless it's in a closing list: "up, led by Retail, Online and…".
  rest = words[last + 1..]
  is_list = words[last].term is :division(_)
    and words[0].term is not :aside
    and heading[words[last].end..].starts_with(",")
    and rest.all(word => word.term is :division(_) | :join | :pause)
  if is_list { explaining.extend(rest.map(word => word.start)) }

  words.filter(word => not (explaining.has(word.start) and may_be_name(word.term)))
}

fn may_be_name(term: Term) -> Bool {
  term is :division(_) | :among_divisions | :both | :spare(_) | :unknown
    or term is :period(_) | :now(_) | :earlier(_) | :baseline(_) | :span(_) | :other_span
}

// What applies below a heading, where `outer` would apply without it.
fn below(heading: Str, written: [Word], outer: Setting) -> Setting {
  words = outer.dated(written)
  named = phrases.parse(heading, words).named
  period = named.period?.resolve(outer.period) else outer.period
  Setting {
    division: named.last_named() else outer.division,
    period,
    baseline: named.baseline else outer.baseline,
    since: named.since else outer.since,
    measure: only_measure(heading, words),
    is_financial_year: outer.is_financial_year
      or words.any(word => tokens.words(heading[word.start..word.end]).has("fy")),
    unknown_heading: if may_name_a_division(heading, words) {
      heading
    } else if named.last_named() is none {
      outer.unknown_heading
    } else {
      none
    },
    unclear_heading: if is_unclear(heading, words, named, period) {
      heading
    } else {
      outer.unclear_heading
    },
    target_heading: if compares_with_target(words) {
      heading
    } else if named.baseline is none {
      outer.target_heading
    } else {
      none
    },
  }
}

fn only_measure(heading: Str, words: [Word]) -> HeadingMeasure? {
  terms = words.map(word => word.term)
  [:measure(measure)] = terms.filter(term => term is :measure(_) | :ambiguous(_)) else return none
  is_doubtful = terms.has(:aside)
    or unknown_names(heading, words)
      .any(name => is_unusual(name) and not measure_headings.has(name))
  HeadingMeasure {
    measure,
    doubtful_heading: if is_doubtful { heading } else { none },
    has_change: terms.any(term => term is :noun(_) | :verb(_) | :adjective(_) | :multiple(_, _)),
  }
}

// Such as "Performance against budget".
fn compares_with_target(words: [Word]) -> Bool {
  for at in 1..words.size {
    if words[at - 1].term is :link(:against | :on | :to) and words[at].term is :planned(_) {
      return true
    }
  }

  false
}

// Such as "Outlook", "Forecast", "Retail and Online", "Last year", "Jan FY26", or "Full year" in
// a quarter's report.
fn is_unclear(heading: Str, words: [Word], named: Scope, period: periods.Period) -> Bool {
  words.any(word => match word.term {
    :caveat => heading[word.start..word.end] != "?"
    :division(name) => named.division != name
    :period(name) if named.period == name => name.is_financial_month
    :period(name) => named.baseline != :named(name)
    :earlier(baseline) => named.baseline != baseline
    :planned(_) => named.strays.has(word) and not compares_with_target(words)
    :span(length) => length != period.length
    else => false
  })
}

const max_name_words = 3

const everyday_headings: List<Text> = [
  "analysis", "appendix", "background", "board", "ceo", "cfo", "chair", "chief", "commentary",
  "conclusion", "conclusions", "customer", "customers", "divisional", "divisions", "executive",
  "figures", "finance", "financial", "financials", "headlines", "highlights", "introduction", "key",
  "kpis", "metrics", "operating", "operational", "operations", "overview", "people", "performance",
  "points", "profitability", "progress", "report", "results", "review", "short", "statement",
  "summary", "trading", "update",
]

// These are everyday words in a title too.
const everyday_titles: List<Text> = [
  "draft", "ended", "ending", "meeting", "pack", "paper", "papers",
]

// Beside a measure, these don't make it another one either.
const measure_headings: List<Text> = ["breakdown", "follows", "trend", "trends"]

fn unknown_names(heading: Str, words: [Word]) -> List<Text> {
  words
    .filter(word => word.term is :unknown | :spare(_) | :other_span | :both | :again | :still)
    .map(word => tokens.key(heading[word.start..word.end]))
}

fn is_unusual(name: Text) -> Bool {
  not everyday_headings.has(name) and name.bytes.any(b => b.is_letter())
}

// Sales under "North America" mustn't be taken for the group's because its table was left out.
fn may_name_a_division(heading: Str, words: [Word]) -> Bool {
  names = unknown_names(heading, words)
  names.size <= max_name_words
    and names.any(is_unusual)
    and not heading.ends_with("?")
    and not clauses.asserts(words.map(word => word.term))
}
