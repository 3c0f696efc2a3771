// Follows a report's headings, which may give a division, a period or a baseline to all below them.
import ./lexicon { Word }
import ./periods
import ./phrases
import ./reading { Setting }

data Section { level: Int, setting: Setting }
pub type Outline { whole: Setting, open: List<Section> = [] }

// A sentence that ends in a colon works as a heading for what it introduces, below any real one.
pub const lead_in_level = 100

pub fn Outline.new(whole: Setting) -> Outline { Outline { whole } }
pub fn Outline.setting(self) -> Setting { @open.last()?.setting else @whole }

// Ends the sections at this level and below.
pub fn Outline.close(edit self, level: Int) { @open.retain(section => section.level < level) }

// A title tends to have the company's name and the meeting's date, which aren't the claims'.
pub fn Outline.enter_title(edit self, level: Int, words: [Word]) {
  if words.first()?.term is some(:division(division)) {
    @open.push(Section { level, setting: Setting { ..@whole, division } })
  }
}

pub fn Outline.enter(edit self, level: Int, heading: Str, words: [Word]) {
  outer = @setting()
  named = phrases.parse(words).named
  period = named.period?.resolve(outer.period) else outer.period
  setting = Setting {
    division: named.division else outer.division,
    period,
    baseline: named.baseline else outer.baseline,
    unclear_heading: if is_unclear(heading, words, named, period) {
      heading
    } else {
      outer.unclear_heading
    },
  }

  @open.push(Section { level, setting })
}

// Such as "Outlook", "Retail and Online", "Last year", or "Full year" in a quarter's report.
fn is_unclear(heading: Str, words: [Word], named: phrases.Scope, period: periods.Period) -> Bool {
  words.any(word => match word.term {
    :caveat => heading[word.start..word.end] != "?"
    :division(name) => named.division != name
    :period(name) => named.period != name and named.baseline != :named(name)
    :earlier(baseline) => named.baseline != baseline
    :span(length) => length != period.length
    else => false
  })
}
