// Says what the figures show, in words that could go back into the report.
import ./decide
import ./exact { Fraction, Printed }
import ./statements { Direction, Extent, Reference, Relation, Streak, Subject }
import ./units { Quantity, Unit }

pub fn series_name(subject: Subject) -> Text { "{subject.measure.name} ({subject.division})" }

// A change in a percentage is given both ways, so that the reader can see which the writer meant.
fn change_size(unit: Unit, now: Printed, base: Printed) -> Text {
  gap = now.value().minus(base.value()).abs()
  difference = gap.rounded(max(now.places, base.places))
  is_percent = unit is :rate(:percent)
  size = if is_percent {
    Quantity { number: difference, notation: :percentage_points }.show()
  } else {
    unit.show(difference)
  }

  percent = gap.percent_of(base.value()) else return size
  "{size} ({percent.rounded(1)}%{if is_percent { " in relative terms" } else { "" }})"
}

pub fn movement(subject: Subject, reference: Reference, now: Printed, base: Printed) -> Text {
  order = now.value().compare(base.value())
  size = change_size(subject.measure.unit, now, base)
  what = match reference {
    :earlier(lag) => {
      how = if order == 0 {
        "was unchanged"
      } else if order > 0 {
        "rose {size}"
      } else {
        "fell {size}"
      }

      "{how} from {subject.period.back(lag)} to {subject.period}"
    }
    :planned(basis) => {
      how = if order == 0 {
        "equal to"
      } else if order > 0 {
        "{size} above"
      } else {
        "{size} below"
      }

      "was {how} {basis.name} in {subject.period}"
    }
  }

  "{series_name(subject)} {what}"
}

table relation_words(relation: Relation) -> Str {
  :moved(:up)     => "above"
  :moved(:down)   => "below"
  :moved(:better) => "better than"
  :moved(:worse)  => "worse than"
  :equal          => "equal to"
  :met            => "at least as good as"
}

fn reference_name(subject: Subject, reference: Reference) -> Text {
  noun = subject.period.length.noun
  match reference {
    :earlier(1) => "the {noun} before"
    :earlier(lag) if lag == subject.period.length.per_year => "a year before"
    :earlier(lag) => "{lag} {noun}s before"
    :planned(basis) => basis.name
  }
}

pub fn run(subject: Subject, streak: Streak, length: Int, is_start_known: Bool) -> Text {
  what = "{relation_words(streak.relation)} {reference_name(subject, streak.reference)}"
  noun = subject.period.length.noun
  text = if length == 0 {
    "was not {what} in {subject.period}"
  } else {
    at_least = if is_start_known { "" } else { "at least " }
    "was {what} for {at_least}{length.with_noun(noun, "straight {noun}s")} to {subject.period}"
  }

  "{series_name(subject)} {text}{preference(subject, streak.relation)}"
}

// The glossary's opinion is only worth giving if the claim depended on it.
pub fn preference(subject: Subject, relation: Relation) -> Text {
  if relation is :equal | :moved(:up | :down) { return "" }
  ", and {subject.measure.better.name} is better"
}

pub fn no_preference(subject: Subject) -> Text {
  "the glossary doesn't say whether higher or lower {subject.measure.name} is better"
}

pub const two_ways = "a negative size can be read two ways with these words"

pub fn mismatch(subject: Subject, reason: decide.Mismatch) -> Text {
  match reason {
    :not_a_rate => "{subject.measure.name} isn't a percentage, so it has no percentage points"
    :no_base => "a percent change needs a base above zero"
    :other_unit => "the number isn't in {subject.measure.name}'s unit"
  }
}

// Gives the number that the sentence should have. Beside a bound, such as "at least 5%", it gets
// enough places to show which side it's on. With `is_fall`, a size gets a minus sign.
pub fn as_printed(actual: Fraction, extent: Extent, is_fall: Bool = false) -> Text {
  claimed = extent.quantity.number
  var places = claimed.places
  if extent.bound is not :exactly and actual.compare(claimed.value()) != 0 {
    places += 1
    while actual.rounded(places).value().compare(claimed.value()) == 0 { places += 1 }
  }

  found = Quantity { number: actual.rounded(places), notation: extent.quantity.notation }
  signed = if is_fall { found.with_minus() } else { found }
  "in the sentence's terms, that's {signed.show()}"
}

fn ordinal(n: Int) -> Text {
  suffix = match n % 10 {
    _ if 11 <= n % 100 <= 13 => "th"
    1 => "st"
    2 => "nd"
    3 => "rd"
    else => "th"
  }

  "{n}{suffix}"
}

// Such as "the joint 2nd highest".
pub fn standing(value: Fraction, side: decide.Side, rivals: [Fraction]) -> Text {
  ahead = rivals.count(rival => decide.is_beyond(rival, side, value))
  joint = if rivals.any(rival => rival.compare(value) == 0) { "joint " } else { "" }
  number = if ahead > 0 { "{ordinal(ahead + 1)} " } else { "" }
  "the {joint}{number}{if side is :higher { "highest" } else { "lowest" }}"
}

expect [1, 2, 3, 4, 11, 12, 13, 21, 112].map(ordinal).join(" ")
  == "1st 2nd 3rd 4th 11th 12th 13th 21st 112th"
