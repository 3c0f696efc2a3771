// What a phrase in the report says, once its measure, division and period are settled.
import ./figures { Basis }
import ./glossary { Measure }
import ./periods { Period }
import ./units { Quantity }

pub data Subject { measure: Measure, division: Text, period: Period }
pub data Statement { subject: Subject, assertion: Assertion }

// A doubtful claim keeps its likeliest reading, so that its cells can still be shown.
pub type Meaning =
  | clear(Statement)
  | sufficient(Statement, why: Text)  // The statement can bear the claim out, but not refute it.
  | doubtful(Statement, why: Text)
  | unclear(why: Text)

pub type Assertion =
  | level(Extent, at: Reference?)            // "was £12m". With a reference, "from £11m"
  | comparison(Comparison)                   // "rose 5%", "ahead of budget"
  | streak(Streak)                           // "third straight rise"
  | record(Place, Window)                    // "record high", "second-best quarter ever"
  | ranking(Place, growth_from: Reference?)  // "largest division", "fastest-growing division"

// Up and down are literal. Better and worse depend on the glossary.
pub type Direction = up | down | better | worse

// `met` is equal or better, as in "met its target".
pub type Relation = moved(Direction) | equal | met

// What the subject's figure is set beside: its own some periods before, or a planned one.
pub type Reference = earlier(lag: Int) | planned(Basis)

pub type Bound = exactly | more_than | at_least | less_than | just_over | just_under
pub data Extent { bound: Bound, quantity: Quantity }

// Whether it's true of every figure on one side of its number, and not just of those near it.
pub fn Extent.is_threshold(self) -> Bool { @bound is :more_than | :at_least | :less_than }

pub data Comparison {
  relation: Relation,
  extent: Extent?,
  reference: Reference,
  is_position: Bool = false,  // It's worded as "below" is, and not as a rise or a fall.
}

pub fn Comparison.has_minus(self) -> Bool { @extent is some(extent) and extent.quantity.has_minus }

// "Improved by -2%", "-2% below" and "fell more than -2%" could each mean either direction.
pub fn Comparison.reads_two_ways(self) -> Bool {
  extent = @extent else return false
  extent.quantity.has_minus
    and (@relation is not :moved(:up | :down) or @is_position or extent.bound is not :exactly)
}

// A size with a minus sign claims a fall. One that can be read two ways stays, and so is unchecked.
pub fn Comparison.of_any_size(self) -> Comparison {
  if @reads_two_ways() { return self }
  Comparison {
    ..self,
    relation: if @has_minus() { :moved(:down) } else { @relation },
    extent: none,
  }
}

// "The third straight rise" is exact, and so is false of a fourth. "For three quarters in a row"
// isn't.
pub data Run { count: Count, is_exact: Bool }
pub type Count = Int where 1 <= it <= 9999
pub data Streak { run: Run, relation: Relation, reference: Reference }

// The first place upward is the highest, and the second downward is the lowest but one.
pub data Place { number: Count, direction: Direction }

// The periods that a record is among. Each window ends with the subject's period.
pub type Window = ever | since(back: Reach) | last(periods: Int)

// How many periods back a record is "since". At least one lies between, for it to beat.
pub type Reach = Int where it >= 2
