// The fixed set of words that the checker knows, and what each does in a sentence. To add a word,
// give it a place in `entries`, which turns it into a term. A list above those picks out some of
// their words for one rule. Numbers, units and the names of periods are read elsewhere.
import ./figures { Basis }
import ./glossary { Measure }
import ./periods { Length }
import ./statements { Bound, Count, Direction, Relation }
import ./tokens
import ./units { Quantity }

// The earlier period that a change is measured from.
pub type Baseline = previous | back(Length) | named(periods.Name)

pub type Term =
  | measure(Measure)
  | ambiguous(List<Text>)  // a name that several measures or divisions go by
  | division(Text)
  | period(periods.Name)
  | now(periods.Name)  // the reported period, inside a phrase such as "is now 5%"
  | span(Length)  // says how long the claim's period is
  | other_span  // can't be checked, since "a year" may mean "per year", and "half" a fraction
  | quantity(Quantity)
  | restated(Quantity)    // in parentheses after another, as in "£2m (4%)"
  | unreadable(Quantity)  // has no place, as "£140,5m" hasn't, and holds a stand-in for its digits
  | ordinal(Count)
  | straight  // comes before the period, as in "third straight quarter"
  | in_a_row
  | time
  | record(Direction?)
  | superlative(Direction)
  | extreme(Direction)  // as in "a five-year high"
  | ever
  | fastest(Direction)  // ranks by growth
  | ranked
  | division_noun
  | among_divisions
  | both
  | verb(Relation)
  | adjective(Relation)  // works as a verb does, but is common in other prose too
  | noun(Direction)
  | multiple(Direction, percent: Int)
  | compared(Relation)  // has to be followed by what it's compared with
  | shortfall           // "fell short of", which says no more than "was short of" does
  | again               // says that a claim held in some earlier period too
  | still               // says that it held in the period just before, as "remains" does
  | planned(Basis)
  | earlier(Baseline)  // is a baseline only after a word such as "on"
  | baseline(Baseline)
  | bound(Bound)
  | link(Link)
  | total
  | pause
  | join  // "and", which may join clauses or the items of a list
  | conjunction(Conjunction)
  | aside   // starts an explanation
  | caveat  // means that the tables may not be what the sentence speaks of
  | vague   // claims something that the checker has no test for
  | filler
  | spare(Spare)
  | unknown

// A word that one rule has a use for. Anywhere else it's treated as an unknown word is.
pub type Spare =
  | hedge      // "broadly flat"
  | there      // "there were five injuries"
  | no         // "no injuries"
  | they       // stands for a measure, where that's borrowed
  | all        // "all three divisions"
  | each       // "each of the divisions"
  | every      // "every division"
  | divisions  // "the Retail and Online divisions"
  | remain     // becomes `still` before a claim
  | continued  // becomes `still` before "to" and a verb

// Whether the words around it are read as if it weren't there.
pub fn Term.is_insert(self) -> Bool { self is :now(_) | :again | :still }

// What the term would be if its digits could be read. That decides whether a sentence is noticed.
pub fn Term.mended(self) -> Term {
  if self is :unreadable(quantity) { :quantity(quantity) } else { self }
}

// A contrast or a likeness may open a remark, as in "although Retail was solid" and "as in Q2". An
// addition may come after either, as in "as with Retail".
pub type Conjunction = plain | contrast | likeness | addition

pub type Link = was | at | of | to | by | during | on | from | against | since

pub const forms_of_be: List<Text> = ["is", "are", "was", "were", "been"]
pub const forms_of_remain: List<Text> = ["remain", "remains", "remained", "remaining"]

// A sentence that opens with one of these may borrow the measure of the one before.
pub const pronouns: List<Text> = ["it", "this", "that", "they"]

// The claims that "broadly" can be about, without putting the rest of their clause in doubt.
pub const hedged_words: List<Text> = ["flat", "unchanged", "in line with"]

// These speak of the section's period, whichever one the clause before was about.
pub const present_verbs: List<Text> = [
  "is", "are", "has", "have", "remain", "remains", "continue", "continues",
]

// The form in which the vocabulary has a verb that follows "continued to".
pub fn finite_form(verb: Str) -> Text? {
  match verb {
    "be" => "is"
    "have" => "has"
    "rise" => "rose"
    "grow" => "grew"
    "fall" => "fell"
    "shrink" => "shrank"
    "meet" => "met"
    "go" => "went"
    "come" => "came"
    "hold" => "held"
    "see" => "saw"
    "stand" => "stood"
    "beat" | "hit" | "remain" => verb
    "dip" | "drop" | "slip" => "{verb}ped"
    "decline" | "decrease" | "deteriorate" | "edge" | "improve" | "increase" | "plunge" | "surge" =>
      "{verb}d"
    "climb" | "contract" | "expand" | "jump" | "soar" | "strengthen" | "weaken" | "worsen" =>
      "{verb}ed"
    "exceed" | "match" | "miss" | "outperform" | "underperform" | "rank" | "reach" => "{verb}ed"
    "deliver" | "post" | "record" | "report" | "show" => "{verb}ed"
    "double" | "halve" | "reduce" | "treble" | "triple" => "{verb}d"
    else => none
  }
}

// The tokens of `text`, as they'd be if it didn't say "again".
pub fn without_again(text: Str) -> List<Text> {
  var words = tokens.words(text)
  if words.has("again") { words.retain(word => word is not "again" | "once" | "yet") }
  words
}

pub const adverbs: List<Text> = [
  "also", "however", "meanwhile", "sharply", "slightly", "strongly", "modestly", "marginally",
  "significantly", "comfortably", "well", "pleasingly", "mainly",
]

const determiners: List<Text> = ["the", "a", "an", "our", "its", "their"]
pub const descriptions: List<Text> = ["strong", "sharp", "slight", "modest", "healthy", "solid"]

// The fillers that can only come before a noun.
pub const noun_openers: List<Text> = determiners + descriptions

// The comparisons that take a size before them, as "2% above" does and "2% beating" doesn't.
pub const gap_words: List<Text> = [
  "above", "below", "over", "under", "more than", "in excess of", "ahead of", "behind", "short of",
  "favourable to", "favorable to", "adverse to",
]

// In a shortfall, these don't say that the figure went down.
pub const forms_of_fall: List<Text> = ["fell", "fallen", "falling"]

// These are nouns, except before the rest of a shortfall.
pub const present_forms_of_fall: List<Text> = ["fall", "falls"]

pub const shortfall_words: List<Text> = ["short of", "behind"]

const shortfalls: List<Text> =
  forms_of_fall.flat_map(verb => shortfall_words.map(words => "{verb} {words}"))

// The names of the period being reported, which depend on its length.
pub fn names_of_now(length: Length) -> List<Text> {
  noun = length.noun
  ["now", "this period", "this {noun}", "current {noun}", "latest {noun}"]
}

// Commas divide each entry's spellings. A word may only be a filler if dropping it can't change
// which figure is meant. That rules out "new", "net", "almost" and "broadly", among others.
pub const entries: List<(Text, Term)> = [
  (
    "rose, risen, rising, grew, grown, growing, increased, increasing, climbed, jumped, surged, "
      + "soared, expanded, went up, edged up, edged higher",
    :verb(:moved(:up)),
  ),
  (
    "fell, fallen, falling, declined, declining, decreased, decreasing, dropped, dipped, slipped, "
      + "shrank, shrunk, plunged, contracted, reduced, went down, came down, edged down, edged lower",
    :verb(:moved(:down)),
  ),
  ("improved, improving, strengthened", :verb(:moved(:better))),
  ("worsened, worsening, deteriorated, weakened", :verb(:moved(:worse))),
  ("unchanged, held steady", :verb(:equal)),
  ("up, higher", :adjective(:moved(:up))),
  ("down, lower", :adjective(:moved(:down))),
  ("better, stronger", :adjective(:moved(:better))),
  ("worse, weaker", :adjective(:moved(:worse))),
  ("flat", :adjective(:equal)),
  ("rise, rises, increase, increases, growth, jump", :noun(:up)),
  ("fall, falls, decline, declines, decrease, decreases, drop, drops, reduction", :noun(:down)),
  ("improvement, improvements", :noun(:better)),
  ("deterioration", :noun(:worse)),
  ("doubled", :multiple(:up, 100)),
  ("tripled, trebled", :multiple(:up, 200)),
  ("halved", :multiple(:down, 50)),

  ("straight, consecutive, successive", :straight),
  ("in a row, running, in succession", :in_a_row),
  ("time, times", :time),
  ("again, once again, yet again", :again),
  (forms_of_remain.join(", "), :spare(:remain)),
  ("continue, continues, continued", :spare(:continued)),

  ("record, new record, set a record, set a new record, all time record", :record(none)),
  ("record high, new record high, all time high, new all time high", :record(:up)),
  ("record low, new record low, all time low, new all time low", :record(:down)),
  ("highest, largest, biggest", :superlative(:up)),
  ("lowest, smallest", :superlative(:down)),
  ("best, strongest, top, top performing, best performing", :superlative(:better)),
  ("worst, weakest, worst performing", :superlative(:worse)),
  ("high", :extreme(:up)),
  ("low", :extreme(:down)),
  ("ever, on record, of all time, in our history", :ever),
  ("fastest growing, fastest growth", :fastest(:up)),
  ("ranked, ranks", :ranked),
  ("slowest growing, slowest growth", :fastest(:down)),
  ("division, segment, business, business unit", :division_noun),
  (
    "of any division, of all divisions, of all the divisions, of the divisions, of our divisions, "
      + "among the divisions, among our divisions, among divisions",
    :among_divisions,
  ),
  ("both", :both),
  ("all", :spare(:all)),
  ("each", :spare(:each)),
  ("every", :spare(:every)),
  ("divisions", :spare(:divisions)),

  ("above, exceeded, exceeding", :compared(:moved(:up))),
  ("below, under", :compared(:moved(:down))),
  (
    "ahead of, beat, beating, outperformed, favourable to, favorable to",
    :compared(:moved(:better)),
  ),
  ("behind, missed, missing, short of, underperformed, adverse to", :compared(:moved(:worse))),
  (shortfalls.join(", "), :shortfall),
  ("in line with, level with, equal to, matched", :compared(:equal)),
  ("met, meeting", :compared(:met)),
  ("budget", :planned(:budget)),
  ("plan", :planned(:plan)),
  ("target", :planned(:target)),
  ("forecast", :planned(:forecast)),

  ("year on year, year over year, yoy, y/y, on the year", :baseline(:back(:year))),
  (
    "quarter on quarter, quarter over quarter, qoq, q/q, on the quarter",
    :baseline(:back(:quarter)),
  ),
  ("month on month, month over month, m/m, on the month", :baseline(:back(:month))),
  ("sequentially", :baseline(:previous)),
  (
    "last year, prior year, previous year, a year ago, a year earlier, same quarter last year, "
      + "same month last year, same period last year, same quarter a year ago",
    :earlier(:back(:year)),
  ),
  ("last quarter, prior quarter, previous quarter", :earlier(:back(:quarter))),
  ("last month, prior month, previous month", :earlier(:back(:month))),
  ("prior period, previous period", :earlier(:previous)),

  ("month, months, monthly, over the month", :span(:month)),
  ("quarter, quarters, quarterly, over the quarter", :span(:quarter)),
  ("half year, half years, half yearly", :span(:half)),
  ("year, years, annual, full year", :span(:year)),
  ("a month, a quarter, a year, half, week, weeks, decade, decades", :other_span),

  ("about, around, approximately, approx, roughly, some, ~", :bound(:exactly)),
  ("more than, over, in excess of", :bound(:more_than)),
  ("at least", :bound(:at_least)),
  ("less than, fewer than", :bound(:less_than)),
  ("just over", :bound(:just_over)),
  ("nearly, almost, just under", :bound(:just_under)),

  (forms_of_be.join(", "), :link(:was)),
  (
    "reached, reaching, hit, totalled, totaled, came in, came to, stood, stands, ended at, "
      + "finished at",
    :link(:was),
  ),
  ("at", :link(:at)),
  ("of", :link(:of)),
  ("to", :link(:to)),
  ("by", :link(:by)),
  ("in, for, during, across", :link(:during)),
  ("on", :link(:on)),
  ("from", :link(:from)),
  (
    "against, versus, vs, than, relative to, compared with, compared to, compares with, "
      + "compares to, compare with, compare to",
    :link(:against),
  ),
  ("since", :link(:since)),

  (figures.group_words.join(", "), :division(figures.group)),
  (figures.total_words.join(", "), :total),
  ("(, ), :, —", :pause),
  ("and", :join),
  (";, but, yet", :conjunction(:plain)),
  ("while, whilst, whereas, although, though", :conjunction(:contrast)),
  ("as", :conjunction(:likeness)),
  ("with", :conjunction(:addition)),
  (
    "driven by, led by, helped by, supported by, boosted by, hurt by, thanks to, due to, owing to, "
      + "because, because of, reflecting, despite, as a result of, on the back of",
    :aside,
  ),
  (
    "?, not, never, nor, neither, if, unless, will, would, should, could, might, expect, expects, "
      + "expected, outlook, guidance, projected, aim, aims, excluding, excl, except, underlying, "
      + "adjusted, organic, organically, like for like, constant currency, pro forma, real terms, "
      + "year to date, ytd, annualised, annualized",
    :caveat,
  ),
  ("broadly", :spare(:hedge)),
  ("there", :spare(:there)),
  ("no", :spare(:no)),
  ("they", :spare(:they)),
  (adverbs.join(", "), :filler),
  (noun_openers.join(", "), :filler),
  (
    "we, it, this, that, which, has, have, had, posted, recorded, reported, delivered, saw, showed, "
      + "marking, making, period, level, levels",
    :filler,
  ),

  (
    "overtook, outpaced, outgrew, peaked, recovered, rebounded, stable, steady, slowed, accelerated, "
      + "narrowed, widened, fastest, slowest, on track",
    :vague,
  ),

  // These are listed so that their parts aren't taken for the terms above.
  ("set up, follow up, track record", :unknown),
]
