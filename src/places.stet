// Phrases that give a figure a place among others, such as "a record" or "the highest since Q1".
part of phrases

// A bare "record" has no direction.
pub data Placing {
  number: Count = 1,
  direction: Direction?,
  is_record: Bool = false,
  is_by_growth: Bool = false,
}

// What the figure has its place among.
pub type Field = ever | since(Baseline) | last(Count, Length) | divisions

fn ranks_divisions(terms: [Term]) -> Bool {
  for at in 0..terms.size {
    if terms[at] is :among_divisions | :ranked or is_ranked_noun(terms, at) { return true }
  }

  false
}

// True in "the largest division" and "the highest-margin division", but not "the Retail division".
fn is_ranked_noun(terms: [Term], at: Size) -> Bool {
  terms[at] is :division_noun and match terms[..at] {
    [.., :superlative(_) | :fastest(_)] | [.., :superlative(_), :measure(_) | :ambiguous(_)] => true
    else => false
  }
}

// Whether the current word names the division in "Retail's largest segment" or "the largest segment
// in Retail", where it's a part of Retail that is ranked.
fn Parser.owns_what_is_ranked(self) -> Bool {
  if @at > 0
      and @terms[@at - 1] is :link(:during | :of)
      and @fields.any(field => field.value is :divisions) {
    return not @terms.has(:among_divisions) and not @terms.has(:ranked)
  }

  after = @sentence[@words[@at].end..]
  @is_ranking
    and @placing_at(@at + 1) is not none
    and (after.starts_with("'") or after.starts_with("’"))
}

// Reads "record", "second highest" or "five year high", and returns where it ends.
fn Parser.placing_at(self, at: Size) -> (Placing, Size)? {
  match @terms[at..] {
    [:record(direction), ..] => (Placing { direction, is_record: true }, at + 1)
    [:superlative(direction), ..] => (Placing { direction }, at + 1)
    [:ordinal(number), :superlative(direction), ..] => (Placing { number, direction }, at + 2)
    [:fastest(direction), ..] => (Placing { direction, is_by_growth: true }, at + 1)
    [:ordinal(number), :fastest(direction), ..] =>
      (Placing { number, direction, is_by_growth: true }, at + 2)
    [:ranked, :ordinal(number), ..] => (Placing { number, direction: :better }, at + 2)
    [:quantity(_), :span(_), :extreme(direction), ..] => (Placing { direction }, at + 3)
    else => none
  }
}

fn Parser.read_placing(edit self) -> Bool {
  (placing, end) = @placing_at(@at) else return false
  (start, stop) = (@words[@at].start, @words[end - 1].end)
  if @terms[@at..] is [:quantity(quantity), :span(length), ..] {
    @fields.push(Located {
      value: :last(count_of(quantity) else return false, length),
      start,
      end: stop,
    })
  }

  if @terms[@at] is :ranked and not @terms.has(:among_divisions) {
    @fields.push(Located { value: :divisions, start, end: stop })
  }

  follows_link = @at > 0 and @terms[@at - 1] is :link(:was | :at | :to)
  @placings.push(Located { value: placing, start, end: stop })
  @at = end
  if @terms.get(end) is some(:period(_)) {
    @parsed.conflict = "it may compare only with the same period of other years"
  } else if @figure_at(end) is some((extent, next)) {
    // "To a record £5m" gives the figure, but "rose a record £5m" gives a change.
    if follows_link and not @is_size_of_next(next) {
      @add(:level(extent, none), next)
    } else {
      @parsed.conflict = about_a_change
    }
  }

  true
}

// Reads "ever", "since Q1", "in two years" or "of any division", once there is a placing.
fn Parser.read_field(edit self) -> Bool {
  if @placings.is_empty() { return false }
  (field, size): (Field, Size) = match @terms[@at..] {
    [:ever, ..] => (:ever, 1)
    [:among_divisions, ..] => (:divisions, 1)
    [:division_noun, ..] if is_ranked_noun(@terms, @at) => (:divisions, 1)
    [:link(:since), ..] => (:since(@baseline_at(@at + 1) else return false), 2)
    [:link(:during), :quantity(quantity), :span(length), ..] =>
      (:last(count_of(quantity) else return false, length), 3)
    else => return false
  }

  @fields.push(Located { value: field, start: @words[@at].start, end: @words[@at + size - 1].end })
  @at += size
  true
}

pub const unclear_field = "it's unclear what the figure is ranked among"

fn Parser.make_place(edit self) {
  placing = @placings.first() else return
  field = @fields.first() else Located { value: Field.ever, start: placing.start, end: placing.end }
  if @placings.size > 1
      or @fields.size > 1
      or (@fields.is_empty() and not placing.value.is_record)
      or (placing.value.is_record and field.value is :divisions) {
    @parsed.conflict = unclear_field
  }

  if placing.value.is_by_growth and field.value is not :divisions {
    @parsed.conflict = about_a_change
  }

  form = Form.place(placing.value, field.value)
  @parsed.phrases.push(Phrase { form, start: placing.start, end: field.end })
  @parsed.phrases.sort_by(phrase => phrase.start)
}
