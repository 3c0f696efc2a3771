// The gap between a figure and its target, whose size may come before the comparison or after it.
part of phrases

fn Parser.spelling(self, at: Size) -> Text {
  vocabulary.without_again(@sentence[@words[at].start..@words[at].end]).join(" ")
}

// The fillers between the word at `at` and the one before it, which the terms leave out.
fn Parser.fillers_before(self, at: Size) -> List<Text> {
  vocabulary.without_again(@sentence[@words[at - 1].end..@words[at].start])
}

// Whether the word at `at` is one that a number before it can be the size of, as with "2% above"
// and "2% higher", but not "2% beating" or "2% flat".
fn Parser.takes_a_size(self, at: Size) -> Bool {
  match @terms[at..] {
    [:compared(_) | :bound(:more_than), ..] => vocabulary.gap_words.has(@spelling(at))
    [:adjective(:moved(_)) | :noun(_), ..] => true
    else => false
  }
}

// Returns where the target is, if a comparison with one starts here that takes a size before it.
fn Parser.gap_target(self, at: Size) -> Size? {
  match @terms[at..] {
    [:compared(_) | :bound(:more_than), :planned(_), ..] if @takes_a_size(at) => at + 1
    [:adjective(:moved(_)), :link(:on | :against), :planned(_), ..] => at + 2
    else => none
  }
}

// Whether a comparison with a target or an earlier period starts here, directly after a number that
// it could take for its size. "Below budget by £1m" already has one.
fn Parser.takes_size_before(self, at: Size) -> Bool {
  takes_size = match @terms[at..] {
    _ if @gap_target(at) is some(target) => @size_after_target(target) is none
    [:compared(_), ..] => @takes_a_size(at) and @baseline_at(at + 1) is not none
    [:adjective(:moved(_)), ..] => @is_size_of_next(at)
    else => false
  }

  takes_size and @fillers_before(at).is_empty()
}

// Reads the size in "rose 2% above budget" as the gap, and "rose" as a claim of its own. The word
// for the change ends at `start`, and the size is at `size_at`.
fn Parser.read_gap(edit self, change: Change, start: Size, size_at: Size) -> Bool {
  (extent, end) = @extent_at(size_at) else return false
  if @gap_target(end) is none or not @fillers_before(end).is_empty() { return false }

  // "Fell £2m short of" is one comparison, as "fell short of" is and "falling sales £2m short of"
  // isn't.
  if (vocabulary.forms_of_fall + vocabulary.present_forms_of_fall).has(@spelling(start - 1))
      and vocabulary.shortfall_words.has(@spelling(end))
      and @terms[start] is not :measure(_) {
    return @read_comparison(:moved(:worse), extent, end + 1)
  }

  @add(:change(change), start)
  @at = size_at
  true
}

// Returns where the word for a change is, if the current word follows one with nothing between but
// what changed, where, when and by how much.
fn Parser.change_before(self) -> Size? {
  at = try @terms[..@at].find_last_where(
    term => term is not :measure(_)
      | :ambiguous(_)
      | :division(_)
      | :period(_)
      | :span(_)
      | :earlier(_)
      | :baseline(_)
      | :quantity(_)
      | :restated(_)
      | :bound(_)
      | :link(:by | :during | :on)
  )
  if @terms[at] is :verb(:moved(_)) | :adjective(:moved(_)) | :multiple(_, _) { at } else { none }
}

// Whether the last phrase is a change that has yet to say what it's compared with, and runs on to
// the current word without a pause.
fn Parser.follows_open_change(self) -> Bool {
  phrase = @parsed.phrases.last() else return false
  after = @words.partition_point(word => word.start < phrase.end)
  phrase.form is :change(Change { against: :baseline, .. })
    and @parsed.named.baseline is none
    and not @terms[after..@at].has(:pause)
}

// Reads "more than budget" or "over budget", which starts at `at`. After a change that isn't a
// rise, "more than" and "in excess of" may be about that change, so the two become one phrase.
fn Parser.read_excess(edit self, size: Extent?, basis: Basis, at: Size) -> Bool {
  if @change_before() is some(change_at)
      and @terms[change_at] is not :verb(:moved(:up)) | :adjective(:moved(:up)) | :multiple(:up, _)
      and @spelling(at) is "more than" | "in excess of" {
    var start = @words[change_at].start
    while @parsed.phrases.last() is some(phrase) and phrase.end > start {
      start = min(start, phrase.start)
      _ = @parsed.phrases.pop()
    }

    index = @parsed.phrases.size
    @add_gap(:excess_change(basis), at + 1, size is none)
    @parsed.phrases[index].start = start
    return true
  }

  @read_comparison(:moved(:up), size, at + 1)
}

// Reads the amount in "the budget of £5m", given where the target is.
fn Parser.target_amount(self, target: Size) -> (Form, Size)? {
  [:planned(basis), :link(:of), ..] = @terms[target..] else return none
  (extent, end) = try @figure_at(target + 2)
  (:level(extent, some(:planned(basis))), end)
}

// Whether the clause has compared with a target, and hasn't paused just before the current word.
fn Parser.follows_gap(self) -> Bool {
  @parsed.phrases.any(phrase => phrase.form is :change(Change { against: :planned(_), .. }))
    and @terms[@at - 1] is not :pause
}

// True of "on revenue", but not of a cause, such as "on strong sales" or "on revenue growth".
fn Parser.introduces_measure(self, at: Size) -> Bool {
  @terms[at..] is [:link(:on), :measure(_) | :ambiguous(_), ..]
    and @fillers_before(at + 1).is_empty()
    and @terms.get(at + 2) is not some(:link(:of) | :noun(_) | :verb(_) | :adjective(_))
}

// Reads the size in "budget by 2%", "budget on revenue by 2%" or "the budget of £5m by 2%", given
// where the target is.
fn Parser.size_after_target(self, target: Size) -> (Extent, Size)? {
  var at = @target_amount(target)?.1 else (target + 1)
  if @introduces_measure(at) { at += 2 }
  if @terms.get(at) == :link(:by) { @extent_at(at + 1) } else { none }
}

// Adds a comparison that ends at `target`, with what follows it. In "ahead of the budget of £5m",
// the amount is the budget's and not the actual figure.
fn Parser.add_gap(edit self, form: Form, target: Size, may_end_in_size: Bool) {
  index = @parsed.phrases.size
  @add(form, target + 1)
  if @target_amount(target) is some((amount, end)) {
    @at = target
    @add(amount, end)
  }

  if not may_end_in_size { return }
  (extent, end) = @size_after_target(target) else return
  if @introduces_measure(@at) { @parsed.measures.push(@words[@at + 1]) }
  edit phrase = @parsed.phrases[index]
  if edit phrase.form is :change(change) { change.extent = extent }
  phrase.end = @words[end - 1].end
  @pass(copy phrase, end)
}
