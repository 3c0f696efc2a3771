// Once a sentence has spoken of a target, a later change may be measured from that.
part of reading

// A target that the sentence compares with, or gives the amount of. `start` is a byte offset, as a
// phrase's is.
data Target { measure: Measure, basis: Basis, start: Size, is_amount: Bool }

// The targets that a change may be measured from, in the order that they were written. There are
// none if the sentence names an earlier period to compare with.
fn targets_of(frames: [Frame], loan: Loan) -> List<Target> {
  if frames.any(frame => frame.parsed.named.baseline is not none) { return [] }
  var targets = copy loan.targets
  for frame in frames {
    targets.append(frame.parsed.phrases.filter_map(phrase => frame.target(phrase)))
  }

  // An aside is read after its clause, even if it was written first.
  targets.sort_by(target => target.start)
  targets
}

fn Frame.target(self, phrase: Phrase) -> Target? {
  basis = match phrase.form {
    :level(_, some(:planned(basis))) | :excess_change(basis) => basis
    :change(change) | :streak(_, change) if change.against is :planned(basis) => basis
    else => return none
  }

  measure = @measure() catch _ { return none }
  Target { measure, basis, start: phrase.start, is_amount: phrase.form is :level(_, _) }
}

// Whether a change has a size, and neither a target nor a figure such as "from £5m" after it.
fn Frame.is_open_change(self, phrase: Phrase) -> Bool {
  phrase.form is :change(phrases.Change { extent: some(_), against: :baseline, .. })
    and not (@parsed.phrases.last_where(is_earlier_figure) is some(figure)
      and figure.start > phrase.start)
}

// In "sales were £5m against a budget of £4m, up 25%", it's unclear what they're up on. So it
// is in "sales beat budget, up 25%", but not in "sales beat budget and rose 25%".
fn Frame.after_targets(self, take meaning: Meaning, phrase: Phrase, targets: [Target]) -> Meaning {
  if targets.is_empty() or not @is_open_change(phrase) { return meaning }
  (:clear(statement) | :sufficient(statement, _) | :doubtful(statement, _)) =
    meaning else return meaning
  is_adjective = phrase.form is :change(phrases.Change { is_adjective: true, .. })
  target = targets.last_where(
    each => each.start < phrase.start
      and each.measure == statement.subject.measure
      and (each.is_amount or is_adjective)
  ) else return meaning
  :unclear("it may be compared with the {target.basis.name} or with an earlier period")
}
