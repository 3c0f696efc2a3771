// Once a sentence has spoken of a target, a later change may be measured from that.
part of reading

// A target that the sentence compares with, or gives the amount of. `start` is a byte offset, as a
// phrase's is.
data Target { measure: Measure, basis: Basis, start: Size, is_amount: Bool }

// A change that has a size, and neither a target nor a figure such as "from £5m" after it.
data OpenChange { start: Size, is_adjective: Bool }

fn OpenChange.of(phrase: Phrase, earlier_figure: read Phrase?) -> OpenChange? {
  :change(change) = phrase.form else return none
  is_open = change.extent is not none
    and change.against is :baseline
    and not (earlier_figure is some(figure) and figure.start > phrase.start)
  if is_open {
    OpenChange { start: phrase.start, is_adjective: change.is_adjective }
  } else {
    none
  }
}

fn Frame.targets(self) -> List<Target> { @parsed.phrases.filter_map(phrase => @target(phrase)) }

fn Frame.target(self, phrase: Phrase) -> Target? {
  basis = match phrase.form {
    :level(_, some(:planned(basis))) | :excess_change(basis) => basis
    :change(change) | :streak(_, change) if change.against is :planned(basis) => basis
    else => return none
  }

  measure = @measure() catch _ { return none }
  Target { measure, basis, start: phrase.start, is_amount: phrase.form is :level(_, _) }
}

// The targets that a change may be measured from, in the order that they were written. There are
// none if the sentence names an earlier period to compare with.
fn possible_bases(take targets: List<Target>, parts: [Part]) -> List<Target> {
  if parts.any(part => part.parsed.named.baseline is not none) { return [] }
  targets.sort_by(target => target.start)
  targets
}

// This needs all of a sentence's targets, since an aside is read after its clause even if it was
// written first.
fn after_targets(take drafts: List<Draft>, targets: [Target]) -> List<Claim> {
  var claims = List<Claim>()
  for draft in take drafts {
    target = draft.rival_target(targets)
    var made = take draft.made
    if target is some(basis) {
      made.meaning = :unclear("it may be compared with the {basis.name} or with an earlier period")
    }

    claims.push(made)
  }

  claims
}

// In "sales were £5m against a budget of £4m, up 25%", it's unclear what they're up on. So it
// is in "sales beat budget, up 25%", but not in "sales beat budget and rose 25%".
fn Draft.rival_target(self, targets: [Target]) -> Basis? {
  change = try @open_change
  (:clear(statement) | :sufficient(statement, _) | :doubtful(statement, _)) =
    @made.meaning else return none
  targets.last_where(
    each => each.start < change.start
      and each.measure == statement.subject.measure
      and (each.is_amount or change.is_adjective)
  )?.basis
}
