// A verdict on one claim, with the cells behind it.
import ./figures { Cell }

pub type Verdict = confirmed | unchecked | unsupported

// `shows` is what the cells actually show, or why the claim couldn't be checked.
pub type Finding {
  pub readonly verdict: Verdict,
  pub readonly shows: Text,
  pub readonly cells: List<Cell>,
}
  // No verdict rests on a missing figure.
  claim @verdict is :unchecked or every cell in @cells { cell.entry is not none }

pub fn Finding.unchecked(why: Str, cells: [Cell] = []) -> Finding {
  Finding { verdict: :unchecked, shows: why, cells }
}

pub fn Finding.missing(cells: [Cell]) -> Finding {
  count = cells.count(cell => cell.entry is none)
  Finding.unchecked("the tables lack {count.with_noun("figure", "figures")} that it needs", cells)
}

pub fn Finding.decided(holds: Bool, shows: Str, cells: [Cell]) -> Finding {
  require cells.all(cell => cell.entry is not none)

  Finding { verdict: if holds { :confirmed } else { :unsupported }, shows, cells }
}

pub fn worst(verdicts: [Verdict]) -> Verdict {
  if verdicts.has(:unsupported) { return :unsupported }
  if verdicts.has(:unchecked) { :unchecked } else { :confirmed }
}
