// Divides a sentence into clauses, each of which speaks of one measure.
import ./lexicon { Word }
import ./phrases
import ./vocabulary { Term }

// An aside explains a main clause, as "driven by pricing" does. A clause is in the present if it
// has a verb such as "is" or "has", which may be a filler, and so not among its words.
pub data Clause { words: List<Word>, is_aside: Bool, is_present: Bool = false }

// The words up to the next comma or conjunction. `opening` has those marks that came before it.
data Piece {
  opening: List<Word> = [],
  words: List<Word> = [],
  is_present: Bool = false,
  follows_present: Bool = false,  // The verb is before a mark, as in "has, despite pricing, risen".
}

// Whether these terms assert something, and don't only say where, when or against what.
pub fn asserts(terms: [Term]) -> Bool {
  if terms.any(term => term.is_insert() or term is :unreadable(_)) {
    return asserts(terms.filter(term => not term.is_insert()).map(term => term.mended()))
  }

  for at in 0..terms.size {
    match terms[at..] {
      // On their own, "met" and "meeting" are more likely to be about the board.
      [:compared(:met), ..] => if terms.get(at + 1) is some(:planned(_)) { return true }
      [:verb(_) | :adjective(_) | :noun(_) | :multiple(_, _) | :compared(_) | :shortfall, ..]
        | [:record(_) | :superlative(_) | :fastest(_) | :ranked | :vague, ..]
        | [:span(_), :extreme(_), ..]
        | [:link(:on) | :bound(:more_than), :planned(_), ..]
        | [:link(:was), :quantity(_) | :bound(_) | :link(:at), ..]
        | [:measure(_), :link(:of), :quantity(_) | :bound(_), ..] => return true
      else => {}
    }
  }

  false
}

fn pieces(words: [Word]) -> List<Piece> {
  var found: List<Piece> = [Piece {}]
  for word in words {
    is_mark = word.term is :pause | :join | :conjunction(_) | :aside
    if is_mark and not found[found.size - 1].words.is_empty() { found.push(Piece {}) }
    edit last = found[found.size - 1]
    if is_mark { last.opening.push(word) } else { last.words.push(word) }
    if word.has_present_verb {
      if is_mark { last.follows_present = true } else { last.is_present = true }
    }
  }

  found.filter(piece => not piece.words.is_empty())
}

// A piece that asserts nothing goes with the clause before it, or with the one after if it follows
// a conjunction or starts "both Retail and Online". It keeps its marks, so that "in Retail and
// Online" can't pass for one division. An aside always comes after its main clause, even if it was
// written first.
pub fn split(sentence: Str, words: [Word]) -> List<Clause> {
  var clauses = List<Clause>(), waiting = List<Word>(), waiting_asides = List<Clause>()
  var last_main: Size? = none, is_in_aside = false, is_present = false
  for piece in pieces(words) {
    marks = piece.opening.map(word => word.term)
    terms = piece.words.map(word => word.term)
    is_assertion = asserts(terms)
    is_new_start = marks.any(mark => mark is :conjunction(_))
      or (marks.has(:join) and marks.has(:pause))
      or terms[..] is [:both, :division(_)]
    is_in_aside = marks.has(:aside) or (is_in_aside and marks == [:join] and not is_assertion)
    is_present = is_present or piece.follows_present or (piece.is_present and not is_in_aside)
    if is_in_aside {
      aside = Clause { words: piece.words, is_aside: true, is_present: piece.is_present }
      if last_main is none or not waiting.is_empty() {
        waiting_asides.push(aside)
      } else {
        clauses.push(aside)
      }
    } else if is_assertion {
      waiting.extend(piece.opening)
      waiting.extend(piece.words)
      var own = without_opening(waiting)
      opening = waiting[..waiting.size - own.size]
      if remark_opener(sentence, opening, own, last_main is not none) is some(word) {
        own.insert(0, word)
      }

      waiting.clear()
      last_main = clauses.size
      clauses.push(Clause {
        words: own,
        is_aside: false,
        is_present: replace(edit is_present, false),
      })

      clauses.append(replace(edit waiting_asides, []))
    } else if last_main is some(at) and waiting.is_empty() and not is_new_start {
      clauses[at].words.extend(piece.opening + piece.words)
      if replace(edit is_present, false) { clauses[at].is_present = true }
    } else {
      waiting.extend(piece.opening + piece.words)
    }
  }

  if last_main is some(at) {
    clauses[at].words.append(waiting)
  } else if not waiting.is_empty() {
    clauses.push(Clause { words: without_opening(waiting), is_aside: false, is_present })
  }

  clauses + waiting_asides
}

fn without_opening(words: [Word]) -> List<Word> {
  start =
    words.find_where(word => word.term is not :pause | :join | :conjunction(_)) else words.size
  words[start..]
}

// The "as" of "as in Q2, sales fell", or the "although" of "although Retail was solid, sales fell".
// It stays in its clause, where it has no place, so that the remark's period or division can't pass
// for the claim's. `marks` are those before the clause's `words`.
fn remark_opener(sentence: Str, marks: [Word], words: [Word], follows_clause: Bool) -> Word? {
  at = try marks.find_last_where(word => word.term is not :conjunction(:addition))
  match marks[at].term {
    :conjunction(:likeness) => if words[0].term is :link(:at | :of) { return none }
    :conjunction(:contrast) => if follows_clause and only_joins(marks[..at], words) { return none }
    else => return none
  }

  var remark = up_to_pause(words)
  if asserts(remark.map(word => word.term)) {
    // "As in Q2" and "as with Retail" need no comma.
    is_likeness = marks[at].term is :conjunction(:likeness)
      and (at + 1 < marks.size or words[0].term is :link(:during))
    if not is_likeness { return none }
    remark = remark.first_items(2)
  }

  named = phrases.parse(sentence, remark).named
  if named.division is none and named.period is none { none } else { marks[at] }
}

// Whether a conjunction only joins `words` to the clause before, as in "sales rose, while in
// Retail, costs fell" and "sales rose, while Online was strong, up 25%". `before` has the marks
// before it.
fn only_joins(before: [Word], words: [Word]) -> Bool {
  before.all(word => word.term is :pause)
    and (words[0].term is :link(:during) or not words.any(word => word.term is :measure(_)))
}

// The commas in an opening list of divisions don't count.
fn up_to_pause(words: [Word]) -> [Word] {
  list_end = words.find_where(word => word.term is not :division(_) | :pause | :join) else 0
  start = words[..list_end].find_last_where(word => word.term is :division(_)) else 0
  size = words[start..].find_where(word => word.term is :pause) else return words
  words[..start + size]
}
