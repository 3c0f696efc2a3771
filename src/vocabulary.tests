// What each word means, written out again from English. Other tests take their words from the
// vocabulary, and so wouldn't notice one that was put in the wrong entry.

pub fn spellings_where(is_wanted: fn(Term) -> Bool) -> List<Text> {
  entries
    .filter(((_, term)) => is_wanted(term))
    .flat_map(((spellings, _)) => spellings.split(',').map(spelling => "{spelling.trim()}"))
    .sorted()
}

fn list(words: Str) -> List<Text> { words.split(',').map(word => "{word.trim()}").sorted() }

fn direction_of(term: Term) -> Direction? {
  match term {
    :verb(:moved(direction)) | :adjective(:moved(direction)) | :compared(:moved(direction)) =>
      direction
    :noun(direction) | :multiple(direction, _) | :record(some(direction)) => direction
    :superlative(direction) | :extreme(direction) | :fastest(direction) => direction
    else => none
  }
}

test "these words, and no others, mean higher or lower whatever the glossary says" {
  expect spellings_where(term => direction_of(term) == :up) == list("""
    above, all time high, biggest, climbed, doubled, edged higher, edged up, exceeded, exceeding,
    expanded, fastest growing, fastest growth, grew, growing, grown, growth, high, higher,
    highest, increase, increased, increases, increasing, jump, jumped, largest, new all time high,
    new record high, record high, rise, risen, rises, rising, rose, soared, surged, trebled,
    tripled, up, went up
    """)

  expect spellings_where(term => direction_of(term) == :down) == list("""
    all time low, below, came down, contracted, decline, declined, declines, declining, decrease,
    decreased, decreases, decreasing, dipped, down, drop, dropped, drops, edged down, edged lower,
    fall, fallen, falling, falls, fell, halved, low, lower, lowest, new all time low,
    new record low, plunged, record low, reduced, reduction, shrank, shrunk, slipped,
    slowest growing, slowest growth, smallest, under, went down
    """)
}

test "these words, and no others, follow the glossary" {
  expect spellings_where(term => direction_of(term) == :better) == list("""
    ahead of, beat, beating, best, best performing, better, favorable to, favourable to, improved,
    improvement, improvements, improving, outperformed, strengthened, stronger, strongest, top,
    top performing
    """)

  expect spellings_where(term => direction_of(term) == :worse) == list("""
    adverse to, behind, deteriorated, deterioration, missed, missing, short of, underperformed,
    weakened, weaker, weakest, worse, worsened, worsening, worst, worst performing
    """)

  expect spellings_where(term => term is :shortfall) == list("""
    fallen behind, fallen short of, falling behind, falling short of, fell behind, fell short of
    """)

  expect spellings_where(term => term is :compared(:met)) == list("meeting, met")
}

test "these words, and no others, need equal figures" {
  expect spellings_where(term => term is :verb(:equal) | :adjective(:equal) | :compared(:equal))
    == list("equal to, flat, held steady, in line with, level with, matched, unchanged")
}

test "these words, and no others, are for the whole business" {
  expect spellings_where(term => term == :division("Group")) == list("company, consolidated, group")
  expect spellings_where(term => term is :total) == list("overall, total")
}

test "each bound and each multiple has its own words" {
  (term, words) = each(
    (Term.bound(:exactly), "about, approx, approximately, around, roughly, some, ~"),
    (Term.bound(:more_than), "in excess of, more than, over"),
    (Term.bound(:at_least), "at least"),
    (Term.bound(:less_than), "fewer than, less than"),
    (Term.bound(:just_over), "just over"),
    (Term.bound(:just_under), "almost, just under, nearly"),
    (Term.multiple(:up, 100), "doubled"),
    (Term.multiple(:up, 200), "trebled, tripled"),
    (Term.multiple(:down, 50), "halved"),
  )

  expect spellings_where(each => each == term) == list(words)
}
