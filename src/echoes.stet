// Finds the phrase that a word such as "again" or "remains" qualifies.
part of phrases

fn Parser.attach_echo(edit self, word: Word) {
  found = if word.term is :again {
    @repeated_phrase(word)
  } else {
    @parsed.phrases.find_where(phrase => phrase.end > word.end and not phrase.is_reference())
  }

  at = found else {
    add_in_order(edit @parsed.named.strays, word)
    if @is_trailing() { add_in_order(edit @parsed.trailing.strays, word) }
    return
  }

  is_subject = @is_subject(@parsed.phrases[at], word)

  // A streak speaks of the period before already, and so do "flat" and "unchanged".
  edit phrase = @parsed.phrases[at]
  if phrase.form is not :streak(_, _) | :change(Change { relation: :equal, is_ongoing: true, .. }) {
    phrase.echoes.push(word)
    if is_subject { phrase.echoes_size = true }
  }
}

// Whether a phrase has a change that's the subject of what `echo` repeats. It is in "growth was
// again 5%", but not in "sales again saw growth of 5%" or "£5m, an increase of 5% again".
fn Parser.is_subject(self, phrase: Phrase, echo: Word) -> Bool {
  start = @words.partition_point(word => word.start < phrase.start)
  end = @words.partition_point(word => word.start < phrase.end)
  noun = start + (@terms[start..end].find_where(term => term is :noun(_)) else return false)
  for at in noun + 1..end {
    if @terms[at] is :link(:was) or @spelling(at) is "exceed" | "exceeded" { return true }
  }

  // The verb comes later in "growth of 5% was again reported", and "growth again at 5%" has none.
  echo.start > @words[noun].start
    and not @follows_verb(noun)
    and (@terms[end..].has(:link(:was))
      or @terms[noun..end].any(term => term is :link(:at) | :compared(_)))
}

// Whether the word at `at` comes after a verb, as "growth" does in "sales saw growth" and "sales
// are in growth".
fn Parser.follows_verb(self, at: Size) -> Bool {
  @terms[..at].has(:link(:was))
    or (at > 0 and @fillers_before(at).any(word => not vocabulary.noun_openers.has(word)))
}

fn add_in_order(edit words: List<Word>, word: Word) {
  words.insert(words.partition_point(each => each.start < word.start), word)
}

// Whether it only gives the figure that's compared with, as "from £5m" does.
fn Phrase.is_reference(self) -> Bool { @form is :level(_, some(_)) }

// "Again" may come before its phrase, inside it or after it.
fn Parser.repeated_phrase(self, again: Word) -> Size? {
  phrases = @parsed.phrases
  next = @words.partition_point(word => word.start < again.start)
  previous_end = @words[..next].last()?.end
  is_before_participle = next < @words.size and @spelling(next).ends_with("ing")

  around = phrases.find_where(phrase => phrase.start < again.start < phrase.end)
  just_before = phrases.find_where(phrase => phrase.end == previous_end and not phrase.is_figure())
  later = phrases.find_where(phrase => phrase.start > again.start and not phrase.is_figure())
  earlier =
    phrases.find_last_where(phrase => phrase.start < again.start and not phrase.is_reference())

  // In "rose 5% again beating budget", it's the budget that was beaten again.
  beside = if is_before_participle { later else just_before } else { just_before else later }
  around else beside else earlier else phrases.find_where(phrase => not phrase.is_reference())
}

fn Phrase.is_figure(self) -> Bool { @form is :level(_, _) }
