// Finds the phrase that a word such as "again" or "remains" qualifies.
part of phrases

fn Parser.attach_echo(edit self, word: Word) {
  found = if word.term is :again {
    @repeated_phrase(word)
  } else {
    @parsed.phrases.find_where(phrase => phrase.end > word.end and not phrase.is_reference())
  }

  at = found else {
    add_in_order(edit @parsed.named.strays, word)
    if @is_trailing() { add_in_order(edit @parsed.trailing.strays, word) }
    return
  }

  // A streak speaks of the period before already, and so do "flat" and "unchanged".
  edit phrase = @parsed.phrases[at]
  if phrase.form is not :streak(_, _) | :change(Change { relation: :equal, is_ongoing: true, .. }) {
    phrase.echoes.push(word)
  }
}

fn add_in_order(edit words: List<Word>, word: Word) {
  words.insert(words.partition_point(each => each.start < word.start), word)
}

// Whether it only gives the figure that's compared with, as "from £5m" does.
fn Phrase.is_reference(self) -> Bool { @form is :level(_, some(_)) }

// "Again" may come before its phrase, inside it or after it.
fn Parser.repeated_phrase(self, again: Word) -> Size? {
  phrases = @parsed.phrases
  next = @words.partition_point(word => word.start < again.start)
  previous_end = @words[..next].last()?.end
  is_before_participle = next < @words.size and @spelling(next).ends_with("ing")

  around = phrases.find_where(phrase => phrase.start < again.start < phrase.end)
  just_before = phrases.find_where(phrase => phrase.end == previous_end and not phrase.is_figure())
  later = phrases.find_where(phrase => phrase.start > again.start and not phrase.is_figure())
  earlier =
    phrases.find_last_where(phrase => phrase.start < again.start and not phrase.is_reference())

  // In "rose 5% again beating budget", it's the budget that was beaten again.
  beside = if is_before_participle { later else just_before } else { just_before else later }
  around else beside else earlier else phrases.find_where(phrase => not phrase.is_reference())
}

fn Phrase.is_figure(self) -> Bool { @form is :level(_, _) }
