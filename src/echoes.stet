// Finds the phrase that a word such as "again" or "remains" qualifies, and what it adds to that.
part of phrases

import ./statements { Meaning, Statement, Subject }

fn Parser.attach_echo(edit self, word: Word) {
  found = if word.term is :again {
    @repeated_phrase(word)
  } else {
    @parsed.phrases.find_where(phrase => phrase.end > word.end and not phrase.is_reference())
  }

  at = found else {
    add_in_order(edit @parsed.named.strays, word)
    if @is_trailing() { add_in_order(edit @parsed.trailing.strays, word) }
    return
  }

  is_subject = @is_subject(@parsed.phrases[at], word)

  // A streak speaks of the period before already, and so do "flat" and "unchanged".
  edit phrase = @parsed.phrases[at]
  if phrase.form is not :streak(_, _) | :change(Change { relation: :equal, is_ongoing: true, .. }) {
    phrase.echoes.push(word)
    if is_subject { phrase.echoes_size = true }
  }
}

// Whether a phrase has a change that's the subject of what `echo` repeats. It is in "growth was
// again 5%", but not in "sales again saw growth of 5%" or "£5m, an increase of 5% again".
fn Parser.is_subject(self, phrase: Phrase, echo: Word) -> Bool {
  start = @words.partition_point(word => word.start < phrase.start)
  end = @words.partition_point(word => word.start < phrase.end)
  noun = start + (@terms[start..end].find_where(term => term is :noun(_)) else return false)
  for at in noun + 1..end {
    if @terms[at] is :link(:was) or @spelling(at) is "exceed" | "exceeded" { return true }
  }

  // The verb comes later in "growth of 5% was again reported", and "growth again at 5%" has none.
  echo.start > @words[noun].start
    and not @follows_verb(noun)
    and (@terms[end..].has(:link(:was))
      or @terms[noun..end].any(term => term is :link(:at) | :compared(_)))
}

// Whether the word at `at` comes after a verb, as "growth" does in "sales saw growth" and "sales
// are in growth".
fn Parser.follows_verb(self, at: Size) -> Bool {
  @terms[..at].has(:link(:was))
    or (at > 0 and @fillers_before(at).any(word => not vocabulary.noun_openers.has(word)))
}

fn add_in_order(edit words: List<Word>, word: Word) {
  words.insert(words.partition_point(each => each.start < word.start), word)
}

// Whether it only gives the figure that's compared with, as "from £5m" does.
fn Phrase.is_reference(self) -> Bool { @form is :level(_, some(_)) }

// "Again" may come before its phrase, inside it or after it.
fn Parser.repeated_phrase(self, again: Word) -> Size? {
  phrases = @parsed.phrases
  next = @words.partition_point(word => word.start < again.start)
  previous_end = @words[..next].last()?.end
  is_before_participle = next < @words.size and @spelling(next).ends_with("ing")

  around = phrases.find_where(phrase => phrase.start < again.start < phrase.end)
  just_before = phrases.find_where(phrase => phrase.end == previous_end and not phrase.is_figure())
  later = phrases.find_where(phrase => phrase.start > again.start and not phrase.is_figure())
  earlier =
    phrases.find_last_where(phrase => phrase.start < again.start and not phrase.is_reference())

  // In "rose 5% again beating budget", it's the budget that was beaten again.
  beside = if is_before_participle { later else just_before } else { just_before else later }
  around else beside else earlier else phrases.find_where(phrase => not phrase.is_reference())
}

fn Phrase.is_figure(self) -> Bool { @form is :level(_, _) }

// Whether a phrase says one clear thing of the period before, as a record and "up on Q1" don't.
pub fn Phrase.can_move_back(self, has_fixed_baseline: Bool) -> Bool {
  @form is not :place(_, :ever | :since(_) | :last(_, _))
    and not (has_fixed_baseline and uses_baseline(self))
}

// Whether `then` says of the period before what `now` says, with or without the size of a change
// or a gap.
spec fn is_same_before(now: Statement, then: Statement, keeps_size: Bool) -> Bool {
  then.subject.measure == now.subject.measure
    and then.subject.division == now.subject.division
    and then.subject.period.length == now.subject.period.length
    and then.subject.period.number == now.subject.period.number - 1
    and match (now.assertion, then.assertion) {
      (:comparison(a), :comparison(b)) if not keeps_size => b.reference == a.reference
        and if a.has_minus() {
          if a.reads_two_ways() { b == a } else { b.relation is :moved(:down) and b.extent is none }
        } else {
          b.relation == a.relation and b.extent is none
        }
      else => then.assertion == now.assertion
    }
}

// What a word such as "again" adds to a claim: that the same held in the period before.
pub fn echo_of(meaning: Meaning, term: Term, can_move_back: Bool, keeps_size: Bool) -> Meaning {
  // It's as clear as the claim that it qualifies, and only "again" can't be refuted.
  claim (result is :clear(_) | :sufficient(_, _)) == (meaning is :clear(_) and can_move_back)
    or meaning is :sufficient(_, _)
  claim if meaning is :clear(now) and result is :clear(then) | :sufficient(then, _) {
    (result is :sufficient(_, _)) == (term is :again) and is_same_before(now, then, keeps_size)
  }

  (:clear(statement) | :doubtful(statement, _)) = meaning else return meaning
  period = statement.subject.period.back(1)
  if not can_move_back { return :unclear("it's unclear what it says of {period}") }

  before = Statement {
    subject: Subject { ..statement.subject, period },
    assertion: match statement.assertion {
      :comparison(comparison) if not keeps_size => :comparison(comparison.of_any_size())
      else => statement.assertion
    },
  }

  if meaning is :doubtful(_, why) { return :doubtful(before, why) }
  if term is :again {
    :sufficient(before, "it may look further back than {period}")
  } else {
    :clear(before)
  }
}
