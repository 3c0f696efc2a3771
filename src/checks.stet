// Puts a claim that has been read to the judge, once for each division that it's about.
import ./figures { Figures }
import ./findings { Finding, Verdict }
import ./judge
import ./phrases { Several }
import ./reading { Claim }
import ./statements { Meaning, Statement, Subject }
import ./truth

// `division` is given if it's one of several that the words are about.
pub data Checked { words: Text, finding: Finding, division: Text? = none }

spec fn covers(several: Several, division: Text) -> Bool {
  if several is :named(names) { names.has(division) } else { true }
}

// The verdict that a statement deserves on one division's own figures.
spec fn deserved(statement: Statement, division: Text, tables: Figures) -> Verdict {
  subject = Subject {
    measure: statement.subject.measure,
    division,
    period: statement.subject.period,
  }

  truth.of_statement(Statement { subject, assertion: statement.assertion }, tables)
}

pub fn check_claim(made: Claim, tables: Figures) -> List<Checked> {
  spec known = tables.divisions.values()
  spec is_miscounted = made.several is some(:all(some(count))) and count != known.size

  // No claim vanishes, and one that's miscounted, unclear or in doubt is unchecked throughout.
  claim not result.is_empty()
  claim if is_miscounted or made.meaning is :doubtful(_, _) | :unclear(_) {
    every line in result { line.finding.verdict is :unchecked }
  }

  claim if made.several is none {
    result.size == 1 and result[0].finding == check(made.meaning, tables)
  }

  // Each of several divisions has a line with the verdict that it deserves.
  claim if made.several is some(several)
      and made.meaning is :clear(statement)
      and not is_miscounted {
    every division in known {
      if covers(several, division) {
        any line in result {
          line.division == division
            and line.finding.verdict == deserved(statement, division, tables)
        }
      }
    }
  }

  // No division's figures are ever hidden behind the others' or the group's.
  claim if made.several is some(several)
      and made.meaning is :clear(statement) | :sufficient(statement, _)
      and result.all(line => line.finding.verdict is :confirmed) {
    known.size > 0 and every division in known {
      if covers(several, division) { deserved(statement, division, tables) is :confirmed }
    }
  }

  words = made.words
  if made.several is some(several) and made.meaning is not :unclear(_) {
    divisions = divisions_among(several, tables)
    if divisions.is_empty() or (several is :all(some(count)) and count != divisions.size) {
      found = if divisions.is_empty() {
        "no divisions"
      } else {
        divisions.size.with_noun("division", "divisions")
      }

      return [Checked { words, finding: Finding.unchecked("the tables have {found}") }]
    }

    return check_divisions(made, divisions, tables)
  }

  [Checked { words, finding: check(made.meaning, tables) }]
}

// In the order that the tables first have them.
fn divisions_among(several: Several, tables: Figures) -> List<Text> {
  claim every division in tables.divisions.values() {
    result.has(division) == covers(several, division)
  }

  known = tables.divisions.values()
  if several is :named(names) { known.filter(name => names.has(name)) } else { known }
}

spec fn is_judged_alone(line: Checked, division: Text, meaning: Meaning, tables: Figures) -> Bool {
  verdict = line.finding.verdict
  line.division == division and match meaning {
    :clear(statement) => verdict == deserved(statement, division, tables)
    :sufficient(statement, _) if deserved(statement, division, tables) is :confirmed =>
      verdict is :confirmed
    else => verdict is :unchecked
  }
}

fn check_divisions(made: Claim, divisions: [Text], tables: Figures) -> List<Checked> {
  claim result.size == divisions.size
  claim every at, division in divisions {
    is_judged_alone(result[at], division, made.meaning, tables)
  }

  var lines = List<Checked>()
  for at, division in divisions {
    invariant lines.size == at
    invariant every done in 0..at {
      is_judged_alone(lines[done], divisions[done], made.meaning, tables)
    }

    finding = check(meaning_for(division, made.meaning), tables)
    lines.push(Checked { words: made.words, finding, division })
  }

  lines
}

fn meaning_for(division: Text, meaning: Meaning) -> Meaning {
  match meaning {
    :clear(statement) => :clear(statement_for(division, statement))
    :sufficient(statement, why) => :sufficient(statement_for(division, statement), why)
    :doubtful(statement, why) => :doubtful(statement_for(division, statement), why)
    :unclear(_) => meaning
  }
}

fn statement_for(division: Text, statement: Statement) -> Statement {
  Statement { ..statement, subject: Subject { ..statement.subject, division } }
}

fn check(meaning: Meaning, tables: Figures) -> Finding {
  // A claim that's unclear or in doubt is unchecked, whatever the figures are.
  claim meaning is :clear(_) | :sufficient(_, _) or result.verdict is :unchecked

  // A clear one gets the verdict that it deserves, and keeps the judge's words and cells.
  claim if meaning is :clear(statement) {
    result.verdict == truth.of_statement(statement, tables)
      and result == judge.judge(statement, tables)
  }

  // "Again" is confirmed if the period before bears it out, and is otherwise unchecked.
  claim if meaning is :sufficient(statement, _) {
    result.verdict is not :unsupported
      and (result.verdict is :confirmed) == (truth.of_statement(statement, tables) is :confirmed)
  }

  match meaning {
    :clear(statement) => judge.judge(statement, tables)
    :sufficient(statement, why) | :doubtful(statement, why) => {
      likeliest = judge.judge(statement, tables)
      if meaning is :sufficient(_, _) and likeliest.verdict is not :unsupported { return likeliest }
      Finding.unchecked("{why}. For reference: {likeliest.shows}", likeliest.cells)
    }
    :unclear(why) => Finding.unchecked(why)
  }
}
