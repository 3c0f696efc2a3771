// claimcheck REPORT --glossary FILE --table FILE... --period PERIOD
import cli
import io
import system
import ./audit { Review }
import ./figures { Figures }
import ./findings
import ./glossary
import ./output
import ./periods
import ./reading { Setting }
import ./reviewed
import ./sheets
import ./vocabulary

// Tests the claims in a board report against the figures supplied with it. Exits with 0 if every
// claim is confirmed, 1 if any is unsupported, 3 if some are only unchecked, and 2 for bad input.
// An unchecked sentence that you've reviewed doesn't count.
data Options {
  report: cli.File,              // the commentary, as plain text or Markdown
  glossary: cli.File,            // a CSV file with the columns measure, aliases, unit and better
  tables: Tables,                // a CSV file of figures. Repeat the option for each file
  period: Text,                  // the period being reported, such as "Q3 2026"
  against: Against = :previous,  // what a change is measured from, where the text doesn't say
  all: Bool,                     // list the confirmed sentences too
  reviewed: cli.File?,           // sentences, one on each line, to print in short if unchecked
}

type Tables = List<cli.File> where it.size > 0
type Against = previous | year

Options is cli.Cli {
  report as "REPORT",
  glossary as "-g --glossary FILE",
  tables as "-t --table FILE",
  period as "-p --period PERIOD",
  against as "--against",
  all as "-a --all",
  reviewed as "--reviewed FILE"
}

data Failure { message: Text }

const trouble_code: u8 = 2

fn read(file: cli.File) -> Text {
  io.read_text(file.path()) catch e { fail Failure { message: e.unquoted() } }
}

fn read_reviewed(file: cli.File?) -> Set<Text>? { reviewed.parse(read(try file)) }

fn located(file: cli.File, mistake: sheets.Mistake) -> Failure {
  Failure { message: "{file.text()}, row {mistake.row}: {mistake.message}" }
}

fn run(options: Options) -> u8 {
  // What's printed is the whole write-up of the report's reviews, and the exit code is theirs too.
  claim if succeeds {
    any audit.audit(_, _, _, _) returned reviews {
      any read_reviewed(file) returned by_hand {
        file == options.reviewed
          and io.printed()
            == output.render(options.report.text(), reviews, options.all, by_hand).bytes
          and result == exit_code(reviews, by_hand)
      }
    }
  }

  period = periods.parse(options.period) else fail Failure {
    message: "--period "
      + (periods.financial_month_mistake(options.period)
        else "has to be a period such as \"Q3 2026\", \"Sep 2026\" or FY26"),
  }

  measures = glossary.parse(read(options.glossary)) catch sheets.Mistake(mistake) {
    fail located(options.glossary, mistake)
  }

  var tables = Figures.new()
  for file in options.tables {
    tables.add_table(file.text(), read(file), measures) catch sheets.Mistake(mistake) {
      fail located(file, mistake)
    }
  }

  baseline = if options.against is :year { vocabulary.Baseline.back(:year) } else { :previous }
  setting = Setting { division: figures.group, period, baseline }
  reviews = audit.audit(read(options.report), measures, tables, setting)
  by_hand = read_reviewed(options.reviewed)
  text = output.render(options.report.text(), reviews, options.all, by_hand)
  io.with_stdout(add => add(text)) catch e {
    fail Failure { message: "the output is incomplete: {e.unquoted()}" }
  }

  exit_code(reviews, by_hand)
}

fn exit_code(reviews: [Review], by_hand: Set<Text>?) -> u8 {
  claim (result == 0)
    == reviews.all(review => review.verdict() is :confirmed or reviewed.is_excused(review, by_hand))
  claim (result == 1) == reviews.any(review => review.verdict() is :unsupported)
  claim result is 0 | 1 | 3

  counted = reviews.filter_map(review => if reviewed.is_excused(review, by_hand) {
    none
  } else {
    some(review.verdict())
  })

  match findings.worst(counted) {
    :confirmed => 0
    :unsupported => 1
    :unchecked => 3
  }
}

fn main() -> u8 {
  options = cli.read<Options>("claimcheck") catch e { return cli.report(e) }
  run(options) catch failure {
    io.report(trouble_code, "claimcheck: {system.unquoted_line(failure.message)}")
  }
}
