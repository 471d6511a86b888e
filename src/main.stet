// access-check PUBLISHERS HOLDINGS SAMPLES
//
// Checks the journal years that a library pays for against what the publishers' sites deliver.
import cli
import client
import io
import printf
import settings
import sockets
import system
import time { Date }
import web { Http }
import ./audit { Audit, Outcome }
import ./catalog { Catalog }
import ./cover
import ./details
import ./pace
import ./publisher { BadInput, Config }
import ./report
import ./visitor

// Every request goes through the one function that waits for its turn, and a publisher's pace is
// only started as the input is loaded.
claim never uses Http.send except [visitor.Visitor.send]
claim never uses pace.Pace.new except [load]

// Checks promised journal years against what the publishers deliver.
data Options {
  publishers: cli.File,      // JSON: each publisher's site, request limit and free articles
  holdings: cli.File,        // CSV: publisher, journal, from, to, embargo
  samples: cli.File,         // CSV: publisher, journal, date, volume, issue, article
  every_issue: Bool,         // test every issue, and infer none
  skip_covered: Bool,        // leave out closed issues that open at another publisher
  details: cli.File?,        // also save every issue's result here, as CSV
  patience: Patience = 10m,  // how long to wait for a site that's down or asks for a pause
  quiet: Bool,               // don't report progress
}

Options is cli.Cli {
  publishers as "PUBLISHERS", holdings as "HOLDINGS", samples as "SAMPLES", quiet as "-q --quiet"
}

type Patience = Duration where it >= 0s, "can't be negative"

table Exit    | code: u8 {
  all_open    | 0
  complaints  | 1
  bad_input   | 2
  unsettled   | 3
  output_lost | 4
}

fn load(options: Options, today: Date) -> List<Audit> {
  if options.details is some(output) { check_output(output, options) }

  config = settings.load(
    () => settings.read_json<Config>(cli.given<Options>().publishers.path())
  ) catch e {
    fail BadInput { message: "{e}" }
  }

  publishers = config.to_publishers() catch e { fail in_file(options.publishers, e) }

  var catalog = Catalog.new(publishers)
  holdings = read_text(options.holdings)
  catalog.add_holdings(holdings) catch e { fail in_file(options.holdings, e) }
  samples = read_text(options.samples)
  catalog.add_samples(samples) catch e { fail in_file(options.samples, e) }

  catalog.journals(today).map(((site, journals)) => Audit.new(site, journals, options.patience))
}

fn check_output(output: cli.File, options: Options) {
  for input in [options.publishers, options.holdings, options.samples] {
    is_input = io.is_same_file(output.path(), input.path()) catch e {
      fail BadInput { message: "{e.unquoted()}" }
    }

    if is_input {
      fail BadInput { message: "--details would overwrite {input.text()}" }
    }
  }
}

fn read_text(file: cli.File) -> Text {
  io.read_text(file.path()) catch e { fail BadInput { message: "{e.unquoted()}" } }
}

fn in_file(file: cli.File, problem: BadInput) -> BadInput {
  BadInput { message: "{file.text()}: {problem.message}" }
}

fn check_all(edit audits: [Audit], options: Options) -> List<Outcome> {
  claim if not options.skip_covered { cover.resolve never called }

  // No publisher, journal or issue is lost on the way to the report, and no result is changed.
  claim audit.all_continue(audits, old audits) and audit.tell_of(result, audits)

  // A gap is left out only on request, and only if the issue opened elsewhere.
  claim cover.are_truly_filled(result)
  claim if not options.skip_covered {
    every outcome in result { not outcome.has_row(row => row.filled_by is not none) }
  }

  // The report says why a request failed, so the client needn't log it.
  with Http = client.new_pool(quiet: true) {
    audit.check_all(
      edit audits,
      if options.every_issue { :every_issue } else { :yearly },
      (name, title) => {
        if not options.quiet {
          io.print_error(printf.replace_control_chars("checked {name}: {title}"))
        }
      },
    )

    if options.skip_covered {
      cover.resolve(edit audits)
    } else {
      audits.map(done => done.outcome())
    }
  }
}

// Some issue is closed, and hasn't opened elsewhere.
spec fn has_gap(outcomes: [Outcome]) -> Bool {
  any outcome in outcomes {
    outcome.has_row(row => row.status.verdict() == :closed and row.filled_by is none)
  }
}

// Every journal and promised year has a sample, and every issue is open, or closed but open
// elsewhere, or isn't owed to us even in part.
spec fn is_all_well(outcomes: [Outcome]) -> Bool {
  every outcome in outcomes {
    every journal in outcome.journals {
      not journal.rows.is_empty()
        and journal.unlisted_years.is_empty()
        and every row in journal.rows {
          row.status.verdict() == :open
            or (row.status.verdict() == :closed and row.filled_by is not none)
            or row.status is :waiting | :not_paid_for
        }
    }
  }
}

// The numbers are written out, since scripts rely on them.
spec fn is_code_for(code: u8, outcomes: [Outcome]) -> Bool {
  (code == 0) == is_all_well(outcomes) and (code == 1) == has_gap(outcomes) and code is 0 | 1 | 3
}

fn exit_for(outcomes: [Outcome]) -> Exit {
  claim is_code_for(result.code, outcomes)

  if outcomes.any(outcome => outcome.count(row => row.is_complaint()) > 0) { return :complaints }
  if outcomes.all(outcome => outcome.journals.all(journal => journal.is_settled())) {
    :all_open
  } else {
    :unsettled
  }
}

fn report_error(exit: Exit, message: Str) -> u8 {
  io.report(exit.code, "access-check: {system.unquoted_line(message)}")
}

// Returns the exit code.
fn write_reports(outcomes: [Outcome], today: Date, options: Options) -> u8 {
  claim if io.save failed _ or io.write_stdout failed _ {
    result == 4
  } else {
    is_code_for(result, outcomes)
  }

  claim io.write_stdout called
  claim options.details is none or io.save called

  var exit_code = exit_for(outcomes).code

  // Either output is still written if the other is lost.
  if options.details is some(output) {
    io.save(output.path(), details.text(outcomes)) catch e {
      exit_code = report_error(:output_lost, "the details weren't saved: {e.unquoted()}")
    }
  }

  io.write_stdout(report.text(outcomes, today)) catch e {
    exit_code = report_error(:output_lost, "the report is incomplete: {e.unquoted()}")
  }

  exit_code
}

fn main() -> u8 {
  // The report, the details and the exit code are those of what the check returned.
  claim before report.text(told, _) { last check_all returned found and told == found }
  claim before details.text(told) { last check_all returned found and told == found }
  claim check_all never called
    or (result == 4 and (io.save failed _ or io.write_stdout failed _))
    or (last check_all returned found and is_code_for(result, found))

  options = cli.read<Options>("access-check") catch e { return cli.report(e) }
  today = time.date(Clock.now())
  var audits = load(options, today) catch e { return report_error(:bad_input, e.message) }

  // A check can take hours, so one that's interrupted still reports what it has found.
  (outcomes, received) =
    sockets.until_signal([:int, :term, :hup], 30s, () => check_all(edit audits, options))
  exit_code = write_reports(outcomes, today, options)
  if received is some(signal) { Signals.exit_with_signal(signal) }
  exit_code
}
