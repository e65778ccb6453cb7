// The command line: reads the files, and prints what the other modules make of them.
import cli
import io
import system
import ./events { InvalidEvent }
import ./ledger { Ledger, Work }
import ./pay { HourlyRate }
import ./quote { Quote }
import ./report

// Shows whether a translation job's discounted matches really took less effort.
type Command =
  | report(quote: cli.File, log: cli.FileOrDash, ReportOptions)  // compare each band's time and fee

type IdleLimit = Duration
  where it >= 1s and it == Duration.from_seconds(it.seconds()), "must be whole seconds, from 1s up"

const default_idle: IdleLimit = 5m

data ReportOptions {
  hourly: HourlyRate?,  // judge against this rate, and not what the full-rate sentences earned
  idle: IdleLimit = default_idle,  // the most that one pause counts for
}

Command is cli.Cli
ReportOptions is cli.Cli { hourly as "--hourly RATE" }

// `exit_code` is 1 for input that makes no sense, 2 for a file that can't be read, and 3 for
// output that was lost.
data Failure { exit_code: u8, message: Text }

fn read_quote(file: cli.File) -> Quote {
  source = io.read(file.path()) catch e { fail Failure { exit_code: 2, message: "{e}" } }
  quote.parse(source) catch e {
    fail Failure { exit_code: 1, message: "{file.text()}: {e.reason}" }
  }
}

fn replay(job: Quote, log: cli.FileOrDash, idle: IdleLimit) -> Work {
  var ledger = Ledger.new(job, idle.seconds()), line_number = 0
  io.reader_or_stdin(log.path()).each_line(line => {
    line_number += 1
    if not line.trim().is_empty() { ledger.apply(events.parse(line)) }
  }) catch e {
    fail match e {
      InvalidEvent(invalid) => Failure {
        exit_code: 1,
        message: "{log.text()}: line {line_number}: {invalid.reason}",
      }
      io.Error(unreadable) => Failure { exit_code: 2, message: "{unreadable}" }
    }
  }

  ledger.finish()
}

fn output_of(command: Command) -> Text {
  match command {
    :report(quote_file, log, options) => {
      job = read_quote(quote_file)
      report.render(job, replay(job, log, options.idle), options.hourly) catch pay.TooLarge(_) {
        fail Failure { exit_code: 1, message: "a shortfall is too large to work with" }
      }
    }
  }
}

fn run(command: Command) {
  output = output_of(command)
  io.with_stdout(print => print(output)) catch e {
    fail Failure { exit_code: 3, message: "the output is incomplete: {e}" }
  }
}

fn main() -> u8 {
  command = cli.read<Command>("discount-cost") catch e { return cli.report(e) }
  run(command) catch failure {
    return io.report(failure.exit_code, "discount-cost: {system.unquoted_line(failure.message)}")
  }

  0
}
