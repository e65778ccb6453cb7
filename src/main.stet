// The command line: reads the files, and prints what the other modules make of them.
import cli
import io
import system
import ./quote { Quote }

// Shows whether a translation job's discounted matches really took less effort.
data Options { quote: cli.File }

Options is cli.Cli { quote as "QUOTE" }

// `exit_code` is 1 for input that makes no sense, 2 for a file that can't be read, and 3 for
// output that was lost.
data Failure { exit_code: u8, message: Text }

fn read_quote(file: cli.File) -> Quote {
  source = io.read(file.path()) catch e { fail Failure { exit_code: 2, message: "{e}" } }
  quote.parse(source) catch e { fail Failure { exit_code: 1, message: "{file}: {e.reason}" } }
}

fn run(options: Options) {
  output = "{read_quote(options.quote).sentences.size.with_noun("sentence")}\n"
  io.with_stdout(print => print(output)) catch e {
    fail Failure { exit_code: 3, message: "the output is incomplete: {e}" }
  }
}

fn main() -> u8 {
  options = cli.read<Options>("discount-cost") catch e { return cli.report(e) }
  run(options) catch failure {
    return io.report(failure.exit_code, "discount-cost: {system.unquoted_line(failure.message)}")
  }

  0
}
