// The command line: reads the files, and prints what the other modules make of them.
import cli
import io
import system
import ./document { words_in }
import ./events { Event, InvalidEvent }
import ./folders { Folder }
import ./history { History }
import ./ledger { Ledger }
import ./pay { HourlyRate }
import ./pool_report
import ./quote { Quote, quoted_words }
import ./report
import ./stopwatch { Limits }
import ./switching

spec fn has_no_refusal() -> Bool {
  quote.parse never failed
    and events.parse never failed
    and Ledger.apply never failed
    and folders.check never failed
}

// Nothing but help is printed unless every quote and every event that was read made sense, and any
// jobs could be pooled.
claim never uses Stdout except [io.with_stdout, cli.read, cli.report]
claim before io.with_stdout(_) { quote.parse returned _ and has_no_refusal() }

// Shows whether a translation job's discounted matches really took less effort.
type Command =
  // compare each band's time and fee
  | report(quote: cli.File, log: cli.FileOrDash, ReportOptions, LimitOptions)
  // list each sentence's events
  | history(quote: cli.File, log: cli.FileOrDash, HistoryOptions, LimitOptions)
  // report on several jobs together
  | pool(folders: FolderNames, ReportOptions, LimitOptions)

// Each holds a job's quote.json and log.jsonl.
type FolderNames = List<cli.File> where it.size > 0

type TimeLimit = Duration
  where it >= 1s and it == Duration.from_seconds(it.seconds()), "must be whole seconds, from 1s up"

const default_idle: TimeLimit = 5m

data LimitOptions {
  idle: TimeLimit = default_idle,  // the most that one pause counts for
  glance: TimeLimit?,              // leave out visits up to this long with no edit or confirmation
}

data ReportOptions {
  hourly: HourlyRate?,  // judge against this rate, and not what the full-rate sentences earned
}

data HistoryOptions {
  sentence: Text?,  // show only this sentence
}

Command is cli.Cli
HistoryOptions is cli.Cli { sentence as "--sentence ID" }
ReportOptions is cli.Cli { hourly as "--hourly RATE" }

fn LimitOptions.in_seconds(self) -> Limits {
  Limits { idle: @idle.seconds(), glance: @glance?.seconds() }
}

// `exit_code` is 1 for input that makes no sense, 2 for a wrong option or a file that can't be
// read, and 3 for output that was lost.
data Failure { exit_code: u8, message: Text }

const huge_shortfall = Failure { exit_code: 1, message: "a shortfall is too large to work with" }

// `name` is what a message calls the log, and `path` is none for standard input.
data LogFile { name: Text, path: Path? }

fn LogFile.new(file: cli.FileOrDash) -> LogFile { LogFile { name: file.text(), path: file.path() } }

fn read_quote(name: Str, path: Path) -> Quote {
  source = io.read(path) catch e { fail Failure { exit_code: 2, message: "{e}" } }
  quote.parse(source) catch e { fail Failure { exit_code: 1, message: "{name}: {e.reason}" } }
}

// Calls `after_each` with every event, once the ledger has applied it.
fn replay(job: Quote, log: LogFile, limits: Limits, after_each: fn(Ledger, Event)) -> Ledger {
  // At the end of any log, the editor holds exactly the words that were quoted.
  claim if succeeds {
    every sentence: Int {
      words_in(result.document.segments, sentence) == quoted_words(job, sentence)
    }
  }

  claim if succeeds { events.parse never failed and Ledger.apply never failed }

  // A log that's replayed alone has no pause cut short.
  claim before Ledger.apply(ledger, _) { ledger.stopwatch.cut_at is none }

  var ledger = Ledger.new(job, limits), line_number = 0
  io.reader_or_stdin(log.path).each_line(line => {
    line_number += 1
    if line.trim().is_empty() { return }
    event = events.parse(line)
    ledger.apply(event)
    after_each(ledger, event)
  }) catch e {
    fail match e {
      InvalidEvent(invalid) => Failure {
        exit_code: 1,
        message: "{log.name}: line {line_number}: {invalid.reason}",
      }
      io.Error(unreadable) => Failure { exit_code: 2, message: "{unreadable}" }
    }
  }

  ledger
}

fn report_text(job: Quote, log: LogFile, limits: Limits, options: ReportOptions) -> Text {
  claim before report.render(_, _, hourly) { hourly == options.hourly }

  work = replay(job, log, limits, (_, _) => {}).finish()
  report.render(job, work, options.hourly) catch pay.TooLarge(_) { fail huge_shortfall }
}

fn history_text(job: Quote, log: LogFile, limits: Limits, options: HistoryOptions) -> Text {
  var wanted = List<Size>()
  for at, sentence in job.sentences {
    if options.sentence is none or options.sentence == sentence.id { wanted.push(at) }
  }

  if options.sentence is some(id) and wanted.is_empty() {
    fail Failure { exit_code: 2, message: "the quote has no sentence \"{id}\"" }
  }

  var recorded = History.new(job)
  work = replay(job, log, limits, (ledger, event) => recorded.record(ledger, event)).finish()
  recorded.render(job, work, wanted)
}

// The log is replayed alone, so that it's refused just as `report` would refuse it. No limit
// has a say in that, and the log is timed later, beside the others.
fn read_folder(folder: cli.File) -> Folder {
  name = folder.text()
  job = read_quote("{name}/quote.json", "{folder.path()}/quote.json")
  log = LogFile { name: "{name}/log.jsonl", path: "{folder.path()}/log.jsonl" }
  var logged = List<Event>()
  _ = replay(job, log, Limits { idle: 0 }, (_, event) => logged.push(event))
  Folder { name, quote: job, events: logged }
}

fn pool_text(names: FolderNames, limits: Limits, options: ReportOptions) -> Text {
  claim if succeeds { quote.parse returned _ and has_no_refusal() }
  claim before switching.replay(pooled, _) {
    pooled.size == names.size
      and last folders.check(checked) returned _
      and identical(checked, pooled)
  }

  claim before pool_report.render(_, hourly) { hourly == options.hourly }

  var given = List<Folder>()
  for name in names { given.push(read_folder(name)) }

  folders.check(given) catch clash { fail Failure { exit_code: 1, message: clash.reason } }

  jobs = switching.replay(given, limits)
  pool_report.render(jobs, options.hourly) catch pay.TooLarge(_) { fail huge_shortfall }
}

spec fn are_asked_for(limits: Limits, command: Command) -> Bool {
  asked = match command {
    :report(_, _, _, options) | :history(_, _, _, options) | :pool(_, _, options) => options
  }

  limits.idle == asked.idle.seconds() and limits.glance == asked.glance?.seconds()
}

fn run(command: Command) {
  // Whatever the command, every figure comes from a log that was timed by her --idle and --glance.
  claim before Ledger.finish(ledger) { are_asked_for(ledger.stopwatch.limits, command) }

  output = match command {
    :report(quote_file, log, options, limits) => {
      job = read_quote(quote_file.text(), quote_file.path())
      report_text(job, LogFile(log), limits.in_seconds(), options)
    }
    :history(quote_file, log, options, limits) => {
      job = read_quote(quote_file.text(), quote_file.path())
      history_text(job, LogFile(log), limits.in_seconds(), options)
    }
    :pool(names, options, limits) => pool_text(names, limits.in_seconds(), options)
  }

  io.with_stdout(print => print(output)) catch e {
    fail Failure { exit_code: 3, message: "the output is incomplete: {e}" }
  }
}

fn main() -> u8 {
  command = cli.read<Command>("discount-cost") catch e { return cli.report(e) }
  run(command) catch failure {
    return io.report(failure.exit_code, "discount-cost: {system.unquoted_line(failure.message)}")
  }

  0
}
