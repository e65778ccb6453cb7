// The command line: reads the files, and prints what the other modules make of them.
import cli
import io
import system
import ./document { words_in }
import ./events { Event, InvalidEvent }
import ./folders { Folder }
import ./history { History }
import ./ledger { Ledger, Work }
import ./pay { HourlyRate }
import ./pool_report
import ./quote { Quote, quoted_words }
import ./report
import ./switching

spec fn has_no_refusal() -> Bool {
  quote.parse never failed
    and events.parse never failed
    and Ledger.apply never failed
    and folders.check never failed
}

// Nothing but help is printed unless every quote and every event that was read made sense, and any
// jobs could be pooled.
claim never uses Stdout except [io.with_stdout, cli.read, cli.report]
claim before io.with_stdout(_) { quote.parse returned _ and has_no_refusal() }

// Shows whether a translation job's discounted matches really took less effort.
type Command =
  | report(quote: cli.File, log: cli.FileOrDash, ReportOptions)  // compare each band's time and fee
  | history(quote: cli.File, log: cli.FileOrDash, HistoryOptions)  // list each sentence's events
  | pool(folders: FolderNames, ReportOptions)  // report on several jobs together

// Each holds a job's quote.json and log.jsonl.
type FolderNames = List<cli.File> where it.size > 0

type TimeLimit = Duration
  where it >= 1s and it == Duration.from_seconds(it.seconds()), "must be whole seconds, from 1s up"

const default_idle: TimeLimit = 5m

data ReportOptions {
  hourly: HourlyRate?,  // judge against this rate, and not what the full-rate sentences earned
  idle: TimeLimit = default_idle,  // the most that one pause counts for
  glance: TimeLimit?,  // leave out visits up to this long with no edit or confirmation
}

data HistoryOptions {
  sentence: Text?,                 // show only this sentence
  idle: TimeLimit = default_idle,  // the most that one pause counts for
  glance: TimeLimit?,              // leave out visits up to this long with no edit or confirmation
}

Command is cli.Cli
HistoryOptions is cli.Cli { sentence as "--sentence ID" }
ReportOptions is cli.Cli { hourly as "--hourly RATE" }

// `exit_code` is 1 for input that makes no sense, 2 for a wrong option or a file that can't be
// read, and 3 for output that was lost.
data Failure { exit_code: u8, message: Text }

const huge_shortfall = Failure { exit_code: 1, message: "a shortfall is too large to work with" }

// `name` is what a message calls the log, and `path` is none for standard input.
data LogFile { name: Text, path: Path? }

fn LogFile.new(file: cli.FileOrDash) -> LogFile { LogFile { name: file.text(), path: file.path() } }

fn read_quote(name: Str, path: Path) -> Quote {
  source = io.read(path) catch e { fail Failure { exit_code: 2, message: "{e}" } }
  quote.parse(source) catch e { fail Failure { exit_code: 1, message: "{name}: {e.reason}" } }
}

// Calls `after_each` with every event, once the ledger has applied it.
fn replay(
  job: Quote,
  log: LogFile,
  idle: TimeLimit,
  glance: TimeLimit?,
  after_each: fn(Ledger, Event),
) -> Work {
  // At the end of any log, the editor holds exactly the words that were quoted.
  claim before Ledger.finish(last) {
    every sentence: Int {
      words_in(last.document.segments, sentence) == quoted_words(job, sentence)
    }
  }

  claim if succeeds { events.parse never failed and Ledger.apply never failed }

  // A log that's replayed alone has no pause cut short.
  claim before Ledger.apply(ledger, _) { ledger.stopwatch.cut_at is none }

  var ledger = Ledger.new(job, idle.seconds(), glance?.seconds()), line_number = 0
  io.reader_or_stdin(log.path).each_line(line => {
    line_number += 1
    if line.trim().is_empty() { return }
    event = events.parse(line)
    ledger.apply(event)
    after_each(ledger, event)
  }) catch e {
    fail match e {
      InvalidEvent(invalid) => Failure {
        exit_code: 1,
        message: "{log.name}: line {line_number}: {invalid.reason}",
      }
      io.Error(unreadable) => Failure { exit_code: 2, message: "{unreadable}" }
    }
  }

  ledger.finish()
}

fn report_text(job: Quote, log: LogFile, options: ReportOptions) -> Text {
  claim before Ledger.new(_, idle_limit, glance_limit) {
    idle_limit == options.idle.seconds() and glance_limit == options.glance?.seconds()
  }

  claim before report.render(_, _, hourly) { hourly == options.hourly }

  work = replay(job, log, options.idle, options.glance, (_, _) => {})
  report.render(job, work, options.hourly) catch pay.TooLarge(_) { fail huge_shortfall }
}

fn history_text(job: Quote, log: LogFile, options: HistoryOptions) -> Text {
  claim before Ledger.new(_, idle_limit, glance_limit) {
    idle_limit == options.idle.seconds() and glance_limit == options.glance?.seconds()
  }

  var wanted = List<Size>()
  for at, sentence in job.sentences {
    if options.sentence is none or options.sentence == sentence.id { wanted.push(at) }
  }

  if options.sentence is some(id) and wanted.is_empty() {
    fail Failure { exit_code: 2, message: "the quote has no sentence \"{id}\"" }
  }

  var recorded = History.new(job)
  work = replay(
    job,
    log,
    options.idle,
    options.glance,
    (ledger, event) => recorded.record(ledger, event),
  )
  recorded.render(job, work, wanted)
}

// The log is replayed alone, so that it's refused just as `report` would refuse it.
fn read_folder(folder: cli.File, idle: TimeLimit) -> Folder {
  name = folder.text()
  job = read_quote("{name}/quote.json", "{folder.path()}/quote.json")
  log = LogFile { name: "{name}/log.jsonl", path: "{folder.path()}/log.jsonl" }
  var logged = List<Event>()
  _ = replay(job, log, idle, none, (_, event) => logged.push(event))
  Folder { name, quote: job, events: logged }
}

fn pool_text(names: FolderNames, options: ReportOptions) -> Text {
  claim before switching.replay(_, idle_limit, glance_limit) {
    idle_limit == options.idle.seconds() and glance_limit == options.glance?.seconds()
  }

  claim if succeeds { quote.parse returned _ and has_no_refusal() }
  claim before switching.replay(pooled, _, _) {
    pooled.size == names.size
      and last folders.check(checked) returned _
      and identical(checked, pooled)
  }

  claim before pool_report.render(_, hourly) { hourly == options.hourly }

  var given = List<Folder>()
  for name in names { given.push(read_folder(name, options.idle)) }

  folders.check(given) catch clash { fail Failure { exit_code: 1, message: clash.reason } }

  jobs = switching.replay(given, options.idle.seconds(), options.glance?.seconds())
  pool_report.render(jobs, options.hourly) catch pay.TooLarge(_) { fail huge_shortfall }
}

fn run(command: Command) {
  output = match command {
    :report(quote_file, log, options) =>
      report_text(read_quote(quote_file.text(), quote_file.path()), LogFile(log), options)
    :history(quote_file, log, options) =>
      history_text(read_quote(quote_file.text(), quote_file.path()), LogFile(log), options)
    :pool(names, options) => pool_text(names, options)
  }

  io.with_stdout(print => print(output)) catch e {
    fail Failure { exit_code: 3, message: "the output is incomplete: {e}" }
  }
}

fn main() -> u8 {
  command = cli.read<Command>("discount-cost") catch e { return cli.report(e) }
  run(command) catch failure {
    return io.report(failure.exit_code, "discount-cost: {system.unquoted_line(failure.message)}")
  }

  0
}
