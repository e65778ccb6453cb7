// These tests run the real main on a simulated machine.
import server/scenarios { CommandResult, run_command, write_file }
import ./fixtures {
  day, even_quote, log_file, longer_quote, quote_file, small_quote, squeezed, usual_bands,
}

pub const sample_quote: [u8] = embed "../sample/quote.json"
pub const sample_log: [u8] = embed "../sample/log.jsonl"
const sample_report: [u8] = embed "../sample/report.txt"
const sample_history: [u8] = embed "../sample/history.txt"

pub const long_pause = `
  {"at": "2027-01-04T09:00:00Z", "event": "visit", "segment": "1"}
  {"at": "2027-01-04T09:10:00Z", "event": "confirm", "segment": "1"}
  `

const endless_pause = long_pause.replace("2027-01-04T09:10", "9000-01-04T09:10")

const many_places = `
  {"at":"2027-01-04T09:00:00Z","event":"visit","segment":"2"}
  {"at":"2027-01-04T09:00:00Z","event":"suggestion","segment":"2","similarity":87.333}
  {"at":"2027-01-04T09:00:05Z","event":"suggestion","segment":"2","similarity":66.66666666666667}
  {"at":"2027-01-04T09:00:40Z","event":"confirm","segment":"2"}
  `

pub fn with_machine(scene: fn()) { scenarios.run(main, autostart: false, scene) }

// The machine starts with these two files, named "quote" and "log".
pub fn with_job(quoted: [u8], log: [u8], scene: fn()) {
  with_machine(() => {
    write_file("quote", quoted)
    write_file("log", log)
    scene()
  })
}

pub fn with_sample(scene: fn()) { with_job(sample_quote, sample_log, scene) }

// Writes a job's folder, for `pool`.
pub fn write_job(folder: Str, quoted: [u8], log: [u8]) {
  write_file("{folder}/quote.json", quoted)
  write_file("{folder}/log.jsonl", log)
}

pub fn refused(exit_code: u8, message: Str) -> CommandResult {
  CommandResult { exit_code, stderr: "discount-cost: {message}\n" }
}

test "the sample's report, from a file or from standard input" with scenarios {
  with_sample(() => {
    expected = CommandResult { stdout: sample_report.utf8_lossy() }
    expect run_command("report quote log") == expected
    spaced = sample_log.utf8_lossy().replace("\n", "\r\n \r\n")
    expect run_command("report quote -", input: spaced) == expected
  })
}

test "the sample's history, whole or for one sentence" with scenarios {
  with_sample(() => {
    whole = sample_history.utf8_lossy()
    expect run_command("history quote log") == CommandResult { stdout: whole }
    last = run_command("history quote log --sentence 10").stdout
    expect last.starts_with("Sentence 10: ") and whole.ends_with(last)
    first = run_command("history quote log --sentence 1").stdout
    expect whole.starts_with("{first}\nSentence 2: ")
    expect run_command("history quote log --sentence 2a")
      == refused(2, `the quote has no sentence "2a"`)
  })
}

test "the options set the benchmark and the idle limit" with scenarios {
  with_sample(() => {
    output = run_command("report quote log --hourly 60 --idle 30s").stdout
    expect output.contains("Against 60.00 an hour, which is your own rate:\n")
    expect output.contains("Note: 5:26 of long pauses was left out.\n")
    expect run_command("report quote log --hourly 0")
      == refused(2, "--hourly: must be above 0 (see --help)")
    expect run_command("report quote log --idle {each("0s", "1.5s")}")
      == refused(2, "--idle: must be whole seconds, from 1s up (see --help)")
  })
}

test "the history counts a pause as the report does" with scenarios {
  with_job(sample_quote, long_pause, () => {
    (option, time) = each(("", "5:00"), ("--idle 30s", "0:30"), ("--idle 1h", "10:00"))
    expect run_command("history quote log {option}").stdout.contains("  Drafting {time}, ")
    expect squeezed(run_command("report quote log {option}").stdout).contains("\nnew 14 {time} ")
  })
}

test "a similarity with more than two places is shown to the nearest hundredth" with scenarios {
  with_job(small_quote, many_places, () => {
    expect run_command("history quote log --sentence 2") == CommandResult {
      stdout: """
        Sentence 2: 20 words, quoted as fuzzy, which pays 50%
          Drafting 0:40, review 0:00, repair 0:00
          2027-01-04 09:00:00 UTC  [2]  visited: 0:40 drafting
          2027-01-04 09:00:00 UTC  [2]  87.33% match suggested
          2027-01-04 09:00:05 UTC  [2]  66.67% match suggested
          2027-01-04 09:00:40 UTC  [2]  confirmed

        """,
    }
  })
}

test "a shortfall that can't be held exits with 1, and prints no figures" with scenarios {
  with_job(sample_quote, endless_pause, () => {
    expect run_command("report quote log --idle 99999999h --hourly 92000000000")
      == refused(1, "a shortfall is too large to work with")
  })
}

test "a file that's missing exits with 2" with scenarios {
  with_sample(() => {
    expect run_command(each("report x log", "report quote x"))
      == refused(2, `"x": no such file or folder`)
  })
}

test "both commands refuse a bad line wherever it is, and count blank lines" with scenarios {
  with_sample(() => {
    lines = sample_log.utf8_lossy().lines().map(line => "{line}\n")
    at = each(0, 20, lines.size)
    write_file("log", "{lines[..at].join("")}\n\{\"at\": \"2027-01-04\n{lines[at..].join("")}")
    expect run_command("{each("report", "history")} quote log")
      == refused(1, "log: line {at + 2}: must be JSON, but ends too soon")
  })
}

test "a line that isn't an event, or is a moment too early, isn't skipped" with scenarios {
  with_job(sample_quote, "", () => {
    (line, reason) = each(
      ("[]", "must be an object"),
      (
        `{"at": "2027-01-04T09:00:00.1Z", "event": "leave"}`,
        "its time is earlier than the event before it",
      ),
    )
    write_file("log", `{"at": "2027-01-04T09:00:00.2Z", "event": "leave"}` + "\n{line}\n")
    expect run_command("report quote log") == refused(1, "log: line 2: {reason}")
  })
}

test "input that makes no sense exits with 1, and prints no figures" with scenarios {
  with_sample(() => {
    expect run_command("report log log")
      == refused(1, "log: must be JSON, but has a syntax error at line 2, column 1")
    write_file("log", sample_log.utf8_lossy().replace(`"right": "5"`, `"right": "6"`))
    expect run_command("report quote log")
      == refused(1, `log: line 21: segment "6" doesn't come straight after "4"`)
  })
}

test "the sample pooled alone has its report's tables" with scenarios {
  with_sample(() => {
    write_job("jan", sample_quote, sample_log)
    options = each("", "--hourly 60 --idle 30s")
    alone = run_command("report quote log {options}").stdout
      .replace("Whole job", "All jobs ")
      .replace("the full rate is 0.12 EUR a word", "in EUR, at each job's own word rate")
    expect run_command("pool jan {options}").stdout.contains(alone.cut_text("Against").0)
  })
}

test "a pool needs a folder, and names the one whose file is missing or makes no sense"
    with scenarios {
  with_machine(() => {
    expect run_command("pool")
      == refused(2, "too few arguments for FOLDERS...: expected at least 1 (see --help)")
    write_job("jan", sample_quote, sample_log)
    expect run_command("pool jan feb") == refused(2, `"feb/quote.json": no such file or folder`)
    write_file("feb/quote.json", sample_quote)
    expect run_command("pool jan feb") == refused(2, `"feb/log.jsonl": no such file or folder`)
    write_job("feb", "[]", sample_log)
    expect run_command("pool jan feb") == refused(1, "feb/quote.json: must be an object")
    write_job("feb", sample_quote, long_pause.replace(`"1"`, `"0"`))
    expect run_command("pool jan feb mar")
      == refused(1, `feb/log.jsonl: line 1: there's no segment "0"`)
  })
}

test "a pool's shortfall that can't be held exits with 1" with scenarios {
  with_machine(() => {
    write_job("jan", sample_quote, endless_pause)
    expect run_command("pool jan --idle 99999999h --hourly 92000000000")
      == refused(1, "a shortfall is too large to work with")
  })
}

test "every command refuses a --glance that isn't whole seconds from 1s up" with scenarios {
  with_sample(() => {
    command = each("report quote log", "history quote log", "pool jan")
    expect run_command("{command} --glance {each("0s", "500ms", "1.5s")}")
      == refused(2, "--glance: must be whole seconds, from 1s up (see --help)")
    unreadable = run_command("{command} --glance {each("2", "-1s", "soon", "")}")
    expect unreadable.exit_code == 2 and unreadable.stdout.is_empty()
    expect unreadable.stderr.contains("--glance")
  })
}

test "work after a leave earns nothing until a visit is logged, even in the same row"
    with scenarios {
  log = "0 visit 1, 100 confirm 1, 100 visit 2, 110 leave, 1000 edit 2, 1100 confirm 2"
  with_job(even_quote, log_file(day, log), () => {
    expect run_command("report quote log") == CommandResult {
      stdout: """
        Time (effort is time per word, where full-rate sentences are 100%)
        Band       Words  Drafting  Review  Repair  Total  Per word  Effort
        new           10      1:40    0:00    0:00   1:40     10.0s    100%
        fuzzy         10      0:10    0:00    0:00   0:10      1.0s     10%
        Whole job     20      1:50    0:00    0:00   1:50      5.5s     55%

        Pay (the full rate is 0.1 EUR a word)
        Band       Pays   Fee  Per hour  Short by  Verdict
        new        100%  1.00     36.00         -  covered
        fuzzy       50%  0.50    180.00         -  covered
        Whole job     -  1.50     49.09         -  covered

        Against 36.00 an hour, which is what the full-rate sentences earned, no band is underpaid.

        Note: 2 edits or confirmations came with no visit, and earned that segment no time.

        """,
    }
  })
}

test "a leave ends her visit whatever segment it names" with scenarios {
  named = "\"leave\",\"segment\":\"{each("1", "2", "unknown")}\""
  log = log_file(day, "0 visit 2, 10 leave, 110 confirm 2").replace(`"leave"`, named)
  expect log.contains(named)
  with_job(even_quote, log, () => {
    expect run_command("history quote log --sentence 2").stdout.contains("  Drafting 0:10, ")
  })
}

const untidy_log = `
  {"at": "2027-01-04T10:00:00.9+01:00", "event": "visit", "segment": "1", "user": "me"}

  {"at": "2027-01-04T09:00:50.1Z", "event": "confirm", "segment": "1"}
  {"at": "2027-01-04T04:00:50.5-05:00", "event": "visit", "segment": "2"}
  (spaces)
  {"at": "2027-01-04T09:02:05.99Z", "event": "confirm", "segment": "2", "text": "Bonjour"}
  `.replace("(spaces)", "  ")

test "a log may mix offsets, and have fractions of seconds, blank lines and unknown fields"
    with scenarios {
  with_job(small_quote, "", () => {
    expect run_command("report quote -", input: untidy_log) == CommandResult {
      stdout: """
        Time (effort is time per word, where full-rate sentences are 100%)
        Band       Words  Drafting  Review  Repair  Total  Per word  Effort
        new           10      0:50    0:00    0:00   0:50      5.0s    100%
        fuzzy         20      1:15    0:00    0:00   1:15      3.8s     75%
        Whole job     30      2:05    0:00    0:00   2:05      4.2s     84%

        Pay (the full rate is 0.1 EUR a word)
        Band       Pays   Fee  Per hour  Short by  Verdict
        new        100%  1.00     72.00         -  covered
        fuzzy       50%  1.00     48.00      0.50  UNDERPAID
        Whole job     -  2.00     57.60      0.50  UNDERPAID

        Against 72.00 an hour, which is what the full-rate sentences earned:
          fuzzy pays 50% of the word rate, and needed 75%.

        """,
    }
  })
}

test "the history folds a run of edits, and follows a sentence into both its halves"
    with scenarios {
  log = "0 visit 1, 5 suggest_text 1, 10 edit 1, 20 edit 1, 30 edit 1, 130 confirm 1, 130 visit 2, "
    + "140 split 2 8 a b, 170 confirm a, 170 visit b, 200 edit b"
  with_job(small_quote, log_file(day, log), () => {
    expect run_command("history quote log --idle 60s") == CommandResult {
      stdout: """
        Sentence 1: 10 words, quoted as new, which pays 100%
          Drafting 1:30, review 0:00, repair 0:00
          2027-01-04 09:00:00 UTC  [1]  visited: 1:30 drafting
          2027-01-04 09:00:05 UTC  [1]  text suggested
          2027-01-04 09:00:10 UTC  [1]  edited (3 times)
          2027-01-04 09:02:10 UTC  [1]  confirmed

        Sentence 2: 20 words, quoted as fuzzy, which pays 50%
          Drafting 1:10, review 0:00, repair 0:00, still unconfirmed
          2027-01-04 09:02:10 UTC  [2]  visited: 0:10 drafting
          2027-01-04 09:02:20 UTC  [2]  split after word 8 into a and b
          2027-01-04 09:02:20 UTC  [a]  visited: 0:30 drafting
          2027-01-04 09:02:50 UTC  [a]  confirmed
          2027-01-04 09:02:50 UTC  [b]  visited: 0:30 drafting
          2027-01-04 09:03:20 UTC  [b]  edited

        """,
    }
  })
}

test "a band that pays 100% can be underpaid, and so can one with no words" with scenarios {
  quoted = quote_file(
    [("new", 100), ("low", 100), ("fuzzy", 50), ("tags", 10)],
    [(10, "new"), (30, "low"), (20, "fuzzy"), (0, "tags")],
  )
  log = "0 visit 1, 100 confirm 1, 100 visit 2, 240 confirm 2, 240 visit 3, 300 confirm 3, "
    + "300 visit 4, 312 confirm 4"
  with_job(quoted, log_file(day, log), () => {
    expect run_command("report quote log") == CommandResult {
      stdout: """
        Time (effort is time per word, where full-rate sentences are 100%)
        Band       Words  Drafting  Review  Repair  Total  Per word  Effort
        new           10      1:40    0:00    0:00   1:40     10.0s    167%
        low           30      2:20    0:00    0:00   2:20      4.7s     78%
        fuzzy         20      1:00    0:00    0:00   1:00      3.0s     50%
        tags           0      0:12    0:00    0:00   0:12         -       -
        Whole job     60      5:12    0:00    0:00   5:12      5.2s     87%

        Pay (the full rate is 0.1 EUR a word)
        Band       Pays   Fee  Per hour  Short by  Verdict
        new        100%  1.00     36.00      0.67  UNDERPAID
        low        100%  3.00     77.14         -  covered
        fuzzy       50%  1.00     60.00         -  covered
        tags        10%  0.00      0.00      0.20  UNDERPAID
        Whole job     -  5.00     57.69      0.20  UNDERPAID

        Against 60.00 an hour, which is what the full-rate sentences earned:
          new pays 100% of the word rate, and needed 167%.
          tags took time, and has no words to pay for it.

        """,
    }
  })
}

test "full-rate words that were confirmed with no visit give no benchmark" with scenarios {
  with_job(even_quote, log_file(day, "0 confirm 1, 0 visit 2, 100 confirm 2"), () => {
    expect run_command("report quote log") == CommandResult {
      stdout: """
        Time (effort is time per word, where full-rate sentences are 100%)
        Band       Words  Drafting  Review  Repair  Total  Per word  Effort
        new           10      0:00    0:00    0:00   0:00      0.0s       -
        fuzzy         10      1:40    0:00    0:00   1:40     10.0s       -
        Whole job     20      1:40    0:00    0:00   1:40      5.0s       -

        Pay (the full rate is 0.1 EUR a word)
        Band       Pays   Fee  Per hour  Short by  Verdict
        new        100%  1.00         -         -  -
        fuzzy       50%  0.50     18.00         -  -
        Whole job     -  1.50     54.00         -  -

        No full-rate words were timed, so there's no verdict. Give a rate with --hourly.

        Note: 1 edit or confirmation came with no visit, and earned that segment no time.

        """,
    }
  })
}

test "--sentence doesn't take the id of a segment that a split made" with scenarios {
  log = "0 visit 1, 5 split 1 4 left-half right-half, 30 confirm left-half"
  with_job(even_quote, log_file(day, log), () => {
    expect run_command("history quote log --sentence left-half")
      == refused(2, `the quote has no sentence "left-half"`)
  })
}
