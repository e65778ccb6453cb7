// These tests run the real main on a simulated machine, and cover the sample and the options. The
// files in commands/ have a subject each, and use the helpers that are here.
import server/scenarios { CommandResult, run_command, write_file }
import ./fixtures { day, even_quote, log_file }

pub const sample_quote: [u8] = embed "../sample/quote.json"
pub const sample_log: [u8] = embed "../sample/log.jsonl"
const sample_report: [u8] = embed "../sample/report.txt"
const sample_history: [u8] = embed "../sample/history.txt"
const readme: [u8] = embed "../README.md"

pub const long_pause = `
  {"at": "2027-01-04T09:00:00Z", "event": "visit", "segment": "1"}
  {"at": "2027-01-04T09:10:00Z", "event": "confirm", "segment": "1"}
  `

pub fn with_machine(scene: fn()) { scenarios.run(main, autostart: false, scene) }

// The machine starts with these two files, named "quote" and "log".
pub fn with_job(quoted: [u8], log: [u8], scene: fn()) {
  with_machine(() => {
    write_file("quote", quoted)
    write_file("log", log)
    scene()
  })
}

pub fn with_sample(scene: fn()) { with_job(sample_quote, sample_log, scene) }

// Writes a job's folder, for `pool`.
pub fn write_job(folder: Str, quoted: [u8], log: [u8]) {
  write_file("{folder}/quote.json", quoted)
  write_file("{folder}/log.jsonl", log)
}

pub fn refused(exit_code: u8, message: Str) -> CommandResult {
  CommandResult { exit_code, stderr: "discount-cost: {message}\n" }
}

test "the sample's report, from a file or from standard input" with scenarios {
  with_sample(() => {
    expected = CommandResult { stdout: sample_report.utf8_lossy() }
    expect run_command("report quote log") == expected
    spaced = sample_log.utf8_lossy().replace("\n", "\r\n \r\n")
    expect run_command("report quote -", input: spaced) == expected
  })
}

test "the sample's history, whole or for one sentence" with scenarios {
  with_sample(() => {
    whole = sample_history.utf8_lossy()
    expect run_command("history quote log") == CommandResult { stdout: whole }
    last = run_command("history quote log --sentence 10").stdout
    expect last.starts_with("Sentence 10: ") and whole.ends_with(last)
    first = run_command("history quote log --sentence 1").stdout
    expect whole.starts_with("{first}\nSentence 2: ")
    expect run_command("history quote log --sentence 2a")
      == refused(2, `the quote has no sentence "2a"`)
  })
}

test "README.md shows the sample's files, and what the commands print for them" with scenarios {
  with_sample(() => {
    shown = readme.utf8_lossy().replace("\n    ", "\n")
    expect shown.contains(sample_quote.utf8_lossy())
    expect shown.contains(sample_log.utf8_lossy().lines()[..10].join("\n"))
    printed = run_command(each("report quote log", "history quote log --sentence 7"))
    expect printed.exit_code == 0 and shown.contains("It prints this:\n\n{printed.stdout}\n")
  })
}

test "the options set the benchmark and the idle limit" with scenarios {
  with_sample(() => {
    output = run_command("report quote log --hourly 60 --idle 30s").stdout
    expect output.contains("Against 60.00 an hour, which is your own rate:\n")
    expect output.contains("Note: 5:26 of long pauses was left out.\n")
    expect run_command("report quote log --hourly 0")
      == refused(2, "--hourly: must be above 0 (see --help)")
    expect run_command("report quote log --idle {each("0s", "1.5s")}")
      == refused(2, "--idle: must be whole seconds, from 1s up (see --help)")
  })
}

test "the sample pooled alone has its report's tables" with scenarios {
  with_sample(() => {
    write_job("jan", sample_quote, sample_log)
    options = each("", "--hourly 60 --idle 30s")
    alone = run_command("report quote log {options}").stdout
      .replace("Whole job", "All jobs ")
      .replace("the full rate is 0.12 EUR a word", "in EUR, at each job's own word rate")
    expect run_command("pool jan {options}").stdout.contains(alone.cut_text("Against").0)
  })
}

test "every command refuses a --glance that isn't whole seconds from 1s up" with scenarios {
  with_sample(() => {
    command = each("report quote log", "history quote log", "pool jan")
    expect run_command("{command} --glance {each("0s", "500ms", "1.5s")}")
      == refused(2, "--glance: must be whole seconds, from 1s up (see --help)")
    unreadable = run_command("{command} --glance {each("2", "-1s", "soon", "")}")
    expect unreadable.exit_code == 2 and unreadable.stdout.is_empty()
    expect unreadable.stderr.contains("--glance")
  })
}

test "--sentence doesn't take the id of a segment that a split made" with scenarios {
  log = "0 visit 1, 5 split 1 4 left-half right-half, 30 confirm left-half"
  with_job(even_quote, log_file(day, log), () => {
    expect run_command("history quote log --sentence left-half")
      == refused(2, `the quote has no sentence "left-half"`)
  })
}
