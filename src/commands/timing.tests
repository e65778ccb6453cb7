// The commands, on which seconds count.
import server/scenarios { CommandResult, run_command }
import ../fixtures { day, even_quote, log_file, small_quote, squeezed }
import ../main { long_pause, sample_quote, with_job }

const untidy_log = `
  {"at": "2027-01-04T10:00:00.9+01:00", "event": "visit", "segment": "1", "user": "me"}

  {"at": "2027-01-04T09:00:50.1Z", "event": "confirm", "segment": "1"}
  {"at": "2027-01-04T04:00:50.5-05:00", "event": "visit", "segment": "2"}
  (spaces)
  {"at": "2027-01-04T09:02:05.99Z", "event": "confirm", "segment": "2", "text": "Bonjour"}
  `.replace("(spaces)", "  ")

test "a log may mix offsets, and have fractions of seconds, blank lines and unknown fields"
    with scenarios {
  with_job(small_quote, "", () => {
    expect run_command("report quote -", input: untidy_log) == CommandResult {
      stdout: """
        Time (effort is time per word, where full-rate sentences are 100%)
        Band       Words  Drafting  Review  Repair  Total  Per word  Effort
        new           10      0:50    0:00    0:00   0:50      5.0s    100%
        fuzzy         20      1:15    0:00    0:00   1:15      3.8s     75%
        Whole job     30      2:05    0:00    0:00   2:05      4.2s     84%

        Pay (the full rate is 0.1 EUR a word)
        Band       Pays   Fee  Per hour  Short by  Verdict
        new        100%  1.00     72.00         -  covered
        fuzzy       50%  1.00     48.00      0.50  UNDERPAID
        Whole job     -  2.00     57.60      0.50  UNDERPAID

        Against 72.00 an hour, which is what the full-rate sentences earned:
          fuzzy pays 50% of the word rate, and needed 75%.

        """,
    }
  })
}

test "the history counts a pause as the report does" with scenarios {
  with_job(sample_quote, long_pause, () => {
    (option, time) = each(("", "5:00"), ("--idle 30s", "0:30"), ("--idle 1h", "10:00"))
    expect run_command("history quote log {option}").stdout.contains("  Drafting {time}, ")
    expect squeezed(run_command("report quote log {option}").stdout).contains("\nnew 14 {time} ")
  })
}

test "work after a leave earns nothing until a visit is logged, even in the same row"
    with scenarios {
  log = "0 visit 1, 100 confirm 1, 100 visit 2, 110 leave, 1000 edit 2, 1100 confirm 2"
  with_job(even_quote, log_file(day, log), () => {
    expect run_command("report quote log") == CommandResult {
      stdout: """
        Time (effort is time per word, where full-rate sentences are 100%)
        Band       Words  Drafting  Review  Repair  Total  Per word  Effort
        new           10      1:40    0:00    0:00   1:40     10.0s    100%
        fuzzy         10      0:10    0:00    0:00   0:10      1.0s     10%
        Whole job     20      1:50    0:00    0:00   1:50      5.5s     55%

        Pay (the full rate is 0.1 EUR a word)
        Band       Pays   Fee  Per hour  Short by  Verdict
        new        100%  1.00     36.00         -  covered
        fuzzy       50%  0.50    180.00         -  covered
        Whole job     -  1.50     49.09         -  covered

        Against 36.00 an hour, which is what the full-rate sentences earned, no band is underpaid.

        Note: 2 edits or confirmations came with no visit, and earned that segment no time.

        """,
    }
  })
}

test "a leave ends her visit whatever segment it names" with scenarios {
  named = "\"leave\",\"segment\":\"{each("1", "2", "unknown")}\""
  log = log_file(day, "0 visit 2, 10 leave, 110 confirm 2").replace(`"leave"`, named)
  expect log.contains(named)
  with_job(even_quote, log, () => {
    expect run_command("history quote log --sentence 2").stdout.contains("  Drafting 0:10, ")
  })
}
