// `report`, on bands whose verdicts are unusual.
import server/scenarios { CommandResult, run_command }
import ../fixtures { day, even_quote, log_file, quote_file }
import ../main { with_job }

test "a band that pays 100% can be underpaid, and so can one with no words" with scenarios {
  quoted = quote_file(
    [("new", 100), ("low", 100), ("fuzzy", 50), ("tags", 10)],
    [(10, "new"), (30, "low"), (20, "fuzzy"), (0, "tags")],
  )
  log = "0 visit 1, 100 confirm 1, 100 visit 2, 240 confirm 2, 240 visit 3, 300 confirm 3, "
    + "300 visit 4, 312 confirm 4"
  with_job(quoted, log_file(day, log), () => {
    expect run_command("report quote log") == CommandResult {
      stdout: """
        Time (effort is time per word, where full-rate sentences are 100%)
        Band       Words  Drafting  Review  Repair  Total  Per word  Effort
        new           10      1:40    0:00    0:00   1:40     10.0s    167%
        low           30      2:20    0:00    0:00   2:20      4.7s     78%
        fuzzy         20      1:00    0:00    0:00   1:00      3.0s     50%
        tags           0      0:12    0:00    0:00   0:12         -       -
        Whole job     60      5:12    0:00    0:00   5:12      5.2s     87%

        Pay (the full rate is 0.1 EUR a word)
        Band       Pays   Fee  Per hour  Short by  Verdict
        new        100%  1.00     36.00      0.67  UNDERPAID
        low        100%  3.00     77.14         -  covered
        fuzzy       50%  1.00     60.00         -  covered
        tags        10%  0.00      0.00      0.20  UNDERPAID
        Whole job     -  5.00     57.69      0.20  UNDERPAID

        Against 60.00 an hour, which is what the full-rate sentences earned:
          new pays 100% of the word rate, and needed 167%.
          tags took time, and has no words to pay for it.

        """,
    }
  })
}

test "full-rate words that were confirmed with no visit give no benchmark" with scenarios {
  with_job(even_quote, log_file(day, "0 confirm 1, 0 visit 2, 100 confirm 2"), () => {
    expect run_command("report quote log") == CommandResult {
      stdout: """
        Time (effort is time per word, where full-rate sentences are 100%)
        Band       Words  Drafting  Review  Repair  Total  Per word  Effort
        new           10      0:00    0:00    0:00   0:00      0.0s       -
        fuzzy         10      1:40    0:00    0:00   1:40     10.0s       -
        Whole job     20      1:40    0:00    0:00   1:40      5.0s       -

        Pay (the full rate is 0.1 EUR a word)
        Band       Pays   Fee  Per hour  Short by  Verdict
        new        100%  1.00         -         -  -
        fuzzy       50%  0.50     18.00         -  -
        Whole job     -  1.50     54.00         -  -

        No full-rate words were timed, so there's no verdict. Give a rate with --hourly.

        Note: 1 edit or confirmation came with no visit, and earned that segment no time.

        """,
    }
  })
}
