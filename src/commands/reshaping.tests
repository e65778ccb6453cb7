// The commands, on logs in which segments are split and merged.
import server/scenarios { CommandResult, run_command }
import ../fixtures { day, even_quote, log_file, longer_quote, quote_file, usual_bands }
import ../main { with_job, with_machine, write_job }

test "work after she moves a boundary goes to the half that she works in" with scenarios {
  log = "0 visit 1, 60 confirm 1, 60 merge 1 2 m, 60 split m 12 a b, 90 edit b, 150 confirm b, "
    + "150 visit a, 150 confirm a"
  with_job(even_quote, log_file(day, log), () => {
    expect run_command("report quote log") == CommandResult {
      stdout: """
        Time (effort is time per word, where full-rate sentences are 100%)
        Band       Words  Drafting  Review  Repair  Total  Per word  Effort
        new           10      1:00    0:00    0:00   1:00      6.0s    100%
        fuzzy         10      1:30    0:00    0:00   1:30      9.0s    150%
        Whole job     20      2:30    0:00    0:00   2:30      7.5s    125%

        Pay (the full rate is 0.1 EUR a word)
        Band       Pays   Fee  Per hour  Short by  Verdict
        new        100%  1.00     60.00         -  covered
        fuzzy       50%  0.50     20.00      1.00  UNDERPAID
        Whole job     -  1.50     36.00      1.00  UNDERPAID

        Against 60.00 an hour, which is what the full-rate sentences earned:
          fuzzy pays 50% of the word rate, and needed 150%.

        """,
    }
  })
}

test "in a pool, work goes to the half that she's in when a split brings back both merged ids"
    with scenarios {
  log = "0 visit 1, 60 confirm 1, 60 merge 1 2 m, 60 split m 10 1 2, 90 edit 2, 150 confirm 2"
  with_machine(() => {
    write_job("jan", even_quote, log_file(day, log))
    expect run_command("pool jan") == CommandResult {
      stdout: """
        Jobs (finished sentences only)
        Job  Word rate  Words  Total   Fee  Per hour
        jan        0.1     20   2:30  1.50     36.00

        Time (effort is time per word, where full-rate sentences are 100%)
        Band      Words  Drafting  Review  Repair  Total  Per word  Effort
        new          10      1:00    0:00    0:00   1:00      6.0s    100%
        fuzzy        10      1:30    0:00    0:00   1:30      9.0s    150%
        All jobs     20      2:30    0:00    0:00   2:30      7.5s    125%

        Pay (in EUR, at each job's own word rate)
        Band      Pays   Fee  Per hour  Short by  Verdict
        new       100%  1.00     60.00         -  covered
        fuzzy      50%  0.50     20.00      1.00  UNDERPAID
        All jobs     -  1.50     36.00      1.00  UNDERPAID

        Against 60.00 an hour, which is what the full-rate sentences earned:
          fuzzy pays 50% of the word rate, and needed 150%. It was underpaid in 1 of 1 job.

        """,
    }
  })
}

test "work after a long chain of merges and splits goes to the segment that she works in"
    with scenarios {
  log = "0 visit 1, 50 confirm 1, 52 merge 1 2 m, 54 merge m 3 n, 56 split n 10 a b, "
    + "60 split b 10 c d, 90 edit d, 120 confirm d, 120 visit c, 160 confirm c"
  quoted = quote_file(usual_bands, [(10, "new"), (10, "new"), (10, "fuzzy")])
  with_job(quoted, log_file(day, log), () => {
    expect run_command("report quote log") == CommandResult {
      stdout: """
        Time (effort is time per word, where full-rate sentences are 100%)
        Band       Words  Drafting  Review  Repair  Total  Per word  Effort
        new           20      1:40    0:00    0:00   1:40      5.0s    100%
        fuzzy         10      1:00    0:00    0:00   1:00      6.0s    120%
        Whole job     30      2:40    0:00    0:00   2:40      5.3s    107%

        Pay (the full rate is 0.1 EUR a word)
        Band       Pays   Fee  Per hour  Short by  Verdict
        new        100%  2.00     72.00         -  covered
        fuzzy       50%  0.50     30.00      0.70  UNDERPAID
        Whole job     -  2.50     56.25      0.70  UNDERPAID

        Against 72.00 an hour, which is what the full-rate sentences earned:
          fuzzy pays 50% of the word rate, and needed 120%.

        """,
    }
  })
}

test "an edit in what some other segment became isn't a visit" with scenarios {
  log = "0 visit 1, 10 merge 2 3 m, 20 split m 10 a b, 30 edit a, 100 confirm 1, 100 visit a, "
    + "101 copy 1 a, 120 edit a, 140 confirm a"
  with_job(longer_quote, log_file(day, log), () => {
    expect run_command("report quote log") == CommandResult {
      stdout: """
        Time (effort is time per word, where full-rate sentences are 100%)
        Band        Words  Drafting  Review  Repair  Total  Per word  Effort
        new            10      1:40    0:00    0:00   1:40     10.0s    100%
        fuzzy          10      0:00    0:00    0:40   0:40      4.0s     40%
        Finished       20      1:40    0:00    0:40   2:20      7.0s     70%
        Unfinished     20      0:00    0:00    0:00   0:00         -       -
        Whole job      40      1:40    0:00    0:40   2:20         -       -

        Pay (the full rate is 0.1 EUR a word)
        Band        Pays   Fee  Per hour  Short by  Verdict
        new         100%  1.00     36.00         -  covered
        fuzzy        50%  0.50     45.00         -  covered
        Finished       -  1.50     38.57         -  covered
        Unfinished     -  2.00         -         -  -
        Whole job      -  3.50         -         -  -

        Against 36.00 an hour, which is what the full-rate sentences earned, no band is underpaid.

        Note: 1 sentence still unconfirmed, and left out of the bands.
        Note: 1 edit or confirmation came with no visit, and earned that segment no time.

        """,
    }
  })
}
