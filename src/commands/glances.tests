// The commands, with --glance.
import server/scenarios { CommandResult, run_command }
import ../fixtures { day, even_quote, log_file, quote_file, usual_bands }
import ../main { with_job, with_machine, write_job }

const repeating_quote =
  quote_file([("new", 100), ("repetition", 10)], [(10, "new"), (5, "repetition"), (10, "new")])

test "stepping past a copy doesn't make its band look underpaid" with scenarios {
  log = "0 visit 1, 30 edit 1, 60 confirm 1, 60 copy 1 2, 60 visit 2, 62 visit 3, "
    + "90 edit 3, 122 confirm 3, 122 visit 2, 123 visit 1, 125 leave"
  with_job(repeating_quote, log_file(day, log), () => {
    expect run_command("report quote log --glance 2s") == CommandResult {
      stdout: """
        Time (effort is time per word, where full-rate sentences are 100%)
        Band        Words  Drafting  Review  Repair  Total  Per word  Effort
        new            20      2:00    0:00    0:00   2:00      6.0s    100%
        repetition      5      0:00    0:00    0:00   0:00      0.0s      0%
        Whole job      25      2:00    0:00    0:00   2:00      4.8s     80%

        Pay (the full rate is 0.1 EUR a word)
        Band        Pays   Fee  Per hour  Short by  Verdict
        new         100%  2.00     60.00         -  covered
        repetition   10%  0.05         -         -  covered
        Whole job      -  2.05     61.50         -  covered

        Against 60.00 an hour, which is what the full-rate sentences earned, no band is underpaid.

        Note: 0:05 in 3 glances was left out.

        """,
    }
  })
}

test "--glance keeps a short visit with an edit or a confirmation, and any longer visit"
    with scenarios {
  log = "0 visit 1, 40 edit 1, 57 confirm 1, 57 visit 2, 58 confirm 2, 59 visit 1, "
    + "62 visit 2, 63 edit 2, 63 leave"
  with_job(even_quote, log_file(day, log), () => {
    expect run_command("report quote log --glance 2s") == CommandResult {
      stdout: """
        Time (effort is time per word, where full-rate sentences are 100%)
        Band       Words  Drafting  Review  Repair  Total  Per word  Effort
        new           10      0:57    0:03    0:00   1:00      6.0s    100%
        fuzzy         10      0:02    0:01    0:00   0:03      0.3s      5%
        Whole job     20      0:59    0:04    0:00   1:03      3.1s     53%

        Pay (the full rate is 0.1 EUR a word)
        Band       Pays   Fee  Per hour  Short by  Verdict
        new        100%  1.00     60.00         -  covered
        fuzzy       50%  0.50    600.00         -  covered
        Whole job     -  1.50     85.71         -  covered

        Against 60.00 an hour, which is what the full-rate sentences earned, no band is underpaid.

        """,
    }
  })
}

test "the history lists no glance, and keeps the other events" with scenarios {
  log = "0 visit 1, 30 edit 1, 60 confirm 1, 60 copy 1 2, 60 visit 2, 61 visit 3, "
    + "61 suggest 3, 62 visit 2, 63 visit 1, 73 leave"
  with_job(repeating_quote, log_file(day, log).replace(`"100.00"`, "80"), () => {
    expect run_command("history quote log --glance 2s") == CommandResult {
      stdout: """
        Sentence 1: 10 words, quoted as new, which pays 100%
          Drafting 1:00, review 0:10, repair 0:00
          2027-01-04 09:00:00 UTC  [1]  visited: 1:00 drafting
          2027-01-04 09:00:30 UTC  [1]  edited
          2027-01-04 09:01:00 UTC  [1]  confirmed
          2027-01-04 09:01:00 UTC  [1]  copied automatically to 2
          2027-01-04 09:01:03 UTC  [1]  visited: 0:10 review

        Sentence 2: 5 words, quoted as repetition, which pays 10%
          Never visited
          2027-01-04 09:01:00 UTC  [2]  copied automatically from 1

        Sentence 3: 10 words, quoted as new, which pays 100%
          Never visited, still unconfirmed
          2027-01-04 09:01:01 UTC  [3]  80% match suggested

        """,
    }
  })
}

test "a glance may take no time, and a visit that's still open isn't one" with scenarios {
  log = "0 visit 1, 60 confirm 1, 60 visit 2, 60 visit 1, 70 visit 2"
  with_job(even_quote, log_file(day, log), () => {
    expect run_command("report quote log --glance 1s") == CommandResult {
      stdout: """
        Time (effort is time per word, where full-rate sentences are 100%)
        Band        Words  Drafting  Review  Repair  Total  Per word  Effort
        new            10      1:00    0:10    0:00   1:10      7.0s    100%
        fuzzy           0      0:00    0:00    0:00   0:00         -       -
        Finished       10      1:00    0:10    0:00   1:10      7.0s    100%
        Unfinished     10      0:00    0:00    0:00   0:00         -       -
        Whole job      20      1:00    0:10    0:00   1:10         -       -

        Pay (the full rate is 0.1 EUR a word)
        Band        Pays   Fee  Per hour  Short by  Verdict
        new         100%  1.00     51.43         -  covered
        fuzzy        50%  0.00         -         -  -
        Finished       -  1.00     51.43         -  covered
        Unfinished     -  0.50         -         -  -
        Whole job      -  1.50         -         -  -

        Against 51.43 an hour, which is what the full-rate sentences earned, no band is underpaid.

        Note: 1 sentence still unconfirmed, and left out of the bands.
        Note: 0:00 in 1 glance was left out.

        """,
    }
  })
}

test "the idle limit doesn't decide what's a glance, but limits the time in its note"
    with scenarios {
  log = "0 visit 1, 2 edit 1, 4 confirm 1, 4 visit 2, 7 visit 1, 67 visit 2, 68 edit 1, "
    + "69 visit 2, 70 confirm 2, 70 leave"
  with_job(even_quote, log_file(day, log), () => {
    expect run_command("report quote log --glance 3s --idle 2s") == CommandResult {
      stdout: """
        Time (effort is time per word, where full-rate sentences are 100%)
        Band       Words  Drafting  Review  Repair  Total  Per word  Effort
        new           10      0:04    0:02    0:00   0:06      0.6s    100%
        fuzzy         10      0:03    0:00    0:00   0:03      0.3s     50%
        Whole job     20      0:07    0:02    0:00   0:09      0.5s     75%

        Pay (the full rate is 0.1 EUR a word)
        Band       Pays   Fee  Per hour  Short by  Verdict
        new        100%  1.00    600.00         -  covered
        fuzzy       50%  0.50    600.00         -  covered
        Whole job     -  1.50    600.00         -  covered

        Against 600.00 an hour, which is what the full-rate sentences earned, no band is underpaid.

        Note: 0:59 of long pauses was left out.
        Note: 0:02 in 1 glance was left out.
        Note: 1 edit or confirmation came with no visit, and earned that segment no time.

        """,
    }
  })
}

test "a glance cuts a pause in another job, and a pool's note totals all the jobs" with scenarios {
  spring = "0 visit 1, 20 edit 1, 70 edit 1, 100 confirm 1, 100 visit 2, 101 visit 1, "
    + "111 visit 2, 151 confirm 2, 151 leave"
  summer =
    "30 visit 1, 32 leave, 200 visit 1, 260 confirm 1, 260 visit 2, 280 confirm 2, " + "280 leave"
  with_machine(() => {
    write_job("spring", even_quote, log_file(day, spring))
    write_job("summer", quote_file(usual_bands, [(12, "new"), (8, "fuzzy")]), log_file(day, summer))
    expect run_command("pool spring summer --glance 2s") == CommandResult {
      stdout: """
        Jobs (finished sentences only)
        Job     Word rate  Words  Total   Fee  Per hour
        spring        0.1     20   1:50  1.50     49.09
        summer        0.1     20   1:20  1.60     72.00

        Time (effort is time per word, where full-rate sentences are 100%)
        Band      Words  Drafting  Review  Repair  Total  Per word  Effort
        new          22      2:00    0:10    0:00   2:10      5.9s    100%
        fuzzy        18      1:00    0:00    0:00   1:00      3.3s     57%
        All jobs     40      3:00    0:10    0:00   3:10      4.8s     81%

        Pay (in EUR, at each job's own word rate)
        Band      Pays   Fee  Per hour  Short by  Verdict
        new       100%  2.20     60.92         -  covered
        fuzzy      50%  0.90     54.00      0.12  UNDERPAID
        All jobs     -  3.10     58.74      0.12  UNDERPAID

        Against 60.92 an hour, which is what the full-rate sentences earned:
          fuzzy pays 50% of the word rate, and needed 57%. It was underpaid in 1 of 2 jobs.

        Note: 0:03 in 2 glances was left out.
        Note: 0:40 was left out after you moved to another job.

        """,
    }
  })
}
