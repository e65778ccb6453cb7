// `pool`, on jobs that are open at once.
import server/scenarios { CommandResult, run_command }
import ../fixtures { day, dearer_quote, even_quote, log_file, quote_file, small_quote, usual_bands }
import ../main { with_machine, write_job }

test "two jobs that are open at once don't count the same minutes" with scenarios {
  with_machine(() => {
    big = "0 visit 1, 60 edit 1, 220 edit 1, 260 confirm 1, 260 visit 2, 340 confirm 2"
    rush = "100 visit 1, 160 confirm 1, 160 visit 2, 200 confirm 2, 280 suggest 1, 290 leave"
    write_job("big", small_quote, log_file("2027-01-04", big))
    write_job("rush", small_quote, log_file("2027-01-04", rush))
    expect run_command("pool big rush") == CommandResult {
      stdout: """
        Jobs (finished sentences only)
        Job   Word rate  Words  Total   Fee  Per hour
        big         0.1     30   3:40  2.00     32.73
        rush        0.1     30   2:00  2.00     60.00

        Time (effort is time per word, where full-rate sentences are 100%)
        Band      Words  Drafting  Review  Repair  Total  Per word  Effort
        new          20      3:20    0:00    0:00   3:20     10.0s    100%
        fuzzy        40      2:20    0:00    0:00   2:20      3.5s     35%
        All jobs     60      5:40    0:00    0:00   5:40      5.7s     57%

        Pay (in EUR, at each job's own word rate)
        Band      Pays   Fee  Per hour  Short by  Verdict
        new       100%  2.00     36.00         -  covered
        fuzzy      50%  2.00     51.43         -  covered
        All jobs     -  4.00     42.35         -  covered

        Against 36.00 an hour, which is what the full-rate sentences earned, no band is underpaid.

        Note: 3:10 was left out after you moved to another job.

        """,
    }
  })
}

test "a pool takes her own rate, and its idle limit applies after the cuts" with scenarios {
  with_machine(() => {
    first = "0 merge 1 2 m, 0 visit m, 30 edit m, 500 edit m, 530 confirm m"
    second = "30 visit 1, 70 confirm 1, 70 visit 2, 900 confirm 2"
    write_job("a", small_quote, log_file("2027-01-04", first))
    write_job("b", dearer_quote, log_file("2027-01-04", second))
    expect run_command("pool a b --hourly 90 --idle 60s") == CommandResult {
      stdout: """
        Jobs (finished sentences only)
        Job  Word rate  Words  Total   Fee  Per hour
        a          0.1     30   1:00  2.00    120.00
        b         0.12     40   1:40  3.60    129.60

        Time (effort is time per word, where full-rate sentences are 100%)
        Band      Words  Drafting  Review  Repair  Total  Per word  Effort
        new          30      1:00    0:00    0:00   1:00      2.0s    100%
        fuzzy        40      1:40    0:00    0:00   1:40      2.5s    125%
        All jobs     70      2:40    0:00    0:00   2:40      2.3s    115%

        Pay (in EUR, at each job's own word rate)
        Band      Pays   Fee  Per hour  Short by  Verdict
        new       100%  3.40    204.00         -  covered
        fuzzy      50%  2.20     79.20      0.30  UNDERPAID
        All jobs     -  5.60    126.00         -  covered

        Against 90.00 an hour, which is your own rate:
          fuzzy pays 50% of the word rate, and needed 57%. It was underpaid in 1 of 2 jobs.

        Note: 1:00 in merged sentences was shared out by word count.
        Note: 6:10 of long pauses was left out.
        Note: 1:00 was left out after you moved to another job.

        """,
    }
  })
}

test "a split cuts no pause in another job, though she goes on to work in its half" with scenarios {
  big = "0 visit 1, 40 edit 1, 130 split 1 4 a b, 160 confirm a, 160 visit b, 180 confirm b, "
    + "180 visit 2, 230 confirm 2"
  rush = "50 visit 1, 110 confirm 1, 110 visit 2, 200 confirm 2, 200 leave"
  with_machine(() => {
    write_job("big", even_quote, log_file(day, big))
    write_job("rush", quote_file(usual_bands, [(20, "new"), (10, "fuzzy")]), log_file(day, rush))
    expect run_command("pool big rush") == CommandResult {
      stdout: """
        Jobs (finished sentences only)
        Job   Word rate  Words  Total   Fee  Per hour
        big         0.1     20   1:30  1.50     60.00
        rush        0.1     30   1:50  2.50     81.82

        Time (effort is time per word, where full-rate sentences are 100%)
        Band      Words  Drafting  Review  Repair  Total  Per word  Effort
        new          30      2:10    0:00    0:00   2:10      4.3s    100%
        fuzzy        20      1:10    0:00    0:00   1:10      3.5s     81%
        All jobs     50      3:20    0:00    0:00   3:20      4.0s     93%

        Pay (in EUR, at each job's own word rate)
        Band      Pays   Fee  Per hour  Short by  Verdict
        new       100%  3.00     83.08         -  covered
        fuzzy      50%  1.00     51.43      0.62  UNDERPAID
        All jobs     -  4.00     72.00      0.62  UNDERPAID

        Against 83.08 an hour, which is what the full-rate sentences earned:
          fuzzy pays 50% of the word rate, and needed 81%. It was underpaid in 1 of 2 jobs.

        Note: 3:00 was left out after you moved to another job.

        """,
    }
  })
}
