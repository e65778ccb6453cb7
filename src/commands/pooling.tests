// `pool`, on how jobs are added up and which can be.
import server/scenarios { CommandResult, run_command }
import ../fixtures { day, dearer_quote, even_quote, log_file, quote_file, small_quote, usual_bands }
import ../main { refused, with_machine, write_job }

const january = log_file("2027-01-04", "0 visit 1, 100 confirm 1, 100 visit 2, 260 confirm 2")
const february = log_file("2027-02-04", "0 visit 1, 200 confirm 1, 200 visit 2, 290 confirm 2")

test "jobs at two word rates are pooled" with scenarios {
  with_machine(() => {
    write_job("acme/jan", small_quote, january)
    write_job("acme/feb", dearer_quote, february)
    expect run_command("pool acme/jan acme/feb") == CommandResult {
      stdout: """
        Jobs (finished sentences only)
        Job       Word rate  Words  Total   Fee  Per hour
        acme/jan        0.1     30   4:20  2.00     27.69
        acme/feb       0.12     40   4:50  3.60     44.69

        Time (effort is time per word, where full-rate sentences are 100%)
        Band      Words  Drafting  Review  Repair  Total  Per word  Effort
        new          30      5:00    0:00    0:00   5:00     10.0s    100%
        fuzzy        40      4:10    0:00    0:00   4:10      6.3s     63%
        All jobs     70      9:10    0:00    0:00   9:10      7.9s     79%

        Pay (in EUR, at each job's own word rate)
        Band      Pays   Fee  Per hour  Short by  Verdict
        new       100%  3.40     40.80         -  covered
        fuzzy      50%  2.20     31.68      0.64  UNDERPAID
        All jobs     -  5.60     36.65      0.64  UNDERPAID

        Against 40.80 an hour, which is what the full-rate sentences earned:
          fuzzy pays 50% of the word rate, and needed 65%. It was underpaid in 1 of 2 jobs.

        """,
    }
  })
}

test "a pool's bands differ by percentage, and not every job can judge each" with scenarios {
  with_machine(() => {
    write_job("jan", small_quote, january)
    write_job(
      "feb",
      quote_file(
        [("rep", 10), ("new", 100), ("fuzzy", 60)],
        [(10, "fuzzy"), (10, "rep"), (30, "new")],
      ),
      log_file(
        "2027-02-04",
        "0 visit 1, 50 confirm 1, 50 copy 1 2, 50 visit 2, 70 edit 2, 80 confirm 2, 80 visit 3, "
          + "120 edit 3",
      ),
    )
    march = log_file("2027-03-04", "0 visit 1, 140 confirm 1")
    write_job("mar", quote_file(usual_bands, [(20, "fuzzy")]), march)
    expect run_command("pool jan feb mar") == CommandResult {
      stdout: """
        Jobs (finished sentences only)
        Job  Word rate  Words  Total   Fee  Per hour
        jan        0.1     30   4:20  2.00     27.69
        feb        0.1     20   1:20  0.70     31.50
        mar        0.1     20   2:20  1.00     25.71

        Time (effort is time per word, where full-rate sentences are 100%)
        Band          Words  Drafting  Review  Repair  Total  Per word  Effort
        new              10      1:40    0:00    0:00   1:40     10.0s    100%
        fuzzy at 50%     40      5:00    0:00    0:00   5:00      7.5s     75%
        rep              10      0:00    0:00    0:30   0:30      3.0s     30%
        fuzzy at 60%     10      0:50    0:00    0:00   0:50      5.0s     50%
        Finished         70      7:30    0:00    0:30   8:00      6.9s     69%
        Unfinished       30      0:40    0:00    0:00   0:40         -       -
        All jobs        100      8:10    0:00    0:30   8:40         -       -

        Pay (in EUR, at each job's own word rate)
        Band          Pays   Fee  Per hour  Short by  Verdict
        new           100%  1.00     36.00         -  covered
        fuzzy at 50%   50%  2.00     24.00      1.00  UNDERPAID
        rep            10%  0.10     12.00      0.20  UNDERPAID
        fuzzy at 60%   60%  0.60     43.20         -  covered
        Finished         -  3.70     27.75      1.10  UNDERPAID
        Unfinished       -  3.00         -         -  -
        All jobs         -  6.70         -         -  -

        Against 36.00 an hour, which is what the full-rate sentences earned:
          fuzzy pays 50% of the word rate, and needed 75%. It was underpaid in 1 of 1 job.
          rep pays 10% of the word rate, and needed 30%.

        Note: 1 sentence still unconfirmed, and left out of the bands.

        """,
    }
  })
}

test "different word rates can tilt a pooled verdict" with scenarios {
  with_machine(() => {
    write_job(
      "jan",
      quote_file(usual_bands, [(10, "new"), (100, "fuzzy")], rate: 0.08),
      log_file("2027-01-04", "0 visit 1, 20 confirm 1, 20 visit 2, 100 confirm 2"),
    )
    write_job(
      "feb",
      quote_file(usual_bands, [(100, "new"), (10, "fuzzy")], rate: 0.12),
      log_file("2027-02-04", "0 visit 1, 200 confirm 1, 200 visit 2, 208 confirm 2"),
    )
    expect run_command("pool jan feb").stdout
      .ends_with("and needed 56%. It was underpaid in 0 of 2 jobs.\n")
  })
}

test "an id in one job means nothing in another" with scenarios {
  with_machine(() => {
    write_job("jan", small_quote, january)
    write_job("feb", quote_file(usual_bands, [(20, "new")]), february)
    expect run_command("pool jan feb")
      == refused(1, `feb/log.jsonl: line 3: there's no segment "2"`)
  })
}

test "jobs in different currencies, or one job given twice, exit with 1" with scenarios {
  with_machine(() => {
    write_job("jan", small_quote, january)
    write_job("feb", dearer_quote, february)
    write_job("london", dearer_quote.replace("EUR", "GBP"), february)
    write_job(
      "backup",
      quote_file(usual_bands, [(10, "new"), (20, "fuzzy")], rate: 0.11),
      log_file("2027-01-04", "0 visit 1, 100 confirm 1"),
    )
    expect run_command("pool jan london") == refused(1, "jan is in EUR, but london is in GBP")
    expect run_command("pool jan feb backup") == refused(1, "jan and backup are the same job")
    expect run_command("pool jan jan") == refused(1, "jan and jan are the same job")
    expect run_command("pool jan jan x") == refused(2, `"x/quote.json": no such file or folder`)
  })
}

test "a bad log is reported before a clash between jobs" with scenarios {
  with_machine(() => {
    write_job("jan", even_quote, log_file(day, "0 visit 1, 60 confirm 1"))
    backward = log_file(day, "100 visit 1, 160 confirm 1, 150 visit 2")
    write_job("london", even_quote.replace("EUR", "GBP"), backward)
    expect run_command("pool jan london")
      == refused(1, "london/log.jsonl: line 3: its time is earlier than the event before it")
  })
}
