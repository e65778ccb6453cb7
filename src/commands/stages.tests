// The commands, on logs in which a copy decides between drafting, review and repair.
import server/scenarios { CommandResult, run_command }
import ../fixtures { day, even_quote, log_file, longer_quote }
import ../main { with_job }

test "repairing a copy is repair, though she has undone a merge" with scenarios {
  log = "0 confirm 3, 0 visit 1, 1 merge 1 2 m, 1 copy 3 m, 2 split m 10 a b, 30 edit a, "
    + "60 confirm a"
  with_job(longer_quote, log_file(day, log), () => {
    expect run_command("history quote log --sentence 1") == CommandResult {
      stdout: """
        Sentence 1: 10 words, quoted as new, which pays 100%
          Drafting 0:02, review 0:00, repair 0:58
          2027-01-04 09:00:00 UTC  [1]  visited: 0:02 drafting
          2027-01-04 09:00:01 UTC  [m]  merged from 1 and 2
          2027-01-04 09:00:01 UTC  [m]  copied automatically from 3
          2027-01-04 09:00:02 UTC  [m]  split after word 10 into a and b
          2027-01-04 09:00:02 UTC  [a]  visited: 0:58 repair
          2027-01-04 09:00:30 UTC  [a]  edited
          2027-01-04 09:01:00 UTC  [a]  confirmed

        """,
    }
  })
}

test "repairing a copy is repair, though she has undone a split" with scenarios {
  log = "0 visit 1, 100 confirm 1, 100 visit 2, 104 split 2 4 a b, 105 copy 1 a, 105 copy 1 b, "
    + "110 merge a b m, 130 edit m, 140 confirm m"
  with_job(even_quote, log_file(day, log), () => {
    expect run_command("report quote log") == CommandResult {
      stdout: """
        Time (effort is time per word, where full-rate sentences are 100%)
        Band       Words  Drafting  Review  Repair  Total  Per word  Effort
        new           10      1:40    0:00    0:00   1:40     10.0s    100%
        fuzzy         10      0:10    0:00    0:30   0:40      4.0s     40%
        Whole job     20      1:50    0:00    0:30   2:20      7.0s     70%

        Pay (the full rate is 0.1 EUR a word)
        Band       Pays   Fee  Per hour  Short by  Verdict
        new        100%  1.00     36.00         -  covered
        fuzzy       50%  0.50     45.00         -  covered
        Whole job     -  1.50     38.57         -  covered

        Against 36.00 an hour, which is what the full-rate sentences earned, no band is underpaid.

        """,
    }
  })
}

test "a copy into a remade segment leaves her visit's stage alone, if she then moves on"
    with scenarios {
  log = "0 confirm 3, 0 visit 1, 10 merge 1 2 m, 20 split m 10 1 2, 25 copy 3 1, 60 leave"
  with_job(longer_quote, log_file(day, log), () => {
    expect run_command("history quote log --sentence 1") == CommandResult {
      stdout: """
        Sentence 1: 10 words, quoted as new, which pays 100%
          Drafting 1:00, review 0:00, repair 0:00
          2027-01-04 09:00:00 UTC  [1]  visited: 1:00 drafting
          2027-01-04 09:00:10 UTC  [m]  merged from 1 and 2
          2027-01-04 09:00:20 UTC  [m]  split after word 10 into 1 and 2
          2027-01-04 09:00:25 UTC  [1]  copied automatically from 3

        """,
    }
  })
}

test "a copy that lands after she confirms leaves her drafting as it was" with scenarios {
  log = "0 visit 1, 100 confirm 1, 100 copy 2 1, 100 leave, 200 visit 1, 210 edit 1, "
    + "220 confirm 1"
  with_job(even_quote, log_file(day, log), () => {
    expect run_command("history quote log --sentence 1") == CommandResult {
      stdout: """
        Sentence 1: 10 words, quoted as new, which pays 100%
          Drafting 1:40, review 0:00, repair 0:20
          2027-01-04 09:00:00 UTC  [1]  visited: 1:40 drafting
          2027-01-04 09:01:40 UTC  [1]  confirmed
          2027-01-04 09:01:40 UTC  [1]  copied automatically from 2
          2027-01-04 09:03:20 UTC  [1]  visited: 0:20 repair
          2027-01-04 09:03:30 UTC  [1]  edited
          2027-01-04 09:03:40 UTC  [1]  confirmed

        """,
    }
  })
}
