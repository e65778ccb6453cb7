// `history`, on how it words what happened.
import server/scenarios { CommandResult, run_command }
import ../fixtures { day, log_file, small_quote }
import ../main { with_job }

const many_places = `
  {"at":"2027-01-04T09:00:00Z","event":"visit","segment":"2"}
  {"at":"2027-01-04T09:00:00Z","event":"suggestion","segment":"2","similarity":87.333}
  {"at":"2027-01-04T09:00:05Z","event":"suggestion","segment":"2","similarity":66.66666666666667}
  {"at":"2027-01-04T09:00:40Z","event":"confirm","segment":"2"}
  `

test "a similarity with more than two places is shown to the nearest hundredth" with scenarios {
  with_job(small_quote, many_places, () => {
    expect run_command("history quote log --sentence 2") == CommandResult {
      stdout: """
        Sentence 2: 20 words, quoted as fuzzy, which pays 50%
          Drafting 0:40, review 0:00, repair 0:00
          2027-01-04 09:00:00 UTC  [2]  visited: 0:40 drafting
          2027-01-04 09:00:00 UTC  [2]  87.33% match suggested
          2027-01-04 09:00:05 UTC  [2]  66.67% match suggested
          2027-01-04 09:00:40 UTC  [2]  confirmed

        """,
    }
  })
}

test "the history folds a run of edits, and follows a sentence into both its halves"
    with scenarios {
  log = "0 visit 1, 5 suggest_text 1, 10 edit 1, 20 edit 1, 30 edit 1, 130 confirm 1, 130 visit 2, "
    + "140 split 2 8 a b, 170 confirm a, 170 visit b, 200 edit b"
  with_job(small_quote, log_file(day, log), () => {
    expect run_command("history quote log --idle 60s") == CommandResult {
      stdout: """
        Sentence 1: 10 words, quoted as new, which pays 100%
          Drafting 1:30, review 0:00, repair 0:00
          2027-01-04 09:00:00 UTC  [1]  visited: 1:30 drafting
          2027-01-04 09:00:05 UTC  [1]  text suggested
          2027-01-04 09:00:10 UTC  [1]  edited (3 times)
          2027-01-04 09:02:10 UTC  [1]  confirmed

        Sentence 2: 20 words, quoted as fuzzy, which pays 50%
          Drafting 1:10, review 0:00, repair 0:00, still unconfirmed
          2027-01-04 09:02:10 UTC  [2]  visited: 0:10 drafting
          2027-01-04 09:02:20 UTC  [2]  split after word 8 into a and b
          2027-01-04 09:02:20 UTC  [a]  visited: 0:30 drafting
          2027-01-04 09:02:50 UTC  [a]  confirmed
          2027-01-04 09:02:50 UTC  [b]  visited: 0:30 drafting
          2027-01-04 09:03:20 UTC  [b]  edited

        """,
    }
  })
}
