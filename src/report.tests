import ./fixtures { quote_file, quote_of, squeezed, work_of }
import ./quote

// Returns the squeezed report on a new and a fuzzy sentence.
fn report_on(log: Str, fuzzy_words: Int = 10, hourly: HourlyRate? = none) -> Text {
  job = quote_of([(10, "new"), (fuzzy_words, "fuzzy")])
  squeezed(render(job, work_of(job, log), hourly))
}

test "half the pay for half the time is covered, and a second more isn't" {
  log = "0 visit 1, 100 confirm 1, 100 visit 2"
  expect report_on("{log}, 150 confirm 2").ends_with("sentences earned, no band is underpaid.")
  underpaid = report_on("{log}, 151 confirm 2")
  expect underpaid.contains("\nfuzzy 50% 0.50 35.29 0.01 UNDERPAID\n")
  expect underpaid.ends_with("\nfuzzy pays 50% of the word rate, and needed 51%.")
}

test "work in a merged segment counts for its bands, however late her first edit is logged" {
  found = report_on("0 visit 1, 2 merge 1 2 m, 102 edit m, 102 confirm m")
  expect found.contains("\nfuzzy pays 50% of the word rate, and needed 97%.")
  expect found.contains("Note: 1:40 in merged sentences")
}

test "a merge with a sentence that has no words can be undone" {
  job = quote_of([(10, "new"), (0, "new"), (20, "fuzzy")])
  log = "0 visit 1, 0 merge 1 2 m, 0 split m 10 1 2, 100 confirm 1, 100 visit 2, 100 confirm 2, "
    + "100 visit 3, 250 confirm 3"
  expect render(job, work_of(job, log), none) == """
    Time (effort is time per word, where full-rate sentences are 100%)
    Band       Words  Drafting  Review  Repair  Total  Per word  Effort
    new           10      1:40    0:00    0:00   1:40     10.0s    100%
    fuzzy         20      2:30    0:00    0:00   2:30      7.5s     75%
    Whole job     30      4:10    0:00    0:00   4:10      8.3s     84%

    Pay (the full rate is 0.1 EUR a word)
    Band       Pays   Fee  Per hour  Short by  Verdict
    new        100%  1.00     36.00         -  covered
    fuzzy       50%  1.00     24.00      0.50  UNDERPAID
    Whole job     -  2.00     28.80      0.50  UNDERPAID

    Against 36.00 an hour, which is what the full-rate sentences earned:
      fuzzy pays 50% of the word rate, and needed 75%.

    """
}

test "with no full-rate time, a verdict needs her own rate" {
  log = "0 visit 2, 100 confirm 2"
  expect report_on(log).contains("\nfuzzy 50% 0.50 18.00 - -\n")
  expect report_on(log).contains("so there's no verdict")
  expect report_on(log, hourly: 36).contains("\nfuzzy 50% 0.50 18.00 0.50 UNDERPAID\n")
}

test "a band with no words has no verdict, unless it took time" {
  log = "0 visit 1, 100 confirm 1"
  expect report_on(log, fuzzy_words: 0).contains("\nfuzzy 50% 0.00 - - -\n")
  expect report_on("{log}, 100 visit 2, 110 confirm 2", fuzzy_words: 0)
    .ends_with("fuzzy took time, and has no words to pay for it.")
}

test "unfinished sentences and actions with no visit are pointed out" {
  found = report_on("0 visit 1, 5 edit 2, 9 confirm 1")
  expect found.contains("Note: 1 sentence still unconfirmed, and left out of the bands.")
  expect found.contains("Note: 1 edit or confirmation came with no visit")
}

test "the notes count every sentence, action and shared second" {
  found =
    report_on("0 edit 1, 0 confirm 2, 0 copy 1 2, 0 edit 2, 0 merge 1 2 m, 0 visit m, 30 leave")
  expect found.contains("Note: 2 sentences still unconfirmed, and left out of the bands.")
  expect found.contains("Note: 0:30 in merged sentences")
  expect found.contains("Note: 3 edits or confirmations came with no visit")
}

test "a quote can't send control characters to the terminal, or forge a line" {
  name = `a\u001b[2J\nb`
  job = quote.parse(quote_file([(name, 50)], [(10, name)]).replace("EUR", name))
  found = render(job, work_of(job, "0 visit 1, 300 confirm 1"), 60)
  expect found.contains(" pays 50% of the word rate")
  expect not found.contains("\u{1b}") and not found.contains("\nb")
}
