// Whole reports on jobs that aren't finished.
import ./fixtures { quote_file, quote_of, work_of }
import ./quote
import ./report

test "full-rate words that she hasn't done don't raise the benchmark" {
  job = quote_of([(10, "new"), (20, "fuzzy"), (90, "new")])
  work = work_of(job, "0 visit 1, 100 confirm 1, 100 visit 2, 180 confirm 2")
  expect report.render(job, work, none) == """
    Time (effort is time per word, where full-rate sentences are 100%)
    Band        Words  Drafting  Review  Repair  Total  Per word  Effort
    new            10      1:40    0:00    0:00   1:40     10.0s    100%
    fuzzy          20      1:20    0:00    0:00   1:20      4.0s     40%
    Finished       30      3:00    0:00    0:00   3:00      6.0s     60%
    Unfinished     90      0:00    0:00    0:00   0:00         -       -
    Whole job     120      3:00    0:00    0:00   3:00         -       -

    Pay (the full rate is 0.1 EUR a word)
    Band        Pays    Fee  Per hour  Short by  Verdict
    new         100%   1.00     36.00         -  covered
    fuzzy        50%   1.00     45.00         -  covered
    Finished       -   2.00     40.00         -  covered
    Unfinished     -   9.00         -         -  -
    Whole job      -  11.00         -         -  -

    Against 36.00 an hour, which is what the full-rate sentences earned, no band is underpaid.

    Note: 1 sentence still unconfirmed, and left out of the bands.

    """
}

test "an empty log gets no verdict, even against her own rate" {
  job = quote_of([(10, "new"), (20, "fuzzy")])
  expect report.render(job, work_of(job, ""), each(none, some(40))) == """
    Time (effort is time per word, where full-rate sentences are 100%)
    Band        Words  Drafting  Review  Repair  Total  Per word  Effort
    new             0      0:00    0:00    0:00   0:00         -       -
    fuzzy           0      0:00    0:00    0:00   0:00         -       -
    Finished        0      0:00    0:00    0:00   0:00         -       -
    Unfinished     30      0:00    0:00    0:00   0:00         -       -
    Whole job      30      0:00    0:00    0:00   0:00         -       -

    Pay (the full rate is 0.1 EUR a word)
    Band        Pays   Fee  Per hour  Short by  Verdict
    new         100%  0.00         -         -  -
    fuzzy        50%  0.00         -         -  -
    Finished       -  0.00         -         -  -
    Unfinished     -  2.00         -         -  -
    Whole job      -  2.00         -         -  -

    No sentence is finished, so there's no verdict.

    Note: 2 sentences still unconfirmed, and left out of the bands.

    """
}

test "an untouched copy is in, and a half-confirmed sentence or a copy under repair is out" {
  job = quote.parse(
    quote_file(
      [("new", 100), ("fuzzy", 50), ("rep", 10)],
      [(20, "new"), (10, "fuzzy"), (30, "fuzzy"), (20, "rep"), (20, "rep")],
    )
  )
  log = "0 visit 1, 200 confirm 1, 200 copy 1 4, 200 copy 1 5, 200 visit 2, 280 confirm 2, "
    + "280 visit 3, 280 split 3 15 3a 3b, 310 confirm 3a, 310 visit 5, 350 edit 5, 360 leave"
  expect report.render(job, work_of(job, log), none) == """
    Time (effort is time per word, where full-rate sentences are 100%)
    Band        Words  Drafting  Review  Repair  Total  Per word  Effort
    new            20      3:20    0:00    0:00   3:20     10.0s    100%
    fuzzy          10      1:20    0:00    0:00   1:20      8.0s     80%
    rep            20      0:00    0:00    0:00   0:00      0.0s      0%
    Finished       50      4:40    0:00    0:00   4:40      5.6s     56%
    Unfinished     50      0:30    0:00    0:50   1:20         -       -
    Whole job     100      5:10    0:00    0:50   6:00         -       -

    Pay (the full rate is 0.1 EUR a word)
    Band        Pays   Fee  Per hour  Short by  Verdict
    new         100%  2.00     36.00         -  covered
    fuzzy        50%  0.50     22.50      0.30  UNDERPAID
    rep          10%  0.20         -         -  covered
    Finished       -  2.70     34.71      0.10  UNDERPAID
    Unfinished     -  1.70         -         -  -
    Whole job      -  4.40         -         -  -

    Against 36.00 an hour, which is what the full-rate sentences earned:
      fuzzy pays 50% of the word rate, and needed 80%.

    Note: 2 sentences still unconfirmed, and left out of the bands.

    """
}

test "a band with no finished sentence has no verdict, and sets no pace" {
  job = quote_of([(10, "new"), (20, "fuzzy")])
  work = work_of(job, "0 visit 1, 30 edit 1, 30 visit 2, 150 confirm 2")
  expect report.render(job, work, 40) == """
    Time (effort is time per word, where full-rate sentences are 100%)
    Band        Words  Drafting  Review  Repair  Total  Per word  Effort
    new             0      0:00    0:00    0:00   0:00         -       -
    fuzzy          20      2:00    0:00    0:00   2:00      6.0s       -
    Finished       20      2:00    0:00    0:00   2:00      6.0s       -
    Unfinished     10      0:30    0:00    0:00   0:30         -       -
    Whole job      30      2:30    0:00    0:00   2:30         -       -

    Pay (the full rate is 0.1 EUR a word)
    Band        Pays   Fee  Per hour  Short by  Verdict
    new         100%  0.00         -         -  -
    fuzzy        50%  1.00     30.00      0.34  UNDERPAID
    Finished       -  1.00     30.00      0.34  UNDERPAID
    Unfinished     -  1.00         -         -  -
    Whole job      -  2.00         -         -  -

    Against 40.00 an hour, which is your own rate:
      fuzzy pays 50% of the word rate, and needed 67%.

    Note: 1 sentence still unconfirmed, and left out of the bands.

    """
}

test "a finished sentence with no words and no time gets no verdict" {
  job = quote_of([(0, "new"), (20, "fuzzy")])
  expect report.render(job, work_of(job, "0 visit 1, 0 confirm 1"), 40) == """
    Time (effort is time per word, where full-rate sentences are 100%)
    Band        Words  Drafting  Review  Repair  Total  Per word  Effort
    new             0      0:00    0:00    0:00   0:00         -       -
    fuzzy           0      0:00    0:00    0:00   0:00         -       -
    Finished        0      0:00    0:00    0:00   0:00         -       -
    Unfinished     20      0:00    0:00    0:00   0:00         -       -
    Whole job      20      0:00    0:00    0:00   0:00         -       -

    Pay (the full rate is 0.1 EUR a word)
    Band        Pays   Fee  Per hour  Short by  Verdict
    new         100%  0.00         -         -  -
    fuzzy        50%  0.00         -         -  -
    Finished       -  0.00         -         -  -
    Unfinished     -  1.00         -         -  -
    Whole job      -  1.00         -         -  -

    No words are finished, so there's no verdict.

    Note: 1 sentence still unconfirmed, and left out of the bands.

    """
}

test "a finished sentence with no words is judged if it took time, but sets no benchmark" {
  job = quote_of([(0, "new"), (20, "fuzzy")])
  expect report.render(job, work_of(job, "0 visit 1, 1 confirm 1"), 40)
    .contains("\n  new took time, and has no words to pay for it.\n")
  expect report.render(job, work_of(job, "0 visit 1, 0 confirm 1"), none)
    .contains("\nNo full-rate words were timed, ")
}
