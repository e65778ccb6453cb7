# What the Discount Really Cost

Agencies pay a translator less for sentences that resemble ones translated before. This command tells
you whether those sentences really took you less effort. It reads the agency's quote and your editor's
log, works out how long you spent on each sentence, and shows which discounts left you underpaid.

## What you give it
A job is two files. They have this program's own formats, so you have to convert what your agency and
your editor export.

The **quote** says what the agency pays. It gives the currency and the full rate for a word. It lists
the *bands*, each of which pays a percentage of that rate. It then lists the sentences in the order of
the source text, each with an id, its number of words and its band. This is
[sample/quote.json](sample/quote.json):

    {
      "currency": "EUR",
      "word_rate": 0.12,
      "bands": [
        {"name": "new", "pays_percent": 100},
        {"name": "75-84%", "pays_percent": 60},
        {"name": "85-99%", "pays_percent": 40},
        {"name": "exact", "pays_percent": 25},
        {"name": "repetition", "pays_percent": 10}
      ],
      "sentences": [
        {"id": "1", "words": 14, "band": "new"},
        {"id": "2", "words": 26, "band": "new"},
        {"id": "3", "words": 18, "band": "75-84%"},
        {"id": "4", "words": 15, "band": "85-99%"},
        {"id": "5", "words": 5, "band": "75-84%"},
        {"id": "6", "words": 22, "band": "exact"},
        {"id": "7", "words": 14, "band": "repetition"},
        {"id": "8", "words": 20, "band": "new"},
        {"id": "9", "words": 21, "band": "85-99%"},
        {"id": "10", "words": 14, "band": "repetition"}
      ]
    }

The **log** says what happened in your editor. It has one event on each line, in order of time. Its
events name *segments*, which are the editor's rows. At first each sentence is a segment with the same
id, but you may split a segment or merge two. A *visit* is one stay in a segment. This is the start of
[sample/log.jsonl](sample/log.jsonl):

    {"at": "2027-01-04T09:00:00Z", "event": "visit", "segment": "1"}
    {"at": "2027-01-04T09:00:35Z", "event": "edit", "segment": "1"}
    {"at": "2027-01-04T09:01:35Z", "event": "edit", "segment": "1"}
    {"at": "2027-01-04T09:02:06Z", "event": "confirm", "segment": "1"}
    {"at": "2027-01-04T09:02:06Z", "event": "copy", "from": "1", "to": "7"}
    {"at": "2027-01-04T09:02:06Z", "event": "copy", "from": "1", "to": "10"}
    {"at": "2027-01-04T09:02:08Z", "event": "visit", "segment": "2"}
    {"at": "2027-01-04T09:02:30Z", "event": "split", "segment": "2", "after_word": 11, "left": "2a", "right": "2b"}
    {"at": "2027-01-04T09:02:55Z", "event": "edit", "segment": "2a"}
    {"at": "2027-01-04T09:04:00Z", "event": "confirm", "segment": "2a"}

Here you translate sentence 1 and confirm it, and the editor copies it automatically into 7 and 10,
which repeat it. You then split sentence 2, and translate its first half.

## Running the report
From the project's folder, build the program and run it on the sample:

    stet build
    tmp/main report sample/quote.json sample/log.jsonl

It prints this:

    Time (effort is time per word, where full-rate sentences are 100%)
    Band        Words  Drafting  Review  Repair  Total  Per word  Effort
    new            60      8:42    0:35    0:00   9:17      9.3s    100%
    75-84%         23      2:50    0:27    0:00   3:17      8.6s     93%
    85-99%         36      1:52    0:00    0:00   1:52      3.1s     34%
    exact          22      0:28    0:00    0:00   0:28      1.3s     14%
    repetition     28      0:00    0:00    0:52   0:52      1.9s     21%
    Whole job     169     13:52    1:02    0:52  15:46      5.6s     61%

    Pay (the full rate is 0.12 EUR a word)
    Band        Pays    Fee  Per hour  Short by  Verdict
    new         100%   7.20     46.54         -  covered
    75-84%       60%   1.66     30.26      0.90  UNDERPAID
    85-99%       40%   1.73     55.54         -  covered
    exact        25%   0.66     84.86         -  covered
    repetition   10%   0.34     23.26      0.34  UNDERPAID
    Whole job      -  11.58     44.07      0.65  UNDERPAID

    Against 46.54 an hour, which is what the full-rate sentences earned:
      75-84% pays 60% of the word rate, and needed 93%.
      repetition pays 10% of the word rate, and needed 21%.

    Note: 1:07 in merged sentences was shared out by word count.

The first table shows where your time went. *Drafting* is translating a sentence for the first time,
*review* is going over a translation later, and *repair* is correcting an automatic copy.

The second table sets that time beside each band's fee. A band is underpaid if it earned less per hour
than the *benchmark*, which is what the job's full-rate sentences earned. Below the tables, a *finding*
on each underpaid band says what it should have paid. In the sample, the `75-84%` band paid 60% of the
word rate, but took 93% of the effort.

## Other commands and options
`history` lists what happened to each sentence, with the segment that held it at the time. `--sentence`
picks one sentence.

    tmp/main history sample/quote.json sample/log.jsonl --sentence 7

It prints this:

    Sentence 7: 14 words, quoted as repetition, which pays 10%
      Drafting 0:00, review 0:00, repair 0:52
      2027-01-04 09:02:06 UTC  [7]  copied automatically from 1
      2027-01-04 09:10:20 UTC  [7]  visited: 0:52 repair
      2027-01-04 09:10:48 UTC  [7]  edited
      2027-01-04 09:11:10 UTC  [7]  confirmed

`pool` reports on [many jobs together](#many-jobs-together), each in a folder of its own.

    tmp/main pool sample

There are three more options:
- `--hourly 60` makes your own hourly rate the benchmark, in `report` and `pool`.
- `--idle 2m` sets the most that one pause counts for.
- `--glance 2s` leaves out [rows that you only step past](#rows-that-you-only-step-past).

A log named `-` is read from standard input. The exit code is 1 for a quote or a log that makes no
sense, 2 for a wrong option or a file that can't be read, and 3 if output was lost.

## The log's events
Each line is a JSON object with an `event`, and a time `at`, such as `2027-01-04T09:00:00+01:00`.

| `event` | Other fields | Meaning |
|-|-|-|
| `visit` | `segment` | You move to a segment. |
| `leave` | | You stop working. This ends your visit, whatever segment it names. |
| `edit`, `confirm` | `segment` | You change its translation, or confirm it. |
| `suggestion` | `segment`, and perhaps `similarity` | The editor offers a match. The history shows its similarity to the nearest hundredth. |
| `copy` | `from`, `to` | The editor copies a translation into another segment. |
| `split` | `segment`, `after_word`, `left`, `right` | A segment becomes two, with these ids. |
| `merge` | `left`, `right`, `into` | Two neighbors become one, with the id `into`. |

**A log needs a `visit` after each `leave`, even if you come back to the same row.** Until then your work
earns no time, since the log can't tell it from "replace all", and its band can look covered when it
isn't. A note counts those edits and confirmations.

A sentence may have no words, as "***" hasn't, and `after_word` can't say which side of a split it's
on. So one that's just at the cut goes **right**, with all that follows it, and that lets you split after
a segment's last word. The exception is a split after word 0, where the segment has to start with such
a sentence: that one goes **left**, and the rest goes right. A split that would leave a side holding
nothing is refused.

## How time is counted
- A visit lasts until the next `visit` or `leave`. A pause between your visits, edits and
  confirmations counts for at most `--idle`, which is five minutes unless you set it. After a
  `leave`, nothing counts until the next `visit`.
- A visit is **drafting** if the words had never been confirmed or copied when you arrived. It's
  **repair** if they're an automatic copy that you've edited, in that visit or an earlier one, and
  hadn't confirmed before you arrived. Anything else is **review**.
- A copy that lands in the segment that you're in counts as there when you arrived, unless you've
  already edited or confirmed that segment in this visit. Either way the sentence becomes a copy, so
  editing it in a later visit is repair.
- Time in a merged segment is shared among its sentences by word count. Each share is right to within a
  second for each visit, but not for a sentence's total, since rounding can favor the same sentence
  every time. Sixty one-second visits to two merged sentences of equal length give one of them the whole
  minute.
- If the segment that you're in is split or merged, your first edit or confirmation in what it became
  counts as a visit to that, from the moment that it was made. What it became is whatever any chain of
  splits and merges has made from it during your visit, even if they undo each other. An edit or a
  confirmation in any other segment, as from "replace all", isn't a visit. If you move on without
  either, the time stays with the words that you were visiting.

## A job that isn't finished
Only finished sentences are judged. A sentence is finished once all of it is confirmed, or is an
automatic copy that you haven't edited. While any is unfinished:
- The bands' rows, the full rate, the benchmark and the findings leave out all its words, time and fee.
- Both tables have two more rows. `Finished` totals the bands and is judged, and `Unfinished` totals
  the other sentences. `Whole job` still has everything, but it and `Unfinished` aren't judged.
- The first note says how many sentences were left out. The other notes cover the whole log.

If no sentence is finished, or those that are have no words and took no time, there's no verdict, even
with `--hourly`. The log can't say whether you'll come back to an untouched copy, so **repetitions may
look better than they are until the job ends.**

## Rows that you only step past
If you move with the arrow keys, your editor may log a visit to every row on the way. `--glance TIME`
leaves those out of `report`, `history` and `pool`. Like `--idle`, it takes whole seconds from 1s up.
- A *glance* is a visit that lasts TIME or less, during which you neither edit nor confirm anything in
  that job. It's measured in whole seconds from its `visit` to its log's next `visit` or `leave`,
  whatever `--idle` is. So a visit that's still open when the log ends isn't one.
- The moment before a split or merge can be a glance only if a logged `visit` or `leave` ends it. It
  isn't one if you go on to work in what the segment became with no `visit` logged.
- A glance isn't work. Its time is in no row, and goes to no other sentence. It still ends the visit
  before it, and in `pool` it still cuts a pause in another job. A longer visit counts in full.
- `history` doesn't list glances, and a sentence with no other visit is "Never visited".
- `report` and `pool` add a note such as "0:05 in 3 glances was left out." It gives the time that they
  would otherwise have counted, and its count includes those that took no time.

**A quick check of a short copy can pass for a glance.** If you read it and move on without confirming
it, the log looks just as if you had stepped past. That time is then left out, and repetitions look
better than they are, so keep TIME short.

## Many jobs together
On a small job, a few slow sentences can flip a verdict. `pool FOLDER...` judges the sentences of many
jobs together, and takes `--hourly`, `--idle` and `--glance`. Each folder holds a job's `quote.json`
and `log.jsonl`, and ids belong to their own job. It prints what `report` would, except that:
- A first table lists each job's word rate, and its finished sentences' words, time, fee and pay per
  hour. The last row of the other two is `All jobs`.
- Bands with the same name and percentage share a row, in order of first listing. If a name has several
  percentages, its rows are "fuzzy at 50%" and "fuzzy at 60%".
- Each fee, and each needed percentage, is at each job's own word rate. Without `--hourly`, the
  benchmark is what all the jobs' finished full-rate sentences earned together.
- Each finding ends like "It was underpaid in 2 of 3 jobs." For that, each job is judged alone, with its
  time as counted here, against `--hourly` or else its own full-rate sentences. Only the jobs where the
  band gets a verdict are counted, and with none the ending is left off.

**Pooling easy jobs with hard ones can tilt a verdict.** If most of your full-rate words came from easy
jobs, and most of a band's from hard ones, the band can look underpaid though it was covered in every
job. It can also go the other way.

**So can different word rates,** even if the jobs are equally hard. Say that one job has 10 full-rate and
100 `fuzzy` words at 0.08, and another has 100 and 10 at 0.12. In both, `fuzzy` pays 50% and takes 40%
of the effort. The benchmark comes mostly from the better-paid job, so `pool` says "needed 56%. It was
underpaid in 0 of 2 jobs." Read that count of jobs too, and pool jobs of like difficulty and word rate.

When you switch between open jobs, no second is counted twice:
- A pause in one log is cut short by your next visit, edit or confirmation in any other, and by no other
  event. The idle limit, and the note on long pauses, apply to what remains.
- Your visit in the first job stays open, and earns time again from your next edit or confirmation there.
- **Of two actions at the same instant, the one in the job given later comes last,** so that job gets
  the time that follows. The order of the folders can therefore change the figures.
- The notes total all the jobs, and a last one gives any time that separate reports would have counted.

A bad file stops the run as it would stop `report`. The exit code is also 1 for jobs in different
currencies, a total price that would be too large for one job, or one job given twice, even as an
earlier backup. Two jobs are the same if their quotes list the same ids and words in the same order,
and their logs start at the same instant or are both empty. So a backup whose log is still empty is a
separate job from the one that you went on to work in. Its words show again in `Unfinished` and
`All jobs`, but no verdict changes.

## What's proved
The compiler proves these rules for every input. They cover each step of the work: checking a quote,
applying an event, adding up and judging. [The next section](#whats-only-tested) says where they stop.

- **Words.** No event, and so no split or merge, changes how many words a sentence has.
- **Time worked.** During a visit, a pause between two of your actions counts in full up to your
  `--idle`, unless it's a glance or `pool` cuts it short. Splits, merges, copies and suggestions don't
  change how long you worked. The sentences' times add up to the time worked.
- **Which sentence gets the time.** A sentence, and so an automatic copy, earns time only while you're
  visiting it. A `visit` or a `leave` ends the visit before, and a `visit` brings no earlier time with
  it. An edit or a confirmation begins a visit exactly when it's in a segment that yours became, by any
  chain of splits and merges. That visit gets the seconds that were counted since the segment was made.
- **Shares.** In each visit to a merged segment, each sentence or part of one gets its share by word
  count, to within a second. That bound is for one visit, and not for a sentence's total.
- **Glances.** A visit is left out exactly when it's a glance by your `--glance`, and none is without
  that option. Each glance is counted, and its time goes to no sentence. `--glance` never adds time to a
  sentence, and changes no words or fee, nor which sentences are finished. A job has as many glances in
  a pool as alone.
- **Unfinished sentences.** A sentence is unfinished exactly when some part of it is marked as
  unconfirmed or under repair.
- **Bands.** Each sentence keeps the words and the band that it was quoted with. Each band has the
  words, fee and time of its finished sentences, and `Unfinished` has all the rest. Together they have
  each word and each second once, and add up to `Whole job`.
- **Verdicts.** The benchmark is your `--hourly`, or else what the finished sentences earned per hour in
  all the bands that pay 100%. A band, or the bands' total, is marked UNDERPAID exactly when it earned
  less per hour than that. The findings below the table are for just those bands, and each needed
  percentage is the least whole one that would have paid. A row that holds an unfinished sentence has no
  verdict, and you're never told that no band is underpaid unless some band has a verdict.
- **Shortfall and effort.** A shortfall is the fewest cents that make up the difference. Effort is time
  per word as a percentage of the full-rate sentences', rounded up.
- **Refusals.** No figures are printed after a refusal. Once its fields have been read:
  - A quote is refused exactly when it repeats an id or a band, names a band that it doesn't list, or
    has too large a price.
  - An event is refused exactly when it's out of order, names a segment that isn't there, copies one to
    itself, would leave a side of a split holding nothing, merges segments that aren't neighbors, or
    takes an id that's in use.
  - A segment that you've just merged can be split again after the words that were on the left. A
    sentence with no words may then change sides, so undoing an earlier merge can still be refused.
  - A pool is refused exactly when its jobs differ in currency, two are the same job, or their total
    price is too large.
- **Switching between jobs.** No second is counted twice. A visit, an edit or a confirmation stops the
  time in every other job, and no other event does. A job never has more time in a pool than alone, and
  one that's pooled alone loses none.
- **Pooled bands.** Each band has the words, time and fee of its finished sentences in all the jobs, at
  each job's own word rate. With `Unfinished`, the bands have every job's words and every counted second
  once, and add up to `All jobs`. The verdicts and findings follow the rule above.

## What's only tested
No proof covers these jobs, though the rules above rely on some of them:
- **Reading.** The program reads the files, takes each event exactly once, and hands one step's results
  to the next.
- **Segments.** It keeps track of which segment each word ends up in, and which segments are neighbors.
- **Stages.** It decides whether time is drafting, review or repair, and how edits, confirmations and
  copies mark words as unconfirmed or under repair.
- **Figures.** It puts the right shortfall and effort in each row, works out `Per word` and `Per hour`,
  and rounds fees to cents.
- **Pools.** It decides which job gets the time at a tie. It works out the table of jobs, the rows' names
  and order, the effort, and the count of jobs that ends a finding. While any sentence is unfinished, it
  adds up the fees of `Unfinished` and `All jobs`.
- **Output.** It lays out, words and prints the answer, adds up the notes, and lists all that `history`
  shows.

These are the tests:
- Times, stages, segments and each sentence's history are compared with a word-by-word model, on
  generated sessions. They include sentences with no words, shares that have to be rounded, long chains
  of splits and merges in one visit, and ids that are kept or come back. No claim is about the history's
  text.
- In those sessions, logging a visit straight after a split or merge, to the segment that you go on to
  work in, changes no figure unless it interrupts a long pause. That's for one job without `--glance`,
  since such a visit could make a glance of the one before it, or cut a pause short in another job.
- Up to three such sessions that overlap are pooled, and compared with the same model. No second is in
  two of them, and each job's time and the time that it lost add up to its time alone.
- The sessions and their pools are compared with that model with `--glance` too. It takes away whole
  visits, whose time is all in its note, and changes no others. Splits and merges still don't change
  the time worked.
- The tables and the findings are compared with a second model, on generated jobs and pools. Taking the
  unfinished sentences out of the quotes changes no band's row, and no finding. A job that's pooled
  alone has its report's figures and verdicts.
- In generated visits, no copy changes the stage once you've edited or confirmed the segment.
- Similarities with any number of decimal places are generated, and read back from the history.
- The notes under the report, the options, the messages and the exit codes have example tests.
- `report` and `history` are run on a job of 750,000 events, and `report` on the first half of its log
  too. `pool` is run on two such jobs, and on 2,000 small ones. All three are run with `--glance` on
  the large job, with 30,000 glances added.
- The files and the output that this page shows are compared with the sample's.

## What's checked at run time
The ranges of the numbers in a file or an option are checked as it's read. The proofs are about runs
that don't crash: arithmetic and indexes that aren't proved safe are checked as the program runs, and
it stops with no figures if one fails.
