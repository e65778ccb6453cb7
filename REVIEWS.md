# Reviews

## 2027-01-08, at 6f55207
Two bugs were found. Both need a merge and a split within one visit, and both use this quote:

    {"currency": "EUR", "word_rate": 0.1,
     "bands": [{"name": "new", "pays_percent": 100}, {"name": "fuzzy", "pays_percent": 50}],
     "sentences": [{"id": "1", "words": 10, "band": "new"}, {"id": "2", "words": 10, "band": "fuzzy"},
                   {"id": "3", "words": 20, "band": "new"}]}

### Bug 1: after a merge and a split, her work goes to the wrong band, and flips a verdict
She moves a badly placed boundary, by merging her segment with the next and splitting it two words
further on. Then she works for 90 seconds in the right half.

    {"at": "2027-01-04T09:00:00Z", "event": "visit", "segment": "1"}
    {"at": "2027-01-04T09:01:00Z", "event": "confirm", "segment": "1"}
    {"at": "2027-01-04T09:01:00Z", "event": "merge", "left": "1", "right": "2", "into": "m"}
    {"at": "2027-01-04T09:01:00Z", "event": "split", "segment": "m", "after_word": 12, "left": "a", "right": "b"}
    {"at": "2027-01-04T09:01:30Z", "event": "edit", "segment": "b"}
    {"at": "2027-01-04T09:02:30Z", "event": "confirm", "segment": "b"}
    {"at": "2027-01-04T09:02:30Z", "event": "visit", "segment": "a"}
    {"at": "2027-01-04T09:02:30Z", "event": "confirm", "segment": "a"}

- **The right answer** is 1:00 for `new`, 1:30 for `fuzzy`, and "fuzzy pays 50% of the word rate, and
  needed 150%." README.md says that if the segment she's in is split or merged, her first edit or
  confirmation in what it became counts as a visit. Hers became `m`, and then `a` and `b`. NOTES.md's
  exception for a sentence that's merged in is for when she moves on without an edit or a confirmation.
- **`report` gives** 2:30 for `new`, 0:00 for `fuzzy`, and "no band is underpaid", against a benchmark of
  24.00 an hour in place of 60.00. The only hint is a note that 2 edits or confirmations came with no
  visit. `pool` does the same, and `history` has no visit to `b`.
- A split after word 10, which undoes the merge, goes wrong in the same way. After word 9, the edit does
  count as a visit. Logging a `visit` to `b` straight after the split gives the right answer.

### Bug 2: repairing a copy is called drafting, if she has undone a merge or a split
A copy fills her merged segment. She splits it where it was joined, and repairs the left half.

    {"at": "2027-01-04T09:00:00Z", "event": "confirm", "segment": "3"}
    {"at": "2027-01-04T09:00:00Z", "event": "visit", "segment": "1"}
    {"at": "2027-01-04T09:00:01Z", "event": "merge", "left": "1", "right": "2", "into": "m"}
    {"at": "2027-01-04T09:00:01Z", "event": "copy", "from": "3", "to": "m"}
    {"at": "2027-01-04T09:00:02Z", "event": "split", "segment": "m", "after_word": 10, "left": "a", "right": "b"}
    {"at": "2027-01-04T09:00:30Z", "event": "edit", "segment": "a"}
    {"at": "2027-01-04T09:01:00Z", "event": "confirm", "segment": "a"}

- **The right answer** for sentence 1 is "Drafting 0:02, review 0:00, repair 0:58". By README.md, her
  edit counts as a visit to `a` from the split, and a visit in which she edits a copy is repair.
- **`history` gives** "Drafting 1:00, review 0:00, repair 0:00", and lists no visit to `a`. No total or
  verdict changes.
- A split after word 9, or a logged `visit` to `a`, gives the right answer. Splitting a segment, getting
  copies in its halves and merging them again goes wrong in the same way.

### For the owner to decide
These follow README.md and NOTES.md, so they aren't counted as bugs. Each was tried, and could hurt.
1. **Undoing two merges around "\*\*\*" gets the whole log refused.** Merge a 10-word sentence with
   "\*\*\*", and that with the next sentence. The first undo, after word 10, sends "\*\*\*" right, so the
   second is refused with "it can't be split after word 10".
2. **Only the first half that she works in gets a visit.** If she splits a merged segment and works a
   minute in each half, with no `visit` logged, the first gets 2:00 and the second nothing.
3. **Work after a `leave` earns nothing until the next `visit`.** An edit and a confirmation 100 seconds
   apart left their band "covered" with 0:00. A note counts the actions, but not the time.
4. **A stray action in another job takes the rest of a pause.** A one-second glance there, or an edit
   with no visit, cut a minute's work to 0:05, and turned UNDERPAID into "covered". At a tie, the order
   of the folders flipped it too. The last note does give the time.
5. **Reading after a merge or a split, with no edit, can go to the wrong band.** 140 seconds in a merged
   segment all went to the sentence that she came from, with no note. A copy that she had split off got
   half of 200 seconds. The owner has settled this once already.
6. **A job can be pooled twice if one copy's log has lost its first lines.** Its words and fees then
   count twice and its time once, which turned UNDERPAID into "covered".
7. **A copy that lands just after she confirms, with no edit, turns the visit's drafting into review.**
8. **`pool` can't read files that are links out of their folder,** though `report` can. Its message
   tells her to change package.stet.

### What else was tried, with nothing found
- 3,000 random pools of one to three overlapping jobs, with ties, half seconds, `--idle` and `--glance`,
  against a model written for this review. Total words, time and glances agreed in all. So did each
  band's words, time, fee, verdict and needed percentage, in the half that had no splits or merges.
- Byte-order marks, line endings, UTF-16, logs cut short or given twice, repeated and unknown fields,
  control characters in names, and odd times, similarities, prices and options.
- Pipes, a full disk, linked and nested folders, and 3,000 folders with a limit of 256 open files.
- A million events, 20,000 bands, 20,000 splits in one visit, and 2,000 sentences merged into one. None
  took two seconds.

## 2027-01-09, at b6ae7d6
No new bug was found. The two above are still there, since no code has changed. This review looked
where that one didn't: at each sentence's stages and every figure of a pool after splits and merges,
at slow and interrupted input, and at the names of folders.

### For the owner to decide
These follow README.md and NOTES.md, so they aren't counted as bugs. Each was tried, and could hurt.
The numbers go on from the list above. In 10 to 15, a 10-word `new` sentence took 1:40, and there's one
10-word `fuzzy` sentence, which pays 50%.

9. **A change of word rate can tilt a pooled verdict, though the jobs are equally hard.** One job has 10
   `new` and 100 `fuzzy` words at 0.08, and another 100 and 10 at 0.12. In both, `fuzzy` pays 50% and
   takes 40% of the effort. `pool` calls it UNDERPAID: "needed 56%. It was underpaid in 0 of 2 jobs."
   README.md warns only of easy and hard jobs, though rates that change were one reason for `pool`.
10. **An untouched copy in a full-rate sentence raises the benchmark, with no note.** `fuzzy` took 0:40,
    and was covered. A copy into a second 10-word `new` sentence took the benchmark from 36.00 to 72.00,
    and `fuzzy` became UNDERPAID.
11. **Unconfirmed work in a merged segment can decide a verdict.** `fuzzy` was confirmed in 0:40. She
    merged it with the next 10 words, and drafted for 1:40 without confirming. `fuzzy` stayed finished,
    got 0:50 of that as review, and became UNDERPAID.
12. **A break with no `leave` is charged to the last row.** An hour away after confirming `fuzzy` took it
    from 0:40 to 5:40, and from "covered" to "needed 340%". The note gives the 55:00 that was left out,
    and not the 5:00 that was counted.
13. **"Replace all" can take confirmed work out of the verdict.** `fuzzy` took 1:40, and was UNDERPAID.
    A copy then landed on it, and a later edit with no visit made it unfinished: "no band is underpaid".
    The notes do count the sentence and the edit.
14. **A `leave` that names another segment still ends her visit.** If an editor logs the visit to `fuzzy`
    and then, at the same instant, a `leave` with the last row's `segment`, her next 1:40 counts for
    nothing, and `fuzzy` is "covered". In the other order it's UNDERPAID. The notes are as in 3.
15. **A copy of an unconfirmed draft is finished.** `fuzzy` was judged "covered" at 0:00, while the
    sentence that it was copied from was in `Unfinished`.
16. **Rounding always favors the same sentence of a merged row.** Sixty one-second visits to two merged
    10-word sentences gave the first nothing and the second 1:00. Its band "needed 200%", where equal
    shares give 67%. README.md's "to within a second" holds for each visit, and not for their total.
17. **The moment before a split is a glance, if the editor logs a visit to the half.** With
    `--glance 2s`, a split two seconds in left 0:28 with that visit, and 0:30 without. That's the ticket's
    rule, but README.md's part on glances reads as if that moment were never one.
18. **A job is pooled twice if one copy's quote has had a word count corrected.** With the same log in
    both folders, the benchmark doubled to 72.00, and the first job showed 0:00. The last note gives the
    time, as if she had moved to another job.

### What else was tried, with nothing found
- 10,000 random pools of one to four overlapping jobs, with splits, merges, reused ids, copies, sentences
  with no words, `--idle`, `--glance` and `--hourly`, against a word-by-word model written for this
  review. It checked each sentence's stages and number of visits in `history`, and all of `pool`'s rows,
  findings, counts of jobs and notes. It differed on 361 of the 24,864 histories and 219 pools, and on
  none once it was made to copy the two bugs above. It also had to copy how `Per word` rounds a tie,
  which can go either way: 1.25 shows as 1.3s, and 6.35 as 6.3s.
- A quote, a log and a reader of the output that each stall for 130 seconds, signals during a read,
  closed input and output, and a report piped back in as a log.
- Folders with spaces, line breaks, invalid UTF-8 or right-to-left text in their names, `.` and `..`, and
  logs that are links within their folder.
- Fields in any order, fields that belong to other events, a line of 80 MB, and 6,000 runs with extreme
  or wrong values. Most of those were refused, none with figures, and nothing panicked.
- 500,000 sentences, 500,000 visits to one sentence, 200,000 merges that were undone, and a pool of
  20,000 jobs. None took three seconds.

## What the owner decided
Bugs 1 and 2, and point 7, are fixed. Points 3, 9, 14 and 17 keep their figures, and README.md now gives
each limit. The other points stay as they are.
