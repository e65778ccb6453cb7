# Reviews

## 2027-01-08, at 6f55207
Two bugs were found. Both need a merge and a split within one visit, and both use this quote:

    {"currency": "EUR", "word_rate": 0.1,
     "bands": [{"name": "new", "pays_percent": 100}, {"name": "fuzzy", "pays_percent": 50}],
     "sentences": [{"id": "1", "words": 10, "band": "new"}, {"id": "2", "words": 10, "band": "fuzzy"},
                   {"id": "3", "words": 20, "band": "new"}]}

### Bug 1: after a merge and a split, her work goes to the wrong band, and flips a verdict
She moves a badly placed boundary, by merging her segment with the next and splitting it two words
further on. Then she works for 90 seconds in the right half.

    {"at": "2027-01-04T09:00:00Z", "event": "visit", "segment": "1"}
    {"at": "2027-01-04T09:01:00Z", "event": "confirm", "segment": "1"}
    {"at": "2027-01-04T09:01:00Z", "event": "merge", "left": "1", "right": "2", "into": "m"}
    {"at": "2027-01-04T09:01:00Z", "event": "split", "segment": "m", "after_word": 12, "left": "a", "right": "b"}
    {"at": "2027-01-04T09:01:30Z", "event": "edit", "segment": "b"}
    {"at": "2027-01-04T09:02:30Z", "event": "confirm", "segment": "b"}
    {"at": "2027-01-04T09:02:30Z", "event": "visit", "segment": "a"}
    {"at": "2027-01-04T09:02:30Z", "event": "confirm", "segment": "a"}

- **The right answer** is 1:00 for `new`, 1:30 for `fuzzy`, and "fuzzy pays 50% of the word rate, and
  needed 150%." README.md says that if the segment she's in is split or merged, her first edit or
  confirmation in what it became counts as a visit. Hers became `m`, and then `a` and `b`. NOTES.md's
  exception for a sentence that's merged in is for when she moves on without an edit or a confirmation.
- **`report` gives** 2:30 for `new`, 0:00 for `fuzzy`, and "no band is underpaid", against a benchmark of
  24.00 an hour in place of 60.00. The only hint is a note that 2 edits or confirmations came with no
  visit. `pool` does the same, and `history` has no visit to `b`.
- A split after word 10, which undoes the merge, goes wrong in the same way. After word 9, the edit does
  count as a visit. Logging a `visit` to `b` straight after the split gives the right answer.

### Bug 2: repairing a copy is called drafting, if she has undone a merge or a split
A copy fills her merged segment. She splits it where it was joined, and repairs the left half.

    {"at": "2027-01-04T09:00:00Z", "event": "confirm", "segment": "3"}
    {"at": "2027-01-04T09:00:00Z", "event": "visit", "segment": "1"}
    {"at": "2027-01-04T09:00:01Z", "event": "merge", "left": "1", "right": "2", "into": "m"}
    {"at": "2027-01-04T09:00:01Z", "event": "copy", "from": "3", "to": "m"}
    {"at": "2027-01-04T09:00:02Z", "event": "split", "segment": "m", "after_word": 10, "left": "a", "right": "b"}
    {"at": "2027-01-04T09:00:30Z", "event": "edit", "segment": "a"}
    {"at": "2027-01-04T09:01:00Z", "event": "confirm", "segment": "a"}

- **The right answer** for sentence 1 is "Drafting 0:02, review 0:00, repair 0:58". By README.md, her
  edit counts as a visit to `a` from the split, and a visit in which she edits a copy is repair.
- **`history` gives** "Drafting 1:00, review 0:00, repair 0:00", and lists no visit to `a`. No total or
  verdict changes.
- A split after word 9, or a logged `visit` to `a`, gives the right answer. Splitting a segment, getting
  copies in its halves and merging them again goes wrong in the same way.

### For the owner to decide
These follow README.md and NOTES.md, so they aren't counted as bugs. Each was tried, and could hurt.
1. **Undoing two merges around "\*\*\*" gets the whole log refused.** Merge a 10-word sentence with
   "\*\*\*", and that with the next sentence. The first undo, after word 10, sends "\*\*\*" right, so the
   second is refused with "it can't be split after word 10".
2. **Only the first half that she works in gets a visit.** If she splits a merged segment and works a
   minute in each half, with no `visit` logged, the first gets 2:00 and the second nothing.
3. **Work after a `leave` earns nothing until the next `visit`.** An edit and a confirmation 100 seconds
   apart left their band "covered" with 0:00. A note counts the actions, but not the time.
4. **A stray action in another job takes the rest of a pause.** A one-second glance there, or an edit
   with no visit, cut a minute's work to 0:05, and turned UNDERPAID into "covered". At a tie, the order
   of the folders flipped it too. The last note does give the time.
5. **Reading after a merge or a split, with no edit, can go to the wrong band.** 140 seconds in a merged
   segment all went to the sentence that she came from, with no note. A copy that she had split off got
   half of 200 seconds. The owner has settled this once already.
6. **A job can be pooled twice if one copy's log has lost its first lines.** Its words and fees then
   count twice and its time once, which turned UNDERPAID into "covered".
7. **A copy that lands just after she confirms, with no edit, turns the visit's drafting into review.**
8. **`pool` can't read files that are links out of their folder,** though `report` can. Its message
   tells her to change package.stet.

### What else was tried, with nothing found
- 3,000 random pools of one to three overlapping jobs, with ties, half seconds, `--idle` and `--glance`,
  against a model written for this review. Total words, time and glances agreed in all. So did each
  band's words, time, fee, verdict and needed percentage, in the half that had no splits or merges.
- Byte-order marks, line endings, UTF-16, logs cut short or given twice, repeated and unknown fields,
  control characters in names, and odd times, similarities, prices and options.
- Pipes, a full disk, linked and nested folders, and 3,000 folders with a limit of 256 open files.
- A million events, 20,000 bands, 20,000 splits in one visit, and 2,000 sentences merged into one. None
  took two seconds.
