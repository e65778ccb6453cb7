# Notes

## Open questions
- **Is rule 13 meant for jobs that are open at once?** In a pool, a logged `visit` cuts a pause short in
  another job, and a split or merge doesn't. So if she comes back from another job and starts with a
  split, logging a visit after it moves the time until her next edit from that job to this one. Making
  the two logs agree would change each job's time worked, so it's left as it was.

## Rules that must always hold
1. Splitting or merging never changes how many source words I translated.
2. Splitting or merging never changes how long I worked, and each second that I worked is charged
   to one sentence. With `--glance`, a glance isn't work.
3. An automatic copy earns no working time until I visit it.
4. A sentence keeps the band that it was quoted in, whatever suggestions arrive later.
5. I'm told that a band underpaid me exactly when its finished sentences earned less per hour than
   the benchmark.
6. A quote or a log that makes no sense is refused, and never turned into figures.
7. An unfinished sentence's words, time and fee never count toward a verdict or the benchmark.
8. Every quoted word and every second that I worked is in exactly one band's row or in `Unfinished`.
   In a pool, that's every job's words and every second that's counted.
9. In a pool, no second is counted twice, however the logs overlap.
10. Pooling never adds time to a job. One that's pooled alone has its report's figures and verdicts.
11. Without `--glance`, no visit is a glance, however short it is.
12. `--glance` never adds time to a sentence. It changes no words or fee, nor which sentences are
    finished.
13. Without `--glance`, logging a visit straight after a split or merge, to the segment that I go on to
    work in, changes no figure unless it interrupts a long pause. That's so for any chain of them.

## Other rules
- The quote and the log have the program's own formats, so an editor's export has to be converted.
- A repair is work on the copy, and is charged to the sentence that received it. Going back to correct
  the original is review of the original.
- Merging a sentence in isn't a visit to it. So if she moves on from a split or merge without an edit
  or a confirmation, a sentence that she merged in and only read earns nothing, and one that she split
  off goes on sharing her time, even if a copy then fills it.
- A segment that a split or merge makes is a new one, even if it has the words or the id of the one
  that she's visiting. So a copy into it doesn't change the stage of her time before it was made, or of
  any of that visit if she moves on without an edit or a confirmation.
- Once an edit or a confirmation has begun a visit to one half of a split, the other half is just
  another segment.
- A quote with no sentences has none that's finished, so it gets no verdict.
- If some sentences are finished, but no finished full-rate words took time, the conclusion without
  `--hourly` is "No full-rate words were timed", even if unfinished ones did take time.
- Where no band has a verdict, she's told "No words are finished, so there's no verdict.", and never
  that no band is underpaid.
- Time is counted in whole seconds, and shown in UTC. A log that ends during a visit counts up to her
  last visit, edit or confirmation.
- Splits, merges, copies and suggestions don't interrupt a pause. An edit or a confirmation in a
  segment that she isn't visiting does, and the time goes to the one that she is visiting.
- It's the start of a long pause that counts, so a split or merge after the idle limit gives none of
  that pause to the new segment.
- A copy over a confirmed translation makes it a copy again.
- An edit or a confirmation that isn't a visit, as from "replace all", still puts a copy under repair
  or confirms it.
- An empty log is accepted.
- If there's a benchmark, a band whose finished sentences have words and took no time is covered.
- A suggestion doesn't make a sentence a copy, so a first visit to an exact match is drafting.
- A sentence may have no words. It then counts as one word when a merged segment's time is shared.
- A shared visit's running total is rounded to the nearest second (to even at a tie) after each
  sentence or part of one, so each gets within a second of its exact share.
- A split or a merge may reuse an id that it replaces, or one that's no longer in use.
- All the bands that pay 100% are pooled as the full rate, and each is still judged like any other.
- Fees are exact until they're printed to the nearest cent, so rows may not add up to the whole job's.
  Shortfalls, effort and needed percentages are rounded up.
- The shortfall of `Whole job`, or of `Finished`, lets generous bands offset the underpaid ones.
- A word rate has at most four decimal places, and a percentage two. A job whose full price is over
  about 92 billion is refused, as is a shortfall too large to hold.
- A similarity may be over 100, null or in quotes. It's rounded up at a tie, and refused if it's below
  0 by however little, or over about 92 quadrillion.
- The quote may have no unknown fields. The log's are skipped, as are its blank lines, but an unknown
  event is refused.
- An edit or a confirmation in another job cuts a pause short even if it comes with no visit, and so
  earns that job nothing. A pause that its own log never ends still counts for nothing.
- Two instants are compared to the microsecond, both for a tie between jobs and for the start of two
  logs. A log starts at its first event, of whatever kind.
- A split or merge after she has moved to another job gives none of that pause to the new segment.
- A visit that's cut short is shared out and rounded as usual. So one sentence of a merged segment may
  get a second more than in its own report, though the job as a whole never does.
- Currencies and band names are compared exactly, so "EUR" and "eur" differ. A band that a quote lists
  has a row in a pool even if no sentence is in it.
- A pool reads its folders in order, and a bad file is reported before any clash between jobs.
- A pool is refused if its jobs' full prices add up to over about 92 billion.
- `pool` can't read a quote or a log that's a link leading out of its folder. The folder may be a link.
- A glance is measured as a pause is, with each of its two times cut to a whole second. So one from
  0.0 to 2.9 lasts two seconds.
- Splits, merges, copies and suggestions during a glance leave it a glance, and so does any action in
  another job. A glance at a merged segment is one glance, and isn't in the note on shared time.
- The part of a glance that's over the idle limit stays in the note on long pauses.
- If another job cuts a glance short, the note on glances has the part before the cut. The rest is in no
  note, since a separate report wouldn't have counted it either.
