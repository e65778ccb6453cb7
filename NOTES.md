# Notes

## Rules that must always hold
1. Splitting or merging never changes how many source words I translated, or how long I worked.
2. Every quoted word and every second that I worked is counted exactly once: for one sentence, and so
   in one band's row or in `Unfinished`. That holds in a pool too, however its logs overlap. With
   `--glance`, a glance isn't work.
3. An automatic copy earns no working time until I visit it.
4. A sentence keeps the band that it was quoted in, whatever suggestions arrive later.
5. I'm told that a band underpaid me exactly when its finished sentences earned less per hour than the
   benchmark. An unfinished sentence's words, time and fee never count toward either.
6. A quote or a log that makes no sense is refused, and never turned into figures.
7. Pooling never adds time to a job. One that's pooled alone has its report's figures and verdicts.
8. `--glance` never adds time to a sentence. It changes no words or fee, nor which sentences are
   finished.
9. In one job without `--glance`, logging a visit straight after a split or merge, or any chain of
   them, to the segment that I go on to work in, changes no figure unless it interrupts a long pause.
   In a pool it can, since a logged visit cuts a pause in another job, and a split or merge doesn't.

## Other rules

### Reading the files
- The quote may have no unknown fields. The log's are skipped, as are its blank lines, but an unknown
  event is refused. An empty log is accepted.
- A word rate has at most four decimal places, and a percentage two.
- A job is refused if its full price is over about 92 billion, and so is a pool whose jobs' full prices
  add up to that. So is a shortfall that's too large to hold.
- A similarity may be over 100, null or in quotes. It's rounded up at a tie, and refused if it's below
  0 by however little, or over about 92 quadrillion.
- A split or a merge may reuse an id that it replaces, or one that's no longer in use.

### Time
- Time is counted in whole seconds, and shown in UTC. A pause or a glance is measured with each of its
  two times cut to a whole second, so one from 0.0 to 2.9 lasts two seconds.
- A log that ends during a visit counts up to her last visit, edit or confirmation.
- Splits, merges, copies and suggestions don't interrupt a pause. An edit or a confirmation in a
  segment that she isn't visiting does, and the time goes to the one that she is visiting.
- It's the start of a pause that counts. So a split or merge gives none of that pause to the new
  segment if it comes after the idle limit, or after she has moved to another job.
- When a merged segment's time is shared, a sentence with no words counts as one word. The visit's
  running total is rounded to the nearest second (to even at a tie) after each sentence or part of one.

### Visits and stages
- A repair is work on the copy, and is charged to the sentence that received it. Going back to correct
  the original is review of the original.
- A suggestion doesn't make a sentence a copy, so a first visit to an exact match is drafting. A copy
  over a confirmed translation makes it a copy again.
- An edit or a confirmation that isn't a visit, as from "replace all", still puts a copy under repair
  or confirms it.
- A segment that a split or merge makes is a new one, even if it has the words or the id of the one
  that she's visiting. So a copy into it doesn't change the stage of her time before it was made. If she
  moves on without an edit or a confirmation, the copy changes nothing in that visit: neither its stage,
  nor the share of a sentence that she split off.
- Once an edit or a confirmation has begun a visit to one half of a split, the other half is just
  another segment.

### Figures and verdicts
- Fees are exact until they're printed to the nearest cent, so rows may not add up to the whole job's.
- A band that pays 100% is judged like any other.
- If there's a benchmark, a band whose finished sentences have words and took no time is covered.
- The shortfall of `Whole job`, or of `Finished`, lets generous bands offset the underpaid ones.
- Where there's no verdict, she's given the first of these reasons that applies:
  - "No sentence is finished", as in a quote that has none.
  - "No full-rate words were timed", without `--hourly`, even if unfinished ones did take time.
  - "No words are finished".

### Glances
- Splits, merges, copies and suggestions during a glance leave it a glance, and so does any action in
  another job. A glance at a merged segment is one glance, and isn't in the note on shared time.
- The part of a glance that's over the idle limit stays in the note on long pauses.
- If another job cuts a glance short, the note on glances has the part before the cut. The rest is in no
  note, since a separate report wouldn't have counted it either.

### Pools
- A pool reads its folders in order, and a bad file is reported before any clash between jobs.
- `pool` can't read a quote or a log that's a link leading out of its folder. The folder may be a link.
- Currencies and band names are compared exactly, so "EUR" and "eur" differ. A band that a quote lists
  has a row in a pool even if no sentence is in it.
- Two instants are compared to the microsecond, both for a tie between jobs and for the start of two
  logs. A log starts at its first event, of whatever kind.
- An edit or a confirmation in another job cuts a pause short even if it comes with no visit, and so
  earns that job nothing. A pause that its own log never ends counts for nothing.
- A visit that's cut short is shared out and rounded as usual. So one sentence of a merged segment may
  get a second more than in its own report, though the job as a whole never does.
