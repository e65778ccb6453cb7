# Notes

## Open questions
- **What if only unfinished full-rate sentences took time?** If other sentences are finished, the
  conclusion is still "No full-rate words were timed, so there's no verdict." The lack of a verdict is
  right, but "No finished full-rate words" would be the truer reason.
- **Is one finished sentence enough for a conclusion, even if it has no words and took no time?** It
  is. So if she has confirmed only a "***", `--hourly` tells her that no band is underpaid, though every
  row's verdict is `-`.

## Rules that must always hold
1. Splitting or merging never changes how many source words I translated.
2. Splitting or merging never changes how long I worked, and each second that I worked is charged
   to one sentence.
3. An automatic copy earns no working time until I visit it.
4. A sentence keeps the band that it was quoted in, whatever suggestions arrive later.
5. I'm told that a band underpaid me exactly when its finished sentences earned less per hour than
   the benchmark.
6. A quote or a log that makes no sense is refused, and never turned into figures.
7. An unfinished sentence's words, time and fee never count toward a verdict or the benchmark.
8. Every quoted word and every second that I worked is in exactly one band's row or in `Unfinished`.

## Other rules
- The quote and the log have the program's own formats, so an editor's export has to be converted.
- A repair is work on the copy, and is charged to the sentence that received it. Going back to correct
  the original is review of the original.
- Merging a sentence in isn't a visit to it. So if she moves on from a split or merge without an edit
  or a confirmation, a sentence that she merged in and only read earns nothing, and one that she split
  off goes on sharing her time, even if a copy then fills it.
- A quote with no sentences has none that's finished, so it gets no verdict.
- Time is counted in whole seconds, and shown in UTC. A log that ends during a visit counts up to her
  last visit, edit or confirmation.
- Splits, merges, copies and suggestions don't interrupt a pause. An edit or a confirmation in a
  segment that she isn't visiting does, and the time goes to the one that she is visiting.
- It's the start of a long pause that counts, so a split or merge after the idle limit gives none of
  that pause to the new segment.
- A copy that lands in the segment she's in, before she has edited it, makes that a visit to a copy.
  That holds even if she has just confirmed it, so the whole visit is then review and not drafting.
  A copy over a confirmed translation makes it a copy again.
- An edit or a confirmation that isn't a visit, as from "replace all", still puts a copy under repair
  or confirms it.
- An empty log is accepted.
- If there's a benchmark, a band whose finished sentences have words and took no time is covered.
- A suggestion doesn't make a sentence a copy, so a first visit to an exact match is drafting.
- A sentence may have no words. It then counts as one word when a merged segment's time is shared.
- A shared visit's running total is rounded to the nearest second (to even at a tie) after each
  sentence or part of one, so each gets within a second of its exact share.
- A split or a merge may reuse an id that it replaces.
- All the bands that pay 100% are pooled as the full rate, and each is still judged like any other.
- Fees are exact until they're printed to the nearest cent, so rows may not add up to the whole job's.
  Shortfalls, effort and needed percentages are rounded up.
- The shortfall of `Whole job`, or of `Finished`, lets generous bands offset the underpaid ones.
- A word rate has at most four decimal places, and a percentage two. A job whose full price is over
  about 92 billion is refused, as is a shortfall too large to hold.
- A similarity may be over 100, null or in quotes. It's rounded up at a tie, and refused if it's below
  0 by however little, or over about 92 quadrillion.
- The quote may have no unknown fields. The log's are skipped, as are its blank lines, but an unknown
  event is refused.
