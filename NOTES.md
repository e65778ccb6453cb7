# Notes

## Open questions
- **Which editor?** SPEC.md names none, so the quote and the log have formats of their own, which
  README.md gives. A real editor's export has to be converted.
- **Where is a repair?** "Repairs to a translation that was automatically copied elsewhere" is read
  as work on the copy, and is charged to the sentence that received it. Going back to correct the
  original is review of the original.
- **Underpaid compared with what?** With what she earned per hour on the same job's full-rate
  sentences, unless she names an hourly rate.
- **Whose time is it in a merged segment?** The log can't say, so it's shared by word count.

## Rules that must always hold
1. Splitting or merging never changes how many source words I translated.
2. Splitting or merging never changes how long I worked, and each second that I worked is charged
   to one sentence.
3. An automatic copy earns no working time until I visit it.
4. A sentence keeps the band that it was quoted in, whatever suggestions arrive later.
5. I'm told that a band underpaid me exactly when it earned less per hour than the benchmark.
6. A quote or a log that makes no sense is refused, and never turned into figures.
