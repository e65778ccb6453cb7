#!/bin/sh
# Pools 2,000 small jobs, each of which starts halfway through the one before.
set -eu
jobs=2000

seq -f 'job%04g' $jobs | while read -r folder; do mkdir "$folder"; done
awk -v jobs=$jobs '
function act(t, kind) {
  printf "{\"at\":\"2027-01-04T%02d:%02d:%02dZ\",\"event\":\"%s\",\"segment\":\"1\"}\n",
    t / 3600, t / 60 % 60, t % 60, kind > events
}
BEGIN {
  for (n = 1; n <= jobs; n++) {
    quote = sprintf("job%04d/quote.json", n)
    events = sprintf("job%04d/log.jsonl", n)
    print "{\"currency\":\"EUR\",\"word_rate\":0.1,\"bands\":[{\"name\":\"fuzzy\",\"pays_percent\":50}]," \
      "\"sentences\":[{\"id\":\"1\",\"words\":2,\"band\":\"fuzzy\"}]}" > quote
    act(n * 20, "visit"); act(n * 20 + 39, "confirm")
    close(quote); close(events)
  }
}'

# Each job gets the time until the next one starts, or until she confirms the one before. That's 19
# seconds, except for the first job's 20.
"$PROGRAM" pool job* --hourly 36 | tr -s ' ' | tail -n 11 > pool.txt
diff - pool.txt <<END
All jobs 4,000 10:33:21 0:00 0:00 10:33:21 9.5s -

Pay (in EUR, at each job's own word rate)
Band Pays Fee Per hour Short by Verdict
fuzzy 50% 200.00 18.95 180.01 UNDERPAID
All jobs - 200.00 18.95 180.01 UNDERPAID

Against 36.00 an hour, which is your own rate:
 fuzzy pays 50% of the word rate, and needed 96%. It was underpaid in 2,000 of 2,000 jobs.

Note: 11:06:39 was left out after you moved to another job.
END
