#!/bin/sh
# Runs each command on a job of 1.2 million words and 750,000 events, whose figures are known.
set -eu
groups=30000

# Each group has four sentences of 10 words. She splits the first, merges the next two, and repairs
# a copy in the last. The groups are 150 seconds apart, in months that have 28 days.
awk -v groups=$groups '
function event(offset, fields,    t) {
  t = start + offset
  printf "{\"at\":\"2027-%02d-%02dT%02d:%02d:%02dZ\",%s}\n", t / 2419200 + 1, t / 86400 % 28 + 1,
    t / 3600 % 24, t / 60 % 60, t % 60, fields > "log.jsonl"
}
function act(offset, kind, id) { event(offset, "\"event\":\"" kind "\",\"segment\":\"" id "\"") }
function work(offset, seconds, id,    n) {
  act(offset, "visit", id)
  for (n = 1; n <= 3; n++) act(offset + n, "edit", id)
  act(offset + seconds, "confirm", id)
}
function sentence(id, band) {
  printf "%s{\"id\":\"%s\",\"words\":10,\"band\":\"%s\"}\n", comma, id, band > "quote.json"
  comma = ","
}
BEGIN {
  print "{\"currency\":\"EUR\",\"word_rate\":0.1,\"bands\":[{\"name\":\"new\",\"pays_percent\":100}," \
    "{\"name\":\"fuzzy\",\"pays_percent\":50}],\"sentences\":[" > "quote.json"
  for (g = 0; g < groups; g++) {
    start = g * 150
    sentence("a" g, "new"); sentence("b" g, "new"); sentence("c" g, "fuzzy"); sentence("d" g, "fuzzy")
    event(0, "\"event\":\"split\",\"segment\":\"a" g "\",\"after_word\":4,\"left\":\"a" g "\",\"right\":\"z" g "\"")
    event(0, "\"event\":\"merge\",\"left\":\"b" g "\",\"right\":\"c" g "\",\"into\":\"b" g "\"")
    act(0, "suggestion", "b" g)
    work(0, 15, "a" g); work(15, 15, "z" g); work(30, 60, "b" g)
    event(90, "\"event\":\"copy\",\"from\":\"a" g "\",\"to\":\"d" g "\"")
    work(90, 15, "d" g)
    event(105, "\"event\":\"leave\"")
  }
  print "]}" > "quote.json"
}'

expect_line() {
  tr -s ' ' < "$1" | grep -qxF -- "$2" || { echo "expected '$2' in:"; head -20 "$1"; exit 1; }
}

"$PROGRAM" report quote.json log.jsonl > report.txt
expect_line report.txt 'new 600,000 500:00:00 0:00 0:00 500:00:00 3.0s 100%'
expect_line report.txt 'fuzzy 600,000 250:00:00 0:00 125:00:00 375:00:00 2.3s 75%'
expect_line report.txt 'fuzzy 50% 30,000.00 80.00 15,000.00 UNDERPAID'

# Halfway through, the bands have half the words and time, and the same verdicts.
head -n $((25 * groups / 2)) log.jsonl | "$PROGRAM" report quote.json - > half.txt
expect_line half.txt 'fuzzy 300,000 125:00:00 0:00 62:30:00 187:30:00 2.3s 75%'
expect_line half.txt 'fuzzy 50% 15,000.00 80.00 7,500.00 UNDERPAID'
expect_line half.txt 'Unfinished 600,000 0:00 0:00 0:00 0:00 - -'
expect_line half.txt 'Whole job - 90,000.00 - - -'

"$PROGRAM" history quote.json log.jsonl > history.txt
test "$(grep -c '^Sentence ' history.txt)" = $((4 * groups))
test "$(grep -c 'review 0:00, repair 0:15$' history.txt)" = $groups

# Now she also steps onto the first copy for two seconds after each group. With --glance, that
# changes nothing but the notes.
sed 's/^\({"at":"[^"]*:\)\([14]\)5Z","event":"leave"}$/\1\25Z","event":"visit","segment":"d0"}\
\1\27Z","event":"leave"}/' log.jsonl > stepping.jsonl
"$PROGRAM" report quote.json stepping.jsonl --glance 2s > glances.txt
echo 'Note: 16:40:00 in 30,000 glances was left out.' | cat report.txt - | diff - glances.txt
"$PROGRAM" history quote.json stepping.jsonl --glance 2s | cmp - history.txt

# A second job has the same log, and another word rate and ids. Each of her actions in the first is
# tied with one in the second, which comes last, so all the time goes there.
mkdir first second
mv quote.json log.jsonl first
sed 's/"d\([0-9]\)/"e\1/g; s/"word_rate":0.1/"word_rate":0.2/' first/quote.json > second/quote.json
sed 's/"d\([0-9]\)/"e\1/g' first/log.jsonl > second/log.jsonl
"$PROGRAM" pool first second > pool.txt
expect_line pool.txt 'first 0.1 1,200,000 0:00 90,000.00 -'
expect_line pool.txt 'second 0.2 1,200,000 875:00:00 180,000.00 205.71'
expect_line pool.txt ' fuzzy pays 50% of the word rate, and needed 75%. It was underpaid in 1 of 1 job.'
expect_line pool.txt 'Note: 875:00:00 was left out after you moved to another job.'

# Each glance in the first job is tied with a confirmation in the second, which cuts it to nothing.
mv stepping.jsonl first/log.jsonl
"$PROGRAM" pool first second --glance 2s > glances.txt
grep -v glances glances.txt | diff pool.txt -
expect_line glances.txt 'Note: 0:00 in 30,000 glances was left out.'
