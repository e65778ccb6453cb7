#!/bin/sh
# Tries the built program, $PROGRAM, on the sample job.
set -eu
sample=$(dirname "$0")/../sample

"$PROGRAM" report "$sample/quote.json" "$sample/log.jsonl" > report.txt
diff "$sample/report.txt" report.txt

"$PROGRAM" history "$sample/quote.json" - < "$sample/log.jsonl" > history.txt
diff "$sample/history.txt" history.txt

# Output that can't be written exits with 3.
if [ -w /dev/full ]; then
  code=0
  "$PROGRAM" report "$sample/quote.json" "$sample/log.jsonl" > /dev/full 2> error.txt || code=$?
  test $code = 3
  grep -q '^discount-cost: the output is incomplete' error.txt
fi
