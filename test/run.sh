#!/bin/sh
# Tries the built program, $PROGRAM, on the sample job.
set -eu
sample=$(dirname "$0")/../sample

"$PROGRAM" report "$sample/quote.json" "$sample/log.jsonl" > report.txt
diff "$sample/report.txt" report.txt

"$PROGRAM" history "$sample/quote.json" - < "$sample/log.jsonl" > history.txt
diff "$sample/history.txt" history.txt
