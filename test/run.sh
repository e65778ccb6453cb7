#!/bin/sh
# Tries the built program, $PROGRAM, on the sample job.
set -eu
sample=$(dirname "$0")/../sample

test "$("$PROGRAM" "$sample/quote.json")" = "10 sentences"
