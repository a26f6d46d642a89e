#!/bin/sh
# Tests the built program, $PROGRAM, with no server at $URL. It runs in an empty folder.
set -e

printf '5 count\n' > queries
code=0
"$PROGRAM" queries --server "$URL" --ledger book --budget 5 --limit 1 --window 1s --tries 1 2> err || code=$?
test "$code" = 4
tail -n 1 err | grep -qx 'paced: answered 0 of 1, and spent 0 of 5 micro-units'
