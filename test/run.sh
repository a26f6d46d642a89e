#!/bin/sh
# Tests the built program, $PROGRAM. It runs in an empty folder.
set -e

printf '5 count\n' > queries
"$PROGRAM" queries | grep -q '^1-[0-9a-f]* count$'
