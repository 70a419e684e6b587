#!/bin/sh
# Tests the output and exit codes of the built program, $PROGRAM. It runs in an empty folder.
set -eu

"$PROGRAM" init db
printf 'bella 2026-01-01T06:00:00Z 11.5\ndaisy 2026-01-01T06:10:00Z 9\n' > in
"$PROGRAM" add db in
echo 'bella 2026-01-01T18:00:00Z 10' | "$PROGRAM" add db

"$PROGRAM" read db bella > out 2> err
printf '2026-01-01T06:00:00Z 11.5\n2026-01-01T18:00:00Z 10\n' | diff - out
echo '2 readings, 0 jumps' | diff - err

# The same batch isn't stored twice.
code=0
"$PROGRAM" add db in 2> err || code=$?
[ "$code" = 1 ]
grep -q 'nothing was added' err
