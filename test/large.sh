#!/bin/sh
# A long series that has to move, and a batch with a great many series.
set -eu

# Prints the input for one series, with a reading for each second in a range.
seconds() {
  awk -v from="$1" -v to="$2" 'BEGIN {
    for (i = from; i < to; i++)
      printf "long 2020-01-%02dT%02d:%02d:%02dZ %d\n", 1 + i / 86400, i / 3600 % 24, i / 60 % 60, i % 60, i
  }'
}

"$PROGRAM" init --max-runs 1 db
seconds 0 1000000 | "$PROGRAM" add db
awk 'BEGIN { for (i = 0; i < 200000; i++) print "s" i, "2020-01-01T00:00:00Z", i }' | "$PROGRAM" add db
seconds 1000000 2500000 | "$PROGRAM" add db 2> err
grep -q 'made 1 move' err

seconds 0 2500000 | cut -d' ' -f2- > expected
"$PROGRAM" read db long 2> err | cmp - expected
echo '2,500,000 readings, 0 jumps' | diff - err
[ "$("$PROGRAM" read db s199999)" = '2020-01-01T00:00:00Z 199999' ]
"$PROGRAM" stats db | grep -qx 'shared-pages 25000'
"$PROGRAM" check db

# The long series is sent again backward with a correction, and every small one gets a late reading.
seconds 0 2500000 | sed '1s/0$/7/' | tac | "$PROGRAM" merge --replace db 2> err
echo 'added 0, replaced 1, withdrew 0, skipped 2499999, made 1 move' | diff - err
sed -i '1s/0$/7/' expected
"$PROGRAM" read db long | cmp - expected
awk 'BEGIN { for (i = 0; i < 200000; i++) print "s" i, "2019-01-01T00:00:00Z", i }' > late
"$PROGRAM" merge db late 2> err
echo 'added 200000, replaced 0, withdrew 0, skipped 0, made 200,000 moves' | diff - err
"$PROGRAM" check db
