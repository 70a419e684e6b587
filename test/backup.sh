#!/bin/sh
# README.md's way to back up a store while merges keep moving its series, and to restore it.
set -eu

# Prints a reading for each of 500 cows, in the given year.
herd() { awk -v year="$1" 'BEGIN { for (i = 0; i < 500; i++) print "cow-" i, year "-01-01T06:00:00Z", i }'; }

"$PROGRAM" init barn
herd 2020 | "$PROGRAM" add barn
(for year in $(seq 2019 -1 1960); do herd "$year" | "$PROGRAM" merge barn 2> /dev/null; done) &
for i in 1 2 3; do
  flock -s barn cp -r barn/. "bak$i"
  "$PROGRAM" check "bak$i"

  # This stands in for copying a large store, which is long enough for batches to come in between.
  mkdir "slow$i"
  flock -s barn sh -c "cp barn/catalog slow$i && sleep 0.2 && cp barn/pages slow$i"
  "$PROGRAM" check "slow$i"
done
wait $!

cp -r bak1 new && "$PROGRAM" check new
mv -T barn old && mv -T new barn
[ "$("$PROGRAM" list barn)" = "$("$PROGRAM" list bak1)" ]
[ "$("$PROGRAM" read old cow-7 | wc -l)" = 61 ]

# A snapshot by hard links stops batches until it's removed.
cp -al barn linked
code=0
herd 2021 | "$PROGRAM" add barn 2> err || code=$?
[ "$code" = 3 ]
grep -q 'hard link' err
rm -r linked
herd 2021 | "$PROGRAM" add barn
