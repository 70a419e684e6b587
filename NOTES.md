# Notes

## Rules that must always hold
1. A series reads back complete and in order, whenever a move was killed.
2. A batch is stored whole or not at all, and once it's acknowledged a power cut doesn't lose it.
3. No series occupies more than the allowed number of runs.
4. Room reserved for idle series is taken back before the file is allowed to grow.
5. One series' readings never overwrite another's.
6. Damaged bytes are reported, and never printed as readings.
7. The number of jumps that a read reports is the number that it made.
8. Wherever its input is cut off, `add` never stores a reading from an unfinished line.
9. Once the store is open, `check` tries every series, names exactly those it couldn't read back
   intact, and succeeds only if there are none.

## Other rules
- A reading is a time and one number, so a cow's yield and her temperature are two series.
- The times in a series have to rise, and a batch with a late or repeated reading is refused whole.
  So a batch that's sent again is never stored twice, but a gap can't be filled in afterward.
- A reading that's more than a day ahead of the machine's clock is refused, since it would shut its
  series to every true reading until that date.
- A series is idle when it has received nothing while the store's clock moved on by `--idle-days`.
  That clock is the time of the store's newest reading, even during a replay, so a store that was
  switched off for a month has no idle series. A series that's being filled with readings older than
  the clock counts as active. So if one of today's readings is stored before years of old ones,
  nothing goes idle while they're replayed.
- A disk that garbles a whole page when the power fails can damage up to eight series that share it.
  That's reported, and not survived.
- A name is one word of UTF-8 with no control characters, and case matters. Blank lines are skipped,
  and so is a byte-order mark at the start of any line.
- A series that's already stored under a name with an invisible character is still listed, read and
  checked, but its new lines are refused.
- The first bad line is the one that's reported. A last line with no newline is reported as that,
  whatever else is wrong with it, unless it's blank. A carriage return alone isn't a newline.
- A time is kept to the microsecond and printed in UTC. A value is kept as the nearest 64-bit float,
  and has to be finite. Negative zero prints as 0.
- A name that begins with `-` is read by `read STORE -- NAME`.
- A series whose first batch is larger than a slot skips the shared page. A slot counts as a run.
- A reservation is the whole pages that hold no reading. An idle series keeps its slot, or the rest
  of its last page, and keeps its reservation until the file would otherwise grow.
- A series that's idle by the end of its own batch gets no new reservation. If its readings fit in
  the room that it has, it fills that before any is taken back.
- Recent pace is measured over the 30 to 60 days up to the series' own last reading, silent days too.
- A gap suits a new run if it holds the readings and at least half of the reservation. So the file
  can grow while it has smaller gaps.
- Pages that a move leaves are free from the next batch on. The file never shrinks.
- Nothing removes a reading or a series, and the settings can't be changed after `init`.
- If `add` is killed, or says that the batch may or may not be stored, send it again before any
  later one. It's either added, or refused because it's there already.
- `add` waits for the commands that are reading when it arrives, and later ones wait for it.
- A damaged series can't be read, but still takes readings, and the others aren't affected. If the
  file of pages has been cut short, no batch is added. If it's missing, the whole store is damaged.
- A read that the disk refuses isn't counted as damage. It stops the command with 3, except that
  `check` goes on once the store is open. If the size of the file of pages is refused, `check` still
  names the series that it found, and exits with 3 unless one of them is damaged.
- `init` refuses a folder that has a catalog, or pages whose catalog is missing.
