# Notes

## Open questions
- May `pages` or `catalog` be a symbolic link to another file inside the store's folder? That file
  could be another store's (rule 17), so every command refuses it with 3, as it does a link that leads
  out. No command makes one. The store's own path may be a link.
- Does rule 17 have to cover a restore that moves or copies the two files into the store's own folder
  while a batch runs? It doesn't today: that takes two steps and no lock, so no check could be sure to
  see it. README.md warns against it, and shows how to move the whole folder.

## Rules that must always hold
1. A series reads back complete and in order, whenever a move was killed.
2. A batch, whether it's added or merged, is stored whole or not at all, and once it's acknowledged a
   power cut doesn't lose it.
3. No series occupies more than the allowed number of runs.
4. Room reserved for idle series is taken back before the file is allowed to grow.
5. One series' readings never overwrite another's.
6. Damaged bytes are reported, and never printed as readings.
7. The number of jumps that a read reports is the number that it made.
8. Wherever its input is cut off, neither `add` nor `merge` acts on an unfinished line.
9. Once the store is open, `check` tries every series, names exactly those it couldn't read back
   intact, and succeeds only if there are none.
10. After a merge, every series reads back in order with exactly its old readings and the batch's
    changes.
11. Sending the same merge again straight away changes nothing.
12. Without `--replace`, no stored reading is ever changed or lost.
13. A merge never makes a damaged series pass as intact.
14. After `set`, every series reads back with just the readings that it had.
15. Wherever `set` is killed, the store has all of the old settings or all of the new. Once it has
    succeeded, a power cut doesn't undo it.
16. When `set` and a batch run at the same time, neither one's work is lost.
17. A command never harms another store, even one that's moved into its store's place or that shares
    its pages.
18. Nothing is stored from an export whose size or modification time changed while it was read.
19. Whether a reading can be withdrawn never depends on the machine's clock.

## Other rules
- A reading is a time and one number, so a cow's yield and her temperature are two series.
- The times in a series have to rise, and `add` refuses a whole batch that has a late or repeated
  reading. So a batch that's sent again is never stored twice. Only `merge` fills in a gap.
- A merge of a batch that `add` would accept leaves the store just as `add` would. One with skipped
  lines leaves it just as it would without them.
- A merge reports a bad line first, then a damaged series, and then a conflict with the store. Of
  several damaged series, it names the one that the batch mentions first.
- Two lines of a merge that withdraw the same reading agree. A withdrawal and a value don't.
- A reading that's more than a day ahead of the machine's clock is refused, since it would shut its
  series to every true reading until that date. So is a `-` that far ahead, except with `--replace`.
- A series is idle when it has received nothing while the store's clock moved on by `--idle-days`.
  That clock is the time of the store's newest reading, even during a replay, so a store that was
  switched off for a month has no idle series. A series that's being filled with readings older than
  the clock counts as active. So if one of today's readings is stored before years of old ones,
  nothing goes idle while they're replayed.
- Only an added reading makes a series active, and not one that's replaced or withdrawn.
- Withdrawing the newest reading turns the clock back. A series that was last active after the new
  clock, even by a reading in the same batch, counts as last active at it. An emptied store's clock
  is as after `init`.
- A disk that garbles a whole page when the power fails can damage up to eight series that share it.
  That's reported, and not survived.
- A name is one word of UTF-8 with no control characters, and case matters. Blank lines are skipped,
  and so is a byte-order mark at the start of any line.
- A series that's already stored under a name with an invisible character is still listed, read and
  checked, but its new lines are refused.
- The first bad line is the one that's reported. A last line with no newline is reported as that,
  whatever else is wrong with it, unless it's blank. A carriage return alone isn't a newline.
- If an export has changed by the time that a bad line is found, the change is what's reported.
- A time is kept to the microsecond and printed in UTC. A value is kept as the nearest 64-bit float,
  and has to be finite. Negative zero prints as 0.
- A name that begins with `-` is read by `read STORE -- NAME`.
- A series whose first batch is larger than a slot skips the shared page. A slot counts as a run.
- A reservation is the whole pages that hold no reading. An idle series keeps its slot, or the rest
  of its last page, and keeps its reservation until the file would otherwise grow.
- A series that's idle by the end of its own batch gets no new reservation. If its readings fit in
  the room that it has, it fills that before any is taken back.
- Recent pace is measured over the 30 to 60 days up to the series' own last reading, silent days too.
  It goes by the history as it now stands.
- A series that a merge changes at or before its last reading is moved whole, to one run, or to a
  slot if it fits in one. If it's idle, it gets no reservation there.
- A gap suits a new run if it holds the readings and at least half of the reservation. So the file
  can grow while it has smaller gaps.
- Room that a moved or emptied series leaves is free from the next batch on. The file never shrinks.
- A merge that empties an idle series may use its empty pages, but only if the file would otherwise
  grow.
- Only `merge --replace` removes a reading, and a series that's left with none is gone.
- Idleness goes by the current `--idle-days`, from when a series was last active. So raising it can
  make an idle series active again, though room that was taken back isn't returned. `set` isn't
  activity, and doesn't move the clock.
- A lower `--max-runs` moves each series that's over it to one run, even if the file has to grow.
- A new `--reserve-days` doesn't resize the reservations that are already made. A series that `set`
  moves takes its whole reservation along, so only a gap that holds all of it suits. But if it's idle
  by the new settings, it gives its reservation back as it moves.
- `set` moves a damaged series like any other, and it stays damaged.
- If `set` is killed, or says that the settings may or may not be changed, run it again.
- If `add` or `merge` is killed, or says that the batch may or may not be stored, send it again
  before any later one. If it's there already, `add` refuses it and `merge` skips it.
- Commands that are waiting together may run in any order. They act one at a time, and each sees all
  that was acknowledged before it started. Arriving readers can't hold off a batch or a `set` for ever.
- A command stays with the folder that `STORE` led to when it opened the store, even if that's moved.
  `add` and `merge` open it once they've read their input. A command that can't finish because the
  folder has been removed exits with 3.
- Another hard link to the file of pages is reported after a bad line or a damaged catalog, and before
  anything else, even if the command would have changed nothing. A command that has already passed
  that check finishes, and leaves the new link's store intact. A link to the catalog alone is allowed.
- `barn/.` is the same store as `barn`.
- A damaged series can't be read, but still takes readings after its last, and the others aren't
  affected. A merge with any line at or before that reading is refused, so it can't mend the series.
- If the file of pages has been cut short, no batch is stored and no setting is changed. If it's
  missing, the whole store is damaged.
- A read that the disk refuses isn't counted as damage. It stops the command with 3, except that
  `check` goes on once the store is open. If the size of the file of pages is refused, `check` still
  names the series that it found, and exits with 3 unless one of them is damaged.
- `init` refuses a folder that has a catalog, or pages whose catalog is missing.
