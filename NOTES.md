# Notes

## Open questions
There are none.

## Rules that must always hold
1. A series reads back complete and in order, whenever a move was killed. It has exactly its old
   readings and a batch's changes, so after `set` it has just the readings that it had.
2. A batch, whether it's added or merged, is stored whole or not at all, and so are the settings of
   one `set`. Once either is acknowledged, a power cut doesn't undo it.
3. No series occupies more than the allowed number of runs.
4. Room reserved for idle series is taken back before the file is allowed to grow.
5. One series' readings never overwrite another's.
6. Damaged bytes are reported, and never printed as readings. A merge never makes a damaged series
   pass as intact.
7. The number of jumps that a read reports is the number that it made.
8. Neither `add` nor `merge` acts on an unfinished line, wherever its input is cut off, or stores
   anything from an export whose size or modification time changed while it was read.
9. Once the store is open, `check` tries every series, names exactly those it couldn't read back
   intact, and succeeds only if there are none.
10. Sending the same merge again straight away changes nothing.
11. Without `--replace`, no stored reading is ever changed or lost.
12. Whether a reading can be withdrawn never depends on the machine's clock.
13. When `set` and a batch run at the same time, neither one's work is lost.
14. A command never harms another store, even one that's moved into its store's place or that shares
    its pages. This doesn't cover putting files into a store's folder while a command runs.

## Other rules
**Lines**
- A reading is a time and one number, so a cow's yield and her temperature are two series. The time is
  kept to the microsecond and printed in UTC. The value is kept as the nearest 64-bit float, and has
  to be finite. Negative zero prints as 0.
- A name is one word of UTF-8 with no control characters, and case matters. One that begins with `-`
  is read by `read STORE -- NAME`.
- A line is refused if its name has one of the invisible characters U+00AD, U+200B, U+2060 or U+FEFF,
  though a series that's already stored under such a name is listed, read and checked. The joiners
  U+200C and U+200D are allowed.
- Blank lines are skipped, and so is a byte-order mark at the start of any line.
- Without `--replace`, a `-` that's more than a day ahead is refused for its time, as a value is.

**Exports that change**
- A file on standard input is watched like one that's named. Besides those in README.md, these changes
  can't be seen:
  - one that keeps the size, and either puts the time back or comes within one tick of the disk's clock
    of the write before it (a few milliseconds, or 2 s on FAT);
  - a write that was already under way, one through a memory mapping, or one from another machine that
    a network disk hasn't yet reported;
  - on a machine with no `/dev/stdin`, a change to standard input that was partly read beforehand, or
    that's open for writing too.

**Merging**
- A merge leaves the store just as it would without its skipped lines, and just as `add` would if that
  accepts the batch.
- Two lines that withdraw the same reading agree. A withdrawal and a value don't.

**Which problem is reported**
- An export that has changed comes before a bad line. After that come a damaged catalog, another hard
  link to the file of pages, a damaged series, and a conflict with the store.
- Of several bad lines it's the first, and of several damaged series it's the one that the batch
  mentions first.
- A last line with no newline is reported as that, whatever else is wrong with it, unless it's blank. A
  carriage return alone isn't a newline.

**The clock and idleness**
- The store's clock is the time of its newest reading, even during a replay, so a store that was
  switched off for a month has no idle series. Withdrawing that reading turns the clock back, and no
  series then counts as active any later than the new clock. An emptied store's is as after `init`.
- A series is idle when the clock has moved on by the current `--idle-days` since it was last active,
  so raising that setting can make it active again. Only an added reading makes it active: at that
  reading's time, or at the clock's if that's later. So if one of today's readings is stored before
  years of old ones, nothing goes idle while they're replayed.
- An idle series keeps its reservation until the file would otherwise grow, even in a merge that
  empties it, and what's taken back isn't returned. It gets no new reservation from a batch that leaves
  it idle, though it first fills the room that it has. If `set` moves it, it gives its reservation back
  as it goes.

**Room**
- A reservation is the whole pages that hold no reading, so a series always keeps its slot, or the rest
  of its last page.
- A slot counts as a run. A series whose first batch is larger than a slot skips the shared page.
- Recent pace is measured over the 30 to 60 days up to the series' own last reading, silent days too.
  It goes by the history as it now stands. A reservation at most doubles the series.
- A new run takes the smallest gap that holds its readings and its reservation. Failing that, one with
  half of the reservation suits, so the file can grow while it has smaller gaps. An active series that
  `set` moves takes its whole reservation along, so only a gap that holds all of it suits.
- A series that a merge rewrites goes to one run, or to a slot if it fits in one.
- Room that a moved or emptied series leaves is free from the next batch on.

**Damage and failures**
- A damaged series can't be read, but it takes readings after its last and is moved like any other. It
  stays damaged, and the others aren't affected. A merge with any line at or before that reading is
  refused with 4.
- `check` counts damaged and unreadable series separately, on standard error. It exits with 4 if it
  found any damage, and otherwise with 3 if the disk refused a series or the size of the file of pages.
- If the file of pages has been cut short, no batch is stored and no setting is changed. If it's
  missing, the whole store is damaged.
- A disk that garbles a whole page when the power fails can damage up to eight series that share it.
  That's reported, and not survived.
- A read that the disk refuses isn't counted as damage. It stops the command with 3, except that
  `check` goes on once the store is open.
- If a command is killed, or says that its change may or may not be stored, run it again, and do that
  before any later batch. If a batch is there already, `add` refuses it and `merge` skips it.

**The store's folder**
- `init` refuses a folder that has a catalog, or pages whose catalog is missing.
- `barn/.` is the same store as `barn`. The store's path may be a symbolic link, but a `pages` or
  `catalog` that's one is refused with 3, wherever it leads.
- Another hard link to the file of pages is refused even if the command would have changed nothing. A
  command that has already passed that check finishes, and leaves the new link's store intact. A link
  to the catalog alone is allowed.
- A command stays with the folder that `STORE` led to when it opened the store, and `add` and `merge`
  open it once they've read their input. If it can't finish because that folder has been removed, it
  exits with 3.
- Commands that are waiting together may run in any order. They act one at a time, and each sees all
  that was acknowledged before it started. Arriving readers can't hold off a batch or a `set` for ever.
