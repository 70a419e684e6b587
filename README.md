# histories

A store for thousands of growing series, such as each cow's milk yields. It keeps each series in a
few contiguous runs of pages, and reserves room by the pace at which the series has been growing.

## Running it
Build it with `stet build -o tmp/histories`, and put that on your PATH.

    $ histories init barn
    $ histories add barn <<END
    bella 2026-01-01T06:00:00Z 11.5
    daisy 2026-01-01T06:10:00Z 9
    bella 2026-01-01T18:00:00Z 10.25
    END
    added 3 readings to 2 series, started 2 runs
    $ histories read barn bella
    2026-01-01T06:00:00Z 11.5
    2026-01-01T18:00:00Z 10.25
    2 readings, 0 jumps
    $ histories list barn
    bella active readings=2 last=2026-01-01T18:00:00Z pages=0:0 reserved=0
    daisy active readings=1 last=2026-01-01T06:10:00Z pages=0:1 reserved=0

| Command | What it does |
|-|-|
| `init STORE` | Makes a store in a folder. It takes `--max-runs` (4), `--reserve-days` (180) and `--idle-days` (30). |
| `set STORE` | Changes the settings that it's given, and keeps the others. It takes the options of `init`, and needs at least one. |
| `add STORE [FILE]` | Adds lines of `SERIES TIME VALUE` from the file or standard input, all or none. Times are RFC 3339, and have to rise within a series. |
| `merge STORE [FILE]` | Takes the same lines in any order of time, all or none, and skips those that are stored already. With `--replace` it also corrects and withdraws readings. |
| `read STORE SERIES` | Prints a series, and then on standard error how many jumps that took. A series in one run takes none. |
| `list STORE` | Prints each series' runs, and how many pages it has in reserve. `3-5,9` is two runs, and `0:1` is slot 1 of the shared page 0. |
| `stats STORE` | Prints the settings, and how the file's pages are used. |
| `check STORE` | Reads every series, and prints the names of any that are damaged or that the disk won't read. Standard error counts the two kinds separately. |

It exits with 1 if it refuses the input or can't find the store or the series, with 2 for a wrong
command line, with 3 if a file can't be read or written, and with 4 if the store is damaged.
`check` exits with 4 if it found any damage, and otherwise with 3 if a series couldn't be read.
Commands may run at the same time. While the store's file of pages has another hard link, `add`,
`merge` and `set` exit with 3 and change nothing. Reading still works.

The last line of a batch needs its newline, or the whole batch is refused as cut off. A cut exactly
between two lines can't be seen, so the lines before it are stored. After that, `merge` the whole
export, since `add` refuses a batch that repeats a reading.

If an export's size or modification time changes while it's read, nothing is stored, and the command
exits with 3. Send it again. That goes for a file on standard input too. These changes can't be seen:

- one that keeps the size, and either puts the time back or comes within one tick of the disk's clock
  of the write before it (a few milliseconds, or 2 s on FAT);
- a write through a memory mapping, or from another machine that a network disk hasn't yet reported;
- a write that was already under way, or a writer that's pausing with the file half written;
- any change behind a pipe, as in `cat export | histories add barn`;
- on a machine with no `/dev/stdin`, a change to standard input that was partly read beforehand, or
  that's open for writing too.

So have a robot write each export under another name and then `mv` it into place. That's always safe,
since a command goes on reading the file that it opened.

A line is refused if its name has one of the invisible characters U+00AD, U+200B, U+2060 or U+FEFF.
Otherwise names are compared byte for byte, so two that look alike can still be two series: the
joiners U+200C and U+200D are allowed, and an accent that's typed two ways makes two names.

### Late, repeated and corrected readings
Here a second robot's export fills in a milking, and then two mistakes are mended: a wrong value,
and a milking that was put down to the wrong cow.

    $ histories merge barn <<END
    bella 2026-01-01T12:00:00Z 80
    bella 2026-01-01T07:00:00+01:00 11.50
    END
    added 1, replaced 0, withdrew 0, skipped 1, made 1 move
    $ echo 'bella 2026-01-01T12:00:00Z 8' | histories merge barn
    histories: line 1: conflict: bella at 2026-01-01T12:00:00Z is 80 in the store and 8 here, so nothing was merged
    $ histories merge barn --replace <<END
    bella 2026-01-01T12:00:00Z 8
    daisy 2026-01-01T06:10:00Z -
    rosie 2026-01-01T06:10:00Z 9
    END
    added 1, replaced 1, withdrew 1, skipped 0, started 1 run, made 1 move

The value `-` withdraws a reading, and a series that's left with none is gone. Two lines of one batch
that disagree are refused, even with `--replace`. So is a line at or before the last reading of a
damaged series, with exit 4.

A value that's more than a day ahead of the machine's clock is refused, but a withdrawal never is. So
a reading that was stored while that clock was fast can be withdrawn once it's right.

### Changing the settings
A cow is dry for 60 days, so by default she goes idle before every calving. This keeps her active,
and reserves room for a year:

    $ histories set barn --idle-days 75 --reserve-days 365
    saved the settings
    $ histories stats barn | head -3
    max-runs 4
    reserve-days 365
    idle-days 75

The new settings apply at once, but reservations that are already made keep their size. If you lower
`--max-runs`, each series that has more runs than that is copied to one. The file may have to grow to
hold the copies, and never shrinks, though later batches use the room that they left.

### Backing up and restoring
A store's two files, `catalog` and `pages`, belong together. Always copy or move the whole folder, and
never put one file, or both, into a store that's there already. A catalog with another moment's pages
can pass `check`, and then lose readings to the next batch.

This backs up a store that's in use, to a folder that doesn't exist yet. `flock` makes batches wait
until the copy is made, and without it the copy can be damaged.

    $ flock -s barn cp -r barn/. bak && sync
    $ histories check bak

Don't make a snapshot by hard links, as `cp -al` and `rsync --link-dest` can, since both stores would
have one file of pages and neither could be changed. If you have one, remove it, or copy it as above
and then remove it.

To restore, copy the backup, and move the copy into the store's place:

    $ cp -r bak new && sync && histories check new
    $ mv -T barn old && mv -T new barn

A command that had opened the store by then, even to wait for it, finishes in `old`. One that comes
between the two moves finds no store. So afterward, `merge` every export since the backup.

## How it works
A page is 4,096 bytes, or 256 readings. A new series gets a slot of 32 readings on a shared page,
and moves to a run of its own when that's full. A run has room for `--reserve-days` more at the
series' recent pace, but at most doubles the series. When a run fills, the series

1. extends it, if the next pages are free;
2. or else starts another, in the smallest gap that suits;
3. or, if it has `--max-runs` already, is copied whole to one new run.

If no gap will do, every idle series gives back its empty pages. Only if that doesn't help does the
file grow.

A merge appends in the same way. But a series that it changes at or before its last reading is read,
checked and written whole to a new place, and its old room is free from the next batch on.

The folder has two files: `pages` holds the readings, and `catalog` says where they are. A batch
writes only where the saved catalog has no reading, syncs, and then replaces the catalog by a
rename. So a kill leaves nothing to recover. This assumes that a power cut doesn't garble bytes
that a write wasn't changing. If a disk does that, the series' checksum reports it. The settings are
in the catalog, and `set` saves them and its moves by the same steps.

A command opens the folder once and does everything through it. So if the store is moved, or a link
to it is switched, the command finishes on the store that it began with. Neither of the two files may
be a symbolic link.

With 5,000 cows milked for six years (33 million readings), the file was 1.1 times the size of its
readings, a day's batch took 0.2 s and a cow's history read in 10 ms. Each command loads the whole
catalog, which is about 120 bytes for each series, and each batch rewrites it. A batch, or a series
that's being read, is held in memory at about 32 bytes for each reading. Lowering that store's
`--max-runs` from 3 to 1 moved 7,974 series in 0.8 s and 14 MB of memory, and took the file from 594
to 966 MB.

With 1,000 cows on two robots for three years (3.3 million readings in 2,192 merges), the file was
101 MB, or 1.9 times the size of its readings. In the last month, a day's first export took 0.01 s
and its second 0.05 s. The second moves about half the herd, so its time grows with their histories,
and the file needs room for both copies. `test/robots.py 1000 1096` measures this. A merge of 10
million lines took 3 s, and about 90 bytes of memory for each. It also holds every series that it
rewrites.

## What's proved, checked and tested
**Proved, of keeping readings**
- Wherever `add`, `merge` or `set` is killed, it hasn't written over or cut off a byte of a stored
  reading, so the old catalog reads every series as it did.
- Each of them takes the lock and syncs the store's folder before it writes. It saves the new catalog
  only once all of its pages are written and synced, and says that it's done only after that. A saved
  catalog loads again unchanged. Only those three and `init` change a store's files.
- After `add`, every series has its old readings and then its new ones, in order, whether or not it
  moved. A batch is refused as late exactly when one of its readings isn't after its series' last.
- After `merge`, every series is in order, and has exactly the readings that the lines give and its
  old ones that they don't mention. Without `--replace` it has all of its old ones. If the same lines
  are merged again, no series is appended to or rewritten.
- `merge` compares only the series that its lines name, and rewrites only intact ones.
- After `set`, every series has just the readings that it had, whether or not it moved.
- After any of the three, an intact series is still intact, and a damaged one is still damaged.
- A command opens at most one folder, and reaches a store's files only through that, never by a path.
- No command writes to or cuts the file of pages unless it has seen, since it took the lock, that the
  file has no other hard link.
- `add` and `merge` store nothing unless two looks at their input, before its first read and after its
  last, gave the same answer. That those see the file's size and modification time is only tested.
- With `--replace`, a line whose value is `-` is never refused for being in the future.
- A line that reaches the parser without a newline adds nothing to the batch.

**Proved, of reading**
- A read fetches the series' readings in order, and counts the jumps that it made. It refuses a series
  whose bytes and file are intact only if the disk fails. A reading's 16 bytes decode to the time and
  value that were stored.
- Once the store is open, `check` tries every series, whatever the disk refuses. Unless its output is
  lost, it prints the name of each that it didn't read back intact and no other, in order. It finds
  the store intact only if there are none.

**Proved, of settings and room**
- `init` saves the settings that it's given. `set` saves all of those that it's given in one step, and
  keeps the others.
- No series has more runs than the store allows.
- `set` changes neither the clock nor when each series was last active. It moves only the series that
  have more runs than the new `--max-runs`, and if there are none, it changes nothing but the
  settings. A series that's active by the new settings keeps as much room as it had.
- If `add`, `merge` or `set` makes the file longer, no idle series is left with an empty page.
- `add` and `merge` make the file longer only for a series that no free slot, extension or gap suits.
  A gap suits if it holds the series' new run with half of its spare room. Pages that were taken back
  count as gaps, but not pages that the batch's own series had. All of the new pages go to the series
  that needed them, or become the shared page for its slot.
- After `add`, a series is idle just as NOTES.md says, and one that's neither idle nor in the batch
  has lost no room. After `merge`, the clock is at the newest reading, and no series was last active
  later than that.

**Where the proofs stop**
- They assume that the file holds what was written to it and nothing else changes it, that a sync
  makes writes durable, and that the catalog is replaced whole. They put the calls in a safe order,
  but have no model of a power cut.
- They assume that nothing replaces the files inside a store's folder during a command, and nothing
  checks that.
- They cover what each command does once it's started. That a command line starts the right command
  on the right store is only tested. So is every exit code, even that a failure doesn't exit with 0.
- Those about readings start from the parsed batch and end at the bytes that are read. Splitting the
  input into lines, parsing them, refusing a cut-off batch or an invisible character, and printing
  readings and counts, are only tested.
- Those about what a merge stores are for a series that was in order, and ended at the time that the
  catalog gave, and for values that aren't NaN. That a merge is refused only for a reason, and which
  reason comes first, is only tested.
- Those about room don't limit the size of the file, since how much a series reserves is only tested.
- They show that the lock is taken. That it's held to the end, keeps others out, and comes to a batch
  while readers keep arriving, is only tested. Commands that are waiting for it may run in any order.
- They don't rule out a panic. The checks below stop a bad plan with one, so it's only tested that a
  valid batch or `set` gets through them.

**Checked on every call**
- Before a batch or a `set` is written: none of its readings or copies lands on a stored reading or on
  another of its writes. In every catalog that's loaded or saved, each run is inside the file and no
  cell is in two runs. It's proved that these checks are made and miss nothing. The allocator isn't
  proved to pass them, and what's proved above about keeping readings relies on them.
- Before pages are given back: they aren't free already, and no gap ends just in front of them.
- Before a series is printed: it matches its checksum. The catalog has a checksum too. It's proved
  that neither check is skipped, but a CRC-32 misses about one random change in four billion.
- Before a merge uses a series that it has read: it matches its checksum, its times rise, and it ends
  when the catalog says.

**Only tested**
- What a store holds after a kill, a power cut or a disk error at each file operation of each kind of
  placement, on a simulated disk. Real kills are tried too.
- What each command does to both stores when its own is moved, relinked or removed before any of its
  file operations, or is given a second hard link then.
- That the backup shown above is intact, while merges run.
- Which gap is chosen, that a series stays put while its readings fit, that a shared page's free slots
  are all found, the text of `list` and `stats`, and commands that run at the same time.
- Drawn merges are compared with a plain model: their counts, their conflicts, lines that repeat each
  other, and which series they wake. The store's files have to be the same, byte for byte, after a
  merge is sent again, without its skipped lines, and by `add` where that accepts the batch.
- That a merge takes back the old reservation of an idle series that it moves or empties, before the
  file grows.
- That `set` uses a gap, or pages that were taken back, in place of a longer file, and which command
  lines it refuses.
