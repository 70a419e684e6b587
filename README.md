# histories

A store for thousands of growing series, such as each cow's milk yields. It keeps each series in a
few contiguous runs of pages, and reserves room by the pace at which the series has been growing.

## Running it
Build it with `stet build -o tmp/histories`, and put that on your PATH.

    $ histories init barn
    $ histories add barn <<END
    bella 2026-01-01T06:00:00Z 11.5
    daisy 2026-01-01T06:10:00Z 9
    bella 2026-01-01T18:00:00Z 10.25
    END
    added 3 readings to 2 series, started 2 runs
    $ histories read barn bella
    2026-01-01T06:00:00Z 11.5
    2026-01-01T18:00:00Z 10.25
    2 readings, 0 jumps
    $ histories list barn
    bella active readings=2 last=2026-01-01T18:00:00Z pages=0:0 reserved=0
    daisy active readings=1 last=2026-01-01T06:10:00Z pages=0:1 reserved=0

| Command | What it does |
|-|-|
| `init STORE` | Makes a store in a folder. It takes `--max-runs` (4), `--reserve-days` (180) and `--idle-days` (30). |
| `add STORE [FILE]` | Adds lines of `SERIES TIME VALUE` from the file or standard input, all or none. Times are RFC 3339, and have to rise within a series. |
| `read STORE SERIES` | Prints a series, and then on standard error how many jumps that took. A series in one run takes none. |
| `list STORE` | Prints each series' runs, and how many pages it has in reserve. `3-5,9` is two runs, and `0:1` is slot 1 of the shared page 0. |
| `stats STORE` | Prints the settings, and how the file's pages are used. |
| `check STORE` | Reads every series, and prints the names of any that are damaged or that the disk won't read. Standard error counts the two kinds separately. |

It exits with 1 if it refuses the input or can't find the store or the series, with 2 for a wrong
command line, with 3 if a file can't be read or written, and with 4 if the store is damaged.
`check` exits with 4 if it found any damage, and otherwise with 3 if a series couldn't be read.
Commands may run at the same time.

The last line of a batch needs its newline, or the whole batch is refused as cut off. A cut exactly
between two lines can't be seen, so the lines before it are stored. Send only the rest after that,
since a batch that repeats a reading is refused.

A line is refused if its name has one of the invisible characters U+00AD, U+200B, U+2060 or U+FEFF.
Otherwise names are compared byte for byte, so two that look alike can still be two series: the
joiners U+200C and U+200D are allowed, and an accent that's typed two ways makes two names.

## How it works
A page is 4,096 bytes, or 256 readings. A new series gets a slot of 32 readings on a shared page,
and moves to a run of its own when that's full. A run has room for `--reserve-days` more at the
series' recent pace, but at most doubles the series. When a run fills, the series

1. extends it, if the next pages are free;
2. or else starts another, in the smallest gap that suits;
3. or, if it has `--max-runs` already, is copied whole to one new run.

If no gap will do, every idle series gives back its empty pages. Only if that doesn't help does the
file grow.

The folder has two files: `pages` holds the readings, and `catalog` says where they are. A batch
writes only where the saved catalog has no reading, syncs, and then replaces the catalog by a
rename. So a kill leaves nothing to recover. This assumes that a power cut doesn't garble bytes
that a write wasn't changing. If a disk does that, the series' checksum reports it.

With 5,000 cows milked for six years (33 million readings), the file was 1.1 times the size of its
readings, a day's batch took 0.2 s and a cow's history read in 10 ms. Each command loads the whole
catalog, which is about 120 bytes for each series, and each batch rewrites it. A batch, or a series
that's being read, is held in memory at about 32 bytes for each reading.

## What's proved, checked and tested
**Proved**
- Wherever `add` is killed, it hasn't written over or cut off a byte of a stored reading, so the old
  catalog reads every series as it did.
- By the catalog that `add` saves, every series has its old readings and then its new ones, in order,
  whether or not it moved. A series that matched its checksum still does.
- `add` takes the lock and syncs the store's folder before it writes. It saves the new catalog only
  after every write and then a sync of the pages have succeeded, and reports success only after that.
  A saved catalog loads again unchanged. Only `init` and `add` change a store's files.
- A batch is refused as late exactly when one of its readings isn't after its series' last.
- A read fetches the series' readings in order, and reports the number of jumps that it made. It
  refuses a series whose bytes and file are intact only if the disk fails. A reading's 16 bytes decode
  to the same time and value.
- Once the store is open, `check` tries every series, whatever the disk refuses. Unless its output is
  lost, it prints the name of each that it didn't read back intact and no other, in order. It succeeds
  only if there are none.
- A line that reaches the parser without a newline adds nothing to the batch.
- No series has more runs than the store allows, and `init` saves the settings that it was given.
- If a batch makes the file longer, no idle series is left with an empty page. The file then ends with
  a series of that batch, and no stretch of the old file that's still unused, counting the pages
  taken back, would have held that series' new run with half its spare room. Pages that the batch's
  own series had don't count as unused there. Each time that the file grows, the allocator has no
  slot, extension or gap that suits, and all of the new pages go to the series that needed them, or
  become the shared page for its slot.
- A series is idle just as NOTES.md says, and one that's neither idle nor in the batch loses no room.

**Where the proofs stop**
- They assume that the file holds what was written to it and nothing else changes it, that a sync
  makes writes durable, and that `io.save` replaces the catalog whole. They put the calls in a safe
  order, but have no model of a power cut.
- Those about readings start from the parsed batch and end at the bytes that are read. Splitting the
  input into lines, parsing them, refusing a cut-off batch or an invisible character, and printing
  readings and counts, are only tested. So is whether `check` exits with 3 or 4.
- They show that the lock is taken. That it's held to the end, keeps others out, and comes to a batch
  while readers keep arriving, is only tested.
- They cover the calls that return, and don't rule out a panic. The checks below stop a bad plan with
  one, so that a valid batch gets through them is only tested.

**Checked on every call**
- Before a batch is written: none of its readings or copies lands on a stored reading or on another
  of its writes. In every catalog that's loaded or saved, each run is inside the file and no cell is in
  two runs. It's proved that these checks are made and miss nothing. The allocator isn't proved to
  pass them, and the first two items above rely on them.
- Before pages are given back: they aren't free already, and no gap ends just in front of them.
- Before a series is printed: it matches its checksum. The catalog has a checksum too. It's proved
  that neither check is skipped, but a CRC-32 misses about one random change in four billion.

**Only tested**
- What a store holds after a kill, a power cut or a disk error at each file operation of each kind of
  placement, on a simulated disk. Real kills are tried too.
- The size of reservations, which gap is chosen, that a series stays put while its readings fit, that
  a shared page's free slots are all found, the text of `list` and `stats`, and commands that run at
  the same time.
