# histories

A store for thousands of growing series, such as each cow's milk yields. It keeps each series in a
few contiguous runs of pages, and reserves room by the pace at which the series has been growing.

## Running it
Build it with `stet build -o tmp/histories`, and put that on your PATH.

    $ histories init barn
    $ histories add barn <<END
    bella 2026-01-01T06:00:00Z 11.5
    daisy 2026-01-01T06:10:00Z 9
    bella 2026-01-01T18:00:00Z 10.25
    END
    added 3 readings to 2 series, started 2 runs
    $ histories read barn bella
    2026-01-01T06:00:00Z 11.5
    2026-01-01T18:00:00Z 10.25
    2 readings, 0 jumps
    $ histories list barn
    bella active readings=2 last=2026-01-01T18:00:00Z pages=0:0 reserved=0
    daisy active readings=1 last=2026-01-01T06:10:00Z pages=0:1 reserved=0

| Command | What it does |
|-|-|
| `init STORE` | Makes a store in a folder. It takes `--max-runs` (4), `--reserve-days` (180) and `--idle-days` (30). |
| `add STORE [FILE]` | Adds lines of `SERIES TIME VALUE` from the file or standard input, all or none. Times are RFC 3339, and have to rise within a series. |
| `read STORE SERIES` | Prints a series, and then on standard error how many jumps that took. A series in one run takes none. |
| `list STORE` | Prints each series' runs, and how many pages it has in reserve. `3-5,9` is two runs, and `0:1` is slot 1 of the shared page 0. |
| `stats STORE` | Prints the settings, and how the file's pages are used. |
| `check STORE` | Reads every series, and prints the names of any that are damaged. |

It exits with 1 if it refuses the input or can't find the store or the series, with 2 for a wrong
command line, with 3 if a file can't be read or written, and with 4 if the store is damaged.
Commands may run at the same time.

## How it works
A page is 4,096 bytes, or 256 readings. A new series gets a slot of 32 readings on a shared page,
and moves to a run of its own when that's full. A run has room for `--reserve-days` more at the
series' recent pace, but at most doubles the series. When a run fills, the series

1. extends it, if the next pages are free;
2. or else starts another, in the smallest gap that suits;
3. or, if it has `--max-runs` already, is copied whole to one new run.

If no gap will do, every idle series gives back its empty pages. Only if that doesn't help does the
file grow.

The folder has two files: `pages` holds the readings, and `catalog` says where they are. A batch
writes only where the saved catalog has no reading, syncs, and then replaces the catalog by a
rename. So a kill leaves nothing to recover. This assumes that a power cut doesn't garble bytes
that a write wasn't changing. If a disk does that, the series' checksum reports it.

With 5,000 cows milked for six years (33 million readings), the file was 1.1 times the size of its
readings, a day's batch took 0.2 s and a cow's history read in 10 ms. Each command loads the whole
catalog, which is about 120 bytes for each series, and each batch rewrites it. A batch, or a series
that's being read, is held in memory at about 32 bytes for each reading.

## What's proved, checked and tested
**Proved**
- No series has more runs than the store allows.
- If a batch makes the file longer, no idle series is left with an empty page. Taking reservations
  back loses no reading, and takes nothing from a series that isn't idle. Keeping track of when each
  series was last active, and reusing the pages that were taken back, are only tested.
- When a series grows, its readings either stay where they are or are all listed for copying, in
  order, and the new ones get the places after them. Carrying out those writes is only tested.
- A batch replaces the catalog only after all of its writes and then a sync have succeeded, and it
  succeeds only if the catalog was saved.

**Checked on every call**
- Before a batch is written: none of its readings or copies lands on a stored reading, and no two
  runs overlap. The first of those checks is proved to miss nothing.
- Before a series is printed: it matches its checksum. The catalog has a checksum too.

**Only tested**
- Series read back complete and in order, and batches are whole or absent, after a kill, a power cut
  or a disk error at each file operation of each kind of placement. Real kills are tried too.
- The count of jumps, the size of reservations, parsing, and commands that run at the same time.
