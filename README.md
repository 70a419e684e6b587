# histories

`histories` stores thousands of growing series, such as each cow's milk yields. Simple appending
would scatter one cow's history across the whole file. This keeps each series in a few contiguous
runs of pages, and reserves room by the pace at which it has been growing.

## Storing and reading
Build it, and put it on your PATH:

    $ stet build -o tmp/histories
    $ export PATH="$PWD/tmp:$PATH"

A store is a folder. Each line that you add has a series' name, an RFC 3339 time and a value.

    $ histories init barn
    $ histories add barn <<END
    bella 2026-01-01T06:00:00Z 11.5
    daisy 2026-01-01T06:10:00Z 9
    bella 2026-01-01T18:00:00Z 10.25
    END
    added 3 readings to 2 series, started 2 runs
    $ histories read barn bella
    2026-01-01T06:00:00Z 11.5
    2026-01-01T18:00:00Z 10.25
    2 readings, 0 jumps

The lines of one command are a batch, which is stored whole or not at all. A jump is a move to
another place in the file, so a series that's in one run takes none.

## Correcting readings
`add` refuses a batch unless the times rise within each series. `merge` takes lines in any order, and
skips those that are stored already. Here a second robot's export fills in a milking:

    $ histories merge barn <<END
    bella 2026-01-01T12:00:00Z 80
    bella 2026-01-01T07:00:00+01:00 11.50
    END
    added 1, replaced 0, withdrew 0, skipped 1, made 1 move

A line that disagrees with the store is refused, unless you give `--replace`. With that option, the
value `-` withdraws a reading, and a series that's left with none is gone. This mends the 80, and a
milking that was put down to the wrong cow:

    $ histories merge barn --replace <<END
    bella 2026-01-01T12:00:00Z 8
    daisy 2026-01-01T06:10:00Z -
    rosie 2026-01-01T06:10:00Z 9
    END
    added 1, replaced 1, withdrew 1, skipped 0, started 1 run, made 1 move

Two lines of one batch that disagree are always refused.

## Commands and settings
| Command | What it does |
|-|-|
| `init STORE` | It makes a store, with any of the settings below. |
| `set STORE` | It changes the settings that it's given, at least one, and keeps the others. |
| `add STORE [FILE]` | It adds a batch from the file or from standard input. |
| `merge STORE [FILE]` | It merges a batch, and takes `--replace`. |
| `read STORE SERIES` | It prints a series, and reports its jumps on standard error. |
| `list STORE` | It prints each series' runs and reserved pages. `3-5,9` is two runs, and `0:1` is slot 1 of the shared page 0. |
| `stats STORE` | It prints the settings, and how the file's pages are used. |
| `check STORE` | It reads every series, and names any that are damaged or that the disk won't read. |

A series may occupy `--max-runs` runs (4 by default), and each new run has room for `--reserve-days`
(180). After `--idle-days` (30) without a reading, a series is idle and may lose its reserved room. A
cow is dry for 60 days before she calves, so this keeps her active:

    $ histories set barn --idle-days 75
    saved the settings

New settings apply at once, but reservations that are already made keep their size. If you lower
`--max-runs`, each series that has more runs is copied to one, and the file may have to grow.

Commands may run at the same time. A command exits with 1 if it refuses the input or can't find the
store or the series, with 2 for a wrong command line, with 3 if a file can't be read or written, and
with 4 if the store is damaged.

## Backing up and restoring
A store's two files, `catalog` and `pages`, belong together. Always copy or move the whole folder, and
never put one file, or both, into a store that's there already. A catalog with another moment's pages
can pass `check`, and then lose readings to the next batch.

This backs up a store that's in use, to a folder that doesn't exist yet. `flock` makes batches wait
until the copy is made, and without it the copy can be damaged.

    $ flock -s barn cp -r barn/. bak && sync
    $ histories check bak
    every series is intact

Don't make a snapshot by hard links, as `cp -al` and `rsync --link-dest` can. While `pages` has
another link, `add`, `merge` and `set` exit with 3, though reading still works. If you have such a
snapshot, remove it, or copy it as above and then remove it.

To restore, copy the backup, and move the copy into the store's place:

    $ cp -r bak new && sync && histories check new
    every series is intact
    $ mv -T barn old && mv -T new barn

A command that had opened the store by then, even to wait for it, finishes in `old`. One that comes
between the two moves finds no store. So afterward, `merge` every export since the backup.

## Limits
- Have a robot write each export under another name, and then `mv` it into place. An export whose size
  or modification time changes while it's read is refused with 3, but some changes can't be seen, such
  as one behind a pipe, or a writer that pauses with the file half written.
- A batch whose last line has no newline is refused as cut off. A cut between two lines can't be seen,
  so the lines before it are stored. You can then `merge` the whole export.
- A value that's more than a day ahead of the machine's clock is refused, but a withdrawal never is.
- Names are compared byte for byte, so two that look alike can be two series.
- Damage is reported but can't be mended, so keep backups. The store assumes that a power cut doesn't
  garble bytes that a write wasn't changing.
- The file never shrinks, though later batches reuse its free room. It was 1.1 times the size of its
  readings after six years of adding 5,000 cows' milkings, and 1.9 times after three years of merging
  two robots' exports for 1,000 cows.
- A batch is held in memory, and so is a series that's being read or that a merge rewrites. How much a
  merge needs depends on the number of series. It took 419 MB for 3 million lines in 5,000 series, and
  1.7 GB for 2 million series of one line each.
- Each command loads the whole catalog, which is about 120 bytes for each series on disk, and each
  change rewrites it.

## How it works
A page is 4,096 bytes, or 256 readings. A new series gets a slot of 32 readings on a shared page, and
moves to a run of its own when that's full. When a run fills, the series extends it if the next pages
are free, or else starts another. If it has `--max-runs` already, it's copied whole to one new run. If
no gap will do, every idle series gives back its empty pages, and only then may the file grow. A merge
that changes a series at or before its last reading writes it whole to a new place.

`pages` holds the readings, and `catalog` says where they are. A change writes only where the saved
catalog has no reading, syncs, and then replaces the catalog by a rename. So a kill leaves nothing to
recover.

To read the code, start with the commands in src/main.stet. They use src/store.stet for the files, and
src/catalog.stet to decide what goes where. NOTES.md has the detailed rules.

## What's proved, and what's only tested
`stet prove` proves these:
- Wherever `add`, `merge` or `set` is killed, it hasn't written over or cut off a stored reading. Each
  takes the lock first, saves the new catalog only once its pages are written and synced, and says
  that it's done only after that.
- After `add`, every series has its old readings and then its new ones. A batch is refused as late
  exactly when one of its readings isn't after its series' last.
- After `merge`, every series is in order, and has exactly the readings that the lines give and its old
  ones that they don't mention. Without `--replace` it has all of its old ones. Merging the same lines
  again neither appends to a series nor rewrites one.
- After `set`, every series has just the readings that it had, and the settings are all saved in one
  step.
- After any of the three, an intact series is still intact, and a damaged one is still damaged.
- A read fetches a series' readings in order, and counts the jumps that it made. Once the store is
  open, `check` tries every series, and unless its output is lost, it names just those that didn't
  read back intact.
- No series has more runs than the store allows.
- If the file grows, no idle series is left with an empty page. A batch makes it grow only for a
  series that no free slot, extension or gap suits.
- A command reaches a store's files only through the one folder that it opened, and changes `pages`
  only after seeing that it has no other hard link.
- A line that reaches the parser without its newline adds nothing to a batch, and a withdrawal is never
  refused for being in the future.

The proofs about readings begin at the parsed batch and end at the bytes that are read. Those about a
merge are for a series that was in order and ended when the catalog said, and for values that aren't
NaN. They all assume that the files hold what was written, that nothing else changes or replaces them
during a command, that a sync is durable, and that the catalog is replaced whole.

Two things are checked on every call, and it's proved that neither check is skipped. Before a change is
written, an audit makes sure that no write lands on a reading or on another write, and that no two runs
overlap. The proofs rely on that. It stops a bad plan with a panic, so it's only tested that a valid
change gets through. The catalog has to match its checksum whenever it's loaded, and so does a series
before it's printed or a merge rewrites it. A checksum misses about one random change in four billion.

The rest is only tested, by `stet test --scripts`:
- The tests try a kill, a power cut and a disk error at each file operation, on a simulated disk. They
  try real kills too.
- They run commands at the same time, to show that the lock is held to the end and that readers can't
  keep a batch out. They also back up a store that's in use, and move, link or remove one during a
  command.
- They cover the command line and the exit codes, splitting and parsing the input, noticing that an
  export has changed, and the text of readings, summaries, `list` and `stats`.
- They cover how much a series reserves and which gap it gets, so no proof limits the file's size.
- They compare random merges with a plain model, for their counts, their conflicts and which series
  they wake.
