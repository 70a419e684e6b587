# Reviews

## 2027-01-09: the whole program, at 3f74fea

### Bugs, worst first

**1. If a store is replaced during `add`, `merge` or `set`, the replacement loses its readings, and
the command reports success.** That could be a backup that's moved into place, or a link that's
pointed at another store. Here `strace` only stands in for a slow disk.

    histories init barn; echo 'bella 2026-01-01T06:00:00Z 11.5' | histories add barn
    histories init new;  echo 'daisy 2026-01-01T06:10:00Z 9'    | histories add new
    echo 'bella 2026-01-02T06:00:00Z 12' > batch
    strace -f -o /dev/null -e inject=fsync:delay_exit=1000000:when=1 histories add barn batch &
    sleep 0.5; mv barn old; mv new barn; wait
    histories read barn daisy; histories read barn bella; histories read old bella

- Right: the batch is stored in one of the two stores, or the command fails. Either way, daisy still
  reads back. SPEC.md says that a series always does, and rule 2 in NOTES.md that an acknowledged
  batch is stored whole.
- Seen: "added 1 reading to 1 series", and exit 0. Then `barn` has no series named daisy, its bella
  is damaged, and `old` has only bella's first reading. So daisy and the batch are both lost.
- `merge barn batch` and `set barn --idle-days 75` do the same, and so does switching a link with
  `ln -sfn`.
- It needs no `strace` on a large store. A merge of one late reading for each of 5,000 series of 2,000
  readings took about 0.2 s, and a store of 6,000 other series was moved in 0.05 s after it began. All
  6,000 were gone, the merge exited with 0, and `check` said "every series is intact".

**2. A batch or a `set` that's waiting behind another is overtaken by commands that come later.**
Make a store with bella's reading of January 1, and keep it busy for 3 s:

    strace -f -o /dev/null -P barn/pages -e inject=pread64:delay_exit=3000000:when=1 \
      histories check barn &

After 0.3 s, start an `add` for daisy. Start the first command below 0.1 s after that, and the second
2 s later, while the first is still waiting. Each pair was tried ten times.

| First | Second | Seen | Times |
|-|-|-|-|
| `add` bella's January 2 | `read` bella | January 2 isn't printed. | 7 |
| `add` bella's January 2 | `add` her January 3 | January 2 is refused as late, with exit 1. | 4 |
| `merge --replace` January 1 with 80 | the same, with 8 | Both exit with 0, and 80 is kept. | 7 |
| `set --idle-days 60` | `set --idle-days 75` | `stats` shows 60. | 8 |

- Right: the second command acts after the first. NOTES.md says "A batch or a `set` waits for the
  commands that are reading when it arrives, and later ones wait for it."
- If "later ones" means only readers, the first row is the bug, and the others are for the owner to
  decide. The store was always as if the commands had run one at a time, in some order.

### For the owner to decide
Each of these was tried. They look deliberate, but could hurt a user.
- One wrong byte in the catalog makes every series unreadable, and there's no second copy.
- One wrong byte in a series makes all of it unreadable for good. `merge --replace` can neither load
  it again nor withdraw it, so `check` fails from then on.
- If an older `catalog` is restored without its `pages`, `check` can pass. The next `set` then cuts
  off the newer pages without a word (14 pages became 3).
- Merging an old export again brings back a reading that was withdrawn, even without `--replace`. A
  corrected reading would be a conflict, but this counts as "added 1".
- A name that ends in a no-break space (U+00A0), as one from a spreadsheet may, starts a second series
  that looks like the first. U+FE0F and U+2061 are accepted in names too.
- If `set --max-runs 1` runs out of room, the file keeps what it grew by (328 to 410 MB, under a limit
  on its size) until the next batch or `set`. A full disk would stay full until then.

### Tried, with no bug found
- 14,000 random `add`, `merge` and `set` commands on 200 stores, against a model that's independent
  of the program: readings, counts, runs, jumps, idleness, reservations and when the file grows. 300 of
  the `set`s moved series.
- `set` with a kill, an I/O error or a full disk at each write, sync, rename, read and lock. Also on
  a damaged series, on files that were cut short or missing, and beside three robots, another `set`
  and `check`.
- Settings up to 2^63 - 1, bad command lines, and about 80 odd times, values and names.
- A store that's reached through a link or is inside another, `read` piped into `add` and `merge` of
  the same store, and closed or full standard streams.
- A million series, 3 million readings merged in reverse, and a name of 50 MB. No command took 4 s.

Real power cuts, and a machine whose clock is wrong, weren't tried.

## 2027-01-09: a second review, at ce37c2c
This one looked where the first didn't: at how input arrives, at paths, backups and the machine's
clock, and at stores from earlier versions. The code hasn't changed, so the two bugs above still stand.

### Bugs, worst first

**1. If an export is overwritten while `add` or `merge` reads it, parts of both versions are stored,
with a reading that neither has, and the command reports success.** That could be a robot that writes
each export to the same name. Here `strace` only stands in for a slow disk.

    milk() { for i in $(seq 1000 1299); do echo "cow-$i $1T06:00:00Z $2"; done; }
    histories init barn; milk 2026-01-01 11.25 > export; milk 2026-01-02 29.75 > next
    strace -f -o /dev/null -P "$PWD/export" -e inject=pread64:delay_exit=1000000:when=1 \
      histories add barn export &
    sleep 0.5; cp next export; wait
    histories read barn cow-1113

- Right: one of the two exports is stored whole, or the command fails and stores nothing. Rule 2 in
  NOTES.md says that a batch is stored whole or not at all, and rule 8 that wherever the input is cut
  off, an unfinished line isn't acted on. The cow gave 11.25 on January 1, and 29.75 on January 2.
- Seen: "added 300 readings to 300 series", and exit 0. Her one reading is
  `2026-01-01T06:00:00Z 29.75`, the first export's time with the second's value. The 113 cows before
  her have only January 1, and the 186 after her only January 2. Merging the true January 1 export is
  then refused as a conflict.
- `merge barn export` and `add barn < export` do the same. If January 1 was stored already,
  `merge --replace` overwrites her correct 11.25 with 29.75.
- It needs no `strace`, though the window is short. With exports of 15,000 lines, and `cp` and `add`
  started together, 33 of 1,000 tries stored a mixture and exited with 0. Most others failed safely.
- Replacing the export with `mv` is safe.

**2. A store's path is refused if it ends in `/.`.** This is minor, and nothing is lost. A script gets
such a path from `"$PWD/$dir"` when `dir` is `.`.

    histories init barn; histories check barn/.

- Right: "every series is intact". It's the store's folder, and `.` and `barn/./` both work.
- Seen: exit 3, with "(an invalid path, such as one with a name that's empty, . or .., or contains a
  slash)". `list` and `add` do the same. `init new/.` fails too, but leaves an empty folder `new`.

### For the owner to decide
Each of these was tried. They look deliberate or aren't promised, but could hurt a user.
- **A reading that was stored while the machine's clock was ahead can't be withdrawn.** With the clock
  a year fast, `add` stored bella's reading of 2028-01-09. With the clock right again, withdrawing it
  by `merge --replace` is refused as "more than a day in the future". Until that date, `add` refuses
  every batch with a true reading for her, and the store's clock stays in 2028, which made the other
  cow idle. `merge` still takes her readings. The merge ticket asked for the same checks as `add`, but
  also for a way to mend a mistyped year.
- **README.md doesn't say how to back up a store, and two usual ways are unsafe.**
  - A snapshot by hard links (`cp -al barn bak`) shares `pages`. One correction and one new cow in
    `barn` damaged the snapshot. Worse, after 20 cows were added to `barn`, `set bak --idle-days 75`
    exited with 0 and destroyed 14 of them in `barn`.
  - Copying the two files while batches run can give a damaged copy, whichever is copied first.
    `flock -s barn cp -r barn bak` held a batch off, and gave a good one.
- A series that an early version stored under a name with an invisible character can never be removed,
  since the lines that would withdraw its readings are refused too.
- If a merge that appended to a damaged series is sent again, it exits with 4. NOTES.md says to send a
  killed merge again, and that it's skipped if it's there already.
- A leap second is stored as the next second, so a batch with both `2016-12-31T23:59:60Z` and
  `2017-01-01T00:00:00Z` for one series is refused by `add`.
- README.md gives about 90 bytes of memory for each line of a merge. With one line for each of 2
  million series it was about 900, or 1.8 GB.

### Tried, with no bug found
- `init`, `add` and `merge` with a real kill, an I/O error, a full disk or an interruption at each
  system call on a file, 1,208 runs in all. The store was always all old or all new, sending the
  command again gave the right store, and no temporary file stayed behind.
- Input from a named pipe with a late writer, a non-blocking pipe, a terminal, and a file whose first
  line was already read. A reset socket, a hangup, a read error and five signals never passed for the
  end of the input. Waits of 70 s for the input, the lock and a sync all ended well.
- 300,000 drawn times and values against Python, with years from 1 to 2025, any offset, and values
  halfway between two floats. What `read` printed merged back with every line skipped.
- Stores written by the builds at c46df7f and a79fa50, and then carried on with `add`, `merge` and `set`.
- Four to seven years of daily merges, with late readings or with old ones withdrawn. The file ended
  at 1.2 to 3.3 times the size of its readings. A million times that differ by a power of two merged in
  under half a second.
- Series named like options, a path that isn't UTF-8, and the files' owner and mode after a `set`.
  Links from inside the store to files outside it are refused with exit 3.

Real power cuts, network disks and a second user weren't tried.
