# Reviews

## 2027-01-09: the whole program, at 3f74fea

### Bugs, worst first

**1. If a store is replaced during `add`, `merge` or `set`, the replacement loses its readings, and
the command reports success.** That could be a backup that's moved into place, or a link that's
pointed at another store. Here `strace` only stands in for a slow disk.

    histories init barn; echo 'bella 2026-01-01T06:00:00Z 11.5' | histories add barn
    histories init new;  echo 'daisy 2026-01-01T06:10:00Z 9'    | histories add new
    echo 'bella 2026-01-02T06:00:00Z 12' > batch
    strace -f -o /dev/null -e inject=fsync:delay_exit=1000000:when=1 histories add barn batch &
    sleep 0.5; mv barn old; mv new barn; wait
    histories read barn daisy; histories read barn bella; histories read old bella

- Right: the batch is stored in one of the two stores, or the command fails. Either way, daisy still
  reads back. SPEC.md says that a series always does, and rule 2 in NOTES.md that an acknowledged
  batch is stored whole.
- Seen: "added 1 reading to 1 series", and exit 0. Then `barn` has no series named daisy, its bella
  is damaged, and `old` has only bella's first reading. So daisy and the batch are both lost.
- `merge barn batch` and `set barn --idle-days 75` do the same, and so does switching a link with
  `ln -sfn`.
- It needs no `strace` on a large store. A merge of one late reading for each of 5,000 series of 2,000
  readings took about 0.2 s, and a store of 6,000 other series was moved in 0.05 s after it began. All
  6,000 were gone, the merge exited with 0, and `check` said "every series is intact".

**2. A batch or a `set` that's waiting behind another is overtaken by commands that come later.**
Make a store with bella's reading of January 1, and keep it busy for 3 s:

    strace -f -o /dev/null -P barn/pages -e inject=pread64:delay_exit=3000000:when=1 \
      histories check barn &

After 0.3 s, start an `add` for daisy. Start the first command below 0.1 s after that, and the second
2 s later, while the first is still waiting. Each pair was tried ten times.

| First | Second | Seen | Times |
|-|-|-|-|
| `add` bella's January 2 | `read` bella | January 2 isn't printed. | 7 |
| `add` bella's January 2 | `add` her January 3 | January 2 is refused as late, with exit 1. | 4 |
| `merge --replace` January 1 with 80 | the same, with 8 | Both exit with 0, and 80 is kept. | 7 |
| `set --idle-days 60` | `set --idle-days 75` | `stats` shows 60. | 8 |

- Right: the second command acts after the first. NOTES.md says "A batch or a `set` waits for the
  commands that are reading when it arrives, and later ones wait for it."
- If "later ones" means only readers, the first row is the bug, and the others are for the owner to
  decide. The store was always as if the commands had run one at a time, in some order.

### For the owner to decide
Each of these was tried. They look deliberate, but could hurt a user.
- One wrong byte in the catalog makes every series unreadable, and there's no second copy.
- One wrong byte in a series makes all of it unreadable for good. `merge --replace` can neither load
  it again nor withdraw it, so `check` fails from then on.
- If an older `catalog` is restored without its `pages`, `check` can pass. The next `set` then cuts
  off the newer pages without a word (14 pages became 3).
- Merging an old export again brings back a reading that was withdrawn, even without `--replace`. A
  corrected reading would be a conflict, but this counts as "added 1".
- A name that ends in a no-break space (U+00A0), as one from a spreadsheet may, starts a second series
  that looks like the first. U+FE0F and U+2061 are accepted in names too.
- If `set --max-runs 1` runs out of room, the file keeps what it grew by (328 to 410 MB, under a limit
  on its size) until the next batch or `set`. A full disk would stay full until then.

### Tried, with no bug found
- 14,000 random `add`, `merge` and `set` commands on 200 stores, against a model that's independent
  of the program: readings, counts, runs, jumps, idleness, reservations and when the file grows. 300 of
  the `set`s moved series.
- `set` with a kill, an I/O error or a full disk at each write, sync, rename, read and lock. Also on
  a damaged series, on files that were cut short or missing, and beside three robots, another `set`
  and `check`.
- Settings up to 2^63 - 1, bad command lines, and about 80 odd times, values and names.
- A store that's reached through a link or is inside another, `read` piped into `add` and `merge` of
  the same store, and closed or full standard streams.
- A million series, 3 million readings merged in reverse, and a name of 50 MB. No command took 4 s.

Real power cuts, and a machine whose clock is wrong, weren't tried.
