// Kills, power cuts, failing disks and commands that run side by side, through the real main.
import system { FakeDisk }
import tasks
import server/scenarios { check_all_or_nothing, check_concurrent, power_loss, run_command }
import ./helpers {
  add_lines, db, disk_error, failure, history, lines, run_failing, succeed, with_store,
}
import ./main

const reads: List<Text> = ["read db a", "read db b", "read db c"]

// Each kind is placed by its last batch. A batch lists the readings of a, b and c that it ends at.
table BatchKind  | max_runs: Int | batches: List<(Int, Int, Int)>                  | summary: Str {
  first_slots    | 2             | [(3, 3, 0)]                                     | "started 2 runs"
  fits           | 2             | [(3, 3, 0), (6, 6, 3)]                          | "started 1 run"
  leaves_slot    | 2             | [(30, 30, 0), (40, 31, 3)]                      | "started 1 run, made 1 move"
  extends        | 2             | [(3, 100, 0), (4, 300, 0)]                      | "extended 1 run"
  starts_run     | 2             | [(100, 100, 0), (300, 101, 0)]                  | "started 1 run"
  moves          | 2             | [(100, 100, 0), (300, 300, 0), (600, 301, 100)] | "started 1 run, made 1 move"
  reuses_vacated | 1             | [(100, 100, 0), (300, 101, 0), (301, 102, 100)] | "started 1 run"
}

fn input_for(from: (Int, Int, Int), to: (Int, Int, Int)) -> Text {
  lines("a", from.0, to.0) + lines("b", from.1, to.1) + lines("c", from.2, to.2)
}

fn BatchKind.options(self) -> Text { "--max-runs {@max_runs} --reserve-days 1" }

// Adds all but the last batch, and returns the input for that.
fn prepare(kind: BatchKind) -> Text {
  ends = [(0, 0, 0)] + kind.batches
  last = ends.size - 1
  for i in 1..last { add_lines(input_for(ends[i - 1], ends[i])) }
  input_for(ends[last - 1], ends[last])
}

test "each kind of batch is placed as its name says" with scenarios {
  kind = each(BatchKind.all)
  with_store(kind.options(), () => {
    expect succeed("add db", prepare(kind)).stderr.ends_with("series, {kind.summary}\n")
  })
}

test "whatever fails, a batch is stored whole or not at all" with scenarios {
  kind = each(BatchKind.all)
  with_store(kind.options(), () => {
    check_all_or_nothing("add db", input: prepare(kind), reads: reads)
  })
}

test "whatever fails, a batch that takes an idle reservation is stored whole or not at all"
    with scenarios {
  with_store("", () => {
    add_lines(lines("a", 0, 200))
    check_all_or_nothing("add db", input: lines("b", 400, 500), reads: reads)
  })
}

// Gives a and b their first 100 readings and c its first, but with mistakes. Returns the mends.
fn add_with_mistakes() -> Text {
  add_lines(
    lines("a", 0, 50) + lines("a", 51, 100) + "b 2020-01-01T00:00:00Z 0\n" + lines("b", 1, 100)
  )
  add_lines(lines("d", 0, 1))
  lines("a", 50, 51) + lines("b", 0, 1) + lines("c", 0, 1) + "d 2020-01-01T00:00:00Z -\n"
}

test "whatever fails, a merge is stored whole or not at all" with scenarios {
  with_store("", () => {
    check_all_or_nothing(
      "merge db --replace",
      input: add_with_mistakes(),
      reads: reads + ["list db"],
    )
  })
}

test "whatever fails, a merge that moves an idle series into its own reservation is whole or absent"
    with scenarios {
  with_store("", () => {
    add_lines(lines("a", 0, 200))
    add_lines(lines("b", 200, 201))
    add_lines(lines("b", 500, 501))
    check_all_or_nothing("merge db --replace", input: "a 2020-01-01T00:00:00Z -\n", reads: reads)
    expect succeed("list db").stdout.contains(" pages=1 reserved=0\nb ")
  })
}

// Gives a and b two runs each, and a page in reserve. The last reading of b is a week before a's.
fn add_in_two_runs() {
  add_lines(lines("a", 0, 100) + lines("b", 0, 100))
  add_lines(lines("a", 100, 320) + lines("b", 100, 300))
}

const new_settings = "--max-runs 1 --reserve-days 9 --idle-days 5"

test "whatever fails, the store has all of the old settings or all of the new" with scenarios {
  (options, summary) = each(
    ("--max-runs 2 --reserve-days 9 --idle-days 5", ""),
    (new_settings, ", made 2 moves, reclaimed 1 page"),
  )
  with_store("", () => {
    add_in_two_runs()
    expect succeed("set db {options}").stderr == "saved the settings{summary}\n"
  })

  with_store("", () => {
    add_in_two_runs()
    check_all_or_nothing("set db {options}", reads: reads + ["stats db", "list db"])
  })
}

test "a disk error stops set with 3, and it says if the settings may have changed" with scenarios {
  unsure = "the settings may or may not be changed: {disk_error.replace("pages", "catalog")}"
  (call, message) = each(
    ("Disk.read_at, 1", disk_error),
    ("Disk.sync_yielding, 2", disk_error),
    ("Disk.sync_yielding, 3", unsure),
    ("Disk.sync_yielding, 4", unsure),  // The simulator then cuts the power, to undo the rename.
  )
  with_store("", () => {
    add_in_two_runs()
    before = succeed("stats db")
    expect run_failing("set db {new_settings}", [call]) == failure(3, message)
    expect succeed("stats db") == before
  })
}

test "whatever fails, init makes a store or can be run again" with scenarios {
  scenarios.run(main.main, autostart: false, () => {
    simulate(() => { _ = run_command("init db") })
    _ = run_command("init db")
    add_lines(lines("a", 0, 1))
    power_loss()
    expect succeed("read db a").stdout == history("a", 1)
  })
}

// Checks that a series is at `after` if its batch was acknowledged, and otherwise at either.
fn expect_history(name: Str, before: Int, after: Int, was_acknowledged: Bool) {
  found = succeed("read db {name}").stdout
  expect found == history(name, after) or not was_acknowledged and found == history(name, before)
}

test "a move that was cut short isn't harmed by the batch that takes its old page" with scenarios {
  with_store("--max-runs 1 --reserve-days 1", () => {
    add_lines(input_for((0, 0, 0), (100, 100, 3)))
    (moved, reused) = simulate(
      () => (
        run_command("add db", input: lines("a", 100, 300)).exit_code == 0,
        run_command("add db", input: lines("c", 3, 100)).exit_code == 0,
      )
    )

    add_lines(lines("b", 100, 600))
    power_loss()
    expect_history("a", 100, 300, moved)
    expect_history("b", 100, 600, true)
    expect_history("c", 3, 100, reused)
  })
}

fn edits_of(input: Str) -> Edits {
  var edits = Edits.new(may_replace: false)
  for i, line in input.lines() { edits.add_line("{line}\n", i + 1, Clock.now()) }
  edits
}

fn batch_of(input: Str) -> Batch {
  var batch = Batch.new()
  for line in input.lines() { batch.add_line("{line}\n", Clock.now()) }
  batch
}

test "a merge reads only the series that it reaches back into"
    with Fs, Disk, FileInfo, FileControl = FakeDisk.new() {
  create(db(), Settings {})
  _ = add(db(), batch_of(input_for((0, 0, 0), (2, 2, 2))))
  _ = merge(db(), edits_of(lines("b", 1, 3) + lines("c", 2, 3)))
  expect Disk.read_at.calls.size == 1
}

// Adds a batch as if it had been killed between its rename and the sync that follows.
fn add_without_last_sync(input: Str) {
  old_catalog = io.read("db/catalog")
  _ = add(db(), batch_of(input))
  io.rename("db/catalog", "db/next")
  io.save("db/catalog", old_catalog)
  io.rename("db/next", "db/catalog", durable: false)
}

test "a move whose rename wasn't synced isn't undone once its old page has been reused"
    with Fs, Disk, FileInfo, FileControl = FakeDisk.new() {
  create(db(), Settings { max_runs: 1, reserve_days: 1 })
  _ = add(db(), batch_of(input_for((0, 0, 0), (100, 100, 0))))
  add_without_last_sync(lines("a", 100, 300))

  Disk.power_loss_after = each(0..12)
  if each(false, true) {
    _ = merge(db(), edits_of(lines("c", 0, 100))) catch _ {}
  } else {
    _ = add(db(), batch_of(lines("c", 0, 100))) catch _ {}
  }

  Disk.restart(each(0..9))
  expect open(db()).find_damage() == Findings {}
}

test "a move whose rename wasn't synced isn't undone once set has reused its old pages"
    with Fs, Disk, FileInfo, FileControl = FakeDisk.new() {
  create(db(), Settings { max_runs: 2, reserve_days: 1 })
  _ = add(db(), batch_of(input_for((0, 0, 0), (300, 100, 0))))
  _ = add(db(), batch_of(input_for((300, 100, 0), (600, 300, 0))))
  add_without_last_sync(lines("a", 600, 900))

  changes = SettingChanges { max_runs: 1, reserve_days: none, idle_days: none }
  Disk.power_loss_after = each(0..12)
  _ = set(db(), changes) catch _ {}
  Disk.restart(each(0..9))
  expect open(db()).find_damage() == Findings {}
}

table Concurrent | arguments: Str | input: Text {
  move_a         | "add db"       | lines("a", 100, 300)
  start_c        | "add db"       | lines("c", 0, 100)
  rewrite_b      | "merge db"     | lines("b", -1, 0)
  read_a         | "read db a"    | ""
}

test "two commands at once act as if one ran after the other" with scenarios {
  (first, second) = (each(Concurrent.all), each(Concurrent.all))
  with_store("--max-runs 1 --reserve-days 1", () => {
    add_lines(input_for((0, 0, 0), (100, 100, 0)))
    check_concurrent(
      first.arguments,
      second.arguments,
      reads: reads,
      first_input: first.input,
      second_input: second.input,
    )
  })
}

test "set and another command at once act as if one ran after the other" with scenarios {
  (arguments, input) = each(
    ("add db", lines("a", 320, 800) + lines("c", 0, 100)),
    ("merge db", lines("b", -1, 0)),
    ("read db a", ""),
    ("set db --reserve-days 7", ""),
  )
  set = "set db --max-runs 1 --idle-days 5"
  state = reads + ["stats db", "list db"]
  with_store("", () => {
    add_in_two_runs()
    if each(false, true) {
      check_concurrent(set, arguments, reads: state, second_input: input)
    } else {
      check_concurrent(arguments, set, reads: state, first_input: input)
    }
  })
}

test "three robots that each change a setting between their batches lose nothing" with scenarios {
  robots = [("a", "--max-runs 1"), ("b", "--reserve-days 2"), ("c", "--idle-days 3")]
  with_store("", () => {
    add_in_two_runs()
    add_lines(lines("b", 300, 320) + lines("c", 0, 320))
    simulate(only: [], () => {
      _ = tasks.map(robots, ((name, option)) => {
        add_lines(lines(name, 320, 330))
        _ = succeed("set db {option}")
        add_lines(lines(name, 330, 340))
      })
    })

    expect succeed("stats db").stdout.starts_with("max-runs 1\nreserve-days 2\nidle-days 3\n")
    for (name, _) in robots {
      expect succeed("read db {name}").stdout == history(name, 340)
    }
  })
}

test "three robots that add at once lose nothing" with scenarios {
  names = ["a", "b", "c"]
  with_store("--max-runs 1", () => {
    simulate(only: [], () => {
      _ = tasks.map_index(3, i => {
        add_lines(lines(names[i], 0, 30))
        add_lines(lines(names[i], 30, 60))
      })
    })

    for name in names { expect succeed("read db {name}").stdout == history(name, 60) }
  })
}

test "three robots that merge into one history at once lose nothing" with scenarios {
  with_store("", () => {
    simulate(only: [], () => {
      _ = tasks.map_index(3, robot => {
        for from in [30 + 10 * robot, 10 * robot] {
          _ = succeed("merge db", lines("a", from, from + 10))
        }
      })
    })

    expect succeed("read db a").stdout == history("a", 60)
  })
}

// Each reader holds the store for `hold` at a time, over and over, and they start at even
// intervals. Returns how long a batch takes that comes once all of them have started.
fn time_batch_among(readers: Int, hold: Duration) -> Duration {
  create(db(), Settings {})
  times = tasks.map_index(readers + 1, i => {
    _ = tasks.sleep(hold * i / readers)
    began = Clock.monotonic()
    if i == readers {
      _ = add(db(), batch_of(lines("a", 0, 1)))
    } else {
      for _ in 0..10 {
        _snapshot = open(db())
        _ = tasks.sleep(hold)
      }
    }

    Clock.monotonic() - began
  })

  times[readers]
}

test "readers that keep overlapping don't keep a batch out"
    with Fs, Disk, FileInfo, FileControl = FakeDisk.new() {
  expect time_batch_among(2, 1s) < 2s
}

type Readers = Int where 1 <= it <= 6
type Seconds = Int where 1 <= it <= 5

test "a batch waits only for the readers that came before it" (readers: Readers, seconds: Seconds)
    with Fs, Disk, FileInfo, FileControl = FakeDisk.new() {
  hold = Duration.from_seconds(seconds)

  // The extra is for the waiters, which try the lock every so often.
  expect time_batch_among(readers, hold) < hold + 500ms
}
