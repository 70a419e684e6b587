import crc
import io
import random
import system { FakeDisk }
import ./helpers { db }
import ./audit
import ./layout { Span, page_cells }
import ./readings { Reading, cell_bytes }
import ./settings { Positive }
import ./store { StoreError }

// A catalog, with a file in memory and a plain list of what each series should hold.
type Farm {
  catalog: Catalog,
  file: List<u8> = [],
  expected: Map<Text, List<u8>> = Map(),
  last_fed: Map<Text, Moment> = Map(),
  now: Moment = Moment.epoch(),
}

fn Farm.new(max_runs: Positive) -> Farm { Farm { catalog: Catalog.new(Settings { max_runs }) } }

fn read_spans(file: [u8], spans: [Span]) -> List<u8> {
  var cells = List<u8>()
  for span in spans {
    cells.extend(file[span.start * cell_bytes..span.end() * cell_bytes])
  }

  cells
}

fn Farm.expect_readable_by(self, catalog: Catalog, expected: Map<Text, List<u8>>) {
  expect catalog.series.size == expected.size
  for name, cells in expected {
    one = catalog.series[name]
    expect read_spans(@file, one.layout.used_spans()) == cells
    expect one.checksum == crc.crc32(0, cells)
    expect one.layout.runs.size <= catalog.settings.max_runs
  }
}

// A series that's waiting for its next reading keeps its room until it's idle. After that it has
// less than a page to spare whenever the file grows.
fn Farm.expect_fair_reclaiming(self, before: Catalog) {
  newest = @last_fed.values().max() else return
  idle_after = 24h * @catalog.settings.idle_days
  for name, last_fed in @last_fed {
    held = @catalog.series[name].layout.runs.sum(run => run.size)
    silence = newest - last_fed
    if silence < idle_after
        and before.series.get(name) is some(was)
        and was.pace.last_time() == last_fed {
      expect held == was.layout.runs.sum(run => run.size)
    }

    if silence >= idle_after and @catalog.end > before.end {
      expect held - @expected[name].size / cell_bytes < page_cells
    }
  }
}

// A series gets no more pages, and isn't moved, until its run has filled.
fn Farm.expect_room_is_used(self, before: Catalog) {
  for name, was in before.series {
    now = @catalog.series[name].layout
    if now.count() <= was.layout.runs.sum(run => run.size) {
      expect now.runs.map(run => run.start) == was.layout.runs.map(run => run.start)
      expect now.runs.sum(run => run.size) <= was.layout.runs.sum(run => run.size)
    }
  }
}

fn Farm.write(edit self, plan: Plan, before: Catalog) {
  expect audit.is_safe_to_write(plan, before) and audit.is_sound(@catalog)
  @file.grow_to(@catalog.end * cell_bytes, 0)
  for step in plan.steps {
    cells = read_spans(@file, step.transfer.source) + step.cells
    var at = 0
    for span in step.transfer.target {
      size = span.size * cell_bytes
      @file[span.start * cell_bytes..span.end() * cell_bytes].copy_from(cells[at..at + size])
      at += size
    }

    expect at == cells.size
  }
}

// Adds a batch whose readings are spread evenly over some days, except that the series
// `stops_early` has all of its own on the first. Once the writes are done, the old catalog has to
// read the old histories, as it would after a kill, and the new one the new.
fn Farm.add(edit self, days: Int, counts: [(Str, Int)], stops_early: Str = "") -> Plan {
  catalog_before = copy @catalog
  expected_before = copy @expected
  var batch = Batch.new()
  for (name, count) in counts {
    duration = if name == stops_early { 24h } else { 24h * days }
    for i in 1..=count {
      reading = Reading { time: @now + duration * i / count, value: F64(name[0]) }
      batch.add(name, reading)
      reading.encode_to(edit @expected.get_or_insert(name, []))
      @last_fed[name] = reading.time
    }
  }

  @now += 24h * days
  plan = @catalog.add(batch)
  @write(plan, catalog_before)
  @expect_readable_by(catalog_before, expected_before)
  @expect_readable_by(@catalog, @expected)
  @expect_fair_reclaiming(catalog_before)
  @expect_room_is_used(catalog_before)
  plan
}

// Returns the first page and the number of pages of each run.
fn Farm.pages_of(self, name: Str) -> List<(Int, Int)> {
  @catalog.series[name].layout.runs.map(run => (run.start / page_cells, run.size / page_cells))
}

test "eight small series share a page, and a ninth starts another" {
  var farm = Farm.new(4)
  for name in ["a", "b", "c", "d", "e", "f", "g", "h"] { _ = farm.add(1, [(name, 3)]) }
  expect farm.catalog.end == page_cells
  _ = farm.add(1, [("i", 3)])
  expect farm.catalog.end == 2 * page_cells
}

test "of two series of one size, the faster gets the longer run" {
  var farm = Farm.new(4)
  _ = farm.add(1000, [("slow", 1000)])
  expect farm.pages_of("slow") == [(0, 5)]  // 1,000 readings and 180 more

  farm = Farm.new(4)
  _ = farm.add(200, [("fast", 1000)])
  expect farm.pages_of("fast") == [(0, 8)]  // 1,000 readings and 900 more
}

test "a full series extends at the end of the file, starts a run if it's blocked, and then moves" {
  var farm = Farm.new(2)
  _ = farm.add(200, [("a", 100)])
  _ = farm.add(400, [("a", 200)])
  expect farm.pages_of("a") == [(0, 2)]

  _ = farm.add(1, [("b", 100)])
  _ = farm.add(600, [("a", 300), ("c", 100)])
  expect farm.pages_of("a") == [(0, 2), (3, 1)]

  _ = farm.add(600, [("a", 300)])
  expect farm.pages_of("a") == [(5, 4)]
}

test "pages that a series has left are used by the next batch, and not by the same one" {
  var farm = Farm.new(1)
  _ = farm.add(200, [("a", 100), ("b", 100)])
  _ = farm.add(400, [("a", 200), ("c", 100)])
  expect farm.pages_of("a") == [(2, 2)] and farm.pages_of("c") == [(4, 1)]
  _ = farm.add(200, [("d", 100)])
  expect farm.pages_of("d") == [(0, 1)]
}

// "a" has 600 readings on pages 0 to 2, and pages 3 and 4 in reserve.
fn farm_with_reservation() -> Farm {
  var farm = Farm.new(4)
  _ = farm.add(100, [("a", 600)])
  expect farm.pages_of("a") == [(0, 5)]
  farm
}

test "an idle series' reservation is used in place of a longer file" {
  var farm = farm_with_reservation()
  expect farm.add(30, [("b", 200)]).reclaimed == 2 * page_cells
  expect farm.pages_of("a") == [(0, 3)] and farm.pages_of("b") == [(3, 2)]
  expect farm.catalog.end == 5 * page_cells
}

test "a series keeps its reservation until it's idle" {
  var farm = farm_with_reservation()
  expect farm.add(29, [("b", 200)]).reclaimed == 0
  expect farm.pages_of("a") == [(0, 5)] and farm.pages_of("b") == [(5, 2)]
}

test "an idle series keeps its reservation while nobody needs room" {
  var farm = farm_with_reservation()
  _ = farm.add(1, [("b", 1)])
  expect farm.add(365, [("b", 1), ("c", 1)]).reclaimed == 0
}

test "a series that wakes up in the batch that needs room keeps its reservation" {
  var farm = farm_with_reservation()
  expect farm.add(365, [("b", 200), ("a", 1)]).reclaimed == 0
}

test "a series that stops early in a long batch first uses the room that it has" {
  var farm = farm_with_reservation()
  _ = farm.add(60, [("b", 100), ("a", 200)], stops_early: "a")
  expect farm.pages_of("a") == [(0, 4)] and farm.pages_of("b") == [(4, 1)]
  expect farm.catalog.end == 5 * page_cells
}

test "a series that has lost its reservation grows again" {
  var farm = farm_with_reservation()
  _ = farm.add(30, [("b", 200)])
  _ = farm.add(365, [("a", 300), ("b", 1)])
  expect farm.pages_of("a") == [(0, 3), (5, 2)]
}

test "a series that stopped early in a long batch is idle, and holds nothing in reserve" {
  var farm = farm_with_reservation(), batch = Batch.new()
  batch.add("a", Reading { time: farm.now + 1h, value: 0.0 })
  for i in 0..600 {
    batch.add("sold", Reading { time: farm.now + 1h * i, value: 0.0 })
  }

  for i in 0..600 {
    batch.add("live", Reading { time: farm.now + 8h * i, value: 0.0 })
  }

  _ = farm.catalog.add(batch)
  expect farm.pages_of("a") == [(0, 3)]
  expect farm.pages_of("sold") == [(3, 3)] and farm.pages_of("live") == [(6, 5)]
}

test "a series that's being filled with old readings isn't idle" {
  var farm = Farm.new(4)
  _ = farm.add(1000, [("live", 1)])
  var batch = Batch.new()
  for name in ["old", "older"] {
    for i in 0..600 {
      batch.add(name, Reading { time: Moment.epoch() + 1h * i, value: 0.0 })
    }
  }

  _ = farm.catalog.add(batch)
  expect not farm.catalog.series["old"].is_idle(farm.catalog.clock, farm.catalog.settings)
  expect farm.catalog.series["old"].layout.reserved() == 2 * page_cells
}

test "a late reading refuses the whole batch" {
  var farm = Farm.new(4), batch = Batch.new()
  _ = farm.add(1, [("a", 1)])
  batch.add("b", Reading { time: farm.now, value: 1.0 })
  batch.add("a", Reading { time: farm.now - each(0s, 1h), value: 1.0 })
  expect farm.catalog.add(batch) fails Late { name: "a", .. }
  expect not farm.catalog.series.has("b")
}

test "the audit refuses a run that has two owners, or that goes past the end of the file" {
  sound = farm_with_reservation().catalog
  one = sound.series["a"]
  expect audit.is_sound(sound)
  expect not audit.is_sound(Catalog { ..sound, series: Map.of_pairs([("a", one), ("b", one)]) })
  expect not audit.is_sound(Catalog { ..sound, end: sound.end + each(-page_cells, 1) })
}

fn write_store(catalog: Catalog) {
  body = bytes.encode(catalog)
  io.make_folders("db")
  io.save("db/catalog", concat(["histories 1\n", crc.crc32(0, body).le_bytes(), body]))
  io.save("db/pages", List.filled(catalog.end * cell_bytes, u8(0)))
}

test "a saved catalog in which a run has two owners is damaged, though its checksum is right"
    with Fs, Disk, FileInfo, FileControl = FakeDisk.new() {
  sound = farm_with_reservation().catalog
  write_store(sound)
  expect store.open(db()).catalog.series.has("a")

  one = sound.series["a"]
  write_store(Catalog { ..sound, series: Map.of_pairs([("a", one), ("b", one)]) })
  expect store.open(db()) fails StoreError.damaged_catalog
  expect store.add(db(), Batch.new()) fails StoreError.damaged_catalog
}

// Returns a batch in which each series has six readings a day, from the epoch on.
fn steady(counts: [(Str, Int)]) -> Batch {
  var batch = Batch.new()
  for (name, count) in counts {
    for i in 1..=count {
      batch.add(name, Reading { time: Moment.epoch() + 4h * i, value: 0.0 })
    }
  }

  batch
}

// Drops a series, which gains no reading, and adds the batch.
fn Farm.correct(edit self, name: Text, take batch: Batch) -> Plan {
  before = copy @catalog
  names = Set.of([name])
  plan = @catalog.revise(Revision { batch, dropped: names, only_corrected: names })
  expect audit.is_safe_to_write(plan, before) and audit.is_sound(@catalog)
  plan
}

test "a corrected series moves, and reserves by the pace of what it now has" {
  var farm = farm_with_reservation()
  _ = farm.correct("a", steady([("a", 600)]))
  expect farm.pages_of("a") == [(5, 5)]
  _ = farm.correct("a", steady([("a", 200)]))
  expect farm.pages_of("a") == [(0, 2)]
}

// As above, but "a" is idle, and "b" has a slot on page 5.
fn farm_with_idle_reservation() -> Farm {
  var farm = farm_with_reservation()
  _ = farm.add(1, [("b", 1)])
  _ = farm.add(365, [("b", 1)])
  farm
}

test "an idle series stays idle when it's corrected, and its old reservation is taken back" {
  var farm = farm_with_idle_reservation()
  expect farm.correct("a", steady([("a", 500)])).reclaimed == 2 * page_cells
  expect farm.pages_of("a") == [(3, 2)] and farm.catalog.end == 6 * page_cells
  expect farm.catalog.series["a"].active_at == Moment.epoch() + 24h * 100
}

test "the room of a series that's gone is used by the next batch, and not by the same one" {
  var farm = farm_with_reservation()
  _ = farm.correct("a", steady([("b", 100)]))
  expect farm.catalog.series.keys() == ["b"] and farm.pages_of("b") == [(5, 1)]
  _ = farm.catalog.add(steady([("c", 100)]))
  expect farm.pages_of("c") == [(0, 1)]
}

test "the file doesn't grow past the reservation of an idle series that the batch empties" {
  var farm = farm_with_idle_reservation()
  _ = farm.correct("a", steady([("c", 100)]))
  expect farm.pages_of("c") == [(3, 1)] and farm.catalog.end == 6 * page_cells
}

test "the clock goes back to the newest reading that's left, or to where it began" {
  var farm = farm_with_idle_reservation()
  _ = farm.correct("b", steady([("c", 1)]))
  newest = Moment.epoch() + 24h * 100
  expect farm.catalog.clock == newest and farm.catalog.series["c"].active_at == newest
  for name in ["a", "c"] { _ = farm.correct(name, Batch.new()) }
  expect farm.catalog == Catalog { ..Catalog.new(Settings {}), end: 6 * page_cells }
}

fn Farm.set(edit self, settings: Settings) -> Plan {
  before = copy @catalog
  plan = @catalog.change_settings(settings)
  @write(plan, before)
  @expect_readable_by(before, @expected)
  @expect_readable_by(@catalog, @expected)
  expect @catalog.settings == settings and @catalog.clock == before.clock
  @expect_fair_reclaiming(before)
  for name, was in before.series {
    now = @catalog.series[name]
    expect now == Series { ..was, layout: now.layout }
    expect (now.layout.runs[0].start != was.layout.runs[0].start)
      == (was.layout.runs.size > settings.max_runs)
  }

  plan
}

// "a" has 1,300 readings on pages 0 to 4 and 10, and five more pages in reserve. "b" is between its
// runs, has two pages in reserve, and was last active ten days earlier.
fn farm_with_two_runs() -> Farm {
  var farm = farm_with_reservation()
  _ = farm.add(10, [("b", 600)])
  _ = farm.add(10, [("a", 700)])
  expect farm.pages_of("a") == [(0, 5), (10, 6)] and farm.pages_of("b") == [(5, 5)]
  farm
}

test "settings that every series is within change nothing else, even if they make one idle" {
  var farm = farm_with_two_runs()
  settings = Settings { max_runs: each(2, 9), reserve_days: each(1, 999), idle_days: each(1, 99) }
  expected = Catalog { ..farm.catalog, settings }
  expect farm.set(settings) == Plan {} and farm.catalog == expected
}

test "a series with too many runs is moved to one, with the reservation that it had" {
  var farm = farm_with_two_runs()
  expect farm.set(Settings { max_runs: 1, reserve_days: each(1, 999) }).reclaimed == 0
  expect farm.pages_of("a") == [(16, 11)] and farm.pages_of("b") == [(5, 5)]
}

test "the file doesn't grow for a move until what's idle by the new settings is taken back" {
  var farm = farm_with_two_runs()
  expect farm.set(Settings { max_runs: 1, idle_days: 10 }).reclaimed == 2 * page_cells
  expect farm.pages_of("a") == [(16, 11)] and farm.pages_of("b") == [(5, 3)]
}

test "an idle series gives back its reservation as it moves, and may move into it" {
  var farm = farm_with_two_runs()
  _ = farm.add(30, [("b", 1)])
  expect farm.set(Settings { max_runs: 1 }).reclaimed == 5 * page_cells
  expect farm.pages_of("a") == [(11, 6)] and farm.catalog.end == 17 * page_cells
}

test "a series that a higher limit makes active again keeps its reservation as it moves" {
  var farm = farm_with_two_runs()
  _ = farm.add(30, [("b", 1)])
  expect farm.set(Settings { max_runs: 1, idle_days: 31 }).reclaimed == 0
  expect farm.pages_of("a") == [(16, 11)]
}

test "a move takes an idle reservation in place of a longer file, but only if no gap will do" {
  var farm = Farm.new(2)
  _ = farm.add(200, [("a", 100)])
  _ = farm.add(1, [("idle", 600)])
  _ = farm.add(400, [("a", 156)])
  _ = farm.add(1, [("idle", 1)])
  _ = farm.add(1, [("a", 1)])
  expect farm.pages_of("a") == [(0, 1), (6, 1)] and farm.pages_of("idle") == [(1, 5)]

  has_gap = each(false, true)
  if has_gap { farm.catalog.end += 2 * page_cells }
  end = farm.catalog.end
  _ = farm.set(Settings { max_runs: 1, idle_days: 1 })
  expect farm.pages_of("a") == [(if has_gap { 7 } else { 4 }, 2)] and farm.catalog.end == end
  expect farm.pages_of("idle") == [(1, if has_gap { 5 } else { 3 })]
}

// These are on either side of a slot and a page.
table Amount | count: Int {
  nothing    | 0
  one        | 1
  few        | 7
  slot       | 32
  over_slot  | 33
  page       | 256
  over_page  | 257
}

table Wait | days: Int {
  day      | 1
  month    | 30
  year     | 365
}

data Visit { wait: Wait, amounts: [Amount; 4], stops_early: Bool }
type Visits = List<Visit> where it.size <= 24
type RunLimit = Int where 1 <= it <= 3

test "every series reads back, before and after each batch" (max_runs: RunLimit, visits: Visits) {
  var farm = Farm.new(max_runs)
  names = ["a", "b", "c", "d"]
  for visit in visits {
    _ = farm.add(
      visit.wait.days,
      List.filled_by(4, i => (names[i], visit.amounts[i].count)),
      if visit.stops_early { "b" } else { "" },
    )
  }
}

// The steps are drawn from a seed, since generated lists are too short to give a series many runs.
test "every series reads back, and keeps the room that it's due, as the settings change" (
  seed: u64,
) {
  var farm = Farm.new(4), rng = random.new(seed)
  names = ["a", "b", "c", "d"]
  for _ in 0..4 {
    for _ in 0..5 {
      counts = List.filled_by(4, i => (names[i], Amount.all[rng.below(Amount.all.size)].count))
      _ = farm.add(Wait.all[rng.below(Wait.all.size)].days, counts)
    }

    for max_runs in [1 + rng.below(3), 4] {
      _ = farm.set(Settings {
        max_runs,
        reserve_days: 1 + rng.below(400),
        idle_days: 1 + rng.below(60),
      })
    }
  }
}
