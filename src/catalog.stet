// What the store knows about each series, and how a batch changes it. Nothing here touches a file.
// Adding a batch returns the writes that have to be done before the new catalog is saved.
import bytes { Bytes }
import cli
import crc
import ./batch { Arrivals, Batch }
import ./layout { Cells, Layout, Placement, Run, Transfer }
import ./pace { Pace }
import ./placing { Request }
import ./space { Space }

pub type Positive = Int where it >= 1, "has to be at least 1"

// These are chosen when a store is made.
pub data Settings {
  max_runs: Positive = 4,        // the most runs that one series may occupy
  reserve_days: Positive = 180,  // reserve room for this many days at a series' recent pace
  idle_days: Positive = 30,      // a series is idle after this many days without a reading
}

pub Settings is cli.Cli

pub data Series {
  layout: Layout,
  pace: Pace,
  checksum: u32,      // the CRC-32 of all of its cells in order, which a move doesn't change
  active_at: Moment,  // the store's clock when the series last received a reading
}

fn Series.new(start: Moment) -> Series {
  Series { layout: Layout.new(), pace: Pace.new(start), checksum: 0, active_at: start }
}

// Takes note of new readings, in all but the layout.
fn Series.observe(edit self, arrivals: Arrivals, cells: [u8], clock: Moment) {
  claim @active_at == clock and @layout == old @layout

  // A new series' pace already has its first reading.
  for reading in arrivals.readings {
    if reading.time > @pace.last_time() { @pace.observe(reading.time) }
  }

  @checksum = crc.crc32(@checksum, cells)
  @active_at = clock
}

pub fn Series.is_idle(self, clock: Moment, settings: Settings) -> Bool {
  claim result == (clock.micros() - @active_at.micros() >= settings.idle_days * 86_400_000_000)

  (clock - @active_at) / 24h >= settings.idle_days
}

spec fn idle_reserve_nothing(series: Map<Text, Series>, clock: Moment, settings: Settings) -> Bool {
  every _, one in series {
    not (one.is_idle(clock, settings) and one.layout.has_empty_page())
  }
}

const before_any_reading = Moment.from_seconds(-100_000_000_000)

pub type Catalog {
  pub readonly settings: Settings,
  pub readonly end: Cells = 0,                      // the size of the file of pages
  pub readonly clock: Moment = before_any_reading,  // the time of the newest reading
  pub readonly series: Map<Text, Series> = Map(),
}
  // No series occupies more than the allowed number of runs.
  claim every _, one in @series { one.layout.runs.size <= @settings.max_runs }

pub Catalog is Bytes { is_saved = true }

// What a batch does to one series. `cells` are the new readings.
pub data Step { placement: Placement, transfer: Transfer, cells: List<u8> }
pub data Plan { steps: List<Step> = [], reclaimed: Int = 0 }

// A batch has a reading that isn't after `last`, the latest that's stored in its series.
pub data Late { name: Text, last: Moment }

pub fn Catalog.new(settings: Settings) -> Catalog { Catalog { settings } }

pub fn Catalog.runs(self) -> List<Run> {
  claim every _, one in @series {
    every run in one.layout.runs { result.has(run) }
  }

  var runs = List<Run>()
  for _, one in @series { runs.extend(one.layout.runs) }
  runs
}

pub fn Catalog.add(edit self, batch: Batch) -> Plan {
  claim if fails { identical(self, old self) }

  // The file doesn't grow while an idle series has a page in reserve.
  claim if @end > old @end { idle_reserve_nothing(@series, @clock, @settings) }

  @refuse_late(batch)
  @advance_clock(batch)
  var space = Space.around(@runs(), @end), plan = Plan {}, has_reclaimed = false
  for name, arrivals in batch.by_series {
    invariant has_reclaimed or space.end == @end
    invariant if has_reclaimed { idle_reserve_nothing(@series, @clock, @settings) }

    var one = copy @series.get(name) else Series.new(arrivals.first_time())
    cells = arrivals.encode()
    one.observe(arrivals, cells, @clock)
    request = Request {
      layout: one.layout,
      count: arrivals.readings.size,
      reservation: one.pace.reservation(24h * @settings.reserve_days),
      max_runs: @settings.max_runs,
    }

    var found = request.place(edit space)
    if found is none and not has_reclaimed {
      plan.reclaimed = reclaim(edit @series, @clock, @settings, edit space)
      has_reclaimed = true
      found = request.place(edit space)
    }

    placement = found else place_in_longer_file(request, edit space)
    transfer = one.layout.append(request.count, placement)
    plan.steps.push(Step { placement, transfer, cells })
    @series[name] = one
  }

  @end = space.end
  plan
}

// Every series in the batch is marked as active before any is placed, so that none loses its
// reservation to an earlier one.
fn Catalog.advance_clock(edit self, batch: Batch) {
  claim @end == old @end

  for _, arrivals in batch.by_series { @clock = max(@clock, arrivals.last_time()) }
  for name, _ in batch.by_series {
    if edit @series.get(name) is some(one) { one.active_at = @clock }
  }
}

// Takes back the reservation of every idle series, and returns how many cells that freed. They hold
// no readings, so the same batch may use them.
fn reclaim(
  edit series: Map<Text, Series>,
  clock: Moment,
  settings: Settings,
  edit space: Space,
) -> Int {
  claim idle_reserve_nothing(series, clock, settings)

  // No reading loses its cell, and a series that isn't idle loses nothing.
  claim every name, was in old series {
    series.get(name) is some(now)
      and now.layout.cells() == was.layout.cells()
      and (was.is_idle(clock, settings) or now == was)
  }

  var freed = 0
  for _, edit one in series {
    if one.is_idle(clock, settings) and one.layout.trim() is some(span) {
      space.give_back(span)
      freed += span.size
    }
  }

  freed
}

fn Catalog.refuse_late(self, batch: Batch) {
  for name, arrivals in batch.by_series {
    if @series.get(name) is some(one) and arrivals.first_time() <= one.pace.last_time() {
      fail Late { name, last: one.pace.last_time() }
    }
  }
}

fn place_in_longer_file(request: Request, edit space: Space) -> Placement {
  space.grow(request.needed_at_end(space))
  request.place(edit space) else panic("the file has grown by enough")
}
