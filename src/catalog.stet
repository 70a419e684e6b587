// What the store knows about each series, and how a batch changes it. Nothing here touches a file.
// Adding a batch returns the writes that have to be done before the new catalog is saved.
import bytes { Bytes }
import crc
import ./batch { Batch }
import ./layout { Cells, Layout, Placement, Run, Transfer }
import ./pace { Pace }
import ./placing { Request }
import ./space { Space }

pub type Positive = Int where it >= 1, "has to be at least 1"

pub data Settings {
  max_runs: Positive,
  reserve_days: Positive,  // how long a reservation should last at the series' recent pace
}

pub data Series {
  layout: Layout,
  pace: Pace,
  checksum: u32,  // the CRC-32 of all of its cells in order, which a move doesn't change
}

fn Series.new(start: Moment) -> Series {
  Series { layout: Layout.new(), pace: Pace.new(start), checksum: 0 }
}

pub type Catalog {
  pub readonly settings: Settings,
  pub readonly end: Cells = 0,  // the size of the file of pages
  pub readonly series: Map<Text, Series> = Map(),
}
  // No series occupies more than the allowed number of runs.
  claim every _, one in @series { one.layout.runs.size <= @settings.max_runs }

pub Catalog is Bytes { is_saved = true }

// What a batch does to one series. `cells` are the new readings.
pub data Step { placement: Placement, transfer: Transfer, cells: List<u8> }
pub data Plan { steps: List<Step> = [] }

// A batch has a reading that isn't after `last`, the latest that's stored in its series.
pub data Late { name: Text, last: Moment }

pub fn Catalog.new(settings: Settings) -> Catalog { Catalog { settings } }

pub fn Catalog.runs(self) -> List<Run> {
  var runs = List<Run>()
  for _, one in @series { runs.extend(one.layout.runs) }
  runs
}

pub fn Catalog.add(edit self, batch: Batch) -> Plan {
  claim if fails { identical(self, old self) }

  @refuse_late(batch)
  var space = Space.around(@runs(), @end), plan = Plan {}
  for name, arrivals in batch.by_series {
    var one = copy @series.get(name) else Series.new(arrivals.first_time())

    // A new series' pace already has its first reading.
    for reading in arrivals.readings {
      if reading.time > one.pace.last_time() { one.pace.observe(reading.time) }
    }

    cells = arrivals.encode()
    one.checksum = crc.crc32(one.checksum, cells)
    request = Request {
      layout: one.layout,
      count: arrivals.readings.size,
      reservation: one.pace.reservation(24h * @settings.reserve_days),
      max_runs: @settings.max_runs,
    }

    placement = request.place(edit space) else place_in_longer_file(request, edit space)
    transfer = one.layout.append(request.count, placement)
    plan.steps.push(Step { placement, transfer, cells })
    @series[name] = one
  }

  @end = space.end
  plan
}

fn Catalog.refuse_late(self, batch: Batch) {
  for name, arrivals in batch.by_series {
    if @series.get(name) is some(one) and arrivals.first_time() <= one.pace.last_time() {
      fail Late { name, last: one.pace.last_time() }
    }
  }
}

fn place_in_longer_file(request: Request, edit space: Space) -> Placement {
  space.grow(request.needed_at_end(space))
  request.place(edit space) else panic("the file has grown by enough")
}
