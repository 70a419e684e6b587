// What the catalog knows about one series, and the ways in which that changes.
import crc
import ./batch { Arrivals }
import ./layout { Layout, Placement }
import ./pace { Pace }
import ./placing
import ./plan { Step }
import ./settings { Settings }
import ./space { Space }

pub data Series {
  layout: Layout,
  pace: Pace,
  checksum: u32,      // the CRC-32 of all of its cells in order, which a move doesn't change
  active_at: Moment,  // when it last received a reading, by the store's clock
}

// All that reading a series depends on: the cell of each reading, oldest first, and their checksum.
pub spec data History { cells: List<Int>, checksum: u32 }

pub spec fn Series.history(self) -> History {
  History { cells: @layout.cells(), checksum: @checksum }
}

pub fn Series.new(start: Moment) -> Series {
  Series { layout: Layout.new(), pace: Pace.new(start), checksum: 0, active_at: start }
}

pub fn Series.is_idle(self, clock: Moment, settings: Settings) -> Bool {
  claim result == (clock.micros() - @active_at.micros() >= settings.idle_days * 86_400_000_000)

  (clock - @active_at) / 24h >= settings.idle_days
}

pub spec fn idle_reserve_nothing(
  series: Map<Text, Series>,
  clock: Moment,
  settings: Settings,
) -> Bool {
  every _, one in series {
    not (one.is_idle(clock, settings) and one.layout.has_empty_page())
  }
}

// Takes note of readings that arrive while the store's clock is at `clock`. If they're older than
// that, the series is being filled in, and counts as active now.
pub fn Series.observe(edit self, arrivals: Arrivals, clock: Moment) {
  claim @layout == old @layout and @checksum == old @checksum
  claim @active_at == max(arrivals.last_time(), clock)
  claim @pace.last_time() == max((old @pace).last_time(), arrivals.last_time())

  // A new series' pace already has its first reading.
  for i, reading in arrivals.readings {
    invariant @pace.last_time()
      == if i == 0 {
        (old @pace).last_time()
      } else {
        max((old @pace).last_time(), arrivals.readings[i - 1].time)
      }

    if reading.time > @pace.last_time() { @pace.observe(reading.time) }
  }

  @active_at = max(arrivals.last_time(), clock)
}

pub fn Series.append(edit self, arrivals: Arrivals, placement: Placement) -> Step {
  claim @active_at == old @active_at and @pace == old @pace
  claim @layout.runs.last() is some(last)
    and last.used >= arrivals.readings.size - (old @layout).room()
  claim every cell: Int {
    if (old @layout).gains_page_of(cell, placement)
        or placement is not :relocate(_) and (old @layout).has_page_of(cell) {
      @layout.has_page_of(cell)
    }
  }

  claim result.appends(arrivals, (old self).history(), @history())
  claim @layout.room() == (old @layout).room_after(arrivals.readings.size, placement)

  cells = arrivals.encode()
  @checksum = crc.crc32(@checksum, cells)
  Step { placement, transfer: @layout.append(arrivals.readings.size, placement), cells }
}

// Returns how many cells that freed.
pub fn Series.give_back_if_idle(
  edit self,
  clock: Moment,
  settings: Settings,
  edit space: Space,
) -> Int {
  claim if @is_idle(clock, settings) { not @layout.has_empty_page() } else { self == old self }

  if not @is_idle(clock, settings) { return 0 }
  span = @layout.trim() else return 0
  space.give_back(span)
  span.size
}

// Only where the series is has changed. If it's active, it has as much room as before.
pub spec fn Series.is_kept_from(self, was: Series, clock: Moment, settings: Settings) -> Bool {
  @pace == was.pace
    and @active_at == was.active_at
    and (was.is_idle(clock, settings) or @layout.room() == was.layout.room())
}

// The series takes its reservation along.
pub fn Series.move_to_one_run(edit self, edit space: Space) -> Step {
  claim result.moves((old self).history(), @history()) and result.is_balanced()
  claim @pace == old @pace and @active_at == old @active_at
  claim @layout.runs.size == 1 and @layout.room() == (old @layout).room()
  claim space.end >= old space.end
  claim if (old space).has_gap_of((old @layout).size()) { space.end == old space.end }

  span = placing.take_run(@layout.size(), edit space)
  Step { placement: :relocate(span), transfer: @layout.relocate(span, count: 0), cells: [] }
}
