// The record that a store saves: its settings, its clock, and where each series is.
//
// The parts in catalog/ are the ways in which it changes. None of them touches a file. Each change
// returns a plan, with the writes that have to be done before the new catalog is saved.
part catalog/adding, catalog/appending, catalog/moving, catalog/revising

import bytes { Bytes }
import ./batch { Arrivals, Batch }
import ./growth
import ./layout { Cells, Placement, Run, Span, page_cells }
import ./placing { Request }
import ./plan { Plan, Step }
import ./readings { cell_bytes }
import ./revision { Revision }
import ./room { Room }
import ./series { History, Series, idle_reserve_nothing }
import ./settings { Settings }
import ./space { Space }

const before_any_reading = Moment.from_seconds(-100_000_000_000)

pub type Catalog {
  pub readonly settings: Settings,
  pub readonly end: Cells = 0,                      // the size of the file of pages
  pub readonly clock: Moment = before_any_reading,  // the time of the newest reading
  pub readonly series: Map<Text, Series> = Map(),
}
  // No series occupies more than the allowed number of runs.
  claim every _, one in @series { one.layout.runs.size <= @settings.max_runs }

pub Catalog is Bytes { is_saved = true }

pub fn Catalog.new(settings: Settings) -> Catalog { Catalog { settings } }

// A series that doesn't exist has an empty history.
pub spec fn Catalog.history(self, name: Str) -> History {
  if @series.get(name) is some(one) { one.history() } else { History { cells: [], checksum: 0 } }
}

pub spec fn Catalog.has_page_of(self, name: Str, cell: Int) -> Bool {
  @series.get(name) is some(one) and one.layout.has_page_of(cell)
}

// Would the series be copied whole, if it needed another run?
pub spec fn Catalog.would_move(self, name: Str) -> Bool {
  @series.get(name) is some(one) and one.layout.would_move(@settings.max_runs)
}

// Is none of these bytes of the file part of a reading?
pub spec fn Catalog.has_no_reading_in(self, from: Int, to: Int) -> Bool {
  every _, one in @series {
    every run in one.layout.runs {
      to <= run.start * cell_bytes or (run.start + run.used) * cell_bytes <= from
    }
  }
}

pub spec fn Catalog.last_time(self, name: Str) -> Moment? {
  (try @series.get(name)).pace.last_time()
}

spec fn Catalog.active_at(self, name: Str) -> Moment? { (try @series.get(name)).active_at }

pub fn Catalog.runs(self) -> List<Run> {
  claim every _, one in @series {
    every run in one.layout.runs { result.has(run) }
  }

  claim result == @series.entry_list().flat_map(entry => entry.value.layout.runs)

  var runs = List<Run>()
  for _, one in @series { runs.extend(one.layout.runs) }
  runs
}
