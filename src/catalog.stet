// What the store knows about each series, and how a batch changes it. Nothing here touches a file.
// Adding a batch returns the writes that have to be done before the new catalog is saved.
import bytes { Bytes }
import ./batch { Arrivals, Batch }
import ./growth
import ./layout { Cells, Placement, Run, Span, page_cells }
import ./placing { Request }
import ./plan { Plan, Step }
import ./readings { cell_bytes }
import ./revision { Revision }
import ./series { History, Series, idle_reserve_nothing }
import ./settings { Settings }
import ./space { Space }

const before_any_reading = Moment.from_seconds(-100_000_000_000)

pub type Catalog {
  pub readonly settings: Settings,
  pub readonly end: Cells = 0,                      // the size of the file of pages
  pub readonly clock: Moment = before_any_reading,  // the time of the newest reading
  pub readonly series: Map<Text, Series> = Map(),
}
  // No series occupies more than the allowed number of runs.
  claim every _, one in @series { one.layout.runs.size <= @settings.max_runs }

pub Catalog is Bytes { is_saved = true }

// A batch has a reading that isn't after `last`, the latest that's stored in its series.
pub data Late { name: Text, last: Moment }

pub fn Catalog.new(settings: Settings) -> Catalog { Catalog { settings } }

// A series that doesn't exist has an empty history.
pub spec fn Catalog.history(self, name: Str) -> History {
  if @series.get(name) is some(one) { one.history() } else { History { cells: [], checksum: 0 } }
}

pub spec fn Catalog.has_page_of(self, name: Str, cell: Int) -> Bool {
  @series.get(name) is some(one) and one.layout.has_page_of(cell)
}

// Would the series be copied whole, if it needed another run?
pub spec fn Catalog.would_move(self, name: Str) -> Bool {
  @series.get(name) is some(one) and one.layout.would_move(@settings.max_runs)
}

// The series has the same runs as in `was`, or shorter ones, or none since it was dropped.
spec fn Catalog.has_not_grown(self, name: Str, was: Catalog) -> Bool {
  (@would_move(name) == was.would_move(name)
      or was.would_move(name) and @history(name).cells.is_empty())
    and every cell: Int { was.has_page_of(name, cell) or not @has_page_of(name, cell) }
}

// Is none of these bytes of the file part of a reading?
pub spec fn Catalog.has_no_reading_in(self, from: Int, to: Int) -> Bool {
  every _, one in @series {
    every run in one.layout.runs {
      to <= run.start * cell_bytes or (run.start + run.used) * cell_bytes <= from
    }
  }
}

pub spec fn Catalog.last_time(self, name: Str) -> Moment? {
  (try @series.get(name)).pace.last_time()
}

spec fn Catalog.active_at(self, name: Str) -> Moment? { (try @series.get(name)).active_at }

// The clock has moved on to the batch's newest reading. The batch's series, and no others, have
// become active: at their last reading, or by the old clock if that's later.
spec fn Catalog.has_noted(self, batch: Batch, was: Catalog) -> Bool {
  @clock >= was.clock
    and (every _, arrivals in batch.by_series { arrivals.last_time() <= @clock })
    and (@clock == was.clock
      or any _, arrivals in batch.by_series { arrivals.last_time() == @clock })
    and every name: Text {
      @active_at(name)
        == if batch.by_series.get(name) is some(arrivals) {
          some(max(arrivals.last_time(), was.clock))
        } else {
          was.active_at(name)
        }
    }
}

// A series that isn't idle is just as it is in `was`.
spec fn Catalog.leaves_alone(self, name: Str, was: Catalog) -> Bool {
  if was.series.get(name) is some(one) {
    one.is_idle(@clock, @settings) or @series.get(name) == one
  }
}

pub spec fn Catalog.finds_late(self, batch: Batch) -> Bool {
  any name, arrivals in batch.by_series {
    @last_time(name) is some(last) and arrivals.first_time() <= last
  }
}

pub fn Catalog.runs(self) -> List<Run> {
  claim every _, one in @series {
    every run in one.layout.runs { result.has(run) }
  }

  claim result == @series.entry_list().flat_map(entry => entry.value.layout.runs)

  var runs = List<Run>()
  for _, one in @series { runs.extend(one.layout.runs) }
  runs
}

pub fn Catalog.add(edit self, batch: Batch) -> Plan {
  // Each series ends with its old readings and then its new ones, once the plan has been written.
  claim if succeeds { result.adds(batch, old self, self) }
  claim @settings == old @settings and @end >= old @end

  // Times rise from one batch to the next. A batch is refused only to keep that so, and then whole.
  claim fails == (old self).finds_late(batch)
  claim if fails { identical(self, old self) }
  claim if succeeds {
    every name: Text {
      @last_time(name)
        == if batch.by_series.get(name) is some(arrivals) {
          some(arrivals.last_time())
        } else {
          (old self).last_time(name)
        }
    }
  }

  claim never uses Space.grow except [Request.place_in_longer_file]

  // Idleness goes by the readings, and a series that's only waiting for its next one loses no room.
  claim if succeeds { @has_noted(batch, old self) }
  claim every name: Text { batch.by_series.has(name) or @leaves_alone(name, old self) }

  // The file doesn't grow while an idle series has a page in reserve.
  claim if @end > old @end { idle_reserve_nothing(@series, @clock, @settings) }

  // Nor does it grow if the pages that were taken back, with those that were free, would have done.
  claim if @end > old @end {
    any name, _ in batch.by_series { growth.grew_for(name, @end, batch, old self, self) }
  }

  @refuse_late(batch)
  spec saved = self
  @observe(batch)
  @append_all(batch, Space.around(@runs(), @end), [], proof_only(saved))
}

pub fn Catalog.without(self, dropped: Set<Text>) -> Catalog {
  claim result.settings == @settings and result.end == @end and result.clock == @clock
  claim every name: Text {
    if dropped.has(name) {
      not result.series.has(name)
    } else {
      result.series.get(name) == @series.get(name)
    }
  }

  Catalog { ..self, series: @series.filter((name, _) => not dropped.has(name)) }
}

// The clock is the time of the newest reading, or as after `init` if there's none.
spec fn Catalog.has_true_clock(self) -> Bool {
  (every name: Text {
    if @last_time(name) is some(last) { last <= @clock }
  })
    and if every name: Text { @last_time(name) is none } {
      @clock == before_any_reading
    } else {
      any name: Text { @last_time(name) == @clock }
    }
}

pub fn Catalog.revise(edit self, revision: Revision) -> Plan {
  proved require every name: Text { not revision.is_late(name, self) }

  // It adds the batch to the series that aren't dropped, and keeps `add`'s rules about room.
  claim result.adds(revision.batch, (old self).without(revision.dropped), self)
  claim @settings == old @settings and @end >= old @end
  claim never uses Space.grow except [Request.place_in_longer_file]
  claim if @end > old @end { idle_reserve_nothing(@series, @clock, @settings) }
  claim if @end > old @end {
    any name, _ in revision.batch.by_series {
      growth.grew_for(name, @end, revision.batch, old self, self)
    }
  }

  // Only an added reading makes a series active, and none is active after the newest reading.
  claim @has_true_clock()
  claim every name, one in @series {
    if revision.batch.by_series.get(name) is some(arrivals)
        and not revision.only_corrected.has(name) {
      one.active_at == min(max(arrivals.last_time(), old @clock), @clock)
    } else {
      (old self).active_at(name) is some(before) and one.active_at == min(before, @clock)
    }
  }

  claim every name: Text {
    @last_time(name)
      == if revision.batch.by_series.get(name) is some(arrivals) {
        some(arrivals.last_time())
      } else {
        (old self).without(revision.dropped).last_time(name)
      }
  }

  saved = copy self
  self = saved.without(revision.dropped)
  @observe(revision.batch)
  @settle_clock(revision.only_corrected, saved)

  // The saved catalog points to the dropped series' room until the switch, so that isn't free.
  space = Space.around(saved.runs(), @end)
  prove every cell in 0..@end {
    space.is_free(cell) or any name, _ in saved.series { saved.has_page_of(name, cell) }
  }

  prove every name: Text {
    revision.batch.by_series.has(name)
      or not @series.has(name)
      or every cell: Int { @has_page_of(name, cell) == saved.has_page_of(name, cell) }
  }

  abandoned = @abandoned_reservations(revision.dropped, saved)
  @append_all(revision.batch, space, abandoned, proof_only(saved))
}

// Sets the clock to the newest reading that's left, and lets no series be active after that. Those
// that were only corrected get back the time at which they were last active.
fn Catalog.settle_clock(edit self, only_corrected: Set<Text>, saved: Catalog) {
  claim @has_true_clock() and @settings == old @settings and @end == old @end
  claim every name: Text { @series.has(name) == (old @series).has(name) }
  claim every name, was in old @series {
    @series.get(name) is some(now)
      and now == Series { ..was, active_at: now.active_at }
      and (if only_corrected.has(name) { saved.active_at(name) } else { some(was.active_at) })
        is some(active_at)
      and now.active_at == min(active_at, @clock)
  }

  newest = @series.map((_, one) => one.pace.last_time()).max() else before_any_reading
  for name, edit one in @series {
    if only_corrected.has(name) { one.active_at = saved.series[name].active_at }
    one.active_at = min(one.active_at, newest)
  }

  @clock = newest
}

// Returns the reservations that dropped series had in `saved`, if those series are idle. Like any
// other idle reservation, they have to be taken back before the file grows.
fn Catalog.abandoned_reservations(self, dropped: Set<Text>, saved: Catalog) -> List<Span> {
  var spans = List<Span>()
  for name in dropped {
    var was = copy saved.series[name]
    is_idle = (@series.get(name) else was).is_idle(@clock, @settings)
    if is_idle and was.layout.trim() is some(span) { spans.push(span) }
  }

  spans
}

// Places a batch that has been observed. Its claims are the part that `add` and `revise` share.
fn Catalog.append_all(
  edit self,
  batch: Batch,
  take space: Space,
  abandoned: [Span],
  saved: ProofOnly<Catalog>,
) -> Plan {
  proved require @end == saved.end and space.end == @end
  proved require growth.offers_every_spare_cell(space, batch, saved, self)
  proved require every name, _ in batch.by_series {
    @series.has(name) and @has_not_grown(name, saved)
  }

  claim result.adds(batch, old self, self)
  claim @settings == old @settings and @end >= old @end and @clock == old @clock
  claim every name: Text {
    @last_time(name) == (old self).last_time(name)
      and @active_at(name) == (old self).active_at(name)
      and (batch.by_series.has(name) or @leaves_alone(name, old self))
  }

  claim if @end > old @end { idle_reserve_nothing(@series, @clock, @settings) }
  claim if @end > old @end {
    any name, _ in batch.by_series { growth.grew_for(name, @end, batch, saved, self) }
  }

  spec observed = self
  spec var grown_for: Text = ""
  var steps = List<Step>(), reclaimed: Int? = none
  order = @placing_order(batch)
  for name in order {
    invariant every step in steps { step.is_balanced() }
    invariant every other, done in batch.by_series {
      _rest.has(other)
        or any step in steps { step.appends(done, observed.history(other), @history(other)) }
    }

    invariant every other: Text {
      @last_time(other) == observed.last_time(other)
        and (batch.by_series.has(other) and not _rest.has(other)
          or @history(other) == observed.history(other))
    }

    invariant if reclaimed is none {
      space.end == @end
    } else {
      idle_reserve_nothing(@series, @clock, @settings)
    }

    // Placing wakes no series, and takes room only from idle ones.
    invariant every other: Text {
      @active_at(other) == observed.active_at(other)
        and (batch.by_series.has(other) or @leaves_alone(other, observed))
    }

    // The allocator overlooks no spare page, so if it finds no gap, there's none.
    invariant growth.offers_every_spare_cell(space, batch, saved, self)
    invariant every other: Text { not _rest.has(other) or @has_not_grown(other, saved) }
    invariant if space.end > @end {
      batch.by_series.has(grown_for)
        and not _rest.has(grown_for)
        and growth.grew_for(grown_for, space.end, batch, saved, self)
    }

    spec end_before = space.end
    arrivals = batch.by_series[name]
    steps.push(
      @append(name, arrivals, edit space, edit reclaimed, abandoned, proof_only(batch), saved)
    )
    spec grown_for = if space.end > end_before { name } else { grown_for }
  }

  @end = space.end
  Plan { steps, reclaimed: reclaimed else 0 }
}

// The series whose readings fit go first. One of them may be idle by the end of the batch, and
// would otherwise give back the pages that it's about to fill.
fn Catalog.placing_order(self, batch: Batch) -> Set<Text> {
  claim every name: Text { result.has(name) == batch.by_series.has(name) }
  claim result.size == batch.by_series.size

  var order = Set<Text>()
  for name, arrivals in batch.by_series {
    if arrivals.readings.size <= @series[name].layout.room() { order.add(name) }
  }

  for name, _ in batch.by_series { order.add(name) }
  proof pigeonhole(order.keys(), name => name, batch.by_series.keys())
  proof pigeonhole(batch.by_series.keys(), name => name, order.keys())
  order
}

// Places one series' part of a batch. `reclaimed` is none until reservations have been taken back.
// Its claims are the steps toward those of `add`, whose batch and starting catalog it's given.
fn Catalog.append(
  edit self,
  name: Str,
  arrivals: Arrivals,
  edit space: Space,
  edit reclaimed: Int?,
  abandoned: [Span],
  batch: ProofOnly<Batch>,
  saved: ProofOnly<Catalog>,
) -> Step {
  proved require batch.by_series.has(name)
    and batch.readings_of(name).size == arrivals.readings.size
  proved require reclaimed is none or idle_reserve_nothing(@series, @clock, @settings)
  proved require growth.offers_every_spare_cell(space, batch, saved, self)
    and saved.end <= space.end
  proved require @has_not_grown(name, saved)

  claim @settings == old @settings and @end == old @end and space.end >= old space.end
  claim @clock == old @clock
  claim every other: Text {
    @active_at(other) == (old self).active_at(other)
      and (other == name or @leaves_alone(other, old self))
  }

  claim result.appends(arrivals, (old self).history(name), @history(name))
  claim every other: Text {
    @last_time(other) == (old self).last_time(other)
      and (other == name
        or @history(other) == (old self).history(other) and @has_not_grown(other, old self))
  }

  claim if reclaimed is none {
    old reclaimed is none and space.end == old space.end
  } else {
    idle_reserve_nothing(@series, @clock, @settings)
  }

  claim growth.offers_every_spare_cell(space, batch, saved, self)
  claim if space.end > old space.end { growth.grew_for(name, space.end, batch, saved, self) }
  claim every other: Text {
    if old reclaimed is not none
        and other != name
        and growth.grew_for(other, space.end, batch, saved, old self) {
      growth.grew_for(other, space.end, batch, saved, self)
    }
  }

  count = arrivals.readings.size
  placement = @place(name, count, edit space, edit reclaimed, abandoned, batch, saved)
  spec placed = self
  spec size = @series[name].layout.suitable_size(count, @settings.max_runs, placement)
  step = @series[name].append(arrivals, placement)

  prove every cell: Int {
    growth.is_spare(cell, batch, saved, placed) or not growth.is_spare(cell, batch, saved, self)
  }

  prove size <= growth.suitable_size(name, batch, saved, self)
  proof growth.stretches_only_shrink(
    size,
    growth.suitable_size(name, batch, saved, self),
    batch,
    saved,
    placed,
    self,
  )
  prove every other: Text {
    if other != name and growth.grew_for(other, space.end, batch, saved, placed) {
      growth.grew_for(other, space.end, batch, saved, self)
    }
  } by {
    spec wanted = growth.suitable_size(other, batch, saved, placed)
    growth.stretches_only_shrink(wanted, wanted, batch, saved, placed, self)
  }

  step
}

// Takes room that's free, or else room from the idle series, or else makes the file longer.
fn Catalog.place(
  edit self,
  name: Str,
  count: Cells,
  edit space: Space,
  edit reclaimed: Int?,
  abandoned: [Span],
  batch: ProofOnly<Batch>,
  saved: ProofOnly<Catalog>,
) -> Placement {
  proved require count > 0
  proved require reclaimed is none or idle_reserve_nothing(@series, @clock, @settings)
  proved require growth.offers_every_spare_cell(space, batch, saved, self)
    and saved.end <= space.end

  claim @settings == old @settings
    and @end == old @end
    and space.end >= old space.end
    and @series.has(name)
  claim old reclaimed is none or identical(self, old self)
  claim @clock == old @clock
  claim every other: Text {
    @active_at(other) == (old self).active_at(other) and @leaves_alone(other, old self)
  }

  claim every other: Text {
    @last_time(other) == (old self).last_time(other)
      and @history(other) == (old self).history(other)
      and @has_not_grown(other, old self)
  }

  claim if reclaimed is none {
    old reclaimed is none and space.end == old space.end
  } else {
    idle_reserve_nothing(@series, @clock, @settings)
  }

  // The series gets no run too many, and no reservation if it's idle.
  claim result is not :start_run(_) or @series[name].layout.runs.size < @settings.max_runs
  claim if @series[name].is_idle(@clock, @settings) {
    result is :fits or @series[name].layout.room_after(count, result) < page_cells
  }

  claim every cell in 0..space.end {
    space.is_free(cell)
      or not growth.is_spare(cell, batch, saved, self)
      or @series[name].layout.gains_page_of(cell, result)
  }

  claim if space.end > old space.end {
    had = @series[name].layout
    had.gains_page_of(space.end - 1, result)
      and not growth.has_spare_stretch(
        had.suitable_size(count, @settings.max_runs, result),
        batch,
        saved,
        self,
      )
  }

  // Each try makes a new request, since this series may be among those that are reclaimed.
  if @request(name, count).place(edit space) is some(placement) { return placement }
  if reclaimed is none {
    reclaimed =
      space.give_back_all(abandoned) + reclaim(edit @series, @clock, @settings, edit space)
    prove every other: Text { @has_not_grown(other, old self) }
    prove every other: Text {
      every cell: Int {
        if (old self).has_page_of(other, cell) { @has_page_of(other, cell) or space.is_free(cell) }
      }
    }

    prove growth.offers_every_spare_cell(space, batch, saved, self)
    if @request(name, count).place(edit space) is some(placement) { return placement }
  }

  spec full = space
  placement = @request(name, count).place_in_longer_file(edit space)
  proof growth.no_gap_means_no_stretch(
    full,
    @series[name].layout.suitable_size(count, @settings.max_runs, placement),
    batch,
    saved,
    self,
  )
  placement
}

// Every series in the batch is observed before any is placed, so that one that has woken up doesn't
// lose its reservation to an earlier one.
fn Catalog.observe(edit self, batch: Batch) {
  proved require not @finds_late(batch)
  claim @has_noted(batch, old self)
  claim every name: Text {
    batch.by_series.has(name) or @series.get(name) == (old @series).get(name)
  }

  claim @end == old @end and @settings == old @settings
  claim every name: Text {
    @would_move(name) == (old self).would_move(name) and every cell: Int {
      @has_page_of(name, cell) == (old self).has_page_of(name, cell)
    }
  }

  claim every name: Text {
    @history(name) == (old self).history(name)
      and @last_time(name)
        == if batch.by_series.get(name) is some(arrivals) {
          some(arrivals.last_time())
        } else {
          (old self).last_time(name)
        }
  }

  clock_before = @clock
  for name, arrivals in batch.by_series {
    // The prover can find this one by itself, but only slowly.
    invariant every other: Text { @history(other) == (old self).history(other) }
    invariant @clock >= clock_before
    invariant every other, seen in batch.by_series {
      _rest.has(other) or seen.last_time() <= @clock
    }

    invariant @clock == clock_before
      or any _, seen in batch.by_series { seen.last_time() == @clock }
    invariant every other: Text {
      @active_at(other)
        == if batch.by_series.get(other) is some(seen) and not _rest.has(other) {
          some(max(seen.last_time(), clock_before))
        } else {
          (old self).active_at(other)
        }
    }

    @series.get_or_insert(name, Series.new(arrivals.first_time())).observe(arrivals, clock_before)
    @clock = max(@clock, arrivals.last_time())
  }
}

// A series that stopped early in a long batch is idle already, and reserves nothing.
fn Catalog.request(self, name: Str, count: Cells) -> Request {
  claim result.layout == @series[name].layout and result.count == count
  claim result.max_runs == @settings.max_runs
  claim if @series[name].is_idle(@clock, @settings) { result.reservation == 0 }

  one = @series[name]
  horizon = if one.is_idle(@clock, @settings) { 0s } else { 24h * @settings.reserve_days }
  Request {
    layout: one.layout,
    count,
    reservation: one.pace.reservation(horizon),
    max_runs: @settings.max_runs,
  }
}

// Takes back the reservation of every idle series, and returns how many cells that freed. They hold
// no readings, so the same batch may use them.
fn reclaim(
  edit series: Map<Text, Series>,
  clock: Moment,
  settings: Settings,
  edit space: Space,
) -> Int {
  claim idle_reserve_nothing(series, clock, settings)

  // No reading loses its cell, and a series that isn't idle loses nothing.
  claim every name, was in old series {
    series.get(name) is some(now)
      and now.history() == was.history()
      and now.pace == was.pace
      and now.active_at == was.active_at
      and (was.is_idle(clock, settings) or now == was)
  }

  claim every name: Text { series.has(name) == (old series).has(name) }

  // Every page that a series loses is free for the rest of the batch.
  claim space.end == old space.end
  claim every cell: Int { space.is_free(cell) or not (old space).is_free(cell) }
  claim every name, was in old series {
    series.get(name) is some(now)
      and now.layout.runs.size == was.layout.runs.size
      and now.layout.is_shared() == was.layout.is_shared()
      and every cell: Int {
        if was.layout.has_page_of(cell) {
          now.layout.has_page_of(cell) or space.is_free(cell)
        } else {
          not now.layout.has_page_of(cell)
        }
      }
  }

  var freed = 0
  for _, edit one in series { freed += one.give_back_if_idle(clock, settings, edit space) }
  freed
}

// A series that has more runs than the new settings allow is moved to one.
pub fn Catalog.change_settings(edit self, settings: Settings) -> Plan {
  claim @settings == settings and @clock == old @clock and @end >= old @end
  claim result.only_moves(old self, self)
  claim every name: Text { @series.has(name) == (old @series).has(name) }

  // It wakes no series, resizes no active one's reservation, and moves none that it needn't.
  claim every name, was in old @series {
    @series.get(name) is some(now)
      and now.is_kept_from(was, @clock, settings)
      and (was.layout.runs.size > settings.max_runs or now.history() == was.history())
  }

  claim if every _, was in old @series { was.layout.runs.size <= settings.max_runs } {
    result.steps.is_empty() and @series == old @series and @end == old @end
  }

  // The file doesn't grow while an idle series has a page in reserve.
  claim if @end > old @end { idle_reserve_nothing(@series, @clock, settings) }

  spec saved = self
  crowded = @series.filter((_, one) => one.layout.runs.size > settings.max_runs)
  var space = Space.around(@runs(), @end), plan = Plan {}, has_reclaimed = false
  for name, _ in crowded {
    invariant @clock == saved.clock and @end == saved.end and space.end >= @end
    invariant if has_reclaimed {
      idle_reserve_nothing(@series, @clock, settings)
    } else {
      space.end == @end
    }

    invariant every other: Text { @series.has(other) == saved.series.has(other) }
    invariant every other, was in saved.series {
      @series.get(other) is some(now)
        and now.is_kept_from(was, @clock, settings)
        and if crowded.has(other) and not _rest.has(other) {
          now.layout.runs.size == 1
        } else {
          now.layout.runs.size == was.layout.runs.size and now.history() == was.history()
        }
    }

    invariant every step in plan.steps { step.is_balanced() }
    invariant every other, _ in crowded {
      _rest.has(other)
        or any step in plan.steps { step.moves(saved.history(other), @history(other)) }
    }

    invariant if crowded.is_empty() {
      plan.steps.is_empty() and identical(self, saved) and space.end == @end
    }

    plan.reclaimed += @make_room_to_move(name, settings, edit space, edit has_reclaimed)
    plan.steps.push(@series[name].move_to_one_run(edit space))
  }

  @settings = settings
  @end = space.end
  plan
}

// An idle series gives back its reservation as it moves, and the others do if no gap would hold it.
// Returns how many cells that freed.
fn Catalog.make_room_to_move(
  edit self,
  name: Str,
  settings: Settings,
  edit space: Space,
  edit has_reclaimed: Bool,
) -> Int {
  proved require not has_reclaimed or idle_reserve_nothing(@series, @clock, settings)
  claim @clock == old @clock and @end == old @end and space.end == old space.end
  claim every other: Text { @series.has(other) == (old @series).has(other) }
  claim every other, was in old @series {
    @series.get(other) is some(now)
      and now.is_kept_from(was, @clock, settings)
      and now.layout.runs.size == was.layout.runs.size
      and now.history() == was.history()
  }

  claim if has_reclaimed {
    idle_reserve_nothing(@series, @clock, settings)
  } else {
    not old has_reclaimed and space.has_gap_of(@series[name].layout.size())
  }

  freed = @series[name].give_back_if_idle(@clock, settings, edit space)
  if has_reclaimed or space.best_fit(@series[name].layout.size()) is not none { return freed }
  has_reclaimed = true
  freed + reclaim(edit @series, @clock, settings, edit space)
}

fn Catalog.refuse_late(self, batch: Batch) {
  claim fails == @finds_late(batch)

  for name, arrivals in batch.by_series {
    if @series.get(name) is some(one) and arrivals.first_time() <= one.pace.last_time() {
      fail Late { name, last: one.pace.last_time() }
    }
  }
}
