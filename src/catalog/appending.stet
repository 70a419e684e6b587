// Placing a batch, for both `add` and `merge`. Each series in turn gets room for its new readings.
part of catalog

// The series has the same runs as in `was`, or shorter ones, or none since it was dropped.
spec fn Catalog.has_not_grown(self, name: Str, was: Catalog) -> Bool {
  (@would_move(name) == was.would_move(name)
      or was.would_move(name) and @history(name).cells.is_empty())
    and every cell: Int { was.has_page_of(name, cell) or not @has_page_of(name, cell) }
}

// A series that isn't idle is just as it is in `was`.
spec fn Catalog.leaves_alone(self, name: Str, was: Catalog) -> Bool {
  if was.series.get(name) is some(one) {
    one.is_idle(@clock, @settings) or @series.get(name) == one
  }
}

// Places a batch that has been observed. Its claims are the part that `add` and `revise` share.
fn Catalog.append_all(
  edit self,
  batch: Batch,
  take space: Space,
  abandoned: [Span],
  saved: ProofOnly<Catalog>,
) -> Plan {
  proved require @end == saved.end and space.end == @end
  proved require growth.offers_every_spare_cell(space, batch, saved, self)
  proved require every name, _ in batch.by_series {
    @series.has(name) and @has_not_grown(name, saved)
  }

  claim result.adds(batch, old self, self)
  claim @settings == old @settings and @end >= old @end and @clock == old @clock
  claim every name: Text {
    @last_time(name) == (old self).last_time(name)
      and @active_at(name) == (old self).active_at(name)
      and (batch.by_series.has(name) or @leaves_alone(name, old self))
  }

  claim if @end > old @end { idle_reserve_nothing(@series, @clock, @settings) }
  claim if @end > old @end {
    any name, _ in batch.by_series { growth.grew_for(name, @end, batch, saved, self) }
  }

  spec observed = self
  spec var grown_for: Text = ""
  var steps = List<Step>(), reclaimed: Int? = none
  order = @placing_order(batch)
  for name in order {
    invariant every step in steps { step.is_balanced() }
    invariant every other, done in batch.by_series {
      _rest.has(other)
        or any step in steps { step.appends(done, observed.history(other), @history(other)) }
    }

    invariant every other: Text {
      @last_time(other) == observed.last_time(other)
        and (batch.by_series.has(other) and not _rest.has(other)
          or @history(other) == observed.history(other))
    }

    invariant if reclaimed is none {
      space.end == @end
    } else {
      idle_reserve_nothing(@series, @clock, @settings)
    }

    // Placing wakes no series, and takes room only from idle ones.
    invariant every other: Text {
      @active_at(other) == observed.active_at(other)
        and (batch.by_series.has(other) or @leaves_alone(other, observed))
    }

    // The allocator overlooks no spare page, so if it finds no gap, there's none.
    invariant growth.offers_every_spare_cell(space, batch, saved, self)
    invariant every other: Text { not _rest.has(other) or @has_not_grown(other, saved) }
    invariant if space.end > @end {
      batch.by_series.has(grown_for)
        and not _rest.has(grown_for)
        and growth.grew_for(grown_for, space.end, batch, saved, self)
    }

    spec end_before = space.end
    arrivals = batch.by_series[name]
    steps.push(
      @append(name, arrivals, edit space, edit reclaimed, abandoned, proof_only(batch), saved)
    )
    spec grown_for = if space.end > end_before { name } else { grown_for }
  }

  @end = space.end
  Plan { steps, reclaimed: reclaimed else 0 }
}

// The series whose readings fit go first. One of them may be idle by the end of the batch, and
// would otherwise give back the pages that it's about to fill.
fn Catalog.placing_order(self, batch: Batch) -> Set<Text> {
  claim every name: Text { result.has(name) == batch.by_series.has(name) }
  claim result.size == batch.by_series.size

  var order = Set<Text>()
  for name, arrivals in batch.by_series {
    if arrivals.readings.size <= @series[name].layout.room() { order.add(name) }
  }

  for name, _ in batch.by_series { order.add(name) }
  proof pigeonhole(order.keys(), name => name, batch.by_series.keys())
  proof pigeonhole(batch.by_series.keys(), name => name, order.keys())
  order
}

// Places one series' part of a batch. `reclaimed` is none until reservations have been taken back.
// Its claims are the steps toward those of `add`, whose batch and starting catalog it's given.
fn Catalog.append(
  edit self,
  name: Str,
  arrivals: Arrivals,
  edit space: Space,
  edit reclaimed: Int?,
  abandoned: [Span],
  batch: ProofOnly<Batch>,
  saved: ProofOnly<Catalog>,
) -> Step {
  proved require batch.by_series.has(name)
    and batch.readings_of(name).size == arrivals.readings.size
  proved require reclaimed is none or idle_reserve_nothing(@series, @clock, @settings)
  proved require growth.offers_every_spare_cell(space, batch, saved, self)
    and saved.end <= space.end
  proved require @has_not_grown(name, saved)

  claim @settings == old @settings and @end == old @end and space.end >= old space.end
  claim @clock == old @clock
  claim every other: Text {
    @active_at(other) == (old self).active_at(other)
      and (other == name or @leaves_alone(other, old self))
  }

  claim result.appends(arrivals, (old self).history(name), @history(name))
  claim every other: Text {
    @last_time(other) == (old self).last_time(other)
      and (other == name
        or @history(other) == (old self).history(other) and @has_not_grown(other, old self))
  }

  claim if reclaimed is none {
    old reclaimed is none and space.end == old space.end
  } else {
    idle_reserve_nothing(@series, @clock, @settings)
  }

  claim growth.offers_every_spare_cell(space, batch, saved, self)
  claim if space.end > old space.end { growth.grew_for(name, space.end, batch, saved, self) }
  claim every other: Text {
    if old reclaimed is not none
        and other != name
        and growth.grew_for(other, space.end, batch, saved, old self) {
      growth.grew_for(other, space.end, batch, saved, self)
    }
  }

  count = arrivals.readings.size
  placement = @place(name, count, edit space, edit reclaimed, abandoned, batch, saved)
  spec placed = self
  spec size = @series[name].layout.suitable_size(count, @settings.max_runs, placement)
  step = @series[name].append(arrivals, placement)

  prove every cell: Int {
    growth.is_spare(cell, batch, saved, placed) or not growth.is_spare(cell, batch, saved, self)
  }

  prove size <= growth.suitable_size(name, batch, saved, self)
  proof growth.stretches_only_shrink(
    size,
    growth.suitable_size(name, batch, saved, self),
    batch,
    saved,
    placed,
    self,
  )
  prove every other: Text {
    if other != name and growth.grew_for(other, space.end, batch, saved, placed) {
      growth.grew_for(other, space.end, batch, saved, self)
    }
  } by {
    spec wanted = growth.suitable_size(other, batch, saved, placed)
    growth.stretches_only_shrink(wanted, wanted, batch, saved, placed, self)
  }

  step
}

// Takes room that's free, or else room from the idle series, or else makes the file longer.
fn Catalog.place(
  edit self,
  name: Str,
  count: Cells,
  edit space: Space,
  edit reclaimed: Int?,
  abandoned: [Span],
  batch: ProofOnly<Batch>,
  saved: ProofOnly<Catalog>,
) -> Placement {
  proved require count > 0
  proved require reclaimed is none or idle_reserve_nothing(@series, @clock, @settings)
  proved require growth.offers_every_spare_cell(space, batch, saved, self)
    and saved.end <= space.end

  claim @settings == old @settings
    and @end == old @end
    and space.end >= old space.end
    and @series.has(name)
  claim old reclaimed is none or identical(self, old self)
  claim @clock == old @clock
  claim every other: Text {
    @active_at(other) == (old self).active_at(other) and @leaves_alone(other, old self)
  }

  claim every other: Text {
    @last_time(other) == (old self).last_time(other)
      and @history(other) == (old self).history(other)
      and @has_not_grown(other, old self)
  }

  claim if reclaimed is none {
    old reclaimed is none and space.end == old space.end
  } else {
    idle_reserve_nothing(@series, @clock, @settings)
  }

  // The series gets no run too many, and no reservation if it's idle.
  claim result is not :start_run(_) or @series[name].layout.runs.size < @settings.max_runs
  claim if @series[name].is_idle(@clock, @settings) {
    result is :fits or @series[name].layout.room_after(count, result) < page_cells
  }

  claim every cell in 0..space.end {
    space.is_free(cell)
      or not growth.is_spare(cell, batch, saved, self)
      or @series[name].layout.gains_page_of(cell, result)
  }

  claim if space.end > old space.end {
    had = @series[name].layout
    had.gains_page_of(space.end - 1, result)
      and not growth.has_spare_stretch(
        had.suitable_size(count, @settings.max_runs, result),
        batch,
        saved,
        self,
      )
  }

  // Each try makes a new request, since this series may be among those that are reclaimed.
  if @request(name, count).place(edit space) is some(placement) { return placement }
  if reclaimed is none {
    reclaimed =
      space.give_back_all(abandoned) + reclaim(edit @series, @clock, @settings, edit space)
    prove every other: Text { @has_not_grown(other, old self) }
    prove every other: Text {
      every cell: Int {
        if (old self).has_page_of(other, cell) { @has_page_of(other, cell) or space.is_free(cell) }
      }
    }

    prove growth.offers_every_spare_cell(space, batch, saved, self)
    if @request(name, count).place(edit space) is some(placement) { return placement }
  }

  spec full = space
  placement = @request(name, count).place_in_longer_file(edit space)
  proof growth.no_gap_means_no_stretch(
    full,
    @series[name].layout.suitable_size(count, @settings.max_runs, placement),
    batch,
    saved,
    self,
  )
  placement
}

// A series that stopped early in a long batch is idle already, and reserves nothing.
fn Catalog.request(self, name: Str, count: Cells) -> Request {
  claim result.layout == @series[name].layout and result.count == count
  claim result.max_runs == @settings.max_runs
  claim if @series[name].is_idle(@clock, @settings) { result.reservation == 0 }

  one = @series[name]
  horizon = if one.is_idle(@clock, @settings) { 0s } else { 24h * @settings.reserve_days }
  Request {
    layout: one.layout,
    count,
    reservation: one.pace.reservation(horizon),
    max_runs: @settings.max_runs,
  }
}

// Takes back the reservation of every idle series, and returns how many cells that freed. They hold
// no readings, so the same batch may use them.
fn reclaim(
  edit series: Map<Text, Series>,
  clock: Moment,
  settings: Settings,
  edit space: Space,
) -> Int {
  claim idle_reserve_nothing(series, clock, settings)

  // No reading loses its cell, and a series that isn't idle loses nothing.
  claim every name, was in old series {
    series.get(name) is some(now)
      and now.history() == was.history()
      and now.pace == was.pace
      and now.active_at == was.active_at
      and (was.is_idle(clock, settings) or now == was)
  }

  claim every name: Text { series.has(name) == (old series).has(name) }

  // Every page that a series loses is free for the rest of the batch.
  claim space.end == old space.end
  claim every cell: Int { space.is_free(cell) or not (old space).is_free(cell) }
  claim every name, was in old series {
    series.get(name) is some(now)
      and now.layout.runs.size == was.layout.runs.size
      and now.layout.is_shared() == was.layout.is_shared()
      and every cell: Int {
        if was.layout.has_page_of(cell) {
          now.layout.has_page_of(cell) or space.is_free(cell)
        } else {
          not now.layout.has_page_of(cell)
        }
      }
  }

  var freed = 0
  for _, edit one in series { freed += one.give_back_if_idle(clock, settings, edit space) }
  freed
}
