// Placing a batch, for both `add` and `merge`. Each series in turn gets room for its new readings.
part of catalog

// The series has the same runs as in `was`, or shorter ones, or none since it was dropped.
spec fn Catalog.has_not_grown(self, name: Str, was: Catalog) -> Bool {
  (@would_move(name) == was.would_move(name)
      or was.would_move(name) and @history(name).cells.is_empty())
    and every cell: Int { was.has_page_of(name, cell) or not @has_page_of(name, cell) }
}

// A series that isn't idle is just as it is in `was`.
spec fn Catalog.leaves_alone(self, name: Str, was: Catalog) -> Bool {
  if was.series.get(name) is some(one) {
    one.is_idle(@clock, @settings) or @series.get(name) == one
  }
}

// The series has its readings where it had them in `was`, and has lost room only if it's idle.
spec fn Catalog.has_kept(self, name: Str, was: Catalog) -> Bool {
  @history(name) == was.history(name) and @leaves_alone(name, was) and @has_not_grown(name, was)
}

// Placing changes no setting and no time, so it neither wakes a series nor makes one idle.
spec fn Catalog.has_times_of(self, was: Catalog) -> Bool {
  @settings == was.settings and @clock == was.clock and every name: Text {
    @last_time(name) == was.last_time(name) and @active_at(name) == was.active_at(name)
  }
}

// What holds between one series' turn and the next. The allocator overlooks no spare page, so if it
// finds no gap, there's none.
spec fn Catalog.can_place(self, batch: Batch, room: Room) -> Bool {
  room.grows_last(@series, @clock, @settings)
    and room.saved.end <= room.space.end
    and growth.offers_every_spare_cell(room.space, batch, room.saved, self)
}

// Places a batch that has been observed. Its claims are the part that `add` and `revise` share.
fn Catalog.append_all(edit self, batch: Batch, take room: Room) -> Plan {
  spec saved = (old room).saved
  proved require @end == room.saved.end and room.space.end == @end and not room.has_reclaimed
  proved require growth.offers_every_spare_cell(room.space, batch, room.saved, self)
  proved require every name, _ in batch.by_series {
    @series.has(name) and @has_not_grown(name, room.saved)
  }

  claim result.adds(batch, old self, self)
  claim @has_times_of(old self) and @end >= old @end
  claim every name: Text { batch.by_series.has(name) or @leaves_alone(name, old self) }
  claim if @end > old @end { idle_reserve_nothing(@series, @clock, @settings) }
  claim if @end > old @end {
    any name, _ in batch.by_series { growth.grew_for(name, @end, batch, saved, self) }
  }

  spec observed = self
  spec var grown_for: Text = ""
  var steps = List<Step>()
  order = @placing_order(batch)
  for name in order {
    invariant every step in steps { step.is_balanced() }
    invariant every other, done in batch.by_series {
      _rest.has(other)
        or any step in steps { step.appends(done, observed.history(other), @history(other)) }
    }

    invariant @has_times_of(observed) and @can_place(batch, room)
    invariant every other: Text {
      batch.by_series.has(other) and not _rest.has(other) or @has_kept(other, observed)
    }

    invariant if room.space.end > @end {
      batch.by_series.has(grown_for)
        and not _rest.has(grown_for)
        and growth.grew_for(grown_for, room.space.end, batch, saved, self)
    }

    spec end_before = room.space.end
    steps.push(@append(name, batch, edit room))
    spec grown_for = if room.space.end > end_before { name } else { grown_for }
  }

  @end = room.space.end
  Plan { steps, reclaimed: room.reclaimed }
}

// The series whose readings fit go first. One of them may be idle by the end of the batch, and
// would otherwise give back the pages that it's about to fill.
fn Catalog.placing_order(self, batch: Batch) -> Set<Text> {
  claim every name: Text { result.has(name) == batch.by_series.has(name) }
  claim result.size == batch.by_series.size

  var order = Set<Text>()
  for name, arrivals in batch.by_series {
    if arrivals.readings.size <= @series[name].layout.room() { order.add(name) }
  }

  for name, _ in batch.by_series { order.add(name) }
  proof pigeonhole(order.keys(), name => name, batch.by_series.keys())
  proof pigeonhole(batch.by_series.keys(), name => name, order.keys())
  order
}

// Gives one series room for its part of the batch, and appends that.
fn Catalog.append(edit self, name: Str, batch: Batch, edit room: Room) -> Step {
  spec saved = (old room).saved
  proved require @can_place(batch, room) and @has_not_grown(name, room.saved)
  claim @can_place(batch, room) and room.space.end >= old room.space.end
  claim @has_times_of(old self)
    and every other: Text { other == name or @has_kept(other, old self) }
  claim result.appends(batch.by_series[name], (old self).history(name), @history(name))

  // If the file grows, it's for this series. Otherwise it still ends with the one that it grew for.
  claim if room.space.end > old room.space.end {
    growth.grew_for(name, room.space.end, batch, saved, self)
  }

  claim every other: Text {
    if old room.has_reclaimed
        and other != name
        and growth.grew_for(other, room.space.end, batch, saved, old self) {
      growth.grew_for(other, room.space.end, batch, saved, self)
    }
  }

  arrivals = batch.by_series[name]
  count = arrivals.readings.size
  placement = @place(name, count, edit room, proof_only(batch))
  spec placed = self
  spec size = @series[name].layout.suitable_size(count, @settings.max_runs, placement)
  step = @series[name].append(arrivals, placement)

  prove every cell: Int {
    growth.is_spare(cell, batch, saved, placed) or not growth.is_spare(cell, batch, saved, self)
  }

  prove size <= growth.suitable_size(name, batch, saved, self)
  proof growth.stretches_only_shrink(
    size,
    growth.suitable_size(name, batch, saved, self),
    batch,
    saved,
    placed,
    self,
  )
  prove every other: Text {
    if other != name and growth.grew_for(other, room.space.end, batch, saved, placed) {
      growth.grew_for(other, room.space.end, batch, saved, self)
    }
  } by {
    spec wanted = growth.suitable_size(other, batch, saved, placed)
    growth.stretches_only_shrink(wanted, wanted, batch, saved, placed, self)
  }

  step
}

// Takes room that's free, or else room from the idle series, or else makes the file longer.
fn Catalog.place(
  edit self,
  name: Str,
  count: Cells,
  edit room: Room,
  batch: ProofOnly<Batch>,
) -> Placement {
  spec saved = (old room).saved
  proved require count > 0 and @can_place(batch, room)
  claim room.grows_last(@series, @clock, @settings) and room.space.end >= old room.space.end
  claim @has_times_of(old self)
    and @series.has(name)
    and every other: Text { @has_kept(other, old self) }
  claim if old room.has_reclaimed { identical(self, old self) }

  // The series gets no run too many, and no reservation if it's idle.
  claim result is not :start_run(_) or @series[name].layout.runs.size < @settings.max_runs
  claim if @series[name].is_idle(@clock, @settings) {
    result is :fits or @series[name].layout.room_after(count, result) < page_cells
  }

  claim every cell in 0..room.space.end {
    room.space.is_free(cell)
      or not growth.is_spare(cell, batch, saved, self)
      or @series[name].layout.gains_page_of(cell, result)
  }

  claim if room.space.end > old room.space.end {
    had = @series[name].layout
    had.gains_page_of(room.space.end - 1, result)
      and not growth.has_spare_stretch(
        had.suitable_size(count, @settings.max_runs, result),
        batch,
        saved,
        self,
      )
  }

  // Each try makes a new request, since this series may be among those that are reclaimed.
  if @request(name, count).place(edit room.space) is some(placement) { return placement }
  if not room.has_reclaimed {
    room.reclaim(edit @series, @clock, @settings)
    prove growth.offers_every_spare_cell(room.space, batch, saved, self)
    if @request(name, count).place(edit room.space) is some(placement) { return placement }
  }

  spec full = room.space
  placement = @request(name, count).place_in_longer_file(edit room.space)
  proof growth.no_gap_means_no_stretch(
    full,
    @series[name].layout.suitable_size(count, @settings.max_runs, placement),
    batch,
    saved,
    self,
  )
  placement
}

// A series that stopped early in a long batch is idle already, and reserves nothing.
fn Catalog.request(self, name: Str, count: Cells) -> Request {
  claim result.layout == @series[name].layout and result.count == count
  claim result.max_runs == @settings.max_runs
  claim if @series[name].is_idle(@clock, @settings) { result.reservation == 0 }

  one = @series[name]
  horizon = if one.is_idle(@clock, @settings) { 0s } else { 24h * @settings.reserve_days }
  Request {
    layout: one.layout,
    count,
    reservation: one.pace.reservation(horizon),
    max_runs: @settings.max_runs,
  }
}
