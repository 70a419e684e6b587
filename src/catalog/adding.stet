// What `add` does to the catalog. It refuses a late batch, or else notes its times and places it.
part of catalog

// A batch has a reading that isn't after `last`, the latest that's stored in its series.
pub data Late { name: Text, last: Moment }

pub spec fn Catalog.finds_late(self, batch: Batch) -> Bool {
  any name, arrivals in batch.by_series {
    @last_time(name) is some(last) and arrivals.first_time() <= last
  }
}

// The clock has moved on to the batch's newest reading. The batch's series, and no others, have
// become active: at their last reading, or by the old clock if that's later.
spec fn Catalog.has_noted(self, batch: Batch, was: Catalog) -> Bool {
  @clock >= was.clock
    and (every _, arrivals in batch.by_series { arrivals.last_time() <= @clock })
    and (@clock == was.clock
      or any _, arrivals in batch.by_series { arrivals.last_time() == @clock })
    and every name: Text {
      @active_at(name)
        == if batch.by_series.get(name) is some(arrivals) {
          some(max(arrivals.last_time(), was.clock))
        } else {
          was.active_at(name)
        }
    }
}

pub fn Catalog.add(edit self, batch: Batch) -> Plan {
  // Each series ends with its old readings and then its new ones, once the plan has been written.
  claim if succeeds { result.adds(batch, old self, self) }
  claim @settings == old @settings and @end >= old @end

  // Times rise from one batch to the next. A batch is refused only to keep that so, and then whole.
  claim fails == (old self).finds_late(batch)
  claim if fails { identical(self, old self) }
  claim if succeeds {
    every name: Text {
      @last_time(name)
        == if batch.by_series.get(name) is some(arrivals) {
          some(arrivals.last_time())
        } else {
          (old self).last_time(name)
        }
    }
  }

  claim never uses Space.grow except [Request.place_in_longer_file]

  // Idleness goes by the readings, and a series that's only waiting for its next one loses no room.
  claim if succeeds { @has_noted(batch, old self) }
  claim every name: Text { batch.by_series.has(name) or @leaves_alone(name, old self) }

  // The file doesn't grow while an idle series has a page in reserve.
  claim if @end > old @end { idle_reserve_nothing(@series, @clock, @settings) }

  // Nor does it grow if the pages that were taken back, with those that were free, would have done.
  claim if @end > old @end {
    any name, _ in batch.by_series { growth.grew_for(name, @end, batch, old self, self) }
  }

  @refuse_late(batch)
  room = Room.left_by(self)
  @observe(batch)
  @append_all(batch, room)
}

fn Catalog.refuse_late(self, batch: Batch) {
  claim fails == @finds_late(batch)

  for name, arrivals in batch.by_series {
    if @series.get(name) is some(one) and arrivals.first_time() <= one.pace.last_time() {
      fail Late { name, last: one.pace.last_time() }
    }
  }
}

// Every series in the batch is observed before any is placed, so that one that has woken up doesn't
// lose its reservation to an earlier one.
fn Catalog.observe(edit self, batch: Batch) {
  proved require not @finds_late(batch)
  claim @has_noted(batch, old self)
  claim every name: Text {
    batch.by_series.has(name) or @series.get(name) == (old @series).get(name)
  }

  claim @end == old @end and @settings == old @settings
  claim every name: Text {
    @would_move(name) == (old self).would_move(name) and every cell: Int {
      @has_page_of(name, cell) == (old self).has_page_of(name, cell)
    }
  }

  claim every name: Text {
    @history(name) == (old self).history(name)
      and @last_time(name)
        == if batch.by_series.get(name) is some(arrivals) {
          some(arrivals.last_time())
        } else {
          (old self).last_time(name)
        }
  }

  clock_before = @clock
  for name, arrivals in batch.by_series {
    // The prover can find this one by itself, but only slowly.
    invariant every other: Text { @history(other) == (old self).history(other) }
    invariant @clock >= clock_before
    invariant every other, seen in batch.by_series {
      _rest.has(other) or seen.last_time() <= @clock
    }

    invariant @clock == clock_before
      or any _, seen in batch.by_series { seen.last_time() == @clock }
    invariant every other: Text {
      @active_at(other)
        == if batch.by_series.get(other) is some(seen) and not _rest.has(other) {
          some(max(seen.last_time(), clock_before))
        } else {
          (old self).active_at(other)
        }
    }

    @series.get_or_insert(name, Series.new(arrivals.first_time())).observe(arrivals, clock_before)
    @clock = max(@clock, arrivals.last_time())
  }
}
