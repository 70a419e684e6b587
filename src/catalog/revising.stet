// What `merge` does to the catalog. Unlike `add`, it may drop series and turn the clock back.
part of catalog

pub fn Catalog.without(self, dropped: Set<Text>) -> Catalog {
  claim result.settings == @settings and result.end == @end and result.clock == @clock
  claim every name: Text {
    if dropped.has(name) {
      not result.series.has(name)
    } else {
      result.series.get(name) == @series.get(name)
    }
  }

  Catalog { ..self, series: @series.filter((name, _) => not dropped.has(name)) }
}

// The clock is the time of the newest reading, or as after `init` if there's none.
spec fn Catalog.has_true_clock(self) -> Bool {
  (every name: Text {
    if @last_time(name) is some(last) { last <= @clock }
  })
    and if every name: Text { @last_time(name) is none } {
      @clock == before_any_reading
    } else {
      any name: Text { @last_time(name) == @clock }
    }
}

pub fn Catalog.revise(edit self, revision: Revision) -> Plan {
  proved require every name: Text { not revision.is_late(name, self) }

  // It adds the batch to the series that aren't dropped, and keeps `add`'s rules about room.
  claim result.adds(revision.batch, (old self).without(revision.dropped), self)
  claim @settings == old @settings and @end >= old @end
  claim never uses Space.grow except [Request.place_in_longer_file]
  claim if @end > old @end { idle_reserve_nothing(@series, @clock, @settings) }
  claim if @end > old @end {
    any name, _ in revision.batch.by_series {
      growth.grew_for(name, @end, revision.batch, old self, self)
    }
  }

  // Only an added reading makes a series active, and none is active after the newest reading.
  claim @has_true_clock()
  claim every name, one in @series {
    if revision.batch.by_series.get(name) is some(arrivals)
        and not revision.only_corrected.has(name) {
      one.active_at == min(max(arrivals.last_time(), old @clock), @clock)
    } else {
      (old self).active_at(name) is some(before) and one.active_at == min(before, @clock)
    }
  }

  claim every name: Text {
    @last_time(name)
      == if revision.batch.by_series.get(name) is some(arrivals) {
        some(arrivals.last_time())
      } else {
        (old self).without(revision.dropped).last_time(name)
      }
  }

  saved = copy self
  self = saved.without(revision.dropped)
  @observe(revision.batch)
  @settle_clock(revision.only_corrected, saved)

  // The saved catalog points to the dropped series' room until the switch, so that isn't free.
  room = Room.left_by(saved, @abandoned_reservations(revision.dropped, saved))
  prove every name: Text {
    revision.batch.by_series.has(name)
      or not @series.has(name)
      or every cell: Int { @has_page_of(name, cell) == saved.has_page_of(name, cell) }
  }

  @append_all(revision.batch, room)
}

// Sets the clock to the newest reading that's left, and lets no series be active after that. Those
// that were only corrected get back the time at which they were last active.
fn Catalog.settle_clock(edit self, only_corrected: Set<Text>, saved: Catalog) {
  claim @has_true_clock() and @settings == old @settings and @end == old @end
  claim every name: Text { @series.has(name) == (old @series).has(name) }
  claim every name, was in old @series {
    @series.get(name) is some(now)
      and now == Series { ..was, active_at: now.active_at }
      and (if only_corrected.has(name) { saved.active_at(name) } else { some(was.active_at) })
        is some(active_at)
      and now.active_at == min(active_at, @clock)
  }

  newest = @series.map((_, one) => one.pace.last_time()).max() else before_any_reading
  for name, edit one in @series {
    if only_corrected.has(name) { one.active_at = saved.series[name].active_at }
    one.active_at = min(one.active_at, newest)
  }

  @clock = newest
}

// Returns the reservations that dropped series had in `saved`, if those series are idle. Like any
// other idle reservation, they have to be taken back before the file grows.
fn Catalog.abandoned_reservations(self, dropped: Set<Text>, saved: Catalog) -> List<Span> {
  var spans = List<Span>()
  for name in dropped {
    var was = copy saved.series[name]
    is_idle = (@series.get(name) else was).is_idle(@clock, @settings)
    if is_idle and was.layout.trim() is some(span) { spans.push(span) }
  }

  spans
}
