// The room that one batch or one `set` may use: what's free, and what idle series can give back.
import ./catalog { Catalog }
import ./layout { Span }
import ./series { Series, idle_reserve_nothing }
import ./settings { Settings }
import ./space { Space }

pub data Room {
  space: Space,
  saved: ProofOnly<Catalog>,    // the catalog that the space was worked out from
  abandoned: List<Span> = [],   // the reservations of idle series that a merge has dropped
  has_reclaimed: Bool = false,  // Has every idle reservation been taken back yet?
  reclaimed: Int = 0,           // how many cells have been taken back
}

pub fn Room.left_by(saved: Catalog, take abandoned: List<Span> = []) -> Room {
  claim identical(result.saved, saved) and not result.has_reclaimed
  claim result.space.end == saved.end
  claim every cell in 0..saved.end {
    result.space.is_free(cell) or any name, _ in saved.series { saved.has_page_of(name, cell) }
  }

  Room { space: Space.around(saved.runs(), saved.end), saved: proof_only(saved), abandoned }
}

// The file hasn't grown, or else no idle series has a page in reserve.
pub spec fn Room.grows_last(
  self,
  series: Map<Text, Series>,
  clock: Moment,
  settings: Settings,
) -> Bool {
  if @has_reclaimed {
    idle_reserve_nothing(series, clock, settings)
  } else {
    @space.end == @saved.end
  }
}

// Takes back the reservation of every idle series. Those pages hold no readings, so they may be
// used at once.
pub fn Room.reclaim(edit self, edit series: Map<Text, Series>, clock: Moment, settings: Settings) {
  proved require not @has_reclaimed
  claim @has_reclaimed and idle_reserve_nothing(series, clock, settings)

  // No reading loses its cell, and a series that isn't idle loses nothing.
  claim every name, was in old series {
    series.get(name) is some(now)
      and now.history() == was.history()
      and now.pace == was.pace
      and now.active_at == was.active_at
      and (was.is_idle(clock, settings) or now == was)
  }

  claim every name: Text { series.has(name) == (old series).has(name) }

  // Every page that a series loses is free from then on.
  claim @space.end == old @space.end
  claim every cell: Int { @space.is_free(cell) or not (old @space).is_free(cell) }
  claim every name, was in old series {
    series.get(name) is some(now)
      and now.layout.runs.size == was.layout.runs.size
      and now.layout.is_shared() == was.layout.is_shared()
      and every cell: Int {
        if was.layout.has_page_of(cell) {
          now.layout.has_page_of(cell) or @space.is_free(cell)
        } else {
          not now.layout.has_page_of(cell)
        }
      }
  }

  @reclaimed += @space.give_back_all(@abandoned)
  for _, edit one in series {
    @reclaimed += one.give_back_if_idle(clock, settings, edit @space)
  }

  @has_reclaimed = true
}
