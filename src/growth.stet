// When a batch may make the file longer, in terms of the catalogs before and after it, and not of
// the allocator's own record of what's free. `Catalog.add` and `Catalog.revise` claim it, for `add`
// and `merge`. Nothing here is compiled.
import ./batch { Batch }
import ./catalog { Catalog }
import ./layout { in_pages }
import ./space { Space }

// A cell is spare if no series has its page now. That includes the pages that were taken back from
// idle series. It leaves out those that the batch's own series had, even ones that are gone, since
// the saved catalog points to them until the switch.
pub spec fn is_spare(cell: Int, batch: Batch, was: Catalog, now: Catalog) -> Bool {
  every name: Text {
    not now.has_page_of(name, cell)
      and not ((batch.by_series.has(name) or not now.series.has(name))
        and was.has_page_of(name, cell))
  }
}

// Are this many cells in a row spare, within the file as it was?
pub spec fn has_spare_stretch(size: Int, batch: Batch, was: Catalog, now: Catalog) -> Bool {
  opaque
  any start in 0..was.end {
    start + size <= was.end
      and every cell in start..start + size { is_spare(cell, batch, was, now) }
  }
}

// A new run of this size would have done for the series. It holds the readings that needed a place,
// and half of the room that the series was given beyond them.
pub spec fn suitable_size(name: Str, batch: Batch, was: Catalog, now: Catalog) -> Int {
  one = now.series.get(name) else return 0
  last = one.layout.runs.last() else return 0
  readings = if was.would_move(name) {
    one.layout.cells().size
  } else {
    min(batch.readings_of(name).size, last.used)
  }

  in_pages(readings + (last.size - last.used) / 2)
}

// A file of this size ends with the series, and no spare pages would have done for it.
pub spec fn grew_for(name: Str, end: Int, batch: Batch, was: Catalog, now: Catalog) -> Bool {
  now.has_page_of(name, end - 1)
    and not has_spare_stretch(suitable_size(name, batch, was, now), batch, was, now)
}

pub spec fn offers_every_spare_cell(free: Space, batch: Batch, was: Catalog, now: Catalog) -> Bool {
  every cell in 0..free.end { free.is_free(cell) or not is_spare(cell, batch, was, now) }
}

pub proof fn no_gap_means_no_stretch(
  free: Space,
  size: Int,
  batch: Batch,
  was: Catalog,
  now: Catalog,
) {
  require offers_every_spare_cell(free, batch, was, now) and was.end <= free.end
  require size > 0 and not free.has_gap_of(size)
  claim not has_spare_stretch(size, batch, was, now)

  prove every start in 0..was.end {
    not (start + size <= was.end and every cell in start..start + size { free.is_free(cell) })
  } by {
    if every cell in start..start + size { free.is_free(cell) } {
      space.free_stretch_is_in_a_gap(free, start, size)
    }
  }
}

// A longer stretch is no easier to find, once more pages are in use.
pub proof fn stretches_only_shrink(
  size: Int,
  longer: Int,
  batch: Batch,
  was: Catalog,
  now: Catalog,
  later: Catalog,
) {
  require size <= longer
  require every cell in 0..was.end {
    is_spare(cell, batch, was, now) or not is_spare(cell, batch, was, later)
  }

  claim has_spare_stretch(size, batch, was, now) or not has_spare_stretch(longer, batch, was, later)
}
