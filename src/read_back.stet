// The first rule, that a series reads back complete and in order, in terms of a catalog and an
// image of the file of pages. `store.add` claims it of the real writes. Nothing here is compiled.
import crc
import ./batch { Batch }
import ./catalog { Catalog, Plan, Step }
import ./image { byte_at, contents }
import ./layout { cells_of }
import ./pages
import ./readings { cell_bytes, encoded }

// What reading the series gives.
pub spec fn stored(catalog: Catalog, held: [u8], name: Str) -> [u8] {
  contents(held, catalog.history(name).cells)
}

pub spec fn is_intact(catalog: Catalog, held: [u8], name: Str) -> Bool {
  crc.crc32_of(0, stored(catalog, held, name)) == catalog.history(name).checksum
}

// The two images differ only in bytes that aren't part of a reading.
pub spec fn keeps_readings(saved: Catalog, before: [u8], after: [u8]) -> Bool {
  every at in 0..max(before.size, after.size) {
    saved.has_no_reading_in(at, at + 1) or byte_at(after, at) == byte_at(before, at)
  }
}

// Every series has its old readings and then the batch's, and one that was intact still is.
pub spec fn has_added(
  batch: Batch,
  saved: Catalog,
  before: [u8],
  next: Catalog,
  after: [u8],
) -> Bool {
  every name: Text {
    stored(next, after, name) == stored(saved, before, name) + encoded(batch.readings_of(name))
      and (is_intact(next, after, name) or not is_intact(saved, before, name))
  }
}

// Until the catalog is switched, every series reads as it did, whatever has been written elsewhere.
pub proof fn survives_a_kill(saved: Catalog, before: [u8], after: [u8], name: Str) {
  require keeps_readings(saved, before, after)
  claim stored(saved, after, name) == stored(saved, before, name)
}

// Once every step is written, the new catalog reads the old readings and then the new ones.
pub proof fn survives_the_switch(
  plan: Plan,
  batch: Batch,
  saved: Catalog,
  next: Catalog,
  before: [u8],
  after: [u8],
) {
  require plan.adds(batch, saved, next)
  require keeps_readings(saved, before, after)
  require every step in plan.steps { pages.is_written(step, before, after) }
  claim has_added(batch, saved, before, next, after)

  prove every name: Text {
    stored(next, after, name) == stored(saved, before, name) + encoded(batch.readings_of(name))
      and (is_intact(next, after, name) or not is_intact(saved, before, name))
  } by {
    survives_a_kill(saved, before, after, name)

    // The checksum is carried on over the new readings, and never worked out again.
    crc.crc32_of_concatenation(0, stored(saved, before, name), encoded(batch.readings_of(name)))
    if batch.by_series.get(name) is some(arrivals)
        and plan.steps.find_where(
          step => step.appends(arrivals, saved.history(name), next.history(name))
        ) is some(i) {
      step = plan.steps[i]
      image.contents_of_joined(after, saved.history(name).cells, cells_of(step.transfer.target))
    }
  }
}
