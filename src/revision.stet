// What a merge asks of the catalog.
import ./batch { Batch }
import ./catalog { Catalog }
import ./readings { Reading }

// A series that changes at or before its last reading can't be written in place, so it's dropped,
// and any readings that it still has come again in the batch.
pub data Revision {
  batch: Batch = Batch.new(),
  dropped: Set<Text> = Set(),
  only_corrected: Set<Text> = Set(),  // These gain no reading, and so don't become active.
}

pub spec fn Revision.readings_after(self, name: Str, was: [Reading]) -> [Reading] {
  if @dropped.has(name) { @batch.readings_of(name) } else { was + @batch.readings_of(name) }
}

pub spec fn Revision.omits(self, name: Str) -> Bool {
  not @dropped.has(name) and @batch.readings_of(name).is_empty()
}

pub spec fn Revision.treats_alike(self, name: Str, other: Revision) -> Bool {
  @dropped.has(name) == other.dropped.has(name)
    and identical(@batch.readings_of(name), other.batch.readings_of(name))
}

// Would it append a reading that isn't after the series' last?
pub spec fn Revision.is_late(self, name: Str, catalog: Catalog) -> Bool {
  not @dropped.has(name)
    and catalog.last_time(name) is some(last)
    and @batch.readings_of(name).first() is some(first)
    and first.time <= last
}
