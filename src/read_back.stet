// The first rule, that a series reads back complete and in order, in terms of a catalog and an
// image of the file of pages. `add`, `merge` and `set` in store.stet claim it of the real writes.
// Nothing here is compiled.
import crc
import ./batch { Batch }
import ./catalog { Catalog }
import ./checksums
import ./image { byte_at, contents }
import ./layout { cells_of }
import ./pages
import ./plan { Plan }
import ./readings { Reading, encoded, rise }
import ./revision { Revision }

// What reading the series gives.
pub spec fn stored(catalog: Catalog, held: [u8], name: Str) -> [u8] {
  contents(held, catalog.history(name).cells)
}

pub spec fn is_intact(catalog: Catalog, held: [u8], name: Str) -> Bool {
  crc.crc32_of(0, stored(catalog, held, name)) == catalog.history(name).checksum
}

// The series reads as these readings, which are in order and end when the catalog says they do.
pub spec fn reads_as(catalog: Catalog, held: [u8], name: Str, readings: [Reading]) -> Bool {
  stored(catalog, held, name) == encoded(readings)
    and rise(readings)
    and readings.last()?.time == catalog.last_time(name)
}

// The two images differ only in bytes that aren't part of a reading.
pub spec fn keeps_readings(saved: Catalog, before: [u8], after: [u8]) -> Bool {
  every at in 0..max(before.size, after.size) {
    saved.has_no_reading_in(at, at + 1) or byte_at(after, at) == byte_at(before, at)
  }
}

// Every step of the plan has been written, and the readings of `saved` are all still there.
pub spec fn carries_out(plan: Plan, saved: Catalog, before: [u8], after: [u8]) -> Bool {
  keeps_readings(saved, before, after)
    and every step in plan.steps { pages.is_written(step, before, after) }
}

// Every series has the readings that it had, and is intact just if it was.
pub spec fn reads_the_same(saved: Catalog, before: [u8], next: Catalog, after: [u8]) -> Bool {
  every name: Text {
    stored(next, after, name) == stored(saved, before, name)
      and is_intact(next, after, name) == is_intact(saved, before, name)
  }
}

// Every series has its old readings and then the batch's, and is intact just if it was.
pub spec fn has_added(
  batch: Batch,
  saved: Catalog,
  before: [u8],
  next: Catalog,
  after: [u8],
) -> Bool {
  every name: Text {
    stored(next, after, name) == stored(saved, before, name) + encoded(batch.readings_of(name))
      and is_intact(next, after, name) == is_intact(saved, before, name)
  }
}

// Every series reads as the revision says, and one that wasn't dropped is intact just if it was.
pub spec fn has_revised(
  revision: Revision,
  saved: Catalog,
  before: [u8],
  next: Catalog,
  after: [u8],
) -> Bool {
  every name: Text {
    is_intact(next, after, name) == (revision.dropped.has(name) or is_intact(saved, before, name))
      and every was: List<Reading> {
        if reads_as(saved, before, name, was) {
          now = revision.readings_after(name, was)
          stored(next, after, name) == encoded(now) and next.last_time(name) == now.last()?.time
        }
      }
  }
}

// Until the catalog is switched, every series reads as it did, whatever has been written elsewhere.
pub proof fn survives_a_kill(saved: Catalog, before: [u8], after: [u8], name: Str) {
  require keeps_readings(saved, before, after)
  claim stored(saved, after, name) == stored(saved, before, name)
}

// Once every step is written, the new catalog reads the old readings and then the new ones.
proof fn survives_the_switch(
  plan: Plan,
  batch: Batch,
  saved: Catalog,
  next: Catalog,
  before: [u8],
  after: [u8],
) {
  require plan.adds(batch, saved, next) and carries_out(plan, saved, before, after)
  claim has_added(batch, saved, before, next, after)

  prove every name: Text {
    stored(next, after, name) == stored(saved, before, name) + encoded(batch.readings_of(name))
      and is_intact(next, after, name) == is_intact(saved, before, name)
  } by {
    survives_a_kill(saved, before, after, name)

    // The checksum is carried on over the new readings, and never worked out again.
    crc.crc32_of_concatenation(0, stored(saved, before, name), encoded(batch.readings_of(name)))
    checksums.stay_apart(
      crc.crc32_of(0, stored(saved, before, name)),
      saved.history(name).checksum,
      encoded(batch.readings_of(name)),
    )
    if batch.by_series.get(name) is some(arrivals)
        and plan.steps.find_where(
          step => step.appends(arrivals, saved.history(name), next.history(name))
        ) is some(i) {
      step = plan.steps[i]
      image.contents_of_joined(after, saved.history(name).cells, cells_of(step.transfer.target))
    }
  }
}

// The rest say what comes of carrying out the plan of an `add`, of a `merge` and of a `set`.
pub proof fn adding_appends(plan: Plan, batch: Batch, saved: Catalog, next: Catalog) {
  require plan.adds(batch, saved, next)
  claim every before: List<u8> {
    every after: List<u8> {
      if carries_out(plan, saved, before, after) { has_added(batch, saved, before, next, after) }
    }
  } by {
    if carries_out(plan, saved, before, after) {
      survives_the_switch(plan, batch, saved, next, before, after)
    }
  }
}

// `kept` is the saved catalog without the series that the merge drops.
pub proof fn adding_revises(
  plan: Plan,
  revision: Revision,
  saved: Catalog,
  kept: Catalog,
  next: Catalog,
) {
  require plan.adds(revision.batch, kept, next)
  require every name: Text {
    if revision.dropped.has(name) {
      not kept.series.has(name)
    } else {
      kept.series.get(name) == saved.series.get(name)
    }
  }

  require every name: Text {
    next.last_time(name)
      == (revision.batch.readings_of(name).last()?.time else kept.last_time(name))
  }

  claim every before: List<u8> {
    every after: List<u8> {
      if carries_out(plan, saved, before, after) {
        has_revised(revision, saved, before, next, after)
      }
    }
  }

  prove every before: List<u8> {
    every after: List<u8> {
      if carries_out(plan, saved, before, after) {
        has_added(revision.batch, kept, before, next, after)
      }
    }
  } by {
    if carries_out(plan, saved, before, after) {
      prove keeps_readings(kept, before, after)
      survives_the_switch(plan, revision.batch, kept, next, before, after)
    }
  }

  prove every name: Text {
    every was: List<Reading> {
      encoded(was + revision.batch.readings_of(name))
        == encoded(was) + encoded(revision.batch.readings_of(name))
    }
  } by {
    readings.encoded_of_joined(was, revision.batch.readings_of(name))
  }
}

pub proof fn moving_keeps(plan: Plan, saved: Catalog, next: Catalog) {
  require plan.only_moves(saved, next)
  claim every before: List<u8> {
    every after: List<u8> {
      if carries_out(plan, saved, before, after) { reads_the_same(saved, before, next, after) }
    }
  }
}
