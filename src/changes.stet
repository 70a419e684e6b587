// What a merge's edits do to one series' readings.
import ./edits { Edit, is_merged }
import ./readings { Reading, rise }

// An edit that isn't skipped. `was` is none if it adds a reading, and `now` if it withdraws one.
pub data Change { time: Moment, was: F64?, now: F64?, line_number: Int }

// The series has this very value at that time, or has no reading then if it's none.
spec fn has_at(stored: [Reading], time: Moment, value: F64?) -> Bool {
  if value is some(wanted) {
    any reading in stored { reading.time == time and identical(reading.value, wanted) }
  } else {
    every reading in stored { reading.time != time }
  }
}

// The series is already as the edit asks.
pub spec fn agrees(stored: [Reading], time: Moment, asked: Edit) -> Bool {
  if asked.value is some(value) {
    stored.has(Reading { time, value })
  } else {
    has_at(stored, time, none)
  }
}

// Each change has a time of its own, and starts from what's stored then.
pub spec fn start_from(changes: [Change], stored: [Reading]) -> Bool {
  (every change in changes { has_at(stored, change.time, change.was) })
    and every i in 0..changes.size {
      every j in 0..i { changes[j].time != changes[i].time }
    }
}

// There's a change for each edit that doesn't agree with what's stored, and no other.
pub spec fn answer(changes: [Change], stored: [Reading], edits: Map<Moment, Edit>) -> Bool {
  (every change in changes {
    edits.get(change.time) is some(asked)
      and identical(asked.value, change.now)
      and not agrees(stored, change.time, asked)
  })
    and every time, asked in edits {
      agrees(stored, time, asked) or any change in changes { change.time == time }
    }
}

pub spec fn lead_to(changes: [Change], stored: [Reading], merged: [Reading]) -> Bool {
  rise(merged) and every reading: Reading {
    merged.has(reading)
      == ((any change in changes { change.time == reading.time and change.now == reading.value })
        or stored.has(reading) and every change in changes { change.time != reading.time })
  }
}

// No proof calls this lemma or the next, since each is a result in itself. This one holds the terms
// above to `is_merged`, which is worded without them, so a slip in one of them shows up here.
pub proof fn carry_out_the_edits(
  changes: [Change],
  was: [Reading],
  edits: Map<Moment, Edit>,
  now: [Reading],
) {
  require rise(was) and answer(changes, was, edits) and lead_to(changes, was, now)
  claim is_merged(was, edits, now)
}

// Once some edits have been merged, each of them would be skipped. No value that's parsed is NaN.
pub proof fn merged_edits_agree(was: [Reading], edits: Map<Moment, Edit>, now: [Reading]) {
  require is_merged(was, edits, now)
  require every reading in now { not reading.value.is_nan() }
  require every _, asked in edits {
    if asked.value is some(value) { not value.is_nan() }
  }

  claim every time, asked in edits { agrees(now, time, asked) }
}

fn value_at(stored: [Reading], time: Moment) -> F64? {
  proved require rise(stored)
  claim has_at(stored, time, result)

  found = try stored.get(stored.partition_point(reading => reading.time < time))
  if found.time == time { found.value } else { none }
}

// Returns the edits that differ from what's stored, in the order of their lines.
pub fn find(stored: [Reading], edits: Map<Moment, Edit>) -> List<Change> {
  proved require rise(stored)
  claim start_from(result, stored) and answer(result, stored, edits)

  var changes = List<Change>()
  for time, asked in edits {
    invariant every change in changes {
      not _rest.has(change.time)
        and edits.get(change.time) is some(seen)
        and identical(seen.value, change.now)
        and not agrees(stored, change.time, seen)
    }

    was = value_at(stored, time)
    if was != asked.value {
      changes.push(Change { time, was, now: asked.value, line_number: asked.line_number })
    }
  }

  changes
}

// Returns the readings as they are after the changes, oldest first.
pub fn apply(stored: [Reading], changes: [Change]) -> List<Reading> {
  proved require rise(stored) and start_from(changes, stored)
  claim lead_to(changes, stored, result)
  claim every reading in result {
    (any had in stored { had.time == reading.time })
      or any change in changes { change.time == reading.time }
  }

  var outdated = Set<Moment>(), arriving = List<Reading>()
  for i, change in changes {
    invariant every time: Moment {
      outdated.has(time) == any done in changes[..i] { done.time == time and done.was is not none }
    }

    invariant every reading in arriving {
      any done in changes[..i] {
        done.time == reading.time and identical(done.now, some(reading.value))
      }
    }

    invariant every done in changes[..i] {
      done.now is none or has_at(arriving, done.time, done.now)
    }

    if change.was is not none { outdated.add(change.time) }
    if change.now is some(value) { arriving.push(Reading { time: change.time, value }) }
  }

  kept = stored.filter(reading => not outdated.has(reading.time))
  prove every reading in kept {
    every change in changes { change.time != reading.time }
  }

  in_order(kept + arriving)
}

spec fn times_differ(readings: [Reading]) -> Bool {
  every i in 0..readings.size {
    every j in 0..i { readings[j].time != readings[i].time }
  }
}

fn in_order(take readings: List<Reading>) -> List<Reading> {
  proved require times_differ(readings)
  claim rise(result) and is_permutation(result, old readings)

  readings.sort_by(reading => reading.time)
  readings
}
