// Compares a merge's edits with the store, and decides what has to be written. It only reads.
import ./catalog { Catalog }
import ./changes { Change }
import ./edits { Edit, Edits, is_merged }
import ./read_back { is_intact, reads_as }
import ./readings { Reading, rise }
import ./revision { Revision }
import ./store { Snapshot }

// How many lines did each thing.
pub data Tally { added: Int = 0, replaced: Int = 0, withdrawn: Int = 0, skipped: Int }

pub data Merge { revision: Revision, tally: Tally }

// A line's value differs from the stored one, and it may not replace that.
pub data Conflict { line_number: Int, name: Text, time: Moment, stored: F64, given: F64 }

// Counts lines that turned out not to be skipped.
fn Tally.count(edit self, changed: [Change]) {
  @skipped -= changed.size
  @added += changed.count(change => change.was is none)
  @withdrawn += changed.count(change => change.now is none)
  @replaced += changed.count(change => change.was is not none and change.now is not none)
}

fn first_conflict(name: Str, changed: [Change]) -> Conflict? {
  claim (result is none) == every change in changed { change.was is none or change.now is none }

  for change in changed {
    if change.was is some(stored) and change.now is some(given) {
      return Conflict { line_number: change.line_number, name, time: change.time, stored, given }
    }
  }

  none
}

// A series isn't read if all of its edits come after its last reading, so then it may be damaged.
fn readings_to_compare(snapshot: Snapshot, name: Str, by_time: Map<Moment, Edit>) -> List<Reading> {
  claim if succeeds {
    rise(result)
      and if result.last() is some(last) {
        last.time == snapshot.catalog.last_time(name)
      } else {
        if snapshot.catalog.last_time(name) is some(last_time) {
          every time, _ in by_time { time > last_time }
        }
      }
  }

  claim every held: List<u8> {
    if succeeds and snapshot.holds(held) and not result.is_empty() {
      is_intact(snapshot.catalog, held, name) and every was: List<Reading> {
        if reads_as(snapshot.catalog, held, name, was) { identical(result, was) }
      }
    }
  }

  reaches_back = snapshot.catalog.series.get(name) is some(series)
    and by_time.any((time, _) => time <= series.pace.last_time())
  if reaches_back { snapshot.readings(name) } else { [] }
}

// A series is rewritten if it changes at or before its last reading, and otherwise appended to.
fn include(edit revision: Revision, name: Str, stored: [Reading], changed: [Change]) {
  proved require revision.omits(name) and rise(stored) and changes.start_from(changed, stored)
  claim every other: Text { other == name or revision.treats_alike(other, old revision) }
  claim if revision.dropped.has(name) {
    not stored.is_empty() and changes.lead_to(changed, stored, revision.batch.readings_of(name))
  } else {
    changes.lead_to(changed, [], revision.batch.readings_of(name))
      and (every change in changed {
        every had in stored { had.time < change.time }
      })
      and every reading in revision.batch.readings_of(name) {
        any change in changed { change.time == reading.time }
      }
  }

  is_rewritten = stored.last() is some(last) and changed.any(change => change.time <= last.time)
  if is_rewritten { revision.dropped.add(name) }
  if changed.all(change => change.was is not none) { revision.only_corrected.add(name) }
  written = changes.apply(if is_rewritten { stored } else { [] }, changed)
  if not written.is_empty() { revision.batch.put(name, written) }
}

// Adds one series' edits to the revision, and returns those that aren't skipped.
fn resolve_series(
  edit revision: Revision,
  snapshot: Snapshot,
  name: Str,
  by_time: Map<Moment, Edit>,
) -> List<Change> {
  proved require revision.omits(name)
  claim every other: Text { other == name or revision.treats_alike(other, old revision) }
  claim not revision.is_late(name, snapshot.catalog)
  claim if succeeds and result.is_empty() { revision.omits(name) }
  claim every held: List<u8> {
    if snapshot.holds(held) and revision.dropped.has(name) {
      is_intact(snapshot.catalog, held, name)
    }
  }

  claim every held: List<u8> {
    every was: List<Reading> {
      if succeeds and snapshot.holds(held) and reads_as(snapshot.catalog, held, name, was) {
        changes.start_from(result, was)
          and changes.answer(result, was, by_time)
          and changes.lead_to(result, was, revision.readings_after(name, was))
      }
    }
  }

  stored = readings_to_compare(snapshot, name, by_time)
  changed = changes.find(stored, by_time)
  if not changed.is_empty() { include(edit revision, name, stored, changed) }
  changed
}

// The revision does what the edits ask of a series that has the readings `was`.
spec fn serves(revision: Revision, edits: Edits, name: Str, was: [Reading]) -> Bool {
  by_time = edits.by_series.get(name) else return revision.omits(name)
  is_merged(was, by_time, revision.readings_after(name, was))
    and (revision.omits(name)
      or any time, asked in by_time { not changes.agrees(was, time, asked) })
}

spec fn loses_nothing(revision: Revision, name: Str, was: [Reading]) -> Bool {
  every reading: Reading {
    revision.readings_after(name, was).has(reading) or not was.has(reading)
  }
}

// The revision serves every series, and loses no reading unless the edits may replace them. It
// drops no damaged series, which would then get a new checksum.
pub spec fn is_faithful(revision: Revision, edits: Edits, saved: Catalog, held: [u8]) -> Bool {
  every name: Text {
    (is_intact(saved, held, name) or not revision.dropped.has(name)) and every was: List<Reading> {
      if reads_as(saved, held, name, was) {
        serves(revision, edits, name, was)
          and (edits.may_replace or loses_nothing(revision, name, was))
      }
    }
  }
}

pub fn resolve(edits: Edits, snapshot: Snapshot) -> Merge {
  claim every held: List<u8> {
    if succeeds and snapshot.holds(held) {
      is_faithful(result.revision, edits, snapshot.catalog, held)
    }
  }

  claim never uses files except [Snapshot.read]
  claim before Snapshot.read(_, name) { edits.by_series.has(name) }
  claim if succeeds {
    every name: Text {
      not result.revision.is_late(name, snapshot.catalog)
        and (edits.by_series.has(name) or result.revision.omits(name))
    }
  }

  var revision = Revision {}, tally = Tally { skipped: edits.line_count }
  var conflicts = List<Conflict>(), first_lines = Map<Text, Int>()
  for name, by_time in edits.by_series {
    invariant every other: Text {
      not revision.is_late(other, snapshot.catalog)
        and (edits.by_series.has(other) and not _rest.has(other) or revision.omits(other))
    }

    invariant every held: List<u8> {
      every other: Text {
        if snapshot.holds(held) and revision.dropped.has(other) {
          is_intact(snapshot.catalog, held, other)
        }
      }
    }

    invariant every held: List<u8> {
      every other: Text {
        every was: List<Reading> {
          if snapshot.holds(held)
              and not _rest.has(other)
              and reads_as(snapshot.catalog, held, other, was) {
            serves(revision, edits, other, was)
              and (edits.may_replace
                or not conflicts.is_empty()
                or loses_nothing(revision, other, was))
          }
        }
      }
    }

    changed = resolve_series(edit revision, snapshot, name, by_time)
    if changed.is_empty() { continue }
    if not edits.may_replace and first_conflict(name, changed) is some(conflict) {
      conflicts.push(conflict)  // It has to wait, since damage in a later series comes first.
    }

    tally.count(changed)
    first_lines[name] = changed[0].line_number
  }

  if conflicts.min_by(conflict => conflict.line_number) is some(first) { fail first }

  // The order of the series decides which room each gets, so skipped lines mustn't affect it.
  revision.batch.sort_by_rank(first_lines)
  Merge { revision, tally }
}
