// Compares a merge's edits with the store, and decides what has to be written. It only reads.
import ./catalog { Revision }
import ./changes { Change }
import ./edits { Edit, Edits }
import ./readings { Reading }
import ./store { Snapshot }

// How many lines did each thing.
pub data Tally { added: Int = 0, replaced: Int = 0, withdrawn: Int = 0, skipped: Int }

pub data Merge { revision: Revision, tally: Tally }

// A line's value differs from the stored one, and it may not replace that.
pub data Conflict { line_number: Int, name: Text, time: Moment, stored: F64, given: F64 }

// Counts lines that turned out not to be skipped.
fn Tally.count(edit self, changed: [Change]) {
  @skipped -= changed.size
  @added += changed.count(change => change.was is none)
  @withdrawn += changed.count(change => change.now is none)
  @replaced += changed.count(change => change.was is not none and change.now is not none)
}

fn first_conflict(name: Str, changed: [Change]) -> Conflict? {
  for change in changed {
    if change.was is some(stored) and change.now is some(given) {
      return Conflict { line_number: change.line_number, name, time: change.time, stored, given }
    }
  }

  none
}

// A series isn't read if all of its edits come after its last reading, so then it may be damaged.
fn readings_to_compare(snapshot: Snapshot, name: Str, by_time: Map<Moment, Edit>) -> List<Reading> {
  reaches_back = snapshot.catalog.series.get(name) is some(series)
    and by_time.any((time, _) => time <= series.pace.last_time())
  if reaches_back { snapshot.readings(name) } else { [] }
}

// A series is rewritten only if it changes at or before its last reading. Otherwise it's appended
// to.
fn include(edit revision: Revision, name: Str, stored: [Reading], changed: [Change]) {
  is_rewritten = stored.last() is some(last) and changed.any(change => change.time <= last.time)
  if is_rewritten { revision.dropped.add(name) }
  if changed.all(change => change.was is not none) { revision.only_corrected.add(name) }
  written = changes.apply(if is_rewritten { stored } else { [] }, changed)
  if not written.is_empty() { revision.batch.put(name, written) }
}

pub fn resolve(edits: Edits, snapshot: Snapshot) -> Merge {
  var revision = Revision {}, tally = Tally { skipped: edits.line_count }
  var conflicts = List<Conflict>(), first_lines = Map<Text, Int>()
  for name, by_time in edits.by_series {
    stored = readings_to_compare(snapshot, name, by_time)
    changed = changes.find(stored, by_time)
    if changed.is_empty() { continue }
    if not edits.may_replace and first_conflict(name, changed) is some(conflict) {
      conflicts.push(conflict)  // It has to wait, since damage in a later series comes first.
      continue
    }

    include(edit revision, name, stored, changed)
    tally.count(changed)
    first_lines[name] = changed[0].line_number
  }

  if conflicts.min_by(conflict => conflict.line_number) is some(first) { fail first }

  // The order of the series decides which room each gets, so skipped lines mustn't affect it.
  revision.batch.sort_by_rank(first_lines)
  Merge { revision, tally }
}
