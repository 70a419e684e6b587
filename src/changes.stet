// What a merge's edits do to one series' readings.
import ./edits { Edit }
import ./readings { Reading }

// An edit that isn't skipped. `was` is none if it adds a reading, and `now` if it withdraws one.
pub data Change { time: Moment, was: F64?, now: F64?, line_number: Int }

fn value_at(stored: [Reading], time: Moment) -> F64? {
  found = try stored.get(stored.partition_point(reading => reading.time < time))
  if found.time == time { found.value } else { none }
}

// Returns the edits that differ from what's stored, in the order of their lines.
pub fn find(stored: [Reading], edits: Map<Moment, Edit>) -> List<Change> {
  var changes = List<Change>()
  for time, asked in edits {
    was = value_at(stored, time)
    if was != asked.value {
      changes.push(Change { time, was, now: asked.value, line_number: asked.line_number })
    }
  }

  changes
}

// Returns the readings as they are after the changes, oldest first.
pub fn apply(stored: [Reading], changes: [Change]) -> List<Reading> {
  var outdated = Set<Moment>(), arriving = List<Reading>()
  for change in changes {
    if change.was is not none { outdated.add(change.time) }
    if change.now is some(value) { arriving.push(Reading { time: change.time, value }) }
  }

  var merged = stored.filter(reading => not outdated.has(reading.time)) + arriving
  merged.sort_by(reading => reading.time)
  merged
}
