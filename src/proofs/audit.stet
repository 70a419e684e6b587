// The audit compares the runs as one list. These lemmas relate that list to the series.
part of audit

spec fn all_runs(entries: [MapEntry<Text, Series>]) -> [Run] {
  entries.flat_map(entry => entry.value.layout.runs)
}

spec fn list_is_apart(runs: [Run]) -> Bool {
  every i in 0..runs.size {
    every j in 0..i { runs[j].is_apart_from(runs[i]) }
  }
}

spec fn lists_are_apart(first: [Run], second: [Run]) -> Bool {
  every a in first {
    every b in second { a.is_apart_from(b) }
  }
}

spec fn entries_are_apart(entries: [MapEntry<Text, Series>]) -> Bool {
  every i in 0..entries.size {
    list_is_apart(entries[i].value.layout.runs) and every j in 0..i {
      lists_are_apart(entries[j].value.layout.runs, entries[i].value.layout.runs)
    }
  }
}

proof fn all_runs_are_apart(entries: [MapEntry<Text, Series>]) {
  claim list_is_apart(all_runs(entries)) == entries_are_apart(entries)

  if entries.last() is some(last) {
    earlier = entries[..entries.size - 1]
    all_runs_are_apart(earlier)
    prove lists_are_apart(all_runs(earlier), last.value.layout.runs) == every entry in earlier {
      lists_are_apart(entry.value.layout.runs, last.value.layout.runs)
    }
  }
}
