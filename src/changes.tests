fn at(hour: Int) -> Moment { Moment.epoch() + 1h * hour }

// A picture has a character for each hour. A digit is a value, `-` withdraws one and `.` is
// nothing.
fn edits_in(picture: Str) -> Map<Moment, Edit> {
  var edits = Map<Moment, Edit>()
  for hour, c in reverse picture.bytes {
    value = c.to_digit(10).map(digit => F64(digit))
    if c != '.' {
      edits[at(hour)] = Edit { value, line_number: edits.size + 1 }
    }
  }

  edits
}

fn readings_in(picture: Str) -> List<Reading> {
  edits_in(picture).filter_map((time, asked) => Reading { time, value: try asked.value }).reversed()
}

test "edits add, replace and withdraw readings anywhere, and those that agree are skipped" {
  (before, asked, after, count) = each(
    (".....", "1.2.3", "1.2.3", 3),
    (".1.2.", "3.4.5", "31425", 3),
    (".1.2.", ".1.2.", ".1.2.", 0),
    (".1.2.", "-.-.-", ".1.2.", 0),
    ("12345", "-9.4-", ".934.", 3),
    (".1.2.", ".-.-.", ".....", 2),
  )
  changes = find(readings_in(before), edits_in(asked))
  expect changes.size == count and changes.map(change => change.line_number).is_sorted()
  expect apply(readings_in(before), changes) == readings_in(after)
}

test "negative zero agrees with zero" {
  expect find([Reading { time: at(0), value: -0.0 }], edits_in("0")).is_empty()
}
