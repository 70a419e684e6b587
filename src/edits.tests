import time

fn parse(lines: [Str], may_replace: Bool) -> Edits {
  var edits = Edits.new(may_replace)
  for i, line in lines { edits.add_line("{line}\n", i + 1, Moment.epoch()) }
  edits
}

test "lines may come in any order, and the first of those that agree is kept" {
  edits = parse(
    [
      "bella 1970-01-01T06:00:00Z 11.5",
      "",
      "bella 1970-01-01T05:00:00Z 0",
      "bella 1970-01-01T07:00:00+01:00 11.50",
      "bella 1970-01-01T05:00:00.0000001Z -0",
      "daisy 1970-01-01T06:00:00Z 9",
    ],
    each(false, true),
  )
  expect edits.line_count == 5 and edits.by_series.keys() == ["bella", "daisy"]
  expect edits.by_series["bella"] == Map.of_pairs([
    (Moment.epoch() + 6h, Edit { value: 11.5, line_number: 1 }),
    (Moment.epoch() + 5h, Edit { value: 0.0, line_number: 3 }),
  ])
}

test "a dash is a bad value unless readings may be replaced" {
  line = "bella 1970-01-01T06:00:00Z -"
  expect parse([line], may_replace: false) fails LineError.bad_value
  expect parse([line, line], may_replace: true).by_series["bella"].values()
    == [Edit { value: none, line_number: 1 }]
}

test "two lines that disagree are refused, even if readings may be replaced" {
  (first, second) = each(("1", "2"), ("-", "0"), ("0", "-"))
  expect parse(
    ["bella 1970-01-01T06:00:00Z {first}", "bella 1970-01-01T06:00:00Z {second}"],
    may_replace: true,
  ) fails LineError.conflict
}

// From 1970 to the end of the year 9999.
type Second = Int where 0 <= it <= 253_402_300_799

test "whatever the machine's clock says, a withdrawal is taken, and a value at most a day ahead" (
  taken_at: Second,
  now: Second,
) {
  (at, clock) = (Moment.from_seconds(taken_at), Moment.from_seconds(now))
  (may_replace, value) = (each(false, true), each("-", "1", "-1"))
  line = "bella {time.Timestamp.of(at)} {value}\n"
  var edits = Edits.new(may_replace)
  if may_replace and value == "-" {
    edits.add_line(line, 1, clock)
    expect edits.by_series["bella"] == Map.of_pairs([(at, Edit { value: none, line_number: 1 })])
  } else if taken_at - now > 86_400 {
    expect edits.add_line(line, 1, clock) fails LineError.in_future
  } else if value != "-" {
    expect edits.add_line(line, 1, clock) succeeds
  }
}
