import time

fn parse(lines: [Str]) -> Batch {
  now = time.parse("2026-03-01T00:00:00Z") else panic("a valid time")
  var batch = Batch.new()
  for line in lines { batch.add_line("{line}\n", now) }
  batch
}

fn lines_of(batch: Batch, name: Str) -> List<Text> {
  batch.by_series[name].readings.map(reading => "{reading}")
}

test "lines are grouped by series, and times become UTC" {
  batch = parse([
    "bella 2026-01-01T06:00:00Z 11.50",
    "",
    "  daisy\t2026-01-01T05:00:00.25Z  -3 ",
    "bella 2026-01-01T19:00:00+01:00 9",
  ])
  expect batch.by_series.size == 2
  expect lines_of(batch, "bella") == ["2026-01-01T06:00:00Z 11.5", "2026-01-01T18:00:00Z 9"]
  expect lines_of(batch, "daisy") == ["2026-01-01T05:00:00.25Z -3"]
}

test "each kind of bad line is refused" {
  expect parse(["bella 2026-01-01T06:00:00Z"]) fails LineError.wrong_fields
  expect parse(["bella 2026-01-01T06:00:00Z 1 2"]) fails LineError.wrong_fields
  expect parse(["bel\u{1b}la 2026-01-01T06:00:00Z 1"]) fails LineError.bad_name
  expect parse(["bella 2026-02-30T06:00:00Z 1"]) fails LineError.bad_time
  expect parse([
    "bella 2026-01-01T06:00:00Z {each("x", "nan", "inf", "1e999")}",
  ]) fails LineError.bad_value

  var batch = Batch.new()
  expect batch.add_line([0xff, '\n'], Moment.epoch()) fails LineError.not_utf8
}

test "a line with no newline is refused for that, unless it would be skipped" {
  var batch = Batch.new()
  now = Moment.from_seconds(2_000_000_000)
  expect batch.add_line(
    each("bella 2026-01-01T06:00:00Z 1\r", "bella soon 1", "bel\u{1b}la"),
    now,
  ) fails LineError.unfinished
  expect batch.add_line("ros\u{e9}".bytes[..4], now) fails LineError.unfinished
  expect batch.add_line(each("", "\r", " \t", "\u{feff} \u{feff}", "\u{a0}"), now) succeeds
  expect batch.by_series.is_empty()
}

test "a time may be a day ahead and no more" {
  expect parse(["bella 2026-03-02T00:00:00Z 1"]) succeeds
  expect parse(["bella 2026-03-02T00:00:01Z 1"]) fails LineError.in_future
}

test "a series' times have to rise" {
  expect parse([
    "bella 2026-01-01T06:00:00Z 1",
    "bella 2026-01-01T0{each(5, 6)}:00:00Z 2",
  ]) fails LineError.out_of_order
}

table Piece        | text: Str  | is_refused: Bool {
  letter           | "a"        | false
  accented         | "\u{e9}"   | false
  combining_accent | "\u{301}"  | false
  non_joiner       | "\u{200c}" | false
  joiner           | "\u{200d}" | false
  soft_hyphen      | "\u{ad}"   | true
  zero_width_space | "\u{200b}" | true
  word_joiner      | "\u{2060}" | true
  mark             | "\u{feff}" | true
}

test "a name is refused if it hides a character anywhere, and otherwise kept byte for byte" (
  pieces: List<Piece>,
  is_indented: Bool,
) {
  all = pieces + [Piece.letter]
  for turn in 0..all.size {
    written = all[turn..] + all[..turn]
    indent = if is_indented { " " } else { "" }
    line = "{indent}{written.map(piece => piece.text).join("")} 2026-01-01T06:00:00Z 1"

    // Only the marks that begin the line aren't part of the name.
    start = written.find_where(piece => is_indented or piece != :mark) else panic("it has a letter")
    name = written[start..]
    if name.any(piece => piece.is_refused) {
      expect parse([line]) fails LineError.invisible_in_name
    } else {
      expect parse([line]).by_series.keys() == [name.map(piece => piece.text).join("")]
    }
  }
}
