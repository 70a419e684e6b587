// The readings that one command adds, parsed from lines of `SERIES TIME VALUE`.
import time
import ./readings { Reading, encoded, rise }

// This allows for a robot whose clock is set to the wrong time zone.
const max_time_ahead = 24h

const byte_order_mark = "\u{feff}"

// What a batch holds for one series, oldest first.
pub type Arrivals { pub readonly readings: List<Reading> }
  claim @readings.size > 0
  claim every i in 1..@readings.size { @readings[i - 1].time < @readings[i].time }

pub fn Arrivals.first_time(self) -> Moment { @readings[0].time }
pub fn Arrivals.last_time(self) -> Moment { @readings[@readings.size - 1].time }

fn Arrivals.push(edit self, reading: Reading) {
  if reading.time <= @last_time() { fail LineError.out_of_order }
  @readings.push(reading)
}

pub fn Arrivals.encode(self) -> List<u8> {
  claim result == encoded(@readings)

  var cells = List<u8>()
  for reading in @readings { reading.encode_to(edit cells) }
  cells
}

pub type Batch { pub readonly by_series: Map<Text, Arrivals> }

pub table LineError | message: Str {
  unfinished        | "it has no newline, so the input may have been cut off"
  not_utf8          | "it isn't UTF-8"
  wrong_fields      | "expected SERIES TIME VALUE"
  bad_name          | "the series' name has a control character"
  invisible_in_name | "the series' name has an invisible character"
  bad_time          | "expected a time such as 2026-03-01T06:30:00Z"
  bad_value         | "expected a number as the value"
  in_future         | "the time is more than a day in the future"
  out_of_order      | "the time isn't after that of the series' previous line"
  conflict          | "it's in conflict with an earlier line for the same series and time"
}

pub fn Batch.new() -> Batch { Batch { by_series: Map() } }

pub spec fn Batch.readings_of(self, name: Str) -> [Reading] {
  if @by_series.get(name) is some(arrivals) { arrivals.readings } else { [] }
}

pub fn Batch.add(edit self, name: Str, reading: Reading) {
  // The reading goes at the end of its own series, and the others are left alone.
  claim if succeeds {
    identical(@readings_of(name), (old self).readings_of(name) + [reading])
  }

  claim every other: Text {
    other == name or identical(@readings_of(other), (old self).readings_of(other))
  }

  if edit @by_series.get(name) is some(arrivals) {
    arrivals.push(reading)
  } else {
    @by_series[name] = Arrivals { readings: [reading] }
  }
}

// Gives a series all of its readings at once.
pub fn Batch.put(edit self, name: Str, take readings: List<Reading>) {
  proved require not readings.is_empty() and rise(readings)
  claim identical(@readings_of(name), old readings)
  claim every other: Text {
    other == name or identical(@readings_of(other), (old self).readings_of(other))
  }

  @by_series[name] = Arrivals { readings }
}

pub fn Batch.sort_by_rank(edit self, ranks: Map<Text, Int>) {
  claim every name: Text { identical(@readings_of(name), (old self).readings_of(name)) }

  var entries = replace(edit @by_series, Map()).into_list()
  entries.sort_by_int(entry => ranks[entry.0])
  @by_series = Map.of_pairs(entries)
}

// A soft hyphen, a zero-width space, a word joiner or a byte-order mark. The joiners U+200C and
// U+200D aren't among them, since some languages need those to spell a name.
fn is_invisible(c: Char) -> Bool { c is '\u{ad}' | '\u{200b}' | '\u{2060}' | '\u{feff}' }

// A line whose name and time have been parsed. Its value is still text, since a merge allows `-`.
pub data Line { name: Str, time: Moment, value_text: Str }

// Only a line that stores a value is compared with the machine's clock. A withdrawal isn't, since
// its reading may have been stored while that clock was wrong.
pub fn Line.reading(self, now: Moment) -> Reading {
  if @time > now + max_time_ahead { fail LineError.in_future }
  value = @value_text.to_float() else fail LineError.bad_value
  Reading { time: @time, value }
}

// Takes a line as it arrived, with its ending if it has one. Returns none if it's blank.
pub fn parse_line(line: [u8]) -> Line? {
  decoded = line.utf8()
  if decoded is some(all) and all.is_blank() { return none }  // A byte-order mark counts as blank.
  if line.last() != '\n' { fail LineError.unfinished }
  var text = decoded else fail LineError.not_utf8

  // Files that were joined may each bring a mark, even the empty ones.
  while text.strip_prefix(byte_order_mark) is some(rest) { text = rest }
  [name, time_text, value_text] = text.words().list() else fail LineError.wrong_fields
  if not name.is_ascii() and name.chars.any(is_invisible) { fail LineError.invisible_in_name }
  if name.chars.any(c => c.is_unsafe_to_print()) { fail LineError.bad_name }
  taken_at = time.parse(time_text) else fail LineError.bad_time
  Line { name, time: taken_at, value_text }
}

pub fn Batch.add_line(edit self, line: [u8], now: Moment) {
  // Only its newline shows that a line is whole.
  claim line.last() == '\n' or identical(self, old self)

  parsed = parse_line(line) else return
  @add(parsed.name, parsed.reading(now))
}
