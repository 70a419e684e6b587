// The readings that one command adds, parsed from lines of `SERIES TIME VALUE`.
import ./parsing { LineError, parse_line }
import ./readings { Reading, encoded, rise }

// What a batch holds for one series, oldest first.
pub type Arrivals { pub readonly readings: List<Reading> }
  claim @readings.size > 0
  claim every i in 1..@readings.size { @readings[i - 1].time < @readings[i].time }

pub fn Arrivals.first_time(self) -> Moment { @readings[0].time }
pub fn Arrivals.last_time(self) -> Moment { @readings[@readings.size - 1].time }

fn Arrivals.push(edit self, reading: Reading) {
  if reading.time <= @last_time() { fail LineError.out_of_order }
  @readings.push(reading)
}

pub fn Arrivals.encode(self) -> List<u8> {
  claim result == encoded(@readings)

  var cells = List<u8>()
  for reading in @readings { reading.encode_to(edit cells) }
  cells
}

pub type Batch { pub readonly by_series: Map<Text, Arrivals> }

pub fn Batch.new() -> Batch { Batch { by_series: Map() } }

pub spec fn Batch.readings_of(self, name: Str) -> [Reading] {
  if @by_series.get(name) is some(arrivals) { arrivals.readings } else { [] }
}

pub fn Batch.add(edit self, name: Str, reading: Reading) {
  // The reading goes at the end of its own series, and the others are left alone.
  claim if succeeds {
    identical(@readings_of(name), (old self).readings_of(name) + [reading])
  }

  claim every other: Text {
    other == name or identical(@readings_of(other), (old self).readings_of(other))
  }

  if edit @by_series.get(name) is some(arrivals) {
    arrivals.push(reading)
  } else {
    @by_series[name] = Arrivals { readings: [reading] }
  }
}

// Gives a series all of its readings at once.
pub fn Batch.put(edit self, name: Str, take readings: List<Reading>) {
  proved require not readings.is_empty() and rise(readings)
  claim identical(@readings_of(name), old readings)
  claim every other: Text {
    other == name or identical(@readings_of(other), (old self).readings_of(other))
  }

  @by_series[name] = Arrivals { readings }
}

pub fn Batch.sort_by_rank(edit self, ranks: Map<Text, Int>) {
  claim every name: Text { identical(@readings_of(name), (old self).readings_of(name)) }

  var entries = replace(edit @by_series, Map()).into_list()
  entries.sort_by_int(entry => ranks[entry.0])
  @by_series = Map.of_pairs(entries)
}

pub fn Batch.add_line(edit self, line: [u8], now: Moment) {
  // Only its newline shows that a line is whole.
  claim line.last() == '\n' or identical(self, old self)

  parsed = parse_line(line) else return
  @add(parsed.name, parsed.reading(now))
}
