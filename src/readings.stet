// A reading, and its two forms: a line of text outside the store, and a cell of bytes inside it.
import time

pub const cell_bytes = 16

pub data Reading { time: Moment, value: F64 }

pub Reading is Shown {
  fn text(self) -> Text { "{time.Timestamp.of(@time)} {@value}" }
}

// The bytes that are stored for it.
pub spec fn Reading.cell(self) -> [u8] {
  claim result.size == cell_bytes

  u64.wrap(@time.micros()).le_bytes() + @value.bits().le_bytes()
}

pub spec fn encoded(readings: [Reading]) -> [u8] {
  claim result.size == readings.size * cell_bytes

  last = readings.last() else return []
  encoded(readings[..readings.size - 1]) + last.cell()
}

pub proof fn encoded_of_joined(first: [Reading], second: [Reading]) {
  claim encoded(first + second) == encoded(first) + encoded(second)

  if not second.is_empty() { encoded_of_joined(first, second[..second.size - 1]) }
}

pub fn Reading.encode_to(self, edit out: List<u8>) {
  claim out.size == old out.size + cell_bytes
  claim out == old out + @cell()

  out.put_le64(u64.wrap(@time.micros()))
  out.put_le64(@value.bits())
}

// Returns none if the cell doesn't hold a time that a reading can have.
pub fn decode(cell: [u8]) -> Reading? {
  require cell.size == cell_bytes

  // A reading comes back from its cell bit for bit.
  claim every reading: Reading {
    if cell == reading.cell() {
      result is some(back)
        and back.time == reading.time
        and back.value.bits() == reading.value.bits()
    }
  }

  Reading {
    time: try Moment.checked_from_micros(Int.wrap(cell.load_le64(0))),
    value: F64.from_bits(cell.load_le64(8)),
  }
}

pub spec fn rise(readings: [Reading]) -> Bool {
  every i in 0..readings.size {
    every j in 0..i { readings[j].time < readings[i].time }
  }
}

// Returns none unless the cells hold readings whose times rise.
pub fn decode_series(cells: [u8]) -> List<Reading>? {
  require cells.size % cell_bytes == 0
  claim if result is some(decoded) {
    rise(decoded) and every was: List<Reading> { cells != encoded(was) or identical(decoded, was) }
  }

  var decoded = List<Reading>()
  for i in 0..cells.size / cell_bytes {
    reading = try decode(cells[i * cell_bytes..][..cell_bytes])
    if decoded.last() is some(last) and reading.time <= last.time { return none }
    decoded.push(reading)
  }

  decoded
}
