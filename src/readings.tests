test "a reading comes back from its cell bit for bit" (reading: Reading) {
  var cell = List<u8>()
  reading.encode_to(edit cell)
  expect decode(cell) is some(back)
    and back.time == reading.time
    and back.value.bits() == reading.value.bits()
}

test "a cell is microseconds and then the value, both little-endian" {
  var cell = List<u8>()
  Reading { time: Moment.from_ms(1), value: 2.0 }.encode_to(edit cell)
  expect cell == [0xe8, 3, 0, 0, 0, 0, 0, 0, 0, 0, 0, 0, 0, 0, 0, 0x40]
}

expect decode([u8(0x7f); 16]) is none
expect "{Reading { time: Moment.from_seconds(-1), value: 12.5 }}" == "1969-12-31T23:59:59Z 12.5"

test "a series decodes only if its times rise" {
  first = Reading { time: Moment.epoch(), value: 1.0 }
  second = Reading { time: first.time + each(-1us, 0us, 1us), value: 2.0 }
  var cells = List<u8>()
  for reading in [first, second] { reading.encode_to(edit cells) }
  if first.time < second.time {
    expect decode_series(cells) is some(decoded) and decoded == [first, second]
  } else {
    expect decode_series(cells) is none
  }
}
