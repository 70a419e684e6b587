// A fact about CRC-32 that std doesn't have. Nothing here is compiled.
import crc { Crc }

const polynomial: u32 = 0xedb8_8320

// No readings that are added to a damaged series can make it match its checksum again.
pub proof fn stay_apart(a: u32, b: u32, more: [u8]) {
  claim (crc.crc32_of(a, more) == crc.crc32_of(b, more)) == (a == b)

  registers_stay_apart(~a, ~b, more, more.size)
}

proof fn registers_stay_apart(a: u32, b: u32, more: [u8], count: Int) {
  require count <= more.size
  claim (Crc.register_after(a, polynomial, more, count)
      == Crc.register_after(b, polynomial, more, count))
    == (a == b)

  if count > 0 {
    registers_stay_apart(a, b, more, count - 1)
    byte = u32(more[count - 1])
    shifts_stay_apart(
      Crc.register_after(a, polynomial, more, count - 1) ^ byte,
      Crc.register_after(b, polynomial, more, count - 1) ^ byte,
      8,
    )
  }
}

proof fn shifts_stay_apart(a: u32, b: u32, count: Int) {
  claim (Crc.shift_bits(a, polynomial, count) == Crc.shift_bits(b, polynomial, count)) == (a == b)

  if count > 0 {
    shifts_stay_apart(a, b, count - 1)
    one_shift_stays_apart(
      Crc.shift_bits(a, polynomial, count - 1),
      Crc.shift_bits(b, polynomial, count - 1),
    )
  }
}

proof fn one_shift_stays_apart(a: u32, b: u32) {
  claim (Crc.shift_one_bit(a, polynomial) == Crc.shift_one_bit(b, polynomial)) == (a == b) by bits
}
