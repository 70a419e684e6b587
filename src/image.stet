// Terms for claims about what the file of pages holds. An image is all of its bytes at one moment.
// Nothing here is compiled.
import ./readings { cell_bytes }

pub spec fn byte_at(image: [u8], at: Int) -> u8 { image.get(at) else 0 }

pub spec fn bytes_at(image: [u8], at: Int, size: Int) -> [u8] {
  range_list(0, size).map(i => byte_at(image, at + i))
}

// The bytes of these cells, one cell after another.
pub spec fn contents(image: [u8], cells: [Int]) -> [u8] {
  claim result.size == cells.size * cell_bytes

  range_list(0, cells.size * cell_bytes)
    .map(i => byte_at(image, cells[i / cell_bytes] * cell_bytes + i % cell_bytes))
}

pub proof fn contents_of_joined(image: [u8], first: [Int], second: [Int]) {
  claim contents(image, first + second) == contents(image, first) + contents(image, second)
}

pub proof fn contents_of_range(image: [u8], start: Int, size: Int) {
  require size >= 0
  claim contents(image, range_list(start, start + size))
    == bytes_at(image, start * cell_bytes, size * cell_bytes)
}
