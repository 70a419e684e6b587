// Terms for claims about what the file of pages holds. An image is all of its bytes at one moment.
// Nothing here is compiled.
import ./readings { cell_bytes }

pub spec fn byte_at(image: [u8], at: Int) -> u8 { image.get(at) else 0 }

pub spec fn bytes_at(image: [u8], at: Int, size: Int) -> [u8] {
  range_list(0, size).map(i => byte_at(image, at + i))
}

// The bytes of these cells, one cell after another.
pub spec fn contents(image: [u8], cells: [Int]) -> [u8] {
  claim result.size == cells.size * cell_bytes

  range_list(0, cells.size * cell_bytes)
    .map(i => byte_at(image, cells[i / cell_bytes] * cell_bytes + i % cell_bytes))
}

pub proof fn contents_of_joined(image: [u8], first: [Int], second: [Int]) {
  claim contents(image, first + second) == contents(image, first) + contents(image, second)
}

pub proof fn contents_of_range(image: [u8], start: Int, size: Int) {
  require size >= 0
  claim contents(image, range_list(start, start + size))
    == bytes_at(image, start * cell_bytes, size * cell_bytes)
}

// Two pieces are in some cells, one after the other, just if each is in its own share of them.
pub proof fn fills_in_turn(
  image: [u8],
  cells: [Int],
  done: Int,
  size: Int,
  first: [u8],
  second: [u8],
) {
  require 0 <= done and 0 <= size and done + size <= cells.size and first.size == done * cell_bytes
  claim (contents(image, cells[..done + size]) == first + second)
    == (contents(image, cells[..done]) == first
      and contents(image, cells[done..][..size]) == second)
}

pub proof fn copies_in_turn(to: [Int], first: [Int], second: [Int]) {
  require first.size + second.size <= to.size
  claim every before: List<u8> {
    every after: List<u8> {
      (contents(after, to[..first.size + second.size]) == contents(before, first + second))
        == (contents(after, to[..first.size]) == contents(before, first)
          and contents(after, to[first.size..][..second.size]) == contents(before, second))
    }
  } by {
    contents_of_joined(before, first, second)
  }
}

pub proof fn copies_then_fills(to: [Int], from: [Int], added: [u8]) {
  require to.size * cell_bytes == from.size * cell_bytes + added.size
  claim every before: List<u8> {
    every after: List<u8> {
      (contents(after, to) == contents(before, from) + added)
        == (contents(after, to[..from.size]) == contents(before, from)
          and contents(after, to[from.size..]) == added)
    }
  }
}
