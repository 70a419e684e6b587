import system { FakeDisk }
import ./helpers { span }
import ./layout { Transfer }

with Fs, Disk, FileInfo, FileControl = FakeDisk.new()

// Each character stands for a cell that's filled with it.
fn cells(picture: Str) -> List<u8> {
  picture.bytes.flat_map(letter => List.filled(cell_bytes, letter))
}

fn file_of(contents: [u8]) -> io.File {
  io.save("pages", contents)
  io.open_to_write("pages")
}

test "a read counts a jump only where it doesn't carry on from the last one" {
  file = file_of(cells("de.abc"))
  expect fetch(file, [span(3, 2), span(5, 1), span(0, 2)])
    == Fetched { cells: cells("abcde"), jumps: 1 }
  expect fetch(file, [span(3, 3)]).jumps == 0
  expect fetch(file, [span(3, 4)]) fails TooShort {}
}

test "new readings are split between the targets" {
  transfer = Transfer { source: [], target: [span(5, 1), span(1, 2)] }
  write(file_of(cells("....a.")), Step { placement: :fits, transfer, cells: cells("bcd") })
  expect io.read("pages") == cells(".cd.ab")
}

test "a move copies the old runs in order, even one that's longer than a chunk" {
  size = chunk_cells + 1
  var long = List.filled(size * cell_bytes, u8(1))
  long[long.size - 1] = 2
  file = file_of(cells("b") + long)
  transfer = Transfer { source: [span(1, size), span(0, 1)], target: [span(size + 1, size + 2)] }
  write(file, Step { placement: :fits, transfer, cells: cells("c") })
  expect io.read("pages") == cells("b") + long + long + cells("bc")
}

test "what a failed batch left is cut off, and new pages are zeros" {
  file = file_of(cells("abxxx"))
  prepare(file, 2, 4)
  expect io.read("pages") == cells("ab\0\0")
  expect prepare(file, 5, 5) fails TooShort {}
}
