// The file of pages. It has only cells: the catalog says whose they are.
import io
import ./image { byte_at, bytes_at, contents }
import ./layout { Cells, Span, cells_of }
import ./plan { Step }
import ./readings { cell_bytes }

const chunk_cells = 1 << 16  // A megabyte is copied or cleared at a time.

// What the catalog points to isn't all in the file.
pub data TooShort {}

pub data Fetched { cells: List<u8> = [], jumps: Int = 0 }

fn read_span(file: io.File, span: Span) -> List<u8> {
  claim if succeeds { result.size == span.size * cell_bytes }
  claim every held: List<u8> {
    if succeeds and io.holds(file.name, held) { result == contents(held, cells_of([span])) }
  }

  claim every held: List<u8> {
    if fails TooShort and io.holds(file.name, held) {
      held.size < (span.start + span.size) * cell_bytes
    }
  }

  file.read_exact(span.start * cell_bytes, span.size * cell_bytes) else fail TooShort {}
}

// A jump is a read that doesn't begin where the one before it ended.
pub spec fn jumps_in(spans: [Span]) -> Int {
  range_list(1, spans.size).count(i => spans[i].start != spans[i - 1].start + spans[i - 1].size)
}

pub fn fetch(file: io.File, spans: [Span]) -> Fetched {
  claim never uses files except [io.File.read_exact]
  claim every held: List<u8> {
    if succeeds and io.holds(file.name, held) { result.cells == contents(held, cells_of(spans)) }
  }

  claim every held: List<u8> {
    if fails TooShort and io.holds(file.name, held) {
      any span in spans { held.size < (span.start + span.size) * cell_bytes }
    }
  }

  // It makes one read for each span, in order, and reports the jumps between those reads.
  claim before io.File.read_exact(_, at, size) {
    spans.get(io.File.read_exact.calls.size) is some(span)
      and at == span.start * cell_bytes
      and size == span.size * cell_bytes
  }

  claim if succeeds {
    io.File.read_exact.calls.size == spans.size and result.jumps == jumps_in(spans)
  }

  var fetched = Fetched {}
  for i, span in spans {
    invariant fetched.jumps
      == range_list(1, i).count(at => spans[at].start != spans[at - 1].start + spans[at - 1].size)
    invariant every held: List<u8> {
      if io.holds(file.name, held) { fetched.cells == contents(held, cells_of(spans[..i])) }
    }

    if i > 0 and span.start != spans[i - 1].end() { fetched.jumps += 1 }
    fetched.cells.append(read_span(file, span))
  }

  fetched
}

// Takes the file from its committed size to a new one.
//
// Whatever is past the committed size was left by a batch that failed. It's cut off and not just
// written over, since a block whose first sync failed may never take another write. New pages are
// filled with zeros, as a hole would reserve nothing on the disk and be filled in pieces later.
pub fn prepare(file: io.File, committed: Cells, end: Cells) {
  // It changes nothing below the committed size.
  claim never uses files except [io.File.size, io.File.resize, io.File.write_at]
  claim before io.File.size(_) {
    io.File.resize never called and io.File.write_at never called
  }

  claim before io.File.resize(into, size) {
    into.name == file.name and size == committed * cell_bytes
  }

  claim before io.File.write_at(into, at, data) {
    into.name == file.name and committed * cell_bytes <= at and at + data.size <= end * cell_bytes
  }

  claim every io.File.write_at(_, at, _) returned _ { committed * cell_bytes <= at }

  // The file reaches its new size.
  claim if succeeds and end > committed {
    any io.File.write_at(_, at, data) returned _ { at + data.size == end * cell_bytes }
  }

  size = file.size()
  if size < committed * cell_bytes { fail TooShort {} }
  if size > committed * cell_bytes { file.resize(committed * cell_bytes) }

  zeros = List.filled(min(end - committed, chunk_cells) * cell_bytes, u8(0))
  for at in committed..end by chunk_cells {
    file.write_at(at * cell_bytes, zeros.first_items((end - at) * cell_bytes))
  }
}

// Are these bytes of the file all in one of the spans?
pub spec fn is_within(spans: [Span], at: Int, size: Int) -> Bool {
  any span in spans {
    span.start * cell_bytes <= at and at + size <= (span.start + span.size) * cell_bytes
  }
}

// Has each write so far been inside one of the spans?
pub spec fn wrote_only_within(spans: [Span]) -> Bool {
  every io.File.write_at(_, at, data) returned _ { is_within(spans, at, data.size) }
}

// Does the image have all the readings that have been written so far?
pub spec fn has_every_write(after: [u8]) -> Bool {
  every write_cells(_, start, cells) returned _ {
    bytes_at(after, start * cell_bytes, cells.size) == cells
  }
}

// Has any write or cut so far reached this byte?
spec fn is_touched(at: Int) -> Bool {
  (any io.File.write_at(_, start, data) returned _ { start <= at < start + data.size })
    or any io.File.resize(_, size) returned _ { size <= at }
}

// What's assumed of the disk: the file has the readings that were written, and is otherwise as it
// was, apart from the bytes that were cleared or cut off.
pub spec fn is_left_by_writes(before: [u8], after: [u8]) -> Bool {
  has_every_write(after) and every at in 0..max(before.size, after.size) {
    is_touched(at) or byte_at(after, at) == byte_at(before, at)
  }
}

// In `after`, the step's target has what its source had in `before`, and then the new readings.
pub spec fn is_written(step: Step, before: [u8], after: [u8]) -> Bool {
  contents(after, cells_of(step.transfer.target))
    == contents(before, cells_of(step.transfer.source)) + step.cells
}

// Copies the readings that move, and writes the new ones after them.
pub fn write(file: io.File, step: Step) {
  proved require step.is_balanced()

  // It reads only the step's source, and changes only its target.
  claim never uses files except [io.File.read_exact, write_cells]
  claim before io.File.read_exact(from, at, size) {
    from.name == file.name and is_within(step.transfer.source, at, size)
  }

  claim before io.File.write_at(into, at, data) {
    into.name == file.name and is_within(step.transfer.target, at, data.size)
  }

  claim wrote_only_within(step.transfer.target)

  // Its writes carry out the step exactly: none is left out, and none has a wrong byte.
  claim every before: List<u8> {
    every after: List<u8> {
      if succeeds and io.holds(file.name, before) {
        has_every_write(after) == is_written(step, before, after)
      }
    }
  }

  spec places = cells_of(step.transfer.target)
  var target = Target { spans: step.transfer.target }
  for i, span in step.transfer.source {
    spec copied = cells_of(step.transfer.source[..i])

    invariant every left in target.spans { step.transfer.target.has(left) }
    invariant copied.size <= places.size and target.cells() == places[copied.size..]
    invariant every before: List<u8> {
      every after: List<u8> {
        if io.holds(file.name, before) {
          has_every_write(after)
            == (contents(after, places[..copied.size]) == contents(before, copied))
        }
      }
    }

    target.copy_from(file, span)
    prove cells_of(step.transfer.source[..i + 1]) == copied + cells_of([span])
    proof image.copies_in_turn(places, copied, cells_of([span]))
  }

  target.write(file, step.cells)
  proof image.copies_then_fills(places, cells_of(step.transfer.source), step.cells)
}

// Spans that are filled one after another. `filled` counts the cells written to the first.
type Target { spans: [Span], filled: Int = 0 }
  claim @filled >= 0 and (@spans.is_empty() or @filled < @spans[0].size)

// The cells that are still to be filled.
spec fn Target.cells(self) -> [Int] {
  first = @spans.first() else return []
  range_list(first.start + @filled, first.start + first.size) + cells_of(@spans[1..])
}

fn Target.copy_from(edit self, file: io.File, source: Span) {
  claim every span in @spans { (old @spans).has(span) }
  claim wrote_only_within(old @spans)
  claim before io.File.read_exact(from, at, size) {
    from.name == file.name and is_within([source], at, size)
  }

  claim before io.File.write_at(into, at, data) {
    into.name == file.name and is_within(old @spans, at, data.size)
  }

  spec places = (old self).cells()
  claim if succeeds {
    source.size <= places.size and @cells() == places[source.size..]
  }

  claim every before: List<u8> {
    every after: List<u8> {
      if succeeds and io.holds(file.name, before) {
        has_every_write(after)
          == (contents(after, places[..source.size]) == contents(before, cells_of([source])))
      }
    }
  }

  var done = 0
  while done < source.size {
    invariant every span in @spans { (old @spans).has(span) }
    invariant 0 <= done <= source.size and done <= places.size and @cells() == places[done..]
    invariant every before: List<u8> {
      every after: List<u8> {
        if io.holds(file.name, before) {
          has_every_write(after)
            == (contents(after, places[..done])
              == contents(before, range_list(source.start, source.start + done)))
        }
      }
    }

    chunk = Span { start: source.start + done, size: min(source.size - done, chunk_cells) }
    @write(file, read_span(file, chunk))
    spec copied = range_list(source.start, source.start + done)
    proof image.copies_in_turn(places, copied, cells_of([chunk]))
    done += chunk.size
  }
}

fn Target.write(edit self, file: io.File, cells: [u8]) {
  proved require cells.size % cell_bytes == 0
  claim every span in @spans { (old @spans).has(span) }
  claim wrote_only_within(old @spans)
  claim before io.File.write_at(into, at, data) {
    into.name == file.name and is_within(old @spans, at, data.size)
  }

  spec places = (old self).cells()
  spec count = cells.size / cell_bytes
  claim if succeeds { count <= places.size and @cells() == places[count..] }
  claim every after: List<u8> {
    if succeeds {
      has_every_write(after) == (contents(after, places[..count]) == cells)
    }
  }

  var rest = cells
  while not rest.is_empty() {
    spec done = (cells.size - rest.size) / cell_bytes

    invariant 0 <= done <= count and rest == cells[done * cell_bytes..]
    invariant done <= places.size and @cells() == places[done..]
    invariant every after: List<u8> {
      has_every_write(after) == (contents(after, places[..done]) == cells[..done * cell_bytes])
    }

    span = @spans[0]
    piece = rest.first_items((span.size - @filled) * cell_bytes)
    spec size = piece.size / cell_bytes
    prove places[done..][..size] == range_list(span.start + @filled, span.start + @filled + size)
    prove cells[..(done + size) * cell_bytes] == cells[..done * cell_bytes] + piece
    prove every after: List<u8> {
      (contents(after, places[..done + size]) == cells[..done * cell_bytes] + piece)
        == (contents(after, places[..done]) == cells[..done * cell_bytes]
          and bytes_at(after, (span.start + @filled) * cell_bytes, piece.size) == piece)
    } by {
      image.fills_in_turn(after, places, done, size, cells[..done * cell_bytes], piece)
      image.contents_of_range(after, span.start + @filled, size)
    }

    write_cells(file, span.start + @filled, piece)
    rest = rest[piece.size..]
    @filled += piece.size / cell_bytes
    if @filled == span.size { (@spans, @filled) = (@spans[1..], 0) }
  }
}

// Readings are only written here, so that a claim can tell them from the zeros of a new page.
fn write_cells(file: io.File, start: Int, cells: [u8]) {
  claim io.File.write_at.calls.size == 1
  claim if succeeds {
    io.File.write_at(at: start * cell_bytes, data: cells) returned _
  }

  file.write_at(start * cell_bytes, cells)
}
