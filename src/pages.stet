// The file of pages. It has only cells: the catalog says whose they are.
import io
import ./catalog { Step }
import ./image { bytes_at, contents }
import ./layout { Cells, Span, cells_of }
import ./readings { cell_bytes }

const chunk_cells = 1 << 16  // A megabyte is copied or cleared at a time.

// What the catalog points to isn't all in the file.
pub data TooShort {}

pub data Fetched { cells: List<u8> = [], jumps: Int = 0 }

fn read_span(file: io.File, span: Span) -> List<u8> {
  claim if succeeds { result.size == span.size * cell_bytes }
  claim every held: List<u8> {
    if succeeds and io.holds(file.name, held) { result == contents(held, cells_of([span])) }
  } by {
    image.contents_of_range(held, span.start, span.size)
  }

  claim every held: List<u8> {
    if fails TooShort and io.holds(file.name, held) {
      held.size < (span.start + span.size) * cell_bytes
    }
  }

  file.read_exact(span.start * cell_bytes, span.size * cell_bytes) else fail TooShort {}
}

// A jump is a read that doesn't begin where the one before it ended.
pub spec fn jumps_in(spans: [Span]) -> Int {
  range_list(1, spans.size).count(i => spans[i].start != spans[i - 1].start + spans[i - 1].size)
}

pub fn fetch(file: io.File, spans: [Span]) -> Fetched {
  claim never uses files except [io.File.read_exact]
  claim every held: List<u8> {
    if succeeds and io.holds(file.name, held) { result.cells == contents(held, cells_of(spans)) }
  }

  claim every held: List<u8> {
    if fails TooShort and io.holds(file.name, held) {
      any span in spans { held.size < (span.start + span.size) * cell_bytes }
    }
  }

  // It makes one read for each span, in order, and reports the jumps between those reads.
  claim before io.File.read_exact(_, at, size) {
    spans.get(io.File.read_exact.calls.size) is some(span)
      and at == span.start * cell_bytes
      and size == span.size * cell_bytes
  }

  claim if succeeds {
    io.File.read_exact.calls.size == spans.size and result.jumps == jumps_in(spans)
  }

  var fetched = Fetched {}
  for i, span in spans {
    invariant fetched.jumps
      == range_list(1, i).count(at => spans[at].start != spans[at - 1].start + spans[at - 1].size)
    invariant every held: List<u8> {
      if io.holds(file.name, held) { fetched.cells == contents(held, cells_of(spans[..i])) }
    }

    prove every held: List<u8> {
      contents(held, cells_of(spans[..i + 1]))
        == contents(held, cells_of(spans[..i])) + contents(held, cells_of([span]))
    } by {
      image.contents_of_joined(held, cells_of(spans[..i]), cells_of([span]))
    }

    if i > 0 and span.start != spans[i - 1].end() { fetched.jumps += 1 }
    fetched.cells.append(read_span(file, span))
  }

  fetched
}

// Takes the file from its committed size to a new one.
//
// Whatever is past the committed size was left by a batch that failed. It's cut off and not just
// written over, since a block whose first sync failed may never take another write. New pages are
// filled with zeros, as a hole would reserve nothing on the disk and be filled in pieces later.
pub fn prepare(file: io.File, committed: Cells, end: Cells) {
  // It changes nothing below the committed size.
  claim never uses files except [io.File.size, io.File.resize, io.File.write_at]
  claim before io.File.resize(into, size) {
    into.name == file.name and size == committed * cell_bytes
  }

  claim before io.File.write_at(into, at, data) {
    into.name == file.name and committed * cell_bytes <= at and at + data.size <= end * cell_bytes
  }

  size = file.size()
  if size < committed * cell_bytes { fail TooShort {} }
  if size > committed * cell_bytes { file.resize(committed * cell_bytes) }

  zeros = List.filled(min(end - committed, chunk_cells) * cell_bytes, u8(0))
  for at in committed..end by chunk_cells {
    file.write_at(at * cell_bytes, zeros.first_items((end - at) * cell_bytes))
  }
}

// Are these bytes of the file all in one of the spans?
pub spec fn is_within(spans: [Span], at: Int, size: Int) -> Bool {
  any span in spans {
    span.start * cell_bytes <= at and at + size <= (span.start + span.size) * cell_bytes
  }
}

// Copies the readings that move, and writes the new ones after them.
pub fn write(file: io.File, step: Step) {
  // It reads only the step's source, and changes only its target.
  claim never uses files except [io.File.read_exact, io.File.write_at]
  claim before io.File.read_exact(from, at, size) {
    from.name == file.name and is_within(step.transfer.source, at, size)
  }

  claim before io.File.write_at(into, at, data) {
    into.name == file.name and is_within(step.transfer.target, at, data.size)
  }

  var target = Target { spans: step.transfer.target }
  for span in step.transfer.source {
    invariant every left in target.spans { step.transfer.target.has(left) }

    for start in span.start..span.end() by chunk_cells {
      invariant every left in target.spans { step.transfer.target.has(left) }

      chunk = Span { start, size: min(span.end() - start, chunk_cells) }
      target.write(file, read_span(file, chunk))
    }
  }

  target.write(file, step.cells)
}

// Spans that are filled one after another. `filled` counts the cells written to the first.
type Target { spans: [Span], filled: Int = 0 }
  claim @filled >= 0 and (@spans.is_empty() or @filled < @spans[0].size)

fn Target.write(edit self, file: io.File, cells: [u8]) {
  claim every span in @spans { (old @spans).has(span) }
  claim before io.File.write_at(into, at, data) {
    into.name == file.name and is_within(old @spans, at, data.size)
  }

  var rest = cells
  while not rest.is_empty() {
    span = @spans[0]
    piece = rest.first_items((span.size - @filled) * cell_bytes)
    file.write_at((span.start + @filled) * cell_bytes, piece)
    rest = rest[piece.size..]
    @filled += piece.size / cell_bytes
    if @filled == span.size { (@spans, @filled) = (@spans[1..], 0) }
  }
}
