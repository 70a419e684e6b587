// Where one series' readings are in the file. Positions and sizes count cells, and a cell holds one
// reading.
import bytes { Bytes }

pub const page_cells = 256
pub const slot_cells = 32  // A shared page is divided into slots, one for each small series.

// The limit keeps an offset in bytes within what a file can have.
pub type Cells = Int where 0 <= it <= 1 << 56

// Rounds a number of cells up to whole pages.
pub spec fn in_pages(cells: Int) -> Int { cells.ceil_div(page_cells) * page_cells }

pub data Span { start: Cells, size: Cells } where size > 0

pub fn Span.end(self) -> Int { @start + @size }
pub spec fn Span.has(self, cell: Int) -> Bool { @start <= cell < @start + @size }

// Is the cell on one of its pages? It's a slot or whole pages, and a slot's page is its shared one.
pub spec fn Span.has_page_of(self, cell: Int) -> Bool {
  page_start = @start - @start % page_cells
  page_start <= cell < page_start + max(@size, page_cells)
}

// Room that belongs to one series: either a slot or whole pages. It fills from its start.
pub data Run { start: Cells, size: Cells, used: Cells }
  where 0 < used <= size,
    size == slot_cells and start % slot_cells == 0
      or size % page_cells == 0 and start % page_cells == 0

pub fn Run.is_slot(self) -> Bool { @size == slot_cells }
pub fn Run.span(self) -> Span { Span { start: @start, size: @size } }
pub fn Run.used_span(self) -> Span { Span { start: @start, size: @used } }

pub spec fn Run.has_page_of(self, cell: Int) -> Bool { @span().has_page_of(cell) }

pub spec fn Run.is_apart_from(self, other: Run) -> Bool {
  @start + @size <= other.start or other.start + other.size <= @start
}

// Where a series gets the room for some new readings.
pub type Placement =
  | fits             // Its last run has enough.
  | extend(Cells)    // Its last run takes in this many of the cells that follow it.
  | start_run(Span)  // It fills its last run, if it has one, and goes on here.
  | relocate(Span)   // It's copied here, and gives up all of its runs.

// The writing that an append needs: the readings in `source`, and then the new ones, go to
// `target`.
pub data Transfer { source: List<Span>, target: List<Span> }

// A series whose readings are in the cells `from` has them in `to` afterward. The old ones stay in
// their cells, or else all of them are copied, in order. Either way it ends with what's written.
pub spec fn Transfer.leads(self, from: [Int], to: [Int]) -> Bool {
  (cells_of(@source) == from and to == cells_of(@target))
    or (@source.is_empty() and to == from + cells_of(@target))
}

pub type Layout { pub readonly runs: List<Run> = [] }
  // Only the last run has room.
  claim every i in 0..@runs.size - 1 { @runs[i].used == @runs[i].size }

pub Layout is Bytes

pub spec fn cells_of(spans: [Span]) -> [Int] {
  spans.flat_map(span => range_list(span.start, span.start + span.size))
}

// The cell of each of the series' readings, oldest first.
pub spec fn Layout.cells(self) -> [Int] {
  @runs.flat_map(run => range_list(run.start, run.start + run.used))
}

pub fn Layout.new() -> Layout { Layout {} }

pub fn Layout.count(self) -> Int {
  claim result == @cells().size

  @runs.sum(run => run.used)
}

// Returns the size of all of its runs, whether they're filled or not.
pub fn Layout.size(self) -> Cells { @count() + @room() }

pub fn Layout.is_shared(self) -> Bool { @runs.last() is some(run) and run.is_slot() }

// Returns how many more readings fit in the last run.
pub fn Layout.room(self) -> Cells {
  if @runs.last() is some(run) { run.size - run.used } else { 0 }
}

pub spec fn Layout.has_page_of(self, cell: Int) -> Bool {
  any run in @runs { run.has_page_of(cell) }
}

// Is the cell on one of the pages that the placement adds to this series?
pub spec fn Layout.gains_page_of(self, cell: Int, placement: Placement) -> Bool {
  match placement {
    :fits => false
    :extend(size) => @runs.last() is some(run)
      and not run.is_slot()
      and run.start + run.size <= cell < run.start + run.size + size
    :start_run(span) | :relocate(span) => span.has_page_of(cell)
  }
}

// Is there a whole page, in any of its runs, that holds no reading?
pub spec fn Layout.has_empty_page(self) -> Bool {
  any run in @runs { run.size - run.used >= page_cells }
}

// Returns the size of the reservation: the pages at the end that hold no reading yet.
pub fn Layout.reserved(self) -> Cells {
  claim (result > 0) == @has_empty_page()

  @room() - @room() % page_cells
}

// Gives up the reservation, and returns where it was.
pub fn Layout.trim(edit self) -> Span? {
  claim not @has_empty_page() and @is_shared() == (old self).is_shared()
  claim every cell: Int {
    (old self).has_page_of(cell) == (@has_page_of(cell) or result is some(span) and span.has(cell))
  }

  claim @cells() == (old self).cells() and @runs.size == old @runs.size

  size = @reserved()
  if size == 0 { return none }
  edit run = @runs[@runs.size - 1]
  run.size -= size
  Span { start: run.start + run.size, size }
}

// Returns what to read, in order, to get the whole series.
pub fn Layout.used_spans(self) -> List<Span> {
  claim cells_of(result) == @cells()

  @runs.map(run => run.used_span())
}

// The room that would be left after `count` more readings.
pub spec fn Layout.room_after(self, count: Int, placement: Placement) -> Int {
  match placement {
    :fits => @room() - count
    :extend(size) => @room() + size - count
    :start_run(span) => @room() + span.size - count
    :relocate(span) => span.size - @runs.sum(run => run.used) - count
  }
}

// A series that's in a slot, or has all of its runs, takes its readings along to a new run.
pub spec fn Layout.would_move(self, max_runs: Int) -> Bool {
  @is_shared() or @runs.size >= max_runs
}

// The readings that a new run would have to hold.
pub spec fn Layout.readings_to_place(self, count: Int, max_runs: Int) -> Int {
  if @would_move(max_runs) { @cells().size + count } else { count - @room() }
}

// A new run of this size could stand in for the placement, with half as much room to spare.
pub spec fn Layout.suitable_size(self, count: Int, max_runs: Int, placement: Placement) -> Int {
  in_pages(@readings_to_place(count, max_runs) + @room_after(count, placement) / 2)
}

pub fn Layout.append(edit self, count: Cells, placement: Placement) -> Transfer {
  require count > 0

  // The old readings stay in their cells, or else all of them are copied, in order. Either way,
  // the series ends with the cells that are written, and has room for exactly the new readings.
  claim if placement is :relocate(_) {
    cells_of(result.source) == (old self).cells() and @cells() == cells_of(result.target)
  } else {
    result.source.is_empty() and @cells() == (old self).cells() + cells_of(result.target)
  }

  claim @cells().size == (old self).cells().size + count
  claim @room() == (old self).room_after(count, placement)
  claim @runs.last() is some(last) and last.used >= count - (old self).room()
  claim every cell: Int {
    if (old self).gains_page_of(cell, placement)
        or placement is not :relocate(_) and (old self).has_page_of(cell) {
      @has_page_of(cell)
    }
  }

  claim @runs.size == match placement {
    :fits | :extend(_) => old @runs.size
    :start_run(_) => old @runs.size + 1
    :relocate(_) => 1
  }

  match placement {
    :fits => Transfer { source: [], target: [@fill(count)] }
    :extend(size) => {
      @runs[@runs.size - 1].size += size
      Transfer { source: [], target: [@fill(count)] }
    }
    :start_run(span) => {
      room = @room()
      var target = List<Span>()
      if room > 0 { target.push(@fill(room)) }
      target.push(@push_run(span, count - room))
      Transfer { source: [], target }
    }
    :relocate(span) => @relocate(span, count)
  }
}

// Gives up all of its runs for this one, which holds its readings and then `count` new ones.
pub fn Layout.relocate(edit self, span: Span, count: Cells) -> Transfer {
  claim cells_of(result.source) == (old self).cells() and @cells() == cells_of(result.target)
  claim @cells().size == (old self).cells().size + count
  claim @runs == [Run { start: span.start, size: span.size, used: (old self).count() + count }]

  source = @used_spans()
  total = @count() + count
  @runs.clear()
  Transfer { source, target: [@push_run(span, total)] }
}

fn Layout.fill(edit self, count: Cells) -> Span {
  require 0 < count <= @room()
  claim result.size == count and @runs.size == old @runs.size and @room() == old @room() - count
  claim @cells() == (old self).cells() + cells_of([result])

  edit run = @runs[@runs.size - 1]
  filled = Span { start: run.start + run.used, size: count }
  run.used += count
  filled
}

fn Layout.push_run(edit self, span: Span, used: Cells) -> Span {
  require @room() == 0
  claim result.size == used and @runs.size == old @runs.size + 1 and @room() == span.size - used
  claim @cells() == (old self).cells() + cells_of([result])

  run = Run { start: span.start, size: span.size, used }
  @runs.push(run)
  run.used_span()
}
