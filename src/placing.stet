// The choice of where a series' new readings go: in the room that it has, in an extension of its
// last run, in another run, or in a new home for the whole series.
import ./layout { Cells, Layout, Placement, Span, in_pages, page_cells, slot_cells }
import ./space { Space }

pub data Request {
  layout: Layout,
  count: Cells,        // the number of new readings
  reservation: Cells,  // the room to leave for later ones
  max_runs: Int,
}

fn whole_pages(cells: Int) -> Cells { cells.round_up(page_cells) }

fn Request.shortfall(self) -> Int { @count - @layout.room() }
fn Request.wants_slot(self) -> Bool { @layout.runs.is_empty() and @count <= slot_cells }

// A slot's readings come along to the first run, so that the shared page costs no jump later.
fn Request.has_to_move(self) -> Bool { @layout.is_shared() or @layout.runs.size >= @max_runs }

// Returns how many readings a new run would hold at once.
fn Request.new_run_fill(self) -> Int {
  claim result == @readings_to_place()

  if @has_to_move() { @layout.count() + @count } else { @shortfall() }
}

// Returns where an extension would begin. A slot can't have one.
fn Request.extension_start(self) -> Int? {
  if @layout.is_shared() { return none }
  (try @layout.runs.last()).span().end()
}

// A placement starts no run too many, and reserves no more than was asked for, rounded up to a
// page.
pub spec fn Request.is_met_by(self, placement: Placement) -> Bool {
  (placement is not :start_run(_) or @layout.runs.size < max(@max_runs, 1))
    and (placement is :fits or @layout.room_after(@count, placement) < @reservation + page_cells)
}

spec fn Request.readings_to_place(self) -> Int { @layout.readings_to_place(@count, @max_runs) }

spec fn Request.can_extend_in(self, space: Space) -> Bool {
  @extension_start() is some(start) and space.gap_at(start) >= @shortfall()
}

// The file has room for a request if the series does, or there's a slot for a small new one, or its
// last run can be extended, or a gap holds a new run with half of the reservation.
pub spec fn Request.has_room_in(self, space: Space) -> Bool {
  @shortfall() <= 0
    or if @wants_slot() {
      space.has_free_slot() or space.has_gap_of(page_cells)
    } else {
      @can_extend_in(space) or space.has_gap_of(in_pages(@readings_to_place() + @reservation / 2))
    }
}

// A placement comes from the start of a gap, and has all of the reservation that fits there. A run
// is extended whenever it can be.
spec fn Request.is_taken_from(self, space: Space, placement: Placement) -> Bool {
  match placement {
    :fits => @shortfall() <= 0
    :extend(size) => @can_extend_in(space)
      and @extension_start() is some(start)
      and size == min(space.gap_at(start), in_pages(@shortfall() + @reservation))
    :start_run(span) | :relocate(span) => if @wants_slot() {
      span.size == slot_cells and (space.has_free_slot() or space.gap_at(span.start) >= page_cells)
    } else {
      not @can_extend_in(space)
        and span.size >= in_pages(@readings_to_place() + @reservation / 2)
        and span.size
          == min(space.gap_at(span.start), in_pages(@readings_to_place() + @reservation))
    }
  }
}

// Takes the room for a request, or returns none if the file is too small for it.
pub fn Request.place(self, edit space: Space) -> Placement? {
  claim space.end == old space.end
  claim if result is some(placement) {
    @is_met_by(placement) and @is_taken_from(old space, placement)
  }

  claim (result is not none) == @has_room_in(old space)
  claim if result is none { identical(space, old space) }

  // It takes no page that the series doesn't get.
  claim every cell: Int {
    if (old space).is_free(cell) and result is some(placement) {
      space.is_free(cell) or @layout.gains_page_of(cell, placement)
    }
  }

  if @shortfall() <= 0 { return :fits }
  if @wants_slot() { return :start_run(try take_slot(edit space)) }

  // An extension costs neither a jump nor a copy, so it's taken even if it reserves nothing.
  if @extension_start() is some(start) and space.gap_at(start) >= @shortfall() {
    size = min(space.gap_at(start), whole_pages(@shortfall() + @reservation))
    space.take_pages(Span { start, size })
    return :extend(size)
  }

  // Half a reservation is better than a longer file. With less, a large series would spend its
  // runs on scraps, and soon be copied again.
  wanted = whole_pages(@new_run_fill() + @reservation)
  least = whole_pages(@new_run_fill() + @reservation / 2)
  gap = try (space.best_fit(wanted) else space.best_fit(least))
  span = Span { start: gap.start, size: min(gap.size, wanted) }
  space.take_pages(span)
  if @has_to_move() { :relocate(span) } else { :start_run(span) }
}

fn take_slot(edit space: Space) -> Span? {
  claim space.end == old space.end
  claim if result is some(slot) {
    slot.size == slot_cells
      and ((old space).has_free_slot() or (old space).gap_at(slot.start) >= page_cells)
  }

  claim (result is not none) == ((old space).has_free_slot() or (old space).has_gap_of(page_cells))
  claim if result is none { identical(space, old space) }
  claim every cell: Int {
    if (old space).is_free(cell) and result is some(slot) {
      space.is_free(cell) or slot.has_page_of(cell)
    }
  }

  if space.take_slot() is some(slot) { return slot }
  page = Span { start: (try space.best_fit(page_cells)).start, size: page_cells }
  space.take_pages(page)
  space.share(page)
  space.take_slot()
}

// Returns how many free cells the file needs at its end for `place` to succeed.
fn Request.needed_at_end(self, space: Space) -> Cells {
  if @wants_slot() { return page_cells }
  extends = @extension_start() == space.tail_start()
  whole_pages(@reservation + if extends { @shortfall() } else { @new_run_fill() })
}

// This is the only way that a batch makes the file grow.
pub fn Request.place_in_longer_file(self, edit space: Space) -> Placement {
  proved require not @has_room_in(space)
  claim @is_met_by(result)
  claim space.end > old space.end
  claim @layout.suitable_size(@count, @max_runs, result) > 0
  claim not (old space).has_gap_of(@layout.suitable_size(@count, @max_runs, result))

  // The series gets all of the new pages, so the file grows by no more than it needs.
  claim every cell in 0..space.end {
    if (old space).is_free(cell) { space.is_free(cell) or @layout.gains_page_of(cell, result) }
  }

  claim every cell in old space.end..space.end { @layout.gains_page_of(cell, result) }

  // allow(slow-guard): its check is one lookup in a sorted map
  space.grow(@needed_at_end(space))
  @place(edit space) else panic("the file has grown by enough")
}

// Takes a run of just this size from the smallest gap that holds it, or else from a longer file.
pub fn take_run(size: Cells, edit space: Space) -> Span {
  claim result.size == size
  claim if (old space).has_gap_of(size) {
    space.end == old space.end
  } else {
    space.end == result.end()
  }

  claim space.end >= old space.end

  // allow(slow-guard): its check is one lookup in a sorted map
  if space.best_fit(size) is none { space.grow(size) }
  gap = space.best_fit(size) else panic("the file has grown by enough")
  span = Span { start: gap.start, size }
  space.take_pages(span)
  span
}
