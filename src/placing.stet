// The choice of where a series' new readings go: in the room that it has, in an extension of its
// last run, in another run, or in a new home for the whole series.
import ./layout { Cells, Layout, Placement, Span, page_cells, slot_cells }
import ./space { Space }

pub data Request {
  layout: Layout,
  count: Cells,        // the number of new readings
  reservation: Cells,  // the room to leave for later ones
  max_runs: Int,
}

fn whole_pages(cells: Int) -> Cells { cells.round_up(page_cells) }

fn Request.shortfall(self) -> Int { @count - @layout.room() }
fn Request.wants_slot(self) -> Bool { @layout.runs.is_empty() and @count <= slot_cells }

// A slot's readings come along to the first run, so that the shared page costs no jump later.
fn Request.has_to_move(self) -> Bool { @layout.is_shared() or @layout.runs.size >= @max_runs }

// Returns how many readings a new run would hold at once.
fn Request.new_run_fill(self) -> Int {
  if @has_to_move() { @layout.count() + @count } else { @shortfall() }
}

// Returns where an extension would begin. A slot can't have one.
fn Request.extension_start(self) -> Int? {
  if @layout.is_shared() { return none }
  (try @layout.runs.last()).span().end()
}

// A placement starts no run too many, and reserves no more than was asked for, rounded up to a
// page.
pub spec fn Request.is_met_by(self, placement: Placement) -> Bool {
  (placement is not :start_run(_) or @layout.runs.size < max(@max_runs, 1))
    and (placement is :fits or @layout.room_after(@count, placement) < @reservation + page_cells)
}

// Takes the room for a request, or returns none if the file is too small for it.
pub fn Request.place(self, edit space: Space) -> Placement? {
  claim space.end == old space.end
  claim if result is some(placement) { @is_met_by(placement) }

  if @shortfall() <= 0 { return :fits }
  if @wants_slot() { return :start_run(try take_slot(edit space)) }

  // An extension costs neither a jump nor a copy, so it's taken even if it reserves nothing.
  if @extension_start() is some(start) and space.gap_at(start) >= @shortfall() {
    size = min(space.gap_at(start), whole_pages(@shortfall() + @reservation))
    space.take_pages(Span { start, size })
    return :extend(size)
  }

  // Half a reservation is better than a longer file. With less, a large series would spend its
  // runs on scraps, and soon be copied again.
  wanted = whole_pages(@new_run_fill() + @reservation)
  least = whole_pages(@new_run_fill() + @reservation / 2)
  gap = try (space.best_fit(wanted) else space.best_fit(least))
  span = Span { start: gap.start, size: min(gap.size, wanted) }
  space.take_pages(span)
  if @has_to_move() { :relocate(span) } else { :start_run(span) }
}

fn take_slot(edit space: Space) -> Span? {
  claim space.end == old space.end

  if space.take_slot() is some(slot) { return slot }
  page = Span { start: (try space.best_fit(page_cells)).start, size: page_cells }
  space.take_pages(page)
  space.share(page)
  space.take_slot()
}

// Returns how many free cells the file needs at its end for `place` to succeed.
pub fn Request.needed_at_end(self, space: Space) -> Cells {
  if @wants_slot() { return page_cells }
  extends = @extension_start() == space.tail_start()
  whole_pages(@reservation + if extends { @shortfall() } else { @new_run_fill() })
}
