// The free room in the file, during one `add`, `merge` or `set`. It's worked out from the runs each
// time and never saved, so a crash can't leak room.
//
// Room that a series moves out of isn't added back. The saved catalog still points there until the
// change is committed, so only a later command may use it.
import sorted { SortedMap }
import ./layout { Cells, Run, Span, page_cells, slot_cells }

// A gap is a stretch of free pages. `by_size` would be a SortedSet, but that has no claims.
type Gaps {
  by_start: SortedMap<Int, Int> = SortedMap.new(),       // start to size
  by_size: SortedMap<(Int, Int), ()> = SortedMap.new(),  // (size, start)
}
  claim @by_start.is_valid() and @by_size.is_valid()
  claim every start: Int {
    if @by_start.get(start) is some(size) {
      start >= 0
        and size > 0
        and start % page_cells == 0
        and size % page_cells == 0
        and @by_size.has((size, start))
    }
  }

  claim every entry in @by_size.entries() { @by_start.get(entry.key.1) == entry.key.0 }

  // No two gaps touch.
  claim every first: Int {
    every second: Int {
      if first < second and @by_start.get(first) is some(size) and @by_start.has(second) {
        first + size < second
      }
    }
  }

spec fn Gaps.size_at(self, start: Int) -> Int { @by_start.get(start) else 0 }

fn Gaps.add(edit self, start: Cells, size: Cells) {
  require start % page_cells == 0 and size % page_cells == 0
  proved require size == 0 or every other: Int {
    @size_at(other) == 0 or other + @size_at(other) < start or start + size < other
  }

  claim every at: Int {
    @size_at(at) == if at == start and size > 0 { size } else { (old self).size_at(at) }
  }

  if size == 0 { return }
  _ = @by_start.put(start, size)
  _ = @by_size.put((size, start), ())
}

// Returns the last gap that begins before `limit`.
fn Gaps.last_before(self, limit: Int) -> Span? {
  claim if result is some(gap) { gap.start < limit and @size_at(gap.start) == gap.size }
  claim every start in 0..limit {
    @size_at(start) == 0 or result is some(gap) and start <= gap.start
  }

  gap = try @by_start.iter().less_than(limit).descending().first()
  Span { start: gap.key, size: gap.value }
}

// Removes the gap that begins at `start`, and returns its size, or 0 if there's none.
fn Gaps.remove(edit self, start: Int) -> Int {
  claim result == (old self).size_at(start)
  claim every at: Int {
    @size_at(at) == if at == start { 0 } else { (old self).size_at(at) }
  }

  size = @by_start.remove(start) else return 0
  _ = @by_size.remove((size, start))
  size
}

pub type Space {
  pub readonly end: Cells,  // the size of the file
  gaps: Gaps,
  free_slots: Deque<Cells>,
}
  claim every start: Int {
    @gaps.size_at(start) == 0 or start + @gaps.size_at(start) <= @end
  }

pub spec fn Space.is_free(self, cell: Int) -> Bool {
  any start: Int { start <= cell < start + @gaps.size_at(start) }
}

pub spec fn Space.has_gap_of(self, size: Int) -> Bool {
  any start: Int { @gaps.size_at(start) > 0 and @gaps.size_at(start) >= size }
}

pub spec fn Space.has_free_slot(self) -> Bool { not @free_slots.is_empty() }

// Free cells that are next to each other are in one gap, so none is overlooked for being in pieces.
pub proof fn free_stretch_is_in_a_gap(space: Space, start: Int, size: Int) {
  require size > 0 and every cell in start..start + size { space.is_free(cell) }
  claim space.has_gap_of(size)

  prove every at: Int {
    if at <= start < at + space.gaps.size_at(at) { not space.is_free(at + space.gaps.size_at(at)) }
  }
}

// The runs may come in any order, but mustn't overlap or go past `end`.
pub fn Space.around(take runs: List<Run>, end: Cells) -> Space {
  claim result.end == end

  // No page is overlooked.
  claim every cell in 0..end {
    result.is_free(cell) or any run in old runs { run.has_page_of(cell) }
  }

  runs.sort_by_int(run => run.start)
  var gaps = Gaps {}, free_slots = Deque<Cells>(), at = 0
  for group in runs.chunks_by(run => run.start / page_cells) {
    invariant at >= 0
      and every start: Int { gaps.size_at(start) == 0 or start + gaps.size_at(start) < at }
    invariant every cell in 0..at {
      (any start: Int { start <= cell < start + gaps.size_at(start) })
        or any run in runs { run.has_page_of(cell) }
    }

    first = group[0]
    prove runs.has(first)
    page_start = first.start - first.start % page_cells
    gaps.add(at, page_start - at)
    at = page_start + first.size.round_up(page_cells)
    if not first.is_slot() { continue }
    for slot in page_start..at by slot_cells {
      if not group.any(run => run.start == slot) { free_slots.push_back(slot) }
    }
  }

  gaps.add(at, end - at)
  Space { end, gaps, free_slots }
}

// Returns the size of the gap that begins at `start`, or 0 if there's none.
pub fn Space.gap_at(self, start: Int) -> Int {
  claim result == @gaps.size_at(start)
  claim result == 0 or (start % page_cells == 0 and result % page_cells == 0)

  @gaps.by_start.get(start) else 0
}

// Returns the smallest gap that has at least `size` cells.
pub fn Space.best_fit(self, size: Int) -> Span? {
  claim (result is not none) == @has_gap_of(size)
  claim if result is some(gap) { gap.size == @gap_at(gap.start) and gap.size >= size }

  (found, start) = (try @gaps.by_size.iter().at_least((size, 0)).first()).key
  Span { start, size: found }
}

// All is free from `tail` to the end of the file, and every other gap stops short of it.
spec fn Space.has_tail_at(self, tail: Int) -> Bool {
  tail + @gaps.size_at(tail) == @end and every start: Int {
    @gaps.size_at(start) == 0 or start == tail or start + @gaps.size_at(start) < tail
  }
}

// Returns where the free room at the end of the file begins, which is the end if there's none.
pub fn Space.tail_start(self) -> Int {
  claim @has_tail_at(result)

  if @gaps.last_before(@end) is some(gap) and gap.end() == @end { gap.start } else { @end }
}

// Takes pages from the start of a gap.
pub fn Space.take_pages(edit self, span: Span) {
  claim @end == old @end and identical(@free_slots, old @free_slots)
  claim span.start % page_cells == 0
  claim every cell: Int {
    @is_free(cell) == ((old self).is_free(cell) and not span.has(cell))
  }

  size = @gaps.remove(span.start)
  if size < span.size { panic("only free pages are taken") }
  @gaps.add(span.end(), size - span.size)
}

// Lengthens the file until there are `size` free cells at its end.
pub fn Space.grow(edit self, size: Cells) {
  require @tail_start() + size > @end
  claim (old self).has_tail_at(@end - size) and identical(@free_slots, old @free_slots)
  claim every at: Int {
    @gap_at(at) == if at == @end - size { size } else { (old self).gap_at(at) }
  }

  claim every cell: Int {
    @is_free(cell) == ((old self).is_free(cell) or old @end <= cell < @end)
  }

  start = @tail_start()
  _ = @gaps.remove(start)
  @gaps.add(start, size)
  @end = start + size
}

// Frees pages that were cut from the end of a run. The rest of that run is still in front of them,
// so they can only join the gap behind.
pub fn Space.give_back(edit self, span: Span) {
  require span.end() <= @end
  claim @end == old @end
  claim every cell: Int {
    @is_free(cell) == ((old self).is_free(cell) or span.has(cell))
  }

  if @gaps.last_before(span.end()) is some(gap) and gap.end() >= span.start {
    panic("only the end of a run is given back")
  }

  behind = @gaps.remove(span.end())
  @gaps.add(span.start, span.size + behind)
}

// Returns how many cells that freed.
pub fn Space.give_back_all(edit self, spans: [Span]) -> Int {
  claim @end == old @end
  claim every cell: Int {
    @is_free(cell) == ((old self).is_free(cell) or any span in spans { span.has(cell) })
  }

  for span in spans { @give_back(span) }
  spans.sum(span => span.size)
}

pub fn Space.take_slot(edit self) -> Span? {
  claim @end == old @end and identical(@gaps, old @gaps)

  claim (result is not none) == (old self).has_free_slot()
  claim if result is some(slot) {
    slot.size == slot_cells and slot.start == (old @free_slots)[0]
  }

  claim if result is none { identical(self, old self) }

  Span { start: try @free_slots.pop_front(), size: slot_cells }
}

// Divides a page that has been taken into free slots.
pub fn Space.share(edit self, page: Span) {
  claim @end == old @end and identical(@gaps, old @gaps)
  claim if not (old self).has_free_slot() { @free_slots.first() == page.start }

  for slot in page.start..page.end() by slot_cells { @free_slots.push_back(slot) }
}
