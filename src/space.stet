// The free room in the file, while one batch is placed. It's worked out from the runs each time and
// never saved, so a crash can't leak room.
//
// Room that a series moves out of isn't added back. The saved catalog still points there until the
// batch is committed, so only the next batch may use it.
import sorted { SortedMap, SortedSet }
import ./layout { Cells, Run, Span, page_cells, slot_cells }

// A gap is a stretch of free pages. No two gaps touch.
type Gaps {
  by_start: SortedMap<Int, Int> = SortedMap.new(),   // start to size
  by_size: SortedSet<(Int, Int)> = SortedSet.new(),  // (size, start)
}

fn Gaps.add(edit self, start: Int, size: Int) {
  if size == 0 { return }
  _ = @by_start.put(start, size)
  _ = @by_size.add((size, start))
}

// Removes the gap that begins at `start`, and returns its size, or 0 if there's none.
fn Gaps.remove(edit self, start: Int) -> Int {
  size = @by_start.remove(start) else return 0
  _ = @by_size.remove((size, start))
  size
}

pub type Space {
  pub readonly end: Cells,  // the size of the file
  gaps: Gaps,
  free_slots: Deque<Cells>,
}

// The runs may come in any order, but mustn't overlap or go past `end`.
pub fn Space.around(take runs: List<Run>, end: Cells) -> Space {
  claim result.end == end

  runs.sort_by_int(run => run.start)
  var gaps = Gaps {}, free_slots = Deque<Cells>(), at = 0
  for group in runs.chunks_by(run => run.start / page_cells) {
    first = group[0]
    page_start = first.start - first.start % page_cells
    gaps.add(at, page_start - at)
    at = page_start + first.size.round_up(page_cells)
    if not first.is_slot() { continue }
    for slot in page_start..at by slot_cells {
      if not group.any(run => run.start == slot) { free_slots.push_back(slot) }
    }
  }

  gaps.add(at, end - at)
  Space { end, gaps, free_slots }
}

// Returns the size of the gap that begins at `start`, or 0 if there's none.
pub fn Space.gap_at(self, start: Int) -> Int { @gaps.by_start.get(start) else 0 }

// Returns the smallest gap that has at least `size` cells.
pub fn Space.best_fit(self, size: Int) -> Span? {
  (found, start) = try @gaps.by_size.iter().at_least((size, 0)).first()
  Span { start, size: found }
}

// Returns where the free room at the end of the file begins, which is the end if there's none.
pub fn Space.tail_start(self) -> Int {
  if @gaps.by_start.last() is some(gap) and gap.key + gap.value == @end { gap.key } else { @end }
}

// Takes pages from the start of a gap.
pub fn Space.take_pages(edit self, span: Span) {
  claim @end == old @end

  size = @gaps.remove(span.start)
  if size < span.size { panic("only free pages are taken") }
  @gaps.add(span.end(), size - span.size)
}

// Lengthens the file until there are `size` free cells at its end.
pub fn Space.grow(edit self, size: Cells) {
  require @tail_start() + size > @end

  start = @tail_start()
  _ = @gaps.remove(start)
  @gaps.add(start, size)
  @end = start + size
}

// Frees pages that were cut from the end of a run. The rest of that run is still in front of them,
// so they can only join the gap behind.
pub fn Space.give_back(edit self, span: Span) {
  claim @end == old @end

  behind = @gaps.remove(span.end())
  @gaps.add(span.start, span.size + behind)
}

pub fn Space.take_slot(edit self) -> Span? {
  claim @end == old @end

  Span { start: try @free_slots.pop_front(), size: slot_cells }
}

// Divides a page that has been taken into free slots.
pub fn Space.share(edit self, page: Span) {
  claim @end == old @end

  for slot in page.start..page.end() by slot_cells { @free_slots.push_back(slot) }
}
