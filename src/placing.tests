import ./helpers { pages }
import ./layout { Run }

// Draws a file with a character for each page: `a` is a full page of the series that's growing,
// `x` belongs to another series and `.` is free.
fn setup(picture: Str, count: Cells, reservation: Cells) -> (Request, Space) {
  var layout = Layout.new(), runs = List<Run>(), page = 0
  for group in picture.bytes.chunks_by(owner => owner) {
    span = pages(page, group.size)
    page += group.size
    if group[0] != '.' {
      runs.push(Run { start: span.start, size: span.size, used: span.size })
    }

    if group[0] == 'a' { _ = layout.append(span.size, :start_run(span)) }
  }

  (Request { layout, count, reservation, max_runs: 2 }, Space.around(runs, page * page_cells))
}

// Places one reading, with a reservation that makes it want four pages.
fn place_one(picture: Str) -> Placement? {
  (request, start) = setup(picture, 1, 1000)
  var space = copy start
  request.place(edit space)
}

test place_one {
  "a......"       => :extend(1024)
  "a.x...."       => :extend(256)
  "ax.....x....x" => :start_run(pages(8, 4))
  "ax..x.....x"   => :start_run(pages(5, 4))
  "ax..x"         => :start_run(pages(2, 2))
  "ax.x"          => none
  "axa.x......"   => :extend(256)
  "axax......."   => :relocate(pages(4, 6))
  "axax...x"      => none
}

fn pages_needed(picture: Str) -> Int {
  (request, space) = setup(picture, 1, 1000)
  request.needed_at_end(space) / page_cells
}

test pages_needed {
  "ax"   => 4
  "axa"  => 4
  "axax" => 6
}

test "a small series starts in a slot, and takes its readings along when it outgrows that" {
  (request, start) = setup("x...", slot_cells, 0)
  var space = copy start, layout = Layout.new()
  slot = Span { start: 256, size: slot_cells }
  expect request.place(edit space) == :start_run(slot)
  expect request.place(edit space) == :start_run(Span { ..slot, start: 288 })

  _ = layout.append(slot_cells, :start_run(slot))
  expect Request { ..request, layout, count: 1 }.place(edit space) == :relocate(pages(2, 1))
}

test "a series whose first batch is larger than a slot starts on pages of its own" {
  (request, start) = setup("x...", slot_cells + 1, 0)
  var space = copy start
  expect request.place(edit space) == :start_run(pages(1, 1))
}
