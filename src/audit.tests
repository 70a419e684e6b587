import ./batch { Batch }
import ./layout { Transfer }
import ./readings { Reading }
import ./settings { Settings }

type Small = Int where 1 <= it <= 12

test "overlaps are found as they would be by marking cells" (pairs: List<(Small, Small)>) {
  var marked = Set<Int>(), has_overlap = false
  for (start, size) in pairs {
    for cell in start..start + size {
      if marked.has(cell) { has_overlap = true }
      _ = marked.add(cell)
    }
  }

  expect are_disjoint(pairs.map(((start, size)) => Span { start, size })) == not has_overlap
}

// It has readings in the cells 0, 1 and 32.
fn sample() -> Catalog {
  var catalog = Catalog.new(Settings {}), batch = Batch.new()
  for i, name in ["a", "a", "b"] {
    batch.add(name, Reading { time: Moment.epoch() + 1h * i, value: 0.0 })
  }

  _ = catalog.add(batch)
  catalog
}

fn may_write(starts: [Small], size: Int) -> Bool {
  steps = starts.map(start => Step {
    placement: :fits,
    transfer: Transfer { source: [], target: [Span { start, size }] },
    cells: [],
  })

  is_safe_to_write(Plan { steps }, sample())
}

test "a write may touch a reading, but not cover one or another write" {
  expect may_write([2], 30) and may_write([2, 4], 2)
  expect not may_write([1], 1) and not may_write([2], 31) and not may_write([2, 3], 2)
}
