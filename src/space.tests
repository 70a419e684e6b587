import ./helpers { pages }

fn run_on(span: Span) -> Run { Run { start: span.start, size: span.size, used: 1 } }
fn slot(page: Int, index: Int) -> Span { Span { start: page * 256 + index * 32, size: 32 } }

// Pages:  0 1 2 3 4 5 6 7 8 9
//         . . . A A . s B . .
fn sample() -> Space {
  Space.around([pages(7, 1), slot(6, 2), pages(3, 2), slot(6, 0)].map(run_on), 10 * page_cells)
}

test "the smallest gap that's large enough is chosen" {
  space = sample()
  expect space.best_fit(256) == pages(5, 1)
  expect space.best_fit(512) == pages(8, 2)
  expect space.best_fit(768) == pages(0, 3)
  expect space.best_fit(1024) is none
}

test "a shared page offers just its empty slots" {
  var space = sample()
  for index in [1, 3, 4, 5, 6, 7] { expect space.take_slot() == slot(6, index) }
  expect space.take_slot() is none

  space.take_pages(pages(5, 1))
  space.share(pages(5, 1))
  for index in 0..8 { expect space.take_slot() == slot(5, index) }
  expect space.take_slot() is none
}

test "taking pages leaves the rest of the gap" {
  var space = sample()
  space.take_pages(pages(0, 1))
  expect space.gap_at(0) == 0 and space.gap_at(256) == 512 and space.best_fit(768) is none
}

test "pages that are given back join the gap behind them" {
  var space = sample()
  space.give_back(pages(4, 1))
  expect space.best_fit(256) == pages(4, 2)
}

test "growing uses the free pages at the end first" {
  var space = sample()
  space.grow(5 * page_cells)
  expect space.end == 13 * page_cells and space.best_fit(1024) == pages(8, 5)

  space.take_pages(pages(8, 5))
  space.grow(page_cells)
  expect space.end == 14 * page_cells and space.tail_start() == 13 * page_cells
}
