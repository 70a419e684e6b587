const day = 24h

fn Pace.go_on(edit self, days: Int, per_day: Int) {
  for _ in 0..days * per_day { @observe(@last_time() + day / per_day) }
}

test "a steady series reserves what it will add within the horizon" {
  per_day = each(1, 3, 24)
  var pace = Pace.new(Moment.epoch())
  pace.go_on(400, per_day)
  expect pace.reservation(day * 180) == 180 * per_day
  expect pace.reservation(0s) == 0
}

test "an old pace is forgotten after two windows" {
  (before, after) = each((12, 2), (2, 12))
  var pace = Pace.new(Moment.epoch())
  pace.go_on(400, before)
  pace.go_on(60, after)
  expect pace.reservation(day * 100) == 100 * after
}

test "the pace from before a long silence is forgotten, and the silence doesn't slow the new one" {
  (before, after) = each((1000, 1), (1, 24))
  var pace = Pace.new(Moment.epoch())
  pace.go_on(419, before)
  pace.observe(pace.last_time() + day * 365)
  pace.go_on(29, after)

  // It has had these readings in the last 30 days.
  expect pace.reservation(day * 30) == 1 + 29 * after
}

test "a burst reserves no more than the series has" {
  var pace = Pace.new(Moment.epoch())
  expect pace.reservation(day * 180) == 0
  pace.observe(Moment.epoch() + 1us)
  expect pace.reservation(day * 1_000_000) == 2
}
