const day = 24h

fn Pace.go_on(edit self, days: Int, per_day: Int) {
  for _ in 0..days * per_day { @observe(@last_time() + day / per_day) }
}

test "a steady series reserves what it will add within the horizon" {
  per_day = each(1, 3, 24)
  var pace = Pace.new(Moment.epoch())
  pace.go_on(400, per_day)
  expect pace.reservation(day * 180) == 180 * per_day
  expect pace.reservation(0s) == 0
}

test "an old pace is forgotten after two windows" {
  (before, after) = each((12, 2), (2, 12))
  var pace = Pace.new(Moment.epoch())
  pace.go_on(400, before)
  pace.go_on(60, after)
  expect pace.reservation(day * 100) == 100 * after
}

test "the pace from before a long silence is forgotten, and so is most of the silence" {
  (before, after) = each((1000, 1), (1, 24))
  var pace = Pace.new(Moment.epoch())
  pace.go_on(419, before)
  pace.observe(pace.last_time() + day * 365)
  pace.go_on(29, after)

  // Only the last 30 days of the silence count.
  expect pace.reservation(day * (30 + 29)) == 1 + 29 * after
}

test "a burst reserves no more than the series has" {
  var pace = Pace.new(Moment.epoch())
  expect pace.reservation(day * 180) == 0
  pace.observe(Moment.epoch() + 1us)
  expect pace.reservation(day * 1_000_000) == 2
}

// These are on either side of one window and of two.
table Interval | length: Duration {
  second       | 1s
  hour         | 1h
  week         | day * 7
  month        | day * 30
  over_month   | day * 31
  two_months   | day * 60
  year         | day * 365
}

data Spell { interval: Interval, count: u8 }
type Spells = List<Spell> where it.size <= 6

test "only the last 30 to 60 days decide a reservation" (spells: Spells) {
  var pace = Pace.new(Moment.epoch()), times: List<Moment> = [Moment.epoch()]
  for spell in spells {
    for _ in 0..spell.count {
      pace.observe(pace.last_time() + spell.interval.length)
      times.push(pace.last_time())
    }

    now = pace.last_time()
    if now - times[0] < day * 30 { continue }
    expect pace.reservation(day * 30) <= times.count(time => now - time < day * 60)
    expect pace.reservation(day * 60) >= times.count(time => now - time < day * 30)
  }
}
