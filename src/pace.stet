// How fast a series has been growing lately. It goes by the readings' own times, so the answer
// doesn't depend on how they were split into batches.
import bytes { Bytes }
import ./layout { Cells }

const window = 720h  // 30 days

// The series had `count` readings by `time`.
data Mark { time: Moment, count: Cells }

// Growth is measured from `older` to `latest`. Each time that `newer` is a window old it takes
// over, so a series is judged on its last one to two windows, whether or not it was silent in them.
pub type Pace { older: Mark, newer: Mark, latest: Mark }
  claim @older.count <= @newer.count <= @latest.count

pub Pace is Bytes

pub fn Pace.new(first: Moment) -> Pace {
  mark = Mark { time: first, count: 1 }
  Pace { older: mark, newer: mark, latest: mark }
}

pub fn Pace.last_time(self) -> Moment { @latest.time }

pub fn Pace.observe(edit self, time: Moment) {
  had = @latest.count
  @latest = Mark { time, count: had + 1 }
  if time - @newer.time > window * 2 {
    // It has been silent for a whole window.
    (@older, @newer) = (Mark { time: time - window, count: had }, @latest)
  } else if time - @newer.time > window {
    (@older, @newer) = (@newer, Mark { time: @newer.time + window, count: had })
  }
}

// Returns how many more readings to keep room for, to last for `horizon`. It never more than
// doubles the series, or two readings a second apart would reserve hundreds of megabytes.
pub fn Pace.reservation(self, horizon: Duration) -> Cells {
  require horizon >= 0s
  claim result <= @latest.count
  claim if horizon == 0s { result == 0 }

  elapsed = @latest.time - @older.time
  if elapsed <= 0s { return 0 }  // One reading shows no pace.
  growth = @latest.count - @older.count
  expected = i128(growth) * i128(horizon.micros()) / i128(elapsed.micros())
  Int(min(expected, i128(@latest.count)))
}
