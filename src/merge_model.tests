// Drawn merges and changes of settings through the real main, against a plain model of the rules.
import random
import time
import server/scenarios { run_command }
import ./helpers { store_files, succeed, with_store }

// Time is counted in ticks of eight hours, so a day has three. No value is a withdrawal.
data Line { name: Text, tick: Int, value: Int? }

fn timestamp(tick: Int) -> Text { "{time.Timestamp.of(Moment.epoch() + 8h * tick)}" }

fn as_input(lines: [Line]) -> Text {
  var input = ""
  for line in lines {
    input.add("{line.name} {timestamp(line.tick)} {line.value.map(value => "{value}") else "-"}\n")
  }

  input
}

data Model {
  values: Map<(Text, Int), Int> = Map(),
  active_at: Map<Text, Int> = Map(),
  settings: Map<Text, Int> =
    Map.of_pairs([("max-runs", 2), ("reserve-days", 180), ("idle-days", 30)]),
}

type Answer = conflict(line_number: Int) | merged(summary: Text, unskipped: List<Line>)

fn Model.clock(self) -> Int { @values.keys().map(key => key.1).max() else -1 }

fn Model.history(self, name: Str) -> Text {
  ticks = @values.keys().filter(key => key.0 == name).map(key => key.1).sorted()
  ticks.map(tick => "{timestamp(tick)} {@values[(name, tick)]}\n").join("")
}

fn Model.first_conflict(self, lines: [Line], may_replace: Bool) -> Int? {
  var earlier = Map<(Text, Int), Line>()
  for i, line in lines {
    if earlier.get_or_insert((line.name, line.tick), line) != line { return i }
  }

  lines.find_where(
    line => not may_replace
      and @values.get((line.name, line.tick)) is some(had)
      and had != line.value
  )
}

fn Model.merge(edit self, lines: [Line], may_replace: Bool) -> Answer {
  if @first_conflict(lines, may_replace) is some(i) { return :conflict(i + 1) }
  clock_before = @clock()
  var added = 0, replaced = 0, withdrawn = 0, unskipped = List<Line>()
  for line in lines {
    key = (line.name, line.tick)
    if @values.get(key) == line.value { continue }
    unskipped.push(line)
    if line.value is none {
      withdrawn += 1
    } else if @values.has(key) {
      replaced += 1
    } else {
      added += 1
      @active_at[line.name] = max(@active_at.get(line.name) else 0, max(line.tick, clock_before))
    }

    if line.value is some(value) { @values[key] = value } else { @values.swap_remove(key) }
  }

  clock = @clock()
  for _, edit tick in @active_at { tick = min(tick, clock) }
  skipped = lines.size - unskipped.size
  :merged("added {added}, replaced {replaced}, withdrew {withdrawn}, skipped {skipped}", unskipped)
}

type Cow = a | b | c

fn Model.expect_in_store(self, has_grown: Bool) {
  expect succeed("stats db").stdout.lines()[..3].join(" ")
    == @settings.map((name, value) => "{name} {value}").join(" ")
  listing = succeed("list db").stdout
  for cow in Cow.all {
    expect run_command("read db {cow.name}").stdout == @history(cow.name)
    rows = listing.lines().filter(row => row.starts_with(cow.name))
    expect rows.is_empty() == @history(cow.name).is_empty()
    for row in rows {
      expect row.contains(" idle ")
        == (@clock() - @active_at[cow.name] >= 3 * @settings["idle-days"])
      expect row.count(",") < @settings["max-runs"]
      if has_grown and row.contains(" idle ") { expect row.ends_with(" reserved=0") }
    }
  }
}

// These overlap, and are on either side of a slot, a page and the time that it takes to go idle.
table Stretch | from: Int | to: Int {
  first       | 0         | 1
  early       | 1         | 4
  slot        | 1         | 33
  middle      | 30        | 90
  month       | 90        | 91
  page        | 60        | 320
  later       | 320       | 323
  far_ahead   | 900       | 901
}

table Says  | value: Int? {
  truth     | 1
  mistake   | 2
  withdraws | none
}

// One cow's lines for a stretch of time. A delivery is the input of one merge.
data Excerpt { cow: Cow, stretch: Stretch, says: Says, is_reversed: Bool }
data Delivery { excerpts: List<Excerpt>, may_replace: Bool }

// Generated lists are mostly too short to turn the clock back and then move it on.
fn Delivery.draw(edit rng: random.Rng) -> Delivery {
  excerpts = List.filled_by(1 + rng.below(3), _ => Excerpt {
    cow: Cow.all[rng.below(Cow.all.size)],
    stretch: Stretch.all[rng.below(Stretch.all.size)],
    says: Says.all[rng.below(Says.all.size)],
    is_reversed: rng.below(2) == 0,
  })

  Delivery { excerpts, may_replace: rng.below(4) > 0 }
}

fn Delivery.lines(self) -> List<Line> {
  @excerpts.flat_map(excerpt => {
    (from, to) = (excerpt.stretch.from, excerpt.stretch.to)
    value = if @may_replace { excerpt.says.value } else { some(excerpt.says.value else 1) }
    lines = List.filled_by(to - from, i => Line {
      name: excerpt.cow.name,
      tick: from + i,
      value: value.map(it => it * 1000 + from + i),
    })

    if excerpt.is_reversed { lines.reversed() } else { lines }
  })
}

// Gives `set` some of the options, or none, in both stores.
fn Model.set_at_random(edit self, edit rng: random.Rng) {
  var options = ""
  for (name, values) in [
    ("max-runs", [1, 2, 3]),
    ("reserve-days", [1, 30, 365]),
    ("idle-days", [1, 30, 200]),
  ] {
    if rng.below(2) == 0 { continue }
    @settings[name] = values[rng.below(3)]
    options.add(" --{name} {@settings[name]}")
  }

  size_before = store_files("db").pages.size
  for folder in ["db", "twin"] {
    expect run_command("set {folder}{options}").exit_code == if options == "" { 2 } else { 0 }
  }

  @expect_in_store(has_grown: store_files("db").pages.size > size_before)
}

test "merges do what the model does, and skipped lines and repeats do nothing" (seed: u64)
    with scenarios {
  changes_settings = each(false, true)
  with_store("--max-runs 2", () => {
    _ = succeed("init twin --max-runs 2")
    var model = Model {}, rng = random.new(seed)
    for _ in 0..30 {
      if changes_settings and rng.below(3) == 0 { model.set_at_random(edit rng) }
      delivery = Delivery.draw(edit rng)
      option = if delivery.may_replace { "--replace" } else { "" }
      lines = delivery.lines()
      size_before = store_files("db").pages.size
      found = run_command("merge db {option}", input: as_input(lines))
      match model.merge(lines, delivery.may_replace) {
        :conflict(line_number) => {
          expect found.exit_code == 1 and found.stderr.contains("conflict")
          expect found.stderr.starts_with("histories: line {line_number}: ")
        }
        :merged(summary, unskipped) => {
          expect found.exit_code == 0 and found.stderr.replace("\n", ",").starts_with("{summary},")
          expect succeed("merge db {option}", as_input(lines)).stderr
            == "added 0, replaced 0, withdrew 0, skipped {lines.size}\n"

          // The twin gets no skipped line, and is added to whenever `add` allows that.
          if run_command("add twin", input: as_input(unskipped)).exit_code != 0 {
            _ = succeed("merge twin {option}", as_input(unskipped))
          }
        }
      }

      expect store_files("db") == store_files("twin")
      model.expect_in_store(has_grown: store_files("db").pages.size > size_before)
    }
  })
}
