// The text that the commands print about a batch, a read and a store.
import time
import ./catalog { Catalog }
import ./layout { Run, page_cells, slot_cells }
import ./merging { Merge }
import ./pages { Fetched }
import ./plan { Plan }
import ./readings { cell_bytes }
import ./series { Series }

fn count_of(count: Int, noun: Str) -> Text { count.with_noun(noun, "{noun}s") }

// What a plan does to make room.
data Work { extended: Int = 0, started: Int = 0, moved: Int = 0, reclaimed_pages: Int }

fn Work.of(plan: Plan) -> Work {
  var work = Work { reclaimed_pages: plan.reclaimed / page_cells }
  for step in plan.steps {
    match step.placement {
      :fits => {}
      :extend(_) => work.extended += 1
      :start_run(_) => work.started += 1
      :relocate(_) => work.moved += 1
    }
  }

  work
}

// Returns the end of a summary, as in ", started 2 runs, made 1 move".
fn Work.describe(self) -> Text {
  var summary = ""
  for (verb, count, noun) in [
    ("extended", @extended, "run"),
    ("started", @started, "run"),
    ("made", @moved, "move"),
    ("reclaimed", @reclaimed_pages, "page"),
  ] {
    if count > 0 { summary.add(", {verb} {count_of(count, noun)}") }
  }

  summary
}

pub fn batch_summary(plan: Plan) -> Text {
  added = plan.steps.sum(step => step.cells.size / cell_bytes)
  "added {count_of(added, "reading")} to {plan.steps.size.with_commas()} series"
    + Work.of(plan).describe()
}

pub fn merge_summary(merged: Merge, plan: Plan) -> Text {
  Merge { revision, tally } = merged

  // The plan starts a rewritten series like a new one, but to the user that's a move.
  rewritten = revision.dropped.count(name => revision.batch.by_series.has(name))
  var work = Work.of(plan)
  work.started -= rewritten
  work.moved += rewritten
  "added {tally.added}, replaced {tally.replaced}, withdrew {tally.withdrawn}, "
    + "skipped {tally.skipped}{work.describe()}"
}

pub fn set_summary(plan: Plan) -> Text { "saved the settings{Work.of(plan).describe()}" }

pub fn read_summary(fetched: Fetched) -> Text {
  "{count_of(fetched.cells.size / cell_bytes, "reading")}, {count_of(fetched.jumps, "jump")}"
}

// A slot is written as its page and its number there, as in 7:2, and a run as a range of pages.
fn describe_run(run: Run) -> Text {
  first = run.start / page_cells
  if run.is_slot() { return "{first}:{run.start % page_cells / slot_cells}" }
  last = run.span().end() / page_cells - 1
  if first == last { "{first}" } else { "{first}-{last}" }
}

fn describe_series(name: Str, series: Series, catalog: Catalog) -> Text {
  state = if series.is_idle(catalog.clock, catalog.settings) { "idle" } else { "active" }
  "{name} {state} readings={series.layout.count()} "
    + "last={time.Timestamp.of(series.pace.last_time())} "
    + "pages={series.layout.runs.map(describe_run).join(",")} "
    + "reserved={series.layout.reserved() / page_cells}\n"
}

pub fn listing(catalog: Catalog) -> Text {
  var text = ""
  for name in catalog.series.keys().sorted() {
    text.add(describe_series(name, catalog.series[name], catalog))
  }

  text
}

pub fn stats(catalog: Catalog) -> Text {
  var count = 0, idle = 0, most_runs = 0, reserved = 0, idle_reserved = 0
  for _, series in catalog.series {
    count += series.layout.count()
    most_runs = max(most_runs, series.layout.runs.size)
    reserved += series.layout.reserved() / page_cells
    if series.is_idle(catalog.clock, catalog.settings) {
      idle += 1
      idle_reserved += series.layout.reserved() / page_cells
    }
  }

  runs = catalog.runs()
  shared = Set.of(runs.filter(run => run.is_slot()).map(run => run.start / page_cells)).size
  owned = runs.filter(run => not run.is_slot()).sum(run => run.size / page_cells)
  total = catalog.end / page_cells
  [
    ("max-runs", Int(catalog.settings.max_runs)),
    ("reserve-days", catalog.settings.reserve_days),
    ("idle-days", catalog.settings.idle_days),
    ("series", catalog.series.size),
    ("idle-series", idle),
    ("readings", count),
    ("runs", runs.size),
    ("most-runs", most_runs),
    ("pages", total),
    ("shared-pages", shared),
    ("used-pages", owned - reserved),
    ("reserved-pages", reserved),
    ("free-pages", total - shared - owned),
    ("reclaimable-pages", idle_reserved),
  ]
    .map(((label, number)) => "{label} {number}\n")
    .join("")
}
