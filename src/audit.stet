// Checks on the allocator's work, which share none of its code. They run before an `add`, a `merge`
// or a `set` writes anything, so a bug in placing or moving readings stops the program and leaves
// the store as it was. `is_sound` also checks each catalog that's loaded.
part proofs/audit

import ./catalog { Catalog }
import ./layout { Run, Span, page_cells }
import ./plan { Plan, Step }
import ./series { Series }

spec fn are_apart(a: Span, b: Span) -> Bool {
  a.start + a.size <= b.start or b.start + b.size <= a.start
}

spec fn none_overlap(spans: [Span]) -> Bool {
  every i in 0..spans.size {
    every j in 0..i { are_apart(spans[j], spans[i]) }
  }
}

fn are_disjoint(spans: [Span]) -> Bool {
  claim result == none_overlap(spans)

  in_order = spans.sorted_by(span => span.start)
  var end = 0
  for i, span in in_order {
    invariant none_overlap(in_order[..i])
    invariant end == if i == 0 { 0 } else { in_order[i - 1].start + in_order[i - 1].size }

    if span.start < end { return false }
    end = span.end()
  }

  true
}

// The file is a whole number of pages, and every run is inside it.
pub spec fn runs_are_inside(catalog: Catalog) -> Bool {
  catalog.end % page_cells == 0 and every _, series in catalog.series {
    every run in series.layout.runs { run.start + run.size <= catalog.end }
  }
}

// No cell is in two runs, whether of two series or of one.
pub spec fn runs_are_apart(catalog: Catalog) -> Bool {
  every name, series in catalog.series {
    every other_name, other in catalog.series {
      every i, a in series.layout.runs {
        every j, b in other.layout.runs { (name == other_name and i == j) or a.is_apart_from(b) }
      }
    }
  }
}

pub spec fn is_well_formed(catalog: Catalog) -> Bool {
  runs_are_inside(catalog) and runs_are_apart(catalog)
}

pub fn is_sound(catalog: Catalog) -> Bool {
  claim result == is_well_formed(catalog)

  runs = catalog.runs()
  spans = runs.map(run => run.span())
  proof all_runs_are_apart(catalog.series.entry_list())
  catalog.end % page_cells == 0
    and spans.all(span => span.end() <= catalog.end)
    and are_disjoint(spans)
}

// Does this step write only to cells in which the catalog has no reading?
pub spec fn spares_readings(step: Step, catalog: Catalog) -> Bool {
  every target in step.transfer.target {
    every _, series in catalog.series {
      every run in series.layout.runs {
        target.start + target.size <= run.start or run.start + run.used <= target.start
      }
    }
  }
}

// No cell is written twice, by one step or by two.
pub spec fn writes_are_apart(plan: Plan) -> Bool {
  none_overlap(plan.steps.flat_map(step => step.transfer.target))
}

// Would `saved` still read back as it does now, however many of the plan's writes were done?
pub fn is_safe_to_write(plan: Plan, saved: Catalog) -> Bool {
  claim if result {
    writes_are_apart(plan) and every step in plan.steps { spares_readings(step, saved) }
  }

  held = saved.runs().map(run => run.used_span())
  written = plan.steps.flat_map(step => copy step.transfer.target)
  are_disjoint(held + written)
}
