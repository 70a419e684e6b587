// What `set` does to the catalog. It changes the settings, and moves the series that break them.
part of catalog

// A series that has more runs than the new settings allow is moved to one.
pub fn Catalog.change_settings(edit self, settings: Settings) -> Plan {
  claim @settings == settings and @clock == old @clock and @end >= old @end
  claim result.only_moves(old self, self)
  claim every name: Text { @series.has(name) == (old @series).has(name) }

  // It wakes no series, resizes no active one's reservation, and moves none that it needn't.
  claim every name, was in old @series {
    @series.get(name) is some(now)
      and now.is_kept_from(was, @clock, settings)
      and (was.layout.runs.size > settings.max_runs or now.history() == was.history())
  }

  claim if every _, was in old @series { was.layout.runs.size <= settings.max_runs } {
    result.steps.is_empty() and @series == old @series and @end == old @end
  }

  // The file doesn't grow while an idle series has a page in reserve.
  claim if @end > old @end { idle_reserve_nothing(@series, @clock, settings) }

  spec saved = self
  crowded = @series.filter((_, one) => one.layout.runs.size > settings.max_runs)
  var space = Space.around(@runs(), @end), plan = Plan {}, has_reclaimed = false
  for name, _ in crowded {
    invariant @clock == saved.clock and @end == saved.end and space.end >= @end
    invariant if has_reclaimed {
      idle_reserve_nothing(@series, @clock, settings)
    } else {
      space.end == @end
    }

    invariant every other: Text { @series.has(other) == saved.series.has(other) }
    invariant every other, was in saved.series {
      @series.get(other) is some(now)
        and now.is_kept_from(was, @clock, settings)
        and if crowded.has(other) and not _rest.has(other) {
          now.layout.runs.size == 1
        } else {
          now.layout.runs.size == was.layout.runs.size and now.history() == was.history()
        }
    }

    invariant every step in plan.steps { step.is_balanced() }
    invariant every other, _ in crowded {
      _rest.has(other)
        or any step in plan.steps { step.moves(saved.history(other), @history(other)) }
    }

    invariant if crowded.is_empty() {
      plan.steps.is_empty() and identical(self, saved) and space.end == @end
    }

    plan.reclaimed += @make_room_to_move(name, settings, edit space, edit has_reclaimed)
    plan.steps.push(@series[name].move_to_one_run(edit space))
  }

  @settings = settings
  @end = space.end
  plan
}

// An idle series gives back its reservation as it moves, and the others do if no gap would hold it.
// Returns how many cells that freed.
fn Catalog.make_room_to_move(
  edit self,
  name: Str,
  settings: Settings,
  edit space: Space,
  edit has_reclaimed: Bool,
) -> Int {
  proved require not has_reclaimed or idle_reserve_nothing(@series, @clock, settings)
  claim @clock == old @clock and @end == old @end and space.end == old space.end
  claim every other: Text { @series.has(other) == (old @series).has(other) }
  claim every other, was in old @series {
    @series.get(other) is some(now)
      and now.is_kept_from(was, @clock, settings)
      and now.layout.runs.size == was.layout.runs.size
      and now.history() == was.history()
  }

  claim if has_reclaimed {
    idle_reserve_nothing(@series, @clock, settings)
  } else {
    not old has_reclaimed and space.has_gap_of(@series[name].layout.size())
  }

  freed = @series[name].give_back_if_idle(@clock, settings, edit space)
  if has_reclaimed or space.best_fit(@series[name].layout.size()) is not none { return freed }
  has_reclaimed = true
  freed + reclaim(edit @series, @clock, settings, edit space)
}
