// What `set` does to the catalog. It changes the settings, and moves the series that break them.
part of catalog

// A series that has more runs than the new settings allow is moved to one.
pub fn Catalog.change_settings(edit self, settings: Settings) -> Plan {
  claim @settings == settings and @clock == old @clock and @end >= old @end
  claim result.only_moves(old self, self)
  claim every name: Text { @series.has(name) == (old @series).has(name) }

  // It wakes no series, resizes no active one's reservation, and moves none that it needn't.
  claim every name, was in old @series {
    @series.get(name) is some(now)
      and now.is_kept_from(was, @clock, settings)
      and (was.layout.runs.size > settings.max_runs or now.history() == was.history())
  }

  claim if every _, was in old @series { was.layout.runs.size <= settings.max_runs } {
    result.steps.is_empty() and @series == old @series and @end == old @end
  }

  // The file doesn't grow while an idle series has a page in reserve.
  claim if @end > old @end { idle_reserve_nothing(@series, @clock, settings) }

  spec saved = self
  crowded = @series.filter((_, one) => one.layout.runs.size > settings.max_runs)
  var room = Room.left_by(self), steps = List<Step>()
  for name, _ in crowded {
    invariant @clock == saved.clock and @end == saved.end and room.space.end >= @end
    invariant room.grows_last(@series, @clock, settings)
    invariant every other: Text { @series.has(other) == saved.series.has(other) }
    invariant every other, was in saved.series {
      @series.get(other) is some(now)
        and now.is_kept_from(was, @clock, settings)
        and if crowded.has(other) and not _rest.has(other) {
          now.layout.runs.size == 1
        } else {
          now.layout.runs.size == was.layout.runs.size and now.history() == was.history()
        }
    }

    invariant every step in steps { step.is_balanced() }
    invariant every other, _ in crowded {
      _rest.has(other) or any step in steps { step.moves(saved.history(other), @history(other)) }
    }

    invariant if crowded.is_empty() {
      steps.is_empty() and identical(self, saved) and room.space.end == @end
    }

    @make_room_to_move(name, settings, edit room)
    steps.push(@series[name].move_to_one_run(edit room.space))
  }

  @settings = settings
  @end = room.space.end
  Plan { steps, reclaimed: room.reclaimed }
}

// An idle series gives back its reservation as it moves, and the others do if no gap would hold it.
fn Catalog.make_room_to_move(edit self, name: Str, settings: Settings, edit room: Room) {
  proved require room.grows_last(@series, @clock, settings)
  claim room.grows_last(@series, @clock, settings)
  claim room.has_reclaimed or room.space.has_gap_of(@series[name].layout.size())
  claim @clock == old @clock and @end == old @end and room.space.end == old room.space.end
  claim every other: Text { @series.has(other) == (old @series).has(other) }
  claim every other, was in old @series {
    @series.get(other) is some(now)
      and now.is_kept_from(was, @clock, settings)
      and now.layout.runs.size == was.layout.runs.size
      and now.history() == was.history()
  }

  room.reclaimed += @series[name].give_back_if_idle(@clock, settings, edit room.space)
  if not room.has_reclaimed and room.space.best_fit(@series[name].layout.size()) is none {
    room.reclaim(edit @series, @clock, settings)
  }
}
