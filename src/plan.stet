// The writes that have to be done before a new catalog is saved, and what they achieve.
import crc
import ./batch { Arrivals, Batch }
import ./catalog { Catalog }
import ./layout { Placement, Transfer, cells_of }
import ./readings { cell_bytes, encoded }
import ./series { History }

// What a batch or a `set` does to one series. `cells` are the new readings.
pub data Step { placement: Placement, transfer: Transfer, cells: List<u8> }
pub data Plan { steps: List<Step> = [], reclaimed: Int = 0 }

// Its target has just enough cells for the readings that move and the new ones.
pub spec fn Step.is_balanced(self) -> Bool {
  cells_of(@transfer.target).size * cell_bytes
    == cells_of(@transfer.source).size * cell_bytes + @cells.size
}

// Once this step is written, `now` has the readings of `was` and then the arrivals, and no others.
pub spec fn Step.appends(self, arrivals: Arrivals, was: History, now: History) -> Bool {
  @cells == encoded(arrivals.readings)
    and @transfer.leads(was.cells, now.cells)
    and now.cells.size == was.cells.size + arrivals.readings.size
    and now.checksum == crc.crc32_of(was.checksum, @cells)
}

// The plan has a step for each series in the batch, which appends that series' readings. Every
// other series keeps its cells and its checksum, and none is lost or made up.
pub spec fn Plan.adds(self, batch: Batch, was: Catalog, now: Catalog) -> Bool {
  @steps.size == batch.by_series.size
    and (every step in @steps { step.is_balanced() })
    and (every name, arrivals in batch.by_series {
      any step in @steps { step.appends(arrivals, was.history(name), now.history(name)) }
    })
    and every name: Text {
      now.series.has(name) == (was.series.has(name) or batch.by_series.has(name))
        and (batch.by_series.has(name) or now.history(name) == was.history(name))
    }
}

// Once this step is written, `now` has the readings of `was` in other cells, and no others.
pub spec fn Step.moves(self, was: History, now: History) -> Bool {
  @cells.is_empty()
    and cells_of(@transfer.source) == was.cells
    and cells_of(@transfer.target) == now.cells
    and now.checksum == was.checksum
}

// Each series keeps its cells and its checksum, or has a step that moves it.
pub spec fn Plan.only_moves(self, was: Catalog, now: Catalog) -> Bool {
  (every step in @steps { step.is_balanced() }) and every name: Text {
    now.history(name) == was.history(name)
      or any step in @steps { step.moves(was.history(name), now.history(name)) }
  }
}
