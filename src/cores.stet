// The drilled core, as a stack of rows with nothing left out between them.
import ./depths { Edge }

pub type Material = rock(Text) | missing | not_logged

// What one row of the log shows, and where.
pub data Row { top: Edge, bottom: Edge, material: Material, is_fractured: Bool = false }
  where top.above < bottom.above and top.below <= bottom.below

pub type Core { pub readonly rows: List<Row> = [] }
  claim every i in 1..@rows.size { @rows[i - 1].bottom == @rows[i].top }

pub fn Core.new() -> Core { Core {} }

pub data Overlap { bottom: Edge }

// Whether `kept` shows the same as `row`, over all of its depth.
spec fn preserves(kept: Row, row: Row) -> Bool {
  kept.material == row.material
    and kept.is_fractured == row.is_fractured
    and kept.top.above <= row.top.above
    and row.bottom.below <= kept.bottom.below
}

// Adds a row at the bottom. Any depth that it skips becomes a row that's not logged.
pub fn Core.add(edit self, row: Row) {
  claim if succeeds {
    @rows.size > old @rows.size and preserves(@rows[@rows.size - 1], row)
  }

  claim every i, earlier in old @rows { i < @rows.size and preserves(@rows[i], earlier) }

  previous = copy @rows.last() else return @rows.push(row)
  if previous.bottom.below < row.top.above {
    @rows.push(Row { top: previous.bottom, bottom: row.top, material: :not_logged })
    @rows.push(row)
    return
  }

  // Two pages may round the edge between them differently, so the joint allows for both.
  joint = Edge {
    above: min(previous.bottom.above, row.top.above),
    below: max(previous.bottom.below, row.top.below),
  }

  if row.top.below < previous.bottom.above
      or joint.above <= previous.top.above
      or joint.below > row.bottom.below {
    fail Overlap { bottom: previous.bottom }
  }

  @rows[@rows.size - 1] = Row { ..previous, bottom: joint }
  @rows.push(Row { ..row, top: joint })
}

// Among the first `count` rows, each one ends before any later one begins.
pub proof fn rows_descend(core: Core, count: Int) {
  require 0 <= count <= core.rows.size
  claim every lower in 0..count {
    every upper in 0..lower {
      core.rows[upper].bottom.above <= core.rows[lower].top.above
        and core.rows[upper].bottom.below <= core.rows[lower].top.below
    }
  }

  if count > 0 { rows_descend(core, count - 1) }
}
