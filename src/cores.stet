// The drilled core, as a stack of rows with nothing left out between them.
import ./depths { Edge }

pub type Material = rock(Text) | missing | not_logged

// What one row of the log shows, and where.
pub data Row { top: Edge, bottom: Edge, material: Material, is_fractured: Bool = false }
  where top.above < bottom.above and top.below <= bottom.below

pub type Core { pub readonly rows: List<Row> = [] }
  claim every i in 1..@rows.size { @rows[i - 1].bottom == @rows[i].top }

pub fn Core.new() -> Core { Core {} }

pub data Overlap { bottom: Edge }

// Whether `kept` shows the same as `row`, over all of its depth.
spec fn preserves(kept: Row, row: Row) -> Bool {
  kept.material == row.material
    and kept.is_fractured == row.is_fractured
    and kept.top.above <= row.top.above
    and row.bottom.below <= kept.bottom.below
}

// Whether two edges could be the same depth, rounded differently.
pub spec fn could_meet(a: Edge, b: Edge) -> Bool { a.above <= b.below and b.above <= a.below }

// Whether `joint` spans both edges, and nothing more.
pub spec fn is_joint(joint: Edge, a: Edge, b: Edge) -> Bool {
  joint.above == min(a.above, b.above) and joint.below == max(a.below, b.below)
}

// Whether the row says no more than that its depth wasn't logged.
pub spec fn is_filler(row: Row) -> Bool { row.material is :not_logged and not row.is_fractured }

// Two pages may round the edge between them differently, so the joint allows for both.
fn joint_of(upper: Edge, lower: Edge) -> Edge {
  Edge { above: min(upper.above, lower.above), below: max(upper.below, lower.below) }
}

// Whether a row with these edges starts too high to be added.
pub fn Core.overlaps(self, top: Edge, bottom: Edge) -> Bool {
  previous = @rows.last() else return false
  joint = joint_of(previous.bottom, top)
  top.below < previous.bottom.above
    or joint.above <= previous.top.above
    or joint.below > bottom.below
}

// Adds a row at the bottom. Any depth that it skips becomes a row that's not logged.
pub fn Core.add(edit self, row: Row) {
  claim if succeeds {
    @rows.size > old @rows.size and preserves(@rows[@rows.size - 1], row)
  }

  claim every i, earlier in old @rows { i < @rows.size and preserves(@rows[i], earlier) }

  // Skipped depth gets one row, which is only ever "not logged". Otherwise no row is made up, and
  // the only edge that moves is the one between this row and the last.
  spec count = old @rows.size
  claim if count == 0 { succeeds and @rows == [row] }
  claim if succeeds and count > 0 {
    spec above = (old @rows)[count - 1]
    if could_meet(above.bottom, row.top) {
      @rows.size == count + 1
        and is_joint(@rows[count].top, above.bottom, row.top)
        and @rows[count - 1].top == above.top
    } else {
      @rows.size == count + 2
        and is_filler(@rows[count])
        and @rows[count - 1] == above
        and @rows[count + 1] == row
    }
  }

  claim if succeeds { @rows[@rows.size - 1].bottom == row.bottom }
  claim every i in 0..count - 1 { @rows[i] == (old @rows)[i] }

  // A row that goes back up the hole is refused, and one that starts at or below the end isn't.
  claim if (old @rows).last() is some(above) and row.top.below < above.bottom.above { fails }
  claim if (old @rows).last() is some(above)
      and (above.bottom == row.top or above.bottom.below < row.top.above) {
    succeeds
  }

  previous = copy @rows.last() else return @rows.push(row)
  if previous.bottom.below < row.top.above {
    @rows.push(Row { top: previous.bottom, bottom: row.top, material: :not_logged })
    @rows.push(row)
    return
  }

  if @overlaps(row.top, row.bottom) { fail Overlap { bottom: previous.bottom } }
  joint = joint_of(previous.bottom, row.top)
  @rows[@rows.size - 1] = Row { ..previous, bottom: joint }
  @rows.push(Row { ..row, top: joint })
}

// Among the first `count` rows, each one ends before any later one begins.
pub proof fn rows_descend(core: Core, count: Int) {
  require 0 <= count <= core.rows.size
  claim every lower in 0..count {
    every upper in 0..lower {
      core.rows[upper].bottom.above <= core.rows[lower].top.above
        and core.rows[upper].bottom.below <= core.rows[lower].top.below
    }
  }

  if count > 0 { rows_descend(core, count - 1) }
}

// Each depth that the first `count` rows span is in one of them.
pub proof fn rows_cover(core: Core, count: Int, depth: Int) {
  require 0 < count <= core.rows.size
  require core.rows[0].top.above <= depth < core.rows[count - 1].bottom.above
  claim any row in core.rows { row.top.above <= depth < row.bottom.above }

  if depth < core.rows[count - 1].top.above { rows_cover(core, count - 1, depth) }
}
