// Turns the core's rows into depth intervals.
import ./cores { Core, Material, Row }
import ./depths { Depth }

// A layer or a gap. It includes its top, but not its bottom.
pub data Interval { top: Depth, bottom: Depth, material: Material } where top < bottom

pub data FractureZone { top: Depth, bottom: Depth } where top < bottom

spec fn is_within(row: Row, interval: Interval) -> Bool {
  interval.top <= row.top.above and row.bottom.above <= interval.bottom
}

// Lists the layers and gaps from the top down. A millimeter that two rows share goes to the lower.
pub fn layers_and_gaps(core: Core) -> List<Interval> {
  // They cover the logged depth exactly, without overlap.
  claim result.is_empty() == core.rows.is_empty()
  claim if not result.is_empty() {
    result[0].top == core.rows[0].top.above
      and result[result.size - 1].bottom == core.rows[core.rows.size - 1].bottom.above
  }

  claim every i in 1..result.size { result[i - 1].bottom == result[i].top }

  // Each shows what its rows show, and none is split where nothing changes.
  claim every row in core.rows {
    any interval in result {
      is_within(row, interval) and interval.material == row.material
    }
  }

  claim every i in 1..result.size { result[i - 1].material != result[i].material }

  var intervals = List<Interval>()
  for at, row in core.rows {
    invariant if at > 0 {
      intervals[0].top == core.rows[0].top.above
        and intervals[intervals.size - 1].bottom == core.rows[at - 1].bottom.above
    }

    invariant every done in core.rows[..at] {
      any interval in intervals {
        is_within(done, interval) and interval.material == done.material
      }
    }

    if edit intervals.last() is some(last) and last.material == row.material {
      last.bottom = row.bottom.above
    } else {
      intervals.push(Interval {
        top: row.top.above,
        bottom: row.bottom.above,
        material: row.material,
      })
    }
  }

  intervals
}

// Whether a fractured row touches any part of the millimeter that begins at `depth`.
spec fn is_fractured_at(rows: [Row], depth: Int) -> Bool {
  any row in rows {
    row.is_fractured and row.top.above <= depth < row.bottom.below
  }
}

// Lists the depths that fracture marks rule out, which take in every millimeter that a marked row
// touches.
pub fn fracture_zones(core: Core) -> List<FractureZone> {
  // Every fractured row is listed in full, and nothing else is.
  claim every row in core.rows {
    if row.is_fractured {
      any zone in result {
        zone.top <= row.top.above and row.bottom.below <= zone.bottom
      }
    }
  }

  claim every zone in result {
    every depth in zone.top..zone.bottom { is_fractured_at(core.rows, depth) }
  }

  // The zones go down the hole, and no two meet.
  claim every i in 1..result.size { result[i - 1].bottom < result[i].top }

  var zones = List<FractureZone>()
  for at, row in core.rows {
    invariant if zones.last() is some(last) {
      at > 0
        and last.top <= core.rows[at - 1].bottom.above
        and last.bottom <= core.rows[at - 1].bottom.below
    }

    if not row.is_fractured { continue }
    if edit zones.last() is some(last) and last.bottom >= row.top.above {
      last.bottom = row.bottom.below
    } else {
      zones.push(FractureZone { top: row.top.above, bottom: row.bottom.below })
    }
  }

  zones
}
