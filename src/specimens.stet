// Finds unbroken lengths of rock, and proposes where to cut them.
import ./cores { Core, Row }
import ./depths { Depth, Length }

// A length of one rock, with no fracture and nothing missing.
pub data Piece { top: Depth, bottom: Depth, rock: Text } where top < bottom

// Specimens of one length, a saw's width apart, from `top` down the piece whose index is `piece`.
pub data Batch { piece: Size, top: Depth, count: Size }

// Whether the piece lies inside the log, and every row that it touches is its own rock, unbroken.
pub spec fn is_sound(core: Core, piece: Piece) -> Bool {
  core.rows.size > 0
    and core.rows[0].top.below <= piece.top
    and piece.bottom <= core.rows[core.rows.size - 1].bottom.above
    and every row in core.rows {
      if row.top.above < piece.bottom and piece.top < row.bottom.below {
        not row.is_fractured and row.material is :rock(name) and name == piece.rock
      }
    }
}

// Whether these go down the hole, with room for the saw between any two.
pub spec fn is_spaced(specimens: [Piece], kerf: Int) -> Bool {
  every lower in 0..specimens.size {
    every upper in 0..lower { specimens[upper].bottom + kerf <= specimens[lower].top }
  }
}

// Whether these are sound specimens of one length, which could all be cut.
spec fn is_plan(core: Core, plan: [Piece], length: Int, kerf: Int) -> Bool {
  (every specimen in plan {
    is_sound(core, specimen) and specimen.bottom - specimen.top == length
  }) and is_spaced(plan, kerf)
}

// Whether a specimen that began at `depth` would begin in one of these, or in the cut below it.
spec fn is_taken(specimens: [Piece], kerf: Int, depth: Int) -> Bool {
  any specimen in specimens { specimen.top <= depth < specimen.bottom + kerf }
}

// Whether `part` lies inside one of the pieces, and is of that piece's rock.
pub spec fn is_part_of(pieces: [Piece], part: Piece) -> Bool {
  any piece in pieces {
    piece.top <= part.top and part.bottom <= piece.bottom and part.rock == piece.rock
  }
}

// The depth just below the saw's cut that follows the batch's last specimen.
spec fn end_of(batch: Batch, length: Int, kerf: Int) -> Int {
  batch.top + batch.count * (length + kerf)
}

// Whether each batch fits in its piece, and they go down the hole with room for the saw.
pub spec fn is_layout(pieces: [Piece], batches: [Batch], length: Int, kerf: Int) -> Bool {
  every at, batch in batches {
    batch.piece < pieces.size
      and pieces[batch.piece].top <= batch.top
      and end_of(batch, length, kerf) <= pieces[batch.piece].bottom + kerf
      and every upper in 0..at { end_of(batches[upper], length, kerf) <= batch.top }
  }
}

spec fn is_in_a_batch(batches: [Batch], length: Int, kerf: Int, depth: Int) -> Bool {
  any batch in batches { batch.top <= depth < end_of(batch, length, kerf) }
}

// Whether the batches take up every depth in the pieces at which a specimen could begin.
pub spec fn is_full(pieces: [Piece], batches: [Batch], length: Int, kerf: Int) -> Bool {
  every piece in pieces {
    every depth in piece.top..piece.bottom - length + 1 {
      is_in_a_batch(batches, length, kerf, depth)
    }
  }
}

// Whether these are specimens of one length, which could all be cut from the pieces.
pub spec fn is_cut_from(pieces: [Piece], plan: [Piece], length: Int, kerf: Int) -> Bool {
  (every specimen in plan {
    is_part_of(pieces, specimen) and specimen.bottom - specimen.top == length
  }) and is_spaced(plan, kerf)
}

// Cuts specimens from the top down. `kerf` is the width of the saw's cut, which has to fit between
// each specimen and the next.
pub fn propose(core: Core, length: Length, kerf: Depth) -> List<Piece> {
  claim every specimen in result { is_sound(core, specimen) }
  claim every specimen in result { specimen.bottom - specimen.top == length }
  claim is_spaced(result, kerf)

  // No other way of cutting the core gives more specimens.
  claim every plan: List<Piece> {
    if is_plan(core, plan, length, kerf) { plan.size <= result.size }
  }

  pieces = unbroken_pieces(core)
  cut(pieces, lay_out(pieces, length, kerf), length, kerf)
}

// Fits as many specimens as it can into the pieces, from the top down. It only counts them, so its
// time doesn't depend on how many there are.
pub fn lay_out(pieces: [Piece], length: Length, kerf: Depth) -> List<Batch> {
  proved require is_spaced(pieces, 0)

  claim is_layout(pieces, result, length, kerf)
  claim is_full(pieces, result, length, kerf)

  var batches = List<Batch>(), next_top = 0
  for at, piece in pieces {
    // The pieces so far have no room for another specimen.
    invariant is_full(pieces[..at], batches, length, kerf)
    invariant if batches.last() is some(last) {
      at > 0 and last.top <= pieces[at - 1].bottom and next_top == end_of(last, length, kerf)
    } else {
      next_top == 0
    }

    top = max(piece.top, next_top)
    if top + length > piece.bottom { continue }
    count = (piece.bottom + kerf - top) / (length + kerf)
    batches.push(Batch { piece: at, top, count })
    next_top = top + count * (length + kerf)
  }

  batches
}

// Lists each batch's specimens.
pub fn cut(pieces: [Piece], batches: [Batch], length: Length, kerf: Depth) -> List<Piece> {
  proved require is_layout(pieces, batches, length, kerf)

  claim is_cut_from(pieces, result, length, kerf)
  claim result.size == batches.sum(batch => batch.count)
  claim every plan: List<Piece> {
    if is_full(pieces, batches, length, kerf) and is_cut_from(pieces, plan, length, kerf) {
      plan.size <= result.size
    }
  } by {
    // Wherever a specimen could begin, we've already used that rock.
    prove every other in plan { is_taken(result, kerf, other.top) }
    keeps_ahead(result, plan, length, kerf, plan.size)
  }

  var specimens = List<Piece>()
  for at, batch in batches {
    var top: Int = batch.top
    for number in 0..batch.count {
      invariant top == batch.top + number * (length + kerf)
      invariant is_cut_from(pieces, specimens, length, kerf)
      invariant every specimen in specimens { specimen.bottom + kerf <= top }
      invariant every depth: Int {
        if is_in_a_batch(batches[..at], length, kerf, depth) or batch.top <= depth < top {
          is_taken(specimens, kerf, depth)
        }
      }

      specimens.push(Piece { top, bottom: top + length, rock: pieces[batch.piece].rock })
      top += length + kerf
    }
  }

  specimens
}

// Two of a plan's specimens can't begin in the same one of ours, so its nth begins no higher than
// our nth.
proof fn keeps_ahead(ours: [Piece], plan: [Piece], length: Int, kerf: Int, count: Int) {
  require 0 <= count <= plan.size, kerf >= 0
  require every specimen in ours { specimen.bottom - specimen.top == length }
  require every other in plan {
    other.bottom - other.top == length and is_taken(ours, kerf, other.top)
  }

  require is_spaced(ours, kerf), is_spaced(plan, kerf)
  claim count <= ours.size
  claim if count > 0 { ours[count - 1].top <= plan[count - 1].top }

  if count > 0 { keeps_ahead(ours, plan, length, kerf, count - 1) }
}

// Lists the longest sound pieces, from the top down.
pub fn unbroken_pieces(core: Core) -> List<Piece> {
  claim every piece in result { is_sound(core, piece) }
  claim is_spaced(result, 0)
  claim every other: Piece {
    if is_sound(core, other) { is_part_of(result, other) }
  }

  proof cores.rows_descend(core, core.rows.size)
  var pieces = List<Piece>(), first = 0
  while first < core.rows.size {
    invariant 0 <= first <= core.rows.size
    invariant if pieces.last() is some(last) {
      first > 0 and last.bottom <= core.rows[first - 1].bottom.above
    }

    invariant if 0 < first < core.rows.size { not is_alike(core.rows[first - 1], core.rows[first]) }
    invariant every other: Piece {
      if first > 0 and is_sound(core, other) and other.top < core.rows[first - 1].bottom.above {
        is_part_of(pieces, other)
      }
    }

    end = end_of_run(core.rows, first)

    // An end that falls inside a millimeter is rounded inward, away from whatever lies beyond it.
    top = core.rows[first].top.below
    bottom = core.rows[end - 1].bottom.above
    if core.rows[first].material is :rock(rock)
        and not core.rows[first].is_fractured
        and top < bottom {
      pieces.push(Piece { top, bottom, rock })
    }

    first = end
  }

  pieces
}

// Returns the index just past the rows that show the same as `rows[first]`.
fn end_of_run(rows: [Row], first: Size) -> Size {
  require first < rows.size
  claim first < result <= rows.size
  claim every i in first..result { is_alike(rows[i], rows[first]) }
  claim result == rows.size or not is_alike(rows[result], rows[first])

  var end = first + 1
  while end < rows.size and is_alike(rows[end], rows[first]) { end += 1 }
  end
}

fn is_alike(a: Row, b: Row) -> Bool {
  a.material == b.material and a.is_fractured == b.is_fractured
}
