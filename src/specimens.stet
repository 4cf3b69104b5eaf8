// Finds unbroken lengths of rock, and proposes where to cut them.
import ./cores { Core, Row }
import ./depths { Depth, Length }

// A length of one rock, with no fracture and nothing missing.
pub data Piece { top: Depth, bottom: Depth, rock: Text } where top < bottom

// Whether the piece lies inside the log, and every row that it touches is its own rock, unbroken.
spec fn is_sound(core: Core, piece: Piece) -> Bool {
  core.rows.size > 0
    and core.rows[0].top.below <= piece.top
    and piece.bottom <= core.rows[core.rows.size - 1].bottom.above
    and every row in core.rows {
      if row.top.above < piece.bottom and piece.top < row.bottom.below {
        not row.is_fractured and row.material is :rock(name) and name == piece.rock
      }
    }
}

// Cuts specimens from the top down, which gives as many as any plan can. `kerf` is the width of
// the saw's cut, which has to fit between each specimen and the next.
pub fn propose(core: Core, length: Length, kerf: Depth) -> List<Piece> {
  claim every specimen in result { is_sound(core, specimen) }
  claim every specimen in result { specimen.bottom - specimen.top == length }
  claim every i in 1..result.size { result[i - 1].bottom + kerf <= result[i].top }

  var specimens = List<Piece>()
  for piece in unbroken_pieces(core) {
    var top: Int = piece.top
    if specimens.last() is some(previous) { top = max(top, previous.bottom + kerf) }
    while top + length <= piece.bottom {
      specimens.push(Piece { top, bottom: top + length, rock: piece.rock })
      top += length + kerf
    }
  }

  specimens
}

// Lists the longest sound pieces, from the top down.
fn unbroken_pieces(core: Core) -> List<Piece> {
  claim every piece in result { is_sound(core, piece) }

  proof cores.rows_descend(core, core.rows.size)
  var pieces = List<Piece>(), first = 0
  while first < core.rows.size {
    invariant every piece in pieces { is_sound(core, piece) }

    end = end_of_run(core.rows, first)

    // An end that falls inside a millimeter is rounded inward, away from whatever lies beyond it.
    top = core.rows[first].top.below
    bottom = core.rows[end - 1].bottom.above
    if core.rows[first].material is :rock(rock)
        and not core.rows[first].is_fractured
        and top < bottom {
      pieces.push(Piece { top, bottom, rock })
    }

    first = end
  }

  pieces
}

// Returns the index just past the rows that show the same as `rows[first]`.
fn end_of_run(rows: [Row], first: Size) -> Size {
  require first < rows.size
  claim first < result <= rows.size
  claim every i in first..result { is_alike(rows[i], rows[first]) }

  var end = first + 1
  while end < rows.size and is_alike(rows[end], rows[first]) { end += 1 }
  end
}

fn is_alike(a: Row, b: Row) -> Bool {
  a.material == b.material and a.is_fractured == b.is_fractured
}
