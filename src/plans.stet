// Shares out a core's unbroken rock among an order's requests.
import ./cores { Core }
import ./depths { Depth }
import ./orders { Count, Request }
import ./specimens { Batch, Piece, is_cut_from, is_part_of, is_sound, is_spaced }

// Whether the piece is of the request's rock, and within its depths.
spec fn suits(request: Request, piece: Piece) -> Bool {
  (if request.rock is some(rock) { piece.rock == rock })
    and (if request.from is some(from) { from <= piece.top })
    and (if request.to is some(to) { piece.bottom <= to })
}

// Whether the piece is at least a saw's width from each of these specimens.
spec fn is_clear_of(taken: [Piece], piece: Piece, kerf: Int) -> Bool {
  every other in taken {
    piece.bottom + kerf <= other.top or other.bottom + kerf <= piece.top
  }
}

// Whether the piece is sound rock that the earlier requests have left.
spec fn is_left(core: Core, earlier: [List<Piece>], piece: Piece, kerf: Int) -> Bool {
  is_sound(core, piece) and every taken in earlier { is_clear_of(taken, piece, kerf) }
}

// Whether these could all be cut for the request, from what the earlier ones have left.
spec fn can_cut(
  core: Core,
  earlier: [List<Piece>],
  request: Request,
  found: [Piece],
  kerf: Int,
) -> Bool {
  (every specimen in found {
    is_left(core, earlier, specimen, kerf)
      and suits(request, specimen)
      and specimen.bottom - specimen.top == request.length
  }) and is_spaced(found, kerf)
}

// The pieces that remain once these requests have been served.
spec fn left_after(core: Core, requests: [Request], kerf: Depth) -> List<Piece> {
  claim is_spaced(result, 0)

  if requests.last() is some(last) {
    left = left_after(core, requests[..requests.size - 1], kerf)
    without(left, serve(left, last, kerf), kerf)
  } else {
    specimens.unbroken_pieces(core)
  }
}

// Returns each request's specimens, from the top down.
pub fn cut_order(core: Core, requests: [Request], kerf: Depth) -> List<List<Piece>> {
  claim result.size == requests.size
  claim every at, request in requests { can_cut(core, result[..at], request, result[at], kerf) }
  claim every at, request in requests {
    if request.count is some(count) { result[at].size <= count }
  }

  // A request gets its count, or else no other way of cutting what's left would give it more.
  claim every at, request in requests {
    request.count == result[at].size or every other: List<Piece> {
      if can_cut(core, result[..at], request, other, kerf) { other.size <= result[at].size }
    }
  }

  // What a request gets doesn't depend on those after it.
  claim every at, request in requests {
    result[at] == serve(left_after(core, requests[..at], kerf), request, kerf)
  }

  var left = specimens.unbroken_pieces(core), plan = List<List<Piece>>()
  for served, request in requests {
    invariant plan.size == served and is_spaced(left, 0)
    invariant every part: Piece { is_part_of(left, part) == is_left(core, plan, part, kerf) }
    invariant every at, found in plan { can_cut(core, plan[..at], requests[at], found, kerf) }
    invariant every at, found in plan {
      requests[at].count == found.size or every other: List<Piece> {
        if can_cut(core, plan[..at], requests[at], other, kerf) { other.size <= found.size }
      }
    }

    invariant left == left_after(core, requests[..served], kerf)

    found = serve(left, request, kerf)
    left = without(left, found, kerf)
    plan.push(found)
  }

  plan
}

// The first requests get the same specimens, whether or not the order goes on after them.
pub proof fn earlier_specimens_stay(core: Core, requests: [Request], first: Size, kerf: Depth) {
  require first <= requests.size

  claim if cut_order(core, requests[..first], kerf) returns shorter
      and cut_order(core, requests, kerf) returns longer {
    every at in 0..first { longer[at] == shorter[at] }
  }
}

pub fn is_short(request: Request, found: Size) -> Bool { found < (request.count else 1) }

// Chooses a request's specimens from the rock that earlier requests have left.
fn serve(left: [Piece], request: Request, kerf: Depth) -> List<Piece> {
  proved require is_spaced(left, 0)

  claim is_cut_from(left, result, request.length, kerf)
  claim every specimen in result { suits(request, specimen) }
  claim if request.count is some(count) { result.size <= count }
  claim request.count == result.size or every other: List<Piece> {
    if is_cut_from(left, other, request.length, kerf)
        and every specimen in other { suits(request, specimen) } {
      other.size <= result.size
    }
  }

  stretches = stretches_for(left, request)
  var batches = specimens.lay_out(stretches, request.length, kerf)
  if request.count is some(count) { keep_shortest(edit batches, stretches, count) }
  specimens.cut(stretches, batches, request.length, kerf)
}

// Returns the parts of the pieces that are of the request's rock, and within its depths.
fn stretches_for(pieces: [Piece], request: Request) -> List<Piece> {
  proved require is_spaced(pieces, 0)

  claim is_spaced(result, 0)
  claim every part: Piece {
    is_part_of(result, part) == (is_part_of(pieces, part) and suits(request, part))
  }

  var stretches = List<Piece>()
  for at, piece in pieces {
    invariant every stretch in stretches { at > 0 and stretch.bottom <= pieces[at - 1].bottom }

    if request.rock is some(rock) and rock != piece.rock { continue }
    top = max(piece.top, request.from else piece.top)
    bottom = min(piece.bottom, request.to else piece.bottom)
    if top < bottom { stretches.push(Piece { top, bottom, rock: piece.rock }) }
  }

  stretches
}

// Drops specimens until no more than `count` are left. Those in the longest stretches go first, and
// the deepest first on a tie.
fn keep_shortest(edit batches: List<Batch>, stretches: [Piece], count: Count) {
  claim batches.size == (old batches).size
  claim every at, batch in old batches {
    batches[at].piece == batch.piece
      and batches[at].top == batch.top
      and batches[at].count <= batch.count
  }

  claim if (old batches).sum(batch => batch.count) <= count {
    batches == old batches
  } else {
    batches.sum(batch => batch.count) == count
  }

  var excess = batches.sum(batch => batch.count) - count
  if excess <= 0 { return }
  lengths = batches.map(batch => stretches[batch.piece].bottom - stretches[batch.piece].top)
  var ranking = List.filled_by(batches.size, at => at)
  ranking.sort_by_int(at => lengths[at])
  for rank, at in reverse ranking {
    invariant excess >= 0 and batches.sum(batch => batch.count) == count + excess
    invariant excess == 0 or every done in ranking[rank..] { batches[done].count == 0 }

    dropped = min(excess, batches[at].count)
    batches[at].count -= dropped
    excess -= dropped
  }
}

// Returns the pieces, less the specimens and a saw's width above and below each. That width can
// reach into other pieces than the specimen's own.
fn without(pieces: [Piece], taken: [Piece], kerf: Depth) -> List<Piece> {
  proved require is_spaced(pieces, 0) and is_spaced(taken, kerf)

  claim is_spaced(result, 0)
  claim every part: Piece {
    is_part_of(result, part) == (is_part_of(pieces, part) and is_clear_of(taken, part, kerf))
  }

  var left = List<Piece>(), next = 0
  for at, piece in pieces {
    // A specimen is only passed once its saw cut can't reach any later piece.
    invariant every passed in taken[..next] {
      at > 0 and passed.bottom + kerf <= pieces[at - 1].bottom
    }

    var top: Int = piece.top
    while top < piece.bottom {
      invariant every passed in taken[..next] { passed.bottom + kerf <= min(top, piece.bottom) }
      invariant every part: Piece {
        is_part_of(left, part)
          == (part.top < top
            and is_part_of(pieces[..at + 1], part)
            and is_clear_of(taken, part, kerf))
      }

      if next == taken.size or piece.bottom <= taken[next].top - kerf {
        left.push(Piece { ..piece, top })
        top = piece.bottom
      } else if top < taken[next].top - kerf {
        left.push(Piece { ..piece, top, bottom: taken[next].top - kerf })
        top = taken[next].top - kerf
      } else if top < taken[next].bottom + kerf {
        top = taken[next].bottom + kerf
      } else {
        next += 1
      }
    }
  }

  left
}
