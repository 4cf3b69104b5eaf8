// Shares out a core's unbroken rock among an order's requests.
import ./cores { Core }
import ./depths { Depth }
import ./orders { Count, Request }
import ./specimens { Batch, Piece }

// Returns each request's specimens, from the top down.
pub fn cut_order(core: Core, requests: [Request], kerf: Depth) -> List<List<Piece>> {
  var left = specimens.unbroken_pieces(core), plan = List<List<Piece>>()
  for request in requests {
    found = serve(left, request, kerf)
    left = without(left, found, kerf)
    plan.push(found)
  }

  plan
}

pub fn is_short(request: Request, found: Size) -> Bool { found < (request.count else 1) }

// Chooses a request's specimens from the rock that earlier requests have left.
fn serve(left: [Piece], request: Request, kerf: Depth) -> List<Piece> {
  stretches = stretches_for(left, request)
  var batches = specimens.lay_out(stretches, request.length, kerf)
  if request.count is some(count) { keep_shortest(edit batches, stretches, count) }
  specimens.cut(stretches, batches, request.length, kerf)
}

// Returns the parts of the pieces that are of the request's rock, and within its depths.
fn stretches_for(pieces: [Piece], request: Request) -> List<Piece> {
  var stretches = List<Piece>()
  for piece in pieces {
    if request.rock is some(rock) and rock != piece.rock { continue }
    top = max(piece.top, request.from else piece.top)
    bottom = min(piece.bottom, request.to else piece.bottom)
    if top < bottom { stretches.push(Piece { top, bottom, rock: piece.rock }) }
  }

  stretches
}

// Drops specimens until no more than `count` are left. Those in the longest stretches go first, and
// the deepest first on a tie.
fn keep_shortest(edit batches: List<Batch>, stretches: [Piece], count: Count) {
  var excess = batches.sum(batch => batch.count) - count
  if excess <= 0 { return }
  lengths = batches.map(batch => stretches[batch.piece].bottom - stretches[batch.piece].top)
  var ranking = List.filled_by(batches.size, at => at)
  ranking.sort_by_int(at => lengths[at])
  for at in reverse ranking {
    dropped = min(excess, batches[at].count)
    batches[at].count -= dropped
    excess -= dropped
  }
}

// Returns the pieces, less the specimens and a saw's width above and below each. That width can
// reach into other pieces than the specimen's own.
fn without(pieces: [Piece], taken: [Piece], kerf: Depth) -> List<Piece> {
  var left = List<Piece>(), next = 0
  for piece in pieces {
    var top: Int = piece.top
    while top < piece.bottom {
      if next == taken.size or piece.bottom <= taken[next].top - kerf {
        left.push(Piece { ..piece, top })
        top = piece.bottom
      } else if top < taken[next].top - kerf {
        left.push(Piece { ..piece, top, bottom: taken[next].top - kerf })
        top = taken[next].top - kerf
      } else if top < taken[next].bottom + kerf {
        top = taken[next].bottom + kerf
      } else {
        next += 1
      }
    }
  }

  left
}
