// Joins the pages' description strips into one, and says where each of its rows lies.
import ./depths { Depth }
import ./pages { Page }

// Where a page's drawing lies in the core.
pub data Placement {
  first_row: Size,        // The page's first drawn row.
  row_tops: List<Depth>,  // The top of each row from there to its last drawn one.
  skipped_from: Depth?,   // The top of any depth that's skipped between it and the drawing above.
}

// One row of the description strip. Where the pages skip some depth, a page may have been lost, and
// the last three fields are for the three things that this could mean for a row's text.
pub data Cell {
  line: Int,
  text: Str,
  depth: Depth?,             // It's none above or below all that a page draws.
  is_padding: Bool = false,  // It's among the empty rows at a page's top or foot.
  // It opens the page after skipped depth, so it may finish a description from the lost page.
  may_end_lost_text: Bool = false,
  // It's so high on that page that a whole description could be pushed to it from the lost one.
  is_in_reach_of_lost_page: Bool = false,
  // Where the last skipped depth above or beside it begins, or 0 if there's none. Its text may be
  // about that depth, so it isn't safe to move it any higher.
  top_of_skipped_depth: Depth = 0,
}

// A description that's pushed down starts on the row after the one above it, or leaves one row
// empty. So if that one ended on a lost page, it starts within this many drawn rows of the next.
const reach_of_lost_page = 2

// `placements` has an item for each page, which is none if that page draws nothing.
pub fn of_pages(pages: [Page], placements: [Placement?]) -> List<Cell> {
  require placements.size == pages.size

  var cells = List<Cell>(), top_of_skipped_depth: Depth = 0
  for number, page in pages {
    placement = placements[number]
    follows_skipped_depth = placement?.skipped_from is not none
    first = page.rows.find_where(row => not row.is_empty()) else page.rows.size
    last = page.rows.find_last_where(row => not row.is_empty()) else -1
    var drawn_above = 0
    for index, row in page.rows {
      if row.is_skipped { continue }
      cells.push(Cell {
        line: row.line,
        text: row.description,
        depth: if placement is some(placed) { placed.top_of(index) } else { none },
        is_padding: index < first or index > last,
        may_end_lost_text: follows_skipped_depth and index == first,
        is_in_reach_of_lost_page: follows_skipped_depth and drawn_above < reach_of_lost_page,
        top_of_skipped_depth,
      })

      if row.is_drawn() { drawn_above += 1 }

      // All the rows from here to the next drawing may be beside any depth that it skips.
      if placement is some(placed) and index == placed.last_row() {
        top_of_skipped_depth = skipped_before(placements[number + 1..]) else top_of_skipped_depth
      }
    }
  }

  cells
}

fn Placement.last_row(self) -> Int { @first_row + @row_tops.size - 1 }

fn Placement.top_of(self, row: Size) -> Depth? { @row_tops.get(row - @first_row) }

// Returns the top of any depth that's skipped before the first of these pages that draws something.
fn skipped_before(placements: [Placement?]) -> Depth? {
  for placement in placements {
    if placement is some(placed) { return placed.skipped_from }
  }

  none
}
