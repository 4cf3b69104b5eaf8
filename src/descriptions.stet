// Gathers the lines of the description strip into whole descriptions.
import unicode
import ./blanks
import ./cells { Cell }
import ./depths { Depth }
import ./problems

// What shows which layer or gap a description is about.
pub type PlacedBy =
  | stated(Depth)  // It gives an @ depth.
  | position       // It starts where its writer wanted it, or as soon below that as there was room.
  | nothing        // It may be the end of another description, or it starts beside no drawn row.

// `depth` is that of the drawn row that it starts beside, or else of the last one above it.
// The last two fields are those of its first cell.
pub data Description {
  line: Int,
  depth: Depth,
  text: Text,
  placed_by: PlacedBy,
  is_pushed_down: Bool,  // There's at most one empty row between it and the description above.
  is_in_reach_of_lost_page: Bool = false,
  top_of_skipped_depth: Depth = 0,
}

pub fn Description.has_stated_depth(self) -> Bool { @placed_by is :stated(_) }

// Whether it follows straight on from the description above, and may be just the end of it.
pub fn Description.may_be_a_fragment(self) -> Bool { @is_pushed_down and @placed_by is :nothing }

// A run is a description and all that are pushed down after it, until one has an @ depth.
pub fn Description.begins_run(self) -> Bool { @has_stated_depth() or not @is_pushed_down }

// Whether it may be about a layer above the one that it starts beside.
pub fn Description.may_move_up(self) -> Bool { @is_pushed_down and @placed_by is :position }

// A description begins at a star or after an empty row, and takes in the lines that follow, even on
// the next page. Only one with a star runs on over padding, since any other may have been ended by
// it. `log_top` stands in for the depth of any text above the first drawn row.
pub fn gather(cells: [Cell], log_top: Depth) -> List<Description> {
  var descriptions = List<Description>(), depth = log_top, empty_rows = 0
  var last_has_star = false, follows_padding = false
  for cell in cells {
    if cell.is_padding {
      follows_padding = true
      continue
    }

    depth = cell.depth else depth
    if cell.text.is_empty() {
      empty_rows += 1
      continue
    }

    is_starred = cell.text.starts_with("*")
    is_parted_by_padding =
      follows_padding and empty_rows == 0 and not descriptions.is_empty() and not last_has_star
    is_split_off = (cell.may_end_lost_text or is_parted_by_padding) and not is_starred
    carries_on = empty_rows == 0 and not is_starred and not is_split_off
    if carries_on and edit descriptions.last() is some(last) {
      if not last.text.is_empty() { last.text.add(" ") }
      last.text.add(cell.text)
    } else {
      // Some writers leave an empty row between descriptions, so one doesn't show that there's
      // room.
      is_pushed_down = empty_rows <= 1 and not descriptions.is_empty()
      is_adrift = cell.depth is none and not is_pushed_down
      text = blanks.trim(cell.text.trim_prefix("*"))
      descriptions.push(Description {
        line: cell.line,
        depth,
        text,
        placed_by: if is_split_off or is_adrift { :nothing } else { :position },
        is_pushed_down,
        is_in_reach_of_lost_page: cell.is_in_reach_of_lost_page,
        top_of_skipped_depth: cell.top_of_skipped_depth,
      })

      last_has_star = is_starred
    }

    empty_rows = 0
    follows_padding = false
  }

  for edit description in descriptions { read_stated_depth(edit description) }
  descriptions
}

// A depth at the start of the text, as in "* @12.3 Shale", overrides its position on the page.
fn read_stated_depth(edit description: Description) {
  after_sign = description.text.strip_prefix("@") else return
  (number, rest) =
    unicode.split_prefix_where(after_sign, character => not blanks.is_space(character))
  stated = depths.parse_meters(blanks.trim(number)) else fail problems.at(
    description.line,
    "expected a depth in meters after the @, such as @12.35",
  )
  description.text = blanks.trim(rest)
  description.placed_by = :stated(stated)
}
