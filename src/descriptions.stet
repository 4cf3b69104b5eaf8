// Gathers the lines of the description strip into whole descriptions.
import unicode
import ./blanks
import ./depths { Depth }
import ./problems

// One row of the description strip.
pub data Cell {
  line: Int,
  text: Text,
  depth: Depth?,                        // It's none above or below all that a page draws.
  is_padding: Bool = false,             // It's among the empty rows at a page's top or foot.
  follows_skipped_depth: Bool = false,  // The page before this row may have been lost.
  is_just_below_skip: Bool = false,     // A description could be pushed to here from such a page.
  last_skip: Depth = 0,                 // Where the pages last began to skip depth, down to here.
}

pub type Position =
  // It gives the depth that it's about.
  | stated(depth: Depth, is_pushed_down: Bool)
  | free      // There was room above it, so it starts where its writer wanted it.
  | crowded   // The description above may have pushed it down.
  | fragment  // It's crowded too, but may be the end of a description from an earlier page.
  | adrift    // Nothing shows what it belongs to.

pub fn Position.is_pushed_down(self) -> Bool { self is :crowded | :fragment | :stated(_, true) }

// `depth` is that of the drawn row that it starts beside, or else of the last one above it.
// `is_just_below_skip` and `last_skip` are those of its first cell.
pub data Description {
  line: Int,
  depth: Depth,
  text: Text,
  position: Position,
  is_just_below_skip: Bool = false,
  last_skip: Depth = 0,
}

// A description begins at a star or after an empty row, and takes in the lines that follow, even on
// the next page. Only one with a star runs on over padding, since any other may have been ended by
// it. `log_top` stands in for the depth of any text above the first drawn row.
pub fn gather(cells: [Cell], log_top: Depth) -> List<Description> {
  var descriptions = List<Description>(), depth = log_top, empty_rows = 0
  var last_has_star = false, follows_padding = false
  for cell in cells {
    if cell.is_padding {
      follows_padding = true
      continue
    }

    depth = cell.depth else depth
    if cell.text.is_empty() {
      empty_rows += 1
      continue
    }

    is_starred = cell.text.starts_with("*")
    is_cut_off =
      follows_padding and empty_rows == 0 and not descriptions.is_empty() and not last_has_star
    may_be_a_fragment = (cell.follows_skipped_depth or is_cut_off) and not is_starred
    carries_on = empty_rows == 0 and not is_starred and not may_be_a_fragment
    if carries_on and edit descriptions.last() is some(last) {
      if not last.text.is_empty() { last.text.add(" ") }
      last.text.add(cell.text)
    } else {
      // Some writers leave an empty row between descriptions, so one doesn't show that there's
      // room.
      position: Position = if empty_rows <= 1 and not descriptions.is_empty() {
        if may_be_a_fragment { :fragment } else { :crowded }
      } else if may_be_a_fragment or cell.depth is none {
        :adrift
      } else {
        :free
      }

      text = blanks.trim(cell.text.trim_prefix("*"))
      descriptions.push(Description {
        line: cell.line,
        depth,
        text,
        position,
        is_just_below_skip: cell.is_just_below_skip,
        last_skip: cell.last_skip,
      })

      last_has_star = is_starred
    }

    empty_rows = 0
    follows_padding = false
  }

  for edit description in descriptions { read_stated_depth(edit description) }
  descriptions
}

// A depth at the start of the text, as in "* @12.3 Shale", overrides its position on the page.
fn read_stated_depth(edit description: Description) {
  after_sign = description.text.strip_prefix("@") else return
  (number, rest) =
    unicode.split_prefix_where(after_sign, character => not blanks.is_space(character))
  stated = depths.parse_meters(blanks.trim(number)) else fail problems.at(
    description.line,
    "expected a depth in meters after the @, such as @12.35",
  )
  description.text = blanks.trim(rest)
  description.position = :stated(stated, description.position.is_pushed_down())
}
