// Finds the row that's drawn again at the top of a page, so that the sheets can be lined up.
part of logs

import ./blanks
import ./cores { Core }
import ./depths { meters }
import ./drawings { end_of, start_of }
import ./pages { Page, PrintedRow }
import ./problems
import ./repeat_rules { skips_a_repeat }
import ./scales { Ruler }

// What to do with a repeat. If specimens will be cut, it's held to more.
pub type Repeats = refuse | skip_for_listing | skip_for_cutting

// The row at `index` on the page that `ruler` measures.
data DrawnRow { ruler: Ruler, index: Size, printed: PrintedRow }

spec fn is_foot_of(row: DrawnRow, page: Page) -> Bool {
  drawings.has_drawing(page)
    and is_ruler_of(row.ruler, page)
    and row.index == end_of(page) - 1
    and row.printed == page.rows[row.index]
}

fn last_drawn_row(page: Page) -> DrawnRow? {
  claim if succeeds {
    if result is some(row) { is_foot_of(row, page) } else { not drawings.has_drawing(page) }
  }

  index = try page.rows.find_last_where(row => row.is_drawn())
  DrawnRow { ruler: ruler_of(page), index, printed: page.rows[index] }
}

// Skips the page's first drawn row if it repeats `above`, which is the last in the core.
fn skip_repeat(
  edit page: Page,
  above: DrawnRow,
  core: Core,
  key: Map<Text, Text>,
  repeats: Repeats,
) {
  claim if succeeds and page != old page {
    every earlier: Page {
      if is_foot_of(above, earlier) {
        skips_a_repeat(page, old page, earlier, key, repeats is :skip_for_cutting)
      }
    }
  }

  index = page.rows.find_where(row => row.is_drawn()) else return

  // A repeat can't be placed if its label doesn't fit the others, or if it's of the hole's first
  // row and rounding has put it just above 0 m.
  is_refused = core.overlaps(place(page, index, ruler_of(page), key)) catch _ { true }
  if not is_refused { return }

  // A scale that's taken from labels further down may drift before it gets up to the repeat.
  kept = with_row_skipped(page, index)
  if not lines_up(kept, index, above) and not lines_up(page, index, above) { return }

  repeat = page.rows[index]
  top = above.ruler.top_of(above.index) else panic("the row above has been placed")

  // The label is checked against the same edge that the claim speaks of.
  prove every earlier: Page {
    if is_foot_of(above, earlier) { drawings.is_top_of(top, earlier, above.index) }
  } by {
    rounds_alike(above.ruler, earlier, above.index)
  }

  if repeat.label is some(depth) and not (top.above <= depth <= top.below) {
    fail problems.at(
      repeat.line,
      "this row repeats line {above.printed.line}, but is labeled {meters(depth)} m, which isn't that row's depth",
    )
  }

  if addition(repeat, above.printed, key, repeats) is some(added) {
    fail problems.at(repeat.line, "this row repeats line {above.printed.line}, but shows {added}")
  }

  page = kept
}

// Whether the page's labels put the row at `index` within a millimeter of `above`, top and bottom.
fn lines_up(page: Page, index: Size, above: DrawnRow) -> Bool {
  require index < page.rows.size
  claim every earlier: Page {
    if result and is_foot_of(above, earlier) { repeat_rules.lies_on_foot(page, index, earlier) }
  }

  ruler = ruler_of(page) catch _ { return false }
  ruler.is_level(index, above.ruler, above.index)
    and ruler.is_level(index + 1, above.ruler, above.index + 1)
}

// A skipped row keeps its place, so that no other moves. Its label may be rounded, which would move
// the whole page, so that's left only if it's needed.
fn with_row_skipped(take page: Page, index: Size) -> Page {
  require index < page.rows.size
  claim if index == start_of(old page) { repeat_rules.skips_first_row(result, old page) }

  label = page.rows[index].label
  page.rows[index] = PrintedRow {
    line: page.rows[index].line,
    label: none,
    pattern: "",
    is_fractured: false,
    is_missing: false,
    description: "",
    is_skipped: true,
  }

  if not has_enough_labels(page) { page.rows[index].label = label }
  page
}

fn has_enough_labels(page: Page) -> Bool {
  first = page.rows.find_where(row => row.label is not none) else return false
  page.scale is not none or page.rows.find_last_where(row => row.label is not none) != first
}

// Names anything that only the repeat shows, and that it isn't safe to lose. Without it, a specimen
// could be cut from unsound rock, or a description could be left incomplete.
fn addition(
  repeat: PrintedRow,
  original: PrintedRow,
  key: Map<Text, Text>,
  repeats: Repeats,
) -> Text? {
  if not original.is_fractured and not original.is_missing {
    if repeat.is_fractured { return "a fracture that isn't marked there" }
    if repeats is :skip_for_cutting {
      if repeat.is_missing { return "missing core that isn't marked there" }
      if rock_of(repeat, key) != rock_of(original, key) { return "another rock" }
    }
  }

  if repeat.description.is_empty() or wording(repeat) == wording(original) { return none }
  "text that isn't there"
}

// The words of the row's description, or none if it has no text, not even a star.
fn wording(printed: PrintedRow) -> Text? {
  if printed.description.is_empty() { return none }
  blanks.plain(printed.description.trim_prefix("*")).words().list().join(" ")
}
