// Finds the row that's drawn again at the top of a page, so that the sheets can be lined up.
part of logs

import ./blanks
import ./cores { Core }
import ./depths { meters }
import ./drawings { end_of, rounded_down, rounded_up, start_of }
import ./pages { Page, PrintedRow }
import ./problems { Problem }
import ./repeat_rules { skips_a_repeat }
import ./scales { Ruler }

// What to do with a repeat. If specimens will be cut, it's held to more.
pub type Repeats = refuse | skip_for_listing | skip_for_cutting

// The row at `index` on a page, which `ruler` measures.
data DrawnRow { page_number: Size, ruler: Ruler, index: Size, printed: PrintedRow }

spec fn is_foot_of(row: DrawnRow, page: Page) -> Bool {
  drawings.has_drawing(page)
    and is_ruler_of(row.ruler, page)
    and row.index == end_of(page) - 1
    and row.printed == page.rows[row.index]
}

fn last_drawn_row(page: Page, page_number: Size) -> DrawnRow? {
  claim if succeeds {
    if result is some(row) { is_foot_of(row, page) } else { not drawings.has_drawing(page) }
  }

  index = try page.rows.find_last_where(row => row.is_drawn())
  DrawnRow { page_number, ruler: ruler_of(page), index, printed: page.rows[index] }
}

// Skips the page's first drawn row if it repeats `above`, which is the last in the core.
fn skip_repeat(
  edit page: Page,
  above: DrawnRow,
  core: Core,
  key: Map<Text, Text>,
  repeats: Repeats,
) {
  claim if succeeds and page != old page {
    every earlier: Page {
      if is_foot_of(above, earlier) {
        skips_a_repeat(page, old page, earlier, key, repeats is :skip_for_cutting)
      }
    }
  }

  index = page.rows.find_where(row => row.is_drawn()) else return
  kept = skipped_if_repeat(page, index, above, core) else return
  check_repeat(page.rows[index], above, key, repeats)
  page = kept
}

// Returns the page with the row at `index` skipped, or none if that row isn't a repeat.
fn skipped_if_repeat(page: Page, index: Size, above: DrawnRow, core: Core) -> Page? {
  require index < page.rows.size

  if fits_below(core, page, index) { return none }

  // A scale that's taken from labels further down may drift before it gets up to the repeat.
  kept = with_row_skipped(page, index)
  if lines_up(kept, index, above) or lines_up(page, index, above) { kept } else { none }
}

// Whether the row at `index` could be added to the core as it's printed, and so isn't a repeat.
fn fits_below(core: Core, page: Page, index: Size) -> Bool {
  // A repeat's own label may be the one that doesn't agree with the others.
  ruler = ruler_if_any(page) else return false

  // Rounding may put a repeat of the hole's first row just above 0 m.
  top = ruler.top_of(index) else return false
  bottom = ruler.top_of(index + 1) else return false
  not core.overlaps(top, bottom)
}

// Returns none if the page's labels give no scale, or don't agree with it. Unless skipping a repeat
// mends that, `add_page` goes on to report it.
fn ruler_if_any(page: Page) -> Ruler? {
  claim if result is some(ruler) { is_ruler_of(ruler, page) }

  ruler_of(page) catch Problem(_) { none }
}

// Refuses a repeat that's wrongly labeled, or that shows something that it isn't safe to lose.
fn check_repeat(repeat: PrintedRow, above: DrawnRow, key: Map<Text, Text>, repeats: Repeats) {
  claim if succeeds {
    repeat_rules.is_as_sound(repeat, above.printed, key, repeats is :skip_for_cutting)
  }

  claim every earlier: Page {
    if succeeds and is_foot_of(above, earlier) and repeat.label is some(depth) {
      rounded_down(earlier, above.index) <= depth <= rounded_up(earlier, above.index)
    }
  }

  top = above.ruler.top_of(above.index) else panic("the row above has been placed")

  // The label is checked against the same edge that the claim speaks of.
  prove every earlier: Page {
    if is_foot_of(above, earlier) { drawings.is_top_of(top, earlier, above.index) }
  } by {
    rounds_alike(above.ruler, earlier, above.index)
  }

  if repeat.label is some(depth) and not (top.above <= depth <= top.below) {
    fail problems.at(
      repeat.line,
      "this row repeats line {above.printed.line}, but is labeled {meters(depth)} m, which isn't that row's depth",
    )
  }

  if addition(repeat, above.printed, key, repeats) is some(added) {
    fail problems.at(repeat.line, "this row repeats line {above.printed.line}, but shows {added}")
  }
}

// Whether the page's labels put the row at `index` within a millimeter of `above`, top and bottom.
fn lines_up(page: Page, index: Size, above: DrawnRow) -> Bool {
  require index < page.rows.size
  claim every earlier: Page {
    if result and is_foot_of(above, earlier) { repeat_rules.lies_on_foot(page, index, earlier) }
  }

  ruler = ruler_if_any(page) else return false
  ruler.is_level(index, above.ruler, above.index)
    and ruler.is_level(index + 1, above.ruler, above.index + 1)
}

// A skipped row keeps its place, so that no other moves. Its label may be rounded, which would move
// the whole page, so that's left only if it's needed.
fn with_row_skipped(take page: Page, index: Size) -> Page {
  require index < page.rows.size
  claim if index == start_of(old page) { repeat_rules.skips_first_row(result, old page) }

  label = page.rows[index].label
  page.rows[index] = PrintedRow {
    line: page.rows[index].line,
    label: none,
    pattern: "",
    is_fractured: false,
    is_missing: false,
    description: "",
    is_skipped: true,
  }

  if not has_enough_labels(page) { page.rows[index].label = label }
  page
}

fn has_enough_labels(page: Page) -> Bool {
  first = page.rows.find_where(row => row.label is not none) else return false
  page.scale is not none or page.rows.find_last_where(row => row.label is not none) != first
}

// Names anything that only the repeat shows, and that it isn't safe to lose. Without it, a specimen
// could be cut from unsound rock, or a description could be left incomplete.
fn addition(
  repeat: PrintedRow,
  original: PrintedRow,
  key: Map<Text, Text>,
  repeats: Repeats,
) -> Text? {
  if not original.is_fractured and not original.is_missing {
    if repeat.is_fractured { return "a fracture that isn't marked there" }
    if repeats is :skip_for_cutting {
      if repeat.is_missing { return "missing core that isn't marked there" }
      if rock_of(repeat, key) != rock_of(original, key) { return "another rock" }
    }
  }

  if repeat.description.is_empty() or wording(repeat) == wording(original) { return none }
  "text that isn't there"
}

// The words of the row's description, or none if it has no text, not even a star.
fn wording(printed: PrintedRow) -> Text? {
  if printed.description.is_empty() { return none }
  blanks.plain(printed.description.trim_prefix("*")).words().list().join(" ")
}
