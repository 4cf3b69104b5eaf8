// Finds the row that's drawn again at the top of a page, so that the sheets can be lined up.
part of logs

import ./blanks
import ./cores { Core }
import ./drawings { end_of, start_of }
import ./overlaps { is_without_repeat }
import ./pages { Page, PrintedRow }
import ./problems
import ./scales { Ruler }

// What to do with a repeat. If specimens will be cut, it's held to more.
pub type Repeats = refuse | skip_for_listing | skip_for_cutting

// The row at `index` on the page that `ruler` measures.
data DrawnRow { ruler: Ruler, index: Size, printed: PrintedRow }

spec fn is_foot_of(row: DrawnRow, page: Page) -> Bool {
  drawings.is_drawn(page)
    and is_ruler_of(row.ruler, page)
    and row.index == end_of(page) - 1
    and row.printed == page.rows[row.index]
}

fn last_drawn_row(page: Page) -> DrawnRow? {
  claim if succeeds {
    if result is some(row) { is_foot_of(row, page) } else { not drawings.is_drawn(page) }
  }

  index = try page.rows.find_last_where(row => row.is_drawn())
  DrawnRow { ruler: ruler_of(page), index, printed: page.rows[index] }
}

// Rubs out the page's first drawn row if it repeats `above`, which is the last in the core. The row
// keeps its place and its label, so the page's scale doesn't change.
fn skip_repeat(
  edit page: Page,
  above: DrawnRow,
  core: Core,
  key: Map<Text, Text>,
  repeats: Repeats,
) {
  claim if succeeds and page != old page {
    every earlier: Page {
      if is_foot_of(above, earlier) {
        is_without_repeat(page, old page, earlier, key, repeats is :skip_for_cutting)
      }
    }
  }

  index = page.rows.find_where(row => row.is_drawn()) else return
  ruler = ruler_of(page)
  is_level = ruler.is_level(index, above.ruler, above.index)
    and ruler.is_level(index + 1, above.ruler, above.index + 1)
  if not is_level { return }

  // A repeat of the hole's first row can't be placed if rounding has put it just above 0 m.
  is_refused = core.overlaps(place(page, index, ruler, key)) catch _ { true }
  if not is_refused { return }

  repeat = page.rows[index]
  if addition(repeat, above.printed, key, repeats) is some(added) {
    fail problems.at(repeat.line, "this row repeats line {above.printed.line}, but shows {added}")
  }

  page.rows[index] = PrintedRow {
    ..repeat,
    pattern: "",
    is_fractured: false,
    is_missing: false,
    description: "",
    is_repeat: true,
  }
}

// Names anything that only the repeat shows, and that it isn't safe to lose. Without it, a specimen
// could be cut from unsound rock, or a description could be left incomplete.
fn addition(
  repeat: PrintedRow,
  original: PrintedRow,
  key: Map<Text, Text>,
  repeats: Repeats,
) -> Text? {
  if not original.is_fractured and not original.is_missing {
    if repeat.is_fractured { return "a fracture that isn't marked there" }
    if repeats is :skip_for_cutting {
      if repeat.is_missing { return "missing core that isn't marked there" }
      if rock_of(repeat, key) != rock_of(original, key) { return "another rock" }
    }
  }

  if repeat.description.is_empty() or wording(repeat) == wording(original) { return none }
  "text that isn't there"
}

// The words of the row's description, or none if it has no text, not even a star.
fn wording(printed: PrintedRow) -> Text? {
  if printed.description.is_empty() { return none }
  blanks.trim(printed.description.trim_prefix("*")).words().list().join(" ")
}
